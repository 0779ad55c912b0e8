// Which of a group's towns a mark covers, and the marks that give the group's own figure.
part of phrases

// Notes which of a group's towns a mark covers, and returns how many. Fails if there are none.
fn Checker.count_covered(edit self, scope: Scope) -> Int {
  claim succeeds == support.has_count(scope, @edition)
  claim if succeeds { result == support.covered_count(scope, @edition) }

  year = @edition.year
  if scope.since is some(since) { refuse_unless_before(since, year) }
  group = @edition.group(scope)
  place = if scope.region is some(region) { " in {region}" } else { "" }
  years = if scope.since is some(since) { "both {since} and {year}" } else { "{year}" }
  size = group.covered + group.left_out.size
  @note("{group.covered} of {size} towns{place} have a figure for {scope.measure} in {years}")
  if not group.left_out.is_empty() { @note("without one: {wording.short_list(group.left_out)}") }
  if group.covered == 0 {
    when = if scope.since is none { "" } else { " in {years}" }
    fail Unsupported { reason: "no town{place} has a figure for {scope.measure}{when}" }
  }

  group.covered
}

// The same, and a mark that leaves some towns out also needs its sentence to say how many it
// covers.
fn Checker.cover(edit self, scope: Scope) {
  claim succeeds == support.has_cover(scope, @sentence, @town, @edition)

  _ = @count_covered(scope)
  if @edition.group(scope).left_out.is_empty() { return }
  if @sentence.any(mark => mark is :ranked(_, _, _) and mark.scope(@town, @edition.year) == scope) {
    return
  }

  since = if scope.since is some(year) { " since {year}" } else { "" }
  across = if scope.region is none { "" } else { " across region" }
  needed = "\{ranked {scope.measure}{since}{across}}"
  fail Unsupported { reason: "some towns have no figure, so the sentence has to give {needed}" }
}

// Notes why a group has no figure for this year, if it hasn't.
fn Checker.note_gap(edit self, group: Group, year: Int) {
  lacking = group.gaps.get(year) else return
  @note("there's no sum for {year}, since it would lack {lacking}")
}

fn Checker.group_figure(edit self, scope: Scope, year: Int, noun: Noun?) -> Text {
  @cover(scope)
  group = @edition.group(scope)
  @note_gap(group, year)
  @figure(group.total, scope.measure, year, noun)
}

fn Checker.group_change(edit self, scope: Scope, since: Int) -> Text {
  @cover(scope)
  @change(@edition.group(scope).total, scope.measure, since)
}

fn Checker.group_record(edit self, scope: Scope, named_end: End?) -> Text {
  @cover(scope)
  group = @edition.group(scope)
  if group.gaps.keys().filter(year => year < @edition.year).max() is some(latest) {
    @note_gap(group, latest)
  }

  @record(group.total, scope.measure, named_end)
}
