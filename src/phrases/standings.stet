// The marks that set one figure against many: {rank} against towns, and {record} against years.
part of phrases

// A town's figure for the story's year.
type Entry { town: Str, value: read Exact }

// All the group's other towns that have a figure, each once.
fn rivals_of(own: Town, edition: Edition, scope: Scope) -> List<Entry> {
  claim result.map(rival => copy rival.value)
    == support.rival_values(edition.table.towns, own, scope, edition.year)

  var rivals = List<Entry>()
  for town in edition.table.towns {
    if town.key != own.key
        and scope.has_member(town)
        and town.series_of(scope.measure).get(edition.year) is some(figure) {
      rivals.push(Entry { town: town.name, value: figure.value })
    }
  }

  rivals
}

// Notes how many rivals are toward one end from `own`, and the nearest of them.
fn Checker.note_side(edit self, own: Exact, rivals: [Entry], end: End) {
  side = rivals.filter(rival => end.beats(rival.value, own))
  var nearest = side.first() else return @note("{end.comparative}: 0")
  for rival in side {
    if end.beats(nearest.value, rival.value) { nearest = rival }
  }

  @note(
    "{end.comparative}: {side.size}, the nearest being {nearest.town} with {nearest.value.working()}"
  )
}

fn Checker.rank(edit self, scope: Scope, named_end: End?) -> Text {
  claim succeeds == support.has_rank(scope, @sentence, @town, @edition)
  claim if succeeds { meaning.says_rank(result, scope, named_end, @town, @edition) }

  own = @look_up_unless_small(@town, scope.measure, "ranked")
  @cover(scope)
  rivals = rivals_of(@town, @edition, scope)
  level = rivals.filter(rival => rival.value.equals(own)).map(rival => Text(rival.town))
  if rivals.all(rival => rival.value.equals(own)) {
    fail Unsupported { reason: "no town has a different figure" }
  }

  end = named_end else :highest
  standing = ranks.standing(own, rivals.map(rival => copy rival.value), end)
  prove standing.place == 1 + meaning.rivals_ahead(own, end, scope, @town, @edition) by {
    meaning.counts_rivals(@edition.table.towns, own, end, scope, @town, @edition.year)
  }

  @note_side(own, rivals, :highest)
  if not level.is_empty() { @note("exactly level: {wording.short_list(level)}") }
  @note_side(own, rivals, :lowest)
  @note("place = {standing.place - 1} {end.comparative} + 1 = {standing.place}")

  joint = if standing.is_joint { "joint " } else { "" }
  place = wording.ordinal(standing.place)
  if named_end is none { return "{joint}{place}" }
  if standing.place == 1 { "{joint}{end.name}" } else { "{joint}{place} {end.name}" }
}

fn Checker.record(edit self, subject: Town, measure: Str, named_end: End?) -> Text {
  claim succeeds == support.has_record(measure, named_end, subject, @edition)
  claim if succeeds {
    meaning.says_record(result, measure, named_end, subject, @edition)
  }

  year = @edition.year
  _ = @look_up(subject, measure, year)
  series = subject.series_of(measure)
  end = named_end else records.likely_end(series, year)
  run = records.run_back(series, year, end)
  var is_all_small = is_small(subject, measure, year, @edition.style)
  for past in reverse run.first..year {
    invariant is_all_small
      == every later in past..=year { support.is_small(subject, measure, later, @edition.style) }

    _ = @look_up(subject, measure, past)
    is_all_small = is_all_small and is_small(subject, measure, past, @edition.style)
  }

  if run.is_bounded { _ = @look_up(subject, measure, run.first - 1) }
  stop = if run.is_bounded {
    "{run.first - 1} was {end.comparative}"
  } else {
    "there's no figure for {run.first - 1}"
  }

  years = year - run.first + 1
  @note("{stop}, so the run is {run.first} to {year} = {years.with_noun("year", "years")}")
  if years < @edition.style.record_years {
    fail Unsupported { reason: "a record needs {@edition.style.record_years} years, but {stop}" }
  }

  if not run.is_ahead {
    fail Unsupported { reason: "the figure was the same in all those years" }
  }

  if is_all_small {
    fail Unsupported { reason: "a run of very small counts makes no record" }
  }

  prove support.is_record(run.first, end, measure, subject, @edition)
  if run.is_joint { @note("an earlier year in the run is exactly level") }
  joint = if run.is_joint { "joint " } else { "" }
  at_least = if run.is_bounded { "" } else { "at least " }
  "the {joint}{end.name} in {at_least}{wording.cardinal(years)} years"
}
