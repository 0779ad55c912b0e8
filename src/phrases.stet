// Puts each mark into words for one town, and writes down the arithmetic behind them.
import ./changes
import ./comparisons
import ./decimals { places_for, places_out_of }
import ./editions { Edition }
import ./exact { Exact }
import ./figures { Figure, Table, Town, Year }
import ./groups { Group, Scope }
import ./marks { Mark, Noun }
import ./meaning
import ./ranks { End }
import ./rates { Rate }
import ./records
import ./shares
import ./style { Style }
import ./support { figure_of }
import ./wording

pub type Verdict = words(Text) | unsupported(reason: Text)

// A verdict on one mark, with the steps that led to it.
pub data Finding { verdict: Verdict, working: List<Text> }

type Unsupported { reason: Text }

// Works on one mark. Each method adds its steps to `working`, and fails with Unsupported. A
// `subject` is the story's town, or a group's total.
type Checker { edition: read Edition, town: read Town, sentence: [Mark], working: List<Text> = [] }

fn Checker.note(edit self, step: Str) { @working.push(step) }

fn Checker.note_column(edit self, subject: Town, column: Str, year: Int) {
  figure = subject.series_of(column).get(year) else return
  source = match figure.source {
    :line(line) => "table line {line}"
    :sum(towns) => "sum of {towns.with_noun("town", "towns")}"
  }

  @note("{column} in {year} = {figure.value.to_fixed(figure.places)} ({source})")
}

// Shows how a rate was worked out, or why it couldn't be.
fn Checker.note_division(edit self, subject: Town, measure: Str, rate: Rate, year: Int) {
  @note_column(subject, rate.count, year)
  @note_column(subject, rate.base, year)
  counts = subject.series_of(rate.count)
  bases = subject.series_of(rate.base)
  if subject.series_of(measure).get(year) is some(figure) {
    (count, base) = (counts[year], bases[year])
    division = "{count.value.to_fixed(count.places)} ÷ {base.value.to_fixed(base.places)}"
    @note("{measure} in {year} = {division} × {rate.per.working()} = {figure.value.working()}")
  } else if counts.has(year) and bases.has(year) {
    @note("a rate's base has to be above zero")
  } else if counts.has(year) or bases.has(year) {
    @note("{if counts.has(year) { rate.base } else { rate.count }} in {year} is missing")
  }
}

fn Checker.look_up(edit self, subject: Town, measure: Str, year: Int) -> Figure {
  claim succeeds == (figure_of(subject, measure, year) is not none)
  claim if succeeds { @working.size > 0 }
  claim if succeeds { figure_of(subject, measure, year) == result }

  if @edition.style.rates.get(measure) is some(rate) {
    @note_division(subject, measure, rate, year)
  } else {
    @note_column(subject, measure, year)
  }

  copy subject.series_of(measure).get(year)
    else fail Unsupported { reason: "there's no figure for {measure} in {year}" }
}

fn Checker.number(edit self, figure: Figure, places: Size) -> Text {
  claim result == figure.value.to_fixed(places)

  text = figure.value.to_fixed(places)
  if not figure.value.rounded(places).equals(figure.value) {
    @note("{figure.value.working()} rounds to {text}")
  }

  text
}

fn Checker.figure(edit self, subject: Town, measure: Str, year: Int, noun: Noun?) -> Text {
  claim succeeds == (figure_of(subject, measure, year) is not none)
  claim if succeeds {
    meaning.says_figure(result, measure, year, noun, subject, @edition)
  }

  figure = @look_up(subject, measure, year)
  number = @number(figure, places_for(figure, [figure], measure, @edition.style))
  forms = noun else return number
  "{number} {if number == "1" { forms.one } else { forms.many }}"
}

// The count behind a figure that the town has: a rate's count, or else the figure itself.
fn count_behind(town: Town, measure: Str, year: Int, desk: Style) -> read Figure {
  town.series_of(desk.count_column(measure)).get(year) else panic("a figure has a count")
}

fn is_small(town: Town, measure: Str, year: Int, desk: Style) -> Bool {
  claim result == support.is_small(town, measure, year, desk)

  desk.is_small(desk.count_column(measure), count_behind(town, measure, year, desk).value)
}

fn Checker.note_if_small(edit self, subject: Town, measure: Str, year: Int) {
  desk = @edition.style
  if not is_small(subject, measure, year, desk) { return }
  count = count_behind(subject, measure, year, desk)
  limit = desk.small_count_of(desk.count_column(measure))
  @note("{count.value.working()} is a very small count, since it's under {limit.working()}")
}

// A figure in the story's year, unless its count is too small for it to be `used`, as in "ranked".
fn Checker.look_up_unless_small(edit self, subject: Town, measure: Str, used: Str) -> Exact {
  figure = @look_up(subject, measure, @edition.year)
  if is_small(subject, measure, @edition.year, @edition.style) {
    @note_if_small(subject, measure, @edition.year)
    fail Unsupported { reason: "a very small count isn't {used}" }
  }

  figure.value
}

// Shows how far `value` is from `base`. `size` is that as a proportion of `base`, without its sign.
fn Checker.note_difference(edit self, value: Exact, base: Exact, size: Exact) {
  sign = if value.is_below(base) { "-" } else { "+" }
  from = base.working()
  @note("({value.working()} - {from}) ÷ {from} = {sign}{size.percent_working()}")
}

fn Checker.percentage(edit self, proportion: Exact) -> Text {
  words = wording.percentage(proportion)
  @note("no landmark is near enough, and {proportion.percent_working()} is written as {words}")
  words
}

fn Checker.note_steady(edit self, size: Exact) {
  @note(
    "{size.percent_working()} is under the {@edition.style.steady.percent_working()} for steady"
  )
}

fn refuse_unless_before(since: Int, year: Int) {
  if since >= year { fail Unsupported { reason: "{since} isn't before {year}" } }
}

fn Checker.change(edit self, subject: Town, measure: Str, since: Int) -> Text {
  claim succeeds == support.has_change(measure, since, subject, @edition.year)
  claim if succeeds {
    meaning.says_change(result, measure, since, subject, @edition)
  }

  // Whatever the desk's thresholds, a reader is given nothing but the numbers for a change from
  // zero, or for one with a very small count behind it.
  claim if succeeds
      and figure_of(subject, measure, since) is some(base)
      and (base.value.top() == 0 or support.has_small_end(measure, since, subject, @edition)) {
    result == "stayed the same"
      or result.starts_with("rose from ")
      or result.starts_with("fell from ")
  }

  year = @edition.year
  refuse_unless_before(since, year)
  before = @look_up(subject, measure, since)
  after = @look_up(subject, measure, year)
  desk = @edition.style
  has_small_end = is_small(subject, measure, since, desk) or is_small(subject, measure, year, desk)
  match changes.judge(before.value, after.value, has_small_end, desk) {
    :unchanged => {
      @note("the two are exactly equal")
      "stayed the same"
    }
    :plain(direction, caution) => {
      if caution is :small_count {
        @note_if_small(subject, measure, since)
        @note_if_small(subject, measure, year)
      }

      @note(caution.explanation)
      first = @number(before, places_for(before, [before, after], measure, desk))
      second = @number(after, places_for(after, [before, after], measure, desk))
      "{direction.name} from {first} to {second}"
    }
    :measured(direction, size, scale) => {
      @note_difference(after.value, before.value, size)
      match scale {
        :steady => {
          @note_steady(size)
          "barely changed"
        }
        :landmark(found) => {
          @note(found.working(size, desk.change_margins))
          found.words()
        }
        :percentage => "{direction.name} by {@percentage(size)}"
      }
    }
  }
}

// A town's figure for the story's year.
type Entry { town: Str, value: read Exact }

// Notes which of a group's towns a mark covers, and returns how many. Fails if there are none.
fn Checker.count_covered(edit self, scope: Scope) -> Int {
  claim succeeds == support.has_count(scope, @edition)
  claim if succeeds { result == support.covered_count(scope, @edition) }

  year = @edition.year
  if scope.since is some(since) { refuse_unless_before(since, year) }
  group = @edition.group(scope)
  place = if scope.region is some(region) { " in {region}" } else { "" }
  years = if scope.since is some(since) { "both {since} and {year}" } else { "{year}" }
  size = group.covered + group.left_out.size
  @note("{group.covered} of {size} towns{place} have a figure for {scope.measure} in {years}")
  if not group.left_out.is_empty() { @note("without one: {wording.short_list(group.left_out)}") }
  if group.covered == 0 {
    when = if scope.since is none { "" } else { " in {years}" }
    fail Unsupported { reason: "no town{place} has a figure for {scope.measure}{when}" }
  }

  group.covered
}

// The same, and a mark that leaves some towns out also needs its sentence to say how many it
// covers.
fn Checker.cover(edit self, scope: Scope) {
  claim succeeds == support.has_cover(scope, @sentence, @town, @edition)

  _ = @count_covered(scope)
  if @edition.group(scope).left_out.is_empty() { return }
  if @sentence.any(mark => mark is :ranked(_, _, _) and mark.scope(@town, @edition.year) == scope) {
    return
  }

  since = if scope.since is some(year) { " since {year}" } else { "" }
  across = if scope.region is none { "" } else { " across region" }
  needed = "\{ranked {scope.measure}{since}{across}}"
  fail Unsupported { reason: "some towns have no figure, so the sentence has to give {needed}" }
}

// All the group's other towns that have a figure, each once.
fn rivals_of(own: Town, edition: Edition, scope: Scope) -> List<Entry> {
  claim result.map(rival => copy rival.value)
    == support.rival_values(edition.table.towns, own, scope, edition.year)

  var rivals = List<Entry>()
  for town in edition.table.towns {
    if town.key != own.key
        and scope.has_member(town)
        and town.series_of(scope.measure).get(edition.year) is some(figure) {
      rivals.push(Entry { town: town.name, value: figure.value })
    }
  }

  rivals
}

// Notes how many rivals are toward one end from `own`, and the nearest of them.
fn Checker.note_side(edit self, own: Exact, rivals: [Entry], end: End) {
  side = rivals.filter(rival => end.beats(rival.value, own))
  var nearest = side.first() else return @note("{end.comparative}: 0")
  for rival in side {
    if end.beats(nearest.value, rival.value) { nearest = rival }
  }

  @note(
    "{end.comparative}: {side.size}, the nearest being {nearest.town} with {nearest.value.working()}"
  )
}

fn Checker.rank(edit self, scope: Scope, named_end: End?) -> Text {
  claim succeeds == support.has_rank(scope, @sentence, @town, @edition)
  claim if succeeds { meaning.says_rank(result, scope, named_end, @town, @edition) }

  own = @look_up_unless_small(@town, scope.measure, "ranked")
  @cover(scope)
  rivals = rivals_of(@town, @edition, scope)
  level = rivals.filter(rival => rival.value.equals(own)).map(rival => Text(rival.town))
  if rivals.all(rival => rival.value.equals(own)) {
    fail Unsupported { reason: "no town has a different figure" }
  }

  end = named_end else :highest
  standing = ranks.standing(own, rivals.map(rival => copy rival.value), end)
  prove standing.place == 1 + meaning.rivals_ahead(own, end, scope, @town, @edition) by {
    meaning.counts_rivals(@edition.table.towns, own, end, scope, @town, @edition.year)
  }

  @note_side(own, rivals, :highest)
  if not level.is_empty() { @note("exactly level: {wording.short_list(level)}") }
  @note_side(own, rivals, :lowest)
  @note("place = {standing.place - 1} {end.comparative} + 1 = {standing.place}")

  joint = if standing.is_joint { "joint " } else { "" }
  place = wording.ordinal(standing.place)
  if named_end is none { return "{joint}{place}" }
  if standing.place == 1 { "{joint}{end.name}" } else { "{joint}{place} {end.name}" }
}

fn Checker.record(edit self, subject: Town, measure: Str, named_end: End?) -> Text {
  claim succeeds == support.has_record(measure, named_end, subject, @edition)
  claim if succeeds {
    meaning.says_record(result, measure, named_end, subject, @edition)
  }

  year = @edition.year
  _ = @look_up(subject, measure, year)
  series = subject.series_of(measure)
  end = named_end else records.likely_end(series, year)
  run = records.run_back(series, year, end)
  var is_all_small = is_small(subject, measure, year, @edition.style)
  for past in reverse run.first..year {
    invariant is_all_small
      == every later in past..=year { support.is_small(subject, measure, later, @edition.style) }

    _ = @look_up(subject, measure, past)
    is_all_small = is_all_small and is_small(subject, measure, past, @edition.style)
  }

  if run.is_bounded { _ = @look_up(subject, measure, run.first - 1) }
  stop = if run.is_bounded {
    "{run.first - 1} was {end.comparative}"
  } else {
    "there's no figure for {run.first - 1}"
  }

  years = year - run.first + 1
  @note("{stop}, so the run is {run.first} to {year} = {years.with_noun("year", "years")}")
  if years < @edition.style.record_years {
    fail Unsupported { reason: "a record needs {@edition.style.record_years} years, but {stop}" }
  }

  if not run.is_ahead {
    fail Unsupported { reason: "the figure was the same in all those years" }
  }

  if is_all_small {
    fail Unsupported { reason: "a run of very small counts makes no record" }
  }

  prove support.is_record(run.first, end, measure, subject, @edition)
  if run.is_joint { @note("an earlier year in the run is exactly level") }
  joint = if run.is_joint { "joint " } else { "" }
  at_least = if run.is_bounded { "" } else { "at least " }
  "the {joint}{end.name} in {at_least}{wording.cardinal(years)} years"
}

// Notes why a group has no figure for this year, if it hasn't.
fn Checker.note_gap(edit self, group: Group, year: Int) {
  lacking = group.gaps.get(year) else return
  @note("there's no sum for {year}, since it would lack {lacking}")
}

fn Checker.group_figure(edit self, scope: Scope, year: Int, noun: Noun?) -> Text {
  @cover(scope)
  group = @edition.group(scope)
  @note_gap(group, year)
  @figure(group.total, scope.measure, year, noun)
}

fn Checker.group_change(edit self, scope: Scope, since: Int) -> Text {
  @cover(scope)
  @change(@edition.group(scope).total, scope.measure, since)
}

fn Checker.group_record(edit self, scope: Scope, named_end: End?) -> Text {
  @cover(scope)
  group = @edition.group(scope)
  if group.gaps.keys().filter(year => year < @edition.year).max() is some(latest) {
    @note_gap(group, latest)
  }

  @record(group.total, scope.measure, named_end)
}

fn Checker.compare(edit self, scope: Scope) -> Text {
  claim succeeds == support.has_comparison(scope, @sentence, @town, @edition)
  claim if succeeds { meaning.says_comparison(result, scope, @town, @edition) }

  own = @look_up_unless_small(@town, scope.measure, "compared")
  @cover(scope)
  group = @edition.group(scope)
  if group.covered == 1 {
    fail Unsupported { reason: "no other town in the group has a figure" }
  }

  overall = @look_up_unless_small(group.total, scope.measure, "compared")
  match comparisons.judge(own, overall, @edition.style) {
    :impossible => fail Unsupported { reason: "a rate that isn't above zero isn't compared" }
    :equal => {
      @note("the two are exactly equal")
      "the same as"
    }
    :close(gap) => {
      @note_difference(own, overall, gap)
      @note_steady(gap)
      "about the same as"
    }
    :above(gap, landmark) => {
      @note_difference(own, overall, gap)
      found = landmark else return "{@percentage(gap)} above"
      @note(found.working(gap, @edition.style.change_margins))
      found.words()
    }
    :below(gap) => {
      @note_difference(own, overall, gap)
      "{@percentage(gap)} below"
    }
  }
}

fn Checker.share(edit self, part_measure: Str, whole_measure: Str) -> Text {
  claim succeeds == support.has_share(part_measure, whole_measure, @town, @edition.year)
  claim if succeeds {
    meaning.says_share(result, part_measure, whole_measure, @town, @edition)
  }

  part = @look_up(@town, part_measure, @edition.year)
  whole = @look_up(@town, whole_measure, @edition.year)
  desk = @edition.style
  (top, bottom) = (part.value.working(), whole.value.working())
  match shares.judge(part.value, whole.value, (part_measure, whole_measure), desk) {
    :impossible => fail Unsupported { reason: "{top} can't be a share of {bottom}" }
    :nothing => "none"
    :plain => {
      @note_if_small(@town, part_measure, @edition.year)
      @note_if_small(@town, whole_measure, @edition.year)
      @note("a very small count gets no fraction")
      places = places_out_of(part, whole, (part_measure, whole_measure), desk)
      "{@number(part, places.0)} out of {@number(whole, places.1)}"
    }
    :measured(size, landmark) => {
      @note("{top} ÷ {bottom} = {size.percent_working()}")
      found = landmark else return @percentage(size)
      @note(found.working(size, desk.share_margins))
      found.words()
    }
  }
}

fn Checker.scope_of(self, mark: Mark) -> Scope {
  proved require mark.across() is not none

  mark.scope(@town, @edition.year) else panic("a mark that speaks of a group has a scope")
}

fn Checker.words_for(edit self, mark: Mark) -> Text {
  claim succeeds == support.is_supported(mark, @sentence, @town, @edition)
  claim if succeeds { meaning.says(result, mark, @town, @edition) }
  claim if succeeds and mark is not :town | :region | :year(_) { @working.size > 0 }

  year = @edition.year
  match mark {
    :town => @town.name
    :region => @town.region_name()
    :year(when) => "{when.in_story_of(year)}"
    :figure(measure, when, noun, none) => @figure(@town, measure, when.in_story_of(year), noun)
    :figure(_, when, noun, some(_)) => @group_figure(@scope_of(mark), when.in_story_of(year), noun)
    :change(measure, since, none) => @change(@town, measure, since.in_story_of(year))
    :change(_, since, some(_)) => @group_change(@scope_of(mark), since.in_story_of(year))
    :rank(_, end, _) => @rank(@scope_of(mark), end)
    :ranked(_, _, _) => wording.cardinal(@count_covered(@scope_of(mark)))
    :record(measure, end, none) => @record(@town, measure, end)
    :record(_, end, some(_)) => @group_record(@scope_of(mark), end)
    :share(part, whole) => @share(part, whole)
    :compare(_, _) => @compare(@scope_of(mark))
  }
}

// `sentence` has all the marks in this one's sentence.
pub fn check(mark: Mark, sentence: [Mark], town: Town, edition: Edition) -> Finding {
  claim (result.verdict is :words(_)) == support.is_supported(mark, sentence, town, edition)
  claim if result.verdict is :words(text) { meaning.says(text, mark, town, edition) }

  // Words that come from the figures are never without their working.
  claim if result.verdict is :words(_) and mark is not :town | :region | :year(_) {
    result.working.size > 0
  }

  var checker = Checker { edition, town, sentence }
  verdict = Verdict.words(checker.words_for(mark)) catch e { Verdict.unsupported(e.reason) }
  Finding { verdict, working: checker.working }
}
