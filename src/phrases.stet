// Puts each mark into words for one town, and writes down the arithmetic behind them.
import ./changes
import ./exact { Exact }
import ./figures { Figure, Table, Town, Year }
import ./marks { Mark, Noun }
import ./style { Style }
import ./wording

// What all of a run's stories are made from.
pub data Edition { table: Table, style: Style, year: Year }

pub type Verdict = words(Text) | unsupported(reason: Text)

// A verdict on one mark, with the steps that led to it.
pub data Finding { verdict: Verdict, working: List<Text> }

type Unsupported { reason: Text }

// Works on one mark. Each method adds its steps to `working`, and fails with Unsupported.
type Checker { edition: read Edition, town: read Town, working: List<Text> = [] }

fn Checker.note(edit self, step: Str) { @working.push(step) }

fn Checker.look_up(edit self, measure: Str, year: Int) -> Figure {
  figure = copy @town.series_of(measure).get(year)
    else fail Unsupported { reason: "there's no figure for {measure} in {year}" }
  @note("{measure} in {year} = {figure.value.to_fixed(figure.places)} (table line {figure.line})")
  figure
}

// Writes figures as the table has them, or to the desk's decimal places. It adds places where
// rounding would turn something into nothing, or make two of the figures look the same.
fn Checker.numbers(edit self, measure: Str, shown: [Figure]) -> List<Text> {
  wanted = @edition.style.places.get(measure)
    else return shown.map(figure => figure.value.to_fixed(figure.places))
  places =
    wording.places_to_tell_apart(shown.map(figure => figure.value) + [exact.whole(0)], wanted)
  for figure in shown {
    if not figure.value.rounded(places).equals(figure.value) {
      @note("{figure.value.working()} rounds to {figure.value.to_fixed(places)}")
    }
  }

  shown.map(figure => figure.value.to_fixed(places))
}

fn Checker.figure(edit self, measure: Str, year: Int, noun: Noun?) -> Text {
  figure = @look_up(measure, year)
  number = @numbers(measure, [figure])[0]
  forms = noun else return number
  "{number} {if number == "1" { forms.one } else { forms.many }}"
}

fn Checker.is_small(edit self, measure: Str, figure: Figure) -> Bool {
  limit = @edition.style.small_count_of(measure)
  if not figure.value.abs().is_below(limit) { return false }
  @note("{figure.value.working()} is a very small count, since it's under {limit.working()}")
  true
}

fn Checker.percentage(edit self, proportion: Exact) -> Text {
  words = wording.percentage(proportion)
  @note("no landmark is near enough, and {proportion.percent_working()} is written as {words}")
  words
}

fn Checker.change(edit self, measure: Str, since: Int) -> Text {
  year = @edition.year
  if since >= year { fail Unsupported { reason: "{since} isn't before {year}" } }
  before = @look_up(measure, since)
  after = @look_up(measure, year)
  is_small = @is_small(measure, before) or @is_small(measure, after)
  desk = @edition.style
  (from, to) = (before.value.working(), after.value.working())
  match changes.judge(before.value, after.value, is_small, desk) {
    :unchanged => {
      @note("the two are exactly equal")
      "stayed the same"
    }
    :plain(direction, caution) => {
      @note(caution.explanation)
      numbers = @numbers(measure, [before, after])
      "{direction.name} from {numbers[0]} to {numbers[1]}"
    }
    :measured(direction, size, scale) => {
      sign = if direction is :rose { "+" } else { "-" }
      @note("({to} - {from}) ÷ {from} = {sign}{size.percent_working()}")
      match scale {
        :steady => {
          @note("{size.percent_working()} is under the {desk.steady.percent_working()} for steady")
          "barely changed"
        }
        :landmark(found) => {
          @note(found.working(size, desk.change_margins))
          found.words()
        }
        :percentage => "{direction.name} by {@percentage(size)}"
      }
    }
  }
}

fn Checker.words_for(edit self, mark: Mark) -> Text {
  year = @edition.year
  match mark {
    :town => @town.name
    :year(when) => "{when.in_story_of(year)}"
    :figure(measure, when, noun) => @figure(measure, when.in_story_of(year), noun)
    :change(measure, since) => @change(measure, since.in_story_of(year))
  }
}

pub fn check(mark: Mark, town: Town, edition: Edition) -> Finding {
  var checker = Checker { edition, town }
  verdict = Verdict.words(checker.words_for(mark)) catch e { Verdict.unsupported(e.reason) }
  Finding { verdict, working: checker.working }
}
