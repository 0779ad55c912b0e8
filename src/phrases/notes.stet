// Looks figures up and writes numbers, with a note on the sheet for each step. All kinds of mark
// share these.
part of phrases

fn Checker.note(edit self, step: Str) { @working.push(step) }

fn Checker.note_column(edit self, subject: Town, column: Str, year: Int) {
  figure = subject.series_of(column).get(year) else return
  source = match figure.source {
    :line(line) => "table line {line}"
    :sum(towns) => "sum of {towns.with_noun("town", "towns")}"
  }

  @note("{column} in {year} = {figure.value.to_fixed(figure.places)} ({source})")
}

// Shows how a rate was worked out, or why it couldn't be.
fn Checker.note_division(edit self, subject: Town, measure: Str, rate: Rate, year: Int) {
  @note_column(subject, rate.count, year)
  @note_column(subject, rate.base, year)
  counts = subject.series_of(rate.count)
  bases = subject.series_of(rate.base)
  if subject.series_of(measure).get(year) is some(figure) {
    (count, base) = (counts[year], bases[year])
    division = "{count.value.to_fixed(count.places)} ÷ {base.value.to_fixed(base.places)}"
    @note("{measure} in {year} = {division} × {rate.per.working()} = {figure.value.working()}")
  } else if counts.has(year) and bases.has(year) {
    @note("a rate's base has to be above zero")
  } else if counts.has(year) or bases.has(year) {
    @note("{if counts.has(year) { rate.base } else { rate.count }} in {year} is missing")
  }
}

fn Checker.look_up(edit self, subject: Town, measure: Str, year: Int) -> Figure {
  claim succeeds == (figure_of(subject, measure, year) is not none)
  claim if succeeds { @working.size > 0 }
  claim if succeeds { figure_of(subject, measure, year) == result }

  if @edition.style.rates.get(measure) is some(rate) {
    @note_division(subject, measure, rate, year)
  } else {
    @note_column(subject, measure, year)
  }

  copy subject.series_of(measure).get(year)
    else fail Unsupported { reason: "there's no figure for {measure} in {year}" }
}

fn Checker.number(edit self, figure: Figure, places: Size) -> Text {
  claim result == figure.value.to_fixed(places)

  text = figure.value.to_fixed(places)
  if not figure.value.rounded(places).equals(figure.value) {
    @note("{figure.value.working()} rounds to {text}")
  }

  text
}

// The count behind a figure that the town has: a rate's count, or else the figure itself.
fn count_behind(town: Town, measure: Str, year: Int, desk: Style) -> read Figure {
  town.series_of(desk.count_column(measure)).get(year) else panic("a figure has a count")
}

fn is_small(town: Town, measure: Str, year: Int, desk: Style) -> Bool {
  claim result == support.is_small(town, measure, year, desk)

  desk.is_small(desk.count_column(measure), count_behind(town, measure, year, desk).value)
}

fn Checker.note_if_small(edit self, subject: Town, measure: Str, year: Int) {
  desk = @edition.style
  if not is_small(subject, measure, year, desk) { return }
  count = count_behind(subject, measure, year, desk)
  limit = desk.small_count_of(desk.count_column(measure))
  @note("{count.value.working()} is a very small count, since it's under {limit.working()}")
}

// A figure in the story's year, unless its count is too small for it to be `used`, as in "ranked".
fn Checker.look_up_unless_small(edit self, subject: Town, measure: Str, used: Str) -> Exact {
  claim succeeds
    == (figure_of(subject, measure, @edition.year) is not none
      and not support.is_small(subject, measure, @edition.year, @edition.style))
  claim if succeeds { @working.size > 0 }
  claim if succeeds {
    figure_of(subject, measure, @edition.year) is some(found) and identical(found.value, result)
  }

  figure = @look_up(subject, measure, @edition.year)
  if is_small(subject, measure, @edition.year, @edition.style) {
    @note_if_small(subject, measure, @edition.year)
    fail Unsupported { reason: "a very small count isn't {used}" }
  }

  figure.value
}
