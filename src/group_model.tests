// A plain model of rates, groups and comparisons in the house style, written from "Rates and
// groups" in README.md. It adds a group up afresh for every phrase, and uses none of the program's
// arithmetic.
import ./article
import ./editions { Edition }
import ./figures
import ./model { decimal, falls, landmark, numbers, percent, rises, units }
import ./reports
import ./story
import ./style

table Count | text: Str | tenths: Int? {
  twenty    | "20"      | 200
  forty     | "40"      | 400
  ten       | "10"      | 100
  nine      | "9"       | 90
  four      | "4"       | 40
  zero      | "0"       | 0
  decimal   | "20.1"    | 201
  many      | "150"     | 1500
  negative  | "-20"     | -200
  gap       | ""        | none
}

table Base | text: Str | people: Int? {
  hundred  | "100"     | 100
  again    | "100.0"   | 100
  two      | "200"     | 200
  three    | "300"     | 300
  odd      | "301"     | 301
  few      | "5"       | 5
  city     | "90000"   | 90000
  zero     | "0"       | 0
  negative | "-100"    | -100
  gap      | ""        | none
}

data Cells { x: Count, people: Base }

// A town's figures from 2025 backward.
data Place { is_north: Bool, years: [Cells; 4] }

// The column x, and the rate r = x per 100 people.
type Measure = x | r

// top ÷ bottom, and whether its count is very small. A column has its own `places`.
data Value { top: Int, bottom: Int, is_small: Bool, places: Int? }

fn has(place: Place, measure: Measure, back: Int) -> Bool {
  cells = place.years[back]
  cells.x is not :gap and (measure is :x or (cells.people.people is some(base) and base > 0))
}

// The figure of one town or of several, `back` years before 2025.
fn value(places: [Place], measure: Measure, back: Int) -> Value? {
  if places.is_empty() or not places.all(place => has(place, measure, back)) { return none }
  cells = places.map(place => place.years[back])
  tenths = cells.filter_map(cell => cell.x.tenths).sum()
  is_small = tenths.abs() < 100
  if measure is :r {
    people = cells.filter_map(cell => cell.people.people).sum()
    return Value { top: tenths * 10, bottom: people, is_small, places: none }
  }

  has_decimal = cells.any(cell => cell.x is :decimal)
  Value { top: tenths, bottom: 10, is_small, places: if has_decimal { 1 } else { 0 } }
}

// Has the sign of a - b.
fn lead(a: Value, b: Value) -> Int { a.top * b.bottom - b.top * a.bottom }

// A rate has one place, or as many as keep it from looking like zero or like `other`.
fn printed(own: Value, other: Value) -> Text {
  if own.places is some(places) { return decimal(own.top, own.bottom, places) }
  var places = 1
  loop {
    (a, b) = (units(own.top, own.bottom, places), units(other.top, other.bottom, places))
    if (a == 0) == (own.top == 0)
        and (b == 0) == (other.top == 0)
        and (a == b) == (lead(own, other) == 0) {
      return decimal(own.top, own.bottom, places)
    }

    places += 1
  }
}

fn figure(places: [Place], measure: Measure, back: Int) -> Text? {
  own = try value(places, measure, back)
  printed(own, own)
}

fn change(places: [Place], measure: Measure, back: Int) -> Text? {
  (now, then) = (try value(places, measure, 0), try value(places, measure, back))
  if lead(now, then) == 0 { return "stayed the same" }
  verb = if lead(now, then) > 0 { "rose" } else { "fell" }
  if then.top <= 0 or now.top < 0 or now.is_small or then.is_small {
    return "{verb} from {printed(then, now)} to {printed(now, then)}"
  }

  (gap, whole) = (lead(now, then).abs(), then.top * now.bottom)
  if 100 * gap < whole { return "barely changed" }
  known = if verb == "rose" { rises[..] } else { falls[..] }
  landmark(gap, whole, known, :ten, :fifth) else "{verb} by {percent(gap, whole)}"
}

fn record(places: [Place], measure: Measure) -> Text? {
  own = try value(places, measure, 0)
  for years in reverse 3..5 {
    span = List.filled_by(years, back => back).filter_map(back => value(places, measure, back))
    if span.size < years or span.all(past => past.is_small) { continue }
    is_above = span.any(past => lead(own, past) > 0)
    if is_above == span.any(past => lead(own, past) < 0) { continue }
    joint = if span[1..].any(past => lead(own, past) == 0) { "joint " } else { "" }
    at_least = if years == 4 or value(places, measure, years) is none { "at least " } else { "" }
    return "the {joint}{if is_above { "highest" } else { "lowest" }} in {at_least}{numbers[years]} years"
  }

  none
}

fn rank(place: Place, covered: [Place], measure: Measure) -> Text? {
  own = try value([place], measure, 0)
  leads = covered.filter_map(other => value([other], measure, 0)).map(other => lead(other, own))
  if own.is_small or leads.all(gap => gap == 0) { return none }
  joint = if leads.count(gap => gap == 0) > 1 { "joint " } else { "" }
  "{joint}{["first", "second", "third", "fourth"][leads.count(gap => gap > 0)]}"
}

const aboves: List<(Int, Text)> = [(60, "_double"), (120, "_three times"), (180, "_four times")]

fn compare(place: Place, covered: [Place]) -> Text? {
  (own, group) = (try value([place], :r, 0), try value(covered, :r, 0))
  if covered.size < 2 or [own, group].any(rate => rate.is_small or rate.top <= 0) { return none }
  (gap, whole) = (lead(own, group), group.top * own.bottom)
  if gap == 0 { return "the same as" }
  if 100 * gap.abs() < whole { return "about the same as" }
  if gap < 0 { return "{percent(-gap, whole)} below" }
  landmark(gap, whole, aboves, :ten, :fifth) else "{percent(gap, whole)} above"
}

// A sentence's marks, and the words that they should come to.
data Case { marks: Text, words: Text? }

// A mark by itself needs the whole group. With its {ranked}, it needs just one town.
fn with_and_without_count(case: Case, ranked: Str, covered: [Place], group: [Place]) -> List<Case> {
  [
    Case { marks: case.marks, words: if covered.size == group.size { case.words } else { none } },
    Case {
      marks: "{case.marks} of {ranked}",
      words: case.words.map(words => "{words} of {numbers[covered.size]}"),
    },
  ]
}

fn group_cases(place: Place, group: [Place], measure: Measure, across: Str) -> List<Case> {
  (name, ending) = (measure.name, "across {across}}")
  covered = group.filter(other => has(other, measure, 0))
  var cases: List<Case> = [
    Case { marks: "\{figure {name} {ending}", words: figure(covered, measure, 0) },
    Case { marks: "\{figure {name} in 2023 {ending}", words: figure(covered, measure, 2) },
    Case { marks: "\{record {name} {ending}", words: record(covered, measure) },
    Case { marks: "\{rank {name} {ending}", words: rank(place, covered, measure) },
  ]

  if measure is :r {
    cases.push(Case { marks: "\{compare r {ending}", words: compare(place, covered) })
  }

  in_both = covered.filter(other => has(other, measure, 1))
  changed = Case { marks: "\{change {name} {ending}", words: change(in_both, measure, 1) }
  cases.flat_map(case => with_and_without_count(case, "\{ranked {name} {ending}", covered, group))
    + with_and_without_count(changed, "\{ranked {name} since 2024 {ending}", in_both, group)
}

fn cases_for(place: Place, places: [Place]) -> List<Case> {
  var cases: List<Case> = [
    Case { marks: `{figure r}`, words: figure([place], :r, 0) },
    Case { marks: `{change r since 2023}`, words: change([place], :r, 2) },
    Case { marks: `{record r}`, words: record([place], :r) },
  ]

  region = places.filter(other => other.is_north == place.is_north)
  for measure in Measure.all {
    cases.append(group_cases(place, region, measure, "region"))
    cases.append(group_cases(place, places, measure, "all"))
  }

  cases
}

fn check_against_model(places: [Place]) {
  var table = "town,region,year,x,people\n"
  for at, place in places {
    for back, cells in place.years {
      region = if place.is_north { "North" } else { "South" }
      table.add("T{at},{region},{2025 - back},{cells.x.text},{cells.people.text}\n")
    }
  }

  source = article.read(cases_for(places[0], places).map(case => "It's {case.marks}.").join("\n\n"))
  desk = style.read("rate r = x per 100 people", ["r"])
  edition =
    Edition(figures.read(table, ["x", "people"], with_regions: true), desk, 2025, source.marks())
  for at, place in places {
    local = story.write(source, edition.table.towns[at], edition)
    for index, case in cases_for(place, places) {
      found = if local.sentences[index].outcome is :kept(text) { some(text) } else { none }
      expect (case.marks, found) == (case.marks, case.words.map(words => "It's {words}."))
    }

    // Every phrase has its working.
    sheet = reports.checking_sheet(local, 2025)
    expect sheet.count(" gives \"") == sheet.count("\"\n    ")
  }
}

test "rates, groups and comparisons match the model" (places: [Place; 4]) {
  check_against_model(places)
}

test "they match it for every count and base" {
  (own, usual) =
    (Cells { x: each(Count.all), people: each(Base.all) }, Cells { x: :ten, people: :two })
  more = Cells { x: :forty, people: :three }
  check_against_model([
    Place { is_north: true, years: [own, usual, usual, more] },
    Place { is_north: true, years: [usual, own, usual, usual] },
    Place { is_north: false, years: [more, usual, usual, own] },
    Place { is_north: false, years: [more, usual, usual, usual] },
  ])
}
