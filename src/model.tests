// A plain model, written from README.md's words. It counts in hundredths, and uses none of the
// program's arithmetic.
import ./article
import ./editions { Edition }
import ./figures
import ./reports
import ./story
import ./style

// Few values, so that ties, zeros, small counts, gaps and landmarks are all common. Those from
// `tiny` on are negative, round alike, or are the same number written two ways.
table Cell     | text: Str | hundredths: Int? {
  gap          | ""        | none
  zero         | "0"       | 0
  nine         | "9"       | 900
  ten          | "10"      | 1000
  nineteen     | "19"      | 1900
  twenty       | "20"      | 2000
  thirty       | "30"      | 3000
  forty        | "40"      | 4000
  hundred      | "100"     | 10000
  big          | "101"     | 10100
  tiny         | "0.04"    | 4
  about_nine   | "8.96"    | 896
  under_ten    | "9.99"    | 999
  twenty_again | "20.0"    | 2000
  about_twenty | "20.01"   | 2001
  also_twenty  | "20.04"   | 2004
  minus_half   | "-0.5"    | -50
  minus_twenty | "-20"     | -2000
  minus_about  | "-20.04"  | -2004
}

// A town's figures for x, from 2025 backward, and for y in 2025.
data Row { x: [Cell; 5], y: Cell }

pub table Percent | value: Int {
  nil             | 0
  one             | 1
  five            | 5
  ten             | 10
  fifth           | 20
  half            | 50
}

table Limit | count: Int {
  nil       | 0
  ten       | 10
  twenty    | 20
}

type Places = Int where 0 <= it <= 2
type Years = Int where 2 <= it <= 5

// The defaults are the house style.
data Desk {
  small: Limit = :ten,
  small_x: Limit? = none,
  places_x: Places? = none,
  places_y: Places? = none,
  record_years: Years = 3,
  steady: Percent = :one,
  change_nearly: Percent = :ten,
  change_more: Percent = :fifth,
  share_nearly: Percent = :five,
  share_more: Percent = :five,
  has_own_landmarks: Bool = false,
}

fn style_text(desk: Desk) -> Text {
  var text = """
    small count = {desk.small.count}
    record years = {desk.record_years}
    steady = {desk.steady.value}%
    change nearly = {desk.change_nearly.value}%
    change more than = {desk.change_more.value}/100
    share nearly = {desk.share_nearly.value}%
    share more than = {desk.share_more.value}%

    """
  if desk.small_x is some(limit) { text.add("small count of x = {limit.count}\n") }
  if desk.places_x is some(places) { text.add("places of x = {places}\n") }
  if desk.places_y is some(places) { text.add("places of y = {places}\n") }
  if desk.has_own_landmarks {
    for kind in ["rise", "fall", "share"] {
      for (at, words) in own_landmarks(kind) {
        text.add("{kind} {at}/60 = {words.replace("_", `{} `)}\n")
      }
    }
  }

  text
}

// Out of order, and close enough together for a figure to be midway between two.
fn own_landmarks(kind: Str) -> List<(Int, Text)> {
  [33, 27, 60, 6].map(at => (at, "{kind} of _{at} sixtieths"))
}

// Landmarks as sixtieths.
pub const rises: List<(Int, Text)> = [
  (15, "rose by _a quarter"),
  (20, "rose by _a third"),
  (30, "rose by _half"),
  (60, "_doubled"),
  (120, "_tripled"),
  (180, "_quadrupled"),
]

pub const falls: List<(Int, Text)> = [
  (15, "fell by _a quarter"),
  (20, "fell by _a third"),
  (30, "_halved"),
  (40, "fell by _two thirds"),
  (45, "fell by _three quarters"),
]

const fractions: List<(Int, Text)> = [
  (6, "_one in ten"),
  (12, "_a fifth"),
  (15, "_a quarter"),
  (20, "_a third"),
  (24, "_two fifths"),
  (30, "_half"),
  (36, "_three fifths"),
  (40, "_two thirds"),
  (45, "_three quarters"),
  (48, "_four fifths"),
  (54, "_nine in ten"),
  (60, "_all"),
]

pub fn landmark(
  top: Int,
  bottom: Int,
  known: [(Int, Text)],
  nearly: Percent,
  more: Percent,
) -> Text? {
  (low, high) = (100 - nearly.value, 100 + more.value)
  near = known.filter(((at, _)) => low * at * bottom <= 6000 * top <= high * at * bottom)
  (at, words) = try near.min_by(((other, _)) => (60 * top - other * bottom).abs())
  past = 60 * top - at * bottom
  words.replace("_", if past < 0 { "nearly " } else if past > 0 { "more than " } else { "" })
}

// top ÷ bottom, in units of its last decimal place, with halves rounded away from zero.
pub fn units(top: Int, bottom: Int, places: Int) -> Int {
  top.sign() * ((2 * top.abs() * 10.pow(places) + bottom) / (2 * bottom))
}

pub fn decimal(top: Int, bottom: Int, places: Int) -> Text {
  (count, unit) = (units(top, bottom, places), 10.pow(places))
  fraction = if places == 0 { "" } else { ".{(count.abs() % unit).zero_pad(places)}" }
  "{if count < 0 { "-" } else { "" }}{(count.abs() / unit).with_commas()}{fraction}"
}

pub fn percent(top: Int, bottom: Int) -> Text {
  var places = 0
  while top != bottom and [0, 100 * 10.pow(places)].has(units(100 * top, bottom, places)) {
    places += 1
  }

  "{decimal(100 * top, bottom, places)}%"
}

// A figure as it's printed, and the hundredths that a reader would take it for.
data Printed { text: Text, hundredths: Int }

// Figures of one measure that are printed together. None that differs from zero or from another
// may look the same as it.
fn printed(cells: [Cell], wanted: Places?) -> List<Printed> {
  values = cells.filter_map(cell => cell.hundredths)
  var places = wanted
    else return cells.map(cell => Printed { text: cell.text, hundredths: cell.hundredths else 0 })

  all = values + [0]
  while Set.of(all.map(value => units(value, 100, places))).size < Set.of(all).size { places += 1 }
  values.map(value => Printed {
    text: decimal(value, 100, places),
    hundredths: units(value, 100, places) * 10.pow(2 - places),
  })
}

fn is_small_x(value: Int, desk: Desk) -> Bool {
  value.abs() < 100 * (desk.small_x else desk.small).count
}

fn figure(row: Row, desk: Desk) -> Text? {
  _ = try row.x[0].hundredths
  printed([row.x[0]], desk.places_x)[0].text
}

fn change(row: Row, years_back: Int, desk: Desk) -> Text? {
  (now, then) = (try row.x[0].hundredths, try row.x[years_back].hundredths)
  if now == then { return "stayed the same" }
  verb = if now > then { "rose" } else { "fell" }
  if then <= 0 or now < 0 or is_small_x(now, desk) or is_small_x(then, desk) {
    shown = printed([row.x[years_back], row.x[0]], desk.places_x)
    return "{verb} from {shown[0].text} to {shown[1].text}"
  }

  gap = (now - then).abs()
  if 100 * gap < desk.steady.value * then { return "barely changed" }
  var known = if now > then { copy rises } else { copy falls }
  if desk.has_own_landmarks {
    known = own_landmarks(if now > then { "rise" } else { "fall" })
  }

  landmark(gap, then, known, desk.change_nearly, desk.change_more)
    else "{verb} by {percent(gap, then)}"
}

fn share(row: Row, desk: Desk) -> Text? {
  (part, whole) = (try row.y.hundredths, try row.x[0].hundredths)
  if whole <= 0 or part < 0 or part > whole { return none }
  if part == 0 { return "none" }
  if part < 100 * desk.small.count or is_small_x(whole, desk) {
    (top, bottom) = (printed([row.y], desk.places_y)[0], printed([row.x[0]], desk.places_x)[0])

    // Rounding mustn't make some look like all, all like some, or the part larger than the whole.
    is_true = (bottom.hundredths - top.hundredths).sign() == (whole - part).sign()
    return if is_true {
      "{top.text} out of {bottom.text}"
    } else {
      "{row.y.text} out of {row.x[0].text}"
    }
  }

  known = if desk.has_own_landmarks { own_landmarks("share") } else { copy fractions }
  landmark(part, whole, known, desk.share_nearly, desk.share_more) else percent(part, whole)
}

pub const numbers: List<Text> = ["zero", "one", "two", "three", "four", "five"]

// `end` is empty for a mark that names none.
fn rank(row: Row, rows: [Row], end: Str, gives_count: Bool, desk: Desk) -> Text? {
  own = try row.x[0].hundredths
  var field = rows.filter_map(other => other.x[0].hundredths).sorted()
  if end != "lowest" { field.reverse() }
  if is_small_x(own, desk) or field.first() == field.last() { return none }
  if field.size < rows.size and not gives_count { return none }
  place = ["first", "second", "third", "fourth"][try field.find(own)]
  joint = if field.count(value => value == own) > 1 { "joint " } else { "" }
  words = if end == "" {
    Text(place)
  } else if place == "first" {
    Text(end)
  } else {
    "{place} {end}"
  }

  "{joint}{words}{if gives_count { " of {numbers[field.size]}" } else { "" }}"
}

fn record(row: Row, ends: [Str], desk: Desk) -> Text? {
  own = try row.x[0].hundredths
  for years in reverse desk.record_years..6 {
    span = row.x[..years].filter_map(cell => cell.hundredths)
    if span.size < years or span.min() == span.max() { continue }
    if span.all(value => is_small_x(value, desk)) { continue }
    end = ends.first_where(word => own == if word == "highest" { span.max() } else { span.min() })
      else continue
    joint = if span[1..].has(own) { "joint " } else { "" }
    at_least = if years == 5 or row.x[years] is :gap { "at least " } else { "" }
    return "the {joint}{end} in {at_least}{numbers[years]} years"
  }

  none
}

// Each sentence's marks, and the words that they should come to.
fn phrases_for(row: Row, rows: [Row], desk: Desk) -> List<(Text, Text?)> {
  [
    (`{figure x}`, figure(row, desk)),
    (`{change x}`, change(row, 1, desk)),
    (`{change x since 2022}`, change(row, 3, desk)),
    (`{share y of x}`, share(row, desk)),
    (`{rank x} of {ranked x}`, rank(row, rows, "", true, desk)),
    (`{rank x lowest} of {ranked x}`, rank(row, rows, "lowest", true, desk)),
    (`{rank x highest}`, rank(row, rows, "highest", false, desk)),
    (`{record x}`, record(row, ["highest", "lowest"], desk)),
    (`{record x highest}`, record(row, ["highest"], desk)),
    (`{record x lowest}`, record(row, ["lowest"], desk)),
  ]
}

// Without a desk, there's no style file.
fn check_against_model(rows: [Row], desk: Desk?) {
  var table = "town,year,x,y\n"
  for at, row in rows {
    for back, cell in row.x { table.add("T{at},{2025 - back},{cell.text},{row.y.text}\n") }
  }

  sentences =
    phrases_for(rows[0], rows, desk else Desk {}).map(((marks, _)) => " It's {marks} here.")
  source = article.read("Start." + sentences.join(""))
  edition = Edition(
    figures.read(table, ["x", "y"]),
    desk.map(own => style.read(style_text(own))) else style.house(),
    2025,
    source.marks(),
  )

  for at, row in rows {
    expected = phrases_for(row, rows, desk else Desk {})
    kept = expected.filter_map(((_, words)) => words.map(found => "It's {found} here."))
    local = story.write(source, edition.table.towns[at], edition)
    expect local.text() == "Start.{kept.map(sentence => " {sentence}").join("")}\n"

    // Every sentence is on the sheet, every phrase has its working, and every drop is reported.
    sheet = reports.checking_sheet(local, 2025)
    expect kept.all(sentence => sheet.contains("Printed: {sentence}\n"))
    expect sheet.count("DROPPED") == expected.size - kept.size
    expect sheet.count(" gives \"") == sheet.count("\"\n    ")
    report = reports.dropped_sentences([local])
    for (marks, words) in expected {
      expect report.contains("It's {marks} here.") == (words is none)
    }
  }
}

test "stories, sheets and reports match the model" (rows: [Row; 4]) {
  check_against_model(rows, none)
}

test "they match it in any desk's style" (rows: [Row; 4], desk: Desk) {
  check_against_model(rows, desk)
}

test "every pair of figures matches the model" {
  desk: Desk? = each(
    none,
    Desk { places_x: 1, places_y: 0 },
    Desk {
      small: :twenty,
      small_x: :nil,
      places_x: 0,
      steady: :nil,
      record_years: 2,
      has_own_landmarks: true,
    },
  )

  for a in Cell.all {
    for b in Cell.all {
      check_against_model([Row { x: [a, b, a, b, :gap], y: b }], desk)
      check_against_model(
        [Row { x: [a, b, a, b, :gap], y: b }, Row { x: [b, b, a, :gap, a], y: a }],
        desk,
      )
    }
  }
}
