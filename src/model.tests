// A plain model of the house style, written from README.md's words. It uses whole numbers, and none
// of the program's arithmetic.
import ./article
import ./figures
import ./phrases { Edition }
import ./reports
import ./story
import ./style

// Few values, so that ties, zeros, small counts, gaps and landmarks are all common.
table Cell | value: Int? {
  gap      | none
  zero     | 0
  nine     | 9
  ten      | 10
  nineteen | 19
  twenty   | 20
  thirty   | 30
  forty    | 40
  hundred  | 100
  big      | 101
}

// A town's figures for x, from 2025 backward, and for y in 2025.
data Row { x: [Cell; 5], y: Cell }

// Landmarks as sixtieths.
const rises: List<(Int, Text)> = [
  (15, "rose by _a quarter"),
  (20, "rose by _a third"),
  (30, "rose by _half"),
  (60, "_doubled"),
  (120, "_tripled"),
  (180, "_quadrupled"),
]

const falls: List<(Int, Text)> = [
  (15, "fell by _a quarter"),
  (20, "fell by _a third"),
  (30, "_halved"),
  (40, "fell by _two thirds"),
  (45, "fell by _three quarters"),
]

const fractions: List<(Int, Text)> = [
  (6, "_one in ten"),
  (12, "_a fifth"),
  (15, "_a quarter"),
  (20, "_a third"),
  (24, "_two fifths"),
  (30, "_half"),
  (36, "_three fifths"),
  (40, "_two thirds"),
  (45, "_three quarters"),
  (48, "_four fifths"),
  (54, "_nine in ten"),
  (60, "_all"),
]

// `low` and `high` are the percentages of a landmark between which its words apply.
fn landmark(top: Int, bottom: Int, known: [(Int, Text)], low: Int, high: Int) -> Text? {
  near = known.filter(((at, _)) => low * at * bottom <= 6000 * top <= high * at * bottom)
  (at, words) = try near.min_by(((other, _)) => (60 * top - other * bottom).abs())
  past = 60 * top - at * bottom
  words.replace("_", if past < 0 { "nearly " } else if past > 0 { "more than " } else { "" })
}

fn percent(top: Int, bottom: Int) -> Text { "{(200 * top + bottom) / (2 * bottom)}%" }

fn change(row: Row) -> Text? {
  (now, then) = (try row.x[0].value, try row.x[1].value)
  if now == then { return "stayed the same" }
  verb = if now > then { "rose" } else { "fell" }
  if now < 10 or then < 10 { return "{verb} from {then} to {now}" }
  gap = (now - then).abs()
  if 100 * gap < then { return "barely changed" }
  landmark(gap, then, if now > then { rises[..] } else { falls[..] }, 90, 120)
    else "{verb} by {percent(gap, then)}"
}

fn share(row: Row) -> Text? {
  (part, whole) = (try row.y.value, try row.x[0].value)
  if whole == 0 or part > whole { return none }
  if part == 0 { return "none" }
  if part < 10 { return "{part} out of {whole}" }
  landmark(part, whole, fractions, 95, 105) else percent(part, whole)
}

fn rank(row: Row, rows: [Row]) -> Text? {
  own = try row.x[0].value
  field = rows.filter_map(other => other.x[0].value).sorted().reversed()
  if own < 10 or field.first() == field.last() { return none }
  place = ["first", "second", "third", "fourth"][try field.find(own)]
  joint = if field.count(value => value == own) > 1 { "joint " } else { "" }
  "{joint}{place} of {["two", "three", "four"][field.size - 2]}"
}

fn record(row: Row) -> Text? {
  own = try row.x[0].value
  for years in reverse 3..6 {
    span = row.x[..years].filter_map(cell => cell.value)
    if span.size < years or span.min() == span.max() or span.all(value => value < 10) { continue }
    end = if span.max() == own {
      "highest"
    } else if span.min() == own {
      "lowest"
    } else {
      continue
    }

    joint = if span[1..].has(own) { "joint " } else { "" }
    at_least = if years == 5 or row.x[years] is :gap { "at least " } else { "" }
    return "the {joint}{end} in {at_least}{["three", "four", "five"][years - 3]} years"
  }

  none
}

fn cell_text(cell: Cell) -> Text { cell.value.map(value => "{value}") else "" }

const text =
  `Start. It {change x}. It's {share y of x}. It's {rank x} of {ranked x}. It's {record x}.`

fn check_against_model(rows: [Row]) {
  var table = "town,year,x,y\n"
  for at, row in rows {
    for back, cell in row.x {
      table.add("T{at},{2025 - back},{cell_text(cell)},{cell_text(row.y)}\n")
    }
  }

  source = article.read(text)
  edition = Edition { table: figures.read(table, ["x", "y"]), style: style.house(), year: 2025 }
  for at, row in rows {
    expected = [change(row).map(words => "It {words}.")]
      + [share(row), rank(row, rows), record(row)].map(found => found.map(words => "It's {words}."))
    kept = expected.filter_map(sentence => sentence)
    local = story.write(source, edition.table.towns[at], edition)
    expect local.text() == "Start.{kept.map(sentence => " {sentence}").join("")}\n"

    // Every sentence is on the sheet, every phrase has its working, and every drop is reported.
    sheet = reports.checking_sheet(local, 2025)
    expect kept.all(sentence => sheet.contains("Printed: {sentence}\n"))
    expect sheet.count("DROPPED") == 4 - kept.size
    expect sheet.count(" gives \"") == sheet.count("\"\n    ")
    report = reports.dropped_sentences([local])
    for index, sentence in expected {
      expect report.contains(source.templates[index + 1].sentence.text) == (sentence is none)
    }
  }
}

test "stories, sheets and reports match the model" (rows: [Row; 4]) { check_against_model(rows) }

test "every pair of figures matches the model" {
  for a in Cell.all {
    for b in Cell.all { check_against_model([Row { x: [a, b, a, b, :gap], y: b }]) }
  }
}
