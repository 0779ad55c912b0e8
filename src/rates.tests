import server/scenarios { run_command, write_file }
import ./helpers { phrase, working }
import ./main { stops, with_tool }

const desk = "rate r = x per 1,000 people\n"

// A table for Ash alone, up to 2025. Each year is written as count/base.
fn counts_and_bases(years: Str) -> Text {
  var text = "town,year,x,people\n"
  all = years.words().list()
  for at, pair in all {
    text.add("Ash,{2026 - all.size + at},{pair.replace("/", ",")}\n")
  }

  text
}

test "a rate has one decimal place, unless the desk says otherwise or it would look like nothing" {
  expect phrase("figure r", counts_and_bases("78/10000"), desk) == "7.8"
  expect phrase("figure r", counts_and_bases("40/10000"), desk) == "4.0"
  expect phrase("figure r", counts_and_bases("0/10000"), desk) == "0.0"
  expect phrase("figure r", counts_and_bases("1/100000"), desk) == "0.01"
  expect phrase("figure r", counts_and_bases("10/3000"), desk + "places of r = 3") == "3.333"
  expect phrase("figure r", counts_and_bases("10/3000"), desk + "places of x = 3") == "3.3"
}

test "a rate is missing if either figure is, or its base isn't above zero" {
  (pair, why) = each(
    ("-/100", "x in 2025 is missing"),
    ("20/-", "people in 2025 is missing"),
    ("20/0", "a rate's base has to be above zero"),
    ("-20/-100", "a rate's base has to be above zero"),
  )
  expect phrase("figure r", counts_and_bases(pair), desk)
    == "dropped: there's no figure for r in 2025"
  expect working("figure r", counts_and_bases(pair), desk).last() == why
}

test "a rate is very small just when its count is" {
  expect phrase("change r", counts_and_bases("10/100 5/101"), desk) == "fell from 100.0 to 49.5"
  expect phrase("change r", counts_and_bases("10/100 5/101"), desk + "small count of x = 5")
    == "more than halved"
  expect phrase("change r", counts_and_bases("20/100000 40/100000"), desk) == "doubled"
  expect phrase("change r", counts_and_bases("20/5 40/5"), desk) == "doubled"
  expect phrase("record r", counts_and_bases("1/10 2/10 3/10"), desk)
    == "dropped: a run of very small counts makes no record"
  expect phrase("record r", counts_and_bases("10/90000 2/10000 3/10000"), desk)
    == "the highest in at least three years"
  expect phrase("rank r", counts_and_bases("9/10") + "Bray,2025,50,1000", desk)
    == "dropped: a very small count isn't ranked"
  expect phrase("rank r", counts_and_bases("10/100000") + "Bray,2025,9,10", desk) == "second"
}

test "rates are compared exactly" {
  expect phrase("change r", counts_and_bases("10/3000 20/6000"), desk) == "stayed the same"
  expect phrase("change r", counts_and_bases("5/3000 5/3001"), desk) == "fell from 1.667 to 1.666"
  expect phrase(
    "rank r",
    counts_and_bases("10/3000") + "Bray,2025,30,9000\nCole,2025,3333334,1000000000",
    desk,
  ) == "joint second"
}

test "a rate's record stops at a year with no base" {
  expect phrase("record r", counts_and_bases("10/100 10/0 20/100 30/100 40/100"), desk)
    == "the highest in at least three years"
}

test "the sheet shows a rate's table lines and its division" {
  expect working("change r", counts_and_bases("12/1000 5/3000"), desk) == [
    "x in 2024 = 12 (table line 2)",
    "people in 2024 = 1,000 (table line 2)",
    "r in 2024 = 12 ÷ 1,000 × 1,000 = 12",
    "x in 2025 = 5 (table line 3)",
    "people in 2025 = 3,000 (table line 3)",
    "r in 2025 = 5 ÷ 3,000 × 1,000 = 1.666666…",
    "5 is a very small count, since it's under 10",
    "a very small count gets no percentage",
    "1.666666… rounds to 1.7",
  ]
}

test "a count is its column, even if a rate that isn't used has its name" {
  expect phrase("figure r", counts_and_bases("20/1000"), desk + "rate x = people per 1 people")
    == "20.0"
}

test "a rate's mistakes give their file and line, if the article uses the rate" with scenarios {
  with_tool(() => {
    write_file("f.csv", "town,year,thefts,homes,R\nAsh,2025,30,1000,n/k")
    write_file(
      "desk",
      "rate s = thefts per 100 homes\nrate r = thefts per 100 homes\nrate t = s per 1 homes",
    )
    command = "a.txt f.csv --town Ash --style desk"
    write_file("a.txt", `It's {figure s}.`)
    expect run_command(command).stdout.starts_with("It's 3.0.\n")
    write_file("a.txt", `It's {figure r}.`)
    expect run_command(command)
      == stops(1, "desk:2: r is a rate here, and a column at f.csv:1: rename one of them")
    write_file("a.txt", `It's {figure s} or {figure t}.`)
    expect run_command(command)
      == stops(1, "f.csv:1: no column is named s, only town, year, thefts, homes, r")
    write_file("a.txt", "Fine.\nIt's \{compare thefts across all}.")
    expect run_command(command) == stops(
      1,
      `a.txt:2: can't use {compare thefts across all}: only a rate can be compared, and the style has none named thefts`,
    )
    for mark in [`{share s of homes}`, `{share thefts of s}`] {
      write_file("a.txt", "Fine. It's\n{mark}.")
      expect run_command(command)
        == stops(1, "a.txt:2: can't use {mark}: s is a rate, and a share is of two columns")
    }
  })
}
