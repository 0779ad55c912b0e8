import ./helpers { history, phrase, working }

fn record(values: Str, style_text: Str = "") -> Text {
  phrase("record x", history(values), style_text)
}

test "a record runs back to the last year that beat it" {
  expect record("90 20 30 25 40 35 50") == "the highest in six years"
  expect record("10 40 30 20") == "the lowest in three years"
  expect record("50.000000000000000000001 20 30 50") == "the highest in three years"
  expect record("90" + " 20".repeat(11) + " 50") == "the highest in 12 years"
}

test "a record stops at a missing year, and says that it may be longer" {
  expect record("20 20 20 - 20 30 50") == "the highest in at least three years"
  expect record("20 30 50") == "the highest in at least three years"
  expect record("20 20 20 20 - 50")
    == "dropped: a record needs 3 years, but there's no figure for 2024"
  expect phrase("record x", "town,year,x\nAsh,2021,20\nAsh,2025,50\nAsh,2022,20\nAsh,2024,20")
    == "dropped: a record needs 3 years, but there's no figure for 2023"
}

test "a year that's level makes it joint" {
  expect record("90 50 20 50") == "the joint highest in three years"
  expect record("10 40 20 20") == "the joint lowest in three years"
  expect record("50 50 50") == "dropped: the figure was the same in all those years"
}

test "the desk says how many years make a record" {
  expect record("90 20 50") == "dropped: a record needs 3 years, but 2023 was higher"
  expect record("90 20 50", "record years = 2") == "the highest in two years"
}

test "a mark that names an end gets no other" {
  expect phrase("record x lowest", history("40 30 20")) == "the lowest in at least three years"
  expect phrase("record x highest", history("40 30 20")).starts_with("dropped: ")
}

test "very small counts make no record, but a fall to one does" {
  expect record("1 2 3") == "dropped: a run of very small counts makes no record"
  expect record("40 30 3") == "the lowest in at least three years"
}

test "years after the story's don't count" {
  expect phrase("record x", history("20 30 50") + "Ash,2026,90")
    == "the highest in at least three years"
}

test "the sheet shows every year of the run, and why it stops" {
  expect working("record x", history("10 90 20 30 50")) == [
    "x in 2025 = 50 (table line 6)",
    "x in 2024 = 30 (table line 5)",
    "x in 2023 = 20 (table line 4)",
    "x in 2022 = 90 (table line 3)",
    "2022 was higher, so the run is 2023 to 2025 = 3 years",
  ]
}
