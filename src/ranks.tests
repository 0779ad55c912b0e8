import ./helpers { first_story, phrase, working }

// A table with a town for each value, from T1 on. The first is the story's.
fn league(values: Str) -> Text {
  var text = "town,year,x\n"
  for at, value in values.words().list() { text.add("T{at + 1},2025,{value}\n") }
  text
}

test "towns that tie share a place, and the next place is skipped" {
  expect phrase("rank x", league("30 50 40 30 20")) == "joint third"
  expect phrase("rank x", league("20 50 40 30 30")) == "fifth"
  expect phrase("rank x", league("50 40")) == "first"
}

test "a rank can name its end" {
  expect phrase("rank x highest", league("50 40 30")) == "highest"
  expect phrase("rank x highest", league("50 50.0 30")) == "joint highest"
  expect phrase("rank x lowest", league("50 40 30")) == "third lowest"
  expect phrase("rank x lowest", league("-50 -50 -60 30")) == "joint second lowest"
}

test "figures that only round alike don't tie" {
  expect phrase("rank x", league("12.31 12.34 11"), "places of x = 1") == "second"
  expect phrase("rank x", league("12.3 12.30000000000000000001")) == "second"
}

test "a very small count isn't ranked, but counts toward the others' places" {
  expect phrase("rank x", league("9 2")) == "dropped: a very small count isn't ranked"
  expect phrase("rank x lowest", league("20 2 30")) == "second lowest"
}

test "there's no rank without a difference" {
  expect phrase("rank x", league(each("20", "20 20"))) == "dropped: no town has a different figure"
}

test "with towns missing, a rank has to say how many were ranked" {
  expect phrase("rank x", league("30 - 20"))
    == `dropped: some towns have no figure, so the sentence has to give {ranked x}`
  expect first_story(`It's {rank x} of {ranked x}.`, league("30 - 20")).text()
    == "It's first of two.\n"
  expect phrase("rank x", league("- 30 20")) == "dropped: there's no figure for x in 2025"
  expect phrase("ranked x", league("- -")) == "dropped: no town has a figure for x"
}

test "the sheet shows who's above, level and below" {
  expect working("rank x", league("30 50 40 30 20 25")) == [
    "x in 2025 = 30 (table line 2)",
    "6 of 6 towns have a figure for x in 2025",
    "higher: 2, the nearest being T3 with 40",
    "exactly level: T4",
    "lower: 2, the nearest being T6 with 25",
    "place = 2 higher + 1 = 3",
  ]
  expect working("ranked x", league("1" + " -".repeat(12)))[1]
    == "without one: T2, T3, T4, T5, T6, T7, T8, T9, T10, T11 and 2 more"
}
