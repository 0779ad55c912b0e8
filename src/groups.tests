import ./helpers { first_story, phrase, working }

const desk = "rate r = x per 100 people"

// Each row is a town's name, its region, and its figures in 2023, 2024 and 2025: x, or x/people.
fn towns(rows: [Str]) -> Text {
  var text = "town,region,year,x{if rows[0].has('/') { ",people" } else { "" }}\n"
  for row in rows {
    cells = row.words().list()
    for at, cell in cells[2..] {
      text.add("{cells[0]},{cells[1]},{2023 + at},{cell.replace("/", ",")}\n")
    }
  }

  text
}

fn story_text(text: Str, table: Str) -> Text { first_story(text, table, desk).text().trim() }

test "a rank across a region considers only that region's towns" {
  table = towns(["Ash N 1 1 30", "Bray N 1 1 20", "Cole S 1 1 40", "Dun S 1 1 30"])
  expect phrase("rank x highest across region", table) == "highest"
  expect phrase("rank x across region", table) == "first"
  expect phrase(each("rank x", "rank x across all"), table) == "joint second"
  expect phrase("rank x across region", towns(["Ash N 1 1 30", "Cole S 1 1 40"]))
    == "dropped: no town has a different figure"
}

test "another region's gaps don't matter" {
  expect phrase("rank x across region", towns(["Ash N 1 1 30", "Bray N 1 1 20", "Cole S 1 1 -"]))
    == "first"
}

test "\{ranked} counts a group's towns that have the measure, in both years if it names one" {
  table = towns(["Ash N - 1 1", "Bray N - - 1", "Cole N 1 1 -", "Dun S 1 1 1"])
  expect phrase("ranked x across region", table) == "two"
  expect phrase(each("ranked x", "ranked x across all"), table) == "three"
  expect phrase("ranked x since previous year across region", table) == "one"
  expect phrase("ranked x since 2024", table) == "two"
  expect phrase("ranked x since 2023 across region", table)
    == "dropped: no town in N has a figure for x in both 2023 and 2025"
  expect phrase("ranked x since 2025", table) == "dropped: 2025 isn't before 2025"
  expect working("ranked x since 2024 across region", table)
    == ["1 of 3 towns in N have a figure for x in both 2024 and 2025", "without one: Bray, Cole"]
}

test "a rank that leaves towns out needs the count for its own group and year" {
  table = towns(["Ash N 1 1 30", "Bray N 1 1 20", "Cole N 1 1 -"])
  expect phrase("rank x across region", table)
    == `dropped: some towns have no figure, so the sentence has to give {ranked x across region}`
  expect story_text(`{rank x across region} of {ranked x across region}`, table) == "First of two"
  expect story_text(`{rank x} of {ranked x across all}`, table) == "First of two"
  expect story_text(`{rank x across all} of {ranked x}`, table) == "First of two"
  other = each(`{ranked x}`, `{ranked x since 2024 across region}`, `{ranked year across region}`)
  expect story_text("\{rank x across region} of {other}", table) == ""
}

test "only a region needs the column of regions" {
  expect phrase("rank x across all", "town,year,x\nAsh,2025,20\nBray,2025,10") == "first"
}

test "a group's figure for a column is the sum, to the most places of any figure in it" {
  table = towns(["Ash N 1 1.5 0", "Bray N 2 2.50 1", "Cole S 4 4.125 1200"])
  expect phrase("figure x in 2023 across region", table) == "3"
  expect phrase("figure x in previous year across region", table) == "4.00"
  expect phrase("figure x in 2024 across all", table) == "8.125"
  expect phrase("figure x in 2024 across all", table, "places of x = 1") == "8.1"
  expect phrase("figure x across region | theft | thefts", table) == "1 theft"
  expect phrase("figure x across all | theft | thefts", table) == "1,201 thefts"
}

test "a group's rate is its summed counts over its summed bases, for the same towns" {
  table = towns(["Ash N 1/1 1/1 30/100", "Bray N 1/1 1/1 10/900"])
  expect phrase("figure r across region", table, desk) == "4.0"
  lacking = "Cole,N,2025,{each("500,", "500,0", "500,-5", ",500")}"
  expect story_text(`{figure r across all} in {ranked r}`, table + lacking) == "4.0 in two"
  expect story_text(`{figure r across all} in {ranked x}`, table + lacking) == ""
}

test "the summed count decides what's very small" {
  expect phrase("change x across all", towns(["Ash N 0 5 9", "Bray N 0 5 9"])) == "rose by 80%"
  expect phrase("change x across all", towns(["Ash N 0 5 9", "Bray N 0 4 9"]))
    == "rose from 9 to 18"
  expect phrase("change r across all", towns(["Ash N 0/1 5/10 9/10", "Bray N 0/1 4/10 9/10"]), desk)
    == "rose from 45.0 to 90.0"
  expect phrase("record x across all", towns(["Ash N 1 2 5", "Bray N 1 2 4"]))
    == "dropped: a run of very small counts makes no record"
  expect phrase("record x across all", towns(["Ash N 1 2 5", "Bray N 1 2 5"]))
    == "the highest in at least three years"
}

test "a group's change covers the towns that have both years, and has to say how many" {
  table = towns(["Ash N - - 900", "Bray N - 20 40", "Cole N 1 900 -"])
  expect phrase("change x across region", table)
    == `dropped: some towns have no figure, so the sentence has to give {ranked x since 2024 across region}`
  (mark, words) = each(
    (`{ranked x since previous year across region}`, "Doubled in one"),
    (`{ranked x since 2024 across region}`, "Doubled in one"),
    (`{ranked x since 2024}`, ""),
    (`{ranked x across region}`, ""),
  )
  expect story_text("\{change x across region} in {mark}", table) == words
  expect phrase("change x since 2023 across all", table)
    == "dropped: no town has a figure for x in both 2023 and 2025"
  expect phrase("change x since 2026 across all", table) == "dropped: 2026 isn't before 2025"
}

test "any other figure covers the towns that have the story's year, and no gap is taken for zero" {
  table = towns(["Ash N 10 20 -", "Bray N 10 20 30", "Cole N - 20 30"])
  expect story_text(`{figure x in 2024 across all} in {ranked x}`, table) == "40 in two"
  expect story_text(`{figure x in 2024 across all}`, table) == ""
  expect story_text(`{figure x in 2023 across all} in {ranked x}`, table) == ""
  expect story_text(`{figure x in 1999 across all} in {ranked x}`, table) == ""
  expect story_text(`{record x across all} in {ranked x}`, table) == ""
  expect phrase("figure x across region", towns(["Ash N 1 1 -", "Bray S 1 1 1"]))
    == "dropped: no town in N has a figure for x"
}

test "the sheet shows a group's sums, how many towns they cover and which are left out" {
  table = towns(["Ash N 1/1 1/0 30/100", "Bray N 1/1 1/1 10/900", "Cole S 1/1 1/1 1/-"])
  expect working("figure r across region", table, desk) == [
    "2 of 2 towns in N have a figure for r in 2025",
    "x in 2025 = 40 (sum of 2 towns)",
    "people in 2025 = 1,000 (sum of 2 towns)",
    "r in 2025 = 40 ÷ 1,000 × 100 = 4",
  ]
  expect working("figure r across all", table, desk)
    == ["2 of 3 towns have a figure for r in 2025", "without one: Cole"]
  expect working(each("figure r in 2024 across region", "record r across region"), table, desk)[1]
    == "there's no sum for 2024, since it would lack Ash"
}
