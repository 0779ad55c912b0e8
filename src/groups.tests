import ./helpers { first_story, phrase, working }

// Each row is a town's name, its region, and its figures for x in 2023, 2024 and 2025.
fn towns(rows: [Str]) -> Text {
  var text = "town,region,year,x\n"
  for row in rows {
    cells = row.words().list()
    for at, cell in cells[2..] {
      text.add("{cells[0]},{cells[1]},{2023 + at},{cell.replace("/", ",")}\n")
    }
  }

  text
}

fn story_text(text: Str, table: Str) -> Text { first_story(text, table).text().trim() }

test "a rank across a region considers only that region's towns" {
  table = towns(["Ash N 1 1 30", "Bray N 1 1 20", "Cole S 1 1 40", "Dun S 1 1 30"])
  expect phrase("rank x highest across region", table) == "highest"
  expect phrase("rank x across region", table) == "first"
  expect phrase(each("rank x", "rank x across all"), table) == "joint second"
  expect phrase("rank x across region", towns(["Ash N 1 1 30", "Cole S 1 1 40"]))
    == "dropped: no town has a different figure"
}

test "another region's gaps don't matter" {
  expect phrase("rank x across region", towns(["Ash N 1 1 30", "Bray N 1 1 20", "Cole S 1 1 -"]))
    == "first"
}

test "\{ranked} counts a group's towns that have the measure, in both years if it names one" {
  table = towns(["Ash N - 1 1", "Bray N - - 1", "Cole N 1 1 -", "Dun S 1 1 1"])
  expect phrase("ranked x across region", table) == "two"
  expect phrase(each("ranked x", "ranked x across all"), table) == "three"
  expect phrase("ranked x since previous year across region", table) == "one"
  expect phrase("ranked x since 2024", table) == "two"
  expect phrase("ranked x since 2023 across region", table)
    == "dropped: no town in N has a figure for x in both 2023 and 2025"
  expect phrase("ranked x since 2025", table) == "dropped: 2025 isn't before 2025"
  expect working("ranked x since 2024 across region", table)
    == ["1 of 3 towns in N have a figure for x in both 2024 and 2025", "without one: Bray, Cole"]
}

test "a rank that leaves towns out needs the count for its own group and year" {
  table = towns(["Ash N 1 1 30", "Bray N 1 1 20", "Cole N 1 1 -"])
  expect phrase("rank x across region", table)
    == `dropped: some towns have no figure, so the sentence has to give {ranked x across region}`
  expect story_text(`{rank x across region} of {ranked x across region}`, table) == "First of two"
  expect story_text(`{rank x} of {ranked x across all}`, table) == "First of two"
  expect story_text(`{rank x across all} of {ranked x}`, table) == "First of two"
  other = each(`{ranked x}`, `{ranked x since 2024 across region}`, `{ranked year across region}`)
  expect story_text("\{rank x across region} of {other}", table) == ""
}

test "only a region needs the column of regions" {
  expect phrase("rank x across all", "town,year,x\nAsh,2025,20\nBray,2025,10") == "first"
}
