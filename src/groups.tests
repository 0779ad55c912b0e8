import server/scenarios { CommandResult, read_file, run_command, write_file }
import ./helpers { first_story, one_line, phrase, working }
import ./main { with_tool }

const desk = "rate r = x per 100 people"

// Each row is a town's name, its region, and its figures in 2023, 2024 and 2025: x, or x/people.
fn towns(rows: [Str]) -> Text {
  var text = "town,region,year,x{if rows[0].has('/') { ",people" } else { "" }}\n"
  for row in rows {
    cells = row.words().list()
    for at, cell in cells[2..] {
      text.add("{cells[0]},{cells[1]},{2023 + at},{cell.replace("/", ",")}\n")
    }
  }

  text
}

fn story_text(text: Str, table: Str) -> Text { first_story(text, table, desk).text().trim() }

test "a rank across a region considers only that region's towns" {
  table = towns(["Ash N 1 1 30", "Bray N 1 1 20", "Cole S 1 1 40", "Dun S 1 1 30"])
  expect phrase("rank x highest across region", table) == "highest"
  expect phrase("rank x across region", table) == "first"
  expect phrase(each("rank x", "rank x across all"), table) == "joint second"
  expect phrase("rank x across region", towns(["Ash N 1 1 30", "Cole S 1 1 40"]))
    == "dropped: no town has a different figure"
}

test "another region's gaps don't matter" {
  expect phrase("rank x across region", towns(["Ash N 1 1 30", "Bray N 1 1 20", "Cole S 1 1 -"]))
    == "first"
}

test "\{ranked} counts a group's towns that have the measure, in both years if it names one" {
  table = towns(["Ash N - 1 1", "Bray N - - 1", "Cole N 1 1 -", "Dun S 1 1 1"])
  expect phrase("ranked x across region", table) == "two"
  expect phrase(each("ranked x", "ranked x across all"), table) == "three"
  expect phrase("ranked x since previous year across region", table) == "one"
  expect phrase("ranked x since 2024", table) == "two"
  expect phrase("ranked x since 2023 across region", table)
    == "dropped: no town in N has a figure for x in both 2023 and 2025"
  expect phrase("ranked x since 2025", table) == "dropped: 2025 isn't before 2025"
  expect working("ranked x since 2024 across region", table)
    == ["1 of 3 towns in N have a figure for x in both 2024 and 2025", "without one: Bray, Cole"]
}

test "a rank that leaves towns out needs the count for its own group and year" {
  table = towns(["Ash N 1 1 30", "Bray N 1 1 20", "Cole N 1 1 -"])
  expect phrase("rank x across region", table)
    == `dropped: some towns have no figure, so the sentence has to give {ranked x across region}`
  expect story_text(`{rank x across region} of {ranked x across region}`, table) == "First of two"
  expect story_text(`{rank x} of {ranked x across all}`, table) == "First of two"
  expect story_text(`{rank x across all} of {ranked x}`, table) == "First of two"
  other = each(`{ranked x}`, `{ranked x since 2024 across region}`, `{ranked year across region}`)
  expect story_text("\{rank x across region} of {other}", table) == ""
}

test "only a region needs the column of regions" {
  expect phrase("rank x across all", "town,year,x\nAsh,2025,20\nBray,2025,10") == "first"
}

test "a group's figure for a column is the sum, to the most places of any figure in it" {
  table = towns(["Ash N 1 1.5 0", "Bray N 2 2.50 1", "Cole S 4 4.125 1200"])
  expect phrase("figure x in 2023 across region", table) == "3"
  expect phrase("figure x in previous year across region", table) == "4.00"
  expect phrase("figure x in 2024 across all", table) == "8.125"
  expect phrase("figure x in 2024 across all", table, "places of x = 1") == "8.1"
  expect phrase("figure x across region | theft | thefts", table) == "1 theft"
  expect phrase("figure x across all | theft | thefts", table) == "1,201 thefts"
}

test "a group's rate is its summed counts over its summed bases, for the same towns" {
  table = towns(["Ash N 1/1 1/1 30/100", "Bray N 1/1 1/1 10/900"])
  expect phrase("figure r across region", table, desk) == "4.0"
  lacking = "Cole,N,2025,{each("500,", "500,0", "500,-5", ",500")}"
  expect story_text(`{figure r across all} in {ranked r}`, table + lacking) == "4.0 in two"
  expect story_text(`{figure r across all} in {ranked x}`, table + lacking) == ""
}

test "the summed count decides what's very small" {
  expect phrase("change x across all", towns(["Ash N 0 5 9", "Bray N 0 5 9"])) == "rose by 80%"
  expect phrase("change x across all", towns(["Ash N 0 5 9", "Bray N 0 4 9"]))
    == "rose from 9 to 18"
  expect phrase("change r across all", towns(["Ash N 0/1 5/10 9/10", "Bray N 0/1 4/10 9/10"]), desk)
    == "rose from 45.0 to 90.0"
  expect phrase("record x across all", towns(["Ash N 1 2 5", "Bray N 1 2 4"]))
    == "dropped: a run of very small counts makes no record"
  expect phrase("record x across all", towns(["Ash N 1 2 5", "Bray N 1 2 5"]))
    == "the highest in at least three years"
}

test "a group's change covers the towns that have both years, and has to say how many" {
  table = towns(["Ash N - - 900", "Bray N - 20 40", "Cole N 1 900 -"])
  expect phrase("change x across region", table)
    == `dropped: some towns have no figure, so the sentence has to give {ranked x since 2024 across region}`
  (mark, words) = each(
    (`{ranked x since previous year across region}`, "Doubled in one"),
    (`{ranked x since 2024 across region}`, "Doubled in one"),
    (`{ranked x since 2024}`, ""),
    (`{ranked x across region}`, ""),
  )
  expect story_text("\{change x across region} in {mark}", table) == words
  expect phrase("change x since 2023 across all", table)
    == "dropped: no town has a figure for x in both 2023 and 2025"
  expect phrase("change x since 2026 across all", table) == "dropped: 2026 isn't before 2025"
}

test "any other figure covers the towns that have the story's year, and no gap is taken for zero" {
  table = towns(["Ash N 10 20 -", "Bray N 10 20 30", "Cole N - 20 30"])
  expect story_text(`{figure x in 2024 across all} in {ranked x}`, table) == "40 in two"
  expect story_text(`{figure x in 2024 across all}`, table) == ""
  expect story_text(`{figure x in 2023 across all} in {ranked x}`, table) == ""
  expect story_text(`{figure x in 1999 across all} in {ranked x}`, table) == ""
  expect story_text(`{record x across all} in {ranked x}`, table) == ""
  expect phrase("figure x across region", towns(["Ash N 1 1 -", "Bray S 1 1 1"]))
    == "dropped: no town in N has a figure for x"
}

test "the sheet shows a group's sums, how many towns they cover and which are left out" {
  table = towns(["Ash N 1/1 1/0 30/100", "Bray N 1/1 1/1 10/900", "Cole S 1/1 1/1 1/-"])
  expect working("figure r across region", table, desk) == [
    "2 of 2 towns in N have a figure for r in 2025",
    "x in 2025 = 40 (sum of 2 towns)",
    "people in 2025 = 1,000 (sum of 2 towns)",
    "r in 2025 = 40 ÷ 1,000 × 100 = 4",
  ]
  expect working("figure r across all", table, desk)
    == ["2 of 3 towns have a figure for r in 2025", "without one: Cole"]
  expect working(each("figure r in 2024 across region", "record r across region"), table, desk)[1]
    == "there's no sum for 2024, since it would lack Ash"
}

test "writes stories with rates, groups and comparisons" with scenarios {
  with_tool(() => {
    write_file("a.txt", one_line("""
      The rate in \{town} \{change theft_rate}.
      It is \{figure theft_rate} per 1,000 people.
      It is \{record theft_rate}.
      It is \{compare theft_rate across region} the rate in the \{region}.
      It is \{compare theft_rate across region} the \{figure theft_rate across region} of \{ranked theft_rate across region} towns there.
      It is the \{rank theft_rate highest across region} there.
      It is the \{rank theft_rate highest} of \{ranked theft_rate} in all.
      It is \{compare theft_rate across all} the \{figure theft_rate across all} of those \{ranked theft_rate across all}.
      The region had \{figure thefts across region | theft | thefts}.
      Last year it had \{figure thefts in previous year across region}.
      Its total is \{record thefts across region}.
      Its total \{change thefts across region}.
      Its total \{change thefts across region} in \{ranked thefts across region} towns.
      Its rate \{change theft_rate across region} in the \{ranked theft_rate since previous year across region} with both years.
      All thefts \{change thefts since 2023 across all}.
      """))
    write_file(
      "f.csv",
      """
        town,region,year,thefts,population
        Ash,North,2023,30,10000
        Ash,North,2024,40,10000
        Ash,North,2025,78,10000
        Bray,North,2023,100,50000
        Bray,North,2024,150,48000
        Bray,North,2025,157,49000
        Cole,North,2023,6,1000
        Cole,North,2024,12,1000
        Cole,North,2025,5,1000
        Dun,South,2023,50,20000
        Dun,South,2024,60,20000
        Dun,South,2025,90,20000
        Elm,South,2023,20,5000
        Elm,South,2024,[c],5000
        Elm,South,2025,30,6000
        Fen,South,2023,70,30000
        Fen,South,2024,80,30000
        Fen,South,2025,85,
        """,
    )
    write_file("s.style", "rate theft_rate = thefts per 1,000 population\n")
    expect run_command("a.txt f.csv --style s.style --out o") == CommandResult {
      stdout: "Wrote 6 stories for 2025 in o.\nDropped 31 sentences: see dropped.csv there.\n",
    }

    expect read_file("o/stories/ash.txt") == one_line("""
      The rate in Ash nearly doubled.
      It is 7.8 per 1,000 people.
      It is the highest in at least three years.
      It is nearly double the rate in the North.
      It is nearly double the 4.0 of three towns there.
      It is the highest there.
      It is the highest of five in all.
      It is 86% above the 4.2 of those five.
      The region had 240 thefts.
      Last year it had 202.
      Its total is the highest in at least three years.
      Its total rose by 19%.
      Its total rose by 19% in three towns.
      Its rate rose by 17% in the three with both years.
      All thefts rose by 61%.
      """)
    expect read_file("o/stories/cole.txt") == one_line("""
      The rate in Cole fell from 12.0 to 5.0.
      It is 5.0 per 1,000 people.
      It is the lowest in at least three years.
      The region had 240 thefts.
      Last year it had 202.
      Its total is the highest in at least three years.
      Its total rose by 19%.
      Its total rose by 19% in three towns.
      Its rate rose by 17% in the three with both years.
      All thefts rose by 61%.
      """)
    expect read_file("o/stories/dun.txt") == one_line("""
      The rate in Dun rose by half.
      It is 4.5 per 1,000 people.
      It is the highest in at least three years.
      It is 3% below the 4.6 of two towns there.
      It is the fourth highest of five in all.
      It is 8% above the 4.2 of those five.
      The region had 205 thefts.
      Its rate rose by half in the one with both years.
      All thefts rose by 61%.
      """)
  })
}

test "a sheet says who a group leaves out, and why an earlier year has no sum" with scenarios {
  text = """
    It was \{compare r across region} the rate in \{ranked r across region} towns.
    They had \{figure x in previous year across region} in \{ranked x across region} towns.

    """
  table = """
    town,region,year,x,p
    Ash,North,2023,20,1000
    Ash,North,2024,30,1000
    Ash,North,2025,99,1000
    Bray,North,2024,50,1000
    Cole,North,2024,[c],1000
    Dun,South,2024,70,1000

    """
  with_tool(text, table, () => {
    write_file("s.style", "rate r = x per 100 p\n")
    expect run_command("a.txt f.csv --style s.style --year 2024 --town Ash") == CommandResult {
      stdout: """
        It was 25% below the rate in two towns.

        ----
        Checking sheet for Ash, 2024
        Sentences: 1 printed, 1 dropped

        Line 1: It was \{compare r across region} the rate in \{ranked r across region} towns.
        Printed: It was 25% below the rate in two towns.
          \{compare r across region} gives "25% below"
            x in 2024 = 30 (table line 3)
            p in 2024 = 1,000 (table line 3)
            r in 2024 = 30 ÷ 1,000 × 100 = 3
            2 of 3 towns in North have a figure for r in 2024
            without one: Cole
            x in 2024 = 80 (sum of 2 towns)
            p in 2024 = 2,000 (sum of 2 towns)
            r in 2024 = 80 ÷ 2,000 × 100 = 4
            (3 - 4) ÷ 4 = -25%
            no landmark is near enough, and 25% is written as 25%
          \{ranked r across region} gives "two"
            2 of 3 towns in North have a figure for r in 2024
            without one: Cole

        Line 2: They had \{figure x in previous year across region} in \{ranked x across region} towns.
        DROPPED
          \{figure x in previous year across region} is unsupported: there's no figure for x in 2023
            2 of 3 towns in North have a figure for x in 2024
            without one: Cole
            there's no sum for 2023, since it would lack Bray
          \{ranked x across region} gives "two"
            2 of 3 towns in North have a figure for x in 2024
            without one: Cole

        """,
    }
  })
}
