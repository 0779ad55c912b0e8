import server/scenarios { CommandResult, read_file, run_command, write_file }
import ./helpers { first_story, one_line, phrase, working }
import ./main { with_tool }

const desk = "rate r = x per 100 people\n"

// One region, with a town for each count/base. The first is the story's.
fn region(pairs: Str) -> Text {
  var text = "town,region,year,x,people\n"
  for at, pair in pairs.words().list() { text.add("T{at + 1},N,2025,{pair.replace("/", ",")}\n") }
  text
}

fn compared(pairs: Str, style_text: Str = "") -> Text {
  phrase("compare r across region", region(pairs), desk + style_text)
}

// A town with this count, in a region where its share would be 10,000.
fn against_10000(count: Int, style_text: Str = "") -> Text {
  compared("{count}/1000 {100000 - count}/9000", style_text)
}

test "a comparison gets the first words that fit" {
  expect against_10000(10000) == "the same as"
  expect against_10000(each(9901, 9999, 10001, 10099)) == "about the same as"
  expect against_10000(10100) == "1% above"
  expect against_10000(9900) == "1% below"
  expect against_10000(18999) == "90% above"
  expect against_10000(19000) == "nearly double"
  expect against_10000(20000) == "double"
  expect against_10000(22000) == "more than double"
  expect against_10000(22001) == "120% above"
  expect against_10000(30000) == "three times"
  expect against_10000(39000) == "nearly four times"
  expect against_10000(5000) == "50% below"
  expect against_10000(10) == "99.9% below"
}

test "a style's landmarks replace the built-in ones, and are only for a town that's higher" {
  own = `above 1/2 = {} half as much again as` + "\n"
  expect against_10000(15000, own) == "half as much again as"
  expect against_10000(20000, own) == "100% above"
  expect against_10000(5000, own) == "50% below"
  expect against_10000(15000, own + "steady = 60%") == "about the same as"
  expect against_10000(20000, `rise 100% = {} twice`) == "double"
}

test "a comparison needs two rates above zero, with counts that aren't very small" {
  expect compared("-/100 20/100 20/100") == "dropped: there's no figure for r in 2025"
  expect compared(each("9/100 900/100", "9/100 9/100", "20/100 -15/100"))
    == "dropped: a very small count isn't compared"
  expect compared(each("0/100 20/100", "-20/100 90/100", "20/100 -20/100"), "small count = 0")
    == "dropped: a rate that isn't above zero isn't compared"
  expect compared("10/100 0/100") == "double"
}

test "it needs another town, and the count if any is left out" {
  text = `It's {compare r across all} the {ranked r}.`
  expect compared("20/100") == "dropped: no other town in the group has a figure"
  expect first_story(text, region("20/100 20/0"), desk).text() == ""
  expect compared("20/100 20/100 -/100")
    == `dropped: some towns have no figure, so the sentence has to give {ranked r across region}`
  expect first_story(text, region("20/100 20/100 -/100"), desk).text()
    == "It's the same as the two.\n"
}

test "the sheet shows both rates and the gap" {
  expect working("compare r across region", region("30/1000 50/1000"), desk) == [
    "x in 2025 = 30 (table line 2)",
    "people in 2025 = 1,000 (table line 2)",
    "r in 2025 = 30 ÷ 1,000 × 100 = 3",
    "2 of 2 towns in N have a figure for r in 2025",
    "x in 2025 = 80 (sum of 2 towns)",
    "people in 2025 = 2,000 (sum of 2 towns)",
    "r in 2025 = 80 ÷ 2,000 × 100 = 4",
    "(3 - 4) ÷ 4 = -25%",
    "no landmark is near enough, and 25% is written as 25%",
  ]
}

test "compares in the desk's own words and places" with scenarios {
  with_tool(() => {
    write_file("a.txt", one_line("""
      The rate in \{town} is \{figure r}.
      It is \{compare r across region} the \{figure r across region} of the \{region}.
      It is \{rank r across region} there.
      It is \{rank r} of all.
      """))
    write_file(
      "f.csv",
      """
        town,region,year,thefts,homes
        Ash,North,2025,30,1000
        Bray,North,2025,10,1000
        Cole,South,2025,10,300
        Dun,South,2025,20,600
        Elm,East,2025,201,10000
        Fen,East,2025,200,10000
        Gale,West,2025,50,1000
        """,
    )
    write_file(
      "s.style",
      """
        rate r = thefts per 100 homes
        places of r = 2
        above 1/2 = \{} half as much again as
        """,
    )
    expect run_command("a.txt f.csv --style s.style --out o") == CommandResult {
      stdout: "Wrote 7 stories for 2025 in o.\nDropped 4 sentences: see dropped.csv there.\n",
    }

    expect read_file("o/stories/ash.txt") == one_line("""
      The rate in Ash is 3.00.
      It is half as much again as the 2.00 of the North.
      It is first there.
      It is fourth of all.
      """)
  })
}
