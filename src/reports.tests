import server/scenarios { CommandResult, run_command }
import ./helpers { first_story, history }
import ./main { with_tool }

test "the sheet has each sentence that uses a figure, printed or dropped" {
  text = "In \{town}.\nIt was\n\{figure x}. It's \{figure x} after \{figure x in 2024}."
  expect checking_sheet(first_story(text, history("- 9")), 2025) == """
    Checking sheet for Ash, 2025
    Sentences: 2 printed, 1 dropped

    Line 2: It was \{figure x}.
    Printed: It was 9.
      \{figure x} gives "9"
        x in 2025 = 9 (table line 3)

    Line 3: It's \{figure x} after \{figure x in 2024}.
    DROPPED
      \{figure x} gives "9"
        x in 2025 = 9 (table line 3)
      \{figure x in 2024} is unsupported: there's no figure for x in 2024

    """
}

test "a mark that takes nothing from the figures has no entry of its own" {
  expect checking_sheet(first_story(`{town} had {figure x}.`, history("9")), 2025).lines()[3..] == [
    `Line 1: {town} had {figure x}.`,
    "Printed: Ash had 9.",
    `  {figure x} gives "9"`,
    "    x in 2025 = 9 (table line 2)",
  ]
}

test "an unused fallback is on the sheet, and is neither printed nor dropped" {
  text = "It \{change x}.\n\{else} It was \{figure x}.\n\{else} \{figure x in 2020}.\n\{else} No."
  local = first_story(text, history("- 9"))
  sheet = checking_sheet(local, 2025)
  expect sheet.lines()[1] == "Sentences: 1 printed, 1 dropped"
  expect sheet.ends_with("""
    Line 2: \{else} It was \{figure x}.
    Printed: It was 9.
      \{figure x} gives "9"
        x in 2025 = 9 (table line 3)

    Line 3: \{else} \{figure x in 2020}.
    UNUSED

    Line 4: \{else} No.
    UNUSED

    """)
  expect dropped_sentences([local]).lines()[1..]
    == [`"Ash","1","It {change x}.","{change x}: there's no figure for x in 2024"`]
}

test "a sheet works out a change from zero, a record back to a gap, a tie and a share"
    with scenarios {
  text = """
    Thefts \{change x}.
    That is \{record x}.
    It came \{rank x}.
    Police solved \{share y of x}.

    """
  table = """
    town,year,x,y
    Ash,2021,10,
    Ash,2023,20,
    Ash,2024,0,
    Ash,2025,30,10
    Bray,2025,50,
    Cole,2025,30.0,
    Dun,2025,12,

    """
  with_tool(text, table, () => {
    expect run_command("a.txt f.csv --town Ash") == CommandResult {
      stdout: """
        Thefts rose from 0 to 30.
        That is the highest in at least three years.
        It came joint second.
        Police solved a third.

        ----
        Checking sheet for Ash, 2025
        Sentences: 4 printed, 0 dropped

        Line 1: Thefts \{change x}.
        Printed: Thefts rose from 0 to 30.
          \{change x} gives "rose from 0 to 30"
            x in 2024 = 0 (table line 4)
            x in 2025 = 30 (table line 5)
            a change from zero has no percentage

        Line 2: That is \{record x}.
        Printed: That is the highest in at least three years.
          \{record x} gives "the highest in at least three years"
            x in 2025 = 30 (table line 5)
            x in 2024 = 0 (table line 4)
            x in 2023 = 20 (table line 3)
            there's no figure for 2022, so the run is 2023 to 2025 = 3 years

        Line 3: It came \{rank x}.
        Printed: It came joint second.
          \{rank x} gives "joint second"
            x in 2025 = 30 (table line 5)
            4 of 4 towns have a figure for x in 2025
            higher: 1, the nearest being Bray with 50
            exactly level: Cole
            lower: 1, the nearest being Dun with 12
            place = 1 higher + 1 = 2

        Line 4: Police solved \{share y of x}.
        Printed: Police solved a third.
          \{share y of x} gives "a third"
            y in 2025 = 10 (table line 5)
            x in 2025 = 30 (table line 5)
            10 ÷ 30 = 33.333333…%
            33.333333…% is exactly the landmark

        """,
    }
  })
}
