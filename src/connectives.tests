// What {also} and {else} do to a story. fallbacks.tests has a model of them, and strays.tests the
// places where they're refused.
import server/scenarios { CommandResult, read_file, run_command, write_file }
import ./main { stops, with_tool }

const patchy_table = """
  town,year,thefts,charged
  Ash,2023,30,
  Ash,2024,40,
  Ash,2025,78,26
  Bray,2023,100,
  Bray,2024,[c],
  Bray,2025,150,
  Cole,2023,20,
  Cole,2024,12,
  Cole,2025,[c],
  Dun,2024,8,
  Dun,2025,5,2
  """

test "gives each town the first choice that its figures support" with scenarios {
  with_tool(() => {
    write_file("f.csv", patchy_table)
    write_file(
      "a.txt",
      """
        # Thefts in \{town} \{change thefts}
        # \{else} Police recorded \{figure thefts} thefts in \{town}
        # \{else} No theft figures for \{town}

        Thefts were \{record thefts}. \{else} Thefts \{change thefts since 2023} in two years. \{also} Police are asking for help. Lock up.

        There were \{figure thefts | theft | thefts}. \{also} That is the \{rank thefts highest} of \{ranked thefts} towns. \{else} That is too few to rank.

        Police brought \{figure charged | charge | charges}.

        \{else} Police gave no figure for charges.

        """,
    )
    expect run_command("a.txt f.csv --out o") == CommandResult {
      stdout: "Wrote 4 stories for 2025 in o.\nDropped 16 sentences: see dropped.csv there.\n",
    }

    expect read_file("o/stories/ash.txt") == """
      # Thefts in Ash nearly doubled

      Thefts were the highest in at least three years. Police are asking for help. Lock up.

      There were 78 thefts. That is the second highest of three towns.

      Police brought 26 charges.

      """
    expect read_file("o/stories/bray.txt") == """
      # Police recorded 150 thefts in Bray

      Thefts rose by half in two years. Police are asking for help. Lock up.

      There were 150 thefts. That is the highest of three towns.

      Police gave no figure for charges.

      """
    expect read_file("o/stories/cole.txt") == """
      # No theft figures for Cole

      Lock up.

      Police gave no figure for charges.

      """
    expect read_file("o/stories/dun.txt") == """
      # Thefts in Dun fell from 8 to 5

      Lock up.

      There were 5 thefts. That is too few to rank.

      Police brought 2 charges.

      """
  })
}

test "the sheet marks the fallbacks that weren't needed" with scenarios {
  with_tool(() => {
    write_file("f.csv", patchy_table)
    write_file(
      "a.txt",
      "There were \{figure thefts}.\n\{else} Thefts \{change thefts}.\n\{else} Police gave no figure.\n",
    )
    expect run_command("a.txt f.csv --town Bray") == CommandResult {
      stdout: """
        There were 150.

        ----
        Checking sheet for Bray, 2025
        Sentences: 1 printed, 0 dropped

        Line 1: There were \{figure thefts}.
        Printed: There were 150.
          \{figure thefts} gives "150"
            thefts in 2025 = 150 (table line 7)

        Line 2: \{else} Thefts \{change thefts}.
        UNUSED

        Line 3: \{else} Police gave no figure.
        UNUSED

        """,
    }
  })
}

test "a misplaced \{else} is a mistake, with its file and line" with scenarios {
  with_tool(() => {
    write_file("f.csv", patchy_table)
    write_file("a.txt", "\n\{else} There were \{figure thefts}.\n")
    expect run_command("a.txt f.csv --town Ash")
      == stops(1, `a.txt:2: {else} has no sentence before it`)
    write_file(
      "a.txt",
      "Lock up.\nThefts \{change thefts}.\n\{else} \{also} There were \{figure thefts}.\n",
    )
    expect run_command("a.txt f.csv --town Ash")
      == stops(1, `a.txt:3: {else} and {also} can't be in one sentence`)
  })
}
