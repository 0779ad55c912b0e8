// What {also} and {else} do to a story. fallbacks.tests has a model of them, and strays.tests the
// places where they're refused.
import server/scenarios { CommandResult, read_file, run_command, write_file }
import ./helpers { first_story, history }
import ./main { stops, with_tool }

test "a sentence that leans on the one before it goes when that one does" {
  text = `It was {figure x}. {also} That's odd. {also}{change x}, too. The end.`
  expect first_story(text, history("10 20")).text()
    == "It was 20. That's odd. Doubled, too. The end.\n"
  expect first_story(text, history("- 20")).text() == "It was 20. That's odd. The end.\n"
  local = first_story(text, history("10 -"))
  expect local.text() == "The end.\n"
  expect local.sentences[1].outcome == :dropped([`{also}: the sentence before it was dropped`])
}

test "a story gets the first sentence of a set that the figures support" {
  text = `It {change x}. {else} {figure x} it was. {else} It was {figure x in 2024}. The end.`
  expect first_story(text, history("10 20")).text() == "It doubled. The end.\n"
  expect first_story(text, history("- 20")).text() == "20 it was. The end.\n"
  expect first_story(text, history("10 -")).text() == "It was 10. The end.\n"
  expect first_story(text, history("- -")).text() == "The end.\n"
}

test "a sentence that leans on a set goes just when all of the set does" {
  text = `It {change x}. {else} It was {figure x}. {also} That's odd.`
  expect first_story(text, history("10 20")).text() == "It doubled. That's odd.\n"
  expect first_story(text, history("- 20")).text() == "It was 20. That's odd.\n"
  expect first_story(text, history("10 -")).text() == ""
}

test "when \{also} drops a set's first sentence, its fallbacks go too" {
  text = `It was {figure x}. {also} It {change x}. {else} Who knows? {else} Not us. {also} So. End.`
  expect first_story(text, history("- 20")).text() == "It was 20. Who knows? So. End.\n"
  local = first_story(text, history("10 -"))
  expect local.text() == "End.\n"
  expect local.sentences[each(2, 3)].outcome
    == :dropped([`{else}: the sentence that it stands in for was dropped by {also}`])
}

test "a rule or a comment doesn't part a sentence from the one that it hangs on" {
  between =
    each("---", "* * *", "<!-- page two -->", "<!-- page two -->\n\n---", "<!-- a -->\n<!-- b -->")
  (mark, after_drop, after_print) = each((`{also}`, "", "\nSo.\n"), (`{else}`, "\nSo.\n", ""))
  text = "Thefts \{change x}.\n\n{between}\n\n{mark} So."
  expect first_story(text, history("- 20")).text() == "{between}\n{after_drop}"
  expect first_story(text, history("10 20")).text() == "Thefts doubled.\n\n{between}\n{after_print}"
}

// What a reader doesn't take for a sentence, with the whitespace after it.
table Aside | text: Str {
  joined    | "<!-- Aa. -->"
  spaced    | "<!-- Aa --> "
  line      | "<!-- Aa.\n\nBb. -->\n"
  paragraph | "<!-- Aa -->\n\n"
  rule      | "\n\n---\n\n"
}

type Asides = List<Aside> where it.size <= 4

test "no run of comments and rules changes what becomes of a sentence" (asides: Asides) {
  (mark, table) = (each(`{also}`, `{else}`), history(each("- 20", "10 20")))
  stories = [asides.map(aside => aside.text).join(""), ""].map(
    between => first_story("Thefts \{change x}.\n\n{between}\n\n{mark} So.", table).text()
  )
  expect stories[0].contains("So.") == stories[1].contains("So.")
}

test "neither mark hides a quotation, emphasis or code, even with no space after it" {
  // `rest` is what's left of `second` without its first sentence.
  (second, rest) = each(
    (`"Aa. Bb."`, ""),
    ("'Aa. Bb.'", ""),
    (`"That is bad. Lock up," said Rao.`, ""),
    ("**Aa. Bb.**", "**Bb.**"),
    ("~~~\nAa.\n\nBb.\n~~~", ""),
  )
  (mark, after_drop, after_print) = each((`{also}`, rest, second), (`{else}`, second, rest))
  text = "It \{change x}. {mark}{each("", " ")}{second}"
  expect first_story(text, history("- 20")).text()
    == if after_drop.is_empty() { "" } else { "{after_drop}\n" }
  expect first_story(text, history("10 20")).text()
    == if after_print.is_empty() { "It doubled.\n" } else { "It doubled. {after_print}\n" }
}

const patchy_table = """
  town,year,thefts,charged
  Ash,2023,30,
  Ash,2024,40,
  Ash,2025,78,26
  Bray,2023,100,
  Bray,2024,[c],
  Bray,2025,150,
  Cole,2023,20,
  Cole,2024,12,
  Cole,2025,[c],
  Dun,2024,8,
  Dun,2025,5,2
  """

test "gives each town the first choice that its figures support" with scenarios {
  with_tool(() => {
    write_file("f.csv", patchy_table)
    write_file(
      "a.txt",
      """
        # Thefts in \{town} \{change thefts}
        # \{else} Police recorded \{figure thefts} thefts in \{town}
        # \{else} No theft figures for \{town}

        Thefts were \{record thefts}. \{else} Thefts \{change thefts since 2023} in two years. \{also} Police are asking for help. Lock up.

        There were \{figure thefts | theft | thefts}. \{also} That is the \{rank thefts highest} of \{ranked thefts} towns. \{else} That is too few to rank.

        Police brought \{figure charged | charge | charges}.

        \{else} Police gave no figure for charges.

        """,
    )
    expect run_command("a.txt f.csv --out o") == CommandResult {
      stdout: "Wrote 4 stories for 2025 in o.\nDropped 16 sentences: see dropped.csv there.\n",
    }

    expect read_file("o/stories/ash.txt") == """
      # Thefts in Ash nearly doubled

      Thefts were the highest in at least three years. Police are asking for help. Lock up.

      There were 78 thefts. That is the second highest of three towns.

      Police brought 26 charges.

      """
    expect read_file("o/stories/bray.txt") == """
      # Police recorded 150 thefts in Bray

      Thefts rose by half in two years. Police are asking for help. Lock up.

      There were 150 thefts. That is the highest of three towns.

      Police gave no figure for charges.

      """
    expect read_file("o/stories/cole.txt") == """
      # No theft figures for Cole

      Lock up.

      Police gave no figure for charges.

      """
    expect read_file("o/stories/dun.txt") == """
      # Thefts in Dun fell from 8 to 5

      Lock up.

      There were 5 thefts. That is too few to rank.

      Police brought 2 charges.

      """
  })
}

test "the sheet marks the fallbacks that weren't needed" with scenarios {
  with_tool(() => {
    write_file("f.csv", patchy_table)
    write_file(
      "a.txt",
      "There were \{figure thefts}.\n\{else} Thefts \{change thefts}.\n\{else} Police gave no figure.\n",
    )
    expect run_command("a.txt f.csv --town Bray") == CommandResult {
      stdout: """
        There were 150.

        ----
        Checking sheet for Bray, 2025
        Sentences: 1 printed, 0 dropped

        Line 1: There were \{figure thefts}.
        Printed: There were 150.
          \{figure thefts} gives "150"
            thefts in 2025 = 150 (table line 7)

        Line 2: \{else} Thefts \{change thefts}.
        UNUSED

        Line 3: \{else} Police gave no figure.
        UNUSED

        """,
    }
  })
}

test "a misplaced \{else} is a mistake, with its file and line" with scenarios {
  with_tool(() => {
    write_file("f.csv", patchy_table)
    write_file("a.txt", "\n\{else} There were \{figure thefts}.\n")
    expect run_command("a.txt f.csv --town Ash")
      == stops(1, `a.txt:2: {else} has no sentence before it`)
    write_file(
      "a.txt",
      "Lock up.\nThefts \{change thefts}.\n\{else} \{also} There were \{figure thefts}.\n",
    )
    expect run_command("a.txt f.csv --town Ash")
      == stops(1, `a.txt:3: {else} and {also} can't be in one sentence`)
  })
}
