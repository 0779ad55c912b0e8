import ./helpers { first_story, history }

test "the sheet has each sentence that uses a figure, printed or dropped" {
  text = "In \{town}.\nIt was\n\{figure x}. It's \{figure x} after \{figure x in 2024}."
  expect checking_sheet(first_story(text, history("- 9")), 2025) == """
    Checking sheet for Ash, 2025
    Sentences: 2 printed, 1 dropped

    Line 2: It was \{figure x}.
    Printed: It was 9.
      \{figure x} gives "9"
        x in 2025 = 9 (table line 3)

    Line 3: It's \{figure x} after \{figure x in 2024}.
    DROPPED
      \{figure x} gives "9"
        x in 2025 = 9 (table line 3)
      \{figure x in 2024} is unsupported: there's no figure for x in 2024

    """
}

test "a mark that takes nothing from the figures has no entry of its own" {
  expect checking_sheet(first_story(`{town} had {figure x}.`, history("9")), 2025).lines()[3..] == [
    `Line 1: {town} had {figure x}.`,
    "Printed: Ash had 9.",
    `  {figure x} gives "9"`,
    "    x in 2025 = 9 (table line 2)",
  ]
}

test "an unused fallback is on the sheet, and is neither printed nor dropped" {
  text = "It \{change x}.\n\{else} It was \{figure x}.\n\{else} \{figure x in 2020}.\n\{else} No."
  local = first_story(text, history("- 9"))
  sheet = checking_sheet(local, 2025)
  expect sheet.lines()[1] == "Sentences: 1 printed, 1 dropped"
  expect sheet.ends_with("""
    Line 2: \{else} It was \{figure x}.
    Printed: It was 9.
      \{figure x} gives "9"
        x in 2025 = 9 (table line 3)

    Line 3: \{else} \{figure x in 2020}.
    UNUSED

    Line 4: \{else} No.
    UNUSED

    """)
  expect dropped_sentences([local]).lines()[1..]
    == [`"Ash","1","It {change x}.","{change x}: there's no figure for x in 2024"`]
}
