import server/scenarios { CommandResult, run_command }
import ./main { ash_and_bray, stops, with_tool }
import ./sentences

// Drops each sentence that has an X, and leaves one that has Uu unused.
fn fate_of(text: Str) -> Fate {
  if text.has('X') { return :dropped }
  if text.contains("Uu") { :unused } else { :kept(text.trim_prefix(`{else} `)) }
}

fn without_x(article: Str) -> Text {
  all = sentences.split(article)
  join(all.map(sentence => sentence.place), all.map(sentence => fate_of(sentence.text)))
}

test "a drop leaves the layout around it as it was" {
  expect without_x("Aa. Xx. Bb.") == "Aa. Bb.\n"
  expect without_x("Xx. Aa. Xx.\n\nXx.\n\nXx. Bb.") == "Aa.\n\nBb.\n"
  expect without_x("Aa:\n\n- Xx\n- Xx. Bb\n- Xx\n\nCc.") == "Aa:\n\n- Bb\n\nCc.\n"
  expect without_x("Aa:\n- Xx.\n  Bb.") == "Aa:\n- Bb.\n"
  expect without_x("Aa.\n\n# Xx\nBb.") == "Aa.\n\nBb.\n"
  expect without_x("Aa.\r\n# Xx\r\nBb.") == "Aa.\r\n\r\nBb.\n"
  expect without_x("Xx.") == ""
}

test "an item goes with its marker, and takes no other item" {
  bullet = each("-", "*", "+", "•")
  lead_in = each("", "Facts\n", "**Facts:**\n", "So.\n", "# Facts\n")
  expect without_x("{lead_in}{bullet} aa\n{bullet} Xx\n{bullet} bb")
    == "{lead_in}{bullet} aa\n{bullet} bb\n"
  expect without_x("{lead_in}1. Aa\n2. Xx") == "{lead_in}1. Aa\n"
}

test "a list that counts from 1 closes up, and other numbers stay" {
  expect without_x("1) Xx\n2) aa\n3) Xx. Bb\n4) Xx\n5) cc") == "1) aa\n2) Bb\n3) cc\n"
  expect without_x("1. Xx\n\nAa.\n\n2. Bb\n\n1. Cc\n2. Dd") == "Aa.\n\n1. Bb\n\n1. Cc\n2. Dd\n"
  expect without_x("1. Aa\n1. Xx\n1. Bb") == "1. Aa\n1. Bb\n"
  expect without_x("3. Aa\n2. Xx\n1. Bb") == "3. Aa\n1. Bb\n"
  expect without_x("1. Aa\n3. Xx\n12. Bb") == "1. Aa\n12. Bb\n"
  expect without_x("2023. Xx\n2024. Aa") == "2024. Aa\n"
}

test "a line that was wrapped before a number isn't an item" {
  expect without_x("Xx rose in\n2019. Aa.") == "Aa.\n"
  expect without_x("1. Xx rose in\n2019. Aa.") == "1. Aa.\n"
  expect without_x("1. Xx rose to\n   2. Aa.") == "1. Aa.\n"
  expect without_x("- Xx rose to\n2. Aa.") == "- Aa.\n"
}

test "a 1. that may or may not be an item is never left bare" {
  expect without_x("Facts\n1. Xx\n\nAa.") == "Aa.\n"
  expect without_x("Xx came\n1. Bb. Aa.") == "Aa.\n"
}

test "what was under a dropped item doesn't end up under another" {
  expect without_x("- aa\n- Xx\n  - bb\n    - cc\n- dd\n  - ee")
    == "- aa\n- bb\n  - cc\n- dd\n  - ee\n"
  expect without_x("- aa\n  - Xx\n- bb") == "- aa\n- bb\n"
  expect without_x("- aa\n- Xx\n\n  Bb\n- cc") == "- aa\n\nBb\n- cc\n"
  expect without_x("Facts\n- aa\n  1. Xx\n\n- bb") == "Facts\n- aa\n\n- bb\n"
  expect without_x("1. aa\n   1. Xx\n   2. bb\n2. cc") == "1. aa\n   1. bb\n2. cc\n"
}

test "a table loses only the row that's dropped" {
  top = "Aa\n| a | b |\n|---|--:|\n"
  expect without_x(top + "| c | 1 |\n| d. E | X |\n| f | 3 |\nBb")
    == top + "| c | 1 |\n| f | 3 |\nBb\n"
  expect without_x(top + "| X | 1 |\n\nBb") == top + "\nBb\n"
  expect without_x("a | b\n--- | ---\nX | 1\nc | 2") == "a | b\n--- | ---\nc | 2\n"
  expect without_x("| a | 1 |\n| X | 2 |") == "| a | 1 |\n"
}

test "a table whose headings are dropped keeps its rows, under blank ones" {
  top = "Aa.\n\n| X | b |\n|---|---|\n"
  expect without_x(top + "| X | 1 |\n| c | 2 |") == "Aa.\n\n| | |\n|---|---|\n| c | 2 |\n"
  expect without_x(top + "| X | 1 |\n\nBb.") == "Aa.\n\nBb.\n"
}

test "a heading's underline goes or stays with it, and a rule stays" {
  expect without_x("Xx\n{each("==", "-----")}\nAa") == "Aa\n"
  expect without_x("Aa. Xx\n===\nXx\n\nBb") == "Aa.\n===\n\nBb\n"
  expect without_x("## Aa. Xx. ##\n## Xx. ##") == "## Aa. ##\n"
  rule = each("***", "* * *", "- - -", "___")
  expect without_x("Xx\n{rule}\nXx\n\nAa") == "{rule}\n\nAa\n"
  expect without_x("Aa:\n- Xx\n---\nBb") == "Aa:\n\n---\nBb\n"
}

test "emphasis stays on the sentences that are left" {
  e = each("*", "**", "***", "_", "__", "~~")
  expect without_x("{e}Xx. That is bad.{e}") == "{e}That is bad.{e}\n"
  expect without_x("So {e}aa. Xx{e}. Bb.") == "So {e}aa.{e} Bb.\n"
  expect without_x("Aa. Xx {e}xx. Bb{e} bb.") == "Aa. {e}Bb{e} bb.\n"
  expect without_x("{e}Aa. Xx. Bb.{e}") == "{e}Aa. Bb.{e}\n"
  expect without_x("Aa. {e}Xx. Xx.{e} Bb.") == "Aa. Bb.\n"
  expect without_x("- {e}\{X} xx. \{a}{e}'s.") == "- {e}\{a}{e}'s.\n"
}

test "one emphasis may be inside another, or follow it" {
  expect without_x("**Aa _aa. Xx._ Bb.**") == "**Aa _aa._ Bb.**\n"
  expect without_x("***Xx. Aa.* Bb.**") == "***Aa.* Bb.**\n"
  expect without_x("*Aa. Xx.* **Xx. Bb.**") == "*Aa.* **Bb.**\n"
  expect without_x(`**Aa (*"a"*). Xx.**`) == `**Aa (*"a"*).**` + "\n"
}

test "a star that isn't emphasis is left as it is" {
  star = each("12*", "2 * 3", "2*3", "\\*a", "`*a`", "a_b", "~5")
  expect without_x("Xx {star}. Aa {star}.") == "Aa {star}.\n"
  expect without_x("Aa *aa. Xx.\n\nXx. Bb* b.") == "Aa *aa.\n\nBb* b.\n"
}

test "a link or a footnote goes with its sentence" {
  expect without_x("[Xx. See more.](a.html) Aa.") == "Aa.\n"
  expect without_x("Aa.[^1] Xx.[^2] See [Bb](b.html). Xx.") == "Aa.[^1] See [Bb](b.html).\n"
  expect without_x("Xx [Why?](a.html) Rao wrote. Aa.") == "Aa.\n"
  expect without_x("Xx `a. B` xx. Aa.") == "Aa.\n"
}

test "an HTML tag is never left without its partner" {
  expect without_x(`<b>Xx. Bb.</b> Aa. <a href="a">Bb. Xx.</a> Cc.`) == "Aa. Cc.\n"
  expect without_x("Xx <5 <br> xx. Aa.") == "Aa.\n"
}

test "no part of a comment or of code is left without the rest" {
  expect without_x("<!-- Xx with legal. The chief may be lying. -->\n\nAa.") == "Aa.\n"
  expect without_x("```\nXx\n\nBb\n```\n\nAa.") == "Aa.\n"
  expect without_x("``Xx. Bb``. Aa.") == "Aa.\n"
  expect without_x("<del>Xx. Bb.</del> <B>Xx. Bb.</B> Aa.") == "Aa.\n"
}

// The HTML standard's elements that mark up running text and have an end tag.
const text_elements = """
  a em strong small s cite q dfn abbr ruby rt rp data time code var samp kbd sub sup i b u mark bdi
  bdo span ins del
  """

// Whichever sentence inside is dropped, the two ends go together, and their neighbors stay.
fn check_pair(open: Str, close: Str, gap: Str) {
  for (first, second) in [("Xx", "Bb"), ("Bb", "Xx")] {
    for outer in [" ", "\n\n"] {
      expect without_x("Aa.{outer}{open}{first}.{gap}{second}.{close}\n\nCc.") == "Aa.\n\nCc.\n"
    }
  }

  kept = "{open}Aa.{gap}Bb.{close}"
  expect without_x("{kept}\n\nXx. Cc.") == "{kept}\n\nCc.\n"
}

test "markup that has two ends is never left with one" {
  for gap in [" ", "\n"] {
    for name in text_elements.words() {
      for written in [Text(name), name.upper_ascii()] {
        check_pair("<{written}>", "</{written}>", gap)
        check_pair("<{written} class=\"a b\">", "</{written}>", gap)
      }
    }

    for count in 1..5 { check_pair("`".repeat(count), "`".repeat(count), gap) }
    check_pair("`` ` ", "``", gap)
  }

  for gap in [" ", "\n", "\n\n", "\n\n# ", "\n- ", "\n\n---\n\n"] {
    check_pair("<!--", "-->", gap)
    check_pair("<!--\n\n", "\n\n-->", gap)
    check_pair("```text\n", "\n```", gap)
  }
}

test "a block quote keeps its > for as long as it has a sentence" {
  expect without_x("> Xx. Aa.\n> Xx.\n> Bb.") == "> Aa.\n> Bb.\n"
  expect without_x("Aa:\n> Xx.\n\nBb.") == "Aa:\n\nBb.\n"
  expect without_x("Xx:\n>Aa.") == ">Aa.\n"
  expect without_x("> Aa.\n>\n> Xx.\n>\n> Bb.") == "> Aa.\n>\n> Bb.\n"
  expect without_x("Aa.\n\n> Xx.\n>\n> Bb.\n>\n> Xx.\n\nCc.") == "Aa.\n\n> Bb.\n\nCc.\n"
  expect without_x("Aa:\n> Xx.\n>\n> Bb.") == "Aa:\n\n> Bb.\n"
  expect without_x("> 1. Xx\n> 2. aa") == "> 1. aa\n"
}

test "a > that's a sign goes with its sentence" {
  expect without_x(">50% xX. Aa.") == "Aa.\n"
  expect without_x("Xx was\n> half. Aa.") == "Aa.\n"
}

// The same, with ? for {else}.
fn with_fallbacks(article: Str) -> Text { without_x(article.replace("?", `{else}`)) }

test "an unused heading or paragraph leaves no blank line of its own" {
  expect with_fallbacks("# Aa\n# ? Uu\n# ? Uu\nBb.") == "# Aa\nBb.\n"
  expect with_fallbacks("# Aa\n# ? Uu\n\nBb.") == "# Aa\n\nBb.\n"
  expect with_fallbacks("Aa.\n\n? Uu.\n# Bb") == "Aa.\n\n# Bb\n"
  expect with_fallbacks("Aa.\n\n? Uu. Bb.") == "Aa.\n\nBb.\n"
  expect with_fallbacks("> Aa.\n>\n> ? Uu.\n>\n> Bb.") == "> Aa.\n>\n> Bb.\n"
  expect with_fallbacks("Aa.\n# ? Uu\n# Xx\nBb.\n# Cc") == "Aa.\n\nBb.\n# Cc\n"
}

test "a list closes up whether a fallback takes the next number or repeats one" {
  (second, third) = each((3, 4), (2, 3))
  expect with_fallbacks("1. Aa\n2. Bb\n{second}. ? Uu\n{third}. Cc") == "1. Aa\n2. Bb\n3. Cc\n"
  expect with_fallbacks("1. Xx\n2. Bb\n{second}. ? Uu\n{third}. Cc") == "1. Bb\n2. Cc\n"
  expect with_fallbacks("1. Xx\n2. Xx\n{second}. ? Bb\n{third}. Cc") == "1. Bb\n2. Cc\n"
  expect with_fallbacks("1. Aa\n2. Xx\n{second}. ? Xx\n{third}. Cc") == "1. Aa\n2. Cc\n"
  expect with_fallbacks("1. Aa\n1. ? Uu\n2. Bb") == "1. Aa\n2. Bb\n"
  expect with_fallbacks("1. Aa. Xx.\n1. ? Bb\n1. ? Uu\n1. Cc") == "1. Aa.\n1. Bb\n1. Cc\n"
  expect with_fallbacks("1. Aa\n\nBb.\n\n1. ? Uu\n2. Cc") == "1. Aa\n\nBb.\n\n1. Cc\n"
  expect with_fallbacks("2023. Aa\n2023. ? Uu\n2024. Bb") == "2023. Aa\n2024. Bb\n"
}

test "what's under a set of items is under the one that's printed" {
  expect with_fallbacks("- aa\n- ? Uu\n  - bb\n    - cc\n- dd") == "- aa\n  - bb\n    - cc\n- dd\n"
  expect with_fallbacks("- Xx\n- ? aa\n- ? Uu\n\n  Bb") == "- aa\n\n  Bb\n"
  expect with_fallbacks("- aa\n- Xx\n- ? Xx\n  - bb") == "- aa\n- bb\n"
  expect with_fallbacks("Aa.\n\n- ? Uu\n\n    Bb.") == "Aa.\n\nBb.\n"
}

table Token | text: Str {
  word      | "Word"
  stop      | "."
  space     | " "
  newline   | "\n"
  quote     | "\""
  bracket   | "("
  bullet    | "-"
  plus      | "+"
  one       | "1."
  two       | "2)"
  bar       | "|"
  divider   | "|-|"
  dashes    | "---"
  star      | "*"
  quoted    | "\n> Word"
  hash      | "#"
  fence     | "```"
  comment   | "<!--"
  uncomment | "-->"
  no_break  | "Word\u{a0}."
  mark      | `{a. B}`
}

test "with nothing dropped, the article is unchanged" (tokens: List<Token>) {
  article = tokens.map(token => token.text).join("").trim()
  expect without_x(article) == if article.is_empty() { "" } else { article + "\n" }
}

test "a story closes up around its drops, and reads back as an article" with scenarios {
  text = """
    1. Thefts \{change x}.
    2. There were \{figure x}.
    3. Lock up.

    **Thefts \{change x}. Police want help.**

    | Thefts \{change x} | Count |
    |-|-|
    | \{town} | \{figure x} |

    > Thefts \{change x}.
    > \{else}
    > Last year's figure is missing.

    Thefts \{change x}.

    <!-- one -->
    <!-- two -->

    \{also} That is bad.

    """
  with_tool(text, ash_and_bray, () => {
    expect run_command("a.txt f.csv --out o") == CommandResult {
      stdout: "Wrote 2 stories for 2025 in o.\nDropped 6 sentences: see dropped.csv there.\n",
    }

    expect run_command("o/stories/bray.txt f.csv --town Bray") == CommandResult {
      stdout: """
        1. There were 80.
        2. Lock up.

        **Police want help.**

        | | |
        |-|-|
        | Bray | 80 |

        > Last year's figure is missing.

        <!-- one -->
        <!-- two -->

        ----
        Checking sheet for Bray, 2025
        Sentences: 7 printed, 0 dropped

        """,
    }

    expect run_command("a.txt f.csv --out o") == stops(2, "o holds an earlier run: add --replace")
  })
}
