import server/scenarios { CommandResult, read_file, run_command, write_file }
import unicode/wrapping
import ./helpers { cut }
import ./main { ash_and_bray, with_tool }
import ./mistake { Mistake }

test "cuts at the end of each sentence" {
  expect cut("One. Two?  Three!\nFour\nwraps.") == "One.|Two?|Three!|Four\nwraps."
  expect cut("Headline\r\n\r\nSee example.com. Then 2019. Go")
    == "Headline|See example.com.|Then 2019.|Go"
  expect cut("It's Rao's. A break-in. Covid-19. Go") == "It's Rao's.|A break-in.|Covid-19.|Go"
  expect cut(" \n") == ""
}

// Every character that Unicode counts as a space.
fn spaces() -> List<Char> {
  List
    .filled_by(0x3001, code => u32(code))
    .filter_map(code => Char.of(code))
    .filter(char => char.is_space())
}

test "a sentence ends at its stop, whatever markup and spaces follow it" {
  stop = each(".", "?", "!")
  (open, close) = each(
    ("", ""),
    ("**", "**"),
    ("__", "__"),
    ("~~", "~~"),
    ("<b>", "</b>"),
    ("<b>**", "**</b>"),
    ("**<b>", "</b>**"),
  )
  after = each("", "[1]", "[^a]", "[1][2]", "<br>", "<br/>", "[1]<br>")
  first = "{open}One two{stop}{close}{after}"
  for space in spaces() {
    for gap in ["{space} ", " {space}", "{space}\n", "\n{space}\n"] {
      expect cut("{first}{gap}Three.") == "{first}|Three."
    }

    is_no_break = space is '\u{a0}' | '\u{2007}' | '\u{202f}'
    expect cut("{first}{space}Three.").has('|') == not is_no_break
  }
}

test "a mark is part of its sentence, whatever is in it" {
  expect cut(`It was 4.5. {town}'s {figure a | No. Yes}. End.`)
    == `It was 4.5.|{town}'s {figure a | No. Yes}.|End.`
}

test "doesn't cut a sentence in two" {
  sentence = each(
    "Det. Insp. Rao of St. Albans said so.",
    "J. R. Lee told the U.S. Census on Jan. 5.",
    "Ask (Dr.\nRao) about it.",
    "It rose 5 pc. in all.",
    "Bgdr.\u{a0}Rao left.",
    "She said: \"It rose. We know.\"",
    "“It rose. We know,” she said.",
    "\"Why?\" Cllr Rao asked.",
    "She said: 'It's up. We know.'",
    "‘It rose. We know’, she said.",
    "In the '90s the towns' 'real' total rose.",
    "It rose (we checked. Twice) again.",
    "It rose\n- Rao says - again.",
    "1. It rose.",
  )
  expect cut("Before. {sentence} After.") == "Before.|{sentence}|After."
}

// Parts of a sentence that have a stop in them, but don't end it.
table Phrase | text: Str {
  title      | "Det. Insp. Rao"
  former     | "ex-Gov. Lee"
  rank       | "Lt.-Col. Rao"
  dash       | "one—Dr. Rao"
  initials   | "J. A. Lee"
  country    | "the U.S. Census"
  mark       | `the U.K. {figure x}`
  time       | "5 p.m. Monday"
  firm       | "Acme Inc. CEO"
  question   | `"Why?" Rao asked`
  cry        | "(no!) Rao said"
  book       | "<i>Who Pays?</i> Ltd"
  film       | "*Mamma Mia!* DVDs"
}

const months = "Jan Feb Mar Apr Jun Jul Aug Sep Sept Oct Nov Dec"

fn wrapped(text: Str, width: Int) -> Text {
  wrapping.at_spaces(text, F64(width), line => F64(line.size)).join("\n")
}

test "a sentence is one sentence, at any width" (phrases: [Phrase; 3]) {
  date = "{each(months.words().list())}. 5"
  sentence = "So {phrases.map(phrase => phrase.text).join(" and ")} on {date}."
  for width in 1..40 {
    expect cut(wrapped("Before. {sentence} After.", width)).replace("\n", " ")
      == "Before.|{sentence}|After."
  }
}

test "an abbreviation ends a sentence if the next line plainly opens one" {
  expect cut("It led the U.S.\nThen it fell.") == "It led the U.S.|Then it fell."
  expect cut("It led the U.S.\n\{also} Odd.") == `It led the U.S.|{also} Odd.`
  expect cut("It led the U.S.\n\{else} Odd.") == `It led the U.S.|{else} Odd.`
  expect cut("It led the U.S.  \nThefts fell.") == "It led the U.S.|Thefts fell."
  expect cut("It led the U.S.\n\nThefts fell.") == "It led the U.S.|Thefts fell."
  expect cut("It led the U.S.\n1. Ash\n2. Bray") == "It led the U.S.|Ash|Bray"
}

test "headings and items are sentences" {
  expect cut("# Title\nFacts:\n- one\n- two\n  more. Three")
    == "Title|Facts:|one|two\n  more.|Three"
}

test "a sentence knows its line" {
  expect split("\nOne \{a\nb}. Two.\n\nThree.").map(sentence => sentence.line) == [2, 3, 5]
}

test "a stray brace is a mistake" {
  expect split("Fine.\nA \{town and \{year}.") fails Mistake { line: 2, .. }
  expect split("```\nFine.\n\nA \{town\n```") fails Mistake { line: 4, .. }
  expect split("A town}.") fails Mistake { line: 1, .. }
}

// Ways to open a paragraph that only work at the start of a word or a line.
table Opening | text: Str {
  plain       | "Aa. Bb."
  title       | "Dr. Rao spoke."
  initial     | "J. Rao spoke."
  double      | `"Aa. Bb."`
  single      | "'Aa. Bb.'"
  curly       | "‘Aa. Bb.’"
  bold        | "**Aa. Bb.**"
  italic      | "_Aa. Bb._"
  comment     | "<!-- Aa.\n\nBb. --> Cc."
  long_code   | "```Aa.\n\nBb.``` Cc."
  backticks   | "```\nAa.\n\nBb.\n```"
  tildes      | "~~~\nAa.\n\nBb.\n~~~"
  titled      | "~~~ a b\nAa.\n\nBb.\n~~~"
  untidy      | "~~~\nAa.\n\nBb.~~~"
  unclosed    | "~~~\nAa. Bb."
  row         | "| Aa. Bb | Cc |\n|-|-|"
}

// Each sentence's words, and whether it begins within emphasis.
fn cut_after(opener: Str, body: Str) -> List<(Text, Bool)> {
  split("Before.\n\n{opener}{body}")
    .map(sentence => (sentence.text.trim_prefix(opener), sentence.place is :follows(_, [_, ..])))
}

test "what follows \{also} or \{else} is cut as it is without the mark" (rest: [Opening; 2]) {
  body = "{each(Opening.all).text}\n{rest[0].text} {rest[1].text}"
  for opener in [`{also}`, `{also} `, `{else}`, `{else} `] {
    expect cut_after(opener, body) == cut_after("", body)
  }
}

test "titles, initials, quotations and comments go whole or stay whole" with scenarios {
  with_tool(() => {
    write_file("f.csv", ash_and_bray)
    write_file(
      "a.txt",
      """
        There were \{figure x}. Thefts \{change x}, said Det.\u{a0}Insp. Rao. Thefts in Ash/St. Ives \{change x}. Thefts after 5\u{a0}p.m. \{change x} last year. Thefts after 5p.m. \{change x} too. Thefts \{change x}, said <b>Dr.</b> Rao.

        It cost £5m. Thefts \{change x}. It came 21st. Thefts \{change x}. The rest is N/A. Thefts \{change x}.

        Thefts \{change x}. \{also}"That is bad. Lock up," said Rao. Thefts \{change x}. \{also}**It is bad. We are worried.**

        Police agree. Rao said: «Thefts \{change x}. Lock up.»

        <!-- Story for \{town} -->

        Thefts \{change x}.
        \{else}
        Last year's figure is missing.

        """,
    )
    expect run_command("a.txt f.csv --out o") == CommandResult {
      stdout: "Wrote 2 stories for 2025 in o.\nDropped 14 sentences: see dropped.csv there.\n",
    }

    expect read_file("o/stories/bray.txt") == """
      There were 80.

      It cost £5m. It came 21st. The rest is N/A.

      **We are worried.**

      Police agree.

      <!-- Story for Bray -->

      Last year's figure is missing.

      """
    expect read_file("o/stories/ash.txt") == """
      There were 78. Thefts nearly doubled, said Det.\u{a0}Insp. Rao. Thefts in Ash/St. Ives nearly doubled. Thefts after 5\u{a0}p.m. nearly doubled last year. Thefts after 5p.m. nearly doubled too. Thefts nearly doubled, said <b>Dr.</b> Rao.

      It cost £5m. Thefts nearly doubled. It came 21st. Thefts nearly doubled. The rest is N/A. Thefts nearly doubled.

      Thefts nearly doubled. "That is bad. Lock up," said Rao. Thefts nearly doubled. **It is bad. We are worried.**

      Police agree. Rao said: «Thefts nearly doubled. Lock up.»

      <!-- Story for Ash -->

      Thefts nearly doubled.

      """
    for (town, count) in [("bray", 8), ("ash", 21)] {
      expect run_command("o/stories/{town}.txt f.csv --town {town}").stdout
        .ends_with("Sentences: {count} printed, 0 dropped\n")
    }
  })
}

test "quotations, links and code go whole, and the story reads back" with scenarios {
  text = """
    Police agree. Rao said:<br>"Lock up. Thefts \{change x}."

    Rao said: « Thefts \{change x}. Lock up. » It cost £<b>5</b>m. Thefts \{change x}.

    Thefts \{change x}, as <a title="Fig. One">our map. See it</a> shows. Type `a. B` first.

    Thefts \{change x}, as `<!-- \{figure x} -->` shows. Home » News.

    Thefts \{change x}.

    \{also}~~~ a title
    One.

    Two.
    ~~~
    There were \{figure x}.

    """
  with_tool(text, ash_and_bray, () => {
    expect run_command("a.txt f.csv --out o") == CommandResult {
      stdout: "Wrote 2 stories for 2025 in o.\nDropped 7 sentences: see dropped.csv there.\n",
    }

    expect run_command("o/stories/bray.txt f.csv --town Bray") == CommandResult {
      stdout: """
        Police agree.

        It cost £<b>5</b>m.

        Type `a. B` first.

        Home » News.

        There were 80.

        ----
        Checking sheet for Bray, 2025
        Sentences: 5 printed, 0 dropped

        """,
    }
  })
}
