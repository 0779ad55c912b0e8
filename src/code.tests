// Fenced code is one sentence, whatever is in it, and what follows is kept or dropped by itself.
import server/scenarios { CommandResult, run_command }
import ./helpers { first_story, history }
import ./main { two_towns, with_tool }

fn story_of(article: Str) -> Text { first_story(article, history("- 80")).text() }

// Lines of code that would mean something outside a fence. F stands for the fence itself.
table CodeLine | text: Str {
  sentence     | "More. And more."
  blank        | ""
  heading      | "# Note"
  item         | "- one"
  rule         | "---"
  quote        | `say "it`
  bracket      | "call(a["
  tag          | "<b><div>"
  comment      | "<!-- so"
  star         | "**a"
  footnote     | "[^1]: a"
  backtick     | "a ` b"
  short        | "~~"
  within       | "say F now"
  at_end       | "^F"
  at_start     | "Ftext"
  indented     | "      F"
  quoted       | "> F"
}

type Code = List<CodeLine> where it.size <= 3

table Fence | open: Str | close: Str {
  three     | "FFF"     | "FFF"
  named     | "FFFtext" | "FFF"
  titled    | "FFF a b" | "FFF"
  four      | "FFFF"    | "FFFF"
  longer    | "FFF"     | "FFFFF"
}

// What may follow the closing fence. Each has one sentence, where the @ is.
table Sequel   | text: Str {
  sentence     | "There were @."
  small_letter | "and then @**"
  quotation    | `"There were @," she said.`
  item         | "- There were @"
  heading      | "# There were @"
  underlined   | "There were @\n==="
}

fn check_code(code: [CodeLine], fence: Fence, sequel: Sequel, margin: Str, newline: Str) {
  char = each("`", "~")
  (is_code_kept, is_sequel_kept) = each((true, true), (true, false), (false, true))
  lines = [fence.open.replace("F", char)]
    + code.map(line => line.text.replace("F", char.repeat(3)))
    + ["Thefts {if is_code_kept { "80" } else { `{change x}` }}.", fence.close.replace("F", char)]
  fenced = lines.map(line => margin + line).join(newline)
  after = sequel.text.replace("@", if is_sequel_kept { "80" } else { `{change x}` })
    .lines()
    .map(line => margin + line)
    .join(newline)

  // The end would close anything that the code had been allowed to open.
  end = "{newline}{newline}End -->{newline}{char.repeat(4)}{newline}{char.repeat(4)}"
  kept = [(fenced, is_code_kept), (after, is_sequel_kept)].filter(part => part.1)
  expect story_of("{fenced}{newline}{after}{end}")
    == "{kept.map(part => part.0).join(newline)}{end}\n"
}

test "fenced code and what follows it each go whole, or stay whole" (
  code: Code,
  fence: Fence,
  sequel: Sequel,
  is_crlf: Bool,
) {
  check_code(code, fence, sequel, each("", "  ", "> "), if is_crlf { "\r\n" } else { "\n" })
}

test "no line of code reaches past its fence" {
  check_code([each(CodeLine.all)], :three, each(Sequel.all), "", "\n")
}

test "code stays apart from the layout around it" {
  f = each("```", "~~~")
  (kept, dropped) = ("{f}\nAa.\n{f}", "{f}\n\{change x}\n{f}")
  expect story_of("{dropped}\n---\nAa.") == "---\nAa.\n"
  expect story_of("{dropped}\n{kept}\n{dropped}\n\{also} Bb.\nCc.") == "{kept}\nCc.\n"
  expect story_of("- {f}a b\n  \{change x}\n\n  Aa.\n  {f}\n- Bb") == "- Bb\n"
  expect story_of("Aa. {dropped}\nBb.") == "Aa.\nBb.\n"
  expect story_of("*Aa.\n{kept}\nIt \{change x}.*") == "*Aa.\n{kept}\n"
}

test "code goes with the words that lead in to it, and with a quotation that holds it" {
  f = each("```", "~~~")
  expect story_of("Run this:\n{f}\n\{change x}\n{f}\nAa.") == "Aa.\n"
  expect story_of("\"Run this.\n{f}\nAa.\n{f}\nIt \{change x}.\" Bb.") == "Bb.\n"
}

test "a fence that's closed untidily, or never, still holds its code together" {
  f = each("```", "~~~")
  expect story_of("{f}\nIt \{change x}.\n\nAa.{f}\nBb.") == "Bb.\n"
  expect story_of("{f}\nIt \{change x}.\n\nAa.\n{f} Bb.") == "Bb.\n"
  expect story_of("{f}\nIt \{change x}.\nAa.\n\nBb.") == "Bb.\n"
}

test "what only looks like a fence doesn't end a sentence, or take a real one's place" {
  f = each("```", "~~~")
  expect story_of("{f}a{f} shows it \{change x}.\nAa.") == "Aa.\n"
  expect story_of("Use {f}a\nb{f} to see it \{change x}.\nAa.") == "Aa.\n"
  expect story_of("Type ` {f} ` first.\n\n{f}\n\{change x}\n\nAa.\n{f}") == "Type ` {f} ` first.\n"
  expect story_of("Aa ~~~ bb. It \{change x}. Cc ~~~ dd.") == "Aa ~~~ bb. Cc ~~~ dd.\n"
}

test "fenced code is dropped whole, and by itself" with scenarios {
  fence = each("~~~", "```")
  text = "Lock up.\n\n{fence}\nThefts \{change x}.\nMore.\n{fence}\nThere were \{figure x}.\n"
  with_tool(text, two_towns, () => {
    expect run_command("a.txt f.csv --town A") == CommandResult {
      stdout: """
        Lock up.

        There were 80.

        ----
        Checking sheet for A, 2025
        Sentences: 2 printed, 1 dropped

        Line 3: {fence} Thefts \{change x}. More. {fence}
        DROPPED
          \{change x} is unsupported: there's no figure for x in 2024

        Line 7: There were \{figure x}.
        Printed: There were 80.
          \{figure x} gives "80"
            x in 2025 = 80 (table line 2)

        """,
    }
  })
}
