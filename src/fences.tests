// Fenced code is one sentence, whatever is in it, and what follows is kept or dropped by itself.
import ./helpers { first_story, history }

fn story_of(article: Str) -> Text { first_story(article, history("- 80")).text() }

// Lines of code that would mean something outside a fence. F stands for the fence itself.
table CodeLine | text: Str {
  sentence     | "More. And more."
  blank        | ""
  heading      | "# Note"
  item         | "- one"
  rule         | "---"
  quote        | `say "it`
  bracket      | "call(a["
  tag          | "<b><div>"
  comment      | "<!-- so"
  star         | "**a"
  footnote     | "[^1]: a"
  backtick     | "a ` b"
  short        | "~~"
  within       | "say F now"
  at_end       | "^F"
  at_start     | "Ftext"
  indented     | "      F"
  quoted       | "> F"
}

type Code = List<CodeLine> where it.size <= 3

table Fence | open: Str | close: Str {
  three     | "FFF"     | "FFF"
  named     | "FFFtext" | "FFF"
  titled    | "FFF a b" | "FFF"
  four      | "FFFF"    | "FFFF"
  longer    | "FFF"     | "FFFFF"
}

// What may follow the closing fence. Each has one sentence, where the @ is.
table Sequel   | text: Str {
  sentence     | "There were @."
  small_letter | "and then @**"
  quotation    | `"There were @," she said.`
  item         | "- There were @"
  heading      | "# There were @"
  underlined   | "There were @\n==="
}

fn check_code(code: [CodeLine], fence: Fence, sequel: Sequel, margin: Str, newline: Str) {
  char = each("`", "~")
  (is_code_kept, is_sequel_kept) = each((true, true), (true, false), (false, true))
  lines = [fence.open.replace("F", char)]
    + code.map(line => line.text.replace("F", char.repeat(3)))
    + ["Thefts {if is_code_kept { "80" } else { `{change x}` }}.", fence.close.replace("F", char)]
  fenced = lines.map(line => margin + line).join(newline)
  after = sequel.text.replace("@", if is_sequel_kept { "80" } else { `{change x}` })
    .lines()
    .map(line => margin + line)
    .join(newline)

  // The end would close anything that the code had been allowed to open.
  end = "{newline}{newline}End -->{newline}{char.repeat(4)}{newline}{char.repeat(4)}"
  kept = [(fenced, is_code_kept), (after, is_sequel_kept)].filter(part => part.1)
  expect story_of("{fenced}{newline}{after}{end}")
    == "{kept.map(part => part.0).join(newline)}{end}\n"
}

test "fenced code and what follows it each go whole, or stay whole" (
  code: Code,
  fence: Fence,
  sequel: Sequel,
  is_crlf: Bool,
) {
  check_code(code, fence, sequel, each("", "  ", "> "), if is_crlf { "\r\n" } else { "\n" })
}

test "no line of code reaches past its fence" {
  check_code([each(CodeLine.all)], :three, each(Sequel.all), "", "\n")
}
