// A mark is refused just when it stands where it can't work. Each case is built from its structure,
// so what's expected owes nothing to how the program finds that.
import server/scenarios
import ./helpers { article_complaint, dropping_marks, first_story, history, line_of, naming_marks }
import ./main { check_refused }

// Text with @ where a reader would see a mark's words, and % where a comment would hide them.
table Passage | text: Str {
  sentence    | " It @."
  line        | "\nAa."
  paragraph   | "\n\nAa"
  heading     | "\n\n# It @"
  item        | "\n\n- It @"
  quote       | "\n\n> Aa\n> it @"
  row         | "\n\n| a | b |\n|-|-|\n| @ | c"
  arrow       | " a-->"
  note        | "<!-- Aa -->"
  shortest    | "<!-->@"
  nested      | " <!-- a <!-- b --> @"
  code        | " `<!-- @ -->`"
  code_ends   | " `<!--` @ `-->`"
  escaped     | " \\<!-- @ -->"
  attribute   | ` <a title="<!-- @ -->">a</a>`
  fenced      | "\n\n~~~\n<!-- @ -->\n~~~\n\nAa"
  long_code   | " ```a```"
  joined      | "<!--%-->"
  spaced      | " <!-- It %. -->"
  wrapped     | "\n<!-- é\né\n% -->"
  blocks      | "<!-- Aa.\n\n# Bb\n\n- It %\n\n-->"
  with_code   | " <!-- `%` <b>\n\n~~~\n%\n~~~\n-->"
}

type Passages = List<Passage> where it.size <= 5

fn check_comments(passages: [Passage]) {
  text = "It @.{passages.map(passage => passage.text).join("")} End."
  seen = text.replace("@", `{change x}`)
  for mark in dropping_marks + [`{also}`, `{else}`] {
    expect article_complaint(seen.replace("%", mark)).cut(',').0
      == (line_of(text, '%').map(line => "{line}: {mark} is in an HTML comment") else "none")
  }

  for mark in naming_marks { expect article_complaint(seen.replace("%", mark)) == "none" }
}

test "a mark that can drop is refused in a comment, and nowhere that only looks like one" (
  passages: Passages,
) {
  check_comments(passages)
}

test "so it is for every pair of passages" {
  first = each(Passage.all)
  for second in Passage.all { check_comments([first, second]) }
}

// How two choices in a row begin.
table Form   | first: Str | second: Str {
  paragraph  | ""         | ""
  heading    | "# "       | "# "
  subheading | "### "     | "###\t"
  dash       | "- "       | "- "
  star       | "* "       | "* "
  plus       | "+ "       | "+ "
  bullet     | "• "       | "• "
  number     | "1. "      | "2. "
  bracket    | "1) "      | "2) "
}

type Slot = before_margin | before_marker | before_words

// What comes between the mark and the rest of its choice.
type Gap = nothing | space | line | blank_line

// Where the mark is put in the second choice. `filler` follows it if its line has nothing more.
data Placing { margin: Text, form: Form, slot: Slot, gap: Gap, filler: Text }

// Why it's refused, in the words of README.md, or none if it's accepted.
fn Placing.problem(self) -> Str? {
  is_before_marker = @slot is not :before_words and @form is not :paragraph
  is_before_quote = @slot is :before_margin and not @margin.is_empty()
  is_early = is_before_marker or is_before_quote
  is_wordless = match @gap {
    :nothing | :space => return if is_early { "comes before a heading" } else { none }
    :line => is_early or @form is :heading | :subheading
    :blank_line => true
  }

  if is_wordless { "has no words after it" } else { none }
}

fn Placing.second_choice(self, mark: Str) -> Text {
  (before, after) = match @slot {
    :before_margin => ("", @margin + @form.second)
    :before_marker => (@margin, Text(@form.second))
    :before_words => (@margin + @form.second, "")
  }

  margin = if @slot is :before_margin { "" } else { @margin[..] }
  gap = match @gap {
    :nothing => ""
    :space => " "
    :line => "{@filler}\n{margin}"
    :blank_line => "{@filler}\n{margin}\n{margin}"
  }

  "{before}{mark}{gap}{after}There were \{figure x}."
}

fn check_placing(placing: Placing, mark: Str, newline: Str) {
  start = placing.margin + placing.form.first
  text = "{start}Thefts \{change x}.\n{placing.second_choice(mark)}".replace("\n", newline)
  if placing.problem() is some(problem) {
    expect article_complaint(text).starts_with("2: {mark} {problem}")
    return
  }

  expect article_complaint(text) == "none"
  if not placing.filler.is_empty() { return }

  // A fallback stands in for the first choice, and a sentence that leans on it goes with it.
  (first, second) =
    ("{start}Thefts doubled.", "{placing.margin}{placing.form.second}There were 80.")
  stories = ["40 80", "- 80"].map(values => first_story(text, history(values)).text())
  if mark == `{else}` {
    expect stories == ["{first}\n", "{second.replace("2", "1")}\n"]
  } else {
    expect stories == ["{first}{newline}{second}\n", ""]
  }
}

test "wherever \{else} or \{also} is put, it works or it's refused" {
  (mark, newline, margin) = (each(`{else}`, `{also}`), each("\n", "\r\n"), each("", "> ", ">"))
  for form in Form.all {
    for slot in Slot.all {
      for gap in Gap.all {
        for filler in ["", " <!-- Aa -->", ":", "<br>"] {
          check_placing(Placing { margin, form, slot, gap, filler }, mark, newline)
        }
      }
    }
  }
}

test "it's refused in mid-line too, and where the sentence before has no stop" {
  mark = each(`{else}`, `{also}`)
  for lead in ["Aa.\nBb. ", "Aa\n", "# Aa\n# ", "- Aa\n- "] {
    for rest in ["2. Cc.", "- Cc.", "# Cc", "> Cc.", "> | c | d |"] {
      expect article_complaint("{lead}{mark} {rest}")
        .starts_with("2: {mark} comes before a heading")
    }

    // A mark that opens no sentence keeps the message that says so.
    problem = if lead == "Aa\n" { "can't read {mark}" } else { "{mark} has no words after it" }
    for rest in [
      "",
      " ---",
      "\n===",
      "\n| c | d |\n|-|-|",
      "\n\n~~~\nCc.\n~~~",
      "\n2. Cc.",
      "\n<!-- Cc -->\n2. Cc.",
    ] {
      expect article_complaint("{lead}{mark}{rest}").starts_with("2: {problem}")
    }
  }
}

test "a number that's alone on its line begins an item only if the next line is indented" {
  text = "1. It \{change x}.\n\{else} 2.\n"
  expect article_complaint("{text}{each("   ", "\t")}Aa.")
    .starts_with(`2: {else} comes before a heading`)
  expect article_complaint("{text}Aa.") == "none"
}

test "it may stand before a row, code, a picture, or what only looks like a marker" {
  (first, second) = each(
    ("| a | b |\n|-|-|\n| c | @ |", each("| d | e |", "| - | - |", "- | e", "# | e", "1. | e")),
    (
      "It @.",
      each(
        "~~~\n# Aa.\n\n- Bb.\n~~~",
        "```\n```",
        "![](a.png)",
        `<img src="a.png">`,
        "<!-- Aa -->\nBb.",
        "#1 is Ash.",
        ">50% were.",
        "-5 it was.",
        "2.5 it was.",
        "*Aa* bb.",
        "0.",
      ),
    ),
  )
  text = "{first.replace("@", `{change x}`)}\n\{else}{each("", " ")}{second}"
  expect first_story(text, history("10 20")).text() == "{first.replace("@", "doubled")}\n"
  expect first_story(text, history("- 20")).text()
    == "{first[..first.find_last('\n').map(at => at + 1) else 0]}{second}\n"
}

test "a mark that can drop is refused in a comment" with scenarios {
  (text, line) = each(
    ("\{town} had the \{rank x highest} count<!-- of \{ranked x} towns -->.\n", 1),
    ("<!-- Thefts \{change x}. -->\nThere were \{figure x}.\n", 1),
    (
      "There were \{figure x}.\n\n\{town} had the \{rank x highest} count<!-- of\n\{ranked x} towns -->.\n",
      4,
    ),
  )
  check_refused(text, line, "is in an HTML comment")
}

test "\{else} or \{also} is refused before a line's number, # or >" with scenarios {
  text = each(
    "1. Thefts \{change x}.\nM 2. There were \{figure x}.\n3. Lock up.\n",
    "# Thefts \{change x}\nM # There were \{figure x}\nLock up.\n",
    "> Thefts \{change x}.\nM > There were \{figure x}.\n",
  )
  check_refused(
    text.replace("M", each(`{else}`, `{also}`)),
    2,
    "put it after the #, number, bullet or >",
  )
}

test "\{else} or \{also} is refused with no words after it" with scenarios {
  (text, line) = each(
    ("# Thefts \{change x}\nM\n# There were \{figure x}\n", 2),
    ("# Thefts \{change x}\n\nM\n\n# There were \{figure x}\n", 3),
  )
  check_refused(text.replace("M", each(`{else}`, `{also}`)), line, "has no words after it")
}

test "\{else} or \{also} is refused alone on the line above a table's row" with scenarios {
  text = "| Town | Thefts |\n|-|-|\n| \{town} | \{change x} |\nM\n| \{town} | \{figure x} |\n"
  check_refused(text.replace("M", each(`{else}`, `{also}`)), 4, "has no words after it")
}
