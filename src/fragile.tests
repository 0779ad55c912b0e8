// An article is refused just when a drop could break something. Each case is built from its
// structure, so what's expected owes nothing to how the program finds that.
import server/scenarios { CommandResult, run_command }
import ./helpers {
  Quotes, article_complaint, dropping_marks, first_story, history, line_of, naming_marks,
}
import ./main { check_refused, two_towns, with_tool }

// `text` has @ where a mark may drop its sentence, and % where it may not.
fn check_marks(text: Str) {
  verdict = line_of(text, '%').map(line => "{line}: ") else "none"
  for mark in dropping_marks {
    expect article_complaint(text.replace("@", mark).replace("%", mark)).starts_with(verdict)
  }

  for mark in naming_marks {
    expect article_complaint(text.replace("@", `{change x}`).replace("%", mark)) == "none"
  }
}

const block_tags = """
  p div h1 h2 h3 h4 h5 h6 ul ol li dl dt dd blockquote figure figcaption table caption colgroup col
  thead tbody tfoot tr th td section article aside header footer details summary pre hr
  """

// Each kind of block, with T for a tag and M for a mark, which is never in the tag's sentence.
const blocks_with_tag: List<Text> = [
  "T Aa. It M.",
  "It M. Aa.\nBb.T",
  "Aa.T\nBb.\nIt M. Cc M.",
  "# T Aa. It M",
  "T Aa. It M\n===",
  "- It @\n- T Aa.\n  It M.\n- It @",
  "> T Aa.\n> It M.",
  "| a | @ |\n|---|---|\n| T | M |\n| b | @ |",
  "| T | M |\n|---|---|\n| b | @ |",
]

fn check_tag(tag: Str, counts: Bool) {
  for block in blocks_with_tag {
    check_marks(
      "It @.\n\n{block.replace("M", if counts { "%" } else { "@" }).replace("T", tag)}\n\nIt @."
    )
  }
}

test "a mark is refused in any block that has an HTML block's tag" {
  name = each(block_tags.words().list())
  for tag in ["<{name}>", "</{name}>", "<{name.upper_ascii()} class=\"a > b\" id=c>", "<{name}/>"] {
    check_tag(tag, true)
  }
}

test "a tag counts wherever its lines break, and after markup that hides nothing" {
  check_marks(each("<div\n  class='a'\n>It %.", "Aa\n<div title='%'>", "<p class=\"a>It %."))
  check_tag(each("` <p>", "`a` <p> `b`", "`` <p> `", "\\`<p>`", "<!-- a --><p>", "a <b <p>"), true)
  check_marks("`<!--` <p>It %.</p> `-->`")
  check_marks("<!-- <p>It %.")
  check_marks("<div\n  title='%'\n>\nAa.")
  check_marks("<div\n  class='a'\n>\nIt %.\n\nIt @.\n\n</div>")
  check_marks("> <div>\n>\n> It @.\n>\n> </div>")
}

test "no other tag counts, nor one in code or in a comment" {
  check_tag(
    each(
      "<b>a</b>",
      `<a title="<p>">a</a>`,
      "<br>",
      "<BR/>",
      `<img src="p">`,
      "<path>",
      "<h7>",
      "<p.rao.example>",
      "a <p b",
      "\\<p>",
      "`<p>`",
      "`` ` <p> ``",
      "<!-- <p> -->",
      "a<!--\n\n</div>\n\n-->b",
    ),
    false,
  )
  fence = each("```", "~~~")
  check_marks("{fence}\n<p>It @.</p>\n{fence}\nIt @.")
}

test "a paragraph between HTML blocks is dropped by itself" {
  expect first_story("<div>\n\nIt \{change x}. Aa.\n\n</div>", history("- 80")).text()
    == "<div>\n\nAa.\n\n</div>\n"
}

test "\{also} can drop its sentence too" {
  expect article_complaint("Aa.\n\n<p>Bb.\n\{also} Cc.\nIt \{figure x}.</p>").starts_with("4: ")
}

test "a fallback may be unused, so it's refused wherever a drop would break something" {
  text = each(
    "It \{change x}.\n\n\{else} <p>Aa.</p>",
    "Aa.\n\n<p>Bb. \{else} Cc.</p>",
    "It \{change x}.[^1]\n\n\{else} [^1]: Aa. Bb.",
    "[^1]: Aa.\n\n    \{else} Bb.",
    "\"Aa.\n\n\{else} \"Bb.\"",
    "\"Aa.\n\n\{else}\"Bb.\"",
    "It \{change x}.\n\n\{else} Rao said: \"Aa.\n\n\"Bb.\"",
  )
  expect article_complaint(text).starts_with("3: ")
}

// What may follow a footnote's first line, with M for a mark, and whether it's always part of it.
table NotePart | text: Str                     | is_under: Bool {
  same_line    | " Aa. It M."                  | true
  next_line    | "\nIt M."                     | true
  indented     | "\n\n    It M."               | true
  two_spaces   | "\n\n  Aa. It M."             | true
  tab          | "\n\n\tIt M."                 | true
  item         | "\n\n    - It M"              | true
  quote        | "\n\n    > It M."             | true
  code         | "\n\n    ~~~\n    M\n    ~~~" | true
  paragraph    | "\n\nAa."                     | false
  heading      | "\n# It @\n\nAa."             | false
}

// A part, and whether it has a mark.
type NoteParts = List<(NotePart, Bool)> where it.size <= 4

test "a mark is refused from a footnote's label to the end of what's under it" (parts: NoteParts) {
  lead = each("", "It @.[^1]\n\n", "It @.[^1]\n", "[^0]: Aa.\n", "- It @.\n\n", "```\n@\n```\n")
  var text = "{lead}{each("[^1]: Aa.", "[^a-b]:Aa.", "[^a b]: Aa.")}", is_in_note = true
  for at, (part, has_mark) in parts {
    if not part.is_under { is_in_note = false }

    // Words after a closing fence would leave it open as far as a later one. The next test has
    // that.
    if part is :same_line and text.ends_with("~~~") and parts[at..].any(later => later.0 is :code) {
      text.add("\n")
    }

    text.add(
      part.text.replace("M", if not has_mark { "80" } else if is_in_note { "%" } else { "@" })
    )
  }

  check_marks(text + "\n\nIt @.")
}

test "a footnote's code may hold what looks like the end of the footnote" {
  check_marks(
    "[^1]: Aa.\n\n    ~~~\n    80\n    ~~~ Aa.\n# It %\n\nAa.\n\n    ~~~\n    80\n    ~~~\n\nIt @."
  )
}

test "a footnote may be quoted or in a list, or begin in the mark's sentence" {
  check_marks(
    each(
      "[^1]:\n\n    It %.",
      "> [^1]: Aa.\n>\n>     It %.",
      "- It @.\n- [^1]: Aa. It %.",
      "[^1]: Aa.\n\n    [^2]: Bb.\n\n    It %.",
      "It % [^1]\n[^1]: Aa. Bb.",
      "<!-- a --> [^1]: Aa. It %.",
    )
  )
  expect article_complaint("Aa.[^1]\n\n\{also} [^1]: Aa. Bb.").starts_with("3: ")
}

test "a reference, a link's address, a task or a label in code isn't a footnote" {
  check_marks(
    each(
      "Rao said[^1]: it @.",
      "Rao said [^1]: it @.",
      "[^1] It @.",
      "[1]: a.html?@",
      "- [ ] It @.",
      "`[^1]:` It @.",
      "`a`[^1]: It @.",
      "<!--\n[^1]: Aa.\n-->\nIt @.",
      "~~~\n[^1]: It @.\n~~~\n\n    It @.",
    )
  )
}

// What's said, with M for a mark. A is an apostrophe, and O and C are quotation marks.
table Spoken  | text: Str {
  plain       | "It is bad"
  marked      | "It is bad. It M"
  possessive  | "The townsA fears grow"
  contraction | "ItAs <b>Rao</b>As turn"
  inches      | `It was a 5" pipe too`
  decade      | "In the A90s it was bad"
  number      | "20 homes were hit"
  inner       | "They call it Othe waveC now"
  hidden      | "It is `C` <!-- C --> bad"
}

table Dress | margin: Str | before: Str | after: Str {
  bare      | ""          | ""          | ""
  italic    | ""          | "*"         | "*"
  tagged    | ""          | "<i>"       | "</i>"
  quoted    | "> "        | ""          | ""
}

// None of these is the next paragraph.
table Interlude | text: Str {
  nothing       | ""
  comment       | "<!-- \{town} -->\n\n"
  rule          | "---\n\n"
  heading       | "## It @\n\n"
  footnote      | "[^1]: Aa.\n\n"
}

type Speech = List<(Spoken, Interlude)> where 1 <= it.size <= 3

fn check_speech(speech: [(Spoken, Interlude)], quotes: Quotes, dress: Dress, runs_on: Bool) {
  var text = "It @.\n\n"
  for at, (spoken, interlude) in speech {
    is_last = at + 1 == speech.size
    said = spoken.text
      .replace("A", quotes.apostrophe)
      .replace("O", quotes.open)
      .replace("C", quotes.close)
      .replace("M", if runs_on and speech.size > 1 { "%" } else { "@" })
    lead = if at == 0 { "It @. Rao said: " } else { "" }
    (close, tail) = if is_last or not runs_on { (quotes.close, " It @.") } else { ("", "") }
    quotation = "{dress.before}{quotes.open}{said}.{close}{dress.after}"
    text.add("{dress.margin}{lead}{quotation}{tail}\n\n{interlude.text}")
  }

  check_marks("{text}{quotes.open}It @,{quotes.close} she added.")
}

test "a mark is refused in just the sentences of a quotation that runs on" (
  speech: Speech,
  quotes: Quotes,
  dress: Dress,
) {
  check_speech(speech, quotes, dress, each(true, false))
}

test "nothing that's said hides whether a quotation runs on" {
  (first, second) = each((each(Spoken.all), Spoken.marked), (Spoken.marked, each(Spoken.all)))
  check_speech([(first, :nothing), (second, :nothing)], each(Quotes.all), :bare, each(true, false))
}

test "a sentence that holds any part of a long quotation has to stay" {
  check_marks(
    each(
      "As it %, Rao said: \"Aa.\n\n\"Bb.\"",
      "\"Aa.\n\n\"Bb,\" she said, as it %. It @.",
      "\"Aa.\n\n\"Bb,\" she said. It @. Lee said: \"It %.\n\n\"Cc.\"",
      "Rao said it was \"bad.\n\n“It %.”",
      "Rao said: 'Aa.\r\n\r\n\"It %.\"",
      "'We told 'em so.\n\n'It %.'",
      "'Aa.\n\n'The towns' fears grow. It %.",
      "- Rao said: \"Aa.\n\n  \"It %.\"",
      "Rao said, 'The towns' fears grow. It %.\n\n'Aa.'",
      "\"Aa.\n\n\"Bb. It %.\n\nIt @.\n\n\"It @.\"",
    )
  )
  expect article_complaint("\"Aa.\n\n\{also} \"Bb.\"").starts_with("3: ")
  expect article_complaint("Aa. \{also} Rao said: \"Aa.\n\n\"Bb.\"").starts_with("1: ")
}

test "a quotation doesn't run on unless it's left open and taken up again" {
  check_marks(
    each(
      "Rao said: \"It @.\n\nIt @. \"It @.\"",
      "Rao said: \"It @.\n\n'90s thefts @.",
      "Rao said: \"It @.\n\n`a` \"It @.\"",
      "# \"It @\n\n\"It @.\"",
      "\"We fear thefts\" was her view.\n\n\"It @.\"",
      "He called them 'thugs' today.\n\n'It @.'",
      "'We fear thefts' Rao said.\n\n'It @.'",
      "Rao said: 'We fear thefts'\n\n'It @.'",
      "'Safer Streets' is the plan.\n\n\"It @.\"",
      "\"We told 'em.\"\n\n\"It @.\"",
      "\"We told 'im so.\"\n\n\"It @.\"",
      "'We told 'em so.'\n\n'It @.'",
      "'Tis the season.\n\n\"It @.\"",
      "Aa `\"a` <!-- \"b -->.\n\n\"It @.\"",
      "~~~\nsay \"it\n~~~\n\n\"It @.\"",
    )
  )
}

test "the first mark that could break anything is the one that's named" {
  parts = ["<p>It %.</p>", "[^1]: It %.", "\"It %.\n\n\"It %.\""]
  check_marks("It @.\n\n{each(parts)}\n\n{each(parts)}")
}

test "a mark that could drop an HTML block's tag is refused" with scenarios {
  (text, line) = each(
    ("<h2>Thefts \{change x}</h2>\n<p>There were \{figure x}.</p>\n", 1),
    ("<p>Thefts \{change x}. There were \{figure x}.</p>\n", 1),
    (
      "<h2>Thefts in \{town}</h2>\n<P class=\"lead\">Thefts \{change x}. There were \{figure x}.</P>\n",
      2,
    ),
  )
  check_refused(text, line, "use Markdown")
}

test "a mark that could drop part of a footnote is refused" with scenarios {
  text = "There were \{figure x}.[^1]\n\n[^1]: Thefts \{change x}. Police gave the figures.\n"
  check_refused(text, 3, "move it into the story")
}

test "a mark that could drop part of a long quotation is refused" with scenarios {
  (text, line) = each(
    ("Rao said: \"We are worried.\n\n\"Thefts \{change x}.\"\n", 3),
    ("Rao said: \"Thefts \{change x}.\n\n\"Lock your doors.\"\n", 1),
    (
      "Rao said: \"We are worried.\n\n\"Lock your doors.\n\n\"Thefts \{change x}.\"\n\n"
        + "There were \{figure x}.\n",
      5,
    ),
    ("There were \{figure x}.\n\nRao said: “Thefts \{change x}.\n\n“Lock your doors.”\n", 3),
  )
  check_refused(text, line, "close the quotation in each paragraph")
}

test "a long quotation and HTML are printed as written, if nothing can drop them" with scenarios {
  middle =
    "Rao said: \"We are worried about \{town}.\n\n\"Lock your doors.\"\n\n<div>Map of \{town}</div>"
  text = "Thefts \{change x}. {middle}\n\nThere were <b>\{figure x}</b> thefts.\n"
  with_tool(text, two_towns, () => {
    expect run_command("a.txt f.csv --town A") == CommandResult {
      stdout: """
        Rao said: "We are worried about A.

        "Lock your doors."

        <div>Map of A</div>

        There were <b>80</b> thefts.

        ----
        Checking sheet for A, 2025
        Sentences: 4 printed, 1 dropped

        Line 1: Thefts \{change x}.
        DROPPED
          \{change x} is unsupported: there's no figure for x in 2024

        Line 7: There were <b>\{figure x}</b> thefts.
        Printed: There were <b>80</b> thefts.
          \{figure x} gives "80"
            x in 2025 = 80 (table line 2)

        """,
    }
  })
}

test "a quotation that's closed in each paragraph is dropped by paragraphs" with scenarios {
  text = "Rao said: \"We are worried.\"\n\n\"Thefts \{change x},\" she added.\n\nThere were \{figure x}.\n"
  with_tool(text, two_towns, () => {
    expect run_command("a.txt f.csv --town A") == CommandResult {
      stdout: """
        Rao said: "We are worried."

        There were 80.

        ----
        Checking sheet for A, 2025
        Sentences: 2 printed, 1 dropped

        Line 3: "Thefts \{change x}," she added.
        DROPPED
          \{change x} is unsupported: there's no figure for x in 2024

        Line 5: There were \{figure x}.
        Printed: There were 80.
          \{figure x} gives "80"
            x in 2025 = 80 (table line 2)

        """,
    }
  })
}
