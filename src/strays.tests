// A mark is refused just when it stands where it can't work. Each case is built from its structure,
// so what's expected owes nothing to how the program finds that.
import ./article

fn complaint(text: Str) -> Text {
  _ = article.read(text) catch e { return "{e.line}: {e.message}" }
  "none"
}

fn line_of(text: Str, char: u8) -> Int? { text.find(char).map(at => text[..at].count("\n") + 1) }

// Text with @ where a reader would see a mark's words, and % where a comment would hide them.
table Passage | text: Str {
  sentence    | " It @."
  line        | "\nAa."
  paragraph   | "\n\nAa"
  heading     | "\n\n# It @"
  item        | "\n\n- It @"
  quote       | "\n\n> Aa\n> it @"
  row         | "\n\n| a | b |\n|-|-|\n| @ | c"
  arrow       | " a-->"
  note        | "<!-- Aa -->"
  shortest    | "<!-->@"
  nested      | " <!-- a <!-- b --> @"
  code        | " `<!-- @ -->`"
  code_ends   | " `<!--` @ `-->`"
  escaped     | " \\<!-- @ -->"
  attribute   | ` <a title="<!-- @ -->">a</a>`
  fenced      | "\n\n~~~\n<!-- @ -->\n~~~\n\nAa"
  long_code   | " ```a```"
  joined      | "<!--%-->"
  spaced      | " <!-- It %. -->"
  wrapped     | "\n<!-- é\né\n% -->"
  blocks      | "<!-- Aa.\n\n# Bb\n\n- It %\n\n-->"
  with_code   | " <!-- `%` <b>\n\n~~~\n%\n~~~\n-->"
}

type Passages = List<Passage> where it.size <= 5

fn check_comments(passages: [Passage]) {
  text = "It @.{passages.map(passage => passage.text).join("")} End."
  seen = text.replace("@", `{change x}`)
  for mark in [
    `{figure x}`,
    `{change x}`,
    `{rank x}`,
    `{ranked x}`,
    `{record x}`,
    `{share x of x}`,
    `{compare x across all}`,
    `{also}`,
    `{else}`,
  ] {
    expect complaint(seen.replace("%", mark)).cut(',').0
      == (line_of(text, '%').map(line => "{line}: {mark} is in an HTML comment") else "none")
  }

  for mark in [`{town}`, `{region}`, `{year}`, `{previous year}`] {
    expect complaint(seen.replace("%", mark)) == "none"
  }
}

test "a mark that can drop is refused in a comment, and nowhere that only looks like one" (
  passages: Passages,
) {
  check_comments(passages)
}

test "so it is for every pair of passages" {
  first = each(Passage.all)
  for second in Passage.all { check_comments([first, second]) }
}
