// An article is refused just when a drop could break something. Each case is built from its
// structure, so what's expected owes nothing to how the program finds that.
import ./article
import ./helpers { first_story, history }

const dropping_marks: List<Text> = [
  `{figure x}`,
  `{change x}`,
  `{rank x}`,
  `{ranked x}`,
  `{record x}`,
  `{share x of x}`,
]

fn refused_line(text: Str) -> Int? {
  _ = article.read(text) catch e { return e.line }
  none
}

// `text` has @ where a mark may drop its sentence, and % where it may not.
fn check_marks(text: Str) {
  line = text.find('%').map(at => text[..at].count("\n") + 1)
  for mark in dropping_marks {
    expect refused_line(text.replace("@", mark).replace("%", mark)) == line
  }

  for mark in [`{town}`, `{year}`, `{previous year}`] {
    expect refused_line(text.replace("@", `{change x}`).replace("%", mark)) is none
  }
}

const block_tags = """
  p div h1 h2 h3 h4 h5 h6 ul ol li dl dt dd blockquote figure figcaption table caption colgroup col
  thead tbody tfoot tr th td section article aside header footer details summary pre hr
  """

// Each kind of block, with T for a tag and M for a mark, which is never in the tag's sentence.
const blocks_with_tag: List<Text> = [
  "T Aa. It M.",
  "It M. Aa.\nBb.T",
  "Aa.T\nBb.\nIt M. Cc M.",
  "# T Aa. It M",
  "T Aa. It M\n===",
  "- It @\n- T Aa.\n  It M.\n- It @",
  "> T Aa.\n> It M.",
  "| a | @ |\n|---|---|\n| T | M |\n| b | @ |",
  "| T | M |\n|---|---|\n| b | @ |",
]

fn check_tag(tag: Str, counts: Bool) {
  for block in blocks_with_tag {
    check_marks(
      "It @.\n\n{block.replace("M", if counts { "%" } else { "@" }).replace("T", tag)}\n\nIt @."
    )
  }
}

test "a mark is refused in any block that has an HTML block's tag" {
  name = each(block_tags.words().list())
  for tag in ["<{name}>", "</{name}>", "<{name.upper_ascii()} class=\"a > b\" id=c>", "<{name}/>"] {
    check_tag(tag, true)
  }
}

test "a tag counts wherever its lines break, and after markup that hides nothing" {
  check_marks(each("<div\n  class='a'\n>It %.", "Aa\n<div title='%'>", "<p class=\"a>It %."))
  check_tag(each("` <p>", "`a` <p> `b`", "`` <p> `", "\\`<p>`", "<!-- a --><p>", "a <b <p>"), true)
  check_marks("`<!--` <p>It %.</p> `-->`")
  check_marks("<!-- <p>It %.")
  check_marks("<div\n  title='%'\n>\nAa.")
  check_marks("<div\n  class='a'\n>\nIt %.\n\nIt @.\n\n</div>")
  check_marks("> <div>\n>\n> It @.\n>\n> </div>")
}

test "no other tag counts, nor one in code or in a comment" {
  check_tag(
    each(
      "<b>a</b>",
      `<a title="<p>">a</a>`,
      "<br>",
      "<BR/>",
      `<img src="p">`,
      "<path>",
      "<h7>",
      "<p.rao.example>",
      "a <p b",
      "\\<p>",
      "`<p>`",
      "`` ` <p> ``",
      "<!-- <p> -->",
      "a<!--\n\n</div>\n\n-->b",
    ),
    false,
  )
  fence = each("```", "~~~")
  check_marks("{fence}\n<p>It @.</p>\n{fence}\nIt @.")
}

test "a paragraph between HTML blocks is dropped by itself" {
  expect first_story("<div>\n\nIt \{change x}. Aa.\n\n</div>", history("- 80")).text()
    == "<div>\n\nAa.\n\n</div>\n"
}

test "\{also} can drop its sentence too" {
  expect refused_line("Aa.\n\n<p>Bb.\n\{also} Cc.\nIt \{figure x}.</p>") == 4
}
