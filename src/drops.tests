// A dropped sentence leaves nothing behind and takes nothing else with it: a story is what the desk
// would have written without that sentence. These articles are built from their structure, so the
// expected story owes nothing to how the program cuts or joins.
import ./helpers { first_story }
import ./reports

type Form = paragraphs | headings | underlined | quote | dashes | stars | pluses | numbered | rows

type Position = Int where 0 <= it <= 3
type Support = List<Bool> where 1 <= it.size <= 3

// A paragraph, heading, item or row: whether each sentence is supported, and which are emphasized.
data Entry {
  support: Support,
  emphasis_from: Position,
  emphasis_to: Position,
  is_bold: Bool,
  has_last_stop: Bool,
}

type Entries = List<Entry> where 1 <= it.size <= 4
data Section { form: Form, entries: Entries }
type Sections = List<Section> where 1 <= it.size <= 4

// The desk's article, or the story that it should come to.
type Version = article | story

fn entry_text(entry: Entry, name: Str, form: Form, version: Version) -> Text? {
  // A row is one sentence.
  if form is :rows and version is :story and entry.support.has(false) { return none }
  var before = List<Text>(), inside = List<Text>(), after = List<Text>()
  for at, is_supported in entry.support {
    if version is :story and not is_supported { continue }
    figure = if version is :story {
      "7"
    } else if is_supported {
      `{figure x}`
    } else {
      `{figure gone}`
    }

    stop = if at + 1 < entry.support.size or entry.has_last_stop { "." } else { "" }
    sentence = "Case {name}{at} had {figure} thefts{stop}"
    if at < entry.emphasis_from {
      before.push(sentence)
    } else if at < entry.emphasis_to {
      inside.push(sentence)
    } else {
      after.push(sentence)
    }
  }

  delimiter = if entry.is_bold { "**" } else { "_" }
  if not inside.is_empty() { before.push("{delimiter}{inside.join(" ")}{delimiter}") }
  text = (before + after).join(" ")
  if text.is_empty() { none } else { text }
}

fn section_text(section: Section, name: Str, version: Version) -> Text {
  var lines = List<Text>()
  for at, entry in section.entries {
    text = entry_text(entry, "{name}{at}", section.form, version) else continue
    lines.push(match section.form {
      :paragraphs => text
      :headings => "## {text}"
      :underlined => "{text}\n======"
      :quote => "> {text}"
      :dashes => "- {text}"
      :stars => "* {text}"
      :pluses => "+ {text}"
      :numbered => "{lines.size + 1}. {text}"
      :rows => "| {text} | yes |"
    })
  }

  match section.form {
    :paragraphs | :headings | :underlined => lines.join("\n\n")
    :quote => lines.join("\n>\n")
    :dashes | :stars | :pluses | :numbered => lines.join("\n")
    :rows => "| Case | Checked |\n|---|---|" + lines.map(line => "\n{line}").join("")
  }
}

fn text_of(sections: [Section], version: Version, newline: Str) -> Text {
  var texts = List<Text>()
  for at, section in sections { texts.push(section_text(section, "{at}", version)) }
  texts.filter(text => not text.is_empty()).join("\n\n").replace("\n", newline)
}

fn check_drops(sections: [Section], newline: Str) {
  article = text_of(sections, :article, newline)
  local = first_story(article, "town,year,x,gone\nAsh,2025,7,")
  expected = text_of(sections, :story, newline)
  expect local.text() == if expected.is_empty() { "" } else { expected + "\n" }

  // Each sentence is in the story or in the report, and not in both.
  report = reports.dropped_sentences([local])
  for rest in article.split_text("Case ") {
    name = rest.cut(' ').0
    if name.size != 3 or name.parse_digits(10) is none { continue }
    expect expected.contains("Case {name} ") != report.contains("Case {name} ")
  }
}

test "a story is the article without its unsupported sentences" (
  sections: Sections,
  is_crlf: Bool,
) {
  check_drops(sections, if is_crlf { "\r\n" } else { "\n" })
}

test "so is every pair of forms, with every choice of drops" {
  (first, second) = (each(Form.all), each(Form.all))
  for choice in 0..64 {
    entries = [0, 2, 4].map(bit => Entry {
      support: [(choice >> bit) & 1 == 0, (choice >> bit) & 2 == 0],
      emphasis_from: 0,
      emphasis_to: if bit == 2 { 2 } else { 0 },
      is_bold: true,
      has_last_stop: bit == 4,
    })

    check_drops(
      [
        Section { form: first, entries: entries[..2] },
        Section { form: second, entries: entries[2..] },
      ],
      "\n",
    )
  }
}
