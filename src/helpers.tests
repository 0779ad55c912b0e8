import ./article
import ./editions { Edition }
import ./figures
import ./mistake { Mistake }
import ./sentences
import ./story { Story }
import ./style

// The first town's story for 2025.
pub fn first_story(text: Str, table_text: Str, style_text: Str = "") -> Story {
  source = article.read(text)
  desk = style.read(style_text, source.measures())
  table = figures.read(table_text, desk.columns_for(source.measures()), source.needs_regions())
  edition = Edition(table, desk, 2025, source.marks())
  story.write(source, edition.table.towns[0], edition)
}

// A table for Ash alone, whose figures for `x` are these, up to 2025. A dash is a missing year.
pub fn history(values: Str) -> Text {
  var text = "town,year,x\n"
  all = values.words().list()
  for at, value in all { text.add("Ash,{2026 - all.size + at},{value}\n") }
  text
}

// What a single mark comes to for the first town: its words, or why it's dropped.
pub fn phrase(mark: Str, table_text: Str, style_text: Str = "") -> Text {
  match first_story("So \{{mark}}", table_text, style_text).sentences[0].outcome {
    :kept(text) => text.trim_prefix("So ")
    :dropped(reasons) => "dropped: {reasons[0].trim_prefix("\{{mark}}: ")}"
    :unused => panic("the sentence is no fallback")
  }
}

// The arithmetic that the first town's sheet shows for a single mark.
pub fn working(mark: Str, table_text: Str, style_text: Str = "") -> List<Text> {
  :mark(_, finding) = first_story("\{{mark}}", table_text, style_text).sentences[0].parts[0]
    else panic("the sentence is a mark")
  finding.working
}

// The line and the message that a reader refuses its input with, or "none" if it accepts it.
pub fn complaint<T>(read: fn() -> T fails Mistake) -> Text {
  _ = read() catch e { return "{e.line}: {e.message}" }
  "none"
}

pub fn article_complaint(text: Str) -> Text { complaint(() => article.read(text)) }

// The line that a character first appears on.
pub fn line_of(text: Str, char: u8) -> Int? {
  text.find(char).map(at => text[..at].count("\n") + 1)
}

// One of each kind of mark that asks something of the figures, and so can drop its sentence.
pub const dropping_marks: List<Text> = [
  `{figure x}`,
  `{change x}`,
  `{rank x}`,
  `{ranked x}`,
  `{record x}`,
  `{share x of x}`,
  `{compare x across region}`,
  `{compare x across all}`,
]

// The marks that never drop a sentence.
pub const naming_marks: List<Text> = [`{town}`, `{region}`, `{year}`, `{previous year}`]

// Each way to write a quotation, with the apostrophe that's likely to be in it.
pub table Quotes | open: Str   | close: Str  | apostrophe: Str {
  straight       | `"`         | `"`         | "'"
  curly          | "“"         | "”"         | "’"
  single         | "'"         | "'"         | "'"
  curly_single   | "‘"         | "’"         | "’"
  angled         | "«"         | "»"         | "’"
  spaced         | "« "        | " »"        | "'"
  no_break       | "«\u{a0}"   | "\u{a0}»"   | "’"
  narrow         | "«\u{202f}" | "\u{202f}»" | "’"
  wrapped        | "«\n"       | "\n»"       | "'"
}

// Makes one paragraph of sentences that are written a line each.
pub fn one_line(sentences: Str) -> Text { sentences.replace("\n", " ") + "\n" }

// An article's sentences, with a bar at each cut.
pub fn cut(text: Str) -> Text {
  sentences.split(text).map(sentence => sentence.text).join("|")
}
