import ./article
import ./editions { Edition }
import ./figures
import ./story { Story }
import ./style

// The first town's story for 2025.
pub fn first_story(text: Str, table_text: Str, style_text: Str = "") -> Story {
  source = article.read(text)
  desk = style.read(style_text, source.measures())
  table = figures.read(table_text, desk.columns_for(source.measures()), source.needs_regions())
  edition = Edition(table, desk, 2025, source.marks())
  story.write(source, edition.table.towns[0], edition)
}

// A table for Ash alone, whose figures for `x` are these, up to 2025. A dash is a missing year.
pub fn history(values: Str) -> Text {
  var text = "town,year,x\n"
  all = values.words().list()
  for at, value in all { text.add("Ash,{2026 - all.size + at},{value}\n") }
  text
}

// What a single mark comes to for the first town: its words, or why it's dropped.
pub fn phrase(mark: Str, table_text: Str, style_text: Str = "") -> Text {
  match first_story("So \{{mark}}", table_text, style_text).sentences[0].outcome {
    :kept(text) => text.trim_prefix("So ")
    :dropped(reasons) => "dropped: {reasons[0].trim_prefix("\{{mark}}: ")}"
    :unused => panic("the sentence is no fallback")
  }
}

// The arithmetic that the first town's sheet shows for a single mark.
pub fn working(mark: Str, table_text: Str, style_text: Str = "") -> List<Text> {
  :mark(_, finding) = first_story("\{{mark}}", table_text, style_text).sentences[0].parts[0]
    else panic("the sentence is a mark")
  finding.working
}
