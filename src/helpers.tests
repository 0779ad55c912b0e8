import ./article
import ./figures
import ./phrases { Edition }
import ./story { Story }

// The first town's story for 2025.
pub fn first_story(text: Str, table_text: Str) -> Story {
  source = article.read(text)
  edition = Edition { table: figures.read(table_text, source.measures()), year: 2025 }
  story.write(source, edition.table.towns[0], edition)
}

// A table for Ash alone, whose figures for `x` are these, up to 2025. A dash is a missing year.
pub fn history(values: Str) -> Text {
  var text = "town,year,x\n"
  all = values.words().list()
  for at, value in all { text.add("Ash,{2026 - all.size + at},{value}\n") }
  text
}
