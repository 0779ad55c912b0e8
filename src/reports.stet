// What an editor checks the stories against.
import csv
import ./figures { Year }
import ./story { Filled, Story }

fn on_one_line(text: Str) -> Text { text.words().list().join(" ") }

// A sentence that's kept and takes nothing from the figures leaves nothing to check.
fn needs_checking(filled: Filled) -> Bool {
  filled.outcome is :dropped(_)
    or filled.parts.any(part => part is :mark(_, finding) and not finding.working.is_empty())
}

fn entry(filled: Filled) -> Text {
  var text = "Line {filled.sentence.line}: {on_one_line(filled.sentence.text)}\n"
  text.add(match filled.outcome {
    :kept(words) => "Printed: {on_one_line(words)}\n"
    :dropped(_) => "DROPPED\n"
  })

  for part in filled.parts {
    :mark(written, finding) = part else continue
    match finding.verdict {
      :words(_) if finding.working.is_empty() => {}
      :words(words) => text.add("  {written} gives \"{words}\"\n")
      :unsupported(reason) => text.add("  {written} is unsupported: {reason}\n")
    }

    for step in finding.working { text.add("    {step}\n") }
  }

  text
}

// Opens every sheet, and is how a later run knows one.
pub const sheet_heading = "Checking sheet for"

pub fn checking_sheet(local: Story, year: Year) -> Text {
  dropped = local.drop_count()
  heading = "{sheet_heading} {local.town}, {year}\n"
    + "Sentences: {local.sentences.size - dropped} printed, {dropped} dropped\n"
  heading + local.sentences.filter(needs_checking).map(filled => "\n" + entry(filled)).join("")
}

// A spreadsheet of every dropped sentence, with a row for each reason.
pub fn dropped_sentences(stories: [Story]) -> Text {
  var writer = csv.Writer.for_people(',')
  writer.write_row(["town", "line", "sentence", "reason"])
  for local in stories {
    for filled in local.sentences {
      :dropped(reasons) = filled.outcome else continue
      for reason in reasons {
        writer.write_row([
          local.town,
          "{filled.sentence.line}",
          on_one_line(filled.sentence.text),
          reason,
        ])
      }
    }
  }

  "\u{feff}{writer.take_text()}"  // Excel needs the mark to read it as UTF-8.
}
