// What an editor checks the stories against.
import csv
import ./figures { Year }
import ./phrases { Finding }
import ./story { Filled, Story }

fn on_one_line(text: Str) -> Text { text.words().list().join(" ") }

// A sentence that's kept and takes nothing from the figures leaves nothing to check.
fn needs_checking(filled: Filled) -> Bool {
  filled.outcome is not :kept(_)
    or filled.parts.any(part => part is :mark(_, finding) and not finding.working.is_empty())
}

// `lines` has every step of the sentence's arithmetic.
spec fn shows_working(lines: [Text], filled: Filled) -> Bool {
  every part in filled.parts {
    if part is :mark(_, finding) {
      every step in finding.working { lines.has("    {step}\n") }
    }
  }
}

fn lines_for(written: Str, finding: Finding) -> List<Text> {
  claim every step in finding.working { result.has("    {step}\n") }

  verdict: List<Text> = match finding.verdict {
    :words(_) if finding.working.is_empty() => []
    :words(words) => ["  {written} gives \"{words}\"\n"]
    :unsupported(reason) => ["  {written} is unsupported: {reason}\n"]
  }

  verdict + finding.working.map(step => "    {step}\n")
}

fn entry(filled: Filled) -> List<Text> {
  claim shows_working(result, filled)

  var lines: List<Text> = ["\nLine {filled.sentence.line}: {on_one_line(filled.sentence.text)}\n"]
  lines.push(match filled.outcome {
    :kept(words) => "Printed: {on_one_line(words)}\n"
    :dropped(_) => "DROPPED\n"
    :unused => "UNUSED\n"
  })

  for part in filled.parts {
    if part is :mark(written, finding) { lines.append(lines_for(written, finding)) }
  }

  lines
}

fn sheet_lines(local: Story) -> List<Text> {
  claim every filled in local.sentences { shows_working(result, filled) }

  var lines = List<Text>()
  for filled in local.sentences {
    if needs_checking(filled) { lines.append(entry(filled)) }
  }

  lines
}

// Opens every sheet, and is how a later run knows one.
const sheet_heading = "Checking sheet for"

// The town that a sheet's heading names. An editor may have written above it.
pub fn town_of(sheet: Str) -> Str? {
  heading = (try sheet.cut_text(sheet_heading).1).cut('\n').0
  heading.cut_last(',').0.trim()
}

pub fn checking_sheet(local: Story, year: Year) -> Text {
  heading = "{sheet_heading} {local.town}, {year}\n"
    + "Sentences: {local.print_count()} printed, {local.drop_count()} dropped\n"
  heading + sheet_lines(local).join("")
}

// A spreadsheet of every dropped sentence, with a row for each reason.
pub fn dropped_sentences(stories: [Story]) -> Text {
  var writer = csv.Writer.for_people(',')
  writer.write_row(["town", "line", "sentence", "reason"])
  for local in stories {
    for filled in local.sentences {
      :dropped(reasons) = filled.outcome else continue
      for reason in reasons {
        writer.write_row([
          local.town,
          "{filled.sentence.line}",
          on_one_line(filled.sentence.text),
          reason,
        ])
      }
    }
  }

  "\u{feff}{writer.take_text()}"  // Excel needs the mark to read it as UTF-8.
}
