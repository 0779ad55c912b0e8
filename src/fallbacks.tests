// A plain model of sets, written from the words of README.md. The articles are built from their
// structure, so what's expected owes nothing to how the program cuts, chooses or joins.
import ./helpers { first_story }
import ./reports

table Opening | text: Str {
  plain       | ""
  leaning     | `{also} `
  fallback    | `{else} `
}

table Figure | text: Str {
  typed      | "7"
  known      | `{figure x}`
  missing    | `{figure gone}`
}

data Draft { opening: Opening, figure: Figure, opens_block: Bool }
type Drafts = List<Draft> where it.size <= 8

type Form = paragraphs | headings | quote | bullets | numbered | commented
type Fate = printed | dropped | unused

fn sets_of(drafts: [Draft]) -> List<List<Draft>> {
  var sets = List<List<Draft>>()
  for draft in drafts {
    if draft.opening is not :fallback { sets.push([]) }
    sets[sets.size - 1].push(draft)
  }

  sets
}

fn fates_of(drafts: [Draft]) -> List<Fate> {
  var fates = List<Fate>(), was_printed = true
  for set in sets_of(drafts) {
    is_cut_off = set[0].opening is :leaning and not was_printed
    choice = if is_cut_off { none } else { set.find_where(draft => draft.figure is not :missing) }
    was_printed = choice is not none
    for at in 0..set.size {
      fates.push(match choice {
        some(chosen) if at == chosen => :printed
        some(chosen) if at > chosen => :unused
        else => :dropped
      })
    }
  }

  fates
}

// `texts` has each draft's words, or none to leave it out. A comment stays between any two blocks.
fn page_of(drafts: [Draft], texts: [Text?], form: Form) -> Text {
  var blocks = List<List<Text>>()
  for at, draft in drafts {
    if draft.opens_block {
      if form is :commented { blocks.push(["<!-- a -->"]) }
      blocks.push([])
    }

    if texts[at] is some(text) { blocks[blocks.size - 1].push(text) }
  }

  lines = blocks.filter(block => not block.is_empty()).map(block => block.join(" "))
  page = match form {
    :paragraphs | :commented => lines.join("\n\n")
    :headings => lines.map(line => "# {line}").join("\n\n")
    :quote => lines.map(line => "> {line}").join("\n>\n")
    :bullets => lines.map(line => "- {line}").join("\n")
    :numbered => List.filled_by(lines.size, at => "{at + 1}. {lines[at]}").join("\n")
  }

  if page.is_empty() { page } else { page + "\n" }
}

fn check_sets(first: Figure, later: [Draft], form: Form) {
  drafts = [Draft { opening: :plain, figure: first, opens_block: true }] + later
  fates = fates_of(drafts)
  var written = List<Text?>(), printed = List<Text?>()
  for at, draft in drafts {
    written.push("{draft.opening.text}Case {at} had {draft.figure.text} thefts.")
    printed.push(if fates[at] is :printed { "Case {at} had 7 thefts." } else { none })
  }

  local = first_story(page_of(drafts, written, form), "town,year,x,gone\nAsh,2025,7,")
  expect local.text() == page_of(drafts, printed, form)

  (sheet, report) = (reports.checking_sheet(local, 2025), reports.dropped_sentences([local]))
  comments = if form is :commented { drafts.count(draft => draft.opens_block) } else { 0 }
  counts = Fate.all.map(fate => fates.count(other => other == fate))
  expect sheet.lines()[1] == "Sentences: {counts[0] + comments} printed, {counts[1]} dropped"
  for at, fate in fates {
    sentence = written[at] else panic("the article has every draft")
    expect report.contains(sentence) == (fate is :dropped)
    expect sheet.contains(": {sentence}\nDROPPED\n") == (fate is :dropped)
    expect (sheet + "\n").contains(": {sentence}\nUNUSED\n\n") == (fate is :unused)
  }
}

test "stories, sheets and reports match the model" (first: Figure, later: Drafts, form: Form) {
  check_sets(first, later, form)
}

test "so does every article of four sentences" {
  (first, form) = (each(Figure.known, Figure.missing), each(Form.numbered, Form.commented))
  choices = Opening.all.flat_map(opening => [Figure.known, Figure.missing].map(figure => Draft {
    opening,
    figure,
    opens_block: true,
  }))

  for a in choices {
    for b in choices {
      for c in choices { check_sets(first, [a, b, c], form) }
    }
  }
}
