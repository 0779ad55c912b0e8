// One town's version of the article.
import unicode
import ./article { Article, Template }
import ./figures { Town }
import ./layout
import ./phrases { Edition, Finding, Verdict }
import ./sentences { Sentence }
import ./wording

pub type Part = text(Text) | mark(written: Text, finding: Finding)

// Why this part can't be printed, or none if it can.
fn Part.objection(self) -> Text? {
  match self {
    :mark(written, Finding { verdict: :unsupported(reason), .. }) => "{written}: {reason}"
    else => none
  }
}

fn Part.words(self) -> Str {
  match self {
    :text(text) | :mark(_, Finding { verdict: :words(text), .. }) => text
    else => panic("a sentence with an unsupported mark is never printed")
  }
}

pub type Outcome = kept(Text) | dropped(reasons: List<Text>)

pub data Filled { sentence: Sentence, parts: List<Part>, outcome: Outcome }

pub data Story { town: Text, key: Text, sentences: List<Filled> }

spec fn is_unsupported(part: Part) -> Bool {
  part is :mark(_, Finding { verdict: :unsupported(_), .. })
}

fn outcome_of(parts: [Part]) -> Outcome {
  // One unsupported mark drops the whole sentence, nothing else does, and a drop has a reason.
  claim (result is :dropped(_)) == any part in parts { is_unsupported(part) }
  claim if result is :dropped(reasons) { reasons.size > 0 }

  reasons = parts.filter_map(part => part.objection())
  if reasons.is_empty() {
    :kept(parts.map(part => part.words()).join(""))
  } else {
    :dropped(reasons)
  }
}

fn fill(template: Template, follows_drop: Bool, town: Town, edition: Edition) -> Filled {
  var parts = List<Part>(), is_opening = true
  if template.needs_previous and follows_drop {
    verdict = Verdict.unsupported("the sentence before it was dropped")
    parts.push(:mark(article.also_mark, Finding { verdict, working: [] }))
  }

  for piece in template.pieces {
    match piece {
      :text(text) => {
        parts.push(:text(text))
        if text.chars.any(char => unicode.is_letter(char) or char.is_digit()) { is_opening = false }
      }
      :mark(written, mark) => {
        var finding = phrases.check(mark, template.marks(), town, edition)

        // A town's name stays as the table spells it, as with 's-Hertogenbosch.
        if is_opening and mark is not :town and finding.verdict is :words(words) {
          finding.verdict = :words(wording.capitalized(words))
        }

        parts.push(:mark(written, finding))
        is_opening = false
      }
    }
  }

  Filled { sentence: template.sentence, outcome: outcome_of(parts), parts }
}

pub fn write(source: Article, town: Town, edition: Edition) -> Story {
  var filled = List<Filled>()
  for template in source.templates {
    follows_drop = filled.last() is some(previous) and previous.outcome is :dropped(_)
    filled.push(fill(template, follows_drop, town, edition))
  }

  Story { town: town.name, key: town.key, sentences: filled }
}

pub fn Story.text(self) -> Text {
  layout.join(
    @sentences.map(filled => filled.sentence.place),
    @sentences.map(filled => if filled.outcome is :kept(text) { some(text) } else { none }),
  )
}

pub fn Story.drop_count(self) -> Int { @sentences.count(filled => filled.outcome is :dropped(_)) }
