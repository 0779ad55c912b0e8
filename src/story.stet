// One town's version of the article.
import ./article { Article, Piece, Template }
import ./editions { Edition }
import ./figures { Town }
import ./layout
import ./marks { Mark }
import ./phrases { Finding, Verdict }
import ./sentences { Sentence }
import ./support { is_supported }
import ./wording
import ./words { leads_to_sentence }

pub type Part = text(Text) | mark(written: Text, finding: Finding)

// Why this part can't be printed, or none if it can.
fn Part.objection(self) -> Text? {
  match self {
    :mark(written, Finding { verdict: :unsupported(reason), .. }) => "{written}: {reason}"
    else => none
  }
}

fn Part.words(self) -> Str {
  match self {
    :text(text) | :mark(_, Finding { verdict: :words(text), .. }) => text
    else => panic("a sentence with an unsupported mark is never printed")
  }
}

pub type Outcome = kept(Text) | dropped(reasons: List<Text>)

pub data Filled { sentence: Sentence, parts: List<Part>, outcome: Outcome }

pub data Story { town: Text, key: Text, sentences: List<Filled> }

spec fn is_unsupported(part: Part) -> Bool {
  part is :mark(_, Finding { verdict: :unsupported(_), .. })
}

fn outcome_of(parts: [Part]) -> Outcome {
  // One unsupported mark drops the whole sentence, nothing else does, and a drop has a reason.
  claim (result is :dropped(_)) == any part in parts { is_unsupported(part) }
  claim if result is :dropped(reasons) { reasons.size > 0 }
  claim if result is :kept(text) { text == parts.map(part => part.words()).join("") }

  reasons = parts.filter_map(part => part.objection())
  if reasons.is_empty() {
    :kept(parts.map(part => part.words()).join(""))
  } else {
    :dropped(reasons)
  }
}

spec fn has_unsupported_mark(template: Template, town: Town, edition: Edition) -> Bool {
  any piece in template.pieces {
    piece is :mark(_, mark, _) and not is_supported(mark, template.marks(), town, edition)
  }
}

// The desk's own words are unchanged, and a mark has the words and the working that were found for
// it.
spec fn is_filled(
  part: Part,
  piece: Piece,
  sentence: [Mark],
  town: Town,
  edition: Edition,
) -> Bool {
  opaque
  match piece {
    :text(text) => part == :text(text)
    :mark(_, mark, _) => {
      found = phrases.check(mark, sentence, town, edition)
      part is :mark(_, finding)
        and finding.working == found.working
        and (finding.verdict == found.verdict
          or (found.verdict is :words(words)
            and finding.verdict == :words(wording.capitalized(words))))
    }
  }
}

// A printed sentence is all of the template's pieces in order, and nothing else.
spec fn is_whole(filled: Filled, template: Template, town: Town, edition: Edition) -> Bool {
  opaque
  :kept(text) = filled.outcome else return true
  filled.parts.size == template.pieces.size
    and (every at, piece in template.pieces {
      is_filled(filled.parts[at], piece, template.marks(), town, edition)
    })
    and (every part in filled.parts { not is_unsupported(part) })
    and text == filled.parts.map(part => part.words()).join("")
}

fn fill_piece(piece: Piece, before: Str, sentence: [Mark], town: Town, edition: Edition) -> Part {
  claim is_filled(result, piece, sentence, town, edition)
  claim is_unsupported(result)
    == (piece is :mark(_, mark, _) and not is_supported(mark, sentence, town, edition))

  match piece {
    :text(text) => :text(text)
    :mark(written, mark, _) => {
      var finding = phrases.check(mark, sentence, town, edition)

      // A place's name stays as the table spells it, as with 's-Hertogenbosch.
      if mark is not :town | :region
          and leads_to_sentence(before)
          and finding.verdict is :words(words) {
        finding.verdict = :words(wording.capitalized(words))
      }

      :mark(written, finding)
    }
  }
}

fn fill(template: Template, follows_drop: Bool, town: Town, edition: Edition) -> Filled {
  claim result.sentence == template.sentence
  claim (result.outcome is :dropped(_))
    == ((template.needs_previous and follows_drop) or has_unsupported_mark(template, town, edition))
  claim is_whole(result, template, town, edition)
  claim if result.outcome is :dropped(reasons) { reasons.size > 0 }

  sentence = template.marks()
  var parts = List<Part>(), before = ""
  for at, piece in template.pieces {
    invariant parts.size == at
    invariant every done in 0..at {
      is_filled(parts[done], template.pieces[done], sentence, town, edition)
    }

    invariant every done in 0..at {
      is_unsupported(parts[done])
        == (template.pieces[done] is :mark(_, mark, _)
          and not is_supported(mark, sentence, town, edition))
    }

    parts.push(fill_piece(piece, before, sentence, town, edition))

    // Any mark counts as a plain word, so that a town such as "Ash Jn." can't seem to end a
    // sentence.
    before.add(if piece is :text(text) { text[..] } else { "word" })
  }

  if template.needs_previous and follows_drop {
    verdict = Verdict.unsupported("the sentence before it was dropped")
    parts.insert(0, :mark(article.also_mark, Finding { verdict, working: [] }))
  }

  Filled { sentence: template.sentence, outcome: outcome_of(parts), parts }
}

// Whether the last of these sentences that says anything was dropped.
spec fn ends_in_drop(sentences: [Filled]) -> Bool {
  any at, filled in sentences {
    not filled.sentence.is_silent()
      and filled.outcome is :dropped(_)
      and every later in at + 1..sentences.size { sentences[later].sentence.is_silent() }
  }
}

pub fn write(source: Article, town: Town, edition: Edition) -> Story {
  claim result.town == town.name and result.key == town.key
  claim result.sentences.size == source.templates.size

  // A sentence is dropped just when the table can't support one of its marks, or it leans on a
  // sentence that was dropped. Any other is printed whole.
  claim every at, template in source.templates {
    filled = result.sentences[at]
    leans_on_drop = template.needs_previous and ends_in_drop(result.sentences[..at])
    filled.sentence == template.sentence
      and (filled.outcome is :dropped(_))
        == (leans_on_drop or has_unsupported_mark(template, town, edition))
      and is_whole(filled, template, town, edition)
  }

  // Whatever the figures, no drop takes part of a long quotation, of HTML or of a footnote.
  claim every sentence in result.sentences {
    if sentence.sentence.holds is not none { sentence.outcome is :kept(_) }
  }

  // dropped.csv has a row for each reason, so a drop without one would go unreported.
  claim every sentence in result.sentences {
    if sentence.outcome is :dropped(reasons) { reasons.size > 0 }
  }

  var filled = List<Filled>(), follows_drop = false
  for template in source.templates {
    invariant follows_drop == ends_in_drop(filled)

    next = fill(template, follows_drop, town, edition)
    if not next.sentence.is_silent() { follows_drop = next.outcome is :dropped(_) }
    filled.push(next)
  }

  Story { town: town.name, key: town.key, sentences: filled }
}

pub fn Story.text(self) -> Text {
  claim every filled in @sentences {
    if filled.outcome is :kept(words) { result.contains(words) }
  }

  claim if @sentences.all(filled => filled.outcome is :dropped(_)) { result == "" }

  layout.join(
    @sentences.map(filled => filled.sentence.place),
    @sentences.map(filled => if filled.outcome is :kept(text) { some(text) } else { none }),
  )
}

pub fn Story.drop_count(self) -> Int { @sentences.count(filled => filled.outcome is :dropped(_)) }
