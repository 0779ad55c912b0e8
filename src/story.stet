// One town's version of the article.
import ./article { Article, Piece, Template }
import ./capitals { leads_to_sentence }
import ./connectives { Connective }
import ./editions { Edition }
import ./figures { Town }
import ./layout { Fate }
import ./marks { Mark }
import ./phrases { Finding, Verdict }
import ./sentences { Sentence }
import ./support { is_supported }
import ./wording

pub type Part = text(Text) | mark(written: Text, finding: Finding)

// Why this part can't be printed, or none if it can.
fn Part.objection(self) -> Text? {
  match self {
    :mark(written, Finding { verdict: :unsupported(reason), .. }) => "{written}: {reason}"
    else => none
  }
}

fn Part.words(self) -> Str {
  match self {
    :text(text) | :mark(_, Finding { verdict: :words(text), .. }) => text
    else => panic("a sentence with an unsupported mark is never printed")
  }
}

pub type Outcome =
  | kept(Text)
  | dropped(reasons: List<Text>)
  | unused  // a fallback that wasn't needed

fn Outcome.fate(self) -> Fate {
  match self {
    :kept(text) => :kept(text)
    :dropped(_) => :dropped
    :unused => :unused
  }
}

pub data Filled { sentence: Sentence, parts: List<Part>, outcome: Outcome }

pub data Story { town: Text, key: Text, sentences: List<Filled> }

spec fn is_unsupported(part: Part) -> Bool {
  part is :mark(_, Finding { verdict: :unsupported(_), .. })
}

fn outcome_of(parts: [Part]) -> Outcome {
  // One unsupported mark drops the whole sentence, nothing else does, and a drop has a reason.
  claim (result is :dropped(_)) == any part in parts { is_unsupported(part) }
  claim if result is :dropped(reasons) { reasons.size > 0 }
  claim if result is :kept(text) { text == parts.map(part => part.words()).join("") }

  reasons = parts.filter_map(part => part.objection())
  if reasons.is_empty() {
    :kept(parts.map(part => part.words()).join(""))
  } else {
    :dropped(reasons)
  }
}

spec fn has_unsupported_mark(template: Template, town: Town, edition: Edition) -> Bool {
  any piece in template.pieces {
    piece is :mark(_, mark, _) and not is_supported(mark, template.marks(), town, edition)
  }
}

// The desk's own words are unchanged, and a mark has the words and the working that were found for
// it.
spec fn is_filled(
  part: Part,
  piece: Piece,
  sentence: [Mark],
  town: Town,
  edition: Edition,
) -> Bool {
  opaque
  match piece {
    :text(text) => part == :text(text)
    :mark(_, mark, _) => {
      found = phrases.check(mark, sentence, town, edition)
      part is :mark(_, finding)
        and finding.working == found.working
        and (finding.verdict == found.verdict
          or (found.verdict is :words(words)
            and finding.verdict == :words(wording.capitalized(words))))
    }
  }
}

// A printed sentence is all of the template's pieces in order, and nothing else.
spec fn is_whole(filled: Filled, template: Template, town: Town, edition: Edition) -> Bool {
  opaque
  :kept(text) = filled.outcome else return true
  filled.parts.size == template.pieces.size
    and (every at, piece in template.pieces {
      is_filled(filled.parts[at], piece, template.marks(), town, edition)
    })
    and (every part in filled.parts { not is_unsupported(part) })
    and text == filled.parts.map(part => part.words()).join("")
}

fn fill_piece(piece: Piece, before: Str, sentence: [Mark], town: Town, edition: Edition) -> Part {
  claim is_filled(result, piece, sentence, town, edition)
  claim is_unsupported(result)
    == (piece is :mark(_, mark, _) and not is_supported(mark, sentence, town, edition))

  match piece {
    :text(text) => :text(text)
    :mark(written, mark, _) => {
      var finding = phrases.check(mark, sentence, town, edition)

      // A place's name stays as the table spells it, as with 's-Hertogenbosch.
      if mark is not :town | :region
          and leads_to_sentence(before)
          and finding.verdict is :words(words) {
        finding.verdict = :words(wording.capitalized(words))
      }

      :mark(written, finding)
    }
  }
}

// What has become of the latest set so far. A sentence with no fallbacks is a set of one.
type Standing =
  | no_set
  | printed
  | unprinted
  | cut_off  // {also} dropped its first sentence

// Why a sentence has to go whatever its own figures, or none if it needn't.
table objection_to(connective: Connective, standing: Standing) -> Str? {
  :leaning  | :unprinted or :cut_off => "the sentence before it was dropped"
  :fallback | :cut_off               => `the sentence that it stands in for was dropped by {also}`
  _         | _                      => none
}

fn Standing.cuts_off(self, sentence: Sentence) -> Bool {
  sentence.connective is some(connective) and objection_to(connective, self) is not none
}

fn Standing.after(self, filled: Filled) -> Standing {
  if filled.outcome is not :dropped(_) { return :printed }
  if @cuts_off(filled.sentence) { :cut_off } else { :unprinted }
}

fn fill(template: Template, standing: Standing, town: Town, edition: Edition) -> Filled {
  claim result.sentence == template.sentence
  claim (result.outcome is :unused)
    == (template.sentence.connective == :fallback and standing is :printed)
  claim if result.outcome is not :unused {
    (result.outcome is :dropped(_))
      == (standing.cuts_off(template.sentence) or has_unsupported_mark(template, town, edition))
  }

  claim is_whole(result, template, town, edition)
  claim if result.outcome is :dropped(reasons) { reasons.size > 0 }

  if template.sentence.connective == :fallback and standing is :printed {
    return Filled { sentence: template.sentence, parts: [], outcome: :unused }
  }

  sentence = template.marks()
  var parts = List<Part>(), before = ""
  for at, piece in template.pieces {
    invariant parts.size == at
    invariant every done in 0..at {
      is_filled(parts[done], template.pieces[done], sentence, town, edition)
    }

    invariant every done in 0..at {
      is_unsupported(parts[done])
        == (template.pieces[done] is :mark(_, mark, _)
          and not is_supported(mark, sentence, town, edition))
    }

    parts.push(fill_piece(piece, before, sentence, town, edition))

    // Any mark counts as a plain word, so that a town such as "Ash Jn." can't seem to end a
    // sentence.
    before.add(if piece is :text(text) { text[..] } else { "word" })
  }

  if template.sentence.connective is some(connective)
      and objection_to(connective, standing) is some(reason) {
    verdict = Verdict.unsupported(reason)
    parts.insert(0, :mark(connective.mark, Finding { verdict, working: [] }))
  }

  Filled { sentence: template.sentence, outcome: outcome_of(parts), parts }
}

// Whether the sentence at `member` is in the last set before `at`. Silent sentences are in no set.
spec fn is_in_last_set(member: Int, at: Int, templates: [Template]) -> Bool {
  0 <= member < at <= templates.size
    and not templates[member].sentence.is_silent()
    and every later in member + 1..at {
      templates[later].sentence.is_silent() or templates[later].sentence.connective == :fallback
    }
}

spec fn follows_printed_set(at: Int, templates: [Template], sentences: [Filled]) -> Bool {
  any member, filled in sentences {
    is_in_last_set(member, at, templates) and filled.outcome is :kept(_)
  }
}

spec fn follows_set(at: Int, templates: [Template]) -> Bool {
  any earlier, template in templates { earlier < at and not template.sentence.is_silent() }
}

// Whether the sentence at `at` has {also}, and none of the set before it was printed.
spec fn leans_on_drop(at: Int, templates: [Template], sentences: [Filled]) -> Bool {
  templates.get(at) is some(template)
    and template.sentence.connective == :leaning
    and follows_set(at, templates)
    and not follows_printed_set(at, templates, sentences)
}

spec fn follows_cut_off_set(at: Int, templates: [Template], sentences: [Filled]) -> Bool {
  any first in 0..at {
    is_in_last_set(first, at, templates) and leans_on_drop(first, templates, sentences)
  }
}

pub fn write(source: Article, town: Town, edition: Edition) -> Story {
  claim result.town == town.name and result.key == town.key
  claim result.sentences.size == source.templates.size

  // A sentence is unused just when it's a fallback, and an earlier one of its set was printed.
  claim every at, template in source.templates {
    (result.sentences[at].outcome is :unused)
      == (template.sentence.connective == :fallback
        and follows_printed_set(at, source.templates, result.sentences))
  }

  // Any other is dropped just when the table can't support one of its marks, or {also} drops it or
  // the first of its set. The rest are printed whole.
  claim every at, template in source.templates {
    filled = result.sentences[at]
    is_cut_off = leans_on_drop(at, source.templates, result.sentences)
      or (template.sentence.connective == :fallback
        and follows_cut_off_set(at, source.templates, result.sentences))
    filled.sentence == template.sentence
      and (filled.outcome is :unused
        or (filled.outcome is :dropped(_))
          == (is_cut_off or has_unsupported_mark(template, town, edition)))
      and is_whole(filled, template, town, edition)
  }

  // Whatever the figures, a reader never gets two sentences of one set.
  claim every at, template in source.templates {
    if template.sentence.connective == :fallback and result.sentences[at].outcome is :kept(_) {
      every member in 0..at {
        if is_in_last_set(member, at, source.templates) {
          result.sentences[member].outcome is :dropped(_)
        }
      }
    }
  }

  // Whatever the figures, no drop takes part of a long quotation, of HTML or of a footnote.
  claim every sentence in result.sentences {
    if sentence.sentence.holds is not none { sentence.outcome is :kept(_) }
  }

  // dropped.csv has a row for each reason, so a drop without one would go unreported.
  claim every sentence in result.sentences {
    if sentence.outcome is :dropped(reasons) { reasons.size > 0 }
  }

  var filled = List<Filled>(), standing = Standing.no_set
  for at, template in source.templates {
    invariant filled.size == at
    invariant (standing is :no_set) == not follows_set(at, source.templates)
    invariant (standing is :printed) == follows_printed_set(at, source.templates, filled)
    invariant (standing is :cut_off) == follows_cut_off_set(at, source.templates, filled)

    next = fill(template, standing, town, edition)
    if not next.sentence.is_silent() { standing = standing.after(next) }
    filled.push(next)
  }

  Story { town: town.name, key: town.key, sentences: filled }
}

pub fn Story.text(self) -> Text {
  claim every filled in @sentences {
    if filled.outcome is :kept(words) { result.contains(words) }
  }

  claim if @sentences.all(filled => filled.outcome is not :kept(_)) { result == "" }

  layout.join(
    @sentences.map(filled => filled.sentence.place),
    @sentences.map(filled => filled.outcome.fate()),
  )
}

pub fn Story.print_count(self) -> Int { @sentences.count(filled => filled.outcome is :kept(_)) }
pub fn Story.drop_count(self) -> Int { @sentences.count(filled => filled.outcome is :dropped(_)) }
