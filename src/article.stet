// The desk's article: sentences with marks in them, before any town's figures are filled in.
import ./connectives { Connective }
import ./marks { Mark }
import ./mistake { Mistake }
import ./sentences { Sentence }
import ./style { Style }
import ./words

pub type Piece = text(Text) | mark(written: Text, mark: Mark, line: Int)

pub data Template { sentence: Sentence, pieces: List<Piece> }

pub type Article { pub readonly templates: List<Template> }
  // A sentence that has to stay leans on no other, and asks nothing of the figures.
  claim every template in @templates {
    if template.sentence.holds is not none {
      template.sentence.connective is none and only_names(template.pieces)
    }
  }

pub spec fn only_names(pieces: [Piece]) -> Bool {
  every piece in pieces { piece is :text(_) | :mark(_, :town | :region | :year(_), _) }
}

// Fails if a mark that can drop its sentence is in one that has to stay.
fn refuse_if_fragile(sentence: Sentence, written: Str, line: Int) {
  held = sentence.holds else return
  fail Mistake {
    line,
    message: "{written} can drop its sentence, which would break {held.place}: {held.remedy}",
  }
}

// Fails if the mark at this offset in the sentence stands where it can't work.
fn refuse_if_stray(sentence: Sentence, offset: Int, written: Str, line: Int) {
  stray = sentence.strays.get(offset) else return
  fail Mistake { line, message: "{written} {stray.problem}" }
}

fn pieces_of(sentence: Sentence) -> List<Piece> {
  claim if succeeds and sentence.holds is not none {
    sentence.connective is none and only_names(result)
  }

  var pieces = List<Piece>(), rest: Str = sentence.text
  if sentence.connective is some(connective) {
    refuse_if_stray(sentence, 0, connective.mark, sentence.line)
    refuse_if_fragile(sentence, connective.mark, sentence.line)
    rest = rest.trim_prefix(connective.mark).trim_start()

    // The words may begin on the next line of a block quote, whose > the layout has already.
    while words.begins_quote(rest) { rest = rest[1..].trim_start() }
  }

  loop {
    (before, opened) = rest.cut('{')
    if not before.is_empty() { pieces.push(:text(before)) }
    inside = opened else return pieces
    (request, some(after)) = inside.cut('}') else panic("a sentence's braces are in pairs")
    written = "\{{request.words().list().join(" ")}}"
    offset = sentence.text.size - inside.size - 1
    line = sentence.line + sentence.text[..offset].count("\n")
    if connectives.opening(written) is some(connective) {
      refuse_if_stray(sentence, offset, written, line)
      if sentence.connective is some(first) and first != connective {
        fail Mistake {
          line,
          message: "{Connective.fallback.mark} and {Connective.leaning.mark} can't be in one sentence",
        }
      }
    }

    mark = marks.read(request)
      else fail Mistake { line, message: "can't read {written}: {marks.advice(request)}" }
    if mark.can_drop() {
      refuse_if_stray(sentence, offset, written, line)
      refuse_if_fragile(sentence, written, line)
    }

    pieces.push(:mark(written, mark, line))
    rest = after
  }
}

// Fails if a sentence with none before it opens with this connective.
fn refuse_if_first(first: Sentence, connective: Connective) {
  if first.connective != connective { return }
  fail Mistake { line: first.line, message: "{connective.mark} has no sentence before it" }
}

pub fn read(text: Str) -> Article {
  all = sentences.split(text)
  if all.is_empty() { fail Mistake { line: 1, message: "the article is empty" } }
  refuse_if_first(all[0], :leaning)
  if all.first_where(sentence => not sentence.is_silent()) is some(first) {
    refuse_if_first(first, :fallback)
  }

  Article { templates: all.map(sentence => Template { sentence, pieces: pieces_of(sentence) }) }
}

pub fn Template.marks(self) -> List<Mark> {
  claim every mark: Mark {
    result.has(mark) == any piece in @pieces { piece is :mark(_, other, _) and other == mark }
  }

  @pieces.filter_map(piece => if piece is :mark(_, mark, _) { some(mark) } else { none })
}

pub fn Article.marks(self) -> List<Mark> { @templates.flat_map(template => template.marks()) }

// Every measure that the article names, once each.
pub fn Article.measures(self) -> List<Text> {
  Set.of(@marks().flat_map(mark => mark.measures())).keys()
}

pub fn Article.needs_regions(self) -> Bool { @marks().any(mark => mark.needs_region()) }

// Fails at the first mark that's given the wrong kind of measure, which only the style can tell.
pub fn Article.check_measures(self, desk: Style) {
  for template in @templates {
    for piece in template.pieces {
      if piece is :mark(written, mark, line) and mark.misuse(desk) is some(problem) {
        fail Mistake { line, message: "can't use {written}: {problem}" }
      }
    }
  }
}
