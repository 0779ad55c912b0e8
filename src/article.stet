// The desk's article: sentences with marks in them, before any town's figures are filled in.
import ./connectives { Connective }
import ./marks { Mark }
import ./mistake { Mistake }
import ./sentences { Braces, Sentence }
import ./style { Style }
import ./words

pub type Piece = text(Text) | mark(written: Text, mark: Mark, line: Int)

pub data Template { sentence: Sentence, pieces: List<Piece> }

pub type Article { pub readonly templates: List<Template> }
  // A sentence that has to stay leans on no other, and asks nothing of the figures.
  claim every template in @templates {
    if template.sentence.holds is not none {
      template.sentence.connective is none and only_names(template.pieces)
    }
  }

pub spec fn only_names(pieces: [Piece]) -> Bool {
  every piece in pieces { piece is :text(_) | :mark(_, :town | :region | :year(_), _) }
}

fn refuse_if_stray(braces: Braces, written: Str) {
  stray = braces.stray else return
  fail Mistake { line: braces.line, message: "{written} {stray.problem}" }
}

// Fails if a mark that can drop its sentence stands where it can't work, or in a sentence that has
// to stay.
fn refuse_if_misplaced(sentence: Sentence, braces: Braces, written: Str) {
  refuse_if_stray(braces, written)
  held = sentence.holds else return
  fail Mistake {
    line: braces.line,
    message: "{written} can drop its sentence, which would break {held.place}: {held.remedy}",
  }
}

// Fails for braces that hold no mark. That includes a connective that doesn't open its sentence.
fn refuse_unread(sentence: Sentence, braces: Braces, written: Str) -> never {
  if connectives.opening(written) is some(connective) {
    refuse_if_stray(braces, written)
    if sentence.connective is some(first) and first != connective {
      both = "{Connective.fallback.mark} and {Connective.leaning.mark}"
      fail Mistake { line: braces.line, message: "{both} can't be in one sentence" }
    }
  }

  advice = marks.advice(sentence.request(braces))
  fail Mistake { line: braces.line, message: "can't read {written}: {advice}" }
}

fn read_mark(sentence: Sentence, braces: Braces) -> Piece {
  claim if succeeds and sentence.holds is not none { only_names([result]) }

  request = sentence.request(braces)
  written = "\{{request.words().list().join(" ")}}"
  mark = marks.read(request) else refuse_unread(sentence, braces, written)
  if mark.can_drop() { refuse_if_misplaced(sentence, braces, written) }
  :mark(written, mark, braces.line)
}

// Where a sentence's words begin after its connective. That may be on the next line of a block
// quote, whose > the layout has already.
fn start_after(connective: Connective, text: Str) -> Int {
  var rest = text.trim_prefix(connective.mark).trim_start()
  while words.begins_quote(rest) { rest = rest[1..].trim_start() }
  text.size - rest.size
}

// Cuts a sentence at its marks. Its connective isn't printed, so that's no piece.
fn pieces_of(sentence: Sentence) -> List<Piece> {
  claim if succeeds and sentence.holds is not none { only_names(result) }

  text = sentence.text
  var pieces = List<Piece>()
  var from = sentence.connective.map(connective => start_after(connective, text)) else 0
  for braces in sentence.braces {
    if braces.start < from { continue }
    if from < braces.start { pieces.push(:text(text[from..braces.start])) }
    pieces.push(read_mark(sentence, braces))
    from = braces.end
  }

  if from < text.size { pieces.push(:text(text[from..])) }
  pieces
}

fn template_of(sentence: Sentence) -> Template {
  claim if succeeds and result.sentence.holds is not none {
    result.sentence.connective is none and only_names(result.pieces)
  }

  if sentence.connective is some(connective) {
    refuse_if_misplaced(sentence, sentence.braces[0], connective.mark)
  }

  Template { sentence, pieces: pieces_of(sentence) }
}

// Fails if a sentence with none before it opens with this connective.
fn refuse_if_first(first: Sentence, connective: Connective) {
  if first.connective != connective { return }
  fail Mistake { line: first.line, message: "{connective.mark} has no sentence before it" }
}

pub fn read(text: Str) -> Article {
  all = sentences.split(text)
  if all.is_empty() { fail Mistake { line: 1, message: "the article is empty" } }
  refuse_if_first(all[0], :leaning)
  if all.first_where(sentence => not sentence.is_silent()) is some(first) {
    refuse_if_first(first, :fallback)
  }

  Article { templates: all.map(sentence => template_of(sentence)) }
}

pub fn Template.marks(self) -> List<Mark> {
  claim every mark: Mark {
    result.has(mark) == any piece in @pieces { piece is :mark(_, other, _) and other == mark }
  }

  @pieces.filter_map(piece => if piece is :mark(_, mark, _) { some(mark) } else { none })
}

pub fn Article.marks(self) -> List<Mark> { @templates.flat_map(template => template.marks()) }

// Every measure that the article names, once each.
pub fn Article.measures(self) -> List<Text> {
  Set.of(@marks().flat_map(mark => mark.measures())).keys()
}

pub fn Article.needs_regions(self) -> Bool { @marks().any(mark => mark.needs_region()) }

// Fails at the first mark that's given the wrong kind of measure, which only the style can tell.
pub fn Article.check_measures(self, desk: Style) {
  for template in @templates {
    for piece in template.pieces {
      if piece is :mark(written, mark, line) and mark.misuse(desk) is some(problem) {
        fail Mistake { line, message: "can't use {written}: {problem}" }
      }
    }
  }
}
