// The desk's article: sentences with marks in them, before any town's figures are filled in.
import ./marks { Mark }
import ./mistake { Mistake }
import ./sentences { Sentence }
import ./style { Style }
import ./words

pub type Piece = text(Text) | mark(written: Text, mark: Mark, line: Int)

// Opens a sentence that makes no sense without the one before it, such as "That was a record."
pub const also_mark = `{also}`

// Opens a second choice for the sentence before it. A sentence and its fallbacks are a set.
pub const else_mark = `{else}`

// How a sentence hangs on the one before it, and the mark that opens it to say so.
pub table Link | mark: Str {
  alone        | ""
  leaning      | also_mark
  fallback     | else_mark
}

fn link_of(sentence: Sentence) -> Link {
  if sentence.text.starts_with(also_mark) { return :leaning }
  if sentence.text.starts_with(else_mark) { :fallback } else { :alone }
}

pub data Template { sentence: Sentence, link: Link, pieces: List<Piece> }

pub type Article { pub readonly templates: List<Template> }
  // A sentence that has to stay leans on no other, and asks nothing of the figures.
  claim every template in @templates {
    if template.sentence.holds is not none {
      template.link is :alone and only_names(template.pieces)
    }
  }

pub spec fn only_names(pieces: [Piece]) -> Bool {
  every piece in pieces { piece is :text(_) | :mark(_, :town | :region | :year(_), _) }
}

// Fails if a mark that can drop its sentence is in one that has to stay.
fn refuse_if_fragile(sentence: Sentence, written: Str, line: Int) {
  held = sentence.holds else return
  fail Mistake {
    line,
    message: "{written} can drop its sentence, which would break {held.place}: {held.remedy}",
  }
}

// Fails if the mark at this offset in the sentence stands where it can't work.
fn refuse_if_stray(sentence: Sentence, offset: Int, written: Str, line: Int) {
  stray = sentence.strays.get(offset) else return
  fail Mistake { line, message: "{written} {stray.problem}" }
}

fn pieces_of(sentence: Sentence) -> List<Piece> {
  claim if succeeds and sentence.holds is not none {
    link_of(sentence) is :alone and only_names(result)
  }

  link = link_of(sentence)
  var pieces = List<Piece>(), rest: Str = sentence.text.trim_prefix(link.mark).trim_start()
  if link is not :alone {
    refuse_if_stray(sentence, 0, link.mark, sentence.line)
    refuse_if_fragile(sentence, link.mark, sentence.line)

    // The words may begin on the next line of a block quote, whose > the layout has already.
    while words.begins_quote(rest) { rest = rest[1..].trim_start() }
  }

  loop {
    (before, opened) = rest.cut('{')
    if not before.is_empty() { pieces.push(:text(before)) }
    inside = opened else return pieces
    (request, some(after)) = inside.cut('}') else panic("a sentence's braces are in pairs")
    written = "\{{request.words().list().join(" ")}}"
    offset = sentence.text.size - inside.size - 1
    line = sentence.line + sentence.text[..offset].count("\n")
    if words.is_link(written) { refuse_if_stray(sentence, offset, written, line) }
    if (link is :leaning and written == else_mark) or (link is :fallback and written == also_mark) {
      fail Mistake { line, message: "{else_mark} and {also_mark} can't be in one sentence" }
    }

    mark = marks.read(request)
      else fail Mistake { line, message: "can't read {written}: {marks.advice(request)}" }
    if mark.can_drop() {
      refuse_if_stray(sentence, offset, written, line)
      refuse_if_fragile(sentence, written, line)
    }

    pieces.push(:mark(written, mark, line))
    rest = after
  }
}

pub fn read(text: Str) -> Article {
  all = sentences.split(text)
  if all.is_empty() { fail Mistake { line: 1, message: "the article is empty" } }
  if all[0].text.starts_with(also_mark) {
    fail Mistake { line: all[0].line, message: "{also_mark} has no sentence before it" }
  }

  if all.first_where(sentence => not sentence.is_silent()) is some(first)
      and link_of(first) is :fallback {
    fail Mistake { line: first.line, message: "{else_mark} has no sentence before it" }
  }

  Article {
    templates: all.map(sentence => Template {
      sentence,
      link: link_of(sentence),
      pieces: pieces_of(sentence),
    }),
  }
}

pub fn Template.marks(self) -> List<Mark> {
  claim every mark: Mark {
    result.has(mark) == any piece in @pieces { piece is :mark(_, other, _) and other == mark }
  }

  @pieces.filter_map(piece => if piece is :mark(_, mark, _) { some(mark) } else { none })
}

pub fn Article.marks(self) -> List<Mark> { @templates.flat_map(template => template.marks()) }

// Every measure that the article names, once each.
pub fn Article.measures(self) -> List<Text> {
  Set.of(@marks().flat_map(mark => mark.measures())).keys()
}

pub fn Article.needs_regions(self) -> Bool { @marks().any(mark => mark.needs_region()) }

// Fails at the first mark that's given the wrong kind of measure, which only the style can tell.
pub fn Article.check_measures(self, desk: Style) {
  for template in @templates {
    for piece in template.pieces {
      if piece is :mark(written, mark, line) and mark.misuse(desk) is some(problem) {
        fail Mistake { line, message: "can't use {written}: {problem}" }
      }
    }
  }
}
