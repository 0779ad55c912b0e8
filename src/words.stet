// Cuts an article into words, and tells which of them can end a sentence.
import scan
import unicode
import ./article { also_mark }
import ./mistake { Mistake }

// A run of text without whitespace, apart from any inside a mark.
pub data Word { space: Str, text: Str, line: Int }

const whitespace = ascii_set(" \t\r\n")
const emphasis_chars = ascii_set("*_~")
const word_stops = ascii_set(" \t\r\n\{}")
const mark_stops = ascii_set("\{}")

// The > that quotes a line is part of its margin, unless it's a sign, as in >50%.
fn eat_space(edit scanner: scan.Scanner) -> Str {
  start = scanner.offset()
  is_margin = scanner.eat_while(whitespace).has('\n') or start == 0
  while is_margin
      and not (scanner.rest.get(1) is some(next) and next.is_digit())
      and scanner.eat(">") {
    scanner.skip_while(whitespace)
  }

  scanner.text[start..scanner.offset()]
}

pub fn split(article: Str) -> List<Word> {
  var scanner = scan.new(article), found = List<Word>(), line = 1
  loop {
    space = eat_space(edit scanner)
    if scanner.is_at_end() { return found }
    line += space.count("\n")
    start = scanner.offset()
    loop {
      _ = scanner.eat_until_one_of(word_stops)
      if scanner.eat("}") { fail Mistake { line, message: "a } has no \{ before it" } }
      if not scanner.eat("\{") { break }
      _ = scanner.eat_until_one_of(mark_stops)
      if not scanner.eat("}") { fail Mistake { line, message: "a \{ isn't closed" } }
    }

    text = scanner.text_since(start)
    found.push(Word { space, text, line })
    line += text.count("\n")
  }
}

// These come before a name or a number, so they never end a sentence.
const titles = """
  Mr Mrs Ms Mx Dr Prof Rev Fr St Mt Ft Cllr Coun Gov Sen Rep Hon Rt Gen Col Maj Capt Lt Sgt Det Insp
  Supt Ch Con Asst No Nos vs approx e.g i.e
  """

// These may end a sentence, or may not.
const abbreviations = """
  Jan Feb Mar Apr Jun Jul Aug Sep Sept Oct Nov Dec Jr Sr Inc Ltd Co Corp Dept Ave Rd Blvd etc
  """

// These only have a capital when they open a sentence.
const first_words = """
  A An The This That These Those There It Its He His She Her We Our They Their You And But Yet Then
  In On At By For Of If When While However Meanwhile
  """

fn is_opener(char: Char) -> Bool { char is '"' | '\'' | '“' | '‘' | '(' | '[' | '*' | '_' | '~' }
fn is_closer(char: Char) -> Bool { char is '"' | '\'' | '”' | '’' | ')' | ']' | '*' | '_' | '~' }

// Whether it's like J or U.S, without its last full stop.
fn is_initials(stem: Str) -> Bool {
  stem.split('.').all(part => part.char_count() == 1 and part.chars.all(unicode.is_letter))
}

// A word without the link's address, the footnote or the closing tags that follow it, as in
// end.](a.html), end.[^1] or end.</b>
fn without_markup(text: Str) -> Str {
  bare = text.trim_chars(emphasis_chars)
  if bare.ends_with(")") and text.find_bytes("](") is some(at) { return text[..at + 1] }
  if bare.ends_with(">") { return text.cut_text("</").0 }
  if bare.ends_with("]") { text.cut_text("[^").0 } else { text }
}

// Whether a stop that may not end a sentence does so before this word. A new line isn't enough,
// since a line can be wrapped anywhere. Two spaces before it show that the writer meant it.
fn is_plainly_first(word: Word) -> Bool {
  word.starts_line()
    and (word.space.starts_with("  ")
      or word.text.starts_with(also_mark)
      or first_words.words().has(word.text.trim_suffix(",")))
}

pub fn is_sentence_end(word: Word, next: Word) -> Bool {
  if next.text.chars.first() is some(first) and unicode.is_lower(first) { return false }
  (bare, closers) = unicode.split_suffix_where(without_markup(word.text), is_closer)

  // A quoted question is often followed by who asked it.
  if bare.ends_with("?") or bare.ends_with("!") {
    return closers.is_empty() or is_plainly_first(next)
  }

  stem = unicode.split_prefix_where(bare, is_opener).1.strip_suffix(".") else return false
  if titles.words().has(stem) { return false }
  is_plainly_first(next) or not (abbreviations.words().has(stem) or is_initials(stem))
}

pub fn Word.starts_line(self) -> Bool { @space.has('\n') }

pub fn Word.is_lead_in(self) -> Bool {
  unicode.split_suffix_where(@text, is_closer).0.ends_with(":")
}
