// Cuts an article into sentences, and joins what's left of them again. Where it's unclear whether a
// sentence has ended, it carries on, since dropping two is safer than printing half of one.
import scan
import unicode
import ./mistake { Mistake }

pub data Sentence {
  space: Text,   // the whitespace before it
  marker: Text,  // such as "# " or "- ", if it opens a heading or an item of a list
  text: Text,
  line: Int,
}

// A run of text without whitespace, apart from any inside a mark.
type Word { space: Str, text: Str, line: Int }

const whitespace = ascii_set(" \t\r\n")
const word_stops = ascii_set(" \t\r\n\{}")
const mark_stops = ascii_set("\{}")

fn words(article: Str) -> List<Word> {
  var scanner = scan.new(article), found = List<Word>(), line = 1
  loop {
    space = scanner.eat_while(whitespace)
    if scanner.is_at_end() { return found }
    line += space.count("\n")
    start = scanner.offset()
    loop {
      _ = scanner.eat_until_one_of(word_stops)
      if scanner.eat("}") { fail Mistake { line, message: "a } has no \{ before it" } }
      if not scanner.eat("\{") { break }
      _ = scanner.eat_until_one_of(mark_stops)
      if not scanner.eat("}") { fail Mistake { line, message: "a \{ isn't closed" } }
    }

    text = scanner.text_since(start)
    found.push(Word { space, text, line })
    line += text.count("\n")
  }
}

// These come before a name or a number, so they never end a sentence.
const titles = """
  Mr Mrs Ms Mx Dr Prof Rev Fr St Mt Ft Cllr Coun Gov Sen Rep Hon Rt Gen Col Maj Capt Lt Sgt Det Insp
  Supt Ch Con Asst No Nos vs approx e.g i.e
  """

// These may end a sentence, and are taken to do so only at the end of a line.
const abbreviations = "Jan Feb Aug Sep Sept Oct Nov Dec Jr Sr Inc Ltd Co Corp Dept Ave Rd Blvd etc"

fn is_opener(char: Char) -> Bool { char is '"' | '\'' | '“' | '‘' | '(' | '[' | '*' | '_' }
fn is_closer(char: Char) -> Bool { char is '"' | '\'' | '”' | '’' | ')' | ']' | '*' | '_' }

// Whether it's like J or U.S, without its last full stop.
fn is_initials(stem: Str) -> Bool {
  stem.split('.').all(part => part.char_count() == 1 and part.chars.all(unicode.is_letter))
}

fn is_sentence_end(word: Word, next: Word) -> Bool {
  if next.text.chars.first() is some(first) and unicode.is_lower(first) { return false }
  (bare, closers) = unicode.split_suffix_where(word.text, is_closer)

  // A quoted question is often followed by who asked it.
  if bare.ends_with("?") or bare.ends_with("!") { return closers.is_empty() or next.starts_line() }
  stem = unicode.split_prefix_where(bare, is_opener).1.strip_suffix(".") else return false
  if titles.words().has(stem) { return false }
  next.starts_line() or not (abbreviations.words().has(stem) or is_initials(stem))
}

fn Word.starts_line(self) -> Bool { @space.has('\n') }
fn Word.starts_paragraph(self) -> Bool { @space.count("\n") > 1 }
fn Word.is_bullet(self) -> Bool { @text is "-" | "*" | "•" }
fn Word.is_heading_marker(self) -> Bool { @text.bytes.all(byte => byte == '#') }

// A quotation or an aside is kept in one piece, so that a drop can't leave it open.
type Nesting { is_quoted: Bool = false, is_single_quoted: Bool = false, brackets: Int = 0 }

fn is_single_quote(char: Char) -> Bool { char is '\'' | '‘' | '’' }

fn Nesting.pass(edit self, word: Str) {
  // Inside a word, or before a digit as in '90s, a single quote is an apostrophe.
  (quotes, rest) = unicode.split_prefix_where(word, is_single_quote)
  if not quotes.is_empty() and rest.chars.first() is some(first) and not first.is_digit() {
    @is_single_quoted = true
  }

  tail = unicode.split_suffix_where(word, unicode.is_punctuation_or_symbol).1
  if tail.chars.any(is_single_quote) { @is_single_quoted = false }

  var previous: Char = ' '
  for char in word.chars {
    match char {
      '“' | '”' => @is_quoted = char == '“'
      '"' => @is_quoted = not @is_quoted and previous is ' ' | '(' | '[' | ':' | '—' | '*' | '_'
      '(' => @brackets += 1
      ')' if @brackets > 0 => @brackets -= 1
      else => {}
    }

    previous = char
  }
}

// Whether `next` begins a new paragraph, heading or item, when the current one began with `first`.
fn is_block_end(first: Word, word: Word, next: Word) -> Bool {
  if not next.starts_line() { return false }
  if next.starts_paragraph() or first.is_heading_marker() or next.is_heading_marker() {
    return true
  }

  // A line that was wrapped just before a dash isn't an item.
  next.is_bullet()
    and (first.is_bullet() or word.text.ends_with(":") or is_sentence_end(word, next))
}

fn sentence_of(run: [Word], marker: Str, space: Str) -> Sentence {
  text = run[0].text + run[1..].map(word => word.space + word.text).join("")
  Sentence { space, marker, text, line: run[0].line }
}

fn split_block(block: [Word]) -> List<Sentence> {
  has_marker = block.size > 1 and (block[0].is_bullet() or block[0].is_heading_marker())
  var marker = if has_marker { block[0].text + block[1].space } else { "" }
  var start = Int(has_marker), space = block[0].space
  var sentences = List<Sentence>(), nesting = Nesting {}
  for at in start..block.size - 1 {
    nesting.pass(block[at].text)
    is_item_number = at == start and block[at].text.trim_suffix(".").parse_digits(10) is not none
    if nesting != Nesting {} or is_item_number { continue }
    if is_sentence_end(block[at], block[at + 1]) {
      sentences.push(sentence_of(block[start..at + 1], marker, space))
      start = at + 1
      marker = ""
      space = block[start].space
    }
  }

  sentences.push(sentence_of(block[start..], marker, space))
  sentences
}

pub fn split(article: Str) -> List<Sentence> {
  all = words(article)
  var sentences = List<Sentence>(), start = 0
  for at, word in all {
    if at + 1 == all.size or is_block_end(all[start], word, all[at + 1]) {
      sentences.append(split_block(all[start..at + 1]))
      start = at + 1
    }
  }

  sentences
}

// Lays out `texts`, which has what's to be printed for each sentence, or none if it's dropped. A
// dropped sentence hands its paragraph break, and its marker, on to the next.
pub fn join(sentences: [Sentence], texts: [Text?]) -> Text {
  require texts.size == sentences.size

  var article = "", space: Str = "", marker: Str = ""
  for at, sentence in sentences {
    breaks = sentence.space.count("\n")
    opens_block =
      breaks > 1 or not sentence.marker.is_empty() or (breaks == 1 and marker.starts_with("#"))
    if opens_block or marker.is_empty() {
      marker = sentence.marker
      if breaks >= space.count("\n") { space = sentence.space }
    }

    if texts[at] is some(text) {
      if not article.is_empty() { article.add(space) }
      article.add(marker + text)
      space = ""
      marker = ""
    }
  }

  if article.is_empty() { article } else { article + "\n" }
}
