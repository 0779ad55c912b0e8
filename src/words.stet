// Cuts an article into words.
import scan
import unicode
import ./blocks
import ./code
import ./comments
import ./connectives { Connective }
import ./mistake { Mistake }
import ./punctuation { is_no_break }

// Whether a sentence can end after a word. One that only closes a quotation may end it by the stop
// of an earlier word.
pub type Ending = runs_on | own | earlier_stop

// A run of text without whitespace, apart from no-break spaces and any inside a mark, a comment or
// fenced code. {also} or {else} is a word by itself, so that it can't hide what opens right after
// it.
pub data Word {
  space: Str,
  text: Str,
  line: Int,
  is_fenced_code: Bool = false,
  connective: Connective? = none,  // if that's what the word is
  ending: Ending = :runs_on,       // until stops.find_endings has looked
}

const braces = ascii_set("\{}")

// No-break spaces join what's on each side of them, unless that's another space.
fn eat_joining_space(edit scanner: scan.Scanner) -> Bool {
  (run, rest) = unicode.split_prefix_where(scanner.rest, is_no_break)
  not run.is_empty()
    and rest.chars.first() is some(next)
    and not next.is_space()
    and scanner.eat(run)
}

// Whether a word so far has opened code or a comment, which the rest of the article closes.
fn is_unfinished(word: Str, rest: Str) -> Bool {
  after_code = code.after_long(word) else return code.is_closed_later(word, rest)
  comments.is_left_open(after_code, rest)
}

// A > quotes the line that it begins, unless it's a sign, as in >50%. In >1. it quotes an item.
pub fn begins_quote(text: Str) -> Bool {
  after = text.strip_prefix(">") else return false
  not (after.get(0) is some(next) and next.is_digit())
    or blocks.item_number(unicode.split_prefix_where(after, char => not char.is_space()).0)
      is not none
}

// The > that quotes a line is part of its margin.
fn eat_space(edit scanner: scan.Scanner) -> Str {
  start = scanner.offset()
  is_margin = scanner.eat_chars_while(char => char.is_space()).has('\n') or start == 0
  while is_margin and begins_quote(scanner.rest) and scanner.eat(">") {
    _ = scanner.eat_chars_while(char => char.is_space())
  }

  scanner.text[start..scanner.offset()]
}

fn mistake_at(article: Str, offset: Int, message: Str) -> Mistake {
  Mistake { line: 1 + article[..offset].count("\n"), message }
}

// Eats a mark, with any spaces in it, if that's what comes next.
fn eat_mark(edit scanner: scan.Scanner) -> Bool {
  start = scanner.offset()
  if scanner.eat("}") {
    fail mistake_at(scanner.text, start, "a } has no \{ before it")
  }

  if not scanner.eat("\{") { return false }
  _ = scanner.eat_until_one_of(braces)
  if not scanner.eat("}") { fail mistake_at(scanner.text, start, "a \{ isn't closed") }
  true
}

// Eats up to the next space that isn't in a mark, and doesn't join.
fn eat_unspaced(edit scanner: scan.Scanner) {
  loop {
    _ = scanner.eat_chars_while(char => not char.is_space() and char is not '{' | '}')
    if not (eat_joining_space(edit scanner) or eat_mark(edit scanner)) { return }
  }
}

// Eats a word that carries on past spaces for as long as `goes_on(so_far, rest)`.
fn eat_word(edit scanner: scan.Scanner, goes_on: fn(Str, Str) -> Bool) {
  start = scanner.offset()
  eat_unspaced(edit scanner)
  while goes_on(scanner.text_since(start), scanner.rest) {
    _ = scanner.eat_chars_while(char => char.is_space())
    eat_unspaced(edit scanner)
  }
}

// `lead` is what's printed of the article before the word.
fn read_word(edit scanner: scan.Scanner, lead: Str, space: Str, line: Int) -> Word {
  start = scanner.offset()
  if connectives.opening(scanner.rest) is some(connective) and scanner.eat(connective.mark) {
    return Word { space, text: scanner.text_since(start), line, connective }
  }

  if code.fenced_size(lead, scanner.rest) is some(size) {
    eat_word(edit scanner, (so_far, _) => so_far.size < size)
    return Word { space, text: scanner.text_since(start), line, is_fenced_code: true }
  }

  eat_word(edit scanner, is_unfinished)
  Word { space, text: scanner.text_since(start), line }
}

pub fn split(article: Str) -> List<Word> {
  var scanner = scan.new(article), found = List<Word>(), line = 1
  loop {
    space = eat_space(edit scanner)
    if scanner.is_at_end() { return found }
    line += space.count("\n")

    // {also} and {else} aren't printed, so they aren't words that lead in to a fence.
    unprinted = match found.last() {
      some(last) if last.connective is not none and not space.has('\n') =>
        last.text.size + space.size
      else => 0
    }

    word = read_word(edit scanner, article[..scanner.offset() - unprinted], space, line)
    line += word.text.count("\n")
    found.push(word)
  }
}

pub fn Word.starts_line(self) -> Bool { @space.has('\n') }

// Where each of its marks has its { and its }.
pub fn Word.braces(self) -> List<(Int, Int)> {
  var pairs = List<(Int, Int)>(), open = 0
  for at, byte in @text.bytes {
    if byte == '{' { open = at }
    if byte == '}' { pairs.push((open, at)) }
  }

  pairs
}
