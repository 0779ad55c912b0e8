// Cuts an article into words, and tells which of them can end a sentence.
import scan
import unicode
import ./blocks
import ./code
import ./comments
import ./connectives { Connective }
import ./mistake { Mistake }
import ./punctuation { is_closer, is_dash, is_no_break, is_opener, without_openers }
import ./quotations
import ./tags

// A run of text without whitespace, apart from no-break spaces and any inside a mark, a comment or
// fenced code. {also} or {else} is a word by itself, so that it can't hide what opens right after
// it.
pub data Word {
  space: Str,
  text: Str,
  line: Int,
  is_fenced_code: Bool = false,
  connective: Connective? = none,  // if that's what the word is
  closes: Str = "",  // for a » that's set off by a space, the last word of its quotation
}

const mark_stops = ascii_set("\{}")

fn is_space(char: Char) -> Bool { char.is_space() }

// No-break spaces join what's on each side of them, unless that's another space.
fn eat_joining_space(edit scanner: scan.Scanner) -> Bool {
  (run, rest) = unicode.split_prefix_where(scanner.rest, is_no_break)
  not run.is_empty()
    and rest.chars.first() is some(next)
    and not next.is_space()
    and scanner.eat(run)
}

fn after_last(text: Str, separator: Str) -> Str {
  parts = text.split_text(separator)
  parts[parts.size - 1]
}

// Whether a word so far has opened code or a comment, which the rest of the article closes.
fn is_unfinished(word: Str, rest: Str) -> Bool {
  after_code = code.after_long(word) else return code.is_closed_later(word, rest)
  comments.is_left_open(after_code, rest)
}

// A > quotes the line that it begins, unless it's a sign, as in >50%. In >1. it quotes an item.
pub fn begins_quote(text: Str) -> Bool {
  after = text.strip_prefix(">") else return false
  not (after.get(0) is some(next) and next.is_digit())
    or blocks.item_number(unicode.split_prefix_where(after, char => not char.is_space()).0)
      is not none
}

// The > that quotes a line is part of its margin.
fn eat_space(edit scanner: scan.Scanner) -> Str {
  start = scanner.offset()
  is_margin = scanner.eat_chars_while(is_space).has('\n') or start == 0
  while is_margin and begins_quote(scanner.rest) and scanner.eat(">") {
    _ = scanner.eat_chars_while(is_space)
  }

  scanner.text[start..scanner.offset()]
}

// The word that `text` closes, if it's a » with nothing but markup, later in the same paragraph.
fn closed_by(text: Str, space: Str, earlier: [Word]) -> Str {
  if not (text.starts_with("»") and up_to_stop(text).0.is_empty() and space.count("\n") < 2) {
    return ""
  }

  last = earlier.last() else return ""
  if last.closes.is_empty() { last.text } else { last.closes }
}

pub fn split(article: Str) -> List<Word> {
  var scanner = scan.new(article), found = List<Word>(), line = 1
  loop {
    space = eat_space(edit scanner)
    if scanner.is_at_end() { return found }
    line += space.count("\n")
    start = scanner.offset()

    // {also} and {else} aren't printed, so they aren't words that lead in to a fence.
    unprinted = match found.last() {
      some(last) if last.connective is not none and not space.has('\n') =>
        last.text.size + space.size
      else => 0
    }

    connective = connectives.opening(scanner.rest)
    code_size = code.fenced_size(article[..start - unprinted], scanner.rest)
    loop {
      _ = scanner.eat_chars_while(char => not char.is_space() and char is not '{' | '}')
      if eat_joining_space(edit scanner) { continue }
      here = line + scanner.text_since(start).count("\n")
      if scanner.eat("}") {
        fail Mistake { line: here, message: "a } has no \{ before it" }
      }

      if scanner.eat("\{") {
        _ = scanner.eat_until_one_of(mark_stops)
        if not scanner.eat("}") { fail Mistake { line: here, message: "a \{ isn't closed" } }
        if connective is not none { break }
        continue
      }

      so_far = scanner.text_since(start)
      goes_on = if code_size is some(size) {
        so_far.size < size
      } else {
        is_unfinished(so_far, scanner.rest)
      }

      if not goes_on { break }
      _ = scanner.eat_chars_while(is_space)
    }

    text = scanner.text_since(start)
    closes = closed_by(text, space, found)
    found.push(Word {
      space,
      text,
      line,
      is_fenced_code: code_size is not none,
      connective,
      closes,
    })

    line += text.count("\n")
  }
}

// These come before a name or a number, so they never end a sentence.
const titles = """
  Mr Mrs Ms Mx Dr Prof Rev Fr St Mt Ft Cllr Coun Gov Sen Rep Hon Rt Gen Col Maj Capt Lt Sgt Det Insp
  Supt Ch Con Asst No Nos vs approx e.g i.e
  """

// These may end a sentence, or may not.
const abbreviations = """
  Jan Feb Mar Apr Jun Jul Aug Sep Sept Oct Nov Dec Jr Sr Inc Ltd Co Corp Dept Ave Rd Blvd etc
  """

// These only have a capital when they open a sentence.
const first_words = """
  A An The This That These Those There It Its He His She Her We Our They Their You And But Yet Then
  In On At By For Of If When While However Meanwhile
  """

// Whether it's like J or U.S, without its last full stop.
fn is_initials(stem: Str) -> Bool {
  stem.split('.').all(part => part.char_count() == 1 and part.chars.all(unicode.is_letter))
}

// Whether it's like 5p.m, without its last full stop.
fn is_time(stem: Str) -> Bool {
  lower = stem.lower_ascii()
  (lower.strip_suffix("a.m") else lower.strip_suffix("p.m")) is some(hour)
    and hour.chars.last() is some(last)
    and last.is_digit()
}

// What follows a word's last dash, no-break space or tag.
fn last_part(word: Str) -> Str {
  untagged = tags.after_last(after_last(word, "&nbsp;"))
  unicode.split_suffix_where(untagged, char => not (is_dash(char) or is_no_break(char))).1
}

// Takes out the spaces just inside « and », so that they're read as other quotation marks are.
fn closed_up(text: Str) -> Text {
  if not (text.contains("«") or text.contains("»")) { return text }
  var tight = ""
  for char in text.chars {
    if char == '»' {
      tight.truncate(unicode.split_suffix_where(tight, is_space).0.size)
    }

    if not (char.is_space() and tight.ends_with("«")) { tight.push_char(char) }
  }

  tight
}

// Takes one piece off the end of a word: bold, a link's address, or a note such as [^1].
fn without_markdown(text: Str) -> Str? {
  if text.last_bytes(2) is "**" | "__" | "~~" { return text[..text.size - 2] }
  if text.cut_text("](") is (link, some(address))
      and address.ends_with(")")
      and address.count(")") == address.count("(") + 1 {
    return text[..link.size + 1]
  }

  (before, note) = (try text.strip_suffix("]")).cut_last('[')
  label = try note
  if label.starts_with("^") or label.parse_digits(10) is not none { before } else { none }
}

// A word up to where its stop would be, and whether that's in quotes, brackets, italics or a link.
fn up_to_stop(word: Str) -> (Str, Bool) {
  var bare = word, is_enclosed = false
  loop {
    if tags.cut_last(bare) is some((shorter, encloses)) {
      bare = shorter
      is_enclosed = is_enclosed or encloses
    } else if without_markdown(bare) is some(shorter) {
      bare = shorter
    } else if bare.chars.last() is some(last) and is_closer(last) {
      bare = bare[..bare.size - last.utf8_size()]
      is_enclosed = true
    } else {
      return (bare, is_enclosed)
    }
  }
}

// Whether a stop that may not end a sentence does so before this word. A new line isn't enough,
// since a line can be wrapped anywhere. Two spaces before it show that the writer meant it.
fn is_plainly_first(word: Word) -> Bool {
  word.starts_line()
    and (word.space.starts_with("  ")
      or word.connective is not none
      or first_words.words().has(word.text.trim_suffix(",")))
}

pub fn is_sentence_end(word: Word, next: Word) -> Bool {
  if word.is_fenced_code { return true }
  if next.text.chars.first() is some(first) and unicode.is_lower(first) { return false }
  text = closed_up(word.closes + word.text)
  (bare, is_enclosed) = up_to_stop(text)

  // A quoted question is often followed by who asked it.
  if bare.ends_with("?") or bare.ends_with("!") { return not is_enclosed or is_plainly_first(next) }

  if tags.ends_in_lone_letter(bare) { return true }
  stem = without_openers(last_part(bare)).strip_suffix(".") else return false

  // Only a title counts after a slash, since N/A doesn't end in an initial.
  if titles.words().has(without_openers(after_last(stem, "/"))) { return false }
  is_plainly_first(next)
    or not (abbreviations.words().has(stem) or is_initials(stem) or is_time(stem))
}

// Whether a word after this text would open a sentence. That may be one within a quotation or an
// aside, where the article isn't cut.
pub fn leads_to_sentence(before: Str) -> Bool {
  plain = closed_up(tags.removed(before))
  if not plain.chars.any(char => unicode.is_letter(char) or char.is_digit()) { return true }
  (spaced, openers) = unicode.split_suffix_where(plain, is_opener)
  (earlier, space) = unicode.split_suffix_where(spaced, is_space)
  if space.chars.all(is_no_break) { return false }
  last = Word {
    space: "",
    text: unicode.split_suffix_where(earlier, char => not char.is_space()).1,
    line: 0,
  }

  (last.is_lead_in() and openers.chars.any(quotations.can_open))
    or is_sentence_end(last, Word { space, text: "", line: 0 })
}

pub fn Word.starts_line(self) -> Bool { @space.has('\n') }

// Where each of its marks has its { and its }.
pub fn Word.braces(self) -> List<(Int, Int)> {
  var pairs = List<(Int, Int)>(), open = 0
  for at, byte in @text.bytes {
    if byte == '{' { open = at }
    if byte == '}' { pairs.push((open, at)) }
  }

  pairs
}

pub fn Word.is_lead_in(self) -> Bool { up_to_stop(@text).0.ends_with(":") }
