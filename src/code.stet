// Finds code: that which is fenced by three or more backticks or tildes, and that which is between
// backticks in running text.
import scan
import unicode

const margin_chars = ascii_set(" \t>")

// The fence that a text begins with.
pub fn fence_at(text: Str) -> Str? {
  char = try text.chars.first()
  if char is not '`' | '~' { return none }
  fence = unicode.split_prefix_where(text, other => other == char).0
  if fence.size >= 3 { fence } else { none }
}

fn last_line(text: Str) -> Str { text.cut_last('\n').1 else text }

// Whether a text is followed by the start of a line, apart from its margin.
fn ends_in_margin(text: Str) -> Bool {
  text.has('\n') and last_line(text).trim_chars(margin_chars).is_empty()
}

// How many bytes of `rest` are fenced code, if that's what it begins with. `before` is the article
// up to there.
pub fn fenced_size(before: Str, rest: Str) -> Int? {
  fence = try fence_at(rest)
  (first_line, some(body)) = rest.cut('\n') else return none
  lead = last_line(before)
  follows_words = lead.chars.any(unicode.is_letter)
  if first_line[fence.size..].contains(fence)
      or (follows_words and first_line.words().count() > 1) {
    return none
  }

  // The code may have a fence of its own in it, so one that isn't alone on its line, at the opening
  // one's level, only closes it if nothing better does.
  var start = first_line.size + 1, untidy_end: Int? = none
  for line in body.split('\n') {
    margin = line[..line.skip(0, margin_chars)]
    text = unicode.split_suffix_where(line[margin.size..], char => char.is_space()).0
    is_level = margin.count(">") <= lead.count(">") and margin.size < lead.size + 4
    if text.starts_with(fence) and fence_at(text) == text and is_level {
      return start + margin.size + text.size
    }

    if untidy_end is none and not follows_words {
      if text.ends_with(fence) { untidy_end = start + margin.size + text.size }
      if text.starts_with(fence) { untidy_end = start + margin.size + fence.size }
    }

    start += line.size + 1
  }

  untidy_end
}

// Three or more backticks may also open code in running text. Unlike fewer, they hold it together
// past a blank line, so the words have to be cut around it.
fn long_opening(word: Str) -> Str? {
  if word.starts_with("`") { fence_at(word) } else { none }
}

// What follows any such code at the start of a word, or none if the word ends within it.
pub fn after_long(word: Str) -> Str? {
  opening = long_opening(word) else return word
  parts = word.split_text(opening)
  if parts.size > 2 { parts[parts.size - 1] } else { none }
}

// Whether the rest of the article closes that code. Backticks that begin a line are a fence, and
// don't.
pub fn is_closed_later(word: Str, rest: Str) -> Bool {
  long_opening(word) is some(opening)
    and rest.cut_text(opening) is (inside, some(_))
    and not ends_in_margin(inside)
}

// The backticks that a text begins with.
pub fn backticks_at(text: Str) -> Str { text[..text.skip(0, "`")] }

// The size of the code that a text begins with, as a reader sees it. Only as many backticks close
// it as opened it, and those that are never closed are just backticks.
pub fn inline_size(text: Str) -> Int? {
  var scanner = scan.new(text)
  opening = scanner.eat_while("`")
  if opening.is_empty() { return none }
  while not scanner.is_at_end() {
    _ = scanner.eat_until('`')
    if scanner.eat_while("`") == opening { return scanner.offset() }
  }

  none
}

// Follows what may be code through a block, to keep cuts and emphasis out of it.
//
// Unlike `inline_size`, it doesn't look ahead, and knows nothing of comments, tags or \. So a
// backtick that's never closed holds the rest of its block, which is the safe side for a cut. It
// would be the unsafe side for markup.read, where it would hide a tag or a comment.
pub type Tracker { backticks: Int = 0, tildes: Int = 0 }  // how many opened the code, or 0

pub fn Tracker.new() -> Tracker { Tracker {} }

fn open_after(open: Int, run_size: Int) -> Int {
  if open == 0 { run_size } else if open == run_size { 0 } else { open }
}

// Takes the block's next run of one character. Tildes may be just an ornament, so they only open
// code in a word that `is_fence`.
pub fn Tracker.pass(edit self, run: [Char], is_fence: Bool = false) {
  match run[0] {
    '`' => @backticks = open_after(@backticks, run.size)
    '~' if run.size >= 3 and (is_fence or @tildes > 0) => @tildes = open_after(@tildes, run.size)
    else => {}
  }
}

pub fn Tracker.is_in_code(self) -> Bool { @backticks > 0 or @tildes > 0 }
