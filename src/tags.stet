// Finds HTML tags, in two ways.
//
// `tag_at` is strict, and reads across words. It decides what a reader sees and what's refused, so
// it mustn't take "a <p b" for a tag.
//
// The rest help to find where a sentence ends. They see one word or one piece of a sentence, which
// may hold only half of a tag, such as <a or title="b">. So they go by the < and the > alone, and
// are also taken in by those in code or in a comment.
import scan
import unicode
import ./punctuation { without_openers }

const block_names = """
  address article aside blockquote body caption center col colgroup dd details dialog dir div dl dt
  fieldset figcaption figure footer form h1 h2 h3 h4 h5 h6 head header hgroup hr html iframe legend
  li main menu nav noscript ol optgroup option p pre script search section style summary table tbody
  td textarea tfoot th thead title tr ul
  """

const inline_names = """
  a abbr b bdi bdo cite code data del dfn em i ins kbd mark q rp rt ruby s samp small span strong sub
  sup time u var
  """

// These may hold a title or someone's words, as a quotation does.
const enclosing_ends = "</a> </cite> </em> </i> </q>"

// An opening or a closing tag. Its name is in small letters.
pub data Tag { name: Text, size: Int }

pub fn is_block(name: Str) -> Bool { block_names.words().has(name) }

const tag_stops = ascii_set("<>=")
const spaces = ascii_set(" \t\r\n")

// The tag that a text begins with, as a browser would read it.
pub fn tag_at(text: Str) -> Tag? {
  var scanner = scan.new(text)
  if not (scanner.eat("</") or scanner.eat("<")) { return none }
  name = scanner.eat_chars_while(char => unicode.is_letter(char) or char.is_digit())
  next = try scanner.peek()
  if not unicode.is_letter(try name.chars.first()) or not (next.is_space() or next is '>' | '/') {
    return none
  }

  loop {
    _ = scanner.eat_until_one_of(tag_stops)
    if scanner.eat(">") {
      return Tag { name: name.lower_ascii(), size: scanner.offset() }
    }

    if not scanner.eat("=") { return none }

    // An attribute's value may have a < or a > in it.
    scanner.skip_while(spaces)
    for quote in ["\"", "'"] {
      if scanner.eat(quote) and scanner.rest.contains(quote) { _ = scanner.eat_until_text(quote) }
    }
  }
}

// What follows a <, read loosely: what's inside the tag, and what's after it if it has its >.
data Loose { inside: Str, after: Str? }

fn Loose.new(part: Str) -> Loose {
  (inside, after) = part.cut('>')
  Loose { inside, after }
}

fn Loose.is_closing(self) -> Bool { @inside.starts_with("/") }

// Whether it closes just before a word's last letter and its stop, as in £<b>5</b>m. or
// <b>Rao</b>'s. That letter is no word of its own.
fn Loose.is_within_word(self) -> Bool {
  @is_closing()
    and @after is some(after)
    and after.trim_end().trim_prefix("'").char_list() is [letter, '.']
    and unicode.is_lower(letter)
}

// Whether a word's last tag is one of those.
pub fn ends_in_lone_letter(word: Str) -> Bool {
  word.cut_last('<').1 is some(part) and Loose(part).is_within_word()
}

// How many inline tags are open after a word, if `depth` were before it.
pub fn depth_after(depth: Int, word: Str) -> Int {
  if not word.has('<') { return depth }
  var open = depth
  for tag in word.lower_ascii().split('<').list()[1..].map(part => Loose(part)) {
    if not inline_names.words().has(tag.inside.trim_prefix("/")) { continue }
    open = if tag.is_closing() { max(open - 1, 0) } else { open + 1 }
  }

  open
}

// A word without the tag that it ends in, and whether that tag closes a title or someone's words.
pub fn cut_last(word: Str) -> (Str, Bool)? {
  if not word.ends_with(">") { return none }
  at = try word.find_last('<')
  (word[..at], enclosing_ends.words().has(word[at..]))
}

// What follows a word's last tag. That may have opened in an earlier word, so any > ends one.
pub fn after_last(word: Str) -> Str { word.cut_last('>').1 else word }

// A text without its tags. A no-break space takes the place of one that sets a word off, as in
// said<br>Dr.
pub fn removed(text: Str) -> Text {
  parts = text.split('<').list()
  var plain = Text(parts[0])
  for part in parts[1..] {
    tag = Loose(part)
    if tag.after is some(after) {
      is_word = without_openers(after).chars.first() is some(first) and unicode.is_letter(first)
      if is_word and not tag.is_within_word() { plain.push_char('\u{a0}') }
      plain.add(after)
    } else {
      plain.add("<{part}")
    }
  }

  plain
}

// Whether a text has anything to show. Unlike `removed`, this counts a tag's own letters, since it
// may be a picture. Only a line break's don't count.
pub fn shows_something(text: Str) -> Bool {
  text.lower_ascii()
    .replace("<br", "").chars
    .any(char => unicode.is_letter(char) or char.is_digit())
}
