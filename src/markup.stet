// Tells a block's own words from its code, its comments and its HTML tags.
import scan
import unicode
import ./blocks { Block }
import ./code
import ./comments
import ./connectives

type Kind = literal | code | tag(name: Text) | comment | connective

data Markup { kind: Kind, size: Int }

const tag_stops = ascii_set("<>=")
const spaces = ascii_set(" \t\r\n")

fn tag_at(text: Str) -> Markup? {
  var scanner = scan.new(text)
  if not (scanner.eat("</") or scanner.eat("<")) { return none }
  name = scanner.eat_chars_while(char => unicode.is_letter(char) or char.is_digit())
  next = try scanner.peek()
  if not unicode.is_letter(try name.chars.first()) or not (next.is_space() or next is '>' | '/') {
    return none
  }

  loop {
    _ = scanner.eat_until_one_of(tag_stops)
    if scanner.eat(">") {
      return Markup { kind: :tag(name.lower_ascii()), size: scanner.offset() }
    }

    if not scanner.eat("=") { return none }

    // An attribute's value may have a < or a > in it.
    scanner.skip_while(spaces)
    for quote in ["\"", "'"] {
      if scanner.eat(quote) and scanner.rest.contains(quote) { _ = scanner.eat_until_text(quote) }
    }
  }
}

fn markup_at(text: Str) -> Markup {
  if text.first_bytes(2) is "\\\\" | "\\<" | "\\`" { return Markup { kind: :literal, size: 2 } }
  if connectives.opening(text) is some(connective) {
    return Markup { kind: :connective, size: connective.mark.size }
  }

  if code.inline_size(text) is some(size) { return Markup { kind: :code, size } }
  if text.starts_with("`") {
    return Markup { kind: :literal, size: code.backticks_at(text).size }
  }

  if comments.size_at(text) is some(size) { return Markup { kind: :comment, size } }
  first = text.chars.first() else panic("there's text left")
  tag_at(text) else Markup { kind: :literal, size: first.utf8_size() }
}

pub data Plain {
  words: List<Text>,  // what a reader sees of each of the block's words, which may be nothing
  tags: List<Text>,  // the names of its opening and closing tags, in small letters
  uncommented: List<List<u8>>,  // each word as written, with a space for each byte of a comment
}

// A tag may end with a > on a line of its own, which is laid out with the next block.
pub fn tag_ending(all: [Block], at: Int) -> Str {
  if all[at].frame.margin.has('>') { "" } else { all.get(at + 1)?.frame.gap[..] else "" }
}

pub fn read(all: [Block]) -> List<Plain> {
  List.filled_by(all.size, at => read_block(all[at], tag_ending(all, at)))
}

// The block's last tag may end in `after`.
fn read_block(block: Block, after: Str) -> Plain {
  var text = "", extents = List<(Int, Int)>()
  for word in block.words {
    text.add(word.space.replace("\n{block.frame.margin}", "\n"))
    start = text.size
    if not word.is_fenced_code { text.add(word.text) }
    extents.push((start, text.size))
  }

  text.add(after)
  var plain = Plain { words: [], tags: [], uncommented: [] }, read_to = 0
  var uncommented = copy text.bytes
  for at, (start, end) in extents {
    var seen = ""
    read_to = max(read_to, start)
    while read_to < end {
      found = markup_at(text[read_to..])
      match found.kind {
        :literal => seen.add(text[read_to..read_to + found.size])
        :code => seen.add("code")  // It counts as a word, whatever is in it.
        :tag(name) => plain.tags.push(name)
        :comment => uncommented[read_to..read_to + found.size].fill(' ')
        :connective => {}
      }

      read_to += found.size
    }

    plain.words.push(seen)
    word = block.words[at]
    plain.uncommented.push(
      if word.is_fenced_code { word.text.bytes } else { uncommented[start..end] }
    )
  }

  plain
}
