// Tells a block's own words from its code, its comments and its HTML tags.
import scan
import unicode
import ./blocks { Block }

type Kind = code | comment | tag(name: Text) | literal

data Markup { kind: Kind, size: Int }

const tag_stops = ascii_set("<>=")
const spaces = ascii_set(" \t\r\n")

// Backticks that are never closed are just backticks.
fn code_at(text: Str) -> Markup {
  var scanner = scan.new(text)
  opening = scanner.eat_while("`")
  while not scanner.is_at_end() {
    _ = scanner.eat_until('`')
    if scanner.eat_while("`") == opening { return Markup { kind: :code, size: scanner.offset() } }
  }

  Markup { kind: :literal, size: opening.size }
}

fn tag_at(text: Str) -> Markup? {
  var scanner = scan.new(text)
  if not (scanner.eat("</") or scanner.eat("<")) { return none }
  name = scanner.eat_chars_while(char => unicode.is_letter(char) or char.is_digit())
  next = try scanner.peek()
  if not unicode.is_letter(try name.chars.first()) or not (next.is_space() or next is '>' | '/') {
    return none
  }

  loop {
    _ = scanner.eat_until_one_of(tag_stops)
    if scanner.eat(">") {
      return Markup { kind: :tag(name.lower_ascii()), size: scanner.offset() }
    }

    if not scanner.eat("=") { return none }

    // An attribute's value may have a < or a > in it.
    scanner.skip_while(spaces)
    for quote in ["\"", "'"] {
      if scanner.eat(quote) and scanner.rest.contains(quote) { _ = scanner.eat_until_text(quote) }
    }
  }
}

fn markup_at(text: Str) -> Markup? {
  if text.first_bytes(2) is "\\\\" | "\\<" | "\\`" { return Markup { kind: :literal, size: 2 } }
  if text.starts_with("`") { return code_at(text) }
  if text.starts_with("<!--") and text.cut_text("-->") is (comment, some(_)) {
    return Markup { kind: :comment, size: comment.size + "-->".size }
  }

  tag_at(text)
}

// The block's words as they're written, without fenced code or the > that quotes each line.
fn text_of(block: Block) -> Text {
  block.words
    .map(word => word.space + if word.is_fenced_code { "" } else { word.text })
    .join("")
    .replace("\n{block.frame.margin}", "\n")
}

// The names of a block's opening and closing tags, in small letters. The last may end in `after`.
pub fn tags(block: Block, after: Str) -> List<Text> {
  text = text_of(block) + after
  var names = List<Text>(), read_to = 0
  for (at, _) in unicode.char_indices(text) {
    if at < read_to { continue }
    found = markup_at(text[at..]) else continue
    read_to = at + found.size
    if found.kind is :tag(name) { names.push(name) }
  }

  names
}
