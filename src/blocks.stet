// Groups an article's words into paragraphs, headings and items, and sets each one's Markdown apart
// from its sentences.
import ./words { Word, is_sentence_end }

pub type Kind = paragraph | heading | item

// All of a block but its sentences. It's printed as long as one of them is.
pub data Frame {
  kind: Kind,
  gap: Text,     // the line breaks before it
  margin: Text,  // what its first line is indented by
  marker: Text,  // such as "# ", "- " or "2. "
  depth: Size,   // how many items it's indented under
}

// The number in a marker such as 2. or 2). Markdown allows nine digits.
pub fn item_number(marker: Str) -> Int? {
  digits = try (marker.trim().strip_suffix(".") else marker.trim().strip_suffix(")"))
  if digits.size > 9 { none } else { digits.parse_digits(10) }
}

pub data Block { frame: Frame, words: List<Word> }

// A line that isn't blank.
type Line { gap: Str, margin: Str, words: List<Word> }

fn lines_of(all: [Word]) -> List<Line> {
  var lines = List<Line>()
  for word in all {
    if lines.is_empty() or word.starts_line() {
      indent = word.space.find_last('\n').map(at => at + 1) else 0
      lines.push(Line { gap: word.space[..indent], margin: word.space[indent..], words: [] })
    }

    lines[lines.size - 1].words.push(word)
  }

  lines
}

fn Line.starts_paragraph(self) -> Bool { @gap.count("\n") > 1 }
fn Line.last_word(self) -> Word { @words[@words.size - 1] }

// What the line is, if it's the first of a block.
fn Line.kind(self) -> Kind {
  [first, _, ..] = @words else return :paragraph
  if first.text.bytes.all(byte => byte == '#') { return :heading }
  is_bullet = first.text is "-" | "*" | "+" | "•"
  if is_bullet or item_number(first.text) is not none { :item } else { :paragraph }
}

fn Line.number(self) -> Int? { item_number(@words[0].text) }

fn Line.is_item_like(self, other: Line) -> Bool {
  @kind() is :item and (@number() is none) == (other.number() is none)
}

fn Line.is_under(self, item: Frame) -> Bool {
  extra = @margin.strip_prefix(item.margin) else return false
  extra.starts_with("  ") or extra.has('\t')
}

// Whether a line that begins like an item is one, and not a sentence that was wrapped just before a
// dash or a number. `rest` is the lines from this one on, and `items` those that are still open.
fn is_item(previous: Line, rest: [Line], items: [Frame]) -> Bool {
  line = rest[0]
  lead_in = previous.last_word()
  if lead_in.is_lead_in() or is_sentence_end(lead_in, line.words[0]) { return true }

  // The number that follows 9 may be 10 or 12, but 2019 is a year.
  if line.number() is some(number) and number != 1 {
    return items.any(
      item => item_number(item.marker) is some(before)
        and not line.is_under(item)
        and number < 10 * (before + 1)
    )
  }

  // Otherwise it takes two to make a list.
  next = rest[1..].first_where(later => later.is_item_like(line) or later.starts_paragraph())
  not items.is_empty() or (next is some(later) and later.is_item_like(line))
}

// Whether the first of `rest` carries on a block of this kind, whose latest line is `previous`.
fn carries_on(kind: Kind, previous: Line, rest: [Line], items: [Frame]) -> Bool {
  if kind is :heading or rest[0].starts_paragraph() { return false }
  match rest[0].kind() {
    :paragraph => true
    :heading => false
    :item => not is_item(previous, rest, items)
  }
}

fn block_from(line: Line, depth: Size) -> Block {
  kind = line.kind()
  has_marker = kind is :heading | :item
  marker = if has_marker { line.words[0].text + line.words[1].space } else { "" }
  Block {
    frame: Frame { kind, gap: line.gap, margin: line.margin, marker, depth },
    words: line.words[Int(has_marker)..],
  }
}

pub fn split(all: [Word]) -> List<Block> {
  lines = lines_of(all)
  var blocks = List<Block>(), items = List<Frame>()
  for at, line in lines {
    if blocks.last() is some(block)
        and carries_on(block.frame.kind, lines[at - 1], lines[at..], items) {
      blocks[blocks.size - 1].words.extend(line.words)
      continue
    }

    items.retain(item => line.is_under(item))
    block = block_from(line, items.size)
    if block.frame.kind is :item { items.push(block.frame) }
    blocks.push(block)
  }

  blocks
}
