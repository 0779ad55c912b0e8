// Groups an article's words into paragraphs, headings, items and rows, and sets each one's Markdown
// apart from its sentences.
import ./connectives { Connective }
import ./stops
import ./words { Word }

pub type Kind =
  | paragraph
  | heading
  | item
  | column_headings  // a table's first row
  | row
  | rule  // a line across the page

// All of a block but its sentences. It's printed as long as one of them is.
pub data Frame {
  kind: Kind,
  gap: Text,                // the line breaks before it
  margin: Text,             // the indentation of its first line, with any > that quotes it
  marker: Text,             // such as "# ", "- " or "2. "
  ending: Text,             // such as the line under a heading
  depth: Size,              // how many items it's indented under
  connective: Connective?,  // that its first sentence opens with
}

// The number in a marker such as 2. or 2). Markdown allows nine digits.
pub fn item_number(marker: Str) -> Int? {
  digits = try (marker.trim().strip_suffix(".") else marker.trim().strip_suffix(")"))
  if digits.size > 9 { none } else { digits.parse_digits(10) }
}

pub data Block { frame: Frame, words: List<Word> }

pub fn Block.is_row(self) -> Bool { @frame.kind is :column_headings | :row }

// A line that isn't blank.
type Line { gap: Str, margin: Str, words: List<Word> }

fn lines_of(all: [Word]) -> List<Line> {
  var lines = List<Line>()
  for word in all {
    if lines.is_empty() or word.starts_line() {
      indent = word.space.find_last('\n').map(at => at + 1) else 0
      lines.push(Line { gap: word.space[..indent], margin: word.space[indent..], words: [] })
    }

    lines[lines.size - 1].words.push(word)
  }

  lines
}

const rule_chars = ascii_set("-*_")
const underline_chars = ascii_set("=-")
const divider_chars = ascii_set("|-:")

fn is_hashes(word: Word) -> Bool { word.text.bytes.all(byte => byte == '#') }

fn Line.starts_paragraph(self) -> Bool { @gap.count("\n") > 1 }
fn Line.last_word(self) -> Word { @words[@words.size - 1] }
fn Line.ends_code(self) -> Bool { @last_word().is_fenced_code }

// The line without its whitespace, if it's made of these characters alone.
fn Line.only(self, set: AsciiSet) -> Text? {
  if not @words.all(word => word.text.skip(0, set) == word.text.size) { return none }
  @words.map(word => word.text).join("")
}

fn Line.is_rule(self) -> Bool {
  @only(rule_chars) is some(text) and text.size >= 3 and text.bytes.all(byte => byte == text[0])
}

// Whether it makes a heading of the paragraph above it.
fn Line.is_underline(self) -> Bool {
  not @starts_paragraph()
    and @words.size == 1
    and @only(underline_chars) is some(text)
    and text.size >= 2
}

// Whether it makes a table of the line above it, as |---|--:| does.
fn Line.is_divider(self) -> Bool {
  not @starts_paragraph() and @only(divider_chars) is some(text) and text.has('|') and text.has('-')
}

// What this word begins, if it's the first of several on a line.
pub fn kind_marked_by(word: Word) -> Kind? {
  if is_hashes(word) { return :heading }
  is_bullet = word.text is "-" | "*" | "+" | "•"
  if is_bullet or item_number(word.text) is not none { :item } else { none }
}

// What the line is by its own look, if it's the first of a block.
fn Line.kind(self) -> Kind {
  if @is_rule() { return :rule }
  if @words[0].text.starts_with("|") { return :row }
  [first, _, ..] = @words else return :paragraph
  kind_marked_by(first) else :paragraph
}

fn Line.number(self) -> Int? { item_number(@words[0].text) }

fn Line.is_item_like(self, other: Line) -> Bool {
  @kind() is :item and (@number() is none) == (other.number() is none)
}

pub fn is_indented_under(margin: Str, outer_margin: Str) -> Bool {
  extra = margin.strip_prefix(outer_margin) else return false
  extra.starts_with("  ") or extra.has('\t')
}

fn Line.is_under(self, item: Frame) -> Bool { is_indented_under(@margin, item.margin) }

// Whether a sentence can't be running on from this line to the next.
fn Line.is_finished(self) -> Bool {
  last = @last_word()
  last.ending is not :runs_on or stops.is_lead_in(last.text)
}

// Whether a line that begins like an item is one, and not a sentence that was wrapped just before a
// dash or a number. `rest` is the lines from this one on, and `items` those that are still open.
fn is_item(previous: Line, rest: [Line], items: [Frame]) -> Bool {
  line = rest[0]
  if previous.is_finished() { return true }

  // The number that follows 9 may be 10 or 12, but 2019 is a year.
  if line.number() is some(number) and number != 1 {
    return items.any(
      item => item_number(item.marker) is some(before)
        and not line.is_under(item)
        and number < 10 * (before + 1)
    )
  }

  // Otherwise it takes two to make a list.
  next = rest[1..].first_where(later => later.is_item_like(line) or later.starts_paragraph())
  not items.is_empty() or (next is some(later) and later.is_item_like(line))
}

// What the first of `rest` is if it's the first of a block, given the block before it.
fn kind_of(rest: [Line], previous: Kind?) -> Kind {
  line = rest[0]
  if rest.get(1) is some(next) and next.is_divider() { return :column_headings }
  is_in_table = previous is some(:column_headings | :row) and not line.starts_paragraph()
  if is_in_table and line.words.any(word => word.text.has('|')) { :row } else { line.kind() }
}

// Whether the first of `rest` carries on a paragraph or an item, whose latest line is `previous`.
fn carries_on(previous: Line, rest: [Line], items: [Frame]) -> Bool {
  if rest[0].starts_paragraph() or rest[0].is_underline() { return false }

  // Code isn't part of a heading that follows it.
  if previous.ends_code() and rest.get(1) is some(next) and next.is_underline() { return false }
  match kind_of(rest, none) {
    :paragraph =>
      rest[0].margin.count(">") <= previous.margin.count(">") or not previous.is_finished()
    :item => not is_item(previous, rest, items)
    :heading | :column_headings | :row | :rule => false
  }
}

// How many of `rest` hold the sentences of a block that opens with the first.
fn line_count(kind: Kind, rest: [Line], items: [Frame]) -> Int {
  if kind is not :paragraph | :item { return 1 }
  var count = 1
  while count < rest.size and carries_on(rest[count - 1], rest[count..], items) { count += 1 }
  count
}

fn as_written(run: [Word]) -> Text { run.map(word => word.space + word.text).join("") }

pub fn split(all: [Word]) -> List<Block> {
  lines = lines_of(all)
  var blocks = List<Block>(), items = List<Frame>(), at = 0
  while lines.get(at) is some(line) {
    items.retain(item => line.is_under(item))
    kind = kind_of(lines[at..], blocks.last()?.frame.kind)
    has_marker = kind is :heading | :item
    marker = if has_marker { line.words[0].text + line.words[1].space } else { "" }
    var frame = Frame {
      kind,
      gap: line.gap,
      margin: line.margin,
      marker,
      ending: "",
      depth: items.size,
      connective: line.words[Int(has_marker)].connective,
    }

    if kind is :item { items.push(frame) }

    count = line_count(kind, lines[at..], items)
    var body =
      line.words[Int(has_marker)..] + lines[at + 1..at + count].flat_map(later => later.words)
    at += count
    if kind is :heading and body.size > 1 and is_hashes(body[body.size - 1]) {
      frame.ending = as_written(body.split_off(body.size - 1))
    } else if lines.get(at) is some(next)
        and (kind is :column_headings
          or (kind is :paragraph and next.is_underline() and not lines[at - 1].ends_code())) {
      frame.ending = as_written(next.words)
      at += 1
    }

    blocks.push(Block { frame, words: body })
  }

  blocks
}
