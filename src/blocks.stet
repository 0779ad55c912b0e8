// Groups an article's words into paragraphs, headings and items, and sets each one's Markdown apart
// from its sentences.
import ./words { Word, is_sentence_end }

pub type Kind = paragraph | heading | item

// All of a block but its sentences. It's printed as long as one of them is.
pub data Frame {
  kind: Kind,
  gap: Text,     // the line breaks before it
  margin: Text,  // what its first line is indented by
  marker: Text,  // such as "# " or "- "
}

pub data Block { frame: Frame, words: List<Word> }

// A line that isn't blank.
type Line { gap: Str, margin: Str, words: List<Word> }

fn lines_of(all: [Word]) -> List<Line> {
  var lines = List<Line>()
  for word in all {
    if lines.is_empty() or word.starts_line() {
      indent = word.space.find_last('\n').map(at => at + 1) else 0
      lines.push(Line { gap: word.space[..indent], margin: word.space[indent..], words: [] })
    }

    lines[lines.size - 1].words.push(word)
  }

  lines
}

fn Line.starts_paragraph(self) -> Bool { @gap.count("\n") > 1 }
fn Line.last_word(self) -> Word { @words[@words.size - 1] }

// What the line is, if it's the first of a block.
fn Line.kind(self) -> Kind {
  [first, _, ..] = @words else return :paragraph
  if first.text.bytes.all(byte => byte == '#') { return :heading }
  if first.text is "-" | "*" | "•" { :item } else { :paragraph }
}

// Whether `line` carries on a block of this kind, whose latest line is `previous`.
fn carries_on(kind: Kind, previous: Line, line: Line) -> Bool {
  if kind is :heading or line.starts_paragraph() { return false }
  match line.kind() {
    :paragraph => true
    :heading => false

    // A line that was wrapped just before a dash isn't an item.
    :item => kind is not :item
      and not previous.last_word().text.ends_with(":")
      and not is_sentence_end(previous.last_word(), line.words[0])
  }
}

fn block_from(line: Line) -> Block {
  kind = line.kind()
  has_marker = kind is :heading | :item
  marker = if has_marker { line.words[0].text + line.words[1].space } else { "" }
  Block {
    frame: Frame { kind, gap: line.gap, margin: line.margin, marker },
    words: line.words[Int(has_marker)..],
  }
}

pub fn split(all: [Word]) -> List<Block> {
  lines = lines_of(all)
  var blocks = List<Block>()
  for at, line in lines {
    if blocks.last() is some(block) and carries_on(block.frame.kind, lines[at - 1], line) {
      blocks[blocks.size - 1].words.extend(line.words)
    } else {
      blocks.push(block_from(line))
    }
  }

  blocks
}
