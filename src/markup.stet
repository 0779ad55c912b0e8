// Tells a block's own words from its code, its comments and its HTML tags, as a reader would.
// code.stet, comments.stet and tags.stet say what each of those looks like.
import ./blocks { Block }
import ./code
import ./comments
import ./connectives
import ./tags

type Kind = literal | code | tag(name: Text) | comment | connective

data Markup { kind: Kind, size: Int }

fn literal(size: Int) -> Markup { Markup { kind: :literal, size } }

fn markup_at(text: Str) -> Markup {
  first = text.chars.first() else panic("there's text left")
  match first {
    '\\' if text.get(1) is some('\\' | '<' | '`') => literal(2)
    '{' if connectives.opening(text) is some(connective) => Markup {
      kind: :connective,
      size: connective.mark.size,
    }
    '`' if code.inline_size(text) is some(size) => Markup { kind: :code, size }
    '`' => literal(code.backticks_at(text).size)
    '<' if comments.size_at(text) is some(size) => Markup { kind: :comment, size }
    '<' if tags.tag_at(text) is some(tag) => Markup { kind: :tag(tag.name), size: tag.size }
    else => literal(first.utf8_size())
  }
}

pub type Plain {
  // what a reader sees of each of the block's words, which may be nothing
  pub readonly words: List<Text>,
  pub readonly tags: List<Text>,  // the names of its opening and closing tags, in small letters
  uncommented: List<List<u8>>,    // each word as written, with a space for each byte of a comment
}

// Whether a word is more than punctuation, a comment or a line break.
pub fn Plain.is_wordy(self, word: Int) -> Bool {
  tags.shows_something(@uncommented[word].utf8() else panic("a comment is blanked out whole"))
}

// Whether words `start..end` are nothing but comments.
pub fn Plain.is_commented(self, start: Int, end: Int) -> Bool {
  @uncommented[start..end].all(word => word.trim().is_empty())
}

// Whether a comment hides the { at this byte of a word.
pub fn Plain.hides_brace(self, word: Int, within: Int) -> Bool { @uncommented[word][within] != '{' }

// A tag may end with a > on a line of its own, which is laid out with the next block.
pub fn tag_ending(all: [Block], at: Int) -> Str {
  if all[at].frame.margin.has('>') { "" } else { all.get(at + 1)?.frame.gap[..] else "" }
}

pub fn read(all: [Block]) -> List<Plain> {
  List.filled_by(all.size, at => read_block(all[at], tag_ending(all, at)))
}

// The block's last tag may end in `after`.
fn read_block(block: Block, after: Str) -> Plain {
  var text = "", extents = List<(Int, Int)>()
  for word in block.words {
    text.add(word.space.replace("\n{block.frame.margin}", "\n"))
    start = text.size
    if not word.is_fenced_code { text.add(word.text) }
    extents.push((start, text.size))
  }

  text.add(after)
  var plain = Plain { words: [], tags: [], uncommented: [] }, read_to = 0
  var uncommented = copy text.bytes
  for at, (start, end) in extents {
    var seen = ""
    read_to = max(read_to, start)
    while read_to < end {
      found = markup_at(text[read_to..])
      match found.kind {
        :literal => seen.add(text[read_to..read_to + found.size])
        :code => seen.add("code")  // It counts as a word, whatever is in it.
        :tag(name) => plain.tags.push(name)
        :comment => uncommented[read_to..read_to + found.size].fill(' ')
        :connective => {}
      }

      read_to += found.size
    }

    plain.words.push(seen)
    word = block.words[at]
    plain.uncommented.push(
      if word.is_fenced_code { word.text.bytes } else { uncommented[start..end] }
    )
  }

  plain
}
