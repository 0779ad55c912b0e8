// Finds the marks that stand where they can't work. Those that can't drop a sentence work anywhere,
// and it's left to the caller to pass them.
import ./blocks { Block }
import ./markup { Plain }
import ./words { Word }

pub table Stray | problem: Str {
  commented     | "is in an HTML comment, which readers don't see: move it out, or remove its braces"
  early         | "comes before a heading, an item or a block quote: put it after the #, number, bullet or >"
  wordless      | "has no words after it in its own paragraph, heading or item: put it just before its sentence"
}

// Whether these words would make a heading or an item of a line that they began. An item's words
// may begin on the next line, if that's indented.
fn has_marker(rest: [Word]) -> Bool {
  rest is [first, second, ..]
    and blocks.kind_marked_by(first) is not none
    and (not second.starts_line() or second.space.ends_with("  ") or second.space.ends_with("\t"))
}

// How many block quotes this word's line is in.
fn quote_depth(block: Block, at: Int) -> Int {
  first = block.words[1..at + 1].last_where(word => word.starts_line())
  (first?.space else block.frame.margin).count(">")
}

// Whether any words follow the connective at `mark` in its own paragraph, heading or item. A block
// may carry on into an item or a quote, since the mark has no stop, but those words aren't its own.
fn has_words_after(block: Block, plain: Plain, mark: Int) -> Bool {
  for at in mark + 1..block.words.size {
    word = block.words[at]
    if word.starts_line()
        and (has_marker(block.words[at..]) or quote_depth(block, at) > quote_depth(block, mark)) {
      return false
    }

    if block.is_row() or word.is_fenced_code or plain.is_wordy(at) { return true }
  }

  false
}

// Whether what follows the connective at `mark` on its line would begin a block. A row's first cell
// may look like a marker.
fn is_early(block: Block, mark: Int) -> Bool {
  rest = block.words[mark + 1..]
  rest.first() is some(next)
    and not next.starts_line()
    and (words.begins_quote(next.text) or (has_marker(rest) and not block.is_row()))
}

// Why the mark at byte `within` of word `at` can't work there, or none if it can.
pub fn find(block: Block, plain: Plain, at: Int, within: Int, opens_sentence: Bool) -> Stray? {
  if plain.hides_brace(at, within) { return :commented }
  if block.words[at].connective is none { return none }
  if is_early(block, at) { return :early }
  if opens_sentence and not has_words_after(block, plain, at) { :wordless } else { none }
}
