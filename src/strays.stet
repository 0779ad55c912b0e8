// Finds the marks that stand where they can't work. Those that can't drop a sentence work anywhere,
// and it's left to the caller to pass them.
import ./blocks { Block }
import ./markup { Plain }

pub table Stray | problem: Str {
  commented     | "is in an HTML comment, which readers don't see: move it out, or remove its braces"
}

// The stray marks of the sentence that's made of words `start..end`, by their offsets in its text.
pub fn find(block: Block, plain: Plain, start: Int, end: Int) -> Map<Int, Stray> {
  var found = Map<Int, Stray>(), offset = 0
  for at in start..end {
    word = block.words[at]
    if at > start { offset += word.space.size }
    for within, byte in word.text.bytes {
      if byte == '{' and plain.uncommented[at][within] != byte {
        found[offset + within] = :commented
      }
    }

    offset += word.text.size
  }

  found
}
