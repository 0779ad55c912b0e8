// Finds HTML comments. They don't nest, so the first --> after one opens is its end, and one that's
// never closed is no comment.
const opener = "<!--"
const closer = "-->"

// The size of the comment that a text begins with.
pub fn size_at(text: Str) -> Int? {
  if not text.starts_with(opener) { return none }
  (comment, some(_)) = text.cut_text(closer) else return none
  comment.size + closer.size
}

// Whether a word leaves a comment open, which the rest of the article closes.
//
// Words are cut before there are blocks to find code and tags in. So unlike markup.read, this is
// also taken in by a <!-- that's in code, in a tag or after a \. That hides nothing, but it makes
// one word of all up to the next -->.
pub fn is_left_open(word: Str, rest: Str) -> Bool {
  if not word.has('<') { return false }
  (word.cut_last_text(closer).1 else word).contains(opener) and rest.contains(closer)
}
