// Finds code that's fenced by three or more backticks or tildes.
import unicode

const margin_chars = ascii_set(" \t>")

// The fence that a text begins with.
pub fn opening(text: Str) -> Str? {
  char = try text.chars.first()
  if char is not '`' | '~' { return none }
  fence = unicode.split_prefix_where(text, other => other == char).0
  if fence.size >= 3 { fence } else { none }
}

fn last_line(text: Str) -> Str { text.cut_last('\n').1 else text }

// Whether a text is followed by the start of a line, apart from its margin.
pub fn ends_in_margin(text: Str) -> Bool {
  text.has('\n') and last_line(text).trim_chars(margin_chars).is_empty()
}

// How many bytes of `rest` are fenced code, if that's what it begins with. `before` is the article
// up to there.
pub fn code_size(before: Str, rest: Str) -> Int? {
  fence = try opening(rest)
  (first_line, some(body)) = rest.cut('\n') else return none
  lead = last_line(before)
  follows_words = lead.chars.any(unicode.is_letter)
  if first_line[fence.size..].contains(fence)
      or (follows_words and first_line.words().count() > 1) {
    return none
  }

  // The code may have a fence of its own in it, so one that isn't alone on its line, at the opening
  // one's level, only closes it if nothing better does.
  var start = first_line.size + 1, untidy_end: Int? = none
  for line in body.split('\n') {
    margin = line[..line.skip(0, margin_chars)]
    text = unicode.split_suffix_where(line[margin.size..], char => char.is_space()).0
    is_level = margin.count(">") <= lead.count(">") and margin.size < lead.size + 4
    if text.starts_with(fence) and opening(text) == text and is_level {
      return start + margin.size + text.size
    }

    if untidy_end is none and not follows_words {
      if text.ends_with(fence) { untidy_end = start + margin.size + text.size }
      if text.starts_with(fence) { untidy_end = start + margin.size + fence.size }
    }

    start += line.size + 1
  }

  untidy_end
}
