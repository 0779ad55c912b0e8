// Tells where a mark's words need a capital.
import unicode
import ./punctuation { is_no_break, is_opener }
import ./quotations
import ./stops
import ./tags

// Whether a word after this text would open a sentence. That may be one within a quotation or an
// aside, where the article isn't cut.
pub fn leads_to_sentence(before: Str) -> Bool {
  plain = stops.closed_up(tags.removed(before))
  if not plain.chars.any(char => unicode.is_letter(char) or char.is_digit()) { return true }
  (spaced, openers) = unicode.split_suffix_where(plain, is_opener)
  (earlier, space) = unicode.split_suffix_where(spaced, char => char.is_space())
  if space.chars.all(is_no_break) { return false }
  last = unicode.split_suffix_where(earlier, char => not char.is_space()).1
  (stops.is_lead_in(last) and openers.chars.any(quotations.can_open)) or stops.is_end(last, space)
}
