// Tells which words can end a sentence.
import unicode
import ./connectives
import ./punctuation { is_closer, is_dash, is_no_break, without_openers }
import ./tags
import ./words { Word }

fn set_of(list: Str) -> Set<Text> { Set.of(list.words().map(word => Text(word))) }

// These come before a name or a number, so they never end a sentence.
const titles = set_of("""
  Mr Mrs Ms Mx Dr Prof Rev Fr St Mt Ft Cllr Coun Gov Sen Rep Hon Rt Gen Col Maj Capt Lt Sgt Det Insp
  Supt Ch Con Asst No Nos vs approx e.g i.e
  """)

// These may end a sentence, or may not.
const abbreviations = set_of("""
  Jan Feb Mar Apr Jun Jul Aug Sep Sept Oct Nov Dec Jr Sr Inc Ltd Co Corp Dept Ave Rd Blvd etc
  """)

// These only have a capital when they open a sentence.
const first_words = set_of("""
  A An The This That These Those There It Its He His She Her We Our They Their You And But Yet Then
  In On At By For Of If When While However Meanwhile
  """)

// Whether it's like J or U.S, without its last full stop.
fn is_initials(stem: Str) -> Bool {
  stem.split('.').all(part => part.char_count() == 1 and part.chars.all(unicode.is_letter))
}

// Whether it's like 5p.m, without its last full stop.
fn is_time(stem: Str) -> Bool {
  lower = stem.lower_ascii()
  (lower.strip_suffix("a.m") else lower.strip_suffix("p.m")) is some(hour)
    and hour.chars.last() is some(last)
    and last.is_digit()
}

fn after_last(text: Str, separator: Str) -> Str { text.cut_last_text(separator).1 else text }

// What follows a word's last dash, no-break space or tag.
fn last_part(word: Str) -> Str {
  untagged = tags.after_last(after_last(word, "&nbsp;"))
  unicode.split_suffix_where(untagged, char => not (is_dash(char) or is_no_break(char))).1
}

// Takes one piece off the end of a word: bold, a link's address, or a note such as [^1].
fn without_markdown(text: Str) -> Str? {
  if text.last_bytes(2) is "**" | "__" | "~~" { return text[..text.size - 2] }
  if text.ends_with(")")
      and text.cut_text("](") is (link, some(address))
      and address.count(")") == address.count("(") + 1 {
    return text[..link.size + 1]
  }

  (before, note) = (try text.strip_suffix("]")).cut_last('[')
  label = try note
  if label.starts_with("^") or label.parse_digits(10) is not none { before } else { none }
}

// A word up to where its stop would be, and whether that's in quotes, brackets, italics or a link.
fn up_to_stop(word: Str) -> (Str, Bool) {
  var bare = word, is_enclosed = false
  loop {
    if tags.cut_last(bare) is some((shorter, encloses)) {
      bare = shorter
      is_enclosed = is_enclosed or encloses
    } else if without_markdown(bare) is some(shorter) {
      bare = shorter
    } else if bare.chars.last() is some(last) and is_closer(last) {
      bare = bare[..bare.size - last.utf8_size()]
      is_enclosed = true
    } else {
      return (bare, is_enclosed)
    }
  }
}

pub fn is_lead_in(word: Str) -> Bool { up_to_stop(word).0.ends_with(":") }

// What a word's own stop says about the end of its sentence.
type Stop = absent | doubtful | sure

fn stop_of(word: Str) -> Stop {
  (bare, is_enclosed) = up_to_stop(word)

  // A quoted question is often followed by who asked it.
  if bare.ends_with("?") or bare.ends_with("!") {
    return if is_enclosed { :doubtful } else { :sure }
  }

  // That letter is no initial.
  if tags.ends_in_lone_letter(bare) { return :sure }
  unstopped = bare.strip_suffix(".") else return :absent
  stem = without_openers(last_part(unstopped))

  // Only a title counts after a slash, since N/A doesn't end in an initial.
  if titles.has(without_openers(after_last(stem, "/"))) { return :absent }
  is_shortened = abbreviations.has(stem) or is_initials(stem) or is_time(stem)
  if is_shortened { :doubtful } else { :sure }
}

// Whether a doubtful stop ends its sentence before this space and word. A new line isn't enough,
// since a line can be wrapped anywhere. Two spaces before it show that the writer meant it.
fn is_plainly_first(space: Str, word: Str) -> Bool {
  space.has('\n')
    and (space.starts_with("  ")
      or connectives.opening(word) is not none
      or first_words.has(word.trim_suffix(",")))
}

// Whether a sentence ends at this word, given the space after it. Leave out the next word if it
// isn't known.
pub fn is_end(word: Str, space: Str, next: Str = "") -> Bool {
  if next.chars.first() is some(first) and unicode.is_lower(first) { return false }
  match stop_of(closed_up(word)) {
    :absent => false
    :doubtful => is_plainly_first(space, next)
    :sure => true
  }
}

// Takes out the spaces just inside « and », so that they're read as other quotation marks are.
pub fn closed_up(text: Str) -> Text {
  if text.is_ascii() or not (text.contains("«") or text.contains("»")) { return text }
  var tight = ""
  for char in text.chars {
    if char == '»' {
      tight.truncate(unicode.split_suffix_where(tight, other => other.is_space()).0.size)
    }

    if not (char.is_space() and tight.ends_with("«")) { tight.push_char(char) }
  }

  tight
}

// Whether it's a » with nothing but markup, which a space has parted from the word that it closes.
fn is_spaced_closer(word: Word) -> Bool {
  word.text.starts_with("»") and up_to_stop(word.text).0.is_empty() and word.space.count("\n") < 2
}

// Sets the `ending` of each of an article's words. A spaced » is read together with the word that
// it closes, as if there were no space.
pub fn find_endings(edit all: [Word]) {
  var closed: Str = ""
  for at in 0..all.size - 1 {
    (word, next) = (all[at], all[at + 1])
    if at > 0 and is_spaced_closer(word) {
      if is_end(closed + word.text, next.space, next.text) { all[at].ending = :earlier_stop }
    } else {
      closed = word.text
      if word.is_fenced_code or is_end(word.text, next.space, next.text) { all[at].ending = :own }
    }
  }
}
