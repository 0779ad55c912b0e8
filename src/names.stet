// Names as people type them, reduced to a form that can be compared or used in a file's name.
import unicode

fn is_separator(char: Char) -> Bool {
  char.is_space() or char.is_unsafe_to_print() or unicode.is_punctuation_or_symbol(char)
}

fn words_joined(name: Str, joiner: Str) -> Text {
  key = unicode.name_key(name)
  unicode.split_where(key, is_separator).filter(word => not word.is_empty()).join(joiner)
}

// The name by which a story refers to a column: "Cycle thefts" is cycle_thefts.
pub fn column_key(name: Str) -> Text { words_joined(name, "_") }

// The name of a town's files: "St. Ives" is st-ives.
pub fn town_key(name: Str) -> Text { words_joined(name, "-") }

// What's left of a region's name without its case, punctuation and spaces.
pub fn region_key(name: Str) -> Text { words_joined(name, "") }

// Such as a zero-width space or a soft hyphen, which come with text that's pasted from a web page.
fn is_invisible(char: Char) -> Bool {
  unicode.is_default_ignorable(char) or unicode.category(char) is :format
}

pub fn without_invisible(name: Str) -> Text { unicode.split_where(name, is_invisible).join("") }

// A name for a message, with each invisible character spelled out, as in North<U+200B>.
pub fn spelled_out(name: Str) -> Text {
  name.chars
    .map(char => if is_invisible(char) { "<U+{Int(char).hex(4).upper_ascii()}>" } else { "{char}" })
    .join("")
}

expect column_key(" Cycle thefts (%) ") == "cycle_thefts"
expect column_key("cycle_thefts") == "cycle_thefts"
expect town_key("St. Ives") == "st-ives"
expect town_key("../Ynys Mo\u{302}n") == "ynys-môn"
expect region_key("N.E. Coast") == region_key("ne coast")
