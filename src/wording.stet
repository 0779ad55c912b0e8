// Numbers and words as a story prints them.
import unicode
import ./decimals
import ./exact { Exact }

// A whole percentage, with more places where it would otherwise round to 0% or 100%.
pub fn percentage(proportion: Exact) -> Text {
  percent = proportion.as_percent()
  "{percent.to_fixed(decimals.places_to_tell_apart([percent, exact.whole(0), exact.whole(100)], 0))}%"
}

pub fn capitalized(words: Str) -> Text {
  first = words.chars.first() else return ""
  "{unicode.title_char(first)}{words[first.utf8_size()..]}"
}

const ordinals: List<Text> = [
  "first", "second", "third", "fourth", "fifth", "sixth", "seventh", "eighth", "ninth", "tenth",
]

pub fn ordinal(place: Int) -> Text {
  if ordinals.get(place - 1) is some(word) { return word }
  suffix = match place % 10 {
    _ if 11 <= place % 100 <= 13 => "th"
    1 => "st"
    2 => "nd"
    3 => "rd"
    else => "th"
  }

  "{place.with_commas()}{suffix}"
}

expect [1, 10, 11, 12, 13, 14, 20, 21, 22, 23, 111, 1001].map(ordinal).join(" ")
  == "first tenth 11th 12th 13th 14th 20th 21st 22nd 23rd 111th 1,001st"

const cardinals: List<Text> = [
  "one", "two", "three", "four", "five", "six", "seven", "eight", "nine", "ten",
]

pub fn cardinal(count: Int) -> Text { cardinals.get(count - 1) else count.with_commas() }

const longest_list = 10

// Lists towns on a checking sheet. Hundreds of names would bury the arithmetic.
pub fn short_list(names: [Text]) -> Text {
  listed = names.first_items(longest_list).join(", ")
  if names.size > longest_list { "{listed} and {names.size - longest_list} more" } else { listed }
}
