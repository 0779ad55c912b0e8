// Numbers and words as a story prints them.
import unicode
import ./exact { Exact }

fn rounding_merges(values: [Exact], places: Size) -> Bool {
  values.any(a => values.any(b => a.is_below(b) and a.rounded(places).equals(b.rounded(places))))
}

// The fewest decimal places, from `wanted` up, at which different values still look different.
pub fn places_to_tell_apart(values: [Exact], wanted: Size) -> Size {
  var places = wanted
  while rounding_merges(values, places) { places += 1 }
  places
}

// A whole percentage, with more places where it would otherwise round to 0% or 100%.
pub fn percentage(proportion: Exact) -> Text {
  percent = proportion.as_percent()
  "{percent.to_fixed(places_to_tell_apart([percent, exact.whole(0), exact.whole(100)], 0))}%"
}

pub fn capitalized(words: Str) -> Text {
  first = words.chars.first() else return ""
  "{unicode.title_char(first)}{words[first.utf8_size()..]}"
}
