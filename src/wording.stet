// Numbers as a story prints them.
import ./exact { Exact }

fn rounding_merges(values: [Exact], places: Size) -> Bool {
  values.any(a => values.any(b => a.is_below(b) and a.rounded(places).equals(b.rounded(places))))
}

// The fewest decimal places, from `wanted` up, at which different values still look different.
pub fn places_to_tell_apart(values: [Exact], wanted: Size) -> Size {
  var places = wanted
  while rounding_merges(values, places) { places += 1 }
  places
}
