// Chooses how many decimal places a number is written to.
import ./exact { Exact }
import ./figures { Figure }
import ./style { Style }

fn rounding_merges(values: [Exact], places: Size) -> Bool {
  values.any(a => values.any(b => a.is_below(b) and a.rounded(places).equals(b.rounded(places))))
}

// The fewest decimal places, from `wanted` up, at which different values still look different.
pub fn places_to_tell_apart(values: [Exact], wanted: Size) -> Size {
  var places = wanted
  while rounding_merges(values, places) { places += 1 }
  places
}

// How many places a figure is written to: the table's, or a rate's or the desk's. It adds places
// where rounding would turn something into nothing, or make two of the figures in `shown` look the
// same.
pub fn places_for(figure: Figure, shown: [Figure], measure: Str, desk: Style) -> Size {
  if not desk.places.has(measure) and not desk.rates.has(measure) { return figure.places }
  wanted = desk.places.get(measure) else figure.places
  places_to_tell_apart(shown.map(other => other.value) + [exact.whole(0)], wanted)
}

// The two measures may be rounded differently. Where that would make some look like all, or all
// look like more or less, they're written as the table has them.
pub fn places_out_of(
  part: Figure,
  whole: Figure,
  measures: (Str, Str),
  desk: Style,
) -> (Size, Size) {
  places =
    (places_for(part, [part], measures.0, desk), places_for(whole, [whole], measures.1, desk))
  (top, bottom) = (part.value.rounded(places.0), whole.value.rounded(places.1))
  is_true = if part.value.equals(whole.value) { top.equals(bottom) } else { top.is_below(bottom) }
  if is_true { places } else { (part.places, whole.places) }
}
