// Landmarks are the round proportions that have words of their own, such as "doubled" or "a third".
import ./exact { Exact, less, same }

// `words` has {} where "nearly" or "more than" goes.
pub data Landmark { at: Exact, words: Text }

// How far short of a landmark, and how far past it, a value may be, as proportions of the landmark.
pub data Margins { nearly: Exact, more_than: Exact }

pub table Nearness | qualifier: Str {
  exactly          | ""
  nearly           | "nearly"
  more_than        | "more than"
}

pub data Match { landmark: Landmark, nearness: Nearness }

// |value - at| <= at × margin, with the denominators multiplied out.
spec fn is_within(value: Exact, at: Exact, margin: Exact) -> Bool {
  gap = value.top() * at.bottom() - at.top() * value.bottom()
  max(gap, -gap) * (at.bottom() * margin.bottom())
    <= (at.top() * margin.top()) * (value.bottom() * at.bottom())
}

// Whether it's true to call `value` exactly, nearly or more than `at`.
pub spec fn is_justified(nearness: Nearness, value: Exact, at: Exact, margins: Margins) -> Bool {
  match nearness {
    :exactly => same(value, at)
    :nearly => less(value, at) and is_within(value, at, margins.nearly)
    :more_than => less(at, value) and is_within(value, at, margins.more_than)
  }
}

pub fn distance(value: Exact, at: Exact) -> Exact { value.minus(at).abs() }

fn is_in_margin(value: Exact, at: Exact, margin: Exact) -> Bool {
  claim result == is_within(value, at, margin)

  not at.times(margin).is_below(distance(value, at))
}

fn nearness_to(value: Exact, at: Exact, margins: Margins) -> Nearness? {
  claim every nearness: Nearness {
    (result == nearness) == is_justified(nearness, value, at, margins)
  }

  if value.equals(at) { return :exactly }
  if value.is_below(at) {
    if is_in_margin(value, at, margins.nearly) { :nearly } else { none }
  } else {
    if is_in_margin(value, at, margins.more_than) { :more_than } else { none }
  }
}

// Returns the closest landmark whose margins take in `value`. Of two as close, it's the first.
pub fn closest(value: Exact, landmarks: [Landmark], margins: Margins) -> Match? {
  claim if result is some(found) {
    landmarks.has(found.landmark)
      and is_justified(found.nearness, value, found.landmark.at, margins)
  }

  var best: Match? = none
  for landmark in landmarks {
    nearness = nearness_to(value, landmark.at, margins) else continue
    if best is some(other)
        and not distance(value, landmark.at).is_below(distance(value, other.landmark.at)) {
      continue
    }

    best = Match { landmark, nearness }
  }

  best
}

pub fn Match.words(self) -> Text {
  @landmark.words.replace(`{}`, @nearness.qualifier).words().list().join(" ")
}

// The step on the checking sheet that shows why `value` earns these words.
pub fn Match.working(self, value: Exact, margins: Margins) -> Text {
  at = @landmark.at
  (side, margin) = match @nearness {
    :exactly => return "{value.percent_working()} is exactly the landmark"
    :nearly => ("short of", margins.nearly)
    :more_than => ("past", margins.more_than)
  }

  "{value.percent_working()} is {distance(value, at).as_percent().working()} points {side} the "
    + "landmark {at.percent_working()}, and \"{@nearness.qualifier}\" allows "
    + "{margin.percent_working()} of the landmark = {at.times(margin).as_percent().working()} points"
}
