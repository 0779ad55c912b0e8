// Landmarks are the round proportions that have words of their own, such as "doubled" or "a third".
import ./exact { Exact, less, same }

// `words` has {} where "nearly" or "more than" goes.
pub data Landmark { at: Exact, words: Text }

// How far short of a landmark, and how far past it, a value may be, as proportions of the landmark.
pub data Margins { nearly: Exact, more_than: Exact }

pub table Nearness | qualifier: Str {
  exactly          | ""
  nearly           | "nearly"
  more_than        | "more than"
}

pub data Match { landmark: Landmark, nearness: Nearness }

// |value - at| <= at × margin, with the denominators multiplied out.
spec fn is_within(value: Exact, at: Exact, margin: Exact) -> Bool {
  gap = value.top() * at.bottom() - at.top() * value.bottom()
  max(gap, -gap) * (at.bottom() * margin.bottom())
    <= (at.top() * margin.top()) * (value.bottom() * at.bottom())
}

// Whether it's true to call `value` exactly, nearly or more than `at`.
pub spec fn is_justified(nearness: Nearness, value: Exact, at: Exact, margins: Margins) -> Bool {
  match nearness {
    :exactly => same(value, at)
    :nearly => less(value, at) and is_within(value, at, margins.nearly)
    :more_than => less(at, value) and is_within(value, at, margins.more_than)
  }
}

pub spec fn is_in_range(value: Exact, at: Exact, margins: Margins) -> Bool {
  opaque
  is_justified(:exactly, value, at, margins)
    or is_justified(:nearly, value, at, margins)
    or is_justified(:more_than, value, at, margins)
}

// |value - a| < |value - b|, with the denominators multiplied out.
pub spec fn is_closer(value: Exact, a: Exact, b: Exact) -> Bool {
  opaque
  to_a = value.top() * a.bottom() - a.top() * value.bottom()
  to_b = value.top() * b.bottom() - b.top() * value.bottom()
  max(to_a, -to_a) * b.bottom() < max(to_b, -to_b) * a.bottom()
}

// A landmark that's in range is never passed over for a percentage, or for one that's further off.
pub spec fn passes_none_over(
  choice: Match?,
  value: Exact,
  landmarks: [Landmark],
  margins: Margins,
) -> Bool {
  every landmark in landmarks {
    if is_in_range(value, landmark.at, margins) {
      choice is some(found) and not is_closer(value, landmark.at, found.landmark.at)
    }
  }
}

pub fn distance(value: Exact, at: Exact) -> Exact { value.minus(at).abs() }

fn is_nearer(value: Exact, a: Exact, b: Exact) -> Bool {
  claim result == is_closer(value, a, b)

  (to_a, to_b) = (distance(value, a), distance(value, b))
  proof factor_cancels(to_a.top(), b.bottom(), to_b.top(), a.bottom(), value.bottom())
  to_a.is_below(to_b)
}

proof fn factor_cancels(a: Int, b: Int, c: Int, d: Int, factor: Int) {
  require factor > 0
  claim (a * (factor * b) < c * (factor * d)) == (a * b < c * d)
}

proof fn closer_is_transitive(value: Exact, a: Exact, b: Exact, c: Exact) {
  require is_closer(value, a, b), is_closer(value, b, c)
  claim is_closer(value, a, c)
}

fn is_in_margin(value: Exact, at: Exact, margin: Exact) -> Bool {
  claim result == is_within(value, at, margin)

  not at.times(margin).is_below(distance(value, at))
}

fn nearness_to(value: Exact, at: Exact, margins: Margins) -> Nearness? {
  claim every nearness: Nearness {
    (result == nearness) == is_justified(nearness, value, at, margins)
  }

  claim (result is not none) == is_in_range(value, at, margins)

  if value.equals(at) { return :exactly }
  if value.is_below(at) {
    if is_in_margin(value, at, margins.nearly) { :nearly } else { none }
  } else {
    if is_in_margin(value, at, margins.more_than) { :more_than } else { none }
  }
}

// Returns the closest landmark whose margins take in `value`. Of two as close, it's the first.
pub fn closest(value: Exact, landmarks: [Landmark], margins: Margins) -> Match? {
  claim if result is some(found) {
    landmarks.has(found.landmark)
      and is_justified(found.nearness, value, found.landmark.at, margins)
  }

  claim passes_none_over(result, value, landmarks, margins)

  var best: Match? = none
  for index, landmark in landmarks {
    invariant every passed in landmarks[..index] {
      if is_in_range(value, passed.at, margins) {
        best is some(found) and not is_closer(value, passed.at, found.landmark.at)
      }
    }

    nearness = nearness_to(value, landmark.at, margins) else continue
    if best is some(other) {
      if not is_nearer(value, landmark.at, other.landmark.at) { continue }
      prove every passed in landmarks {
        if is_closer(value, passed.at, landmark.at) {
          is_closer(value, passed.at, other.landmark.at)
        }
      } by {
        closer_is_transitive(value, passed.at, landmark.at, other.landmark.at)
      }
    }

    best = Match { landmark, nearness }
  }

  best
}

pub fn Match.words(self) -> Text {
  @landmark.words.replace(`{}`, @nearness.qualifier).words().list().join(" ")
}

// The step on the checking sheet that shows why `value` earns these words.
pub fn Match.working(self, value: Exact, margins: Margins) -> Text {
  at = @landmark.at
  (side, margin) = match @nearness {
    :exactly => return "{value.percent_working()} is exactly the landmark"
    :nearly => ("short of", margins.nearly)
    :more_than => ("past", margins.more_than)
  }

  "{value.percent_working()} is {distance(value, at).as_percent().working()} points {side} the "
    + "landmark {at.percent_working()}, and \"{@nearness.qualifier}\" allows "
    + "{margin.percent_working()} of the landmark = {at.times(margin).as_percent().working()} points"
}
