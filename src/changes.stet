// Decides what may be said about the change between two figures.
import ./exact { Exact, less, same }
import ./landmarks { Match, is_justified, passes_none_over }
import ./style { Style }

pub type Direction = rose | fell

// Why a change gets only its plain numbers.
pub table Caution | explanation: Str {
  from_zero       | "a change from zero has no percentage"
  negative        | "a change with a negative figure has no percentage"
  small_count     | "a very small count gets no percentage"
}

pub type Scale = steady | landmark(Match) | percentage

pub type Change =
  | unchanged
  | plain(direction: Direction, caution: Caution)
  | measured(direction: Direction, size: Exact, scale: Scale)

fn scale_of(size: Exact, direction: Direction, desk: Style) -> Scale {
  if size.is_below(desk.steady) { return :steady }
  candidates = if direction is :rose { desk.rises[..] } else { desk.falls[..] }
  :landmark(landmarks.closest(size, candidates, desk.change_margins) else return :percentage)
}

// `is_small` says whether the count behind either figure is very small.
pub fn judge(before: Exact, after: Exact, is_small: Bool, desk: Style) -> Change {
  // A change from zero, with a negative figure or with a very small count never gets a percentage
  // or a landmark.
  claim if before.top() <= 0 or after.top() < 0 or is_small { result is not :measured(_, _, _) }

  // Any other change does.
  claim if before.top() > 0 and after.top() >= 0 and not is_small { result is not :plain(_, _) }

  claim (result is :unchanged) == same(before, after)
  claim if result is :plain(direction, _) | :measured(direction, _, _) {
    if direction is :rose { less(before, after) } else { less(after, before) }
  }

  // The size is |after - before| ÷ before, and its words are earned.
  claim if result is :measured(direction, size, scale) {
    gap = after.top() * before.bottom() - before.top() * after.bottom()
    size.top() * after.bottom() * before.top() == max(gap, -gap) * size.bottom()
      and (scale is :steady) == less(size, desk.steady)
      and if scale is :landmark(found) {
        (if direction is :rose {
          desk.rises.has(found.landmark)
        } else {
          desk.falls.has(found.landmark)
        }) and is_justified(found.nearness, size, found.landmark.at, desk.change_margins)
      }
  }

  claim if result is :measured(direction, size, scale) and scale is not :steady {
    choice = if scale is :landmark(found) { some(found) } else { none }
    known = if direction is :rose { desk.rises[..] } else { desk.falls[..] }
    passes_none_over(choice, size, known, desk.change_margins)
  }

  if before.equals(after) { return :unchanged }
  direction: Direction = if before.is_below(after) { :rose } else { :fell }
  if before.is_negative() or after.is_negative() { return :plain(direction, :negative) }
  size = after.minus(before).abs().over(before) else return :plain(direction, :from_zero)
  if is_small { return :plain(direction, :small_count) }
  :measured(direction, size, scale_of(size, direction, desk))
}
