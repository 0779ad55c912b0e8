// Decides what may be said about one figure as a fraction of another.
import ./exact { Exact, less }
import ./landmarks { Match, is_justified }
import ./style { Style }

pub type Share =
  | impossible  // the part doesn't fit in the whole, or the whole is nothing
  | nothing
  | plain
  | measured(size: Exact, landmark: Match?)

// `is_small` says whether either figure rests on a very small count.
pub fn judge(part: Exact, whole: Exact, is_small: Bool, desk: Style) -> Share {
  claim (result is :impossible) == (whole.top() <= 0 or part.top() < 0 or less(whole, part))
  claim (result is :nothing) == (part.top() == 0 and whole.top() > 0)
  claim if result is :plain { is_small }

  // The size is part ÷ whole, it's no more than everything, and its words are earned.
  claim if result is :measured(size, landmark) {
    not is_small
      and size.top() * part.bottom() * whole.top() == part.top() * whole.bottom() * size.bottom()
      and 0 < size.top() <= size.bottom()
      and if landmark is some(found) {
        desk.shares.has(found.landmark)
          and is_justified(found.nearness, size, found.landmark.at, desk.share_margins)
      }
  }

  size = part.over(whole) else return :impossible
  if part.is_negative() or whole.is_below(part) { return :impossible }
  if not part.is_positive() { return :nothing }
  if is_small { return :plain }
  :measured(size, landmarks.closest(size, desk.shares, desk.share_margins))
}
