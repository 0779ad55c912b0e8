// Decides what may be said about one figure as a fraction of another.
import ./exact { Exact, less }
import ./landmarks { Match, is_justified, passes_none_over }
import ./style { Style }

pub type Share =
  | impossible  // the part doesn't fit in the whole, or the whole is nothing
  | nothing
  | plain
  | measured(size: Exact, landmark: Match?)

// `measures` names the part's and the whole's.
pub fn judge(part: Exact, whole: Exact, measures: (Str, Str), desk: Style) -> Share {
  spec is_small =
    less(part, desk.small_count_of(measures.0)) or less(whole, desk.small_count_of(measures.1))

  claim (result is :impossible) == (whole.top() <= 0 or part.top() < 0 or less(whole, part))
  claim (result is :nothing) == (part.top() == 0 and whole.top() > 0)
  claim if result is :plain { is_small }
  claim if is_small { result is not :measured(_, _) }

  // The size is part ÷ whole, it's no more than everything, and its words are earned.
  claim if result is :measured(size, _) {
    size.top() * part.bottom() * whole.top() == part.top() * whole.bottom() * size.bottom()
  }

  claim if result is :measured(size, _) { 0 < size.top() <= size.bottom() }
  claim if result is :measured(size, some(found)) {
    desk.shares.has(found.landmark)
      and is_justified(found.nearness, size, found.landmark.at, desk.share_margins)
  }

  claim if result is :measured(size, choice) {
    passes_none_over(choice, size, desk.shares, desk.share_margins)
  }

  size = part.over(whole) else return :impossible
  if part.is_negative() or whole.is_below(part) { return :impossible }
  if not part.is_positive() { return :nothing }
  if desk.is_small(measures.0, part) or desk.is_small(measures.1, whole) { return :plain }
  :measured(size, landmarks.closest(size, desk.shares, desk.share_margins))
}
