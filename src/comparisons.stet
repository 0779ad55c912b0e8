// Decides what may be said about a town's rate against its group's.
import ./exact { Exact, less, same }
import ./landmarks { Match, is_justified, passes_none_over }
import ./style { Style }

// A gap is a proportion of the group's rate.
pub type Comparison =
  | impossible  // one of the rates isn't above zero
  | equal
  | close(gap: Exact)
  | above(gap: Exact, landmark: Match?)
  | below(gap: Exact)

pub fn judge(own: Exact, group: Exact, desk: Style) -> Comparison {
  claim (result is :impossible) == (own.top() <= 0 or group.top() <= 0)
  claim (result is :equal) == (own.top() > 0 and same(own, group))

  // No town is said to be on the wrong side of its group.
  claim if result is :above(_, _) { less(group, own) }
  claim if result is :below(_) { less(own, group) }

  // The gap is |own - group| ÷ group, and its words are earned.
  claim if result is :close(gap) | :above(gap, _) | :below(gap) {
    difference = own.top() * group.bottom() - group.top() * own.bottom()
    gap.top() * own.bottom() * group.top() == max(difference, -difference) * gap.bottom()
      and (result is :close(_)) == less(gap, desk.steady)
  }

  claim if result is :above(gap, some(found)) {
    desk.aboves.has(found.landmark)
      and is_justified(found.nearness, gap, found.landmark.at, desk.change_margins)
  }

  claim if result is :above(gap, choice) {
    passes_none_over(choice, gap, desk.aboves, desk.change_margins)
  }

  if not own.is_positive() { return :impossible }
  gap = own.minus(group).abs().over(group) else return :impossible
  if own.equals(group) { return :equal }
  if gap.is_below(desk.steady) { return :close(gap) }
  if own.is_below(group) { return :below(gap) }
  :above(gap, landmarks.closest(gap, desk.aboves, desk.change_margins))
}
