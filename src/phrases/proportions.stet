// The marks that set one figure against another: {change}, {compare} and {share}.
part of phrases

// Shows how far `value` is from `base`. `size` is that as a proportion of `base`, without its sign.
fn Checker.note_difference(edit self, value: Exact, base: Exact, size: Exact) {
  sign = if value.is_below(base) { "-" } else { "+" }
  from = base.working()
  @note("({value.working()} - {from}) ÷ {from} = {sign}{size.percent_working()}")
}

fn Checker.note_steady(edit self, size: Exact) {
  @note(
    "{size.percent_working()} is under the {@edition.style.steady.percent_working()} for steady"
  )
}

fn Checker.percentage(edit self, proportion: Exact) -> Text {
  words = wording.percentage(proportion)
  @note("no landmark is near enough, and {proportion.percent_working()} is written as {words}")
  words
}

fn Checker.change(edit self, subject: Town, measure: Str, since: Int) -> Text {
  claim succeeds == support.has_change(measure, since, subject, @edition.year)
  claim if succeeds {
    meaning.says_change(result, measure, since, subject, @edition)
  }

  // Whatever the desk's thresholds, a reader is given nothing but the numbers for a change from
  // zero, or for one with a very small count behind it.
  claim if succeeds
      and figure_of(subject, measure, since) is some(base)
      and (base.value.top() == 0 or support.has_small_end(measure, since, subject, @edition)) {
    result == "stayed the same"
      or result.starts_with("rose from ")
      or result.starts_with("fell from ")
  }

  year = @edition.year
  refuse_unless_before(since, year)
  before = @look_up(subject, measure, since)
  after = @look_up(subject, measure, year)
  desk = @edition.style
  has_small_end = is_small(subject, measure, since, desk) or is_small(subject, measure, year, desk)
  match changes.judge(before.value, after.value, has_small_end, desk) {
    :unchanged => {
      @note("the two are exactly equal")
      "stayed the same"
    }
    :plain(direction, caution) => {
      if caution is :small_count {
        @note_if_small(subject, measure, since)
        @note_if_small(subject, measure, year)
      }

      @note(caution.explanation)
      first = @number(before, places_for(before, [before, after], measure, desk))
      second = @number(after, places_for(after, [before, after], measure, desk))
      "{direction.name} from {first} to {second}"
    }
    :measured(direction, size, scale) => {
      @note_difference(after.value, before.value, size)
      match scale {
        :steady => {
          @note_steady(size)
          "barely changed"
        }
        :landmark(found) => {
          @note(found.working(size, desk.change_margins))
          found.words()
        }
        :percentage => "{direction.name} by {@percentage(size)}"
      }
    }
  }
}

fn Checker.compare(edit self, scope: Scope) -> Text {
  claim succeeds == support.has_comparison(scope, @sentence, @town, @edition)
  claim if succeeds { meaning.says_comparison(result, scope, @town, @edition) }

  own = @look_up_unless_small(@town, scope.measure, "compared")
  @cover(scope)
  group = @edition.group(scope)
  if group.covered == 1 {
    fail Unsupported { reason: "no other town in the group has a figure" }
  }

  overall = @look_up_unless_small(group.total, scope.measure, "compared")
  match comparisons.judge(own, overall, @edition.style) {
    :impossible => fail Unsupported { reason: "a rate that isn't above zero isn't compared" }
    :equal => {
      @note("the two are exactly equal")
      "the same as"
    }
    :close(gap) => {
      @note_difference(own, overall, gap)
      @note_steady(gap)
      "about the same as"
    }
    :above(gap, landmark) => {
      @note_difference(own, overall, gap)
      found = landmark else return "{@percentage(gap)} above"
      @note(found.working(gap, @edition.style.change_margins))
      found.words()
    }
    :below(gap) => {
      @note_difference(own, overall, gap)
      "{@percentage(gap)} below"
    }
  }
}

fn Checker.share(edit self, part_measure: Str, whole_measure: Str) -> Text {
  claim succeeds == support.has_share(part_measure, whole_measure, @town, @edition.year)
  claim if succeeds {
    meaning.says_share(result, part_measure, whole_measure, @town, @edition)
  }

  part = @look_up(@town, part_measure, @edition.year)
  whole = @look_up(@town, whole_measure, @edition.year)
  desk = @edition.style
  (top, bottom) = (part.value.working(), whole.value.working())
  match shares.judge(part.value, whole.value, (part_measure, whole_measure), desk) {
    :impossible => fail Unsupported { reason: "{top} can't be a share of {bottom}" }
    :nothing => "none"
    :plain => {
      @note_if_small(@town, part_measure, @edition.year)
      @note_if_small(@town, whole_measure, @edition.year)
      @note("a very small count gets no fraction")
      places = places_out_of(part, whole, (part_measure, whole_measure), desk)
      "{@number(part, places.0)} out of {@number(whole, places.1)}"
    }
    :measured(size, landmark) => {
      @note("{top} ÷ {bottom} = {size.percent_working()}")
      found = landmark else return @percentage(size)
      @note(found.working(size, desk.share_margins))
      found.words()
    }
  }
}
