// When the figures support a mark, as README.md says it. These terms are only for claims, and call
// none of the code that they judge.
import ./editions { Edition }
import ./exact { Exact, same }
import ./figures { Figure, Town, Year }
import ./groups { Across, Scope }
import ./marks { Mark, When }
import ./ranks { End, is_ahead }
import ./style { Style, is_small_count }

pub spec fn figure_of(town: Town, measure: Str, year: Int) -> Figure? {
  (try town.series.get(measure)).get(year)
}

pub spec fn year_of(when: When, story_year: Int) -> Int {
  match when {
    :this_year => story_year
    :previous_year => story_year - 1
    :year(year) => year
  }
}

// A rate is very small just when its count is, whatever its own size.
pub spec fn is_small(town: Town, measure: Str, year: Int, desk: Style) -> Bool {
  column = if desk.rates.get(measure) is some(rate) { rate.count[..] } else { measure }
  figure_of(town, column, year) is some(count)
    and is_small_count(count.value, desk.small_counts.get(column) else desk.small_count)
}

pub spec fn scope_of(measure: Str, across: Across, since: When?, town: Town, year: Year) -> Scope {
  Scope {
    measure,
    region: if across is :region { town.region } else { none },
    since: if since is some(when) { year_of(when, year) } else { none },
  }
}

pub spec fn is_member(town: Town, scope: Scope) -> Bool {
  scope.region is none or town.region == scope.region
}

pub spec fn is_covered(town: Town, scope: Scope, year: Int) -> Bool {
  is_member(town, scope)
    and figure_of(town, scope.measure, year) is not none
    and if scope.since is some(since) { figure_of(town, scope.measure, since) is not none }
}

pub spec fn covered_count(scope: Scope, edition: Edition) -> Int {
  edition.table.towns.count(town => is_covered(town, scope, edition.year))
}

pub spec fn has_count(scope: Scope, edition: Edition) -> Bool {
  covered_count(scope, edition) > 0 and if scope.since is some(since) { since < edition.year }
}

// Some town is covered, and either all the group's are, or the sentence says how many.
pub spec fn has_cover(scope: Scope, sentence: [Mark], town: Town, edition: Edition) -> Bool {
  is_whole_group = every other in edition.table.towns {
    if is_member(other, scope) { is_covered(other, scope, edition.year) }
  }

  gives_count = any mark in sentence {
    mark is :ranked(measure, since, across)
      and scope_of(measure, across, since, town, edition.year) == scope
  }

  has_count(scope, edition) and (is_whole_group or gives_count)
}

// Whose figures a mark gives: the town's, or its group's total.
pub spec fn subject_of(
  measure: Str,
  across: Across?,
  since: When?,
  town: Town,
  edition: Edition,
) -> Town? {
  group = across else return town
  (try edition.groups.get(scope_of(measure, group, since, town, edition.year))).total
}

pub spec fn may_speak_of(
  measure: Str,
  across: Across?,
  since: When?,
  sentence: [Mark],
  town: Town,
  edition: Edition,
) -> Bool {
  group = across else return true
  has_cover(scope_of(measure, group, since, town, edition.year), sentence, town, edition)
}

// The figure that `other` is ranked by against `town`. A town isn't its own rival.
pub spec fn rival_figure(other: Town, town: Town, scope: Scope, year: Int) -> Figure? {
  if other.key == town.key or not is_member(other, scope) {
    none
  } else {
    figure_of(other, scope.measure, year)
  }
}

pub spec fn rival_values(towns: [Town], town: Town, scope: Scope, year: Int) -> [Exact] {
  towns.filter_map(other => rival_figure(other, town, scope, year).map(figure => figure.value))
}

pub spec fn has_rank(scope: Scope, sentence: [Mark], town: Town, edition: Edition) -> Bool {
  own = figure_of(town, scope.measure, edition.year) else return false
  not is_small(town, scope.measure, edition.year, edition.style)
    and has_cover(scope, sentence, town, edition)
    and any other in edition.table.towns {
      rival_figure(other, town, scope, edition.year) is some(rival)
        and not same(rival.value, own.value)
    }
}

// Every year from `first` to the story's has a figure, and none of them beats the story's.
pub spec fn is_unbeaten(first: Int, end: End, measure: Str, town: Town, year: Int) -> Bool {
  figure_of(town, measure, year) is some(own) and every past in first..year {
    figure_of(town, measure, past) is some(earlier) and not is_ahead(end, earlier.value, own.value)
  }
}

// Those years are also enough for the desk, aren't all equal, and aren't all very small counts.
pub spec fn is_record(first: Int, end: End, measure: Str, town: Town, edition: Edition) -> Bool {
  year = edition.year
  own = figure_of(town, measure, year) else return false
  is_unbeaten(first, end, measure, town, year)
    and year - first + 1 >= edition.style.record_years
    and (any past in first..year {
      figure_of(town, measure, past) is some(earlier) and is_ahead(end, own.value, earlier.value)
    })
    and any past in first..=year { not is_small(town, measure, past, edition.style) }
}

pub spec fn has_record(measure: Str, named_end: End?, town: Town, edition: Edition) -> Bool {
  any first: Int {
    (named_end != :lowest and is_record(first, :highest, measure, town, edition))
      or (named_end != :highest and is_record(first, :lowest, measure, town, edition))
  }
}

pub spec fn has_change(measure: Str, since: Int, town: Town, year: Int) -> Bool {
  since < year
    and figure_of(town, measure, since) is not none
    and figure_of(town, measure, year) is not none
}

pub spec fn has_small_end(measure: Str, since: Int, town: Town, edition: Edition) -> Bool {
  is_small(town, measure, since, edition.style)
    or is_small(town, measure, edition.year, edition.style)
}

pub spec fn has_share(part_measure: Str, whole_measure: Str, town: Town, year: Int) -> Bool {
  part = figure_of(town, part_measure, year) else return false
  whole = figure_of(town, whole_measure, year) else return false
  whole.value.top() > 0 and part.value.top() >= 0 and not exact.less(whole.value, part.value)
}

pub spec fn is_comparable(subject: Town, measure: Str, edition: Edition) -> Bool {
  figure_of(subject, measure, edition.year) is some(rate)
    and rate.value.top() > 0
    and not is_small(subject, measure, edition.year, edition.style)
}

// The group's figure includes the town, so it has to cover one more.
pub spec fn has_comparison(scope: Scope, sentence: [Mark], town: Town, edition: Edition) -> Bool {
  group = edition.groups.get(scope) else return false
  is_comparable(town, scope.measure, edition)
    and is_comparable(group.total, scope.measure, edition)
    and has_cover(scope, sentence, town, edition)
    and covered_count(scope, edition) > 1
}

// `sentence` has all the marks in this one's sentence.
pub spec fn is_supported(mark: Mark, sentence: [Mark], town: Town, edition: Edition) -> Bool {
  opaque
  year = edition.year
  match mark {
    :town | :region | :year(_) => true
    :figure(measure, when, _, across) => subject_of(measure, across, none, town, edition)
        is some(subject)
      and may_speak_of(measure, across, none, sentence, town, edition)
      and figure_of(subject, measure, year_of(when, year)) is not none
    :change(measure, since, across) => subject_of(measure, across, since, town, edition)
        is some(subject)
      and may_speak_of(measure, across, since, sentence, town, edition)
      and has_change(measure, year_of(since, year), subject, year)
    :rank(measure, _, across) =>
      has_rank(scope_of(measure, across, none, town, year), sentence, town, edition)
    :ranked(measure, since, across) =>
      has_count(scope_of(measure, across, since, town, year), edition)
    :record(measure, end, across) => subject_of(measure, across, none, town, edition)
        is some(subject)
      and may_speak_of(measure, across, none, sentence, town, edition)
      and has_record(measure, end, subject, edition)
    :share(part, whole) => has_share(part, whole, town, year)
    :compare(rate, across) =>
      has_comparison(scope_of(rate, across, none, town, year), sentence, town, edition)
  }
}
