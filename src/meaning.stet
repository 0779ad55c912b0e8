// What a supported mark's words have to be, given the table. These terms are only for claims. They
// leave digits and a landmark's own words to the code that writes them.
import ./changes
import ./comparisons
import ./decimals
import ./editions { Edition }
import ./exact { Exact, same }
import ./figures { Town }
import ./groups { Scope }
import ./marks { Mark, Noun }
import ./ranks { End, is_ahead }
import ./shares
import ./support { figure_of, is_record, is_unbeaten, rival_figure, scope_of, subject_of, year_of }
import ./wording

pub spec fn says_figure(
  text: Str,
  measure: Str,
  year: Int,
  noun: Noun?,
  town: Town,
  edition: Edition,
) -> Bool {
  opaque
  figure = figure_of(town, measure, year) else return false
  number = figure.value.to_fixed(decimals.places_for(figure, [figure], measure, edition.style))
  forms = noun else return text == number
  text == "{number} {if number == "1" { forms.one } else { forms.many }}"
}

pub spec fn says_change(text: Str, measure: Str, since: Int, town: Town, edition: Edition) -> Bool {
  opaque
  before = figure_of(town, measure, since) else return false
  after = figure_of(town, measure, edition.year) else return false
  verb = if exact.less(before.value, after.value) { "rose" } else { "fell" }
  is_small = support.has_small_end(measure, since, town, edition)
  match changes.judge(before.value, after.value, is_small, edition.style) {
    :unchanged => text == "stayed the same"
    :plain(_, _) => {
      from =
        before.value.to_fixed(decimals.places_for(before, [before, after], measure, edition.style))
      to = after.value.to_fixed(decimals.places_for(after, [before, after], measure, edition.style))
      text == "{verb} from {from} to {to}"
    }
    :measured(_, _, :steady) => text == "barely changed"
    :measured(_, _, :landmark(found)) => text == found.words()
    :measured(_, size, :percentage) => text == "{verb} by {wording.percentage(size)}"
  }
}

pub spec fn says_share(
  text: Str,
  part_measure: Str,
  whole_measure: Str,
  town: Town,
  edition: Edition,
) -> Bool {
  opaque
  part = figure_of(town, part_measure, edition.year) else return false
  whole = figure_of(town, whole_measure, edition.year) else return false
  match shares.judge(part.value, whole.value, (part_measure, whole_measure), edition.style) {
    :impossible => false
    :nothing => text == "none"
    :plain => {
      (top, bottom) =
        decimals.places_out_of(part, whole, (part_measure, whole_measure), edition.style)
      text == "{part.value.to_fixed(top)} out of {whole.value.to_fixed(bottom)}"
    }
    :measured(_, some(found)) => text == found.words()
    :measured(size, none) => text == wording.percentage(size)
  }
}

pub spec fn says_comparison(text: Str, scope: Scope, town: Town, edition: Edition) -> Bool {
  opaque
  group = edition.groups.get(scope) else return false
  own = figure_of(town, scope.measure, edition.year) else return false
  overall = figure_of(group.total, scope.measure, edition.year) else return false
  match comparisons.judge(own.value, overall.value, edition.style) {
    :impossible => false
    :equal => text == "the same as"
    :close(_) => text == "about the same as"
    :above(_, some(found)) => text == found.words()
    :above(gap, none) => text == "{wording.percentage(gap)} above"
    :below(gap) => text == "{wording.percentage(gap)} below"
  }
}

pub spec fn rivals_ahead(own: Exact, end: End, scope: Scope, town: Town, edition: Edition) -> Int {
  edition.table.towns.count(
    other => rival_figure(other, town, scope, edition.year) is some(rival)
      and is_ahead(end, rival.value, own)
  )
}

pub proof fn counts_rivals(
  towns: [Town],
  own: Exact,
  end: End,
  scope: Scope,
  town: Town,
  year: Int,
) {
  claim support.rival_values(towns, town, scope, year).count(value => is_ahead(end, value, own))
    == towns.count(
      other => rival_figure(other, town, scope, year) is some(rival)
        and is_ahead(end, rival.value, own)
    )

  if towns.size > 0 {
    counts_rivals(towns[..towns.size - 1], own, end, scope, town, year)
  }
}

pub spec fn has_level_rival(own: Exact, scope: Scope, town: Town, edition: Edition) -> Bool {
  any other in edition.table.towns {
    rival_figure(other, town, scope, edition.year) is some(rival) and same(rival.value, own)
  }
}

pub spec fn says_rank(
  text: Str,
  scope: Scope,
  named_end: End?,
  town: Town,
  edition: Edition,
) -> Bool {
  opaque
  own = figure_of(town, scope.measure, edition.year) else return false
  end = named_end else :highest
  ahead = rivals_ahead(own.value, end, scope, town, edition)
  is_level = has_level_rival(own.value, scope, town, edition)
  joint = if is_level { "joint " } else { "" }
  side = if end is :highest { "highest" } else { "lowest" }
  place = wording.ordinal(ahead + 1)
  if named_end is none {
    text == "{joint}{place}"
  } else if ahead == 0 {
    text == "{joint}{side}"
  } else {
    text == "{joint}{place} {side}"
  }
}

// The words for a record that runs from `first`, and can't be taken any further back.
pub spec fn says_run(
  text: Str,
  first: Int,
  end: End,
  measure: Str,
  town: Town,
  edition: Edition,
) -> Bool {
  year = edition.year
  own = figure_of(town, measure, year) else return false
  is_level = any past in first..year {
    figure_of(town, measure, past) is some(earlier) and same(earlier.value, own.value)
  }

  joint = if is_level { "joint " } else { "" }
  side = if end is :highest { "highest" } else { "lowest" }
  at_least = if figure_of(town, measure, first - 1) is none { "at least " } else { "" }
  is_record(first, end, measure, town, edition)
    and not is_unbeaten(first - 1, end, measure, town, year)
    and Int.of(year - first + 1) is some(count)
    and text == "the {joint}{side} in {at_least}{wording.cardinal(count)} years"
}

pub spec fn says_record(
  text: Str,
  measure: Str,
  named_end: End?,
  town: Town,
  edition: Edition,
) -> Bool {
  opaque
  any first: Int, end: End {
    (named_end is none or named_end == end) and says_run(text, first, end, measure, town, edition)
  }
}

pub spec fn says(text: Str, mark: Mark, town: Town, edition: Edition) -> Bool {
  opaque
  year = edition.year
  match mark {
    :town => text == town.name
    :region => town.region is some(name) and text == name
    :year(when) => text == signed_decimal(year_of(when, year))
    :figure(measure, when, noun, across) => subject_of(measure, across, none, town, edition)
        is some(subject)
      and says_figure(text, measure, year_of(when, year), noun, subject, edition)
    :change(measure, since, across) => subject_of(measure, across, since, town, edition)
        is some(subject)
      and says_change(text, measure, year_of(since, year), subject, edition)
    :rank(measure, end, across) =>
      says_rank(text, scope_of(measure, across, none, town, year), end, town, edition)
    :ranked(measure, since, across) => {
      scope = scope_of(measure, across, since, town, year)
      text == wording.cardinal(support.covered_count(scope, edition))
    }
    :record(measure, end, across) => subject_of(measure, across, none, town, edition)
        is some(subject)
      and says_record(text, measure, end, subject, edition)
    :share(part, whole) => says_share(text, part, whole, town, edition)
    :compare(rate, across) =>
      says_comparison(text, scope_of(rate, across, none, town, year), town, edition)
  }
}
