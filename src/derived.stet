// What rates and groups have to be, given the table's columns. These terms are only for claims, and
// call none of the code that they judge.
import ./exact
import ./figures { Figure, Series, Table, Town, Year }
import ./groups { Group, Scope }
import ./rates { Rate }
import ./style { Style }
import ./support { figure_of, is_covered, is_member }

// count ÷ base × per, or none if either is missing or the base isn't above zero.
pub spec fn is_rate(figure: Figure?, rate: Rate, town: Town, year: Int) -> Bool {
  count = figure_of(town, rate.count, year) else return figure is none
  base = figure_of(town, rate.base, year) else return figure is none
  if base.value.top() <= 0 { return figure is none }
  figure is some(found)
    and found.value.top() == count.value.top() * rate.per.top() * base.value.bottom()
    and found.value.bottom() == count.value.bottom() * rate.per.bottom() * base.value.top()
}

pub spec fn is_rate_series(series: Series, rate: Rate, town: Town) -> Bool {
  opaque
  every year: Int { is_rate(series.get(year), rate, town, year) }
}

// `after` has the columns of `before`, and each rate as they give it.
pub spec fn has_rates(after: Town, before: Town, rates: Map<Text, Rate>) -> Bool {
  opaque
  after.name == before.name
    and after.key == before.key
    and after.region == before.region
    and every measure: Text {
      match rates.get(measure) {
        some(rate) =>
          after.series.get(measure) is some(series) and is_rate_series(series, rate, before)
        none => identical(after.series.get(measure), before.series.get(measure))
      }
    }
}

// A column's sum over all these towns. There's none if any of them lacks the measure.
pub spec fn is_sum(figure: Figure?, towns: [Town], measure: Str, column: Str, year: Int) -> Bool {
  opaque
  is_whole = towns.size > 0 and every town in towns { figure_of(town, measure, year) is not none }
  sum = figure else return not is_whole
  is_whole
    and (every town in towns { figure_of(town, column, year) is not none })
    and exact.adds_up_to(
      sum.value,
      towns.filter_map(town => figure_of(town, column, year).map(part => part.value)),
    )
}

spec fn has_sums(total: Town, towns: [Town], measure: Str, column: Str, years: [Year]) -> Bool {
  opaque
  every year: Int {
    figure = figure_of(total, column, year)
    if any known in years { known == year } {
      is_sum(figure, towns, measure, column, year)
    } else {
      figure is none
    }
  }
}

// In every year, a total's counts and bases are summed over the same towns, and its rate is theirs.
pub spec fn is_total(total: Town, towns: [Town], measure: Str, years: [Year], desk: Style) -> Bool {
  opaque
  rate = desk.rates.get(measure) else return has_sums(total, towns, measure, measure, years)
  if rate.count == measure or rate.base == measure { return true }  // The command refuses this.
  has_sums(total, towns, measure, rate.count, years)
    and has_sums(total, towns, measure, rate.base, years)
    and every year: Int { is_rate(figure_of(total, measure, year), rate, total, year) }
}

pub spec fn is_group(group: Group, scope: Scope, table: Table, desk: Style, year: Int) -> Bool {
  opaque
  group.covered == table.towns.count(town => is_covered(town, scope, year))
    and (group.left_out.size == 0) == (every town in table.towns {
      if is_member(town, scope) { is_covered(town, scope, year) }
    })
    and is_total(
      group.total,
      table.towns.filter(town => is_covered(town, scope, year)),
      scope.measure,
      table.years.keys(),
      desk,
    )
}
