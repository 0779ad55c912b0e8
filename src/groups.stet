// The towns of one region, or all of them, taken together.
import ./derived
import ./exact { Exact }
import ./figures { Figure, Series, Table, Town, Year }
import ./style { Style }
import ./support

pub type Across = region | all

// Says which towns a mark covers: those that have the measure in the story's year, and in `since`
// too if there is one. Without a region, the group is all the towns.
pub data Scope { measure: Text, region: Text?, since: Int? }

// The scope of a mark in this town's story.
pub fn Scope.new(measure: Str, across: Across, since: Int?, town: Town) -> Scope {
  Scope { measure, region: if across is :region { town.region_name() } else { none }, since }
}

pub fn Scope.has_member(self, town: Town) -> Bool { @region is none or town.region == @region }

fn Scope.has_figures(self, town: Town, year: Year) -> Bool {
  series = town.series_of(@measure)
  series.has(year) and series.has(@since else year)
}

pub data Group {
  covered: Size,
  left_out: List<Text>,
  total: Town,           // the covered towns, added up as if they were one
  gaps: Map<Int, Text>,  // for each year that `total` lacks, the first covered town that does
}

// Returns none unless every town has the measure that year, so that no gap is taken for zero.
fn sum_of(towns: [read Town], measure: Str, column: Str, year: Int) -> Figure? {
  claim derived.is_sum(result, towns, measure, column, year)

  if towns.is_empty() or not towns.all(town => town.series_of(measure).has(year)) { return none }
  var values = List<Exact>(), places: Size = 0
  for town in towns {
    part = town.series_of(column).get(year) else panic("a measure has its columns")
    values.push(part.value)
    places = max(places, part.places)
  }

  Figure { value: exact.sum(values), places, source: :sum(towns.size) }
}

fn sums_of(towns: [read Town], measure: Str, column: Str, years: [Year]) -> Series {
  claim every year: Int {
    if any known in years { known == year } {
      derived.is_sum(result.get(year), towns, measure, column, year)
    } else {
      not result.has(year)
    }
  }

  var sums = Series()
  for year in years {
    if sum_of(towns, measure, column, year) is some(sum) { sums[year] = sum }
  }

  sums
}

fn total_of(towns: [read Town], measure: Str, years: [Year], desk: Style) -> Town {
  claim derived.is_total(result, towns, measure, years, desk)

  var total = Town { name: "", key: "", series: Map() }
  count = desk.count_column(measure)
  total.series[count] = sums_of(towns, measure, count, years)
  if desk.rates.get(measure) is some(rate) {
    total.series[rate.base] = sums_of(towns, measure, rate.base, years)
    total.series[measure] = rate.series_for(total)
  }

  total
}

fn gaps_in(towns: [read Town], measure: Str, years: [Year]) -> Map<Int, Text> {
  var gaps = Map<Int, Text>()
  for year in years {
    lacking = towns.first_where(town => not town.series_of(measure).has(year)) else continue
    gaps[year] = lacking.name
  }

  gaps
}

pub fn gather(scope: Scope, table: Table, desk: Style, year: Year) -> Group {
  claim derived.is_group(result, scope, table, desk, year)

  var covered = List<read Town>(), left_out = List<Text>()
  for at, town in table.towns {
    invariant identical(
      covered,
      table.towns[..at].filter(other => support.is_covered(other, scope, year)),
    )

    if not scope.has_member(town) { continue }
    if scope.has_figures(town, year) { covered.push(town) } else { left_out.push(town.name) }
  }

  years = table.years.keys()
  Group {
    covered: covered.size,
    left_out,
    total: total_of(covered, scope.measure, years, desk),
    gaps: gaps_in(covered, scope.measure, years),
  }
}
