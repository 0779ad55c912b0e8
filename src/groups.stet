// The towns of one region, or all of them, taken together.
import ./exact
import ./figures { Figure, Table, Town, Year }
import ./style { Style }

pub type Across = region | all

// Says which towns a mark covers: those that have the measure in the story's year, and in `since`
// too if there is one. Without a region, the group is all the towns.
pub data Scope { measure: Text, region: Text?, since: Int? }

// The scope of a mark in this town's story.
pub fn Scope.new(measure: Str, across: Across, since: Int?, town: Town) -> Scope {
  Scope { measure, region: if across is :region { town.region_name() } else { none }, since }
}

pub fn Scope.has_member(self, town: Town) -> Bool { @region is none or town.region == @region }

fn Scope.has_figures(self, town: Town, year: Year) -> Bool {
  series = town.series_of(@measure)
  series.has(year) and series.has(@since else year)
}

pub data Group {
  covered: Size,
  left_out: List<Text>,
  total: Town,                 // the covered towns, added up as if they were one
  gaps: Map<Int, List<Text>>,  // for each year that `total` lacks, the covered towns that do
}

fn sum_of(covered: [read Town], column: Str, year: Int) -> Figure {
  parts = covered.map(
    town => copy town.series_of(column).get(year) else panic("a measure has its columns")
  )
  Figure {
    value: exact.sum(parts.map(part => part.value)),
    places: parts.map(part => part.places).max() else panic("a sum covers some town"),
    source: :sum(parts.size),
  }
}

// Every covered town has the measure in each of `years`.
fn total_of(covered: [read Town], measure: Str, years: [Year], desk: Style) -> Town {
  var total = Town { name: "", key: "", series: Map() }
  for column in desk.columns_for([measure]) {
    total.series[column] = Map.of(years, year => (Int(year), sum_of(covered, column, year)))
  }

  if desk.rates.get(measure) is some(rate) { total.series[measure] = rate.series_for(total) }
  total
}

pub fn gather(scope: Scope, table: Table, desk: Style, story_year: Year) -> Group {
  var covered = List<read Town>(), left_out = List<Text>()
  for town in table.towns {
    if not scope.has_member(town) { continue }
    if scope.has_figures(town, story_year) { covered.push(town) } else { left_out.push(town.name) }
  }

  var whole_years = List<Year>(), gaps = Map<Int, List<Text>>()
  for year in table.years {
    lacking = covered.filter(town => not town.series_of(scope.measure).has(year))
    if not lacking.is_empty() {
      gaps[year] = lacking.map(town => town.name)
    } else if not covered.is_empty() {
      whole_years.push(year)
    }
  }

  Group {
    covered: covered.size,
    left_out,
    total: total_of(covered, scope.measure, whole_years, desk),
    gaps,
  }
}
