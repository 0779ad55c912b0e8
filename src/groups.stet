// The towns of one region, or all of them, taken together.
import ./figures { Town, Year }

pub type Across = region | all

// Says which towns a mark covers: those that have the measure in the story's year, and in `since`
// too if there is one. Without a region, the group is all the towns.
pub data Scope { measure: Text, region: Text?, since: Int? }

// The scope of a mark in this town's story.
pub fn Scope.new(measure: Str, across: Across, since: Int?, town: Town) -> Scope {
  Scope { measure, region: if across is :region { town.region_name() } else { none }, since }
}

pub fn Scope.has_member(self, town: Town) -> Bool { @region is none or town.region == @region }

fn Scope.has_figures(self, town: Town, year: Year) -> Bool {
  series = town.series_of(@measure)
  series.has(year) and series.has(@since else year)
}

// How many of a group's towns a scope covers, and the names of the others.
pub data Group { covered: Size, left_out: List<Text> }

pub fn gather(scope: Scope, towns: [Town], year: Year) -> Group {
  var group = Group { covered: 0, left_out: [] }
  for town in towns {
    if not scope.has_member(town) { continue }
    if scope.has_figures(town, year) { group.covered += 1 } else { group.left_out.push(town.name) }
  }

  group
}
