// Measures that the desk defines, such as thefts per 1,000 population.
import ./exact { Exact }
import ./figures { Figure, Series, Town }

// The column `count`, divided by the column `base`, times `per`. `line` is where the style has it.
pub data Rate { count: Text, base: Text, per: Exact, line: Int }

// The places that a rate is written to, unless the desk says otherwise.
const default_places = 1

// Has no figure for a year when the count or the base is missing, or the base isn't above zero.
pub fn Rate.series_for(self, town: Town) -> Series {
  var series = Series()
  for year, count in town.series_of(@count) {
    base = town.series_of(@base).get(year) else continue
    value = count.value.times(@per).over(base.value) else continue
    series[year] = Figure { value, places: default_places, source: count.source }
  }

  series
}

// Gives a town a series for each rate, beside those of its columns.
pub fn add_to(edit town: Town, rates: Map<Text, Rate>) {
  for name, rate in rates { town.series[name] = rate.series_for(town) }
}
