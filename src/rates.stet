// Measures that the desk defines, such as thefts per 1,000 population.
import ./derived
import ./exact { Exact }
import ./figures { Figure, Series, Town }

// The column `count`, divided by the column `base`, times `per`. `line` is where the style has it.
pub data Rate { count: Text, base: Text, per: Exact, line: Int }

// The places that a rate is written to, unless the desk says otherwise.
const default_places = 1

// Has no figure for a year when the count or the base is missing, or the base isn't above zero.
pub fn Rate.series_for(self, town: Town) -> Series {
  claim derived.is_rate_series(result, self, town)

  var series = Series()
  counts = town.series_of(@count)
  for year, count in counts {
    invariant every other: Int {
      if _rest.has(other) {
        not series.has(other)
      } else {
        derived.is_rate(series.get(other), self, town, other)
      }
    }

    base = town.series_of(@base).get(year) else continue
    value = count.value.times(@per).over(base.value) else continue
    series[year] = Figure { value, places: default_places, source: count.source }
  }

  series
}

// Gives a town a series for each rate, beside those of its columns.
pub fn add_to(edit town: Town, rates: Map<Text, Rate>) {
  claim derived.has_rates(town, old town, rates)

  var added = Map<Text, Series>()
  for name, rate in rates {
    invariant every other: Text {
      added.has(other) == (rates.has(other) and not _rest.has(other))
    }

    invariant every other, series in added { derived.is_rate_series(series, rates[other], town) }

    added[name] = rate.series_for(town)
  }

  for name, series in added {
    invariant every other: Text {
      identical(
        town.series.get(other),
        if added.has(other) and not _rest.has(other) {
          added.get(other)
        } else {
          (old town).series.get(other)
        },
      )
    }

    town.series[name] = series
  }
}
