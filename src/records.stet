// How far back a figure is the highest or the lowest.
import ./exact { same }
import ./figures { Series, Year }
import ./ranks { End, is_ahead }

// The years from `first` up to the story's, in which no figure beat the story's.
pub data Run {
  first: Int,
  is_joint: Bool,    // an earlier figure in it is level
  is_ahead: Bool,    // an earlier figure in it is beaten
  is_bounded: Bool,  // the year before it has a figure, which beats the story's
}

pub fn run_back(series: Series, year: Year, end: End) -> Run {
  require series.has(year)

  // It never reaches across a missing year, and no year in it beats the story's.
  claim result.first <= year
  claim every past in result.first..year {
    series.has(past) and not is_ahead(end, series[past].value, series[year].value)
  }

  // It goes as far back as it can.
  claim result.is_bounded == series.has(result.first - 1)
  claim if result.is_bounded {
    is_ahead(end, series[result.first - 1].value, series[year].value)
  }

  claim result.is_joint
    == any past in result.first..year { same(series[past].value, series[year].value) }
  claim result.is_ahead
    == any past in result.first..year { is_ahead(end, series[year].value, series[past].value) }

  own = series[year].value
  var run = Run { first: year, is_joint: false, is_ahead: false, is_bounded: false }
  loop {
    earlier = series.get(run.first - 1) else return run
    if end.beats(earlier.value, own) { return Run { ..run, is_bounded: true } }
    if earlier.value.equals(own) { run.is_joint = true } else { run.is_ahead = true }
    run.first -= 1
  }
}

// Whether an unbroken run back from `year` beats some year, before any year beats it.
pub spec fn leads(series: Series, year: Int, end: End) -> Bool {
  series.get(year) is some(own) and any first: Int {
    first < year
      and series.has(first)
      and is_ahead(end, own.value, series[first].value)
      and every past in first..year {
        series.has(past) and not is_ahead(end, series[past].value, own.value)
      }
  }
}

// The end at which the figure could be a record. The last different figure decides, so it's never
// both.
pub fn likely_end(series: Series, year: Year) -> End {
  require series.has(year)

  claim every end: End {
    if leads(series, year, end) { result == end }
  }

  if run_back(series, year, :lowest).is_ahead { :lowest } else { :highest }
}
