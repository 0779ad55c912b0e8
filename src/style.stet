// The desk's thresholds and words. A style file has lines of the form SETTING = VALUE, and what it
// leaves out comes from house.style.
import ./exact { Exact }
import ./landmarks { Landmark, Margins }
import ./mistake { Mistake }
import ./names
import ./rates { Rate }

pub data Style {
  small_count: Exact = exact.whole(0),
  small_counts: Map<Text, Exact> = Map(),  // for measures that have their own
  places: Map<Text, u8> = Map(),
  rates: Map<Text, Rate> = Map(),  // just those that the article uses
  steady: Exact = exact.whole(0),
  change_margins: Margins = Margins { nearly: exact.whole(0), more_than: exact.whole(0) },
  rises: List<Landmark> = [],
  falls: List<Landmark> = [],
  aboves: List<Landmark> = [],
  share_margins: Margins = Margins { nearly: exact.whole(0), more_than: exact.whole(0) },
  shares: List<Landmark> = [],
  record_years: Int = 2,
}

pub fn Style.small_count_of(self, measure: Str) -> Exact {
  claim result == if @small_counts.has(measure) { @small_counts[measure] } else { @small_count }

  @small_counts.get(measure) else @small_count
}

// The column whose figure decides whether this measure's is very small.
pub fn Style.count_column(self, measure: Str) -> Str { @rates.get(measure)?.count[..] else measure }

// The columns that these measures are made from, once each.
pub fn Style.columns_for(self, measures: [Text]) -> List<Text> {
  var columns = List<Text>()
  for measure in measures {
    columns.push_unique(@count_column(measure))
    if @rates.get(measure) is some(rate) { columns.push_unique(rate.base) }
  }

  columns
}

// |value| < limit, with the denominators multiplied out.
pub spec fn is_small_count(value: Exact, limit: Exact) -> Bool {
  max(value.top(), -value.top()) * limit.bottom() < limit.top() * value.bottom()
}

pub fn Style.is_small(self, measure: Str, value: Exact) -> Bool {
  claim result == is_small_count(value, @small_count_of(measure))

  value.abs().is_below(@small_count_of(measure))
}

const house_text: [u8] = embed "house.style"

type BadSetting { message: Text }

fn expected(what: Str, found: Str) -> BadSetting {
  BadSetting { message: "expected {what}, but found \"{found}\"" }
}

fn read_count(text: Str) -> Exact {
  count = exact.read(text) else fail expected("a number", text)
  if count.is_negative() { fail expected("a number that isn't negative", text) }
  count
}

fn read_places(text: Str) -> u8 {
  if text.parse_digits(10) is some(number) and u8.of(number) is some(places) { return places }
  fail expected("a number of decimal places", text)
}

fn read_years(text: Str) -> Int {
  if text.parse_digits(10) is some(years) and years >= 2 { return years }
  fail expected("a number of years from 2 up", text)
}

fn parse_proportion(text: Str) -> Exact? {
  if text.strip_suffix("%") is some(percent) {
    return (try exact.read(percent)).over(exact.whole(100))
  }

  (top, bottom) = text.cut('/')
  (try exact.read(top)).over(try exact.read(try bottom))
}

// A bare number is refused, since 5 could mean 5% or five times.
fn read_proportion(text: Str) -> Exact {
  if parse_proportion(text) is some(proportion) and not proportion.is_negative() {
    return proportion
  }

  fail expected("a proportion such as 5% or 1/3", text)
}

fn add_landmark(edit known: List<Landmark>, position: Str, words: Str) {
  at = read_proportion(position)
  if not at.is_positive() { fail expected("a landmark above zero", position) }
  if known.any(other => other.at.equals(at)) {
    fail BadSetting { message: "there's already a landmark at {position}" }
  }

  if words.count(`{}`) != 1 or words == `{}` {
    fail expected(`words with one {} where "nearly" can go`, words)
  }

  known.push(Landmark { at, words })
}

fn read_rate(text: Str, line: Int) -> Rate {
  [count, "per", number, base] =
    text.words().list() else fail expected("a rate such as thefts per 1,000 population", text)
  if not number.has('.') and exact.read(number) is some(per) and per.is_positive() {
    return Rate { count: names.column_key(count), base: names.column_key(base), per, line }
  }

  fail expected("a whole number above zero", number)
}

// The words of a setting's name, with any measure spelled as a mark would have it.
fn read_setting(text: Str) -> List<Text> {
  var setting = text.words().map(word => Text(word))
  if setting is [.., "of", name] | ["rate", name] {
    setting[setting.size - 1] = names.column_key(name)
  }

  setting
}

fn Style.set(edit self, setting: [Text], value: Str, line: Int) {
  match setting {
    ["small", "count"] => @small_count = read_count(value)
    ["small", "count", "of", name] => @small_counts[name] = read_count(value)
    ["places", "of", name] => @places[name] = read_places(value)
    ["rate", name] => @rates[name] = read_rate(value, line)
    ["record", "years"] => @record_years = read_years(value)
    ["steady"] => @steady = read_proportion(value)
    ["change", "nearly"] => @change_margins.nearly = read_proportion(value)
    ["change", "more", "than"] => @change_margins.more_than = read_proportion(value)
    ["share", "nearly"] => @share_margins.nearly = read_proportion(value)
    ["share", "more", "than"] => @share_margins.more_than = read_proportion(value)
    ["share", at] => add_landmark(edit @shares, at, value)
    ["rise", at] => add_landmark(edit @rises, at, value)
    ["fall", at] => add_landmark(edit @falls, at, value)
    ["above", at] => add_landmark(edit @aboves, at, value)
    else => fail BadSetting { message: "there's no setting named \"{setting.join(" ")}\"" }
  }
}

// If `text` has landmarks of one kind, they take the place of all of that kind in `base`.
fn read_over(base: Style, text: Str, measures: [Text]) -> Style {
  var style = Style { ..base, rises: [], falls: [], aboves: [], shares: [] }
  var lines = Map<Text, Int>()
  for index, raw in text.lines() {
    line = index + 1
    if raw.is_blank() or raw.trim().starts_with("#") { continue }
    (left, some(value)) = raw.cut('=')
      else fail Mistake { line, message: "expected SETTING = VALUE" }
    setting = read_setting(left)
    style.set(setting, value.trim(), line) catch e { fail Mistake { line, message: e.message } }
    if setting is ["rate", name] and not measures.has(name) { continue }
    key = setting.join(" ")
    if lines.has(key) {
      fail Mistake { line, message: "\"{left.trim()}\" is set twice" }
    }

    lines[key] = line
  }

  style.rates.retain((name, _) => measures.has(name))
  for name, rate in style.rates {
    line = lines.get("small count of {name}") else continue
    fail Mistake {
      line,
      message: "{name} is a rate, so it's very small when {rate.count} is: set that small count",
    }
  }

  if style.rises.is_empty() { style.rises = base.rises }
  if style.falls.is_empty() { style.falls = base.falls }
  if style.aboves.is_empty() { style.aboves = base.aboves }
  if style.shares.is_empty() { style.shares = base.shares }
  style
}

pub fn house() -> Style {
  read_over(Style {}, house_text.utf8_lossy(), []) catch _ { panic("house.style has a mistake") }
}

// Keeps only the rates in `measures`, so that one style suits many articles and tables.
pub fn read(text: Str, measures: [Text] = []) -> Style { read_over(house(), text, measures) }
