// The table of yearly figures: a CSV with a row for each town and year, and a column for each
// measure.
import csv
import unicode
import ./exact { Exact }
import ./mistake { Mistake }
import ./names
import ./spellings { Spellings }

pub type Year = Int where 1000 <= it <= 9999

// A figure comes from one line of the table, or from the figures of so many towns.
pub type Source = line(Int) | sum(towns: Size)

// A figure, with how many decimal places it was written to.
pub data Figure { value: Exact, places: Size, source: Source }

// One town's figures for one measure, by year. A missing year has no entry.
pub type Series = Map<Int, Figure>

// `key` names its files, and is what --town is matched with. `region` is none if the article has no
// need of that column.
pub data Town { name: Text, key: Text, region: Text? = none, series: Map<Text, Series> }

// `columns` names all that the table has, whether or not they were read.
pub data Header { columns: List<Text>, line: Int }

pub data Table { header: Header, towns: List<Town>, years: Set<Year> }

// How statistics offices mark a figure that's unknown or withheld. None of them is read as zero.
const missing_markers: List<Text> = ["", "-", "..", ":", "*", "x", "na", "n/a", "[x]", "[c]", "[z]"]

pub fn read_year(text: Str) -> Year? { Year.of(try text.parse_digits(10)) }

pub fn Town.series_of(self, measure: Str) -> read Series {
  @series.get(measure) else panic("the table was read with every measure of the article")
}

pub fn Town.region_name(self) -> Str {
  @region else panic("the table was read with regions if the article needs them")
}

// A count that's withheld for being small, such as <5, is missing too.
fn is_missing(cell: Str) -> Bool {
  missing_markers.has(cell.lower_ascii())
    or (cell.strip_prefix("<") is some(limit) and exact.read(limit.trim()) is not none)
}

fn Header.find(self, key: Str) -> Size {
  (keys, line) = (@columns[..], @line)
  if keys.count(other => other == key) > 1 {
    fail Mistake { line, message: "more than one column is named {key}" }
  }

  keys.find_where(other => other == key)
    else fail Mistake { line, message: "no column is named {key}, only {keys.join(", ")}" }
}

fn next_row(edit reader: csv.Reader) -> Bool {
  reader.next() catch e { fail Mistake { line: e.line, message: "{e.kind.message()}" } }
}

fn new_town(name: Str, key: Str, measures: [Text]) -> Town {
  Town { name, key, series: Map.of(measures, measure => (measure, Series())) }
}

fn Town.set_region(edit self, region: Str, line: Int) {
  if @region is some(first) and first != region {
    fail Mistake { line, message: "{@name} can't be in {region}, since it's in {first}" }
  }

  @region = region
}

fn Town.add_cell(edit self, measure: Str, year: Year, cell: Str, line: Int) {
  if is_missing(cell) { return }
  value = exact.read(cell)
    else fail Mistake { line, message: "\"{cell}\" under {measure} isn't a number" }
  edit series = @series.get(measure) else panic("a town has a series for each measure")
  series[year] = Figure { value, places: (cell.cut('.').1 else "").size, source: :line(line) }
}

// The line of each town's row for each year.
type RowLines = Map<(Text, Year), Int>

fn add_row(edit lines: RowLines, name: Str, year: Year, line: Int) {
  if lines.get((name, year)) is some(first) {
    fail Mistake { line, message: "{name} already has a row for {year}, on line {first}" }
  }

  lines[(name, year)] = line
}

// Reads only the columns in `measures`, and the regions if they're asked for, so the others may
// hold anything, such as area codes.
pub fn read(text: Str, measures: [Text], with_regions: Bool = false) -> Table {
  var reader = csv.reader(text, ',')
  if not next_row(edit reader) { fail Mistake { line: 1, message: "the table is empty" } }
  header = Header { columns: reader.row.map(name => names.column_key(name)), line: reader.line }
  town_column = header.find("town")
  year_column = header.find("year")
  region_column = if with_regions { some(header.find("region")) } else { none }
  columns = measures.map(measure => header.find(measure))

  var towns = Map<Text, Town>(), years = Set<Year>(), row_lines = RowLines()
  var town_names = Spellings(:town), region_names = Spellings(:region)
  while next_row(edit reader) {
    line = reader.line
    cells = reader.row.map(cell => unicode.trim(cell))
    if cells.all(cell => cell.is_empty()) { continue }
    if cells.size != header.columns.size {
      fail Mistake { line, message: "expected {header.columns.size} cells, but found {cells.size}" }
    }

    year = read_year(cells[year_column])
      else fail Mistake { line, message: "\"{cells[year_column]}\" isn't a year such as 2025" }
    name = cells[town_column]
    edit town =
      towns.get_or_insert_by(name, () => new_town(name, town_names.add(name, line), measures))
    add_row(edit row_lines, name, year, line)
    years.add(year)
    if region_column is some(column) {
      _ = region_names.add(cells[column], line)
      town.set_region(cells[column], line)
    }

    for at, measure in measures { town.add_cell(measure, year, cells[columns[at]], line) }
  }

  if towns.is_empty() { fail Mistake { line: 1, message: "the table has no towns" } }
  Table { header, towns: towns.values(), years }
}
