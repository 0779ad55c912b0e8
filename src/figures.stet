// The table of yearly figures: a CSV with a row for each town and year, and a column for each
// measure.
import csv
import unicode
import ./exact { Exact }
import ./mistake { Mistake }
import ./names

pub type Year = Int where 1000 <= it <= 9999

// A figure comes from one line of the table, or from the figures of so many towns.
pub type Source = line(Int) | sum(towns: Size)

// A figure, with how many decimal places it was written to.
pub data Figure { value: Exact, places: Size, source: Source }

// One town's figures for one measure, by year. A missing year has no entry.
pub type Series = Map<Int, Figure>

// `region` is none if the article has no need of that column.
pub data Town { name: Text, key: Text, region: Text? = none, series: Map<Text, Series> }

// `columns` names all that the table has, whether or not they were read.
pub data Header { columns: List<Text>, line: Int }

pub data Table { header: Header, towns: List<Town>, years: Set<Year> }

// How statistics offices mark a figure that's unknown or withheld. None of them is read as zero.
const missing_markers: List<Text> = ["", "-", "..", ":", "*", "x", "na", "n/a", "[x]", "[c]", "[z]"]

pub fn read_year(text: Str) -> Year? { Year.of(try text.parse_digits(10)) }

pub fn Town.series_of(self, measure: Str) -> read Series {
  @series.get(measure) else panic("the table was read with every measure of the article")
}

pub fn Town.region_name(self) -> Str {
  @region else panic("the table was read with regions if the article needs them")
}

// A count that's withheld for being small, such as <5, is missing too.
fn is_missing(cell: Str) -> Bool {
  missing_markers.has(cell.lower_ascii())
    or (cell.strip_prefix("<") is some(limit) and exact.read(limit.trim()) is not none)
}

fn Header.find(self, key: Str) -> Size {
  (keys, line) = (@columns[..], @line)
  if keys.count(other => other == key) > 1 {
    fail Mistake { line, message: "more than one column is named {key}" }
  }

  keys.find_where(other => other == key)
    else fail Mistake { line, message: "no column is named {key}, only {keys.join(", ")}" }
}

fn next_row(edit reader: csv.Reader) -> Bool {
  reader.next() catch e { fail Mistake { line: e.line, message: "{e.kind.message()}" } }
}

// A table as it's being read, with what's needed to notice a repeated town, row or region. Towns
// and regions are known here by their likeness, which is their key without invisible characters.
type Builder {
  towns: Map<Text, Town> = Map(),
  row_lines: Map<(Text, Year), Int> = Map(),
  years: Set<Year> = Set(),
  regions: Map<Text, Text> = Map(),  // each one's spelling
}

fn too_like(name: Str, known: Str, kind: Str, line: Int) -> Mistake {
  (later, earlier) = (names.spelled_out(name), names.spelled_out(known))
  Mistake { line, message: "\"{later}\" is too like \"{earlier}\" to be another {kind}" }
}

// Returns the likeness of the row's town.
fn Builder.add_row(edit self, name: Str, year: Year, measures: [Text], line: Int) -> Text {
  key = names.town_key(name)
  if key.is_empty() or name.chars.any(char => char.is_unsafe_to_print()) {
    fail Mistake { line, message: "the town's name is blank or can't be printed" }
  }

  // Two spellings would split one town's years in two, and could give the halves the same file.
  likeness = names.town_key(names.without_invisible(key))
  known = @towns.get_or_insert_by(likeness, () => Town {
    name,
    key,
    series: Map.of(measures, measure => (measure, Series())),
  }).name

  if known != name { fail too_like(name, known, "town", line) }
  if @row_lines.get((likeness, year)) is some(first) {
    fail Mistake { line, message: "{name} already has a row for {year}, on line {first}" }
  }

  @row_lines[(likeness, year)] = line
  @years.add(year)
  likeness
}

fn Builder.add_region(edit self, likeness: Str, region: Str, line: Int) {
  region_key = names.region_key(region)
  if region_key.is_empty() or region.chars.any(char => char.is_unsafe_to_print()) {
    fail Mistake { line, message: "the region is blank or can't be printed" }
  }

  // Two spellings would split one region's towns in two.
  known = @regions.get_or_insert(names.region_key(names.without_invisible(region_key)), region)
  if known != region { fail too_like(region, known, "region", line) }
  edit town = @towns.get(likeness) else panic("the row's town was added")
  if town.region is some(first) and first != region {
    fail Mistake { line, message: "{town.name} can't be in {region}, since it's in {first}" }
  }

  town.region = region
}

fn Builder.add_cell(edit self, likeness: Str, measure: Str, year: Year, cell: Str, line: Int) {
  if is_missing(cell) { return }
  value = exact.read(cell)
    else fail Mistake { line, message: "\"{cell}\" under {measure} isn't a number" }
  edit town = @towns.get(likeness) else panic("the row's town was added")
  edit series = town.series.get(measure) else panic("a town has a series for each measure")
  series[year] = Figure { value, places: (cell.cut('.').1 else "").size, source: :line(line) }
}

// Reads only the columns in `measures`, and the regions if they're asked for, so the others may
// hold anything, such as area codes.
pub fn read(text: Str, measures: [Text], with_regions: Bool = false) -> Table {
  var reader = csv.reader(text, ',')
  if not next_row(edit reader) { fail Mistake { line: 1, message: "the table is empty" } }
  header = Header { columns: reader.row.map(name => names.column_key(name)), line: reader.line }
  town_column = header.find("town")
  year_column = header.find("year")
  region_column = if with_regions { some(header.find("region")) } else { none }
  columns = measures.map(measure => header.find(measure))

  var builder = Builder {}
  while next_row(edit reader) {
    line = reader.line
    cells = reader.row.map(cell => unicode.trim(cell))
    if cells.all(cell => cell.is_empty()) { continue }
    if cells.size != header.columns.size {
      fail Mistake { line, message: "expected {header.columns.size} cells, but found {cells.size}" }
    }

    year = read_year(cells[year_column])
      else fail Mistake { line, message: "\"{cells[year_column]}\" isn't a year such as 2025" }
    likeness = builder.add_row(cells[town_column], year, measures, line)
    if region_column is some(column) { builder.add_region(likeness, cells[column], line) }
    for at, measure in measures {
      builder.add_cell(likeness, measure, year, cells[columns[at]], line)
    }
  }

  if builder.towns.is_empty() { fail Mistake { line: 1, message: "the table has no towns" } }
  Table { header, towns: builder.towns.values(), years: builder.years }
}
