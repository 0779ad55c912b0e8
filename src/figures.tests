import unicode
import server/scenarios { read_file, run_command, write_file }
import ./helpers { complaint }
import ./main { stops, with_tool }

fn thefts(table: Table, town: Size, year: Year) -> Text? {
  series = try table.towns[town].series.get("thefts")
  figure = try series.get(year)
  :line(line) = figure.source else return none
  "{figure.value.working()} on line {line}"
}

fn table_complaint(text: Str, with_regions: Bool = false) -> Text {
  complaint(() => read(text, ["thefts"], with_regions))
}

test "reads rows in any order, and only the columns that are wanted" {
  table = read(
    "\u{feff}Year,Code,Town, Thefts\r\n2025,E1,Ash,\"1,200\"\r\n2025,E2,Bray,0\r\n,,,\r\n2023,E1, Ash ,7.5",
    ["thefts"],
  )
  expect table.towns.map(town => town.name) == ["Ash", "Bray"]
  expect table.years == Set.of([2023, 2025])
  expect thefts(table, 0, 2025) == "1,200 on line 2"
  expect thefts(table, 0, 2024) is none
  expect thefts(table, 0, 2023) == "7.5 on line 5"
  expect thefts(table, 1, 2025) == "0 on line 3"
}

test "an unknown or withheld figure is missing, and not zero" {
  cell = each("", " ", "-", "..", "N/A", "[c]", "<5")
  expect thefts(read("town,year,thefts\nAsh,2025,{cell}", ["thefts"]), 0, 2025) is none
}

test "a header's mistakes" {
  expect table_complaint("") == "1: the table is empty"
  expect table_complaint("town,year,thefts\n") == "1: the table has no towns"
  expect table_complaint("town,year,Car thefts")
    == "1: no column is named thefts, only town, year, car_thefts"
  expect table_complaint("town,year,thefts,Thefts") == "1: more than one column is named thefts"
}

test "a row's mistakes" {
  start = "town,year,thefts\nSt Ives,2025,1\n"
  expect table_complaint(start + "Ash,2025,1,200") == "3: expected 3 cells, but found 4"
  expect table_complaint(start + "Ash,2024/25,1") == "3: \"2024/25\" isn't a year such as 2025"
  expect table_complaint(start + "Ash,2025,1O") == "3: \"1O\" under thefts isn't a number"
  expect table_complaint(start + "..,2025,1") == "3: the town's name is blank or can't be printed"
  expect table_complaint(start + "\"A\nB\",2025,1")
    == "3: the town's name is blank or can't be printed"
  expect table_complaint(start + "St Ives,2025,")
    == "3: St Ives already has a row for 2025, on line 2"
  expect table_complaint(start + "St. Ives,2024,1")
    == "3: \"St. Ives\" is too like \"St Ives\" to be another town"
  expect table_complaint(start + "\"Ash,2025,1").starts_with("3: ")
}

test "a region's mistakes only count if regions are read" {
  (row, message) = each(
    ("Bray,,2025,1", "the region is blank or can't be printed"),
    ("Bray, - ,2025,1", "the region is blank or can't be printed"),
    ("Bray,\"A\nB\",2025,1", "the region is blank or can't be printed"),
    ("Ash,,2024,1", "the region is blank or can't be printed"),
    ("Ash,South,2024,1", "Ash can't be in South, since it's in N.E."),
    ("Bray,n.e.,2025,1", `"n.e." is too like "N.E." to be another region`),
    ("Bray,NE,2025,1", `"NE" is too like "N.E." to be another region`),
  )
  text = "town,Region,year,thefts\nAsh,N.E.,2025,1\n{row}"
  expect table_complaint(text, with_regions: true) == "3: {message}"
  expect table_complaint(text) == "none"
}

test "regions need their column" {
  expect table_complaint("town,year,thefts\nAsh,2025,1", with_regions: true)
    == "1: no column is named region, only town, year, thefts"
}

// Both ends of each run of characters that Unicode draws as nothing, or that only steer layout.
// Those that change the direction of text are left out, since no name may have one.
fn invisible_chars() -> List<Char> {
  ["Default_Ignorable_Code_Point", "Cf"]
    .flat_map(property => unicode.property_ranges(property) else panic("Unicode has the property"))
    .filter_map(code => Char.of(u32(code)))
    .filter(char => not char.is_unsafe_to_print())
}

table Name | text: Str {
  plain    | "Ash"
  spaced   | "St. Ives"
  dashed   | "Stoke-on-Trent"
  accented | "Ynys Mo\u{302}n"
}

fn with_char(name: Str, at: Int, char: Char) -> Text {
  var chars = name.char_list()
  chars.insert(at % (chars.size + 1), char)
  chars.map(other => "{other}").join("")
}

// The two spellings are refused together, in either order, and each is accepted by itself.
fn check_twins(one: Str, other: Str) {
  for (first, second) in [(one, other), (other, one)] {
    start = "town,region,year,thefts\n{first},{first},2025,1\nCole,South,2025,1\n"
    for row in ["{second},South,2025,1", "{second},{first},2024,1", "Bray,{second},2025,1"] {
      message = table_complaint(start + row, with_regions: true)
      expect message.starts_with("4: ") and message.contains("is too like")
    }

    table = read(start + "Bray,{first},2025,1\n{first},{first},2024,1", ["thefts"], true)
    expect table.towns.map(town => (town.name[..], town.region_name()))
      == [(first, first), ("Cole", "South"), ("Bray", first)]
  }
}

test "no invisible character tells two names apart, wherever it is" {
  name = each(Name.all).text
  for char in invisible_chars() {
    for at in 0..=name.char_count() { check_twins(name, with_char(name, at, char)) }
  }
}

test "nor does one that stands between two spaces" { check_twins("St. Ives", "St. \u{200b} Ives") }

type Insertions = List<(u8, u8, Bool)> where it.size <= 4

test "nor do several, in either name" (name: Name, insertions: Insertions) {
  chars = invisible_chars()
  var spellings = [Text(name.text), Text(name.text)]
  for (at, pick, is_first) in insertions {
    edit spelling = spellings[Int(is_first)]
    spelling = with_char(spelling, at, chars[Int(pick) % chars.size])
  }

  if spellings[0] != spellings[1] { check_twins(spellings[0], spellings[1]) }
}

test "an invisible character can't make a second town or region" with scenarios {
  (text, rows, message) = each(
    (
      `{town} was {rank x highest across region} in the {region}, which had {figure x across region}.`,
      "town,region,year,x\nAsh,North,2025,78\nBray,North,2025,80\nCole,North\u{200b},2025,200\n",
      `f.csv:4: "North<U+200B>" is too like "North" to be another region`,
    ),
    (
      `There were {figure x across all} in all.`,
      "town,year,x\nAsh,2024,40\nAsh,2025,78\nBray,2025,80\nA\u{ad}sh,2025,78\n",
      `f.csv:5: "A<U+00AD>sh" is too like "Ash" to be another town`,
    ),
  )
  options = each("--town Bray", "--out o")
  with_tool(() => {
    write_file("a.txt", text)
    write_file("f.csv", rows)
    expect run_command("a.txt f.csv {options}") == stops(1, message)
    expect read_file("o/dropped.csv") is none
  })
}

test "a name with an invisible character and no twin keeps its spelling and its files"
    with scenarios {
  with_tool(() => {
    write_file("a.txt", `{town} is in the {region}.`)
    write_file("f.csv", "town,region,year\nA\u{ad}sh,North\u{200b},2025\nBray,North\u{200b},2025\n")
    expect run_command("a.txt f.csv --out o").exit_code == 0
    expect run_command("a.txt f.csv --out o --replace").exit_code == 0
    expect read_file("o/stories/a\u{ad}sh.txt") == "A\u{ad}sh is in the North\u{200b}.\n"
  })
}

test "a name of nothing but invisible characters is accepted" {
  expect table_complaint("town,region,year,thefts\n\u{200b},\u{200b},2025,1", with_regions: true)
    == "none"
}
