// The command's options and exit codes, and the set-up for every test that runs the real main on a
// simulated machine.
import server/scenarios { CommandResult, read_file, run_command, write_file }

const usual_article = "\u{feff}In \{town}. It was \{figure thefts}.\n"

pub const usual_table = """
  town,year,thefts
  St. Ives,2024,40
  St. Ives,2025,78
  Bray,2024,12
  """

// A has no figure for last year, so it loses each sentence with {change x}. B loses none.
pub const two_towns = "town,year,x\nA,2025,80\nB,2024,40\nB,2025,50\n"

// The same, with names. Bray loses those sentences, and Ash loses none.
pub const ash_and_bray = "town,year,x\nAsh,2024,40\nAsh,2025,78\nBray,2025,80\n"

// The machine starts with the article in a.txt, and the table in f.csv.
pub fn with_tool(text: Str = usual_article, table: Str = usual_table, scene: fn()) {
  scenarios.run(main, autostart: false, files: [("a.txt", text), ("f.csv", table)], scene)
}

pub fn stops(exit_code: Int, message: Str) -> CommandResult {
  CommandResult { exit_code, stderr: "localstories: {message}\n" }
}

// The run names the line, and prints and writes nothing else, whatever the town's figures are.
pub fn check_refused(text: Str, line: Int, advice: Str) {
  options = each("--town A", "--town B", "--out o")
  with_tool(text, two_towns, () => {
    result = run_command("a.txt f.csv {options}")
    expect (result.exit_code, result.stdout) == (1, "")
    expect result.stderr.starts_with("localstories: a.txt:{line}: ")
    expect result.stderr.contains(advice) and result.stderr.lines().size == 1
    expect ["dropped.csv", "stories/a.txt"].all(name => read_file("o/{name}") is none)
  })
}

test "prints one town's story and sheet" with scenarios {
  with_tool(() => {
    expect run_command("a.txt f.csv --town st-ives") == CommandResult {
      stdout: """
        In St. Ives. It was 78.

        ----
        Checking sheet for St. Ives, 2025
        Sentences: 2 printed, 0 dropped

        Line 1: It was \{figure thefts}.
        Printed: It was 78.
          \{figure thefts} gives "78"
            thefts in 2025 = 78 (table line 3)

        """,
    }
  })
}

test "the year is the table's latest, even for a town whose rows stop earlier" with scenarios {
  with_tool(() => {
    expect run_command("a.txt f.csv --town Bray").stdout.starts_with("In Bray.\n")
    expect run_command("a.txt f.csv --town Bray --year 2024").stdout
      .starts_with("In Bray. It was 12.\n")
  })
}

test "takes the desk's style from a file" with scenarios {
  with_tool(() => {
    write_file("desk", "places of thefts = 1")
    expect run_command("a.txt f.csv --town st-ives --style desk").stdout.contains("It was 78.0.\n")
    write_file("desk", "places")
    expect run_command("a.txt f.csv --town st-ives --style desk")
      == stops(1, "desk:1: expected SETTING = VALUE")
  })
}

test "a wrong command line exits with 2" with scenarios {
  with_tool(() => {
    expect run_command("a.txt x --town Bray") == stops(2, "\"x\": no such file or folder")
    expect run_command("a.txt f.csv --town Ash") == stops(2, "the table has no town named Ash")
    expect run_command("a.txt f.csv --town Bray --year 2020")
      == stops(2, "the table has no rows for 2020")
    expect run_command("a.txt f.csv").exit_code == 2
    expect run_command("a.txt f.csv --town Bray --out o").exit_code == 2
    expect run_command("--help").stdout.contains("usage")
  })
}

test "a mistake in a file exits with 1, and gives its line" with scenarios {
  with_tool(() => {
    write_file("bad.txt", "Fine.\nIn \{town.")
    expect run_command("bad.txt f.csv --town Bray") == stops(1, "bad.txt:2: a \{ isn't closed")
    write_file("bad.csv", usual_table + "\nBray,2025,lots")
    expect run_command("a.txt bad.csv --town Bray")
      == stops(1, "bad.csv:5: \"lots\" under thefts isn't a number")
  })
}

test "a town's second region is a mistake, and so is comparing a column" with scenarios {
  with_tool(() => {
    start = "town,region,year,thefts,population\nAsh,North,2024,40,1000\n"
    write_file("a.txt", `{town} is in the {region}.`)
    write_file("f.csv", start + "Ash,South,2025,50,1000\n")
    expect run_command("a.txt f.csv --town Ash")
      == stops(1, "f.csv:3: Ash can't be in South, since it's in North")
    write_file(
      "a.txt",
      "Thefts \{change thefts}.\nThey are \{compare thefts across region} the region's.\n",
    )
    write_file("f.csv", start + "Ash,North,2025,50,1000\n")
    expect run_command("a.txt f.csv --town Ash") == stops(
      1,
      `a.txt:2: can't use {compare thefts across region}: only a rate can be compared, and the style has none named thefts`,
    )
  })
}
