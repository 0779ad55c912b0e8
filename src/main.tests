// These tests run the real main on a simulated machine.
import server/scenarios { CommandResult, run_command, write_file }

const table_text = """
  town,year,thefts
  St. Ives,2024,40
  St. Ives,2025,78
  Bray,2024,12
  """

fn with_tool(scene: fn()) {
  scenarios.run(
    main,
    autostart: false,
    files: [("a.txt", "\u{feff}In \{town}. It was \{figure thefts}.\n"), ("f.csv", table_text)],
    scene,
  )
}

fn stops(exit_code: Int, message: Str) -> CommandResult {
  CommandResult { exit_code, stderr: "localstories: {message}\n" }
}

test "prints one town's story and sheet" with scenarios {
  with_tool(() => {
    expect run_command("a.txt f.csv --town st-ives") == CommandResult {
      stdout: """
        In St. Ives. It was 78.

        ----
        Checking sheet for St. Ives, 2025
        Sentences: 2 printed, 0 dropped

        Line 1: It was \{figure thefts}.
        Printed: It was 78.
          \{figure thefts} gives "78"
            thefts in 2025 = 78 (table line 3)

        """,
    }
  })
}

test "the year is the table's latest, even for a town whose rows stop earlier" with scenarios {
  with_tool(() => {
    expect run_command("a.txt f.csv --town Bray").stdout.starts_with("In Bray.\n")
    expect run_command("a.txt f.csv --town Bray --year 2024").stdout
      .starts_with("In Bray. It was 12.\n")
  })
}

test "a wrong command line exits with 2" with scenarios {
  with_tool(() => {
    expect run_command("a.txt x --town Bray") == stops(2, "\"x\": no such file or folder")
    expect run_command("a.txt f.csv --town Ash") == stops(2, "the table has no town named Ash")
    expect run_command("a.txt f.csv --town Bray --year 2020")
      == stops(2, "the table has no rows for 2020")
    expect run_command("--help").stdout.contains("usage")
  })
}

test "a mistake in a file exits with 1, and gives its line" with scenarios {
  with_tool(() => {
    write_file("bad.txt", "Fine.\nIn \{town.")
    expect run_command("bad.txt f.csv --town Bray") == stops(1, "bad.txt:2: a \{ isn't closed")
    write_file("bad.csv", table_text + "\nBray,2025,lots")
    expect run_command("a.txt bad.csv --town Bray")
      == stops(1, "bad.csv:5: \"lots\" under thefts isn't a number")
  })
}
