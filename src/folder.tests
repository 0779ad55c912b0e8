// The output folder is all of one run, and nobody else's file is lost from it.
import server/scenarios {
  CommandResult, check_all_or_nothing, check_concurrent, read_file, run_command, set_disk_fault,
  start_command, write_file,
}
import ./main { stops, usual_table, with_tool }

test "writes every story, every sheet and the report" with scenarios {
  with_tool(() => {
    expect run_command("a.txt f.csv --out o") == CommandResult {
      stdout: "Wrote 2 stories for 2025 in o.\nDropped 1 sentence: see dropped.csv there.\n",
    }

    expect read_file("o/stories/st-ives.txt") == "In St. Ives. It was 78.\n"
    expect read_file("o/stories/bray.txt") == "In Bray.\n"
    expect read_file("o/checks/bray.txt") is some(sheet) and sheet.contains("DROPPED")
    expect read_file("o/dropped.csv")
      == "\u{feff}town,line,sentence,reason\r\n"
        + `"Bray","1","It was {figure thefts}.",`
        + "\"\{figure thefts}: there's no figure for thefts in 2025\"\r\n"
  })
}

test "an earlier run is only replaced on request, and then nothing of it stays" with scenarios {
  with_tool(() => {
    expect run_command("a.txt f.csv --out o").exit_code == 0
    write_file("f.csv", "town,year,thefts\nBray,2025,3")
    expect run_command("a.txt f.csv --out o") == stops(2, "o holds an earlier run: add --replace")
    expect read_file("o/stories/bray.txt") == "In Bray.\n"
    expect run_command("a.txt f.csv --out o --replace")
      == CommandResult { stdout: "Wrote 1 story for 2025 in o.\n" }
    expect read_file("o/stories/bray.txt") == "In Bray. It was 3.\n"
    expect read_file("o/stories/st-ives.txt") is none
  })
}

test "other people's files are never replaced" with scenarios {
  name = each("notes.txt", "stories/bray-edited.txt", "checks/notes.txt")
  with_tool(() => {
    expect run_command("a.txt f.csv --out o").exit_code == 0
    write_file("o/{name}", "mine")
    expect run_command("a.txt f.csv --out o --replace")
      == stops(2, "o holds {name}, which no run wrote")
    expect read_file("o/{name}") == "mine"
    expect run_command("a.txt f.csv --out f.csv --replace").exit_code == 2
    expect read_file("f.csv") == usual_table
  })
}

test "a file isn't taken for a run's just because of its name" with scenarios {
  files = each(
    "dropped.csv",
    "dropped.csv stories/notes.txt",
    "checks/bray.txt stories/bray.txt",
    "checks/bray.txt dropped.csv stories/bray.txt",
  )
    .words()
    .list()
  flag = each("", " --replace")
  with_tool(() => {
    for name in files { write_file("o/{name}", "mine") }
    expect run_command("a.txt f.csv --out o{flag}")
      == stops(2, "o holds {files[0]}, which no run wrote")
    for name in files { expect read_file("o/{name}") == "mine" }
  })
}

test "somebody's own pair of files isn't replaced along with a run" with scenarios {
  with_tool(() => {
    expect run_command("a.txt f.csv --out o").exit_code == 0
    for name in ["checks", "stories"] { write_file("o/{name}/notes.txt", "mine") }
    expect run_command("a.txt f.csv --out o --replace")
      == stops(2, "o holds checks/notes.txt, which no run wrote")
    expect read_file("o/stories/notes.txt") == "mine"
  })
}

test "an editor's copy of a story and its sheet isn't replaced" with scenarios {
  with_tool(() => {
    expect run_command("a.txt f.csv --out o").exit_code == 0
    write_file("o/stories/bray-final.txt", "Rewritten.")
    write_file("o/checks/bray-final.txt", read_file("o/checks/bray.txt") else "")
    expect run_command("a.txt f.csv --out o --replace")
      == stops(2, "o holds checks/bray-final.txt, which no run wrote")
    expect read_file("o/stories/bray-final.txt") == "Rewritten."
  })
}

test "a file that no run wrote is kept, even if it's made from a run's own" with scenarios {
  name = each("bray-2", "bra", "st", "ives", "St. Ives", "Bray", "bray-2025")
  source = each("checks/bray.txt", "checks/st-ives.txt", "stories/bray.txt", "dropped.csv")
  with_tool(() => {
    expect run_command("a.txt f.csv --out o").exit_code == 0
    content = read_file("o/{source}") else panic("the run wrote it")
    for kind in ["checks", "stories"] { write_file("o/{kind}/{name}.txt", content) }
    expect run_command("a.txt f.csv --out o --replace").exit_code == 2
    for kind in ["checks", "stories"] { expect read_file("o/{kind}/{name}.txt") == content }
  })
}

test "a run knows its own files, whatever a town is called" with scenarios {
  town = each("Bristol, City of", "Ynys Mo\u{302}n", "'s-Hertogenbosch", "Ward 7, 2025", "東京")
  with_tool(() => {
    write_file("f.csv", "town,year,thefts\n\"{town}\",2025,3")
    expect run_command("a.txt f.csv --out o").exit_code == 0
    expect run_command("a.txt f.csv --out o --replace").exit_code == 0
  })
}

test "a file that's added after the run has begun isn't lost" with scenarios {
  with_tool(() => {
    expect run_command("a.txt f.csv --out o").exit_code == 0

    // This holds the run up after it has listed the folder.
    set_disk_fault(:stalled("o/checks/bray.txt"))
    second = start_command("a.txt f.csv --out o --replace --year 2024")
    expect second.wait_for_exit(1s) is none
    write_file("o/notes.txt", "mine")
    set_disk_fault(:ok)
    expect second.wait_for_exit(1s) == 2
    expect second.stderr() == "localstories: o holds notes.txt, which no run wrote\n"
    expect read_file("o/notes.txt") == "mine"
    expect read_file("o/stories/bray.txt") == "In Bray.\n"
  })
}

test "a run whose files were edited is still a run" with scenarios {
  with_tool(() => {
    expect run_command("a.txt f.csv --out o").exit_code == 0
    write_file("o/stories/bray.txt", "Rewritten.")
    write_file("o/checks/bray.txt", "Seen by JB\n{read_file("o/checks/bray.txt") else ""}")
    write_file("o/dropped.csv", "town;reason")
    expect run_command("a.txt f.csv --out o --replace").exit_code == 0
    expect read_file("o/stories/bray.txt") == "In Bray.\n"
  })
}

test "whatever fails, the folder is all of the old run or all of the new" with scenarios {
  with_tool(() => {
    expect run_command("a.txt f.csv --out o --year 2024").exit_code == 0
    check_all_or_nothing("a.txt f.csv --out o --replace")
  })
}

test "two runs at once don't mix their files" with scenarios {
  with_tool(
    () => check_concurrent(
      "a.txt f.csv --out o --replace",
      "a.txt f.csv --out o --replace --year 2024",
      busy: ["it's busy"],
    )
  )
}
