// These tests run the real main on a simulated machine.
import server/scenarios { CommandResult, read_file, run_command, write_file }

const usual_article = "\u{feff}In \{town}. It was \{figure thefts}.\n"

pub const usual_table = """
  town,year,thefts
  St. Ives,2024,40
  St. Ives,2025,78
  Bray,2024,12
  """

// A has no figure for last year, so it loses each sentence with {change x}. B loses none.
pub const two_towns = "town,year,x\nA,2025,80\nB,2024,40\nB,2025,50\n"

// The machine starts with the article in a.txt, and the table in f.csv.
pub fn with_tool(text: Str = usual_article, table: Str = usual_table, scene: fn()) {
  scenarios.run(main, autostart: false, files: [("a.txt", text), ("f.csv", table)], scene)
}

pub fn stops(exit_code: Int, message: Str) -> CommandResult {
  CommandResult { exit_code, stderr: "localstories: {message}\n" }
}

test "prints one town's story and sheet" with scenarios {
  with_tool(() => {
    expect run_command("a.txt f.csv --town st-ives") == CommandResult {
      stdout: """
        In St. Ives. It was 78.

        ----
        Checking sheet for St. Ives, 2025
        Sentences: 2 printed, 0 dropped

        Line 1: It was \{figure thefts}.
        Printed: It was 78.
          \{figure thefts} gives "78"
            thefts in 2025 = 78 (table line 3)

        """,
    }
  })
}

test "the year is the table's latest, even for a town whose rows stop earlier" with scenarios {
  with_tool(() => {
    expect run_command("a.txt f.csv --town Bray").stdout.starts_with("In Bray.\n")
    expect run_command("a.txt f.csv --town Bray --year 2024").stdout
      .starts_with("In Bray. It was 12.\n")
  })
}

test "takes the desk's style from a file" with scenarios {
  with_tool(() => {
    write_file("desk", "places of thefts = 1")
    expect run_command("a.txt f.csv --town st-ives --style desk").stdout.contains("It was 78.0.\n")
    write_file("desk", "places")
    expect run_command("a.txt f.csv --town st-ives --style desk")
      == stops(1, "desk:1: expected SETTING = VALUE")
  })
}

test "a wrong command line exits with 2" with scenarios {
  with_tool(() => {
    expect run_command("a.txt x --town Bray") == stops(2, "\"x\": no such file or folder")
    expect run_command("a.txt f.csv --town Ash") == stops(2, "the table has no town named Ash")
    expect run_command("a.txt f.csv --town Bray --year 2020")
      == stops(2, "the table has no rows for 2020")
    expect run_command("a.txt f.csv").exit_code == 2
    expect run_command("a.txt f.csv --town Bray --out o").exit_code == 2
    expect run_command("--help").stdout.contains("usage")
  })
}

test "a mistake in a file exits with 1, and gives its line" with scenarios {
  with_tool(() => {
    write_file("bad.txt", "Fine.\nIn \{town.")
    expect run_command("bad.txt f.csv --town Bray") == stops(1, "bad.txt:2: a \{ isn't closed")
    write_file("bad.csv", usual_table + "\nBray,2025,lots")
    expect run_command("a.txt bad.csv --town Bray")
      == stops(1, "bad.csv:5: \"lots\" under thefts isn't a number")
  })
}

test "a rate's mistakes give their file and line, if the article uses the rate" with scenarios {
  with_tool(() => {
    write_file("f.csv", "town,year,thefts,homes,R\nAsh,2025,30,1000,n/k")
    write_file(
      "desk",
      "rate s = thefts per 100 homes\nrate r = thefts per 100 homes\nrate t = s per 1 homes",
    )
    command = "a.txt f.csv --town Ash --style desk"
    write_file("a.txt", `It's {figure s}.`)
    expect run_command(command).stdout.starts_with("It's 3.0.\n")
    write_file("a.txt", `It's {figure r}.`)
    expect run_command(command)
      == stops(1, "desk:2: r is a rate here, and a column at f.csv:1: rename one of them")
    write_file("a.txt", `It's {figure s} or {figure t}.`)
    expect run_command(command)
      == stops(1, "f.csv:1: no column is named s, only town, year, thefts, homes, r")
    write_file("a.txt", "Fine.\nIt's \{compare thefts across all}.")
    expect run_command(command) == stops(
      1,
      `a.txt:2: can't use {compare thefts across all}: only a rate can be compared, and the style has none named thefts`,
    )
    for mark in [`{share s of homes}`, `{share thefts of s}`] {
      write_file("a.txt", "Fine. It's\n{mark}.")
      expect run_command(command)
        == stops(1, "a.txt:2: can't use {mark}: s is a rate, and a share is of two columns")
    }
  })
}

test "fenced code is dropped whole, and by itself" with scenarios {
  fence = each("~~~", "```")
  text = "Lock up.\n\n{fence}\nThefts \{change x}.\nMore.\n{fence}\nThere were \{figure x}.\n"
  with_tool(text, two_towns, () => {
    expect run_command("a.txt f.csv --town A") == CommandResult {
      stdout: """
        Lock up.

        There were 80.

        ----
        Checking sheet for A, 2025
        Sentences: 2 printed, 1 dropped

        Line 3: {fence} Thefts \{change x}. More. {fence}
        DROPPED
          \{change x} is unsupported: there's no figure for x in 2024

        Line 7: There were \{figure x}.
        Printed: There were 80.
          \{figure x} gives "80"
            x in 2025 = 80 (table line 2)

        """,
    }
  })
}

// The run names the line, and prints and writes nothing else, whatever the town's figures are.
fn check_refused(text: Str, line: Int, advice: Str) {
  options = each("--town A", "--town B", "--out o")
  with_tool(text, two_towns, () => {
    result = run_command("a.txt f.csv {options}")
    expect (result.exit_code, result.stdout) == (1, "")
    expect result.stderr.starts_with("localstories: a.txt:{line}: ")
    expect result.stderr.contains(advice) and result.stderr.lines().size == 1
    expect ["dropped.csv", "stories/a.txt"].all(name => read_file("o/{name}") is none)
  })
}

test "a mark that could drop an HTML block's tag is refused" with scenarios {
  (text, line) = each(
    ("<h2>Thefts \{change x}</h2>\n<p>There were \{figure x}.</p>\n", 1),
    ("<p>Thefts \{change x}. There were \{figure x}.</p>\n", 1),
    (
      "<h2>Thefts in \{town}</h2>\n<P class=\"lead\">Thefts \{change x}. There were \{figure x}.</P>\n",
      2,
    ),
  )
  check_refused(text, line, "use Markdown")
}

test "a mark that could drop part of a footnote is refused" with scenarios {
  text = "There were \{figure x}.[^1]\n\n[^1]: Thefts \{change x}. Police gave the figures.\n"
  check_refused(text, 3, "move it into the story")
}

test "a mark that could drop part of a long quotation is refused" with scenarios {
  (text, line) = each(
    ("Rao said: \"We are worried.\n\n\"Thefts \{change x}.\"\n", 3),
    ("Rao said: \"Thefts \{change x}.\n\n\"Lock your doors.\"\n", 1),
    (
      "Rao said: \"We are worried.\n\n\"Lock your doors.\n\n\"Thefts \{change x}.\"\n\n"
        + "There were \{figure x}.\n",
      5,
    ),
    ("There were \{figure x}.\n\nRao said: “Thefts \{change x}.\n\n“Lock your doors.”\n", 3),
  )
  check_refused(text, line, "close the quotation in each paragraph")
}

test "a long quotation and HTML are printed as written, if nothing can drop them" with scenarios {
  middle =
    "Rao said: \"We are worried about \{town}.\n\n\"Lock your doors.\"\n\n<div>Map of \{town}</div>"
  text = "Thefts \{change x}. {middle}\n\nThere were <b>\{figure x}</b> thefts.\n"
  with_tool(text, two_towns, () => {
    expect run_command("a.txt f.csv --town A") == CommandResult {
      stdout: """
        Rao said: "We are worried about A.

        "Lock your doors."

        <div>Map of A</div>

        There were <b>80</b> thefts.

        ----
        Checking sheet for A, 2025
        Sentences: 4 printed, 1 dropped

        Line 1: Thefts \{change x}.
        DROPPED
          \{change x} is unsupported: there's no figure for x in 2024

        Line 7: There were <b>\{figure x}</b> thefts.
        Printed: There were <b>80</b> thefts.
          \{figure x} gives "80"
            x in 2025 = 80 (table line 2)

        """,
    }
  })
}

test "a quotation that's closed in each paragraph is dropped by paragraphs" with scenarios {
  text = "Rao said: \"We are worried.\"\n\n\"Thefts \{change x},\" she added.\n\nThere were \{figure x}.\n"
  with_tool(text, two_towns, () => {
    expect run_command("a.txt f.csv --town A") == CommandResult {
      stdout: """
        Rao said: "We are worried."

        There were 80.

        ----
        Checking sheet for A, 2025
        Sentences: 2 printed, 1 dropped

        Line 3: "Thefts \{change x}," she added.
        DROPPED
          \{change x} is unsupported: there's no figure for x in 2024

        Line 5: There were \{figure x}.
        Printed: There were 80.
          \{figure x} gives "80"
            x in 2025 = 80 (table line 2)

        """,
    }
  })
}

// Makes one paragraph of sentences that are written a line each.
fn one_line(sentences: Str) -> Text { sentences.replace("\n", " ") + "\n" }

test "writes stories with rates, groups and comparisons" with scenarios {
  with_tool(() => {
    write_file("a.txt", one_line("""
      The rate in \{town} \{change theft_rate}.
      It is \{figure theft_rate} per 1,000 people.
      It is \{record theft_rate}.
      It is \{compare theft_rate across region} the rate in the \{region}.
      It is \{compare theft_rate across region} the \{figure theft_rate across region} of \{ranked theft_rate across region} towns there.
      It is the \{rank theft_rate highest across region} there.
      It is the \{rank theft_rate highest} of \{ranked theft_rate} in all.
      It is \{compare theft_rate across all} the \{figure theft_rate across all} of those \{ranked theft_rate across all}.
      The region had \{figure thefts across region | theft | thefts}.
      Last year it had \{figure thefts in previous year across region}.
      Its total is \{record thefts across region}.
      Its total \{change thefts across region}.
      Its total \{change thefts across region} in \{ranked thefts across region} towns.
      Its rate \{change theft_rate across region} in the \{ranked theft_rate since previous year across region} with both years.
      All thefts \{change thefts since 2023 across all}.
      """))
    write_file(
      "f.csv",
      """
        town,region,year,thefts,population
        Ash,North,2023,30,10000
        Ash,North,2024,40,10000
        Ash,North,2025,78,10000
        Bray,North,2023,100,50000
        Bray,North,2024,150,48000
        Bray,North,2025,157,49000
        Cole,North,2023,6,1000
        Cole,North,2024,12,1000
        Cole,North,2025,5,1000
        Dun,South,2023,50,20000
        Dun,South,2024,60,20000
        Dun,South,2025,90,20000
        Elm,South,2023,20,5000
        Elm,South,2024,[c],5000
        Elm,South,2025,30,6000
        Fen,South,2023,70,30000
        Fen,South,2024,80,30000
        Fen,South,2025,85,
        """,
    )
    write_file("s.style", "rate theft_rate = thefts per 1,000 population\n")
    expect run_command("a.txt f.csv --style s.style --out o") == CommandResult {
      stdout: "Wrote 6 stories for 2025 in o.\nDropped 31 sentences: see dropped.csv there.\n",
    }

    expect read_file("o/stories/ash.txt") == one_line("""
      The rate in Ash nearly doubled.
      It is 7.8 per 1,000 people.
      It is the highest in at least three years.
      It is nearly double the rate in the North.
      It is nearly double the 4.0 of three towns there.
      It is the highest there.
      It is the highest of five in all.
      It is 86% above the 4.2 of those five.
      The region had 240 thefts.
      Last year it had 202.
      Its total is the highest in at least three years.
      Its total rose by 19%.
      Its total rose by 19% in three towns.
      Its rate rose by 17% in the three with both years.
      All thefts rose by 61%.
      """)
    expect read_file("o/stories/cole.txt") == one_line("""
      The rate in Cole fell from 12.0 to 5.0.
      It is 5.0 per 1,000 people.
      It is the lowest in at least three years.
      The region had 240 thefts.
      Last year it had 202.
      Its total is the highest in at least three years.
      Its total rose by 19%.
      Its total rose by 19% in three towns.
      Its rate rose by 17% in the three with both years.
      All thefts rose by 61%.
      """)
    expect read_file("o/stories/dun.txt") == one_line("""
      The rate in Dun rose by half.
      It is 4.5 per 1,000 people.
      It is the highest in at least three years.
      It is 3% below the 4.6 of two towns there.
      It is the fourth highest of five in all.
      It is 8% above the 4.2 of those five.
      The region had 205 thefts.
      Its rate rose by half in the one with both years.
      All thefts rose by 61%.
      """)
  })
}

test "compares in the desk's own words and places" with scenarios {
  with_tool(() => {
    write_file("a.txt", one_line("""
      The rate in \{town} is \{figure r}.
      It is \{compare r across region} the \{figure r across region} of the \{region}.
      It is \{rank r across region} there.
      It is \{rank r} of all.
      """))
    write_file(
      "f.csv",
      """
        town,region,year,thefts,homes
        Ash,North,2025,30,1000
        Bray,North,2025,10,1000
        Cole,South,2025,10,300
        Dun,South,2025,20,600
        Elm,East,2025,201,10000
        Fen,East,2025,200,10000
        Gale,West,2025,50,1000
        """,
    )
    write_file(
      "s.style",
      """
        rate r = thefts per 100 homes
        places of r = 2
        above 1/2 = \{} half as much again as
        """,
    )
    expect run_command("a.txt f.csv --style s.style --out o") == CommandResult {
      stdout: "Wrote 7 stories for 2025 in o.\nDropped 4 sentences: see dropped.csv there.\n",
    }

    expect read_file("o/stories/ash.txt") == one_line("""
      The rate in Ash is 3.00.
      It is half as much again as the 2.00 of the North.
      It is first there.
      It is fourth of all.
      """)
  })
}

test "a town's second region is a mistake, and so is comparing a column" with scenarios {
  with_tool(() => {
    start = "town,region,year,thefts,population\nAsh,North,2024,40,1000\n"
    write_file("a.txt", `{town} is in the {region}.`)
    write_file("f.csv", start + "Ash,South,2025,50,1000\n")
    expect run_command("a.txt f.csv --town Ash")
      == stops(1, "f.csv:3: Ash can't be in South, since it's in North")
    write_file(
      "a.txt",
      "Thefts \{change thefts}.\nThey are \{compare thefts across region} the region's.\n",
    )
    write_file("f.csv", start + "Ash,North,2025,50,1000\n")
    expect run_command("a.txt f.csv --town Ash") == stops(
      1,
      `a.txt:2: can't use {compare thefts across region}: only a rate can be compared, and the style has none named thefts`,
    )
  })
}

const patchy_table = """
  town,year,thefts,charged
  Ash,2023,30,
  Ash,2024,40,
  Ash,2025,78,26
  Bray,2023,100,
  Bray,2024,[c],
  Bray,2025,150,
  Cole,2023,20,
  Cole,2024,12,
  Cole,2025,[c],
  Dun,2024,8,
  Dun,2025,5,2
  """

test "gives each town the first choice that its figures support" with scenarios {
  with_tool(() => {
    write_file("f.csv", patchy_table)
    write_file(
      "a.txt",
      """
        # Thefts in \{town} \{change thefts}
        # \{else} Police recorded \{figure thefts} thefts in \{town}
        # \{else} No theft figures for \{town}

        Thefts were \{record thefts}. \{else} Thefts \{change thefts since 2023} in two years. \{also} Police are asking for help. Lock up.

        There were \{figure thefts | theft | thefts}. \{also} That is the \{rank thefts highest} of \{ranked thefts} towns. \{else} That is too few to rank.

        Police brought \{figure charged | charge | charges}.

        \{else} Police gave no figure for charges.

        """,
    )
    expect run_command("a.txt f.csv --out o") == CommandResult {
      stdout: "Wrote 4 stories for 2025 in o.\nDropped 16 sentences: see dropped.csv there.\n",
    }

    expect read_file("o/stories/ash.txt") == """
      # Thefts in Ash nearly doubled

      Thefts were the highest in at least three years. Police are asking for help. Lock up.

      There were 78 thefts. That is the second highest of three towns.

      Police brought 26 charges.

      """
    expect read_file("o/stories/bray.txt") == """
      # Police recorded 150 thefts in Bray

      Thefts rose by half in two years. Police are asking for help. Lock up.

      There were 150 thefts. That is the highest of three towns.

      Police gave no figure for charges.

      """
    expect read_file("o/stories/cole.txt") == """
      # No theft figures for Cole

      Lock up.

      Police gave no figure for charges.

      """
    expect read_file("o/stories/dun.txt") == """
      # Thefts in Dun fell from 8 to 5

      Lock up.

      There were 5 thefts. That is too few to rank.

      Police brought 2 charges.

      """
  })
}

test "the sheet marks the fallbacks that weren't needed" with scenarios {
  with_tool(() => {
    write_file("f.csv", patchy_table)
    write_file(
      "a.txt",
      "There were \{figure thefts}.\n\{else} Thefts \{change thefts}.\n\{else} Police gave no figure.\n",
    )
    expect run_command("a.txt f.csv --town Bray") == CommandResult {
      stdout: """
        There were 150.

        ----
        Checking sheet for Bray, 2025
        Sentences: 1 printed, 0 dropped

        Line 1: There were \{figure thefts}.
        Printed: There were 150.
          \{figure thefts} gives "150"
            thefts in 2025 = 150 (table line 7)

        Line 2: \{else} Thefts \{change thefts}.
        UNUSED

        Line 3: \{else} Police gave no figure.
        UNUSED

        """,
    }
  })
}

test "a misplaced \{else} is a mistake, with its file and line" with scenarios {
  with_tool(() => {
    write_file("f.csv", patchy_table)
    write_file("a.txt", "\n\{else} There were \{figure thefts}.\n")
    expect run_command("a.txt f.csv --town Ash")
      == stops(1, `a.txt:2: {else} has no sentence before it`)
    write_file(
      "a.txt",
      "Lock up.\nThefts \{change thefts}.\n\{else} \{also} There were \{figure thefts}.\n",
    )
    expect run_command("a.txt f.csv --town Ash")
      == stops(1, `a.txt:3: {else} and {also} can't be in one sentence`)
  })
}

test "an invisible character can't make a second town or region" with scenarios {
  (text, rows, message) = each(
    (
      `{town} was {rank x highest across region} in the {region}, which had {figure x across region}.`,
      "town,region,year,x\nAsh,North,2025,78\nBray,North,2025,80\nCole,North\u{200b},2025,200\n",
      `f.csv:4: "North<U+200B>" is too like "North" to be another region`,
    ),
    (
      `There were {figure x across all} in all.`,
      "town,year,x\nAsh,2024,40\nAsh,2025,78\nBray,2025,80\nA\u{ad}sh,2025,78\n",
      `f.csv:5: "A<U+00AD>sh" is too like "Ash" to be another town`,
    ),
  )
  options = each("--town Bray", "--out o")
  with_tool(() => {
    write_file("a.txt", text)
    write_file("f.csv", rows)
    expect run_command("a.txt f.csv {options}") == stops(1, message)
    expect read_file("o/dropped.csv") is none
  })
}

test "a name with an invisible character and no twin keeps its spelling and its files"
    with scenarios {
  with_tool(() => {
    write_file("a.txt", `{town} is in the {region}.`)
    write_file("f.csv", "town,region,year\nA\u{ad}sh,North\u{200b},2025\nBray,North\u{200b},2025\n")
    expect run_command("a.txt f.csv --out o").exit_code == 0
    expect run_command("a.txt f.csv --out o --replace").exit_code == 0
    expect read_file("o/stories/a\u{ad}sh.txt") == "A\u{ad}sh is in the North\u{200b}.\n"
  })
}

test "a mark that can drop is refused in a comment" with scenarios {
  (text, line) = each(
    ("\{town} had the \{rank x highest} count<!-- of \{ranked x} towns -->.\n", 1),
    ("<!-- Thefts \{change x}. -->\nThere were \{figure x}.\n", 1),
    (
      "There were \{figure x}.\n\n\{town} had the \{rank x highest} count<!-- of\n\{ranked x} towns -->.\n",
      4,
    ),
  )
  check_refused(text, line, "is in an HTML comment")
}

test "\{else} or \{also} is refused before a line's number, # or >" with scenarios {
  text = each(
    "1. Thefts \{change x}.\nM 2. There were \{figure x}.\n3. Lock up.\n",
    "# Thefts \{change x}\nM # There were \{figure x}\nLock up.\n",
    "> Thefts \{change x}.\nM > There were \{figure x}.\n",
  )
  check_refused(
    text.replace("M", each(`{else}`, `{also}`)),
    2,
    "put it after the #, number, bullet or >",
  )
}

test "\{else} or \{also} is refused with no words after it" with scenarios {
  (text, line) = each(
    ("# Thefts \{change x}\nM\n# There were \{figure x}\n", 2),
    ("# Thefts \{change x}\n\nM\n\n# There were \{figure x}\n", 3),
  )
  check_refused(text.replace("M", each(`{else}`, `{also}`)), line, "has no words after it")
}

test "titles, initials, quotations and comments go whole or stay whole" with scenarios {
  with_tool(() => {
    write_file("f.csv", "town,year,x\nAsh,2024,40\nAsh,2025,78\nBray,2025,80\n")
    write_file(
      "a.txt",
      """
        There were \{figure x}. Thefts \{change x}, said Det.\u{a0}Insp. Rao. Thefts in Ash/St. Ives \{change x}. Thefts after 5\u{a0}p.m. \{change x} last year. Thefts after 5p.m. \{change x} too. Thefts \{change x}, said <b>Dr.</b> Rao.

        It cost £5m. Thefts \{change x}. It came 21st. Thefts \{change x}. The rest is N/A. Thefts \{change x}.

        Thefts \{change x}. \{also}"That is bad. Lock up," said Rao. Thefts \{change x}. \{also}**It is bad. We are worried.**

        Police agree. Rao said: «Thefts \{change x}. Lock up.»

        <!-- Story for \{town} -->

        Thefts \{change x}.
        \{else}
        Last year's figure is missing.

        """,
    )
    expect run_command("a.txt f.csv --out o") == CommandResult {
      stdout: "Wrote 2 stories for 2025 in o.\nDropped 14 sentences: see dropped.csv there.\n",
    }

    expect read_file("o/stories/bray.txt") == """
      There were 80.

      It cost £5m. It came 21st. The rest is N/A.

      **We are worried.**

      Police agree.

      <!-- Story for Bray -->

      Last year's figure is missing.

      """
    expect read_file("o/stories/ash.txt") == """
      There were 78. Thefts nearly doubled, said Det.\u{a0}Insp. Rao. Thefts in Ash/St. Ives nearly doubled. Thefts after 5\u{a0}p.m. nearly doubled last year. Thefts after 5p.m. nearly doubled too. Thefts nearly doubled, said <b>Dr.</b> Rao.

      It cost £5m. Thefts nearly doubled. It came 21st. Thefts nearly doubled. The rest is N/A. Thefts nearly doubled.

      Thefts nearly doubled. "That is bad. Lock up," said Rao. Thefts nearly doubled. **It is bad. We are worried.**

      Police agree. Rao said: «Thefts nearly doubled. Lock up.»

      <!-- Story for Ash -->

      Thefts nearly doubled.

      """
    for (town, count) in [("bray", 8), ("ash", 21)] {
      expect run_command("o/stories/{town}.txt f.csv --town {town}").stdout
        .ends_with("Sentences: {count} printed, 0 dropped\n")
    }
  })
}
