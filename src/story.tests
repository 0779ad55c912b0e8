import ./helpers { first_story, history }

test "fills in the town, the years and the figures as the table has them" {
  text = `{town} had {figure x} in {year}, {figure x in previous year} in {previous year}.`
  expect first_story(text, history("2.50 12000")).text()
    == "Ash had 12,000 in 2025, 2.50 in 2024.\n"
}

test "a noun agrees with its figure" {
  text = `{figure x in 2023|theft|thefts}, {figure x in 2024|theft|thefts}, {figure x|theft|thefts}`
  expect first_story(text, history("0 1 2")).text() == "0 thefts, 1 theft, 2 thefts\n"
}

test "a sentence with a missing figure is dropped whole, and its neighbors stay" {
  text = `First. It was {figure x}, against {figure x in 2024}. It was {figure x in 2023}.`
  local = first_story(text, history("7 - 9"))
  expect local.text() == "First. It was 7.\n"
  expect local.sentences[1].outcome
    == :dropped([`{figure x in 2024}: there's no figure for x in 2024`])
}

test "a phrase that opens a sentence gets a capital, but a town keeps its spelling" {
  table = "town,year,x\nde Lier,2024,10\nde Lier,2025,20"
  expect first_story(`{town} {change x}. “{change x}!”`, table).text()
    == "de Lier doubled. “Doubled!”\n"
}

test "a sentence that leans on the one before it goes when that one does" {
  text = `It was {figure x}. {also} That's odd. {also}{change x}, too. The end.`
  expect first_story(text, history("10 20")).text()
    == "It was 20. That's odd. Doubled, too. The end.\n"
  expect first_story(text, history("- 20")).text() == "It was 20. That's odd. The end.\n"
  local = first_story(text, history("10 -"))
  expect local.text() == "The end.\n"
  expect local.sentences[1].outcome == :dropped([`{also}: the sentence before it was dropped`])
}

test "a numbered item leaves no number behind, and opens with a capital" {
  text = "1. There were \{figure x} thefts\n2. Thefts \{change x}"
  expect first_story(text, history("- 20")).text() == "1. There were 20 thefts\n"
  expect first_story("1. \{change x}\n2. \{also} Odd", history("10 20")).text()
    == "1. Doubled\n2. Odd\n"
}

test "no half of a dropped sentence is printed, wherever its line was wrapped" {
  sentence = each(
    "Thefts \{change x}, said Chief John F.\nKennedy on Monday.",
    "The U.S.\nCensus Bureau says that thefts \{change x}.",
    "Thefts \{change x} by Jan.\n5.",
    "By Mar. 5, thefts \{change x}.",
    "\"Why?\"\nCllr Rao asked, as thefts \{change x}.",
  )
  expect first_story("{sentence}\n\nLock up.", history("- 20")).text() == "Lock up.\n"
}

test "a supported sentence isn't dropped because its end was hidden" {
  (first, space) = each(
    ("Police spoke.", "\u{a0} "),
    ("Police spoke.", "\u{2003}"),
    ("Police spoke", "\n\u{a0}\n"),
    ("**Is it safe?**", " "),
    ("Police spoke.<br>", "\n"),
    ("Police spoke.[1]", " "),
  )
  expect first_story("{first}{space}Thefts \{change x}.", history("- 20")).text() == "{first}\n"
}

test "a drop never leaves a quotation open" {
  quotation = each(
    `She said: ‘Residents’ fears are real. Thefts {change x}.’`,
    `She said: “They call it “the wave”. Thefts {change x}.”`,
    `She said: '20 homes were hit. Thefts {change x}.'`,
    `*'It is bad. Thefts {change x}.'*`,
    "She said:\u{a0}\"It is bad. Thefts \{change x}.\"",
  )
  expect first_story("{quotation} Lock up.", history("- 20")).text() == "Lock up.\n"
}

test "a phrase gets its capital in a quotation's sentences too, and after a tag" {
  text = `She said: "{change x}? It is bad. {change x} is bad." <b>{change x}</b>.`
  expect first_story(text, history("10 20")).text()
    == `She said: "Doubled? It is bad. Doubled is bad." <b>Doubled</b>.` + "\n"
}

test "a phrase has a capital just where a word written in its place would" {
  (open, close) = each(
    ("", ""),
    ("\"", "\""),
    ("Rao said: “", "”"),
    ("Rao said:\n'", "'"),
    ("Rao said: «", "»"),
    ("Rao said: « ", " »"),
    ("Rao said: «\u{a0}", "\u{a0}»"),
    ("(", ")"),
    ("**", "**"),
    ("<b>", "</b>"),
    (`<a href="a b">`, "</a>"),
    ("[", "](a.html)"),
    ("| ", " |"),
  )
  (lead, word) = each(
    ("", "Doubled"),
    ("It is bad. ", "Doubled"),
    ("Is it bad?\n*", "Doubled"),
    (`It is {figure x}. `, "Doubled"),
    ("It ", "doubled"),
    ("It *", "doubled"),
    ("It \"", "doubled"),
    ("Thefts: ", "doubled"),
    ("Thefts in the U.S. ", "doubled"),
    ("Thefts (why?) ", "doubled"),
    (`{figure x} `, "doubled"),
    (`{town} <i>`, "doubled"),
  )
  table = history("10 20")
  expect first_story("{open}{lead}\{change x}.{close}", table).text()
    == first_story("{open}{lead}{word}.{close}", table).text()
}

test "a rule or a comment doesn't part a sentence from the one that it leans on" {
  between = each("---", "* * *", "<!-- page two -->", "<!-- page two -->\n\n---")
  text = "Thefts \{change x}.\n\n{between}\n\n\{also} That's odd."
  expect first_story(text, history("- 20")).text() == "{between}\n"
  expect first_story(text, history("10 20")).text()
    == "Thefts doubled.\n\n{between}\n\nThat's odd.\n"
}

test "a region is spelled as the table has it, and needs no figures" {
  table = "town,region,year,x\nAsh, de Peel ,2024,-\nBray,North,2025,1"
  expect first_story(`{region} has {town}.`, table).text() == "de Peel has Ash.\n"
}

test "a story gets the first sentence of a set that the figures support" {
  text = `It {change x}. {else} {figure x} it was. {else} It was {figure x in 2024}. The end.`
  expect first_story(text, history("10 20")).text() == "It doubled. The end.\n"
  expect first_story(text, history("- 20")).text() == "20 it was. The end.\n"
  expect first_story(text, history("10 -")).text() == "It was 10. The end.\n"
  expect first_story(text, history("- -")).text() == "The end.\n"
}

test "a fallback's first phrase gets a capital" {
  expect first_story(`It was {figure x in 2020}. {else} {change x}.`, history("10 20")).text()
    == "Doubled.\n"
}

test "a sentence that leans on a set goes just when all of the set does" {
  text = `It {change x}. {else} It was {figure x}. {also} That's odd.`
  expect first_story(text, history("10 20")).text() == "It doubled. That's odd.\n"
  expect first_story(text, history("- 20")).text() == "It was 20. That's odd.\n"
  expect first_story(text, history("10 -")).text() == ""
}

test "when \{also} drops a set's first sentence, its fallbacks go too" {
  text = `It was {figure x}. {also} It {change x}. {else} Who knows? {else} Not us. {also} So. End.`
  expect first_story(text, history("- 20")).text() == "It was 20. Who knows? So. End.\n"
  local = first_story(text, history("10 -"))
  expect local.text() == "End.\n"
  expect local.sentences[each(2, 3)].outcome
    == :dropped([`{else}: the sentence that it stands in for was dropped by {also}`])
}

test "a rule or a comment doesn't part a fallback from its set" {
  between = each("---", "<!-- page two -->", "<!-- page two -->\n\n---")
  text = "Thefts \{change x}.\n\n{between}\n\n\{else} Who knows?"
  expect first_story(text, history("- 20")).text() == "{between}\n\nWho knows?\n"
  expect first_story(text, history("10 20")).text() == "Thefts doubled.\n\n{between}\n"
}

test "\{else} hides no quotation, emphasis or code, even with no space after it" {
  (fallback, rest) = each(
    (`"Aa. Bb."`, ""),
    ("'Aa. Bb.'", ""),
    ("**Aa. Bb.**", " **Bb.**"),
    ("~~~\nAa.\n\nBb.\n~~~", ""),
  )
  text = "It \{change x}. \{else}{each("", " ")}{fallback}"
  expect first_story(text, history("10 20")).text() == "It doubled.{rest}\n"
  expect first_story(text, history("- 20")).text() == "{fallback}\n"
}

test "two comments in a row don't let a sentence outlive the one that it leans on" {
  between = "<!-- a -->\n<!-- b -->"
  text = "Thefts \{change x}.\n\n{between}\n\n\{also} That is bad."
  expect first_story(text, history("- 20")).text() == "{between}\n"
}

// What a reader doesn't take for a sentence, with the whitespace after it.
table Aside | text: Str {
  joined    | "<!-- Aa. -->"
  spaced    | "<!-- Aa --> "
  line      | "<!-- Aa.\n\nBb. -->\n"
  paragraph | "<!-- Aa -->\n\n"
  rule      | "\n\n---\n\n"
}

type Asides = List<Aside> where it.size <= 4

test "no run of comments and rules changes what becomes of a sentence" (asides: Asides) {
  (link, table) = (each(`{also}`, `{else}`), history(each("- 20", "10 20")))
  stories = [asides.map(aside => aside.text).join(""), ""].map(
    between => first_story("Thefts \{change x}.\n\n{between}\n\n{link} So.", table).text()
  )
  expect stories[0].contains("So.") == stories[1].contains("So.")
}

test "\{also} hides no quotation, emphasis or code, even with no space after it" {
  (leaning, rest) = each(
    (`"That is bad. Lock up," said Rao.`, ""),
    ("**It is bad. We are worried.**", "**We are worried.**\n"),
    ("~~~\nAa.\n\nBb.\n~~~", ""),
  )
  text = "It \{change x}. \{also}{leaning}"
  expect first_story(text, history("- 20")).text() == rest
  expect first_story(text, history("10 20")).text() == "It doubled. {leaning}\n"
}

test "a title or initials don't cut their sentence after a no-break space, a tag, a slash or a digit" {
  sentence = each(
    "Thefts \{change x}, said Det.\u{a0}Insp. Rao.",
    `Thefts {change x}, said <b>Dr.</b> Rao.`,
    `Thefts in Ash/St. Ives {change x}.`,
    "Thefts after 5\u{a0}p.m. \{change x} last year.",
    `Thefts after 5p.m. {change x} last year.`,
  )
  expect first_story(sentence, history("- 20")).text() == ""
  expect first_story(sentence, history("10 20")).text()
    == "{sentence.replace(`{change x}`, "doubled")}\n"
}

// Ways to set a word off from the one before it, which a reader takes as a space.
table Setting  | before: Str                        | after: Str {
  space        | " "                                | ""
  no_break     | "\u{a0}"                           | ""
  figure_space | "\u{2007}"                         | ""
  narrow       | "\u{202f}"                         | ""
  entity       | "&nbsp;"                           | ""
  line_break   | "<br>"                             | ""
  closed_break | "<br />"                           | ""
  comment      | "<!-- Aa -->"                      | ""
  bold         | " <b>"                             | "</b>"
  touching     | "<B>"                              | "</B>"
  nested       | " <b><i>"                          | "</i></b>"
  link         | ` <a href="a.html" title="Aa bb">` | "</a>"
  starred      | "\u{a0}**"                         | "**"
  tagged_stars | "<br>**"                           | "**"
}

// Either the sentence ends at `word`, or it's dropped whole and its phrase has no capital.
fn check_stop(word: Str, is_end: Bool) {
  text = "It was so{word} \{change x} then."
  expect first_story(text, history("- 20")).text() == if is_end { "It was so{word}\n" } else { "" }
  expect first_story(text, history("10 20")).text()
    == "It was so{word} {if is_end { "Doubled" } else { "doubled" }} then.\n"
}

const shortened = "Dr. St. Insp. No. e.g. J. U.S. p.m. Jan. Inc."

test "a stop is read the same however its word is set off" (earlier: Setting) {
  for setting in Setting.all {
    for (word, is_end) in shortened.words().map(word => (word, false))
        + [("Rao.", true), ("21st.", true)] {
      check_stop("{earlier.before}Aa{earlier.after}{setting.before}{word}{setting.after}", is_end)
    }
  }
}

test "after a slash only a title carries on, and after a digit only a.m. or p.m." {
  setting = each(Setting.all)
  for word in "Ash/St. Mr/Mrs. a/b/Dr. 5a.m. 5p.m. 5.30p.m. 11:30A.M. 9a.m.–5p.m.".words() {
    check_stop("{setting.before}{word}{setting.after}", false)
  }

  for word in "£5m. 21st. 21St. N/A. km/h. and/or. 5pm. 4x4. 3D. 221B.".words() {
    check_stop("{setting.before}{word}{setting.after}", true)
  }
}

test "a word's last letter is no initial, even if a tag closes before it" {
  check_stop(each(" £<b>5</b>m.", " <b>Rao</b>'s.", " <i>theft</i>s.", " m<sup>a</sup>."), true)
  check_stop(each(" <b>5</b>p.m.", " <i>v.</i>", " <b>Aa</b>J."), false)
}

test "initials that are set off still end a line that plainly ends their sentence" {
  word = each(" 5p.m.", " 5\u{a0}p.m.", " <b>U.S.</b>")
  expect first_story("It was{word}\nThen it \{change x}.", history("- 20")).text()
    == "It was{word}\n"
}

test "a quotation in «…» goes whole, and by itself" {
  (open, close) = each(("«", "»"), ("« ", " »"), ("«\u{a0}", "\u{a0}»"))
  text = "Police agree. Rao said: {open}Thefts \{change x}. Lock up.{close} The end."
  expect first_story(text, history("- 20")).text() == "Police agree. The end.\n"
}
