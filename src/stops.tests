// Which stops end a sentence, and which only end a title or initials.
import ./helpers { first_story, history }

test "no half of a dropped sentence is printed, wherever its line was wrapped" {
  sentence = each(
    "Thefts \{change x}, said Chief John F.\nKennedy on Monday.",
    "The U.S.\nCensus Bureau says that thefts \{change x}.",
    "Thefts \{change x} by Jan.\n5.",
    "By Mar. 5, thefts \{change x}.",
    "\"Why?\"\nCllr Rao asked, as thefts \{change x}.",
  )
  expect first_story("{sentence}\n\nLock up.", history("- 20")).text() == "Lock up.\n"
}

test "a supported sentence isn't dropped because its end was hidden" {
  (first, space) = each(
    ("Police spoke.", "\u{a0} "),
    ("Police spoke.", "\u{2003}"),
    ("Police spoke", "\n\u{a0}\n"),
    ("**Is it safe?**", " "),
    ("Police spoke.<br>", "\n"),
    ("Police spoke.[1]", " "),
  )
  expect first_story("{first}{space}Thefts \{change x}.", history("- 20")).text() == "{first}\n"
}

test "a title or initials don't cut their sentence after a no-break space, a tag, a slash or a digit" {
  sentence = each(
    "Thefts \{change x}, said Det.\u{a0}Insp. Rao.",
    `Thefts {change x}, said <b>Dr.</b> Rao.`,
    `Thefts in Ash/St. Ives {change x}.`,
    "Thefts after 5\u{a0}p.m. \{change x} last year.",
    `Thefts after 5p.m. {change x} last year.`,
  )
  expect first_story(sentence, history("- 20")).text() == ""
  expect first_story(sentence, history("10 20")).text()
    == "{sentence.replace(`{change x}`, "doubled")}\n"
}

// Ways to set a word off from the one before it, which a reader takes as a space.
table Setting  | before: Str                        | after: Str {
  space        | " "                                | ""
  no_break     | "\u{a0}"                           | ""
  figure_space | "\u{2007}"                         | ""
  narrow       | "\u{202f}"                         | ""
  entity       | "&nbsp;"                           | ""
  line_break   | "<br>"                             | ""
  closed_break | "<br />"                           | ""
  comment      | "<!-- Aa -->"                      | ""
  bold         | " <b>"                             | "</b>"
  touching     | "<B>"                              | "</B>"
  nested       | " <b><i>"                          | "</i></b>"
  link         | ` <a href="a.html" title="Aa bb">` | "</a>"
  starred      | "\u{a0}**"                         | "**"
  tagged_stars | "<br>**"                           | "**"
}

// Either the sentence ends at `word`, or it's dropped whole and its phrase has no capital.
fn check_stop(word: Str, is_end: Bool) {
  text = "It was so{word} \{change x} then."
  expect first_story(text, history("- 20")).text() == if is_end { "It was so{word}\n" } else { "" }
  expect first_story(text, history("10 20")).text()
    == "It was so{word} {if is_end { "Doubled" } else { "doubled" }} then.\n"
}

const shortened = "Dr. St. Insp. No. e.g. J. U.S. p.m. Jan. Inc."

test "a stop is read the same however its word is set off" (earlier: Setting) {
  for setting in Setting.all {
    for (word, is_end) in shortened.words().map(word => (word, false))
        + [("Rao.", true), ("21st.", true)] {
      check_stop("{earlier.before}Aa{earlier.after}{setting.before}{word}{setting.after}", is_end)
    }
  }
}

test "after a slash only a title carries on, and after a digit only a.m. or p.m." {
  setting = each(Setting.all)
  for word in "Ash/St. Mr/Mrs. a/b/Dr. 5a.m. 5p.m. 5.30p.m. 11:30A.M. 9a.m.–5p.m.".words() {
    check_stop("{setting.before}{word}{setting.after}", false)
  }

  for word in "£5m. 21st. 21St. N/A. km/h. and/or. 5pm. 4x4. 3D. 221B.".words() {
    check_stop("{setting.before}{word}{setting.after}", true)
  }
}

test "a word's last letter is no initial, even if a tag closes before it" {
  check_stop(each(" £<b>5</b>m.", " <b>Rao</b>'s.", " <i>theft</i>s.", " m<sup>a</sup>."), true)
  check_stop(each(" <b>5</b>p.m.", " <i>v.</i>", " <b>Aa</b>J."), false)
}

test "initials that are set off still end a line that plainly ends their sentence" {
  word = each(" 5p.m.", " 5\u{a0}p.m.", " <b>U.S.</b>")
  expect first_story("It was{word}\nThen it \{change x}.", history("- 20")).text()
    == "It was{word}\n"
}
