import ./helpers { article_complaint }

test "a sentence is text and marks" {
  expect read(
    "In \{town}: \{figure  Car_Thefts\nin 2019 | car theft | car thefts}."
  ).templates[0].pieces
    == [
      :text("In "),
      :mark(`{town}`, :town, 1),
      :text(": "),
      :mark(
        `{figure Car_Thefts in 2019 | car theft | car thefts}`,
        :figure(
          "car_thefts",
          :year(2019),
          marks.Noun { one: "car theft", many: "car thefts" },
          none,
        ),
        1,
      ),
      :text("."),
    ]
}

test "lists the measures that it needs" {
  text = `{year} had {figure a}, {figure b}. {previous year} had {figure a in previous year}.`
  expect read(text).measures() == ["a", "b"]
}

test "a mark that can't be read is a mistake, with its line" {
  expect article_complaint("One.\nTwo\n\{figure a in 19}.")
    == `3: can't read {figure a in 19}: write {figure MEASURE [in YEAR] [across region or all] [| SINGULAR | PLURAL]}`
  expect article_complaint(`{twon}`)
    .starts_with(`1: can't read {twon}: a mark begins with one of: town, `)
  expect article_complaint(
    each(`{}`, `{town | a | b}`, `{figure a | b}`, `{figure a | | b}`, `{change a since}`)
  ).starts_with("1: can't read")
  expect article_complaint("\n") == "1: the article is empty"
}

test "any text is read or refused, without a panic" (text: Text) { _ = article_complaint(text) }

test "\{also} has to open a sentence that follows another" {
  expect article_complaint(`{also} One.`) == `1: {also} has no sentence before it`
  expect article_complaint(`One. Two {also}.`)
    == `1: can't read {also}: write {also}, and only at the start of a sentence`
}

test "only some marks take a group, and only at the end" {
  mark = each(
    `{town across all}`,
    `{share a of b across region}`,
    `{rank a across county}`,
    `{rank a across region highest}`,
    `{rank a across all across all}`,
    `{ranked across all}`,
    `{compare a}`,
  )
  expect article_complaint(mark).starts_with("1: can't read")
}

test "a column may still be named across, region or all" {
  article = read(`{figure across} {rank region} {rank across highest} {share across of all}`)
  expect article.measures() == ["across", "region", "all"]
  expect not article.needs_regions()
}

test "\{else} has to open a sentence that follows another" {
  expect article_complaint("\n\{else} One.") == `2: {else} has no sentence before it`
  expect article_complaint("<!-- a -->\n\n---\n\n# \{else} One")
    == `5: {else} has no sentence before it`
  misplaced = each(
    "Two\n\{else} three.",
    "\{else}\n\{else} Two.",
    "\"Two.\n\{else} Three.\"",
    "\n**\{else} Two.**",
    "\n| \{else} a | b |",
  )
  expect article_complaint("One. {misplaced}")
    == `2: can't read {else}: write {else}, and only at the start of a sentence`
}

test "\{else} and \{also} can't share a sentence" {
  both = each(`{else} {also} Two.`, `{also}{else} Two.`, `{else} Two {also}.`)
  expect article_complaint("One.\n{both}") == `2: {else} and {also} can't be in one sentence`
}
