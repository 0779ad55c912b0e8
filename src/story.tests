import ./helpers { first_story, history }

test "fills in the town, the years and the figures as the table has them" {
  text = `{town} had {figure x} in {year}, {figure x in previous year} in {previous year}.`
  expect first_story(text, history("2.50 12000")).text()
    == "Ash had 12,000 in 2025, 2.50 in 2024.\n"
}

test "a noun agrees with its figure" {
  text = `{figure x in 2023|theft|thefts}, {figure x in 2024|theft|thefts}, {figure x|theft|thefts}`
  expect first_story(text, history("0 1 2")).text() == "0 thefts, 1 theft, 2 thefts\n"
}

test "a sentence with a missing figure is dropped whole, and its neighbors stay" {
  text = `First. It was {figure x}, against {figure x in 2024}. It was {figure x in 2023}.`
  local = first_story(text, history("7 - 9"))
  expect local.text() == "First. It was 7.\n"
  expect local.sentences[1].outcome
    == :dropped([`{figure x in 2024}: there's no figure for x in 2024`])
}

test "a numbered item leaves no number behind, and opens with a capital" {
  text = "1. There were \{figure x} thefts\n2. Thefts \{change x}"
  expect first_story(text, history("- 20")).text() == "1. There were 20 thefts\n"
  expect first_story("1. \{change x}\n2. \{also} Odd", history("10 20")).text()
    == "1. Doubled\n2. Odd\n"
}

test "a region is spelled as the table has it, and needs no figures" {
  table = "town,region,year,x\nAsh, de Peel ,2024,-\nBray,North,2025,1"
  expect first_story(`{region} has {town}.`, table).text() == "de Peel has Ash.\n"
}
