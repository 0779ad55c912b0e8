import ./helpers { first_story, history }

test "a phrase that opens a sentence gets a capital, but a town keeps its spelling" {
  table = "town,year,x\nde Lier,2024,10\nde Lier,2025,20"
  expect first_story(`{town} {change x}. “{change x}!”`, table).text()
    == "de Lier doubled. “Doubled!”\n"
}

test "a phrase gets its capital in a quotation's sentences too, and after a tag" {
  text = `She said: "{change x}? It is bad. {change x} is bad." <b>{change x}</b>.`
  expect first_story(text, history("10 20")).text()
    == `She said: "Doubled? It is bad. Doubled is bad." <b>Doubled</b>.` + "\n"
}

test "a phrase has a capital just where a word written in its place would" {
  (open, close) = each(
    ("", ""),
    ("\"", "\""),
    ("Rao said: “", "”"),
    ("Rao said:\n'", "'"),
    ("Rao said: «", "»"),
    ("Rao said: « ", " »"),
    ("Rao said: «\u{a0}", "\u{a0}»"),
    ("(", ")"),
    ("**", "**"),
    ("<b>", "</b>"),
    (`<a href="a b">`, "</a>"),
    ("[", "](a.html)"),
    ("| ", " |"),
  )
  (lead, word) = each(
    ("", "Doubled"),
    ("It is bad. ", "Doubled"),
    ("Is it bad?\n*", "Doubled"),
    (`It is {figure x}. `, "Doubled"),
    ("It ", "doubled"),
    ("It *", "doubled"),
    ("It \"", "doubled"),
    ("Thefts: ", "doubled"),
    ("Thefts in the U.S. ", "doubled"),
    ("Thefts (why?) ", "doubled"),
    (`{figure x} `, "doubled"),
    (`{town} <i>`, "doubled"),
  )
  table = history("10 20")
  expect first_story("{open}{lead}\{change x}.{close}", table).text()
    == first_story("{open}{lead}{word}.{close}", table).text()
}

test "a fallback's first phrase gets a capital" {
  expect first_story(`It was {figure x in 2020}. {else} {change x}.`, history("10 20")).text()
    == "Doubled.\n"
}
