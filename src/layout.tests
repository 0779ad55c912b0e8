import ./sentences

// Drops each sentence that has an X.
fn without_x(article: Str) -> Text {
  all = sentences.split(article)
  join(
    all.map(sentence => sentence.place),
    all.map(sentence => if sentence.text.has('X') { none } else { some(sentence.text) }),
  )
}

test "a drop leaves the layout around it as it was" {
  expect without_x("Aa. Xx. Bb.") == "Aa. Bb.\n"
  expect without_x("Xx. Aa. Xx.\n\nXx.\n\nXx. Bb.") == "Aa.\n\nBb.\n"
  expect without_x("Aa:\n\n- Xx\n- Xx. Bb\n- Xx\n\nCc.") == "Aa:\n\n- Bb\n\nCc.\n"
  expect without_x("Aa:\n- Xx.\n  Bb.") == "Aa:\n- Bb.\n"
  expect without_x("Aa.\n\n# Xx\nBb.") == "Aa.\n\nBb.\n"
  expect without_x("Aa.\r\n# Xx\r\nBb.") == "Aa.\r\n\r\nBb.\n"
  expect without_x("Xx.") == ""
}

table Token | text: Str {
  word      | "Word"
  stop      | "."
  space     | " "
  newline   | "\n"
  quote     | "\""
  bracket   | "("
  bullet    | "-"
  hash      | "#"
  mark      | `{a. B}`
}

test "with nothing dropped, the article is unchanged" (tokens: List<Token>) {
  article = tokens.map(token => token.text).join("").trim()
  expect without_x(article) == if article.is_empty() { "" } else { article + "\n" }
}
