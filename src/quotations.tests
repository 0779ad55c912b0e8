// A quotation stays in one piece. fragile.tests has those that run on over paragraphs.
import ./helpers { Quotes, cut, first_story, history }

test "a drop never leaves a quotation open" {
  quotation = each(
    `She said: ‘Residents’ fears are real. Thefts {change x}.’`,
    `She said: “They call it “the wave”. Thefts {change x}.”`,
    `She said: '20 homes were hit. Thefts {change x}.'`,
    `*'It is bad. Thefts {change x}.'*`,
    "She said:\u{a0}\"It is bad. Thefts \{change x}.\"",
  )
  expect first_story("{quotation} Lock up.", history("- 20")).text() == "Lock up.\n"
}

test "a quotation in «…» goes whole, and by itself" {
  (open, close) = each(("«", "»"), ("« ", " »"), ("«\u{a0}", "\u{a0}»"))
  text = "Police agree. Rao said: {open}Thefts \{change x}. Lock up.{close} The end."
  expect first_story(text, history("- 20")).text() == "Police agree. The end.\n"
}

type Spoken = word | stop | possessive | contraction | inches | decade | number | inner(Quotes)
type Speech = List<Spoken> where 1 <= it.size <= 6

fn spoken(part: Spoken, apostrophe: Str) -> Text {
  match part {
    :word => "Word"
    :stop => "End."
    :possessive => "Towns{apostrophe} fears"
    :contraction => "It{apostrophe}s"
    :inches => `A 5" pipe`
    :decade => "The {apostrophe}90s"
    :number => "20 homes"
    :inner(quotes) => "A {quotes.open}big wave{quotes.close}"
  }
}

test "a quotation is one piece, whatever is in it" (
  speech: Speech,
  quotes: Quotes,
  is_curly: Bool,
) {
  said = speech.map(part => spoken(part, if is_curly { "’" } else { "'" })).join(" ")
  for lead in ["", "Rao: ", "Rao:\u{a0}", "Rao –", "Rao—", "*"] {
    for ending in [".{quotes.close}", "{quotes.close}, Rao said."] {
      quotation = "{lead}{quotes.open}{said} here. It goes{ending}"
      expect cut("Before. {quotation} After. The towns' end.")
        == "Before.|{quotation}|After.|The towns' end."
    }
  }
}

test "no tag, code or comment hides where a quotation opens or closes" {
  quotes = each(Quotes.all)
  for text in [
    "Rao:<br>OAa. Bb.C",
    "<b>OAa.</b> Bb.C",
    "<!-- a -->OAa. Bb.C",
    "OAa `C` <!-- C --> aa. Bb.C",
  ] {
    quotation = text.replace("O", quotes.open).replace("C", quotes.close)
    expect cut("Before. {quotation}") == "Before.|{quotation}"
  }
}

test "a sentence ends after any closing mark just where it does after a straight one" {
  quotes = each(Quotes.all)
  for text in [
    "Aa. OBb.C Ee.",
    "Aa. OBb?C Rao asked. Ee.",
    "Aa. OBb?C\nThe end.",
    "Aa. OBbC. Ee.",
    "Aa. OBb.C said Rao. Ee.",
    "Aa. OIn the U.S.C Rao said. Ee.",
    "Aa. **OBb.C** Ee.",
    "Aa. <b>Rao: OBb.C</b>[1] Ee.",
    "OAa.C OBb. Ee.C Dd.",
    "OAa.C\n- Bb",
    "OAa.C\n> Bb",
    "OAa. Bb.\n\nEe. Dd.",
  ] {
    expect cut(text.replace("O", quotes.open).replace("C", quotes.close))
        .replace(quotes.open, `"`)
        .replace(quotes.close, `"`)
      == cut(text.replace("O", `"`).replace("C", `"`))
  }
}

test "a » that closes nothing, or that opens as in German, holds nothing together" {
  expect cut("Aa. » Bb. Home » News. Cc.") == "Aa.|» Bb.|Home » News.|Cc."
  expect cut("Aa. » » Bb.") == "Aa.|» »|Bb."
  expect cut("Rao: »Aa« bb. Cc. Dd.") == "Rao: »Aa« bb.|Cc.|Dd."
  expect cut("See « Aa »'s map. Bb. Cc.") == "See « Aa »'s map.|Bb.|Cc."
}

test "« and » don't count in code, a comment or a tag" {
  (open, close) = each(("`", "`"), ("<!-- ", " -->"), (`<img alt="`, `">`))
  expect cut("Aa {open}«{close} aa. Bb.") == "Aa {open}«{close} aa.|Bb."
  expect cut("«Aa {open}»{close} aa. Bb.» Cc.") == "«Aa {open}»{close} aa. Bb.»|Cc."
}

test "an open quotation ends with its paragraph, and inches don't open one" {
  expect cut("\"One. Two.\n\nA 5\" pipe. Three.") == "\"One. Two.|A 5\" pipe.|Three."
}
