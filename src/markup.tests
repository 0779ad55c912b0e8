// The places where comments, code and tags are read in two ways. Each module says why.
import ./helpers { article_complaint, cut, first_story, history }

test "a <!-- in code or after a \\ hides no mark, but holds all up to a --> together" {
  text = "Aa {each("`<!--`", "\\<!--")} aa. It \{change x}.\n\nBb --> bb."
  expect cut("{text} Cc.") == "{text}|Cc."
  expect article_complaint(text) == "none"
}

test "a backtick that's never closed stops a cut, but hides no tag" {
  expect cut("Aa ` aa. Bb.\n\nCc.") == "Aa ` aa. Bb.|Cc."
  expect article_complaint("Aa ` <p> aa \{change x}.").contains("a block of HTML")
}

test "only three or more backticks hold running text together past a blank line" {
  expect cut("``Aa.\n\nBb.`` Cc.") == "``Aa.|Bb.`` Cc."
  expect cut("```Aa.\n\nBb.``` Cc.") == "```Aa.\n\nBb.``` Cc."
}

test "tildes that are never closed stop a cut, but not emphasis" {
  expect first_story("*It \{change x}. Bb.\n~~~ cc.* Dd. It \{figure x}.", history("- 20")).text()
    == "*Bb.\n~~~ cc.* Dd. It 20.\n"
  expect cut("Bb.\n~~~ cc. Dd.") == "Bb.|~~~ cc. Dd."
}

test "half a tag, or one in code or a comment, stops a cut, but gets nothing refused" {
  form = each("<T and", "`<T>`", "<!-- <T> -->")
  text = "Aa {form} aa. It \{change x}."
  expect cut(text.replace("T", "b")) == text.replace("T", "b")
  expect article_complaint(text.replace("T", "p")) == "none"
}
