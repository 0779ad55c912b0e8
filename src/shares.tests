import ./helpers { phrase, working }

fn table_of(part: Str, whole: Str) -> Text { "town,year,a,b\nAsh,2025,{part},{whole}" }

fn share(part: Str, whole: Str, style_text: Str = "") -> Text {
  phrase("share a of b", table_of(part, whole), style_text)
}

test "a share near a landmark gets its fraction, and any other a percentage" {
  expect share("100", "300") == "a third"
  expect share("333333", "1000000") == "nearly a third"
  expect share("333334", "1000000") == "more than a third"
  expect share("475", "1000") == "nearly half"
  expect share("474", "1000") == "47%"
}

test "only all is all, and only none is none" {
  expect share("500", "500") == "all"
  expect share("99999", "100000") == "nearly all"
  expect share("99999", "100000", "share nearly = 0%") == "99.999%"
  expect share("10", "100000") == "0.01%"
  expect share("0", each("3", "500")) == "none"
}

test "very small counts get their plain numbers" {
  expect share("2", "4") == "2 out of 4"
  expect share("9", "1800") == "9 out of 1,800"
}

test "rounding doesn't make some look like all, or like more than all" {
  expect share("9.99", "10", "places of a = 0") == "9.99 out of 10"
  expect share("4.6", "4.9", "places of a = 0") == "4.6 out of 4.9"
  expect share("4.4", "4.4", "places of a = 0") == "4.4 out of 4.4"
  expect share("3.6", "4.9", "places of a = 0") == "4 out of 4.9"
}

test "a share that can't be one is dropped" {
  expect share("0", "0") == "dropped: 0 can't be a share of 0"
  expect share("51", "50") == "dropped: 51 can't be a share of 50"
  expect share("-20", "50") == "dropped: -20 can't be a share of 50"
  expect share("20", "") == "dropped: there's no figure for b in 2025"
}

test "the desk can have its own fractions" {
  expect share("12", "96", `share 1/8 = {} one in eight`) == "one in eight"
  expect share("48", "96", `share 1/8 = {} one in eight`) == "50%"
}

test "the sheet shows the division" {
  expect working("share a of b", table_of("20", "80"))[2..]
    == ["20 ÷ 80 = 25%", "25% is exactly the landmark"]
}
