import ./helpers { history, phrase, working }

fn change(values: Str, style_text: Str = "") -> Text {
  phrase("change x", history(values), style_text)
}

test "a change near a landmark gets its words" {
  expect change("100 200") == "doubled"
  expect change("100 190") == "nearly doubled"
  expect change("100000 199999") == "nearly doubled"
  expect change("100000 200001") == "more than doubled"
  expect change("30 40") == "rose by a third"
  expect change("100 133") == "rose by nearly a third"
  expect change("100 50") == "halved"
  expect change("100 53") == "nearly halved"
  expect change("100 45") == "more than halved"
}

test "any other change gets a percentage, after the thresholds have seen its exact size" {
  expect change("100 112") == "rose by 12%"
  expect change("200 175") == "fell by 13%"
  expect change("10000 18999") == "rose by 90%"
  expect change("10 1000") == "rose by 9,900%"
  expect change("1000 1010") == "rose by 1%"
  expect change("10000 10099") == "barely changed"
  expect change("50 50.0") == "stayed the same"
}

test "a percentage isn't rounded to all or nothing" {
  expect change("100000 10") == "fell by 99.99%"
  expect change("1000 1003", "steady = 0%") == "rose by 0.3%"
}

test "a change from zero has no percentage, whatever the thresholds" {
  expect change("0 500", each("", "small count = 0")) == "rose from 0 to 500"
  expect change("0 0") == "stayed the same"
}

test "very small counts and negative figures get their plain numbers" {
  expect change("2 4") == "rose from 2 to 4"
  expect change("40 9") == "fell from 40 to 9"
  expect change("2 4", "small count of x = 2") == "doubled"
  expect change("-50 -100") == "fell from -50 to -100"
  expect change("50 -50") == "fell from 50 to -50"
  expect change("2.41 2.44", "places of x = 1") == "rose from 2.41 to 2.44"
}

test "a change needs both of its years, and no others" {
  expect change("10 - 30") == "dropped: there's no figure for x in 2024"
  expect change("10 -") == "dropped: there's no figure for x in 2025"
  expect phrase("change x since 2023", history("10 - 30")) == "tripled"
  expect phrase("change x since 2025", history("10 30")) == "dropped: 2025 isn't before 2025"
}

test "the sheet shows a change's arithmetic" {
  expect working("change x", history("40 78")) == [
    "x in 2024 = 40 (table line 2)",
    "x in 2025 = 78 (table line 3)",
    "(78 - 40) ÷ 40 = +95%",
    `95% is 5 points short of the landmark 100%, and "nearly" allows 10% of the landmark = 10 points`,
  ]
  expect working("change x", history("30 26"))[2..] == [
    "(26 - 30) ÷ 30 = -13.333333…%",
    "no landmark is near enough, and 13.333333…% is written as 13%",
  ]
  expect working("change x", history("20 4"))[2..]
    == ["4 is a very small count, since it's under 10", "a very small count gets no percentage"]
}
