fn number(text: Str) -> Exact { exact.read(text) else panic("that's a number") }

fn margins() -> Margins { Margins { nearly: number("0.1"), more_than: number("0.2") } }

fn find(value: Str) -> Match? {
  half = Landmark { at: number("0.5"), words: `by {} half` }
  most = Landmark { at: number("0.6"), words: `{} most` }
  closest(number(value), [half, most], margins())
}

fn words_at(value: Str) -> Text? { find(value).map(found => found.words()) }

test "each margin ends exactly at its threshold" {
  expect words_at("0.44999999999999999999") is none
  expect words_at("0.45") == "by nearly half"
  expect words_at("0.49999999999999999999") == "by nearly half"
  expect words_at("0.50") == "by half"
  expect words_at("0.50000000000000000001") == "by more than half"
  expect words_at("0.72") == "more than most"
  expect words_at("0.72000000000000000001") is none
}

test "the closer landmark wins, and of two as close, the first" {
  expect words_at("0.55") == "by more than half"
  expect words_at("0.551") == "nearly most"
  expect words_at("0.6") == "most"
}

test "the working shows the gap and the threshold" {
  expect find("0.47").map(found => found.working(number("0.47"), margins()))
    == `47% is 3 points short of the landmark 50%, and "nearly" allows 10% of the landmark = 5 points`
}
