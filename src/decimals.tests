import ./helpers { history, phrase, working }

test "a figure is rounded to the desk's places, but never to nothing" {
  expect phrase("figure x", history("1234.55"), "places of x = 1") == "1,234.6"
  expect phrase("figure x", history("0.004"), "places of x = 1") == "0.004"
  expect phrase("figure x", history("0"), "places of x = 1") == "0.0"
  expect working("figure x", history("2.46"), "places of x = 1")
    == ["x in 2025 = 2.46 (table line 2)", "2.46 rounds to 2.5"]
}
