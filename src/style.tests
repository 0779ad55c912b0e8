import ./helpers { complaint }

fn style_complaint(text: Str) -> Text { complaint(() => read(text, ["r"])) }

test "a style file changes only what it names" {
  style =
    read("# Ours\n\nsteady = 1/40\nsmall count of Jobless_Rate = 0\r\nrise 900% = rose \{} tenfold")
  expect style.steady.percent_working() == "2.5%"
  expect style.small_count_of("jobless_rate").working() == "0"
  expect style.small_count_of("thefts").working() == "10"
  expect style.rises.map(landmark => landmark.words) == [`rose {} tenfold`]
  expect style.falls == house().falls
}

test "a style file's mistakes" {
  expect style_complaint("\nsteady") == "2: expected SETTING = VALUE"
  expect style_complaint("stedy = 1%") == `1: there's no setting named "stedy"`
  expect style_complaint("steady = 5")
    == `1: expected a proportion such as 5% or 1/3, but found "5"`
  expect style_complaint("steady = {each("-5%", "1/0", "")}")
    .starts_with("1: expected a proportion")
  expect style_complaint("steady = 1%\nsteady = 2%") == `2: "steady" is set twice`
  expect style_complaint("small count = -1")
    == `1: expected a number that isn't negative, but found "-1"`
  expect style_complaint("small count = few") == `1: expected a number, but found "few"`
  expect style_complaint("record years = 1")
    == `1: expected a number of years from 2 up, but found "1"`
  expect style_complaint("places of x = 1.5")
    == `1: expected a number of decimal places, but found "1.5"`
  expect style_complaint(`rise 0% = {} flat`) == `1: expected a landmark above zero, but found "0%"`
  expect style_complaint("fall 1/2 = \{} a\nfall 50% = \{} b")
    == "2: there's already a landmark at 50%"
  expect style_complaint("rise 100% = doubled")
    == `1: expected words with one {} where "nearly" can go, but found "doubled"`
}

test "a measure can't be given two thresholds by spelling it two ways" {
  expect style_complaint("small count of Thefts = 20\nsmall count of thefts = 0")
    == `2: "small count of thefts" is set twice`
}

// What a style sets, or none if it's refused. A map's order makes no difference.
fn accepted(lines: [Str]) -> Style? {
  read(lines.join("\n")) catch _ { return none }
}

test "no line of a style overrides another, so their order doesn't matter" {
  settings: List<Text> = [
    "small count",
    "small  count",
    "small count of car_thefts",
    "small count of Car-Thefts",
    "small count of thefts",
    "places of car_thefts",
    "places of CAR_THEFTS",
    "places of thefts",
    "record years",
  ]

  (first, second) = ("{each(settings)} = 2", "{each(settings)} = 3")
  expect accepted([first]) is not none
  expect accepted([first, second]) == accepted([second, first])
}

test "a rate is one column per so many of another" {
  rate = read("\nrate Theft-Rate = Car_Thefts per 1,000 Homes", ["theft_rate"]).rates["theft_rate"]
  expect rate == Rate { count: "car_thefts", base: "homes", per: exact.whole(1000), line: 2 }
}

test "a rate that can't be read is a mistake, even if the article doesn't use it" {
  name = each("r", "unused")
  expect style_complaint("rate {name} = a per b")
    == `1: expected a rate such as thefts per 1,000 population, but found "a per b"`
  number = each("0", "-5", "2.5", "1,00", "ten")
  expect style_complaint("rate {name} = a per {number} b")
    == "1: expected a whole number above zero, but found \"{number}\""
}

test "a rate that the article uses has one definition, and no small count of its own" {
  expect style_complaint("rate r = a per 1 b\nrate R = a per 1 b") == `2: "rate R" is set twice`
  remedy = "r is a rate, so it's very small when a is: set that small count"
  expect style_complaint("rate r = a per 1 b\nsmall count of R = 0") == "2: {remedy}"
  expect style_complaint("small count of r = 0\nrate r = a per 1 b") == "1: {remedy}"
}

test "any other rate is ignored" {
  expect read("rate s = a per 1 b\nrate s = a per 2 b\nsmall count of s = 0", ["r"]).rates
    .is_empty()
}
