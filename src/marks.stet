// What's written between braces in an article, such as {figure burglaries in 2019}.
import ./figures { Year }
import ./names
import ./ranks { End }
import ./style { Style }

pub type When = this_year | previous_year | year(Year)

pub data Noun { one: Text, many: Text }

pub type Mark =
  | town
  | region
  | year(When)
  | figure(measure: Text, when: When, noun: Noun?)
  | change(measure: Text, since: When)
  | rank(measure: Text, end: End?)
  | ranked(measure: Text)  // how many towns have a figure
  | record(measure: Text, end: End?)
  | share(part: Text, whole: Text)

// How each kind of mark is written, for the message about one that can't be read.
const forms: List<Text> = [
  "town",
  "region",
  "year",
  "previous year",
  "figure MEASURE [in YEAR] [| SINGULAR | PLURAL]",
  "change MEASURE [since YEAR]",
  "rank MEASURE [highest or lowest]",
  "ranked MEASURE",
  "record MEASURE [highest or lowest]",
  "share PART of WHOLE",
]

pub fn When.in_story_of(self, story_year: Year) -> Int {
  match self {
    :this_year => story_year
    :previous_year => story_year - 1
    :year(year) => year
  }
}

pub fn Mark.measures(self) -> List<Text> {
  match self {
    :town | :region | :year(_) => []
    :figure(measure, _, _)
      | :change(measure, _)
      | :rank(measure, _)
      | :ranked(measure)
      | :record(measure, _) => [measure]
    :share(part, whole) => [part, whole]
  }
}

pub fn Mark.needs_region(self) -> Bool { self is :region }

// Whether some table could leave it unsupported.
pub fn Mark.can_drop(self) -> Bool { self is not :town | :region | :year(_) }

// Why this mark can't take its measure, or none if it can.
pub fn Mark.misuse(self, desk: Style) -> Text? {
  if self is not :share(_, _) { return none }
  rate = try @measures().first_where(measure => desk.rates.has(measure))
  "{rate} is a rate, and a share is of two columns"
}

fn read_when(words: [Str]) -> When? {
  match words {
    ["previous", "year"] => :previous_year
    [year] => :year(try figures.read_year(year))
    else => none
  }
}

// Reads what follows the first bar in {figure thefts | theft | thefts}.
fn read_noun(text: Str) -> Noun? {
  [one, many] = text.split('|').map(form => form.trim()) else return none
  if one.is_empty() or many.is_empty() { none } else { Noun { one, many } }
}

// Reads a mark without its braces.
pub fn read(text: Str) -> Mark? {
  (request, after_bar) = text.cut('|')
  words = request.words().list()
  var noun: Noun? = none
  if after_bar is some(nouns) {
    if words is not ["figure", ..] { return none }
    noun = try read_noun(nouns)
  }

  match words {
    ["town"] => :town
    ["region"] => :region
    ["year"] => :year(:this_year)
    ["previous", "year"] => :year(:previous_year)
    ["figure", name] => :figure(names.column_key(name), :this_year, noun)
    ["figure", name, "in", ..] => :figure(names.column_key(name), try read_when(words[3..]), noun)
    ["change", name] => :change(names.column_key(name), :previous_year)
    ["change", name, "since", ..] => :change(names.column_key(name), try read_when(words[3..]))
    ["rank", name] => :rank(names.column_key(name), none)
    ["rank", name, end] => :rank(names.column_key(name), try End.from_name(end))
    ["ranked", name] => :ranked(names.column_key(name))
    ["share", part, "of", whole] => :share(names.column_key(part), names.column_key(whole))
    ["record", name] => :record(names.column_key(name), none)
    ["record", name, end] => :record(names.column_key(name), try End.from_name(end))
    else => none
  }
}

// Says what could have been meant by a mark that can't be read.
pub fn advice(text: Str) -> Text {
  if text.words().first() == "also" { return `write {also}, and only at the start of a sentence` }
  form = forms.first_where(form => form.words().first() == text.words().first())
  if form is some(meant) { return "write \{{meant}}" }
  kinds = forms.map(other => other.cut(' ').0)
  "a mark begins with one of: {kinds.join(", ")}"
}
