// What's written between braces in an article, such as {figure burglaries in 2019}.
import ./connectives
import ./figures { Town, Year }
import ./groups { Across, Scope }
import ./names
import ./ranks { End }
import ./style { Style }

pub type When = this_year | previous_year | year(Year)

pub data Noun { one: Text, many: Text }

pub type Mark =
  | town
  | region
  | year(When)
  | figure(measure: Text, when: When, noun: Noun?, across: Across?)
  | change(measure: Text, since: When, across: Across?)
  | rank(measure: Text, end: End?, across: Across)
  | ranked(measure: Text, since: When?, across: Across)  // how many towns have a figure
  | record(measure: Text, end: End?, across: Across?)
  | share(part: Text, whole: Text)
  | compare(rate: Text, across: Across)

// How each kind of mark is written, for the message about one that can't be read.
const forms: List<Text> = [
  "town",
  "region",
  "year",
  "previous year",
  "figure MEASURE [in YEAR] [across region or all] [| SINGULAR | PLURAL]",
  "change MEASURE [since YEAR] [across region or all]",
  "rank MEASURE [highest or lowest] [across region or all]",
  "ranked MEASURE [since YEAR] [across region or all]",
  "record MEASURE [highest or lowest] [across region or all]",
  "share PART of WHOLE",
  "compare RATE across region or all",
]

pub fn When.in_story_of(self, story_year: Year) -> Int {
  match self {
    :this_year => story_year
    :previous_year => story_year - 1
    :year(year) => year
  }
}

pub fn Mark.measures(self) -> List<Text> {
  match self {
    :town | :region | :year(_) => []
    :figure(measure, _, _, _)
      | :change(measure, _, _)
      | :rank(measure, _, _)
      | :ranked(measure, _, _)
      | :record(measure, _, _)
      | :compare(measure, _) => [measure]
    :share(part, whole) => [part, whole]
  }
}

// The group that it speaks of, if any.
pub fn Mark.across(self) -> Across? {
  match self {
    :figure(_, _, _, across) | :change(_, _, across) | :record(_, _, across) => across
    :rank(_, _, across) | :ranked(_, _, across) | :compare(_, across) => across
    else => none
  }
}

pub fn Mark.needs_region(self) -> Bool { self is :region or @across() == :region }

// The towns that it covers in this town's story, if it speaks of a group.
pub fn Mark.scope(self, town: Town, year: Year) -> Scope? {
  claim (result is none) == (@across() is none)

  match self {
    :change(measure, since, some(across)) | :ranked(measure, some(since), across) =>
      Scope(measure, across, since.in_story_of(year), town)
    :figure(measure, _, _, some(across))
      | :record(measure, _, some(across))
      | :rank(measure, _, across)
      | :ranked(measure, none, across)
      | :compare(measure, across) => Scope(measure, across, none, town)
    else => none
  }
}

// Whether some table could leave it unsupported.
pub fn Mark.can_drop(self) -> Bool { self is not :town | :region | :year(_) }

// Why this mark can't take its measure, or none if it can.
pub fn Mark.misuse(self, desk: Style) -> Text? {
  match self {
    :share(_, _) => {
      rate = try @measures().first_where(measure => desk.rates.has(measure))
      "{rate} is a rate, and a share is of two columns"
    }
    :compare(name, _) if not desk.rates.has(name) =>
      "only a rate can be compared, and the style has none named {name}"
    else => none
  }
}

fn read_when(words: [Str]) -> When? {
  match words {
    ["previous", "year"] => :previous_year
    [year] => :year(try figures.read_year(year))
    else => none
  }
}

// Reads what follows the first bar in {figure thefts | theft | thefts}.
fn read_noun(text: Str) -> Noun? {
  [one, many] = text.split('|').map(form => form.trim()) else return none
  if one.is_empty() or many.is_empty() { none } else { Noun { one, many } }
}

// Takes "across region" or "across all" off the end of a mark's words.
fn cut_across(words: [Str]) -> ([Str], Across?) {
  if words is [.., "across", name] and Across.from_name(name) is some(across) {
    return (words[..words.size - 2], across)
  }

  (words, none)
}

// Reads a mark without its braces.
pub fn read(text: Str) -> Mark? {
  (request, after_bar) = text.cut('|')
  all_words = request.words().list()
  (words, across) = cut_across(all_words)
  var noun: Noun? = none
  if after_bar is some(nouns) {
    if words is not ["figure", ..] { return none }
    noun = try read_noun(nouns)
  }

  mark: Mark = match words {
    ["town"] => :town
    ["region"] => :region
    ["year"] => :year(:this_year)
    ["previous", "year"] => :year(:previous_year)
    ["figure", name] => :figure(names.column_key(name), :this_year, noun, across)
    ["figure", name, "in", ..] =>
      :figure(names.column_key(name), try read_when(words[3..]), noun, across)
    ["change", name] => :change(names.column_key(name), :previous_year, across)
    ["change", name, "since", ..] =>
      :change(names.column_key(name), try read_when(words[3..]), across)
    ["rank", name] => :rank(names.column_key(name), none, across else :all)
    ["rank", name, end] => :rank(names.column_key(name), try End.from_name(end), across else :all)
    ["ranked", name] => :ranked(names.column_key(name), none, across else :all)
    ["ranked", name, "since", ..] =>
      :ranked(names.column_key(name), try read_when(words[3..]), across else :all)
    ["share", part, "of", whole] => :share(names.column_key(part), names.column_key(whole))
    ["record", name] => :record(names.column_key(name), none, across)
    ["record", name, end] => :record(names.column_key(name), try End.from_name(end), across)
    ["compare", name] => :compare(names.column_key(name), try across)
    else => return none
  }

  if across is not none and mark.across() is none { none } else { mark }
}

// Says what could have been meant by a mark that can't be read.
pub fn advice(text: Str) -> Text {
  if text.words().first() is some(word) and connectives.opening("\{{word}}") is some(connective) {
    return "write {connective.mark}, and only at the start of a sentence"
  }

  form = forms.first_where(form => form.words().first() == text.words().first())
  if form is some(meant) { return "write \{{meant}}" }
  kinds = forms.map(other => other.cut(' ').0)
  "a mark begins with one of: {kinds.join(", ")}"
}
