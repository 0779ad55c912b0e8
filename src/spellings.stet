// Holds a table to one spelling of each town and each region. A second would split a town's years
// or a region's towns in two, and could give two towns the same file.
import ./mistake { Mistake }
import ./names

pub table Kind | subject: Str {
  town         | "the town's name"
  region       | "the region"
}

fn Kind.key(self, name: Str) -> Text {
  match self {
    :town => names.town_key(name)
    :region => names.region_key(name)
  }
}

// What two spellings of one name have in common, given the key of either.
//
// A key keeps its invisible characters, since a town's files are named by it, so they come out
// here. What's left is made a key again, because one may have stood between two spaces, or between
// a letter and its accent. Otherwise "St. <U+200B> Ives" would be st--ives, and not st-ives.
fn Kind.likeness(self, key: Str) -> Text { @key(names.without_invisible(key)) }

// The names of one kind that a table has had so far.
pub type Spellings { kind: Kind, by_likeness: Map<Text, Text> = Map() }

pub fn Spellings.new(kind: Kind) -> Spellings { Spellings { kind } }

// Returns the name's key. Fails if it's blank, can't be printed, or is another spelling of an
// earlier one. So any two names that were added stand for the same place just when they're equal.
pub fn Spellings.add(edit self, name: Str, line: Int) -> Text {
  key = @kind.key(name)
  if key.is_empty() or name.chars.any(char => char.is_unsafe_to_print()) {
    fail Mistake { line, message: "{@kind.subject} is blank or can't be printed" }
  }

  known = @by_likeness.get_or_insert(@kind.likeness(key), name)
  if known == name { return key }
  (later, earlier) = (names.spelled_out(name), names.spelled_out(known))
  fail Mistake { line, message: "\"{later}\" is too like \"{earlier}\" to be another {@kind.name}" }
}
