// Finds a block's quotations. The same marks also serve as apostrophes and inches.
import unicode

type Kind = single | double | angled

// One that's never closed, as when it goes on in the next paragraph, has no last word.
pub type Quotation {
  kind: Kind,
  pub readonly first_word: Int,
  pub readonly last_word: Int? = none,
  may_go_on: Bool = false,  // what seemed to end it may have been an apostrophe, or inches
}

type Matcher {
  all: List<Quotation> = [],
  is_reversed: Bool = false,  // a » came first, as in German
}

// Which end of a quotation a mark is made for.
type Side = opening | closing | either

table quotation_mark(char: Char) -> (Kind, Side)? {
  '\'' => (:single, :either)
  '‘'  => (:single, :opening)
  '’'  => (:single, :closing)
  '"'  => (:double, :either)
  '“'  => (:double, :opening)
  '”'  => (:double, :closing)
  '«'  => (:angled, :opening)
  '»'  => (:angled, :closing)
  else => none
}

fn kind_of(char: Char) -> Kind? { quotation_mark(char).map(mark => mark.0) }

pub fn can_open(char: Char) -> Bool { quotation_mark(char) is some((_, :opening | :either)) }
pub fn can_close(char: Char) -> Bool { quotation_mark(char) is some((_, :closing | :either)) }

fn is_wordlike(char: Char) -> Bool { unicode.is_letter(char) or char.is_digit() or char == '{' }

fn Matcher.find_open(self, kind: Kind) -> Size? {
  @all.find_last_where(quotation => quotation.kind == kind and quotation.last_word is none)
}

// Whether it can come between a space and an opening mark.
fn may_lead_in(char: Char) -> Bool {
  char is '*' | '_' | '~' or (kind_of(char) is not none and char != '»')
}

// `before` and `after` are the rest of the mark's word.
fn Matcher.is_opening(self, char: Char, kind: Kind, before: [Char], after: [Char]) -> Bool {
  if not can_open(char) { return false }
  if char == '“' { return true }
  if char == '«' {
    return not @is_reversed or before.is_empty() or after.any(is_wordlike)
  }

  previous = before.last_where(other => not may_lead_in(other)) else ' '
  (previous.is_space() or previous is '(' | '[' | ':' | '=' | '/' | '-' | '–' | '—')
    and (after.any(is_wordlike) or @find_open(kind) is none)
}

fn Matcher.open(edit self, kind: Kind, after: [Char], word: Int) {
  var quotation = Quotation { kind, first_word: word }

  // It may be a year, as in '90s, so it needs a closing mark to be believed.
  if kind is :single and after.first() is some(next) and next.is_digit() {
    quotation.last_word = word
    quotation.may_go_on = true
  }

  @all.push(quotation)
}

fn Matcher.close(edit self, kind: Kind, before: [Char], after: [Char], word: Int) {
  if kind is :single and after.first() is some(next) and is_wordlike(next) { return }

  // As in the towns' total, or a 5" pipe.
  is_doubtful = kind is not :angled
    and after.is_empty()
    and before.last() is some(previous)
    and (previous is 's' | 'S' | 'n' or previous.is_digit())
  var found = @find_open(kind)
  if found is none and not is_doubtful {
    found = @all.find_where(quotation => quotation.kind == kind and quotation.may_go_on)
  }

  if found is none and kind is :angled { @is_reversed = after.any(is_wordlike) }
  at = found else return
  @all[at].last_word = word
  @all[at].may_go_on = is_doubtful
}

fn find(block: [Str]) -> List<Quotation> {
  var matcher = Matcher {}
  for index, word in block {
    chars = word.char_list()
    for at, char in chars {
      kind = kind_of(char) else continue
      (before, after) = (chars[..at], chars[at + 1..])
      if matcher.is_opening(char, kind, before, after) {
        matcher.open(kind, after, index)
      } else {
        matcher.close(kind, before, after, index)
      }
    }
  }

  matcher.all
}

// The quotations that no cut may part: those that a reader sees, and those in the text as it's
// written, which hold an attribute's value together. « and » never do that.
pub fn unbreakable(written: [Str], seen: [Text]) -> List<Quotation> {
  find(written).filter(quotation => quotation.kind is not :angled)
    + find(seen.map(word => word[..]))
}

pub fn Quotation.goes_on_after(self, word: Int) -> Bool {
  @first_word <= word and not (@last_word is some(last) and last <= word)
}

fn letters_of(word: Str) -> Text {
  word.chars.filter(is_wordlike).map(char => "{char}").join("").lower_ascii()
}

fn ends_in(text: Str, test: fn(Char) -> Bool) -> Bool {
  text.chars.last() is some(last) and test(last)
}

// Takes the apostrophe off 'em or '90s.
fn unclipped(word: Str) -> Str {
  bare = letters_of(word)
  is_decade = bare.strip_suffix("0s") is some(tens) and tens.parse_digits(10) is not none
  if is_decade or bare is "em" | "til" | "tis" | "twas" {
    word.trim_prefix("'").trim_prefix("‘")
  } else {
    word
  }
}

// A paragraph's quotations, without those that are inside another.
fn outermost(paragraph: [Text]) -> List<Quotation> {
  var outer = List<Quotation>()
  for quotation in find(paragraph.map(word => unclipped(word))) {
    if outer.last() is some(last) and last.goes_on_after(quotation.first_word) { continue }
    outer.push(quotation)
  }

  outer
}

// Whether what seemed to close it was an apostrophe or inches, as in: 'The towns' fears grow. A
// phrase that's quoted within a sentence, or that's followed by who said it, is taken as closed.
fn Quotation.only_seems_closed(self, paragraph: [Text]) -> Bool {
  last = @last_word else return false
  after = paragraph[last + 1..].filter(word => not word.is_empty())
  @may_go_on
    and (@kind is :single or ends_in(letters_of(paragraph[last]), char => char.is_digit()))
    and not ends_in(paragraph[..@first_word].join(""), is_wordlike)
    and not after.is_empty()
    and not after.first_items(2).any(word => letters_of(word) is "said" | "says" | "added")
}

// The quotation that a paragraph begins with.
pub fn leading(paragraph: [Text]) -> Quotation? {
  at = try paragraph.find_where(word => not word.is_empty())
  first = try paragraph[at].chars.first_where(char => char is not '*' | '_' | '~' | '[')
  var quotation = try outermost(paragraph).first()
  if quotation.first_word != at or kind_of(first) != quotation.kind { return none }
  if quotation.only_seems_closed(paragraph) { quotation.last_word = none }
  quotation
}

// The quotation that a paragraph leaves open, given the one that the next paragraph begins with.
pub fn left_open(paragraph: [Text], next: Quotation) -> Quotation? {
  outermost(paragraph).first_where(
    quotation => quotation.last_word is none
      or (quotation.kind == next.kind and quotation.only_seems_closed(paragraph))
  )
}
