// Finds a block's quotations. The same marks also serve as apostrophes and inches.
import unicode
import ./words { Word }

type Kind = single | double

// One that's never closed, as when it goes on in the next paragraph, has no last word.
pub type Quotation {
  kind: Kind,
  first_word: Int,
  last_word: Int? = none,
  may_go_on: Bool = false,  // what seemed to end it may have been an apostrophe, or inches
}

type Matcher { all: List<Quotation> = [] }

fn kind_of(char: Char) -> Kind? {
  match char {
    '\'' | '‘' | '’' => :single
    '"' | '“' | '”' => :double
    else => none
  }
}

fn is_wordlike(char: Char) -> Bool { unicode.is_letter(char) or char.is_digit() or char == '{' }

fn Matcher.find_open(self, kind: Kind) -> Size? {
  @all.find_last_where(quotation => quotation.kind == kind and quotation.last_word is none)
}

// `before` and `after` are the rest of the mark's word.
fn Matcher.is_opening(self, char: Char, kind: Kind, before: [Char], after: [Char]) -> Bool {
  if char is '“' | '”' | '’' { return char == '“' }
  previous =
    before.last_where(other => kind_of(other) is none and other is not '*' | '_' | '~') else ' '
  (previous.is_space() or previous is '(' | '[' | ':' | '=' | '/' | '-' | '–' | '—')
    and (after.any(is_wordlike) or @find_open(kind) is none)
}

fn Matcher.open(edit self, kind: Kind, after: [Char], word: Int) {
  var quotation = Quotation { kind, first_word: word }

  // It may be a year, as in '90s, so it needs a closing mark to be believed.
  if kind is :single and after.first() is some(next) and next.is_digit() {
    quotation.last_word = word
    quotation.may_go_on = true
  }

  @all.push(quotation)
}

fn Matcher.close(edit self, kind: Kind, before: [Char], after: [Char], word: Int) {
  if kind is :single and after.first() is some(next) and is_wordlike(next) { return }

  // As in the towns' total, or a 5" pipe.
  is_doubtful = after.is_empty()
    and before.last() is some(previous)
    and (previous is 's' | 'S' | 'n' or previous.is_digit())
  var found = @find_open(kind)
  if found is none and not is_doubtful {
    found = @all.find_where(quotation => quotation.kind == kind and quotation.may_go_on)
  }

  at = found else return
  @all[at].last_word = word
  @all[at].may_go_on = is_doubtful
}

pub fn find(block: [Word]) -> List<Quotation> {
  var matcher = Matcher {}
  for index, word in block {
    if word.is_fenced_code { continue }
    chars = word.text.char_list()
    for at, char in chars {
      kind = kind_of(char) else continue
      (before, after) = (chars[..at], chars[at + 1..])
      if matcher.is_opening(char, kind, before, after) {
        matcher.open(kind, after, index)
      } else {
        matcher.close(kind, before, after, index)
      }
    }
  }

  matcher.all
}

pub fn Quotation.goes_on_after(self, word: Int) -> Bool {
  @first_word <= word and not (@last_word is some(last) and last <= word)
}
