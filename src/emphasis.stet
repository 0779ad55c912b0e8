// Finds Markdown's bold, italic and struck-out text, which may run across several sentences.
import unicode
import ./code
import ./words { Word }

// Text between two of `delimiter`, which opens in one word and closes in the same or a later one.
pub data Span { delimiter: Text, first_word: Int, last_word: Int }

// A run of one character, such as ***, with how much of it hasn't been closed yet.
data Opener { char: Char, size: Int, word: Int }

type Matcher {
  open: List<Opener> = [],
  spans: List<Span> = [],
  code: code.Tracker = code.Tracker(),
}

// A mark counts as a word, since that's what it will become.
fn is_wordlike(char: Char?) -> Bool {
  char is some(c) and (unicode.is_letter(c) or c.is_digit() or c is '{' | '}')
}

// Closes what it can with a run of `size`, and returns how much of the run is left.
fn Matcher.close(edit self, char: Char, size: Int, word: Int) -> Int {
  var left = size
  while left > 0 and @open.find_last_where(opener => opener.char == char) is some(at) {
    @open.truncate(at + 1)
    used = min(2, min(left, @open[at].size))
    @spans.push(Span {
      delimiter: "{char}".repeat(used),
      first_word: @open[at].word,
      last_word: word,
    })

    left -= used
    @open[at].size -= used
    if @open[at].size == 0 { @open.truncate(at) }
  }

  left
}

// `before` and `after` are the run's neighbors within its word.
fn Matcher.pass_run(edit self, run: [Char], before: Char?, after: Char?, word: Int) {
  char = run[0]

  // Tildes that are never closed stop a cut, but emphasis that began before them can still end.
  @code.pass(run, is_fence: false)
  is_delimiter = char is '*' | '_' or (char == '~' and run.size == 2)
  if @code.is_in_code() or not is_delimiter or before == '\\' { return }
  can_open = after is not none and not is_wordlike(before)

  // Between punctuation, as in **a (*"b"*)**, a run that's too short to close its opener is a new
  // one.
  is_short =
    @open.last_where(opener => opener.char == char) is some(opener) and run.size < opener.size
  can_close = before is not none and not is_wordlike(after) and not (can_open and is_short)
  left = if can_close { @close(char, run.size, word) } else { run.size }
  if can_open and left > 0 { @open.push(Opener { char, size: left, word }) }
}

// The spans of one block, outer ones first. A delimiter with no partner, as in 12*, makes none.
pub fn spans(block: [Word]) -> List<Span> {
  var matcher = Matcher {}
  for index, word in block {
    // Emphasis can't reach across fenced code, and closing it there would spoil the fence.
    if word.is_fenced_code {
      matcher.open.clear()
      continue
    }

    chars = word.text.char_list()
    var at = 0
    for run in chars.chunks_by(char => char) {
      matcher.pass_run(run, chars.get(at - 1), chars.get(at + run.size), index)
      at += run.size
    }
  }

  matcher.spans.reversed()
}

// The delimiters that are open just before a word.
pub fn open_at(all: [Span], word: Int) -> List<Text> {
  all.filter(span => span.first_word < word <= span.last_word).map(span => span.delimiter)
}
