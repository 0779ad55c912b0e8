// Cuts an article into sentences. Where it's unclear whether a sentence has ended, it carries on,
// since dropping two is safer than printing half of one.
import ./blocks { Block }
import ./code
import ./connectives { Connective }
import ./emphasis
import ./fragile { Fragile }
import ./layout { Place }
import ./markup { Plain }
import ./quotations
import ./stops
import ./strays { Stray }
import ./tags
import ./words { Word }

// A mark that hasn't been read yet. With its braces, it's `start..end` of its sentence's text.
pub data Braces { start: Int, end: Int, line: Int, stray: Stray? }

pub data Sentence {
  place: Place,
  text: Text,
  line: Int,
  braces: Frozen<List<Braces>>,  // shared, since every story has a copy of the sentence
  connective: Connective?,       // that it opens with, which is then in the first of its braces
  holds: Fragile?,               // what dropping it would break
  is_commented: Bool,            // it's nothing but comments
}

// An aside, a link, code or text in HTML tags is kept in one piece, as a quotation is, so that a
// drop can't leave it open.
type Nesting { code: code.Tracker = code.Tracker(), brackets: Int = 0, tags: Int = 0 }

fn Nesting.pass(edit self, word: Word, opens_line: Bool) {
  if word.is_fenced_code { return }
  @tags = tags.depth_after(@tags, word.text)
  is_fence = opens_line and code.fence_at(word.text) is not none
  for run in word.text.char_list().chunks_by(char => char) {
    @code.pass(run, is_fence)
    match run[0] {
      '(' | '[' => @brackets += run.size
      ')' | ']' => @brackets = max(@brackets - run.size, 0)
      else => {}
    }
  }
}

fn Nesting.is_open(self) -> Bool { @code.is_in_code() or @brackets > 0 or @tags > 0 }

fn can_cut_after(word: Word, is_first: Bool) -> Bool {
  match word.ending {
    :runs_on => false
    :earlier_stop => not is_first  // A stop can't end two sentences.
    :own => {
      is_item_number = is_first and word.text.trim_suffix(".").parse_digits(10) is not none

      // This may be a list's only item, or a wrapped sentence's end. Cutting could leave it bare.
      may_be_item = word.starts_line() and word.text == "1."
      not (is_item_number or may_be_item)
    }
  }
}

// Where each of a block's sentences begins, among its words. A table's row stays in one piece,
// since half of one would put figures under the wrong headings.
fn starts_of(block: Block, seen: [Text]) -> List<Int> {
  if block.is_row() { return [0] }
  written = block.words.map(word => if word.is_fenced_code { "" } else { word.text })
  quoted = quotations.unbreakable(written, seen)
  var starts: List<Int> = [0], nesting = Nesting {}, opens_line = true
  for at, word in block.words[..block.words.size - 1] {
    if word.starts_line() { opens_line = true }
    nesting.pass(word, opens_line)
    if word.connective is none { opens_line = false }
    if can_cut_after(word, is_first: starts.last() == at)
        and not nesting.is_open()
        and not quoted.any(quotation => quotation.goes_on_after(at)) {
      starts.push(at + 1)
    }
  }

  starts
}

// The text of the sentence that's made of words `start..end`, and each pair of braces in it.
fn as_written(block: Block, plain: Plain, start: Int, end: Int) -> (Text, List<Braces>) {
  var text = "", braces = List<Braces>()
  for at in start..end {
    word = block.words[at]
    if at > start { text.add(word.space) }
    for (open, close) in word.braces() {
      braces.push(Braces {
        start: text.size + open,
        end: text.size + close + 1,
        line: word.line + word.text[..open].count("\n"),
        stray: strays.find(block, plain, at, open, opens_sentence: at == start),
      })
    }

    text.add(word.text)
  }

  (text, braces)
}

pub fn split(article: Str) -> List<Sentence> {
  var all_words = words.split(article)
  stops.find_endings(edit all_words)
  all = blocks.split(all_words)
  plain = markup.read(all)
  fragile_spans = fragile.spans(all, plain)
  var sentences = List<Sentence>()
  for index, block in all {
    starts = starts_of(block, plain[index].words)
    spans = emphasis.spans(block.words)
    for at, start in starts {
      end = starts.get(at + 1) else block.words.size
      run = block.words[start..end]
      place: Place = if at == 0 {
        :opens(block.frame)
      } else {
        :follows(run[0].space, emphasis.open_at(spans, start))
      }

      (text, braces) = as_written(block, plain[index], start, end)
      sentences.push(Sentence {
        place,
        text,
        line: run[0].line,
        braces: Frozen.of(braces),
        connective: run[0].connective,
        holds: fragile.within(fragile_spans[index], start, end - 1),
        is_commented: plain[index].is_commented(start, end),
      })
    }
  }

  sentences
}

// What's between one pair of its braces.
pub fn Sentence.request(self, braces: Braces) -> Str { @text[braces.start + 1..braces.end - 1] }

// A rule across the page or a hidden comment is laid out as a sentence is, but says nothing.
pub fn Sentence.is_silent(self) -> Bool {
  (@place is :opens(frame) and frame.kind is :rule) or @is_commented
}
