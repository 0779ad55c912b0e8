// Finds the parts of an article that can't lose a sentence without being broken.
import ./blocks { Block }
import ./markup { Plain }
import ./quotations
import ./tags

pub table Fragile | place: Str                 | remedy: Str {
  html            | "a block of HTML"          | "use Markdown, or put blank lines between the tags and the text"
  footnote        | "a footnote"               | "move it into the story, and leave a blank line before the footnote"
  quotation       | "a quotation that runs on" | "close the quotation in each paragraph"
}

// The part of one block that's fragile.
pub data Span { kind: Fragile, first_word: Int, last_word: Int }

fn rest_of(block: Block, first_word: Int, kind: Fragile) -> Span {
  Span { kind, first_word, last_word: block.words.size - 1 }
}

fn add_html(all: [Block], plain: [Plain], edit found: [List<Span>]) {
  for at, block in all {
    if not plain[at].tags.any(name => tags.is_block(name)) { continue }
    found[at].push(rest_of(block, 0, :html))
    if markup.tag_ending(all, at).has('>') { found[at + 1].push(rest_of(all[at + 1], 0, :html)) }
  }
}

// Whether these words begin as [^label]: does.
fn begins_with_label(rest: [Text]) -> Bool {
  rest[0].starts_with("[^")
    and rest.first_where(word => word.has(']')) is some(last)
    and last.cut(']').1 is some(after)
    and after.starts_with(":")
}

// A footnote's label, which has to be the first thing on its line.
data Label { word: Int, margin: Text }

fn labels_of(block: Block, seen: [Text]) -> List<Label> {
  var labels = List<Label>(), margin: Str? = block.frame.margin
  for at, word in block.words {
    if word.starts_line() { margin = word.space.cut_last('\n').1 }
    if seen[at].is_empty() { continue }
    if margin.take() is some(own) and begins_with_label(seen[at..]) {
      labels.push(Label { word: at, margin: own })
    }
  }

  labels
}

fn add_footnotes(all: [Block], plain: [Plain], edit found: [List<Span>]) {
  var open = List<Label>()
  for at, block in all {
    open.retain(label => blocks.is_indented_under(block.frame.margin, label.margin))
    if not open.is_empty() { found[at].push(rest_of(block, 0, :footnote)) }
    labels = labels_of(block, plain[at].words)
    if labels.first() is some(first) { found[at].push(rest_of(block, first.word, :footnote)) }
    open.append(labels)
  }
}

// A quotation runs on past a heading, a rule, a table, a footnote, or what a reader doesn't see.
fn is_paragraph(block: Block, seen: [Text], found: [Span]) -> Bool {
  block.frame.kind is :paragraph | :item
    and block.frame.ending.is_empty()
    and seen.any(word => not word.is_empty())
    and not found.any(span => span.kind is :footnote and span.first_word == 0)
}

fn add_quotations(all: [Block], plain: [Plain], edit found: [List<Span>]) {
  var previous: Int? = none
  for at, block in all {
    if not is_paragraph(block, plain[at].words, found[at]) { continue }
    before = replace(edit previous, at) else continue
    resumed = quotations.leading(plain[at].words) else continue
    open = quotations.left_open(plain[before].words, resumed) else continue
    found[before].push(rest_of(all[before], open.first_word, :quotation))
    found[at].push(Span {
      kind: :quotation,
      first_word: resumed.first_word,
      last_word: resumed.last_word else block.words.size - 1,
    })
  }
}

// Each block's spans.
pub fn spans(all: [Block], plain: [Plain]) -> List<List<Span>> {
  var found = List.filled(all.size, List<Span>())
  add_html(all, plain, edit found)
  add_footnotes(all, plain, edit found)
  add_quotations(all, plain, edit found)
  found
}

// What a drop of these words would break.
pub fn within(all: [Span], first_word: Int, last_word: Int) -> Fragile? {
  all.first_where(span => span.first_word <= last_word and first_word <= span.last_word)?.kind
}
