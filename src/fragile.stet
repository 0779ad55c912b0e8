// Finds the parts of an article that can't lose a sentence without being broken.
import ./blocks { Block }
import ./markup

pub table Fragile | place: Str        | remedy: Str {
  html            | "a block of HTML" | "use Markdown, or put blank lines between the tags and the text"
}

// The part of one block that's fragile.
pub data Span { kind: Fragile, first_word: Int, last_word: Int }

const html_blocks = """
  address article aside blockquote body caption center col colgroup dd details dialog dir div dl dt
  fieldset figcaption figure footer form h1 h2 h3 h4 h5 h6 head header hgroup hr html iframe legend
  li main menu nav noscript ol optgroup option p pre script search section style summary table tbody
  td textarea tfoot th thead title tr ul
  """

fn rest_of(block: Block, first_word: Int, kind: Fragile) -> Span {
  Span { kind, first_word, last_word: block.words.size - 1 }
}

fn add_html(all: [Block], edit found: [List<Span>]) {
  for at, block in all {
    // A tag may end with a > on a line of its own, which is laid out with the next block.
    after = if block.frame.margin.has('>') { "" } else { all.get(at + 1)?.frame.gap[..] else "" }
    if not markup.tags(block, after).any(name => html_blocks.words().has(name)) { continue }
    found[at].push(rest_of(block, 0, :html))
    if after.has('>') { found[at + 1].push(rest_of(all[at + 1], 0, :html)) }
  }
}

// Each block's spans.
pub fn spans(all: [Block]) -> List<List<Span>> {
  var found = List.filled(all.size, List<Span>())
  add_html(all, edit found)
  found
}

// What a drop of these words would break.
pub fn within(all: [Span], first_word: Int, last_word: Int) -> Fragile? {
  all.first_where(span => span.first_word <= last_word and first_word <= span.last_word)?.kind
}
