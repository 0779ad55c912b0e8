// Joins the sentences that are left into a story. It's never given a dropped sentence's words.
import ./blocks { Frame }

// Where a sentence stands: at the start of a block, or after some whitespace within one.
pub type Place = opens(Frame) | follows(space: Text)

// What's printed on each side of a sentence that's kept.
data Surround { before: Text = "", after: Text = "" }

// Of two stretches of whitespace around something dropped, the one that's left.
fn wider(first: Str, second: Str) -> Text {
  if first.count("\n") > second.count("\n") { first } else { second }
}

// What the blocks so far hand on to the next.
type Page { is_blank: Bool = true, skipped_gap: Text? = none }

// Passes over a block whose sentences are all dropped.
fn Page.skip(edit self, frame: Frame) { @skipped_gap = wider(@skipped_gap else "", frame.gap) }

// Returns what goes before a block's first sentence that's kept.
fn Page.open(edit self, frame: Frame) -> Text {
  var gap = copy frame.gap
  if @skipped_gap.take() is some(skipped) {
    gap = wider(skipped, gap)

    // The dropped block may have been all that kept this one apart from the one before.
    if frame.kind is not :item and gap.count("\n") == 1 { gap = gap.repeat(2) }
  }

  if replace(edit @is_blank, false) { gap = "" }
  gap + frame.margin + frame.marker
}

fn Page.add_block(edit self, places: [Place], is_kept: [Bool]) -> List<Surround> {
  :opens(frame) = places[0] else panic("a block's first sentence opens it")
  var around = List.filled(places.size, Surround {})
  first = is_kept.find(true) else {
    @skip(frame)
    return around
  }

  around[first].before = @open(frame)
  var space = ""
  for at in first + 1..places.size {
    if places[at] is :follows(own) { space = wider(space, own) }
    if is_kept[at] { around[at].before = replace(edit space, "") }
  }

  around
}

fn surrounds(places: [Place], is_kept: [Bool]) -> List<Surround> {
  var page = Page {}, around = List<Surround>()
  for end in 1..=places.size {
    if end == places.size or places[end] is :opens(_) {
      start = around.size
      around.append(page.add_block(places[start..end], is_kept[start..end]))
    }
  }

  around
}

// `texts` has what's to be printed for each sentence, or none if it's dropped.
pub fn join(places: [Place], texts: [Text?]) -> Text {
  require texts.size == places.size

  around = surrounds(places, texts.map(text => text is not none))
  var story = ""
  for at, text in texts {
    if text is some(words) { story.add(around[at].before + words + around[at].after) }
  }

  if story.is_empty() { story } else { story + "\n" }
}
