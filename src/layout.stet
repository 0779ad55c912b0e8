// Joins the sentences that are left into a story. It's never given a dropped sentence's words.
import ./blocks { Frame }

// Where a sentence stands: at the start of a block, or after some whitespace within one, where some
// emphasis may be open.
pub type Place = opens(Frame) | follows(space: Text, emphasis: List<Text>)

fn Place.emphasis(self) -> List<Text> {
  if self is :follows(_, open) { open } else { [] }
}

// What becomes of a sentence. An unused one leaves the page as if it had never been written.
pub type Fate = kept(Text) | dropped | unused

fn Fate.words(self) -> Text? {
  if self is :kept(words) { words } else { none }
}

// What's printed on each side of a sentence that's kept.
data Surround { before: Text = "", after: Text = "" }

// Of two stretches of whitespace around something dropped, the one that's left. A blank line parts
// more than one with only a >.
fn wider(first: Str, second: Str) -> Text {
  if width(first) > width(second) { first } else { second }
}

fn width(space: Str) -> (Int, Int) { (space.count("\n"), -space.count(">")) }

// An item that later blocks may be indented under.
data Parent { margin: Text, printed_margin: Text, is_kept: Bool }

// A list that has counted 1, 2, 3 as far as `number`, and how many of those items were dropped.
data Count { number: Int, dropped: Int }

// What the blocks so far hand on to the next.
type Page {
  last_margin: Text? = none,  // of the last block printed
  skipped_gap: Text? = none,
  follows_drop: Bool = false,  // some block since the last one printed was dropped
  owed_headings: Text = "",    // for a table whose first row was dropped
  parents: List<Parent> = [],
  counts: Map<Size, Count> = Map(),  // by depth
}

// What was under a dropped item moves out to its level, or it would seem to be under the one
// before.
fn Page.margin_for(edit self, frame: Frame, is_kept: Bool) -> Text {
  @parents.truncate(frame.depth)
  var margin = copy frame.margin
  if @parents.last() is some(parent) {
    extra = frame.margin.trim_prefix(parent.margin)
    margin = parent.printed_margin + if parent.is_kept { extra } else { extra.trim_start() }
  }

  if frame.kind is :item {
    @parents.push(Parent { margin: frame.margin, printed_margin: margin, is_kept })
  }

  margin
}

// Whether it's an item that comes straight after another of the same list.
fn Page.has_item_above(self, frame: Frame) -> Bool {
  frame.kind is :item and @parents.get(frame.depth) is some(above) and above.margin == frame.margin
}

// A list that counts from 1 closes up. Any other numbers may mean something, such as years, and
// stay. A fallback may repeat a number, as in 1, 2, 2, 3, and the two items then count as one.
fn Page.marker_for(edit self, frame: Frame, is_kept: Bool, may_repeat: Bool) -> Text {
  number = blocks.item_number(frame.marker) else return frame.marker
  previous = @counts.swap_remove(frame.depth)
  dropped = match previous {
    some(count) if may_repeat and count.number == number and (count.dropped > 0 or not is_kept) =>
      count.dropped - 1
    _ if number == 1 => 0
    some(count) if count.number + 1 == number => count.dropped
    else => return frame.marker
  }

  @counts[frame.depth] = Count { number, dropped: dropped + Int(not is_kept) }
  frame.marker.replace("{number}", "{number - dropped}")
}

// The rows below a dropped first row are still a table, so they get a blank one.
fn blank_headings(frame: Frame) -> Text {
  columns = frame.ending.split('|').filter(cell => cell.has('-')).size
  "|{" |".repeat(columns)}{frame.ending}"
}

// Returns what goes before a block's first sentence that's kept, if it has one.
fn Page.open(edit self, frame: Frame, fates: [Fate]) -> Text? {
  (is_kept, is_unused) = (fates.any(fate => fate is :kept(_)), fates.all(fate => fate is :unused))
  is_next_choice = frame.connective == :fallback and @has_item_above(frame)
  marker = @marker_for(frame, is_kept, may_repeat: is_next_choice)

  // The item above stays open, to take what's indented under this one.
  var opening = if is_unused and is_next_choice { "" } else { @margin_for(frame, is_kept) + marker }
  if frame.kind is not :row { @owed_headings = "" }
  skipped = @skipped_gap.take()
  var gap = wider(skipped else "", frame.gap)
  if not is_kept {
    if frame.kind is :column_headings { @owed_headings = opening + blank_headings(frame) }
    @skipped_gap = gap
    if not is_unused { @follows_drop = true }
    return none
  }

  headings = replace(edit @owed_headings, "")
  if not headings.is_empty() { opening = headings + frame.gap + opening }

  // A dropped block may have been all that kept this one apart from the one before.
  follows_drop = replace(edit @follows_drop, false)
  if follows_drop and frame.kind is not :item | :row and gap.count("\n") == 1 {
    gap = gap.repeat(2)
  }

  above = replace(edit @last_margin, frame.margin) else return opening
  is_in_quote = above.has('>') and frame.margin.has('>')
  (if skipped is none or is_in_quote { gap } else { gap.replace(">", "") }) + opening
}

fn closing(emphasis: [Text]) -> Text { emphasis.reversed().join("") }

// What goes between two kept sentences of one block. `places` runs from the one after the first up
// to the second. Emphasis that ended or began in a dropped sentence now does so here.
fn bridge(places: [Place]) -> Text {
  (from, to) = (places[0].emphasis(), places[places.size - 1].emphasis())
  var common = 0, space = ""
  while common < from.size and from.get(common) == to.get(common) { common += 1 }
  for place in places {
    if place is :follows(own, _) { space = wider(space, own) }
  }

  closing(from[common..]) + space + to[common..].join("")
}

fn Page.add_block(edit self, places: [Place], fates: [Fate]) -> List<Surround> {
  :opens(frame) = places[0] else panic("a block's first sentence opens it")
  var around = List.filled(places.size, Surround {})
  opening = @open(frame, fates)
  is_kept = fates.map(fate => fate is :kept(_))
  (some(first), some(before)) = (is_kept.find(true), opening) else return around
  around[first].before = before + places[first].emphasis().join("")
  var last = first
  for at in first + 1..places.size {
    if not is_kept[at] { continue }
    around[at].before = bridge(places[last + 1..at + 1])
    last = at
  }

  around[last].after = closing(places.get(last + 1)?.emphasis() else []) + frame.ending
  around
}

fn surrounds(places: [Place], fates: [Fate]) -> List<Surround> {
  var page = Page {}, around = List<Surround>()
  for end in 1..=places.size {
    if end == places.size or places[end] is :opens(_) {
      start = around.size
      around.append(page.add_block(places[start..end], fates[start..end]))
    }
  }

  around
}

// A kept sentence, with all that's printed on its account.
pub data Printed { before: Text, words: Text, after: Text }

pub fn arrange(places: [Place], fates: [Fate]) -> List<Printed> {
  require fates.size == places.size

  // Each kept sentence is printed once, unchanged and in order, and nothing is printed without one.
  claim result.map(printed => printed.words) == fates.filter_map(fate => fate.words())

  around = surrounds(places, fates)
  var all = List<Printed>()
  for at, fate in fates {
    if fate is :kept(words) {
      all.push(Printed { before: around[at].before, words, after: around[at].after })
    }
  }

  all
}

pub fn join(places: [Place], fates: [Fate]) -> Text {
  require fates.size == places.size

  claim if fates.all(fate => fate is not :kept(_)) { result == "" }
  claim every fate in fates {
    if fate is :kept(words) { result.contains(words) }
  }

  all = arrange(places, fates)
  var story = ""
  for at, printed in all {
    invariant every done in all[..at] { story.contains(done.words) }

    story.add(printed.before + printed.words + printed.after)
  }

  if story.is_empty() { story } else { story + "\n" }
}
