# Notes

## Rules that must always hold
Rules 5, 8 and 10 are about sentences, quotations and sets as the program finds them. The
[known limits](README.md#known-limits) list the articles where a reader would find others.

1. Towns and years are compared on their exact figures. Two that only round alike aren't "joint".
2. A record never reaches across a missing year, and no year that it covers beats it.
3. A change from zero, or to or from a very small count, never gets a percentage or a word like
   "doubled". A very small count is never ranked, and a rate is very small when its count is.
4. The words are true: "rose" means it rose, and "nearly" means just short, by the desk's threshold.
5. A sentence that the figures can't support is dropped whole and reported, unless it's an unused
   fallback. No other is dropped, except by `{also}`. A dropped or unused sentence leaves nothing
   behind, such as an item's number or half of a pair of `**`, apart from the markup in the known limits.
6. Every phrase in a story has its arithmetic on that story's checking sheet.
7. A run never leaves stories and sheets from different runs, and never replaces other people's files,
   apart from one that's saved in the last moment before the swap. A run that isn't interrupted leaves
   nothing outside `--out`.
8. No drop or unused fallback takes part of a quotation, a footnote or fenced code and leaves the rest,
   or takes a tag of an HTML block. An article where one could is refused, whatever the figures are.
9. A group's figure never takes a missing figure for zero. Within one phrase, its counts, bases and
   years all cover the same towns.
10. A story never has two sentences of one set, which is a sentence and its `{else}` fallbacks.
11. No invisible character splits a town or a region in two.
12. No comment lets a claim through. A mark in one never supports or drops a sentence.

## Other rules
- "The highest in six years" counts this year and the five before it.
- A very small count gets only its plain numbers, as in "rose from 2 to 5", and no percentage or
  fraction. Every column is taken to be a count until the style says otherwise.
- A town with a very small count still counts toward other towns' places.
- A change with a negative figure gets its plain numbers. A small count is judged without its sign.
- `since previous year` and the same year in digits are the same years. `across region` and `across all`
  are different groups, even in a table with one region. A rate and its count are different measures.
- `{compare}` has to name its group.
- A rate's count and base are columns, and never other rates. A rate with a column's name is reported at
  its line of the style, with the table's heading line too.
- Of two landmarks in range the closer wins, and of two as close, the one listed first.
- Halves round away from zero. A percentage is whole, unless that would make it 0% or 100%.
- A figure is printed to the table's places or the desk's, with more where it would round to zero, or
  where "rose from … to …" would show the same number twice. "… out of …" has the table's places where
  rounding would change whether the part is all of the whole.
- Places, numbers of years and numbers of towns are words up to ten. Figures are always digits.
- A phrase that opens a sentence gets a capital, within a quotation too, and so does one that opens a
  quotation after a colon. A town's or a region's name is never changed.
- Two rows for one town and year are refused. Columns that the article doesn't use aren't read.
- Of two names that are too alike, the later line is reported, with invisible characters spelled out, as in
  `North<U+200B>`. A name with no twin keeps them, in its story, in its files' names and for `--town`.
- A name of nothing but invisible characters is accepted, though one of nothing but punctuation is blank.
- A style's lines for a measure that the article doesn't use are ignored, so one style suits many tables.
  A line that can't be read is still refused, and so is a second `places of` or `small count of`.
- A region that can't be printed is refused. Spaces count as punctuation in a region's name,
  so "North East" and "Northeast" can't both be regions.
- A list that counts 1, 2, 3 closes up around a dropped item, and other numbers stay as written. What
  was indented under a dropped item moves out to its level, though code or a table does so only in part.
- When a table's first row is dropped, its other rows stay, under blank headings. Headings stay when all
  the rows below them go, as a list's lead-in does.
- Before a title or initials, `&nbsp;` counts as a no-break space, and any `>` as the end of a tag.
  A small letter straight after a closing tag, as in `£<b>5</b>m.`, is no initial.
- Where a line ends at "U.S." or "Why?" and nothing shows that the sentence does, the two are dropped
  and reported as one.
- A `>` before a digit is a sign, as in `>50%`, unless an item's number follows it, as in `>1.`
- Only `-`, `*`, `+`, `•` and numbers begin an item. Lines that begin with `–` or `a.` are running text.
- A quotation mark or a bracket that's never closed holds the rest of its paragraph in one piece. An
  apostrophe as in "the towns' total" doesn't close a quotation if a later mark does.
- A quotation in «…» follows every rule for the others: it gives capitals, can run on, and ends its sentence
  after the `»`. One in »…« isn't seen.
- A quotation runs on between paragraphs or items, and past any heading, rule, table, footnote, comment
  or fenced code between them. The next paragraph's opening mark may be of another kind.
- In `'The towns' fears grow.` the quotation counts as left open if the next paragraph opens with the
  same kind of mark. It counts as closed if it began mid-sentence, or "said" follows within two words.
  The apostrophe of `'90s`, `'em`, `'til`, `'tis` or `'twas` doesn't open one that runs on.
- A footnote's label is the first thing on its line, and the rest of its paragraph is its text. A mark
  before the label is refused too if its sentence has no stop, and so runs into the footnote.
- A `<!--` that's never closed, is in code or in a tag, or follows a `\`, opens no comment, so any mark
  may follow it.
- Indenting doesn't make code, so an indented HTML tag counts. `\<p>` isn't a tag.
- Words that lead in to fenced code, with no stop or blank line, are part of its sentence. So are those
  after it, if it's within a quotation or brackets. Bold and italic don't reach across it.
- A fence is closed by the next that's at least as long and alone on its line, or failing that, by one
  that begins or ends a line. One that's never closed holds the rest of its paragraph in one piece.
- A lone line that begins like an item, after a line with no stop or colon, is read as part of that
  line's sentence, unless it comes straight after `{also}` or `{else}`, which is then refused.
- `{also}` and `{else}` look past any rules across the page and comments, but are refused straight after a
  comment in their own paragraph. Otherwise a rule or a comment counts as a sentence, and it stays
  whichever of a set is printed.
- `{else}` is a mistake when only comments or rules come before it. `{also}` is accepted there.
- `{also}` or `{else}` before a `#`, number, bullet or `>` is refused in mid-line too, as in
  `## {else} 1. Thefts`. In a table's row, only a `>` is.
- A comment, a `<br>` or bare punctuation isn't words after `{also}` or `{else}`. A picture is.
- A fallback's measures need their columns even if no town uses it. A printed fallback that takes nothing
  from the figures has no entry on the sheet.
- A list closes up around an unused item too. An item that opens with `{else}` may take the next number,
  or repeat the one before it, as in 1, 2, 2, 3.
- What was indented under an unused item goes under the item before it, or moves out if there's none at
  that level. An unused heading or paragraph adds no blank line, as a dropped one may.
- A town whose sentences are all dropped gets an empty story, and a sheet that says why.
- A sheet names at most ten of the towns that are level in a rank. Where a group has no sum for a year,
  it names the first town that lacks that year.
- An earlier run's files are known by their content: a sheet by a heading for the town that it's named
  after, a story by its sheet, and `dropped.csv` by there being such a pair. Anything else is somebody's
  own.
- The folder that holds `--out` has to exist. A run that finds another writing there stops with 3.
