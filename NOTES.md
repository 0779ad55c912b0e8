# Notes

## Open questions
- **May a town be ranked while others have no figure?** A missing town might be the real first, so
  the sentence is dropped unless it also says how many towns were ranked.
- **What does "the highest in six years" count?** This year and the five before it. When the run
  ends at a missing year or at the start of the table, and not at a higher figure, the words are
  "in at least six years".
- **What is a very small count allowed?** Only its plain numbers, as in "rose from 2 to 5". It gets
  no percentage, fraction or rank, and a run of them makes no record. Every measure is taken to be a
  count until the style says otherwise.
- **What becomes of a table whose first row is dropped?** Its other rows are supported, so they stay,
  under blank headings. And headings stay when all the rows below them go, as a list's lead-in does.
- **Does a sentence end at "U.S." or "Why?" when a line ends there?** The line may just have been wrapped,
  so only if something else shows it, as README.md says. Otherwise two sentences may be dropped and
  reported as one. The alternative is to cut there, and sometimes print half a sentence unreported.
- **Should a quotation that runs over several paragraphs be dropped as one?** Each paragraph goes by
  itself, so dropping the last leaves no closing mark. The alternative loses all of the quotation.
- **Does the desk write in HTML, or use footnotes or task lists?** They're read as ordinary text, so a
  drop can take a `<p>` and leave its `</p>`, or take a `[^1]:` and leave the rest of the note in the
  story. Keeping each in one piece would lose its supported sentences too.
- **May `--replace` keep the old folder beside the new one?** It deletes it, so a file that somebody saves
  there between the last check and the swap is lost. That's as long as the disk takes to sync the new
  stories. Keeping it would close the gap, but the program would have to write outside `--out`.

## Rules that must always hold
1. Towns and years are compared on their exact figures. Two that only round alike aren't "joint".
2. A record never reaches across a missing year, and no year that it covers beats it.
3. A change from zero, or to or from a very small count, never gets a percentage or a word
   like "doubled".
4. The words are true: "rose" means it rose, and "nearly" means just short, by the desk's threshold.
5. A sentence that the figures can't support is dropped whole and reported. No other is dropped.
   It leaves nothing behind, such as an item's number or half of a pair of `**`.
6. Every phrase in a story has its arithmetic on that story's checking sheet.
7. A run never leaves stories and sheets from different runs, and never replaces other people's files.

## Other rules
- Towns that tie share the best of their places, so joint third is followed by fifth.
- A town with a very small count still counts toward other towns' places.
- A change with a negative figure gets its plain numbers. A small count is judged without its sign.
- A change since a year that isn't before the story's drops its sentence.
- Of two landmarks in range the closer wins, and of two as close, the one listed first.
- Halves round away from zero. A percentage is whole, unless that would make it 0% or 100%.
- A figure is printed to the table's places or the desk's, with more where it would round to zero, or
  where "rose from … to …" would show the same number twice. "… out of …" has the table's places where
  rounding would change whether the part is all of the whole.
- Places, numbers of years and numbers of towns are words up to ten. Figures are always digits.
- A phrase that opens a sentence gets a capital, within a quotation too, and so does one that opens a
  quotation after a colon. A town's name is never changed.
- Two rows for one town and year are refused, and so are two names that differ only in case or
  punctuation. Columns that the article doesn't use aren't read.
- A style's lines for a measure that the article doesn't use are ignored, so one style suits many tables.
- A list that counts 1, 2, 3 closes up around a dropped item, and other numbers stay as written. What
  was indented under a dropped item moves out to its level.
- Only `-`, `*`, `+`, `•` and numbers begin an item. Lines that begin with `–` or `a.` are running text.
- A quotation mark or a bracket that's never closed holds the rest of its paragraph in one piece. An
  apostrophe as in "the towns' total" doesn't close a quotation if a later mark does.
- A lone line that begins like an item, after a line with no stop or colon, is read as part of that
  line's sentence.
- `{also}` looks past a rule across the page or a comment. Otherwise each of those counts as a sentence.
- A town whose sentences are all dropped gets an empty story, and a sheet that says why.
- A sheet names at most ten of the towns that are level, or that have no figure.
- An earlier run's files are known by their content: a sheet by a heading for the town that it's named
  after, a story by its sheet, and `dropped.csv` by there being such a pair. Anything else is somebody's
  own, and that includes a renamed copy.
- The folder that holds `--out` has to exist. A run that finds another writing there stops with 3.
