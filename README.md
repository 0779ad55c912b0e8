# Local Stories From Figures

`localstories` is for a newsroom's data desk that writes one article for hundreds of towns. It fills the
article with each town's figures, and picks words such as "nearly doubled" or "joint third" by the desk's
thresholds. It drops any sentence that the figures can't support, and writes a checking sheet with the
arithmetic behind every phrase.

## An example
The table, [example/figures.csv](example/figures.csv), has a row for each town and year. These are some
of its rows. `[c]` marks a figure that was withheld.

    Town,Year,Burglaries,Solved
    Ashcombe,2024,40,
    Ashcombe,2025,78,25
    St. Orla,2024,[c],
    St. Orla,2025,57,57

The article, [example/article.txt](example/article.txt), has marks in braces where the towns differ. It
begins:

    # Burglary in {town}: the {year} figures

    Burglaries in {town} {change burglaries} last year, police figures show. Officers recorded {figure burglaries | break-in | break-ins} in {year}. {also} The total is {record burglaries}.

Build the program, and ask for one town:

    stet build
    tmp/main example/article.txt example/figures.csv --town Ashcombe

It prints the town's story, which begins:

    # Burglary in Ashcombe: the 2025 figures

    Burglaries in Ashcombe nearly doubled last year, police figures show. Officers recorded 78 break-ins in 2025. The total is the highest in six years.

The checking sheet comes after the story, and shows where each phrase came from:

      {change burglaries} gives "nearly doubled"
        burglaries in 2024 = 40 (table line 7)
        burglaries in 2025 = 78 (table line 8)
        (78 - 40) ÷ 40 = +95%

St. Orla has no figure for 2024, so its story loses the change and the record. That paragraph is just:

    Officers recorded 57 break-ins in 2025.

## Writing every town's story
Give `--out` in place of `--town`. This run also takes the desk's own thresholds from a style file:

    tmp/main example/article.txt example/figures.csv --style example/desk.style --out tmp/run

The folder gets each story in `stories/TOWN.txt`, and its sheet in `checks/TOWN.txt`. Its `dropped.csv`
lists every dropped sentence, with the town and the reason.

Stories are about the table's latest year, or the one given by `--year`. To write over an earlier
run, and any edits made to its files, add `--replace`. A folder that holds anything else is refused,
and so is one with a renamed copy of a story, or a sheet that has lost its heading or its story.

The program exits with 0 even if sentences were dropped. It exits with 1 for a mistake in a file, with 2
for a wrong option or a file that can't be read, and with 3 if it couldn't write.

## The table
The table is a UTF-8 CSV with the columns `town` and `year`, and one for each measure. A column headed
"Cycle thefts" is the measure `cycle_thefts`. Figures are decimals such as `12`, `-0.5` or `"1,234"`. A
figure is missing if it has no row, or its cell is blank or one of `- .. : * x NA N/A [x] [c] [z] <5`.
Every row counts as a town, so leave out totals. No two towns may differ just in case, punctuation or
invisible characters, such as a zero-width space or a soft hyphen.

A `region` column is only read if the article has `{region}` or `across region`. Then every row needs
a region, a town can have only one, and no two may differ just in those ways.

## The article
The article is ordinary text or Markdown, with marks in braces. YEAR is a year, or `previous year`.

| Mark | Gives |
|-|-|
| `{town}`, `{region}`, `{year}`, `{previous year}` | Ashcombe, North, 2025, 2024 |
| `{figure thefts}`, `{figure thefts in YEAR}` | 1,234 |
| `{figure thefts \| theft \| thefts}` | 1 theft, 78 thefts |
| `{change thefts}`, `{change thefts since YEAR}` | nearly doubled, rose by a third, fell by 12%, barely changed, stayed the same, rose from 0 to 5 |
| `{rank thefts}` | first, joint third, 21st, counting from the highest |
| `{rank thefts highest}`, or `lowest` | highest, joint third highest, second lowest |
| `{ranked thefts}`, `{ranked thefts since YEAR}` | how many towns have a figure, or have one in both years |
| `{record thefts}`, which can end in `highest` or `lowest` | the highest in six years, the joint lowest in at least three years |
| `{share solved of thefts}` | nearly a third, 47%, all, none, 2 out of 5 |
| `{compare theft_rate across region}`, or `across all` | the same as, about the same as, nearly double, 23% above, 23% below |
| `{also}`, at the start of a sentence | nothing, but the sentence is dropped if the one before it was |
| `{else}`, at the start of a sentence | nothing, but the sentence is a [fallback](#fallbacks) for the one before it |

A sentence is dropped if a figure that it needs is missing, or:
- a **change** or a `{ranked}` is since a year that isn't before the story's;
- a **rank** is for a very small count, no town has a different figure, or some town has no figure
  and the sentence doesn't give `{ranked …}` for that measure and group;
- a **record** covers too few unbroken years, or only equal figures, or only very small counts;
- a **share** is of nothing, is negative, or is larger than its whole;
- a **comparison** has a rate that's very small or isn't above zero, or no other town in the group has one;
- a mark for a **group** covers no town, or leaves some out and the sentence doesn't give the `{ranked …}`
  for the same measure, group and years.

Every mark but `{town}`, `{region}`, `{year}` and `{previous year}` can drop its sentence. The sheet shows
each sentence as it was cut, and the [finer points](#finer-points-of-cutting-sentences) say how that's done.

## Fallbacks
A sentence that opens with `{else}` is a second choice for the one before it:

    # Thefts in {town} {change thefts}
    # {else} Police recorded {figure thefts} thefts in {town}

A sentence and the fallbacks that follow it in a row are a set. A story gets the first of them that the
figures support.
- Those before it are dropped and reported. If none is supported, they all are.
- Those after it are unused, and the story reads as if they had never been written. The sheet marks each
  as `UNUSED`. They aren't in `dropped.csv`, and count as neither printed nor dropped.
- For `{also}`, a set is one sentence, so an `{also}` after it drops its sentence just when none of the
  set was printed. If an `{also}` drops a set's first sentence, its fallbacks are dropped and reported too.

Put `{else}` or `{also}` just before its sentence's first word, after any `#`, number, bullet or `>`.
It's a mistake to have `{else}` with no sentence before it, anywhere but at a sentence's start, or in
one sentence with `{also}`.

## The desk's style
[src/house.style](src/house.style) has the built-in thresholds and landmark words, and explains them.
A `--style` file has the same form, and only needs the lines that differ. If it has any `rise`, `fall`,
`above` or `share` landmarks, they replace all the built-in ones of that kind. It can also treat one
measure in its own way, which suits a column that isn't a count:

    small count of jobless_rate = 0
    places of jobless_rate = 1

## Rates and groups
A line of the style defines a rate: one column (the count) per a whole number of another (the base).

    rate theft_rate = thefts per 1,000 population

A rate is exact, and is missing if either figure is, or the base isn't above zero. It has one decimal
place unless `places of` says otherwise, and it's very small just when its count is. Every mark with a
measure takes it but `{share}`, and `{compare}` takes nothing else. A rate that the article uses can't
have two definitions, a column of the same name or a `small count of` its own.

`{figure}`, `{change}`, `{record}`, `{rank}` and `{ranked}` may end in `across region` or `across all`,
before any nouns. `{rank}` and `{ranked}` then consider only that group's towns, and without an ending
they consider all. The others speak of the group's figure, by their usual rules. For a column that's
the sum, to the most places of any figure in it, and for a rate it's the summed counts over the summed
bases. The summed count decides what's very small.

| A group's | Covers its towns that have the measure | If that isn't all of them, the sentence needs |
|-|-|-|
| change | in both years | `{ranked thefts since YEAR across region}` |
| figure, record, rank or comparison | in the story's year | `{ranked thefts across region}` |

A group's figure is missing in any year when one of the towns that it covers lacks it.

`{compare}` sets the town's rate against its group's, which includes the town. The gap is a proportion
of the group's rate, and is "about the same" if it's under `steady`. A town that's higher can get an
`above` landmark, by the margins for changes.

A sheet shows each rate's table lines and division, and each group's sums, how many towns they cover
and which are left out. It names ten of those at most, and counts the rest.

## Known limits
These can mislead a reader, and the program gives no warning:
- **Any column can be summed.** With percentages of 4.5 and 6.1, `{figure jobless_rate across all}` gives
  10.6.
- **A misspelled measure in the style is ignored,** so `small count of theft = 50` does nothing for `thefts`.
  A `#` comment after a landmark's words is printed in the stories.
- **A "Total" row is ranked and summed as a town,** and "N/A" is taken for a region's name.
- **A heading's symbols are ignored,** so "Thefts (%)" is the measure `thefts`.
- **A rate can be a record** even if this year's count is too small to rank or compare.
- **Part of a dropped sentence can be printed** if it has an unknown abbreviation, such as "Cmdr. Rao".
- **A drop can change what somebody said.** It can take a sentence from a `>` block quote. It can take half
  of a quotation that's in „…“ or `&ldquo;…&rdquo;`, opens after `&nbsp;`, has no new opening mark in its
  second paragraph, or seems to close early, as in `'It is the owners', not ours. …'` or at inches.
- **`{also}` and `{else}` can look back to the wrong sentence,** such as a link's definition, a footnote or a
  picture. Then an `{also}` sentence outlives the one that it needs, or a fallback is never used. Each mark
  covers just one sentence, so a fallback headline of two sentences gives every town two headlines.

These lose words, spoil the layout or get in the way:
- **Two sentences can be taken for one,** and go together. That happens at "High St." or "U.S.", before
  "iPhones", and at a stop before `<sup>`, `¹`, a line-ending `\` or an unspaced `<br>`. `'em`, a comment with
  `:(` or an HTML link whose address ends in `/` joins the rest of its paragraph. A sentence that's lost
  with an unused fallback is on the sheet, but not in `dropped.csv`.
- **A drop can break markup:** front matter, `<font>`, `<label>`, brackets or `<em>` over two paragraphs, and
  code or a table under a dropped item. A footnote stays when its sentence goes, and an unused fallback for
  a table's first row leaves a blank row.
- **Some sound input is misread.** A mark that's wrapped in a block quote takes in the next line's `>`. A
  comment just before `{else}` or `{also}` in its paragraph is refused, and so is a style that sets the places
  or the small count of an unused measure twice. One blank row for next year moves the run to that year.
- **An interrupted run leaves a hidden `.partial-tree-of-…` folder** beside `--out`, until the next run there.
  A shared `--out` folder can lose its group's right to write. A file that somebody saves there in the last
  moment before `--replace` swaps the folders is lost.
- **Ranking is slow far past 3,000 towns.** One `{rank}` for 10,000 takes about half a minute.

## What's proved, and what's tested
These rules are proved for all figures and thresholds, from the table, article and style as they were
read, to the story's text. [src/support.stet](src/support.stet), [src/meaning.stet](src/meaning.stet) and
[src/derived.stet](src/derived.stet) have the terms.
- Each sentence is kept, dropped or unused. It's unused just when it's a fallback and an earlier one of its
  set is kept, so no two of one set are kept.
- Any other is dropped, with a reason, just when a figure is missing or another rule under "The article"
  rules out one of its marks, or when `{also}` drops it or the first of its set. `{also}` does that just
  when none of the set before was kept.
- A sentence that's kept is the desk's words and its marks' words, in order, and the story contains it. If
  no sentence is kept, the story is empty. That a story has nothing more, such as the words of a dropped or
  unused sentence, is only tested.
- A sentence that was found to hold part of a quotation that runs on, a block of HTML or a footnote is
  never dropped or unused. Finding those, and that no other article is refused for them, is only tested.
- Figures are compared exactly. A town's rivals are all its group's other towns with a figure. Its
  place is one more than the number of them strictly ahead, and is "joint" just when one is exactly level.
- A rate is exactly its count over its base, times its number. It's missing just when one of them is, or
  the base isn't above zero. If its count is very small, it's never ranked or compared, and a change
  to or from it gets no percentage or landmark.
- A group's figure is the exact sum over just the towns that it covers, and there's none in a year when
  one of them lacks the measure. A rate's counts and bases are summed over the same towns, in every
  year, and `{ranked}` is the number of those towns. This leaves out a rate that's named after its own
  count or base. That such a rate is refused is only tested.
- A town is "the same as" its group just when the rates are exactly equal, and "about the same" just
  when any other gap is under `steady`. It's "above", or takes a landmark, only if it's higher, and
  "below" only if it's lower.
- The years that a record covers all have figures, none of them beats the story's, it beats at least
  one of them, and they go back as far as that's true. It's "joint" just when one of them is level, and
  "at least" just when the year before them has no figure. `{record x}` takes whichever end makes one.
- A change from zero, or a change or share with a very small count, is never given a percentage or a
  landmark. A change is "rose" or "fell", or takes a rise's or a fall's landmark, only if it is one.
- A landmark is chosen as exact, "nearly" or "more than" only if the true proportion is on it, short
  of it or past it, within the desk's margin. A landmark in range is never passed over for a percentage,
  or for one that's further off.
- Every phrase that comes from the figures has some working, and a line is made on its sheet for every
  step. That the steps show the right arithmetic is only tested.
- The program writes no files except by saving the `--out` folder, and only after its check for other
  people's files has passed. That the check finds them is only tested.

The proofs cover runs that finish without a panic. They stop at these, which are only tested:
- reading the three files and refusing their mistakes, which include names that are too alike, marks in
  comments and a misplaced `{else}` or `{also}`;
- choosing the year, cutting sentences, and finding marks and Markdown;
- finding the sentence that an `{else}` or an `{also}` belongs to, and the one that it looks back to past
  comments and rules. If that goes wrong, a story can get both choices or neither, or keep a sentence that
  `{also}` should drop. It does when a link's definition or a footnote comes between the two;
- the last step of joining a story's sentences or a sheet's lines, and the Markdown and spaces around them;
- writing a number: its decimal places, rounding, percentages, and words such as "third" or "six";
- putting "nearly" or "more than" into a landmark's words, which of two as close wins, and capitals;
- the rest of a sheet, `dropped.csv`, and which file each story and sheet goes in.

The tests include these:
- Whole stories are compared with a plain model on generated tables and styles, which have decimals,
  negative figures and figures that only round alike.
- A second model checks rates, groups and comparisons in the house style, on tables with gaps and bases
  of zero. A third checks the stories, sheets and reports of articles with fallbacks.
- Generated Markdown articles test that a story is the article as if its dropped and unused sentences had
  never been written.
- Generated sentences, quotations and fenced code test that none of them is cut in two. Generated speeches,
  footnotes and comments test that just the marks in them are refused.
- Names are tried with each kind of invisible character, and titles after each kind of no-break space and
  tag. `{else}` and `{also}` are tried on each side of a line's margin and marker.
- Simulated kills, power cuts and simultaneous runs test that the folder is always all of one run.
- A script runs 3,000 towns through the built program.

## Finer points of cutting sentences
A sentence ends at `.`, `?` or `!`, and with its paragraph, heading or list item. A table's row
counts as one sentence, and a quotation, an aside in brackets, a link, code, an HTML comment or text
in inline HTML tags stays in one piece. Code that's fenced by backticks or `~~~` is one sentence,
which ends at its closing fence. The [known limits](#known-limits) give the exceptions.
- A quotation is in straight or curly marks, single or double, or in «…», with or without spaces inside.
- A stop before a small letter never ends one, and nor do common titles such as "Dr." and "St.".
- Initials, "U.S.", "Jan." and a `?` or `!` in quotes, brackets or italics may not be the end. They
  only count at the end of a line, if it ends in two spaces or the next begins with `{also}`, `{else}`
  or a word such as "The", "It" or "But".
- Those are read the same after a no-break space or a tag as after an ordinary space. So are titles after a
  slash, as in "Ash/St. Ives", and "a.m." and "p.m." after a digit. "£5m.", "21st." and "N/A." end a sentence.
- Any other stop before a capital, a number or a mark does end one. To prevent that, as in "Fig. 3" or
  "Yahoo! News", put a no-break space in place of the space after it.

A heading's `#` or underline, an item's bullet or number, a block quote's `>` and bold or italic stay
for as long as one of their sentences does, and go with the last. A second marker on a line, as in
`- [ ]`, is read as ordinary text, so it goes with the one sentence that it's in.

### Where a mark that can drop is refused
Whatever the figures are, the article is refused if a mark that can drop its sentence is in one of these
places. That includes `{also}` and `{else}`, and the message gives the line of the first such mark.
- It can't be in a sentence that holds any part of a **quotation that runs on**. One runs on when a
  paragraph leaves it open and the next begins with an opening quotation mark. Close it in each paragraph
  instead. Without that new opening mark, it doesn't run on, and nothing is refused.
- It can't be in a paragraph, heading, item or row that has a tag of an **HTML block**, such as `<p>`,
  `</div>` or `<td>`. Use Markdown, or put blank lines between the tags and the text. Inline tags, `<br>`,
  `<img>` and tags in code or in a comment don't count.
- It can't be in a **footnote**, from its `[^label]:` on, with whatever is indented under it. Move it into
  the story.
- It can't be in an **HTML comment**, from `<!--` to `-->`. Move it out, or remove its braces.

### Where `{else}` and `{also}` go
Either may have a space after it or not, and within a paragraph it may have its own line. It goes after
a line's marker, but before a row's first `|` or an opening fence.

    1. Thefts {change thefts}.
    2. {else} There were {figure thefts}.

    > Thefts {change thefts}.
    > {also} Police want help.

    Thefts {change thefts}.
    {else}
    There were {figure thefts}.

    | Town | Thefts |
    |-|-|
    | {town} | {change thefts} |
    {else} | {town} | {figure thefts} |

    {also} ~~~
    Total: {figure thefts}
    ~~~

The article is refused, with the mark's line, if:
- what follows the mark on its line would begin a heading, an item or a block quote, as in
  `{else} 2. There were…` or `{else} # There were…`;
- no words follow it in its own paragraph, heading or item, as when it's alone on the line above a heading,
  an item or a row.

