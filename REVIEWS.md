# Reviews

Since mended: bugs 1 to 3 of the first review, bugs 1 to 3 of the second, the part of its bug 4 about a tag,
and quotations in `«…»`. The rest are still open.

## 2027-01-09, after fallbacks (f416136)
Tried, on the built program:
- about 150 hand-written articles, with `{else}` and `{also}` against headings, lists, tables, quotations,
  comments, footnotes, fenced code, abbreviations and CRLF;
- 1,500 random articles of mixed blocks, each compared with itself without its unused fallbacks. All matched,
  blank lines aside;
- odd town names, huge, tiny and withheld figures, and rates and groups with gaps;
- `--out` as a link, a file, `.` and a folder with a stranger in it, a story fed back in, and four runs at once;
- 320 to 19,500 towns.

I found no wrong figure, rank or record, no panic and no lost file. The bugs are all in reading the article.

### Bugs, worst first
Each is run as `tmp/main a.txt f.csv --town TOWN`, and exits with 0 unless it says otherwise. ¶ is a blank
line, and ⏎ a line break. With this table, `{change x}` is supported for Ash and not for Bray.

    town,year,x
    Ash,2024,40
    Ash,2025,78
    Bray,2025,80

1. **Two comments in a row cut `{else}` and `{also}` off from their sentence.** NOTES.md says that both
   look past a comment, and they do past one, or past two with a blank line between them.
   - `# Thefts {change x}⏎<!-- if withheld -->⏎<!-- ask Sam -->⏎# {else} There were {figure x}`
     should give Bray the headline `# There were 80`. It has no headline, and the fallback is `UNUSED`.
   - `Thefts {change x}.¶<!-- a -->⏎<!-- b -->¶{also} That is bad.` should drop both sentences for Bray.
     It prints `That is bad.`
   - `<!-- a -->⏎<!-- b -->¶{else} There were {figure x}.` should be refused, as it is after one comment.
     It's accepted, and no town gets the sentence.

2. **With `{else}` before a line's number or `#`, or on a line above it, a story gets both choices or loses
   a sentence.** A table's row needs `{else}` before its `|`, so a desk could well write these. Each should
   be read as a fallback for the line before, or else refused as not being at a sentence's start.
   - `1. Thefts {change x}.⏎{else} 2. There were {figure x}.⏎3. Lock up.` gives Ash both choices, against
     rule 13: `1. Thefts nearly doubled.⏎There were 78.⏎3. Lock up.` Bray gets `1. 2. There were 80.`
   - `# Thefts {change x}⏎{else}⏎# There were {figure x}` gives Ash two headlines, though `{else}` on a line
     of its own works within a paragraph. With blank lines around the `{else}`, there are two as well.
   - `# Thefts {change x}⏎{else} # There were {figure x}⏎Lock up.` leaves `Lock up.` out of Ash's story, and
     doesn't report it, against rule 5.

3. **`{also}` with no space after it lets a drop take half of a quotation, bold text or fenced code.**
   Rules 5 and 8 forbid that, and with the space each is right. Rule 14 would have to allow the mend.
   - `Thefts {change x}. {also}"That is bad. Lock up," said Rao.` should give Bray an empty story. It gives
     `Lock up," said Rao.`
   - `Thefts {change x}. {also}**It is bad. We are worried.**` should give Bray `**We are worried.**` It gives
     `We are worried.**`
   - `Thefts {change x}.¶{also}~~~⏎A.¶B.⏎~~~` should give Bray an empty story. It gives `B.⏎~~~`

4. **`{also}` and `{else}` take a link's definition or a footnote for the sentence before them.** A reader
   sees neither in that place, and neither ever drops in these articles.
   - `Thefts {change x}, [police][1] say.¶[1]: https://example.org/data¶{also} That is bad.` should drop both
     sentences for Bray. It prints `That is bad.`, with nothing for "That" to mean.
   - `Thefts {change x}.[^1]¶[^1]: Police data.¶{else} There were {figure x}.` should give Bray
     `There were 80.` The fallback is `UNUSED`, and Bray gets only the footnote.

5. **A comment just before `{else}` or `{also}`, in the same paragraph, gets the article refused.**
   `Thefts {change x}.⏎<!-- if withheld -->⏎{else} There were {figure x}.` should give Bray `There were 80.`,
   since `{else}` opens its sentence and looks past a comment. It exits with 1: "write {else}, and only at
   the start of a sentence".

6. **An unused fallback for a table's first row leaves a blank row behind.**
   `| Thefts | {change x} |⏎{else} | Thefts | {figure x} |⏎|-|-|⏎| c | d |` should give Ash the table as if
   the fallback had never been written. It has `| | |` between the first row and `|-|-|`, so the real
   headings are no longer part of the table.

### For the owner to decide
These follow README.md or NOTES.md, or neither speaks of them, but each could hurt a desk.
- **An unused fallback can take the next sentence with it, unreported.** In `Thefts {change x}. {else} There
  were {figure x} on High St. Police want help.`, the last two count as one, so Ash loses "Police want help."
  The same goes for "U.S." or a following "iPhones". A drop like that is in `dropped.csv`, but this is only
  on the sheet.
- **A fallback of two sentences is only half a fallback.** `# Is {town} safe? Thefts {change x}⏎# {else} Is
  {town} safe? There were {figure x}` gives every town two headlines.
- **A fallback that can never be used is accepted without a word**, as when a picture or a sentence with no
  mark comes between it and the one that it was meant for.
- **An abbreviation that isn't listed cuts its sentence.** `Thefts {change x}, said Cmdr. Rao.` gives Bray `Rao.`
- **Some quotations can be left open.** `Rao said: "Lock up.¶Thefts {change x}."` gives Bray
  `Rao said: "Lock up.`, as README.md warns, and an unused fallback can now do the same. Quotations in
  `«…»` or `„…“` aren't kept in one piece at all.
- **Front matter is read as prose.** `---⏎title: Thefts {change x}⏎author: Sam⏎---` gives Bray one `---`,
  with no author.
- **A misspelled measure in the style is ignored.** With `small count of theft = 50`, `thefts` keeps the
  house threshold, and nothing says so.
- **A "Total" row is ranked and summed as a town**, with no warning.
- **Ranking is slow far past the ticket's 3,000 towns.** One `{rank}` for 19,500 towns took 47 s, where one
  `{change}` took under 1 s. A longer article took 3.5 s for 3,000 towns, and 73 s for 10,000.

## 2027-01-09, a second look (18452fe)
The program is the same as above, and nothing above is repeated here. Tried, on the built program:
- about 200 hand-written articles, with apostrophes, HTML, comments, no-break spaces and nested blocks;
- 30,000 random jumbles of punctuation, markup and marks. None panicked. With nothing to drop and no `{also}`
  or `{else}`, each that was accepted came back as written, apart from blank or `>` lines at its ends;
- 3,600 sheets from 150 random tables, against separate exact arithmetic: table lines, divisions, rounding,
  percentages, nearest rivals, and agreement with the story and `dropped.csv`. All matched;
- odd cells, headings, names and style lines, pipes, a full disk, nested `--out` folders and interrupted runs;
- for 320 towns, 2,000 sentences, 200 years and an embedded picture of 500 KB. Each took under 3 s.

### Bugs, worst first
They're run as above, with the same table, and for Bray unless it says otherwise. ⍽ is a no-break space.

1. **An invisible character splits a region or a town in two, and gives a false rank or sum.** Here `<ZWSP>`
   is a zero-width space (U+200B), as comes with text that's pasted from a web page:

       town,region,year,x
       Ash,North,2025,78
       Bray,North,2025,80
       Cole,North<ZWSP>,2025,200

   `{town} was {rank x highest across region} in the {region}, which had {figure x across region}.` should
   give "second highest" and 358, or the table should be refused, as it is for a stray full stop or a region
   that can't be printed. It gives `Bray was highest in the North, which had 158.`, and the sheet says
   "2 of 2 towns in North". A soft hyphen, U+2060 and U+FEFF do the same. Likewise, adding the row
   `Ash<ZWSP>,2025,78` to the usual table isn't refused as a repeat, and `{figure x across all}` gives 236 for 158.

2. **A mark in a comment counts as part of the sentence that a reader sees.**
   - Add the row `Cole,2025,:`. Then `{town} had the {rank x highest} count<!-- of {ranked x} towns -->.` should
     be dropped, since Cole has no figure and the reader isn't told. It's printed, and reads "Bray had the
     highest count." Without the comment it's dropped.
   - `<!-- Thefts {change x}. -->⏎There were {figure x}.` should keep `There were 80.`, by rule 5. The story is
     empty: the sentence that was commented out drops the one after it.

3. **A listed title or initials cut their sentence after a no-break space, a slash, a digit or a tag**, so
   half of a dropped sentence is printed. README.md says that "Dr." and "St." never end one, and that initials
   only do at a line's end. Each of these should give an empty story.
   - `Thefts {change x}, said Det.⍽Insp. Rao.` gives `Rao.` So do `said⍽Dr. Rao.` and `said <b>Dr.</b> Rao.`
   - `Thefts in Ash/St. Ives {change x}.` gives `Thefts in Ash/St.`
   - `Thefts after 5⍽p.m. {change x} last year.` gives `Thefts after 5⍽p.m.` Ash gets a stray capital:
     `Thefts after 5⍽p.m. Nearly doubled last year.` The same goes for `5p.m.`

4. **A drop can take half of a quotation within one paragraph**, against rule 8. Each should go whole.
   - After an apostrophe or inches with punctuation or a mark beside it.
     `'The fault is the owners', not ours. Thefts {change x},' said Rao.` gives `'The fault is the owners', not ours.`,
     with curly marks too. It's right without the comma after `owners'`. These are also cut:
     `'The {figure x | victim | victims}' families are upset. Thefts {change x},' said Rao.`,
     `'Thefts in John o' Groats {change x}. Lock up,' said Rao.` and `"He is 5'10". Thefts {change x}," said Rao.`
   - When it opens just after a tag or `&nbsp;`. `Rao said:<br>"Lock up. Thefts {change x}."` gives
     `Rao said:<br>"Lock up.`, and `<b>"Lock up.</b> Thefts {change x}," said Rao.` gives `<b>"Lock up.</b>`

5. **An HTML link whose address ends in `/` makes one sentence of the rest of its paragraph.**
   `See <a href="https://example.org/">our map</a>. Thefts {change x}. Lock up.` should lose only its second
   sentence, as it does without that last slash. All three are dropped, against rule 5. An `{else}` later in
   the paragraph gets the article refused.

6. **A mark that's wrapped in a block quote takes in the next line's `>`.**
   `> There were {figure x | theft |⏎> thefts} in all.` should give "80 thefts". It gives
   `> There were 80 > thefts in all.` Wrapped as `{figure⏎> x}`, the article is refused with 1.

7. **Code or a table under a dropped item moves out only in part**, which breaks it. NOTES.md says that what
   was indented moves out to the item's level. Here each `→` is four spaces.
   - `- Thefts {change x}.¶→~~~⏎→code⏎→~~~¶Lock up.` gives `~~~⏎→code⏎→~~~¶Lock up.` Markdown doesn't close a
     fence that far in, so the rest of the story becomes code.
   - `- Thefts {change x}.¶→| a | b |⏎→|-|-|⏎→| 1 | 2 |` gives `| a | b |⏎→|-|-|⏎| 1 | 2 |`, which is no table.

8. **Text in `<font>` or `<label>` isn't kept in one piece**, as README.md says of inline tags.
   `<font color="red">Lock up. Thefts {change x}.</font>` should go whole. It gives `<font color="red">Lock up.`

9. **An interrupted run leaves its stories outside `--out`**, against rule 7. Ctrl-C while `--out run` was
   writing 20,000 towns left a hidden `.partial-tree-of-run` beside it, with over 10,000 files. So did `kill`.
   The next run to the same folder removes it.

10. **A style is refused for lines about a measure that the article doesn't use.** NOTES.md says that those
    are ignored if they can be read, and two definitions of an unused rate are. With `--style` holding
    `places of z = 1⏎places of z = 2`, the article `{figure x}` should give 80. It exits with 1: "set twice".

### For the owner to decide
- **A column of percentages is summed without a word.** With 4.5 and 6.1 under `jobless_rate`,
  `{figure jobless_rate across all}%` gives `10.6%`, even where the style treats it as no count.
- **A heading's symbols are ignored.** With the columns "Thefts (000s)" and "Thefts (%)", `{figure thefts}` takes
  the percentage, and the sheet calls it `thefts`. With "Thefts" and "Thefts (%)", the table is refused.
- **"N/A" is a region.** Towns with that for their region are ranked together, as "highest in N/A".
- **A rate with a very small count can be a record.** Counts of 10, 1 and 2, on bases of 10,000, 1,000 and
  1,000, give "the highest in at least three years", though that rate couldn't be ranked or compared.
- **One blank row for next year moves the whole run to that year.** With `Ash,2026,` added, every sentence
  with a figure is dropped.
- **A block quote is edited like the desk's own words.** `> Lock up. Thefts {change x}. We are worried.` loses
  its middle sentence, where a quotation in marks would go whole.
- **More pairs can be left open:** `&ldquo;…&rdquo;`, and brackets or `<em>` that run over two paragraphs.
- **A stop isn't seen before `<br>`, `<sup>1</sup>`, `¹` or a line-ending `\`**, so a drop takes the next sentence
  too. And `Lock 'em up.`, or a comment with `:(` in it, makes one piece of the rest of its paragraph.
- **A footnote outlives its sentence.** `Thefts {change x}.[^1] Lock up.¶[^1]: Police data.` keeps the note.
- **A comment after a landmark is printed.** `rise 100% = {} doubled  # ask Sam` puts `# ask Sam` in stories.
- **A shared folder stops being shared.** An empty `--out` with mode 2775 had 755 after the run, so colleagues
  couldn't add or replace files there. One with 700 kept it.
