# Reviews

## 2027-01-09, after fallbacks (f416136)
Tried, on the built program:
- about 150 hand-written articles, with `{else}` and `{also}` against headings, lists, tables, quotations,
  comments, footnotes, fenced code, abbreviations and CRLF;
- 1,500 random articles of mixed blocks, each compared with itself without its unused fallbacks. All matched,
  blank lines aside;
- odd town names, huge, tiny and withheld figures, and rates and groups with gaps;
- `--out` as a link, a file, `.` and a folder with a stranger in it, a story fed back in, and four runs at once;
- 320 to 19,500 towns.

I found no wrong figure, rank or record, no panic and no lost file. The bugs are all in reading the article.

### Bugs, worst first
Each is run as `tmp/main a.txt f.csv --town TOWN`, and exits with 0 unless it says otherwise. ¶ is a blank
line, and ⏎ a line break. With this table, `{change x}` is supported for Ash and not for Bray.

    town,year,x
    Ash,2024,40
    Ash,2025,78
    Bray,2025,80

1. **Two comments in a row cut `{else}` and `{also}` off from their sentence.** NOTES.md says that both
   look past a comment, and they do past one, or past two with a blank line between them.
   - `# Thefts {change x}⏎<!-- if withheld -->⏎<!-- ask Sam -->⏎# {else} There were {figure x}`
     should give Bray the headline `# There were 80`. It has no headline, and the fallback is `UNUSED`.
   - `Thefts {change x}.¶<!-- a -->⏎<!-- b -->¶{also} That is bad.` should drop both sentences for Bray.
     It prints `That is bad.`
   - `<!-- a -->⏎<!-- b -->¶{else} There were {figure x}.` should be refused, as it is after one comment.
     It's accepted, and no town gets the sentence.

2. **With `{else}` before a line's number or `#`, or on a line above it, a story gets both choices or loses
   a sentence.** A table's row needs `{else}` before its `|`, so a desk could well write these. Each should
   be read as a fallback for the line before, or else refused as not being at a sentence's start.
   - `1. Thefts {change x}.⏎{else} 2. There were {figure x}.⏎3. Lock up.` gives Ash both choices, against
     rule 13: `1. Thefts nearly doubled.⏎There were 78.⏎3. Lock up.` Bray gets `1. 2. There were 80.`
   - `# Thefts {change x}⏎{else}⏎# There were {figure x}` gives Ash two headlines, though `{else}` on a line
     of its own works within a paragraph. With blank lines around the `{else}`, there are two as well.
   - `# Thefts {change x}⏎{else} # There were {figure x}⏎Lock up.` leaves `Lock up.` out of Ash's story, and
     doesn't report it, against rule 5.

3. **`{also}` with no space after it lets a drop take half of a quotation, bold text or fenced code.**
   Rules 5 and 8 forbid that, and with the space each is right. Rule 14 would have to allow the mend.
   - `Thefts {change x}. {also}"That is bad. Lock up," said Rao.` should give Bray an empty story. It gives
     `Lock up," said Rao.`
   - `Thefts {change x}. {also}**It is bad. We are worried.**` should give Bray `**We are worried.**` It gives
     `We are worried.**`
   - `Thefts {change x}.¶{also}~~~⏎A.¶B.⏎~~~` should give Bray an empty story. It gives `B.⏎~~~`

4. **`{also}` and `{else}` take a link's definition or a footnote for the sentence before them.** A reader
   sees neither in that place, and neither ever drops in these articles.
   - `Thefts {change x}, [police][1] say.¶[1]: https://example.org/data¶{also} That is bad.` should drop both
     sentences for Bray. It prints `That is bad.`, with nothing for "That" to mean.
   - `Thefts {change x}.[^1]¶[^1]: Police data.¶{else} There were {figure x}.` should give Bray
     `There were 80.` The fallback is `UNUSED`, and Bray gets only the footnote.

5. **A comment just before `{else}` or `{also}`, in the same paragraph, gets the article refused.**
   `Thefts {change x}.⏎<!-- if withheld -->⏎{else} There were {figure x}.` should give Bray `There were 80.`,
   since `{else}` opens its sentence and looks past a comment. It exits with 1: "write {else}, and only at
   the start of a sentence".

6. **An unused fallback for a table's first row leaves a blank row behind.**
   `| Thefts | {change x} |⏎{else} | Thefts | {figure x} |⏎|-|-|⏎| c | d |` should give Ash the table as if
   the fallback had never been written. It has `| | |` between the first row and `|-|-|`, so the real
   headings are no longer part of the table.

### For the owner to decide
These follow README.md or NOTES.md, or neither speaks of them, but each could hurt a desk.
- **An unused fallback can take the next sentence with it, unreported.** In `Thefts {change x}. {else} There
  were {figure x} on High St. Police want help.`, the last two count as one, so Ash loses "Police want help."
  The same goes for "U.S." or a following "iPhones". A drop like that is in `dropped.csv`, but this is only
  on the sheet.
- **A fallback of two sentences is only half a fallback.** `# Is {town} safe? Thefts {change x}⏎# {else} Is
  {town} safe? There were {figure x}` gives every town two headlines.
- **A fallback that can never be used is accepted without a word**, as when a picture or a sentence with no
  mark comes between it and the one that it was meant for.
- **An abbreviation that isn't listed cuts its sentence.** `Thefts {change x}, said Cmdr. Rao.` gives Bray `Rao.`
- **Some quotations can be left open.** `Rao said: "Lock up.¶Thefts {change x}."` gives Bray
  `Rao said: "Lock up.`, as README.md warns, and an unused fallback can now do the same. Quotations in
  `«…»` or `„…“` aren't kept in one piece at all.
- **Front matter is read as prose.** `---⏎title: Thefts {change x}⏎author: Sam⏎---` gives Bray one `---`,
  with no author.
- **A misspelled measure in the style is ignored.** With `small count of theft = 50`, `thefts` keeps the
  house threshold, and nothing says so.
- **A "Total" row is ranked and summed as a town**, with no warning.
- **Ranking is slow far past the ticket's 3,000 towns.** One `{rank}` for 19,500 towns took 47 s, where one
  `{change}` took under 1 s. A longer article took 3.5 s for 3,000 towns, and 73 s for 10,000.
