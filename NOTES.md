# Notes

## Open questions
- **May a town be ranked while others have no figure?** A missing town might be the real first, so
  the sentence is dropped unless it also says how many towns were ranked.
- **What does "the highest in six years" count?** This year and the five before it. When the run
  ends at a missing year or at the start of the table, and not at a higher figure, the words are
  "in at least six years".
- **What is a very small count allowed?** Only its plain numbers, as in "rose from 2 to 5". It gets
  no percentage, fraction, rank or record.

## Rules that must always hold
1. Towns and years are compared on their exact figures. Two that only round alike aren't "joint".
2. A record never reaches across a missing year, and no year that it covers beats it.
3. A change from zero, or between very small counts, never gets a percentage or a word like "doubled".
4. The words are true: "rose" means it rose, and "nearly" means just short, by the desk's threshold.
5. A sentence that the figures can't support is dropped whole and reported. No other is dropped.
6. Every phrase in a story has its arithmetic on that story's checking sheet.
7. A run never leaves stories and sheets from different runs, and never replaces other people's files.
