#!/bin/sh
# Runs the example that README.md shows.
set -eu
example=$(dirname "$0")/../example

"$PROGRAM" "$example/article.txt" "$example/figures.csv" --style "$example/desk.style" --out run > summary
printf 'Wrote 6 stories for 2025 in run.\nDropped 5 sentences: see dropped.csv there.\n' | diff - summary

grep -qF 'Burglaries in Ashcombe nearly doubled last year' run/stories/ashcombe.txt
grep -qF 'The total is the highest in six years.' run/stories/ashcombe.txt
grep -qF 'had the joint third highest count of the six towns' run/stories/ashcombe.txt
grep -qF '(78 - 40) ÷ 40 = +95%' run/checks/ashcombe.txt
grep -qF 'Burglaries in Dunmere rose from 0 to 5' run/stories/dunmere.txt
grep -qF "a record needs 4 years, but there's no figure for 2022" run/dropped.csv

# Each line that README.md shows of the table, the article, a story or a sheet is really there.
"$PROGRAM" "$example/article.txt" "$example/figures.csv" --town Ashcombe > real
"$PROGRAM" "$example/article.txt" "$example/figures.csv" --town 'St. Orla' >> real
cat "$example/article.txt" "$example/figures.csv" >> real
sed -n '/^## An example/,/^## Writing/s/^    //p' "$example/../README.md" |
  grep -v -e '^stet ' -e '^tmp/main ' > shown
test -s shown
test -z "$(grep -vxFf real shown)"
