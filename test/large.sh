#!/bin/sh
# A thousand towns with fifty years each. Every tenth town has no figure for 2024.
set -eu

awk 'BEGIN {
  print "town,year,burglaries,solved"
  for (town = 1; town <= 1000; town++)
    for (year = 1976; year <= 2025; year++)
      print "Town " town "," year "," (year == 2024 && town % 10 == 0 ? "" : town + year) ",500"
}' > figures.csv

"$PROGRAM" "$(dirname "$0")/../example/article.txt" figures.csv --out run > summary
grep -qF 'Wrote 1,000 stories' summary
grep -qF 'Dropped 200 sentences' summary
test "$(ls run/stories | wc -l)" -eq 1000
test "$(ls run/checks | wc -l)" -eq 1000
test "$(wc -l < run/dropped.csv)" -eq 201
grep -qF 'the highest in at least 50 years' run/stories/town-899.txt
grep -qF 'the 102nd highest count of the 1,000 towns' run/stories/town-899.txt
