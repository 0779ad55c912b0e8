#!/bin/sh
# 3,000 towns. Every tenth has no figure for 2024, and every hundredth has none for 2025 either.
set -eu

awk 'BEGIN {
  print "town,year,thefts"
  for (town = 1; town <= 3000; town++) {
    print "Town " town ",2024," (town % 10 == 0 ? "[c]" : 40)
    print "Town " town ",2025," (town % 100 == 0 ? "[c]" : 80)
  }
}' > figures.csv

cat > article.txt <<'END'
# Thefts in {town} {change thefts}
# {else} Police recorded {figure thefts} thefts in {town}
# {else} No theft figures for {town}
END

"$PROGRAM" article.txt figures.csv --out run > summary
printf 'Wrote 3,000 stories for 2025 in run.\nDropped 330 sentences: see dropped.csv there.\n' | diff - summary

test "$(cat run/stories/* | grep -c '^# ')" -eq 3000
test "$(cat run/stories/town-2999.txt)" = '# Thefts in Town 2999 doubled'
test "$(cat run/stories/town-2990.txt)" = '# Police recorded 80 thefts in Town 2990'
test "$(cat run/stories/town-3000.txt)" = '# No theft figures for Town 3000'
test "$(cat run/checks/* | grep -cx UNUSED)" -eq 5670
test "$(wc -l < run/dropped.csv)" -eq 331
