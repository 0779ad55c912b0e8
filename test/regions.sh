#!/bin/sh
# 3,000 towns in ten regions, with twenty years each. Every hundredth town has no figure for 2024.
set -eu

awk 'BEGIN {
  print "town,region,year,thefts,population"
  for (town = 1; town <= 3000; town++)
    for (year = 2006; year <= 2025; year++)
      print "Town " town ",Region " town % 10 "," year "," \
        (year == 2024 && town % 100 == 0 ? "" : town + 100 * (year - 2005) ".5") ",10000"
}' > figures.csv

echo 'rate r = thefts per 1,000 population' > desk.style
cat > article.txt <<'END'
The rate is {rank r} of all, and {rank r across region} in {region}.
It is {compare r across all} the {figure r across all} of all towns.
It is {compare r across region} the {figure r across region} of the region.
The total of {figure thefts across all} {change thefts since 2006 across all}.
It {change thefts across all} in {ranked thefts since 2024} towns.
The region's rate is {record r across region}.
END

timeout 60 "$PROGRAM" article.txt figures.csv --style desk.style --out run > summary
printf 'Wrote 3,000 stories for 2025 in run.\nDropped 300 sentences: see dropped.csv there.\n' | diff - summary

diff - run/stories/town-2991.txt <<'END'
The rate is tenth of all, and first in Region 1.
It is 43% above the 350.1 of all towns.
It is 43% above the 349.7 of the region.
The total of 10,503,000.0 more than doubled.
It rose by 3% in 2,970 towns.
The region's rate is the highest in at least 20 years.
END
grep -qF 'thefts in 2025 = 10,503,000.0 (sum of 3,000 towns)' run/checks/town-2991.txt
