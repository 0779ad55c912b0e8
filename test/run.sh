#!/bin/sh
# Tries the built program, $PROGRAM, on real files. It runs in an empty folder.
set -eu

printf 'town,year,thefts\nAsh,2025,1200\n' > figures.csv
echo '{town} had {figure thefts | theft | thefts}.' > article.txt

"$PROGRAM" article.txt figures.csv --town Ash > preview
test "$(head -n 1 preview)" = 'Ash had 1,200 thefts.'

"$PROGRAM" article.txt figures.csv --out run
test "$(cat run/stories/ash.txt)" = 'Ash had 1,200 thefts.'

printf 'town,year,thefts\nBray,2025,1\n' > figures.csv
"$PROGRAM" article.txt figures.csv --out run/ --replace
test "$(cat run/stories/*)" = 'Bray had 1 theft.'

# The folder that holds the inputs is never replaced.
code=0
"$PROGRAM" article.txt figures.csv --out . --replace || code=$?
test "$code" = 2
test -f article.txt

# No run makes a link, so one is somebody else's, even under a run's name.
ln -sf ../article.txt run/dropped.csv
code=0
"$PROGRAM" article.txt figures.csv --out run --replace || code=$?
test "$code" = 2
test -L run/dropped.csv
