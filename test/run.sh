#!/bin/sh
# Tries the built program, $PROGRAM, on real files. It runs in an empty folder.
set -eu

printf 'town,year,thefts\nAsh,2025,1200\n' > figures.csv
echo '{town} had {figure thefts | theft | thefts}.' > article.txt

"$PROGRAM" article.txt figures.csv --town Ash > preview
test "$(head -n 1 preview)" = 'Ash had 1,200 thefts.'
