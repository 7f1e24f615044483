#!/bin/sh
# Maps 19 long bundles that lie within a letter's width of each other, among 10,000 villages. No
# letter finds a clear spot on its line or beside it, so each searches as long as it ever will.
set -e

echo '{"type":"Polygon","coordinates":[[[0,0],[600,0],[600,600],[0,600]]]}' > land.geojson
awk 'BEGIN {
  printf "village,x_km,y_km,a,b"
  for (row = 0; row < 20; row++) for (column = 0; column < 500; column++) {
    printf "\nV,%.1f,%.1f,%d,%d", 1 + column * 0.1, 1 + row * 0.1, row % 2, row % 2
  }
}' > survey.csv

"$PROGRAM" land.geojson survey.csv --out maps > printed
test "$(grep -c ' km, 2 words' printed)" -eq 19
test "$(grep -c "^<g transform='translate.*<rect" maps/summary.svg)" -eq 12
