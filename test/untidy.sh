#!/bin/sh
# Maps a shore of 200,000 points, with 22,500 lakes in rows. Those in a row overlap, and reach beyond
# the shore at both ends.
set -e

awk 'BEGIN {
  printf "{\"type\":\"Polygon\",\"coordinates\":[["
  for (i = 0; i < 200000; i++) {
    angle = i * 6.283185307 / 200000
    printf "%s[%.4f,%.4f]", (i ? "," : ""), 140 * cos(angle), 149.75 * sin(angle)
  }
  printf "]"
  for (y = -149.5; y < 150; y += 2) for (x = -150; x < 150; x += 2) {
    printf ",[[%g,%g],[%g,%g],[%g,%g],[%g,%g]]", x, y, x + 3, y, x + 3, y + 1, x, y + 1
  }
  print "]}"
}' > land.geojson
printf 'village,x_km,y_km,make\nWest,-1,0,maken\nEast,2,0,machen\n' > survey.csv

"$PROGRAM" land.geojson survey.csv --out maps 2> warnings
test ! -s warnings

# The rows leave 151 strips of land. The border crosses them all, where the lakes overlap.
test "$(grep 'id="land"' maps/summary.svg | tr -cd M | wc -c)" -eq 151
tr -d '"' < maps/edges.csv | grep -q '^West,East,149.498,1,make'
