#!/bin/sh
# Maps 20 words in 10,000 villages, on land whose shore has 50,000 points. The villages stand in a
# grid of degrees, where every corner is a tie, and where the right answer is known.
set -e

awk 'BEGIN {
  printf "{\"type\":\"Polygon\",\"coordinates\":[["
  for (i = 0; i < 50000; i++) {
    angle = i * 6.283185307 / 50000
    radius = 4 + 0.1 * sin(angle * 300)
    printf "%s[%.6f,%.6f]", (i ? "," : ""), 10 + radius * cos(angle), 50 + radius * sin(angle)
  }
  print "]]}"
}' > land.geojson

# Each word changes at row 50, but for the last, which changes at column 30.
awk 'BEGIN {
  printf "village,longitude,latitude"
  for (word = 1; word <= 20; word++) printf ",w%d", word
  for (row = 0; row < 100; row++) for (column = 0; column < 100; column++) {
    printf "\nr%dc%d,%.2f,%.2f", row, column, 7.5 + column * 0.05, 47.5 + row * 0.05
    for (word = 1; word < 20; word++) printf ",%s", (row < 50 ? "south" : "north")
    printf ",%s", (column < 30 ? "west" : "east")
  }
}' > survey.csv

"$PROGRAM" land.geojson survey.csv --out maps > printed
test "$(grep -c ' km, 19 words' printed)" -eq 1

# There are 2 x 100 x 99 pairs of neighbors, and no diagonal ones.
tr -d '"\r' < maps/edges.csv | tail -n +2 | cut -d, -f4 | sort -n | uniq -c | awk '{ print $2, $1 }' > counts
diff - counts <<END
0 19600
1 100
19 100
END

# The border is one line, and the legend has one more as a sample.
test "$(grep -c 'class="full"' maps/word-w1.svg)" -eq 2

# Now every third village of every third row has no records. All are filled, but for the 33 in row 49,
# whose neighbors differ in 19 of the words.
awk -F, -v OFS=, 'NR > 1 && int((NR - 2) / 100) % 3 == 1 && (NR - 2) % 100 % 3 == 1 {
  for (word = 4; word <= NF; word++) $word = ""
} { print }' survey.csv > patchy.csv
"$PROGRAM" land.geojson patchy.csv --fill-gaps --out filled > printed
test "$(sed -n 2p printed)" = 'Filled 21,153 of 21,780 gaps.'
grep -q '>no record (1089, 1056 filled)<' filled/word-w1.svg

# Now each village has a form of its own for the first word. Its list is filled in by the forms' stems,
# which brings back the same edges.
awk -F, -v OFS=, 'NR > 1 { $4 = "-" $4 NR } { print }' survey.csv > endings.csv
"$PROGRAM" land.geojson endings.csv --list-forms listed.csv > printed
echo 'Listed 10,038 forms of 20 words.' | diff - printed
awk -F, -v OFS=, '$1 ~ /^"?w1"?$/ { $3 = ($2 ~ /south/ ? "s" : "n") } { print }' listed.csv > classes.csv
"$PROGRAM" land.geojson endings.csv --classes classes.csv --out classed > printed
cmp maps/edges.csv classed/edges.csv

# A refusal names every form that has no class, however many there are.
head -n 2 classes.csv > begun.csv
code=0
"$PROGRAM" land.geojson endings.csv --classes begun.csv --out refused 2> message || code=$?
test "$code" -eq 1
test ! -e refused
test "$(grep -oE '(south|north)[0-9]+' message | sort -u | wc -l)" -eq 9999
