#!/bin/sh
# Runs the built program, $PROGRAM, on the example, and checks what it prints and saves.
set -e
example=$(dirname "$0")/../example

"$PROGRAM" "$example/land.geojson" "$example/survey.csv" --out maps > printed 2> warnings
diff - printed <<END
Mapped 11 words in 64 villages.
Bundles, where 6 or more words divide:
  A  88.1 km, 6 to 11 words, strongest at Grünau | Dornfeld
     I; make; water; time; village; that; apple; pound; us; potato
END
test ! -s warnings
test "$(ls maps | wc -l)" -eq 13
test "$(grep -c '^<text transform=' maps/word-make.svg)" -eq 64

# A second run replaces the sheets with the same ones.
cp -R maps first
"$PROGRAM" "$example/land.geojson" "$example/survey.csv" --out maps > printed
diff -r first maps

"$PROGRAM" "$example/land.geojson" "$example/survey.csv" --classes "$example/classes.csv" \
  --out classed > printed 2> warnings
test "$(sed -n 2p printed)" = 'By class: us; potato'
test ! -s warnings

# A listed table gives the same sheets as the classes it was listed with.
"$PROGRAM" "$example/land.geojson" "$example/survey.csv" --classes "$example/classes.csv" \
  --list-forms listed.csv > printed
"$PROGRAM" "$example/land.geojson" "$example/survey.csv" --classes listed.csv --out again > printed
diff -r classed again

"$PROGRAM" "$example/land.geojson" "$example/survey.csv" --fill-gaps --out filled > printed
test "$(sed -n 2p printed)" = 'Filled 9 of 18 gaps.'
grep -q '>Birkau: no record, filled with dat<' filled/word-that.svg
cmp maps/summary.svg filled/summary.svg
cmp maps/edges.csv filled/edges.csv

# A real XML parser accepts every sheet, even if the survey's texts look like markup.
printf 'village,longitude,latitude,<a & b>,../c\n]]>\001,3,55,<b>; &amp,\n"A ""B""",3.5,55,--,x\n' > odd.csv
"$PROGRAM" "$example/land.geojson" odd.csv --out odd > printed
python3 -c 'import sys, xml.dom.minidom as dom; [dom.parse(name) for name in sys.argv[1:]]' \
  maps/*.svg classed/*.svg filled/*.svg odd/summary.svg odd/word-a-b.svg odd/word-c.svg

code=0
"$PROGRAM" missing.geojson "$example/survey.csv" --out other 2> warnings || code=$?
test "$code" -eq 1
test ! -e other
