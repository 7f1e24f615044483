# Reviews
Each review describes the program as it was that day. Bugs 1 to 5 have since been fixed, and point 5 is settled as it's built.

## 2027-01-08, after `--fill-gaps`
Three bugs, and none is in the filling of gaps.

### What was tried
- 3,000 generated maps in kilometers, with crossing rings, lakes, ties, classes and gaps, against a model written for this review. Counts, fills, tints, crosses and the numbers of filled gaps all agreed, and the fills did again with the rows shuffled. Six edges were 13 m to 120 m short, each beside a shore that runs almost along it, as NOTES.md allows.
- Grids and scattered villages in degrees, in two orders. Their edges and fills didn't change.
- Every character up to U+1FFFF in a form, odd numbers and options, files cut short or given twice, pipes, and inputs reached through links. No input was replaced, and nothing panicked.
- Large inputs, with `--fill-gaps`: 50,000 villages took 5 s, and 1,900 words in 640 villages 11 s. With 3,000 villages, a shore of a million points took 6 s, and 50,000 lakes 24 s.
- Sheets in Chromium.

### Bug 1: two close villages' names are written on each other's side of the border
The outline is `{"type":"Polygon","coordinates":[[[0,0],[600,0],[600,600],[0,600],[0,0]]]}`, and the survey is:

    village,x_km,y_km,make
    Westau,303,300,maken
    Ostau,304,300,machen
    Altau,100,300,maken
    Erlau,500,300,machen

**Right:** "Westau" stands west of the border and "Ostau" east of it, since both spots are free. Or a name is left out. Which side of a border a village is on is what a sheet is read for.

**Seen:** `word-make.svg` reads `Ostau | Westau`, with no warning. Each name lies wholly on the other village's land and tint. Their symbols overlap on the border line, so a printed sheet says that Westau has *machen* and Ostau *maken*. The tooltips are right.

It depends on the exact spot: with the pair at 302 and 303 the names aren't swapped. But it isn't rare. In 31 of 40 maps of 300 villages placed at random, some pair had the middle of each name on the other's land.

### Bug 2: a shore that runs exactly 180° east is drawn around the other side of the globe
The outline is `{"type":"Polygon","coordinates":[[[0,35],[180,35],[180,75],[0,75],[0,35]]]}`, a box around northern Eurasia, and the survey is:

    village,longitude,latitude,w
    Berlin,13,52,a
    Moscow,37,55,b
    Omsk,73,55,b
    Yakutsk,129,62,c

**Right:** all four are on land, and there are three edges: Berlin | Moscow, Moscow | Omsk and Omsk | Yakutsk. NOTES.md sends only a step of *over* 180° the other way. The program gives those three with 179.9 for 180, or with a corner added at 90° on both long sides.

**Seen:** the land is the western half of the globe north of 35°, and a cap around the pole. It warns that each village is outside the outline, and exits with 0. `edges.csv` has five edges, among them a border of 6,086 km between Berlin and Yakutsk. A box from -10 to 170 gets the same warnings.

### Bug 3: a cell with a line break is refused as a ditto mark, if its row has a few separators in its cells
The outline is `{"type":"Polygon","coordinates":[[[0,0],[30,0],[30,30],[0,30],[0,0]]]}`. The survey, and then the table for `--classes`, are:

    village,x_km,y_km,us
    A,5,5,uns
    B,15,5,üns
    C,25,5,ūs
    D,25,25,uus

    word;form;class
    us;"uns; üns;
    uus";n kept
    us;ūs;n lost

**Right:** it's mapped with `By class: us`, as it is with a space for the line break. NOTES.md says that a line break in a quoted cell is a space, and these quotes take in no other row.

**Seen:** it exits with 1 and `classes, line 2: a quote here takes in the rows below it, so write out any ditto marks`, though the file has no ditto mark. The same happens in a table with commas, for the note `"Wenker, map 3, sheet 2, north⏎ask Anna"` in a fourth column, which README.md says is ignored. It also happens in a survey headed `village;x_km;y_km;make;us`, for the row `A;5;5;"maken; make;⏎machen";"uns; üns; us"`.

### For the owner to decide
These follow README.md or NOTES.md, but could mislead a student. Each was tried, and only the last gets a warning.

1. **Other marks for "ditto" or "no record" are taken for forms,** and so make borders: `-"-`, `''`, `″`, `dto.`, `k.A.`, `NULL`, `NaN`, `_` and a spreadsheet's `#NAME?`.
2. **Two forms without a `;` are one new form:** `maken, machen`, `maken/machen`, or one on each line of a cell.
3. **A class table whose forms all miss the survey's is ignored.** With `Uns; Üns` and `Ūs` for `uns`, `üns` and `ūs`, the word is compared by form. The only sign is that the report has no `By class:` line.
4. **A distant island stretches every length.** On a box around France, an edge is 779 km. With Réunion in the outline too, the same edge is 878 km in `edges.csv`. A downloaded outline of a country often has such islands.
5. **Neighboring gaps that are filled differently have no line between them,** so the word's border has a hole where the tint changes. This is the first open question in NOTES.md.
6. **An edge of a meter, which can't be seen, can keep a gap from being filled.** On a grid of 0.02° by 0.3°, rounding made 15 such edges between diagonal villages. A gap stayed blank though its four true neighbors agreed.
7. **Two villages a pixel or so apart can't be told apart by their symbols,** which shrink and overlap on the border line, as in bug 1.
8. **A renamed word's old sheet stays in the folder,** and looks as current as the rest.
9. **A box that's over 180° wide is turned inside out.** From -10 to 175, all of bug 2's villages get a warning that they're outside it, but it's still mapped.

## 2027-01-08, a second look
Two more bugs, both in what a reader takes from a sheet. The program hasn't changed since the review above, so its three bugs stand, and the numbers go on from there.

### What was tried
This looked where the first review didn't: the summary, the bundles, the scale bar, and borders in degrees.

- 120 generated summaries, for marks that cover each other, and nine boxes in degrees, measured by their scale bars against the globe.
- 2,000 generated maps, 1,500 of them in degrees, some across the equator or the 180th meridian. Cutting the land into provinces changed no edge by over 5 m, and split no bundle. The counts were right, and the bundles added up to their edges.
- Legends in Chromium, with 17 forms, long forms, right-to-left scripts and markup. Private-use letters, as in dialect fonts, still tell forms apart.
- GeoJSON with heights, empty polygons, a byte order mark and odd properties. Folders with odd names or links in them, and six runs into one folder at once.
- Inputs that are large in two ways at once. With a shore of a million points, 40,000 villages took 40 s with `--fill-gaps`, and 100 words took 22 s and saved 1.4 GB. With 40,000 villages, 20 words of 3,000 forms took 34 s. 10,000 villages and 50,000 islands took 22 s. 11,000 provinces, or 5,000 villages in a line or a ring, took about 2 s.

### Bug 4: a bundle's letter covers part of an edge's count, so 12 reads as 1
The outline is `{"type":"Polygon","coordinates":[[[0,0],[20,0],[20,600],[0,600],[0,0]]]}`, and the survey is:

    village,x_km,y_km,w1,w2,w3,w4,w5,w6,w7,w8,w9,w10,w11,w12
    South,10,200,a,a,a,a,a,a,a,a,a,a,a,a
    North,10,400,b,b,b,b,b,b,b,b,b,b,b,b

**Right:** the edge on `summary.svg` reads 12, or has no number. SPEC.md and rule 4 say that the count on an edge is the number of words that divide there.

**Seen:** in Chromium, the box of the letter A hides the 2, and leaves a whole, clear `1` on the edge. Zooming in doesn't help. The tooltip, the legend and `edges.csv` say 12.

It's common, and it hits the bundles, which are the edges that matter most. With 30 words and villages placed at random, a letter covered one digit of a count in 5 of 40 maps of 64 villages, 17 of 40 with 300, and 31 of 40 with 1,000. It covered a whole count in 0, 3 and 30 of them. In 5 of the 40 at each larger size, a village's dot also stood on a count.

### Bug 5: with a wide box for the land, the scale is 14% off just where the sheet says it's true
The outline is `{"type":"Polygon","coordinates":[[[-10,0],[160,0],[160,60],[-10,60],[-10,0]]]}`, a box around Eurasia, and the survey is:

    village,longitude,latitude,w
    South,75,37,a
    North,75,39,b

**Right:** the villages are 222 km apart, and are drawn at the center of the sheet, which says "Scale is true at the center of the map". So they should measure about 222 km by its bar. NOTES.md also says that the scale is exact at the center of the shores, and only 0.6% too long 1,000 km away.

**Seen:** they measure 253 km, with no warning. The scale is true at about 76° north, which is in the sea, some 1,800 km beyond the land. Adding the corner `[75,0]` to the south side leaves the land the same, but the villages then measure 225 km, and their edge in `edges.csv` goes from 21,534 km to 23,480 km.

It takes a wide outline with few corners. At the sheet's center, a box from -20 to 150 and -35 to 70 is 30% off, one around Russia 2%, and one around Europe under 0.1%.

### For the owner to decide
None of these breaks a rule in README.md or NOTES.md, but each could mislead or stop a student. Each was tried.

10. **The classes `+` and `-` give no borders.** That's a linguist's usual way to write "has the change" and "lacks it", but `-` sets its forms aside. The report says `By class:` as usual, with no warning that only one class is left.
11. **A second `--classes` silently replaces the first.** With one table for *us* and another for *potato*, *us* is compared by form.
12. **A crack that's far too thin to see splits a bundle.** With 3 m between two provinces, a straight border of 100 km is reported as bundles of 60 km and 40 km, which are ranked apart.
13. **A small survey in a large outline makes the borders all but invisible.** With 30 villages in 20 km of a 600 km country, the summary's strokes are 0.1 to 0.5 pixels wide, even in the legend and where they cross empty land. Yet that empty land gives nearly all of each bundle's 300 km.
14. **An outline is refused for a flaw that doesn't touch its shape,** and the message doesn't say where it is: a longitude of 180.00000000000006, or a repeated key or a Latin-1 letter in a feature's properties.
15. **Past 12 forms, some tints look alike,** such as the 3rd and the 14th. Symbols tell recorded villages apart, but on paper a filled village has only its tint.
