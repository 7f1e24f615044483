# Reviews

## 2027-01-08, after `--fill-gaps`
Three bugs, and none is in the filling of gaps.

### What was tried
- 3,000 generated maps in kilometers, with crossing rings, lakes, ties, classes and gaps, against a model written for this review. Counts, fills, tints, crosses and the numbers of filled gaps all agreed, and the fills did again with the rows shuffled. Six edges were 13 m to 120 m short, each beside a shore that runs almost along it, as NOTES.md allows.
- Grids and scattered villages in degrees, in two orders. Their edges and fills didn't change.
- Every character up to U+1FFFF in a form, odd numbers and options, files cut short or given twice, pipes, and inputs reached through links. No input was replaced, and nothing panicked.
- Large inputs, with `--fill-gaps`: 50,000 villages took 5 s, and 1,900 words in 640 villages 11 s. With 3,000 villages, a shore of a million points took 6 s, and 50,000 lakes 24 s.
- Sheets in Chromium.

### Bug 1: two close villages' names are written on each other's side of the border
The outline is `{"type":"Polygon","coordinates":[[[0,0],[600,0],[600,600],[0,600],[0,0]]]}`, and the survey is:

    village,x_km,y_km,make
    Westau,303,300,maken
    Ostau,304,300,machen
    Altau,100,300,maken
    Erlau,500,300,machen

**Right:** "Westau" stands west of the border and "Ostau" east of it, since both spots are free. Or a name is left out. Which side of a border a village is on is what a sheet is read for.

**Seen:** `word-make.svg` reads `Ostau | Westau`, with no warning. Each name lies wholly on the other village's land and tint. Their symbols overlap on the border line, so a printed sheet says that Westau has *machen* and Ostau *maken*. The tooltips are right.

It depends on the exact spot: with the pair at 302 and 303 the names aren't swapped. But it isn't rare. In 31 of 40 maps of 300 villages placed at random, some pair had the middle of each name on the other's land.

### Bug 2: a shore that runs exactly 180° east is drawn around the other side of the globe
The outline is `{"type":"Polygon","coordinates":[[[0,35],[180,35],[180,75],[0,75],[0,35]]]}`, a box around northern Eurasia, and the survey is:

    village,longitude,latitude,w
    Berlin,13,52,a
    Moscow,37,55,b
    Omsk,73,55,b
    Yakutsk,129,62,c

**Right:** all four are on land, and there are three edges: Berlin | Moscow, Moscow | Omsk and Omsk | Yakutsk. NOTES.md sends only a step of *over* 180° the other way. The program gives those three with 179.9 for 180, or with a corner added at 90° on both long sides.

**Seen:** the land is the western half of the globe north of 35°, and a cap around the pole. It warns that each village is outside the outline, and exits with 0. `edges.csv` has five edges, among them a border of 6,086 km between Berlin and Yakutsk. A box from -10 to 170 gets the same warnings.

### Bug 3: a cell with a line break is refused as a ditto mark, if its row has a few separators in its cells
The outline is `{"type":"Polygon","coordinates":[[[0,0],[30,0],[30,30],[0,30],[0,0]]]}`. The survey, and then the table for `--classes`, are:

    village,x_km,y_km,us
    A,5,5,uns
    B,15,5,üns
    C,25,5,ūs
    D,25,25,uus

    word;form;class
    us;"uns; üns;
    uus";n kept
    us;ūs;n lost

**Right:** it's mapped with `By class: us`, as it is with a space for the line break. NOTES.md says that a line break in a quoted cell is a space, and these quotes take in no other row.

**Seen:** it exits with 1 and `classes, line 2: a quote here takes in the rows below it, so write out any ditto marks`, though the file has no ditto mark. The same happens in a table with commas, for the note `"Wenker, map 3, sheet 2, north⏎ask Anna"` in a fourth column, which README.md says is ignored. It also happens in a survey headed `village;x_km;y_km;make;us`, for the row `A;5;5;"maken; make;⏎machen";"uns; üns; us"`.

### For the owner to decide
These follow README.md or NOTES.md, but could mislead a student. Each was tried, and only the last gets a warning.

1. **Other marks for "ditto" or "no record" are taken for forms,** and so make borders: `-"-`, `''`, `″`, `dto.`, `k.A.`, `NULL`, `NaN`, `_` and a spreadsheet's `#NAME?`.
2. **Two forms without a `;` are one new form:** `maken, machen`, `maken/machen`, or one on each line of a cell.
3. **A class table whose forms all miss the survey's is ignored.** With `Uns; Üns` and `Ūs` for `uns`, `üns` and `ūs`, the word is compared by form. The only sign is that the report has no `By class:` line.
4. **A distant island stretches every length.** On a box around France, an edge is 779 km. With Réunion in the outline too, the same edge is 878 km in `edges.csv`. A downloaded outline of a country often has such islands.
5. **Neighboring gaps that are filled differently have no line between them,** so the word's border has a hole where the tint changes. This is the first open question in NOTES.md.
6. **An edge of a meter, which can't be seen, can keep a gap from being filled.** On a grid of 0.02° by 0.3°, rounding made 15 such edges between diagonal villages. A gap stayed blank though its four true neighbors agreed.
7. **Two villages a pixel or so apart can't be told apart by their symbols,** which shrink and overlap on the border line, as in bug 1.
8. **A renamed word's old sheet stays in the folder,** and looks as current as the rest.
9. **A box that's over 180° wide is turned inside out.** From -10 to 175, all of bug 2's villages get a warning that they're outside it, but it's still mapped.
