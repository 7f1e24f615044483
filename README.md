# Word Boundary Atlas Sheets

`isogloss` maps a survey of dialects, to show where sound changes stopped spreading. You give it an outline of the land, and a table of villages with the form of each word that was recorded there. It gives each village the land nearest to it, and draws a border wherever two neighbors' forms differ. It saves an SVG map for each word, and a summary map that shows where many borders run together.

## Your first map
Build the program, and run it on the invented survey in example/:

    stet build -o tmp/isogloss
    tmp/isogloss example/land.geojson example/survey.csv --out tmp/maps

It prints the *bundles*, which are the lines where many words divide, and the words that follow at least half of each:

    Mapped 11 words in 64 villages.
    Bundles, where 6 or more words divide:
      A  88.1 km, 6 to 11 words, strongest at Grünau | Dornfeld
         I; make; water; time; village; that; apple; pound; us; potato

By default a bundle takes half the highest count on the map, and at least 2 words. `--bundle 3` chooses another number.

The sheets are now in tmp/maps, and a browser can open them.

- **`word-make.svg`** shows one word's forms and borders, and each other word has a sheet like it. A village with two forms has both symbols and striped land. A border is dashed if its sides have a form in common.
- **`summary.svg`** shows every border, thicker where more words divide, and highlights and letters the bundles. An edge has the count of its words written on it, if there's room. Point at an edge to see which words they are.
- **`edges.csv`** lists each pair of neighbors, with the length of their edge, and the count and names of the words that divide there.

The program exits with 1 for bad input, 2 for a wrong option and 3 if it can't write its output.

## Mapping your own survey
Put your own two files in place of the example's.

**The land** is a GeoJSON file of polygons, which may have islands, lakes and several provinces.

**The survey** is a CSV file in UTF-8, with a row for each village and a column for each word:

    village,longitude,latitude,make,apple
    Rosheim,2.2,55.2,maken; machen,appel
    Ostfeld,2.3,54.8,machen,

Put `;` between two forms. If nothing was recorded, leave the cell empty, or put a mark such as `--`, `?` or `n.a.` in it. Write each form out, since a ditto mark is refused. For a map that's already flat, name the columns `x_km` and `y_km`, and give the outline in kilometers too, with y running north.

## Mapping a sound change
To keep small differences from making borders, group a word's forms into *classes*. example/classes.csv asks where *us* lost its n, and where *kartoffel* was shortened:

    word,form,class
    us,ūs,n lost
    us,uns; üns,n kept
    potato,kartoffel,full
    potato,tüffel,shortened
    potato,erdapfel; grumbeer,-

Give it with `--classes`, and the report's second line is `By class: us; potato`:

    tmp/isogloss example/land.geojson example/survey.csv --classes example/classes.csv --out tmp/classed

Those words now divide two neighbors just where both have a class, and one has a class that the other lacks. So no border runs between *uns* and *üns*. Land is tinted by class, and each form keeps its own symbol. A mark for "not recorded" as the class *sets a form aside*, so *erdapfel* is shown, but makes no border. The other words are compared by form, as before.

The table is written like the survey, and any further columns are ignored. So are empty classes, and forms that no village has. A word that the survey lacks gets a warning. Once any of a word's recorded forms is classed or set aside, they all must be, or the run is refused with a list of the rest. A form can have only one class.

**To get a table to fill in,** give `--list-forms` in place of `--out`:

    tmp/isogloss example/land.geojson example/survey.csv --list-forms tmp/forms.csv

It has a row for each recorded form, with the columns `word,form,class,villages`. With `--classes`, the classes that are known so far are filled in. It never replaces a file, and exits with 3 if there is one.

**In a spreadsheet,** `-en` would be taken for a formula. So both this table and `edges.csv` put a `'` before text that could run as one by starting with `-`, `+`, `=` or `@`, as in `'-en`. The listed table also does so for text such as `007` or `3-4`, which would turn into a number or a date. Some spreadsheets show the `'`. Leave it there, since `--classes` drops it. An apostrophe that's part of a form, as in `'t`, is kept.

## Filling gaps
A *gap* is one village's missing record of one word, and it leaves a hole in that word's sheet. `--fill-gaps` colors it in if at least two neighbors have a record, and all that do have the same forms:

    tmp/isogloss example/land.geojson example/survey.csv --fill-gaps --out tmp/filled

The report then says `Filled 9 of 18 gaps.` On `word-time.svg`, Lindbach has its neighbors' tint, and pointing at its cross gives `Lindbach: no record, filled with tīd`. Grünrode's neighbors differ, so it stays blank. The legend says `no record (3, 2 filled)`.

**A filled tint is a guess,** and not a record. So the village keeps its cross in place of symbols, and never helps to fill another gap. It makes no border either, even beside a gap that was filled with another form. The summary, the bundles and `edges.csv` stay as they are.

A word that's compared by class is filled by class. A village whose forms are all set aside has no say, and isn't a gap. `--list-forms` ignores the option.

## What can mislead you
The program gives no warning of any of these.

- Only `;` parts two forms, so `maken, machen` and `maken/machen` are each one new form. Marks such as `k.A.`, `dto.` and `#NAME?` are forms too, and make borders.
- A `-` as a class sets its forms aside, even beside `+`. So the classes `+` and `-` give no borders, and you need names such as `shifted` and `unshifted`.
- Only the last `--classes` counts, so put all of your classes in one table.
- A word's classes are ignored if their forms all miss the survey's spelling, as `Uns` misses `uns`. Check that the report's `By class:` line names the word.
- A distant island in the outline stretches every length. A box around France is stretched by 12% if Réunion is there too.
- A small survey in a large outline gets tiny strokes, so cut the outline down to the surveyed area.
- On a crowded summary, counts can cover the villages' names, and the bundles' letters can cover each other.
- A run replaces its own files in the folder, and leaves any others. So if you rename a word, its old sheet stays there.

## What's proved, and what's only tested
`stet prove --thorough` checks the proofs, and `stet test --thorough --scripts` runs the tests.

### Proved
These hold for any survey and outline that get as far as a map. Each proof covers one step of the work. Putting the steps together, so that each sheet gets its own word's classes, borders and filled gaps, is only tested.

- Each village's area is just the part of the flat map that's nearest to it, with its corners rounded to 10 cm. The areas cover all of the land.
- Two villages have an edge only if their areas touch, and each village's list of neighbors has just the villages that it has an edge with.
- A word's cell in the survey is refused if a part of it is a ditto mark. Otherwise its record has all of the cell's forms, and no others. One spelling never counts as two forms, and a mark for "no record" never counts as a form.
- A word without classes divides two neighbors exactly when both have a record, and one has a form that the other lacks. A word with classes does so exactly when both have a class, and one has a class that the other lacks. A missing record never divides them.
- Whatever the classes are, two neighbors are divided only if one has a form that the other lacks, and that form isn't set aside. A village whose forms are all set aside has no border.
- Giving a word its classes leaves its forms and records as they were. No sheet is saved if a word with classes has a form that's neither classed nor set aside.
- Each edge lists exactly the words that divide there, and its count is their number.
- A word's borders are made of all the pieces of the edges where it divides, and no others. A border is marked for dashes exactly when its two villages share a form (or a class, if the word has classes).
- Joining pieces into lines puts each piece in exactly one line, and adds none.
- With filling on, a gap is filled exactly when at least two of its neighbors have a record (or a class, if the word has classes), and no two of those differ. It's filled from one of them. A village that has a record is never filled. Without `--fill-gaps`, nothing is filled.
- Each village is matched with the legend's entries for all of its forms, and for no others.
- A sheet or `edges.csv` is saved only after a check has found that it's none of the inputs. `--list-forms` saves only under a name that's free.

The proofs don't show that a run finishes, or that a valid survey is accepted. Only the tests do. Indexes and arithmetic that aren't proved safe are checked as the program runs.

### Only tested
- **The land.** Tests cover reading the outline, the projection, finding the coast, and clipping the villages' areas to the shore.
- **The edges.** Tests check that touching at just a corner makes no edge, that an edge runs where two areas meet on land, that none is left out or listed twice, and that the order of the rows changes none. They also check that a line goes on until it ends, closes or forks.
- **The tables.** Tests cover splitting a table into cells, evening out spaces, accents and unseen characters, which marks mean "no record" or "ditto", and filing each record under the right village and word. They check that ditto marks hide no row. They also cover reading the class table, its other refusals and their messages.
- **A listed table.** Tests check that it gives back the classes it was listed with, on generated spellings full of apostrophes, signs and unseen characters. No test opens a table in a real spreadsheet.
- **Filling.** Tests check that `--fill-gaps` turns it on, that gaps are filled from the lists of neighbors, and that the order of the rows doesn't matter. They also check the numbers of filled gaps in the legend and the report.
- **All that's drawn or written.** Tests cover the lines, their dashes and widths, the counts, the symbols and crosses, which tints a village gets, the legend's order and numbers, the scale bar and its note, and `edges.csv`. They check where the villages' names stand, and that nothing covers a count. No test renders a sheet in a browser.
- **The rest.** The bundles, the warnings, the files' names and the memory that a run takes are also only tested.

The tests generate small countries with lakes, bays and islands, and work out their edges with a slow, separate model (src/model.tests). They then read each SVG back by its scale bar and its legend (src/svg.tests), and compare its borders, dashes, tints, symbols, counts and stroke widths with the model's, with classes and without. They do the same for filled gaps. Those countries are in kilometers. Generated maps in degrees are checked for which places are on land, for where their scale is true, and against the nearest village on the globe. Their borders have only examples, including a script that maps 10,000 villages. Crowded sheets are measured for names on another village's side and for covered counts, by an estimate of the text's width.

Other tests generate outlines whose rings cross, touch and overlap, and decide what's land by a second model (src/tracing.tests). They compare that with the coastline, the edges, the villages that count as outside, and the land on each sheet.

## The fine print
NOTES.md has the rules that must always hold, and the finer ones that aren't here. AGENTS.md is a guide to the code.

### Line breaks and ditto marks
A line break in a quoted cell is a space. But two ditto marks typed as `"` also make one quoted cell, of all the rows between them, and a table can't always show which was meant. So a row is refused if its cells have a whole row's worth of separators in them, and the cell with the break begins or ends, spaces aside, with the table's separator, a semicolon or a line break. If that cell is what you meant, take that character off. Stray quotes that are attached to forms, as in `"maken` and a later row's `machen"`, can't be told from a real cell, and the rows between them are read as part of it. So check the report's count of villages.

### Untidy, wide and large outlines
An outline's polygons may overlap, and a ring may cross itself. A place is land if some polygon's shore winds around it, and none of that polygon's lakes does. An outline that leaves no land is refused.

A side that spans up to 180° of longitude goes as it's written, east to a higher longitude and west to a lower. A longer one goes the short way around the globe, so a box that's wider than 180° needs more corners along its north and south sides.

A shore of a million points takes about a second. But thousands of long, slanting strips side by side are slow, and 8,000 take about 10 s.

### The limits of a flat map
"Nearest" is measured in a straight line on the flat map, also across water. So a village can hold land beyond a strait, and an empty island goes to the villages nearest to it.

A map made from degrees is true to scale at only one place, which each of its sheets names by the scale bar. That's the center of the map, unless the scale is over 1% off there, as it can be on very wide land. Then the note gives the place, as in `Scale is true at 12°S 40°E`. Lengths grow with the distance from it, so a strip beside a border can go to a village that's a little farther away on the globe. The fewer the villages, the more so. These are the worst figures from trials with villages placed at random:

| Land | Share that goes to a farther village | How much farther, with 50 villages | With 2 to 5 villages |
|-|-|-|-|
| A country the size of Germany | Under 0.1% | About 20 m | About 150 m |
| A continent the size of Europe | About 0.25%, or 1% with few villages | 4 km to 10 km | About 45 km |

For the same reason, a shore that's exactly halfway between two villages on the globe can get a border, since the village across the water is given a sliver of it.
