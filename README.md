# Word Boundary Atlas Sheets

`isogloss` draws the borders between word forms recorded in scattered villages, and finds where many of them run together. Each village gets the land nearest to it, and a border follows the edges between neighbors whose forms differ.

## Running it
Build it, and try the invented survey in example/:

    stet build -o tmp/isogloss
    tmp/isogloss example/land.geojson example/survey.csv --out tmp/maps

It prints the *bundles*, which are the lines where many words divide, and the words that follow at least half of each:

    Mapped 11 words in 64 villages.
    Bundles, where 6 or more words divide:
      A  88.1 km, 6 to 11 words, strongest at Grünau | Dornfeld
         I; make; water; time; village; that; apple; pound; us; potato

By default a bundle takes half the highest count on the map, and at least 2 words. `--bundle 3` chooses another number. The folder then has:

| File | What it shows |
|-|-|
| `word-make.svg` and so on | One word's forms and borders. A village with two forms has both symbols and striped land. A border is dashed if its sides have a form in common. |
| `summary.svg` | Every border, thicker where more words divide, with the bundles highlighted. A count is left out where there's no room for it. In a browser, point at an edge to see its words. |
| `edges.csv` | Each pair of neighbors, with the length of their edge, and the count and names of the words that divide there. |

It exits with 1 for bad input, 2 for a wrong option and 3 if it can't write its output.

## What to supply
**The land** is a GeoJSON file of polygons, which may have islands, lakes and several provinces. They may overlap, and a ring may cross itself. A place is land if some polygon's shore winds around it, and none of that polygon's lakes does. An outline that leaves no land is refused. A side that spans up to 180° of longitude goes as it's written, east to a higher longitude and west to a lower. A longer one goes the short way around the globe, so a box that's wider than 180° needs more corners along its north and south sides. A shore of a million points takes about a second, but thousands of long, slanting strips side by side are slow: 8,000 take about 10 s.

**The survey** is a CSV file in UTF-8, with a row for each village and a column for each word:

    village,longitude,latitude,make,apple
    Rosheim,2.2,55.2,maken; machen,appel
    Ostfeld,2.3,54.8,machen,

Put `;` between two forms, and if nothing was recorded, leave the cell empty or put a mark such as `--`, `?` or `n.a.` in it. Write each form out, since a ditto mark is refused. For a map that's already flat, name the columns `x_km` and `y_km`, and give the outline in kilometers too, with y running north.

**A line break** in a quoted cell is a space. But two ditto marks typed as `"` also make one quoted cell, of all the rows between them, and a table can't always show which was meant. So a row is refused if its cells have a whole row's worth of separators in them, and the cell with the break begins or ends, spaces aside, with the table's separator, a semicolon or a line break. If that cell is what you meant, take that character off. Stray quotes that are attached to forms, as in `"maken` and a later row's `machen"`, can't be told from a real cell, and the rows between them are read as part of it. So check the report's count of villages.

## Mapping a sound change
To keep small differences from making borders, group a word's forms into *classes*. example/classes.csv asks where *us* lost its n, and where *kartoffel* was shortened:

    word,form,class
    us,ūs,n lost
    us,uns; üns,n kept
    potato,kartoffel,full
    potato,tüffel,shortened
    potato,erdapfel; grumbeer,-

Give it with `--classes`, and the report's second line is `By class: us; potato`:

    tmp/isogloss example/land.geojson example/survey.csv --classes example/classes.csv --out tmp/classed

Those words now divide two neighbors just where both have a class, and one has a class that the other lacks. So no border runs between *uns* and *üns*. Land is tinted by class, and each form keeps its own symbol. A mark for "not recorded" as the class *sets a form aside*, so *erdapfel* is shown, but makes no border. The other words are compared by form, as before.

The table is written like the survey, and any further columns are ignored. So are empty classes, and forms that no village has. A word that the survey lacks gets a warning. Once any of a word's recorded forms is classed or set aside, they all must be, or the run is refused with a list of the rest. A form can have only one class.

**To get a table to fill in,** give `--list-forms` in place of `--out`:

    tmp/isogloss example/land.geojson example/survey.csv --list-forms tmp/forms.csv

It has a row for each recorded form, with the columns `word,form,class,villages`. With `--classes`, the classes that are known so far are filled in. It never replaces a file, and exits with 3 if there is one.

**In a spreadsheet,** `-en` would be taken for a formula. So both this table and `edges.csv` put a `'` before text that could run as one by starting with `-`, `+`, `=` or `@`, as in `'-en`. The listed table also does so for text such as `007` or `3-4`, which would turn into a number or a date. Some spreadsheets show the `'`. Leave it there, since `--classes` drops it. An apostrophe that's part of a form, as in `'t`, is kept.

## Filling gaps
A *gap* is one village's missing record of one word, and it leaves a hole in that word's sheet. `--fill-gaps` colors it in if at least two neighbors have a record, and all that do have the same forms:

    tmp/isogloss example/land.geojson example/survey.csv --fill-gaps --out tmp/filled

The report then says `Filled 9 of 18 gaps.` On `word-time.svg`, Lindbach has its neighbors' tint, and pointing at its cross gives `Lindbach: no record, filled with tīd`. Grünrode's neighbors differ, so it stays blank. The legend says `no record (3, 2 filled)`.

**A filled tint is a guess,** and not a record. So the village keeps its cross in place of symbols, and never helps to fill another gap. It makes no border either, even beside a gap that was filled with another form. The summary, the bundles and `edges.csv` stay as they are.

A word that's compared by class is filled by class. A village whose forms are all set aside has no say, and isn't a gap. `--list-forms` ignores the option.

## The limits of a flat map
"Nearest" is measured in a straight line on the flat map, also across water. So a village can hold land beyond a strait, and an empty island goes to the villages nearest to it.

A map made from degrees is true to scale at only one place, which each of its sheets names by the scale bar. That's the center of the map, unless the scale is over 1% off there, as it can be on very wide land. Then the note gives the place, as in `Scale is true at 12°S 40°E`. Lengths grow with the distance from it, so a strip beside a border can go to a village that's a little farther away on the globe. The fewer the villages, the more so. These are the worst figures from trials with villages placed at random:

| Land | Share that goes to a farther village | How much farther, with 50 villages | With 2 to 5 villages |
|-|-|-|-|
| A country the size of Germany | Under 0.1% | About 20 m | About 150 m |
| A continent the size of Europe | About 0.25%, or 1% with few villages | 4 km to 10 km | About 45 km |

For the same reason, a shore that's exactly halfway between two villages on the globe can get a border, since the village across the water is given a sliver of it.

## What's proved, and what's tested
**Proved,** for any survey and outline that get as far as a map. Each proof covers one step of the work. Putting the steps together, so that each sheet gets its own word's classes, borders and filled gaps, is only tested.

| What's proved | Where the proof stops, and tests take over |
|-|-|
| Each village's area is just the part of the flat map that's nearest to it, with its corners rounded to 10 cm. The areas cover all of the land. | Reading the outline, the projection, finding the coast, and clipping the areas to the shore. |
| Two villages have an edge only if their areas touch. | That touching at just a corner isn't enough, that the edge runs where they meet on land, that no edge is left out or listed twice, and that the order of the rows changes no edge. |
| Each village's list of neighbors has just the villages that it has an edge with. | That gaps are filled from those lists. |
| A word's cell in the survey is refused if a part of it is a ditto mark. Otherwise its record has all of the cell's forms, and no others. One spelling never counts as two forms, and a mark for "no record" never counts as a form. | Splitting the table into cells, evening out spaces, accents and unseen characters, which marks mean "no record" or "ditto", and filing the record under the right village and word. |
| A word without classes divides two neighbors exactly when both have a record, and one has a form that the other lacks. A word with classes does so exactly when both have a class, and one has a class that the other lacks. A missing record never divides them. | |
| Whatever the classes are, two neighbors are divided only if one has a form that the other lacks, and that form isn't set aside. A village whose forms are all set aside has no border. | |
| Giving a word its classes leaves its forms and records as they were. No sheet is saved if a word with classes has a form that's neither classed nor set aside. | Reading the class table, its other refusals, and their messages. |
| Each edge lists exactly the words that divide there, and its count is their number. | Writing them on the summary and in `edges.csv`, and the strokes' widths. |
| A word's borders are made of all the pieces of the edges where it divides, and no others. A border is marked for dashes exactly when its two villages share a form (or a class, if the word has classes). | Drawing the lines and their dashes. |
| With filling on, a gap is filled exactly when at least two of its neighbors have a record (or a class, if the word has classes), and no two of those differ. It's filled from one of them. A village that has a record is never filled. Without `--fill-gaps`, nothing is filled. | That `--fill-gaps` turns filling on, and that the order of the rows doesn't matter. Drawing the filled tints and their crosses, and the counts in the legend and the report. |
| Joining pieces into lines puts each piece in exactly one line, and adds none. | That a line goes on until it ends, closes or forks. |
| Each village is matched with the legend's entries for all of its forms, and for no others. | Drawing the symbols, the tints and the legend, the legend's order and counts, and which classes' tints a village gets. |
| A sheet or `edges.csv` is saved only after a check has found that it's none of the inputs. `--list-forms` saves only under a name that's free. | Choosing each file's name, and what's written in it. |

**Only tested,** besides the right-hand column: the bundles, the scale bar and its note, where the villages' names are written, that nothing covers a count, that ditto marks hide no row, the warnings and the memory that a run takes. So is the rule that a listed table gives back the classes it was listed with, which is tried on generated spellings full of apostrophes, signs and unseen characters. No test opens a table in a real spreadsheet.

The tests generate small countries with lakes, bays and islands, and work out their edges with a slow, separate model (src/model.tests). They then read each SVG back by its scale bar and its legend (src/svg.tests), and compare its borders, dashes, tints, symbols, counts and stroke widths with the model's, with classes and without. They do the same for filled gaps. Those countries are in kilometers. Generated maps in degrees are checked for which places are on land, for where their scale is true, and against the nearest village on the globe. Their borders have only examples, including a script that maps 10,000 villages. Crowded sheets are measured for names on another village's side and for covered counts, by an estimate of the text's width. No test renders a sheet in a browser.

Other tests generate outlines whose rings cross, touch and overlap, and decide what's land by a second model (src/tracing.tests). They compare that with the coastline, the edges, the villages that count as outside, and the land on each sheet.

**Checked at run time:** indexes and arithmetic that aren't proved safe. The proofs don't show that a run finishes, or that a valid survey is accepted. Only the tests do.

NOTES.md has the open questions and the finer rules, and REVIEWS.md has the bugs that reviews have found.
