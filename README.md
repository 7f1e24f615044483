# Word Boundary Atlas Sheets

`isogloss` draws the borders between word forms recorded in scattered villages, and finds where many of them run together. Each village gets the land nearest to it, and a border follows the edges between neighbors whose forms differ.

## Running it
Build it, and try the invented survey in example/:

    stet build -o tmp/isogloss
    tmp/isogloss example/land.geojson example/survey.csv --out tmp/maps

It prints the *bundles*, which are the lines where many words divide, and the words that follow at least half of each:

    Mapped 11 words in 64 villages.
    Bundles, where 6 or more words divide:
      A  88.1 km, 6 to 11 words, strongest at Grünau | Dornfeld
         I; make; water; time; village; that; apple; pound; us; potato

By default a bundle takes half the highest count on the map, and at least 2 words. `--bundle 3` chooses another number. The folder then has:

| File | What it shows |
|-|-|
| `word-make.svg` and so on | One word's forms and borders. A village with two forms has both symbols and striped land. A border is dashed if its sides have a form in common. |
| `summary.svg` | Every border, thicker where more words divide, with the bundles highlighted. In a browser, point at an edge to see its words. |
| `edges.csv` | Each pair of neighbors, with the length of their edge, and the count and names of the words that divide there. |

It exits with 1 for bad input, 2 for a wrong option and 3 if it can't write its output.

## What to supply
**The land** is a GeoJSON file of polygons, which may have islands, lakes and several provinces.

**The survey** is a CSV file in UTF-8, with a row for each village and a column for each word:

    village,longitude,latitude,make,apple
    Rosheim,2.2,55.2,maken; machen,appel
    Ostfeld,2.3,54.8,machen,

Put `;` between two forms, and leave a cell empty if nothing was recorded. For a map that's already flat, name the columns `x_km` and `y_km`, and give the outline in kilometers too, with y running north.

## What's proved, and what's tested
**Proved,** for any records and any pair of neighbors:
- A word divides the pair exactly when both have a record, and one has a form that the other lacks. So a missing record never divides them.
- The count kept for each edge is the number of words that divide there.

**Only tested:** reading the files, the projection, finding the nearest land and the neighbors, joining edges into lines, the bundles, and all of the drawing, including the scale bar and showing both forms. The borders, counts and stroke widths in the SVG are compared with a simple model on generated surveys, and a script maps 10,000 villages.

Indexes and arithmetic that aren't proved safe are checked at run time. NOTES.md has the open questions and the finer rules.
