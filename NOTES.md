# Notes

## Rules that must always hold
1. Every piece of land belongs to the village nearest to it on the flat map, and two villages are neighbors only where their land meets. The order of the survey's rows never changes which villages are neighbors.
2. A word's border runs between two neighbors if their recorded forms differ, and nowhere else. If the word is compared by class, it runs just where both have a class, and one has a class that the other lacks. So classes never add a border that the recorded forms wouldn't make. A form that's set aside never makes one, and nor does a missing record, even if it's filled.
3. The count on a summary edge is the number of words that divide there, and a higher count has a thicker stroke.
4. Every village shows all of its recorded forms, even those that are set aside. A mark for a missing record never adds to a count, or appears in a legend as a form.
5. Joining edges into lines neither loses an edge nor adds one.
6. The flat map on every sheet is drawn to the scale that its bar shows. In degrees, that scale is true to 1% where the sheet's note says, and a corner added along a straight side changes no length by over 0.1%, rounding aside.
7. A place is land if some polygon's shore encloses it, and none of that same polygon's lakes does. A ring encloses every place that it winds around, in either direction, once or more, but not one that it goes around once each way. So a lake never adds land, and one polygon never takes land from another. The land that a sheet shows is the land that its borders were worked out on.
8. A listed table, given back unchanged, gives the same borders as the classes it was listed with.
9. With `--fill-gaps`, a missing record is filled just if at least two of its neighbors in `edges.csv` have a record, and all that do have the same forms. If the word is compared by class, that goes for the neighbors that have a class, and their classes. A village that has a record is never filled, a filled gap never helps to fill another, and the order of the rows never changes which gaps are filled, or with what. A reader can always tell a filled village from a recorded one.
10. A name's middle is nearer to its own village than to any other.
11. A count that's shown can be read whole: no letter, dot or other count covers its digits. Every lettered bundle keeps its letter.
12. Ditto marks never make a village vanish unnoticed.

## Other rules
- Two records agree only if they list the same forms, in any order. So a village with two forms differs from a neighbor with just one of them, and that dashed border counts once.
- A village without a record keeps its land, so a word's border has a gap there, and the summary's count is lower.
- A cell, or a part of one between semicolons, means "not recorded" if it has only dashes (`-`, U+2010 to U+2015 and U+2212), `?`, `.`, `…` and spaces. So do `n.a.`, `n/a` and `#n/a` in any case, and `NA` in capitals. `na`, `-en` and `maken?` are forms. Write a zero form as `∅`.
- A word's cell, or a part of one, that has only the ditto marks `"`, `“`, `”`, `„` and `〃`, with or without spaces, is refused. A name may be just those, and a form with anything else in it may have them.
- Forms are compared as they're spelled, with case and accents. Extra spaces don't count, and nor does the way that an accent is encoded.
- Characters that can't be seen, such as soft hyphens, direction marks and controls, are dropped from names and forms. A joiner or a variation selector stays if it follows a letter, and a non-joiner if it's between two.
- The survey may be separated by semicolons, tabs or bars, and may have decimal commas. Every row needs a cell for each column, and empty rows are skipped.
- A survey that isn't UTF-8, or whose lines end in a bare CR, is refused.
- A cell with a line break that begins with ditto marks and then a separator counts as beginning with the separator, since a mark typed as `"""` could otherwise hide a village (rule 12).
- In the class table, a row whose only form is a mark for "not recorded" has no form. A row's word may be a ditto mark only if that's the name of a word in the survey.
- A `'` that looks like a guard against formulas stays in the class table's word or form, if the survey has that only with the `'`.
- `--list-forms` checks the outline and the survey as a map would, but doesn't warn of villages outside the outline, and ignores `--bundle`. It writes "set aside" as `-`, and makes no folder. Its count of words includes any that have no recorded form.
- Degrees are drawn in a stereographic projection about the center of the land, lakes aside, where the scale is exact and north is straight up. That goes by all of each side, and not just its corners. Lengths are 0.6% too long at 1,000 km from there, and 6% at 3,000 km. A place on the far side of the globe is refused, and so is a shore that winds around that side. That can happen to land that's over about 230° wide.
- The center of a sheet is the middle of the map's frame, which holds the land and any villages outside it.
- Positions are rounded to 10 cm. Villages whose land meets only at a corner, or for less than a meter, aren't neighbors. On a grid of degrees whose cells are over ten times as long as they're wide, rounding can stretch a corner into an edge of a few meters.
- Rings that cross or overlap get no warning. In degrees, an outline is refused if its shores are all under a meter wide on average.
- A coastline is drawn only where land meets water. A sliver between a lake and its shore, or between two lakes of one polygon, is put down to rounding and is water. That's one under a meter wide in degrees, or under 20 cm in kilometers. The coast beside it may move inland by as much.
- A crack of less than a meter between the outline's provinces counts as land. So does water that an edge runs along with land a meter away on both sides.
- An edge is left out where it runs within a meter of a shore that keeps to its line for over 100 m. One that meets the shore at under 2° stops when it comes that close.
- Two villages in the same spot are refused, and two with the same name are allowed.
- A village that's outside the outline by about a meter or more gets a warning. It's still drawn, and still gets any land that's nearest to it.
- Points and lines in the outline are ignored.
- A bundle ends at a fork or at water. Bundles are ranked by the summed length of their words' borders, and the first 12 get a letter on the map. A word that follows half of one, to within a meter, is named with it.
- Each sheet gives its first symbol to its commonest form, and its first tint to its commonest form or class. A tie goes to the first recorded. After 12 forms, the symbols are numbers.
- A legend of classes also shows each pair of classes that a village has, and "no record", before "Set aside". A village whose forms are all set aside counts as recorded.
- On a crowded map, marks and strokes shrink, so zoom in. The symbols of two villages that nearly coincide may overlap. A filled village's cross is drawn over any symbols, so that they can't hide it.
- A name stands below, above, right or left of its village, or failing that, at a corner or halfway to one. It's left out only if each of those spots is taken, or is no nearer to its village than to another.
- The summary writes the count on an edge if it's 2 or more and the edge is long enough. It stands at the middle, or moves along the edge if a mark is in the way, and is left out if there's no room. Higher counts choose first.
- A bundle's letter stands on its line, or if it would cover a mark there, up to 21 pixels beside it or beyond its end. If there's no room for both, the letter stays and the count goes. It stands nearer to another bundle only to keep off another letter, and letters overlap only where many tiny bundles crowd together.
- A word's file is named by its letters and digits in lower case, with a number added if two would clash.
- A run that would replace an input stops there, as a failed write does. The files that were saved before then may be left.
