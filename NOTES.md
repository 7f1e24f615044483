# Notes

## Open questions
- **Does a village with two forms differ from a neighbor with just one of them?** SPEC.md doesn't say. Here it does: two records agree only if they list the same forms, in any order. Otherwise a belt of mixed villages between *maken* and *machen* would hide the border altogether. Such a border is dashed, and counts as one word in the summary.
- **Is "nearest" measured across water?** Here it's in a straight line, so a village can hold land beyond a strait, and an empty island goes to the villages nearest to it.

## Rules that must always hold
1. Every piece of land belongs to the village nearest to it, and two villages are neighbors only where their land meets.
2. A word's border runs between two neighbors if their recorded forms differ, and nowhere else.
3. A missing record never makes a border.
4. The count on a summary edge is the number of words that divide there, and a higher count has a thicker stroke.
5. A village with two forms shows both.
6. Joining edges into lines neither loses an edge nor adds one.
7. Every sheet is true to its scale bar.
