# Notes

## Open questions
None.

## Rules that must always hold
1. Every fish ends up in exactly one lot, ordinary or late, or on the inspection list, even if its line is damaged.
2. The weights add up to the gram: boxes to their lot, and lots and inspection list to what was landed, as the decisions correct it.
3. No lot mixes boats, species or grades, or gutted fish with whole ones.
4. The SIMD grades match the plain version's exactly.
5. With or without a decision, no fish is sold as larger or fresher than it is, or if it's condemned, below every size band or of a weight that doesn't suit its length. A passed fish is as fresh as the inspector says.
6. No box is empty, and none is over its weight unless it holds a single fish.
7. Wherever a log is cut off after its header, no fish is sold with a boat, species, state, grade or weight that neither its full line nor its decision gives it. README.md's limits have the one exception.
8. Decisions never change the number, fish or boxes of a lot that exists without them.
9. Lot numbers run from 1 with no gap or repeat, and each names the same lot in the report and in the packing list. The sale order changes only a lot's number and place.
10. A log with a different header is refused wherever that falls, by file or by pipe.
11. The packing list never replaces an input, or a file that holds something else.
12. A fish that's listed for an unusable cell shows each age or temperature check that it's known to fail, unless it's passed.

## Other rules
These are the ones that neither SPEC.md nor README.md gives.

### Lines of the log
- The header is line 1, and must have each of the seven names exactly once. Skipped lines still take up line numbers.
- A byte-order mark at the start of any line is dropped, and so are all of Unicode's spaces around a cell. A quoted cell can't span lines.
- One CR at the very end of a log is ignored, but doesn't count as a line feed.
- A repeated header has the first one's cells in the same order, quoted or not, and needs no line feed.
- A different header is any other line that ends in a line feed and has all seven names among its cells, even if its other cells make a sound fish. The message gives the first such line.
- Every other line that isn't blank is one fish, even bare commas or a header that the log's end cuts short.
- A line with broken quotes or the wrong number of cells is a `damaged line`. No cell of a damaged line is trusted, not even its weight.

### Cells
- Boats, species and states are matched exactly, case included.
- A boat's name is unusable if it's blank or invisible, is `?`, has a control character or isn't UTF-8. Line and paragraph separators, and marks that change the direction of text, count as control characters.
- A length over 30 m, a weight over 100 tonnes or a catch over 136 years old is unusable, so that grading fits 32-bit lanes. So is a catch after the sale opens.
- Times are read to the microsecond, and ages are rounded up to a second. Whole weights are rounded for each fish, with half a gram going up.

### The auction's rules
- They're refused if they have an unknown field, a repeated code or grade, or a grade that an earlier one hides.
- A factor is from 1 to 20, hours are whole, and other decimals have at most three places.
- A code can't be `Total` or `?`, or have the replacement character U+FFFD. A fish that's logged as `Total` or `?` goes to inspection, and is counted in a row with that label.
- A `sale_order` must be `"name"` or `"landing"`. Even `null` is refused.

### Lots and the report
- Boxes are filled in the log's order.
- A boat's lots go by the rules' order of species, then whole before gutted, size and freshness. Names are in byte order, and the landing totals always go by name.
- In landing order, a boat has one turn, even if it unloads again. A fish on the inspection list can give it that turn, but one under the boat `?` gives none.
- The catalog goes by the turns without decisions, and the late lots by the corrected turns. For those, a fish whose boat is corrected counts only for its new boat, even if it's condemned or stays listed.
- A fish with no unusable cell is listed for every check that it failed. Any other is listed for each unusable cell, and not for its size or condition. An unusable value shows as `?`.
- A passed fish is never listed for its temperature or catch time, and a condemned one has just the reason `condemned`.
- Fish on the inspection list count in the landing totals. One with no usable weight adds none, and one that can't be converted adds its landed weight as its whole weight. A footnote counts each, even if the fish is condemned.

### Decisions
- The file must be UTF-8 and end in a line feed. It's split and trimmed like the log, its columns may be in any order, and an empty cell gives nothing.
- Blank lines are skipped, even before the header. A repeated header or a row of bare commas is refused, as is a repeated or unknown column, a broken quote or a wrong number of cells.
- A new value applies whatever the action, and has to be one that the log could use, even if a `pass` then ignores it. A damaged line counts as seven empty cells.
- Only a `pass` may have a `freshness`, which must be a grade of the fish's species as corrected. A note can't have a control character.
- A refusal names the file and just one faulty line.

### Options and the packing list's file
- No option may be given twice, even with the same value.
- The packing list is saved whole or not at all, before the report is printed. It has the ordinary lots, then the late ones, then the inspection list.
- An existing file, named directly or through a link, is replaced only if it can be read, and is empty or begins with exactly `lot,box,line,weight_g` and a line feed.
- The list may go to a device or a pipe. If it names the file that the report is going to, it's printed there first. `/dev/stderr` and `/dev/fd/2` count as devices even if they lead to a file, which is only added to.
- A name that can't be looked up is a failure to write, with exit code 3.
