# Notes

## Open questions
None.

## Rules that must always hold
1. Every fish ends up in exactly one lot, ordinary or late, or on the inspection list, even if its line is damaged. A repeated header is no fish.
2. The weights add up to the gram: boxes to their lot, and lots and inspection list to what was landed, as the decisions correct it.
3. No lot mixes boats, species or grades, or gutted fish with whole ones.
4. The SIMD grades match the plain version's exactly.
5. No fish is sold as larger or fresher than it is, or with a weight that doesn't suit its length. A fish that the inspector passes is as fresh as the grade in that decision.
6. No box is empty, and none is over its weight unless it holds a single fish.
7. Wherever a log is cut off after its header, by file or by pipe, no fish is sold with a boat, species, state, grade or weight that neither its full line nor its decision gives it. The one exception is a cut that drops the very thing that made a line damaged, which README.md warns of.
8. Decisions never change the number, fish or boxes of a lot that exists without them.
9. No decision sells a fish that's condemned, below every size band, or of a weight that doesn't suit its length.
10. The sale order changes only a lot's number and place. Its fish, boxes and weight are the same in either order.
11. Lot numbers run from 1 with no gap or repeat, and each names the same lot in the report and in the packing list.
12. A log with a different header is refused wherever that falls, by file or by pipe, unless it's a last line with no line feed.
13. The packing list never replaces a file that holds something else.
14. A fish that's listed for an unusable cell shows each age or temperature check that it's known to fail, unless it's passed.

## Other rules
- Size bands go by whole weight, so a fish gets the same size whether or not it was gutted. A band can ask for a length too.
- A fish's boat and state are columns of the conveyor's log.
- A lot is all of one boat's like fish, in as many boxes as they need. Those that the inspector clears make a second, late lot.
- Boxes are filled in the log's order, and one is closed as soon as the next fish doesn't fit. A fish that's heavier than a box gets its own.
- Lots are numbered by boat, then by the rules' order of species, whole before gutted, size and freshness. Boats go by name in byte order, or under `"sale_order": "landing"` by the line of their first fish, in a lot or on the inspection list.
- The catalog goes by the turns without decisions, and the late lots by the corrected turns. For those, a fish whose boat is corrected counts only for its new boat, even if it's condemned or stays on the inspection list.
- A `sale_order` of `null` is refused, and isn't taken as left out.
- Boats and species are matched exactly, case included, once the spaces around them are dropped. That includes no-break spaces and the rest of Unicode's.
- Names that only look alike are different boats, as when an accent is typed as one character or as two, or a name has a stray invisible character.
- A byte-order mark at the start of any line is dropped.
- A boat's name is unusable if it's blank or invisible, is `?`, has a control character or isn't UTF-8.
- A length over 30 m, a weight over 100 tonnes or a catch over 136 years old is unusable, so that grading fits 32-bit lanes. So is a catch after the sale opens.
- A catch time's offset needs its minutes, as in `+05:30` or `+0530`, since `+05` may have been cut short. Times are read to the microsecond.
- The header is the first line. Later blank lines and repeated headers are skipped, and every other line but a different header is one fish, even if it repeats another fish. A quoted cell can't span lines.
- A repeated header that the log's end cuts short, or that has a space outside a cell's quotes, is a fish for inspection.
- A line that isn't valid CSV has no cells, so it's never a different header. A line with the seven names is one even if its other cells make a sound fish.
- No cell is trusted in a line that has broken quotes or the wrong number of cells, not even its weight.
- Fish on the inspection list count in the landing totals. One with no usable weight adds none, and one that can't be converted adds its landed weight as its whole weight. A footnote counts each, even if the fish is condemned.
- Whole weights are rounded for each fish, with half a gram going up. Ages are rounded up to a second.
- A fish with no unusable cell is listed for every check that it failed. A fish that's passed is never listed for its temperature or catch time, and a damaged line that's corrected or passed is listed for each cell that it still lacks.
- The rules are refused if they have an unknown field, a repeated code or grade, a code with the replacement character U+FFFD, or a grade that an earlier one hides. A factor is from 1 to 20, hours are whole, and other decimals have at most three places.
- A log may have the code `Total` or `?`, though the rules may not. Its fish goes to inspection, and is counted in a row with that label.
- The packing list is saved whole or not at all, before the report is printed, and never over the rules, the log or the decisions. If it names the file that the report is going to, it's printed there first.
- What the packing list's file holds is checked just before the save. `/dev/stderr` and `/dev/fd/2` count as devices even if they lead to a file, which is only added to. A name that can't be looked up is a failure to write, with exit code 3.
- The decisions' header is their first line that isn't blank. A repeated header there is refused like any other faulty row, and so is a row of bare commas.
- A temperature or a catch time that a `pass` gives has to be usable, though it's then ignored.
- In a note, as in a name, line and paragraph separators and marks that change the direction of text count as control characters.
- If the decisions have several faults, the message gives just one.
