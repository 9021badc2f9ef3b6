# fishlots

Grades a night's catch by size and freshness, boxes each boat's like fish into lots, and prints the sale catalog, the inspection list and the landing totals.

    stet build -o tmp/fishlots
    tmp/fishlots --rules demo/rules.json --at 2027-01-07T06:00:00+01:00 demo/catch.csv

That prints [demo/report.txt](demo/report.txt), and exits with 1 because two of the demo's lines can't be graded. `--at` is when the sale opens, and ages are measured up to then. With no log named, it reads standard input. `--packing-list FILE` also saves a CSV with each fish's lot and box, and `--decisions FILE` sells the fish that the inspector clears. No option may be given twice, even with the same value. A fish is known by its line number in the log.

The packing list replaces an existing file, named directly or through a link, only if that's empty or begins with exactly `lot,box,line,weight_g` and a line feed. Any other file is refused, and so is an input or one that can't be read. The list can also go to a device, a pipe or the report's own file.

| Exit code | Meaning |
|-|-|
| 0 | Every fish was graded, though some may need inspection |
| 1 | The report is complete, but some lines on the inspection list couldn't be graded, and aren't condemned |
| 2 | The options, the rules, the log or the decisions can't be used, or the packing list's file mustn't be replaced. There's no report, and no file is changed |
| 3 | The report or the packing list couldn't be written |

## The conveyor's log
It's UTF-8 CSV, with a header and then one fish on each line, like [demo/catch.csv](demo/catch.csv). Columns may be in any order, and others are ignored.

| Column | Holds |
|-|-|
| `boat` | The boat's name |
| `species` | A code from the rules |
| `state` | `whole` or `gutted` |
| `length_mm`, `weight_g` | Whole numbers above 0 |
| `temp_c` | Degrees Celsius, to at most three decimal places |
| `caught_at` | An RFC 3339 time, such as `2027-01-06T23:10:00+01:00` |

Logs with the same header can be joined. A later line whose cells equal the header's, in the same order, once quotes, surrounding spaces and a byte-order mark are dropped, is skipped like a blank line, even if it's last and has no line feed. It still takes up a line number. A line of bare commas is a fish for inspection.

Any other line that has all seven names among its cells is a different header. The log is then refused, and the message gives the first such line. A last line with no line feed is exempt, since it may be a header that was cut off, and is taken for a fish.

Take care with these:
- **A log must end in a line feed before anything is added to it.** Otherwise two lines run together, and a header there goes unseen, so the fish after it may be sold by the wrong columns.
- **The last line may need its line feed,** since a log that was cut off looks like one that only lacks it. If the last column is `boat`, `species`, `state`, `length_mm`, `weight_g` or `temp_c`, a last fish with no line feed is a `damaged line`, even if it's complete. It goes to inspection with no cell trusted, and the exit code is 1. If the last column is `caught_at` or an ignored one, no line feed is needed. One CR at the very end of a log is ignored, even straight after the header, but doesn't count as a line feed.
- **One cut goes unnoticed** if the last column is `caught_at` or an ignored one: a cut that drops the very thing that made the line damaged. Under `…,temp_c,belt`, the line `…,2,5,3` has a decimal comma, so it has a cell too many and is inspected. Cut to `…,2,5`, it can't be told from a sound line, and is sold at 2 °C.
- **Names that only look alike are different boats,** with their own lots and totals. An accent that's typed as one character or as two makes two boats, and so does a stray invisible character.
- **An offset needs its minutes.** `+01:00` and `+0100` work, but a conveyor that writes `+01` has all its fish sent to inspection.

## The auction's rules
They're JSON, like [demo/rules.json](demo/rules.json), whose numbers are made up. Each species has a `code`, which can't be `Total` or `?`, a `name` and these:

| Field | Meaning |
|-|-|
| `gutted_to_whole` | A gutted weight times this, to the nearest gram, is the whole weight |
| `sizes` | Largest first. A fish gets the first `grade` whose `min_whole_g` and `min_length_mm` it reaches. Either may be left out |
| `freshness` | Freshest first. A fish gets the first `grade` whose `max_hours` and `max_temp_c` it doesn't exceed |
| `condition` | A weight suits a length if Fulton's factor, 100 × whole grams / cm³, is from `min` to `max` |
| `min_temp_c` | A colder fish is frozen, or the probe is broken |
| `box_g` | The landed weight that a box holds |

A fish goes to inspection if it gets no size or no freshness grade, is outside `condition` or is too cold. The rest form one lot for each boat, species, state, size and freshness.

A fish with unusable cells is listed for each of them, and then as `too cold` if its temperature is usable and below the minimum, and as `too old or warm` if no freshness grade allows what's usable of its age and temperature. An unusable one shows as `?`, as does the age of a catch after the sale opens. Its size and condition aren't given, since a `pass` still checks them. **The age and temperature of a species that isn't in the rules can't be checked,** so the list says nothing of those.

## The order of the sale
Lots are numbered from 1, boat by boat. Beside `species`, the rules may have a `sale_order`. Any value but these has them refused:

| `sale_order` | Boats take their turns |
|-|-|
| `"name"`, or left out | By name |
| `"landing"` | By the line of the first fish that the landing totals count for each, in a lot or on the inspection list. A fish under the boat `?` gives none a turn |

A boat has one turn, even if it unloads again later. Late lots come after the ordinary ones, and go by the boats' turns too. Only the lots' numbers and places differ between the two orders, and the landing totals are always by name.

A decision that corrects a fish's boat can move a turn among the late lots, but never in the catalog, whose lots are already labeled.

## The inspector's decisions
Run the same log again with `--decisions`. The lots that are already labeled keep their numbers, fish and boxes, and the cleared fish form late lots, by the usual rules and numbered on from the last ordinary lot. Adding `--decisions demo/decisions.csv` to the command above prints [demo/decided.txt](demo/decided.txt).

The file is UTF-8 CSV with a header, like [demo/decisions.csv](demo/decisions.csv), and has to end in a line feed. It's split and trimmed like the log, blank lines are skipped, and an empty cell gives nothing. Columns may be in any order, and only the first two here are needed.

| Column | Holds |
|-|-|
| `line` | The line number of a fish that's on the inspection list without decisions, at most once |
| `action` | `correct`, `pass` or `condemn` |
| `freshness` | For a `pass`, and no other action, a grade of the fish's species as corrected |
| `note` | Text for the report, with no control character |
| Any of the log's seven | A cell that replaces the log's, whatever the action. It has to be one that the log could use. A damaged line counts as seven empty cells |

- `correct` needs at least one of the seven, and grades the fish afresh by every usual check.
- `pass` gives it the grade in `freshness`. Its temperature and catch time are ignored, even if the log's are unusable, and every other check applies.
- `condemn` keeps it on the inspection list, with just the reason `condemned`.

A fish that still fails stays listed, with its new values and reasons. The totals count each fish once, as corrected. The report gains `LATE LOTS` after the catalog and `DECISIONS` at the end, and the packing list has the late lots after the ordinary ones.

A file that breaks any of this, or has a repeated or unknown column, broken quotes or a wrong number of cells, is refused with exit code 2. The message names it, and a faulty line.

## Speed
These are for a busy harbor's night on four cores, with the report and the packing list both written to files:

| Fish | Log | Time | Memory |
|-|-|-|-|
| 400,000 | 26 MB | 0.03 s | 17 MB |
| 20 million | 1.3 GB | 0.5 s | 124 MB |

Nearly half of the longer run is spent saving the packing list's 437 MB. This makes its log:

    stet build bench/harbor.stet -o tmp/harbor && tmp/harbor 20000000 > tmp/harbor.csv
    tmp/fishlots --rules bench/rules.json --at 2027-01-07T06:00:00+01:00 --packing-list tmp/boxes.csv tmp/harbor.csv > tmp/report.txt

On the night of 400,000 fish that demo/night.awk makes, a run that decides all 9,783 inspected fish takes 0.05 s. Decisions are carried out on one core, and take about 3 s and 400 MB for each million. A night takes about as long in either sale order.

A log is read fastest from a file, with just the seven columns in the order above, plain numbers, and catch times in whole seconds from the sale's month or the one before. Any other line gets the same answer from a general reader, and a log of those takes two to five times as long. Builds use the profile in src/main.counts, and bench/profile.sh says how to take it again.

| Step | In src/ |
|-|-|
| Each core reads its own parts of the log, 64 KB at a time | input, parts, windows |
| SIMD reads the measurements of 16 lines at once, and a line's boat, species and state are looked up by their bytes | sorter, tails, heads, names |
| SIMD grades 32 fish of a species at once, and each stretch of the log is sorted by lot, in four bytes a fish | blocks, piles, batches |
| The batches are joined, and their lots are ordered and boxed | night, accounts, turns, lots, boxing |
| With decisions, the inspection list is corrected, judged, and sorted again as a second night | decisions, judging, late, sale |
| Every core makes pieces of the packing list and the report, which are written in order | packing, rows, report, totals, tables, reasons, output |

src/grading.stet is the plain version of grading, one fish at a time, and src/plain/ is that of the lots, the decisions and the report. The command doesn't run src/plain/, which is there for the tests to compare it with. The two share the general reader and the SIMD grades, so that comparison can't find a fault in those. src/landed.stet has the words that the claims share, and src/proofs/ has their lemmas.

## What's proved
All of this is about the code that the command runs, in either sale order, in a run that doesn't crash. The proofs cover the lots, the totals and the packing list, but the printed report is only tested. A fish's boat, weight and other values here are the ones that were read from its line, and reading is only partly proved. The main claims are on `Night`, in src/night.stet, and on `Sale`, in src/sale.stet.

Placing and weighing, before any decisions:
- Each fish that's read is placed exactly once, with its own line number and weight: in a lot for its own boat, species, state and grade, or on the inspection list. The grade is the one that the plain version of grading gives it.
- The lots and the inspection list weigh what was read, to the gram. The landing totals together have that weight and that many fish.
- Grouping the totals by boat or by species gains or loses no fish and no gram.

Boxes, in ordinary and late lots:
- A lot's weight and its counts of fish and boxes are those of its rows in the packing list. No box is empty, and only a box with one fish is over the limit for the lot's own species.
- A fish is added to the open box if it fits in the room that's left there, and otherwise starts a new one.
- The packing list's pieces, in order, are its heading, a row for each fish of each lot, with the late lots last, and a row for each fish on the inspection list, byte for byte. The tables that spell its numbers are checked as the program is built.

Grading:
- For a block of fish, the SIMD grades, flags and whole weights equal the plain version's, for every fish and table.
- By those grades, no fish is sold as larger or fresher than it is, or with a weight that doesn't suit its length. A fish that qualifies for a grade is sold, at the best such grade.
- When a fish of a known species is put on the inspection list for an unusable cell, or stays there after a `correct`, it's marked too cold, and too old or warm, just if what's usable of its age and temperature fails that check. That those marks reach the report is only tested.

Decisions, once their file is accepted:
- They never change the number, fish or boxes of an ordinary lot, and the late lots are numbered on from those.
- Each fish is still in exactly one lot or on the inspection list. The totals together count each once, and weigh what the lots and the list do, to the gram.
- An inspected fish with no decision stays listed, with its boat, species and weight. One with a decision is placed under its corrected boat, species, state and weight.
- A fish with a decision is sold only at a grade that its corrected values qualify for, and is always sold if there is one. It's never sold if it's condemned, below every size band or of a weight that doesn't suit its length. A passed fish has the freshness that the inspector gave. Working out the corrected values is only tested.

Landing order:
- No two boats share a turn, and a boat whose first fish was found on an earlier line has an earlier turn. Finding each boat's first fish, and putting the lots in the order of the turns, are only tested.

Reading:
- The log is read in parts. If it doesn't change meanwhile, no line is lost or read twice within a part, or where two parts of a file meet. That the parts cover the whole log, and are all joined in order, is only tested.
- Each line that's read gives one fish, with its own line number, unless it's blank or repeats the header.
- Each column is the one whose heading is exactly its name, and a header that's valid CSV is refused only if it lacks a name or repeats one. The general reader takes a state only from a cell that's exactly `whole` or `gutted`.
- A last fish with no line feed is a damaged line, and isn't sold, if the last column is one of the six that need a line feed.
- The general reader calls no other line unreadable if it splits into a usable cell for each heading. The splitting is only tested, and so is which names, temperatures and times are usable.
- Boats with different names are never merged. To save time, a line may reuse an earlier line's boat, species and state, but only if both begin with the very same bytes.
- When the SIMD reader takes a line, its length, weight, temperature and age are what the general reader's parsers give for the line's last four cells, at any sale time.

src/plain/ has its own proofs that it places each fish once, keeps the rules about boxes and adds up its totals.

## What's only tested or checked at run time
The proofs stop at these, which are only tested:
- **What a line says.** That's reading the rules, splitting the header or a line into cells, which characters a name may have, the values that the general reader's parsers give, and that it takes each measurement from its own column. It's also the boat, species and weight that an unreadable line is listed with, that the SIMD reader is only used for the usual columns, and that a line's first three cells and its last four are split the same way whatever is in the rest of it.
- **What a decided fish's values are.** That's reading and refusing the decisions, that the inspection list remembers a fish's state, length, temperature and age, and that each given cell replaces just its own.
- **That a cut shows** when the last column is `caught_at` or an ignored one. Tests cut a log at every byte of a line, under each last column, by file and by pipe.
- **That a repeated header is always skipped.** The proofs allow it to be, and allow that of no other line that isn't blank.
- **That a different header is refused,** with its line number, and that a CR at the very end is ignored. Tests draw both at random, by file and by pipe.
- **Sharing out the work,** in src/input.stet and src/output.stet. That's cutting a file or a pipe into parts that cover all of it, grading every part under the same rules and header, joining all their batches in order, and writing all the pieces in order.
- **Where the outputs go,** that the packing list replaces no input, report or other kind of file, that no option is repeated, and the exit codes.
- **The report's text,** the reasons that it gives for inspection, and the outcome that it gives for each decision.
- **Which boat's and species' row of the totals** a fish is counted in, the Whole kg column before it's grouped, and the footnotes.
- **The order** of the lots, of the fish in each, and of the inspection list, and that like fish make only one ordinary lot and one late one.
- **That a lot is the same in either sale order,** and has the same number in the report as in the packing list.

Tests compare the command's report and packing list with the plain version's, byte for byte, on random and damaged logs that are cut into parts at random, under the demo's rules and under made-up rules, sale orders and sale times. They do so with random decisions too, which the plain version carries out by rewriting each fish's line. They compare the plain version with a slow model, and both fast readers with the general one. A simulation fails the disk as the packing list is saved. The scripts in test/ run the built program: they audit 400,000 fish, decide all of those that are inspected and compare that with editing the log, compare landing order with renaming the boats, fill a batch with as many boats as it can hold, join long logs, cut them off and put different headers in them, send both outputs to one file, aim the packing list at other files, links and streams, and check the real vector instructions against the general reader and against grades worked out in awk.

Sums are checked for overflow, and indexes and ids for range, at run time.
