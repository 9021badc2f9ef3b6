# fishlots

This command prepares a fish auction's morning sale. It reads the conveyor's log of the night's catch, grades each fish by size and freshness, and boxes each boat's like fish into lots. Any fish that it can't sell goes on a list for the inspector.

## A morning's work

### 1. Grade the catch
From the project's top folder, build the command and run it on the demo:

    stet build -o tmp/fishlots
    tmp/fishlots --rules demo/rules.json --at 2027-01-07T06:00:00+01:00 \
      --packing-list tmp/boxes.csv demo/catch.csv

`--at` is when the sale opens, and each fish's age is measured up to then. If you name no log, the command reads standard input. It prints this:

    SALE CATALOG for 2027-01-07T05:00:00Z
    Lot  Boat            Species           State   Size  Freshness  Boxes  Fish  Landed kg
      1  Havbris         COD Atlantic cod  gutted  1     E              2     3     27.035
      2  Havbris         COD Atlantic cod  gutted  3     A              1     1      2.050
      3  Havbris         PLE Plaice        whole   2     E              1     1      0.520
      4  Havbris         PLE Plaice        gutted  2     E              1     1      0.505
      5  Silver Darling  MAC Mackerel      whole   1     A              1     1      0.575
      6  Silver Darling  MAC Mackerel      whole   2     E              1     2      0.753

    INSPECTION LIST
    Line  Boat            Species  Landed kg  Reason
       5  Silver Darling  MAC          0.052  below every size band (180 mm)
       6  Silver Darling  MAC          0.380  too old or warm (6.9 h, 7.5 °C)
       7  Silver Darling  JOD          0.910  species not in the rules
      12  Havbris         COD          4.110  too heavy for 610 mm
      13  Havbris         COD          3.015  unusable temperature

The landing totals follow, by boat and by species, and [demo/report.txt](demo/report.txt) has the whole report. A fish is known by its line number in the log. This run exits with 1, because lines 7 and 13 couldn't be graded.

### 2. Label the boxes
The packing list, which is optional, gives each fish's lot and box. tmp/boxes.csv begins with the three cod of lot 1, in two boxes:

    lot,box,line,weight_g
    1,1,8,9120
    1,1,9,10875
    1,2,10,7040

### 3. Decide the inspected fish
The inspector writes a CSV file like [demo/decisions.csv](demo/decisions.csv), with at most one row for each fish on the inspection list:

    line,action,weight_g,temp_c,freshness,note
    13,correct,,0.8,,probed again
    12,correct,2055,,,two on the scale
    6,pass,,,B,"firm, clear eyes"
    5,condemn,,,,undersize
    7,condemn,,,,

Only the columns `line` and `action` are required. A cell under any of the log's seven columns replaces the log's value, and a `note` is printed in the report. There are three actions:

- `correct` grades the fish again, and needs at least one new value.
- `pass` gives the fish the grade in `freshness`. Its temperature and catch time are ignored, but every other check applies.
- `condemn` keeps the fish off the sale.

### 4. Run again

    tmp/fishlots --rules demo/rules.json --at 2027-01-07T06:00:00+01:00 \
      --packing-list tmp/boxes.csv --decisions demo/decisions.csv demo/catch.csv

The first run's lots, the ordinary ones, keep their numbers, fish and boxes. The cleared fish form late lots, which are numbered after them:

    LATE LOTS
    Lot  Boat            Species           State   Size  Freshness  Boxes  Fish  Landed kg
      7  Havbris         COD Atlantic cod  gutted  3     E              1     2      5.070
      8  Silver Darling  MAC Mackerel      whole   2     B              1     1      0.380

A fish that still fails stays on the inspection list, with its new values and reasons. The whole report is in [demo/decided.txt](demo/decided.txt). The new packing list replaces the earlier one, but the command refuses to replace a file that holds anything else.

### Exit codes
| Code | Meaning |
|-|-|
| 0 | Every fish was graded or condemned, though some may need inspection. |
| 1 | The report is complete, but some fish couldn't be graded and aren't condemned. |
| 2 | An option or an input can't be used, or the packing list's file mustn't be replaced. There's no report, and no file is changed. |
| 3 | The report or the packing list couldn't be written. |

## The conveyor's log
The log is UTF-8 CSV, with a header and then one fish on each line, like [demo/catch.csv](demo/catch.csv). It needs these seven columns, in any order, and others are ignored.

| Column | Holds |
|-|-|
| `boat` | The boat's name |
| `species` | A code from the rules |
| `state` | `whole` or `gutted` |
| `length_mm`, `weight_g` | Whole numbers above 0 |
| `temp_c` | Degrees Celsius, to at most three decimal places |
| `caught_at` | An RFC 3339 time, such as `2027-01-06T23:10:00+01:00` |

Blank lines and repeats of the header are skipped, so logs with the same header can be joined. A log with a different header on a later line is refused.

## The auction's rules
The rules are JSON, like [demo/rules.json](demo/rules.json), whose numbers are made up. Each species has a `code`, a `name` and these fields:

| Field | Meaning |
|-|-|
| `gutted_to_whole` | A gutted weight times this is the whole weight. |
| `sizes` | A fish gets the first `grade` whose `min_whole_g` and `min_length_mm` it reaches. Either may be left out. |
| `freshness` | A fish gets the first `grade` whose `max_hours` and `max_temp_c` it doesn't exceed. |
| `condition` | A weight suits a length if 100 × whole grams / cm³ is from `min` to `max`. |
| `min_temp_c` | A colder fish is frozen, or the probe is broken. |
| `box_g` | A box holds this much landed weight. |

A fish goes to inspection if it has an unusable cell, gets no size or freshness grade, has a weight that doesn't suit its length, or is too cold. The rest form one lot for each boat, species, state, size and freshness.

Lots are numbered boat by boat, in the order of the boats' names. With `"sale_order": "landing"` beside `species`, boats go in the order of their first fish in the log instead.

## Limits
- **Don't label the late lots until every decision is in.** A second round of decisions can renumber them.
- **Run the decisions with the same log and sale time.** Nothing checks that you do.
- **A log that's joined on twice has every fish sold twice.**
- **A log that's overwritten in place during a run** can give a report of both versions.
- **A later header that isn't valid CSV,** such as `"boat", "species", …`, is only a `damaged line`. The fish after it are read by the first header's columns.
- **A log must end in a line feed before anything is added to it.** Otherwise two lines run together, and a header there goes unseen.
- **A last fish with no line feed is a `damaged line`,** since it may have been cut off, unless the last column is `caught_at` or an ignored one.
- **One kind of cut goes unnoticed** under those last columns: a cut that drops the very thing that made the line damaged. Under `…,temp_c,belt`, the line `…,2,5,3` has a decimal comma and is inspected. Cut to `…,2,5`, it's sold at 2 °C.
- **Names that only look alike are different boats,** as when an accent is typed in two ways or a name has an invisible character.
- **A time's offset needs its minutes.** `+01:00` and `+0100` work, but `+01` sends the fish to inspection.
- **A species that isn't in the rules** can't have its age and temperature checked, so the inspection list says nothing of those.
- **The packing list's file is checked just before the save,** so another program's write during the save isn't seen.

## Speed
These times are for four cores, with the report and the packing list both written to files:

| Fish | Log | Time | Memory |
|-|-|-|-|
| 400,000 | 26 MB | 0.03 s | 17 MB |
| 20 million | 1.3 GB | 0.5 s | 124 MB |

The command has two readers. The SIMD reader uses vector instructions to read many lines at once. It needs just the seven columns in the order above, unquoted measurements, and catch times in whole seconds from the sale's month or the one before. Any other line gets the same answer from the slower general reader. A log with every cell quoted took about seven times as long with the packing list, and ten times without.

Decisions take about 3 s and 400 MB for each million.

## What's proved
The compiler proves the following for every input, in a run that doesn't crash. A fish's values here are the ones that were read from its line, and reading is only partly proved.

**Lots and weights**
- Each fish that's read is in exactly one lot or on the inspection list, with or without decisions. A lot has only fish of its own boat, species, state and grade.
- Before any decisions, the lots and the inspection list weigh what was read, to the gram. The landing totals together always count each fish once, and weigh what the lots and the list do.
- A fish goes in the open box if it fits, and otherwise starts a new one. No box is empty, and only a box with one fish is over its species' limit.
- The packing list has exactly one row for each fish, with its lot, box, line and weight. A lot's weight and its counts of fish and boxes are those of its rows.

**Grades**
- The SIMD grades equal those of the plain version in src/grading.stet, which grades one fish at a time.
- By those grades, no fish is sold as larger or fresher than it is, or with a weight that doesn't suit its length. A fish that qualifies for a grade is sold, at the best such grade.
- A fish of a known species that's listed for an unusable cell, even after a `correct`, is marked with just the age and temperature checks that it's known to fail.

**Decisions and landing order**
- Decisions never change an ordinary lot, and the late lots are numbered after those. An inspected fish with no decision stays listed, with its boat, species and weight.
- A decided fish is sold if its corrected values qualify for a grade, and only at such a grade. A passed fish has the inspector's freshness grade, and a condemned one is never sold.
- In landing order, no two boats share a turn, and a boat whose first fish was found earlier has an earlier turn.

**Reading**
- The cores each read a stretch of the log. If the log doesn't change meanwhile, no line is lost or read twice within a stretch, or where two stretches of a file meet.
- In a log that's accepted, each line that's read gives one fish, unless it's blank or repeats the header.
- A column is the one whose heading is exactly its name, and boats with different names are never merged.
- The general reader calls no fish unreadable if its line splits into a usable cell for each heading. The exception is a last fish that lacks a line feed and needs one, which is always a damaged line.
- The SIMD reader gets the same measurements from a line's last four cells as the general reader would.

## What's only tested
- **What the inputs say** is only tested. That covers reading the rules and the decisions, splitting a line into cells, and the value that's taken from each cell. It also covers spotting every later header and every other cut, and using the SIMD reader only under the right columns.
- **A decided fish's corrected values** are only tested.
- **The printed report** is only tested, including its reasons, outcomes, footnotes and whole weights, and which row of the totals a fish counts in.
- **The order** of the lots and their fish is only tested. So is finding each boat's first fish, that like fish make only one ordinary lot and one late one, and that a lot is the same in both sale orders and both outputs.
- **Sharing the work among the cores** is only tested. The stretches have to cover the whole log, be graded under the same rules and header, and be joined and written in order.
- **The options, the exit codes and which files may be replaced** are only tested.

The tests compare both outputs, byte for byte, with those of a simple reference program in src/reference/, on random logs, rules and decisions. The two share the general reader and the SIMD grades, so those have their own tests, and the reference is compared with a slow model. Scripts also audit the built command on 400,000 fish.

Sums are checked for overflow, and indexes for range, as the command runs.

[NOTES.md](NOTES.md) has the finer rules, and [AGENTS.md](AGENTS.md) is a programmer's guide to the code and the tests.
