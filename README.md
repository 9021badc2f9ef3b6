# fishlots

Grades a night's catch by size and freshness, boxes each boat's like fish into lots, and prints the sale catalog, the inspection list and the landing totals.

    stet build -o tmp/fishlots
    tmp/fishlots --rules demo/rules.json --at 2027-01-07T06:00:00+01:00 demo/catch.csv

That prints [demo/report.txt](demo/report.txt), and exits with 1 because two of the demo's lines can't be graded. `--at` is when the sale opens, and ages are measured up to then. With no log named, it reads standard input. `--packing-list FILE` also saves a CSV with each fish's lot and box. A fish is known by its line number in the log.

| Exit code | Meaning |
|-|-|
| 0 | Every fish was graded, though some may need inspection |
| 1 | The report is complete, but some lines couldn't be graded, and are on the inspection list |
| 2 | The options, the rules or the log can't be used, and there's no report |
| 3 | The report or the packing list couldn't be written |

## The conveyor's log
It's UTF-8 CSV, with a header and then one fish on each line, like [demo/catch.csv](demo/catch.csv). Columns may be in any order, and others are ignored.

| Column | Holds |
|-|-|
| `boat` | The boat's name |
| `species` | A code from the rules |
| `state` | `whole` or `gutted` |
| `length_mm`, `weight_g` | Whole numbers above 0 |
| `temp_c` | Degrees Celsius, to at most three decimal places |
| `caught_at` | An RFC 3339 time, such as `2027-01-06T23:10:00+01:00` |

## The auction's rules
They're JSON, like [demo/rules.json](demo/rules.json), whose numbers are made up. Each species has a `code`, a `name` and these:

| Field | Meaning |
|-|-|
| `gutted_to_whole` | A gutted weight times this, to the nearest gram, is the whole weight |
| `sizes` | Largest first. A fish gets the first `grade` whose `min_whole_g` and `min_length_mm` it reaches. Either may be left out |
| `freshness` | Freshest first. A fish gets the first `grade` whose `max_hours` and `max_temp_c` it doesn't exceed |
| `condition` | A weight suits a length if Fulton's factor, 100 × whole grams / cm³, is from `min` to `max` |
| `min_temp_c` | A colder fish is frozen, or the probe is broken |
| `box_g` | The landed weight that a box holds |

A fish goes to inspection if it gets no size or no freshness grade, is outside `condition` or is too cold. The rest form one lot for each boat, species, state, size and freshness.

## Speed
A log of 400,000 fish takes about 0.1 s and 18 MB on one core, mostly in reading it. This makes one:

    awk -v count=400000 -f demo/night.awk > tmp/night.csv

src/blocks.stet grades 32 fish at a time with SIMD. By bench/grade.stet, that's three to four times as fast as the plain version in src/grading.stet.

## What's proved
- The SIMD grades, flags and whole weights equal the plain version's, for every fish and table.
- No fish is passed for sale as larger or fresher than it is, or with a weight that doesn't suit its length. A sound fish is passed, at the best grade that it qualifies for.
- Each fish that has been read is placed exactly once: in the lot for its own boat, species, state and grade, or on the inspection list. Together those weigh what was read, to the gram.
- A box weighs what its fish do, and a lot what its boxes do. No box is empty, and only a box with one fish can be over its lot's limit.
- Grouping the totals by boat or by species gains or loses no fish and no gram.

## What's only tested or checked at run time
Reading the rules and the log, giving a lot its species' box limit and its fish's whole weights, and turning the lots into the printed tables and the packing list are only tested. Tests compare random nights with a slow model, and the reader's fast path with its general one. test/full_night.sh audits 400,000 fish through the built program. Sums are checked for overflow, and ids for range, at run time.
