# Reviews
Since these were written, bug 1 and gaps 1, 2, 9 and 10 have been mended, gap 6 was settled as built, and README.md warns of gap 12.

## 2027-01-08, of 9cd473b
One small bug. The examples use demo/rules.json and `--at 2027-01-07T06:00:00+01:00`.

### What was tried
- 1,200 random nights of up to 150,000 lines, against a model in Python that shares no code with the program. They had made-up rules, values at each limit, damaged lines, shuffled columns, both sale orders and decisions, by file and by pipe. The report's rows, the packing list and the exit code always agreed.
- 2.4 million lines, most with a byte or two changed, through both the SIMD reader and the general one. The outputs were the same.
- Odd names, numbers, times, rules and decisions, the same log twice, and the report piped back in.
- A packing list that's a link, an input, a pipe, the report's file or on a full disk. A slow pipe, and a log that's shortened, appended to, renamed over or overwritten while it's read.
- 500,000 boats, 13,000 species, 300,000 grades, a million decisions, 100 million blank lines and a line of 100 MB. None panicked, and each took under 4 s.

### Bugs
**1. A complete last fish is called damaged if a CR LF log lacks just its final line feed.**

    printf 'boat,species,state,length_mm,weight_g,temp_c,caught_at\r\nHavbris,COD,whole,720,3600,1,2027-01-06T22:10:00Z\r' > log.csv

- Right answer: lot 1 is Havbris's cod, size 3, E, 3.600 kg, and the exit code is 0. README.md says "If the last column is `caught_at` or an ignored one, no line feed is needed", and every cell is whole. The fish is sold if the log is one byte longer, or one byte shorter.
- What it did: the catalog is `(none)`, line 2 is a `damaged line` under the boat `?`, the totals leave out its 3.600 kg, and the exit code is 1. It's the same by file and by pipe, and with an ignored last column.
- A log gets that way by a cut, or by passing through a shell's `"$(cat log.csv)"`. It costs one fish, and the user is warned.

### For the owner to decide
README.md or NOTES.md names each of these gaps, so they aren't counted as bugs. Each was seen, and could hurt a user. The worst is first.

1. **Fish after a header in another order are sold at the wrong weight.** Join a log that has `weight_g` before `length_mm` onto a usual one. Its mackerel of 401 g and 355 mm is sold as 355 g, since the swapped numbers still suit each other. The header is inspected as a fish and the exit code is 1, but nothing says that the later lines were misread. Should such a log be refused?
2. **The packing list can destroy the log.** `cat log.csv | fishlots … --packing-list log.csv` replaces it with no warning, and so does naming the log as `<(cat log.csv)`. Should it refuse to replace a file that isn't a packing list?
3. **A log that's overwritten in place during a run gives a report of both versions,** with no warning, if it's no shorter than before. A run is brief, and this one was paused to see it. A log that's shortened is refused, and one that's appended to or renamed over is read as it was. Should a run check that the file didn't change?
4. **Names that look alike split a boat.** `René` with its accent typed in two ways gets two lots and two rows of totals that can't be told apart, with no warning.
5. **One cut goes unnoticed.** Under `…,caught_at,temp_c,belt`, a last line that's cut from `…,2,5,3` to `…,2,5` is sold as grade E at 2 °C, with exit code 0. At 2.5 °C it's an A.
6. **In landing order, the catalog and the late lots can disagree on who landed first,** which is NOTES.md's open question. Line 2 has no boat, and A lands before B. Once a decision gives line 2 to B, the catalog has A and then B, and the late lots have B and then A.

## 2027-01-08, a second review, of c3378bb
No new bug. The code is the same as in the review above, so its bug and its six gaps stand. The examples use the same rules and sale time, and demo/catch.csv unless they give another log.

### What was tried
- Every Unicode character as a boat's name, and at its start, middle and end, and every allowed one at the end of a note. Logs with CR, CR CR LF and LF CR endings, NUL padding, UTF-16 and cells that span lines. Rules with values of the wrong JSON type.
- 54,000 catch times at each freshness limit and just either side, in nine zones and several spellings, at the ends of months and years and on leap days, against Python's calendar. None of 105,000 times that were cut short was sold.
- Batches full of damaged lines that decisions all sell, at up to 100 tonnes a fish, with one boat or a boat each. The boxes and totals were right.
- A log of 4.6 GB and 80 million fish, by file and by pipe (8 s and 450 MB at most), a stalled reader of the output, and line numbers and a decision past 2³².
- A build with `--no-avx512` against the usual one, on 2 million fish, sound and damaged, and runs with `STET_CORES` at 1, 2, 3 and 64. The outputs were the same.
- 1,800 runs, six at a time, that saved different packing lists under one name, and 600 that were sent a signal at a random moment. Failing reads, writes, syncs and renames in the built program. The packing list was always a whole one.
- Terminals, sockets, closed and non-blocking streams, a partly read standard input, and odd paths for the packing list.

### For the owner to decide
These are numbered on from the list above. Each was seen, and could hurt a user, but none breaks a rule that SPEC.md, README.md or NOTES.md gives. The worst is first.

7. **A second round of decisions renumbers the late lots.** Under `line,action,freshness`, the row `6,pass,B` makes lot 7 Silver Darling's mackerel. Add `13,pass,A` and run again, and lot 7 is Havbris's cod and the mackerel is lot 8, with no warning. Rule 8 protects only the ordinary lots, but README.md's "The lots that are already labeled keep their numbers" could be taken to cover these. Should late lots keep their numbers, or should README.md say not to label them until every decision is in?
8. **Nothing ties the decisions to their log or sale time.** README.md says to run the same log again, and that isn't checked. With demo/decisions.csv, each of these exits with 0. Should a run check that it has the log and the time that the lots were labeled by?
   - If a sound cod of the boat `Ada` has been appended meanwhile, it's lot 1, and every labeled lot moves up by one.
   - If line 6 is now another boat's cod at 25 °C, the mackerel's `pass` sells it as a B.
   - With `--at 2027-01-07T11:30:00+01:00`, lot 6 goes from E to A.
9. **Of two `--decisions` options, the first is ignored,** with no warning, even if its file doesn't exist. If the first file has `6,condemn` and the second has `6,pass,B`, the fish is sold in lot 7, and the first file's other decisions are dropped too. In one file, those two rows would be refused. Taking the last value is the usual way with options. Should a repeat be refused?
10. **An unusable cell hides the checks that a fish fails.** `Havbris,COD,whole,720,3600,ERR,2026-12-20T22:10:00Z` is 17 days old, but is listed only for `unusable temperature`. An inspector who passes it as an E is never shown its age, and it's sold. Should the list also give the checks that can still be made?
11. **A log that's joined twice sells every fish twice.** `cat log.csv log.csv` doubles the lots and the totals, and the exit code is 0 if the lines are sound. The repeated header is skipped without a word, so nothing hints at it. Should the report say how many logs were joined?
12. **Adding to a log that lacks its last line feed loses a fish.** README.md allows such a log, and allows joining, but doesn't warn against both at once. The demo without its last byte, joined to another log, has line 15 as a `damaged line`, its 505 g is left out, and the exit code is 1. If a log stops in a boat's name, at `Silv`, and the conveyor carries on with a line of Havbris's, that cod is sold for the boat `SilvHavbris` with exit code 0. Should README.md warn of it?

Also seen: README.md says that a log for the general reader takes two to five times as long. With every cell quoted, or a space after each comma, it took six to seven times as long, which is still only 0.4 s for 2 million fish.
