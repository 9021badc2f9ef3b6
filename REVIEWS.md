# Reviews

## 2027-01-08, of 9cd473b
One small bug. The examples use demo/rules.json and `--at 2027-01-07T06:00:00+01:00`.

### What was tried
- 1,200 random nights of up to 150,000 lines, against a model in Python that shares no code with the program. They had made-up rules, values at each limit, damaged lines, shuffled columns, both sale orders and decisions, by file and by pipe. The report's rows, the packing list and the exit code always agreed.
- 2.4 million lines, most with a byte or two changed, through both the SIMD reader and the general one. The outputs were the same.
- Odd names, numbers, times, rules and decisions, the same log twice, and the report piped back in.
- A packing list that's a link, an input, a pipe, the report's file or on a full disk. A slow pipe, and a log that's shortened, appended to, renamed over or overwritten while it's read.
- 500,000 boats, 13,000 species, 300,000 grades, a million decisions, 100 million blank lines and a line of 100 MB. None panicked, and each took under 4 s.

### Bugs
**1. A complete last fish is called damaged if a CR LF log lacks just its final line feed.**

    printf 'boat,species,state,length_mm,weight_g,temp_c,caught_at\r\nHavbris,COD,whole,720,3600,1,2027-01-06T22:10:00Z\r' > log.csv

- Right answer: lot 1 is Havbris's cod, size 3, E, 3.600 kg, and the exit code is 0. README.md says "If the last column is `caught_at` or an ignored one, no line feed is needed", and every cell is whole. The fish is sold if the log is one byte longer, or one byte shorter.
- What it did: the catalog is `(none)`, line 2 is a `damaged line` under the boat `?`, the totals leave out its 3.600 kg, and the exit code is 1. It's the same by file and by pipe, and with an ignored last column.
- A log gets that way by a cut, or by passing through a shell's `"$(cat log.csv)"`. It costs one fish, and the user is warned.

### For the owner to decide
README.md or NOTES.md names each of these gaps, so they aren't counted as bugs. Each was seen, and could hurt a user. The worst is first.

1. **Fish after a header in another order are sold at the wrong weight.** Join a log that has `weight_g` before `length_mm` onto a usual one. Its mackerel of 401 g and 355 mm is sold as 355 g, since the swapped numbers still suit each other. The header is inspected as a fish and the exit code is 1, but nothing says that the later lines were misread. Should such a log be refused?
2. **The packing list can destroy the log.** `cat log.csv | fishlots … --packing-list log.csv` replaces it with no warning, and so does naming the log as `<(cat log.csv)`. Should it refuse to replace a file that isn't a packing list?
3. **A log that's overwritten in place during a run gives a report of both versions,** with no warning, if it's no shorter than before. A run is brief, and this one was paused to see it. A log that's shortened is refused, and one that's appended to or renamed over is read as it was. Should a run check that the file didn't change?
4. **Names that look alike split a boat.** `René` with its accent typed in two ways gets two lots and two rows of totals that can't be told apart, with no warning.
5. **One cut goes unnoticed.** Under `…,caught_at,temp_c,belt`, a last line that's cut from `…,2,5,3` to `…,2,5` is sold as grade E at 2 °C, with exit code 0. At 2.5 °C it's an A.
6. **In landing order, the catalog and the late lots can disagree on who landed first,** which is NOTES.md's open question. Line 2 has no boat, and A lands before B. Once a decision gives line 2 to B, the catalog has A and then B, and the late lots have B and then A.
