# Reviews

## 2027-01-06, at bfc0d8b
One small bug in the command, and none in the library. Below, `roast` is the built command with `--dry-end 150 --browning-end 196`, unless another threshold is given.

### Tried
- 1,500 drawn recordings with ties, gaps, repeated times, wild readings, marks and varied settings, on negative and Unix clocks. Events, summaries, phases and rates matched a separate brute-force model. Each gave the same events when cut short or with every row doubled, and with no mark printed exactly what the build before `--first-crack` does.
- One wild or empty reading at every row of the three samples. No event was gained or lost.
- A mark in each phase, on each side of the thresholds and the dump, twice, and on skipped rows.
- Odd CSV: byte-order marks, line ends, quotes, other encodings, look-alike and doubled columns, a file given twice. Odd words and extreme options. A link, a live pipe, a named pipe, and `--curve` piped into itself.
- Both library examples in README.md.
- A 24-hour day at ten readings a second took 0.5 s, or 3 s with `--curve`. Eight hours at a hundred took 2 s, or 70 s with `--curve`, in line with README.md.

### Bug
**1. A number too large for a float stops the replay (minor, and unlikely from a real probe).**
- Input: `sed 's/^400,162.5/400,1e400/' samples/marked.csv | roast`
- Right answer: the row is noted and left out, and all four events are printed, as with `1e308`. NOTES.md says "Any number outside the range is unbelievable, however large, even `inf`."
- It printed two events and `line 42: temperature: must be a number`, and exited with 1.

### For the owner to decide
These follow the written rules, but could hurt. The first five use samples/marked.csv with `--browning-end 205 --first-crack FC --summary`, whose true development ratio is 22.7.

1. **Should a mark on a skipped row get a note?** If the logger writes the press on a row of its own (`570,192.1,` and then `571,,FC`), the ratio is 6.1, with no note. The same happens if the marked row repeats a time, as about half would in a log of two readings a second stamped in whole seconds. The only note there is about the first repeat, at line 3.
2. **Should the sheet say that a batch had no mark?** With `--browning-end` set high, as README.md advises, a forgotten press gives 6.1 with no note, where a threshold of 196 gives 18.2. So does a WORD that matches nothing, such as `fc`.
3. **Should a mark count after `--browning-end`?** This is the first open question in NOTES.md. With `--browning-end 188`, a guess that's 4° low, the mark gets a note and the ratio is 25.8. That's the error that the ticket set out to remove, and with item 2 it means that no threshold suits both marked and unmarked batches.
4. **Should a second press correct the first?** A stray `FC` at 400 s gives 48.5. The note is on the real mark.
5. **Should a mark be able to hide the dump?** Use `--browning-end 215`, move the mark to 730 s, and make the later readings 170. There's no row, and the note "found no dump". Without the mark there's a row.
6. **Should a day that's out of step get a note?** `roast samples/day.csv --day --summary --rest 4m` loses batches 2 and 3, and prints a row for the empty drum, with a total of 3:20, and no note. A gap over the first dump (no rows from 710 s to 870 s) does the same with the usual rest, and makes batch 1's total 14:20 in place of 11:00. Only the gap is noted.
7. **Should a lone quote swallow rows?** Ditto marks (`"`) in the event cells at 560 s and 580 s of samples/marked.csv make one cell of all between them, so two readings and the mark are lost. Only the gap is noted.
8. **Should README.md's `log_sheet` example catch `OutOfOrder`?** The text says to catch both failures, but the example catches one. One repeated reading after a dump made it fail, and lose the row that it had.
9. **Is `abc,,` a bad line?** NOTES.md says that an unreadable time is one "whatever its temperature", and also that a row with an empty temperature is skipped. It's skipped.

The limits that earlier tickets accepted still give wrong events without warning: an open door, a 2° bounce in the beans' fall, a dump before the turn, `--is-charged` after the turn, and a failed probe that sends a believable 32 for the whole hold. A time far in the future stops the replay at the next row. Noise in every third reading hides the dump, with the note "found no dump".
