# Reviews

The owner has answered both of these. The bug is fixed, a mark is passed on (question 1), and questions 2, 6 and 12 got notes. The rest are settled as the program behaves.

## 2027-01-06, at bfc0d8b
One small bug in the command, and none in the library. Below, `roast` is the built command with `--dry-end 150 --browning-end 196`, unless another threshold is given.

### Tried
- 1,500 drawn recordings with ties, gaps, repeated times, wild readings, marks and varied settings, on negative and Unix clocks. Events, summaries, phases and rates matched a separate brute-force model. Each gave the same events when cut short or with every row doubled, and with no mark printed exactly what the build before `--first-crack` does.
- One wild or empty reading at every row of the three samples. No event was gained or lost.
- A mark in each phase, on each side of the thresholds and the dump, twice, and on skipped rows.
- Odd CSV: byte-order marks, line ends, quotes, other encodings, look-alike and doubled columns, a file given twice. Odd words and extreme options. A link, a live pipe, a named pipe, and `--curve` piped into itself.
- Both library examples in README.md.
- A 24-hour day at ten readings a second took 0.5 s, or 3 s with `--curve`. Eight hours at a hundred took 2 s, or 70 s with `--curve`, in line with README.md.

### Bug
**1. A number too large for a float stops the replay (minor, and unlikely from a real probe).**
- Input: `sed 's/^400,162.5/400,1e400/' samples/marked.csv | roast`
- Right answer: the row is noted and left out, and all four events are printed, as with `1e308`. NOTES.md says "Any number outside the range is unbelievable, however large, even `inf`."
- It printed two events and `line 42: temperature: must be a number`, and exited with 1.

### For the owner to decide
These follow the written rules, but could hurt. The first five use samples/marked.csv with `--browning-end 205 --first-crack FC --summary`, whose true development ratio is 22.7.

1. **Should a mark on a skipped row get a note?** If the logger writes the press on a row of its own (`570,192.1,` and then `571,,FC`), the ratio is 6.1, with no note. The same happens if the marked row repeats a time, as about half would in a log of two readings a second stamped in whole seconds. The only note there is about the first repeat, at line 3.
2. **Should the sheet say that a batch had no mark?** With `--browning-end` set high, as README.md advises, a forgotten press gives 6.1 with no note, where a threshold of 196 gives 18.2. So does a WORD that matches nothing, such as `fc`.
3. **Should a mark count after `--browning-end`?** This is the first open question in NOTES.md. With `--browning-end 188`, a guess that's 4° low, the mark gets a note and the ratio is 25.8. That's the error that the ticket set out to remove, and with item 2 it means that no threshold suits both marked and unmarked batches.
4. **Should a second press correct the first?** A stray `FC` at 400 s gives 48.5. The note is on the real mark.
5. **Should a mark be able to hide the dump?** Use `--browning-end 215`, move the mark to 730 s, and make the later readings 170. There's no row, and the note "found no dump". Without the mark there's a row.
6. **Should a day that's out of step get a note?** `roast samples/day.csv --day --summary --rest 4m` loses batches 2 and 3, and prints a row for the empty drum, with a total of 3:20, and no note. A gap over the first dump (no rows from 710 s to 870 s) does the same with the usual rest, and makes batch 1's total 14:20 in place of 11:00. Only the gap is noted.
7. **Should a lone quote swallow rows?** Ditto marks (`"`) in the event cells at 560 s and 580 s of samples/marked.csv make one cell of all between them, so two readings and the mark are lost. Only the gap is noted.
8. **Should README.md's `log_sheet` example catch `OutOfOrder`?** The text says to catch both failures, but the example catches one. One repeated reading after a dump made it fail, and lose the row that it had.
9. **Is `abc,,` a bad line?** NOTES.md says that an unreadable time is one "whatever its temperature", and also that a row with an empty temperature is skipped. It's skipped.

The limits that earlier tickets accepted still give wrong events without warning: an open door, a 2° bounce in the beans' fall, a dump before the turn, `--is-charged` after the turn, and a failed probe that sends a believable 32 for the whole hold. A time far in the future stops the replay at the next row. Noise in every third reading hides the dump, with the note "found no dump".

## 2027-01-06, second review, at 3373be7
No new bug. This one looked where the first didn't, and `roast` means the same. The code hasn't changed, so the bug and the questions above still stand.

### Tried
- 1,200 made-up noisy roasts with known answers, in Celsius and Fahrenheit, with quick and sluggish probes, in whole degrees and tenths, read every 0.5 s to 15 s. Each got all four events, at worst 18 s from the truth.
- How far one wrong reading moves the log sheet, with nine values at every row of the samples. It was at most 20 s, 5° and 3.2 points of a share with a reading every 10 s, and 8 s, 2.8° and 0.9 points with one every 2 s.
- The samples cut short at every byte. No event was invented or misdated. A last temperature that's cut short is used as it stands, which changed an event's by 0.2°.
- Every note of up to five letters, spaces, quotes, commas and line breaks, against another CSV reader. Wherever the two differed, the command stopped at a bad line. Also rows inside a note, unnamed columns, NUL bytes, a row over 1 MiB (a bad line), and other spellings of numbers.
- A full disk, closed standard streams, a folder, odd file names, options with no value, and a live pipe that's silent for over five minutes, even in the middle of a row.
- 1,000 equal batches in nine million readings. They got equal rows in 3.6 s, with no more memory than ten batches took.
- src/roast/ copied into a new project, as README.md says. Its tests pass there, and a detector copied in mid-roast goes on without affecting the original.

### For the owner to decide
These follow the written rules, but give wrong figures with no note that says so. The worst is first.

10. **Is raising `--max-gap` enough for a log kept by hand?** It's all that README.md advises, but at a reading every 30 s a plain dump can be missed.
    - Input: `awk -F, 'NR==1 || $1%30==0' samples/day.csv | roast --max-gap 1m --day --summary`
    - Batch 2 reads 206.5, 179.8, 153.9 and 175.5 across its dump, and that isn't announced. Batch 3's charge is taken for it, so batch 2 has a total of 15:00 and a development ratio of 33.3, in place of 11:30 and 15.9. Batch 3 is lost.
    - Adding `--drift 5` finds all three. With a reading every 60 s and the usual drift, none of the six ways to thin the sample gave one right row.
11. **Should a drum that's cooling to its charge temperature move the charge?** If it loses over 15° a minute, the charge is dated where that cooling began. README.md's limits don't mention this.
    - Input: samples/marked.csv, with its rows before 60 s replaced by a minute at 231.7° and then two minutes of cooling at 16° a minute.
    - The charge is two minutes early, at 231.7°. The total is 13:00 and the ratio 15.4, in place of 11:00 and 18.2.
    - Cooling at 10 °C a minute gives the right row in Celsius, but the same wrong times in Fahrenheit, though settings.stet says that the defaults suit both.
12. **Should a recording that starts at the charge give a charge temperature?** A logger that's started as the beans go in has no stretch before the fall, so the charge is taken from partway down it.
    - `roast samples/marked.csv --summary --from 60` begins with the row `60,199.7,Charge`, and gives a charge at 1:10 and 165.8°. samples/roast.csv from 0 s gives 184.8°, where its first row has 199.7°. `--is-charged` gives the right time and no temperature, but README.md advises it only in case too little of the fall is there.
    - Starting one stretch early, as README.md allows, leaves no room for a bad reading. With `--from 50` on samples/day.csv, a noisy 150 at 60 s becomes the charge temperature. A -1 there loses the charge, and `--day --summary` prints two rows for the empty drum and none of the three batches. Only the reading and its gap are noted.
13. **Should two readings confirm each other across a probe's failure?** The code guards against a loose probe that misreads as it drops out and as it comes back, but only if it's out for longer than `--max-gap`. A shorter failure counts toward the hold.
    - Input: `sed -E 's/^(358|364),.*/\1,120/; s/^(360|362),.*/\1,-1/' samples/roast.csv | roast`
    - It gives a dump at 5:56, and never the real one at 11:00. The same two misreadings side by side change nothing. Rule 9 in NOTES.md requires this, so changing it would mean changing that rule.
