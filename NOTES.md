# Notes

## Rules that must always hold
In a day, the rules on events hold for each batch and its own readings.

1. An event that I've been told about is never changed or taken back.
2. Replaying the start of a roast gives exactly the events that the whole roast had announced by then.
3. One noisy reading is never mistaken for the turning point, a threshold or the dump. Nor is a dip before the beans go in taken for the turning point, or their going in for the dump, unless that dip is a sharp fall of 25° itself, and the detector is given it.
4. Each event comes at most once, and in order: turning point, end of drying, end of browning, dump. Only the dump can skip any. None is dated before the one that it follows, or after its own announcement.
5. A reading that's refused changes nothing, though the command may pass on the mark of one that repeats a time.
6. Apart from a mark, evidence is readings that agree for the whole of the hold, with no gap among them.
7. The detector never stays silent: an event is announced as soon as there is evidence for it.
8. An ordinary roast gets all four events, close to when they really happened.
9. Unbelievable readings, however many and wherever they come, change nothing: events, rates and phases are exactly those of the same roast without them.
10. Sending any row twice in a row, marked or not, changes no event, so a noisy reading never confirms itself.
11. No batch affects another: each gets exactly the events and summary, apart from its number, that its own readings would get alone.
12. In every summary the three lengths add up to the total, and any shares to exactly 100.0.
13. Stop a day anywhere, and its events and summaries are exactly those that the whole day had given by then.
14. An end of browning that comes from a mark has exactly the marked reading's time and temperature.
15. A roast with no mark gets exactly the events, curve and summary that it got before there were marks.
16. With `--first-crack`, every batch that leaves browning does so at a mark, or else gets the note that it had no first crack.

## Other rules
- A reading announces at most one event. If several are due, as when the turning point is above a threshold, they come with the readings that follow. The exception is a marked reading that confirms the end of drying, which announces that and then the end of browning.
- A mark is used only while the batch is browning. It's unused before the end of drying has been announced, or after `--browning-end` has, and a second one in a batch does nothing, unless the first was too early. If the marked reading also confirms `--browning-end`, the mark wins. If it confirms the dump, the dump wins (rule 7).
- A reading whose mark isn't used counts like any other. The command notes each such mark on standard error, with the phase and the reading's line, even if the mark was passed on from another.
- An empty row with the time of the marked reading just before it, such as `570,,FC` after `570,192.1,FC`, is the same press, and passes nothing on. With any other time, or none that can be read, it passes its mark on.
- A mark that's being passed on waits through any unbelievable readings (rule 9). Without `--from`, one that comes before the first reading passes to that.
- A batch that's dumped before its drying has ended never leaves browning, so it gets no note that it had no first crack.
- The WORD of `--first-crack` is taken as it's given, so one with spaces around it marks nothing.
- The fall of a dump is measured from a stretch that ends with the reading that announced the last event, or a later one. A dump comes first if a threshold is due with the same reading.
- Unless it comes from a mark, an event's temperature is a level that its whole stretch reached: the highest reading for the turning point, and the lowest for the others.
- If several stretches are equally low, the first is the turning point.
- A threshold that's passed in a gap is dated just after the gap, or missed if the readings are below it again by then. A turning point in a gap is dated at the lower side.
- A dump in a gap is dated just before it. If slow cooling explains what was lost in the gap, the dump is dated just after it, or missed if the fall is over.
- Noise that gets into every stretch holds events back for as long as it lasts, and one that's over by then is missed.
- A rise of 2° that lasts the hold is the turning point, even partway down the beans' fall. The rest of that fall is then the dump.
- An early dump skips the thresholds that weren't reached, and they're never announced.
- A dump before the turning point isn't announced, and no turn is refused as too late or too cold. So if the empty drum heats up again, it gets a turning point and both thresholds.
- Told that the beans are in when the readings start after the turn, the detector announces a false turning point at the start, and then any threshold that's already passed. The later events are right.
- The times of believable readings are trusted, even one far in the future. The library refuses the earlier ones that follow it, and the command stops at the first.
- Unless it's told to follow a day, a detector follows one batch. After the dump it announces nothing, but still gives the rate of rise.
- In a day, the next batch begins with the first reading used that's at least the rest after the dump was announced. It begins in preheating, whatever `--is-charged` says, and no earlier reading is evidence for it. `--rest` does nothing without `--day`.
- The rate of rise, gaps, and the rules on unbelievable, repeated and earlier readings run on unbroken between batches. So a whole day gets one note for its repeated times.
- A detector's events, charge and summary are those of its current batch, and it forgets them when the next begins.
- The charge is dated as a dump is, even in a gap. If the beans were in already, it has the time of the first reading used, and no temperature.
- A summary cuts each event's time since the charge to whole seconds, and takes its lengths and shares from those. A batch with no dump has no summary, and with no rows `--summary` prints no header.
- A time since the charge stops at about 36,000 years, which is all that a `Duration` holds.
- There's no rate of rise until the readings cover the smoothing time with one to spare at each end, at first and after a gap.
- The threshold for drying has to be below the one for browning, and the minimum temperature below the maximum.
- The command rounds temperatures to a thousandth of a degree, ignores other columns, and skips blank lines. A row with an empty temperature is skipped whatever its time cell holds.
- A row needs as many cells as the header, and only one column may be called `time` or `temperature`. A cell that begins with a quote runs to its closing quote, even on a later line.
- The command notes the first of each run of unbelievable readings, with its line and temperature. Any believable reading ends a run, even one that's skipped for its time.
- Any number outside the range is unbelievable, however large, even `1e400` or `inf`. So is `NaN`, in any letter case and with or without a sign. The note shows a number that's too large for a float as `Infinity` or `-Infinity`. Text that's no number, such as `1e400x`, is a bad line. A time that can't be read is a bad line, even with an unbelievable temperature.
- The beans are taken to go in at the first deep, sharp fall, unless the detector is told that they're in already. In a recording that missed their going in, that's the dump.
- With `--from`, the replay begins with the first believable reading at or after that time. No reading before that one gets a note, even an unbelievable one at a later time. Once it has begun, a time before `--from` is an earlier time like any other.
- The command stops at the first bad line, and the events that it has printed stand.
- The command notes each gap on standard error, and says there if the whole recording has no turning point, or its last batch has one but no dump, unless a bad line stopped it. It advises `--is-charged` only for a start at the charge or during the beans' fall. No note changes the exit code.
