# Notes

## Rules that must always hold
In a day, the rules on events hold for each batch and its own readings.

1. An event that I've been told about is never changed or taken back. Stop a roast or a day anywhere, and its events and summaries are exactly those that the whole of it had given by then.
2. Each event comes at most once, and in order: turning point, end of drying, end of browning, dump. Only the dump can skip any. None is dated before the one that it follows, or after its own announcement.
3. Apart from a mark, evidence is readings that agree for the whole of the hold, with no gap among them. So one noisy reading is never mistaken for the turning point, a threshold or the dump.
4. A dip before the beans go in is never taken for the turning point, nor their going in for the dump, unless that dip is a sharp fall of 25° itself, and the detector is given it.
5. An event is announced as soon as there is evidence for it, and an ordinary roast gets all four, close to when they really happened.
6. A reading that's refused changes nothing, though the command may pass on the mark of one that repeats a time. So however many unbelievable readings come, and wherever, events, rates and phases are exactly those of the same roast without them. And sending any row twice in a row, marked or not, changes no event, so a noisy reading never confirms itself.
7. No batch affects another: each gets exactly the events and summary, apart from its number, that its own readings would get alone.
8. In every summary the three lengths add up to the total, and any shares to exactly 100.0.
9. An end of browning that comes from a mark has exactly the marked reading's time and temperature.
10. With `--first-crack`, every batch that leaves browning does so at a mark, or else gets the note that it had no first crack.

## Other rules
These are the ones that neither SPEC.md nor README.md gives.

### Events
- A reading announces at most one event, unless it's marked and confirms the end of drying. If several are due, they come with the readings that follow. A dump comes before a threshold or a mark that's due with the same reading, and a mark before `--browning-end`.
- Unless it comes from a mark, an event's temperature is a level that its whole stretch reached: the highest reading for the turning point, and the lowest for the others.
- If several stretches are equally low, the first is the turning point.
- The fall of a dump is measured from a stretch that ends with the reading that announced the last event, or a later one.
- Unless the detector is told that the beans are in, the first deep, sharp fall is the charge. In a recording that missed their going in, that's the dump.
- A threshold that's passed in a gap is dated just after the gap, or missed if the readings are below it again by then. A turning point in a gap is dated at the lower side.
- A dump or a charge in a gap is dated just before it. If slow cooling explains what was lost in the gap, it's dated just after, or missed if the fall is over.
- Noise that gets into every stretch holds events back for as long as it lasts, and one that's over by then is missed.
- The threshold for drying has to be below the one for browning, and the minimum temperature below the maximum.

### Marks
- A mark that's too early doesn't stop a later one in the batch from being used.
- A reading whose mark isn't used counts like any other. The note has the phase and that reading's line, even if the mark was passed on from another.
- An empty row with the time of the marked reading just before it, such as `570,,FC` after `570,192.1,FC`, is the same press, and passes nothing on. With any other time, or none that can be read, it passes its mark on.
- A mark that's being passed on waits through any unbelievable readings. Without `--from`, one that comes before the first reading passes to that.
- A batch that's dumped before its drying has ended never leaves browning, so it gets no note that it had no first crack.
- The WORD of `--first-crack` is taken as it's given, so one with spaces around it marks nothing.

### Days and summaries
- Unless it follows a day, a detector announces nothing after the dump, but still gives the rate of rise. `--rest` does nothing without `--day`.
- Only a reading that's used can begin a batch, and no earlier one is evidence for it. The rate of rise, gaps, and the rules on unbelievable, repeated and earlier readings run on unbroken between batches.
- A summary takes its lengths and shares from the times since the charge once they've been cut to whole seconds. Those stop at about 36,000 years, which is all that a `Duration` holds.
- With no rows, `--summary` prints no header.

### Reading a recording
- The command rounds temperatures to a thousandth of a degree, ignores other columns, and skips blank lines.
- A row needs as many cells as the header, and only one column may be called `time` or `temperature`. A cell that begins with a quote runs to its closing quote, even on a later line.
- A time that can't be read is a bad line, even with an unbelievable temperature, but not with an empty one.
- A number is unbelievable, and not a bad line, however large it is, even `1e400` or `inf`. So is `NaN`, in any letter case and with or without a sign. Text that's no number, such as `1e400x`, is a bad line.
- With `--from`, no reading before the first that's used gets a note, even an unbelievable one at a later time. Once the replay has begun, a time before `--from` is an earlier time like any other.

### Notes on standard error
- The first of each run of unbelievable readings gets a note, with its line and temperature. A number that's too large for a float is shown as `Infinity` or `-Infinity`. Any believable reading ends a run, even one that's skipped for its time.
- Each gap gets a note.
- Unless a bad line stopped it, a recording gets a note if it has no turning point at all, or its last batch has one but no dump. The notes advise `--is-charged` only for a start at the charge or during the beans' fall.
