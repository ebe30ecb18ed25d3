# Roast curve event detector

This program tells a coffee roaster where each phase of a roast begins, from the bean temperatures alone. It takes the readings one at a time, and never revises an event that it has announced. It's a Stet library, with a small command that replays a recorded roast, or a whole day of them, and fills in a log sheet.

A batch starts with the *charge*, when the beans go into the hot drum and the reading falls. Four events follow:

1. The *turning point* is where the reading stops falling.
2. The *end of drying* is where it reaches a temperature that you choose, with `--dry-end`.
3. The *end of browning* is where it reaches a second one, `--browning-end`. The beans are *developing* from then on.
4. The *dump* is the sharp fall when the beans are let out.

## Replaying a roast

Run these from the top of the project, to build the command and replay a made-up roast:

    stet build -o tmp/roast
    tmp/roast samples/roast.csv --dry-end 150 --browning-end 196

It prints when each event happened, and when there was enough evidence to announce it:

      1:18  turning point     98.8°  announced at 1:48
      4:46  end of drying    150.2°  announced at 4:50
      9:02  end of browning  196.2°  announced at 9:06
     11:00  dump             209.2°  announced at 11:12

The sample has two wild readings, and neither fools it. One is a zero, which gets a *note*. That's a line on standard error about something that you may want to check, and it never changes the exit code.

A recording is CSV with a header, and the columns `time` (in seconds) and `temperature`. With no file, it's read from standard input, and each event is printed as soon as it's known. Half of the sample gives the first two lines, and a note that it found no dump:

    head -n 180 samples/roast.csv | tmp/roast --dry-end 150 --browning-end 196

`--curve` prints every reading instead, with its phase and its *rate of rise*, the degrees that it gains in a minute. That takes a second or two for a roast at a hundred readings a second, and minutes at a thousand. `--help` lists the other settings.

The command stops at the first bad line with exit code 1, and the events that it has printed stand. The exit code is 2 for a wrong option or a file that can't be read.

## Filling in a log sheet

`--summary` prints CSV in place of the events, and gives a batch its row as soon as its dump is announced. It can't be given with `--curve`. `--day` follows one batch after another, and not just the first. This sample is a made-up day of three:

    tmp/roast samples/day.csv --dry-end 150 --browning-end 196 --day --summary

It prints:

    batch,charge,charge_temperature,turn,turn_temperature,drying,browning,developing,total,dump_temperature,drying_share,browning_share,developing_share
    1,1:00,199.2,1:25,98.8,4:50,4:10,2:00,11:00,208.3,43.9,37.9,18.2
    2,15:20,199.3,1:25,96.8,5:10,4:30,1:50,11:30,207.6,44.9,39.2,15.9
    3,30:10,199.6,1:15,100.0,4:40,4:10,1:40,10:30,207.3,44.4,39.7,15.9

- **`charge`** is when the beans went in, on the recording's clock.
- **`turn` and `total`** are the times from the charge to the turning point and the dump, cut to whole seconds.
- **`drying`, `browning` and `developing`** run from the charge to the end of drying, on to the end of browning, and on to the dump. An early dump ends its phase, and the later ones are `0:00`.
- **The shares** are percentages of `total`, so `developing_share` is the development ratio. What had passed at each phase's end is rounded, halves up, so three equal phases give 33.3, 33.4 and 33.3. They're empty if `total` is `0:00`.

Without `--summary`, a day's events stay on the recording's clock, under their batch's number. The same day begins:

    batch 1
      2:25  turning point     98.8°  announced at 3:00
      5:50  end of drying    151.2°  announced at 6:00
     10:00  end of browning  196.0°  announced at 10:10
     12:00  dump             208.3°  announced at 12:20
    batch 2
     16:45  turning point     96.8°  announced at 17:20

The next batch begins with the first reading that's at least `--rest` (60s) after a dump was announced, and it then waits for its own charge. In a day, `--curve` gains a last column, `batch`. A last batch with no turning point is just the drum cooling off, and gets no note.

## Marking first crack

*First crack* is when you hear the beans begin to pop. If your logger writes a word in its `event` column when you press a key for it, that's a *mark*, and `--first-crack WORD` ends browning there. This made-up sample has the row `570,192.1,FC`:

    tmp/roast samples/marked.csv --dry-end 150 --browning-end 205 --first-crack FC

It prints:

      2:25  turning point     98.8°  announced at 3:00
      5:50  end of drying    151.2°  announced at 6:00
      9:30  end of browning  192.1°  announced at 9:30
     12:00  dump             208.3°  announced at 12:20

The cell has to be exactly WORD, in the same letter case, apart from spaces around it. The header needs exactly one column called `event`. The marked row is the first `developing` one in `--curve`, and `--summary` counts development from it. With `--day`, each batch has its own mark.

- **Set `--browning-end` above any first crack that you expect.** A batch with no mark yet ends browning there, and that's never taken back, so a mark that comes afterward is too late.
- **A batch whose browning is ended by `--browning-end` or by the dump gets a note** then, with its number and the words "no first crack". So a forgotten press, or a mistyped WORD, doesn't pass for a real one.
- **A mark is used only while the batch is browning.** One that comes before the end of drying is announced, after browning has ended, or with or after the dump's announcement changes nothing, and gets a note on standard error.

## When a recording starts too late or too early

The command finds the charge by the fall that follows it, so a recording should start a little before the beans go in. Two options help when it doesn't. In a day, both speak only of batch 1.

`--is-charged` says that the beans are already in at the first reading used. That reading gives the charge its time, the charge has no temperature, and the first rise is taken for the turning point.

- **Pass it if your logger is started at the charge.** Otherwise the charge's time and temperature come from partway down the fall. With `--summary`, batch 1's row gets a note that the "charge may be late" if it's at most `--max-gap` (15s) after the first reading used, and 5° or more below it.
- **Pass it if the recording starts during the beans' fall,** in case too little of the fall is left to be noticed.

`--from SECONDS` says when you were ready, as a number in the time column, which may be negative. The replay begins with the first reading at or after that time that can be used. Those before it are skipped in silence, in any order, though a bad line there still stops the command. Times stay on the recording's clock.

## Rows that aren't used

- **An unbelievable reading is left out.** A reading is *believable* from `--min-temperature` (1°) to `--max-temperature` (600°), both included. Any other, including `NaN`, is treated as if it had never been sent, so it has no row in `--curve`. If your probe sends a number in that range when it fails, such as 32, narrow the range.
- **A row with an empty temperature is skipped.**
- **A row with the same time as the last reading that was used is skipped.** Only the first such row in a recording gets a note. An earlier time is a bad line.

Any of these rows may have a mark:

- **The mark of a row that's skipped for an empty temperature or a repeated time passes to the next reading that's used,** even after a gap. So the press can have a row of its own, such as `571,,FC`. That reading counts as marked in every way, once, however many marks reach it. A row that repeats the time of a marked reading passes nothing on.
- **An unbelievable reading takes its mark with it,** and each such mark gets a note.
- **A mark is dropped in silence** if it comes before the replay has begun by `--from`, or has no reading left to pass to.

## How it decides

Apart from a mark, evidence is always a *stretch*: the latest readings, at least two of them, over at least the *hold*, which is 3 s. A condition has to hold for every reading in the stretch, so a spike can move an event by a few readings, but is never enough for one. All of these numbers are settings, and none is converted if your probe reads Fahrenheit.

| What | When it's confirmed | Its time |
|-|-|-|
| The charge, when the beans go in (not an event) | a sharp fall of 25° | the end of the last stretch before the fall |
| Turning point | a stretch is 2° above the lowest one since the beans went in | the middle of the lowest stretch |
| End of drying, end of browning | a stretch is at or above your threshold | the start of that stretch |
| End of browning, by a mark | at once | that of the marked reading |
| Dump | a sharp fall of 8°, after the turning point | the end of the last stretch before the fall |

- **A sharp fall** is what's lost beyond the *drift*, which is 15° a minute, so a roast that stalls or cools slowly isn't taken for a dump.
- **The rate of rise** is the slope of a least-squares line through 30 s of readings, each replaced by the median of itself and its neighbors. So the line ends one reading before the newest. Events don't wait for it.
- **A gap** is more than 15 s with no reading. A long run of unbelievable readings makes one too. Nothing is filled in. The stretch and the rate start afresh, and the phase is kept.
- **A log that's kept by hand** needs a higher `--max-gap`, and may need a lower `--drift` too. With a reading every 30 s, the usual drift can hide a dump, so try `--max-gap 1m --drift 5`.

## Limits

- **An open door can pass for the beans going in.** If the empty drum falls sharply by 25° as it preheats, all four events are wrong, and the readings can't settle that. Give `--from` a time when the drum had recovered, at least a stretch before the beans went in. A caller of the library makes a new `Detector` when the roaster is ready, and gives it only the readings from then on.
- **A drum that cools faster than `--drift` before the beans go in dates the charge early,** where that cooling began. In Fahrenheit a gentler cooling does that, since 15 °F is only about 8 °C.
- **Two misreadings on either side of a short probe failure can confirm each other,** and so cause a false event. The failure counts toward the hold, unless it's long enough to be a gap.
- **An early dump** skips the thresholds that weren't reached, and they're never announced.
- **A mark is trusted.** A noisy marked reading gives the event its own temperature. The dump's fall is measured from a stretch that ends at the mark or later, so a mark partway down that fall can delay the dump or hide it.
- **A dump before the turning point** isn't announced, and no turn is refused as too late or too cold. So the empty drum gets a turning point and both thresholds if it heats up again.
- **A bounce of 2° that lasts the hold** is the turning point, even partway down the beans' fall. The rest of that fall is then the dump.
- **`--is-charged` on a start after the turn** gives a false turning point at the start, and then any threshold that's already passed, though the later events are right. A start before the fall gives a false turning point too, if the drum is warming.
- **Beans that go in during the rest are missed,** and so are those that go in before the new batch has a stretch. Choose a `--rest` that's over before you charge, but not until the drum has stopped falling sharply from the dump.
- **One missed or false fall can put later batches out of step.** A dump then passes for a charge, the reheating drum for a roast, and the next charge for its dump. An open door between batches can do that too. Replay the rest of the day with `--from`, which numbers its batches from 1 again.
- **A cooler empty drum gets no note.** A turning point at or above `--dry-end` gets one when it's announced, with or without `--day`, which has the batch's number and says that it "may be the empty drum". The batch still gets its events and its row. An empty drum that turns below `--dry-end` passes for a roast.
- **Times are trusted,** even one far in the future. The readings that follow it are then out of order.

## The library

Copy src/roast/ into your program's src/. It does no input or output, and doesn't read the clock.

```stet
import ./roast/roast { Degrees, Detector, OutOfOrder, Reading, Settings, Unbelievable }

fn main() {
  var detector = Detector(Settings { dry_end: 150, browning_end: 196 })
  for second in 0..400 {
    temperature = Degrees(if second < 55 { 200 - 2 * second } else { 90 + (second - 55) / 3 })
    announced = detector.add(Reading { time: second * 1s, temperature })
      catch Unbelievable(_) | OutOfOrder(_) { continue }
    if announced is some(event) {
      Console.print("{event.kind} at {event.time}, {event.temperature}°")
    }
  }

  if detector.rate_of_rise() is some(rate) {
    Console.print("{detector.phase()}, at {rate.to_fixed(0)}° a minute")
  }
}
```

`add` fails with `Unbelievable` if a reading's temperature is out of range, whatever its time, and otherwise with `OutOfOrder` if it isn't later than the last. Neither changes anything, so catch them and go on. `detector.events` has all the events so far. For a probe that gives floats, use `Degrees.from_float(x, :half_even)`.

To mark a reading as first crack, give it to `detector.add_first_crack(reading)` in place of `add`. That refuses the same readings, and returns a list of the events announced, which ends with the end of browning if the mark was used. There are two if the same reading confirms the end of drying. `detector.feed(reading, is_marked)` chooses between the two calls for you, and always returns a list.

`detector.charge()` says when the beans went in, once that's known, and `detector.summary()` gives the batch's row from the reading that announces its dump. To follow a day, set `is_day`, and `rest` if you like. `detector.batch` is then the batch's number. The events, the charge and the summary are forgotten when the next batch begins, so keep those that you want:

```stet
import ./roast/roast { Detector, OutOfOrder, Reading, Settings, Summary, Unbelievable }

fn log_sheet(readings: [Reading]) -> List<Summary> {
  var detector = Detector(Settings { dry_end: 150, browning_end: 196, is_day: true })
  var rows = List<Summary>()
  for reading in readings {
    announced = detector.add(reading) catch Unbelievable(_) | OutOfOrder(_) { continue }
    if announced?.kind == :dump and detector.summary() is some(row) { rows.push(row) }
  }

  rows
}
```

## What's proved and what's tested

These are proved of the library, for any readings, marks and settings. In a day, what's said of events holds for each batch and its own readings.
- **Events are final.** An announced event is never changed, and the detector keeps it until the next batch begins. The same goes for a charge and a summary. Wherever you stop a roast or a day, its events are exactly those that the whole of it had announced by then.
- **They're in order.** Each comes at most once. The turning point is first, and browning never ends unless drying has. No event is dated before the one that it follows, and each is dated before its own announcement, or at it if it comes from a mark.
- **A mark ends browning at exactly its reading's time and temperature,** and that reading announces it. A mark counts from the reading that announces the end of drying, unless an earlier reading announced the end of browning, or this one or an earlier one announced the dump. Any other mark changes nothing.
- **Other events rest on evidence.** Each of them, and the charge, has the stretches that the table asks for, and none of those ended before its phase began. They last the hold and have no gap, so a shorter burst of noise is never a whole stretch. The turning point is the lowest stretch from when the charge is confirmed until its own announcement.
- **No one reading is enough for an event,** unless it's marked. Leave out any reading that you like, and the others still show the charge's fall, the rise after the turning point, the threshold being reached, or the dump's fall, each in its own part of the roast. But it may take just one other reading to show that. So two noisy readings can cause an event if they last the hold, and so can one beside a true reading that has just touched the level.
- **An event is announced as soon as it has its evidence,** by the reading that completes the stretches in the table. But a threshold waits for the next reading if this one announced another event. And each announcement, even a mark's, starts the dump's fall afresh, so a dump that was already under way can be missed.
- **An ordinary roast gets all four events.** That's one whose stretches fall sharply, turn, pass both thresholds and fall sharply again, and do none of those out of turn.
- **No batch affects another's events.** Each gets exactly the events, phases, charge and summary, apart from its number, that its own readings would get alone. In a day, the next batch begins with the first reading that's the rest or more after a dump was announced. So these are the batches that the detector found, and a missed or false dump can still put them out of step with the real ones.
- **A summary adds up.** There's one exactly when the batch has a dump. Its times, temperatures and shares come from the charge and the events as described above. No length or share is negative, the lengths add up to the total, and any shares to exactly 100.0.
- **Unbelievable readings change nothing.** Events, rates and phases are exactly those of the same roast without them, and no event has an unbelievable temperature.
- A reading is refused exactly when it's unbelievable or isn't later than the last. The failure says which, and nothing changes. So a reading that's sent twice in a row counts once, and the library keeps no mark from a refused reading.
- There's a rate of rise exactly when the latest readings have no gap, and cover the smoothing time with one to spare at each end, whichever batches they're in.
- Adding a reading never panics, and nor does asking for the rate of rise, the charge or the summary.

Two things are proved of the command, for any rows once they've been read from the CSV:
- **Sending a row twice in a row changes no event,** whether or not it's marked. The second leaves the detector, and any mark that's being passed on, as the first did.
- **With `--first-crack`, a batch gets the note that it had no first crack exactly when it leaves browning other than at a mark.** The note's words, and that it reaches standard error, are only tested.

The proofs stop at the readings. They don't say that a sharp fall really was the beans going in or being dumped, that a believable reading or a mark is true, or that noise leaves any clean stretch.

The rest is only tested:
- **The exact times and temperatures** of the charge, the thresholds and the dump, and the exact time of the turning point, are compared with a plain model on drawn roasts and days, with ties, gaps and marks. A summary's figures rest on those. Each is proved to be dated within a stretch that confirms it, but not which stretch if several do.
- **The default settings** are tried on made-up noisy roasts, where each event has to be within 15 s of the truth. No recording from a real roaster has been tried.
- **The value of the rate of rise** is compared with a plain model after every reading, at uneven times and across gaps. It's also compared with the true rate of the made-up roasts and of steady climbs, however their readings are spaced. A day's is compared with the rate that one long batch would have.
- **A recording with no mark** prints the same with `--first-crack` as without, apart from the note that there was no first crack. That's tried on drawn recordings.
- **The detector's memory** doesn't grow with the roast or the day.
- **The rest of the command** is run on written cases. Those cover its other notes, how it reads options and numbers, how it writes a summary, which rows it takes as marked, where their marks go, and which rows it skips for a repeated time or `--from`. Drawn recordings print the same events, curve and summary with any rows sent again, and with any readings before the start. Drawn logs with marks on every kind of row are compared with a plain model of passing them on.

Settings are checked at run time, when they're made.

`stet prove --thorough` runs the proofs, and `stet test --thorough --scripts` runs the tests.
