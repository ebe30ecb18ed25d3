# Roast curve event detector

A Stet library that splits a coffee roast into phases from live bean temperatures, and never revises an event that it has announced. A small command replays a recorded roast through it.

## The command

    stet build -o tmp/roast
    tmp/roast samples/roast.csv --dry-end 150 --browning-end 196

The sample is a made-up roast with two wild readings in it. One is a zero, which gets a note on standard error. It prints:

      1:18  turning point     98.8°  announced at 1:48
      4:46  end of drying    150.2°  announced at 4:50
      9:02  end of browning  196.2°  announced at 9:06
     11:00  dump             209.2°  announced at 11:12

A recording is CSV with a header, and the columns `time` (in seconds) and `temperature`. With no file, it's read from standard input, and each event is printed as soon as it's known. Half of the sample gives the first two lines, and a note that it found no dump:

    head -n 180 samples/roast.csv | tmp/roast --dry-end 150 --browning-end 196

A row with the same time as the last reading that was used is skipped, and only the first such row in a recording gets a note on standard error. An earlier time is a bad line.

`--from SECONDS` says when you were ready, as a number in the time column, which may be negative. The replay begins with the first believable reading at or after that time, and `--is-charged` speaks of that reading. Those before it are skipped in silence, in any order, though a bad line there still stops the command. Times stay on the recording's clock.

`--curve` prints every reading with its rate of rise and phase instead. That takes a second or two for a roast at a hundred readings a second, and minutes at a thousand. `--help` lists the other settings. The exit code is 1 for a bad line, and 2 for a wrong option or a file that can't be read.

## The library

Copy src/roast/ into your program's src/. It does no input or output, and doesn't read the clock.

```stet
import ./roast/roast { Degrees, Detector, Reading, Settings, Unbelievable }

fn main() {
  var detector = Detector(Settings { dry_end: 150, browning_end: 196 })
  for second in 0..400 {
    temperature = Degrees(if second < 55 { 200 - 2 * second } else { 90 + (second - 55) / 3 })
    announced = detector.add(Reading { time: second * 1s, temperature })
      catch Unbelievable(_) { continue }
    if announced is some(event) {
      Console.print("{event.kind} at {event.time}, {event.temperature}°")
    }
  }

  if detector.rate_of_rise() is some(rate) {
    Console.print("{detector.phase()}, at {rate.to_fixed(0)}° a minute")
  }
}
```

`add` fails with `Unbelievable` if a reading's temperature is out of range, whatever its time, and otherwise with `OutOfOrder` if it isn't later than the last. Neither changes anything, so catch them and go on. `detector.events` has all the events so far. For a probe that gives floats, use `Degrees.from_float(x, :half_even)`.

## How it decides

Evidence is always a *stretch*: the latest readings, at least two of them, over at least 3 s. A condition has to hold for every reading in the stretch, so a spike can move an event by a few readings, but is never enough for one. All of these numbers are settings.

| What | When it's confirmed | Its time |
|-|-|-|
| The beans go in (not an event) | a sharp fall of 25° | |
| Turning point | a stretch is 2° above the lowest one since the beans went in | the middle of the lowest stretch |
| End of drying, end of browning | a stretch is at or above your threshold | the start of that stretch |
| Dump | a sharp fall of 8°, after the turning point | the end of the last stretch before the fall |

- **A sharp fall** is what's lost beyond 15° a minute, so a roast that stalls or cools slowly isn't taken for a dump.
- **The rate of rise** is the slope of a least-squares line through 30 s of readings, each replaced by the median of itself and its neighbors. So the line ends one reading before the newest. Events don't wait for it.
- **A gap** is more than 15 s with no reading. Nothing is filled in. The stretch and the rate start afresh, and the phase is kept. For a log that was kept by hand, raise `--max-gap`.
- **If the recording starts during the beans' fall,** pass `--is-charged` in case too little of the fall is in it. The first rise is then taken for the turning point.
- **A believable reading** is from `--min-temperature` (1°) to `--max-temperature` (600°), both included. Any other, including `NaN`, is left out as if it had never been sent, so it has no row in `--curve`, and a long run of them makes a gap. If your probe sends a number in that range when it fails, such as 32, narrow the range.

## Limits

- **An open door can pass for the beans going in.** If the empty drum falls sharply by 25° as it preheats, all four events are wrong, and the readings can't settle that. Give `--from` a time when the drum had recovered, at least a stretch before the beans went in. A caller of the library makes a new `Detector` when the roaster is ready, and gives it only the readings from then on.
- **An early dump** skips the thresholds that weren't reached.
- **A dump before the turning point** isn't announced, and no turn is refused as too late or too cold. So the empty drum gets a turning point if it heats up again.
- **A bounce of 2° that lasts the hold** is the turning point, even partway down the beans' fall. The rest of that fall is then the dump.
- **`--is-charged` on a start after the turn** gives a false turning point. So does a start before the fall, if the drum is warming.
- **Times are trusted,** even one far in the future. The readings that follow it are then out of order.

## What's proved and what's tested

Proved of the library, for any readings and settings. Stretches, gaps and rates are made of just the readings that weren't refused.
- **Events are final.** An announced event is never changed or removed. Wherever you stop a roast, its events are exactly those that the whole roast had announced by then.
- **They're in order.** Each comes at most once. The turning point is first, and browning never ends unless drying has. No event is dated before the one that it follows, and each is dated before its own announcement.
- **They rest on evidence.** Each event, and the beans going in, has the stretches that the table asks for, from its own phase. Those last the hold and have no gap, so a shorter burst of noise is never a whole stretch. No stretch from the beans going in to the turning point's announcement was lower than the turning point.
- **No one reading is enough for an event.** Leave out any reading that you like, and some of the others still show the sharp fall of the beans going in, the rise after the turning point, the threshold being reached, or the sharp fall of the dump. That may be just one reading at each level, so two noisy readings can be enough if they last the hold. The bottom that they show is no earlier than the beans' fall, unless you said that they were in already, and the dump's fall begins no earlier than the date of any other event.
- **The detector never stays silent.** Once a phase has the stretches that the table asks for, the reading that completes them ends that phase. For a threshold, that reading has to come after the one that announced the event before. A fall has to start from a stretch that ends no earlier than that one.
- **An ordinary roast gets all four events,** if its stretches fall sharply, turn, pass both thresholds and fall sharply again, and do none of those out of turn.
- **Unbelievable readings change nothing.** Events, rates and phases are exactly those of the same roast without them, and no event has an unbelievable temperature.
- A reading is refused exactly when it's unbelievable or isn't later than the last. The failure says which, and nothing changes. So a reading that's sent twice in a row counts once.
- There's a rate of rise exactly when the latest readings have no gap, and cover the smoothing time with one to spare at each end.
- Adding a reading and asking for the rate of rise never panic.

The proofs stop at the readings. They don't say that a sharp fall really was the beans going in or being dumped, that a believable reading is true, or that noise leaves any clean stretch.

Only tested:
- The events' exact times, and the exact temperatures of the thresholds and the dump. Each is proved to be dated within a stretch that confirms it, but not which stretch if several do, or where in it for the turning point. They're compared with a plain model on drawn readings, with ties and gaps.
- That the default settings suit a roast. On made-up noisy roasts, each event has to be within 15 s of the truth. No recording from a real roaster has been tried.
- The value of the rate of rise. It's compared with a plain model after every reading, at uneven times and across gaps, and with the true rate of the made-up roasts and of steady climbs, however their readings are spaced.
- That the detector's memory doesn't grow with the roast.
- All of the command, including its notes and which rows it skips for a repeated time or `--from`. Drawn recordings print the same events and curve with any rows sent again, and with any readings before the start.

Checked at run time: that settings are valid, when they're made.
