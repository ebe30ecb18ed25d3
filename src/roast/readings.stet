// Readings, and the window that keeps the latest of them.

// A temperature or a difference between two, on whichever scale the probe uses.
pub type Degrees = Decimal(3)

// `time` is measured from any moment that the caller likes, and may be negative.
pub data Reading { time: Duration, temperature: Degrees }

// The fewest of the latest readings that last at least `span`, not counting `margin` of them at
// each end. They're the ones in `kept` from `start` on.
internal type Window {
  pub readonly span: Duration,
  pub readonly margin: Size,
  kept: List<Reading> = [],
  start: Size = 0,
} where start <= kept.size

internal fn Window.new(span: Duration, margin: Size) -> Window { Window { span, margin } }

internal fn Window.readings(self) -> [Reading] { @kept[@start..] }

// Adds a reading, which has to be later than the others, and forgets those no longer needed.
internal fn Window.push(edit self, reading: Reading) {
  claim is_suffix(@readings(), (old self).readings() + [reading])
  claim @is_enough(@readings()) or @readings() == (old self).readings() + [reading]
  claim @readings().is_empty() or not @is_enough(@readings()[1..])
  claim @span == old @span and @margin == old @margin

  @kept.push(reading)
  while @start < @kept.size and @is_enough(@kept[@start + 1..]) { @start += 1 }

  // Removing from the front moves all the rest, so it's only done once half of them are stale.
  if @start > @kept.size / 2 { @kept.remove_range(0, replace(edit @start, 0)) }
}

internal fn Window.clear(edit self) { self = Window.new(@span, @margin) }

internal fn Window.is_full(self) -> Bool { @is_enough(@readings()) }

fn Window.is_enough(self, readings: [Reading]) -> Bool {
  last = readings.size - 1 - @margin
  @margin < last and readings[last].time - readings[@margin].time >= @span
}

// It has the latest of the readings that were seen, with no gap among them. It has no more than it
// needs, and if it has too few, that's because there are no more since the start or the last gap.
internal spec fn Window.follows(self, seen: [Reading], max_gap: Duration) -> Bool {
  held = @readings()
  start = seen.size - held.size
  is_suffix(held, seen)
    and if held.is_empty() {
      seen.is_empty()
    } else {
      has_no_gap(seen, held[0].time, seen[seen.size - 1].time, max_gap)
        and not @is_enough(held[1..])
        and (@is_enough(held) or start == 0 or seen[start].time - seen[start - 1].time > max_gap)
    }
}

internal spec fn is_suffix(part: [Reading], whole: [Reading]) -> Bool {
  part.size <= whole.size and part == whole[whole.size - part.size..]
}

internal spec fn is_in_order(readings: [Reading]) -> Bool {
  every i, earlier in readings {
    every j, later in readings {
      if i < j { earlier.time < later.time }
    }
  }
}

// Between these two times, no reading came more than `max_gap` after the one before it.
internal spec fn has_no_gap(
  seen: [Reading],
  from: Duration,
  to: Duration,
  max_gap: Duration,
) -> Bool {
  every i in 1..seen.size {
    if from <= seen[i - 1].time and seen[i].time <= to {
      seen[i].time - seen[i - 1].time <= max_gap
    }
  }
}
