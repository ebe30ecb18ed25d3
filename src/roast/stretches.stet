// The evidence for an event is always a comparison of stretches of readings, and it has to hold for
// every reading in them. A stretch has at least two, so no one reading can decide anything.
import ./readings { Degrees, Reading }

// Two or more readings in a row, all of which lie between `low` and `high`.
internal data Stretch { first: Reading, last: Reading, low: Degrees, high: Degrees }

internal data Fall { from: Stretch, to: Stretch }

// The stretch begins and ends with readings that were seen, and its bounds hold for all in between.
internal spec fn Stretch.is_part_of(self, seen: [Reading]) -> Bool {
  @first.time < @last.time and seen.has(@first) and seen.has(@last) and every reading in seen {
    if @first.time <= reading.time <= @last.time { @low <= reading.temperature <= @high }
  }
}

// Neither of its ends is later than the other's. The two may overlap, or be the same.
internal spec fn Stretch.is_no_later_than(self, other: Stretch) -> Bool {
  @first.time <= other.first.time and @last.time <= other.last.time
}

// It has at least the readings of `other`, and ends with the same one.
internal spec fn Stretch.covers(self, other: Stretch) -> Bool {
  @first.time <= other.first.time
    and @last.time == other.last.time
    and @low <= other.low
    and other.high <= @high
}

internal fn Stretch.of(readings: [Reading]) -> Stretch? {
  claim (result is not none) == (readings.size >= 2)
  claim if result is some(stretch) {
    stretch.first == readings[0]
      and stretch.last == readings[readings.size - 1]
      and every reading in readings { stretch.low <= reading.temperature <= stretch.high }
  }

  claim if result is some(stretch) {
    readings.any(reading => reading.temperature == stretch.low)
      and readings.any(reading => reading.temperature == stretch.high)
  }

  [first, .., last] = readings else return none

  var low = first.temperature, high = first.temperature
  for reading in readings {
    low = min(low, reading.temperature)
    high = max(high, reading.temperature)
  }

  Stretch { first, last, low, high }
}

internal fn Stretch.middle(self) -> Duration { @first.time + (@last.time - @first.time) / 2 }

// Is every reading here at least `rise` above every reading in `earlier`?
internal fn Stretch.has_risen_from(self, earlier: Stretch, rise: Degrees) -> Bool {
  i128(@low.units) - i128(earlier.high.units) >= i128(rise.units)
}

// Is every reading here below every reading in `earlier` by at least `fall`, on top of what cooling
// by `drift` each minute would explain?
internal fn Stretch.has_plunged_from(
  self,
  earlier: Stretch,
  fall: Degrees,
  drift: Degrees,
) -> Bool {
  lost =
    without_drift(earlier.low, earlier.first.time, drift) - without_drift(@high, @last.time, drift)
  lost >= without_drift(fall, 0s, drift)
}

// Would a plunge be at least as deep from here as from `earlier`? It's enough to remember the one
// stretch that wins this comparison, since any plunge from another is a plunge from it too.
internal fn Stretch.is_higher_edge_than(self, earlier: Stretch, drift: Degrees) -> Bool {
  without_drift(@low, @first.time, drift) >= without_drift(earlier.low, earlier.first.time, drift)
}

const micros_per_minute = 60_000_000

// Adds back what cooling by `drift` each minute would have taken since time zero. The result is
// scaled up so that it's exact, and is only good for comparing with others like it.
fn without_drift(temperature: Degrees, time: Duration, drift: Degrees) -> i128 {
  i128(temperature.units) * micros_per_minute + i128(drift.units) * i128(time.micros())
}
