// Readings, and the window that keeps the latest of them.

// A temperature or a difference between two, on whichever scale the probe uses.
pub type Degrees = Decimal(3)

// `time` is measured from any moment that the caller likes, and may be negative.
pub data Reading { time: Duration, temperature: Degrees }

// The fewest of the latest readings that number at least `count` and last at least `span`.
internal type Window { count: Size, span: Duration, pub readonly readings: List<Reading> = [] }

internal fn Window.new(count: Size, span: Duration) -> Window { Window { count, span } }

// Adds a reading, which has to be later than the others, and forgets those no longer needed.
internal fn Window.push(edit self, reading: Reading) {
  @readings.push(reading)

  var stale = 0
  while stale < @readings.size and @is_enough(@readings[stale + 1..]) { stale += 1 }
  @readings.remove_range(0, stale)
}

internal fn Window.clear(edit self) { @readings.clear() }

internal fn Window.is_full(self) -> Bool { @is_enough(@readings) }

fn Window.is_enough(self, readings: [Reading]) -> Bool {
  [first, .., last] = readings else return false
  readings.size >= @count and last.time - first.time >= @span
}
