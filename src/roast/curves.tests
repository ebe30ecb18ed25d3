// Made-up roasts, for tests.
import ./readings { Degrees, Reading }

// Returns a reading every `step`, along straight lines between corners of (seconds, degrees).
pub fn curve(corners: [(Int, Int)], step: Duration = 1s) -> List<Reading> {
  var readings = List<Reading>(), time = corners[0].0 * 1s
  for i in 1..corners.size {
    (start, from) = corners[i - 1]
    (end, to) = corners[i]
    while time <= end * 1s {
      gained = (to - from) * (time.ms() - start * 1000) / (end - start)
      readings.push(Reading { time, temperature: Degrees(from) + Degrees.units(gained) })
      time += step
    }
  }

  readings
}

// The beans go in at 0 s, turn at 80 s, pass 150 at 260 s and 196 at 536 s, and are dumped at 644
// s.
pub fn ordinary_roast(step: Duration = 1s) -> List<Reading> {
  corners = [
    (-30, 200),
    (0, 200),
    (20, 130),
    (60, 94),
    (80, 90),
    (260, 150),
    (644, 214),
    (704, 130),
  ]
  curve(corners, step)
}

pub fn with_noise_at(
  take readings: List<Reading>,
  index: Int,
  temperature: Degrees,
) -> List<Reading> {
  readings[index].temperature = temperature
  readings
}

// Leaves out the readings that are strictly between two times.
pub fn with_gap(readings: [Reading], from: Duration, to: Duration) -> List<Reading> {
  readings.filter(reading => not (from < reading.time < to))
}
