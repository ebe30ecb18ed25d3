// Smooths the rate of rise.
import ./readings { Degrees, Reading, has_no_gap }
import ./settings { Settings }

// The first and last readings only help to judge their neighbors, and aren't on the line. So they
// don't count toward the smoothing time, or the line could be as short as two readings are close.
internal const margin = 1

// From `start` on there's no gap, and the readings between the first and the last cover the
// smoothing time.
internal spec fn can_start_at(start: Int, seen: [Reading], settings: Settings) -> Bool {
  0 <= start <= seen.size - 4
    and seen[seen.size - 2].time - seen[start + 1].time >= settings.smoothing
    and has_no_gap(seen, seen[start].time, seen[seen.size - 1].time, settings.max_gap)
}

// Returns the slope, in degrees a minute, of the least-squares line through the readings, whose
// times have to increase. One spike would tilt that line for as long as it's among them, so each
// temperature is first replaced by the median of itself and its two neighbors.
internal fn degrees_per_minute(readings: [Reading]) -> F64 {
  require readings.size >= 4  // A line needs two points.

  // Times are measured from a nearby origin, so that large timestamps lose no precision.
  origin = readings[1].time
  points = List.filled_by(readings.size - 2, i => Point {
    minutes: (readings[i + 1].time - origin).float_seconds() / 60.0,
    degrees: F64(
      median(readings[i].temperature, readings[i + 1].temperature, readings[i + 2].temperature)
    ),
  })

  slope(points)
}

data Point { minutes: F64, degrees: F64 }

fn slope(points: [Point]) -> F64 {
  var total_minutes = 0.0
  for point in points { total_minutes += point.minutes }
  mean_minutes = total_minutes / F64(points.size)

  var covariance = 0.0, variance = 0.0
  for point in points {
    offset = point.minutes - mean_minutes
    covariance += offset * (point.degrees - points[0].degrees)
    variance += offset * offset
  }

  covariance / variance
}

fn median(a: Degrees, b: Degrees, c: Degrees) -> Degrees { max(min(a, b), min(max(a, b), c)) }
