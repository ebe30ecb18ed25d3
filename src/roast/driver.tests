// Gives a roast to a detector, for tests.
import ./roast { Detector, Event, Reading, Settings }

// The range is wide, so that the wild readings in tests aren't just left out.
pub const usual = Settings {
  dry_end: 150,
  browning_end: 196,
  min_temperature: -9999,
  max_temperature: 9999,
}

// Returns the events of one batch as they were announced, and expects the detector to have kept
// just those. `cracks` has the times of the marked readings.
pub fn events_in(
  readings: [Reading],
  settings: Settings = usual,
  cracks: [Duration] = [],
) -> List<Event> {
  var detector = Detector(settings), announced = List<Event>()
  for reading in readings {
    announced += detector.feed(reading, cracks.has(reading.time))
  }

  expect detector.events == announced
  announced
}
