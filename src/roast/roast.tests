import ./curves { curve, ordinary_roast, with_gap, with_noise_at }

const usual = Settings {}

fn detector_after(readings: [Reading], settings: Settings = usual) -> Detector {
  var detector = Detector(settings)
  for reading in readings { detector.add(reading) }
  detector
}

fn events_in(readings: [Reading], settings: Settings = usual) -> List<Event> {
  detector_after(readings, settings).events
}

// ## The turning point

test "the turning point is dated at the bottom, and announced once the rise has held" {
  expect events_in(ordinary_roast())[0]
    == Event { kind: :turning_point, time: 79.5s, temperature: 90.4, announced: 91s }
}

test "a flat bottom is dated where the fall stopped" {
  events = events_in(curve([(0, 200), (60, 90), (90, 90), (120, 100)]))
  expect events[0].time == 61.5s
}

test "a drum that wanders as it preheats has no turning point" {
  detector =
    detector_after(curve([(0, 20), (600, 240), (900, 190), (920, 200), (930, 185), (990, 200)]))
  expect detector.events == [] and detector.phase() == :preheating
}

test "a recording that starts after the fall needs to be told that the beans are in" {
  readings = ordinary_roast().filter(reading => reading.time >= 60s)
  expect events_in(readings) == []
  expect events_in(readings, Settings { ..usual, is_charged: true })[0].time == 79.5s
}

test "one noisy reading in a fall isn't a turning point" {
  falling = curve([(0, 200), (20, 130), (40, 120), (50, 120)], each(1s, 5s))
  noisy = with_noise_at(falling, each(0..falling.size), each(0, 100, 125, 9999))
  expect events_in(noisy) == []
}

test "a burst of noise that's shorter than the hold isn't a turning point" {
  var readings = curve([(0, 200), (20, 130), (60, 100)], 100ms)
  level: Degrees = each(0, 500)
  for i in 300..330 { readings[i].temperature = level }
  expect events_in(readings) == []
}

// ## Gaps and refused readings

test "noise on both sides of a gap doesn't confirm itself" {
  var readings = with_gap(curve([(0, 200), (20, 130), (80, 100)]), 30s, 46s)
  readings = with_noise_at(with_noise_at(readings, 30, 0), 31, 0)
  expect events_in(readings) == []
}

test "a gap is a wait that's longer than max_gap" {
  expect detector_after([]).gap_before(1h) is none
  detector = detector_after([Reading { time: 5s, temperature: 200 }])
  expect detector.gap_before(20s) is none
  expect detector.gap_before(20.001s) == 15.001s
}

test "a reading that isn't later than the last is refused, and changes nothing" {
  var detector = detector_after(curve([(0, 200), (10, 190)]))
  before = detector
  time = each(10s, 9s, -1h)
  expect detector.add(Reading { time, temperature: 0 }) fails OutOfOrder { latest: 10s, .. }
  expect detector == before
}
