import ./curves { curve, ordinary_roast, with_gap, with_noise_at }
import ./driver { events_in, usual }

fn detector_after(readings: [Reading], settings: Settings = usual) -> Detector {
  var detector = Detector(settings)
  for reading in readings { detector.add(reading) }
  detector
}

fn kinds_in(readings: [Reading]) -> List<EventKind> { events_in(readings).map(event => event.kind) }

test "an ordinary roast has all four events" {
  expect events_in(ordinary_roast()) == [
    Event { kind: :turning_point, time: 79.5s, temperature: 90.4, announced: 91s },
    Event { kind: :dry_end, time: 260s, temperature: 150, announced: 263s },
    Event { kind: :browning_end, time: 536s, temperature: 196, announced: 539s },
    Event { kind: :dump, time: 644s, temperature: 213.5, announced: 656s },
  ]
}

test "the phases follow one another" {
  var detector = Detector(usual), seen = List<Phase>()
  for reading in ordinary_roast() {
    detector.add(reading)
    seen.push(detector.phase())
  }

  seen.dedup()
  expect seen == Phase.all
}

// ## The charge

test "the charge is dated by the last stretch before its fall, once the beans are known to be in" {
  var detector = Detector(usual)
  for reading in curve([(-30, 197), (0, 200), (60, 90), (600, 210), (660, 120)]) {
    detector.add(reading)
    expect detector.charge()
      == if reading.time < 20s { none } else { Charge { time: 0s, temperature: 199.7 } }
  }
}

test "beans that were in already are charged at the first reading that's used" {
  var detector = Detector(Settings { ..usual, is_charged: true })
  expect detector.add(Reading { time: 0s, temperature: 10_000 }) fails Unbelievable { .. }
  expect detector.charge() is none
  for reading in ordinary_roast()[40..] {
    detector.add(reading)
    expect detector.charge() == Charge { time: 10s, temperature: none }
  }
}

// ## The turning point

test "a flat bottom is dated where the fall stopped" {
  events = events_in(curve([(0, 200), (60, 90), (90, 90), (120, 100)]))
  expect events[0].time == 61.5s
}

test "a drum that wanders as it preheats has no turning point" {
  detector =
    detector_after(curve([(0, 20), (600, 240), (900, 190), (920, 200), (930, 185), (990, 200)]))
  expect detector.events == [] and detector.phase() == :preheating
}

test "a dip before the beans go in isn't the bottom of the turning point" {
  events = events_in(curve([(-900, 100), (-600, 60), (0, 200), (60, 90), (120, 110)]))
  expect events.map(event => (event.kind, event.time)) == [(:turning_point, 61.5s)]
}

test "a recording that starts after the fall needs to be told that the beans are in" {
  readings = ordinary_roast().filter(reading => reading.time >= 60s)
  expect events_in(readings) == []
  expect events_in(readings, Settings { ..usual, is_charged: true })[0].time == 79.5s
}

test "one noisy reading in a fall isn't a turning point" {
  falling = curve([(0, 200), (20, 130), (40, 120), (50, 120)], each(1s, 5s))
  noisy = with_noise_at(falling, each(0..falling.size), each(0, 100, 125, 9999))
  expect events_in(noisy) == []
}

test "a burst of noise that's shorter than the hold isn't a turning point" {
  var readings = curve([(0, 200), (20, 130), (60, 100)], 100ms)
  level: Degrees = each(0, 500)
  for i in 300..330 { readings[i].temperature = level }
  expect events_in(readings) == []
}

// ## The thresholds

test "one noisy reading doesn't reach a threshold" {
  readings = curve([(0, 200), (60, 90), (100, 149), (120, 149)], 5s)
  expect kinds_in(with_noise_at(readings, each(20..readings.size), each(150, 9999)))
    == [:turning_point]
}

test "a threshold that's crossed twice is announced once" {
  readings = curve([(0, 200), (60, 90), (240, 155), (340, 145), (400, 160)])
  expect kinds_in(readings) == [:turning_point, :dry_end]
}

test "thresholds that are below the turning point come straight after it" {
  events = events_in(curve([(0, 300), (60, 200), (120, 230)]))
  expect events.map(event => (event.kind, event.announced))
    == [(:turning_point, 70s), (:dry_end, 71s), (:browning_end, 72s)]
}

// ## The dump

test "one noisy reading isn't a dump" {
  readings = curve([(0, 200), (60, 90), (90, 100), (150, 88)], each(1s, 15s))
  noisy = with_noise_at(readings, each(0..readings.size), each(-200, 0, 140, 9999))
  expect not kinds_in(noisy).has(:dump)
}

test "a roast that stalls and cools slowly hasn't been dumped" {
  readings = curve([(0, 200), (60, 90), (400, 180), (700, 110)])
  expect kinds_in(readings) == [:turning_point, :dry_end]
}

test "an early dump skips the thresholds for good, and a second batch is ignored" {
  readings = curve([(0, 200), (60, 90), (200, 140), (230, 90), (600, 220), (660, 90), (900, 200)])
  expect kinds_in(readings) == [:turning_point, :dump]
}

// ## The limits that README.md gives

test "an open door passes for the beans going in, unless the detector is made after it" {
  readings = curve([(0, 200), (30, 200), (60, 160), (90, 200), (150, 200), (210, 90), (240, 100)])
  expect kinds_in(readings) == EventKind.all
  expect kinds_in(readings[120..]) == [:turning_point]
}

test "a dump before the turn isn't announced, and the reheating drum gets a turning point" {
  expect kinds_in(curve([(0, 200), (30, 120), (60, 40), (900, 40), (1500, 200)]))
    == [:turning_point, :dry_end, :browning_end]
}

test "a bounce in the beans' fall is the turning point, and the rest of the fall is the dump" {
  readings = curve([(0, 200), (20, 130), (25, 130), (26, 132), (30, 132), (60, 90), (400, 200)])
  expect kinds_in(readings) == [:turning_point, :dump]
}

test "saying that the beans are in after the turn gives a false turning point" {
  readings = ordinary_roast().filter(reading => reading.time >= 200s)
  expect events_in(readings, Settings { ..usual, is_charged: true }).map(event => event.time)
    == [201.5s, 260s, 536s, 644s]
}

test "a drum that cools faster than the drift before the beans go in dates the charge early" {
  readings = curve([(-180, 232), (-120, 232), (0, 200), (60, 90)])
  expect detector_after(readings).charge()?.time == -120s
  expect detector_after(readings, Settings { ..usual, drift: 27 }).charge()?.time == 0s
}

test "two misreadings on either side of a short probe failure confirm each other" {
  misread = with_noise_at(with_noise_at(ordinary_roast(), 330, 120), 333, 120)
  expect kinds_in(misread) == EventKind.all
  expect kinds_in(with_gap(misread, 300s, 303s)) == [:turning_point, :dry_end, :dump]
}

test "a time that's far in the future is trusted" {
  var detector = detector_after(curve([(0, 200), (10, 190)]))
  detector.add(Reading { time: 1000h, temperature: 189 })
  expect detector.add(Reading { time: 12s, temperature: 188 }) fails OutOfOrder { .. }
}

// ## The rate of rise

fn has_rate(readings: [Reading], expected: F64, tolerance: F64 = 1e-9) -> Bool {
  detector_after(readings).rate_of_rise() is some(found) and (found - expected).abs() <= tolerance
}

test "a steady change has its own rate, whatever the pace and the clock" {
  start = each(0, -500, 1_800_000_000)
  gain = each(24, 0, -120)
  readings = curve([(start, 150), (start + 120, 150 + gain)], each(100ms, 1s, 15s))
  expect has_rate(readings, F64(gain) / 2.0)
}

test "uneven times don't bend the rate" {
  readings = with_gap(with_gap(curve([(0, 100), (60, 112)]), 35s, 42s), 50s, 53s)
  expect has_rate(readings, 12.0)
}

// Both of these roasts gain about 12° a minute.
test "an extra entry in a log that's kept by hand doesn't stall the rate" {
  readings = [(360s, 166), (390s, 172), (420s, 178), (421s, 178), (450s, 184)].map(
    ((time, degrees)) => Reading { time, temperature: Degrees(degrees) }
  )
  detector = detector_after(readings, Settings { ..usual, max_gap: 1m })
  expect detector.rate_of_rise() is some(rate) and (rate - 12.0).abs() <= 0.5
}

test "two quick readings between long waits don't make the rate soar" {
  readings = curve([(0, 160), (60, 172)]) + [
    Reading { time: 75s, temperature: 175 },
    Reading { time: 75.1s, temperature: 175.25 },
    Reading { time: 90.1s, temperature: 178 },
  ]
  expect has_rate(readings, 12.0, tolerance: 0.5)
}

test "the rate forgets what's older than the smoothing time" {
  expect has_rate(curve([(0, 100), (60, 130), (90, 133), (91, 133)]), 6.0)
  expect has_rate(curve([(0, 100), (60, 130), (75, 131), (76, 131)]), 17.0, tolerance: 0.01)
}

test "a probe that reads whole degrees still gives a smooth rate" {
  readings = curve([(0, 100), (120, 120)])
    .map(reading => Reading { ..reading, temperature: Degrees(reading.temperature.to_int(:down)) })
  expect has_rate(readings[..each(33..readings.size)], 10.0, tolerance: 1.0)
}

test "one wild reading barely moves the rate" {
  readings = curve([(0, 100), (35, 107)])
  expect has_rate(
    with_noise_at(readings, each(0..readings.size), each(-9999, 9999)),
    12.0,
    tolerance: 0.2,
  )
}

test "there's no rate until the readings cover the smoothing time, at first or after a gap" {
  readings = with_gap(curve([(0, 100), (120, 124)]), 40s, 60s)
  var detector = Detector(usual)
  for reading in readings {
    detector.add(reading)
    expect (detector.rate_of_rise() is not none)
      == (32s <= reading.time <= 40s or reading.time >= 92s)
  }
}

// ## Gaps and refused readings

test "a threshold that's passed in a gap is dated just after it, and a dump just before" {
  events = events_in(with_gap(with_gap(ordinary_roast(), 240s, 280s), 630s, 690s))
  expect events.map(event => event.time) == [79.5s, 280s, 536s, 630s]
}

test "a dump in a long gap is dated after it if the fall goes on, and is otherwise missed" {
  events = events_in(with_gap(ordinary_roast(), 560s, 650s))
  expect events.map(event => event.time) == [79.5s, 260s, 536s, 653s]

  readings = curve([(0, 200), (60, 90), (400, 180), (460, 130), (720, 130)])
  expect kinds_in(readings) == [:turning_point, :dry_end, :dump]
  expect kinds_in(with_gap(readings, 390s, 690s)) == [:turning_point, :dry_end]
}

test "slow cooling in a long gap isn't a dump" {
  readings = with_gap(curve([(0, 200), (60, 90), (400, 180), (700, 130)]), 400s, 690s)
  expect kinds_in(readings) == [:turning_point, :dry_end]
}

test "noise on both sides of a gap doesn't confirm itself" {
  var readings = with_gap(curve([(0, 200), (20, 130), (80, 100)]), 30s, 46s)
  readings = with_noise_at(with_noise_at(readings, 30, 0), 31, 0)
  expect events_in(readings) == []
}

test "a gap is a wait that's longer than max_gap" {
  expect detector_after([]).gap_before(1h) is none
  detector = detector_after([Reading { time: 5s, temperature: 200 }])
  expect detector.gap_before(20s) is none
  expect detector.gap_before(20.001s) == 15.001s
}

test "a reading that isn't later than the last is refused, and changes nothing" {
  var detector = detector_after(curve([(0, 200), (10, 190)]))
  before = detector
  time = each(10s, 9s, -1h)
  expect detector.add(Reading { time, temperature: 0 }) fails OutOfOrder { latest: 10s, .. }
  expect detector.events == before.events and detector.latest == before.latest
  expect detector.evidence == before.evidence and detector.trend == before.trend
  expect detector.phase() == before.phase() and detector.tracker.baseline == before.tracker.baseline
}

test "a reading from 1 to 600 is believable, and any other is refused whatever its time" {
  var detector = Detector(Settings { dry_end: 150, browning_end: 196 })
  detector.add(Reading { time: 0s, temperature: 1 })
  detector.add(Reading { time: 1s, temperature: 600 })
  wild = Reading { time: each(0s, 1s, 2s, 1h), temperature: each(0.999, 600.001) }
  expect detector.add(wild) fails Unbelievable { .. }
  expect detector.latest == 1s
}

// ## A day

const all_day = Settings { ..usual, is_day: true }

// The ordinary roast's dump is announced at 656 s, and its readings end at 704 s.
test "the next batch begins with the first reading that's used once the rest is over" {
  var detector =
    detector_after(ordinary_roast(), Settings { ..all_day, is_charged: each(false, true) })
  detector.add(Reading { time: 715.999s, temperature: 130 })
  expect detector.add(Reading { time: 716s, temperature: 10_000 }) fails Unbelievable { .. }
  expect detector.batch == 1 and detector.phase() == :cooling

  detector.add(Reading { time: each(716s, 1h), temperature: 130 })
  expect detector.batch == 2 and detector.phase() == :preheating
  expect detector.events == [] and detector.charge() is none
  expect detector.add(Reading { time: 715s, temperature: 130 }) fails OutOfOrder { .. }
}

// Three batches of 600 s, whose beans go in at 0 s, 720 s and 1440 s. Each dump's fall takes 60 s.
fn charges_and_dumps(rest: Duration) -> List<(Int, Int)> {
  batch = [(0, 200), (60, 90), (600, 210), (660, 130), (700, 200)]
  corners = [0, 720, 1440].flat_map(start => batch.map(((time, level)) => (start + time, level)))
  var detector = Detector(Settings { ..all_day, rest }), found = List<(Int, Int)>()
  for reading in curve([(-30, 200)] + corners) {
    if detector.add(reading) is not none and detector.summary() is some(row) {
      found.push((row.charge.time.seconds(), (row.charge.time + row.total).seconds()))
    }
  }

  found
}

test "a missed or a false fall puts the later batches out of step" {
  expect charges_and_dumps(60s) == [(0, 600), (720, 1320), (1440, 2040)]

  // The beans go in during the rest, so their dump passes for a charge, and the next charge for a
  // dump.
  expect charges_and_dumps(170s) == [(0, 600), (1320, 1440)]

  // The rest is over while the drum is still falling, and that passes for a charge too.
  expect charges_and_dumps(5s) == [(0, 600), (621, 720), (737, 1320), (1341, 1440), (1457, 2040)]
}

// ## The summary

test "there's a summary from the dump's announcement until the next batch begins" {
  expected = Summary {
    batch: 1,
    charge: Charge { time: 0s, temperature: 200 },
    turn: 79s,
    turn_temperature: 90.4,
    drying: 260s,
    browning: 276s,
    developing: 108s,
    total: 644s,
    dump_temperature: 213.5,
    shares: Shares { drying: 40.4, browning: 42.8, developing: 16.8 },
  }

  var detector = Detector(all_day)
  for reading in ordinary_roast() + curve([(705, 130), (730, 130)]) {
    detector.add(reading)
    expect detector.summary() == if 656s <= reading.time < 716s { expected } else { none }
  }
}

test "a batch that's over within a second has no shares" {
  readings = curve([(0, 100), (2, 100), (4, 120), (6, 120), (8, 50)])
    .map(reading => Reading { ..reading, time: reading.time / 10 })
  detector = detector_after(readings, Settings { ..usual, is_charged: true, hold: 100ms })
  expect detector.summary() is some(row) and row.total == 0s and row.shares is none
}

test "a batch that's longer than a Duration can hold still adds up" {
  readings = ordinary_roast().map(reading => Reading {
    ..reading,
    time: reading.time + (if reading.time < 400s { -1 } else { 1 }) * 1_000_000_000_000s,
  })

  expect detector_after(readings).summary() is some(row)
    and [row.drying, row.developing, row.total] == [260s, 0s, 1_152_921_504_606s]
    and row.drying + row.browning == row.total
    and row.shares == Shares { drying: 0, browning: 100, developing: 0 }
}

// ## A marked first crack
// The ordinary roast announces the end of drying at 263 s, and of browning at 539 s.

fn crack_at(time: Duration, temperature: Degrees) -> Event {
  Event { kind: :browning_end, time, temperature, announced: time }
}

test "browning ends at the marked reading, even one that confirms a threshold" {
  crack = each(crack_at(263s, 150.5), crack_at(500s, 190), crack_at(539s, 196.5))
  var expected = events_in(ordinary_roast())
  expected[2] = crack
  expect events_in(ordinary_roast(), cracks: [crack.time]) == expected
}

test "a mark before drying has ended, or after browning has, changes nothing" {
  time = each(-30s, 50s, 91s, 262s, 540s, 656s, 700s)
  expect events_in(ordinary_roast(), cracks: [time]) == events_in(ordinary_roast())
}

test "of several marks, the first that comes while browning is used" {
  expect events_in(ordinary_roast(), cracks: [200s, 500s, 501s, 530s])
    == events_in(ordinary_roast(), cracks: [500s])
}

test "a noisy marked reading gives its own temperature, and causes no dump" {
  noise: Degrees = each(0, 9999)
  var expected = events_in(ordinary_roast())
  expected[2] = crack_at(500s, noise)
  expect events_in(with_noise_at(ordinary_roast(), 530, noise), cracks: [500s]) == expected
}

test "a dump comes first if the marked reading confirms it" {
  readings = curve([(0, 200), (60, 90), (400, 180), (460, 60)])
  events = events_in(readings)
  expect events[2].kind == :dump and events_in(readings, cracks: [events[2].announced]) == events
}

test "the dump's fall is measured from a stretch that ends at the mark or later" {
  readings = curve([(0, 200), (60, 90), (390, 180), (400, 180), (405, 165), (460, 165)])
  expect events_in(readings, cracks: [400s])[2..]
    == [crack_at(400s, 180), Event { kind: :dump, time: 400s, temperature: 180, announced: 407s }]

  // Too little of the fall is left after this mark.
  expect events_in(readings, cracks: [403s])[2..] == [crack_at(403s, 171)]
}

test "a mark just after a gap needs no stretch, and no dump is dated before it" {
  readings = with_gap(curve([(0, 200), (60, 90), (400, 180), (460, 60)]), 400s, 420s)
  expect events_in(readings)[2].time == 400s
  expect events_in(readings, cracks: [420s])[2..]
    == [crack_at(420s, 140), Event { kind: :dump, time: 423s, temperature: 134, announced: 432s }]
}

test "a refused reading takes its mark with it" {
  var detector = detector_after(ordinary_roast()[..531])
  expect detector.add_first_crack(Reading { time: 500s, temperature: 190 }) fails OutOfOrder { .. }
  wild = Reading { time: 501s, temperature: 10_000 }
  expect detector.add_first_crack(wild) fails Unbelievable { .. }
  for reading in ordinary_roast()[531..] { detector.add(reading) }
  expect detector.events == events_in(ordinary_roast())
}
