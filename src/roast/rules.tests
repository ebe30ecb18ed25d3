// Tries the rules in NOTES.md on generated roasts, using only what a caller can.
import math { pi }
import random
import ./curves { with_noise_at }
import ./driver { events_in }
import ./models { Told, model_charge, model_day, model_events, model_rate, runs_in }
import ./roast {
  Degrees, Detector, Event, EventKind, OutOfOrder, Reading, Settings, Summary, Unbelievable,
}

fn believing_all(settings: Settings) -> Settings {
  Settings {
    ..settings,
    min_temperature: Degrees.units(Int.min_value()),
    max_temperature: Degrees.units(Int.max_value()),
  }
}

// ## Wild curves

// With small whole numbers, a short walk has many events and many ties.
fn wild_roast(seed: u64) -> (Settings, List<Reading>) {
  var rng = random.new(seed)
  settings = Settings {
    dry_end: Degrees(rng.between(-5, 5)),
    browning_end: Degrees(rng.between(6, 12)),
    is_charged: rng.chance(0.5),
    hold: rng.between(1, 3) * 1s,
    max_gap: 4s,
    drift: 30,
    charge_fall: 2,
    turn_rise: 1,
    dump_fall: 3,
    min_temperature: -200,  // No walk gets this far.
    max_temperature: 200,
  }

  var readings = List<Reading>(), time = -20s, level = 0, slope = -2
  for _ in 0..60 {
    time += if rng.chance(0.1) { rng.between(2, 6) * 1s } else { 1s }
    if rng.chance(0.2) { slope = rng.between(-3, 3) }
    level += slope
    noise = if rng.chance(0.1) { rng.between(-20, 20) } else { 0 }
    readings.push(Reading { time, temperature: Degrees(level + noise) })
  }

  (settings, readings)
}

// The same walk, at uneven times and far from time zero. The hold and the smoothing time may be
// shorter than the wait between readings, or longer than a gap. Quarter seconds are exact as
// floats.
fn uneven_roast(seed: u64) -> (Settings, List<Reading>) {
  (settings, walk) = wild_roast(seed)
  var rng = random.new(seed), time = rng.between(-1, 1) * 1_800_000_000s, readings = List<Reading>()
  for reading in walk {
    time += rng.between(1, if rng.chance(0.1) { 12 } else { 4 }) * 250ms
    readings.push(Reading { ..reading, time })
  }

  (
    Settings {
      ..settings,
      hold: rng.between(1, 12) * 250ms,
      smoothing: rng.between(1, 32) * 250ms,
      max_gap: rng.between(4, 10) * 250ms,
    },
    readings,
  )
}

test "replaying the start of a roast gives the events that had been announced by then" (seed: u64) {
  (settings, readings) = wild_roast(seed)
  whole = events_in(readings, settings)
  for i, reading in readings {
    expect events_in(readings[..i + 1], settings)
      == whole.filter(event => event.announced <= reading.time)
  }
}

test "events come once each and in order, and none is dated after its announcement" (seed: u64) {
  (settings, readings) = wild_roast(seed)
  events = events_in(readings, settings)
  expect events.all(event => event.time < event.announced)
  expect events.is_empty() or events[0].kind == :turning_point
  for i in 1..events.size {
    expect Int(events[i - 1].kind) < Int(events[i].kind) and events[i - 1].time <= events[i].time
  }
}

test "unbelievable readings change nothing, however many and wherever they come" (seed: u64) {
  (settings, readings) = uneven_roast(seed)
  var rng = random.new(seed), given_all = Detector(settings), spared = Detector(settings)
  for reading in readings {
    for _ in 0..(if rng.chance(0.3) { rng.between(1, 20) } else { 0 }) {
      beyond = Degrees.units(if rng.chance(0.5) { 1 } else { rng.between(1, 1_000_000) })
      temperature = if rng.chance(0.5) {
        settings.min_temperature - beyond
      } else {
        settings.max_temperature + beyond
      }

      time = reading.time + rng.between(-8, 8) * (if rng.chance(0.9) { 250ms } else { 1h })
      _ = given_all.add(Reading { time, temperature }) catch _ { none }
    }

    expect given_all.add(reading) == spared.add(reading)
    expect given_all.events == spared.events and given_all.phase() == spared.phase()
    expect given_all.rate_of_rise() == spared.rate_of_rise()
  }
}

test "no reading is too extreme" (readings: List<Reading>, settings: Settings) {
  var in_order = readings.sorted_by(reading => reading.time)
  in_order.dedup_by(reading => reading.time)
  var detector = Detector(believing_all(settings))
  for reading in in_order {
    detector.add(reading)
    expect (detector.rate_of_rise() else 0.0).is_finite()
  }
}

// ## Against the plain models

test "the detector agrees with the plain model" (seed: u64) {
  (settings, readings) = wild_roast(seed)
  expect events_in(readings, settings) == model_events(readings, settings)
}

test "it agrees at uneven times too" (seed: u64) {
  (settings, readings) = uneven_roast(seed)
  expect events_in(readings, settings) == model_events(readings, settings)
}

test "the charge agrees with the plain model" (seed: u64, is_uneven: Bool) {
  (settings, readings) = if is_uneven { uneven_roast(seed) } else { wild_roast(seed) }
  var detector = Detector(settings)
  for reading in readings { detector.add(reading) }
  expect detector.charge() == model_charge(readings, settings)
}

// The model's tests would say little if the walks stopped reaching some event.
test "the wild curves have roasts with all four events, and with early dumps" {
  is_uneven = each(false, true)
  var outcomes = Set<List<EventKind>>()
  for seed in 0..300 {
    (settings, readings) = if is_uneven { uneven_roast(u64(seed)) } else { wild_roast(u64(seed)) }
    outcomes.add(events_in(readings, settings).map(event => event.kind))
  }

  // There may be no event, or else one to three in order, with or without a dump after them.
  expect outcomes.size == 7
}

// Compares the rates after every reading. They may differ only by the rounding of floats.
fn expect_model_rates(readings: [Reading], settings: Settings) {
  var detector = Detector(settings)
  for i, reading in readings {
    detector.add(reading)
    found = detector.rate_of_rise()
    if model_rate(readings[..i + 1], settings) is some(expected) {
      expect found is some(rate) and (rate - expected).abs() <= 1e-9
    } else {
      expect found is none
    }
  }
}

test "the rate of rise agrees with the plain model" (seed: u64) {
  (settings, readings) = uneven_roast(seed)
  expect_model_rates(readings, settings)
}

// ## Whole days

// Four walks in a row, with a rest that may be shorter than the wait between readings.
fn wild_day(seed: u64) -> (Settings, List<Reading>) {
  var rng = random.new(seed), (settings, readings) = uneven_roast(seed)
  for i in 1..4 {
    (_, walk) = uneven_roast(seed +% u64(i))
    shift = readings[readings.size - 1].time + rng.between(1, 12) * 250ms - walk[0].time
    readings += walk.map(reading => Reading { ..reading, time: reading.time + shift })
  }

  (Settings { ..settings, is_day: true, rest: rng.between(1, 16) * 250ms }, readings)
}

// The times of readings to mark as first crack, in whichever phases they fall.
fn wild_cracks(seed: u64, readings: [Reading]) -> List<Duration> {
  var rng = random.new(~seed)
  readings.filter(_ => rng.chance(0.15)).map(reading => reading.time)
}

fn told_by(readings: [Reading], settings: Settings, cracks: [Duration] = []) -> Told {
  var detector = Detector(settings), told = Told {}
  for reading in readings {
    for event in detector.feed(reading, cracks.has(reading.time)) {
      told.events.push((detector.batch, event))
      if detector.summary() is some(summary) { told.summaries.push(summary) }
    }

    told.batches.push(detector.batch)
  }

  told
}

test "a day agrees with the plain model" (seed: u64) {
  (settings, readings) = wild_day(seed)
  for cracks in [List<Duration>(), wild_cracks(seed, readings)] {
    expect told_by(readings, settings, cracks) == model_day(readings, settings, cracks)
  }
}

test "each batch gets the events and summary that its own readings would get alone" (
  seed: u64,
  is_marked: Bool,
) {
  (settings, readings) = wild_day(seed)
  cracks = if is_marked { wild_cracks(seed, readings) } else { [] }
  day = told_by(readings, settings, cracks)
  for batch in Set.of(day.batches) {
    start = day.batches.count(other => other < batch)
    alone = told_by(
      readings[start..start + day.batches.count(other => other == batch)],
      Settings { ..settings, is_day: false, is_charged: settings.is_charged and batch == 1 },
      cracks,
    )

    expect day.events.filter(told => told.0 == batch) == alone.events.map(told => (batch, told.1))
    expect day.summaries.filter(row => row.batch == batch)
      == alone.summaries.map(row => Summary { ..row, batch })
  }
}

test "stop a day anywhere, and it has told what the whole day had by then" (
  seed: u64,
  is_marked: Bool,
) {
  (settings, readings) = wild_day(seed)
  cracks = if is_marked { wild_cracks(seed, readings) } else { [] }
  whole = told_by(readings, settings, cracks)
  for i, reading in readings {
    part = told_by(readings[..i + 1], settings, cracks)
    expect part.events == whole.events.filter(told => told.1.announced <= reading.time)
    expect part.summaries == whole.summaries[..part.events.count(told => told.1.kind == :dump)]
  }
}

test "a day's rate is unbroken, and no refused reading begins a batch" (seed: u64) {
  (settings, readings) = wild_day(seed)
  var day = Detector(settings), pestered = Detector(settings)
  var single = Detector(Settings { ..settings, is_day: false })
  for reading in readings {
    single.add(reading)
    expect pestered.add(reading) == day.add(reading)
    expect pestered.add(reading) fails OutOfOrder { .. }
    expect pestered.add(Reading { time: reading.time + 1h, temperature: 999 }) fails Unbelievable {
      ..,
    }

    expect pestered.batch == day.batch and pestered.summary() == day.summary()
    expect day.rate_of_rise() == single.rate_of_rise()
  }
}

// Those tests would say little if the days stopped having later batches of every kind.
test "the wild days have later batches that are dumped in each phase" {
  var lengths = Set<Int>()
  for seed in 0..50 {
    (settings, readings) = wild_day(u64(seed))
    day = told_by(readings, settings)
    for row in day.summaries.filter(row => row.batch > 2) {
      lengths.add(day.events.count(told => told.0 == row.batch))
    }
  }

  expect lengths == Set.of([2, 3, 4])
}

test "they have marks that are used with the end of drying, with no stretch, and at a dump's edge" {
  var with_dry_end = 0, with_no_stretch = 0, at_edge = 0
  for seed in 0..100 {
    (settings, readings) = wild_day(u64(seed))
    runs = runs_in(readings, settings)
    events =
      told_by(readings, settings, wild_cracks(u64(seed), readings)).events.map(told => told.1)
    for i, event in events {
      if event.time != event.announced { continue }
      if events[i - 1].announced == event.time { with_dry_end += 1 }
      if not runs.any(run => run.end() == event.time) { with_no_stretch += 1 }
      if events.get(i + 1)?.time == event.time { at_edge += 1 }
    }
  }

  expect with_dry_end > 0 and with_no_stretch > 0 and at_edge > 0
}

// ## Smoothing
// This asks what smoothing is for, and knows nothing of the method.

// If n readings are each off by e at most, a line through them that's as long as the smoothing time
// is off by no more than e * sqrt(2n) over that time. For 32 readings and an eighth of a degree,
// that's one degree.
test "small errors make a small error in the rate, however the readings are spaced" (seed: u64) {
  var rng = random.new(seed), time = 0s
  smoothing = rng.between(1, 60) * 1s
  truth = rng.between(-30, 30)
  var detector =
    Detector(believing_all(Settings { dry_end: 150, browning_end: 196, smoothing, max_gap: 1m }))
  for _ in 0..32 {
    time += rng.between(1, 60) * (rng.choice([1ms, 100ms, 1s]) else panic("there are three"))
    exact = Degrees.units(truth * time.ms() / 60)
    detector.add(Reading { time, temperature: exact + Degrees.units(rng.between(-124, 124)) })
    if detector.rate_of_rise() is some(rate) {
      expect (rate - F64(truth)).abs() * smoothing.float_seconds() / 60.0 <= 1.0
    }
  }
}

// ## Lifelike curves

// The true temperature in Celsius. The probe cools toward the beans while they warm, which makes it
// turn at 80 s. It passes 150 at 287 s and 196 at 541 s, and the beans are dumped at 660 s.
fn true_celsius(seconds: F64) -> F64 {
  if seconds <= 0.0 { return 200.0 + 3.0 * (seconds * pi / 30.0).sin() }
  if seconds > 660.0 {
    return 90.0 + (true_celsius(660.0) - 90.0) * ((660.0 - seconds) / 70.0).exp()
  }

  250.0 - 200.0 * (-seconds / 413.0).exp() + 150.0 * (-seconds / 33.0).exp()
}

table Scale  | factor: F64 | offset: F64 | dry_end: Degrees | browning_end: Degrees {
  celsius    | 1.0         | 0.0         | 150              | 196
  fahrenheit | 1.8         | 32.0        | 302              | 384.8
}

fn Scale.settings(self) -> Settings { Settings { dry_end: @dry_end, browning_end: @browning_end } }

// Each reading is off by up to half a degree Celsius.
fn lifelike_roast(seed: u64, step: Duration, scale: Scale) -> List<Reading> {
  var rng = random.new(seed)
  List.filled_by(780s / step, i => {
    time = i * step - 60s
    celsius = true_celsius(time.float_seconds()) + rng.float() - 0.5
    temperature = Degrees.from_float(celsius * scale.factor + scale.offset, :half_even)
      else panic("it's finite")
    Reading { time, temperature }
  })
}

fn expect_true_events(events: [Event]) {
  expect events.map(event => event.kind) == EventKind.all
  for i, time in [80s, 287s, 541s, 660s] {
    expect (events[i].time - time).abs() <= 15s and events[i].announced <= time + 45s
  }
}

table Pace | step: Duration {
  fast     | 200ms
  usual    | 1s
  slow     | 3s
}

test "a noisy roast's events are close to the truth" (seed: u64, pace: Pace, scale: Scale) {
  expect_true_events(events_in(lifelike_roast(seed, pace.step, scale), scale.settings()))
}

test "a noisy roast's rate agrees with the plain model, even after the dump" {
  scale = each(Scale.all)
  expect_model_rates(lifelike_roast(1, each(1s, 3s), scale), scale.settings())
}

// The model shares the method, so this asks whether the method is any good. The line is fitted to
// the 30 s up to the reading before, so it tells the rate of 15 s before that.
test "a noisy roast's rate is close to the truth" (seed: u64, pace: Pace) {
  var detector = Detector(Scale.celsius.settings()), errors = List<F64>()
  for reading in lifelike_roast(seed, pace.step, :celsius) {
    detector.add(reading)
    if 80s <= reading.time <= 660s {
      then = (reading.time - pace.step).float_seconds() - 15.0
      truth = (true_celsius(then + 0.5) - true_celsius(then - 0.5)) * 60.0
      rate = detector.rate_of_rise() else panic("there's no gap")
      errors.push((rate - truth).abs())
    }
  }

  expect errors.all(error => error <= 5.0)
  expect errors.sum() / F64(errors.size) <= 1.5
}

test "the events are still close with one wild reading, wherever it is" {
  readings = lifelike_roast(1, 2s, :celsius)
  wild: Degrees = each(-9999, 80, 170, 9999)
  settings = believing_all(Scale.celsius.settings())
  for index in 0..readings.size {
    expect_true_events(events_in(with_noise_at(readings, index, wild), settings))
  }
}
