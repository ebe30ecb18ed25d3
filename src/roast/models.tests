// Slow, plain models of the detector, which rules.tests compares it with. They share none of its
// code.
import ./roast { Charge, Degrees, Event, EventKind, Percent, Reading, Settings, Shares, Summary }

// ## The charge and the events
// This model keeps every stretch whole, and searches all the earlier ones afresh at each reading.

pub data Run { readings: List<Reading> }

fn Run.start(self) -> Duration { @readings[0].time }
pub fn Run.end(self) -> Duration { @readings[@readings.size - 1].time }
fn Run.levels(self) -> List<Degrees> { @readings.map(reading => reading.temperature).sorted() }
fn Run.low(self) -> Degrees { @levels()[0] }
fn Run.high(self) -> Degrees { @levels()[@readings.size - 1] }

// For each reading that has one, the shortest run up to it that lasts the hold and has no gap.
pub fn runs_in(readings: [Reading], settings: Settings) -> List<Run> {
  var runs = List<Run>()
  for end in 0..readings.size {
    for start in reverse 0..end {
      if readings[start + 1].time - readings[start].time > settings.max_gap { break }
      if readings[end].time - readings[start].time >= settings.hold {
        runs.push(Run { readings: copy readings[start..end + 1] })
        break
      }
    }
  }

  runs
}

// How many more degrees were lost between two runs than the drift explains.
fn excess_fall(from: Run, to: Run, settings: Settings) -> F64 {
  F64(from.low() - to.high())
    - F64(settings.drift) * (to.end() - from.start()).float_seconds() / 60.0
}

// The runs that end at this time or later.
fn runs_since(time: Duration, runs: [Run]) -> List<Run> { runs.filter(run => run.end() >= time) }

// `edge` is the run that a fall is measured from, and `landing` is the one that confirms it.
data SharpFall { edge: Run, landing: Run }

// Finds the first run that has fallen sharply by `depth`, and the highest edge before it.
fn first_sharp_fall(runs: [Run], depth: Degrees, settings: Settings) -> SharpFall? {
  for i, now in runs {
    edge = runs[..i].reversed().max_by(run => excess_fall(run, now, settings)) else now
    if excess_fall(edge, now, settings) >= F64(depth) { return SharpFall { edge, landing: now } }
  }

  none
}

pub fn model_charge(readings: [Reading], settings: Settings) -> Charge? {
  if settings.is_charged {
    return Charge { time: (try readings.first()).time, temperature: none }
  }

  fall = try first_sharp_fall(runs_in(readings, settings), settings.charge_fall, settings)
  Charge { time: fall.edge.end(), temperature: fall.edge.low() }
}

fn model_turn(runs: [Run], settings: Settings) -> Event? {
  charging = if settings.is_charged {
    copy runs
  } else {
    runs_since((try first_sharp_fall(runs, settings.charge_fall, settings)).landing.end(), runs)
  }

  for i, now in charging {
    bottom = charging[..i].min_by(run => run.high()) else now
    if now.low() >= bottom.high() + settings.turn_rise {
      time = (bottom.start() + bottom.end()) / 2
      return Event { kind: :turning_point, time, temperature: bottom.high(), announced: now.end() }
    }
  }

  none
}

// The dump that would follow `last`, if no other event came first.
fn model_dump(last: Event, runs: [Run], settings: Settings) -> Event? {
  fall = try first_sharp_fall(runs_since(last.announced, runs), settings.dump_fall, settings)
  Event {
    kind: :dump,
    time: fall.edge.end(),
    temperature: fall.edge.low(),
    announced: fall.landing.end(),
  }
}

// The event that follows `last`, if no reading is marked. A dump wins a tie with a threshold.
fn model_next_event(last: Event, runs: [Run], settings: Settings) -> Event? {
  (kind, level) = match last.kind {
    :turning_point => (EventKind.dry_end, settings.dry_end)
    :dry_end => (EventKind.browning_end, settings.browning_end)
    :browning_end => return model_dump(last, runs, settings)
    :dump => return none
  }

  dump = model_dump(last, runs, settings)
  reached =
    runs.first_where(run => run.end() > last.announced and run.low() >= level) else return dump
  if dump is some(sooner) and sooner.announced <= reached.end() { return dump }
  Event { kind, time: reached.start(), temperature: reached.low(), announced: reached.end() }
}

fn model_unmarked_events(runs: [Run], settings: Settings) -> List<Event> {
  var events = List<Event>(), next = model_turn(runs, settings)
  while next is some(event) {
    events.push(event)
    next = model_next_event(event, runs, settings)
  }

  events
}

// `cracks` has the times of the marked readings. With hindsight, it picks the first that came while
// the unmarked roast was browning, and searches for the dump afresh from there.
pub fn model_events(
  readings: [Reading],
  settings: Settings,
  cracks: [Duration] = [],
) -> List<Event> {
  runs = runs_in(readings, settings)
  unmarked = model_unmarked_events(runs, settings)
  dried = unmarked.first_where(event => event.kind == :dry_end) else return unmarked
  crack = readings.first_where(
    reading => cracks.has(reading.time) and reading.time >= dried.announced
  ) else return unmarked
  if unmarked.get(2) is some(next)
      and (next.announced < crack.time or next.announced == crack.time and next.kind == :dump) {
    return unmarked
  }

  browned = Event {
    kind: :browning_end,
    time: crack.time,
    temperature: crack.temperature,
    announced: crack.time,
  }

  dump = model_dump(browned, runs, settings) else return [unmarked[0], dried, browned]
  [unmarked[0], dried, browned, dump]
}

// ## The rate of rise
// This model looks back through all the readings, sorts to find each median, and fits the line in
// whole numbers, from every pair of points and not from their mean.

// The shortest run to the last reading that has no gap, and covers the smoothing time without its
// two ends.
fn trend_in(readings: [Reading], settings: Settings) -> Run? {
  end = readings.size - 1
  for start in reverse 0..end {
    if readings[start + 1].time - readings[start].time > settings.max_gap { return none }
    if readings[end - 1].time - readings[start + 1].time >= settings.smoothing {
      return Run { readings: copy readings[start..] }
    }
  }

  none
}

pub fn model_rate(readings: [Reading], settings: Settings) -> F64? {
  run = try trend_in(readings, settings)
  medians = List.filled_by(run.readings.size - 2, i => Reading {
    time: run.readings[i + 1].time,
    temperature: Run { readings: copy run.readings[i..i + 3] }.levels()[1],
  })

  var products = i128(0), squares = i128(0)
  for a in medians {
    for b in medians {
      micros = i128((b.time - a.time).micros())
      products += micros * i128((b.temperature - a.temperature).units)
      squares += micros * micros
    }
  }

  // A thousandth of a degree each microsecond is 60,000 degrees a minute.
  F64(products * 60_000) / F64(squares)
}

// ## A day and its summaries

// All that a caller has been told, with the batch of each reading and event.
pub data Told {
  batches: List<Int> = [],
  events: List<(Int, Event)> = [],
  summaries: List<Summary> = [],
}

// Counts off the seconds one at a time, and gives each to the phase in which it ended.
fn model_summary(
  batch: Int,
  readings: [Reading],
  settings: Settings,
  cracks: [Duration],
) -> Summary? {
  events = model_events(readings, settings, cracks)
  dump = try events.first_where(event => event.kind == :dump)
  charge = try model_charge(readings, settings)
  var turn = 0s, lengths = [0s, 0s, 0s], total = 0s
  while charge.time + total + 1s <= dump.time {
    total += 1s
    passed = events.count(event => event.time < charge.time + total)
    if passed == 0 { turn = total }
    lengths[max(passed - 1, 0)] += 1s
  }

  var shares: Shares? = none
  if total > 0s {
    [dried, browned] = [lengths[0], lengths[0] + lengths[1]].map(
      end => Percent.units(
        (1000.0 * end.float_seconds() / total.float_seconds()).round().to_int()
          else panic("it's small")
      )
    ) else panic("there are two")
    shares = Shares { drying: dried, browning: browned - dried, developing: 100 - browned }
  }

  Summary {
    batch,
    charge,
    turn,
    turn_temperature: events[0].temperature,
    drying: lengths[0],
    browning: lengths[1],
    developing: lengths[2],
    total,
    dump_temperature: dump.temperature,
    shares,
  }
}

// Cuts the day into batches, and gives each one's readings to the model of a single roast.
pub fn model_day(readings: [Reading], first_settings: Settings, cracks: [Duration]) -> Told {
  var told = Told {}, settings = first_settings, batch = 1
  while told.batches.size < readings.size {
    var own = copy readings[told.batches.size..]
    if model_events(own, settings, cracks).first_where(event => event.kind == :dump) is some(dump) {
      own.retain(reading => reading.time < dump.announced + settings.rest)
    }

    told.batches += own.map(_ => batch)
    told.events += model_events(own, settings, cracks).map(event => (batch, event))
    if model_summary(batch, own, settings, cracks) is some(summary) { told.summaries.push(summary) }
    settings.is_charged = false
    batch += 1
  }

  told
}
