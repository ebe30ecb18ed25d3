// Slow, plain models of the detector, which rules.tests compares it with. They share none of its
// code.
import ./roast { Charge, Degrees, Event, EventKind, Percent, Reading, Settings, Shares, Summary }

// ## The charge and the events
// This model keeps every stretch whole, and searches all the earlier ones afresh at each reading.

pub data Run { readings: List<Reading> }

fn Run.start(self) -> Duration { @readings[0].time }
pub fn Run.end(self) -> Duration { @readings[@readings.size - 1].time }
fn Run.levels(self) -> List<Degrees> { @readings.map(reading => reading.temperature).sorted() }
fn Run.low(self) -> Degrees { @levels()[0] }
fn Run.high(self) -> Degrees { @levels()[@readings.size - 1] }

// For each reading that has one, the shortest run up to it that lasts the hold and has no gap.
pub fn runs_in(readings: [Reading], settings: Settings) -> List<Run> {
  var runs = List<Run>()
  for end in 0..readings.size {
    for start in reverse 0..end {
      if readings[start + 1].time - readings[start].time > settings.max_gap { break }
      if readings[end].time - readings[start].time >= settings.hold {
        runs.push(Run { readings: copy readings[start..end + 1] })
        break
      }
    }
  }

  runs
}

// How many more degrees were lost between two runs than the drift explains.
fn excess_fall(from: Run, to: Run, settings: Settings) -> F64 {
  F64(from.low() - to.high())
    - F64(settings.drift) * (to.end() - from.start()).float_seconds() / 60.0
}

// The charge is dated from the highest edge of the first sharp fall.
pub fn model_charge(readings: [Reading], settings: Settings) -> Charge? {
  if settings.is_charged {
    return Charge { time: (try readings.first()).time, temperature: none }
  }

  runs = runs_in(readings, settings)
  for i, now in runs {
    edge = runs[..i].reversed().max_by(run => excess_fall(run, now, settings)) else now
    if excess_fall(edge, now, settings) >= F64(settings.charge_fall) {
      return Charge { time: edge.end(), temperature: edge.low() }
    }
  }

  none
}

fn model_unmarked_events(readings: [Reading], settings: Settings) -> List<Event> {
  runs = runs_in(readings, settings)
  var events = List<Event>(), is_charged = settings.is_charged, phase_start = 0
  for i, now in runs {
    earlier = runs[phase_start..i]
    edge = earlier.reversed().max_by(run => excess_fall(run, now, settings)) else now
    bottom = earlier.min_by(run => run.high()) else now
    fall = excess_fall(edge, now, settings)
    last = events.last()?.kind
    var found: (EventKind, Duration, Degrees)? = none
    if not is_charged {
      if fall >= F64(settings.charge_fall) { (is_charged, phase_start) = (true, i) }
    } else if last is none {
      if now.low() >= bottom.high() + settings.turn_rise {
        found = (:turning_point, (bottom.start() + bottom.end()) / 2, bottom.high())
      }
    } else if last == :dump {
      break
    } else if fall >= F64(settings.dump_fall) {
      found = (:dump, edge.end(), edge.low())
    } else if last == :turning_point and now.low() >= settings.dry_end {
      found = (:dry_end, now.start(), now.low())
    } else if last == :dry_end and now.low() >= settings.browning_end {
      found = (:browning_end, now.start(), now.low())
    }

    if found is some((kind, time, temperature)) {
      events.push(Event { kind, time, temperature, announced: now.end() })
      phase_start = i
    }
  }

  events
}

// `cracks` has the times of the marked readings. With hindsight, it picks the first that came while
// the unmarked roast was browning, and searches for the dump afresh from there.
pub fn model_events(
  readings: [Reading],
  settings: Settings,
  cracks: [Duration] = [],
) -> List<Event> {
  unmarked = model_unmarked_events(readings, settings)
  dried = unmarked.first_where(event => event.kind == :dry_end) else return unmarked
  crack = readings.first_where(
    reading => cracks.has(reading.time) and reading.time >= dried.announced
  ) else return unmarked
  if unmarked.get(2) is some(next)
      and (next.announced < crack.time or next.announced == crack.time and next.kind == :dump) {
    return unmarked
  }

  browned = Event {
    kind: :browning_end,
    time: crack.time,
    temperature: crack.temperature,
    announced: crack.time,
  }

  runs = runs_in(readings, settings).filter(run => run.end() >= crack.time)
  for i, now in runs {
    edge = runs[..i].reversed().max_by(run => excess_fall(run, now, settings)) else now
    if excess_fall(edge, now, settings) >= F64(settings.dump_fall) {
      dump = Event { kind: :dump, time: edge.end(), temperature: edge.low(), announced: now.end() }
      return [unmarked[0], dried, browned, dump]
    }
  }

  [unmarked[0], dried, browned]
}

// ## The rate of rise
// This model looks back through all the readings, sorts to find each median, and fits the line in
// whole numbers, from every pair of points and not from their mean.

// The shortest run to the last reading that has no gap, and covers the smoothing time without its
// two ends.
fn trend_in(readings: [Reading], settings: Settings) -> Run? {
  end = readings.size - 1
  for start in reverse 0..end {
    if readings[start + 1].time - readings[start].time > settings.max_gap { return none }
    if readings[end - 1].time - readings[start + 1].time >= settings.smoothing {
      return Run { readings: copy readings[start..] }
    }
  }

  none
}

pub fn model_rate(readings: [Reading], settings: Settings) -> F64? {
  run = try trend_in(readings, settings)
  medians = List.filled_by(run.readings.size - 2, i => Reading {
    time: run.readings[i + 1].time,
    temperature: Run { readings: copy run.readings[i..i + 3] }.levels()[1],
  })

  var products = i128(0), squares = i128(0)
  for a in medians {
    for b in medians {
      micros = i128((b.time - a.time).micros())
      products += micros * i128((b.temperature - a.temperature).units)
      squares += micros * micros
    }
  }

  // A thousandth of a degree each microsecond is 60,000 degrees a minute.
  F64(products * 60_000) / F64(squares)
}

// ## A day and its summaries

// All that a caller has been told, with the batch of each reading and event.
pub data Told {
  batches: List<Int> = [],
  events: List<(Int, Event)> = [],
  summaries: List<Summary> = [],
}

// Counts off the seconds one at a time, and gives each to the phase in which it ended.
fn model_summary(
  batch: Int,
  readings: [Reading],
  settings: Settings,
  cracks: [Duration],
) -> Summary? {
  events = model_events(readings, settings, cracks)
  dump = try events.first_where(event => event.kind == :dump)
  charge = try model_charge(readings, settings)
  var turn = 0s, lengths = [0s, 0s, 0s], total = 0s
  while charge.time + total + 1s <= dump.time {
    total += 1s
    passed = events.count(event => event.time < charge.time + total)
    if passed == 0 { turn = total }
    lengths[max(passed - 1, 0)] += 1s
  }

  var shares: Shares? = none
  if total > 0s {
    [dried, browned] = [lengths[0], lengths[0] + lengths[1]].map(
      end => Percent.units(
        (1000.0 * end.float_seconds() / total.float_seconds()).round().to_int()
          else panic("it's small")
      )
    ) else panic("there are two")
    shares = Shares { drying: dried, browning: browned - dried, developing: 100 - browned }
  }

  Summary {
    batch,
    charge,
    turn,
    turn_temperature: events[0].temperature,
    drying: lengths[0],
    browning: lengths[1],
    developing: lengths[2],
    total,
    dump_temperature: dump.temperature,
    shares,
  }
}

// Cuts the day into batches, and gives each one's readings to the model of a single roast.
pub fn model_day(readings: [Reading], first_settings: Settings, cracks: [Duration]) -> Told {
  var told = Told {}, settings = first_settings, batch = 1
  while told.batches.size < readings.size {
    var own = copy readings[told.batches.size..]
    if model_events(own, settings, cracks).first_where(event => event.kind == :dump) is some(dump) {
      own.retain(reading => reading.time < dump.announced + settings.rest)
    }

    told.batches += own.map(_ => batch)
    told.events += model_events(own, settings, cracks).map(event => (batch, event))
    if model_summary(batch, own, settings, cracks) is some(summary) { told.summaries.push(summary) }
    settings.is_charged = false
    batch += 1
  }

  told
}
