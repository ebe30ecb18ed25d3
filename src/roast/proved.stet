// Rules about more than one call. Nothing runs these functions, which are here to be proved.
import ./evidence { is_charge, is_evidence, shows_fall, shows_rise }
import ./roast { Degrees, Detector, Event, Reading, Settings, Summary }
import ./stretches { Fall, Stretch }

// A reading, which may be marked as first crack.
pub data Input { reading: Reading, is_marked: Bool }

// A mark ends browning if the same reading without it would have left the batch browning, or ended
// that at the threshold. It changes no other event, and at any other time it changes nothing.
pub fn mark_only_ends_browning(before: Detector, reading: Reading) -> ProofOnly<Bool> {
  claim result

  var plain = copy before, marked = copy before
  confirmed = plain.add(reading) catch _ { return proof_only(true) }
  _ = marked.add_first_crack(reading) catch _ { return proof_only(false) }
  if plain.phase() is not :browning and confirmed?.kind != :browning_end {
    return proof_only(identical(marked, plain))
  }

  crack = Event {
    kind: :browning_end,
    time: reading.time,
    temperature: reading.temperature,
    announced: reading.time,
  }

  proof_only(
    marked.events == plain.events[..2] + [crack]
      and marked.phase() is :developing
      and marked.batch == plain.batch
      and marked.settings == plain.settings
      and marked.seen == plain.seen
      and marked.history == plain.history
  )
}

// Stop a roast anywhere, and its events are exactly those that the whole roast had announced by
// then, whatever readings come later. That includes readings that are refused. In a day, the
// detector keeps them until the next batch begins, and no later batch announces one any sooner.
pub fn half_agrees_with_whole(half: Detector, later_inputs: [Input]) -> Bool {
  claim result

  stopped_at = half.latest else return half.events.is_empty()
  var whole = copy half, told = copy half.events
  for input in later_inputs {
    invariant whole.latest is some(latest) and latest >= stopped_at
    invariant told.filter(event => event.announced <= stopped_at) == half.events
    invariant whole.batch > half.batch or whole.batch == half.batch and whole.events == told

    told += whole.feed(input.reading, input.is_marked) catch _ { [] }
  }

  told.filter(event => event.announced <= stopped_at) == half.events
    and (whole.batch > half.batch or whole.events == told)
}

// Once a batch has a charge or a summary, no reading changes it, short of beginning the next batch.
pub fn charge_and_summary_are_final(before: Detector, input: Input) -> Bool {
  claim result

  var after = copy before
  _ = after.feed(input.reading, input.is_marked) catch _ { [] }
  after.batch > before.batch
    or (before.charge() is none or after.charge() == before.charge())
      and (before.summary() is none or after.summary() == before.summary())
}

// The first batch of a day gets just what its readings would get alone.
pub fn first_batch_is_as_if_alone(settings: Settings, inputs: [Input]) -> Bool {
  claim result

  agree_until_next_batch(
    Detector(settings),
    Detector(Settings { ..settings, is_day: false }),
    inputs,
  )
}

// So does any batch that `first` begins, whatever the day had been before it.
pub fn later_batch_is_as_if_alone(before: Detector, first: Input, inputs: [Input]) -> Bool {
  claim result

  var day = copy before
  _ = day.feed(first.reading, first.is_marked) catch _ { [] }
  if day.batch == before.batch { return true }

  var alone = Detector(Settings { ..before.settings, is_day: false, is_charged: false })
  _ = alone.feed(first.reading, first.is_marked) catch _ { return false }
  agree_until_next_batch(day, alone, inputs)
}

// Gives the readings to both detectors, and compares them unless the day went on to another batch.
fn agree_until_next_batch(take day: Detector, take alone: Detector, inputs: [Input]) -> Bool {
  proved require day.is_in_step_with(alone) and not alone.settings.is_day
  claim result

  batch = day.batch
  for input in inputs {
    invariant day.is_in_step_with(alone) and not alone.settings.is_day and day.batch == batch

    is_same = announce_the_same(edit day, edit alone, input)
    if day.batch != batch { return true }
    if not is_same { return false }
  }

  day.events == alone.events
    and day.phase() == alone.phase()
    and day.charge() == alone.charge()
    and day.summary() == alone.summary().map(row => Summary { ..row, batch })
}

// One turn of that loop, which is quicker to prove by itself.
fn announce_the_same(edit day: Detector, edit alone: Detector, input: Input) -> Bool {
  proved require day.is_in_step_with(alone) and not alone.settings.is_day
  claim not alone.settings.is_day
  claim if day.batch == old day.batch { result and day.is_in_step_with(alone) }

  // The proof is much shorter if it settles the same reading without a mark first.
  var day_unmarked = copy day, alone_unmarked = copy alone
  day_event = day_unmarked.add(input.reading) catch _ { none }
  alone_event = alone_unmarked.add(input.reading) catch _ { none }
  prove if day_unmarked.batch == day.batch {
    day_event == alone_event and day_unmarked.is_in_step_with(alone_unmarked)
  }

  announced = day.feed(input.reading, input.is_marked) catch _ { [] }
  announced == (alone.feed(input.reading, input.is_marked) catch _ { [] })
}

// A roast leaves the detector just as it would have without its unbelievable readings. That goes
// for any roast, and so for the events, the rate and the phase after each reading of a longer one.
pub fn unbelievable_readings_change_nothing(start: Detector, inputs: [Input]) -> ProofOnly<Bool> {
  claim result

  settings = start.settings
  var given_all = copy start, spared = copy start
  for input in inputs {
    invariant identical(given_all, spared)
    invariant spared.settings.min_temperature == settings.min_temperature
    invariant spared.settings.max_temperature == settings.max_temperature

    _ = given_all.feed(input.reading, input.is_marked) catch _ { [] }
    if settings.min_temperature <= input.reading.temperature <= settings.max_temperature {
      _ = spared.feed(input.reading, input.is_marked) catch _ { [] }
    }
  }

  proof_only(identical(given_all, spared))
}

// A reading that's sent twice in a row is refused the second time, so it can't confirm itself.
pub fn repeat_changes_nothing(start: Detector, input: Input) -> ProofOnly<Bool> {
  claim result

  var once = copy start
  _ = once.feed(input.reading, input.is_marked) catch _ { [] }
  var twice = copy once
  _ = twice.feed(input.reading, input.is_marked) catch _ {
    return proof_only(identical(twice, once))
  }

  proof_only(false)
}

// The stretches that give an ordinary roast its shape.
pub spec data Landmarks {
  charge: Fall,
  bottom: Stretch,
  risen: Stretch,
  dry: Stretch,
  brown: Stretch,
  dump: Fall,
}

// A roast gets all four events if its readings fall sharply, turn, pass both thresholds and fall
// sharply again, whatever else they do, short of doing one of those out of turn. This asks nothing
// of the detector but which readings it took, and its settings.
pub proof fn ordinary_roast_gets_all_events(detector: Detector, roast: Landmarks) {
  require has_shape(detector.seen, detector.settings, roast)
  require has_nothing_out_of_turn(detector.seen, detector.settings, roast)
  claim detector.events is [turn, dry, brown, dump]
    and turn.kind is :turning_point
    and roast.bottom.last.time < turn.announced <= roast.risen.last.time
    and dry.kind is :dry_end
    and dry.announced <= roast.dry.last.time
    and brown.kind is :browning_end
    and brown.announced <= roast.brown.last.time
    and dump.kind is :dump
    and roast.brown.last.time < dump.announced <= roast.dump.to.last.time
}

spec fn has_shape(seen: [Reading], settings: Settings, roast: Landmarks) -> Bool {
  (settings.is_charged
      or is_charge(roast.charge, seen, settings)
        and roast.charge.to.last.time <= roast.bottom.last.time)
    and is_evidence(roast.bottom, seen, settings)
    and is_evidence(roast.risen, seen, settings)
    and is_evidence(roast.dry, seen, settings)
    and is_evidence(roast.brown, seen, settings)
    and is_evidence(roast.dump.from, seen, settings)
    and is_evidence(roast.dump.to, seen, settings)
    and shows_rise(roast.bottom, roast.risen, settings.turn_rise)
    and roast.dry.low >= settings.dry_end
    and roast.brown.low >= settings.browning_end
    and shows_fall(roast.dump.from, roast.dump.to, settings.dump_fall, settings.drift)
    and roast.risen.last.time
      < roast.dry.last.time
      < roast.brown.last.time
      <= roast.dump.from.last.time
}

// There's no fall like the beans' before they go in, no rise from then to the bottom, and no fall
// like a dump from then to the end of browning.
spec fn has_nothing_out_of_turn(seen: [Reading], settings: Settings, roast: Landmarks) -> Bool {
  every from: Stretch {
    every to: Stretch {
      if is_evidence(from, seen, settings) and is_evidence(to, seen, settings) {
        is_early_charge = not settings.is_charged
          and to.last.time < roast.charge.to.last.time
          and shows_fall(from, to, settings.charge_fall, settings.drift)
        is_early_turn = (settings.is_charged or roast.charge.to.last.time <= from.last.time)
          and to.last.time <= roast.bottom.last.time
          and shows_rise(from, to, settings.turn_rise)
        is_early_dump = roast.bottom.last.time < from.last.time
          and to.last.time <= roast.brown.last.time
          and shows_fall(from, to, settings.dump_fall, settings.drift)
        not (is_early_charge or is_early_turn or is_early_dump)
      }
    }
  }
}

// That would say nothing if no roast could meet its conditions, so here's one that does.
pub proof fn some_roast_is_ordinary() {
  spec settings = Settings { dry_end: 150, browning_end: 196 }
  spec drum = level(0s, 200)
  spec bottom = level(10s, 90)
  spec risen = level(20s, 100)
  spec dry = level(30s, 150)
  spec brown = level(40s, 200)
  spec dumped = level(50s, 100)
  spec seen = [
    drum.first,
    drum.last,
    bottom.first,
    bottom.last,
    risen.first,
    risen.last,
    dry.first,
    dry.last,
    brown.first,
    brown.last,
    dumped.first,
    dumped.last,
  ]
  spec roast = Landmarks {
    charge: Fall { from: drum, to: bottom },
    bottom,
    risen,
    dry,
    brown,
    dump: Fall { from: brown, to: dumped },
  }

  claim has_shape(seen, settings, roast), has_nothing_out_of_turn(seen, settings, roast)
}

// Two equal readings, five seconds apart.
spec fn level(time: Duration, temperature: Degrees) -> Stretch {
  Stretch {
    first: Reading { time, temperature },
    last: Reading { time: time + 5s, temperature },
    low: temperature,
    high: temperature,
  }
}
