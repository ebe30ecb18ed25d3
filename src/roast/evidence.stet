// Says what counts as evidence for each event. It's written apart from the code that decides, and
// shares no arithmetic with it.
import ./noise { is_sharp_fall }
import ./phases { Charge, Event }
import ./readings { Degrees, Reading, has_no_gap }
import ./settings { Settings }
import ./stretches { Fall, Stretch }

// Two or more of the readings in a row, which last the hold and have no gap among them.
internal spec fn is_evidence(stretch: Stretch, seen: [Reading], settings: Settings) -> Bool {
  opaque

  claim if result { stretch.is_part_of(seen) }

  stretch.is_part_of(seen)
    and stretch.last.time - stretch.first.time >= settings.hold
    and has_no_gap(seen, stretch.first.time, stretch.last.time, settings.max_gap)
}

internal spec fn shows_rise(from: Stretch, to: Stretch, rise: Degrees) -> Bool {
  from.is_no_later_than(to) and to.low.units >= from.high.units + rise.units
}

// The fall is sharp even from the lowest level to the highest, and over the longest time.
internal spec fn shows_fall(from: Stretch, to: Stretch, fall: Degrees, drift: Degrees) -> Bool {
  from.is_no_later_than(to)
    and is_sharp_fall(
      Reading { time: from.first.time, temperature: from.low },
      Reading { time: to.last.time, temperature: to.high },
      fall,
      drift,
    )
}

// This fall is evidence that the beans went in.
internal spec fn is_charge(fall: Fall, seen: [Reading], settings: Settings) -> Bool {
  is_evidence(fall.from, seen, settings)
    and is_evidence(fall.to, seen, settings)
    and shows_fall(fall.from, fall.to, settings.charge_fall, settings.drift)
}

// The charge takes its time and temperature from the start of such a fall, unless the beans were in
// already.
internal spec fn confirms_charge(charge: Charge, seen: [Reading], settings: Settings) -> Bool {
  if settings.is_charged {
    charge.time == seen.first()?.time and charge.temperature is none
  } else {
    any fall: Fall {
      is_charge(fall, seen, settings)
        and charge.time == fall.from.last.time
        and charge.temperature == fall.from.low
    }
  }
}

// `charge` is the fall that showed the beans going in, if there has been one.
internal spec fn are_beans_in_by(time: Duration, settings: Settings, charge: Fall?) -> Bool {
  settings.is_charged or charge is some(fall) and fall.to.last.time <= time
}

// Each event rests on evidence from its own phase, and takes its time and temperature from that.
// A first crack takes them from one reading.
internal spec fn are_confirmed(
  events: [Event],
  seen: [Reading],
  settings: Settings,
  charge: Fall?,
) -> Bool {
  every i, event in events {
    if event.is_first_crack() {
      seen.has(Reading { time: event.time, temperature: event.temperature })
    } else {
      any earlier: Stretch {
        any now: Stretch {
          is_evidence(earlier, seen, settings)
            and is_evidence(now, seen, settings)
            and are_beans_in_by(earlier.last.time, settings, charge)
            and (i == 0 or events[i - 1].announced <= earlier.last.time)
            and confirms(earlier, now, settings, event)
        }
      }
    }
  }
}

internal spec fn confirms(
  earlier: Stretch,
  now: Stretch,
  settings: Settings,
  event: Event,
) -> Bool {
  event.announced == now.last.time and match event.kind {
    :turning_point => shows_rise(earlier, now, settings.turn_rise)
      and earlier.first.time <= event.time < earlier.last.time
      and event.temperature == earlier.high
    :dry_end => event.time == now.first.time and event.temperature == now.low >= settings.dry_end
    :browning_end =>
      event.time == now.first.time and event.temperature == now.low >= settings.browning_end
    :dump => shows_fall(earlier, now, settings.dump_fall, settings.drift)
      and event.time == earlier.last.time
      and event.temperature == earlier.low
  }
}

// No stretch from the beans going in to the announcement of the turning point was lower than it.
internal spec fn is_turn_lowest(
  events: [Event],
  seen: [Reading],
  settings: Settings,
  charge: Fall?,
) -> Bool {
  every stretch: Stretch {
    if events.first() is some(turn)
        and is_evidence(stretch, seen, settings)
        and are_beans_in_by(stretch.last.time, settings, charge)
        and stretch.last.time <= turn.announced {
      turn.temperature <= stretch.high
    }
  }
}
