// Says what it means that one noisy reading can't cause an event: whichever reading you doubt, the
// others still show that it happened. This is in terms of the raw readings, and not of stretches.
import ./phases { Event }
import ./readings { Degrees, Reading }
import ./settings { Settings }

// `doubted` is the time of the reading that's left out, and `earlier` has the events before this
// one. The readings that show an event have to come from its own part of the roast, except that
// a dump's fall may start in the stretch that ends with a first crack.
internal spec fn is_shown_without(
  doubted: Duration,
  seen: [Reading],
  settings: Settings,
  earlier: [Event],
  event: Event,
) -> Bool {
  match event.kind {
    :turning_point => any bottom in seen {
      any later in seen {
        bottom.time != doubted
          and later.time != doubted
          and bottom.time < later.time
          and event.time < later.time
          and bottom.temperature <= event.temperature
          and later.temperature.units >= event.temperature.units + settings.turn_rise.units
          and (settings.is_charged or is_charge_shown_without(doubted, seen, settings, bottom.time))
      }
    }
    :dry_end => reaches_without(doubted, seen, settings.dry_end, event)
    :browning_end => reaches_without(doubted, seen, settings.browning_end, event)
    :dump => any before in seen {
      any after in seen {
        before.time != doubted
          and after.time != doubted
          and before.time <= event.time < after.time
          and (every previous in earlier {
            previous.is_first_crack() or previous.time <= before.time
          })
          and before.temperature >= event.temperature
          and is_sharp_fall(before, after, settings.dump_fall, settings.drift)
      }
    }
  }
}

// The readings up to `deadline` show that the beans went in.
internal spec fn is_charge_shown_without(
  doubted: Duration,
  seen: [Reading],
  settings: Settings,
  deadline: Duration,
) -> Bool {
  any before in seen {
    any after in seen {
      before.time != doubted
        and after.time != doubted
        and after.time <= deadline
        and is_sharp_fall(before, after, settings.charge_fall, settings.drift)
    }
  }
}

internal spec fn reaches_without(
  doubted: Duration,
  seen: [Reading],
  level: Degrees,
  event: Event,
) -> Bool {
  any reading in seen {
    reading.time != doubted
      and reading.time >= event.time
      and reading.temperature >= event.temperature >= level
  }
}

// The temperature fell by `fall`, and by `drift` more for each minute that it took.
internal spec fn is_sharp_fall(
  before: Reading,
  after: Reading,
  fall: Degrees,
  drift: Degrees,
) -> Bool {
  micros = after.time.micros() - before.time.micros()
  excess = before.temperature.units - after.temperature.units - fall.units
  micros > 0 and excess * 60_000_000 >= drift.units * micros
}
