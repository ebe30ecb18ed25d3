// Says that the detector never stays silent. Wherever the readings hold evidence for the next
// event, it was announced by the time that evidence ended.
import ./evidence { are_beans_in_by, is_evidence, shows_fall, shows_rise }
import ./phases { Event }
import ./readings { Reading }
import ./settings { Settings }
import ./stretches { Fall, Stretch }

// `charge` is the fall that the detector took for the beans going in, and no such fall ended
// sooner.
internal spec fn no_charge_is_missed(seen: [Reading], settings: Settings, charge: Fall?) -> Bool {
  every from: Stretch {
    every to: Stretch {
      if is_evidence(from, seen, settings)
          and is_evidence(to, seen, settings)
          and shows_fall(from, to, settings.charge_fall, settings.drift) {
        are_beans_in_by(to.last.time, settings, charge)
      }
    }
  }
}

internal spec fn no_turn_is_missed(
  seen: [Reading],
  settings: Settings,
  charge: Fall?,
  events: [Event],
) -> Bool {
  every bottom: Stretch {
    every later: Stretch {
      if is_evidence(bottom, seen, settings)
          and is_evidence(later, seen, settings)
          and are_beans_in_by(bottom.last.time, settings, charge)
          and shows_rise(bottom, later, settings.turn_rise) {
        is_announced_by(later.last.time, events, 0)
      }
    }
  }
}

// The event that comes next is the threshold, unless a dump came first.
internal spec fn no_threshold_is_missed(
  seen: [Reading],
  settings: Settings,
  events: [Event],
) -> Bool {
  every i, previous in events {
    every stretch: Stretch {
      if is_evidence(stretch, seen, settings)
          and stretch.last.time > previous.announced
          and (previous.kind is :turning_point and stretch.low >= settings.dry_end
            or previous.kind is :dry_end and stretch.low >= settings.browning_end) {
        is_announced_by(stretch.last.time, events, i + 1)
      }
    }
  }
}

// The event that comes next is the dump, unless a threshold came before the fall had ended.
internal spec fn no_dump_is_missed(seen: [Reading], settings: Settings, events: [Event]) -> Bool {
  every i, previous in events {
    every from: Stretch {
      every to: Stretch {
        if is_evidence(from, seen, settings)
            and is_evidence(to, seen, settings)
            and previous.kind is not :dump
            and from.last.time >= previous.announced
            and shows_fall(from, to, settings.dump_fall, settings.drift) {
          is_announced_by(to.last.time, events, i + 1)
            and (events[i + 1].kind is :dump or events[i + 1].announced < to.last.time)
        }
      }
    }
  }
}

spec fn is_announced_by(deadline: Duration, events: [Event], index: Int) -> Bool {
  0 <= index < events.size and events[index].announced <= deadline
}
