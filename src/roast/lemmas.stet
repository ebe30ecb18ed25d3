// Steps in the proof of `Detector.add`. No rule is stated here.
import ./evidence { confirms, is_charge, is_evidence }
import ./noise { is_charge_shown_without, is_shown_without }
import ./phases { Event }
import ./readings { Reading, Window, is_in_order }
import ./settings { Settings }
import ./stretches { Fall, Stretch }

// ## Stretches

// A new reading takes no evidence away, and the only evidence that it adds ends with it.
internal proof fn evidence_is_kept(before: [Reading], reading: Reading, settings: Settings) {
  require every earlier in before { earlier.time < reading.time }
  claim every stretch: Stretch {
    is_evidence(stretch, before, settings)
      == (is_evidence(stretch, before + [reading], settings) and stretch.last.time < reading.time)
  }
}

internal proof fn window_is_evidence(
  window: Window,
  seen: [Reading],
  settings: Settings,
  now: Stretch,
) {
  require is_in_order(seen), window.follows(seen, settings.max_gap), window.is_full()
  require window.margin == 0, window.span == settings.hold, Stretch.of(window.readings()) == now
  claim is_evidence(now, seen, settings)
}

// The window has the shortest stretch that ends with the newest reading, if there's any.
internal proof fn window_is_shortest(window: Window, seen: [Reading], settings: Settings) {
  require is_in_order(seen), window.follows(seen, settings.max_gap), not seen.is_empty()
  require window.margin == 0, window.span == settings.hold
  claim every stretch: Stretch {
    if is_evidence(stretch, seen, settings) and stretch.last.time >= seen[seen.size - 1].time {
      window.is_full() and Stretch.of(window.readings()) is some(now) and stretch.covers(now)
    }
  }
}

// ## Witnesses
// A stretch has two ends, and only one of them can be the doubted reading.

spec fn first_without(doubted: Duration, stretch: Stretch) -> Reading {
  if stretch.first.time == doubted { stretch.last } else { stretch.first }
}

spec fn last_without(doubted: Duration, stretch: Stretch) -> Reading {
  if stretch.last.time == doubted { stretch.first } else { stretch.last }
}

proof fn fall_is_shown(
  doubted: Duration,
  seen: [Reading],
  settings: Settings,
  charge: Fall,
  deadline: Duration,
) {
  require is_charge(charge, seen, settings), first_without(doubted, charge.to).time <= deadline
  claim is_charge_shown_without(doubted, seen, settings, deadline)
}

internal proof fn charge_is_shown(
  seen: [Reading],
  settings: Settings,
  charge: Fall?,
  now: Duration,
) {
  require if charge is some(fall) { is_charge(fall, seen, settings) and fall.to.last.time <= now }
  claim every doubted: Duration {
    charge is none or is_charge_shown_without(doubted, seen, settings, now)
  }
}

internal proof fn event_is_shown(
  seen: [Reading],
  settings: Settings,
  charge: Fall?,
  baseline: Stretch,
  now: Stretch,
  earlier: [Event],
  event: Event,
) {
  require baseline.is_part_of(seen), now.is_part_of(seen), confirms(baseline, now, settings, event)
  require every previous in earlier {
    previous.is_first_crack() or previous.time <= baseline.first.time
  }

  require settings.is_charged
    or charge is some(fall)
      and is_charge(fall, seen, settings)
      and fall.to.is_no_later_than(baseline)
  claim every doubted: Duration { is_shown_without(doubted, seen, settings, earlier, event) } by {
    if not settings.is_charged and charge is some(fall) {
      fall_is_shown(doubted, seen, settings, fall, last_without(doubted, baseline).time)
    }
  }
}
