// Says what a summary has to hold. It's written apart from the code that works one out, and shares
// no arithmetic with it.
import ./phases { Event }
import ./summary { Summary }

// No length or share is negative, and the parts make up the whole.
internal spec fn adds_up(summary: Summary) -> Bool {
  summary.drying >= 0s
    and summary.browning >= 0s
    and summary.developing >= 0s
    and summary.drying.micros() + summary.browning.micros() + summary.developing.micros()
      == summary.total.micros()
    and if summary.shares is some(shares) {
      shares.drying >= 0
        and shares.browning >= 0
        and shares.developing >= 0
        and shares.drying.units + shares.browning.units + shares.developing.units == 1000
    } else {
      true
    }
}

// The times and temperatures are those of the events, and a phase that never began has no length.
internal spec fn matches_events(summary: Summary, events: [Event]) -> Bool {
  every i, event in events {
    elapsed = event.time - summary.charge.time
    match event.kind {
      :turning_point =>
        is_cut_from(summary.turn, elapsed) and summary.turn_temperature == event.temperature
      :dry_end => is_cut_from(summary.drying, elapsed)
      :browning_end => is_cut_from(summary.drying + summary.browning, elapsed)
      :dump => is_cut_from(summary.total, elapsed)
        and summary.dump_temperature == event.temperature
        and (i > 1 or summary.browning == 0s)
        and (i > 2 or summary.developing == 0s)
    }
  }
}

spec fn is_cut_from(cut: Duration, exact: Duration) -> Bool {
  cut.micros() % 1_000_000 == 0 and 0 <= exact.micros() - cut.micros() < 1_000_000
}

// The shares so far, at each phase's end, are the percentage of the total that had passed.
internal spec fn has_true_shares(summary: Summary) -> Bool {
  total = summary.total.seconds()
  if summary.shares is some(shares) {
    is_rounded(shares.drying.units, summary.drying.seconds(), total)
      and is_rounded(
        shares.drying.units + shares.browning.units,
        (summary.drying + summary.browning).seconds(),
        total,
      )
  } else {
    total == 0
  }
}

// `tenths` is the nearest tenth of a percent to `part / whole`, or the higher of two that are as
// near.
internal spec fn is_rounded(tenths: Int, part: Int, whole: Int) -> Bool {
  -whole < 2 * (tenths * whole - 1000 * part) <= whole
}
