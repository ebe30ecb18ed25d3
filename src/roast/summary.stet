// Works out a batch's row in the log sheet.
import ./phases { Charge, Event, EventKind }
import ./readings { Degrees }
import ./sheet

pub type Percent = Decimal(1)

// How much of the total each phase took.
pub data Shares { drying: Percent, browning: Percent, developing: Percent }

// Only the charge is on the readings' clock. The other times are in whole seconds.
pub data Summary {
  batch: Int,
  charge: Charge,
  turn: Duration,  // From the charge to the turning point.
  turn_temperature: Degrees,
  drying: Duration,
  browning: Duration,
  developing: Duration,
  total: Duration,  // From the charge to the dump.
  dump_temperature: Degrees,
  shares: Shares?,  // There are none if the total is zero.
}

// Returns none unless the events end with a dump. It's the ends of the phases that are rounded, and
// not their lengths, so that the parts always add up to the whole.
internal fn Summary.of(batch: Int, charge: Charge, events: [Event]) -> Summary? {
  proved require every i, event in events { event.kind is :dump or Int(event.kind) == i }
  proved require every i, earlier in events {
    charge.time <= earlier.time and every j, later in events {
      if i < j { earlier.kind is not :dump and earlier.time <= later.time }
    }
  }

  [turn, .., dump] = events else return none
  if dump.kind is not :dump { return none }

  // An early dump ends the phase that it came in, and all the later ones.
  dried = since(charge, find(events, :dry_end) else dump)
  browned = since(charge, find(events, :browning_end) else dump)
  total = since(charge, dump)
  Summary {
    batch,
    charge,
    turn: since(charge, turn),
    turn_temperature: turn.temperature,
    drying: dried,
    browning: browned - dried,
    developing: total - browned,
    total,
    dump_temperature: dump.temperature,
    shares: if total > 0s { Shares.of(dried, browned, total) } else { none },
  }
}

fn find(events: [Event], kind: EventKind) -> Event? {
  events.first_where(event => event.kind == kind)
}

fn since(charge: Charge, event: Event) -> Duration { (event.time - charge.time).round_down(1s) }

fn Shares.of(dried: Duration, browned: Duration, total: Duration) -> Shares {
  require 0s <= dried <= browned <= total, total >= 1s
  claim result.drying >= 0, result.browning >= 0, result.developing >= 0
  claim result.drying.units + result.browning.units + result.developing.units == 1000
  claim sheet.is_rounded(result.drying.units, dried.seconds(), total.seconds())
  claim sheet.is_rounded(
    result.drying.units + result.browning.units,
    browned.seconds(),
    total.seconds(),
  )

  by_dry_end = percent(dried, total)
  by_browning_end = percent(browned, total)
  Shares {
    drying: by_dry_end,
    browning: by_browning_end - by_dry_end,
    developing: 100 - by_browning_end,
  }
}

// Rounds halves up.
fn percent(part: Duration, whole: Duration) -> Percent {
  require 0s <= part <= whole, whole >= 1s
  claim 0 <= result <= 100, sheet.is_rounded(result.units, part.seconds(), whole.seconds())

  Percent.units((2000 * part.seconds() + whole.seconds()) / (2 * whole.seconds()))
}
