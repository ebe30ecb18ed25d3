// Decides when one phase of a roast gives way to the next.
import ./evidence { are_beans_in_by, is_charge, is_evidence }
import ./readings { Degrees, Reading }
import ./settings { Settings }
import ./stretches { Fall, Stretch }

// `charging` is the fall from when the beans go in to the turning point.
pub type Phase = preheating | charging | drying | browning | developing | cooling

// These are in the order in which they come.
pub table EventKind | begins: Phase {
  turning_point     | :drying
  dry_end           | :browning
  browning_end      | :developing
  dump              | :cooling
}

// An event happens at `time`, but it takes until the reading at `announced` to be sure of it.
pub data Event { kind: EventKind, time: Duration, temperature: Degrees, announced: Duration }

// It's an end of browning that was heard, and so took no time to be sure of.
internal spec fn Event.is_first_crack(self) -> Bool {
  @kind is :browning_end and @time == @announced
}

// When the beans went in. The temperature is unknown if they were in before the first reading.
pub data Charge { time: Duration, temperature: Degrees? }

// `baseline` is the earlier stretch that new ones are compared with. While charging it's the lowest
// so far, and otherwise it's the edge from which a sharp fall would be measured.
internal type Tracker {
  pub readonly phase: Phase,
  pub readonly baseline: Stretch? = none,
  pub readonly charge: Fall? = none,  // The fall that showed the beans going in.
}

internal fn Tracker.new(settings: Settings) -> Tracker {
  Tracker { phase: if settings.is_charged { :charging } else { :preheating } }
}

// The stretches that it remembers are evidence. Unless the beans were in from the start, it's past
// preheating only after their fall, and the baseline is from no earlier than that.
internal spec fn Tracker.follows(self, seen: [Reading], settings: Settings) -> Bool {
  (if @baseline is some(baseline) { is_evidence(baseline, seen, settings) } else { true })
    and if @charge is some(charge) {
      not settings.is_charged
        and @phase is not :preheating
        and is_charge(charge, seen, settings)
        and if @baseline is some(baseline) {
          charge.to.is_no_later_than(baseline)
        } else {
          @phase is :developing
        }
    } else {
      settings.is_charged == (@phase is not :preheating)
    }
}

// No evidence from this phase would make a better baseline, so it's safe to forget all the rest.
internal spec fn Tracker.has_best_baseline(
  self,
  seen: [Reading],
  settings: Settings,
  events: [Event],
) -> Bool {
  every other: Stretch {
    if is_evidence(other, seen, settings) {
      if @phase is :charging {
        @baseline is some(baseline)
          and (not are_beans_in_by(other.last.time, settings, @charge)
            or baseline.high <= other.high)
      } else {
        events.last() is some(last) and other.last.time < last.announced
          or @baseline is some(baseline) and baseline.is_higher_edge_than(other, settings.drift)
      }
    }
  }
}

// Takes the stretch that ends with the newest reading, and returns the event that it confirms.
internal fn Tracker.observe(edit self, settings: Settings, now: Stretch) -> Event? {
  baseline = @baseline else now
  event = next_event(settings, @phase, baseline, now)
  if event is some(found) {
    @begin(found.kind.begins, now)
  } else if @phase is :charging {
    @baseline = if now.high < baseline.high { now } else { baseline }
  } else if @phase is :preheating
      and now.has_plunged_from(baseline, settings.charge_fall, settings.drift) {
    @charge = Fall { from: baseline, to: now }
    @begin(:charging, now)
  } else {
    @baseline = if now.is_higher_edge_than(baseline, settings.drift) { now } else { baseline }
  }

  event
}

// Each phase starts with a fresh baseline, so that no event is dated before the one that it
// follows. Only a first crack can come with no stretch, and the next stretch is then the baseline.
internal fn Tracker.begin(edit self, phase: Phase, now: Stretch?) {
  @phase = phase
  @baseline = now
}

// Returns the event that `now` confirms in this phase, if any.
fn next_event(settings: Settings, phase: Phase, baseline: Stretch, now: Stretch) -> Event? {
  match phase {
    :preheating | :cooling => none
    :charging => turning_point(settings, baseline, now)
    :drying => dump(settings, baseline, now) else threshold(:dry_end, settings.dry_end, now)
    :browning =>
      dump(settings, baseline, now) else threshold(:browning_end, settings.browning_end, now)
    :developing => dump(settings, baseline, now)
  }
}

fn turning_point(settings: Settings, bottom: Stretch, now: Stretch) -> Event? {
  if not now.has_risen_from(bottom, settings.turn_rise) { return none }

  // The lowest reading might be noise, so report the level that the whole stretch got down to.
  Event {
    kind: :turning_point,
    time: bottom.middle(),
    temperature: bottom.high,
    announced: now.last.time,
  }
}

fn threshold(kind: EventKind, level: Degrees, now: Stretch) -> Event? {
  if now.low < level { return none }
  Event { kind, time: now.first.time, temperature: now.low, announced: now.last.time }
}

fn dump(settings: Settings, edge: Stretch, now: Stretch) -> Event? {
  if not now.has_plunged_from(edge, settings.dump_fall, settings.drift) { return none }
  Event { kind: :dump, time: edge.last.time, temperature: edge.low, announced: now.last.time }
}
