// Decides when one phase of a roast gives way to the next.
import ./readings { Degrees }
import ./settings { Settings }
import ./stretches { Stretch }

// `charging` is the fall from when the beans go in to the turning point.
pub type Phase = preheating | charging | drying

pub type EventKind = turning_point

// An event happens at `time`, but it takes until the reading at `announced` to be sure of it.
pub data Event { kind: EventKind, time: Duration, temperature: Degrees, announced: Duration }

// `mark` is the earlier stretch that new ones are compared with. While charging it's the lowest so
// far, and otherwise it's the edge from which a sharp fall would be measured.
internal type Tracker { pub readonly phase: Phase, mark: Stretch? = none }

internal fn Tracker.new(settings: Settings) -> Tracker {
  Tracker { phase: if settings.is_charged { :charging } else { :preheating } }
}

// Takes the stretch that ends with the newest reading, and returns the event that it confirms.
internal fn Tracker.observe(edit self, settings: Settings, now: Stretch) -> Event? {
  mark = @mark else now
  if next_step(settings, @phase, mark, now) is some(step) {
    @phase = step.phase
    @mark = now
    return step.event
  }

  is_better = if @phase is :charging {
    now.high < mark.high
  } else {
    now.is_higher_edge_than(mark, settings.drift)
  }

  @mark = if is_better { now } else { mark }
  none
}

// A move to another phase. The beans going in is the only one that has no event.
data Step { phase: Phase, event: Event? }

fn next_step(settings: Settings, phase: Phase, mark: Stretch, now: Stretch) -> Step? {
  match phase {
    :preheating => charge(settings, mark, now)
    :charging => turning_point(settings, mark, now)
    :drying => none
  }
}

fn charge(settings: Settings, edge: Stretch, now: Stretch) -> Step? {
  if not now.has_plunged_from(edge, settings.charge_fall, settings.drift) { return none }
  Step { phase: :charging, event: none }
}

fn turning_point(settings: Settings, bottom: Stretch, now: Stretch) -> Step? {
  if not now.has_risen_from(bottom, settings.turn_rise) { return none }

  // The lowest reading might be noise, so report the level that the whole stretch got down to.
  event = Event {
    kind: :turning_point,
    time: bottom.middle(),
    temperature: bottom.high,
    announced: now.last.time,
  }

  Step { phase: :drying, event }
}
