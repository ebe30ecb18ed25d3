// Rules about more than one call. Nothing runs these functions, which are here to be proved.
import ./roast { Detector, Reading }

// Stop a roast anywhere, and its events are exactly those that the whole roast had announced by
// then, whatever readings come later. That includes readings that are refused.
pub fn half_agrees_with_whole(half: Detector, later_readings: [Reading]) -> Bool {
  claim result

  stopped_at = half.latest else return half.events.is_empty()
  var whole = copy half
  for reading in later_readings {
    invariant whole.latest is some(latest) and latest >= stopped_at
    invariant whole.events.filter(event => event.announced <= stopped_at) == half.events

    _ = whole.add(reading) catch _ { none }
  }

  whole.events.filter(event => event.announced <= stopped_at) == half.events
}
