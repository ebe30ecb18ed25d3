import ./readings { Degrees }

pub type Change = Degrees where it > 0, "has to be above 0"
pub type Interval = Duration where it > 0s, "has to be longer than 0s"

// The defaults suit a probe that's read every few seconds or faster, in Celsius or Fahrenheit.
pub data Settings {
  dry_end: Degrees,           // The temperature at which drying ends.
  browning_end: Degrees,      // The temperature at which browning ends.
  is_charged: Bool = false,   // The beans are in by the first reading, so don't wait for them.
  smoothing: Interval = 30s,  // How far back the rate of rise looks.
  hold: Interval = 3s,        // How long the readings have to agree before they count as evidence.
  max_gap: Interval = 15s,    // A longer wait between readings is a gap.
  drift: Change = 15,         // The fastest fall, in degrees a minute, that isn't sharp at all.
  charge_fall: Change = 25,   // The fall beyond the drift that shows that the beans went in.
  turn_rise: Change = 2,      // The rise from the bottom that confirms the turning point.
  dump_fall: Change = 8,      // The fall beyond the drift that shows that the beans were dumped.
} where dry_end < browning_end, "drying has to end at a lower temperature than browning"
