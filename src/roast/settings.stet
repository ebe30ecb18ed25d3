import cli
import ./readings { Degrees }

pub type Change = Degrees where it > 0, "has to be above 0"
pub type Interval = Duration where it > 0s, "has to be longer than 0s"

// The defaults suit a probe that's read every few seconds or faster, in Celsius. They aren't
// converted, so in Fahrenheit a gentler cooling passes for a sharp fall, and can date a charge
// early.
pub data Settings {
  dry_end: Degrees,                // the temperature at which drying ends
  browning_end: Degrees,           // the temperature at which browning ends
  is_charged: Bool = false,        // the beans are already in at the first reading
  is_day: Bool = false,            // follow one batch after another, and not just the first
  rest: Interval = 60s,            // in a day, the wait from announcing a dump to the next batch
  smoothing: Interval = 30s,       // how far back the rate of rise looks
  hold: Interval = 3s,             // how long readings must agree to count as evidence
  max_gap: Interval = 15s,         // a longer wait between readings is a gap
  drift: Change = 15,              // degrees a minute of cooling that don't count as a sharp fall
  charge_fall: Change = 25,        // the sharp fall that shows that the beans went in
  turn_rise: Change = 2,           // the rise from the bottom that confirms the turning point
  dump_fall: Change = 8,           // the sharp fall that shows that the beans were dumped
  min_temperature: Degrees = 1,    // a reading below this isn't believable, and is left out
  max_temperature: Degrees = 600,  // a reading above this isn't believable, and is left out
}
  where dry_end < browning_end, "drying has to end at a lower temperature than browning",
    min_temperature < max_temperature, "the minimum temperature has to be below the maximum"

// For the claims, so that they don't rely on the detector's own test.
internal spec fn Settings.believes(self, temperature: Degrees) -> Bool {
  @min_temperature <= temperature <= @max_temperature
}

// A command can take these as its options, and the comments above are then their help.
pub Settings is cli.Cli { is_day as "--day" }
