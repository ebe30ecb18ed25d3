// What the command should print, where tests on several subjects need it.
import server/scenarios { CommandResult }

// ## Standard output

pub const ordinary_events: List<Text> = [
  "  1:19  turning point     90.4°  announced at 1:31\n",
  "  4:20  end of drying    150.0°  announced at 4:23\n",
  "  8:56  end of browning  196.0°  announced at 8:59\n",
  " 10:44  dump             213.5°  announced at 10:56\n",
]

pub const short_roast_events: List<Text> = [
  "  0:16  turning point     99.0°  announced at 0:24\n",
  "  0:30  end of drying    151.0°  announced at 0:33\n",
  "  0:39  end of browning  197.0°  announced at 0:42\n",
  "  0:48  dump             205.0°  announced at 0:54\n",
]

// The cracking roast's events, with this line for the end of browning.
pub fn events_around(browning_end: Str) -> Text {
  short_roast_events[..2].join("")
    + "{browning_end}\n  0:54  dump             205.0°  announced at 1:00\n"
}

pub const heard_events = events_around("  0:39  end of browning  188.4°  announced at 0:39")

pub const guessed_events = events_around("  0:45  end of browning  197.0°  announced at 0:48")

pub fn log_sheet(batches: [Text]) -> Text {
  "batch,charge,charge_temperature,turn,turn_temperature,drying,browning,developing,total,"
    + "dump_temperature,drying_share,browning_share,developing_share\n"
    + batches.map(row => "{row}\n").join("")
}

// ## Standard error

pub fn unbelievable_note(line_number: Int, temperature: Str) -> Text {
  "roast: line {line_number}: {temperature}° isn't believable, so it's left out"
    + " (see --min-temperature and --max-temperature)\n"
}

pub fn repeated_note(line_number: Int, time: Duration) -> Text {
  "roast: line {line_number}: the time {time} is repeated, so this row and any like it are skipped\n"
}

pub fn unused_note(line_number: Int, reason: Str) -> Text {
  "roast: line {line_number}: this first crack isn't used, since {reason}\n"
}

pub fn left_out_note(line_number: Int) -> Text {
  unused_note(line_number, "its reading is left out")
}

pub fn no_crack_note(batch: Int = 1, cause: Str = "--browning-end") -> Text {
  "roast: batch {batch}: no first crack, so browning was ended by {cause}\n"
}

pub const no_turn_note =
  "roast: found no turning point (if the replay starts during the beans' fall, see --is-charged)\n"

pub const no_dump_note = "roast: found no dump\n"

// Picks out the notes that have these words.
pub fn notes_with(words: Str, replayed: CommandResult) -> Text {
  replayed.stderr.lines().filter(line => line.contains(words)).map(line => "{line}\n").join("")
}
