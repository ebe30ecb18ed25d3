// Builds the recordings that the command's tests replay.
import random
import server/scenarios { CommandResult, run_command }
import ../roast/curves { ordinary_roast }
import ../roast/roast { Degrees, Reading }

// Each row is a line of CSV that begins with its time.
pub data Recording { header: Text = "time,temperature", rows: List<Text> = [] }

pub fn Recording.new(readings: [Reading]) -> Recording {
  Recording {
    rows: readings.map(reading => "{reading.time.float_seconds()},{reading.temperature}"),
  }
}

pub fn Recording.of_sample(csv: [u8]) -> Recording {
  lines = csv.utf8_lossy().lines().map(line => "{line}")
  Recording { header: lines[0], rows: copy lines[1..] }
}

// Adds the event column. `words` has its cells by their rows' times, and the others are
// `otherwise`.
pub fn Recording.with_events(self, words: [(Int, Str)] = [], otherwise: Str = "") -> Recording {
  var rows = @rows.map(row => "{row},{otherwise}")
  for (time, word) in words { rows[@row_at(time)] = "{@rows[@row_at(time)]},{word}" }
  Recording { header: "{@header},event", rows }
}

pub fn Recording.with_rows_before(self, time: Int, extra: [Text]) -> Recording {
  at = @row_at(time)
  Recording { ..self, rows: @rows[..at] + extra + @rows[at..] }
}

pub fn Recording.with_row_replaced(self, time: Int, others: [Text]) -> Recording {
  at = @row_at(time)
  Recording { ..self, rows: @rows[..at] + others + @rows[at + 1..] }
}

pub fn Recording.then(self, extra: [Text]) -> Recording {
  Recording { ..self, rows: @rows + extra }
}

pub fn Recording.cut_to(self, row_count: Int) -> Recording {
  Recording { ..self, rows: copy @rows[..row_count] }
}

fn Recording.row_at(self, time: Int) -> Size {
  @rows.find_where(row => row.starts_with("{time},")) else panic("no row has that time")
}

pub fn Recording.text(self) -> Text { "{@header}\n{as_lines(@rows)}" }

pub fn as_lines(rows: [Text]) -> Text { rows.map(row => "{row}\n").join("") }

// Runs the command with this recording as its standard input.
pub fn replay(command: Str, recording: Recording) -> CommandResult {
  run_command(command, input: recording.text())
}

pub fn spaced(temperatures: [Degrees], start: Duration = 0s, step: Duration = 3s) -> List<Reading> {
  List.filled_by(temperatures.size, i => Reading {
    time: start + i * step,
    temperature: temperatures[i],
  })
}

// ## Roasts that several subjects use

pub const sample: [u8] = embed "../../samples/roast.csv"
pub const sample_day: [u8] = embed "../../samples/day.csv"
pub const marked_sample: [u8] = embed "../../samples/marked.csv"

// The beans go in at 3 s, and the end of drying is announced at 33 s. `browning` has the readings
// from then until the one that passes 196. The last reading announces the dump.
fn roast_browning_through(browning: [Degrees]) -> List<Degrees> {
  [200, 200, 150, 120, 100, 98, 99, 104, 110, 130, 151, 160]
    + browning
    + [197, 200, 205, 206, 180, 160]
}

// It ends at 54 s.
pub const short_roast = roast_browning_through([180])

// It browns until 45 s, which leaves room for a mark, and ends at 60 s.
pub const cracking_roast = roast_browning_through([175, 188.4, 193])

// The cracking roast as a logger writes it. `words` has the event cells, by their rows' times.
pub fn logged(words: [(Int, Str)]) -> Recording {
  Recording(spaced(cracking_roast)).with_events(words)
}

// A roast with a reading every 4 s, so that any two in a row last the hold. Some are noisy, and
// some of those are unbelievable.
pub fn noisy_roast(edit rng: random.Rng) -> List<Reading> {
  ordinary_roast(4s).map(reading => if rng.chance(0.05) {
    Reading { ..reading, temperature: Degrees(rng.between(-100, 700)) }
  } else {
    reading
  })
}

pub fn one_of<T: Copy>(edit rng: random.Rng, items: [T]) -> T { items[rng.below(items.size)] }
