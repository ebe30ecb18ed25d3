// Words what the command prints.
import io
import system
import ./notes { Note }
import ./recording { BadLine }
import ./roast/roast { Degrees, Event, EventKind, OutOfOrder, Phase, Reading, Summary }

// ## Standard output

pub fn event_line(event: Event) -> Text {
  time = clock(event.time).pad_start(6)
  temperature = tenths(event.temperature).pad_start(6)
  "{time}  {title(event.kind).pad_end(15)} {temperature}°  announced at {clock(event.announced)}"
}

pub fn batch_line(batch: Int) -> Text { "batch {batch}" }

pub fn curve_header(is_day: Bool) -> Text {
  "time,temperature,rate_of_rise,phase{if is_day { ",batch" } else { "" }}"
}

// Only a day has a column for the batch.
pub fn curve_row(reading: Reading, rate_of_rise: F64?, phase: Phase, batch: Int?) -> Text {
  temperature = reading.temperature.text().without_trailing_zeros()
  rate = if rate_of_rise is some(known) { known.to_fixed(1) } else { "" }
  row = "{reading.time.float_seconds()},{temperature},{rate},{phase.name}"
  if batch is some(number) { "{row},{number}" } else { row }
}

pub const summary_header: Text = "batch,charge,charge_temperature,turn,turn_temperature,"
  + "drying,browning,developing,total,dump_temperature,drying_share,browning_share,developing_share"

pub fn summary_row(summary: Summary) -> Text {
  cells: List<Text> = [
    "{summary.batch}",
    clock(summary.charge.time),
    if summary.charge.temperature is some(known) { tenths(known) } else { "" },
    clock(summary.turn),
    tenths(summary.turn_temperature),
    clock(summary.drying),
    clock(summary.browning),
    clock(summary.developing),
    clock(summary.total),
    tenths(summary.dump_temperature),
    if summary.shares is some(shares) {
      "{shares.drying},{shares.browning},{shares.developing}"
    } else {
      ",,"
    },
  ]
  cells.join(",")
}

table title(kind: EventKind) -> Str {
  :turning_point => "turning point"
  :dry_end       => "end of drying"
  :browning_end  => "end of browning"
  :dump          => "dump"
}

// Shows minutes and whole seconds, as a roaster's timer does.
fn clock(time: Duration) -> Text {
  seconds = time.abs().seconds()
  sign = if time <= -1s { "-" } else { "" }
  "{sign}{seconds / 60}:{(seconds % 60).zero_pad(2)}"
}

fn tenths(temperature: Degrees) -> Text { F64(temperature).to_fixed(1) }

test clock {
  79.5s => "1:19"
  1h    => "60:00"
  -0.5s => "0:00"
  -61s  => "-1:01"
}

// ## Standard error

pub fn note_line(note: Note) -> LogLine { "roast: {note_words(note)}" }

fn note_words(note: Note) -> LogLine {
  match note {
    :gap(length, end) => "no readings for {length} before {end} (see --max-gap)"
    :unbelievable(line_number, temperature) => {
      hint: LogLine = "see --min-temperature and --max-temperature"
      "line {line_number}: {temperature}° isn't believable, so it's left out ({hint})"
    }
    :repeated(line_number, time) =>
      "line {line_number}: the time {time} is repeated, so this row and any like it are skipped"
    :mark_left_out(line_number) => unused_mark(line_number, "its reading is left out")
    :mark_unused(line_number, phase) => unused_mark(line_number, why_not_browning(phase))
    :no_first_crack(batch, is_dumped) => {
      cause: LogLine = if is_dumped { "the dump" } else { "--browning-end" }
      "batch {batch}: no first crack, so browning was ended by {cause}"
    }
    :empty_drum(batch) =>
      "batch {batch}: the turn is at or above --dry-end, so this may be the empty drum"
    :late_charge => {
      hint: LogLine = "if the replay starts as the beans go in, use --is-charged"
      "batch 1: the charge may be late, and its temperature too low ({hint})"
    }
    :no_turning_point =>
      "found no turning point (if the replay starts during the beans' fall, see --is-charged)"
    :no_dump => "found no dump"
  }
}

fn unused_mark(line_number: Int, reason: LogLine) -> LogLine {
  "line {line_number}: this first crack isn't used, since {reason}"
}

fn why_not_browning(phase: Phase) -> LogLine {
  match phase {
    :developing => "browning has already ended (at --browning-end, or an earlier mark)"
    :cooling => "the beans have been dumped"
    else => "drying hasn't ended"
  }
}

pub fn bad_line(line_number: Int, bad: BadLine) -> LogLine {
  "roast: line {line_number}: {system.unquoted_line(bad.message)}"
}

pub fn out_of_order(line_number: Int, late: OutOfOrder) -> LogLine {
  "roast: line {line_number}: {late}"
}

pub fn unreadable(reason: io.Error) -> LogLine { "roast: {reason}" }
