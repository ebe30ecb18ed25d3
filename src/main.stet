// Replays a recorded roast through the detector, and prints each event as it's announced.
import cli
import io
import ./notes { Note }
import ./recording
import ./report
import ./roast/roast { Detector, Event, Reading }

// Prints the events of a coffee roast, from CSV with the columns time (in seconds) and temperature.
data Options {
  file: cli.FileOrDash?,  // the recording, or else standard input
  curve: Bool,            // print every reading as CSV instead, with its rate of rise and phase
  summary: Bool,          // print CSV instead, with a row for each batch that was dumped
  from: Seconds?,         // begin with the first believable reading at or after this time
  first_crack: Word?,     // end browning at the row that has this word in its event column
  settings: roast.Settings,
} where not (curve and summary), "--curve and --summary can't be given together"

Options is cli.Cli {
  file as "FILE", from as "--from SECONDS", first_crack as "--first-crack WORD"
}

// A time as it's written in a recording.
type Seconds = F64 where Duration.from_float_seconds(it) is not none, "is out of range"

type Word = Text where not it.is_blank(), "can't be blank"

type Output = events | curve | summary

// Where the latest press for first crack has got to.
type Mark =
  | absent     // The latest reading that was used had no mark, and none has come since.
  | waiting    // A skipped row has left its mark for the next reading.
  | on_latest  // The latest reading that was used counted as marked.

type Replay {
  detector: Detector,
  output: Output,
  expects_marks: Bool,         // --first-crack was given.
  from: Duration?,             // The time given by --from.
  first: Reading? = none,      // The first reading that was used.
  is_probe_out: Bool = false,  // The latest reading was unbelievable.
  has_repeated: Bool = false,  // Some row has been skipped for its time.
  mark: Mark = :absent,
}

fn Replay.has_used_a_reading(self) -> Bool { @detector.latest is not none }

// The time given by --from, until the replay has begun.
fn Replay.waits_for(self) -> Duration? {
  if @has_used_a_reading() { none } else { @from }
}

fn Replay.feed(edit self, row: recording.Row, line_number: Int) {
  // A batch that leaves browning does so at a mark, or else gets the note, and no other batch does.
  claim if succeeds {
    (Replay.note_no_first_crack called)
      == (@expects_marks
        and (old self).detector.phase() is :browning
        and @detector.phase() is not :browning
        and not (@mark is :on_latest and @detector.events.last()?.time == @detector.latest))
  }

  match row.content {
    :reading(reading) => @feed_reading(reading, row.is_marked, line_number)
    :off_scale(temperature) => @leave_out(temperature, row.is_marked, line_number)
    :empty(time) => if row.is_marked { @pass_mark_on(time) }
  }
}

// A row that's sent again changes nothing that decides an event, whether now or later. Nothing runs
// this function, which is here to be proved.
fn row_counts_once(before: Replay, row: recording.Row) -> ProofOnly<Bool> {
  claim result

  var once = copy before
  once.feed(row, 1) catch _ { return proof_only(true) }
  var twice = copy once
  twice.feed(row, 2) catch _ { return proof_only(false) }
  proof_only(
    identical(twice.detector, once.detector) and twice.from == once.from and twice.mark == once.mark
  )
}

fn Replay.feed_reading(edit self, reading: Reading, has_own_mark: Bool, line_number: Int) {
  if @waits_for() is some(start) and reading.time < start { return }

  is_marked = has_own_mark or @mark is :waiting
  is_first = not @has_used_a_reading()
  was_browning = @detector.phase() is :browning
  gap = @detector.gap_before(reading.time)
  announced = @detector.feed(reading, is_marked) catch e {
    return match e {
      roast.Unbelievable(wild) => @leave_out(F64(wild.temperature), has_own_mark, line_number)
      roast.OutOfOrder(late) if late.time == late.latest => {
        @skip_repeat(late.time, line_number)
        if has_own_mark { @pass_mark_on(late.time) }
      }
      roast.OutOfOrder(late) => fail late
    }
  }

  if is_first { @first = reading }
  @is_probe_out = false
  @mark = if is_marked { :on_latest } else { :absent }
  if gap is some(length) { print_note(:gap(length, reading.time)) }

  is_mark_used = is_marked and announced.last()?.kind == :browning_end
  if not is_mark_used {
    if is_marked { print_note(:mark_unused(line_number, @detector.phase())) }
    if @expects_marks and was_browning and not announced.is_empty() { @note_no_first_crack() }
  }

  for event in announced { @note_any_empty_drum(event) }

  match @output {
    :events => for event in announced { @print_event(event) }
    :curve => @print_curve_row(reading, is_first)
    :summary => if not announced.is_empty() { @print_any_summary() }
  }
}

// Keeps the mark of a skipped row for the next reading that's used. One that repeats the time of a
// marked reading is the same press, and mustn't mark a second.
fn Replay.pass_mark_on(edit self, time: Duration?) {
  is_same_press = @mark is :on_latest and time == @detector.latest
  if @waits_for() is none and not is_same_press { @mark = :waiting }
}

fn Replay.print_event(self, event: Event) {
  if @detector.settings.is_day and event.kind is :turning_point {
    Console.print(report.batch_line(@detector.batch))
  }

  Console.print(report.event_line(event))
}

fn Replay.print_curve_row(self, reading: Reading, is_first: Bool) {
  is_day = @detector.settings.is_day
  if is_first { Console.print(report.curve_header(is_day)) }
  batch = if is_day { @detector.batch } else { none }
  Console.print(report.curve_row(reading, @detector.rate_of_rise(), @detector.phase(), batch))
}

// The first row is always batch 1's, since no other begins until that has been dumped.
fn Replay.print_any_summary(self) {
  summary = @detector.summary() else return
  if summary.batch == 1 { Console.print(report.summary_header) }
  Console.print(report.summary_row(summary))
  if summary.batch == 1 and @may_be_late(summary.charge) { print_note(:late_charge) }
}

const late_charge_fall: roast.Degrees = 5

// If the replay has no stretch before the beans' fall, its charge is taken from partway down that.
fn Replay.may_be_late(self, charge: roast.Charge) -> Bool {
  @first is some(first)
    and charge.time - first.time <= @detector.settings.max_gap
    and charge.temperature is some(charged_at)
    and charged_at.checked_add(late_charge_fall) is some(level)
    and first.temperature >= level
}

// Once the replay has begun, notes the first of a run of unbelievable readings, and any mark.
fn Replay.leave_out(edit self, temperature: F64, is_marked: Bool, line_number: Int) {
  if @waits_for() is not none { return }
  if not replace(edit @is_probe_out, true) { print_note(:unbelievable(line_number, temperature)) }
  if is_marked { print_note(:mark_left_out(line_number)) }
}

// Notes a believable reading whose time is repeated, if it's the first in the recording.
fn Replay.skip_repeat(edit self, time: Duration, line_number: Int) {
  @is_probe_out = false
  if not replace(edit @has_repeated, true) { print_note(:repeated(line_number, time)) }
}

// Beans would usually have cooled the probe to well below the end of drying.
fn Replay.note_any_empty_drum(self, event: Event) {
  if event.kind is :turning_point and event.temperature >= @detector.settings.dry_end {
    print_note(:empty_drum(@detector.batch))
  }
}

fn Replay.note_no_first_crack(self) {
  print_note(:no_first_crack(@detector.batch, @detector.phase() is :cooling))
}

fn print_note(note: Note) { Log.line(report.note_line(note)) }

fn main() -> u8 {
  options = cli.read<Options>("roast") catch e { return cli.report(e) }
  var replay = Replay {
    detector: Detector(options.settings),
    output: if options.curve { :curve } else if options.summary { :summary } else { :events },
    expects_marks: options.first_crack is not none,
    from: options.from.map(
      seconds => Duration.from_float_seconds(seconds) else panic("Seconds is in range")
    ),
  }

  var parser = recording.Parser.new(options.first_crack)
  {
    io.reader_or_stdin(options.file?.path()).each_line(line => {
      if parser.add_line(line) is some(row) { replay.feed(row, parser.line_number()) }
    })

    parser.end()
  } catch e {
    line_number = parser.line_number()
    return match e {
      recording.BadLine(bad) => io.report(1, report.bad_line(line_number, bad))
      roast.OutOfOrder(late) => io.report(1, report.out_of_order(line_number, late))
      io.Error(reason) => io.report(2, report.unreadable(reason))
    }
  }

  match replay.detector.phase() {
    :preheating | :charging if replay.detector.batch == 1 => print_note(:no_turning_point)
    :preheating | :charging => {}  // A last batch with no turning point is the drum cooling off.
    :drying | :browning | :developing => print_note(:no_dump)
    :cooling => {}
  }

  0
}
