// Replays a recorded roast through the detector, and prints each event as it's announced.
import cli
import io
import ./notes { Note, NoteTaker }
import ./recording
import ./replay { Replay, Used }
import ./report
import ./roast/roast { Detector, Event }

// Prints the events of a coffee roast, from CSV with the columns time (in seconds) and temperature.
data Options {
  file: cli.FileOrDash?,  // the recording, or else standard input
  curve: Bool,            // print every reading as CSV instead, with its rate of rise and phase
  summary: Bool,          // print CSV instead, with a row for each batch that was dumped
  from: Seconds?,         // begin with the first believable reading at or after this time
  first_crack: Word?,     // end browning at the row that has this word in its event column
  settings: roast.Settings,
} where not (curve and summary), "--curve and --summary can't be given together"

Options is cli.Cli {
  file as "FILE", from as "--from SECONDS", first_crack as "--first-crack WORD"
}

// A time as it's written in a recording.
type Seconds = F64 where Duration.from_float_seconds(it) is not none, "is out of range"

type Word = Text where not it.is_blank(), "can't be blank"

type Output = events | curve | summary

type Command { replay: Replay, note_taker: NoteTaker, output: Output }

fn Command.new(options: Options) -> Command {
  from = options.from.map(
    seconds => Duration.from_float_seconds(seconds) else panic("Seconds is in range")
  )

  Command {
    replay: Replay(options.settings, from),
    note_taker: NoteTaker(expects_marks: options.first_crack is not none),
    output: if options.curve { :curve } else if options.summary { :summary } else { :events },
  }
}

fn Command.handle(edit self, row: recording.Row, line_number: Int) {
  // A batch that leaves browning does so at a mark, or else gets the note, and no other batch does.
  claim if succeeds {
    detector = @replay.detector
    (any print_note(note) returned _ { note is :no_first_crack(_, _) })
      == (@note_taker.expects_marks
        and (old self).replay.detector.phase() is :browning
        and detector.phase() is not :browning
        and not (@replay.mark is :on_latest and detector.events.last()?.time == detector.latest))
  }

  outcome = @replay.feed(row)
  row_notes = @note_taker.on_row(outcome, row.is_marked, line_number, @replay.detector)
  for i, note in row_notes {
    invariant (any print_note(printed) returned _ { printed is :no_first_crack(_, _) })
      == row_notes[..i].any(earlier => earlier is :no_first_crack(_, _))

    print_note(note)
  }

  :used(used) = outcome else return
  match @output {
    :events => for event in used.announced { print_event(event, @replay.detector) }
    :curve => print_curve_row(used, @replay.detector)
    :summary => if not used.announced.is_empty() { @print_any_summary() }
  }
}

fn print_event(event: Event, detector: Detector) {
  if detector.settings.is_day and event.kind is :turning_point {
    Console.print(report.batch_line(detector.batch))
  }

  Console.print(report.event_line(event))
}

fn print_curve_row(used: Used, detector: Detector) {
  is_day = detector.settings.is_day
  if used.is_first { Console.print(report.curve_header(is_day)) }
  batch = if is_day { detector.batch } else { none }
  Console.print(report.curve_row(used.reading, detector.rate_of_rise(), detector.phase(), batch))
}

// The first row is always batch 1's, since no other begins until that has been dumped.
fn Command.print_any_summary(self) {
  summary = @replay.detector.summary() else return
  if summary.batch == 1 { Console.print(report.summary_header) }
  Console.print(report.summary_row(summary))
  if @note_taker.on_summary(summary, @replay.detector.settings) is some(note) { print_note(note) }
}

fn print_note(note: Note) { Log.line(report.note_line(note)) }

fn main() -> u8 {
  options = cli.read<Options>("roast") catch e { return cli.report(e) }
  var command = Command(options)
  var parser = recording.Parser.new(options.first_crack)
  {
    io.reader_or_stdin(options.file?.path()).each_line(line => {
      if parser.add_line(line) is some(row) { command.handle(row, parser.line_number()) }
    })

    parser.end()
  } catch e {
    line_number = parser.line_number()
    return match e {
      recording.BadLine(bad) => io.report(1, report.bad_line(line_number, bad))
      roast.OutOfOrder(late) => io.report(1, report.out_of_order(line_number, late))
      io.Error(reason) => io.report(2, report.unreadable(reason))
    }
  }

  if notes.at_end(command.replay.detector) is some(note) { print_note(note) }
  0
}
