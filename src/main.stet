// Replays a recorded roast through the detector, and prints each event as it's announced.
import cli
import io
import system
import ./recording
import ./report
import ./roast/roast { Detector, Reading }

// Prints the events of a coffee roast, from CSV with the columns time (in seconds) and temperature.
data Options {
  file: cli.FileOrDash?,  // the recording, or else standard input
  curve: Bool,            // print every reading as CSV instead, with its rate of rise and phase
  settings: roast.Settings,
}

Options is cli.Cli { file as "FILE" }

fn feed(edit detector: Detector, reading: Reading, shows_curve: Bool) {
  if detector.gap_before(reading.time) is some(gap) {
    Log.line("roast: no readings for {gap} before {reading.time} (see --max-gap)")
  }

  is_first = detector.latest is none
  announced = detector.add(reading)
  if shows_curve {
    if is_first { Console.print(report.curve_header) }
    Console.print(report.curve_row(reading, detector.rate_of_rise(), detector.phase()))
  } else if announced is some(event) {
    Console.print(report.event_line(event))
  }
}

fn main() -> u8 {
  options = cli.read<Options>("roast") catch e { return cli.report(e) }
  var detector = Detector(options.settings), parser = recording.Parser.new()
  {
    io.reader_or_stdin(options.file?.path()).each_line(line => {
      if parser.add_line(line) is some(reading) { feed(edit detector, reading, options.curve) }
    })

    parser.end()
  } catch e {
    line_number = parser.line_number()
    return match e {
      recording.BadLine(bad) =>
        io.report(1, "roast: line {line_number}: {system.unquoted_line(bad.message)}")
      roast.OutOfOrder(late) => io.report(1, "roast: line {line_number}: {late}")
      io.Error(reason) => io.report(2, "roast: {reason}")
    }
  }

  if detector.events.is_empty() {
    Log.line("roast: found no turning point (if the recording starts late, see --is-charged)")
  }

  0
}
