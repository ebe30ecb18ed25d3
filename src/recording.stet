// Reads a recorded roast a line at a time. It's CSV, with columns named time and temperature.
import csv
import ./roast/roast { Degrees, Reading }

// Floats are read, and then rounded, since loggers write values such as 150.20000000000002.
data Row { time: F64, temperature: F64? }

Row is csv.Csv

// A line of the recording can't be used.
pub data BadLine { message: Text }

pub unique type Parser { rows: csv.LineReader }

pub fn Parser.new() -> Parser { Parser { rows: csv.named_line_reader(',') } }

// Returns none for the header, a blank line, or a row whose temperature was left empty.
pub fn Parser.add_line(edit self, line: [u8]) -> Reading? {
  match @rows.add_line(line) {
    :need_input => none
    :invalid(reason) => fail BadLine { message: "{reason.message()}" }
    :row => {
      row = @rows.decode<Row>(csv.RecordOptions { trim_cells: true }) catch e {
        fail BadLine { message: "{e.column}: {e.message}" }
      }

      row.reading()
    }
  }
}

// Fails if the recording stopped in the middle of a row, or had no header.
pub fn Parser.end(edit self) {
  if @rows.end() is :invalid(reason) { fail BadLine { message: "{reason.message()}" } }
  if not ["time", "temperature"].all(wanted => @rows.names.any(name => name.trim() == wanted)) {
    fail BadLine { message: "expected a header with the columns time and temperature" }
  }
}

fn Row.reading(self) -> Reading? {
  time = Duration.from_float_seconds(@time) else fail BadLine { message: "time: is out of range" }
  temperature = Degrees.from_float(try @temperature, :half_even)
    else fail BadLine { message: "temperature: is out of range" }
  Reading { time, temperature }
}
