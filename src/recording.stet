// Reads a recorded roast a line at a time. It's CSV, with columns named time and temperature.
import csv
import ./roast/roast { Degrees, Reading }

// A row of the recording, which may be marked as first crack.
pub data Row { content: Content, is_marked: Bool }

pub type Content =
  | reading(Reading)
  | off_scale(F64)    // A temperature that's NaN or too large to hold, and so never believable.
  | empty(Duration?)  // The time of a row with no temperature, if it can be read.

// Floats are read, and then rounded, since loggers write values such as 150.20000000000002.
data Numbers { time: F64, temperature: Unbounded }

Numbers is csv.Csv

// It's read as a float is, but a number that's too large for one is infinite, and isn't refused.
data Unbounded { value: F64 }

Unbounded is Shown, FromText {
  misfit = "must be a number"

  fn text(self) -> Text { "{@value}" }

  fn read(text: Str) -> Unbounded? {
    value = text.parse_float() catch e {
      match e {
        :too_large => if text.starts_with("-") { -F64.infinity() } else { F64.infinity() }
        :malformed => try text.bytes.to_inf_or_nan()
      }
    }

    Unbounded { value }
  }
}

// A line of the recording can't be used.
pub data BadLine { message: Text }

// `crack_word` is what marks first crack in the column named event, if that's to be read.
pub unique type Parser { rows: csv.LineReader, crack_word: Text?, columns: Columns? = none }

// The positions of the columns that are read. They're looked up once, for the first row.
data Columns { time: Size, event: Size?, temperature: Size }

// Other columns hold what people typed, and mustn't stop a replay. A row still needs as many cells
// as the header, since otherwise there's no telling which is the temperature.
pub fn Parser.new(crack_word: Text? = none) -> Parser {
  options = csv.Options {
    leniency: csv.Leniency { quotes: :allow_stray, trim_around_quotes: true },
    header_rules: csv.HeaderRules { duplicate_names: :first },
  }

  Parser { rows: csv.named_line_reader_with(options), crack_word }
}

// Returns none for the header, a blank line, or a row that goes on in the next line.
pub fn Parser.add_line(edit self, line: [u8]) -> Row? {
  match @rows.add_line(line.trim().utf8_lossy()) {
    :need_input => none
    :invalid(reason) => fail BadLine { message: "{reason.message()}" }
    :row => {
      columns = @columns else @find_columns()
      @columns = columns
      is_marked =
        columns.event is some(event) and @crack_word is some(word) and @cell(event) == word
      Row { content: @content(columns), is_marked }
    }
  }
}

fn Parser.content(self, columns: Columns) -> Content {
  if @cell(columns.temperature).is_blank() { return :empty(time_in(@cell(columns.time))) }

  numbers = @rows.decode<Numbers>(csv.RecordOptions { trim_cells: true }) catch e {
    fail BadLine { message: "{e.column}: {e.message}" }
  }

  time = Duration.from_float_seconds(numbers.time)
    else fail BadLine { message: "time: is out of range" }
  temperature = Degrees.from_float(numbers.temperature.value, :half_even)
    else return :off_scale(numbers.temperature.value)
  :reading(Reading { time, temperature })
}

fn time_in(cell: Str) -> Duration? { Duration.from_float_seconds(try cell.to_float()) }

// Fails if the recording stopped in the middle of a row, or had no header with the columns it
// needs.
pub fn Parser.end(edit self) {
  if @rows.end() is :invalid(reason) { fail BadLine { message: "{reason.message()}" } }
  if not ["time", "temperature"].all(wanted => @rows.names.any(name => name.trim() == wanted)) {
    fail BadLine { message: "expected a header with the columns time and temperature" }
  }

  if @crack_word is not none { @column("event") }
}

// The line on which the latest row began, which for one with a line break in quotes isn't its last.
pub fn Parser.line_number(self) -> Int { max(@rows.line, 1) }

fn Parser.find_columns(self) -> Columns {
  Columns {
    time: @column("time"),
    event: if @crack_word is not none { @column("event") } else { none },
    temperature: @column("temperature"),
  }
}

// Returns the position of a column, and fails unless the header has exactly one with this name.
fn Parser.column(self, wanted: Str) -> ignorable Size {
  index = @rows.names.find_where(name => name.trim() == wanted)
    else fail BadLine { message: "{wanted}: there's no column with this name" }
  if @rows.names[index + 1..].any(name => name.trim() == wanted) {
    fail BadLine { message: "{wanted}: two columns have this name" }
  }

  index
}

fn Parser.cell(self, column: Size) -> Str { @rows.row[column].trim() }
