import random

fn contents_of(recording: [u8]) -> List<Content> {
  var parser = Parser.new(), contents = List<Content>()
  for line in recording.split('\n') {
    if parser.add_line(line) is some(row) { contents.push(row.content) }
  }

  parser.end()
  contents
}

fn readings_in(recording: [u8]) -> List<Reading> {
  contents_of(recording).filter_map(content => match content {
    :reading(reading) => some(reading)
    :empty(_) => none
    :off_scale(_) => panic("a temperature is off the scale")
  })
}

fn complaint(text: Str) -> Text {
  _ = readings_in(text) catch BadLine(bad) { return bad.message }
  ""
}

test "columns are found by name, and numbers are rounded" {
  expect readings_in("note, temperature, time\n\"a, b\", 150.20000000000002, -1.5\n")
    == [Reading { time: -1.5s, temperature: 150.2 }]
}

test "blank lines and empty temperatures aren't readings" {
  expect readings_in("time,temperature\n\n1,\n2,90\n") == [Reading { time: 2s, temperature: 90 }]
}

test "a row with no temperature is skipped, whatever else is in it" {
  row = each(",,", ",,first crack", "average,,", "  ", "1,\u{a0},")
  expect readings_in("time,temperature,note\n{row}\n2,90,\n")
    == [Reading { time: 2s, temperature: 90 }]
}

test "other columns are ignored, whatever is in them" {
  text = each(
    "time,temperature,note,note\n2,90,a,b\n",
    "time,temperature,note\n2,90,damper open 2\"\n",
    "time, temperature, note\n2, 90, \"gas down, fan up\"\n",
  )
  expect readings_in(text) == [Reading { time: 2s, temperature: 90 }]
}

test "a note needn't be in UTF-8" {
  expect readings_in(concat(["time,temperature,unit\n2,90,", [0xb0], "C\n"]))
    == [Reading { time: 2s, temperature: 90 }]
}

// Writes a cell as a program would, in quotes, or as a person would, where that has one meaning.
fn note_cell(edit rng: random.Rng) -> List<u8> {
  alphabet = concat(["a1 ,\"\n", [0xb0]])
  note = List.filled_by(rng.below(4), _ => alphabet[rng.below(alphabet.size)])
  needs_quotes = note.has(',') or note.has('\n') or note.trim().starts_with("\"")
  if needs_quotes or rng.chance(0.3) {
    concat(["\"", note.replace("\"", "\"\""), "\""])
  } else {
    note
  }
}

// Writes a row with these two cells among notes. The columns are numbered in `order`.
fn row_among_notes(edit rng: random.Rng, order: [Int], time: [u8], temperature: [u8]) -> List<u8> {
  cells = order.map(column => match column {
    0 => copy time
    1 => copy temperature
    else => note_cell(edit rng)
  })

  concat([cells.join(if rng.chance(0.5) { "," } else { ", " }), "\n"])
}

test "a recording gives just its readings, whatever is written around them" (seed: u64) {
  var rng = random.new(seed), order = List.filled_by(rng.between(2, 5), i => i)
  rng.shuffle(edit order)
  readings = List.filled_by(5, i => Reading { time: i * 1s, temperature: Degrees(rng.below(250)) })

  var recording = row_among_notes(edit rng, order, "time", "temperature")
  for reading in readings {
    if rng.chance(0.2) { recording.extend("{" ".repeat(rng.below(3))}\n") }
    if rng.chance(0.2) {
      remark = note_cell(edit rng)
      recording.extend(row_among_notes(edit rng, order, remark, ""))
    }

    time = "{reading.time.seconds()}"
    recording.extend(row_among_notes(edit rng, order, time, "{reading.temperature}"))
  }

  expect readings_in(recording) == readings
}

test "a time or a temperature that could be read in two ways is refused" {
  name = each("time", "temperature")
  expect complaint("time,temperature,{each("", " ")}{name}\n1,90,200\n")
    == "{name}: two columns have this name"
  expect complaint("time,temperature,air\n1,200\n")
    == "a row has a different number of cells than the header"
  expect complaint("time,temperature\n1,\"9\"0\n") == "temperature: must be a number"
}

test complaint {
  "time,temperature\n"           => ""
  ""                             => "expected a header with the columns time and temperature"
  "0,200\n"                      => "expected a header with the columns time and temperature"
  "0,200\n1,199\n"               => "time: there's no column with this name"
  "time,bt\n1,199\n"             => "temperature: there's no column with this name"
  "time,temperature\n1,hot\n"    => "temperature: must be a number"
  "time,temperature\n1,1e400x\n" => "temperature: must be a number"
  "time,temperature\nx,1e400\n"  => "time: must be a number"
  "time,temperature\n1e400,90\n" => "time: must be a number"
  "time,temperature\nNaN,NaN\n"  => "time: is out of range"
  "time,temperature\n,90\n"      => "time: is empty, but must be a number"
  "time,temperature\n1,90,5\n"   => "a row has a different number of cells than the header"
  "time,temperature\n1,\"90\n"   => "a quote isn't closed"
  "time,temperature\n1e30,90\n"  => "time: is out of range"
}

expect contents_of("time,temperature\n1,1e30\n") is [:off_scale(_)]
expect contents_of("time,temperature\n1,NaN\n") is [:off_scale(_)]

test "a number of any size is off the scale, and keeps its sign" {
  (sign, infinity) = each(("", F64.infinity()), ("+", F64.infinity()), ("-", -F64.infinity()))
  digits: Text = each("1.8e308", ".1E+400", "1e{"9".repeat(30)}", "{"9".repeat(400)}.5")
  expect contents_of("time,temperature,note\n1, {sign}{digits} ,\n") == [:off_scale(infinity)]
}
