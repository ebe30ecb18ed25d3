fn readings_in(text: Str) -> List<Reading> {
  var parser = Parser.new(), readings = List<Reading>()
  for line in text.lines() {
    if parser.add_line(line) is some(reading) { readings.push(reading) }
  }

  parser.end()
  readings
}

fn complaint(text: Str) -> Text {
  _ = readings_in(text) catch e { return e.message }
  ""
}

test "columns are found by name, and numbers are rounded" {
  expect readings_in("note, temperature, time\n\"a, b\", 150.20000000000002, -1.5\n")
    == [Reading { time: -1.5s, temperature: 150.2 }]
}

test "blank lines and empty temperatures aren't readings" {
  expect readings_in("time,temperature\n\n1,\n2,90\n") == [Reading { time: 2s, temperature: 90 }]
}

test "a row with no temperature is skipped, whatever else is in it" {
  row = each(",,", ",,first crack", "average,,", "  ")
  expect readings_in("time,temperature,note\n{row}\n2,90,\n")
    == [Reading { time: 2s, temperature: 90 }]
}

test "other columns are ignored, whatever is in them" {
  text = each(
    "time,temperature,note,note\n2,90,a,b\n",
    "time,temperature,note\n2,90,damper open 2\"\n",
    "time, temperature, note\n2, 90, \"gas down, fan up\"\n",
  )
  expect readings_in(text) == [Reading { time: 2s, temperature: 90 }]
}

test "a note needn't be in UTF-8" {
  var parser = Parser.new()
  expect parser.add_line("time,temperature,unit") is none
  expect parser.add_line(concat(["2,90,", [0xb0], "C"])) == Reading { time: 2s, temperature: 90 }
}

test complaint {
  "time,temperature\n"          => ""
  ""                            => "expected a header with the columns time and temperature"
  "0,200\n"                     => "expected a header with the columns time and temperature"
  "0,200\n1,199\n"              => "time: there's no column with this name"
  "time,bt\n1,199\n"            => "temperature: there's no column with this name"
  "time,temperature\n1,hot\n"   => "temperature: must be a number"
  "time,temperature\n1,NaN\n"   => "temperature: is out of range"
  "time,temperature\n,90\n"     => "time: is empty, but must be a number"
  "time,temperature\n1,90,5\n"  => "a row has a different number of cells than the header"
  "time,temperature\n1,\"90\n"  => "a quote isn't closed"
  "time,temperature\n1e30,90\n" => "time: is out of range"
  "time,temperature\n1,1e30\n"  => "temperature: is out of range"
}
