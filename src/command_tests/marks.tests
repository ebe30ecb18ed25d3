// Tests --first-crack.
import random
import server/scenarios { CommandResult }
import ./expected {
  events_around, guessed_events, heard_events, left_out_note, log_sheet, no_crack_note, notes_with,
  repeated_note, short_roast_events, unbelievable_note, unused_note,
}
import ./recordings {
  Recording, cracking_roast, logged, marked_sample, noisy_roast, one_of, replay, spaced,
}
import ./tool { OutputMode, by_ear, thresholds, with_tool }

// ## A mark on a reading

test "browning ends at the row that has just the word, and only with --first-crack" with scenarios {
  with_tool(() => {
    input = logged([
      (3, "Charge"),
      (36, each("fc", "FC end")),
      (39, each(" FC ", "\" FC\"")),
      (54, "Drop"),
    ])
    expect replay(by_ear, input) == CommandResult { stdout: heard_events }
    expect replay(thresholds, input) == CommandResult { stdout: guessed_events }
  })
}

// The cracking roast over and over, every 66 s.
fn cracking_day(batch_count: Int) -> Recording {
  Recording(
    List.filled_by(batch_count, i => i * 66s).flat_map(start => spaced(cracking_roast, start))
  )
}

test "each batch of a day has its own mark, or else the threshold" with scenarios {
  with_tool(() => {
    input = cracking_day(3).with_events([(39, "FC"), (174, "FC")])
    expect replay("{by_ear} --day --summary --rest 6s", input) == CommandResult {
      stdout: log_sheet([
        "1,0:03,200.0,0:13,99.0,0:27,0:09,0:15,0:51,205.0,52.9,17.7,29.4",
        "2,1:09,200.0,0:13,99.0,0:27,0:15,0:09,0:51,205.0,52.9,29.5,17.6",
        "3,2:15,200.0,0:13,99.0,0:27,0:12,0:12,0:51,205.0,52.9,23.6,23.5",
      ]),
      stderr: no_crack_note(2),
    }
  })
}

test "a mark may have a space in it, and the threshold needn't be reached" with scenarios {
  with_tool(() => {
    command = "--dry-end 150 --browning-end 220 --first-crack 'first crack' --summary"
    expect replay(command, logged([(48, "first crack")])) == CommandResult {
      stdout: log_sheet(["1,0:03,200.0,0:13,99.0,0:27,0:18,0:06,0:51,205.0,52.9,35.3,11.8"]),
    }
  })
}

test "a mark just after a gap is announced at once" with scenarios {
  with_tool(() => {
    input = Recording(
      spaced(cracking_roast[..13]) + spaced([190, 193, 197, 200, 201, 180, 160], start: 56s)
    ).with_events([(56, "FC")])
    expect replay(by_ear, input) == CommandResult {
      stdout: short_roast_events[..2].join("")
        + "  0:56  end of browning  190.0°  announced at 0:56\n"
        + "  1:08  dump             200.0°  announced at 1:14\n",
      stderr: "roast: no readings for 20s before 56s (see --max-gap)\n",
    }
  })
}

test "the marked row is the first developing one in the curve" with scenarios {
  with_tool(() => {
    input = Recording(spaced([100, 100, 104, 110, 151, 160, 175, 188, 193, 194, 170, 150]))
      .with_events([(21, "FC")])
    expect replay("{by_ear} --is-charged --curve --smoothing 60s", input) == CommandResult {
      stdout: """
        time,temperature,rate_of_rise,phase
        0,100,,charging
        3,100,,charging
        6,104,,charging
        9,110,,drying
        12,151,,drying
        15,160,,browning
        18,175,,browning
        21,188,,developing
        24,193,,developing
        27,194,,developing
        30,170,,developing
        33,150,,cooling

        """,
    }
  })
}

test "a mark that's too early or too late gets a note, and changes nothing" with scenarios {
  with_tool(() => {
    early = unused_note(12, "drying hasn't ended")
    late = unused_note(19, "browning has already ended (at --browning-end, or an earlier mark)")
    expect replay(by_ear, logged([(30, "FC"), (51, "FC"), (60, "FC")])) == CommandResult {
      stdout: guessed_events,
      stderr: early + no_crack_note() + late + unused_note(22, "the beans have been dumped"),
    }

    expect replay(by_ear, logged([(30, "FC"), (39, "FC"), (51, "FC")]))
      == CommandResult { stdout: heard_events, stderr: early + late }
    expect replay(by_ear, logged([(51, "FC")]))
      == CommandResult { stdout: guessed_events, stderr: no_crack_note() + late }
  })
}

test "a mark is used on the row that confirms either threshold" with scenarios {
  with_tool(() => {
    (time, line) = each(
      (33, "  0:33  end of browning  160.0°  announced at 0:33"),
      (48, "  0:48  end of browning  200.0°  announced at 0:48"),
    )
    expect replay(by_ear, logged([(time, "FC")])) == CommandResult { stdout: events_around(line) }
  })
}

// ## A mark on a row that isn't used

test "a press on a row of its own gives the sample's development ratio" with scenarios {
  with_tool(() => {
    command = "--dry-end 150 --browning-end 205 --first-crack FC --summary"
    input = Recording.of_sample(marked_sample).with_row_replaced(570, ["570,192.1,", "571,,FC"])
    expect replay(command, input) == CommandResult {
      stdout: log_sheet(["1,1:00,199.2,1:25,98.8,4:50,3:50,2:20,11:00,208.3,43.9,34.9,21.2"]),
    }
  })
}

test "a skipped row's mark passes, once, to the next reading that's used" with scenarios {
  with_tool(() => {
    (extra, stderr): (List<Text>, Text) = each(
      (["36,175,FC"], repeated_note(15, 36s)),
      (["37,,FC"], ""),
      (["soon,,FC"], ""),
      (["36,,FC", "", "38,,FC", "38,,"], ""),
      (["37,,FC", "38,0,"], unbelievable_note(16, "0")),
      (["37,0,FC", "38,,FC"], unbelievable_note(15, "0") + left_out_note(15)),
    )
    expect replay(by_ear, logged([]).with_rows_before(39, extra))
      == CommandResult { stdout: heard_events, stderr }
  })
}

test "development is counted from the reading that a mark passes to" with scenarios {
  with_tool(() => {
    input = logged([]).with_rows_before(42, ["39,189,FC"])
    expect replay("{by_ear} --summary", input) == CommandResult {
      stdout: log_sheet(["1,0:03,200.0,0:13,99.0,0:27,0:12,0:12,0:51,205.0,52.9,23.6,23.5"]),
      stderr: repeated_note(16, 39s),
    }
  })
}

// A mark at 30 s is too early, but one that reached 33 s would be used.
test "a row that repeats the time of a marked reading passes nothing on" with scenarios {
  with_tool(() => {
    early = unused_note(13, "drying hasn't ended")
    (empty, reading) = each(("29,,", "30,151,FC"), ("29,,FC", "30,151,"))
    (again, note) = each(("30,151,FC", repeated_note(14, 30s)), ("30.0,,FC", ""))
    expect replay(by_ear, logged([]).with_row_replaced(30, [empty, reading, again]))
      == CommandResult { stdout: guessed_events, stderr: early + note + no_crack_note() }
  })
}

test "an empty row with the time of the marked reading just before it is the same press"
    with scenarios {
  with_tool(() => {
    expect replay(by_ear, logged([(30, "FC")]).with_rows_before(33, ["30,,FC"])) == CommandResult {
      stdout: guessed_events,
      stderr: unused_note(12, "drying hasn't ended") + no_crack_note(),
    }
  })
}

test "an unbelievable reading takes its mark with it, and each such mark gets a note"
    with scenarios {
  with_tool(() => {
    wild = each("-1", "NaN")
    input = logged([]).with_rows_before(39, ["37,{wild},", "38,{wild},FC", "36,{wild},FC"])
    expect replay(by_ear, input) == CommandResult {
      stdout: guessed_events,
      stderr: unbelievable_note(15, wild) + left_out_note(16) + left_out_note(17) + no_crack_note(),
    }
  })
}

test "a mark before the replay has begun, or with no reading left, is dropped in silence"
    with scenarios {
  with_tool(() => {
    before = each("-3,200,FC", "-3,,FC", "1,,FC", "1,-1,FC", "1,NaN,FC")
    input = logged([]).with_rows_before(0, [before]).then(["61,,FC"])
    expect replay("{by_ear} --from 0", input)
      == CommandResult { stdout: guessed_events, stderr: no_crack_note() }
  })
}

// ## Drawn logs with marks on any kind of row

// What the rules say becomes of a row. An early one comes before the replay has begun.
type Fate = used | empty | repeated | unbelievable | early

data LogRow { time: Text, temperature: Text, fate: Fate, is_marked: Bool = false }

const short_day: Text = "{by_ear} --day --rest 6s --from 0"

fn recording_of(log: [LogRow]) -> Recording {
  Recording {
    header: "time,temperature,event",
    rows: log.map(row => "{row.time},{row.temperature},{if row.is_marked { "FC" } else { "" }}"),
  }
}

// Draws a row that isn't used when it follows the reading at `time`.
fn unused_row(edit rng: random.Rng, time: Int) -> LogRow {
  near = "{time + rng.between(-1, 1)}"
  match rng.below(3) {
    0 => LogRow { time: one_of(edit rng, [near, near, "", "soon"]), temperature: "", fate: :empty }
    1 => LogRow { time: "{time}", temperature: "{rng.between(90, 210)}", fate: :repeated }
    else => LogRow { time: near, temperature: one_of(edit rng, ["-1", "NaN"]), fate: :unbelievable }
  }
}

// Draws three batches for `short_day`, with gaps, rows that aren't used, and marks anywhere.
fn messy_log(edit rng: random.Rng, max_share_marked: F64 = 0.5) -> List<LogRow> {
  var log = List.filled_by(rng.below(4), _ => LogRow { ..unused_row(edit rng, -1), fate: :early })
  var time = 0
  for temperature in cracking_roast + cracking_roast + cracking_roast {
    log.push(LogRow { time: "{time}", temperature: "{temperature}", fate: :used })
    while rng.chance(0.5) { log.push(unused_row(edit rng, time)) }
    time += if rng.chance(0.02) { 20 } else { 6 }
  }

  share_marked = rng.float() * max_share_marked
  for edit row in log { row.is_marked = rng.chance(share_marked) }
  log
}

// A plain model. Is this row a reading that's used, with a mark of its own or one that reached it?
fn counts_as_marked(log: [LogRow], index: Int) -> Bool {
  if log[index].fate is not :used { return false }
  if log[index].is_marked { return true }

  previous = log[..index].find_last_where(row => row.fate is :used) else return false
  passing = log[previous + 1..index].filter(row => row.is_marked and row.fate is :empty | :repeated)
  passing.any(row => row.time != log[previous].time)
    or not passing.is_empty() and not counts_as_marked(log, previous)
}

test "a log is replayed as if each mark were written on the reading that it reaches" (
  seed: u64,
  mode: OutputMode,
) with scenarios {
  var rng = random.new(seed)
  log = messy_log(edit rng)
  tidy = List.filled_by(log.size, i => LogRow { ..log[i], is_marked: counts_as_marked(log, i) })
  command = "{short_day} {mode.option}"
  with_tool(() => {
    var replayed = replay(command, recording_of(log))
    for i, row in log {
      note = left_out_note(i + 2)
      expect replayed.stderr.count(note)
        == if row.is_marked and row.fate is :unbelievable { 1 } else { 0 }
      replayed.stderr = replayed.stderr.replace(note, "")
    }

    expect replayed.exit_code == 0
    expect replayed == replay(command, recording_of(tidy))
  })
}

test "sending any rows again, marked or not, changes no event" (seed: u64) with scenarios {
  var rng = random.new(seed)
  log = messy_log(edit rng)
  stuttered = log.flat_map(row => List.filled(rng.between(1, 3), row))
  with_tool(() => {
    again = replay(short_day, recording_of(stuttered))
    expect again.exit_code == 0
    expect again.stdout == replay(short_day, recording_of(log)).stdout
  })
}

// ## A batch with no first crack

test "a forgotten press gets a note, and so does a word that matches nothing" with scenarios {
  with_tool(() => {
    (word, cell) = each(("FC", ""), ("fc", "FC"))
    command = "--dry-end 150 --browning-end 205 --first-crack {word} --summary"
    expect replay(command, Recording.of_sample(marked_sample)
        .with_row_replaced(570, ["570,192.1,{cell}"]))
      == CommandResult {
        stdout: log_sheet(["1,1:00,199.2,1:25,98.8,4:50,5:30,0:40,11:00,208.3,43.9,50.0,6.1"]),
        stderr: no_crack_note(),
      }
  })
}

test "a batch that's dumped while it's browning had no first crack" with scenarios {
  with_tool(() => {
    command = "--dry-end 150 --browning-end 220 --first-crack FC --day --summary --rest 6s"
    expect replay(command, cracking_day(2).with_events([(39, "FC")])) == CommandResult {
      stdout: log_sheet([
        "1,0:03,200.0,0:13,99.0,0:27,0:09,0:15,0:51,205.0,52.9,17.7,29.4",
        "2,1:09,200.0,0:13,99.0,0:27,0:24,0:00,0:51,205.0,52.9,47.1,0.0",
      ]),
      stderr: no_crack_note(2, "the dump"),
    }
  })
}

test "with no mark, --first-crack adds only the note that there was none" (
  seed: u64,
  mode: OutputMode,
) with scenarios {
  var rng = random.new(seed)
  input = Recording(noisy_roast(edit rng)).with_events(otherwise: "fc")
  with_tool(() => {
    var replayed = replay("{by_ear} {mode.option}", input)
    for cause in ["--browning-end", "the dump"] {
      replayed.stderr = replayed.stderr.replace(no_crack_note(1, cause), "")
    }

    expect replayed == replay("{thresholds} {mode.option}", input)
  })
}

test "wherever a day stops, each batch has left browning at a mark or else got its note" (
  seed: u64,
  mode: OutputMode,
) with scenarios {
  var rng = random.new(seed)
  log = messy_log(edit rng, max_share_marked: 0.15)
  input = recording_of(log[..rng.between(0, log.size)])

  // With the higher thresholds, batches are dumped while they're browning, or still drying.
  levels = one_of(edit rng, [
    thresholds,
    "--dry-end 150 --browning-end 220",
    "--dry-end 215 --browning-end 220",
  ])
  command = short_day.replace(thresholds, levels)
  with_tool(() => {
    var expected = ""
    for batch, events in replay(command, input).stdout.split_text("batch ").list() {
      [_, _, drying, next, ..] = events.lines() else continue
      if not drying.contains("end of drying") { continue }

      // Only an event that comes from a mark is dated at its own announcement.
      if next.words().first() == next.words().last() { continue }
      expected += no_crack_note(
        batch,
        if next.contains("dump") { "the dump" } else { "--browning-end" },
      )
    }

    expect notes_with("no first crack", replay("{command} {mode.option}", input)) == expected
  })
}
