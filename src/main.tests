// These tests run the real main on a simulated machine.
import random
import server/scenarios { CommandResult, becomes_true, run_command, start_command }
import ./command_tests/expected {
  log_sheet, no_dump_note, no_turn_note, notes_with, ordinary_events, unbelievable_note,
}
import ./command_tests/recordings {
  Recording, as_lines, cracking_roast, logged, marked_sample, one_of, replay, sample, sample_day,
  short_roast, spaced,
}
import ./command_tests/tool { OutputMode, by_ear, thresholds, with_tool }
import ./roast/curves { curve, ordinary_roast, with_gap }
import ./roast/roast { Degrees, Reading }

test "a roast is replayed from a file or from standard input" with scenarios {
  with_tool(() => {
    expected = CommandResult { stdout: ordinary_events.join("") }
    expect run_command("roast.csv {thresholds}") == expected
    expect replay(thresholds, Recording(ordinary_roast())) == expected
  })
}

test "--curve prints each reading with its rate of rise and phase" with scenarios {
  with_tool(() => {
    output = run_command("roast.csv --curve {thresholds}").stdout
    lines = output.lines()
    expect lines.size == 1 + ordinary_roast().size
    expect lines[0] == "time,temperature,rate_of_rise,phase"
    expect lines[1] == "-30,200,,preheating"
    expect lines[32] == "1,196.5,,preheating"
    expect lines[33] == "2,193,-1.3,preheating"
    expect lines[231] == "200,130,20.0,drying"
    expect lines[444] == "413,175.5,10.0,browning"
    expect lines[735] == "704,130,-84.0,cooling"

    // The curve is a recording too.
    expect run_command(thresholds, input: output).stdout == ordinary_events.join("")
  })
}

test "an event is printed as soon as its reading arrives" with scenarios {
  with_tool(() => {
    process = start_command(thresholds)
    process.type_text(Recording(ordinary_roast().filter(reading => reading.time <= 91s)).text())
    expect becomes_true(1s, () => process.stdout() == ordinary_events[0])

    process.type_text(
      as_lines(Recording(ordinary_roast().filter(reading => reading.time > 91s)).rows)
    )
    process.close_input()
    expect process.wait_for_exit(1m) == 0
    expect process.stdout() == ordinary_events.join("")
  })
}

test "a bad line stops the replay, and the events before it stand" with scenarios {
  half = Recording(ordinary_roast()[..300])
  with_tool(() => {
    stdout = ordinary_events[..2].join("")
    expect replay(thresholds, half.then(["270,hot"])) == CommandResult {
      exit_code: 1,
      stdout,
      stderr: "roast: line 302: temperature: must be a number\n",
    }

    expect replay(thresholds, half.then(["268,152"])) == CommandResult {
      exit_code: 1,
      stdout,
      stderr: "roast: line 302: the time 268s isn't after the last one, 269s\n",
    }
  })
}

test "a quote that's never closed is reported where it opened" with scenarios {
  with_tool(() => {
    input = "time,temperature,note\n1,90,\"gas down\n2,91,\n3,92,\n"
    expect run_command(thresholds, input: input)
      == CommandResult { exit_code: 1, stderr: "roast: line 2: a quote isn't closed\n" }
  })
}

test "blank lines and the lines of a long note are counted" with scenarios {
  with_tool(() => {
    start = "\ntime,temperature,note\n1,90,\"gas\ndown\"\n  \n"
    row = each("0,91,", "2,hot,", "2,91", "2,91,\"gas\n3,92,\"fan\"")
    expect run_command(thresholds, input: "{start}{row}\n").stderr.starts_with("roast: line 6: ")
  })
}

test "a gap and a missed charge are pointed out" with scenarios {
  with_tool(() => {
    expect replay(thresholds, Recording(with_gap(ordinary_roast(), 300s, 330s))) == CommandResult {
      stdout: ordinary_events.join(""),
      stderr: "roast: no readings for 30s before 330s (see --max-gap)\n",
    }

    late = Recording(ordinary_roast()[90..])
    expect replay(thresholds, late) == CommandResult { stderr: no_turn_note }
  })
}

test "the options that those notes suggest do help" with scenarios {
  with_tool(() => {
    expect replay("{thresholds} --is-charged", Recording(ordinary_roast()[90..]))
      == CommandResult { stdout: ordinary_events.join("") }

    // Every wait in a log that was kept by hand is a gap, until the limit is raised.
    by_hand = Recording(ordinary_roast(20s))
    expect replay(thresholds, by_hand).stdout == ""
    expect replay("{thresholds} --max-gap 20s", by_hand) == CommandResult {
      stdout: [
        "  1:20  turning point     93.3°  announced at 2:10\n",
        "  4:30  end of drying    151.7°  announced at 4:50\n",
        "  9:10  end of browning  198.3°  announced at 9:30\n",
        " 10:50  dump             205.6°  announced at 11:30\n",
      ].join(""),
    }
  })
}

test "the sample gives what README.md shows" with scenarios {
  with_tool(() => {
    expect replay(thresholds, Recording.of_sample(sample)) == CommandResult {
      stdout: [
        "  1:18  turning point     98.8°  announced at 1:48\n",
        "  4:46  end of drying    150.2°  announced at 4:50\n",
        "  9:02  end of browning  196.2°  announced at 9:06\n",
        " 11:00  dump             209.2°  announced at 11:12\n",
      ].join(""),
      stderr: unbelievable_note(222, "0"),
    }
  })
}

test "wrong options and missing files exit with 2" with scenarios {
  with_tool(() => {
    expect run_command("x {thresholds}")
      == CommandResult { exit_code: 2, stderr: "roast: \"x\": no such file or folder\n" }
    expect run_command("roast.csv --dry-end 196 --browning-end 150") == CommandResult {
      exit_code: 2,
      stderr: "roast: drying has to end at a lower temperature than browning (see --help)\n",
    }

    expect run_command("roast.csv {thresholds} --hold 0s") == CommandResult {
      exit_code: 2,
      stderr: "roast: --hold: has to be longer than 0s (see --help)\n",
    }

    expect run_command("roast.csv {thresholds} --min-temperature 300 --max-temperature 300")
      == CommandResult {
        exit_code: 2,
        stderr: "roast: the minimum temperature has to be below the maximum (see --help)\n",
      }

    for from in ["soon", "30s", "NaN", "1e30"] {
      expect run_command("roast.csv {thresholds} --from {from}").exit_code == 2
    }

    expect run_command("roast.csv").exit_code == 2
  })
}

// ## The closing notes

test "a recording that ends before the dump says so" with scenarios {
  with_tool(() => {
    expect replay(thresholds, Recording(ordinary_roast()[..300]))
      == CommandResult { stdout: ordinary_events[..2].join(""), stderr: no_dump_note }
  })
}

test "wherever a recording ends, the note says what's missing, unless a bad line ended it"
    with scenarios {
  // The second roast is dumped early, so it has a dump and no thresholds.
  readings = each(ordinary_roast(10s), curve([(0, 200), (60, 90), (200, 140), (230, 90)], 10s))
  with_tool(() => {
    for end in 0..=readings.size {
      input = Recording(readings[..end])
      replayed = replay(thresholds, input)
      note = if replayed.stdout.contains("dump") {
        ""
      } else if replayed.stdout.contains("turning point") {
        no_dump_note
      } else {
        no_turn_note
      }

      expect replayed.exit_code == 0 and replayed.stderr == note
      expect replay("{thresholds} --curve", input).stderr == note
      expect replay(thresholds, input.then(["900,hot"])).stderr
        == "roast: line {end + 2}: temperature: must be a number\n"
    }
  })
}

// ## The summary

test "--summary can't be given with --curve" with scenarios {
  with_tool(() => {
    expect replay("{thresholds} --summary --curve", Recording(spaced(short_roast)))
      == CommandResult {
        exit_code: 2,
        stderr: "roast: --curve and --summary can't be given together (see --help)\n",
      }
  })
}

test "the sample day gives what README.md shows" with scenarios {
  with_tool(() => {
    input = Recording.of_sample(sample_day)
    expect replay("{thresholds} --day", input).stdout.lines()[..7] == [
      "batch 1",
      "  2:25  turning point     98.8°  announced at 3:00",
      "  5:50  end of drying    151.2°  announced at 6:00",
      " 10:00  end of browning  196.0°  announced at 10:10",
      " 12:00  dump             208.3°  announced at 12:20",
      "batch 2",
      " 16:45  turning point     96.8°  announced at 17:20",
    ]
    expect replay("{thresholds} --day --summary", input) == CommandResult {
      stdout: log_sheet([
        "1,1:00,199.2,1:25,98.8,4:50,4:10,2:00,11:00,208.3,43.9,37.9,18.2",
        "2,15:20,199.3,1:25,96.8,5:10,4:30,1:50,11:30,207.6,44.9,39.2,15.9",
        "3,30:10,199.6,1:15,100.0,4:40,4:10,1:40,10:30,207.3,44.4,39.7,15.9",
      ]),
    }
  })
}

// ## A marked first crack

test "--first-crack needs exactly one event column, even with no rows" with scenarios {
  with_tool(() => {
    (input, complaint) = each(
      ("time,temperature\n0,200\n3,200\n", "line 2: event: there's no column with this name"),
      ("time,temperature\n", "line 1: event: there's no column with this name"),
      ("event,time,temperature, event\n,0,200,\n", "line 2: event: two columns have this name"),
      ("event,time,temperature,event\n", "line 1: event: two columns have this name"),
    )
    expect run_command(by_ear, input: input)
      == CommandResult { exit_code: 1, stderr: "roast: {complaint}\n" }
    expect run_command(thresholds, input: input) == CommandResult { stderr: no_turn_note }
  })
}

test "a blank word is a wrong option" with scenarios {
  with_tool(() => {
    expect run_command("roast.csv {thresholds} --first-crack '{each("", "  ")}'") == CommandResult {
      exit_code: 2,
      stderr: "roast: --first-crack: can't be blank (see --help)\n",
    }
  })
}

test "the marked sample gives what README.md shows" with scenarios {
  with_tool(() => {
    command = "--dry-end 150 --browning-end 205 --first-crack FC"
    expect replay(command, Recording.of_sample(marked_sample)) == CommandResult {
      stdout: [
        "  2:25  turning point     98.8°  announced at 3:00\n",
        "  5:50  end of drying    151.2°  announced at 6:00\n",
        "  9:30  end of browning  192.1°  announced at 9:30\n",
        " 12:00  dump             208.3°  announced at 12:20\n",
      ].join(""),
    }
  })
}

// ## The empty drum

fn empty_drum_note(batch: Int) -> Text {
  "roast: batch {batch}: the turn is at or above --dry-end, so this may be the empty drum\n"
}

test "the sample day gets a note when too long a rest puts it out of step" with scenarios {
  with_tool(() => {
    expect replay("{thresholds} --day --summary --rest 4m", Recording.of_sample(sample_day))
      == CommandResult {
        stdout: log_sheet([
          "1,1:00,199.2,1:25,98.8,4:50,4:10,2:00,11:00,208.3,43.9,37.9,18.2",
          "2,26:50,207.6,0:35,157.9,1:00,1:30,0:50,3:20,199.6,30.0,45.0,25.0",
        ]),
        stderr: empty_drum_note(2),
      }
  })
}

test "a turning point at exactly --dry-end may be the empty drum" with scenarios {
  with_tool(() => {
    drum: List<Degrees> = [
      206, 205, 175, 160, 150, 150, 156, 170, 185, 197, 200, 200, 200, 150, 120,
    ]
    input = Recording(spaced(cracking_roast) + spaced(drum, start: 66s)).with_events()
    expect replay("{thresholds} --day --summary --rest 6s", input) == CommandResult {
      stdout: log_sheet([
        "1,0:03,200.0,0:13,99.0,0:27,0:15,0:09,0:51,205.0,52.9,29.5,17.6",
        "2,1:09,205.0,0:10,150.0,0:18,0:06,0:09,0:33,200.0,54.5,18.2,27.3",
      ]),
      stderr: empty_drum_note(2),
    }
  })
}

test "just the turns at or above --dry-end get that note, as they're announced" (
  seed: u64,
  is_day: Bool,
  mode: OutputMode,
) with scenarios {
  var rng = random.new(seed)
  lows: List<Degrees> = [99, 149.999, 150, 150.001, 175]
  bottoms = List.filled_by(3, _ => one_of(edit rng, lows))
  temperatures =
    bottoms.flat_map(low => [230, 230, low, low, 180, 185, 200, 210, 210, 170, 170, 200])
  input = Recording(spaced(temperatures)).cut_to(rng.between(0, temperatures.size))
  command = "{thresholds} --rest 6s {if is_day { "--day" } else { "" }}"
  with_tool(() => {
    var expected = ""
    for i in 0..replay(command, input).stdout.count("turning point") {
      if bottoms[i] >= 150 { expected += empty_drum_note(i + 1) }
    }

    expect notes_with("empty drum", replay("{command} {mode.option}", input)) == expected
  })
}

// ## A logger that's started at the charge

const late_charge_note: Text = "roast: batch 1: the charge may be late, and its temperature too low"
  + " (if the replay starts as the beans go in, use --is-charged)\n"

test "a replay that starts at the charge gets a note, and its advice helps" with scenarios {
  with_tool(() => {
    command = "{thresholds} --summary --from 60"
    expect replay(command, Recording.of_sample(marked_sample)) == CommandResult {
      stdout: log_sheet(["1,1:10,165.8,1:15,98.8,4:40,4:10,2:00,10:50,208.3,43.1,38.4,18.5"]),
      stderr: late_charge_note,
    }

    expect replay("{command} --is-charged", Recording.of_sample(marked_sample)) == CommandResult {
      stdout: log_sheet(["1,1:00,,1:25,98.8,4:50,4:10,2:00,11:00,208.3,43.9,37.9,18.2"]),
    }

    expect replay("{thresholds} --summary --from 3", logged([])) == CommandResult {
      stdout: log_sheet(["1,0:06,150.0,0:10,99.0,0:24,0:15,0:09,0:48,205.0,50.0,31.3,18.7"]),
      stderr: late_charge_note,
    }
  })
}

test "just batch 1's row gets that note, if its charge is soon after a hotter first reading" (
  seed: u64,
) with scenarios {
  var rng = random.new(seed)
  max_gap = rng.between(10, 30) * 1s
  wait = max_gap + one_of(edit rng, [-6s, -1ms, 0s, 1ms, 20s])
  excess = Degrees.units(one_of(edit rng, [-30_000, 0, 4_999, 5_000, 5_001, 30_000]))

  // Both batches have a first reading that's `excess` above their charge, and `wait` before it.
  from = rng.between(-100, 100)
  var readings = spaced([Degrees(rng.between(100, 300)), 999], start: (from - 1) * 1s, step: 1s)
  for start in [(from + 1) * 1s, (from + 300) * 1s] {
    readings.push(Reading { time: start, temperature: 200 + excess })
    readings += spaced(short_roast, start: start + wait - 3s)
  }

  command = "{thresholds} --day --from {from} --max-gap {max_gap}"
  with_tool(() => {
    replayed = replay("{command} --summary", Recording(readings))
    expect replayed.stdout.lines().size == 3
    expect notes_with("may be late", replayed)
      == if wait <= max_gap and excess >= 5 { late_charge_note } else { "" }

    // There's no note unless a row with a charge temperature is printed.
    unfinished = replay("{command} --summary", Recording(readings[..21]))
    expect notes_with("may be late", unfinished) == ""
    for other in ["", "--curve", "--summary --is-charged"] {
      expect notes_with("may be late", replay("{command} {other}", Recording(readings))) == ""
    }
  })
}

test "a charge may be further below the first reading than a temperature can hold" with scenarios {
  with_tool(() => {
    far: Degrees = 9_000_000_000_000_000
    command = "{thresholds} --summary --min-temperature {-far} --max-temperature {far}"
    replayed = replay(command, Recording(spaced([far] + short_roast.map(degrees => degrees - far))))
    expect replayed.exit_code == 0 and replayed.stderr == late_charge_note
  })
}
