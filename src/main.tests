// These tests run the real main on a simulated machine. command_tests/ has the rest, by subject.
import server/scenarios { CommandResult, becomes_true, run_command, start_command }
import ./roast/curves { ordinary_roast }
import ./command_tests/expected {
  guessed_events, log_sheet, no_turn_note, ordinary_events, short_roast_events, unbelievable_note,
}
import ./command_tests/recordings {
  Recording, as_lines, cracking_roast, marked_sample, replay, sample, sample_day, short_roast,
  spaced,
}
import ./command_tests/tool { by_ear, thresholds, with_tool }

// ## Replaying a roast

test "a roast is replayed from a file or from standard input" with scenarios {
  with_tool(() => {
    expected = CommandResult { stdout: ordinary_events.join("") }
    expect run_command("roast.csv {thresholds}") == expected
    expect replay(thresholds, Recording(ordinary_roast())) == expected
  })
}

test "a file may have its columns in any order, with notes and rows that aren't readings"
    with scenarios {
  log = """
    note,temperature,time
    ,200,0
    ,200,3
    ,150,6
    ,120,9
    ,100,12

    ,98,15
    ,99,18
    ,104,21
    ,110,24
    average,,soon
    ,130,27
    ,151,30
    ,160,33
    "gas down, fan up",175,36
    ,188.4,39
    ,193,42
    ,197,45
    ,200,48
    ,205,51
    ,206,54
    ,180,57
    ,160,60

    """
  with_tool(() => {
    scenarios.write_file("log.csv", log)
    expect run_command("log.csv {thresholds}") == CommandResult { stdout: guessed_events }
  })
}

test "--curve prints each reading with its rate of rise and phase" with scenarios {
  with_tool(() => {
    output = run_command("roast.csv --curve {thresholds}").stdout
    lines = output.lines()
    expect lines.size == 1 + ordinary_roast().size
    expect lines[0] == "time,temperature,rate_of_rise,phase"
    expect lines[1] == "-30,200,,preheating"
    expect lines[32] == "1,196.5,,preheating"
    expect lines[33] == "2,193,-1.3,preheating"
    expect lines[231] == "200,130,20.0,drying"
    expect lines[444] == "413,175.5,10.0,browning"
    expect lines[735] == "704,130,-84.0,cooling"

    // The curve is a recording too.
    expect run_command(thresholds, input: output).stdout == ordinary_events.join("")
  })
}

test "an event is printed as soon as its reading arrives" with scenarios {
  with_tool(() => {
    process = start_command(thresholds)
    process.type_text(Recording(ordinary_roast().filter(reading => reading.time <= 91s)).text())
    expect becomes_true(1s, () => process.stdout() == ordinary_events[0])

    process.type_text(
      as_lines(Recording(ordinary_roast().filter(reading => reading.time > 91s)).rows)
    )
    process.close_input()
    expect process.wait_for_exit(1m) == 0
    expect process.stdout() == ordinary_events.join("")
  })
}

// ## What README.md shows

test "the sample gives what README.md shows" with scenarios {
  with_tool(() => {
    expect replay(thresholds, Recording.of_sample(sample)) == CommandResult {
      stdout: [
        "  1:18  turning point     98.8°  announced at 1:48\n",
        "  4:46  end of drying    150.2°  announced at 4:50\n",
        "  9:02  end of browning  196.2°  announced at 9:06\n",
        " 11:00  dump             209.2°  announced at 11:12\n",
      ].join(""),
      stderr: unbelievable_note(222, "0"),
    }
  })
}

test "the sample day gives what README.md shows" with scenarios {
  with_tool(() => {
    input = Recording.of_sample(sample_day)
    expect replay("{thresholds} --day", input).stdout.lines()[..7] == [
      "batch 1",
      "  2:25  turning point     98.8°  announced at 3:00",
      "  5:50  end of drying    151.2°  announced at 6:00",
      " 10:00  end of browning  196.0°  announced at 10:10",
      " 12:00  dump             208.3°  announced at 12:20",
      "batch 2",
      " 16:45  turning point     96.8°  announced at 17:20",
    ]
    expect replay("{thresholds} --day --summary", input) == CommandResult {
      stdout: log_sheet([
        "1,1:00,199.2,1:25,98.8,4:50,4:10,2:00,11:00,208.3,43.9,37.9,18.2",
        "2,15:20,199.3,1:25,96.8,5:10,4:30,1:50,11:30,207.6,44.9,39.2,15.9",
        "3,30:10,199.6,1:15,100.0,4:40,4:10,1:40,10:30,207.3,44.4,39.7,15.9",
      ]),
    }
  })
}

test "the marked sample gives what README.md shows" with scenarios {
  with_tool(() => {
    command = "--dry-end 150 --browning-end 205 --first-crack FC"
    expect replay(command, Recording.of_sample(marked_sample)) == CommandResult {
      stdout: [
        "  2:25  turning point     98.8°  announced at 3:00\n",
        "  5:50  end of drying    151.2°  announced at 6:00\n",
        "  9:30  end of browning  192.1°  announced at 9:30\n",
        " 12:00  dump             208.3°  announced at 12:20\n",
      ].join(""),
    }
  })
}

// ## Bad lines

test "a bad line stops the replay, and the events before it stand" with scenarios {
  half = Recording(ordinary_roast()[..300])
  with_tool(() => {
    stdout = ordinary_events[..2].join("")
    expect replay(thresholds, half.then(["270,hot"])) == CommandResult {
      exit_code: 1,
      stdout,
      stderr: "roast: line 302: temperature: must be a number\n",
    }

    expect replay(thresholds, half.then(["268,152"])) == CommandResult {
      exit_code: 1,
      stdout,
      stderr: "roast: line 302: the time 268s isn't after the last one, 269s\n",
    }
  })
}

test "text that only begins as a huge number is a bad line" with scenarios {
  with_tool(() => {
    input = Recording(spaced(cracking_roast)).with_row_replaced(39, ["39,1e400x"])
    expect replay(thresholds, input) == CommandResult {
      exit_code: 1,
      stdout: short_roast_events[..2].join(""),
      stderr: "roast: line 15: temperature: must be a number\n",
    }
  })
}

test "a quote that's never closed is reported where it opened" with scenarios {
  with_tool(() => {
    input = "time,temperature,note\n1,90,\"gas down\n2,91,\n3,92,\n"
    expect run_command(thresholds, input: input)
      == CommandResult { exit_code: 1, stderr: "roast: line 2: a quote isn't closed\n" }
  })
}

test "blank lines and the lines of a long note are counted" with scenarios {
  with_tool(() => {
    start = "\ntime,temperature,note\n1,90,\"gas\ndown\"\n  \n"
    row = each("0,91,", "2,hot,", "2,91", "2,91,\"gas\n3,92,\"fan\"")
    expect run_command(thresholds, input: "{start}{row}\n").stderr.starts_with("roast: line 6: ")
  })
}

test "--first-crack needs exactly one event column, even with no rows" with scenarios {
  with_tool(() => {
    (input, complaint) = each(
      ("time,temperature\n0,200\n3,200\n", "line 2: event: there's no column with this name"),
      ("time,temperature\n", "line 1: event: there's no column with this name"),
      ("event,time,temperature, event\n,0,200,\n", "line 2: event: two columns have this name"),
      ("event,time,temperature,event\n", "line 1: event: two columns have this name"),
    )
    expect run_command(by_ear, input: input)
      == CommandResult { exit_code: 1, stderr: "roast: {complaint}\n" }
    expect run_command(thresholds, input: input) == CommandResult { stderr: no_turn_note }
  })
}

// ## Wrong options

test "wrong options and missing files exit with 2" with scenarios {
  with_tool(() => {
    expect run_command("x {thresholds}")
      == CommandResult { exit_code: 2, stderr: "roast: \"x\": no such file or folder\n" }
    expect run_command("roast.csv --dry-end 196 --browning-end 150") == CommandResult {
      exit_code: 2,
      stderr: "roast: drying has to end at a lower temperature than browning (see --help)\n",
    }

    expect run_command("roast.csv {thresholds} --hold 0s") == CommandResult {
      exit_code: 2,
      stderr: "roast: --hold: has to be longer than 0s (see --help)\n",
    }

    expect run_command("roast.csv {thresholds} --min-temperature 300 --max-temperature 300")
      == CommandResult {
        exit_code: 2,
        stderr: "roast: the minimum temperature has to be below the maximum (see --help)\n",
      }

    for from in ["soon", "30s", "NaN", "1e30"] {
      expect run_command("roast.csv {thresholds} --from {from}").exit_code == 2
    }

    expect run_command("roast.csv").exit_code == 2
  })
}

test "--summary can't be given with --curve" with scenarios {
  with_tool(() => {
    expect replay("{thresholds} --summary --curve", Recording(spaced(short_roast)))
      == CommandResult {
        exit_code: 2,
        stderr: "roast: --curve and --summary can't be given together (see --help)\n",
      }
  })
}

test "a blank word is a wrong option" with scenarios {
  with_tool(() => {
    expect run_command("roast.csv {thresholds} --first-crack '{each("", "  ")}'") == CommandResult {
      exit_code: 2,
      stderr: "roast: --first-crack: can't be blank (see --help)\n",
    }
  })
}
