// Tests which rows of a recording the command uses, and which it skips.
import random
import server/scenarios { CommandResult }
import ../roast/curves { ordinary_roast }
import ../roast/roast { Degrees, Reading }
import ./expected {
  guessed_events, no_dump_note, no_turn_note, ordinary_events, repeated_note, short_roast_events,
  unbelievable_note,
}
import ./recordings { Recording, logged, noisy_roast, replay, short_roast, spaced }
import ./tool { OutputMode, thresholds, with_tool }

// ## Unbelievable readings

test "a probe that reads -1 for a while isn't a dump" with scenarios {
  with_tool(() => {
    input = Recording(spaced(short_roast[..12] + [-1, -1] + short_roast[12..]))
    expect replay(thresholds, input) == CommandResult {
      stdout: [
        "  0:16  turning point     99.0°  announced at 0:24\n",
        "  0:30  end of drying    151.0°  announced at 0:33\n",
        "  0:45  end of browning  197.0°  announced at 0:48\n",
        "  0:54  dump             205.0°  announced at 1:00\n",
      ].join(""),
      stderr: unbelievable_note(14, "-1"),
    }
  })
}

test "zeros aren't a turning point, and 1372 isn't a threshold" with scenarios {
  with_tool(() => {
    input = Recording(
      spaced(
        [200, 200, 150, 120, 0, 0, 100, 98, 99, 104, 110, 1372, 1372]
          + [130, 151, 160, 180, 197, 200, 205, 206, 180, 160]
      )
    )
    expect replay(thresholds, input) == CommandResult {
      stdout: [
        "  0:22  turning point     99.0°  announced at 0:30\n",
        "  0:42  end of drying    151.0°  announced at 0:45\n",
        "  0:51  end of browning  197.0°  announced at 0:54\n",
        "  1:00  dump             205.0°  announced at 1:06\n",
      ].join(""),
      stderr: unbelievable_note(6, "0") + unbelievable_note(13, "1372"),
    }
  })
}

test "a rounded reading that's out of range has no row in the curve, whatever its time"
    with scenarios {
  with_tool(() => {
    input = Recording {
      rows: ["0,0.999", "1,1", "2,0.9996", "1,-1", "3,600.001", "3,600", "9999,0", "4,200"],
    }

    expect replay("{thresholds} --curve", input) == CommandResult {
      stdout: "time,temperature,rate_of_rise,phase\n"
        + "1,1,,preheating\n2,1,,preheating\n3,600,,preheating\n4,200,,preheating\n",
      stderr: unbelievable_note(2, "0.999")
        + unbelievable_note(5, "-1")
        + unbelievable_note(8, "0")
        + no_turn_note,
    }
  })
}

test "a long run of unbelievable readings makes a gap" with scenarios {
  with_tool(() => {
    input = Recording(
      spaced(
        [200, 200, 150, 120, 100, 98, 99, 104, 110, 130, 148, 150]
          + [32, 32, 32, 32, 32, 165, 168, 180, 197, 200, 205, 206, 180, 160]
      )
    )
    expect replay("{thresholds} --min-temperature 40", input) == CommandResult {
      stdout: [
        "  0:16  turning point     99.0°  announced at 0:24\n",
        "  0:51  end of drying    165.0°  announced at 0:54\n",
        "  1:00  end of browning  197.0°  announced at 1:03\n",
        "  1:09  dump             205.0°  announced at 1:15\n",
      ].join(""),
      stderr: unbelievable_note(14, "32")
        + "roast: no readings for 18s before 51s (see --max-gap)\n",
    }
  })
}

test "a temperature that's too large to hold is left out like any other" with scenarios {
  with_tool(() => {
    (wild, shown) = each(("9.9e37", "9.9e+37"), ("-1e30", "-1e+30"), ("inf", "Infinity"))
    input = Recording(ordinary_roast()).with_rows_before(270, ["270,{wild}", "270,-1"])
    expect replay(thresholds, input)
      == CommandResult { stdout: ordinary_events.join(""), stderr: unbelievable_note(302, shown) }
  })
}

test "a number that's too large for a float is left out like any other" with scenarios {
  with_tool(() => {
    input = logged([]).with_rows_before(36, ["34,1e400,", "35,-1e400,"])
    expect replay(thresholds, input.with_rows_before(39, ["37,{"9".repeat(400)},"]))
      == CommandResult {
        stdout: guessed_events,
        stderr: unbelievable_note(14, "Infinity") + unbelievable_note(17, "Infinity"),
      }
  })
}

test "NaN is left out like an unbelievable temperature, however it's written" with scenarios {
  with_tool(() => {
    nan = each("NaN", "nan", "NAN", "nAn", "-nan")
    input = Recording(spaced(short_roast)).with_rows_before(27, ["25,{nan}", "26,nan"])
    expect replay(thresholds, input)
      == CommandResult { stdout: short_roast_events.join(""), stderr: unbelievable_note(11, "NaN") }
  })
}

// ## Repeated times

test "a repeated time is skipped, with one note, and an earlier time still stops the replay"
    with scenarios {
  with_tool(() => {
    input = Recording(spaced(short_roast[..11])).then([
      "30,90", "33,160", "36,100", "36,100", "39,180", "42,197", "45,200", "44,201", "48,205",
    ])
    expect replay(thresholds, input) == CommandResult {
      exit_code: 1,
      stdout: [
        "  0:16  turning point     99.0°  announced at 0:24\n",
        "  0:30  end of drying    151.0°  announced at 0:33\n",
        "  0:42  end of browning  197.0°  announced at 0:45\n",
      ].join(""),
      stderr: repeated_note(13, 30s)
        + "roast: line 20: the time 44s isn't after the last one, 45s\n",
    }
  })
}

test "a log of two readings a second may be stamped in whole seconds" with scenarios {
  readings = ordinary_roast(500ms)
    .map(reading => Reading { ..reading, time: reading.time.ms().floor_div(1000) * 1s })
  with_tool(() => {
    expect replay(thresholds, Recording(readings))
      == CommandResult { stdout: ordinary_events.join(""), stderr: repeated_note(3, -30s) }
  })
}

test "only a reading that was used can be repeated, and a repeat ends a run of wild ones"
    with scenarios {
  with_tool(() => {
    input = Recording { rows: ["1,-1", "1,200", "1,-2", "1,201", "1,-3", "2,", "2,-4", "2,202"] }
    expect replay("{thresholds} --curve", input) == CommandResult {
      stdout: "time,temperature,rate_of_rise,phase\n1,200,,preheating\n2,202,,preheating\n",
      stderr: unbelievable_note(2, "-1")
        + unbelievable_note(4, "-2")
        + repeated_note(5, 1s)
        + unbelievable_note(6, "-3")
        + no_turn_note,
    }
  })
}

test "sending any rows again changes nothing that's printed" (seed: u64, mode: OutputMode)
    with scenarios {
  var rng = random.new(seed)
  readings = noisy_roast(edit rng)
  stuttered = readings.flat_map(reading => List.filled(rng.between(1, 3), reading))
  command = "{thresholds} {mode.option}"
  with_tool(() => {
    once = replay(command, Recording(readings))
    again = replay(command, Recording(stuttered))
    expect again.exit_code == 0 and again.stdout == once.stdout
    expect again.stderr.count("repeated") == 1
    expect again.stderr.count("believable") == once.stderr.count("believable")
  })
}

// ## Saying when the roaster was ready

// The door is opened at 6 s, and the beans go in at 30 s.
const open_door: List<Degrees> =
  [200, 200, 170, 160, 160, 170, 185, 198, 200, 200, 200] + short_roast[2..]

const open_door_events: List<Text> = [
  "  0:43  turning point     99.0°  announced at 0:51\n",
  "  0:57  end of drying    151.0°  announced at 1:00\n",
  "  1:06  end of browning  197.0°  announced at 1:09\n",
  "  1:15  dump             205.0°  announced at 1:21\n",
]

test "an open door before --from isn't taken for the beans going in" with scenarios {
  with_tool(() => {
    expect replay("{thresholds} --from 27", Recording(spaced(open_door)))
      == CommandResult { stdout: open_door_events.join("") }
  })
}

test "--is-charged speaks of the first reading after --from" with scenarios {
  with_tool(() => {
    expect replay("{thresholds} --from 37.5 --is-charged", Recording(spaced(open_door[..21])))
      == CommandResult { stdout: open_door_events[..2].join(""), stderr: no_dump_note }
  })
}

test "whatever comes before the start, the replay is that of the rest alone" (
  seed: u64,
  mode: OutputMode,
) with scenarios {
  var rng = random.new(seed)
  rest = copy ordinary_roast(4s)[rng.below(30)..]
  from = rest[0].time - rng.between(0, 3) * 500ms
  before = List.filled_by(rng.below(30), _ => if rng.chance(0.7) {
    Reading { time: from - rng.between(1, 40) * 500ms, temperature: Degrees(rng.below(300)) }
  } else {
    Reading { time: from + rng.between(-40, 40) * 500ms, temperature: -1 }
  })

  command = "{thresholds} {mode.option}"
  with_tool(() => {
    expect replay("{command} --from {from.float_seconds()}", Recording(before + rest))
      == replay(command, Recording(rest))
  })
}

test "a bad line before --from stops the replay, and so does an earlier time after it"
    with scenarios {
  with_tool(() => {
    expect replay("{thresholds} --from 5", Recording { rows: ["1,hot", "5,200"] })
      == CommandResult { exit_code: 1, stderr: "roast: line 2: temperature: must be a number\n" }

    // The replay begins at line 4, and only then are there notes.
    input = Recording { rows: ["6,1e30", "4,200", "5,200", "6,-1", "4,200"] }
    expect replay("{thresholds} --from 5", input) == CommandResult {
      exit_code: 1,
      stderr: unbelievable_note(5, "-1")
        + "roast: line 6: the time 4s isn't after the last one, 5s\n",
    }
  })
}
