// Tests --day and --summary.
import server/scenarios { CommandResult, becomes_true, start_command }
import ../roast/roast { Degrees }
import ./expected {
  log_sheet, no_dump_note, no_turn_note, repeated_note, short_roast_events, unbelievable_note,
}
import ./recordings { Recording, cracking_roast, replay, short_roast, spaced }
import ./tool { thresholds, with_tool }

// ## A day

// The drum heats up again after the short roast. The rest is over at 114 s.
fn two_batches() -> Recording {
  Recording(spaced(short_roast)).then([
    "64,130", "74,120", "84,140", "94,165", "104,190", "114,195", "117,196", "120,160", "123,130",
    "126,105", "129,101", "132,102", "135,106", "138,112", "141,135", "144,152", "147,158",
    "150,170", "153,185", "156,198", "159,202", "162,207", "165,208", "168,185", "171,165",
    "181,150", "191,140", "201,135", "211,133", "221,131", "231,130", "241,129", "251,128",
  ])
}

test "--day numbers each batch, and the drum cooling off at the end gets no note" with scenarios {
  with_tool(() => {
    expect replay("{thresholds} --day", two_batches()) == CommandResult {
      stdout: [
        "batch 1\n",
        short_roast_events.join(""),
        "batch 2\n",
        "  2:10  turning point    102.0°  announced at 2:18\n",
        "  2:24  end of drying    152.0°  announced at 2:27\n",
        "  2:36  end of browning  198.0°  announced at 2:39\n",
        "  2:45  dump             207.0°  announced at 2:51\n",
      ].join(""),
    }

    expect replay("{thresholds} --rest 5s", two_batches())
      == CommandResult { stdout: short_roast_events.join("") }
    expect replay("{thresholds} --day --rest 0s", two_batches()) == CommandResult {
      exit_code: 2,
      stderr: "roast: --rest: has to be longer than 0s (see --help)\n",
    }
  })
}

test "a day's curve has the batch, and its rate runs on unbroken" with scenarios {
  with_tool(() => {
    input = Recording(spaced([200, 200, 150, 120, 100, 100, 105, 110, 115, 100, 90, 96, 120]))
      .then(["36,60", "39,140", "42,160", "45,160", "48,120", "51,100"])
    expect replay("{thresholds} --day --curve --rest 6s --smoothing 6s", input) == CommandResult {
      stdout: """
        time,temperature,rate_of_rise,phase,batch
        0,200,,preheating,1
        3,200,,preheating,1
        6,150,,preheating,1
        9,120,,charging,1
        12,100,-800.0,charging,1
        15,100,-500.0,charging,1
        18,105,-200.0,charging,1
        21,110,50.0,drying,1
        24,115,100.0,drying,1
        27,100,50.0,drying,1
        30,90,-100.0,drying,1
        33,96,-140.0,cooling,1
        36,120,-40.0,cooling,1
        39,140,240.0,preheating,2
        42,160,440.0,preheating,2
        45,160,400.0,preheating,2
        48,120,200.0,preheating,2
        51,100,-400.0,charging,2

        """,
      stderr: repeated_note(15, 36s),
    }
  })
}

test "gaps, repeats and earlier times are judged across the start of a batch" with scenarios {
  with_tool(() => {
    input =
      Recording(spaced(short_roast)).then(["54,160", "114,-1", "120,195", "120,195", "119,195"])
    expect replay("{thresholds} --day", input) == CommandResult {
      exit_code: 1,
      stdout: "batch 1\n" + short_roast_events.join(""),
      stderr: repeated_note(21, 54s)
        + unbelievable_note(22, "-1")
        + "roast: no readings for 66s before 120s (see --max-gap)\n"
        + "roast: line 25: the time 119s isn't after the last one, 120s\n",
    }
  })
}

test "wherever a day ends, the note speaks of its last batch" with scenarios {
  day = two_batches()
  with_tool(() => {
    for end in 0..=day.rows.size {
      replayed = replay("{thresholds} --day", day.cut_to(end))
      turns = replayed.stdout.count("turning point")
      expect replayed.stderr
        == if turns == 0 {
          no_turn_note
        } else if turns > replayed.stdout.count("dump") {
          no_dump_note
        } else {
          ""
        }
    }
  })
}

// ## The summary

const short_roast_row: Text = "1,0:03,200.0,0:13,99.0,0:27,0:09,0:09,0:45,205.0,60.0,20.0,20.0"

test "--summary prints a row for each batch of a day" with scenarios {
  with_tool(() => {
    expect replay("{thresholds} --day --summary", two_batches()) == CommandResult {
      stdout: log_sheet([
        short_roast_row,
        "2,1:57,195.0,0:13,102.0,0:27,0:12,0:09,0:48,207.0,56.3,25.0,18.7",
      ]),
    }
  })
}

test "an early dump ends its phase, and a batch with no dump has no row" with scenarios {
  with_tool(() => {
    input = Recording(
      spaced(
        [190, 191, 150, 110, 100, 101, 104, 112, 140, 155, 165, 170, 171, 150, 130, 150]
          + [185, 185, 140, 105, 96, 96, 99, 105, 120, 131, 132, 110, 100, 160]
          + short_roast[..13]
      )
    )
    expect replay("{thresholds} --day --summary --rest 6s", input) == CommandResult {
      stdout: log_sheet([
        "1,0:03,190.0,0:10,101.0,0:24,0:09,0:00,0:33,170.0,72.7,27.3,0.0",
        "2,0:51,185.0,0:10,96.0,0:27,0:00,0:00,0:27,131.0,100.0,0.0,0.0",
      ]),
      stderr: no_dump_note,
    }
  })
}

test "a lower --dump-fall finds a gentle dump" with scenarios {
  with_tool(() => {
    input = Recording(spaced(cracking_roast[..19] + [200, 198, 197]))
    expect replay("{thresholds} --dump-fall 3 --summary", input) == CommandResult {
      stdout: log_sheet(["1,0:03,200.0,0:13,99.0,0:27,0:15,0:09,0:51,205.0,52.9,29.5,17.6"]),
    }
  })
}

test "--from and --is-charged speak only of batch 1" with scenarios {
  with_tool(() => {
    input = Recording(
      spaced([210, 209]) + spaced(
        short_roast[3..]
          + [170, 180, 186, 190, 195, 196, 160, 130, 105, 101, 102, 106, 112]
          + [135, 152, 158, 170, 185, 198, 202, 207, 208, 185, 165],
        start: 100.5s,
        step: 3.25s,
      )
    )
    command = "{thresholds} --day --summary --rest 5s --from 100 --is-charged"
    expect replay(command, input) == CommandResult {
      stdout: log_sheet([
        "1,1:40,,0:08,99.0,0:22,0:10,0:10,0:42,205.0,52.4,23.8,23.8",
        "2,2:48,195.0,0:14,102.0,0:29,0:13,0:10,0:52,207.0,55.8,25.0,19.2",
      ]),
    }
  })
}

test "without --day, only the first batch has a row" with scenarios {
  with_tool(() => {
    first: List<Degrees> = [
      200, 200, 140, 100, 100, 104, 152, 160, 170, 180, 190, 197, 200, 202, 204, 205, 206,
    ]
    input = Recording(
      spaced(first + [180, 160] + List.filled(22, Degrees(170)) + short_roast, start: -66s)
    )
    expect replay("{thresholds} --summary", input) == CommandResult {
      stdout: log_sheet(["1,-1:03,200.0,0:07,100.0,0:15,0:15,0:15,0:45,205.0,33.3,33.4,33.3"]),
    }
  })
}

test "a batch with no length has empty shares" with scenarios {
  with_tool(() => {
    input = Recording(spaced(short_roast, step: 10ms))
    expect replay("{thresholds} --summary --hold 10ms", input).stdout
      == log_sheet(["1,0:00,200.0,0:00,99.0,0:00,0:00,0:00,0:00,205.0,,,"])
  })
}

test "the header and a row are printed as soon as the dump is announced, and no sooner"
    with scenarios {
  with_tool(() => {
    process = start_command("{thresholds} --day --summary")
    process.type_text(Recording(spaced(short_roast[..18])).text())
    expect not becomes_true(1s, () => process.stdout() != "")

    process.type_text("54,160\n")
    expect becomes_true(1s, () => process.stdout() == log_sheet([short_roast_row]))
    process.close_input()
    expect process.wait_for_exit(1m) == 0
  })
}
