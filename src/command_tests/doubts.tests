// Tests the notes that say that an event is missing, or may be wrong.
import random
import server/scenarios { CommandResult }
import ../roast/curves { curve, ordinary_roast, with_gap }
import ../roast/roast { Degrees, Reading }
import ./expected { log_sheet, no_dump_note, no_turn_note, notes_with, ordinary_events }
import ./recordings {
  Recording, cracking_roast, logged, marked_sample, one_of, replay, sample_day, short_roast, spaced,
}
import ./tool { OutputMode, thresholds, with_tool }

// ## Gaps and missing events

test "a gap and a missed charge are pointed out" with scenarios {
  with_tool(() => {
    expect replay(thresholds, Recording(with_gap(ordinary_roast(), 300s, 330s))) == CommandResult {
      stdout: ordinary_events.join(""),
      stderr: "roast: no readings for 30s before 330s (see --max-gap)\n",
    }

    late = Recording(ordinary_roast()[90..])
    expect replay(thresholds, late) == CommandResult { stderr: no_turn_note }
  })
}

test "the options that those notes suggest do help" with scenarios {
  with_tool(() => {
    expect replay("{thresholds} --is-charged", Recording(ordinary_roast()[90..]))
      == CommandResult { stdout: ordinary_events.join("") }

    // Every wait in a log that was kept by hand is a gap, until the limit is raised.
    by_hand = Recording(ordinary_roast(20s))
    expect replay(thresholds, by_hand).stdout == ""
    expect replay("{thresholds} --max-gap 20s", by_hand) == CommandResult {
      stdout: [
        "  1:20  turning point     93.3°  announced at 2:10\n",
        "  4:30  end of drying    151.7°  announced at 4:50\n",
        "  9:10  end of browning  198.3°  announced at 9:30\n",
        " 10:50  dump             205.6°  announced at 11:30\n",
      ].join(""),
    }
  })
}

test "a log that's kept by hand may need a lower --drift to find its dump" with scenarios {
  input = Recording(
    spaced(
      [200, 200, 130, 100, 98, 104, 120, 140, 152, 165, 180, 197, 201, 206, 180, 154, 175],
      step: 30s,
    )
  )
  events: List<Text> = [
    "  1:45  turning point    100.0°  announced at 3:00\n",
    "  4:00  end of drying    152.0°  announced at 4:30\n",
    "  5:30  end of browning  197.0°  announced at 6:00\n",
    "  6:30  dump             201.0°  announced at 7:30\n",
  ]
  with_tool(() => {
    expect replay("{thresholds} --max-gap 1m", input)
      == CommandResult { stdout: events[..3].join(""), stderr: no_dump_note }
    expect replay("{thresholds} --max-gap 1m --drift 5", input)
      == CommandResult { stdout: events.join("") }
  })
}

test "a recording with too little of the beans' fall has no turning point" with scenarios {
  with_tool(() => {
    expect replay(thresholds, Recording(spaced(cracking_roast[3..19])))
      == CommandResult { stderr: no_turn_note }
  })
}

test "a recording that ends before the dump says so" with scenarios {
  with_tool(() => {
    expect replay(thresholds, Recording(ordinary_roast()[..300]))
      == CommandResult { stdout: ordinary_events[..2].join(""), stderr: no_dump_note }
  })
}

test "wherever a recording ends, the note says what's missing, unless a bad line ended it"
    with scenarios {
  // The second roast is dumped early, so it has a dump and no thresholds.
  readings = each(ordinary_roast(10s), curve([(0, 200), (60, 90), (200, 140), (230, 90)], 10s))
  with_tool(() => {
    for end in 0..=readings.size {
      input = Recording(readings[..end])
      replayed = replay(thresholds, input)
      note = if replayed.stdout.contains("dump") {
        ""
      } else if replayed.stdout.contains("turning point") {
        no_dump_note
      } else {
        no_turn_note
      }

      expect replayed.exit_code == 0 and replayed.stderr == note
      expect replay("{thresholds} --curve", input).stderr == note
      expect replay(thresholds, input.then(["900,hot"])).stderr
        == "roast: line {end + 2}: temperature: must be a number\n"
    }
  })
}

// ## The empty drum

fn empty_drum_note(batch: Int) -> Text {
  "roast: batch {batch}: the turn is at or above --dry-end, so this may be the empty drum\n"
}

test "the sample day gets a note when too long a rest puts it out of step" with scenarios {
  with_tool(() => {
    expect replay("{thresholds} --day --summary --rest 4m", Recording.of_sample(sample_day))
      == CommandResult {
        stdout: log_sheet([
          "1,1:00,199.2,1:25,98.8,4:50,4:10,2:00,11:00,208.3,43.9,37.9,18.2",
          "2,26:50,207.6,0:35,157.9,1:00,1:30,0:50,3:20,199.6,30.0,45.0,25.0",
        ]),
        stderr: empty_drum_note(2),
      }
  })
}

test "a turning point at exactly --dry-end may be the empty drum" with scenarios {
  with_tool(() => {
    drum: List<Degrees> = [
      206, 205, 175, 160, 150, 150, 156, 170, 185, 197, 200, 200, 200, 150, 120,
    ]
    input = Recording(spaced(cracking_roast) + spaced(drum, start: 66s)).with_events()
    expect replay("{thresholds} --day --summary --rest 6s", input) == CommandResult {
      stdout: log_sheet([
        "1,0:03,200.0,0:13,99.0,0:27,0:15,0:09,0:51,205.0,52.9,29.5,17.6",
        "2,1:09,205.0,0:10,150.0,0:18,0:06,0:09,0:33,200.0,54.5,18.2,27.3",
      ]),
      stderr: empty_drum_note(2),
    }
  })
}

test "just the turns at or above --dry-end get that note, as they're announced" (
  seed: u64,
  is_day: Bool,
  mode: OutputMode,
) with scenarios {
  var rng = random.new(seed)
  lows: List<Degrees> = [99, 149.999, 150, 150.001, 175]
  bottoms = List.filled_by(3, _ => one_of(edit rng, lows))
  temperatures =
    bottoms.flat_map(low => [230, 230, low, low, 180, 185, 200, 210, 210, 170, 170, 200])
  input = Recording(spaced(temperatures)).cut_to(rng.between(0, temperatures.size))
  command = "{thresholds} --rest 6s {if is_day { "--day" } else { "" }}"
  with_tool(() => {
    var expected = ""
    for i in 0..replay(command, input).stdout.count("turning point") {
      if bottoms[i] >= 150 { expected += empty_drum_note(i + 1) }
    }

    expect notes_with("empty drum", replay("{command} {mode.option}", input)) == expected
  })
}

// ## A logger that's started at the charge

const late_charge_note: Text = "roast: batch 1: the charge may be late, and its temperature too low"
  + " (if the replay starts as the beans go in, use --is-charged)\n"

test "a replay that starts at the charge gets a note, and its advice helps" with scenarios {
  with_tool(() => {
    command = "{thresholds} --summary --from 60"
    expect replay(command, Recording.of_sample(marked_sample)) == CommandResult {
      stdout: log_sheet(["1,1:10,165.8,1:15,98.8,4:40,4:10,2:00,10:50,208.3,43.1,38.4,18.5"]),
      stderr: late_charge_note,
    }

    expect replay("{command} --is-charged", Recording.of_sample(marked_sample)) == CommandResult {
      stdout: log_sheet(["1,1:00,,1:25,98.8,4:50,4:10,2:00,11:00,208.3,43.9,37.9,18.2"]),
    }

    expect replay("{thresholds} --summary --from 3", logged([])) == CommandResult {
      stdout: log_sheet(["1,0:06,150.0,0:10,99.0,0:24,0:15,0:09,0:48,205.0,50.0,31.3,18.7"]),
      stderr: late_charge_note,
    }
  })
}

test "just batch 1's row gets that note, if its charge is soon after a hotter first reading" (
  seed: u64,
) with scenarios {
  var rng = random.new(seed)
  max_gap = rng.between(10, 30) * 1s
  wait = max_gap + one_of(edit rng, [-6s, -1ms, 0s, 1ms, 20s])
  excess = Degrees.units(one_of(edit rng, [-30_000, 0, 4_999, 5_000, 5_001, 30_000]))

  // Both batches have a first reading that's `excess` above their charge, and `wait` before it.
  from = rng.between(-100, 100)
  var readings = spaced([Degrees(rng.between(100, 300)), 999], start: (from - 1) * 1s, step: 1s)
  for start in [(from + 1) * 1s, (from + 300) * 1s] {
    readings.push(Reading { time: start, temperature: 200 + excess })
    readings += spaced(short_roast, start: start + wait - 3s)
  }

  command = "{thresholds} --day --from {from} --max-gap {max_gap}"
  with_tool(() => {
    replayed = replay("{command} --summary", Recording(readings))
    expect replayed.stdout.lines().size == 3
    expect notes_with("may be late", replayed)
      == if wait <= max_gap and excess >= 5 { late_charge_note } else { "" }

    // There's no note unless a row with a charge temperature is printed.
    unfinished = replay("{command} --summary", Recording(readings[..21]))
    expect notes_with("may be late", unfinished) == ""
    for other in ["", "--curve", "--summary --is-charged"] {
      expect notes_with("may be late", replay("{command} {other}", Recording(readings))) == ""
    }
  })
}

test "a charge may be further below the first reading than a temperature can hold" with scenarios {
  with_tool(() => {
    far: Degrees = 9_000_000_000_000_000
    command = "{thresholds} --summary --min-temperature {-far} --max-temperature {far}"
    replayed = replay(command, Recording(spaced([far] + short_roast.map(degrees => degrees - far))))
    expect replayed.exit_code == 0 and replayed.stderr == late_charge_note
  })
}
