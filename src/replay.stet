// Decides which rows of a recording reach the detector, and where their marks go.
import ./recording { Row }
import ./roast/roast { Detector, Event, OutOfOrder, Phase, Reading, Unbelievable }

// What became of a row.
pub type Outcome =
  | used(Used)
  | early  // It came before the replay had begun.
  | empty(time: Duration?)
  | repeated(time: Duration)
  | unbelievable(temperature: F64)

// A reading that the detector took.
pub data Used {
  reading: Reading,
  is_first: Bool,
  is_marked: Bool,  // It had a mark of its own, or one was passed to it.
  gap: Duration?,   // The length of the gap that it ended.
  phase_before: Phase,
  announced: List<Event>,
}

pub fn Used.is_mark_used(self) -> Bool { @is_marked and @announced.last()?.kind == :browning_end }

pub fn Used.ends_browning_with_no_mark(self) -> Bool {
  @phase_before is :browning and not @announced.is_empty() and not @is_mark_used()
}

// Where the latest press for first crack has got to.
pub type Mark =
  | absent     // The latest reading that was used had no mark, and none has come since.
  | waiting    // A skipped row has left its mark for the next reading.
  | on_latest  // The latest reading that was used counted as marked.

pub type Replay {
  pub readonly detector: Detector,
  pub readonly mark: Mark = :absent,
  from: Duration?,  // The time given by --from.
}

pub fn Replay.new(settings: roast.Settings, from: Duration?) -> Replay {
  Replay { detector: Detector(settings), from }
}

// Takes the next row. It fails for a believable reading that's earlier than the last one used.
pub fn Replay.feed(edit self, row: Row) -> Outcome {
  // The outcome says truly whether the batch left browning other than at a mark.
  claim if succeeds {
    (result is :used(used) and used.ends_browning_with_no_mark())
      == ((old @detector).phase() is :browning
        and @detector.phase() is not :browning
        and not (@mark is :on_latest and @detector.events.last()?.time == @detector.latest))
  }

  outcome: Outcome = match row.content {
    :reading(reading) => @offer(reading, row.is_marked or @mark is :waiting)
    :off_scale(temperature) => :unbelievable(temperature)
    :empty(time) => :empty(time)
  }

  if not @has_begun() { return :early }
  @mark = @mark_after(outcome, row.is_marked)
  outcome
}

// With --from, the replay begins only when a reading is used.
fn Replay.has_begun(self) -> Bool { @from is none or @has_used_a_reading() }

fn Replay.has_used_a_reading(self) -> Bool { @detector.latest is not none }

fn Replay.offer(edit self, reading: Reading, is_marked: Bool) -> Outcome {
  is_first = not @has_used_a_reading()
  if is_first and @from is some(start) and reading.time < start { return :early }

  gap = @detector.gap_before(reading.time)
  phase_before = @detector.phase()
  announced = @detector.feed(reading, is_marked) catch e {
    return match e {
      Unbelievable(wild) => :unbelievable(F64(wild.temperature))
      OutOfOrder(late) if late.time == late.latest => :repeated(late.time)
      OutOfOrder(late) => fail late
    }
  }

  :used(Used { reading, is_first, is_marked, gap, phase_before, announced })
}

fn Replay.mark_after(self, outcome: Outcome, is_row_marked: Bool) -> Mark {
  match outcome {
    :used(used) => if used.is_marked { :on_latest } else { :absent }
    :empty(time) if is_row_marked and not @is_same_press(time) => :waiting
    :repeated(time) if is_row_marked and not @is_same_press(time) => :waiting
    :empty(_) | :repeated(_) | :unbelievable(_) | :early => @mark
  }
}

// A row that repeats the time of a marked reading is the same press, and mustn't mark a second.
fn Replay.is_same_press(self, time: Duration?) -> Bool {
  @mark is :on_latest and time == @detector.latest
}

// A row that's sent again changes nothing that decides an event, whether now or later. Nothing runs
// this function, which is here to be proved.
fn row_counts_once(before: Replay, row: Row) -> ProofOnly<Bool> {
  claim result

  var once = copy before
  _ = once.feed(row) catch _ { return proof_only(true) }
  var twice = copy once
  _ = twice.feed(row) catch _ { return proof_only(false) }
  proof_only(identical(twice, once))
}
