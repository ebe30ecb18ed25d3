// Decides what the command points out on standard error. report.stet has the words.
import ./replay { Outcome, Used }
import ./roast/roast { Charge, Degrees, Detector, Event, Phase, Reading, Settings, Summary }

pub type Note =
  | gap(length: Duration, end: Duration)
  | unbelievable(line_number: Int, temperature: F64)
  | repeated(line_number: Int, time: Duration)
  | mark_left_out(line_number: Int)
  | mark_unused(line_number: Int, phase: Phase)
  | no_first_crack(batch: Int, is_dumped: Bool)
  | empty_drum(batch: Int)
  | late_charge
  | no_turning_point
  | no_dump

// Remembers what later notes depend on.
pub type NoteTaker {
  pub readonly expects_marks: Bool,  // --first-crack was given.
  first: Reading? = none,            // The reading that batch 1's charge is compared with.
  is_probe_out: Bool = false,        // The latest reading was unbelievable.
  has_repeated: Bool = false,        // Some row has been skipped for its time.
}

pub fn NoteTaker.new(expects_marks: Bool) -> NoteTaker { NoteTaker { expects_marks } }

// Returns the notes for a row, given the detector as that row left it. Only the first of a run of
// unbelievable readings gets one, and only the first repeated time in the recording.
pub fn NoteTaker.on_row(
  edit self,
  outcome: Outcome,
  is_row_marked: Bool,
  line_number: Int,
  detector: Detector,
) -> List<Note> {
  claim result.any(note => note is :no_first_crack(_, _))
    == (@expects_marks and outcome is :used(used) and used.ends_browning_with_no_mark())

  var notes = List<Note>()
  match outcome {
    :used(used) => {
      if used.is_first { @first = used.reading }
      @is_probe_out = false
      return @on_used(used, line_number, detector)
    }
    :unbelievable(temperature) => {
      if not @is_probe_out { notes.push(:unbelievable(line_number, temperature)) }
      if is_row_marked { notes.push(:mark_left_out(line_number)) }
      @is_probe_out = true
    }
    :repeated(time) => {
      if not @has_repeated { notes.push(:repeated(line_number, time)) }
      @has_repeated = true
      @is_probe_out = false
    }
    :early | :empty(_) => {}
  }

  notes
}

fn NoteTaker.on_used(self, used: Used, line_number: Int, detector: Detector) -> List<Note> {
  var notes = List<Note>()
  if used.gap is some(length) { notes.push(:gap(length, used.reading.time)) }

  if used.is_marked and not used.is_mark_used() {
    notes.push(:mark_unused(line_number, detector.phase()))
  }

  if @expects_marks and used.ends_browning_with_no_mark() {
    notes.push(:no_first_crack(detector.batch, detector.phase() is :cooling))
  }

  if used.announced.any(event => may_be_empty_drum(event, detector.settings)) {
    notes.push(:empty_drum(detector.batch))
  }

  notes
}

// Beans would usually have cooled the probe to well below the end of drying.
fn may_be_empty_drum(event: Event, settings: Settings) -> Bool {
  event.kind is :turning_point and event.temperature >= settings.dry_end
}

// Returns the note that follows a row of the log sheet, if any.
pub fn NoteTaker.on_summary(self, summary: Summary, settings: Settings) -> Note? {
  if summary.batch == 1 and may_be_late(summary.charge, try @first, settings) {
    :late_charge
  } else {
    none
  }
}

const late_charge_fall: Degrees = 5

// If the replay has no stretch before the beans' fall, its charge is taken from partway down that.
fn may_be_late(charge: Charge, first: Reading, settings: Settings) -> Bool {
  charge.time - first.time <= settings.max_gap
    and charge.temperature is some(charged_at)
    and charged_at.checked_add(late_charge_fall) is some(level)
    and first.temperature >= level
}

// Says what's still missing when the recording has been read to its end.
pub fn at_end(detector: Detector) -> Note? {
  match detector.phase() {
    :preheating | :charging if detector.batch == 1 => :no_turning_point
    :preheating | :charging => none  // A last batch with no turning point is the drum cooling off.
    :drying | :browning | :developing => :no_dump
    :cooling => none
  }
}
