// Words what the command prints.
import ./roast/roast { Degrees, Event, EventKind, Phase, Reading, Summary }

pub fn event_line(event: Event) -> Text {
  time = clock(event.time).pad_start(6)
  temperature = tenths(event.temperature).pad_start(6)
  "{time}  {title(event.kind).pad_end(15)} {temperature}°  announced at {clock(event.announced)}"
}

pub fn batch_line(batch: Int) -> Text { "batch {batch}" }

pub fn curve_header(is_day: Bool) -> Text {
  "time,temperature,rate_of_rise,phase{if is_day { ",batch" } else { "" }}"
}

// Only a day has a column for the batch.
pub fn curve_row(reading: Reading, rate_of_rise: F64?, phase: Phase, batch: Int?) -> Text {
  temperature = reading.temperature.text().without_trailing_zeros()
  rate = if rate_of_rise is some(known) { known.to_fixed(1) } else { "" }
  row = "{reading.time.float_seconds()},{temperature},{rate},{phase.name}"
  if batch is some(number) { "{row},{number}" } else { row }
}

pub const summary_header: Text = "batch,charge,charge_temperature,turn,turn_temperature,"
  + "drying,browning,developing,total,dump_temperature,drying_share,browning_share,developing_share"

pub fn summary_row(summary: Summary) -> Text {
  cells: List<Text> = [
    "{summary.batch}",
    clock(summary.charge.time),
    if summary.charge.temperature is some(known) { tenths(known) } else { "" },
    clock(summary.turn),
    tenths(summary.turn_temperature),
    clock(summary.drying),
    clock(summary.browning),
    clock(summary.developing),
    clock(summary.total),
    tenths(summary.dump_temperature),
    if summary.shares is some(shares) {
      "{shares.drying},{shares.browning},{shares.developing}"
    } else {
      ",,"
    },
  ]
  cells.join(",")
}

table title(kind: EventKind) -> Str {
  :turning_point => "turning point"
  :dry_end       => "end of drying"
  :browning_end  => "end of browning"
  :dump          => "dump"
}

// Shows minutes and whole seconds, as a roaster's timer does.
fn clock(time: Duration) -> Text {
  seconds = time.abs().seconds()
  sign = if time <= -1s { "-" } else { "" }
  "{sign}{seconds / 60}:{(seconds % 60).zero_pad(2)}"
}

fn tenths(temperature: Degrees) -> Text { F64(temperature).to_fixed(1) }

test clock {
  79.5s => "1:19"
  1h    => "60:00"
  -0.5s => "0:00"
  -61s  => "-1:01"
}
