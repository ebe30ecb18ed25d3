// Runs the real main on a simulated machine.
import server/scenarios
import ../main as command
import ../roast/curves { ordinary_roast }
import ./recordings { Recording }

pub const thresholds = "--dry-end 150 --browning-end 196"
pub const by_ear: Text = "{thresholds} --first-crack FC"

// A test that takes one of these is tried with each kind of output.
pub table OutputMode | option: Str {
  events             | ""
  curve              | "--curve"
  summary            | "--summary"
}

// The machine has the ordinary roast in roast.csv.
pub fn with_tool(scene: fn()) {
  scenarios.run(
    command.main,
    autostart: false,
    files: [("roast.csv", Recording(ordinary_roast()).text())],
    scene,
  )
}
