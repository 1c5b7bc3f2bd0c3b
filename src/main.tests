// Runs the real main on a simulated machine. The tests that do so are in end_to_end/, by subject.
import server/scenarios { CommandResult, run_command, write_file }

pub const example_instruments: [u8] = embed "../examples/instruments.csv"
pub const example_table: [u8] = embed "../examples/table.csv"
pub const example_listings: [u8] = embed "../examples/listings.csv"
pub const example_days: [u8] = embed "../examples/days.csv"
pub const example_export: [u8] = embed "../examples/october.csv"

pub const late_listing = """
  instrument,price,old_band,old_tick,first_day
  ALDER,142.6,3,0.2,
  LARCH,36.2,,,2026-10-05

  """

// An export with ALDER's first three days.
pub const early_export = """
  date,instrument,trades
  2026-10-01,ALDER,710
  2026-10-02,ALDER,655
  2026-10-05,ALDER,590

  """

// Runs a test's commands on a machine that has the example files.
pub fn with_tool(scene: fn()) {
  scenarios.run(main, autostart: false, () => {
    write_file("instruments.csv", example_instruments)
    write_file("table.csv", example_table)
    write_file("listings.csv", example_listings)
    write_file("days.csv", example_days)
    write_file("october.csv", example_export)
    scene()
  })
}

pub fn run_review(options: Str = "") -> CommandResult {
  run_command("instruments.csv table.csv {options}")
}

pub fn run_exports(options: Str = "--trades october.csv") -> CommandResult {
  run_command("listings.csv table.csv --calendar days.csv {options}")
}

// Returns the instruments that a review of the example files prints, in order.
pub fn printed_names(options: Str) -> Text {
  outcome = run_review(options)
  expect outcome.stderr == ""
  expect outcome.exit_code == 0
  outcome.stdout.lines()[1..].map(line => line.cut(' ').0).join(" ")
}

pub fn refusal(exit_code: u8, message: Str) -> CommandResult {
  CommandResult { exit_code, stderr: "tick-review: {message}\n" }
}

pub fn missing_day(line: Int, date: Str) -> CommandResult {
  refusal(
    1,
    "days.csv: line {line}: no export has a row for {date} of an instrument that was listed then. "
      + "Is an export missing? If nothing traded, add a row with 0 trades",
  )
}

fn warning(message: Str) -> Text { "tick-review: warning: {message}\n" }

pub fn quiet_warning(dates: Str) -> Text {
  warning("no instrument had a trade on {dates}. Each such day counts as zero in the averages")
}

pub fn outside_warning(rows: Str, dates: Str, period: Str = "2026-10-01 to 2026-10-06") -> Text {
  warning("passed over {rows} with trades, dated {dates}, outside the period of {period}")
}
