// The tick-review command, which reads the files and prints the report.
import cli
import io
import system
import ./conditions { Condition }
import ./input/calendar_file { read_calendar }
import ./input/csv_file { Mistake }
import ./input/date_columns_file { read_date_columns }
import ./input/export_file { read_export, refuse_missing_day }
import ./input/listings_file { read_listings }
import ./input/table_file { read_table }
import ./ledger { Ledger }
import ./ordering { SortKey }
import ./report
import ./review { Instrument, Row }
import ./tick_table { TickTable }
import ./warnings

// Gives each instrument a liquidity band and a tick size, and prints them beside the old ones.
//
// The trades come from the instruments' date columns, or from daily exports and a calendar:
//   tick-review INSTRUMENTS TABLE --calendar DAYS --trades EXPORT [--trades EXPORT]...
//   tick-review listings.csv table.csv --calendar days.csv --trades oct.csv --trades nov.csv
// An export that lacks only some of a day's rows can't be detected, and those count as zero.
// A renamed instrument's rows count under its former_name before renamed_on, and under its present
// name from that date.
data Options {
  // CSV with instrument, price, old_band, old_tick and a column for each date (with --calendar,
  // no dates, but optional first_day, last_day, former_name and renamed_on)
  instruments: cli.File,
  ticks: cli.File,          // CSV with band, min_trades, min_price and tick
  calendar: cli.File?,      // CSV with date, and a row for each trading day in the period
  exports: List<cli.File>,  // CSV with date, instrument and trades
  conditions: List<Text>,   // print only rows that meet this, as in 'band_changed and price > 100'
  sort: List<cli.AnyText>,  // sort by these fields, as in new_band,-price (- is descending)
} where (calendar is none) == exports.is_empty(), "--calendar and --trades have to be used together"

Options is cli.Cli {
  instruments as "INSTRUMENTS",
  ticks as "TABLE",
  calendar as "--calendar DAYS",
  exports as "--trades EXPORT",
  conditions as "-w --where CONDITION",
  sort as "-s --sort FIELDS"
}

data Failure { exit_code: u8, message: Text }

fn Failure.in_file(file: cli.File, mistake: Mistake) -> Failure {
  Failure { exit_code: 1, message: "{file.text()}: {mistake.message}" }
}

inline fn read_file<T: Owned>(file: cli.File, parse: fn(Str) -> T fails Mistake) -> T {
  text = io.read_text(file.path()) catch e {
    fail Failure { exit_code: 2, message: "{e.unquoted()}" }
  }

  parse(text) catch e { fail Failure.in_file(file, e) }
}

// Reads the instruments, with the calendar's days and the exports' trades.
fn read_with_exports(listings: cli.File, calendar: cli.File, exports: [cli.File]) -> Ledger {
  // Every export is read, none of the files is refused, and no day is missing.
  claim if succeeds {
    read_export.calls.size == exports.size
      and not read_export failed _
      and result.missing_day() is none
  }

  claim if succeeds {
    (any read_calendar returned given { given.dates == result.trading_days.dates })
      and any read_listings returned listed { ledger.same_listings(listed, result.instruments) }
  }

  trading_days = read_file(calendar, read_calendar)
  instruments = read_file(listings, text => read_listings(text, trading_days))
  var entries = Ledger(trading_days, instruments)
  spec blank = entries
  file_names = exports.map(file => file.text())
  for at, file in exports {
    invariant read_export.calls.size == at
    invariant ledger.same_listings(blank.instruments, entries.instruments)

    read_file(file, text => read_export(text, file_names, at, edit entries))
  }

  refuse_missing_day(entries) catch e { fail Failure.in_file(calendar, e) }
  entries
}

// The instruments with their trades, from either form of input, and what to warn of after the
// report. The warnings are about all of the instruments, whatever the conditions pick.
data Trading { instruments: List<Instrument>, warnings: List<Text> }

fn read_trading(options: Options) -> Trading {
  claim if succeeds and options.calendar is none {
    any read_date_columns returned daily {
      result.instruments == daily.instruments
        and result.warnings == warnings.for_date_columns(daily)
    }
  }

  claim if succeeds and options.calendar is not none {
    any read_with_exports returned entries {
      result.instruments == entries.instruments and result.warnings == warnings.for_exports(entries)
    }
  }

  match options.calendar {
    none => {
      daily = read_file(options.instruments, read_date_columns)
      Trading { warnings: warnings.for_date_columns(daily), instruments: daily.instruments }
    }
    some(calendar) => {
      entries = read_with_exports(options.instruments, calendar, options.exports)
      Trading { warnings: warnings.for_exports(entries), instruments: entries.instruments }
    }
  }
}

// The reviews of the instruments that meet every condition, in the file's order.
spec fn wanted_rows(instruments: [Instrument], ticks: TickTable, wanted: [Condition]) -> [Row] {
  instruments
    .map(instrument => review.review(instrument, ticks))
    .filter(row => conditions.meets_all(row, wanted))
}

fn report_rows(
  instruments: [Instrument],
  ticks: TickTable,
  wanted: [Condition],
  sort_keys: [SortKey],
) -> List<Row> {
  claim is_permutation(result, wanted_rows(instruments, ticks, wanted))
  claim ordering.is_in_order(result, wanted_rows(instruments, ticks, wanted), sort_keys)

  reviewed = instruments.map(instrument => review.review(instrument, ticks))
  var rows = conditions.select(reviewed, wanted)
  ordering.sort(edit rows, sort_keys)
  rows
}

fn print_review(rows: [Row], messages: [Text]) {
  // All of the report is printed, and nothing else is on standard output.
  claim never uses Stdout except [io.with_stdout]
  claim if succeeds {
    any report.render(shown) returned text { shown == rows and io.printed() == text.bytes }
  }

  // A warning only ever follows a whole report, and none is left out.
  claim never uses Stderr except [warn]
  claim before warn(_) { io.with_stdout returned _ }
  claim if succeeds {
    every message in messages { warn(message) called }
  }

  io.with_stdout(print => print(report.render(rows))) catch e {
    fail Failure { exit_code: 3, message: "the report is incomplete: {e.text()}" }
  }

  for message in messages { warn(message) }
}

// A write that fails is ignored, so that a warning can't change the exit code.
fn warn(message: Str) { io.print_error("tick-review: warning: {message}") }

fn run(options: Options) {
  claim never uses Stdout except [print_review]
  claim never uses Stderr except [print_review]
  claim if succeeds { print_review returned _ and print_review.calls.size == 1 }

  // Nothing is printed unless every condition, the sort order and every file have been accepted.
  // What's printed is then the report of those files, and their warnings.
  claim before print_review(_, _) { not Condition.parse failed _ and not ordering.parse failed _ }
  claim before print_review(shown, messages) {
    (any report_rows returned rows { rows == shown })
      and any read_trading returned trading { trading.warnings == messages }
  }

  claim before report_rows(reviewed, used, _, _) {
    (any read_table returned given { given.rows == used.rows })
      and any read_trading returned trading { trading.instruments == reviewed }
  }

  wanted = options.conditions.map(text => Condition.parse(text)) catch e {
    fail Failure { exit_code: 2, message: "--where: {e.message}" }
  }

  sort_keys = options.sort.flat_map(fields => ordering.parse(fields.text())) catch e {
    fail Failure { exit_code: 2, message: "--sort: {e.message}" }
  }

  ticks = read_file(options.ticks, read_table)
  Trading { instruments, warnings: due } = read_trading(options)
  rows = report_rows(instruments, ticks, wanted, sort_keys)
  print_review(rows, due)
}

fn main() -> u8 {
  // A review that was skipped or stopped, or whose report was lost, never exits with 0.
  claim if not cli.read failed _ { (result == 0) == (run returned _) }

  // A second --calendar would replace the first, whose days' trades would then be passed over.
  options = cli.read<Options>("tick-review", reject_repeats: true) catch e { return cli.report(e) }
  run(options) catch e {
    return io.report(e.exit_code, "tick-review: {system.unquoted_line(e.message)}")
  }

  0
}
