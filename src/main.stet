// The tick-review command, which reads the two files and prints the report.
import cli
import io
import system
import ./conditions { Condition }
import ./input
import ./ordering
import ./report
import ./review

// Gives each instrument a liquidity band and a tick size, and prints them beside the old ones.
data Options {
  // CSV with instrument, price, old_band, old_tick and a column for each date
  instruments: cli.File,
  ticks: cli.File,          // CSV with band, min_trades, min_price and tick
  conditions: List<Text>,   // print only rows that meet this, as in 'band_changed and price > 100'
  sort: List<cli.AnyText>,  // sort by these fields, as in new_band,-price (- is descending)
}

Options is cli.Cli {
  instruments as "INSTRUMENTS",
  ticks as "TABLE",
  conditions as "-w --where CONDITION",
  sort as "-s --sort FIELDS"
}

data Failure { exit_code: u8, message: Text }

fn read_file<T: Owned>(file: cli.File, parse: fn(Str) -> T fails input.Mistake) -> T {
  text = io.read_text(file.path()) catch e {
    fail Failure { exit_code: 2, message: "{e.unquoted()}" }
  }

  parse(text) catch e {
    fail Failure { exit_code: 1, message: "{file.text()}: {e.message}" }
  }
}

fn run(options: Options) {
  wanted = options.conditions.map(text => Condition.parse(text)) catch e {
    fail Failure { exit_code: 2, message: "--where: {e.message}" }
  }

  sort_keys = options.sort.flat_map(fields => ordering.parse(fields.text())) catch e {
    fail Failure { exit_code: 2, message: "--sort: {e.message}" }
  }

  ticks = read_file(options.ticks, input.read_table)
  instruments = read_file(options.instruments, input.read_instruments)
  reviewed = instruments.map(instrument => review.review(instrument, ticks))
  var rows = conditions.select(reviewed, wanted)
  ordering.sort(edit rows, sort_keys)
  io.with_stdout(print => print(report.render(rows))) catch e {
    fail Failure { exit_code: 3, message: "the report is incomplete: {e.text()}" }
  }
}

fn main() -> u8 {
  options = cli.read<Options>("tick-review") catch e { return cli.report(e) }
  run(options) catch e {
    return io.report(e.exit_code, "tick-review: {system.unquoted_line(e.message)}")
  }

  0
}
