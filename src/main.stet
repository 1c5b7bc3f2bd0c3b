// The tick-review command, which reads the two files and prints the report.
import cli
import io
import system
import ./input
import ./report
import ./review

// Gives each instrument a liquidity band and a tick size, and prints them beside the old ones.
data Options {
  // CSV with instrument, price, old_band, old_tick and a column for each date
  instruments: cli.File,
  ticks: cli.File,  // CSV with band, min_trades, min_price and tick
}

Options is cli.Cli { instruments as "INSTRUMENTS", ticks as "TABLE" }

data Failure { exit_code: u8, message: Text }

fn read_file<T: Owned>(file: cli.File, parse: fn(Str) -> T fails input.Mistake) -> T {
  text = io.read_text(file.path()) catch e {
    fail Failure { exit_code: 2, message: "{e.unquoted()}" }
  }

  parse(text) catch e {
    fail Failure { exit_code: 1, message: "{file.text()}: {e.message}" }
  }
}

fn run(options: Options) {
  ticks = read_file(options.ticks, input.read_table)
  instruments = read_file(options.instruments, input.read_instruments)
  rows = instruments.map(instrument => review.review(instrument, ticks))
  io.with_stdout(print => print(report.render(rows))) catch e {
    fail Failure { exit_code: 3, message: "the report is incomplete: {e.text()}" }
  }
}

fn main() -> u8 {
  options = cli.read<Options>("tick-review") catch e { return cli.report(e) }
  run(options) catch e {
    return io.report(e.exit_code, "tick-review: {system.unquoted_line(e.message)}")
  }

  0
}
