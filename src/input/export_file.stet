// Reads the daily trades exports into a ledger.
import csv
import time { Date }
import ../ledger { ExportRow, Ledger, Place, Repeat, Stray }
import ../review { Instrument }
import ./cells { is_trade_count, read_name, read_trade_count, trade_count_rule }
import ./csv_file { Mistake, next_record, open, refuse_unknown }

// `trades` is kept as text, so that it's read just as a day's cell is.
data ExportCells { date: Date, instrument: Text, trades: Text }

ExportCells is csv.Csv

// Enters each row of one export in the ledger. `file_names` has every export's name, and this
// one's is at `export`.
pub fn read_export(text: Str, file_names: [Str], export: Size, edit entries: Ledger) {
  claim entries.trading_days.dates == old entries.trading_days.dates
  claim ledger.same_listings(old entries.instruments, entries.instruments)

  // Each row that's read is entered once, as it was read.
  claim before Ledger.enter(_, row, _) { last read_export_row returned latest and latest == row }
  claim if succeeds {
    (old entries.rows).is_prefix_of(entries.rows)
      and next_record.calls.size == entries.rows.size - (old entries.rows).size + 1
  }

  columns = csv.column_names<ExportCells>()
  var reader = open(text, columns)
  refuse_unknown(reader.names, columns)

  while next_record<ExportCells>(edit reader) is some(cells) {
    invariant next_record.calls.size == entries.rows.size - (old entries.rows).size

    line = reader.line
    row = read_export_row(cells, line)
    entries.enter(row, Place { export, line }) catch e {
      problem = match e {
        Stray(stray) => describe_stray(stray, row, entries.instruments)
        Repeat(repeat) => "{row.instrument} already has a row for {row.date}, "
          + "on line {repeat.earlier.line} of {file_names[repeat.earlier.export]}"
      }

      fail Mistake { message: "line {line}: {problem}" }
    }
  }
}

fn read_export_row(cells: ExportCells, line: Int) -> ExportRow {
  claim if succeeds {
    result.date == cells.date
      and is_trade_count(cells.trades.trim())
      and result.trades == value_of_digits(cells.trades.trim(), 10)
  }

  instrument = read_name(cells.instrument, line)
  trades = read_trade_count(cells.trades.trim())
    else fail Mistake.in_cell(line, "trades", trade_count_rule)

  ExportRow { date: cells.date, instrument, trades }
}

fn describe_stray(stray: Stray, row: ExportRow, instruments: [Instrument]) -> Text {
  reason = match stray {
    :unknown_instrument => "it isn't among the instruments"
    :wrong_name(renamed_on) if row.date < renamed_on => "it didn't get that name until {renamed_on}"
    :wrong_name(renamed_on) => "it was renamed on {renamed_on}"
    :not_a_trading_day => "that date isn't in the calendar"
    :not_listed => "it wasn't listed that day"
    :shared_name(first, second) => "both {instruments[first].name} and {instruments[second].name} "
      + "were listed under that name then. Check their first_day, last_day and renamed_on"
  }

  "{row.instrument} has trades on {row.date}, but {reason}"
}

// This is reported as a mistake at the day's line in the calendar, since no export has a line for
// it.
pub fn refuse_missing_day(entries: Ledger) {
  claim fails == (entries.missing_day() is not none)

  date = entries.missing_day() else return
  fail Mistake {
    message: "line {entries.trading_days.line(date)}: no export has a row for {date} of an "
      + "instrument that was listed then. Is an export missing? If nothing traded, add a row with "
      + "0 trades",
  }
}
