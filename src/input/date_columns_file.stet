// Reads the instruments file that has their trades, in a column for each day.
import csv
import time { Date }
import ../review { Day, Instrument }
import ./cells { is_trade_count, read_trade_count, trade_count_rule }
import ./csv_file { Mistake, next_record, open }
import ./instrument_rows { InstrumentCells, have_own_lines, read_new_name }

// Each instrument has a day for each of `dates`, in the same order, which needn't be date order.
pub data DailyTrades { dates: List<Date>, instruments: List<Instrument> }
  where instruments.all(instrument => instrument.days.size == dates.size)

data DayColumn { at: Int, date: Date }

pub fn read_date_columns(text: Str) -> DailyTrades {
  claim if succeeds {
    result.instruments.all_distinct(instrument => instrument.name)
  }

  // A review has days, so an instrument is unrated only if its row says that it wasn't listed.
  claim if succeeds { result.dates.size > 0 }

  // No row is passed over. The extra call is the one that finds the end of the file.
  claim if succeeds { next_record.calls.size == result.instruments.size + 1 }

  var reader = open(text, csv.column_names<InstrumentCells>())
  day_columns = find_day_columns(reader.names)
  var instruments = List<Instrument>(), line_of = Map<Text, Int>()
  while next_record<InstrumentCells>(edit reader) is some(cells) {
    invariant next_record.calls.size == instruments.size
    invariant have_own_lines(instruments, line_of)
    invariant every instrument in instruments { instrument.days.size == day_columns.size }

    name = read_new_name(cells.instrument, reader.line, edit line_of)
    instruments.push(instrument_from_date_columns(name, cells, reader, day_columns))
  }

  DailyTrades { dates: day_columns.map(column => column.date), instruments }
}

// Every column but the four named ones is a day.
spec fn is_day_heading(heading: Str) -> Bool {
  heading != "instrument" and heading != "price" and heading != "old_band" and heading != "old_tick"
}

const no_dates =
  "there are no date columns. Add one for each trading day, or use --calendar and --trades"

fn find_day_columns(headings: [Text]) -> List<DayColumn> {
  claim if succeeds {
    result.map(column => column.at)
      == range_list(0, headings.size).filter(at => is_day_heading(headings[at]))
  }

  claim if succeeds {
    result.size > 0 and every column in result { Date.read(headings[column.at]) == column.date }
  }

  named = csv.column_names<InstrumentCells>()
  var day_columns = List<DayColumn>()
  for at, heading in headings {
    if named.has(heading) { continue }
    date = Date.read(heading) else {
      // A file that was meant for exports may get here too, by its first_day or the like.
      also = if headings.all(other => Date.read(other) is none) { ", and {no_dates}" } else { "" }
      fail Mistake {
        message: "the heading \"{heading}\" isn't a date such as 2026-10-01, or one of "
          + named.join(", ")
          + also,
      }
    }

    day_columns.push(DayColumn { at, date })
  }

  if day_columns.is_empty() { fail Mistake { message: no_dates } }
  day_columns
}

// Gives the instrument the days in the reader's current row.
fn instrument_from_date_columns(
  name: Str,
  cells: InstrumentCells,
  reader: csv.Reader,
  day_columns: [DayColumn],
) -> Instrument {
  claim if every column in day_columns { 0 <= column.at < reader.row.size } {
    succeeds == every column in day_columns {
      read_day(reader.row[column.at].trim()) is some(day)
        and (day is :not_listed or cells.price is not none)
    }
  }

  claim if succeeds {
    result.name == name
      and result.price == cells.price
      and result.old_band == cells.old_band
      and result.old_tick == cells.old_tick
  }

  claim if succeeds {
    result.days.size == day_columns.size and every i, column in day_columns {
      read_day(reader.row[column.at].trim()) == result.days[i]
    }
  }

  line = reader.line
  days = day_columns.map(column => {
    read_day(reader.row[column.at].trim())
      else fail Mistake.in_cell(line, reader.names[column.at], day_rule)
  })

  cells.with_days(name, days, line)
}

const day_rule = "{trade_count_rule}, n/a or empty"

fn read_day(cell: Str) -> Day? {
  claim never panics
  claim (result is some(:no_trading)) == (cell == "")
  claim (result is some(:not_listed))
    == (cell == "n/a" or cell == "N/A" or cell == "n/A" or cell == "N/a")
  claim (result is some(:traded(_))) == is_trade_count(cell)
  claim if result is some(:traded(trades)) { trades == value_of_digits(cell, 10) }

  if cell.is_empty() { return :no_trading }
  if cell.equals_no_case_ascii("n/a") { return :not_listed }
  :traded(try read_trade_count(cell))
}
