// Reads the instruments and the exports.
import csv
import time { Date }
import ./calendar { Calendar }
import ./input/cells {
  is_trade_count, read_name, read_name_or_empty, read_trade_count, trade_count_rule,
}
import ./input/csv_file { Mistake, decode, next_record, open, refuse_unknown }
import ./ledger { ExportRow, Ledger, Place, Repeat, Stray }
import ./review { Day, Instrument, Renaming }
import ./splits
import ./tick_table { Band, Price, Tick }

// The columns that both forms of the instruments file have.
data InstrumentCells { instrument: Text, price: Price?, old_band: Band?, old_tick: Tick? }

InstrumentCells is csv.Csv

// The columns that it may have in place of its days, if there's a calendar.
data ListedDates { first_day: Date?, last_day: Date? }

ListedDates is csv.Csv

// It may have these too, if there's a calendar.
data RenamingCells { former_name: Text = "", renamed_on: Date? }

RenamingCells is csv.Csv

// Each instrument has a day for each of `dates`, in the same order, which needn't be date order.
pub data DailyTrades { dates: List<Date>, instruments: List<Instrument> }
  where instruments.all(instrument => instrument.days.size == dates.size)

// Reads the instruments of a file that has a column for each day.
pub fn read_date_columns(text: Str) -> DailyTrades {
  claim if succeeds {
    result.instruments.all_distinct(instrument => instrument.name)
  }

  // A review has days, so an instrument is unrated only if its row says that it wasn't listed.
  claim if succeeds { result.dates.size > 0 }

  // No row is passed over. The extra call is the one that finds the end of the file.
  claim if succeeds { next_record.calls.size == result.instruments.size + 1 }

  var reader = open(text, csv.column_names<InstrumentCells>())
  day_columns = find_day_columns(reader.names)
  var instruments = List<Instrument>(), line_of = Map<Text, Int>()
  while next_record<InstrumentCells>(edit reader) is some(cells) {
    invariant next_record.calls.size == instruments.size
    invariant have_own_lines(instruments, line_of)
    invariant every instrument in instruments { instrument.days.size == day_columns.size }

    name = read_new_name(cells.instrument, reader.line, edit line_of)
    instruments.push(instrument_from_date_columns(name, cells, reader, day_columns))
  }

  DailyTrades { dates: day_columns.map(column => column.date), instruments }
}

// Reads the instruments of a file that goes with a calendar. Each gets the calendar's days, and no
// trades yet.
pub fn read_listings(text: Str, trading_days: Calendar) -> List<Instrument> {
  claim if succeeds { result.all_distinct(instrument => instrument.name) }
  claim if succeeds {
    every instrument in result { ledger.is_blank(instrument, trading_days) }
  }

  // No row is passed over. The extra call is the one that finds the end of the file.
  claim if succeeds { next_record.calls.size == result.size + 1 }

  // No renamed instrument has a second row under its former name.
  claim if succeeds {
    every renamed in result {
      every earlier in result { not splits.is_split(renamed, earlier, trading_days) }
    }
  }

  required = csv.column_names<InstrumentCells>()
  var reader = open(text, required)
  optional = csv.column_names<ListedDates>() + csv.column_names<RenamingCells>()
  refuse_unknown(reader.names, required + optional)
  allow_missing = optional.map(name => name[..])

  // Decoding columns that the file lacks would only find no renaming, and would slow every row.
  has_renamings = csv.column_names<RenamingCells>().any(name => reader.names.has(name))
  var instruments = List<Instrument>(), line_of = Map<Text, Int>()
  while next_record<InstrumentCells>(edit reader) is some(cells) {
    invariant next_record.calls.size == instruments.size
    invariant have_own_lines(instruments, line_of)
    invariant every instrument in instruments { ledger.is_blank(instrument, trading_days) }

    line = reader.line
    name = read_new_name(cells.instrument, line, edit line_of)
    renaming = if has_renamings {
      read_renaming(decode<RenamingCells>(reader, allow_missing), line)
    } else {
      none
    }

    listed = decode<ListedDates>(reader, allow_missing)
    instruments.push(instrument_from_listing(name, renaming, cells, listed, trading_days, line))
  }

  refuse_split(instruments, trading_days, line_of)
  instruments
}

// Whether no two of the instruments have the same name, and `line_of` has each of their names.
spec fn have_own_lines(instruments: [Instrument], line_of: Map<Text, Int>) -> Bool {
  instruments.all_distinct(instrument => instrument.name)
    and every instrument in instruments { line_of.has(instrument.name) }
}

// Reads a name that no earlier row has, and adds it to `line_of`.
fn read_new_name(cell: Str, line: Int, edit line_of: Map<Text, Int>) -> Str {
  name = read_name(cell, line)
  if line_of.get(name) is some(earlier) {
    fail Mistake.in_cell(line, "instrument", "{name} is already on line {earlier}")
  }

  line_of[name] = line
  name
}

fn refuse_split(instruments: [Instrument], trading_days: Calendar, line_of: Map<Text, Int>) {
  claim fails == (splits.find(instruments, trading_days) is not none)

  split = splits.find(instruments, trading_days) else return
  name = instruments[split.renamed].name
  fail Mistake {
    message: "line {line_of[name]}: {name} is listed only since it was renamed from "
      + "{split.former_name}, and line {line_of[instruments[split.earlier].name]} is listed as "
      + "{split.former_name} before that. If they're one instrument, give it one row, with its "
      + "original first_day",
  }
}

// Returns none if both cells are empty.
fn read_renaming(cells: RenamingCells, line: Int) -> Renaming? {
  claim if read_name_or_empty(cells.former_name, line, "former_name") returns name {
    fails == (name.is_empty() != (cells.renamed_on is none))
      and if succeeds {
        result == cells.renamed_on.map(renamed_on => Renaming { former_name: name, renamed_on })
      }
  }

  former_name = read_name_or_empty(cells.former_name, line, "former_name")
  renamed_on = cells.renamed_on else {
    if former_name.is_empty() { return none }
    fail Mistake.in_cell(line, "renamed_on", "is empty, but the instrument has a former name")
  }

  if former_name.is_empty() {
    fail Mistake.in_cell(line, "former_name", "is empty, but the instrument has a date of renaming")
  }

  Renaming { former_name, renamed_on }
}

// Gives the instrument the days in the reader's current row.
fn instrument_from_date_columns(
  name: Str,
  cells: InstrumentCells,
  reader: csv.Reader,
  day_columns: [DayColumn],
) -> Instrument {
  claim if every column in day_columns { 0 <= column.at < reader.row.size } {
    succeeds == every column in day_columns {
      read_day(reader.row[column.at].trim()) is some(day)
        and (day is :not_listed or cells.price is not none)
    }
  }

  claim if succeeds {
    result.name == name
      and result.price == cells.price
      and result.old_band == cells.old_band
      and result.old_tick == cells.old_tick
  }

  claim if succeeds {
    result.days.size == day_columns.size and every i, column in day_columns {
      read_day(reader.row[column.at].trim()) == result.days[i]
    }
  }

  line = reader.line
  days = day_columns.map(column => {
    read_day(reader.row[column.at].trim())
      else fail Mistake.in_cell(line, reader.names[column.at], day_rule)
  })

  cells.with_days(name, days, line)
}

spec fn was_listed(listed: ListedDates, date: Date) -> Bool {
  not (listed.first_day is some(first) and date < first)
    and not (listed.last_day is some(last) and last < date)
}

// Gives the instrument the calendar's days, of which it was listed on those between its two dates.
fn instrument_from_listing(
  name: Str,
  renaming: Renaming?,
  cells: InstrumentCells,
  listed: ListedDates,
  trading_days: Calendar,
  line: Int,
) -> Instrument {
  claim fails
    == ((listed.first_day is some(first) and listed.last_day is some(last) and last < first)
      or (cells.price is none and any date in trading_days.dates { was_listed(listed, date) }))

  claim if succeeds {
    result.name == name
      and result.renaming == renaming
      and result.first_day == listed.first_day
      and result.price == cells.price
      and result.old_band == cells.old_band
      and result.old_tick == cells.old_tick
  }

  claim if succeeds {
    result.days.size == trading_days.dates.size and every at, date in trading_days.dates {
      result.days[at] == if was_listed(listed, date) { Day.no_trading } else { :not_listed }
    }
  }

  // Its average is over exactly the calendar's days on which it was listed.
  claim if succeeds {
    review.days_in_period(result.days) == trading_days.dates.count(date => was_listed(listed, date))
  }

  if listed.first_day is some(first) and listed.last_day is some(last) and last < first {
    fail Mistake.in_cell(line, "last_day", "{last} is before the first_day, {first}")
  }

  days =
    trading_days.dates.map(date => if listed.includes(date) { Day.no_trading } else { :not_listed })

  Instrument { ..cells.with_days(name, days, line), renaming, first_day: listed.first_day }
}

fn ListedDates.includes(self, date: Date) -> Bool {
  (@first_day else date) <= date <= (@last_day else date)
}

fn InstrumentCells.with_days(self, name: Str, take days: List<Day>, line: Int) -> Instrument {
  if @price is none and not days.all(day => day is :not_listed) {
    fail Mistake.in_cell(line, "price", "is empty, but the instrument has days in the period")
  }

  Instrument { name, price: @price, old_band: @old_band, old_tick: @old_tick, days }
}

// Every column but the four named ones is a day.
spec fn is_day_heading(heading: Str) -> Bool {
  heading != "instrument" and heading != "price" and heading != "old_band" and heading != "old_tick"
}

data DayColumn { at: Int, date: Date }

const no_dates =
  "there are no date columns. Add one for each trading day, or use --calendar and --trades"

fn find_day_columns(headings: [Text]) -> List<DayColumn> {
  claim if succeeds {
    result.map(column => column.at)
      == range_list(0, headings.size).filter(at => is_day_heading(headings[at]))
  }

  claim if succeeds {
    result.size > 0 and every column in result { Date.read(headings[column.at]) == column.date }
  }

  named = csv.column_names<InstrumentCells>()
  var day_columns = List<DayColumn>()
  for at, heading in headings {
    if named.has(heading) { continue }
    date = Date.read(heading) else {
      // A file that was meant for exports may get here too, by its first_day or the like.
      also = if headings.all(other => Date.read(other) is none) { ", and {no_dates}" } else { "" }
      fail Mistake {
        message: "the heading \"{heading}\" isn't a date such as 2026-10-01, or one of "
          + named.join(", ")
          + also,
      }
    }

    day_columns.push(DayColumn { at, date })
  }

  if day_columns.is_empty() { fail Mistake { message: no_dates } }
  day_columns
}

const day_rule = "{trade_count_rule}, n/a or empty"

fn read_day(cell: Str) -> Day? {
  claim never panics
  claim (result is some(:no_trading)) == (cell == "")
  claim (result is some(:not_listed))
    == (cell == "n/a" or cell == "N/A" or cell == "n/A" or cell == "N/a")
  claim (result is some(:traded(_))) == is_trade_count(cell)
  claim if result is some(:traded(trades)) { trades == value_of_digits(cell, 10) }

  if cell.is_empty() { return :no_trading }
  if cell.equals_no_case_ascii("n/a") { return :not_listed }
  :traded(try read_trade_count(cell))
}

// `trades` is kept as text, so that it's read just as a day's cell is.
data ExportCells { date: Date, instrument: Text, trades: Text }

ExportCells is csv.Csv

// Enters each row of one export in the ledger. `file_names` has every export's name, and this
// one's is at `export`.
pub fn read_export(text: Str, file_names: [Str], export: Size, edit entries: Ledger) {
  claim entries.trading_days.dates == old entries.trading_days.dates
  claim ledger.same_listings(old entries.instruments, entries.instruments)

  // Each row that's read is entered once, as it was read.
  claim before Ledger.enter(_, row, _) { last read_export_row returned latest and latest == row }
  claim if succeeds {
    (old entries.rows).is_prefix_of(entries.rows)
      and next_record.calls.size == entries.rows.size - (old entries.rows).size + 1
  }

  columns = csv.column_names<ExportCells>()
  var reader = open(text, columns)
  refuse_unknown(reader.names, columns)

  while next_record<ExportCells>(edit reader) is some(cells) {
    invariant next_record.calls.size == entries.rows.size - (old entries.rows).size

    line = reader.line
    row = read_export_row(cells, line)
    entries.enter(row, Place { export, line }) catch e {
      problem = match e {
        Stray(stray) => describe_stray(stray, row, entries.instruments)
        Repeat(repeat) => "{row.instrument} already has a row for {row.date}, "
          + "on line {repeat.earlier.line} of {file_names[repeat.earlier.export]}"
      }

      fail Mistake { message: "line {line}: {problem}" }
    }
  }
}

fn read_export_row(cells: ExportCells, line: Int) -> ExportRow {
  claim if succeeds {
    result.date == cells.date
      and is_trade_count(cells.trades.trim())
      and result.trades == value_of_digits(cells.trades.trim(), 10)
  }

  instrument = read_name(cells.instrument, line)
  trades = read_trade_count(cells.trades.trim())
    else fail Mistake.in_cell(line, "trades", trade_count_rule)

  ExportRow { date: cells.date, instrument, trades }
}

fn describe_stray(stray: Stray, row: ExportRow, instruments: [Instrument]) -> Text {
  reason = match stray {
    :unknown_instrument => "it isn't among the instruments"
    :wrong_name(renamed_on) if row.date < renamed_on => "it didn't get that name until {renamed_on}"
    :wrong_name(renamed_on) => "it was renamed on {renamed_on}"
    :not_a_trading_day => "that date isn't in the calendar"
    :not_listed => "it wasn't listed that day"
    :shared_name(first, second) => "both {instruments[first].name} and {instruments[second].name} "
      + "were listed under that name then. Check their first_day, last_day and renamed_on"
  }

  "{row.instrument} has trades on {row.date}, but {reason}"
}

// This is reported as a mistake at the day's line in the calendar, since no export has a line for
// it.
pub fn refuse_missing_day(entries: Ledger) {
  claim fails == (entries.missing_day() is not none)

  date = entries.missing_day() else return
  fail Mistake {
    message: "line {entries.trading_days.line(date)}: no export has a row for {date} of an "
      + "instrument that was listed then. Is an export missing? If nothing traded, add a row with "
      + "0 trades",
  }
}
