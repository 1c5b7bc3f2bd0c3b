// Reads the instruments file that goes with a calendar and exports. It says when each instrument
// was listed, and under which names.
import csv
import time { Date }
import ../calendar { Calendar }
import ../ledger
import ../review { Day, Instrument, Renaming }
import ../splits
import ./cells { read_name_or_empty }
import ./csv_file { Mistake, decode, next_record, open, refuse_unknown }
import ./instrument_rows { InstrumentCells, have_own_lines, read_new_name }

// The file may have any of these columns, besides those of InstrumentCells.
data ListedDates { first_day: Date?, last_day: Date? }

ListedDates is csv.Csv

// It may have these too.
data RenamingCells { former_name: Text = "", renamed_on: Date? }

RenamingCells is csv.Csv

// Each instrument gets the calendar's days, and no trades yet.
pub fn read_listings(text: Str, trading_days: Calendar) -> List<Instrument> {
  claim if succeeds { result.all_distinct(instrument => instrument.name) }
  claim if succeeds {
    every instrument in result { ledger.is_blank(instrument, trading_days) }
  }

  // No row is passed over. The extra call is the one that finds the end of the file.
  claim if succeeds { next_record.calls.size == result.size + 1 }

  // No renamed instrument has a second row under its former name.
  claim if succeeds {
    every renamed in result {
      every earlier in result { not splits.is_split(renamed, earlier, trading_days) }
    }
  }

  required = csv.column_names<InstrumentCells>()
  var reader = open(text, required)
  optional = csv.column_names<ListedDates>() + csv.column_names<RenamingCells>()
  refuse_unknown(reader.names, required + optional)
  allow_missing = optional.map(name => name[..])

  // Decoding columns that the file lacks would only find no renaming, and would slow every row.
  has_renamings = csv.column_names<RenamingCells>().any(name => reader.names.has(name))
  var instruments = List<Instrument>(), line_of = Map<Text, Int>()
  while next_record<InstrumentCells>(edit reader) is some(cells) {
    invariant next_record.calls.size == instruments.size
    invariant have_own_lines(instruments, line_of)
    invariant every instrument in instruments { ledger.is_blank(instrument, trading_days) }

    line = reader.line
    name = read_new_name(cells.instrument, line, edit line_of)
    renaming = if has_renamings {
      read_renaming(decode<RenamingCells>(reader, allow_missing), line)
    } else {
      none
    }

    listed = decode<ListedDates>(reader, allow_missing)
    instruments.push(instrument_from_listing(name, renaming, cells, listed, trading_days, line))
  }

  refuse_split(instruments, trading_days, line_of)
  instruments
}

// Returns none if both cells are empty.
fn read_renaming(cells: RenamingCells, line: Int) -> Renaming? {
  claim if read_name_or_empty(cells.former_name, line, "former_name") returns name {
    fails == (name.is_empty() != (cells.renamed_on is none))
      and if succeeds {
        result == cells.renamed_on.map(renamed_on => Renaming { former_name: name, renamed_on })
      }
  }

  former_name = read_name_or_empty(cells.former_name, line, "former_name")
  renamed_on = cells.renamed_on else {
    if former_name.is_empty() { return none }
    fail Mistake.in_cell(line, "renamed_on", "is empty, but the instrument has a former name")
  }

  if former_name.is_empty() {
    fail Mistake.in_cell(line, "former_name", "is empty, but the instrument has a date of renaming")
  }

  Renaming { former_name, renamed_on }
}

spec fn was_listed(listed: ListedDates, date: Date) -> Bool {
  not (listed.first_day is some(first) and date < first)
    and not (listed.last_day is some(last) and last < date)
}

// Gives the instrument the calendar's days, of which it was listed on those between its two dates.
fn instrument_from_listing(
  name: Str,
  renaming: Renaming?,
  cells: InstrumentCells,
  listed: ListedDates,
  trading_days: Calendar,
  line: Int,
) -> Instrument {
  claim fails
    == ((listed.first_day is some(first) and listed.last_day is some(last) and last < first)
      or (cells.price is none and any date in trading_days.dates { was_listed(listed, date) }))

  claim if succeeds {
    result.name == name
      and result.renaming == renaming
      and result.first_day == listed.first_day
      and result.price == cells.price
      and result.old_band == cells.old_band
      and result.old_tick == cells.old_tick
  }

  claim if succeeds {
    result.days.size == trading_days.dates.size and every at, date in trading_days.dates {
      result.days[at] == if was_listed(listed, date) { Day.no_trading } else { :not_listed }
    }
  }

  // Its average is over exactly the calendar's days on which it was listed.
  claim if succeeds {
    review.days_in_period(result.days) == trading_days.dates.count(date => was_listed(listed, date))
  }

  if listed.first_day is some(first) and listed.last_day is some(last) and last < first {
    fail Mistake.in_cell(line, "last_day", "{last} is before the first_day, {first}")
  }

  days =
    trading_days.dates.map(date => if listed.includes(date) { Day.no_trading } else { :not_listed })

  Instrument { ..cells.with_days(name, days, line), renaming, first_day: listed.first_day }
}

fn ListedDates.includes(self, date: Date) -> Bool {
  (@first_day else date) <= date <= (@last_day else date)
}

fn refuse_split(instruments: [Instrument], trading_days: Calendar, line_of: Map<Text, Int>) {
  claim fails == (splits.find(instruments, trading_days) is not none)

  split = splits.find(instruments, trading_days) else return
  name = instruments[split.renamed].name
  fail Mistake {
    message: "line {line_of[name]}: {name} is listed only since it was renamed from "
      + "{split.former_name}, and line {line_of[instruments[split.earlier].name]} is listed as "
      + "{split.former_name} before that. If they're one instrument, give it one row, with its "
      + "original first_day",
  }
}
