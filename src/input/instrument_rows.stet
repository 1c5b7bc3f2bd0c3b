// What the two forms of the instruments file share: date_columns_file.stet reads one, and
// listings_file.stet the other.
import csv
import ../review { Day, Instrument }
import ../tick_table { Band, Price, Tick }
import ./cells { read_name }
import ./csv_file { Mistake }

// The columns that both forms of the instruments file have.
pub data InstrumentCells { instrument: Text, price: Price?, old_band: Band?, old_tick: Tick? }

pub InstrumentCells is csv.Csv

pub fn InstrumentCells.with_days(self, name: Str, take days: List<Day>, line: Int) -> Instrument {
  if @price is none and not days.all(day => day is :not_listed) {
    fail Mistake.in_cell(line, "price", "is empty, but the instrument has days in the period")
  }

  Instrument { name, price: @price, old_band: @old_band, old_tick: @old_tick, days }
}

// Whether no two of the instruments have the same name, and `line_of` has each of their names.
pub spec fn have_own_lines(instruments: [Instrument], line_of: Map<Text, Int>) -> Bool {
  instruments.all_distinct(instrument => instrument.name)
    and every instrument in instruments { line_of.has(instrument.name) }
}

// Reads a name that no earlier row has, and adds it to `line_of`.
pub fn read_new_name(cell: Str, line: Int, edit line_of: Map<Text, Int>) -> Str {
  name = read_name(cell, line)
  if line_of.get(name) is some(earlier) {
    fail Mistake.in_cell(line, "instrument", "{name} is already on line {earlier}")
  }

  line_of[name] = line
  name
}
