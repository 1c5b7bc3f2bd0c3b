// The fields of the report, and how it's printed.
import decimal { Places }
import unicode
import ./review { Row }

pub type Kind = text | number | flag

// Flags are for picking and sorting rows, and aren't printed.
pub table Field | kind: Kind {
  instrument    | :text
  price         | :number
  days          | :number
  average       | :number
  old_band      | :number
  new_band      | :number
  old_tick      | :number
  new_tick      | :number
  band_changed  | :flag
  tick_changed  | :flag
  unrated       | :flag
}

// Every number in the report is a whole count of hundred-millionths, which is how prices are kept.
// So any two compare exactly, and by arithmetic that a proof can follow.
pub type Cell = blank | text(Text) | number(units: i128) | flag(Bool)

const max_places = 8
const one = 100_000_000

// A mistake in what a reviewer typed to pick or sort the rows.
pub data BadRequest { message: Text }

pub fn Field.named(name: Str) -> Field {
  claim succeeds == Field.all.any(field => field.name == name)
  claim if succeeds { result.name == name }

  Field.from_name(name) else fail BadRequest {
    message: "there's no field named {name}. The fields are "
      + Field.all.map(field => field.name).join(", "),
  }
}

// Whether the cell has `count` units of the given decimal place, or is blank if there's no count.
pub spec fn Cell.holds(self, count: Int?, places: Places) -> Bool {
  if count is some(number) {
    self is :number(units) and units * 10.power(places) == number * 100_000_000
  } else {
    self is :blank
  }
}

pub spec fn Cell.fits(self, kind: Kind) -> Bool {
  match kind {
    :text => self is :text(_)
    :number => self is :number(_) | :blank
    :flag => self is :flag(_)
  }
}

// Returns what's printed, picked and sorted for this field of the row.
pub fn Field.cell(self, row: Row) -> Cell {
  claim never panics
  claim result.fits(@kind)
  claim match self {
    :instrument => result is :text(name) and name == row.name
    :price => result.holds(row.price?.units, places: 8)
    :days => result.holds(row.day_count, places: 0)
    :average => result.holds(row.rating?.average.units, places: 2)
    :old_band => result.holds(row.old_band, places: 0)
    :new_band => result.holds(row.rating?.band, places: 0)
    :old_tick => result.holds(row.old_tick?.units, places: 8)
    :new_tick => result.holds(row.rating?.tick.units, places: 8)
    :band_changed | :tick_changed | :unrated => true  // See flags_agree_with_the_columns.
  }

  match self {
    :instrument => :text(row.name)
    :price => number_cell(row.price?.units, 1)
    :days => number_cell(row.day_count, one)
    :average => number_cell(row.rating?.average.units, one / 100)
    :old_band => number_cell(row.old_band, one)
    :new_band => number_cell(row.rating?.band, one)
    :old_tick => number_cell(row.old_tick?.units, 1)
    :new_tick => number_cell(row.rating?.tick.units, 1)
    :band_changed => :flag(row.rating?.band != row.old_band)
    :tick_changed => :flag(row.rating?.tick != row.old_tick)
    :unrated => :flag(row.rating is none)
  }
}

// A flag never hides a change that the report's columns show, nor reports one that they don't.
pub proof fn flags_agree_with_the_columns(row: Row) {
  claim Field.band_changed.cell(row) == :flag(Field.old_band.cell(row) != Field.new_band.cell(row))
  claim Field.tick_changed.cell(row) == :flag(Field.old_tick.cell(row) != Field.new_tick.cell(row))
  claim Field.unrated.cell(row) == :flag(Field.new_band.cell(row) is :blank)
  claim Field.unrated.cell(row) == :flag(Field.new_tick.cell(row) is :blank)
}

fn number_cell(count: Int?, units_each: Int) -> Cell {
  if count is some(number) { :number(i128(number) * units_each) } else { :blank }
}

// Returns a cell's number with all of its decimal places.
pub fn number_text(units: i128) -> Text { decimal.text(units, max_places) }

// Returns the report as a table, with a line of headings.
pub fn render(rows: [Row]) -> Text {
  columns = Field.all.filter(field => field.kind is not :flag)
  var lines: List<List<Text>> = [columns.map(field => "{field.name}")]
  lines.grow_by(rows.size, [])
  for field in columns {
    cells = rows.map(row => field.cell(row))

    // A column's numbers all get as many places as the longest needs, so that they line up.
    places = cells.map(places_needed).max() else 0
    for at, cell in cells { lines[at + 1].push(show(field, cell, places)) }
  }

  unicode.format_table(lines, columns.map(field => if field.kind is :number {
    unicode.Align.right
  } else {
    :left
  }))
}

fn places_needed(cell: Cell) -> Places {
  :number(units) = cell else return 0
  for places in 0..max_places {
    if units % 10.pow(max_places - places) == 0 { return places }
  }

  max_places
}

fn show(field: Field, cell: Cell, places: Places) -> Text {
  match cell {
    :blank => if field is :new_band { "unrated" } else { "-" }
    :text(text) => text
    :flag(flag) => "{flag}"
    :number(units) => decimal.text(units / 10.pow(max_places - places), places)
  }
}
