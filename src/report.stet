// The fields of the report, and how it's printed.
import decimal { Unbounded }
import unicode
import ./review { Row }

pub type Kind = text | number | flag

// Flags are for picking and sorting rows, and aren't printed.
pub table Field | kind: Kind {
  instrument    | :text
  price         | :number
  days          | :number
  average       | :number
  old_band      | :number
  new_band      | :number
  old_tick      | :number
  new_tick      | :number
  band_changed  | :flag
  tick_changed  | :flag
  unrated       | :flag
}

pub type Cell = blank | text(Text) | number(Unbounded) | flag(Bool)

// A mistake in what a reviewer typed to pick or sort the rows.
pub data BadRequest { message: Text }

pub fn Field.named(name: Str) -> Field {
  Field.from_name(name) else fail BadRequest {
    message: "there's no field named {name}. The fields are "
      + Field.all.map(field => field.name).join(", "),
  }
}

pub fn Field.cell(self, row: Row) -> Cell {
  match self {
    :instrument => :text(row.name)
    :price => decimal_cell(row.price)
    :days => whole_cell(row.day_count)
    :average => decimal_cell(row.rating?.average)
    :old_band => whole_cell(row.old_band)
    :new_band => whole_cell(row.rating?.band)
    :old_tick => decimal_cell(row.old_tick)
    :new_tick => decimal_cell(row.rating?.tick)
    :band_changed => :flag(row.rating?.band != row.old_band)
    :tick_changed => :flag(row.rating?.tick != row.old_tick)
    :unrated => :flag(row.rating is none)
  }
}

fn whole_cell(value: Int?) -> Cell {
  if value is some(number) { :number(Unbounded.of_int(number)) } else { :blank }
}

fn decimal_cell<D: Decimal>(value: D?) -> Cell {
  if value is some(number) { :number(Unbounded.of(number)) } else { :blank }
}

// Returns the report as a table, with a line of headings.
pub fn render(rows: [Row]) -> Text {
  columns = Field.all.filter(field => field.kind is not :flag)
  var lines: List<List<Text>> = [columns.map(field => "{field.name}")]
  lines.grow_by(rows.size, [])
  for field in columns {
    cells = rows.map(row => field.cell(row))

    // A column's numbers all get as many places as the longest needs, so that they line up.
    places =
      cells.map(cell => if cell is :number(number) { number.size().1 } else { 0 }).max() else 0
    for at, cell in cells { lines[at + 1].push(show(field, cell, places)) }
  }

  unicode.format_table(lines, columns.map(field => if field.kind is :number {
    unicode.Align.right
  } else {
    :left
  }))
}

fn show(field: Field, cell: Cell, places: Int) -> Text {
  match cell {
    :blank => if field is :new_band { "unrated" } else { "-" }
    :text(text) => text
    :flag(flag) => "{flag}"
    :number(number) => {
      own_places = number.size().1
      point = if own_places == 0 and places > 0 { "." } else { "" }
      "{number}{point}{"0".repeat(places - own_places)}"
    }
  }
}
