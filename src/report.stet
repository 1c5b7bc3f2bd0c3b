// The report's columns, and how it's printed.
import decimal { Unbounded }
import unicode
import ./review { Row }

pub table Field | align: unicode.Align {
  instrument    | :left
  price         | :right
  days          | :right
  average       | :right
  old_band      | :right
  new_band      | :right
  old_tick      | :right
  new_tick      | :right
}

pub type Cell = blank | text(Text) | number(Unbounded)

pub fn Field.cell(self, row: Row) -> Cell {
  match self {
    :instrument => :text(row.name)
    :price => decimal_cell(row.price)
    :days => whole_cell(row.day_count)
    :average => decimal_cell(row.rating?.average)
    :old_band => whole_cell(row.old_band)
    :new_band => whole_cell(row.rating?.band)
    :old_tick => decimal_cell(row.old_tick)
    :new_tick => decimal_cell(row.rating?.tick)
  }
}

fn whole_cell(value: Int?) -> Cell {
  if value is some(number) { :number(Unbounded.of_int(number)) } else { :blank }
}

fn decimal_cell<D: Decimal>(value: D?) -> Cell {
  if value is some(number) { :number(Unbounded.of(number)) } else { :blank }
}

// Returns the report as a table, with a line of headings.
pub fn render(rows: [Row]) -> Text {
  var lines: List<List<Text>> = [Field.all.map(field => "{field.name}")]
  lines.grow_by(rows.size, [])
  for field in Field.all {
    cells = rows.map(row => field.cell(row))

    // A column's numbers all get as many places as the longest needs, so that they line up.
    places =
      cells.map(cell => if cell is :number(number) { number.size().1 } else { 0 }).max() else 0
    for at, cell in cells { lines[at + 1].push(show(field, cell, places)) }
  }

  unicode.format_table(lines, Field.all.map(field => field.align))
}

fn show(field: Field, cell: Cell, places: Int) -> Text {
  match cell {
    :blank => if field is :new_band { "unrated" } else { "-" }
    :text(text) => text
    :number(number) => {
      own_places = number.size().1
      point = if own_places == 0 and places > 0 { "." } else { "" }
      "{number}{point}{"0".repeat(places - own_places)}"
    }
  }
}
