// The order in which reviewers ask to see the rows.
import filters
import ./report { BadRequest, Cell, Field }
import ./review { Row }

pub data SortKey { field: Field, descending: Bool }

// Reads an order such as "new_band,-price", where a minus sign means descending.
pub fn parse(text: Str) -> List<SortKey> {
  sorts = filters.parse_sort(text) catch e { fail BadRequest { message: e.public_message() } }
  sorts.map(key => SortKey { field: Field.named(key.path.join(".")), descending: key.descending })
}

// Rows that tie on every key keep their order.
pub fn sort(edit rows: List<Row>, keys: [SortKey]) {
  claim is_permutation(rows, old rows)

  // The sort is stable, so a pass for each key, from last to first, lets the first key lead.
  for key in reverse keys {
    var keyed = rows.map(row => (key.field.cell(row), row))
    prove keyed.map(pair => pair.1) == rows
    keyed.sort_with((a, b) => comes_before(a.0, b.0, key.descending))
    rows = keyed.map(pair => pair.1)
  }
}

// Blanks go last in either direction, so that "-average" begins with the busiest instrument.
fn comes_before(a: Cell, b: Cell, descending: Bool) -> Bool {
  if a is :blank { return false }
  if b is :blank { return true }
  if descending { is_less(b, a) } else { is_less(a, b) }
}

fn is_less(a: Cell, b: Cell) -> Bool {
  match (a, b) {
    (:text(left), :text(right)) => left < right
    (:number(left), :number(right)) => left < right
    (:flag(left), :flag(right)) => left < right
    else => panic("a field's values are all of one kind")
  }
}
