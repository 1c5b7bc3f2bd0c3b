// The order in which reviewers ask to see the rows.
import filters
import ./report { BadRequest, Cell, Field, Kind }
import ./review { Row }

pub data SortKey { field: Field, descending: Bool }

// Reads an order such as "new_band,-price", where a minus sign means descending.
pub fn parse(text: Str) -> List<SortKey> {
  sorts = filters.parse_sort(text) catch e { fail BadRequest { message: e.public_message() } }
  sorts.map(key => SortKey { field: Field.named(key.path.join(".")), descending: key.descending })
}

// Whether `a` is a lower value than `b`. Texts go by their bytes, and false is below true.
pub spec fn is_below(a: Cell, b: Cell) -> Bool {
  (a is :number(x) and b is :number(y) and x < y)
    or (a is :text(x) and b is :text(y) and x < y)
    or (a is :flag(false) and b is :flag(true))
}

pub spec fn goes_first(a: Cell, b: Cell, descending: Bool) -> Bool {
  (a is not :blank and b is :blank) or if descending { is_below(b, a) } else { is_below(a, b) }
}

// Whether `a` is ahead of `b` on the first key on which they differ.
pub spec fn is_ahead(a: Row, b: Row, keys: [SortKey]) -> Bool {
  key = keys.first() else return false
  (left, right) = (key.field.cell(a), key.field.cell(b))
  if left == right { is_ahead(a, b, keys[1..]) } else { goes_first(left, right, key.descending) }
}

pub spec fn are_tied_on(a: Row, b: Row, keys: [SortKey]) -> Bool {
  every key in keys { key.field.cell(a) == key.field.cell(b) }
}

// Each row is ahead of every later one, or ties with it and came before it in `original`. No two
// rows are the same, since the reader refuses a repeated name.
pub spec fn is_in_order(rows: [Row], original: [Row], keys: [SortKey]) -> Bool {
  every j in 0..rows.size {
    every i in 0..j {
      is_ahead(rows[i], rows[j], keys)
        or (are_tied_on(rows[i], rows[j], keys) and appears_before(original, rows[i], rows[j]))
    }
  }
}

// Rows that tie on every key keep their order.
pub fn sort(edit rows: List<Row>, keys: [SortKey]) {
  claim is_permutation(rows, old rows)
  claim is_in_order(rows, old rows, keys)

  // A missing value never pushes a real one down the report.
  claim if keys.first() is some(key) {
    every j in 0..rows.size {
      every i in 0..j {
        if key.field.cell(rows[i]) is :blank { key.field.cell(rows[j]) is :blank }
      }
    }
  }

  // The sort is stable, so a pass for each key, from last to first, lets the first key lead.
  for at, key in reverse keys {
    invariant is_in_order(rows, old rows, keys[at..])

    sort_by_key(edit rows, key)
  }
}

fn sort_by_key(edit rows: List<Row>, key: SortKey) {
  claim is_permutation(rows, old rows)
  claim is_in_order_by(rows, old rows, key)

  var keyed = rows.map(row => (key.field.cell(row), row))
  prove keyed.map(pair => pair.1) == rows
  sort_by_cell(edit keyed, key.descending, proof_only(key.field.kind))
  prove every pair in keyed { pair.0 == key.field.cell(pair.1) }
  rows = keyed.map(pair => pair.1)
}

// This is kept apart from `Field.cell`, whose cases make the proof of the order take minutes.
fn sort_by_cell(edit keyed: List<(Cell, Row)>, descending: Bool, kind: ProofOnly<Kind>) {
  proved require every pair in keyed { pair.0.fits(kind) }
  claim is_permutation(keyed, old keyed)
  claim every j in 0..keyed.size {
    every i in 0..j {
      goes_first(keyed[i].0, keyed[j].0, descending)
        or (keyed[i].0 == keyed[j].0 and appears_before(old keyed, keyed[i], keyed[j]))
    }
  }

  keyed.sort_with((a, b) => comes_before(a.0, b.0, descending))
}

spec fn is_in_order_by(rows: [Row], original: [Row], key: SortKey) -> Bool {
  every j in 0..rows.size {
    every i in 0..j {
      goes_first(key.field.cell(rows[i]), key.field.cell(rows[j]), key.descending)
        or (key.field.cell(rows[i]) == key.field.cell(rows[j])
          and appears_before(original, rows[i], rows[j]))
    }
  }
}

// Blanks go last in either direction, so that "-average" begins with the busiest instrument.
fn comes_before(a: Cell, b: Cell, descending: Bool) -> Bool {
  claim result == goes_first(a, b, descending)

  if a is :blank { return false }
  if b is :blank { return true }
  if descending { is_less(b, a) } else { is_less(a, b) }
}

fn is_less(a: Cell, b: Cell) -> Bool {
  match (a, b) {
    (:text(left), :text(right)) => left < right
    (:number(left), :number(right)) => left < right
    (:flag(left), :flag(right)) => left < right
    else => panic("a field's values are all of one kind")
  }
}
