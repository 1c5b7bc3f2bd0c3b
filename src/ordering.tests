import ./tick_table { Band }

// With so few values, rows often tie.
type FewBands = Band where it < 3

fn row_with(number: Int, old_band: Band?, day_count: Size) -> Row {
  Row { name: "{number}", price: none, day_count, old_band, old_tick: none, rating: none }
}

test "the order is by each key in turn, with blanks last, and then by place in the file" (
  values: List<(FewBands?, FewBands)>,
  descending: Bool,
) {
  var rows = List<Row>()
  for at, (old_band, day_count) in values { rows.push(row_with(at, old_band, day_count)) }
  sign = if descending { -1 } else { 1 }
  expected =
    rows.sorted_by(row => (row.old_band is none, sign * (row.old_band else 0), -row.day_count))

  sort(edit rows, [
    SortKey { field: :old_band, descending },
    SortKey { field: :days, descending: true },
  ])
  expect rows == expected
}
