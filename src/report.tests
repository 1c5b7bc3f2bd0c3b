import decimal { Unbounded }

fn number_in<D: Decimal>(value: D?) -> Unbounded? { value.map(number => Unbounded.of(number)) }

test "every number that's printed reads back exactly" (rows: List<Row>) {
  lines = render(rows.map(row => Row { ..row, name: "A" })).lines()
  expect lines.size == rows.size + 1
  for at, row in rows {
    expect lines[at + 1].words().list()[1..].map(word => Unbounded.read(word)) == [
      number_in(row.price),
      Unbounded.of_int(row.day_count),
      number_in(row.rating?.average),
      row.old_band.map(band => Unbounded.of_int(band)),
      row.rating.map(rating => Unbounded.of_int(rating.band)),
      number_in(row.old_tick),
      number_in(row.rating?.tick),
    ]
  }
}

test "a name can't add a line to the report" {
  name = "A\nB  1  1  1  1  1  1  1"
  row = Row { name, price: none, day_count: 0, old_band: none, old_tick: none, rating: none }
  expect render([row]).lines().size == 2
}
