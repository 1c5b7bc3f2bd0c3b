fn row(band: Band, min_trades: TradesPerDay, min_price: Price, tick: Tick) -> TableRow {
  TableRow { band, min_trades, min_price, tick }
}

// The rows are out of order, and the bands have different price ranges.
fn sample() -> TickTable {
  TickTable([
    row(2, 10, 100, 0.5),
    row(1, 0, 50, 1),
    row(5, 80.5, 0, 0.001),
    row(1, 0, 0, 0.1),
    row(2, 10, 0, 0.05),
  ])
}

test "a band starts exactly at its threshold" {
  ticks = sample()
  expect ticks.band_for(0) == 1
  expect ticks.band_for(9.99) == 1
  expect ticks.band_for(10) == 2
  expect ticks.band_for(80.49) == 2
  expect ticks.band_for(80.5) == 5
  expect ticks.band_for(1_000_000_000) == 5
}

test "a price on a boundary takes the row that starts there" {
  ticks = sample()
  expect ticks.tick_for(1, 0) == 0.1
  expect ticks.tick_for(1, 49.99999999) == 0.1
  expect ticks.tick_for(1, 50) == 1
  expect ticks.tick_for(2, 50) == 0.05
  expect ticks.tick_for(2, 100) == 0.5
  expect ticks.tick_for(5, 1_000_000_000) == 0.001
}

test "a table that's ambiguous or incomplete is refused" {
  first = row(1, 0, 0, 0.1)
  expect TickTable([]) fails :no_band_from_zero
  expect TickTable([row(1, 5, 0, 0.1)]) fails :no_band_from_zero
  expect TickTable([first, row(2, 10, 1, 0.1)]) fails :no_range_from_zero(2)
  expect TickTable([first, row(1, 5, 1, 0.1)]) fails :two_thresholds(1)
  expect TickTable([first, row(1, 0, 0, 0.2)]) fails :repeated_range(1, _)
}

test "a table that would give a busier instrument a lower band is refused" {
  expect TickTable([row(2, 0, 0, 0.1), row(1, 10, 0, 0.1)]) fails :bands_out_of_order(1, 2)
  expect TickTable([row(1, 0, 0, 0.1), row(2, 0, 0, 0.1)]) fails :bands_out_of_order(1, 2)
}
