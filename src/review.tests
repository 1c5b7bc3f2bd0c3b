import ./tick_table { TableRow }

fn rating_of(days: List<Day>) -> Rating? {
  ticks = TickTable([
    TableRow { band: 1, min_trades: 0, min_price: 0, tick: 0.1 },
    TableRow { band: 2, min_trades: 10, min_price: 0, tick: 0.01 },
    TableRow { band: 2, min_trades: 10, min_price: 100, tick: 0.05 },
  ])
  instrument = Instrument { name: "A", price: 100, old_band: none, old_tick: none, days }
  review(instrument, ticks).rating
}

test "days without trading count as zero" {
  expect rating_of([:traded(20), :no_trading]) == Rating { average: 10, band: 2, tick: 0.05 }
  expect rating_of([:traded(20), :no_trading, :traded(0)])
    == Rating { average: 6.66, band: 1, tick: 0.1 }
  expect rating_of([:no_trading]) == Rating { average: 0, band: 1, tick: 0.1 }
}

test "days before a listing aren't in the average" {
  expect rating_of([:not_listed, :traded(10)]) == Rating { average: 10, band: 2, tick: 0.05 }
}

test "an instrument with no days is unrated" {
  expect rating_of([]) is none
  expect rating_of([:not_listed, :not_listed]) is none
}

test "an average just under a threshold stays in the lower band" {
  var days = List.filled(999, Day.traded(10))
  days.push(:traded(9))
  expect rating_of(days) == Rating { average: 9.99, band: 1, tick: 0.1 }
}

test "the largest counts have an exact average" {
  expect rating_of(List.filled(1000, Day.traded(u32.max_value())))?.average == 4_294_967_295
}
