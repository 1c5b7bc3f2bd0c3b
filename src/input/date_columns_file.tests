import ../samples { instrument_headings, listed_headings, mistake_in }

test "an empty cell is a day without trading, and n/a is no day" {
  instruments =
    read_date_columns(instrument_headings + " A ,1.5,2,0.01, 7 ,\nB,,,,n/a,N/A\n").instruments
  expect instruments == [
    Instrument {
      name: "A",
      price: 1.5,
      old_band: 2,
      old_tick: 0.01,
      days: [:traded(7), :no_trading],
    },
    Instrument {
      name: "B",
      price: none,
      old_band: none,
      old_tick: none,
      days: [:not_listed, :not_listed],
    },
  ]
}

test "days may be among the other columns, but not absent" {
  daily = read_date_columns("2026-10-01,price,old_tick,old_band,instrument\n3,1,,,A")
  expect daily.instruments[0].days == [:traded(3)]
  expect mistake_in(read_date_columns, "instrument,price,old_band,old_tick\n{each("A,1,,", "")}")
    == no_dates
}

test "the dates are in the order of their columns, like each instrument's days" {
  daily = read_date_columns("2026-10-05,instrument,price,old_band,old_tick,2026-10-01\n5,A,1,,,1")
  expect daily.dates.map(date => "{date}") == ["2026-10-05", "2026-10-01"]
  expect daily.instruments[0].days == [Day.traded(5), :traded(1)]
}

test "a heading that's not a date is refused, so that no day is lost or counted twice" {
  heading = each("2026-10-32", "2026-10-1", "+2026-10-01", "1 oct", "")
  headings = "instrument,price,old_band,old_tick,{heading}"
  problem = "the heading \"{heading}\" isn't a date such as 2026-10-01, or one of "
    + "instrument, price, old_band, old_tick"
  expect mistake_in(read_date_columns, "{headings},2026-10-02\n") == problem
  expect mistake_in(read_date_columns, "{headings}\n") == "{problem}, and {no_dates}"
}

test "a day can't have two columns" {
  expect mistake_in(
    read_date_columns,
    "instrument,price,old_band,old_tick,2026-10-01, 2026-10-01\n",
  ) == "line 1: two columns have the same name"
}

test "listing dates are refused without a calendar" {
  expect mistake_in(read_date_columns, listed_headings)
    == `the heading "first_day" isn't a date such as 2026-10-01, or one of `
      + "instrument, price, old_band, old_tick, and {no_dates}"
}

test "a renaming's columns are refused without a calendar" {
  heading = each("former_name", "renamed_on")
  expect mistake_in(read_date_columns, "instrument,price,old_band,old_tick,{heading}\n")
    == "the heading \"{heading}\" isn't a date such as 2026-10-01, or one of "
      + "instrument, price, old_band, old_tick, and {no_dates}"
}

test "a day's trades are a whole number" {
  cell = each("-1", "+1", "1e2", "na", "1.5", "none", "-", "4294967296", "99999999999999999999999")
  expect mistake_in(read_date_columns, instrument_headings + "A,1,,,4294967295,{cell}")
    == "line 2, column 2026-10-02: must be a number of trades from 0 to 4294967295, n/a or empty"
}

test "a bad instrument is named by its line" {
  expect mistake_in(read_date_columns, instrument_headings + " ,1,,,1,1")
    == "line 2, column instrument: is empty"
  expect mistake_in(read_date_columns, instrument_headings + "A,1,,,1,1\n\nA ,2,,,1,1")
    == "line 4, column instrument: A is already on line 2"
  expect mistake_in(read_date_columns, instrument_headings + "A,-1,,,1,1")
    == "line 2, column price: can't be negative"
  expect mistake_in(read_date_columns, instrument_headings + "A,,,,n/a,")
    == "line 2, column price: is empty, but the instrument has days in the period"
  expect mistake_in(read_date_columns, instrument_headings + "A,1,,,1")
    == "line 2: a row has a different number of cells than the header"
}

test "a negative number is refused by its own column's rule, however large or precise" {
  number = each("-1", "-92233720369", "-0.000000001")
  expect mistake_in(read_date_columns, instrument_headings + "A,{number},,,1,1")
    == "line 2, column price: can't be negative"
  expect mistake_in(read_date_columns, instrument_headings + "A,1,,{number},1,1")
    == "line 2, column old_tick: must be above 0"
}
