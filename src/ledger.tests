import ./input/calendar_file { read_calendar }
import ./input/listings_file { read_listings }
import ./review { Day }
import ./samples { listings_of }

fn october(day: Int) -> Date { Date.of(2026, 10, day) else panic("it's a date") }

// The trading days are the 2nd, 5th, 6th and 7th. Nothing is listed on the last of them.
fn new_ledger() -> Ledger {
  days = read_calendar("date\n2026-10-02\n2026-10-05\n2026-10-06\n2026-10-07")
  listings = """
    instrument,price,old_band,old_tick,first_day,last_day
    OLD,1,,,,2026-10-06
    NEW,1,,,2026-10-05,2026-10-06
    """
  Ledger(days, read_listings(listings, days))
}

const here = Place { export: 0, line: 2 }

fn Ledger.put(edit self, day: Int, instrument: Str, trades: u32, place: Place = here) {
  @enter(ExportRow { date: october(day), instrument, trades }, place)
}

test "a row goes in its own instrument's day, and the other days stay at zero" {
  var ledger = new_ledger()
  ledger.put(6, "NEW", 9)
  ledger.put(2, "OLD", 7)
  ledger.put(6, "OLD", 0)
  expect ledger.instruments[0].days == [Day.traded(7), :no_trading, :traded(0), :not_listed]
  expect ledger.instruments[1].days == [Day.not_listed, :no_trading, :traded(9), :not_listed]
}

test "a row outside the period is passed over, whatever it names and however often" {
  var ledger = new_ledger()
  day = each(1, 8)
  name = each("OLD", "NEW", "GONE")
  for _ in 0..2 { ledger.put(day, name, 5) }
  expect ledger.instruments == new_ledger().instruments
}

test "the rows with trades outside the period are counted, with their first and last dates" {
  var ledger = new_ledger()
  ledger.put(2, "OLD", 5)
  ledger.put(31, "OLD", 0)
  expect ledger.outside is none

  for day in [9, 1, 20, 9] { ledger.put(day, "GONE", 5) }
  expect ledger.outside == Outside { row_count: 4, earliest: october(1), latest: october(20) }
}

test "a stray row with no trades is passed over, however often" {
  var ledger = new_ledger()
  (day, name) = each((2, "GONE"), (3, "OLD"), (2, "NEW"), (7, "NEW"))
  for _ in 0..2 { ledger.put(day, name, 0) }
  expect ledger.instruments == new_ledger().instruments
}

test "any other stray row is refused, for the first thing that's wrong with it" {
  var ledger = new_ledger()
  expect ledger.put(each(2, 3), each("GONE", "old"), 1) fails Stray.unknown_instrument
  expect ledger.put(3, each("OLD", "NEW"), 1) fails Stray.not_a_trading_day
  expect ledger.put(each(2, 7), "NEW", 1) fails Stray.not_listed
}

test "a second row for an instrument's day is refused, even if they agree or have no trades" {
  var ledger = new_ledger()
  ledger.put(5, "OLD", each(u32(0), 4), Place { export: 1, line: 30 })
  ledger.put(5, "NEW", 4)
  ledger.put(6, "OLD", 4)
  expect ledger.put(5, "OLD", each(u32(0), 4)) fails Repeat {
    earlier: Place { export: 1, line: 30 },
  }
}

test "a day is missing until a row remains for it, unless nothing was listed" {
  var ledger = new_ledger()
  ledger.put(5, "NEW", 3)
  expect ledger.missing_day() == october(2)

  ledger.put(2, "NEW", 0)
  ledger.put(2, "GONE", 0)
  expect ledger.missing_day() == october(2)

  ledger.put(2, "OLD", 0)
  expect ledger.missing_day() == october(6)

  ledger.put(6, "OLD", 1)
  expect ledger.missing_day() is none
}

// Each of `rows` has an instrument, first_day, last_day, former_name and renamed_on.
fn ledger_of(rows: [Str]) -> Ledger {
  days = new_ledger().trading_days
  Ledger(days, read_listings(listings_of(rows), days))
}

test "rows count under the former name before the renaming, and under the present one from it" {
  var ledger = ledger_of(["NOW,,,WAS,{october(each(3, 5))}"])
  ledger.put(5, "NOW", 9)
  ledger.put(2, "WAS", 7)
  expect ledger.instruments[0].days == [Day.traded(7), :traded(9), :no_trading, :no_trading]
  expect ledger.put(2, "WAS", 7) fails Repeat { earlier: here }
}

test "a row with the wrong name for its date is stray, whatever else is wrong with it" {
  var ledger = ledger_of(["NOW,,2026-10-06,WAS,2026-10-05"])
  (day, name) = each((2, "NOW"), (3, "NOW"), (5, "WAS"), (7, "WAS"))
  for _ in 0..2 { ledger.put(day, name, 0) }
  expect ledger.put(day, name, 1) fails Stray.wrong_name(october(5))
  expect ledger.instruments[0].days == [Day.no_trading, :no_trading, :no_trading, :not_listed]
  expect ledger.missing_day() == october(2)
}

test "a row with the right name for its date may be stray like any other" {
  var ledger = ledger_of(["NOW,2026-10-05,,WAS,2026-10-06"])
  expect ledger.put(3, "WAS", 1) fails Stray.not_a_trading_day
  expect ledger.put(2, "WAS", 1) fails Stray.not_listed
}

test "a former name that's the same as the present one changes nothing" {
  var ledger = ledger_of(["A,,,A,2026-10-05"])
  ledger.put(2, "A", 7)
  ledger.put(5, "A", 9)
  expect ledger.instruments[0].days == [Day.traded(7), :traded(9), :no_trading, :no_trading]
}

test "a name may pass from one instrument to another" {
  heir = each("A,2026-10-05,,,", "A,,,B,2026-10-05", "C,2026-10-03,,A,2026-10-06")
  var ledger = ledger_of(["B,,,A,2026-10-05", heir])
  ledger.put(2, "A", 7)
  ledger.put(5, "A", 9)
  expect ledger.instruments[0].days == [Day.traded(7), :no_trading, :no_trading, :no_trading]
  expect ledger.instruments[1].days[1] == :traded(9)
  expect ledger.instruments[1].days[0] is not :traded(_)
}

test "a stray row under a name that was passed on is explained by its likeliest instrument" {
  var ledger = ledger_of(["A,2026-10-07,,,", "B,,2026-10-05,A,2026-10-03"])
  expect ledger.put(5, "A", 1) fails Stray.wrong_name(october(3))
  expect ledger.put(6, "A", 1) fails Stray.not_listed

  var swapped = ledger_of(["A,,,B,2026-10-05", "B,,,A,2026-10-05"])
  expect swapped.put(3, each("A", "B"), 1) fails Stray.not_a_trading_day
}

test "a row that could be either of two instruments' counts for neither" {
  rows = ["B,,,A,2026-10-05", each("A,,,,", "A,,,C,2026-10-02", "C,,,A,2026-10-06")]
  var ledger = ledger_of(rows)
  for _ in 0..2 { ledger.put(2, "A", 0) }
  expect ledger.put(2, "A", 1) fails Stray.shared_name(0, 1)
  expect ledger.instruments == ledger_of(rows).instruments

  ledger.put(5, "A", 9)
  expect ledger.instruments[1].days[1] == :traded(9)
}
