import ../review { Day }
import ../samples { bad_dates, date_rule, four_days, listed_headings, mistake_in, with_two_quotes }
import ./listings_file { read_listings }

const export_headings = "date,instrument,trades\n"

// Reads the exports as a.csv and b.csv, for A, and for B, which is listed from the third day.
fn read_exports(texts: [Text]) -> List<Instrument> {
  listings = listed_headings + "A,1,,,,\nB,1,,,2026-10-05,"
  var entries = Ledger(four_days(), read_listings(listings, four_days()))
  for at, text in texts { read_export(text, ["a.csv", "b.csv"], at, edit entries) }
  entries.instruments
}

test "exports are read as one, each with its columns in any order" {
  instruments = read_exports([
    "\u{feff}Trades, Instrument ,DATE\r\n 4294967295 ,\u{a0}B ,\t2026-10-06\r\n\r\n07,A,2026-10-02",
    export_headings + "2026-10-01,\"A\",3\n",
  ])
  expect instruments[0].days == [Day.traded(3), :traded(7), :no_trading, :no_trading]
  expect instruments[1].days == [Day.not_listed, :not_listed, :no_trading, :traded(4_294_967_295)]
}

test "an export has just its three columns, and may have no rows" {
  expect mistake_in(read_exports, [export_headings]) == ""
  expect mistake_in(read_exports, [""]) == "there's no column named date"
  expect mistake_in(read_exports, ["date,instrument\n"]) == "there's no column named trades"
  expect mistake_in(read_exports, ["date,instrument,trades,venue\n"])
    == `the heading "venue" isn't one of date, instrument, trades`
  expect mistake_in(read_exports, ["date,instrument,trades,Trades\n"])
    == "line 1: two columns have the same name"
}

test "an export's trades are a whole number, even in a row that would be passed over" {
  start = each("2026-10-01,A", "2020-01-01,A", "2026-10-03,GONE")
  cell = each("", " ", "n/a", "-0", "+1", "1e2", "1.0", "4294967296", "1\u{a0}")
  expect mistake_in(read_exports, [export_headings + "{start},{cell}"])
    == "line 2, column trades: must be a number of trades from 0 to 4294967295"
}

test "an export's dates and names are well formed, even in a row that would be passed over" {
  expect mistake_in(read_exports, [export_headings + "{each(bad_dates + [""])},A,0"])
    == "line 2, column date: {date_rule}"
  expect mistake_in(read_exports, [export_headings + "2020-01-01,\u{a0},0"])
    == "line 2, column instrument: is empty"
  expect mistake_in(read_exports, [export_headings + "2020-01-01,A"])
    == "line 2: a row has a different number of cells than the header"
}

test "wherever two quotes fall, no trades are hidden in a row that's passed over" {
  for quoted in with_two_quotes("2020-01-01,X,0\n2026-10-01,A,5\n2020-01-01,Y,0\n") {
    instruments = read_exports([export_headings + quoted]) catch _ { continue }
    expect instruments[0].days[0] == :traded(5)
  }
}

test "a stray row is named by its instrument and date, and what's wrong with it" {
  expect mistake_in(read_exports, [export_headings + "2026-10-01,a,1"])
    == "line 2: a has trades on 2026-10-01, but it isn't among the instruments"
  expect mistake_in(read_exports, [export_headings + "2026-10-03,A,1"])
    == "line 2: A has trades on 2026-10-03, but that date isn't in the calendar"
  expect mistake_in(read_exports, [export_headings + "2026-10-02,B,1"])
    == "line 2: B has trades on 2026-10-02, but it wasn't listed that day"
}

test "a repeated row says where the earlier one is" {
  once = export_headings + "2026-10-01,A,1\n"
  other = export_headings + "2026-10-02,A,1\n\n"
  expect mistake_in(read_exports, [once, other + "2026-10-01,A\u{200b},1"])
    == "line 4: A already has a row for 2026-10-01, on line 2 of a.csv"
  expect mistake_in(read_exports, [once, other + "2026-10-02,A,0"])
    == "line 4: A already has a row for 2026-10-02, on line 2 of b.csv"
}

test "an export's first mistake is the one that's reported" {
  stray = "2026-10-03,A,1\n"
  malformed = each("2026-10-01,A,x\n", "2026-10-01,\"A,1\n")
  expect mistake_in(read_exports, [export_headings + stray + malformed])
    .starts_with("line 2: A has trades")
  expect mistake_in(read_exports, [export_headings + malformed + stray])
    == mistake_in(read_exports, [export_headings + malformed])
}
