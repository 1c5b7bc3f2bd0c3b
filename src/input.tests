import unicode
import ./input/calendar_file { read_calendar }
import ./samples { bad_dates, date_rule, listings_of, mistake_in, with_two_quotes }

const instrument_headings = "instrument,price,old_band,old_tick,2026-10-01,2026-10-02\n"

test "an empty cell is a day without trading, and n/a is no day" {
  instruments =
    read_date_columns(instrument_headings + " A ,1.5,2,0.01, 7 ,\nB,,,,n/a,N/A\n").instruments
  expect instruments == [
    Instrument {
      name: "A",
      price: 1.5,
      old_band: 2,
      old_tick: 0.01,
      days: [:traded(7), :no_trading],
    },
    Instrument {
      name: "B",
      price: none,
      old_band: none,
      old_tick: none,
      days: [:not_listed, :not_listed],
    },
  ]
}

test "days may be among the other columns, but not absent" {
  daily = read_date_columns("2026-10-01,price,old_tick,old_band,instrument\n3,1,,,A")
  expect daily.instruments[0].days == [:traded(3)]
  expect mistake_in(read_date_columns, "instrument,price,old_band,old_tick\n{each("A,1,,", "")}")
    == no_dates
}

test "the dates are in the order of their columns, like each instrument's days" {
  daily = read_date_columns("2026-10-05,instrument,price,old_band,old_tick,2026-10-01\n5,A,1,,,1")
  expect daily.dates.map(date => "{date}") == ["2026-10-05", "2026-10-01"]
  expect daily.instruments[0].days == [Day.traded(5), :traded(1)]
}

test "a heading that's not a date is refused, so that no day is lost or counted twice" {
  heading = each("2026-10-32", "2026-10-1", "+2026-10-01", "1 oct", "")
  headings = "instrument,price,old_band,old_tick,{heading}"
  problem = "the heading \"{heading}\" isn't a date such as 2026-10-01, or one of "
    + "instrument, price, old_band, old_tick"
  expect mistake_in(read_date_columns, "{headings},2026-10-02\n") == problem
  expect mistake_in(read_date_columns, "{headings}\n") == "{problem}, and {no_dates}"
}

test "a day can't have two columns" {
  expect mistake_in(
    read_date_columns,
    "instrument,price,old_band,old_tick,2026-10-01, 2026-10-01\n",
  ) == "line 1: two columns have the same name"
}

test "a day's trades are a whole number" {
  cell = each("-1", "+1", "1e2", "na", "1.5", "none", "-", "4294967296", "99999999999999999999999")
  expect mistake_in(read_date_columns, instrument_headings + "A,1,,,4294967295,{cell}")
    == "line 2, column 2026-10-02: must be a number of trades from 0 to 4294967295, n/a or empty"
}

test "a bad instrument is named by its line" {
  expect mistake_in(read_date_columns, instrument_headings + " ,1,,,1,1")
    == "line 2, column instrument: is empty"
  expect mistake_in(read_date_columns, instrument_headings + "A,1,,,1,1\n\nA ,2,,,1,1")
    == "line 4, column instrument: A is already on line 2"
  expect mistake_in(read_date_columns, instrument_headings + "A,-1,,,1,1")
    == "line 2, column price: can't be negative"
  expect mistake_in(read_date_columns, instrument_headings + "A,,,,n/a,")
    == "line 2, column price: is empty, but the instrument has days in the period"
  expect mistake_in(read_date_columns, instrument_headings + "A,1,,,1")
    == "line 2: a row has a different number of cells than the header"
}

test "a negative number is refused by its own column's rule, however large or precise" {
  number = each("-1", "-92233720369", "-0.000000001")
  expect mistake_in(read_date_columns, instrument_headings + "A,{number},,,1,1")
    == "line 2, column price: can't be negative"
  expect mistake_in(read_date_columns, instrument_headings + "A,1,,{number},1,1")
    == "line 2, column old_tick: must be above 0"
}

test "a quoted name may have commas and quotes, but no line break" {
  expect read_date_columns(instrument_headings + `"PIPE, 5""",1,,,1,1`).instruments[0].name
    == `PIPE, 5"`

  name = each("A\nB", "A\r\nB", "A\rB", "A\n", "\nA")
  expect mistake_in(read_date_columns, instrument_headings + "\"{name}\",1,,,1,1")
    == "line 2, column instrument: has a line break, perhaps from a stray quote"
}

test "wherever two quotes fall, each line is an instrument or the file is refused" {
  (headings, rows) = each(
    ("instrument,price,2026-10-01,old_band,old_tick\n", "A,1,,,\nB,2,,,\nC,3,,,\n"),
    ("price,instrument,2026-10-01,old_band,old_tick\n", "1,A,,,\n2,B,,,\n3,C,,,\n"),
    ("price,2026-10-01,old_band,old_tick,instrument\n", "1,,,,A\n2,,,,B\n3,,,,C\n"),
  )
  expect read_date_columns(headings + rows).instruments.size == 3
  for quoted in with_two_quotes(rows) {
    daily = read_date_columns(headings + quoted) catch _ { continue }
    expect daily.instruments.size == quoted.lines().size
  }
}

test "a last day that holds only a quoted line break is empty, and hides no instrument" {
  daily = read_date_columns(instrument_headings + "A,1,,,1,\"\n\"\nB,1,,,2,3")
  expect daily.instruments.map(instrument => instrument.days[1]) == [Day.no_trading, :traded(3)]
}

// Returns the characters that leave no mark on a page, apart from those that end a line of CSV.
fn unseen_chars() -> List<Char> {
  var chars = List<Char>()
  for property in ["White_Space", "Default_Ignorable_Code_Point"] {
    ranges = unicode.property_ranges(property) else panic("Unicode has that property")
    for ends in ranges.chunks(2) {
      for code in ends[0]..=ends[1] {
        chars.push(Char.of(u32(code)) else panic("it's a character"))
      }
    }
  }

  chars.filter(char => char is not '\n' | '\r')
}

test "what can't be seen around a name doesn't make it another name, or a name at all" {
  for pad in unseen_chars() {
    padded = instrument_headings + "{pad} {pad}É b{pad} {pad},1,,,1,1\n"
    expect read_date_columns(padded).instruments[0].name == "É b"
    expect mistake_in(read_date_columns, padded + "É b,1,,,1,1")
      == "line 3, column instrument: É b is already on line 2"
    expect mistake_in(read_date_columns, instrument_headings + "{pad},1,,,1,1")
      == "line 2, column instrument: is empty"
  }
}

test "what can't be seen around any cell is ignored or refused, and never changes its meaning" {
  cells: List<Text> = ["A", "1.5", "2", "0.01", "", "n/a"]
  plain = read_date_columns(instrument_headings + cells.join(","))
  for pad in unseen_chars() {
    for at, cell in cells {
      var padded = copy cells
      padded[at] = "{pad}{cell}{pad}"
      daily = read_date_columns(instrument_headings + padded.join(",")) catch _ { continue }
      expect daily == plain
    }
  }
}

// These are a Thursday, a Friday, a Monday and a Tuesday.
fn four_days() -> Calendar {
  read_calendar("date\n2026-10-01\n2026-10-02\n2026-10-05\n2026-10-06")
}

const listed_headings = "instrument,price,old_band,old_tick,first_day,last_day\n"

// Returns an x for each of the four days on which a file's first instrument was listed, and a dash
// for each other day. If the file is refused, it returns what's wrong.
fn listed_days(text: Str) -> Text {
  instruments = read_listings(text, four_days()) catch e { return e.message }
  instruments[0].days.map(day => if day is :no_trading { "x" } else { "-" }).join("")
}

test "an instrument is listed from its first day to its last, which needn't be trading days" {
  expect listed_days(listed_headings + "A,1,,,,") == "xxxx"
  expect listed_days(listed_headings + "A,1,,,0000-01-01,9999-12-31") == "xxxx"
  expect listed_days(listed_headings + "A,1,,, 2026-10-02 ,2026-10-05") == "-xx-"
  expect listed_days(listed_headings + "A,1,,,2026-10-02,2026-10-02") == "-x--"
  expect listed_days(listed_headings + "A,1,,,2026-10-03, ") == "--xx"
  expect listed_days(listed_headings + "A,1,,,,2026-10-04") == "xx--"
}

test "either listing date's column may be absent" {
  expect listed_days("instrument,price,old_band,old_tick\nA,1,,") == "xxxx"
  expect listed_days(" First_Day ,instrument,price,old_band,old_tick\n2026-10-06,A,1,,") == "---x"
  expect listed_days("instrument,LAST_DAY,price,old_band,old_tick\nA,2026-10-01,1,,") == "x---"
}

test "only an instrument that was listed on no trading day may have no price" {
  dates = each(",2026-09-30", "2026-10-07,", "2026-10-03,2026-10-04")
  expect listed_days(listed_headings + "A,,,,{dates}") == "----"
  expect listed_days(listed_headings + "A,,,,2026-10-06,")
    == "line 2, column price: is empty, but the instrument has days in the period"
}

test "listing dates are real dates, and in order" {
  cell = each(bad_dates)
  expect listed_days(listed_headings + "A,1,,,{cell},") == "line 2, column first_day: {date_rule}"
  expect listed_days(listed_headings + "A,1,,,,{cell}") == "line 2, column last_day: {date_rule}"
  expect listed_days(listed_headings + "A,1,,,2020-01-02,2020-01-01")
    == "line 2, column last_day: 2020-01-01 is before the first_day, 2020-01-02"
}

test "date columns are refused with a calendar, and listing dates without one" {
  expect listed_days(instrument_headings)
    == `the heading "2026-10-01" isn't one of `
      + "instrument, price, old_band, old_tick, first_day, last_day, former_name, renamed_on"
  expect mistake_in(read_date_columns, listed_headings)
    == `the heading "first_day" isn't a date such as 2026-10-01, or one of `
      + "instrument, price, old_band, old_tick, and {no_dates}"
}

test "names have the same rules with a calendar" {
  expect listed_days(listed_headings + "A,1,,,,2026-10-01\nA\u{a0},1,,,2026-10-02,")
    == "line 3, column instrument: A is already on line 2"
}

const renamed_headings = "instrument,price,old_band,old_tick,former_name,renamed_on\n"

// Returns the renaming of a file's first instrument, or what's wrong with the file.
fn renaming_in(text: Str) -> Text {
  instruments = read_listings(text, four_days()) catch e { return e.message }
  renaming = instruments[0].renaming else return "not renamed"
  "{renaming.former_name} until {renaming.renamed_on}"
}

test "a renaming may be on any date, and doesn't change the instrument's days" {
  date = each("0000-01-01", "2026-10-03", "2026-10-05", "9999-12-31")
  expect renaming_in(renamed_headings + "A,1,,,B, {date} ") == "B until {date}"
  expect listed_days(renamed_headings + "A,1,,,B,{date}") == "xxxx"
}

test "a former name is read like any name" {
  name = each("n/a", "null", "007", "É b")
  expect renaming_in(renamed_headings + "A,1,,, \u{a0}{name}\u{200b},2026-10-05")
    == "{name} until 2026-10-05"
  expect renaming_in(renamed_headings + "A,1,,,\"{each("B\nC", "B\r", "\n")}\",2026-10-05")
    == "line 2, column former_name: has a line break, perhaps from a stray quote"
}

test "a row fills both columns of a renaming or neither" {
  blank = each("", " ", `""`, "\u{a0}")
  expect renaming_in(renamed_headings + "A,1,,,{blank}, ") == "not renamed"
  expect renaming_in(renamed_headings + "A,1,,,,\nB,1,,,{blank},2026-10-05")
    == "line 3, column former_name: is empty, but the instrument has a date of renaming"
  expect renaming_in(renamed_headings + "A,1,,,B, ")
    == "line 2, column renamed_on: is empty, but the instrument has a former name"
  expect renaming_in(renamed_headings + "A,1,,,B,{each(bad_dates)}")
    == "line 2, column renamed_on: {date_rule}"
}

test "an absent column of a renaming counts as empty" {
  headings = "instrument,price,old_band,old_tick"
  expect renaming_in("{headings}\nA,1,,") == "not renamed"
  expect renaming_in("{headings},{each("Former_Name", " RENAMED_ON")}\nA,1,,,") == "not renamed"
  expect renaming_in("{headings},former_name\nA,1,,,B")
    == "line 2, column renamed_on: is empty, but the instrument has a former name"
  expect renaming_in("{headings},renamed_on\nA,1,,,2026-10-05")
    == "line 2, column former_name: is empty, but the instrument has a date of renaming"
}

test "a renaming's columns are refused without a calendar" {
  heading = each("former_name", "renamed_on")
  expect mistake_in(read_date_columns, "instrument,price,old_band,old_tick,{heading}\n")
    == "the heading \"{heading}\" isn't a date such as 2026-10-01, or one of "
      + "instrument, price, old_band, old_tick, and {no_dates}"
}

const digits = ascii_set("0123456789")

// Returns the lines that the mistake in `listings_of(rows)` names, or [] if they're accepted.
fn lines_at_fault(rows: [Str]) -> List<Int> {
  mistake = mistake_in(text => read_listings(text, four_days()), listings_of(rows))
  mistake.split_text("line ").list()[1..].map(rest => {
    rest[..rest.skip(0, digits)].to_int() else panic("a line has a number")
  })
}

test "a row that starts at its renaming is refused if another had its former name before that" {
  renamed = "NOW,{each("2026-10-02", "2026-10-05", "9999-12-31")},,WAS,2026-10-02"
  earlier = each("WAS,,2026-10-01,,", "WAS,,,,", "B,,,WAS,2026-10-02", "WAS,,,B,2026-10-01")
  expect lines_at_fault([earlier, renamed]) == [3, 2]
  expect lines_at_fault([renamed, earlier]) == [2, 3]
}

test "a row that starts before its renaming, or keeps its name, may share its former name" {
  expect lines_at_fault(["WAS,,,,", "NOW,{each("", "2026-10-04")},,WAS,2026-10-05"]) == []
  expect lines_at_fault(["B,,,A,2026-10-05", "A,2026-10-05,,A,2026-10-05"]) == []
}

test "only a trading day under the former name, before the renaming, makes one instrument two" {
  other = each("WAS,2026-10-03,,,", "WAS,,2026-09-30,,", "WAS,,,B,2026-10-03", "B,,,WAS,2026-10-01")
  expect lines_at_fault([other, "NOW,2026-10-05,,WAS,2026-10-05"]) == []
}

test "the first instrument that's listed as two is reported, once the rows are otherwise sound" {
  rows: List<Str> = ["A,,,,", "B,,,,", "C,2026-10-05,,B,2026-10-05", "D,2026-10-02,,A,2026-10-02"]
  expect lines_at_fault(rows) == [4, 3]
  expect lines_at_fault(rows + ["E,soon,,,"]) == [6]

  others: List<Str> = ["S,,,,", "T,,,,", "U,,,,", "V,,,,", "W,,,,", "X,,,,", "Y,,,,"]
  expect lines_at_fault(others + rows) == [11, 10]
}

const export_headings = "date,instrument,trades\n"

// Reads the exports as a.csv and b.csv, for A, and for B, which is listed from the third day.
fn read_exports(texts: [Text]) -> List<Instrument> {
  listings = listed_headings + "A,1,,,,\nB,1,,,2026-10-05,"
  var entries = Ledger(four_days(), read_listings(listings, four_days()))
  for at, text in texts { read_export(text, ["a.csv", "b.csv"], at, edit entries) }
  entries.instruments
}

test "exports are read as one, each with its columns in any order" {
  instruments = read_exports([
    "\u{feff}Trades, Instrument ,DATE\r\n 4294967295 ,\u{a0}B ,\t2026-10-06\r\n\r\n07,A,2026-10-02",
    export_headings + "2026-10-01,\"A\",3\n",
  ])
  expect instruments[0].days == [Day.traded(3), :traded(7), :no_trading, :no_trading]
  expect instruments[1].days == [Day.not_listed, :not_listed, :no_trading, :traded(4_294_967_295)]
}

test "an export has just its three columns, and may have no rows" {
  expect mistake_in(read_exports, [export_headings]) == ""
  expect mistake_in(read_exports, [""]) == "there's no column named date"
  expect mistake_in(read_exports, ["date,instrument\n"]) == "there's no column named trades"
  expect mistake_in(read_exports, ["date,instrument,trades,venue\n"])
    == `the heading "venue" isn't one of date, instrument, trades`
  expect mistake_in(read_exports, ["date,instrument,trades,Trades\n"])
    == "line 1: two columns have the same name"
}

test "an export's trades are a whole number, even in a row that would be passed over" {
  start = each("2026-10-01,A", "2020-01-01,A", "2026-10-03,GONE")
  cell = each("", " ", "n/a", "-0", "+1", "1e2", "1.0", "4294967296", "1\u{a0}")
  expect mistake_in(read_exports, [export_headings + "{start},{cell}"])
    == "line 2, column trades: must be a number of trades from 0 to 4294967295"
}

test "an export's dates and names are well formed, even in a row that would be passed over" {
  expect mistake_in(read_exports, [export_headings + "{each(bad_dates + [""])},A,0"])
    == "line 2, column date: {date_rule}"
  expect mistake_in(read_exports, [export_headings + "2020-01-01,\u{a0},0"])
    == "line 2, column instrument: is empty"
  expect mistake_in(read_exports, [export_headings + "2020-01-01,A"])
    == "line 2: a row has a different number of cells than the header"
}

test "wherever two quotes fall, no trades are hidden in a row that's passed over" {
  for quoted in with_two_quotes("2020-01-01,X,0\n2026-10-01,A,5\n2020-01-01,Y,0\n") {
    instruments = read_exports([export_headings + quoted]) catch _ { continue }
    expect instruments[0].days[0] == :traded(5)
  }
}

test "a stray row is named by its instrument and date, and what's wrong with it" {
  expect mistake_in(read_exports, [export_headings + "2026-10-01,a,1"])
    == "line 2: a has trades on 2026-10-01, but it isn't among the instruments"
  expect mistake_in(read_exports, [export_headings + "2026-10-03,A,1"])
    == "line 2: A has trades on 2026-10-03, but that date isn't in the calendar"
  expect mistake_in(read_exports, [export_headings + "2026-10-02,B,1"])
    == "line 2: B has trades on 2026-10-02, but it wasn't listed that day"
}

test "a repeated row says where the earlier one is" {
  once = export_headings + "2026-10-01,A,1\n"
  other = export_headings + "2026-10-02,A,1\n\n"
  expect mistake_in(read_exports, [once, other + "2026-10-01,A\u{200b},1"])
    == "line 4: A already has a row for 2026-10-01, on line 2 of a.csv"
  expect mistake_in(read_exports, [once, other + "2026-10-02,A,0"])
    == "line 4: A already has a row for 2026-10-02, on line 2 of b.csv"
}

test "an export's first mistake is the one that's reported" {
  stray = "2026-10-03,A,1\n"
  malformed = each("2026-10-01,A,x\n", "2026-10-01,\"A,1\n")
  expect mistake_in(read_exports, [export_headings + stray + malformed])
    .starts_with("line 2: A has trades")
  expect mistake_in(read_exports, [export_headings + malformed + stray])
    == mistake_in(read_exports, [export_headings + malformed])
}
