import ../samples {
  bad_dates, date_rule, four_days, instrument_headings, listed_headings, listings_of, mistake_in,
}

const renamed_headings = "instrument,price,old_band,old_tick,former_name,renamed_on\n"

const digits = ascii_set("0123456789")

// Returns an x for each of the four days on which a file's first instrument was listed, and a dash
// for each other day. If the file is refused, it returns what's wrong.
fn listed_days(text: Str) -> Text {
  instruments = read_listings(text, four_days()) catch e { return e.message }
  instruments[0].days.map(day => if day is :no_trading { "x" } else { "-" }).join("")
}

// Returns the renaming of a file's first instrument, or what's wrong with the file.
fn renaming_in(text: Str) -> Text {
  instruments = read_listings(text, four_days()) catch e { return e.message }
  renaming = instruments[0].renaming else return "not renamed"
  "{renaming.former_name} until {renaming.renamed_on}"
}

// Returns the lines that the mistake in `listings_of(rows)` names, or [] if they're accepted.
fn lines_at_fault(rows: [Str]) -> List<Int> {
  mistake = mistake_in(text => read_listings(text, four_days()), listings_of(rows))
  mistake.split_text("line ").list()[1..].map(rest => {
    rest[..rest.skip(0, digits)].to_int() else panic("a line has a number")
  })
}

test "an instrument is listed from its first day to its last, which needn't be trading days" {
  expect listed_days(listed_headings + "A,1,,,,") == "xxxx"
  expect listed_days(listed_headings + "A,1,,,0000-01-01,9999-12-31") == "xxxx"
  expect listed_days(listed_headings + "A,1,,, 2026-10-02 ,2026-10-05") == "-xx-"
  expect listed_days(listed_headings + "A,1,,,2026-10-02,2026-10-02") == "-x--"
  expect listed_days(listed_headings + "A,1,,,2026-10-03, ") == "--xx"
  expect listed_days(listed_headings + "A,1,,,,2026-10-04") == "xx--"
}

test "either listing date's column may be absent" {
  expect listed_days("instrument,price,old_band,old_tick\nA,1,,") == "xxxx"
  expect listed_days(" First_Day ,instrument,price,old_band,old_tick\n2026-10-06,A,1,,") == "---x"
  expect listed_days("instrument,LAST_DAY,price,old_band,old_tick\nA,2026-10-01,1,,") == "x---"
}

test "only an instrument that was listed on no trading day may have no price" {
  dates = each(",2026-09-30", "2026-10-07,", "2026-10-03,2026-10-04")
  expect listed_days(listed_headings + "A,,,,{dates}") == "----"
  expect listed_days(listed_headings + "A,,,,2026-10-06,")
    == "line 2, column price: is empty, but the instrument has days in the period"
}

test "listing dates are real dates, and in order" {
  cell = each(bad_dates)
  expect listed_days(listed_headings + "A,1,,,{cell},") == "line 2, column first_day: {date_rule}"
  expect listed_days(listed_headings + "A,1,,,,{cell}") == "line 2, column last_day: {date_rule}"
  expect listed_days(listed_headings + "A,1,,,2020-01-02,2020-01-01")
    == "line 2, column last_day: 2020-01-01 is before the first_day, 2020-01-02"
}

test "date columns are refused with a calendar" {
  expect listed_days(instrument_headings)
    == `the heading "2026-10-01" isn't one of `
      + "instrument, price, old_band, old_tick, first_day, last_day, former_name, renamed_on"
}

test "names have the same rules with a calendar" {
  expect listed_days(listed_headings + "A,1,,,,2026-10-01\nA\u{a0},1,,,2026-10-02,")
    == "line 3, column instrument: A is already on line 2"
}

test "a renaming may be on any date, and doesn't change the instrument's days" {
  date = each("0000-01-01", "2026-10-03", "2026-10-05", "9999-12-31")
  expect renaming_in(renamed_headings + "A,1,,,B, {date} ") == "B until {date}"
  expect listed_days(renamed_headings + "A,1,,,B,{date}") == "xxxx"
}

test "a former name is read like any name" {
  name = each("n/a", "null", "007", "É b")
  expect renaming_in(renamed_headings + "A,1,,, \u{a0}{name}\u{200b},2026-10-05")
    == "{name} until 2026-10-05"
  expect renaming_in(renamed_headings + "A,1,,,\"{each("B\nC", "B\r", "\n")}\",2026-10-05")
    == "line 2, column former_name: has a line break, perhaps from a stray quote"
}

test "a row fills both columns of a renaming or neither" {
  blank = each("", " ", `""`, "\u{a0}")
  expect renaming_in(renamed_headings + "A,1,,,{blank}, ") == "not renamed"
  expect renaming_in(renamed_headings + "A,1,,,,\nB,1,,,{blank},2026-10-05")
    == "line 3, column former_name: is empty, but the instrument has a date of renaming"
  expect renaming_in(renamed_headings + "A,1,,,B, ")
    == "line 2, column renamed_on: is empty, but the instrument has a former name"
  expect renaming_in(renamed_headings + "A,1,,,B,{each(bad_dates)}")
    == "line 2, column renamed_on: {date_rule}"
}

test "an absent column of a renaming counts as empty" {
  headings = "instrument,price,old_band,old_tick"
  expect renaming_in("{headings}\nA,1,,") == "not renamed"
  expect renaming_in("{headings},{each("Former_Name", " RENAMED_ON")}\nA,1,,,") == "not renamed"
  expect renaming_in("{headings},former_name\nA,1,,,B")
    == "line 2, column renamed_on: is empty, but the instrument has a former name"
  expect renaming_in("{headings},renamed_on\nA,1,,,2026-10-05")
    == "line 2, column former_name: is empty, but the instrument has a date of renaming"
}

test "a row that starts at its renaming is refused if another had its former name before that" {
  renamed = "NOW,{each("2026-10-02", "2026-10-05", "9999-12-31")},,WAS,2026-10-02"
  earlier = each("WAS,,2026-10-01,,", "WAS,,,,", "B,,,WAS,2026-10-02", "WAS,,,B,2026-10-01")
  expect lines_at_fault([earlier, renamed]) == [3, 2]
  expect lines_at_fault([renamed, earlier]) == [2, 3]
}

test "a row that starts before its renaming, or keeps its name, may share its former name" {
  expect lines_at_fault(["WAS,,,,", "NOW,{each("", "2026-10-04")},,WAS,2026-10-05"]) == []
  expect lines_at_fault(["B,,,A,2026-10-05", "A,2026-10-05,,A,2026-10-05"]) == []
}

test "only a trading day under the former name, before the renaming, makes one instrument two" {
  other = each("WAS,2026-10-03,,,", "WAS,,2026-09-30,,", "WAS,,,B,2026-10-03", "B,,,WAS,2026-10-01")
  expect lines_at_fault([other, "NOW,2026-10-05,,WAS,2026-10-05"]) == []
}

test "the first instrument that's listed as two is reported, once the rows are otherwise sound" {
  rows: List<Str> = ["A,,,,", "B,,,,", "C,2026-10-05,,B,2026-10-05", "D,2026-10-02,,A,2026-10-02"]
  expect lines_at_fault(rows) == [4, 3]
  expect lines_at_fault(rows + ["E,soon,,,"]) == [6]

  others: List<Str> = ["S,,,,", "T,,,,", "U,,,,", "V,,,,", "W,,,,", "X,,,,", "Y,,,,"]
  expect lines_at_fault(others + rows) == [11, 10]
}
