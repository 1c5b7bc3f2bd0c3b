import ../samples { bad_dates, date_rule, mistake_in }

test "a calendar's dates may be in any order" {
  days = read_calendar("\u{feff} Date \r\n2026-11-01\r\n\r\n 2027-01-01\t\r\n\"2026-10-31\"")
  expect days.dates.map(date => "{date}") == ["2026-10-31", "2026-11-01", "2027-01-01"]
  expect days.dates.map(date => days.line(date)) == [5, 2, 4]
}

test "a calendar has one column, and at least one date, but none twice" {
  expect mistake_in(read_calendar, "") == "there's no column named date"
  expect mistake_in(read_calendar, "2026-10-01\n") == "there's no column named date"
  expect mistake_in(read_calendar, "date,open\n") == `the heading "open" isn't one of date`
  expect mistake_in(read_calendar, "date\n") == "the calendar has no dates"
  expect mistake_in(read_calendar, "date\n2026-10-01\n2026-10-02\n 2026-10-01\n")
    == "line 4, column date: 2026-10-01 is already on line 2"
}

test "a calendar's cell is a real date" {
  cell = each(bad_dates + [" ", `""`, "2026-10-02\u{a0}"])
  expect mistake_in(read_calendar, "date\n2026-10-01\n{cell}\n")
    == "line 3, column date: {date_rule}"
}
