fn date(text: Str) -> Date { Date.read(text) else panic("it's a date") }

fn calendar_of(dates: [Str]) -> Calendar {
  Calendar.of(Map.of(dates, text => (date(text), 1))) else panic("it has dates")
}

test "the period runs from the earliest date to the latest, and includes both" {
  days = calendar_of(["2026-12-31", "2027-01-04", "2026-12-30"])
  expect days.spans(date(each("2026-12-30", "2026-12-31", "2027-01-01", "2027-01-04")))
  expect not days.spans(date(each("0000-01-01", "2026-12-29", "2027-01-05", "9999-12-31")))
}

test "only a trading day has a position" {
  days = calendar_of(["2026-12-31", "2027-01-04", "2026-12-30"])
  expect days.dates.map(day => days.position(day)) == [0, 1, 2]
  expect days.position(date(each("2026-12-29", "2027-01-01", "2027-01-05"))) is none
}
