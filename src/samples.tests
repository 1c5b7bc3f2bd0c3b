// Sample files, and helpers, that the tests of the readers and the ledger share.
import ./calendar { Calendar }
import ./input/calendar_file { read_calendar }
import ./input/csv_file { Mistake }

pub const instrument_headings = "instrument,price,old_band,old_tick,2026-10-01,2026-10-02\n"
pub const listed_headings = "instrument,price,old_band,old_tick,first_day,last_day\n"

pub const bad_dates: List<Text> = [
  "2026-02-29", "2026-10-1", "20261001", "20000", "1/10/2026", "2026-10-01T09:00", "n/a",
]

pub const date_rule = "must be a date, such as 2026-01-02"

// These are a Thursday, a Friday, a Monday and a Tuesday.
pub fn four_days() -> Calendar {
  read_calendar("date\n2026-10-01\n2026-10-02\n2026-10-05\n2026-10-06")
}

// Each of `rows` has an instrument, first_day, last_day, former_name and renamed_on.
pub fn listings_of(rows: [Str]) -> Text {
  "instrument,first_day,last_day,former_name,renamed_on,price,old_band,old_tick\n"
    + rows.map(row => "{row},1,,").join("\n")
}

// Returns what's wrong with the file that's read, or "" if it's accepted.
pub fn mistake_in<In, T>(read_file: fn(In) -> T fails Mistake, file: In) -> Text {
  _ = read_file(file) catch e { return e.message }
  ""
}

// Returns each text that typing one quote can make, before a character or over it.
fn with_a_quote(text: Str) -> List<Text> {
  var texts: List<Text> = ["{text}\""]
  for at in 0..text.size {
    texts.push("{text[..at]}\"{text[at..]}")
    texts.push("{text[..at]}\"{text[at + 1..]}")
  }

  texts
}

pub fn with_two_quotes(text: Str) -> List<Text> {
  with_a_quote(text).flat_map(quoted => with_a_quote(quoted))
}
