// Sample files, and helpers, that the tests of the readers and the ledger share.
import ./input { Mistake }

// Returns what's wrong with the file that's read, or "" if it's accepted.
pub fn mistake_in<In, T>(read_file: fn(In) -> T fails Mistake, file: In) -> Text {
  _ = read_file(file) catch e { return e.message }
  ""
}

// Each of `rows` has an instrument, first_day, last_day, former_name and renamed_on.
pub fn listings_of(rows: [Str]) -> Text {
  "instrument,first_day,last_day,former_name,renamed_on,price,old_band,old_tick\n"
    + rows.map(row => "{row},1,,").join("\n")
}
