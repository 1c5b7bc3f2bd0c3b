// Quotes and invisible characters, in names and in the cells beside them.
import ../review { Day }
import ../samples { instrument_headings, mistake_in, with_two_quotes }
import ./date_columns_file { read_date_columns }

// Returns the characters that leave no mark on a page, apart from those that end a line of CSV.
fn unseen_chars() -> List<Char> {
  var chars = List<Char>()
  for property in ["White_Space", "Default_Ignorable_Code_Point"] {
    ranges = unicode.property_ranges(property) else panic("Unicode has that property")
    for ends in ranges.chunks(2) {
      for code in ends[0]..=ends[1] {
        chars.push(Char.of(u32(code)) else panic("it's a character"))
      }
    }
  }

  chars.filter(char => char is not '\n' | '\r')
}

test "a quoted name may have commas and quotes, but no line break" {
  expect read_date_columns(instrument_headings + `"PIPE, 5""",1,,,1,1`).instruments[0].name
    == `PIPE, 5"`

  name = each("A\nB", "A\r\nB", "A\rB", "A\n", "\nA")
  expect mistake_in(read_date_columns, instrument_headings + "\"{name}\",1,,,1,1")
    == "line 2, column instrument: has a line break, perhaps from a stray quote"
}

test "wherever two quotes fall, each line is an instrument or the file is refused" {
  (headings, rows) = each(
    ("instrument,price,2026-10-01,old_band,old_tick\n", "A,1,,,\nB,2,,,\nC,3,,,\n"),
    ("price,instrument,2026-10-01,old_band,old_tick\n", "1,A,,,\n2,B,,,\n3,C,,,\n"),
    ("price,2026-10-01,old_band,old_tick,instrument\n", "1,,,,A\n2,,,,B\n3,,,,C\n"),
  )
  expect read_date_columns(headings + rows).instruments.size == 3
  for quoted in with_two_quotes(rows) {
    daily = read_date_columns(headings + quoted) catch _ { continue }
    expect daily.instruments.size == quoted.lines().size
  }
}

test "a last day that holds only a quoted line break is empty, and hides no instrument" {
  daily = read_date_columns(instrument_headings + "A,1,,,1,\"\n\"\nB,1,,,2,3")
  expect daily.instruments.map(instrument => instrument.days[1]) == [Day.no_trading, :traded(3)]
}

test "what can't be seen around a name doesn't make it another name, or a name at all" {
  for pad in unseen_chars() {
    padded = instrument_headings + "{pad} {pad}É b{pad} {pad},1,,,1,1\n"
    expect read_date_columns(padded).instruments[0].name == "É b"
    expect mistake_in(read_date_columns, padded + "É b,1,,,1,1")
      == "line 3, column instrument: É b is already on line 2"
    expect mistake_in(read_date_columns, instrument_headings + "{pad},1,,,1,1")
      == "line 2, column instrument: is empty"
  }
}

test "what can't be seen around any cell is ignored or refused, and never changes its meaning" {
  cells: List<Text> = ["A", "1.5", "2", "0.01", "", "n/a"]
  plain = read_date_columns(instrument_headings + cells.join(","))
  for pad in unseen_chars() {
    for at, cell in cells {
      var padded = copy cells
      padded[at] = "{pad}{cell}{pad}"
      daily = read_date_columns(instrument_headings + padded.join(",")) catch _ { continue }
      expect daily == plain
    }
  }
}
