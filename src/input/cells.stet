// Reads the cells that the instruments and the exports both have: names, and counts of trades.
import unicode
import ./csv_file { Mistake }

pub fn read_name(cell: Str, line: Int) -> Str {
  name = read_name_or_empty(cell, line, "instrument")
  if name.is_empty() { fail Mistake.in_cell(line, "instrument", "is empty") }
  name
}

pub fn read_name_or_empty(cell: Str, line: Int, column: Str) -> Str {
  // Two stray quotes make one cell of all the rows between them, and that would pass for a name.
  if cell.has('\n') or cell.has('\r') {
    fail Mistake.in_cell(line, column, "has a line break, perhaps from a stray quote")
  }

  // A pasted name may bring a no-break space or a zero-width character, which nobody can see.
  unicode.trim_where(cell, char => char.is_space() or unicode.is_default_ignorable(char))
}

pub const trade_count_rule = "must be a number of trades from 0 to 4294967295"

pub spec fn is_trade_count(cell: Str) -> Bool {
  cell.size > 0
    and (every byte in cell.bytes { '0' <= byte <= '9' })
    and value_of_digits(cell, 10) <= 4_294_967_295
}

pub fn read_trade_count(cell: Str) -> u32? { u32.of(try cell.to_u64()) }
