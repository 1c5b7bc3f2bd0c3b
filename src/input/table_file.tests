import ../samples { mistake_in, with_two_quotes }

const table_headings = "band,min_trades,min_price,tick\n"

test "a table may come from a spreadsheet, with its columns in any order" {
  ticks =
    read_table("\u{feff}Tick, Band ,min_price,min_trades\r\n0.5,1,0,0\r\n\r\n\"0.1\", 2,0,9.5")
  expect ticks.rows == [
    TableRow { band: 1, min_trades: 0, min_price: 0, tick: 0.5 },
    TableRow { band: 2, min_trades: 9.5, min_price: 0, tick: 0.1 },
  ]
}

test "a table has just its four columns" {
  expect mistake_in(read_table, "") == "there's no column named band"
  expect mistake_in(read_table, "band,min_trades,tick\n") == "there's no column named min_price"
  expect mistake_in(read_table, "band,min_trades,min_price,max_price,tick\n")
    == `the heading "max_price" isn't one of band, min_trades, min_price, tick`
}

test "a bad cell in a table is named" {
  expect mistake_in(read_table, table_headings + "1,0,0,0")
    == "line 2, column tick: must be above 0"
  expect mistake_in(read_table, table_headings + "1,0,0,1\n1,0,-5,1")
    == "line 3, column min_price: can't be negative"
  expect mistake_in(read_table, table_headings + "1,0,0,0.000000015")
    == "line 2, column tick: must be a number with at most 8 decimal places"
  expect mistake_in(read_table, table_headings + "1,0,0,0,5")
    == "line 2: a row has a different number of cells than the header"
}

test "a table's number that's too large, or has the wrong exponent, is refused for that" {
  expect mistake_in(read_table, table_headings + "1,92233720368547758.08,0,1")
    == "line 2, column min_trades: is too large: the limit is 92233720368547758.07"
  expect mistake_in(read_table, table_headings + "1,0,0,92233720369")
    == "line 2, column tick: is too large: the limit is 92233720368.54775807"
  expect mistake_in(read_table, table_headings + "1,0,-92233720369,1")
    == "line 2, column min_price: can't be negative"
  expect mistake_in(read_table, table_headings + "1,0,{each("1e2", "0E+00", "1E-0005")},1")
    == "line 2, column min_price: this exponent isn't accepted, so write the number in plain digits"
  expect mistake_in(read_table, table_headings + "1,0,0,-1")
    == "line 2, column tick: must be above 0"
  expect mistake_in(read_table, table_headings + "1,0,0,1E-05") == ""
}

test "each flaw in a table is explained" {
  expect mistake_in(read_table, table_headings) == "the lowest band must have min_trades 0"
  expect mistake_in(read_table, table_headings + "1,0,1,1") == "band 1 needs a row with min_price 0"
  expect mistake_in(read_table, table_headings + "1,0,0,1\n1,5,1,1")
    == "the rows of band 1 don't all have the same min_trades"
  expect mistake_in(read_table, table_headings + "1,0,2.5,1\n1,0,2.50,2")
    == "band 1 has two rows with min_price 2.5"
  expect mistake_in(read_table, table_headings + "2,0,0,1\n1,10,0,1")
    == "band 2 must have a higher min_trades than band 1"
}

test "wherever two quotes fall, each line is a row of the table or the file is refused" {
  for quoted in with_two_quotes("1,0,0,1\n1,0,5,2\n1,0,9,3\n") {
    ticks = read_table(table_headings + quoted) catch _ { continue }
    expect ticks.rows.size == quoted.lines().size
  }
}
