const table_headings = "band,min_trades,min_price,tick\n"

// Returns what's wrong with a table, or "" if it's accepted.
fn table_mistake(text: Str) -> Text {
  _ = read_table(text) catch e { return e.message }
  ""
}

test "a table may come from a spreadsheet, with its columns in any order" {
  ticks =
    read_table("\u{feff}Tick, Band ,min_price,min_trades\r\n0.5,1,0,0\r\n\r\n\"0.1\", 2,0,9.5")
  expect ticks.rows == [
    TableRow { band: 1, min_trades: 0, min_price: 0, tick: 0.5 },
    TableRow { band: 2, min_trades: 9.5, min_price: 0, tick: 0.1 },
  ]
}

test "a table has just its four columns" {
  expect table_mistake("") == "there's no column named band"
  expect table_mistake("band,min_trades,tick\n") == "there's no column named min_price"
  expect table_mistake("band,min_trades,min_price,max_price,tick\n")
    == `the heading "max_price" isn't one of band, min_trades, min_price, tick`
}

test "a bad cell in a table is named" {
  expect table_mistake(table_headings + "1,0,0,0") == "line 2, column tick: must be above 0"
  expect table_mistake(table_headings + "1,0,0,1\n1,0,-5,1")
    == "line 3, column min_price: can't be negative"
  expect table_mistake(table_headings + "1,0,0,0.000000015")
    == "line 2, column tick: must be a number with at most 8 decimal places"
  expect table_mistake(table_headings + "1,0,0,0,5")
    == "line 2: a row has a different number of cells than the header"
}

test "each flaw in a table is explained" {
  expect table_mistake(table_headings) == "the lowest band must have min_trades 0"
  expect table_mistake(table_headings + "1,0,1,1") == "band 1 needs a row with min_price 0"
  expect table_mistake(table_headings + "1,0,0,1\n1,5,1,1")
    == "the rows of band 1 don't all have the same min_trades"
  expect table_mistake(table_headings + "1,0,2.5,1\n1,0,2.50,2")
    == "band 1 has two rows with min_price 2.5"
  expect table_mistake(table_headings + "2,0,0,1\n1,10,0,1")
    == "band 2 must have a higher min_trades than band 1"
}
