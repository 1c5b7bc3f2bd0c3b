// Mistakes on the command line and in the files, and which of several is reported.
import server/scenarios { run_command, write_file }
import ../main {
  early_export, example_days, example_export, example_instruments, example_listings, example_table,
  late_listing, missing_day, refusal, run_exports, run_review, with_tool,
}

const no_dates =
  "there are no date columns. Add one for each trading day, or use --calendar and --trades"

test "the command line is checked before the files" with scenarios {
  with_tool(() => {
    expect run_command("x y -w '>'") == refusal(2, "--where: expected a name or a value at byte 0")
    expect run_command("x y -s ,") == refusal(2, "--sort: expected a name at byte 0")

    misspelled = run_review("--wher unrated")
    expect misspelled.exit_code == 2
    expect misspelled.stdout == ""
  })
}

test "--calendar and --trades need each other, and there's only one calendar" with scenarios {
  alone = refusal(2, "--calendar and --trades have to be used together (see --help)")
  with_tool(() => {
    expect run_command("x y --calendar days.csv") == alone
    expect run_command("x y --trades october.csv") == alone
    expect run_exports("--trades october.csv --calendar days.csv")
      == refusal(2, "--calendar was given twice (see --help)")
  })
}

test "a file that can't be read is reported" with scenarios {
  with_tool(() => {
    expect run_command("x table.csv") == refusal(2, "x: no such file or folder")

    write_file("instruments.csv", concat([example_instruments, [u8(0xff)]]))
    expect run_review() == refusal(2, "instruments.csv: it isn't UTF-8 text")
  })
}

test "a mistake in either file stops the review, and nothing is printed" with scenarios {
  with_tool(() => {
    write_file("instruments.csv", concat([example_instruments, "ALDER,1,,,1,1,1,1\n"]))
    expect run_review()
      == refusal(1, "instruments.csv: line 9, column instrument: ALDER is already on line 2")

    write_file("table.csv", concat([example_table, "5,700,10,0.01\n"]))
    expect run_review() == refusal(1, "table.csv: band 5 needs a row with min_price 0")
  })
}

test "without a calendar, instruments with no date columns stop the review" with scenarios {
  rows = each("ALDER,142.6,3,0.2\nBIRCH,100,2,0.05\n", "")
  with_tool(() => {
    write_file("instruments.csv", "instrument,price,old_band,old_tick\n{rows}")
    expect run_review("--where 'new_band > old_band'") == refusal(1, "instruments.csv: {no_dates}")
  })
}

test "a space outside a quoted cell's quotes stops the review" with scenarios {
  (price, problem) = each(
    (` "100"`, "an unquoted cell contains a quote"),
    (`"100" `, "there's text after a cell's closing quote"),
  )
  start = "instrument,price,old_band,old_tick,2026-10-01\nALDER,142.6,3,0.2,710\n"
  with_tool(() => {
    write_file("instruments.csv", start + "BIRCH,{price},2,0.05,12\n")
    expect run_review() == refusal(1, "instruments.csv: line 3: {problem}")
  })
}

test "a refused price gets the right reason" with scenarios {
  (rows, problem) = each(
    (
      "ALDER,92233720369,3,0.2,710\n",
      "line 2, column price: is too large: the limit is 92233720368.54775807",
    ),
    (
      "ALDER,0.5,4,1E-05,710\nBIRCH,1E+02,2,0.05,12\n",
      "line 3, column price: this exponent isn't accepted, so write the number in plain digits",
    ),
  )
  with_tool(() => {
    write_file("instruments.csv", "instrument,price,old_band,old_tick,2026-10-01\n{rows}")
    expect run_review() == refusal(1, "instruments.csv: {problem}")
  })
}

test "a threshold that's too large is reported before a mistake in the instruments" with scenarios {
  instruments = """
    instrument,price,old_band,old_tick,2026-10-01
    ALDER,142.6,3,0.2,710
    ALDER,1,,,1

    """
  problem = "line 14, column min_trades: is too large: the limit is 92233720368547758.07"
  with_tool(() => {
    write_file("instruments.csv", instruments)
    write_file("table.csv", concat([example_table, "5,92233720368547758.08,0,0.001\n"]))
    expect run_review() == refusal(1, "table.csv: {problem}")
  })
}

// Every file starts out wrong or absent, and they're mended one at a time.
test "mistakes in the files are reported in order, and missing days last" with scenarios {
  exports = "--trades b.csv --trades a.csv"
  with_tool(() => {
    for name in ["table.csv", "days.csv", "listings.csv"] { write_file(name, "") }
    expect run_exports("{exports} -s ,") == refusal(2, "--sort: expected a name at byte 0")
    expect run_exports(exports) == refusal(1, "table.csv: there's no column named band")

    write_file("table.csv", example_table)
    expect run_command("x table.csv --calendar y {exports}")
      == refusal(2, "y: no such file or folder")
    expect run_exports(exports) == refusal(1, "days.csv: there's no column named date")

    write_file("days.csv", example_days)
    expect run_exports(exports) == refusal(1, "listings.csv: there's no column named instrument")

    write_file("listings.csv", late_listing)
    expect run_exports(exports) == refusal(2, "b.csv: no such file or folder")

    write_file("b.csv", "")
    expect run_exports(exports) == refusal(1, "b.csv: there's no column named date")

    write_file("b.csv", early_export)
    expect run_exports(exports) == refusal(2, "a.csv: no such file or folder")

    write_file("a.csv", "date,instrument,trades\n")
    expect run_exports(exports) == missing_day(5, "2026-10-06")
  })
}

// Changes one byte of each file in turn, or cuts the file off there.
test "a damaged file gives a report or a refusal, and never a crash" (
  position: u16,
  new_byte: Ascii?,
) with scenarios {
  files = [
    ("instruments.csv", example_instruments, false),
    ("table.csv", example_table, false),
    ("listings.csv", example_listings, true),
    ("days.csv", example_days, true),
    ("october.csv", example_export, true),
  ]
  with_tool(() => {
    for (name, contents, with_exports) in files {
      var bytes = copy contents
      at = Int(position) % bytes.size
      if new_byte is some(byte) { bytes[at] = byte } else { bytes.truncate(at) }
      write_file(name, bytes)
      outcome = if with_exports { run_exports() } else { run_review() }
      expect outcome.exit_code == if outcome.stdout.is_empty() { 1 } else { 0 }

      write_file(name, contents)
    }
  })
}
