// These tests run the real main on a simulated machine.
import time { Date }

import server/scenarios { CommandResult, run_command, start_command, write_file }

const example_instruments: [u8] = embed "../examples/instruments.csv"

const example_table: [u8] = embed "../examples/table.csv"

const example_listings: [u8] = embed "../examples/listings.csv"

const example_days: [u8] = embed "../examples/days.csv"

const example_export: [u8] = embed "../examples/october.csv"

// Runs a test's commands on a machine that has the example files.
fn with_tool(scene: fn()) {
  scenarios.run(main, autostart: false, () => {
    write_file("instruments.csv", example_instruments)
    write_file("table.csv", example_table)
    write_file("listings.csv", example_listings)
    write_file("days.csv", example_days)
    write_file("october.csv", example_export)
    scene()
  })
}

fn run_review(options: Str = "") -> CommandResult {
  run_command("instruments.csv table.csv {options}")
}

fn refusal(exit_code: u8, message: Str) -> CommandResult {
  CommandResult { exit_code, stderr: "tick-review: {message}\n" }
}

test "the report has the new bands and ticks beside the old ones" with scenarios {
  expected = """
    instrument   price  days  average  old_band  new_band  old_tick  new_tick
    ALDER       142.60     4   693.75         3         4     0.200     0.100
    BIRCH       100.00     4    11.50         2         2     0.050     0.500
    CEDAR       250.50     4     9.75         2         1     0.500     1.000
    HAZEL         8.35     4   101.00         3         3     0.002     0.002
    LARCH        36.20     2    80.00         -         3         -     0.020
    MAPLE         0.84     4     0.00         1         1     0.010     0.010
    ROWAN            -     0        -         2   unrated     0.050         -

    """
  with_tool(() => { expect run_review() == CommandResult { stdout: expected } })
}

test "with no instruments, the report is just its headings" with scenarios {
  headings = "instrument  price  days  average  old_band  new_band  old_tick  new_tick\n"
  with_tool(() => {
    write_file("instruments.csv", "instrument,price,old_band,old_tick,2026-10-01\n")
    expect run_review() == CommandResult { stdout: headings }
  })
}

test "a mistake in either file stops the review, and nothing is printed" with scenarios {
  with_tool(() => {
    write_file("instruments.csv", concat([example_instruments, "ALDER,1,,,1,1,1,1\n"]))
    expect run_review()
      == refusal(1, "instruments.csv: line 9, column instrument: ALDER is already on line 2")

    write_file("table.csv", concat([example_table, "5,700,10,0.01\n"]))
    expect run_review() == refusal(1, "table.csv: band 5 needs a row with min_price 0")
  })
}

test "stray quotes can't hide the instruments between them" with scenarios {
  instruments = """
    instrument,price,old_band,old_tick,2026-10-01
    "ALDER,142.6,3,0.2,710
    BIRCH,100,2,0.05,12
    PIPE 5",8.35,3,0.002,95

    """
  problem = "line 2, column instrument: has a line break, perhaps from a stray quote"
  with_tool(() => {
    write_file("instruments.csv", instruments)
    expect run_review() == refusal(1, "instruments.csv: {problem}")
  })
}

test "a file that can't be read is reported" with scenarios {
  with_tool(() => {
    expect run_command("x table.csv") == refusal(2, "x: no such file or folder")

    write_file("instruments.csv", concat([example_instruments, [u8(0xff)]]))
    expect run_review() == refusal(2, "instruments.csv: it isn't UTF-8 text")
  })
}

test "the command line is checked before the files" with scenarios {
  with_tool(() => {
    expect run_command("x y -w '>'") == refusal(2, "--where: expected a name or a value at byte 0")
    expect run_command("x y -s ,") == refusal(2, "--sort: expected a name at byte 0")

    misspelled = run_review("--wher unrated")
    expect misspelled.exit_code == 2
    expect misspelled.stdout == ""
  })
}

// Changes one byte of each file in turn, or cuts the file off there.
test "a damaged file gives a report or a refusal, and never a crash" (
  position: u16,
  new_byte: Ascii?,
) with scenarios {
  files = [
    ("instruments.csv", example_instruments, false),
    ("table.csv", example_table, false),
    ("listings.csv", example_listings, true),
    ("days.csv", example_days, true),
    ("october.csv", example_export, true),
  ]
  with_tool(() => {
    for (name, contents, with_exports) in files {
      var bytes = copy contents
      at = Int(position) % bytes.size
      if new_byte is some(byte) { bytes[at] = byte } else { bytes.truncate(at) }
      write_file(name, bytes)
      outcome = if with_exports { run_exports() } else { run_review() }
      expect outcome.exit_code == if outcome.stdout.is_empty() { 1 } else { 0 }

      write_file(name, contents)
    }
  })
}

test "a reader that goes away ends the tool with 141" with scenarios {
  with_tool(() => {
    process = start_command("instruments.csv table.csv")
    process.close_output()
    expect process.wait_for_exit(1m) == 141
  })
}

// Returns the instruments that a review of the example files prints, in order.
fn printed_names(options: Str) -> Text {
  outcome = run_review(options)
  expect outcome.stderr == ""
  expect outcome.exit_code == 0
  outcome.stdout.lines()[1..].map(line => line.cut(' ').0).join(" ")
}

test "conditions pick rows" with scenarios {
  with_tool(() => {
    expect printed_names("--where 'band_changed and price > 100'") == "ALDER CEDAR"
    expect printed_names("-w band_changed -w 'price < 200'") == "ALDER LARCH"
    expect printed_names("-w 'tick_changed and not band_changed'") == "BIRCH"
    expect printed_names("-w 'new_band < old_band or old_tick = 0.0020'") == "CEDAR HAZEL"
    expect printed_names("-w 'new_band in (1, 4) and average >= 9.75'") == "ALDER CEDAR"
    expect printed_names(`-w 'instrument contains "ch" and days = 4'`) == "BIRCH"
    expect printed_names("-w 'price > 1000'") == ""
  })
}

test "a comparison includes its boundary only if it has an equals sign" with scenarios {
  with_tool(() => {
    expect printed_names("-w 'price < 100'") == "HAZEL LARCH MAPLE"
    expect printed_names("-w 'price <= 100'") == "BIRCH HAZEL LARCH MAPLE"
    expect printed_names("-w 'price <= 99.999999999999999999'") == "HAZEL LARCH MAPLE"
    expect printed_names("-w 'price >= 100'") == "ALDER BIRCH CEDAR"
    expect printed_names("-w 'price > 100'") == "ALDER CEDAR"
  })
}

test "not in picks all the rows that in doesn't, including those with no value" with scenarios {
  with_tool(() => {
    expect printed_names("-w 'old_band in (1, 2)'") == "BIRCH CEDAR MAPLE ROWAN"
    expect printed_names("-w 'old_band not in (1, 2)'") == "ALDER HAZEL LARCH"
  })
}

test "starts_with and like match from the start of a name, in either case" with scenarios {
  with_tool(() => {
    expect printed_names(`-w 'instrument starts_with "l"'`) == "LARCH"
    expect printed_names(`-w 'instrument like "%r"'`) == "ALDER CEDAR"
    expect printed_names(`-w 'instrument like "_a%"'`) == "HAZEL LARCH MAPLE"
    expect printed_names(`-w 'instrument like "alde"'`) == ""
    expect printed_names(`-w 'instrument not like "%e%"'`) == "BIRCH LARCH ROWAN"
  })
}

test "names that differ in case are different instruments, and sort by their bytes" with scenarios {
  with_tool(() => {
    write_file(
      "instruments.csv",
      "instrument,price,old_band,old_tick,2026-10-01\n"
        + "abc,,,,n/a\nÉa,,,,n/a\nZed,,,,n/a\nABC,,,,n/a\nab,,,,n/a\n",
    )
    expect printed_names("-s instrument") == "ABC Zed ab abc Éa"
    expect printed_names("-s -instrument") == "Éa abc ab Zed ABC"
    expect printed_names(`-w 'instrument = "abc"'`) == "abc"
    expect printed_names(`-w 'instrument starts_with "abc"'`) == "abc ABC"
  })
}

test "a name that's pasted with a no-break space is still that name" with scenarios {
  pasted = "instrument,price,old_band,old_tick,2026-10-01\nALDER\u{a0},,,,n/a\n"
  with_tool(() => {
    write_file("instruments.csv", pasted)
    expect printed_names(`-w 'instrument = "ALDER"'`) == "ALDER"

    write_file("instruments.csv", pasted + "ALDER,,,,n/a\n")
    expect run_review()
      == refusal(1, "instruments.csv: line 3, column instrument: ALDER is already on line 2")
  })
}

test "a missing value is null, and gaining or losing a band is a change" with scenarios {
  with_tool(() => {
    expect printed_names("-w band_changed") == "ALDER CEDAR LARCH ROWAN"
    expect printed_names("-w unrated") == "ROWAN"
    expect printed_names("-w 'old_band = null'") == "LARCH"
    expect printed_names("-w 'new_band < 2'") == "CEDAR MAPLE"
  })
}

test "an instrument that had no band and gets none hasn't changed" with scenarios {
  with_tool(() => {
    write_file("instruments.csv", "instrument,price,old_band,old_tick,2026-10-01\nA,,,,n/a\n")
    expect printed_names("-w 'band_changed or tick_changed'") == ""
    expect printed_names("-w 'new_band != old_band'") == "A"
  })
}

test "a mistake in a condition stops the review" with scenarios {
  with_tool(() => {
    expect run_review("-w 'price >'") == refusal(2, "--where: expected a name or a value at byte 7")
  })
}

test "rows are sorted by each field in turn, and ties keep the file's order" with scenarios {
  with_tool(() => {
    expect printed_names("--sort -instrument") == "ROWAN MAPLE LARCH HAZEL CEDAR BIRCH ALDER"
    expect printed_names("-s new_band,price") == "MAPLE CEDAR BIRCH HAZEL LARCH ALDER ROWAN"
    expect printed_names("-s new_band -s price") == "MAPLE CEDAR BIRCH HAZEL LARCH ALDER ROWAN"
    expect printed_names("-s -band_changed") == "ALDER CEDAR LARCH ROWAN BIRCH HAZEL MAPLE"
    expect printed_names("-w 'price >= 100' -s -price") == "CEDAR ALDER BIRCH"
  })
}

test "missing values go last in either direction" with scenarios {
  with_tool(() => {
    expect printed_names("-s average") == "MAPLE CEDAR BIRCH LARCH HAZEL ALDER ROWAN"
    expect printed_names("-s -average") == "ALDER HAZEL LARCH BIRCH CEDAR MAPLE ROWAN"
  })
}

test "a mistake in the sort order stops the review" with scenarios {
  with_tool(() => {
    expect run_review("-s price,,days") == refusal(2, "--sort: expected a name at byte 6")
    expect run_review("-s band") == refusal(
      2,
      "--sort: there's no field named band. The fields are instrument, price, days, average, "
        + "old_band, new_band, old_tick, new_tick, band_changed, tick_changed, unrated",
    )
  })
}

fn run_exports(options: Str = "--trades october.csv") -> CommandResult {
  run_command("listings.csv table.csv --calendar days.csv {options}")
}

test "the example export gives the same report as the example's date columns" with scenarios {
  with_tool(() => {
    expect run_exports() == CommandResult { stdout: run_review().stdout }
  })
}

test "a listed day with no row counts as zero" with scenarios {
  expected = """
    instrument   price  days  average  old_band  new_band  old_tick  new_tick
    ALDER       142.60     4   693.75         3         4      0.20      0.10
    BIRCH       100.00     4    11.50         2         2      0.05      0.50
    CEDAR       250.50     4     9.75         2         1      0.50      1.00
    LARCH        36.20     2    80.00         -         3         -      0.02
    MAPLE         0.84     4     0.00         1         1      0.01      0.01
    ROWAN            -     0        -         2   unrated      0.05         -

    """
  with_tool(() => {
    write_file(
      "listings.csv",
      """
        instrument,price,old_band,old_tick,first_day,last_day
        ALDER,142.6,3,0.2,,
        BIRCH,100,2,0.05,2019-03-04,
        CEDAR,250.5,2,0.5,,
        LARCH,36.2,,,2026-10-05,
        MAPLE,0.84,1,0.01,,
        ROWAN,,2,0.05,,2026-09-30

        """,
    )
    write_file(
      "october.csv",
      """
        date,instrument,trades
        2026-10-01,ALDER,710
        2026-10-01,BIRCH,12
        2026-10-01,CEDAR,24
        2026-10-02,ALDER,655
        2026-10-02,BIRCH,9
        2026-10-05,ALDER,590
        2026-10-05,BIRCH,14
        2026-10-05,LARCH,90
        2026-10-06,ALDER,820
        2026-10-06,BIRCH,11
        2026-10-06,CEDAR,15
        2026-10-06,LARCH,70

        """,
    )
    expect run_exports("--trades october.csv") == CommandResult { stdout: expected }
  })
}

test "exports are read as one, without the rows outside the period" with scenarios {
  expected = """
    instrument  price  days  average  old_band  new_band  old_tick  new_tick
    CEDAR       250.5     4     9.75         2         1       0.5       1.0
    ALDER       142.6     4   600.00         3         4       0.2       0.1

    """
  options = "--where 'band_changed and price > 100' --sort -price"
  with_tool(() => {
    write_file(
      "listings.csv",
      """
        instrument,price,old_band,old_tick
        ALDER,142.6,3,0.2
        BIRCH,100,2,0.05
        CEDAR,250.5,2,0.5

        """,
    )
    write_file(
      "days.csv",
      """
        date
        2026-10-05
        2026-10-01
        2026-10-06
        2026-10-02

        """,
    )
    write_file(
      "late.csv",
      """
        Trades, Instrument ,DATE
        9000,BIRCH,2026-10-07
        1200, ALDER ,2026-10-06
        39,CEDAR,2026-10-05
        20,BIRCH,2026-10-06

        """,
    )
    write_file(
      "early.csv",
      """
        date,instrument,trades
        2026-09-30,CEDAR,500
        2026-09-30,CEDAR,500
        2026-09-30,GONE,77
        2026-10-02,ALDER,0
        2026-10-01,BIRCH,20
        2026-10-01,ALDER,1200

        """,
    )
    expect run_exports("--trades late.csv --trades early.csv {options}") == CommandResult {
      stdout: expected,
      stderr: quiet_warning("2026-10-02") + outside_warning("4 rows", "2026-09-30 to 2026-10-07"),
    }
  })
}

test "averages are over the listed days, and padding is passed over" with scenarios {
  expected = """
    instrument   price  days  average  old_band  new_band  old_tick  new_tick
    ASPEN        10.00     2    10.00         -         2         -     0.050
    BEECH         9.99     3    79.66         3         2     0.002     0.005
    ELDER       100.00     1   600.00         -         4         -     0.100
    HOLLY            -     0        -         -   unrated         -         -
    OLIVE        55.00     0        -         -   unrated         -         -

    """
  with_tool(() => {
    write_file(
      "listings.csv",
      """
        instrument,price,old_band,old_tick,last_day,first_day
        ASPEN,10,,,,2026-10-03
        BEECH,9.99,3,0.002,2026-10-05,
        ELDER,100,,,2026-10-02,2026-10-02
        HOLLY,,,,2026-10-04,2026-10-03
        OLIVE,55,,,,2026-10-07

        """,
    )
    write_file(
      "october.csv",
      """
        date,instrument,trades
        2026-10-01,ASPEN,0
        2026-10-01,ASPEN,0
        2026-10-01,BEECH,200
        2026-10-02,ELDER,600
        2026-10-03,BEECH,0
        2026-10-05,BEECH,39
        2026-10-05,ASPEN,20
        2026-10-06,ASPEN,0
        2026-10-06,BEECH,0
        2026-10-06,OTHER,0

        """,
    )
    expect run_exports("--trades october.csv")
      == CommandResult { stdout: expected, stderr: quiet_warning("2026-10-06") }
  })
}

const late_listing = """
  instrument,price,old_band,old_tick,first_day
  ALDER,142.6,3,0.2,
  LARCH,36.2,,,2026-10-05

  """

// An export with ALDER's first three days.
const early_export = """
  date,instrument,trades
  2026-10-01,ALDER,710
  2026-10-02,ALDER,655
  2026-10-05,ALDER,590

  """

test "exports that overlap stop the review" with scenarios {
  with_tool(() => {
    write_file("listings.csv", late_listing)
    write_file("early.csv", early_export)
    write_file("late.csv", "date,instrument,trades\n2026-10-05,ALDER,590\n2026-10-06,ALDER,820\n")
    expect run_exports("--trades early.csv --trades late.csv") == refusal(
      1,
      "late.csv: line 2: ALDER already has a row for 2026-10-05, on line 4 of early.csv",
    )
    expect run_exports("--trades late.csv --trades late.csv") == refusal(
      1,
      "late.csv: line 2: ALDER already has a row for 2026-10-05, on line 2 of late.csv",
    )
  })
}

test "a stray row with trades stops the review" with scenarios {
  (row, problem) = each(
    ("2026-10-02,LARCH,1", "LARCH has trades on 2026-10-02, but it wasn't listed that day"),
    ("2026-10-05,Larch,90", "Larch has trades on 2026-10-05, but it isn't among the instruments"),
    ("2026-10-03,ALDER,4", "ALDER has trades on 2026-10-03, but that date isn't in the calendar"),
  )
  with_tool(() => {
    write_file("listings.csv", late_listing)
    write_file("october.csv", early_export + "2026-10-06,ALDER,820\n{row}\n")
    expect run_exports() == refusal(1, "october.csv: line 6: {problem}")
  })
}

fn missing_day(line: Int, date: Str) -> CommandResult {
  refusal(
    1,
    "days.csv: line {line}: no export has a row for {date} of an instrument that was listed then. "
      + "Is an export missing? If nothing traded, add a row with 0 trades",
  )
}

test "the earliest day with no rows but padding stops the review" with scenarios {
  with_tool(() => {
    write_file("listings.csv", late_listing)
    write_file(
      "october.csv",
      "date,instrument,trades\n2026-10-01,ALDER,710\n2026-10-02,LARCH,0\n2026-10-06,ALDER,820\n",
    )
    expect run_exports() == missing_day(3, "2026-10-02")

    write_file("days.csv", "date\n2026-10-06\n2026-10-05\n2026-10-01\n2026-10-02\n")
    expect run_exports() == missing_day(5, "2026-10-02")
  })
}

test "--calendar and --trades need each other, and there's only one calendar" with scenarios {
  alone = refusal(2, "--calendar and --trades have to be used together (see --help)")
  with_tool(() => {
    expect run_command("x y --calendar days.csv") == alone
    expect run_command("x y --trades october.csv") == alone
    expect run_exports("--trades october.csv --calendar days.csv")
      == refusal(2, "--calendar was given twice (see --help)")
  })
}

// Every file starts out wrong or absent, and they're mended one at a time.
test "mistakes in the files are reported in order, and missing days last" with scenarios {
  exports = "--trades b.csv --trades a.csv"
  with_tool(() => {
    for name in ["table.csv", "days.csv", "listings.csv"] { write_file(name, "") }
    expect run_exports("{exports} -s ,") == refusal(2, "--sort: expected a name at byte 0")
    expect run_exports(exports) == refusal(1, "table.csv: there's no column named band")

    write_file("table.csv", example_table)
    expect run_command("x table.csv --calendar y {exports}")
      == refusal(2, "y: no such file or folder")
    expect run_exports(exports) == refusal(1, "days.csv: there's no column named date")

    write_file("days.csv", example_days)
    expect run_exports(exports) == refusal(1, "listings.csv: there's no column named instrument")

    write_file("listings.csv", late_listing)
    expect run_exports(exports) == refusal(2, "b.csv: no such file or folder")

    write_file("b.csv", "")
    expect run_exports(exports) == refusal(1, "b.csv: there's no column named date")

    write_file("b.csv", early_export)
    expect run_exports(exports) == refusal(2, "a.csv: no such file or folder")

    write_file("a.csv", "date,instrument,trades\n")
    expect run_exports(exports) == missing_day(5, "2026-10-06")
  })
}

const renamed_listings = """
  instrument,price,old_band,old_tick,former_name,renamed_on
  ALDER,142.6,3,0.2,,
  WILLOW,100,2,0.5,SALLOW,2026-10-05

  """

test "a renamed instrument has one row, with the trades under both its names" with scenarios {
  expected = """
    instrument  price  days  average  old_band  new_band  old_tick  new_tick
    ALDER       142.6     4   693.75         3         4       0.2       0.1
    WILLOW      100.0     4    80.00         2         3       0.5       0.2

    """
  with_tool(() => {
    write_file("listings.csv", renamed_listings)
    write_file(
      "october.csv",
      """
        date,instrument,trades
        2026-10-01,ALDER,710
        2026-10-01,SALLOW,150
        2026-10-02,ALDER,655
        2026-10-02,SALLOW,110
        2026-10-05,ALDER,590
        2026-10-05,WILLOW,40
        2026-10-06,ALDER,820
        2026-10-06,WILLOW,20

        """,
    )
    expect run_exports() == CommandResult { stdout: expected }
  })
}

test "padding under either name is passed over" with scenarios {
  expected = """
    instrument  price  days  average  old_band  new_band  old_tick  new_tick
    WILLOW      100.0     4    79.75         2         2       0.5       0.5
    ALDER       142.6     4     7.50         3         1       0.2       1.0

    """
  with_tool(() => {
    write_file(
      "listings.csv",
      """
        instrument,price,old_band,old_tick,former_name,renamed_on
        WILLOW,100,2,0.5, SALLOW ,2026-10-03
        ALDER,142.6,3,0.2,,

        """,
    )
    write_file(
      "late.csv",
      """
        date,instrument,trades
        2026-10-06,WILLOW,20
        2026-10-06,SALLOW,0
        2026-10-05,SALLOW,0
        2026-10-05,WILLOW,40
        2026-10-05,ALDER,30

        """,
    )
    write_file(
      "early.csv",
      """
        date,instrument,trades
        2026-10-01,WILLOW,0
        2026-10-01,SALLOW,150
        2026-10-02,SALLOW,109
        2026-10-02,WILLOW,0

        """,
    )
    expect run_exports("--trades late.csv --trades early.csv") == CommandResult { stdout: expected }
  })
}

test "a renaming may be outside the period, and doesn't set the days" with scenarios {
  expected = """
    instrument  price  days  average  old_band  new_band  old_tick  new_tick
    BIRCH        10.0     4    10.00         1         2       0.1      0.05
    CEDAR       250.5     3     9.66         2         1       0.5      1.00
    LARCH        36.2     3    80.00         -         3         -      0.02

    """
  with_tool(() => {
    write_file(
      "listings.csv",
      """
        renamed_on,instrument,former_name,price,old_band,old_tick,first_day,last_day
        2026-09-15,BIRCH,BETULA,10,1,0.1,,
        2026-11-02,CEDAR,CEDRUS,250.5,2,0.5,,2026-10-05
        2026-10-06,LARCH,LARIX,36.2,,,2026-10-02,

        """,
    )
    write_file(
      "october.csv",
      """
        date,instrument,trades
        2026-09-14,BETULA,500
        2026-09-30,BETULA,500
        2026-10-01,BIRCH,25
        2026-10-06,BIRCH,15
        2026-10-01,CEDRUS,20
        2026-10-05,CEDRUS,9
        2026-10-01,LARIX,0
        2026-10-02,LARIX,170
        2026-10-06,LARCH,70

        """,
    )
    expect run_exports() == CommandResult {
      stdout: expected,
      stderr: outside_warning("2 rows", "2026-09-14 to 2026-09-30"),
    }
  })
}

test "conditions and sorting see only the present name" with scenarios {
  expected = """
    instrument  price  days  average  old_band  new_band  old_tick  new_tick
    PINE            5     4       80         1         3      0.01     0.002
    ELM             5     4        1         1         1      0.01     0.010
    ASH             5     4       10         1         2      0.01     0.005

    """
  options = `-w 'instrument != "YEW" and instrument != "OAK"' -s -instrument`
  with_tool(() => {
    write_file(
      "listings.csv",
      """
        instrument,price,old_band,old_tick,former_name,renamed_on
        ASH,5,1,0.01,YEW,2026-10-02
        ELM,5,1,0.01,,
        PINE,5,1,0.01,DEAL,2026-10-06
        OAK,5,1,0.01,,

        """,
    )
    write_file(
      "october.csv",
      """
        date,instrument,trades
        2026-10-01,YEW,40
        2026-10-02,ELM,4
        2026-10-05,DEAL,320
        2026-10-06,OAK,8

        """,
    )
    expect run_exports("--trades october.csv {options}") == CommandResult { stdout: expected }
  })
}

// An export with all of ALDER's days, so that the next row is on line 6.
const alder_export = early_export + "2026-10-06,ALDER,820\n"

test "trades under the wrong name for their date stop the review" with scenarios {
  (rows, problem) = each(
    (
      "2026-10-01,SALLOW,150\n2026-10-02,SALLOW,110\n2026-10-05,SALLOW,40\n",
      "line 8: SALLOW has trades on 2026-10-05, but it was renamed on 2026-10-05",
    ),
    (
      "2026-10-01,SALLOW,150\n2026-10-02,WILLOW,110\n2026-10-05,WILLOW,40\n",
      "line 7: WILLOW has trades on 2026-10-02, but it didn't get that name until 2026-10-05",
    ),
  )
  with_tool(() => {
    write_file("listings.csv", renamed_listings)
    write_file("october.csv", alder_export + rows + "2026-10-06,WILLOW,20\n")
    expect run_exports() == refusal(1, "october.csv: {problem}")
  })
}

test "a former name without its date stops the review" with scenarios {
  problem = "line 3, column renamed_on: is empty, but the instrument has a former name"
  with_tool(() => {
    write_file("listings.csv", renamed_listings.replace("2026-10-05", ""))
    write_file("october.csv", alder_export + "2026-10-05,WILLOW,40\n2026-10-06,WILLOW,20\n")
    expect run_exports() == refusal(1, "listings.csv: {problem}")
  })
}

const willow_rows = """
  2026-10-01,SALLOW,150
  2026-10-02,SALLOW,110
  2026-10-05,WILLOW,40
  2026-10-06,WILLOW,20

  """

test "a repeated row under a former name stops the review" with scenarios {
  with_tool(() => {
    write_file("listings.csv", renamed_listings)
    write_file("october.csv", alder_export + willow_rows)
    write_file("again.csv", "date,instrument,trades\n2026-10-02,SALLOW,110\n")
    expect run_exports("--trades october.csv --trades again.csv") == refusal(
      1,
      "again.csv: line 2: SALLOW already has a row for 2026-10-02, on line 7 of october.csv",
    )
  })
}

test "trades that could be either of two instruments' stop the review" with scenarios {
  with_tool(() => {
    write_file("listings.csv", renamed_listings + "SALLOW,5,,,,\n")
    write_file("october.csv", alder_export + willow_rows)
    expect run_exports() == refusal(
      1,
      "october.csv: line 6: SALLOW has trades on 2026-10-01, but both WILLOW and SALLOW were "
        + "listed under that name then. Check their first_day, last_day and renamed_on",
    )
  })
}

fn warning(message: Str) -> Text { "tick-review: warning: {message}\n" }

fn quiet_warning(dates: Str) -> Text {
  warning("no instrument had a trade on {dates}. Each such day counts as zero in the averages")
}

fn example_export_without(date: Str) -> Text {
  text = example_export.utf8() else panic("it's text")
  text.lines().filter(line => not line.starts_with(date)).join("\n") + "\n"
}

test "a day whose rows are all 0 counts as zero, with a warning" with scenarios {
  expected = """
    instrument   price  days  average  old_band  new_band  old_tick  new_tick
    ALDER       142.60     4   488.75         3         3     0.200     0.200
    BIRCH       100.00     4     8.75         2         1     0.050     1.000
    CEDAR       250.50     4     6.00         2         1     0.500     1.000
    HAZEL         8.35     4    75.75         3         2     0.002     0.005
    LARCH        36.20     2    45.00         -         2         -     0.050
    MAPLE         0.84     4     0.00         1         1     0.010     0.010
    ROWAN            -     0        -         2   unrated     0.050         -

    """
  zeros = ["ALDER", "BIRCH", "CEDAR", "HAZEL", "LARCH"].map(name => "2026-10-06,{name},0\n")
  with_tool(() => {
    write_file("october.csv", example_export_without("2026-10-06") + zeros.join(""))
    expect run_exports() == CommandResult { stdout: expected, stderr: quiet_warning("2026-10-06") }
  })
}

test "a date column with no trades counts as zero, with a warning" with scenarios {
  expected = """
    instrument  price  days  average  old_band  new_band  old_tick  new_tick
    ALDER       142.6     4   488.75         4         3       0.1       0.2

    """
  with_tool(() => {
    write_file(
      "instruments.csv",
      """
        instrument,price,old_band,old_tick,2026-10-01,2026-10-02,2026-10-03,2026-10-05
        ALDER,142.6,4,0.1,710,655,,590
        BIRCH,100,2,0.5,20,,0,20
        LARCH,36.2,,,n/a,n/a,n/a,90
        ROWAN,,2,0.05,n/a,n/a,n/a,n/a

        """,
    )
    expect run_review("-w 'new_band < old_band'")
      == CommandResult { stdout: expected, stderr: quiet_warning("2026-10-03") }
  })
}

test "every quiet day is named on one line, in date order, however many there are" with scenarios {
  first = Date.of(2026, 1, 1) else panic("it's a date")
  dates = first.through(first.plus_days(999) else panic("it's a date")).map(date => "{date}")
  headings = "instrument,price,old_band,old_tick,{dates.reversed().join(",")}\n"
  with_tool(() => {
    write_file("instruments.csv", headings + "A,1,," + ",0".repeat(dates.size))
    expect run_review("-w false").stderr == quiet_warning(dates.join(", "))
  })
}

test "a day isn't quiet if nothing was listed, or if any instrument traded" with scenarios {
  instruments = """
    instrument,price,old_band,old_tick,2026-10-01,2026-10-02
    A,1,,,n/a,0
    B,1,,,n/a,1

    """
  with_tool(() => {
    write_file("instruments.csv", instruments)
    expect printed_names(`-w 'instrument = "A"'`) == "A"
  })
}

fn outside_warning(rows: Str, dates: Str, period: Str = "2026-10-01 to 2026-10-06") -> Text {
  warning("passed over {rows} with trades, dated {dates}, outside the period of {period}")
}

test "trades outside the period are passed over, with a warning" with scenarios {
  expected = """
    instrument   price  days  average  old_band  new_band  old_tick  new_tick
    ALDER       142.60     3   651.66         3         4     0.200     0.100
    BIRCH       100.00     3    11.66         2         2     0.050     0.500
    CEDAR       250.50     3     8.00         2         1     0.500     1.000
    HAZEL         8.35     3   101.00         3         3     0.002     0.002
    LARCH        36.20     1    90.00         -         3         -     0.020
    MAPLE         0.84     3     0.00         1         1     0.010     0.010
    ROWAN            -     0        -         2   unrated     0.050         -

    """
  stderr = outside_warning("5 rows", "2026-10-06 to 2026-10-06", "2026-10-01 to 2026-10-05")
  with_tool(() => {
    write_file("days.csv", "date\n2026-10-01\n2026-10-02\n2026-10-05\n")
    write_file("october.csv", concat([example_export, "2026-10-06,MAPLE,0\n2026-09-30,ROWAN,0\n"]))
    expect run_exports() == CommandResult { stdout: expected, stderr }
  })
}

test "a row with a mistyped year is warned of" with scenarios {
  with_tool(() => {
    write_file("october.csv", example_export_without("2026-10-06,ALDER") + "2025-10-06,ALDER,820\n")
    expect run_exports().stderr == outside_warning("1 row", "2025-10-06 to 2025-10-06")
  })
}

const dated_headings =
  "instrument,price,old_band,old_tick,first_day,last_day,former_name,renamed_on\n"

test "an instrument that's also listed under its former name stops the review" with scenarios {
  listings = """
    SALLOW,50,2,0.05,,2026-10-02,,
    WILLOW,50,2,0.05,2026-10-05,,SALLOW,2026-10-05

    """
  export = """
    date,instrument,trades
    2026-10-01,SALLOW,100
    2026-10-02,SALLOW,100
    2026-10-05,WILLOW,2
    2026-10-06,WILLOW,2

    """
  with_tool(() => {
    write_file("listings.csv", dated_headings + listings)
    write_file("october.csv", export)
    expect run_exports() == refusal(
      1,
      "listings.csv: line 3: WILLOW is listed only since it was renamed from SALLOW, and line 2 is "
        + "listed as SALLOW before that. If they're one instrument, give it one row, with its "
        + "original first_day",
    )
  })
}

test "otherwise two instruments may use one name" with scenarios {
  listings = """
    SALLOW,50,2,0.05,,2026-10-01,,
    WILLOW,50,,,2026-10-02,,SALLOW,2026-10-05
    BETULA,5,1,0.01,,,,
    BIRCH,100,2,0.5,2021-06-01,,BETULA,2019-03-04

    """
  export = """
    date,instrument,trades
    2026-10-01,SALLOW,100
    2026-10-02,SALLOW,26
    2026-10-05,WILLOW,2
    2026-10-06,WILLOW,2
    2026-10-01,BETULA,8
    2026-10-06,BIRCH,320

    """
  expected = """
    instrument  price  days  average  old_band  new_band  old_tick  new_tick
    SALLOW         50     1      100         2         3      0.05      0.02
    WILLOW         50     3       10         -         2         -      0.05
    BETULA          5     4        2         1         1      0.01      0.01
    BIRCH         100     4       80         2         3      0.50      0.20

    """
  with_tool(() => {
    write_file("listings.csv", dated_headings + listings)
    write_file("october.csv", export)
    expect run_exports() == CommandResult { stdout: expected }
  })
}

const no_dates =
  "there are no date columns. Add one for each trading day, or use --calendar and --trades"

test "without a calendar, instruments with no date columns stop the review" with scenarios {
  rows = each("ALDER,142.6,3,0.2\nBIRCH,100,2,0.05\n", "")
  with_tool(() => {
    write_file("instruments.csv", "instrument,price,old_band,old_tick\n{rows}")
    expect run_review("--where 'new_band > old_band'") == refusal(1, "instruments.csv: {no_dates}")
  })
}

test "a refused price gets the right reason" with scenarios {
  (rows, problem) = each(
    (
      "ALDER,92233720369,3,0.2,710\n",
      "line 2, column price: is too large: the limit is 92233720368.54775807",
    ),
    (
      "ALDER,0.5,4,1E-05,710\nBIRCH,1E+02,2,0.05,12\n",
      "line 3, column price: this exponent isn't accepted, so write the number in plain digits",
    ),
  )
  with_tool(() => {
    write_file("instruments.csv", "instrument,price,old_band,old_tick,2026-10-01\n{rows}")
    expect run_review() == refusal(1, "instruments.csv: {problem}")
  })
}
