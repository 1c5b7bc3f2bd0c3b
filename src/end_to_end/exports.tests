// Reviewing from a calendar and exports.
import server/scenarios { CommandResult, write_file }
import ../main {
  early_export, late_listing, missing_day, outside_warning, quiet_warning, refusal, run_exports,
  run_review, with_tool,
}

test "the example export gives the same report as the example's date columns" with scenarios {
  with_tool(() => {
    expect run_exports() == CommandResult { stdout: run_review().stdout }
  })
}

test "a listed day with no row counts as zero" with scenarios {
  expected = """
    instrument   price  days  average  old_band  new_band  old_tick  new_tick
    ALDER       142.60     4   693.75         3         4      0.20      0.10
    BIRCH       100.00     4    11.50         2         2      0.05      0.50
    CEDAR       250.50     4     9.75         2         1      0.50      1.00
    LARCH        36.20     2    80.00         -         3         -      0.02
    MAPLE         0.84     4     0.00         1         1      0.01      0.01
    ROWAN            -     0        -         2   unrated      0.05         -

    """
  with_tool(() => {
    write_file(
      "listings.csv",
      """
        instrument,price,old_band,old_tick,first_day,last_day
        ALDER,142.6,3,0.2,,
        BIRCH,100,2,0.05,2019-03-04,
        CEDAR,250.5,2,0.5,,
        LARCH,36.2,,,2026-10-05,
        MAPLE,0.84,1,0.01,,
        ROWAN,,2,0.05,,2026-09-30

        """,
    )
    write_file(
      "october.csv",
      """
        date,instrument,trades
        2026-10-01,ALDER,710
        2026-10-01,BIRCH,12
        2026-10-01,CEDAR,24
        2026-10-02,ALDER,655
        2026-10-02,BIRCH,9
        2026-10-05,ALDER,590
        2026-10-05,BIRCH,14
        2026-10-05,LARCH,90
        2026-10-06,ALDER,820
        2026-10-06,BIRCH,11
        2026-10-06,CEDAR,15
        2026-10-06,LARCH,70

        """,
    )
    expect run_exports("--trades october.csv") == CommandResult { stdout: expected }
  })
}

test "exports are read as one, without the rows outside the period" with scenarios {
  expected = """
    instrument  price  days  average  old_band  new_band  old_tick  new_tick
    CEDAR       250.5     4     9.75         2         1       0.5       1.0
    ALDER       142.6     4   600.00         3         4       0.2       0.1

    """
  options = "--where 'band_changed and price > 100' --sort -price"
  with_tool(() => {
    write_file(
      "listings.csv",
      """
        instrument,price,old_band,old_tick
        ALDER,142.6,3,0.2
        BIRCH,100,2,0.05
        CEDAR,250.5,2,0.5

        """,
    )
    write_file(
      "days.csv",
      """
        date
        2026-10-05
        2026-10-01
        2026-10-06
        2026-10-02

        """,
    )
    write_file(
      "late.csv",
      """
        Trades, Instrument ,DATE
        9000,BIRCH,2026-10-07
        1200, ALDER ,2026-10-06
        39,CEDAR,2026-10-05
        20,BIRCH,2026-10-06

        """,
    )
    write_file(
      "early.csv",
      """
        date,instrument,trades
        2026-09-30,CEDAR,500
        2026-09-30,CEDAR,500
        2026-09-30,GONE,77
        2026-10-02,ALDER,0
        2026-10-01,BIRCH,20
        2026-10-01,ALDER,1200

        """,
    )
    expect run_exports("--trades late.csv --trades early.csv {options}") == CommandResult {
      stdout: expected,
      stderr: quiet_warning("2026-10-02") + outside_warning("4 rows", "2026-09-30 to 2026-10-07"),
    }
  })
}

test "averages are over the listed days, and padding is passed over" with scenarios {
  expected = """
    instrument   price  days  average  old_band  new_band  old_tick  new_tick
    ASPEN        10.00     2    10.00         -         2         -     0.050
    BEECH         9.99     3    79.66         3         2     0.002     0.005
    ELDER       100.00     1   600.00         -         4         -     0.100
    HOLLY            -     0        -         -   unrated         -         -
    OLIVE        55.00     0        -         -   unrated         -         -

    """
  with_tool(() => {
    write_file(
      "listings.csv",
      """
        instrument,price,old_band,old_tick,last_day,first_day
        ASPEN,10,,,,2026-10-03
        BEECH,9.99,3,0.002,2026-10-05,
        ELDER,100,,,2026-10-02,2026-10-02
        HOLLY,,,,2026-10-04,2026-10-03
        OLIVE,55,,,,2026-10-07

        """,
    )
    write_file(
      "october.csv",
      """
        date,instrument,trades
        2026-10-01,ASPEN,0
        2026-10-01,ASPEN,0
        2026-10-01,BEECH,200
        2026-10-02,ELDER,600
        2026-10-03,BEECH,0
        2026-10-05,BEECH,39
        2026-10-05,ASPEN,20
        2026-10-06,ASPEN,0
        2026-10-06,BEECH,0
        2026-10-06,OTHER,0

        """,
    )
    expect run_exports("--trades october.csv")
      == CommandResult { stdout: expected, stderr: quiet_warning("2026-10-06") }
  })
}

test "exports that overlap stop the review" with scenarios {
  with_tool(() => {
    write_file("listings.csv", late_listing)
    write_file("early.csv", early_export)
    write_file("late.csv", "date,instrument,trades\n2026-10-05,ALDER,590\n2026-10-06,ALDER,820\n")
    expect run_exports("--trades early.csv --trades late.csv") == refusal(
      1,
      "late.csv: line 2: ALDER already has a row for 2026-10-05, on line 4 of early.csv",
    )
    expect run_exports("--trades late.csv --trades late.csv") == refusal(
      1,
      "late.csv: line 2: ALDER already has a row for 2026-10-05, on line 2 of late.csv",
    )
  })
}

test "a stray row with trades stops the review" with scenarios {
  (row, problem) = each(
    ("2026-10-02,LARCH,1", "LARCH has trades on 2026-10-02, but it wasn't listed that day"),
    ("2026-10-05,Larch,90", "Larch has trades on 2026-10-05, but it isn't among the instruments"),
    ("2026-10-03,ALDER,4", "ALDER has trades on 2026-10-03, but that date isn't in the calendar"),
  )
  with_tool(() => {
    write_file("listings.csv", late_listing)
    write_file("october.csv", early_export + "2026-10-06,ALDER,820\n{row}\n")
    expect run_exports() == refusal(1, "october.csv: line 6: {problem}")
  })
}

test "the earliest day with no rows but padding stops the review" with scenarios {
  with_tool(() => {
    write_file("listings.csv", late_listing)
    write_file(
      "october.csv",
      "date,instrument,trades\n2026-10-01,ALDER,710\n2026-10-02,LARCH,0\n2026-10-06,ALDER,820\n",
    )
    expect run_exports() == missing_day(3, "2026-10-02")

    write_file("days.csv", "date\n2026-10-06\n2026-10-05\n2026-10-01\n2026-10-02\n")
    expect run_exports() == missing_day(5, "2026-10-02")
  })
}
