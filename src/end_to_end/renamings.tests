// Instruments that were renamed, and names that two instruments use.
import server/scenarios { CommandResult, write_file }
import ../main { early_export, outside_warning, refusal, run_exports, with_tool }

const renamed_listings = """
  instrument,price,old_band,old_tick,former_name,renamed_on
  ALDER,142.6,3,0.2,,
  WILLOW,100,2,0.5,SALLOW,2026-10-05

  """

const dated_headings =
  "instrument,price,old_band,old_tick,first_day,last_day,former_name,renamed_on\n"

// An export with all of ALDER's days, so that the next row is on line 6.
const alder_export = early_export + "2026-10-06,ALDER,820\n"

const willow_rows = """
  2026-10-01,SALLOW,150
  2026-10-02,SALLOW,110
  2026-10-05,WILLOW,40
  2026-10-06,WILLOW,20

  """

// WILLOW was SALLOW until 5 October, and a new SALLOW is listed from `first_day`.
fn sallow_taken_over_on(first_day: Str) -> Text {
  """
    instrument,price,old_band,old_tick,first_day,former_name,renamed_on
    WILLOW,100,2,0.5,,SALLOW,2026-10-05
    SALLOW,5,,,{first_day},,

    """
}

test "a renamed instrument has one row, with the trades under both its names" with scenarios {
  expected = """
    instrument  price  days  average  old_band  new_band  old_tick  new_tick
    ALDER       142.6     4   693.75         3         4       0.2       0.1
    WILLOW      100.0     4    80.00         2         3       0.5       0.2

    """
  with_tool(() => {
    write_file("listings.csv", renamed_listings)
    write_file(
      "october.csv",
      """
        date,instrument,trades
        2026-10-01,ALDER,710
        2026-10-01,SALLOW,150
        2026-10-02,ALDER,655
        2026-10-02,SALLOW,110
        2026-10-05,ALDER,590
        2026-10-05,WILLOW,40
        2026-10-06,ALDER,820
        2026-10-06,WILLOW,20

        """,
    )
    expect run_exports() == CommandResult { stdout: expected }
  })
}

test "padding under either name is passed over" with scenarios {
  expected = """
    instrument  price  days  average  old_band  new_band  old_tick  new_tick
    WILLOW      100.0     4    79.75         2         2       0.5       0.5
    ALDER       142.6     4     7.50         3         1       0.2       1.0

    """
  with_tool(() => {
    write_file(
      "listings.csv",
      """
        instrument,price,old_band,old_tick,former_name,renamed_on
        WILLOW,100,2,0.5, SALLOW ,2026-10-03
        ALDER,142.6,3,0.2,,

        """,
    )
    write_file(
      "late.csv",
      """
        date,instrument,trades
        2026-10-06,WILLOW,20
        2026-10-06,SALLOW,0
        2026-10-05,SALLOW,0
        2026-10-05,WILLOW,40
        2026-10-05,ALDER,30

        """,
    )
    write_file(
      "early.csv",
      """
        date,instrument,trades
        2026-10-01,WILLOW,0
        2026-10-01,SALLOW,150
        2026-10-02,SALLOW,109
        2026-10-02,WILLOW,0

        """,
    )
    expect run_exports("--trades late.csv --trades early.csv") == CommandResult { stdout: expected }
  })
}

test "a renaming may be outside the period, and doesn't set the days" with scenarios {
  expected = """
    instrument  price  days  average  old_band  new_band  old_tick  new_tick
    BIRCH        10.0     4    10.00         1         2       0.1      0.05
    CEDAR       250.5     3     9.66         2         1       0.5      1.00
    LARCH        36.2     3    80.00         -         3         -      0.02

    """
  with_tool(() => {
    write_file(
      "listings.csv",
      """
        renamed_on,instrument,former_name,price,old_band,old_tick,first_day,last_day
        2026-09-15,BIRCH,BETULA,10,1,0.1,,
        2026-11-02,CEDAR,CEDRUS,250.5,2,0.5,,2026-10-05
        2026-10-06,LARCH,LARIX,36.2,,,2026-10-02,

        """,
    )
    write_file(
      "october.csv",
      """
        date,instrument,trades
        2026-09-14,BETULA,500
        2026-09-30,BETULA,500
        2026-10-01,BIRCH,25
        2026-10-06,BIRCH,15
        2026-10-01,CEDRUS,20
        2026-10-05,CEDRUS,9
        2026-10-01,LARIX,0
        2026-10-02,LARIX,170
        2026-10-06,LARCH,70

        """,
    )
    expect run_exports() == CommandResult {
      stdout: expected,
      stderr: outside_warning("2 rows", "2026-09-14 to 2026-09-30"),
    }
  })
}

test "conditions and sorting see only the present name" with scenarios {
  expected = """
    instrument  price  days  average  old_band  new_band  old_tick  new_tick
    PINE            5     4       80         1         3      0.01     0.002
    ELM             5     4        1         1         1      0.01     0.010
    ASH             5     4       10         1         2      0.01     0.005

    """
  options = `-w 'instrument != "YEW" and instrument != "OAK"' -s -instrument`
  with_tool(() => {
    write_file(
      "listings.csv",
      """
        instrument,price,old_band,old_tick,former_name,renamed_on
        ASH,5,1,0.01,YEW,2026-10-02
        ELM,5,1,0.01,,
        PINE,5,1,0.01,DEAL,2026-10-06
        OAK,5,1,0.01,,

        """,
    )
    write_file(
      "october.csv",
      """
        date,instrument,trades
        2026-10-01,YEW,40
        2026-10-02,ELM,4
        2026-10-05,DEAL,320
        2026-10-06,OAK,8

        """,
    )
    expect run_exports("--trades october.csv {options}") == CommandResult { stdout: expected }
  })
}

test "trades under the wrong name for their date stop the review" with scenarios {
  (rows, problem) = each(
    (
      "2026-10-01,SALLOW,150\n2026-10-02,SALLOW,110\n2026-10-05,SALLOW,40\n",
      "line 8: SALLOW has trades on 2026-10-05, but it was renamed on 2026-10-05",
    ),
    (
      "2026-10-01,SALLOW,150\n2026-10-02,WILLOW,110\n2026-10-05,WILLOW,40\n",
      "line 7: WILLOW has trades on 2026-10-02, but it didn't get that name until 2026-10-05",
    ),
  )
  with_tool(() => {
    write_file("listings.csv", renamed_listings)
    write_file("october.csv", alder_export + rows + "2026-10-06,WILLOW,20\n")
    expect run_exports() == refusal(1, "october.csv: {problem}")
  })
}

test "a former name without its date stops the review" with scenarios {
  problem = "line 3, column renamed_on: is empty, but the instrument has a former name"
  with_tool(() => {
    write_file("listings.csv", renamed_listings.replace("2026-10-05", ""))
    write_file("october.csv", alder_export + "2026-10-05,WILLOW,40\n2026-10-06,WILLOW,20\n")
    expect run_exports() == refusal(1, "listings.csv: {problem}")
  })
}

test "a repeated row under a former name stops the review" with scenarios {
  with_tool(() => {
    write_file("listings.csv", renamed_listings)
    write_file("october.csv", alder_export + willow_rows)
    write_file("again.csv", "date,instrument,trades\n2026-10-02,SALLOW,110\n")
    expect run_exports("--trades october.csv --trades again.csv") == refusal(
      1,
      "again.csv: line 2: SALLOW already has a row for 2026-10-02, on line 7 of october.csv",
    )
  })
}

test "an instrument that's also listed under its former name stops the review" with scenarios {
  listings = """
    SALLOW,50,2,0.05,,2026-10-02,,
    WILLOW,50,2,0.05,2026-10-05,,SALLOW,2026-10-05

    """
  export = """
    date,instrument,trades
    2026-10-01,SALLOW,100
    2026-10-02,SALLOW,100
    2026-10-05,WILLOW,2
    2026-10-06,WILLOW,2

    """
  with_tool(() => {
    write_file("listings.csv", dated_headings + listings)
    write_file("october.csv", export)
    expect run_exports() == refusal(
      1,
      "listings.csv: line 3: WILLOW is listed only since it was renamed from SALLOW, and line 2 is "
        + "listed as SALLOW before that. If they're one instrument, give it one row, with its "
        + "original first_day",
    )
  })
}

test "otherwise two instruments may use one name" with scenarios {
  listings = """
    SALLOW,50,2,0.05,,2026-10-01,,
    WILLOW,50,,,2026-10-02,,SALLOW,2026-10-05
    BETULA,5,1,0.01,,,,
    BIRCH,100,2,0.5,2021-06-01,,BETULA,2019-03-04

    """
  export = """
    date,instrument,trades
    2026-10-01,SALLOW,100
    2026-10-02,SALLOW,26
    2026-10-05,WILLOW,2
    2026-10-06,WILLOW,2
    2026-10-01,BETULA,8
    2026-10-06,BIRCH,320

    """
  expected = """
    instrument  price  days  average  old_band  new_band  old_tick  new_tick
    SALLOW         50     1      100         2         3      0.05      0.02
    WILLOW         50     3       10         -         2         -      0.05
    BETULA          5     4        2         1         1      0.01      0.01
    BIRCH         100     4       80         2         3      0.50      0.20

    """
  with_tool(() => {
    write_file("listings.csv", dated_headings + listings)
    write_file("october.csv", export)
    expect run_exports() == CommandResult { stdout: expected }
  })
}

test "two instruments may swap names" with scenarios {
  listings = """
    instrument,price,old_band,old_tick,former_name,renamed_on
    ASH,10,3,0.02,ELM,2026-10-05
    ELM,100,1,1,ASH,2026-10-05

    """
  export = """
    date,instrument,trades
    2026-10-01,ELM,700
    2026-10-01,ASH,9
    2026-10-02,ELM,500
    2026-10-02,ASH,11
    2026-10-05,ASH,650
    2026-10-05,ELM,19
    2026-10-06,ASH,550

    """
  expected = """
    instrument  price  days  average  old_band  new_band  old_tick  new_tick
    ASH            10     4   600.00         3         4      0.02      0.01
    ELM           100     4     9.75         1         1      1.00      1.00

    """
  with_tool(() => {
    write_file("listings.csv", listings)
    write_file("october.csv", export)
    expect run_exports() == CommandResult { stdout: expected }
  })
}

test "trades that could be either of two instruments' stop the review" with scenarios {
  with_tool(() => {
    write_file("listings.csv", renamed_listings + "SALLOW,5,,,,\n")
    write_file("october.csv", alder_export + willow_rows)
    expect run_exports() == refusal(
      1,
      "october.csv: line 6: SALLOW has trades on 2026-10-01, but both WILLOW and SALLOW were "
        + "listed under that name then. Check their first_day, last_day and renamed_on",
    )
  })
}

test "a name that's taken over before it's given up stops the review" with scenarios {
  with_tool(() => {
    write_file("listings.csv", sallow_taken_over_on("2026-10-02"))
    write_file("october.csv", "date,instrument,trades\n" + willow_rows)
    expect run_exports() == refusal(
      1,
      "october.csv: line 3: SALLOW has trades on 2026-10-02, but both WILLOW and SALLOW were "
        + "listed under that name then. Check their first_day, last_day and renamed_on",
    )
  })
}

test "padding under a name that was handed on is a repeat of its new owner's row" with scenarios {
  rows = willow_rows + "2026-10-05,SALLOW,30\n2026-10-05,SALLOW,0\n"
  with_tool(() => {
    write_file("listings.csv", sallow_taken_over_on("2026-10-05"))
    write_file("october.csv", "date,instrument,trades\n" + rows)
    expect run_exports() == refusal(
      1,
      "october.csv: line 7: SALLOW already has a row for 2026-10-05, on line 6 of october.csv",
    )
  })
}
