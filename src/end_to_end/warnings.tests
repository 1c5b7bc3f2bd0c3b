// The warnings of quiet days, and of trades outside the period.
import time { Date }
import server/scenarios { CommandResult, start_command, write_file }
import ../main {
  example_export, outside_warning, printed_names, quiet_warning, run_exports, run_review, with_tool,
}

fn example_export_without(date: Str) -> Text {
  text = example_export.utf8() else panic("it's text")
  text.lines().filter(line => not line.starts_with(date)).join("\n") + "\n"
}

test "a day whose rows are all 0 counts as zero, with a warning" with scenarios {
  expected = """
    instrument   price  days  average  old_band  new_band  old_tick  new_tick
    ALDER       142.60     4   488.75         3         3     0.200     0.200
    BIRCH       100.00     4     8.75         2         1     0.050     1.000
    CEDAR       250.50     4     6.00         2         1     0.500     1.000
    HAZEL         8.35     4    75.75         3         2     0.002     0.005
    LARCH        36.20     2    45.00         -         2         -     0.050
    MAPLE         0.84     4     0.00         1         1     0.010     0.010
    ROWAN            -     0        -         2   unrated     0.050         -

    """
  zeros = ["ALDER", "BIRCH", "CEDAR", "HAZEL", "LARCH"].map(name => "2026-10-06,{name},0\n")
  with_tool(() => {
    write_file("october.csv", example_export_without("2026-10-06") + zeros.join(""))
    expect run_exports() == CommandResult { stdout: expected, stderr: quiet_warning("2026-10-06") }
  })
}

test "a date column with no trades counts as zero, with a warning" with scenarios {
  expected = """
    instrument  price  days  average  old_band  new_band  old_tick  new_tick
    ALDER       142.6     4   488.75         4         3       0.1       0.2

    """
  with_tool(() => {
    write_file(
      "instruments.csv",
      """
        instrument,price,old_band,old_tick,2026-10-01,2026-10-02,2026-10-03,2026-10-05
        ALDER,142.6,4,0.1,710,655,,590
        BIRCH,100,2,0.5,20,,0,20
        LARCH,36.2,,,n/a,n/a,n/a,90
        ROWAN,,2,0.05,n/a,n/a,n/a,n/a

        """,
    )
    expect run_review("-w 'new_band < old_band'")
      == CommandResult { stdout: expected, stderr: quiet_warning("2026-10-03") }
  })
}

test "every quiet day is named on one line, in date order, however many there are" with scenarios {
  first = Date.of(2026, 1, 1) else panic("it's a date")
  dates = first.through(first.plus_days(999) else panic("it's a date")).map(date => "{date}")
  headings = "instrument,price,old_band,old_tick,{dates.reversed().join(",")}\n"
  with_tool(() => {
    write_file("instruments.csv", headings + "A,1,," + ",0".repeat(dates.size))
    expect run_review("-w false").stderr == quiet_warning(dates.join(", "))
  })
}

test "a day isn't quiet if nothing was listed, or if any instrument traded" with scenarios {
  instruments = """
    instrument,price,old_band,old_tick,2026-10-01,2026-10-02
    A,1,,,n/a,0
    B,1,,,n/a,1

    """
  with_tool(() => {
    write_file("instruments.csv", instruments)
    expect printed_names(`-w 'instrument = "A"'`) == "A"
  })
}

test "trades outside the period are passed over, with a warning" with scenarios {
  expected = """
    instrument   price  days  average  old_band  new_band  old_tick  new_tick
    ALDER       142.60     3   651.66         3         4     0.200     0.100
    BIRCH       100.00     3    11.66         2         2     0.050     0.500
    CEDAR       250.50     3     8.00         2         1     0.500     1.000
    HAZEL         8.35     3   101.00         3         3     0.002     0.002
    LARCH        36.20     1    90.00         -         3         -     0.020
    MAPLE         0.84     3     0.00         1         1     0.010     0.010
    ROWAN            -     0        -         2   unrated     0.050         -

    """
  stderr = outside_warning("5 rows", "2026-10-06 to 2026-10-06", "2026-10-01 to 2026-10-05")
  with_tool(() => {
    write_file("days.csv", "date\n2026-10-01\n2026-10-02\n2026-10-05\n")
    write_file("october.csv", concat([example_export, "2026-10-06,MAPLE,0\n2026-09-30,ROWAN,0\n"]))
    expect run_exports() == CommandResult { stdout: expected, stderr }
  })
}

test "a row with a mistyped year is warned of" with scenarios {
  with_tool(() => {
    write_file("october.csv", example_export_without("2026-10-06,ALDER") + "2025-10-06,ALDER,820\n")
    expect run_exports().stderr == outside_warning("1 row", "2025-10-06 to 2025-10-06")
  })
}

test "a run whose reader stops early prints no warnings" with scenarios {
  with_tool(() => {
    write_file("instruments.csv", "instrument,price,old_band,old_tick,2026-10-01\nA,1,,,0\n")
    expect run_review().stderr == quiet_warning("2026-10-01")

    process = start_command("instruments.csv table.csv")
    process.close_output()
    expect process.wait_for_exit(1m) == 141
    expect process.stderr() == ""
  })
}
