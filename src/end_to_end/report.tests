// The report from date columns: its bands, ticks and layout, and how it's written.
import server/scenarios { CommandResult, start_command, write_file }
import ../main { run_review, with_tool }

test "the report has the new bands and ticks beside the old ones" with scenarios {
  expected = """
    instrument   price  days  average  old_band  new_band  old_tick  new_tick
    ALDER       142.60     4   693.75         3         4     0.200     0.100
    BIRCH       100.00     4    11.50         2         2     0.050     0.500
    CEDAR       250.50     4     9.75         2         1     0.500     1.000
    HAZEL         8.35     4   101.00         3         3     0.002     0.002
    LARCH        36.20     2    80.00         -         3         -     0.020
    MAPLE         0.84     4     0.00         1         1     0.010     0.010
    ROWAN            -     0        -         2   unrated     0.050         -

    """
  with_tool(() => { expect run_review() == CommandResult { stdout: expected } })
}

test "with no instruments, the report is just its headings" with scenarios {
  headings = "instrument  price  days  average  old_band  new_band  old_tick  new_tick\n"
  with_tool(() => {
    write_file("instruments.csv", "instrument,price,old_band,old_tick,2026-10-01\n")
    expect run_review() == CommandResult { stdout: headings }
  })
}

test "a reader that goes away ends the tool with 141" with scenarios {
  with_tool(() => {
    process = start_command("instruments.csv table.csv")
    process.close_output()
    expect process.wait_for_exit(1m) == 141
  })
}
