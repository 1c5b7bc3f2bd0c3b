// The report from date columns: its bands, ticks and layout, and how it's written.
import server/scenarios { CommandResult, start_command, write_file }
import ../main { run_review, with_tool }

test "the report has the new bands and ticks beside the old ones" with scenarios {
  expected = """
    instrument   price  days  average  old_band  new_band  old_tick  new_tick
    ALDER       142.60     4   693.75         3         4     0.200     0.100
    BIRCH       100.00     4    11.50         2         2     0.050     0.500
    CEDAR       250.50     4     9.75         2         1     0.500     1.000
    HAZEL         8.35     4   101.00         3         3     0.002     0.002
    LARCH        36.20     2    80.00         -         3         -     0.020
    MAPLE         0.84     4     0.00         1         1     0.010     0.010
    ROWAN            -     0        -         2   unrated     0.050         -

    """
  with_tool(() => { expect run_review() == CommandResult { stdout: expected } })
}

test "averages and prices on or beside a boundary get the right band and tick" with scenarios {
  instruments = """
    2026-10-05,instrument,price,old_band,old_tick,2026-10-01,2026-10-02
    10,ASH,20,5,0.05,10,9
    10,BOX,20,2,0.02,10,10
    ,ELM,49.99,1,0.1,10,
    3,FIR,50,2,0.2,3,3
    0,OAK,49.9999,1,0.1,,
    10,YEW,19.9999,,,N/A,n/a
    n/a,GUM,7,9,0.3,n/a,n/a

    """
  ticks = """
    tick,band,min_price,min_trades
    0.05,5,20,9.67
    0.1,1,0,0
    0.02,2,0,3.33
    0.01,5,0,9.67
    1,1,50,0
    0.2,2,49.99,3.33

    """
  expected = """
    instrument    price  days  average  old_band  new_band  old_tick  new_tick
    ASH         20.0000     3     9.66         5         2      0.05      0.02
    BOX         20.0000     3    10.00         2         5      0.02      0.05
    ELM         49.9900     3     3.33         1         2      0.10      0.20
    FIR         50.0000     3     3.00         2         1      0.20      1.00
    OAK         49.9999     3     0.00         1         1      0.10      0.10
    YEW         19.9999     1    10.00         -         5         -      0.01
    GUM          7.0000     0        -         9   unrated      0.30         -

    """
  with_tool(() => {
    write_file("instruments.csv", instruments)
    write_file("table.csv", ticks)
    expect run_review() == CommandResult { stdout: expected }
  })
}

test "with no instruments, the report is just its headings" with scenarios {
  headings = "instrument  price  days  average  old_band  new_band  old_tick  new_tick\n"
  with_tool(() => {
    write_file("instruments.csv", "instrument,price,old_band,old_tick,2026-10-01\n")
    expect run_review() == CommandResult { stdout: headings }
  })
}

test "a reader that goes away ends the tool with 141" with scenarios {
  with_tool(() => {
    process = start_command("instruments.csv table.csv")
    process.close_output()
    expect process.wait_for_exit(1m) == 141
  })
}
