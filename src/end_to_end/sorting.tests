// Ordering rows with --sort.
import server/scenarios { CommandResult, write_file }
import ../main { printed_names, refusal, run_review, with_tool }

test "rows are sorted by each field in turn, and ties keep the file's order" with scenarios {
  with_tool(() => {
    expect printed_names("--sort -instrument") == "ROWAN MAPLE LARCH HAZEL CEDAR BIRCH ALDER"
    expect printed_names("-s new_band,price") == "MAPLE CEDAR BIRCH HAZEL LARCH ALDER ROWAN"
    expect printed_names("-s new_band -s price") == "MAPLE CEDAR BIRCH HAZEL LARCH ALDER ROWAN"
    expect printed_names("-s -band_changed") == "ALDER CEDAR LARCH ROWAN BIRCH HAZEL MAPLE"
    expect printed_names("-w 'price >= 100' -s -price") == "CEDAR ALDER BIRCH"
  })
}

test "missing values go last in either direction" with scenarios {
  with_tool(() => {
    expect printed_names("-s average") == "MAPLE CEDAR BIRCH LARCH HAZEL ALDER ROWAN"
    expect printed_names("-s -average") == "ALDER HAZEL LARCH BIRCH CEDAR MAPLE ROWAN"
  })
}

test "a later field breaks ties among the picked rows, with its missing values last"
    with scenarios {
  instruments = """
    instrument,price,old_band,old_tick,2026-10-01
    ROWAN,,2,0.05,n/a
    LARCH,36.2,,,90
    PINE,12,2,0.05,80
    BIRCH,100,2,0.5,12
    ASPEN,5,2,0.005,599
    ALDER,142.6,3,0.2,600
    HOLLY,8,4,0.001,79
    MAPLE,0.84,2,0.005,
    TEAK,150,4,0.1,80
    GUM,3,,,n/a

    """
  expected = """
    instrument   price  days  average  old_band  new_band  old_tick  new_tick
    ALDER       142.60     1      600         3         4     0.200     0.100
    PINE         12.00     1       80         2         3     0.050     0.020
    ASPEN         5.00     1      599         2         3     0.005     0.002
    TEAK        150.00     1       80         4         3     0.100     0.200
    LARCH        36.20     1       90         -         3         -     0.020
    MAPLE         0.84     1        0         2         1     0.005     0.010
    ROWAN            -     0        -         2   unrated     0.050         -

    """
  conditions = `-w band_changed -w 'unrated or instrument not like "_o%"'`
  with_tool(() => {
    write_file("instruments.csv", instruments)
    expect run_review("{conditions} -s -new_band -s old_band") == CommandResult { stdout: expected }
  })
}

test "a mistake in the sort order stops the review" with scenarios {
  with_tool(() => {
    expect run_review("-s price,,days") == refusal(2, "--sort: expected a name at byte 6")
    expect run_review("-s band") == refusal(
      2,
      "--sort: there's no field named band. The fields are instrument, price, days, average, "
        + "old_band, new_band, old_tick, new_tick, band_changed, tick_changed, unrated",
    )
  })
}
