// Ordering rows with --sort.
import server/scenarios
import ../main { printed_names, refusal, run_review, with_tool }

test "rows are sorted by each field in turn, and ties keep the file's order" with scenarios {
  with_tool(() => {
    expect printed_names("--sort -instrument") == "ROWAN MAPLE LARCH HAZEL CEDAR BIRCH ALDER"
    expect printed_names("-s new_band,price") == "MAPLE CEDAR BIRCH HAZEL LARCH ALDER ROWAN"
    expect printed_names("-s new_band -s price") == "MAPLE CEDAR BIRCH HAZEL LARCH ALDER ROWAN"
    expect printed_names("-s -band_changed") == "ALDER CEDAR LARCH ROWAN BIRCH HAZEL MAPLE"
    expect printed_names("-w 'price >= 100' -s -price") == "CEDAR ALDER BIRCH"
  })
}

test "missing values go last in either direction" with scenarios {
  with_tool(() => {
    expect printed_names("-s average") == "MAPLE CEDAR BIRCH LARCH HAZEL ALDER ROWAN"
    expect printed_names("-s -average") == "ALDER HAZEL LARCH BIRCH CEDAR MAPLE ROWAN"
  })
}

test "a mistake in the sort order stops the review" with scenarios {
  with_tool(() => {
    expect run_review("-s price,,days") == refusal(2, "--sort: expected a name at byte 6")
    expect run_review("-s band") == refusal(
      2,
      "--sort: there's no field named band. The fields are instrument, price, days, average, "
        + "old_band, new_band, old_tick, new_tick, band_changed, tick_changed, unrated",
    )
  })
}
