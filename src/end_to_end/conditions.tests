// Picking rows with --where.
import server/scenarios { write_file }
import ../main { printed_names, refusal, run_review, with_tool }

test "conditions pick rows" with scenarios {
  with_tool(() => {
    expect printed_names("--where 'band_changed and price > 100'") == "ALDER CEDAR"
    expect printed_names("-w band_changed -w 'price < 200'") == "ALDER LARCH"
    expect printed_names("-w 'tick_changed and not band_changed'") == "BIRCH"
    expect printed_names("-w 'new_band < old_band or old_tick = 0.0020'") == "CEDAR HAZEL"
    expect printed_names("-w 'new_band in (1, 4) and average >= 9.75'") == "ALDER CEDAR"
    expect printed_names(`-w 'instrument contains "ch" and days = 4'`) == "BIRCH"
    expect printed_names("-w 'price > 1000'") == ""
  })
}

test "a comparison includes its boundary only if it has an equals sign" with scenarios {
  with_tool(() => {
    expect printed_names("-w 'price < 100'") == "HAZEL LARCH MAPLE"
    expect printed_names("-w 'price <= 100'") == "BIRCH HAZEL LARCH MAPLE"
    expect printed_names("-w 'price <= 99.999999999999999999'") == "HAZEL LARCH MAPLE"
    expect printed_names("-w 'price >= 100'") == "ALDER BIRCH CEDAR"
    expect printed_names("-w 'price > 100'") == "ALDER CEDAR"
  })
}

test "not in picks all the rows that in doesn't, including those with no value" with scenarios {
  with_tool(() => {
    expect printed_names("-w 'old_band in (1, 2)'") == "BIRCH CEDAR MAPLE ROWAN"
    expect printed_names("-w 'old_band not in (1, 2)'") == "ALDER HAZEL LARCH"
  })
}

test "starts_with and like match from the start of a name, in either case" with scenarios {
  with_tool(() => {
    expect printed_names(`-w 'instrument starts_with "l"'`) == "LARCH"
    expect printed_names(`-w 'instrument like "%r"'`) == "ALDER CEDAR"
    expect printed_names(`-w 'instrument like "_a%"'`) == "HAZEL LARCH MAPLE"
    expect printed_names(`-w 'instrument like "alde"'`) == ""
    expect printed_names(`-w 'instrument not like "%e%"'`) == "BIRCH LARCH ROWAN"
  })
}

test "a missing value is null, and gaining or losing a band is a change" with scenarios {
  with_tool(() => {
    expect printed_names("-w band_changed") == "ALDER CEDAR LARCH ROWAN"
    expect printed_names("-w unrated") == "ROWAN"
    expect printed_names("-w 'old_band = null'") == "LARCH"
    expect printed_names("-w 'new_band < 2'") == "CEDAR MAPLE"
  })
}

test "an instrument that had no band and gets none hasn't changed" with scenarios {
  with_tool(() => {
    write_file("instruments.csv", "instrument,price,old_band,old_tick,2026-10-01\nA,,,,n/a\n")
    expect printed_names("-w 'band_changed or tick_changed'") == ""
    expect printed_names("-w 'new_band != old_band'") == "A"
  })
}

test "a mistake in a condition stops the review" with scenarios {
  with_tool(() => {
    expect run_review("-w 'price >'") == refusal(2, "--where: expected a name or a value at byte 7")
  })
}

test "an unknown field is refused even if no row would reach it" with scenarios {
  with_tool(() => {
    write_file(
      "instruments.csv",
      "instrument,price,old_band,old_tick,2026-10-01\nALDER,142.6,3,0.2,710\n",
    )
    expect run_review("--where 'unrated and prise > 100'") == refusal(
      2,
      "--where: there's no field named prise. The fields are instrument, price, days, average, "
        + "old_band, new_band, old_tick, new_tick, band_changed, tick_changed, unrated",
    )
  })
}
