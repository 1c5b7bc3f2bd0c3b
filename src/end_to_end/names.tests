// When two names are the same instrument's.
import server/scenarios { write_file }
import ../main { printed_names, refusal, run_review, with_tool }

test "names that differ in case are different instruments, and sort by their bytes" with scenarios {
  with_tool(() => {
    write_file(
      "instruments.csv",
      "instrument,price,old_band,old_tick,2026-10-01\n"
        + "abc,,,,n/a\nÉa,,,,n/a\nZed,,,,n/a\nABC,,,,n/a\nab,,,,n/a\n",
    )
    expect printed_names("-s instrument") == "ABC Zed ab abc Éa"
    expect printed_names("-s -instrument") == "Éa abc ab Zed ABC"
    expect printed_names(`-w 'instrument = "abc"'`) == "abc"
    expect printed_names(`-w 'instrument starts_with "abc"'`) == "abc ABC"
  })
}

test "a name that's pasted with a no-break space is still that name" with scenarios {
  pasted = "instrument,price,old_band,old_tick,2026-10-01\nALDER\u{a0},,,,n/a\n"
  with_tool(() => {
    write_file("instruments.csv", pasted)
    expect printed_names(`-w 'instrument = "ALDER"'`) == "ALDER"

    write_file("instruments.csv", pasted + "ALDER,,,,n/a\n")
    expect run_review()
      == refusal(1, "instruments.csv: line 3, column instrument: ALDER is already on line 2")
  })
}

test "stray quotes can't hide the instruments between them" with scenarios {
  instruments = """
    instrument,price,old_band,old_tick,2026-10-01
    "ALDER,142.6,3,0.2,710
    BIRCH,100,2,0.05,12
    PIPE 5",8.35,3,0.002,95

    """
  problem = "line 2, column instrument: has a line break, perhaps from a stray quote"
  with_tool(() => {
    write_file("instruments.csv", instruments)
    expect run_review() == refusal(1, "instruments.csv: {problem}")
  })
}
