# Notes

## Open questions about the spec
- Should the warnings be printed when a pipe's reader stops early, as `head` does on a long report?
  They're to come only when a report is printed, and such a run is to end quietly, so for now they
  aren't.

## Rules that must always hold
1. An instrument with more average daily trades never gets a lower band than one with fewer.
2. An instrument gets the band that the table gives for its exact average. Rounding never moves it
   across a threshold.
3. Every tick comes from the table's row for that band and price. A price exactly on a boundary
   takes the row that starts there.
4. Days without trading count as zero in the average.
5. An instrument with no days in the period is unrated, and no other instrument is.
6. The report has every instrument that meets my conditions, once, and no other, in the order that I
   asked for.
7. A mistake in a file or a condition stops the review, and never gives me a report that looks whole.
   The exception is a file that's incomplete but still valid, which is reviewed as it stands.
8. The same days and trades give the same report, whether in date columns or exports, however the
   rows are ordered or split.
9. Every trade dated in the period is counted exactly once, for its own instrument, or the review
   stops.
10. With a calendar, an instrument's average is over exactly the calendar's days on which it was
    listed, with or without rows.
11. A renamed instrument gets the same row as if it had always had its present name.
12. A warning never changes the report or the exit code.
13. When a report is printed, every trade in the exports is either counted or covered by a warning.
14. One instrument doesn't get two bands by having a row for each of its names. The instruments are
    refused if a row's `renamed_on` is on or before its `first_day`, and another instrument was
    listed under that row's former name on a calendar day before that `renamed_on`.
15. Otherwise two instruments may use one name, and a row counts for the one that was listed under
    it on its date. If two were, the row is stray, since it can't count for both.

## Other rules
- An unrated instrument gets no new tick. Its old band and tick are still printed.
- Gaining or losing a band is a change, and so is gaining or losing a tick.
- Sorting, like a condition, sees the average as it's printed.
- Without a calendar, a file with no date columns is refused, even if it has no rows. If it has an
  unknown heading too, the message says both.
- A file with an unknown or repeated heading is refused, as is one that names an instrument twice.
- A name with a line break is refused, even in quotes, since two stray quotes would otherwise make
  one name of all the rows between them.
- Only the first mistake is reported. The order is the command line, the table, the calendar, the
  instruments, each export's rows as given, and then missing days. A file isn't opened until its
  turn.
- A second `--calendar` is refused, since it would otherwise replace the first, and the trades of
  the first one's days would be passed over.
- `first_day`, `last_day`, `former_name` and `renamed_on` are refused without a calendar.
- A `former_name` with only spaces and invisible characters is empty. One that's the same as the
  present name is accepted, and changes nothing.
- An instrument that's listed as two (rule 14) is looked for once the instruments' rows are otherwise
  sound. The message is about the first such row, and the first row that had its former name.
- An export's row has to be well formed even if it's then passed over. An export may have no rows.
- Each row with trades outside the period counts in the warning, even if it's repeated or its
  instrument is unknown.
- A stray row's message gives the first of these that's wrong: its instrument, which of its two
  names it has, its date, and whether the instrument was listed that day. If several instruments
  have used the name, it's about one that was listed that day, or else one that had the name then.
- A day with no rows is reported at its line in the calendar.
- Spaces and tabs around a cell are ignored, and so is the case of headings and of `n/a`.
- Unicode spaces, such as no-break ones, and invisible characters are dropped from the ends of a
  name. Any other cell that has one is refused.
- Names are then compared and sorted byte by byte, so `abc` and `ABC` are two instruments, as are
  names that look alike but differ inside. In a condition, `contains`, `starts_with` and `like`
  ignore the case of ASCII letters.
- A day may have up to 4,294,967,295 trades. A price may be 0 but not negative, and a tick must be
  above 0. A number with too many decimal places is refused, and never rounded, unless the extra
  places are all zeros.
- A price or tick may be up to 92233720368.54775807, and `min_trades` up to 92233720368547758.07. A
  refused one's message gives the first of these that's wrong: its exponent, its size or sign, and
  its decimal places.
- An old band or tick needn't be in today's table.
- A condition that names an unknown field, or compares values of different kinds, is refused even
  if no row would reach that part of it.
- If no row meets the conditions, the report is just its headings, and the exit code is 0.
- Each column's numbers are printed with as many decimal places as the longest of them needs.
