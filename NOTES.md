# Notes

## Rules that must always hold
1. An instrument gets the band that the table gives for its exact average, and rounding never moves
   it across a threshold. So one with more average daily trades never gets a lower band than one
   with fewer.
2. Every tick comes from the table's row for that band and price. A price exactly on a boundary
   takes the row that starts there.
3. An instrument's average is over exactly the period's days on which it was listed. Such a day
   without trading counts as zero, whether or not an export has a row for it.
4. An instrument with no days in the period is unrated, and no other instrument is.
5. The report has every instrument that meets the reviewer's conditions, once, and no other, in the
   order that was asked for.
6. A mistake in a file or a condition stops the review, and never gives a report that looks whole.
   The exception is a file that's incomplete but still valid, which is reviewed as it stands.
7. The same days and trades give the same report, whether in date columns or exports, however the
   rows are ordered or split, and whether or not an instrument was renamed along the way.
8. When a report is printed, every trade in the exports is accounted for. One that's dated in the
   period is counted exactly once, for the one instrument that was listed under its name on its
   date. If there's no such instrument, or there are two, the review stops. Any other trade is
   covered by a warning.
9. Two instruments may use one name, but one instrument doesn't get two bands by having a row for
   each of its names. The instruments are refused if a row's `renamed_on` is on or before its
   `first_day`, and another instrument was listed under that row's former name on a calendar day
   before that `renamed_on`.
10. A warning never changes the report or the exit code, and comes only after a whole report. So a
    run whose reader stops early prints no warnings.

## Other rules

### The report
- An unrated instrument gets no new tick. Its old band and tick are still printed.
- Gaining or losing a band is a change, and so is gaining or losing a tick.
- Each column's numbers are printed with as many decimal places as the longest of them needs.
- If no row meets the conditions, the report is just its headings, and the exit code is 0.

### Conditions and sorting
- A condition that names an unknown field, or compares values of different kinds, is refused even
  if no row would reach that part of it.
- Names are compared and sorted byte by byte, but `contains`, `starts_with` and `like` ignore the
  case of ASCII letters.
- Sorting, like a condition, sees the average as it's printed.

### Headings and cells
- A file with an unknown or repeated heading is refused, as is one that names an instrument twice.
  Without a calendar, `first_day`, `last_day`, `former_name` and `renamed_on` are unknown headings.
- Spaces and tabs around a cell are ignored, but one outside a quoted cell's quotes is refused, as
  in `A, "5"`. The case of headings and of `n/a` is ignored.
- Unicode spaces, such as no-break ones, and invisible characters are dropped from the ends of a
  name, so a name or `former_name` with nothing else is empty. Any other cell that has one is
  refused.
- A name with a line break is refused, even in quotes, since two stray quotes would otherwise make
  one name of all the rows between them.
- A `former_name` that's the same as the present name is accepted, and changes nothing.
- A day may have up to 4,294,967,295 trades. A price or tick may be up to 92233720368.54775807, and
  `min_trades` up to 92233720368547758.07. A price may be 0 but not negative, and a tick must be
  above 0.
- A number with too many decimal places is refused, and never rounded, unless the extra places are
  all zeros.
- An old band or tick needn't be in today's table.

### The calendar and the exports
- A second `--calendar` is refused, since it would otherwise replace the first, and the trades of
  the first one's days would be passed over.
- An export's row has to be well formed even if it's then passed over. An export may have no rows.
- Each row with trades outside the period counts in the warning, even if it's repeated or its
  instrument is unknown.

### Which mistake is reported
- Only the first mistake is reported. The order is the command line, the table, the calendar, the
  instruments, each export's rows as given, and then missing days. A file isn't opened until its
  turn.
- Without a calendar, a file is refused for having no date columns even if it has no rows. If it has
  an unknown heading too, the message says both.
- The message about a price, tick or `min_trades` gives the first of these that's wrong: its
  exponent, its size or sign, and its decimal places.
- An instrument with a row for each of its names (rule 9) is looked for once the instruments' rows
  are otherwise sound. The message is about the first such row, and the first row that had its
  former name.
- A stray row's message gives the first of these that's wrong: its instrument, which of its two
  names it has, its date, and whether the instrument was listed that day. If several instruments
  have used the name, it's about one that was listed that day, or else one that had the name then.
- A day with no rows is reported at its line in the calendar.
