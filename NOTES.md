# Notes

## Open questions about the spec
- **Which days are an instrument's "days in the period"?** The spec counts a day without trading as
  zero, yet allows an instrument to have no days. Here the instruments file has a column for each
  day. An empty cell is a day without trading. `n/a` is a day on which the instrument wasn't listed,
  and is left out of its average. So a row of empty cells gets the lowest band, and a row of `n/a`
  is unrated.
- **Does an unrated instrument keep its old tick?** Here it gets no new tick, since a tick has to
  come from the row for a band. Its old band and tick are still printed.
- **Has a band "changed" if there's none on one side?** Here it has, so that a reviewer who asks for
  changes sees new listings, and instruments that lost their rating. The same goes for ticks.
- **Should a file have to show that it's complete?** One that's cut off between rows, or inside its
  last cell, can still be valid CSV, and is then reviewed as it stands. That's a limit on rule 7.
  Without its last line, examples/table.csv gives ALDER a tick of 0.01 in place of 0.1. Requiring a
  final line break would catch a cut inside a cell, but refuse some spreadsheets' files. Catching a
  cut between rows needs a row count or a closing line.
- **Should the reviewer state the period?** Here it's exactly the file's date columns, and nothing
  checks them against a calendar. A missing column shifts the averages without warning, and a file
  with none leaves every instrument unrated. A list of the trading days would catch both.
- **Should conditions and sorting use the exact average?** Here they use the printed one, which is
  rounded down. So `average > 9.76` misses an instrument with 625 trades in 64 days (9.765625).
  With the exact one, `average = 9.76` would miss a row that shows 9.76. Bands aren't affected.
- **Are names that look alike one instrument?** Here they're two if any byte inside them differs, as
  with a no-break space between words, or an accent that's typed as a separate character. The
  alternative is to refuse a file that has both.

## Rules that must always hold
1. An instrument with more average daily trades never gets a lower band than one with fewer.
2. An instrument gets the band that the table gives for its exact average. Rounding never moves it
   across a threshold.
3. Every tick comes from the table's row for that band and price. A price exactly on a boundary
   takes the row that starts there.
4. Days without trading count as zero in the average.
5. An instrument with no days in the period is unrated, and no other instrument is.
6. The report has every instrument that meets my conditions, once, and no other, in the order that I
   asked for.
7. A mistake in a file or a condition stops the review, and never gives me a report that looks whole.

## Other rules
- A file with an unknown or repeated heading is refused, as is one that names an instrument twice.
- A name with a line break is refused, even in quotes, since two stray quotes would otherwise make
  one name of all the rows between them.
- Only the first mistake is reported. The command line is checked first, then the table, and then
  the instruments.
- Spaces and tabs around a cell are ignored, and so is the case of headings and of `n/a`.
- Unicode spaces, such as no-break ones, and invisible characters are dropped from the ends of a
  name. Any other cell that has one is refused.
- Names are then compared and sorted byte by byte, so `abc` and `ABC` are two instruments. In a
  condition, `contains`, `starts_with` and `like` ignore the case of ASCII letters.
- A day may have up to 4,294,967,295 trades. A price may be 0 but not negative, and a tick must be
  above 0. A number with too many decimal places is refused, and never rounded, unless the extra
  places are all zeros.
- An old band or tick needn't be in today's table.
- A condition that names an unknown field, or compares values of different kinds, is refused even
  if no row would reach that part of it.
- If no row meets the conditions, the report is just its headings, and the exit code is 0.
- Each column's numbers are printed with as many decimal places as the longest of them needs.
