# Reviews

## 2027-01-07, at 70a5288: no bug found

### What I tried, through the built program
- Prices and averages on a boundary, the largest numbers, exponents, odd dates, names and headings,
  byte-order marks, CRLF, stray quotes, and tables that break each rule.
- Renamings on, before and after the date, with padding under both names, and with names that are
  swapped, handed on or shared. Also half-filled renamings, repeats and missing days.
- About 100 conditions and sort orders, including nulls, precedence and nesting 10,000 deep.
- Files cut short, given twice, and reached through a link or a pipe; the report fed back in; and a
  full disk.
- 12,000 runs with damaged files or random conditions. None crashed, and none that failed printed a
  report.
- 50,000 instruments with 5,000 names in an `in (…)` took 3 s. A year of 10,000 instruments that all
  pass their names on (2.6 million shuffled rows) took 1.5 s, and every average was right.

### Known gaps, for the owner to decide
README.md or NOTES.md allows each of these, so none is a bug. But the first five give a wrong
answer with exit code 0 and no warning. The files are those in examples/.

1. **A file that's cut short can still be valid.** Without table.csv's last row, ALDER's tick is
   0.01 and not 0.1. If instruments.csv ends at ALDER's `82`, for `820`, it gets band 3 and not 4,
   and the other six instruments are gone. Should a last line with no line break be refused? That
   would catch the second case, but not the first.
2. **An export can lack some of a day's rows.** Without october.csv's last row, LARCH gets band 2
   and not 3.
3. **Trades outside the calendar are passed over in silence.** If ALDER's row for `2026-10-06` says
   `2025-10-06`, it gets band 3 and not 4. If days.csv loses its last date, that day's trades are all
   dropped. Should the command say what period it used, and how many rows it passed over?
4. **A forgotten `first_day` counts the days before the listing as zero.** With LARCH's left empty,
   it gets band 2 and not 3.
5. **Names that look alike are different instruments.** A second row for `alder` beside `ALDER` is
   accepted, and gets a band of its own.
6. **Two conditions may not pick what a reviewer expects.** `new_band != old_band` picks an unrated
   new listing, which has neither. `average > 3.33` leaves out 10 trades in 3 days, since it sees
   the printed 3.33.

Two more stop the review with a message, so they give no wrong answer. An instrument that's renamed
twice in a period can't be described in one row. And a space before a quoted cell, as in `A, "5"`,
is refused, although spaces around other cells are ignored.
