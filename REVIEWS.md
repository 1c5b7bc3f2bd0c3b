# Reviews
Each review describes the program as it was then. Gaps 3 and 8 now get a warning, and the files in
gaps 7 and 10 are now refused.

## 2027-01-07, at 70a5288: no bug found

### What I tried, through the built program
- Prices and averages on a boundary, the largest numbers, exponents, odd dates, names and headings,
  byte-order marks, CRLF, stray quotes, and tables that break each rule.
- Renamings on, before and after the date, with padding under both names, and with names that are
  swapped, handed on or shared. Also half-filled renamings, repeats and missing days.
- About 100 conditions and sort orders, including nulls, precedence and nesting 10,000 deep.
- Files cut short, given twice, and reached through a link or a pipe; the report fed back in; and a
  full disk.
- 12,000 runs with damaged files or random conditions. None crashed, and none that failed printed a
  report.
- 50,000 instruments with 5,000 names in an `in (…)` took 3 s. A year of 10,000 instruments that all
  pass their names on (2.6 million shuffled rows) took 1.5 s, and every average was right.

### Known gaps, for the owner to decide
README.md or NOTES.md allows each of these, so none is a bug. But the first five give a wrong
answer with exit code 0 and no warning. The files are those in examples/.

1. **A file that's cut short can still be valid.** Without table.csv's last row, ALDER's tick is
   0.01 and not 0.1. If instruments.csv ends at ALDER's `82`, for `820`, it gets band 3 and not 4,
   and the other six instruments are gone. Should a last line with no line break be refused? That
   would catch the second case, but not the first.
2. **An export can lack some of a day's rows.** Without october.csv's last row, LARCH gets band 2
   and not 3.
3. **Trades outside the calendar are passed over in silence.** If ALDER's row for `2026-10-06` says
   `2025-10-06`, it gets band 3 and not 4. If days.csv loses its last date, that day's trades are all
   dropped. Should the command say what period it used, and how many rows it passed over?
4. **A forgotten `first_day` counts the days before the listing as zero.** With LARCH's left empty,
   it gets band 2 and not 3.
5. **Names that look alike are different instruments.** A second row for `alder` beside `ALDER` is
   accepted, and gets a band of its own.
6. **Two conditions may not pick what a reviewer expects.** `new_band != old_band` picks an unrated
   new listing, which has neither. `average > 3.33` leaves out 10 trades in 3 days, since it sees
   the printed 3.33.

Two more stop the review with a message, so they give no wrong answer. An instrument that's renamed
twice in a period can't be described in one row. And a space before a quoted cell, as in `A, "5"`,
is refused, although spaces around other cells are ignored.

## 2027-01-07, at 179bb89: a second review, and no bug found

### What I tried, through the built program
- 3,000 edited copies of the examples, against a build from before the renaming ticket (050238f).
  The reports and exit codes were the same, and both took about 3.2 s for 6.4 million rows.
- 4,000 text conditions on names with quotes, backslashes, `%`, `_` and multi-byte characters, and
  3,000 prices with long runs of zeros or near 2^63, 2^64 and 2^128. All agreed with a model.
- About 110 conditions and options as a reviewer might mistype them, such as `10 < price < 200`,
  `new_band = 1 or 2`, curly quotes and `--sort 'price desc'`.
- What other programs write: dates with times or zones, `NULL`, `NaN`, `"1,500"`, total rows, blank
  rows, UTF-16, lone CRs and exports joined by `cat`. Also names like `date`, `n/a`, `007` and `#x`.
- A reader that waits 70 s, a non-blocking pipe, signals and a file size limit while printing, an
  export that stalls mid-row, and the instruments replaced during a run. No partial report exited 0.
- Other shapes of large input: 500,000 instruments, 5,000 date columns, 10,000 exports, a table of
  20,000 rows, and one former name for 50,000 instruments. None took over 4 s. The slowest run was
  2,000 prices in an `in (…)` over 50,000 instruments, at 8 s.

### More known gaps, for the owner to decide
README.md or NOTES.md allows these too. The first four give a misleading report with exit code 0
and no warning. The files are those in examples/, unless others are given.

7. **An instrument that's still listed twice gets two bands, even with its renaming filled in.** Say
   OLD has 100 trades on each of 1 and 2 October, and NEW has 2 on each of 5 and 6 October. As one
   row, renamed from OLD on `2026-10-05`, NEW gets band 2. But if the workaround from before the
   ticket is left in (a row for OLD with `last_day` 2 October, and `first_day` 5 October for NEW),
   OLD gets band 3 and NEW band 1. That follows from letting instruments share a name, which is the
   open question in NOTES.md. Should a former name be refused if another instrument was listed under
   it in the period, before the renaming?
8. **A day with no trades at all is taken as a quiet one.** If every row for `2026-10-06` says 0, as
   when an export is taken too early and has only its padding, the day isn't reported as missing,
   and ALDER, BIRCH, HAZEL and LARCH each get a band too low. An empty column for Saturday
   `2026-10-03` in instruments.csv does that to ALDER, BIRCH and LARCH. Should the command warn?
9. **A missing date column, or a missing row in the middle of the table, isn't noticed.** Without
   the column for `2026-10-05`, CEDAR gets band 2 and not 1. Without the row `2,10,100,0.5`, BIRCH's
   tick is 0.05 and not 0.5, though every other band has a range from 100.
10. **Forgetting both `--calendar` and `--trades` can look like a review with no changes.** With only
    the first four columns of listings.csv, every instrument is unrated, so
    `--where 'new_band > old_band'` prints just the headings. Should a file with no days be refused?
11. **Padding under a name that was handed on stops the review.** If NEW was OLD until 5 October and
    a new OLD is listed from that day, NEW's padding row `2026-10-05,OLD,0` is refused as a repeat
    of the new OLD's real row. No answer is wrong, but the export has to be edited by hand.
