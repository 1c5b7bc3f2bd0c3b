# tick-review

Market surveillance staff at a trading venue use this command to review tick sizes every quarter. A
tick is the smallest step by which an instrument's price may move. The command gives each instrument
a liquidity band from its average daily trades, and then a tick from that band and its closing
price. It prints them beside the old ones, so that a reviewer can see what has to change.

## Running a review
Run `stet build` in this folder. It writes the command to tmp/main, which calls itself `tick-review`
in its messages and its `--help`. Give it a file of instruments with their trades on each day, and
the venue's table of bands and ticks. The files in examples/ are made up.

    $ tmp/main examples/instruments.csv examples/table.csv
    instrument   price  days  average  old_band  new_band  old_tick  new_tick
    ALDER       142.60     4   693.75         3         4     0.200     0.100
    BIRCH       100.00     4    11.50         2         2     0.050     0.500
    CEDAR       250.50     4     9.75         2         1     0.500     1.000
    HAZEL         8.35     4   101.00         3         3     0.002     0.002
    LARCH        36.20     2    80.00         -         3         -     0.020
    MAPLE         0.84     4     0.00         1         1     0.010     0.010
    ROWAN            -     0        -         2   unrated     0.050         -

Add `--where` to pick the rows that you want, and `--sort` to put them in order.

    $ tmp/main examples/instruments.csv examples/table.csv --where 'band_changed and price > 100' --sort -price
    instrument  price  days  average  old_band  new_band  old_tick  new_tick
    CEDAR       250.5     4     9.75         2         1       0.5       1.0
    ALDER       142.6     4   693.75         3         4       0.2       0.1

The trades can also come from the venue's daily exports, with a calendar of its trading days. Repeat
`--trades` for each export. These files have the same trades, and so give the same report.

    $ tmp/main examples/listings.csv examples/table.csv --calendar examples/days.csv --trades examples/october.csv
    instrument   price  days  average  old_band  new_band  old_tick  new_tick
    ALDER       142.60     4   693.75         3         4     0.200     0.100
    BIRCH       100.00     4    11.50         2         2     0.050     0.500
    CEDAR       250.50     4     9.75         2         1     0.500     1.000
    HAZEL         8.35     4   101.00         3         3     0.002     0.002
    LARCH        36.20     2    80.00         -         3         -     0.020
    MAPLE         0.84     4     0.00         1         1     0.010     0.010
    ROWAN            -     0        -         2   unrated     0.050         -

The command exits with 0 once it has written the report. It exits with 1 for a mistake in a file, 2
for a mistake on the command line or a file that it can't read as UTF-8 text, and 3 if the report
couldn't be written. If a pipe's reader stops early, as `head` does, it ends quietly with 141.

## The files
Every file is CSV with a line of headings, and its columns may be in any order.

**The instruments** have a row each, with `instrument`, `price`, `old_band`, `old_tick`, and a column
for each of the venue's trading days in the period, headed by its date, such as `2026-10-01`.
Without `--calendar`, a file with no date columns is a mistake.

| A day's cell | Means |
|-|-|
| a whole number | that many trades |
| empty | no trading, which counts as zero in the average |
| `n/a` | the instrument wasn't listed, so the day isn't in its average |

An instrument with `n/a` on every day is unrated, and only such an instrument may have no price.
Leave `old_band` and `old_tick` empty for a new listing.

**The table** has a row for each band and price range, with `band`, `min_trades`, `min_price` and
`tick`. A band runs from its `min_trades` up to the next band's, and a price range from its
`min_price` up to the next one in that band. Bands are whole numbers, and a higher band must have a
higher `min_trades`. The lowest band, and each band's lowest range, must start at 0.

Prices and ticks may have 8 decimal places, and be up to 92 billion. `min_trades` may have 2 places.
Each may have a negative exponent of up to three digits, as in `1E-05`, but none like `1E+02`.

## Bands and ticks
An instrument's average is its trades divided by the days on which it was listed. It gets the
highest band whose `min_trades` its exact average reaches. Its tick is from that band's row for its
price, and a price that falls on a boundary takes the row that starts there.

## Reviewing from exports
`--calendar` and `--trades` have to be used together. Dates look like `2026-10-01`, and rows may be
in any order.

**The calendar** has one column, `date`, with each of the venue's trading days once. The period runs
from its earliest date to its latest. Trades outside it are passed over, with a warning.

**The instruments** then have no date columns. They may have `first_day`, `last_day` or both, which
are the first and last dates on which the instrument was listed. These needn't be trading days or in
the period, and an empty cell means no limit. An instrument's days are the calendar's days on which
it was listed. With none it's unrated, and only then may it have no price.

**A renamed instrument** is listed once, under its present name, and fills two more optional
columns. `former_name` is its earlier name, and `renamed_on` is the first date under the present
one, which needn't be a trading day or in the period. A row fills both or neither.

    instrument,price,old_band,old_tick,former_name,renamed_on
    ALDER,142.6,3,0.2,,
    WILLOW,100,2,0.5,SALLOW,2026-10-05

Here the exports' rows for SALLOW before 5 October count for WILLOW, as do those for WILLOW from
that date. Its days are still set by `first_day` and `last_day` alone. The report, conditions and
sorting see only the present name. If another instrument takes over a name, give it a `first_day` or
a renaming of its own, so that the two don't have the name on the same day.

**One instrument can't have a row for each of its names.** It's a mistake if a row's `renamed_on` is
on or before its `first_day`, and another instrument was listed under that row's former name on a
calendar day before that `renamed_on`. Delete the old row, and put back the original `first_day`.

**Each export** has `date`, `instrument` and `trades`, which is a whole number, and never empty or
`n/a`. Several exports are read as one. An instrument's day with no row counts as zero.

1. A row dated before or after the period is passed over, with a warning if it has trades.
2. A row in the period is stray if its instrument isn't among the instruments, it has the wrong one
   of the instrument's two names for its date, its date isn't in the calendar, or the instrument
   wasn't listed that day. So is a row whose name two listed instruments had that day. It's passed
   over if it has 0 trades, and is otherwise a mistake.
3. Of the rows that remain, two for the same instrument and date are a mistake, even if they agree.
4. It's a mistake if no row remains for a calendar day on which some instrument was listed, since an
   export is probably missing. If the day really was quiet, add one row with 0 trades for an
   instrument that was listed. That day is then only warned of.

## Warnings
A warning is one line on standard error, after the report. It's about all the instruments, whatever
the conditions pick, and never changes the report or the exit code. There's none unless the whole
report was written, so piping a long one into `head` loses them.

1. **Days without any trades.** In either form of input, it names each day on which some instrument
   was listed and none had a trade, in date order. Such a day still counts as zero, so check that it
   wasn't a holiday, and that its export wasn't taken too early.
2. **Trades outside the period.** It gives how many rows with trades were passed over, in all the
   exports, then their earliest and latest dates, and the period's first and last. Check the
   calendar's ends, and the rows' dates.

They come in that order, and with nothing to warn of, standard error stays empty. That doesn't mean
that the files are complete, as "Limits" explains.

## Picking and sorting rows
The fields are the report's columns, and also `band_changed`, `tick_changed` and `unrated`, which are
true or false. `average` is rounded down to 2 places, and conditions see it as it's printed. So
`average > 3.33` leaves out an instrument with 10 trades in 3 days.

`--where` (`-w`) takes a condition. If you give several, a row has to meet them all.

    new_band < old_band or (tick_changed and not band_changed)
    new_band in (1, 2) and average >= 9.5
    instrument = "ALDER" or instrument starts_with "b" or instrument contains "ch"
    instrument like "_a%" and old_band not in (1, 2)
    old_band = null

In a `like`, `%` matches any run of characters, and `_` matches one.

A missing value is `null`. It's never equal to, above or below anything, even another missing value,
so `new_band != old_band` is true if both are missing. Use `band_changed`, which isn't.

`--sort` (`-s`) takes fields, as in `new_band,-price`, where a minus sign means descending. Missing
values go last in either direction, and rows that tie stay in the file's order.

## Limits
**The command can't tell that a valid file is incomplete or wrong.** Each of these slips can give a
wrong band or tick with no warning, so check for them yourself:
- A file is cut short, so that its last rows are missing or its last cell has lost some digits.
- A row is missing from the table, or a count, a price or a listing date is wrong.
- A date column is missing, or a day is missing from both the calendar and the exports.
- An export lacks only some of a day's rows, even all but one. The instruments that it leaves out
  count as having no trades that day.
- A row's date is mistyped as another trading day in the period. That's noticed only if it breaks a
  rule for exports, as when the instrument already has a row for that day, or wasn't listed on it.
- A `first_day` is forgotten. The days before the listing then count as zero, and lower the average.
- Two names look alike, such as `alder` and `ALDER`. They're different instruments, and each gets a
  band of its own.
- A renamed instrument has a row for each of its names, with no renaming filled in. The two rows
  can't be told from two instruments.

**Some honest files are refused,** and have to be edited by hand:
- One row can't describe an instrument that was renamed twice in a period, since it has room for
  only one former name.
- Padding, which is a row with 0 trades, can be refused as a repeat under a name that was handed on.
  Say that WILLOW was SALLOW until 5 October, and a new SALLOW is listed from that day. WILLOW's
  padding `2026-10-05,SALLOW,0` is then taken as the new SALLOW's, and repeats its real row.
- A space outside a quoted cell's quotes, as in `A, "5"`, is refused.

## What's proved, and what's tested
The proofs cover the work between reading the files and laying out the report. Both of those ends
are mostly just tested, so a bug in either could still give a wrong report.

### Proved
- **Bands and ticks** are given as "Bands and ticks" says, for every table and instrument. More
  average daily trades never give a lower band, and just the instruments with no days are unrated.
- **A day's cell** means just what "The files" says, so a day without trading counts as zero. With a
  calendar, an instrument's days are exactly the calendar's days from `first_day` to `last_day`.
- **Each row that's read** gives one instrument, and no two have the same name. An instrument with
  a row for each of its names is refused, as is a table whose bands or ranges break the rules.
- **Each exported trade** in the period is counted once, for the one instrument that was listed
  under that name on that date, or else its row is refused. A well-formed row is refused, and a day
  is reported as missing, just when rules 2 to 4 of "Reviewing from exports" say so.
- **The order of the exports' rows, and renamings,** don't change an instrument's result, so long as
  the rows are accepted both ways.
- **The report's rows** are just those that meet all the conditions, once each, in the sort order.
  Each field holds the value that was read or worked out, and the flags agree with the columns.
- **Warnings** come only after a whole report. Just the quiet days and the rows with trades outside
  the period are found, and a review that exits with 0 has tried to print each warning that's due.
- **No report is printed** if a file, a condition or a sort order was refused, or a day is missing.
  A review exits with 0 only if all the text that was laid out has been written.

### Only tested
- **Most of reading the files** is only tested. That includes splitting them into rows and cells,
  reading headings, names, dates and most numbers, accepting every valid file, passing the right
  cells and exports to the proved parts, and matching each day with its date.
- **Reading `--where` and `--sort`** is only tested, as are passing them on and whether a row meets
  a condition.
- **The text that's printed** is only tested. That covers the report's lines and digits, the
  warnings' words and order, and which mistake a message names.
- **Which exit code a mistake gets** is only tested, as is that a warning which can't be written
  leaves the code alone.
- **That exports give the same report as date columns** is only tested.
- **That the command never crashes** is only tested. It makes checks as it runs, and one that failed
  would end the run before any of the report was printed.

## Working on the code
`stet prove` checks the proofs, and `stet test --scripts` runs all the tests. NOTES.md has the rules
that a change has to keep.

- src/input/ has a reader for each kind of file, and each module's tests are beside it.
- src/end_to_end/ tests the whole command, with a file for each subject.
- test/model.py is a separate, plain model of the review. test/compare.py compares the command with
  it on 4,400 small random reviews, which test/draw.py draws. test/large.py does the same for 50,000
  instruments over 92 days, and for a year of exports for 10,000.
- test/reasons.py checks about 2,000 ways to write a number, and test/run.sh checks what happens
  when output can't be written.
