// What may be a slip in the files, but may also be right, and so doesn't stop the review.
import time { Date }
import ./input/date_columns_file { DailyTrades }
import ./ledger { Ledger }
import ./review { Instrument }

// Returns the warnings that are due for a review from date columns.
pub fn for_date_columns(daily: DailyTrades) -> List<Text> {
  claim if of_quiet_days(daily.dates, daily.instruments) is some(message) { result.has(message) }

  if of_quiet_days(daily.dates, daily.instruments) is some(message) { [message] } else { [] }
}

// Returns the warnings that are due for a review from exports, in the order that they're printed.
pub fn for_exports(entries: Ledger) -> List<Text> {
  claim if of_quiet_days(entries.trading_days.dates, entries.instruments) is some(message) {
    result.has(message)
  }

  // No report leaves out an exported trade without a warning.
  claim if of_trades_outside(entries) is some(message) { result.has(message) }

  [
    of_quiet_days(entries.trading_days.dates, entries.instruments),
    of_trades_outside(entries),
  ].filter_map(found => found)
}

// Whether some instrument was listed on the day at this position, and none had a trade.
spec fn was_quiet(instruments: [Instrument], at: Int) -> Bool {
  (any instrument in instruments { instrument.days.get(at) is some(:no_trading | :traded(_)) })
    and every instrument in instruments {
      if instrument.days.get(at) is some(:traded(trades)) { trades == 0 }
    }
}

fn quiet_days(dates: [Date], instruments: [Instrument]) -> List<Date> {
  claim result.is_sorted()
  claim is_permutation(
    result,
    range_list(0, dates.size).filter(at => was_quiet(instruments, at)).map(at => dates[at]),
  )

  var quiet = List<Date>()
  for at, date in dates {
    if instruments.any(each_one => each_one.days[at] is :traded(trades) and trades > 0) { continue }
    if instruments.any(each_one => each_one.days[at] is not :not_listed) { quiet.push(date) }
  }

  quiet.sorted()
}

// Each instrument has a day for each of `dates`. Returns none if there's nothing to warn of.
fn of_quiet_days(dates: [Date], instruments: [Instrument]) -> Text? {
  proved require every instrument in instruments { instrument.days.size == dates.size }
  claim (result is not none) == any at in 0..dates.size { was_quiet(instruments, at) }

  quiet = quiet_days(dates, instruments).map(date => "{date}")
  if quiet.is_empty() { return none }
  "no instrument had a trade on {quiet.join(", ")}. Each such day counts as zero in the averages"
}

// Returns none if there's nothing to warn of.
fn of_trades_outside(entries: Ledger) -> Text? {
  claim (result is not none)
    == any row in entries.rows { ledger.has_trades_outside(row, entries.trading_days) }

  outside = try entries.outside
  noun = if outside.row_count == 1 { "row" } else { "rows" }
  "passed over {outside.row_count} {noun} with trades, "
    + "dated {outside.earliest} to {outside.latest}, "
    + "outside the period of {entries.trading_days.first()} to {entries.trading_days.last()}"
}
