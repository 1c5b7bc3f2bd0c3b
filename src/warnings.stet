// What may be a slip in the files, but may also be right, and so doesn't stop the review.
import time { Date }
import ./input/date_columns_file { DailyTrades }
import ./ledger { Ledger }

// Whether some instrument was listed on the day at this position, and none had a trade.
spec fn was_quiet(daily: DailyTrades, at: Int) -> Bool {
  (any instrument in daily.instruments {
    instrument.days.get(at) is some(:no_trading | :traded(_))
  })
    and every instrument in daily.instruments {
      if instrument.days.get(at) is some(:traded(trades)) { trades == 0 }
    }
}

fn quiet_days(daily: DailyTrades) -> List<Date> {
  claim result.is_sorted()
  claim is_permutation(
    result,
    range_list(0, daily.dates.size).filter(at => was_quiet(daily, at)).map(at => daily.dates[at]),
  )

  var quiet = List<Date>()
  for at, date in daily.dates {
    if daily.instruments.any(each_one => each_one.days[at] is :traded(trades) and trades > 0) {
      continue
    }

    if daily.instruments.any(each_one => each_one.days[at] is not :not_listed) { quiet.push(date) }
  }

  quiet.sorted()
}

// Returns none if there's nothing to warn of.
pub fn of_quiet_days(daily: DailyTrades) -> Text? {
  claim (result is not none) == any at in 0..daily.dates.size { was_quiet(daily, at) }

  dates = quiet_days(daily).map(date => "{date}")
  if dates.is_empty() { return none }
  "no instrument had a trade on {dates.join(", ")}. Each such day counts as zero in the averages"
}

// Returns none if there's nothing to warn of.
pub fn of_trades_outside(entries: Ledger) -> Text? {
  claim (result is not none)
    == any row in entries.rows { ledger.has_trades_outside(row, entries.trading_days) }

  outside = try entries.outside
  noun = if outside.row_count == 1 { "row" } else { "rows" }
  "passed over {outside.row_count} {noun} with trades, "
    + "dated {outside.earliest} to {outside.latest}, "
    + "outside the period of {entries.trading_days.first()} to {entries.trading_days.last()}"
}
