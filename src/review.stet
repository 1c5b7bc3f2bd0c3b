// The review of one instrument: its average daily trades, then its band, then its tick.
import time { Date }
import ./tick_table { Band, Hundredths, Price, Tick, TickTable, TradesPerDay }

// A day on which the instrument wasn't listed is outside its period.
pub type Day = not_listed | no_trading | traded(u32)

// `renamed_on` is the first date under the present name.
pub data Renaming { former_name: Text, renamed_on: Date }

pub data Instrument {
  name: Text,
  price: Price?,
  old_band: Band?,
  old_tick: Tick?,
  days: List<Day>,
  renaming: Renaming? = none,
  first_day: Date? = none,
} where price is not none or days.all(day => day is :not_listed)

pub fn Instrument.name_on(self, date: Date) -> Str {
  if @renaming is some(renaming) and date < renaming.renamed_on { return renaming.former_name }
  @name
}

pub data Rating { average: TradesPerDay, band: Band, tick: Tick }

// A row of the report. An unrated instrument has no `rating`.
pub data Row {
  name: Text,
  price: Price?,
  day_count: Size,
  old_band: Band?,
  old_tick: Tick?,
  rating: Rating?,
}

// The exact average is `total_trades(days) / days_in_period(days)`.
pub spec fn total_trades(days: [Day]) -> Int {
  days.sum(day => if day is :traded(trades) { Int(trades) } else { 0 })
}

pub spec fn days_in_period(days: [Day]) -> Int {
  days.count(day => day is :no_trading | :traded(_))
}

// Whether the exact average is at least `threshold`, which counts in hundredths.
pub spec fn reaches(days: [Day], threshold: TradesPerDay) -> Bool {
  threshold.units * days_in_period(days) <= 100 * total_trades(days)
}

// Returns the number of days in the period, and the trades in all of them.
// The total is an i128, so that no number of days can overflow it.
fn tally(days: [Day]) -> (Size, i128) {
  claim result.0 == days_in_period(days) and result.1 == total_trades(days)
  claim 0 <= result.1 <= result.0 * u32.max_value()

  var day_count = 0, total: i128 = 0
  for day in days {
    match day {
      :not_listed => {}
      :no_trading => day_count += 1
      :traded(trades) => {
        day_count += 1
        total += trades
      }
    }
  }

  (day_count, total)
}

pub fn review(instrument: Instrument, ticks: TickTable) -> Row {
  // It returns for every instrument, so the claims below leave none out.
  claim never panics
  claim terminates
  claim result.name == instrument.name and result.price == instrument.price
  claim result.old_band == instrument.old_band and result.old_tick == instrument.old_tick
  claim result.day_count == days_in_period(instrument.days)
  claim (result.rating is none) == (days_in_period(instrument.days) == 0)
  claim if result.rating is some(rating) {
    rating.average.units == 100 * total_trades(instrument.days) / days_in_period(instrument.days)
  }

  // The exact average reaches the threshold of its band, and of no higher one.
  claim if result.rating is some(rating) {
    every row in ticks.rows {
      reaches(instrument.days, row.min_trades) == (row.band <= rating.band)
    }
  }

  claim if result.rating is some(rating) {
    any row in ticks.rows { row.band == rating.band }
  }

  claim if result.rating is some(rating) {
    instrument.price is some(price) and ticks.gives(rating.band, price, rating.tick)
  }

  (day_count, total) = tally(instrument.days)
  var rating: Rating? = none
  if day_count > 0 {
    // Rounding to the nearest would lift 9.996 into a band that starts at 10.
    average = Hundredths.units(Int(100 * total / day_count))
    price = instrument.price else panic("an instrument with days has a price")
    band = ticks.band_for(average)
    rating = Rating { average, band, tick: ticks.tick_for(band, price) }
  }

  Row {
    name: instrument.name,
    price: instrument.price,
    day_count,
    old_band: instrument.old_band,
    old_tick: instrument.old_tick,
    rating,
  }
}

// The averages are compared exactly, by cross-multiplying.
pub proof fn more_trades_never_lower_the_band(
  busy: Instrument,
  quiet: Instrument,
  ticks: TickTable,
) {
  require total_trades(busy.days) * days_in_period(quiet.days)
    >= total_trades(quiet.days) * days_in_period(busy.days)

  claim if review(busy, ticks) returns Row { rating: some(high), .. }
      and review(quiet, ticks) returns Row { rating: some(low), .. } {
    high.band >= low.band
  }

  if review(busy, ticks) returns Row { rating: some(high), .. }
      and review(quiet, ticks) returns Row { rating: some(low), .. } {
    prove any row in ticks.rows { row.band == low.band and reaches(quiet.days, row.min_trades) }
    prove every row in ticks.rows {
      reaches(busy.days, row.min_trades) == (row.band <= high.band)
    }

    prove every row in ticks.rows {
      if reaches(quiet.days, row.min_trades) { reaches(busy.days, row.min_trades) }
    } by {
      busier_reaches_too(busy.days, quiet.days, row.min_trades)
    }
  }
}

proof fn busier_reaches_too(busy: [Day], quiet: [Day], threshold: TradesPerDay) {
  require days_in_period(busy) > 0, days_in_period(quiet) > 0
  require total_trades(busy) * days_in_period(quiet) >= total_trades(quiet) * days_in_period(busy)

  claim if reaches(quiet, threshold) { reaches(busy, threshold) }
}
