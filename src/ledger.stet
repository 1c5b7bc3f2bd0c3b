// Enters the rows of the daily trades exports in the instruments' days.
import time { Date }
import ./calendar { Calendar }
import ./review { Instrument, days_in_period, total_trades }
import ./tick_table { TickTable }

pub data ExportRow { date: Date, instrument: Text, trades: u32 }

// Where a row is. Exports are counted from 0, in the order that they were given.
pub data Place { export: Size, line: Size }

// Why a row in the period has no day to go in.
pub type Stray = unknown_instrument | not_a_trading_day | not_listed

pub data Repeat { earlier: Place }

// Positions in the instruments, and in the calendar.
data Slot { instrument: Size, day: Size }

// A day on which an instrument was listed is `no_trading` until a row is entered for it. Then it's
// `traded`, even if the row has 0 trades.
pub type Ledger {
  pub readonly trading_days: Calendar,
  pub readonly instruments: List<Instrument>,
  position_of: Map<Text, Size>,
  place_of: Map<Slot, Place>,

  // Every row that wasn't refused, including those that were passed over.
  pub readonly rows: ProofOnly<List<ExportRow>>,
}
  claim every instrument in @instruments { instrument.days.size == @trading_days.dates.size }
  claim every at, instrument in @instruments { @position_of.get(instrument.name) == at }
  claim every name, at in @position_of { at < @instruments.size and @instruments[at].name == name }
  claim every i, instrument in @instruments {
    every at, day in instrument.days {
      @place_of.has(Slot { instrument: i, day: at }) == (day is :traded(_))
    }
  }

  // Every trade in the period is counted exactly once, for its own instrument.
  claim every instrument in @instruments {
    total_trades(instrument.days) == trades_in_period(@rows, instrument.name, @trading_days)
  }

  claim every row in @rows {
    if row.trades > 0 and @trading_days.spans(row.date) {
      any instrument in @instruments { instrument.name == row.instrument }
    }
  }

pub spec fn trades_in_period(rows: [ExportRow], name: Str, trading_days: Calendar) -> Int {
  rows.sum(row => if row.instrument == name and trading_days.spans(row.date) {
    Int(row.trades)
  } else {
    0
  })
}

// Whether they're the same instruments, listed on the same days, whatever their trades.
pub spec fn same_listings(before: [Instrument], after: [Instrument]) -> Bool {
  before.size == after.size and every i in 0..before.size { same_listing(before[i], after[i]) }
}

pub spec fn same_listing(a: Instrument, b: Instrument) -> Bool {
  a.name == b.name
    and a.price == b.price
    and a.old_band == b.old_band
    and a.old_tick == b.old_tick
    and days_in_period(a.days) == days_in_period(b.days)
    and a.days.size == b.days.size
    and every at in 0..a.days.size { (a.days[at] is :not_listed) == (b.days[at] is :not_listed) }
}

// Whether the instrument has the calendar's days, and no trades yet.
pub spec fn is_blank(instrument: Instrument, trading_days: Calendar) -> Bool {
  instrument.days.size == trading_days.dates.size
    and every day in instrument.days { day is not :traded(_) }
}

pub fn Ledger.new(take trading_days: Calendar, take instruments: List<Instrument>) -> Ledger {
  proved require instruments.all_distinct(instrument => instrument.name)
  proved require every instrument in instruments { is_blank(instrument, trading_days) }
  claim result.trading_days.dates == trading_days.dates and result.instruments == instruments
  claim result.rows.size == 0

  var position_of = Map<Text, Size>()
  for at, instrument in instruments { position_of[instrument.name] = at }

  Ledger { trading_days, instruments, position_of, place_of: Map(), rows: proof_only([]) }
}

// Whether these are the positions of the row's instrument and date, and it was listed that day.
spec fn Ledger.belongs_in(self, row: ExportRow, instrument: Int, day: Int) -> Bool {
  0 <= instrument < @instruments.size
    and 0 <= day < @trading_days.dates.size
    and @instruments[instrument].name == row.instrument
    and @trading_days.dates[day] == row.date
    and @instruments[instrument].days[day] is not :not_listed
}

spec fn Ledger.is_stray(self, row: ExportRow) -> Bool {
  every i in 0..@instruments.size {
    every at in 0..@trading_days.dates.size { not @belongs_in(row, i, at) }
  }
}

fn Ledger.slot_for(self, row: ExportRow) -> Slot {
  claim fails == @is_stray(row)
  claim if succeeds { @belongs_in(row, result.instrument, result.day) }

  instrument = @position_of.get(row.instrument) else fail Stray.unknown_instrument
  day = @trading_days.position(row.date) else fail Stray.not_a_trading_day
  if @instruments[instrument].days[day] is :not_listed { fail Stray.not_listed }
  Slot { instrument, day }
}

pub fn Ledger.enter(edit self, row: ExportRow, place: Place) {
  claim if succeeds { @rows == old @rows + [row] }
  claim @trading_days.dates == old @trading_days.dates
  claim same_listings(old @instruments, @instruments)

  // A row outside the period is passed over, and so is a stray one unless it has trades.
  claim if (old self).is_stray(row) { fails == (row.trades > 0 and @trading_days.spans(row.date)) }

  // Any other row is refused just if its day already has one. No other day changes.
  claim every i, instrument in old @instruments {
    every at, day in instrument.days {
      if (old self).belongs_in(row, i, at) {
        fails == (day is :traded(_)) and (fails or @instruments[i].days[at] == :traded(row.trades))
      } else {
        @instruments[i].days[at] == day
      }
    }
  }

  if @slot_to_fill(row) is some(slot) {
    @place_of[slot] = place
    @instruments[slot.instrument].days[slot.day] = :traded(row.trades)
  }

  @rows = proof_only(@rows + [row])
}

// Returns none for a row that's passed over.
fn Ledger.slot_to_fill(self, row: ExportRow) -> Slot? {
  if not @trading_days.spans(row.date) { return none }
  slot = @slot_for(row) catch stray {
    if row.trades == 0 { return none }  // Exports are padded with such rows.
    fail stray
  }

  if @place_of.get(slot) is some(earlier) { fail Repeat { earlier } }
  slot
}

spec fn Ledger.is_missing(self, at: Int) -> Bool {
  0 <= at < @trading_days.dates.size
    and (any instrument in @instruments { instrument.days[at] is not :not_listed })
    and every instrument in @instruments { instrument.days[at] is not :traded(_) }
}

// Returns the earliest day on which some instrument was listed, but no row has been entered.
pub fn Ledger.missing_day(self) -> Date? {
  claim every at, date in @trading_days.dates {
    if @is_missing(at) { result is some(found) and found <= date }
  }

  claim if result is some(found) {
    any at, date in @trading_days.dates { date == found and @is_missing(at) }
  }

  for at, date in @trading_days.dates {
    if @instruments.any(instrument => instrument.days[at] is :traded(_)) { continue }
    if @instruments.any(instrument => instrument.days[at] is :no_trading) { return date }
  }

  none
}

// However their rows were ordered or split, two ledgers give an instrument the same row.
pub proof fn order_of_rows_is_ignored(a: Ledger, b: Ledger, at: Size, ticks: TickTable) {
  require a.trading_days.dates == b.trading_days.dates
  require same_listings(a.instruments, b.instruments), at < a.instruments.size
  require is_permutation(a.rows, b.rows)

  claim review.review(a.instruments[at], ticks) == review.review(b.instruments[at], ticks)
}
