// Enters the rows of the daily trades exports in the instruments' days.
import time { Date }
import ./calendar { Calendar }
import ./review { Instrument }

pub data ExportRow { date: Date, instrument: Text, trades: u32 }

// Where a row is. Exports are counted from 0, in the order that they were given.
pub data Place { export: Size, line: Size }

// Why a row in the period has no day to go in.
pub type Stray = unknown_instrument | not_a_trading_day | not_listed

pub data Repeat { earlier: Place }

// Positions in the instruments, and in the calendar.
data Slot { instrument: Size, day: Size }

// A day on which an instrument was listed is `no_trading` until a row is entered for it. Then it's
// `traded`, even if the row has 0 trades.
pub type Ledger {
  pub readonly trading_days: Calendar,
  pub readonly instruments: List<Instrument>,
  position_of: Map<Text, Size>,
  place_of: Map<Slot, Place>,
}

// Each instrument has to have the calendar's days, and no trades yet.
pub fn Ledger.new(take trading_days: Calendar, take instruments: List<Instrument>) -> Ledger {
  var position_of = Map<Text, Size>()
  for at, instrument in instruments { position_of[instrument.name] = at }
  Ledger { trading_days, instruments, position_of, place_of: Map() }
}

fn Ledger.slot_for(self, row: ExportRow) -> Slot {
  instrument = @position_of.get(row.instrument) else fail Stray.unknown_instrument
  day = @trading_days.position(row.date) else fail Stray.not_a_trading_day
  if @instruments[instrument].days[day] is :not_listed { fail Stray.not_listed }
  Slot { instrument, day }
}

pub fn Ledger.enter(edit self, row: ExportRow, place: Place) {
  if not @trading_days.spans(row.date) { return }
  slot = @slot_for(row) catch stray {
    if row.trades == 0 { return }  // Exports are padded with such rows.
    fail stray
  }

  if @place_of.get(slot) is some(earlier) { fail Repeat { earlier } }
  @place_of[slot] = place
  @instruments[slot.instrument].days[slot.day] = :traded(row.trades)
}

// Returns the earliest day on which some instrument was listed, but no row has been entered.
pub fn Ledger.missing_day(self) -> Date? {
  for at, date in @trading_days.dates {
    if @instruments.any(instrument => instrument.days[at] is :traded(_)) { continue }
    if @instruments.any(instrument => instrument.days[at] is :no_trading) { return date }
  }

  none
}
