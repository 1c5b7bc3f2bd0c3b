// The venue's table, which maps average daily trades to a band, and a band and a price to a tick.
import csv

// A higher band is a more liquid one.
pub type Band = Int where it >= 0, "can't be negative"

// Thresholds and averages have the same number of places. An average that's been rounded down to
// them therefore reaches a threshold only if the exact average does.
pub type Hundredths = Decimal(2)
pub type TradesPerDay = Hundredths where it >= 0, "can't be negative"

pub type Amount = Decimal(8)
pub type Price = Amount where it >= 0, "can't be negative"
pub type Tick = Amount where it > 0, "must be above 0"

// A row gives only where its band and its price range start. Each ends where the next one starts,
// so a table can't have a gap or an overlap.
pub data TableRow { band: Band, min_trades: TradesPerDay, min_price: Price, tick: Tick }

pub TableRow is csv.Csv

pub type TickTable { pub readonly rows: List<TableRow> }
  claim is_sound(@rows)

// Why some rows don't make a table.
pub type Flaw =
  | two_thresholds(band: Band)
  | bands_out_of_order(lower: Band, higher: Band)
  | repeated_range(band: Band, min_price: Price)
  | no_band_from_zero
  | no_range_from_zero(band: Band)

// Whether the rows give exactly one band for every average, rising with it, and exactly one tick
// for every price in each band.
pub spec fn is_sound(rows: [TableRow]) -> Bool {
  (every a in rows {
    every b in rows { (a.band < b.band) == (a.min_trades < b.min_trades) }
  })
    and (every i in 0..rows.size {
      every j in 0..i {
        rows[i].band != rows[j].band or rows[i].min_price != rows[j].min_price
      }
    })
    and (any row in rows { row.min_trades == 0 })
    and (every row in rows {
      any first in rows { first.band == row.band and first.min_price == 0 }
    })
}

// Returns the reason that two rows can't be in one table, if there is one.
fn conflict(a: TableRow, b: TableRow) -> Flaw? {
  if a.band != b.band {
    (lower, higher) = if a.band < b.band { (a, b) } else { (b, a) }
    if lower.min_trades < higher.min_trades { return none }
    return :bands_out_of_order(lower.band, higher.band)
  }

  if a.min_trades != b.min_trades { return :two_thresholds(a.band) }
  if a.min_price == b.min_price { return :repeated_range(a.band, a.min_price) }
  none
}

// The rows may be in any order.
pub fn TickTable.new(rows: [TableRow]) -> TickTable {
  claim succeeds == is_sound(rows)
  claim if succeeds { result.rows == rows }

  for at, row in rows {
    for earlier in rows[..at] {
      if conflict(earlier, row) is some(flaw) { fail flaw }
    }
  }

  if not rows.any(row => row.min_trades == 0) { fail Flaw.no_band_from_zero }
  for row in rows {
    if not rows.any(first => first.band == row.band and first.min_price == 0) {
      fail Flaw.no_range_from_zero(row.band)
    }
  }

  TickTable { rows: copy rows }
}

// Returns the highest band whose threshold the average reaches.
pub fn TickTable.band_for(self, average: TradesPerDay) -> Band {
  claim never panics
  claim any row in @rows { row.band == result }
  claim every row in @rows { (row.min_trades <= average) == (row.band <= result) }

  reached = @rows.filter(row => row.min_trades <= average)
  highest = reached.max_by(row => row.band) else panic("a band starts at 0 trades")
  highest.band
}

// Whether `tick` is from the band's row whose range starts last, of those at or below `price`.
pub spec fn TickTable.gives(self, band: Band, price: Price, tick: Tick) -> Bool {
  any row in @rows {
    row.band == band and row.tick == tick and row.min_price <= price and every other in @rows {
      other.band != band or not (row.min_price < other.min_price <= price)
    }
  }
}

pub fn TickTable.tick_for(self, band: Band, price: Price) -> Tick {
  proved require any row in @rows { row.band == band }
  claim never panics
  claim @gives(band, price, result)

  // A price on a boundary takes the row that starts there.
  claim every row in @rows {
    if row.band == band and row.min_price == price { result == row.tick }
  }

  started = @rows.filter(row => row.band == band and row.min_price <= price)
  latest = started.max_by(row => row.min_price) else panic("each band has a range from 0")
  latest.tick
}
