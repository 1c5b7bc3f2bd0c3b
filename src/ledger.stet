// Enters the rows of the daily trades exports in the instruments' days.
import time { Date }
import ./calendar { Calendar }
import ./names { holds_name, is_listed_as, is_listed_on, is_named }
import ./review { Instrument, days_in_period, total_trades }
import ./tick_table { TickTable }

pub data ExportRow { date: Date, instrument: Text, trades: u32 }

// Where a row is. Exports are counted from 0, in the order that they were given.
pub data Place { export: Size, line: Size }

// Why a row in the period has no day to go in.
pub type Stray =
  | unknown_instrument
  | wrong_name(renamed_on: Date)
  | not_a_trading_day
  | not_listed
  | shared_name(first: Size, second: Size)  // Both these instruments had the name on that day.

pub data Repeat { earlier: Place }

// The rows that have trades, but were passed over for being dated outside the period.
pub data Outside { row_count: Int, earliest: Date, latest: Date }

// Positions in the instruments, and in the calendar.
data Slot { instrument: Size, day: Size }

// A day on which an instrument was listed is `no_trading` until a row is entered for it. Then it's
// `traded`, even if the row has 0 trades.
pub type Ledger {
  pub readonly trading_days: Calendar,
  pub readonly instruments: List<Instrument>,
  position_of: Map<Text, Size>,

  // For each name in a renaming, the instruments that have it as their present or former name.
  // Other names are left out, since `position_of` finds their one instrument more quickly.
  users_of: Map<Text, List<Size>>,
  place_of: Map<Slot, Place>,
  pub readonly outside: Outside? = none,

  // Every row that wasn't refused, including those that were passed over.
  pub readonly rows: ProofOnly<List<ExportRow>>,
}
  claim every instrument in @instruments { instrument.days.size == @trading_days.dates.size }
  claim every at, instrument in @instruments { @position_of.get(instrument.name) == at }
  claim every name, at in @position_of { at < @instruments.size and @instruments[at].name == name }
  claim every at, instrument in @instruments { is_found_by_its_names(instrument, at, @users_of) }
  claim every _, users in @users_of {
    every at in users { at < @instruments.size }
  }

  claim every i, instrument in @instruments {
    every at, day in instrument.days {
      @place_of.has(Slot { instrument: i, day: at }) == (day is :traded(_))
    }
  }

  // Every trade in the period is counted exactly once, for its own instrument.
  claim every instrument in @instruments {
    total_trades(instrument.days) == own_trades(instrument, @rows, @trading_days)
  }

  claim every row in @rows {
    if row.trades > 0 and @trading_days.spans(row.date) {
      has_one_owner(row, @instruments, @trading_days)
    }
  }

  // Every other trade is in a row that `outside` covers.
  claim sums_up_trades_outside(@outside, @rows, @trading_days)

pub spec fn has_trades_outside(row: ExportRow, trading_days: Calendar) -> Bool {
  row.trades > 0 and not trading_days.spans(row.date)
}

// Whether `outside` has the count, and the first and last dates, that the warning has to give.
spec fn sums_up_trades_outside(
  outside: Outside?,
  rows: [ExportRow],
  trading_days: Calendar,
) -> Bool {
  dates = rows.filter(row => has_trades_outside(row, trading_days)).map(row => row.date)
  match outside {
    none => dates.size == 0
    some(Outside { row_count, earliest, latest }) => row_count == dates.size
      and dates.has(earliest)
      and dates.has(latest)
      and every date in dates { earliest <= date <= latest }
  }
}

// Whether both names of a renamed instrument have a list of users, so that a row under either one
// is matched by its date too.
spec fn has_lists_for_renaming(instrument: Instrument, users_of: Map<Text, List<Size>>) -> Bool {
  if instrument.renaming is some(renaming) {
    users_of.has(instrument.name) and users_of.has(renaming.former_name)
  }
}

// Whether the instrument, whose position is `at`, is in the list of each of its names that has one.
// So looking up a row's name misses no instrument that could own the row.
spec fn is_found_by_its_names(
  instrument: Instrument,
  at: Int,
  users_of: Map<Text, List<Size>>,
) -> Bool {
  has_lists_for_renaming(instrument, users_of)
    and (if users_of.get(instrument.name) is some(users) { users.has(at) })
    and if instrument.renaming is some(renaming) { users_of[renaming.former_name].has(at) }
}

pub spec fn owns(instrument: Instrument, row: ExportRow, trading_days: Calendar) -> Bool {
  is_listed_as(instrument, row.instrument, row.date, trading_days)
}

spec fn has_one_owner(row: ExportRow, instruments: [Instrument], trading_days: Calendar) -> Bool {
  any i in 0..instruments.size {
    every j in 0..instruments.size { owns(instruments[j], row, trading_days) == (j == i) }
  }
}

pub spec fn own_trades(instrument: Instrument, rows: [ExportRow], trading_days: Calendar) -> Int {
  rows.sum(row => own_share(instrument, row, trading_days))
}

pub spec fn own_share(instrument: Instrument, row: ExportRow, trading_days: Calendar) -> Int {
  if owns(instrument, row, trading_days) { Int(row.trades) } else { 0 }
}

// Whether they're the same instruments, listed on the same days, whatever their trades.
pub spec fn same_listings(before: [Instrument], after: [Instrument]) -> Bool {
  before.size == after.size and every i in 0..before.size { same_listing(before[i], after[i]) }
}

pub spec fn same_listing(a: Instrument, b: Instrument) -> Bool {
  a.name == b.name
    and a.renaming == b.renaming
    and a.price == b.price
    and a.old_band == b.old_band
    and a.old_tick == b.old_tick
    and days_in_period(a.days) == days_in_period(b.days)
    and a.days.size == b.days.size
    and every at in 0..a.days.size { (a.days[at] is :not_listed) == (b.days[at] is :not_listed) }
}

// Whether the instrument has the calendar's days, and no trades yet.
pub spec fn is_blank(instrument: Instrument, trading_days: Calendar) -> Bool {
  instrument.days.size == trading_days.dates.size
    and every day in instrument.days { day is not :traded(_) }
}

pub fn Ledger.new(take trading_days: Calendar, take instruments: List<Instrument>) -> Ledger {
  proved require instruments.all_distinct(instrument => instrument.name)
  proved require every instrument in instruments { is_blank(instrument, trading_days) }
  claim result.trading_days.dates == trading_days.dates and result.instruments == instruments
  claim result.rows.size == 0

  var position_of = Map<Text, Size>()
  for at, instrument in instruments { position_of[instrument.name] = at }

  users_of = users_of_renamed_names(instruments)
  Ledger { trading_days, instruments, position_of, users_of, place_of: Map(), rows: proof_only([]) }
}

fn users_of_renamed_names(instruments: [Instrument]) -> Map<Text, List<Size>> {
  claim every at, instrument in instruments { is_found_by_its_names(instrument, at, result) }
  claim every _, users in result {
    every at in users { at < instruments.size }
  }

  var users_of = Map<Text, List<Size>>()
  for at, instrument in instruments {
    invariant every _, users in users_of { users.size == 0 }
    invariant every i in 0..at { has_lists_for_renaming(instruments[i], users_of) }

    renaming = instrument.renaming else continue
    users_of[instrument.name] = []
    users_of[renaming.former_name] = []
  }

  for at, instrument in instruments {
    invariant every each_one in instruments { has_lists_for_renaming(each_one, users_of) }
    invariant every i in 0..at { is_found_by_its_names(instruments[i], i, users_of) }

    if edit users_of.get(instrument.name) is some(users) { users.push(at) }
    if instrument.renaming is some(renaming) { users_of[renaming.former_name].push(at) }
  }

  users_of
}

// Whether these are the positions of an instrument that owns the row, and of the row's date.
spec fn Ledger.belongs_in(self, row: ExportRow, instrument: Int, day: Int) -> Bool {
  0 <= instrument < @instruments.size
    and 0 <= day < @trading_days.dates.size
    and owns(@instruments[instrument], row, @trading_days)
    and @trading_days.dates[day] == row.date
}

// A row that could be either of two instruments' is stray too, since it can't count for both.
spec fn Ledger.is_stray(self, row: ExportRow) -> Bool {
  not has_one_owner(row, @instruments, @trading_days)
}

fn Ledger.slot_for(self, row: ExportRow) -> Slot {
  claim fails == @is_stray(row)
  claim if succeeds { @belongs_in(row, result.instrument, result.day) }

  if @users_of.get(row.instrument) is some(users) { return @slot_among(row, users) }

  // The name is in no renaming, so at most one instrument has it, and has it on every date.
  instrument = @position_of.get(row.instrument) else fail Stray.unknown_instrument
  day = @trading_days.position(row.date) else fail Stray.not_a_trading_day
  if not @is_listed(instrument, day) { fail Stray.not_listed }
  Slot { instrument, day }
}

fn Ledger.slot_among(self, row: ExportRow, users: [Size]) -> Slot {
  proved require every at in users { at < @instruments.size }
  proved require every at, instrument in @instruments {
    if is_named(instrument, row.instrument, row.date) { users.has(at) }
  }

  claim fails == @is_stray(row)
  claim if succeeds { @belongs_in(row, result.instrument, result.day) }

  day = @trading_days.position(row.date) else fail @why_stray(row, users, none)
  owner = users.first_where(at => holds_name(@instruments[at], row.instrument, day, @trading_days))
    else fail @why_stray(row, users, day)

  rival = users.first_where(at => {
    at != owner and holds_name(@instruments[at], row.instrument, day, @trading_days)
  })

  if rival is some(other) { fail Stray.shared_name(owner, other) }
  Slot { instrument: owner, day }
}

fn Ledger.is_listed(self, instrument: Size, day: Size) -> Bool {
  @instruments[instrument].days[day] is not :not_listed
}

// Explains a row that none of its name's users owns, by the one that it was most likely meant for.
fn Ledger.why_stray(self, row: ExportRow, users: [Size], day: Size?) -> Stray {
  meant = users.first_where(at => day is some(on) and @is_listed(at, on))
    else users.first_where(at => @instruments[at].name_on(row.date) == row.instrument)
    else users[0]

  instrument = @instruments[meant]
  if instrument.renaming is some(renaming) and instrument.name_on(row.date) != row.instrument {
    return :wrong_name(renaming.renamed_on)
  }

  if day is none { :not_a_trading_day } else { :not_listed }
}

pub fn Ledger.enter(edit self, row: ExportRow, place: Place) {
  claim if succeeds { @rows == old @rows + [row] }
  claim @trading_days.dates == old @trading_days.dates
  claim same_listings(old @instruments, @instruments)

  // A row outside the period is passed over, and so is a stray one unless it has trades.
  claim if (old self).is_stray(row) { fails == (row.trades > 0 and @trading_days.spans(row.date)) }

  // Any other row is refused just if its day already has one. No other day changes.
  claim every i, instrument in old @instruments {
    every at, day in instrument.days {
      if (old self).belongs_in(row, i, at) and not (old self).is_stray(row) {
        fails == (day is :traded(_)) and (fails or @instruments[i].days[at] == :traded(row.trades))
      } else {
        @instruments[i].days[at] == day
      }
    }
  }

  if @slot_to_fill(row) is some(slot) {
    @place_of[slot] = place
    @instruments[slot.instrument].days[slot.day] = :traded(row.trades)
  } else if row.trades > 0 {
    // In the period, a row with trades is either entered or refused.
    @outside = with_one_more(@outside, row.date)
  }

  @rows = proof_only(@rows + [row])
}

fn with_one_more(outside: Outside?, date: Date) -> Outside {
  before = outside else return Outside { row_count: 1, earliest: date, latest: date }
  Outside {
    row_count: before.row_count + 1,
    earliest: min(before.earliest, date),
    latest: max(before.latest, date),
  }
}

// Returns none for a row that's passed over.
fn Ledger.slot_to_fill(self, row: ExportRow) -> Slot? {
  if not @trading_days.spans(row.date) { return none }
  slot = @slot_for(row) catch stray {
    if row.trades == 0 { return none }  // Exports are padded with such rows.
    fail stray
  }

  if @place_of.get(slot) is some(earlier) { fail Repeat { earlier } }
  slot
}

spec fn Ledger.is_missing(self, at: Int) -> Bool {
  0 <= at < @trading_days.dates.size
    and (any instrument in @instruments { instrument.days[at] is not :not_listed })
    and every instrument in @instruments { instrument.days[at] is not :traded(_) }
}

// Returns the earliest day on which some instrument was listed, but no row has been entered.
pub fn Ledger.missing_day(self) -> Date? {
  claim every at, date in @trading_days.dates {
    if @is_missing(at) { result is some(found) and found <= date }
  }

  claim if result is some(found) {
    any at, date in @trading_days.dates { date == found and @is_missing(at) }
  }

  for at, date in @trading_days.dates {
    if @instruments.any(instrument => instrument.days[at] is :traded(_)) { continue }
    if @instruments.any(instrument => instrument.days[at] is :no_trading) { return date }
  }

  none
}

// However their rows were ordered or split, two ledgers give an instrument the same row.
pub proof fn order_of_rows_is_ignored(a: Ledger, b: Ledger, at: Size, ticks: TickTable) {
  require a.trading_days.dates == b.trading_days.dates
  require same_listings(a.instruments, b.instruments), at < a.instruments.size
  require is_permutation(a.rows, b.rows)

  claim review.review(a.instruments[at], ticks) == review.review(b.instruments[at], ticks)

  spec days = a.trading_days
  prove every row in b.rows {
    owns(a.instruments[at], row, days) == owns(b.instruments[at], row, b.trading_days)
  }

  prove own_trades(a.instruments[at], a.rows, days) == own_trades(a.instruments[at], b.rows, days)
  prove total_trades(a.instruments[at].days) == total_trades(b.instruments[at].days)
}

// A renamed instrument gets the same row as if it had always had its present name. `plain` has it
// with no renaming, and has each of its trades under the present name.
pub proof fn renaming_is_ignored(renamed: Ledger, plain: Ledger, at: Size, ticks: TickTable) {
  require renamed.trading_days.dates == plain.trading_days.dates
  require at < renamed.instruments.size, at < plain.instruments.size
  require same_listing(
    Instrument { ..renamed.instruments[at], renaming: none },
    plain.instruments[at],
  )
  require renamed.rows.size == plain.rows.size
  require every i, row in renamed.rows {
    plain.rows[i].date == row.date
      and plain.rows[i].trades == row.trades
      and if row.trades > 0
          and is_listed_on(renamed.instruments[at], row.date, renamed.trading_days) {
            (plain.rows[i].instrument == plain.instruments[at].name)
              == is_named(renamed.instruments[at], row.instrument, row.date)
          }
  }

  claim review.review(renamed.instruments[at], ticks) == review.review(plain.instruments[at], ticks)

  spec before =
    renamed.rows.map(row => own_share(renamed.instruments[at], row, renamed.trading_days))
  spec after = plain.rows.map(row => own_share(plain.instruments[at], row, plain.trading_days))
  prove before == after
}
