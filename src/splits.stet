// Finds a renamed instrument that has been listed as two, with a row for each of its names.
import time { Date }
import ./calendar { Calendar }
import ./names { holds_name, is_listed_as }
import ./review { Instrument, Renaming }

// `renamed` and `earlier` are the positions of the two among the instruments.
pub data Split { renamed: Size, earlier: Size, former_name: Text }

// Whether `renamed` is listed only from its renaming on, and `earlier` was listed under its former
// name on a trading day before that.
pub spec fn is_split(renamed: Instrument, earlier: Instrument, trading_days: Calendar) -> Bool {
  renamed.renaming is some(renaming)
    and renaming.former_name != renamed.name
    and renamed.first_day is some(first_day)
    and renaming.renamed_on <= first_day
    and any date in trading_days.dates {
      date < renaming.renamed_on and is_listed_as(earlier, renaming.former_name, date, trading_days)
    }
}

// Returns the first in the file's order. An instrument that's listed only from its renaming on has
// no day under its former name, so it's never paired with itself.
pub fn find(instruments: [Instrument], trading_days: Calendar) -> Split? {
  claim (result is none) == every renamed in instruments {
    every earlier in instruments { not is_split(renamed, earlier, trading_days) }
  }

  claim if result is some(split) {
    is_split(instruments[split.renamed], instruments[split.earlier], trading_days)
      and every renamed in instruments[..split.renamed] {
        every earlier in instruments { not is_split(renamed, earlier, trading_days) }
      }
  }

  if instruments.all(instrument => renaming_at_start(instrument) is none) { return none }

  // Comparing every pair would be too slow for a venue that renames thousands at once.
  first_use = first_use_of_names(instruments, trading_days)
  for at, instrument in instruments {
    Renaming { former_name, renamed_on } = renaming_at_start(instrument) else continue
    if first_use.get(former_name) is some(date) and date < renamed_on {
      earlier = instruments.find_where(other => {
        earliest_use(other, former_name, trading_days) is some(day) and day < renamed_on
      }) else panic("an instrument was listed under the name on that date")

      return Split { renamed: at, earlier, former_name }
    }
  }

  none
}

// Returns the instrument's change of name, if that came on or before its first day.
fn renaming_at_start(instrument: Instrument) -> Renaming? {
  renaming = try instrument.renaming
  first_day = try instrument.first_day
  if renaming.former_name == instrument.name or first_day < renaming.renamed_on { return none }
  renaming
}

// Whether `first_use` has this name, no later than any day on which the instrument had it.
spec fn is_noted(
  instrument: Instrument,
  name: Str,
  first_use: Map<Text, Date>,
  trading_days: Calendar,
) -> Bool {
  every date in trading_days.dates {
    if is_listed_as(instrument, name, date, trading_days) {
      first_use.get(name) is some(first) and first <= date
    }
  }
}

// Returns the earliest trading day on which some instrument was listed under each name.
fn first_use_of_names(instruments: [Instrument], trading_days: Calendar) -> Map<Text, Date> {
  claim every instrument in instruments {
    every name: Text { is_noted(instrument, name, result, trading_days) }
  }

  var first_use = Map<Text, Date>()
  for at, instrument in instruments {
    invariant every i in 0..at {
      every name: Text { is_noted(instruments[i], name, first_use, trading_days) }
    }

    note_use(edit first_use, instrument, instrument.name, trading_days)
    if instrument.renaming is some(renaming) {
      note_use(edit first_use, instrument, renaming.former_name, trading_days)
    }
  }

  first_use
}

fn note_use(
  edit first_use: Map<Text, Date>,
  instrument: Instrument,
  name: Str,
  trading_days: Calendar,
) {
  date = earliest_use(instrument, name, trading_days) else return
  first_use[name] = min(first_use.get(name) else date, date)
}

// Returns the earliest trading day on which the instrument was listed under this name.
fn earliest_use(instrument: Instrument, name: Str, trading_days: Calendar) -> Date? {
  claim every date in trading_days.dates {
    if is_listed_as(instrument, name, date, trading_days) {
      result is some(first) and first <= date
    }
  }

  claim if result is some(first) { is_listed_as(instrument, name, first, trading_days) }

  for at, date in trading_days.dates {
    if holds_name(instrument, name, at, trading_days) { return date }
  }

  none
}
