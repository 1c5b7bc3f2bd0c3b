// Whether an instrument was listed under a name on a day. The ledger asks this to find whose a row
// is, and splits.stet to find an instrument that has a row for each of its names.
import time { Date }
import ./calendar { Calendar }
import ./review { Instrument }

// This states the rule for the claims, and `holds_name` works it out.
pub spec fn is_listed_as(
  instrument: Instrument,
  name: Str,
  date: Date,
  trading_days: Calendar,
) -> Bool {
  is_named(instrument, name, date) and is_listed_on(instrument, date, trading_days)
}

// Whether this is the instrument's name for the date, even if it wasn't listed then.
pub spec fn is_named(instrument: Instrument, name: Str, date: Date) -> Bool {
  match instrument.renaming {
    none => name == instrument.name
    some(renaming) => (name == renaming.former_name and date < renaming.renamed_on)
      or (name == instrument.name and date >= renaming.renamed_on)
  }
}

pub spec fn is_listed_on(instrument: Instrument, date: Date, trading_days: Calendar) -> Bool {
  any at, day in trading_days.dates {
    day == date and at < instrument.days.size and instrument.days[at] is not :not_listed
  }
}

// Whether the instrument was listed under this name on the day at this position in the calendar.
pub fn holds_name(instrument: Instrument, name: Str, day: Size, trading_days: Calendar) -> Bool {
  claim if trading_days.dates.get(day) is some(date) {
    result == is_listed_as(instrument, name, date, trading_days)
  }

  instrument.days[day] is not :not_listed and instrument.name_on(trading_days.dates[day]) == name
}
