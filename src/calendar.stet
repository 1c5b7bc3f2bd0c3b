// The venue's trading days, which state the period of a review.
import time { Date }

pub type Calendar { pub readonly dates: List<Date>, line_of: Map<Date, Int> }

// `line_of` has each trading day, in any order, with its line in the file. Returns none if it's
// empty.
pub fn Calendar.of(take line_of: Map<Date, Int>) -> Calendar? {
  if line_of.is_empty() { return none }
  Calendar { dates: line_of.keys().sorted(), line_of }
}

// Whether the date is in the period, even if it isn't a trading day.
pub fn Calendar.spans(self, date: Date) -> Bool { @dates[0] <= date <= @dates[@dates.size - 1] }

// Returns the date's position in `dates`, or none if it isn't a trading day.
pub fn Calendar.position(self, date: Date) -> Size? {
  at = @dates.partition_point(day => day < date)
  if @dates.get(at) == date { at } else { none }
}

pub fn Calendar.line(self, date: Date) -> Int { @line_of[date] }
