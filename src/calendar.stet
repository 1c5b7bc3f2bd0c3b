// The venue's trading days, which state the period of a review.
import time { Date }

pub type Calendar { pub readonly dates: List<Date>, line_of: Map<Date, Int> }
  claim @dates.size > 0
  claim every i in 0..@dates.size {
    every j in 0..i { @dates[j] < @dates[i] }
  }

// `line_of` has each trading day, in any order, with its line in the file. Returns none if it's
// empty.
pub fn Calendar.of(take line_of: Map<Date, Int>) -> Calendar? {
  claim (result is none) == (line_of.size == 0)
  claim if result is some(made) { is_permutation(made.dates, line_of.keys()) }

  if line_of.is_empty() { return none }
  Calendar { dates: line_of.keys().sorted(), line_of }
}

pub fn Calendar.first(self) -> Date {
  claim @dates.has(result) and every day in @dates { result <= day }

  @dates[0]
}

pub fn Calendar.last(self) -> Date {
  claim @dates.has(result) and every day in @dates { day <= result }

  @dates[@dates.size - 1]
}

// Whether the date is in the period, even if it isn't a trading day.
pub fn Calendar.spans(self, date: Date) -> Bool {
  claim never panics
  claim result == ((any day in @dates { day <= date }) and any day in @dates { date <= day })

  @first() <= date <= @last()
}

// Returns the date's position in `dates`, or none if it isn't a trading day.
pub fn Calendar.position(self, date: Date) -> Size? {
  claim (result is not none) == @dates.has(date)
  claim if result is some(at) { at < @dates.size and @dates[at] == date }

  at = @dates.partition_point(day => day < date)
  if @dates.get(at) == date { at } else { none }
}

pub fn Calendar.line(self, date: Date) -> Int { @line_of[date] }
