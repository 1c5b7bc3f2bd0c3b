// Reads the calendar of trading days.
import csv
import time { Date }
import ../calendar { Calendar }
import ./csv_file { Mistake, next_record, open, refuse_unknown }

data CalendarRow { date: Date }

CalendarRow is csv.Csv

pub fn read_calendar(text: Str) -> Calendar {
  columns = csv.column_names<CalendarRow>()
  var reader = open(text, columns)
  refuse_unknown(reader.names, columns)

  var line_of = Map<Date, Int>()
  while next_record<CalendarRow>(edit reader) is some(row) {
    if line_of.get(row.date) is some(earlier) {
      fail Mistake.in_cell(reader.line, "date", "{row.date} is already on line {earlier}")
    }

    line_of[row.date] = reader.line
  }

  Calendar.of(line_of) else fail Mistake { message: "the calendar has no dates" }
}
