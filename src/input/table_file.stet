// Reads the tick table.
import csv
import ../tick_table { Flaw, TableRow, TickTable }
import ./csv_file { Mistake, next_record, open, refuse_unknown }

pub fn read_table(text: Str) -> TickTable {
  columns = csv.column_names<TableRow>()
  var reader = open(text, columns)
  refuse_unknown(reader.names, columns)

  var rows = List<TableRow>()
  while next_record<TableRow>(edit reader) is some(row) { rows.push(row) }
  TickTable(rows) catch flaw { fail Mistake { message: describe(flaw) } }
}

fn describe(flaw: Flaw) -> Text {
  match flaw {
    :two_thresholds(band) => "the rows of band {band} don't all have the same min_trades"
    :bands_out_of_order(lower, higher) =>
      "band {higher} must have a higher min_trades than band {lower}"
    :repeated_range(band, price) =>
      "band {band} has two rows with min_price {price.text().without_trailing_zeros()}"
    :no_band_from_zero => "the lowest band must have min_trades 0"
    :no_range_from_zero(band) => "band {band} needs a row with min_price 0"
  }
}
