// Reads the headings and rows of any CSV file. Each kind of file has a module beside this one.
//
// They all refuse a column that they don't know. Ignoring one would drop a day whose heading is
// mistyped from every average, or pass over an upper limit that the table's author relied on.
import csv
import decimal { Unbounded }
import format

// A mistake in a file, in words for the person who has to mend it.
pub data Mistake { message: Text }

fn Mistake.of_syntax(error: csv.ParseError) -> Mistake {
  Mistake { message: "line {error.line}: {error.kind.message()}" }
}

pub fn Mistake.in_cell(line: Int, column: Str, problem: Str) -> Mistake {
  Mistake { message: "line {line}, column {column}: {problem}" }
}

// Reads the headings, which have to include each of `required`.
pub fn open(text: Str, required: [Text]) -> csv.Reader {
  var reader = csv.named_reader(text, ',') catch e { fail Mistake.of_syntax(e) }
  reader.rename_columns(name => name.trim().lower_ascii()) catch e { fail Mistake.of_syntax(e) }
  if required.first_where(name => not reader.names.has(name)) is some(missing) {
    fail Mistake { message: "there's no column named {missing}" }
  }

  reader
}

pub fn refuse_unknown(headings: [Text], known: [Text]) {
  if headings.first_where(name => not known.has(name)) is some(unknown) {
    fail Mistake { message: "the heading \"{unknown}\" isn't one of {known.join(", ")}" }
  }
}

// Returns none after the last row.
pub fn next_record<T: csv.Csv + Owned>(edit reader: csv.Reader) -> T? {
  has_row = reader.next() catch e { fail Mistake.of_syntax(e) }
  if not has_row { return none }
  decode<T>(reader)
}

// Reads the current row. A column in `allow_missing` that the file lacks is taken as empty.
pub fn decode<T: csv.Csv + Owned>(reader: csv.Reader, allow_missing: [Str] = []) -> T {
  reader.decode<T>(csv.RecordOptions { trim_cells: true, allow_missing }) catch e {
    fail Mistake.in_cell(e.line, e.column, decimal_problem<T>(reader, e.column) else "{e.message}")
  }
}

// The CSV library blames the decimal places for every decimal that it can't read. This returns the
// reason where it's something else.
fn decimal_problem<T: csv.Csv>(reader: csv.Reader, column: Str) -> Text? {
  decimal_type = try decimal_type_of<T>(column)
  cell = (try reader.get(column)).trim().lower_ascii()
  number = try Unbounded.read(cell)

  // The library accepts only a minus sign and up to three digits, as in 1E-05.
  if cell.cut('e').1 is some(exponent) and not (exponent.starts_with("-") and exponent.size <= 4) {
    return "this exponent isn't accepted, so write the number in plain digits"
  }

  limit = decimal_type.largest
  if number.compare(limit) > 0 { return "is too large: the limit is {limit}" }
  if number.is_negative { return decimal_type.sign_rule }
  none
}

// `sign_rule` is the message of the type's `where`. No decimal in these files may be negative.
data DecimalType { largest: Unbounded, sign_rule: Text }

// Looks up the type of T's field for this column. Returns none unless it's a decimal with a
// `where`.
fn decimal_type_of<T: csv.Csv>(column: Str) -> DecimalType? {
  :record(fields) = format.layout<T, csv.Format>.shape(:rules) else return none
  field = try fields.first_where(field => field.name == column)
  :checked(:decimal(places), some(rule)) | :optional(:checked(:decimal(places), some(rule))) =
    field.shape else return none
  largest = Unbounded.read("{Int.max_value()}e-{places}") else panic("it's a number")
  DecimalType { largest, sign_rule: rule.message }
}
