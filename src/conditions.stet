// The conditions that reviewers type to pick rows.
import decimal { Unbounded }
import filters { Comparison, Filter, Operand, Value }
import ./report { BadRequest, Field, Kind }
import ./review { Row }

// A filter that has been checked against the report's fields, so it's true or false of every row.
pub type Condition { filter: Filter }

pub fn Condition.parse(text: Str) -> Condition {
  claim if succeeds {
    filters.parse(text) returns typed and identical(result.filter, typed)
  }

  filter = filters.parse(text) catch e { fail BadRequest { message: e.public_message() } }
  if filter.paths() is none {
    fail BadRequest { message: "it's nested too deeply, or has a ^" }
  }

  check_filter(filter)
  Condition { filter }
}

// Checks every part before any row is tested. Otherwise a mistake in the second half of an `and`
// would show only in a quarter when some row met the first half.
fn check_filter(filter: Filter) {
  match filter {
    :all_of(parts) | :any_of(parts) | :none_of(parts) => for part in parts { check_filter(part) }
    :compare(left, comparison, right) => check_comparison(left, comparison, right)
    :one_of(operand, values) => {
      _ = kind_of(operand)
      for value in values { check_comparison(operand, :equal, :value(value)) }
    }
    :is_null(operand) => _ = kind_of(operand)
    :exists(name, _) => fail BadRequest { message: "a dot can't follow {name.text}" }
  }
}

fn check_comparison(left: Operand, comparison: Comparison, right: Operand) {
  (left_kind, right_kind) = (kind_of(left), kind_of(right))
  if left_kind != right_kind {
    fail BadRequest {
      message: "{describe(left, left_kind)} can't be compared with {describe(right, right_kind)}",
    }
  }

  if comparison is :contains | :starts_with | :like and left_kind is not :text {
    fail BadRequest { message: "{comparison.name} needs text, and not {describe(left, left_kind)}" }
  }
}

fn kind_of(operand: Operand) -> Kind {
  match operand {
    :field(name) => Field.named(name.text).kind
    :value(:text(_)) => :text
    :value(:int(_) | :float(_) | :decimal(_)) => :number
    :value(:bool(_)) => :flag
    :value(:date(_) | :time(_)) => fail BadRequest { message: "no field is a date or a time" }
    :value(:null) => fail BadRequest { message: "null can only follow a field and = or !=" }
  }
}

fn describe(operand: Operand, kind: Kind) -> Text {
  words = match kind {
    :text => "text"
    :number => "a number"
    :flag => "true or false"
  }

  if operand is :field(name) { "{name.text} ({words})" } else { words }
}

pub fn Condition.is_met_by(self, row: Row) -> Bool {
  @filter.evaluate(name => value_of(try Field.from_name(name.text), row), (_, _) => none)
    else panic("a checked condition is true or false")
}

fn value_of(field: Field, row: Row) -> Value {
  claim match field.cell(row) {
    :blank => result is :null
    :text(text) => result is :text(seen) and seen == text
    :number(_) => result is :decimal(_)
    :flag(flag) => result is :bool(seen) and seen == flag
  }

  match field.cell(row) {
    :blank => :null
    :text(text) => :text(text)
    :number(units) =>
      :decimal(Unbounded.read(report.number_text(units)) else panic("it's a number"))
    :flag(flag) => :bool(flag)
  }
}

pub spec fn meets_all(row: Row, conditions: [Condition]) -> Bool {
  every condition in conditions { condition.is_met_by(row) }
}

// Returns the rows that meet all of the conditions.
pub fn select(rows: [Row], conditions: [Condition]) -> List<Row> {
  claim result == rows.filter(row => meets_all(row, conditions))

  // No row is hidden from a reviewer who asked for it, none is shown twice, and no other is shown.
  claim every row in rows + result {
    result.count_of(row) == if meets_all(row, conditions) { rows.count_of(row) } else { 0 }
  }

  rows.filter(row => conditions.all(condition => condition.is_met_by(row)))
}
