// Returns what's wrong with a condition, or "" if it's accepted.
fn mistake(text: Str) -> Text {
  _ = Condition.parse(text) catch e { return e.message }
  ""
}

test "an unknown field is refused wherever it is" {
  text = each("prise > 1", "false and 1 < prise", "not prise = null", "prise in ()", "prise")
  expect mistake(text).starts_with("there's no field named prise. The fields are instrument, price")
}

test "values of different kinds can't be compared" {
  expect mistake(`new_band = "unrated"`) == "new_band (a number) can't be compared with text"
  expect mistake(`price in (1, "2")`) == "price (a number) can't be compared with text"
  expect mistake("true or price") == "price (a number) can't be compared with true or false"
  expect mistake("price contains 1") == "contains needs text, and not price (a number)"
  expect mistake("days > 2026-10-01") == "no field is a date or a time"
}

test "a row has no related rows" {
  expect mistake("price.close > 1") == "a dot can't follow price"
  expect mistake("^price > 1") == "it's nested too deeply, or has a ^"
}

const operands: List<Text> = [
  "instrument",
  "price",
  "days",
  "average",
  "old_band",
  "new_band",
  "old_tick",
  "new_tick",
  "band_changed",
  "tick_changed",
  "unrated",
  "1",
  "-2.5",
  "1e999",
  `"a"`,
  "true",
  "null",
  "2026-10-01",
  "^price",
]

test "every comparison that's accepted can be decided for any row" (row: Row) {
  for left in operands {
    for operator in ["=", "!=", "<", ">=", "contains", "starts_with", "like", "not in"] {
      for right in operands {
        text = if operator == "not in" {
          "{left} not in ({right})"
        } else {
          "{left} {operator} {right}"
        }

        condition = Condition.parse(text) catch _ { continue }
        _ = condition.is_met_by(row)
      }
    }
  }
}

test "a deeply nested condition is decided or refused" {
  row = Row { name: "A", price: none, day_count: 0, old_band: none, old_tick: none, rating: none }
  for depth in 0..300 {
    text = "days = 1 or days = 0 and not (".repeat(depth) + "days != 1" + ")".repeat(depth)
    condition = Condition.parse(text) catch _ {
      expect depth > 5
      continue
    }

    expect condition.is_met_by(row) == (depth % 2 == 0)
  }
}

test "a condition sees a row's numbers exactly" (row: Row) {
  var facts: List<Text> = ["days = {row.day_count}"]
  if row.price is some(price) { facts.push("price = {price.text()}") }
  if row.old_band is some(band) { facts.push("old_band = {band}") }
  if row.old_tick is some(tick) { facts.push("old_tick = {tick.text()}") }
  if row.rating is some(rating) {
    facts.push("average = {rating.average.text()}")
    facts.push("new_band = {rating.band}")
    facts.push("new_tick = {rating.tick.text()}")
  }

  for fact in facts { expect Condition.parse(fact).is_met_by(row) }
}
