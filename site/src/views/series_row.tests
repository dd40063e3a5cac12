// What the grid is told about a row whose Monday has this amount, if anything.
fn problem(series: Series, thousandths: Int) -> Text? {
  row = Row(series, false, List.filled(week.week_size, 0), 0)
  var typed = Map.of(fields.values(row), field => (field.name, field.text))
  typed["mon"] = "{Amount { thousandths }}"
  fields.inspect<Row>(typed)[0].problem.map(it => "{it}")
}

test "a row takes just what its series allows, and its refusal gives that range" (series: Series) {
  for amount in [series.lowest(), series.highest()] { expect problem(series, amount) is none }
  for amount in [series.lowest() - 1, series.highest() + 1] {
    expect problem(series, amount)
      == if series.is_price {
        "Enter a price {wording.range(series)}."
      } else {
        "Enter {wording.range(series)} kWh per half hour."
      }
  }
}
