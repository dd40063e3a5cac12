import ./fixtures { over, plain_home, plain_timer, stroke }

// It's written out as the page used to write it, so that it doesn't follow a change of type.
test "a plan from before there were seasons opens as All year" {
  half_hours =
    List.filled_by(336, slot => `{"use":500,"sun":` + "{slot}" + `,"price":9,"export_price":-2}`)
  modes = List.filled_by(336, slot => Text(if slot % 48 < 8 { `"charge"` } else { `"supply"` }))
  opened = json.decode<Plan>(
    [
      Text(`{"home":{"battery":{"capacity":5000,"reserve_percent":20,"charge_watts":2000,`),
      `"supply_watts":2000,"efficiency_percent":80,"stores_sun_on_hold":false},"week":[`,
      half_hours.join(","),
      `]},"timer":{"window_count":2,"day_choice":"every_day","can_cross_midnight":true,`,
      `"idle_mode":"supply"},"painting":[`,
      modes.join(","),
      `],"currency":"euro"}`,
    ].join("")
  )

  expect (opened.battery, opened.timer) == (plain_home().battery, plain_timer)
  expect opened.currency == :euro and opened.seasons.map(each => each.name) == ["All year"]
  expect opened.seasons[0].week[335]
    == Conditions { use: 500, sun: 335, price: 9, export_price: -2 }
  expect opened.seasons[0].painting == over(:supply, [stroke(:charge, 0, 8)])
}
