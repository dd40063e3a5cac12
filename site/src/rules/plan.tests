import ./fixtures { add_sunny_season, months, over, two_seasons, plain_home, plain_timer, stroke }

// It's written out as the page used to write it, so that it doesn't follow a change of type.
test "a plan from before there were seasons opens as All year" {
  half_hours =
    List.filled_by(336, slot => `{"use":500,"sun":` + "{slot}" + `,"price":9,"export_price":-2}`)
  modes = List.filled_by(336, slot => Text(if slot % 48 < 8 { `"charge"` } else { `"supply"` }))
  opened = json.decode<Plan>(
    [
      Text(`{"home":{"battery":{"capacity":5000,"reserve_percent":20,"charge_watts":2000,`),
      `"supply_watts":2000,"efficiency_percent":80,"stores_sun_on_hold":false},"week":[`,
      half_hours.join(","),
      `]},"timer":{"window_count":2,"day_choice":"every_day","can_cross_midnight":true,`,
      `"idle_mode":"supply"},"painting":[`,
      modes.join(","),
      `],"currency":"euro"}`,
    ].join("")
  )

  expect (opened.battery, opened.timer) == (plain_home().battery, plain_timer)
  expect opened.currency == :euro and opened.seasons.map(each => each.name) == ["All year"]
  expect opened.seasons[0].week[335]
    == Conditions { use: 500, sun: 335, price: 9, export_price: -2 }
  expect opened.seasons[0].painting == over(:supply, [stroke(:charge, 0, 8)])
}

test "a name is trimmed, and has 1 to 20 characters as she'd count them" {
  var plan = two_seasons()
  for (typed, kept) in [
    (Text("\u{a0} Dark months\t"), Text("Dark months")),
    ("WINTER", "WINTER"),
    ("x".repeat(20), "x".repeat(20)),
    ("e\u{301}".repeat(20), "e\u{301}".repeat(20)),
  ] {
    plan.rename_season(0, typed)
    expect plan.seasons[0].name == kept
  }

  expect plan.rename_season(0, "x".repeat(21)) fails Refusal.long_name
  expect plan.rename_season(0, " \u{3000}") fails Refusal.no_name
  plan.rename_season(1, "Été")
  expect plan.rename_season(0, " e\u{301}TÉ ") fails Refusal.name_is_taken("Été")
}

test "a new season needs a month, can't take another's last, and can't be the fifth" {
  var plan = two_seasons()
  expect plan.add_season(1, "Spring", months([])) fails Refusal.no_months
  expect plan.add_season(0, "Spring", months([4, 5, 6, 7, 8, 9])) fails Refusal.left_without_months(
    "Summer"
  )
  expect plan == two_seasons()
  plan.add_season(1, "Spring", months([4, 5]))
  plan.add_season(0, "Autumn", months([9, 10]))
  expect plan.calendar == [0, 0, 0, 2, 2, 1, 1, 1, 3, 3, 0, 0]
  expect plan.homes().map(home => home.week[24].sun) == [0, 1500, 1500, 0]
  expect plan.add_season(0, "Yule", months([12])) fails Refusal.too_many
}

test "a removed season's months go to its heir, and the others keep theirs" {
  var plan = two_seasons()
  add_sunny_season(edit plan, "Spring", [3, 4], 800)
  plan.remove_season(0, 2)
  expect plan.seasons.map(each => each.name) == ["Summer", "Spring"]
  expect plan.calendar == [1, 1, 1, 1, 0, 0, 0, 0, 0, 1, 1, 1]
}

test "seasons are saved and read back, unless the text breaks one of their rules" {
  good = json.encode(two_seasons())
  expect json.try_decode<Plan>(good) == two_seasons()
  calendar = "[0,0,0,0,1,1,1,1,1,0,0,0]"
  for (right, wrong) in [
    (`"Summer"`, `"WINTER"`),
    (`"Summer"`, `""`),
    (`"Summer"`, `"Summer "`),
    (`"Summer"`, `"A very long hot summer"`),
    (`"id":1`, `"id":0`),
    (calendar, "[0,0,0,0,0,0,0,0,0,0,0,0]"),
    (calendar, "[0,0,0,0,1,1,1,1,1,0,0,2]"),
    (calendar, "[0,0,0,0,1,1,1,1,1,0,0]"),
  ] {
    expect good.contains(right) and json.try_decode<Plan>(good.replace(right, wrong)) is none
  }
}
