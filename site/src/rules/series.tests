import ./fixtures { plain_home }
import ./week

test "setting a period changes only that series in those half hours" (series: Series) {
  var home = plain_home()
  series.set_period(edit home.week, week.between(week.weekend, 47, 1), 777)
  changed = List
    .filled_by(week_size, slot => slot)
    .filter(slot => home.week[slot] != plain_home().week[slot])
  expect changed == [0, 287, 288, 335]
  for other in Series.all { expect (other.at(home.week[0]) == 777) == (other == series) }
}

test "scaling reaches the total exactly, and keeps the shape" (total: u16) {
  var home = plain_home()
  home.week[5].use = 0
  Series.use.scale(edit home.week, total)
  expect Series.use.amounts(home.week).sum() == total
  expect home.week[5].use == 0
}

test "a week of nothing can't be scaled up, and nor can a half hour pass its limit" {
  var home = plain_home()
  expect Series.sun.scale(edit home.week, 1000) fails :no_shape
  Series.sun.scale(edit home.week, 0)
  home.week[24].sun = 1
  expect Series.sun.scale(edit home.week, 25_001) fails :too_large
  expect Series.sun.scale(edit home.week, Int.max_value()) fails :too_large
  expect home.week[24].sun == 1
}
