import ./battery { Battery }
import ./fixtures { over, plain_home }
import ./home { Conditions }
import ./ledger
import ./painting { Stroke }

test "the quick price is the ledger's" (
  battery: Battery,
  pattern: [Conditions; 5],
  background: Mode,
  strokes: List<Stroke>,
) {
  var home = Home { battery, week: [pattern[0]; week_size] }
  for slot in 0..week_size { home.week[slot] = pattern[slot / 3 % 5] }
  painting = over(background, strokes)
  expect Pricer(home).cost(painting) == ledger.follow(home, painting).cost
}

// Amounts this small are close to the standby, so the battery hovers about its limits.
test "the quick price is the ledger's when standby is most of the use" (
  battery: Battery,
  amounts: [(u8, u8); 5],
  background: Mode,
  strokes: List<Stroke>,
) {
  var home = Home { ..plain_home(), battery }
  for slot in 0..week_size {
    (use, sun) = amounts[slot / 3 % 5]
    (home.week[slot].use, home.week[slot].sun) = (use, sun)
  }

  painting = over(background, strokes)
  expect Pricer(home).cost(painting) == ledger.follow(home, painting).cost
}
