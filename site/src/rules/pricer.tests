import ./battery { Battery }
import ./fixtures { over }
import ./home { Conditions }
import ./ledger
import ./painting { Stroke }

test "the quick price is the ledger's" (
  battery: Battery,
  pattern: [Conditions; 5],
  background: Mode,
  strokes: List<Stroke>,
) {
  var home = Home { battery, week: [pattern[0]; week_size] }
  for slot in 0..week_size { home.week[slot] = pattern[slot / 3 % 5] }
  painting = over(background, strokes)
  expect Pricer(home).cost(painting) == ledger.follow(home, painting).cost
}
