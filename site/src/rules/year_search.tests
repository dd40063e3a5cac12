import random
import ./fixtures {
  add_sunny_season, drawn_mix, least_with_one_window, over, search_year, stroke, two_seasons,
}
import ./ledger
import ./pricer { Blend }
import ./proposal { fits }

test "it finds a painting for the whole year that's no season's own" {
  var plan = two_seasons()
  add_sunny_season(edit plan, "Spring and autumn", [3, 4, 5, 9, 10, 11], 800)
  question = Question(plan)
  expect question.shares.map(share => share.months) == [3, 3, 6]
  expect question.groups() == [[0], [1], [2], [0, 1], [0, 2], [1, 2], [0, 1, 2]]

  found = search_year(plan)
  expect found.last() == over(:supply, [stroke(:charge, 27, 32)])
  expect found[..3] == plan.homes().flat_map(home => cheapest_paintings(home, plan.timer))
  expect not found[..3].has(found[6])
}

// Two to four seasons, each with its own mix of the examples.
fn mixed_shares(seed: Int) -> List<Share> {
  var rng = random.new(seed)
  List.filled_by(2 + seed % 3, _ => Share { home: drawn_mix(edit rng), months: 1 + rng.below(3) })
}

test "no single daily window suits a group of seasons 2p a week better than the one it finds" {
  set_time_limit(120s)
  shares = mixed_shares(each(0..12))
  timer = Timer { ..fixtures.plain_timer, window_count: 1 }
  leads = shares.map(share => cheapest_paintings(share.home, timer))
  best = cheapest_shared(shares, timer, leads)[0]
  blend = Blend(shares)
  cost = shares.sum(share => ledger.follow(share.home, best).cost * share.months)
  expect fits(timer, best) and blend.cost(best) == cost

  margin = 2 * ledger.penny * shares.sum(share => share.months)
  expect least_with_one_window(timer, painting => blend.cost(painting)) > cost - margin
}
