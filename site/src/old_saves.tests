// Plans in the form that was saved before there were seasons, or a standby.
import json
import test_tabs { css, open_tab }
import ./helpers { season_tabs, wait_for_proposal, week_costs }
import ./rules/fixtures { one_season, over, plain_timer, stroke }
import ./rules/plan { PlanV1 }

with test_tabs

test "the browser's plan from before there were seasons or a standby opens as All year" {
  old_plan = PlanV1 {
    home: one_season().home,
    timer: plain_timer,
    painting: over(:supply, [stroke(:charge, 0, 8)]),
    currency: :dollar,
  }

  text = json.encode(old_plan).replace(`,"standby_watts":0`, "")
  expect not text.contains("standby")
  tab = open_tab("/")
  tab.store(:local, "home-battery-hours", text, is_heard: false)
  tab.reload()
  wait_for_proposal(tab)
  expect season_tabs(tab) == ["All year Jan–Dec"]
  expect tab.texts(css("[aria-label='Edit Battery'] .note")) == ["20% reserve, 20% loss"]
  expect tab.texts(css("[aria-label='Edit Prices'] strong")) == ["10¢ to 40¢"]
  expect week_costs(tab) == ["$36.40", "$34.30", "$28.70"]
}
