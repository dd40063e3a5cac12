// Plans in the form that was saved before there were seasons. No other page test uses that form.
import json
import test_tabs { css, open_tab }
import ./helpers {
  choose_from_menu, open_file, open_plan, plan_key, saved_plan, season_tabs, wait_for_proposal,
  week_costs,
}
import ./rules/fixtures { one_season, over, plain_plan, plain_timer, stroke }
import ./rules/plan { Plan, PlanV1 }

with test_tabs

// A plan of one season as the page then saved it, which was also before there was a standby.
fn old_text(plan: Plan) -> Text {
  old_plan = PlanV1 {
    home: plan.home(0),
    timer: plan.timer,
    painting: plan.paintings()[0],
    currency: plan.currency,
  }

  text = json.encode(old_plan).replace(`,"standby_watts":0`, "")
  expect not text.contains("standby") and not text.contains("seasons")
  text
}

// No part of it is the same as the example's.
fn in_dollars() -> Plan {
  var plan = one_season()
  (plan.timer, plan.currency) = (plain_timer, :dollar)
  plan.set_painting(0, over(:supply, [stroke(:charge, 0, 8)]))
  plan
}

test "an old plan in the browser opens as All year, with no standby" {
  tab = open_tab("/")
  tab.store(:local, plan_key, old_text(in_dollars()), is_heard: false)
  tab.reload()
  wait_for_proposal(tab)
  expect season_tabs(tab) == ["All year Jan–Dec"]
  expect tab.texts(css("[aria-label='Edit Battery'] .note")) == ["20% reserve, 20% loss"]
  expect tab.texts(css("[aria-label='Edit Prices'] strong")) == ["10¢ to 40¢"]
  expect week_costs(tab) == ["$36.40", "$34.30", "$28.70"]
}

test "so does one that's saved by a tab which still has the old page" {
  tab = open_tab("/")
  tab.store(:local, plan_key, old_text(in_dollars()))
  wait_for_proposal(tab)
  expect week_costs(tab) == ["$36.40", "$34.30", "$28.70"]
}

test "an old file opens with every figure as it was, and is kept in today's form" {
  var plan = in_dollars()
  edit battery = plan.battery
  (battery.capacity, battery.charge_watts, battery.supply_watts) = (9984, 2496, 3333)
  tab = open_tab("/")
  choose_from_menu(tab, "Open a file…")
  open_file(tab, old_text(plan))
  expect season_tabs(tab) == ["All year Jan–Dec"] and saved_plan(tab) == plan
  expect (tab.stored(:local, plan_key) else "").contains("seasons")
}

test "an old file that breaks a limit changes nothing" {
  tab = open_plan(plain_plan([]))
  good = old_text(plain_plan([]))
  choose_from_menu(tab, "Open a file…")
  for text in [
    good.replace(`"efficiency_percent":80`, `"efficiency_percent":120`),
    good.replace(`"idle_mode":"supply"`, `"idle_mode":"charge"`),
    good.replace(`["supply",`, "["),
  ] {
    open_file(tab, text)
    expect tab.is_visible("That isn’t a plan from this page, so nothing was changed.")
  }

  tab.click("Close")
  expect tab.is_disabled("Undo")
}
