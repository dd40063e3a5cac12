// What she's told when two of the listed windows are open at once.
import random
import test_tabs { BrowserTab, css, role }
import ./helpers { open_plan, paint_by_times, save_elsewhere }
import ./rules/fixtures { make_cheap_only_in, plain_plan, stroke }
import ./rules/week { Days, week_size }

with test_tabs

fn open_weekend_timer() -> BrowserTab {
  var plan = plain_plan([])
  plan.timer.day_choice = :week_and_weekend
  open_plan(plan)
}

fn warning(when: Str) -> Text { "Windows first overlap on {when}. Some timers refuse this." }

fn copy_windows(tab: BrowserTab) -> List<Text> {
  tab.click("Copy the windows")
  (tab.copied() else "").lines().map(line => Text(line))
}

test "a night that runs into a morning's window is marked, and the copy says so too" {
  for (nights, mornings, when) in [
    ("Mon–Fri", "Sat, Sun", "Saturday 00:00–06:00"),
    ("Sat, Sun", "Mon–Fri", "Monday 00:00–06:00"),
  ] {
    tab = open_weekend_timer()
    paint_by_times(tab, "Charge", nights, "22:00", "06:00")
    paint_by_times(tab, "Charge", mornings, "00:00", "08:00")
    expect tab.texts(css(".window-count, .window, .overlap")) == [
      "2 of 2",
      "Charge 00:00–08:00 {mornings} Overlaps another window.",
      "Charge 22:00–06:00 {nights} Overlaps another window.",
      warning(when),
    ]
    expect copy_windows(tab) == [
      "Charge 00:00–08:00, {mornings} (overlaps)",
      "Charge 22:00–06:00, {nights} (overlaps)",
      "Supply at all other times.",
      warning(when),
    ]
    tab.close()
  }
}

test "windows that only touch aren't marked" {
  tab = open_weekend_timer()
  paint_by_times(tab, "Charge", "Every day", "23:30", "05:30")
  paint_by_times(tab, "Charge", "Sat, Sun", "05:30", "08:00")
  expect tab.texts(css(".window-count, .window, .overlap"))
    == ["2 of 2", "Charge 05:30–08:00 Sat, Sun", "Charge 23:30–05:30 Every day"]
  expect copy_windows(tab) == [
    "Charge 05:30–08:00, Sat, Sun",
    "Charge 23:30–05:30, Every day",
    "Supply at all other times.",
  ]
}

test "the proposal's list has its own warning, or none" {
  // Power is 40p, or 10p while she charges, so the search can't beat her painting.
  cheap = [stroke(:charge, 44, 12, days: week.weekdays), stroke(:charge, 0, 16, days: week.weekend)]
  var plan = plain_plan(cheap)
  plan.timer.day_choice = :week_and_weekend
  tab = open_plan(plan)
  expect tab.count(css(".overlap")) == 1
  tab.click(role(:tab, "Proposal"))
  expect tab.count(css(".overlap")) == 0 and not tab.has_text(css("main"), "Overlaps")
  tab.close()

  (plan.battery.capacity, plan.battery.charge_watts) = (20_000, 1000)
  make_cheap_only_in(edit plan, cheap)
  other = open_plan(plan)
  other.click(role(:tab, "Proposal"))
  expect other.texts(css("#windows-title, .overlap"))
    == ["Proposed windows", warning("Saturday 00:00–06:00")]
  expect other.texts(css(".window")).count(text => text.contains("Overlaps")) == 2
}

const day_choices: List<(Text, Days)> = [
  ("Mon–Fri", week.weekdays),
  ("Sat, Sun", week.weekend),
  ("Every day", week.every_day),
]

// The half hours in which a timer would open, if she keyed in a row such as "Charge 22:00–06:00
// Mon–Fri".
fn keyed_in(row: Str) -> List<Int> {
  times = row.words().list()[1].split_text("–").list().map(time => {
    (time[..2].to_int() else panic("no hour")) * 2 + if time.ends_with("30") { 1 } else { 0 }
  })

  length = (times[1] - times[0] + 47) % 48 + 1
  (_, days) = day_choices.first_where(choice => row.contains(choice.0)) else panic("no days")
  var slots = List<Int>()
  for day in 0..7 {
    if days[day] {
      slots.extend(List.filled_by(length, at => (day * 48 + times[0] + at) % 336))
    }
  }

  slots
}

test "the marks and the warning are just what the listed rows would do on a timer" {
  set_time_limit(120s)
  tab = open_weekend_timer()
  var rng = random.new(1), warned = 0
  for _ in 0..60 {
    // Nights and mornings, since those are what run into each other.
    strokes = [(36, 12), (0, 6), (0, 48)].map(((first, spread)) => {
      stroke(
        :charge,
        first + rng.below(spread),
        6 + rng.below(12),
        days: day_choices[rng.below(2)].1,
      )
    })[..2 + rng.below(2)]

    var plan = plain_plan(strokes)
    (plan.timer.day_choice, plan.timer.window_count) = (:week_and_weekend, strokes.size)
    save_elsewhere(tab, plan)

    rows = tab.texts(css(".window"))
    open = rows.flat_map(keyed_in)
    shared = List.filled_by(week_size, slot => open.count(it => it == slot) > 1)
    for row in rows {
      expect row.contains("Overlaps") == keyed_in(row).any(slot => shared[slot])
    }

    warnings = tab.texts(css(".overlap"))
    expect warnings.size == if shared.has(true) { 1 } else { 0 }
    first = shared.find(true) else continue
    day = ["Monday", "Tuesday", "Wednesday", "Thursday", "Friday", "Saturday", "Sunday"][first / 48]
    expect warnings[0].contains("{day} {(first % 48 / 2).zero_pad(2)}:{first % 2 * 3}0–")
    warned += 1
  }

  expect 5 <= warned <= 55
}
