# Home Battery Hours

A web page for setting a home battery's timer. Paint the week's half hours as Charge, Hold or Supply. The page follows the stored energy, marks where the battery fills early or runs out, prices the week, and proposes a cheaper painting that fits your timer. With several seasons, it prices the year and says when it pays to change the timer. It has no server, and keeps your plan in the browser.

It's written in Stet, whose pages are experimental. It has only been tried in Chromium.

    stet run --watch                  # serves it at http://127.0.0.1:8080
    stet prove --thorough
    stet test --thorough --scripts
    stet release                      # writes the site to site/dist

## Using it

1. Open each card along the top. Prices, use and solar can be taken from an example, drawn, set by the hour, or pasted from a spreadsheet. The examples are made up.
2. Pick a brush and drag across the week. The keyboard works too, and **By times** suits a phone or a period that crosses midnight.
3. Compare your painting with the proposal, and copy the windows of the one that you like into your timer.
4. To plan the year, **Add a season** and give it its own amounts. The year's panel then offers three schedules. Choose one to see its dates and windows, and copy it or use it.

The last 100 changes can be undone, until you reload or another tab changes the plan. The **⋯** menu saves the plan to a file.

## How it reads the brief

- **The page prices the week that the battery settles into,** which starts with the charge that it ends with, since a timer repeats. There's no starting charge to enter, and no price has to be guessed for what's left over. The first weeks after a change of settings may differ.
- **One limit, from 1 to 8, covers all windows together.** A window is one mode with a start, an end and some days. You say which days the timer can pick out, whether a window can pass midnight, and whether it supplies or holds between windows.
- **Windows of one mode may overlap, so long as they're marked,** as when Friday night's Charge runs on into Saturday morning's. An overlap may be listed where other windows would have avoided it, so a timer that refuses overlaps may need more windows than the page counts.
- **Supply covers only the house.** Only spare sun is sold.
- **The search needn't start from your painting,** and doesn't. So "Nothing cheaper was found" doesn't mean that no small change to your painting would help.

## Seasons and the year

These must always hold.

- Every month belongs to exactly one season, and every season has a month.
- Every schedule fits the timer in every month, and never changes more often than it says.
- Allowing more changes never costs more. No schedule is dearer than one of its kind that you could put together from your fitting paintings and the seasons' proposals.
- A finished proposal is for the season on show, and is never dearer than a painting that the year's panel lists.
- Changing one season's amounts or painting never alters another's, unless you ask for that.

A plan has one to four seasons. Each has a name, some months, which needn't be adjacent, and its own prices, use, solar, export prices and painting. They share the battery, the timer and the currency. The example, and a plan from before there were seasons, open as one season, "All year".

- A new season is a copy of the one on show. Names are trimmed, have 1 to 20 characters, and must differ, ignoring case. An edit that breaks a rule is refused with the reason, and changes nothing.
- Each edit is one Undo step, and picking a season isn't. An Undo or a Redo that changes or brings back just one season's amounts or painting shows that season.
- A year costs the sum of its twelve months' weekly costs, in pennies as shown, times 52/12, to the nearest penny. Each season's week settles by itself.
- A schedule gives each season one painting. A change is a month whose painting differs from the month before's, and December comes before January. **Set it once** has no changes, **Twice a year** has two at most, and **As often as it pays** has any number.
- Once the schedules are ready, each season's proposal is chosen from their paintings too. So it may improve when they arrive, and may depend on the other seasons. Your painting still wins a tie, and only changes when you ask.
- Of schedules that cost the same, your own paintings win if they all fit and change seldom enough. Otherwise the one with fewer changes does.

## Standby

These must always hold.

- With a standby of 0, any painting's figures are as they were before there was one. A better search may still make proposals and schedules cheaper.
- "No battery" is the same whatever your standby is.

Standby is the power that the battery's own electronics use, a whole number from 0 to 200 W that all seasons share. The example, and a plan from before there was a standby, have 0.

- It's used in every half hour, whatever the mode, and a half hour's share is rounded up to a whole watt-hour. It counts as Losses, and not as Supplied.
- It comes from the store first, ahead of the house, and doesn't count against the power that the battery can supply.
- Charging, or storing sun, can make up for the same half hour's standby, with the usual loss and within the usual charging power. So a full battery on Charge stays full, if that power is enough.
- **Standby never takes the battery below its reserve.** What the store can't give comes from spare sun and then the grid, in any mode. That's paid for like the house's own use, with no charging loss, and stores nothing.
- Sinking to the reserve on Hold isn't marked Empty. A full battery is only marked for spare sun if it could have stored more than its standby.

## The rules that it keeps

These are proved for every battery, week, timer and painting, in site/src/rules. A proof is about the answer that a function gives. That it gives one at all, and quickly, is only tested. So is handing it the right season's figures, and showing its answer.

No proof says that a proposal or a schedule is the cheapest possible. Each is only proved to be the best choice from the paintings that fit, among yours and those that the search found. "Fits" assumes that a window lasts a day at most, and that windows of one mode may overlap.

- **Stored energy stays between the reserve and the capacity** (`follow`).
- **Losses are counted.** Each half hour's energy adds up exactly, and the battery loses its standby and its stated share of what it draws to charge, to within a watt-hour and never less (`Battery.run`).
- **Standby is never free, and turns to the store first.** It only takes sun or grid power directly in a half hour that ends at the reserve with nothing supplied, and then no more than it needs (`Battery.run`). Over a week, the battery takes in at least all of its standby and all that it supplies (`follow`).
- **Each mode does what it says.** Charge runs at full power until the battery is full, and only Charge fills it from the grid. Only Supply feeds the house, which then buys only at the reserve or beyond the battery's power. Spare sun is stored as far as there's room and power, except on a Hold that's set to leave it. Sun is never sold while anything is bought (`Battery.run`).
- **All the energy is paid for.** A half hour costs what a meter would charge for the house's use, the losses and the change in the battery, less the sun. A day and a week cost the sum of their half hours, and are rounded to the nearest penny. "No battery" is the meter's charge for the use less the sun, whatever the standby (ledger.stet).
- **Draining the battery can't pass as a saving.** Every week that's priced ends with the charge that it started with, and the house gets no more from the battery than went in, less the losses (`follow`).
- **A proposal never uses more windows than the timer holds,** nor days or a midnight that it can't be set to, and those windows give exactly the proposed painting (`Proposal`). The search isn't proved. Each painting that it suggests is checked on every call, and it's proved that only one which passes can be proposed.
- **Your painting is read as fitting exactly when the timer can be set to it,** by any choice of windows (`fits`, `Timer.accepts`). If a timer like yours could run it with more windows, up to 8, you're told the fewest that would do (`windows_for`). You're only told "More than 8" if no 8 windows give it (`count_is_never_overstated`). If your timer can't pick out its days, the count is just of the rows that are listed, and more windows wouldn't help.
- **An overlap is found exactly when two of the windows share a half hour** (overlap.stet). Every window that overlaps is found, and the times given are those of the week's first overlap.
- **If your painting fits, the proposal is either that painting or cheaper,** to the penny. It's never dearer than a fitting painting that its season's search found (`propose`), or than one that a schedule lists for any month (`no_listed_painting_is_cheaper`). Likewise, each "cheapest week found" fits its number of windows, and none of those paintings, nor yours, does better with so few (`by_count`).
- **The verdict compares your painting with the proposal truly.** Whenever the proposal is cheaper, you're told by how much. Otherwise you're told whether your painting fits, and if it doesn't, how much more the proposal costs (`judge`).
- **A half hour only counts as empty or full if it begins so** (`limit_at`). It's empty when the battery is at its reserve, on Supply, and the house needs more than the sun gives. It's full when the battery is at its capacity, and is either on Charge or would have stored more sun than its standby uses.
- **Scaling a week reaches its total exactly,** and gives each half hour its share to within a watt-hour. It's only refused if the week is all zeros or a half hour couldn't hold its share, and then it changes nothing (`Series.scale`).
- **A price or an amount of energy is rounded to the nearest thousandth,** however many digits it has, with a half going away from zero. Just the rounding of the digits is proved (`nearest_whole`). Finding the digits, the point and the sign in what you typed or pasted is only tested, and so is checking its range.
- **Every month belongs to exactly one season, and every season has a month** (`Plan`). Adding, renaming and moving months are refused exactly when they'd break a rule, and then change nothing. A removed season's months go to the one that you chose. That names differ is also checked whenever a plan is read or changed. Trimming a name, counting its characters and ignoring its case are only tested.
- **Setting one season's amounts or painting leaves the others as they were** (`set_week`, `set_painting`), and copying prices, say, to all seasons changes nothing but their prices (`copy_to_all`).
- **An older plan becomes one season, "All year",** with the same home, timer, painting and currency (`Plan.all_year`). Reading its text is only tested.
- **A year costs its twelve months' weeks times 52/12,** to the nearest penny (year.stet). That the year's "No battery" adds up the right weekly figures is only tested.
- **Every schedule fits the timer in every month, and never changes more often than it says** (`Schedule`). Its list has an entry for each change, in order, with windows that the timer accepts and that give that month's painting (`settings`).
- **Each schedule is the cheapest of its kind that the page knows of,** and its figure is its true cost. No mix of your fitting paintings and the search's beats it without more changes than it allows. So allowing more changes never costs more. In a tie, your paintings win if they fit and change seldom enough, and otherwise fewer changes do (`cheapest_schedules`). The page knows of each season's proposal too (`proposal_can_be_used`), so long as the year's searches repeat that season's own. That they do is only tested.

These are only tested.

- **That with one window and every day alike, no setting beats the proposal by over a penny a week.** The search tries them all, and tests check that on drawn batteries and amounts. Its quick pricing is compared with the ledger on generated weeks.
- **That the proposal is a good one with other timers.** There the search may miss the cheapest painting, and **the worst miss that's known is 78p a week**.
  - That's £12.76 where £11.98 is possible, on Half-hourly market, Out on weekdays, No panels and Unpaid. The battery has 27 kWh and 40 W of standby, and leaves the sun alone on Hold. The timer has six windows for weekdays or weekend, can't pass midnight, and holds between them.
  - It was the worst of 5,000 drawn homes and timers, where a much slower search did over 10p better in 72, and over 50p better in 9. They were mixes of the examples, with standbys up to 100 W, and half had some free hours. Other homes may be missed by more.
  - For two daily windows, it's set beside a full search on all 144 mixes of the examples, with the example's battery, on timers that supply or hold between windows and do or don't pass midnight. It's within 2p a week in 575 of those 576 cases, and 3p out in the other.
  - For three to five daily windows, on generated batteries and tariffs of six rates, it's within a penny a window of every setting that changes only when the price does.
  - With two or three windows for any days, and free hours on a drawn day, it's within a penny a window of giving that day over to a Charge in them.
  - Otherwise it's only tested on a few cases that were worked out by hand, and never to lose to setting nothing.
- **That a standby of 0 changes no painting's figures,** and that an older plan opens with 0. The tests from before there was a standby give the same figures, and so does the full search. Each half hour is also compared with a step-by-step model.
- **Which texts From takes.** Tests build them from their parts, for every half hour and range, and paste into all four grids.
- **That a painting for several seasons is a good one.** It comes from the same search, run for each group of seasons. On 12 drawn mixes of the examples, no single daily window is 2p a week better. In one trial of an earlier search, on 120 such mixes against a full search for two daily windows, 115 were within a penny a week, and the worst was 10p out.
- **Which season an Undo shows,** and that four seasons' schedules come in under 10 seconds on the example's timer. That took about 2 seconds on four cores, and about 8 with 8 windows for any days. With 8 windows and different amounts in every half hour, it has taken from 13 to 44.
- **That each window which the search suggests saves a penny a week.**
- **The windows that are listed for a painting that no 8 windows could give.** They match the painting, but may not be the fewest.
- **That a repeated painting settles into the week that's priced,** starting from empty.
- **Joining empty and full half hours into marks and findings,** and which hours are the dearest.
- **All that the page shows and does,** including that it hands the rules the right values. Page tests read back its figures, its drawings and what a refused entry is told, and try interrupted drags, damaged files, misplaced pastes, double clicks and taps that close a dialog or a menu, and a stray click or a second tab's save during an entry. They also check, on drawn cases, that Done loses no amount, that a save leaves other figures alone, that the overlap warning matches the rows, and that no proposed window shows while the search runs. test/built_page.py tries three refusals, a rounded paste, closing the list of Paint on, the search and the year's schedules in the built site.

The full search is slow/full_search.stet, which the gate doesn't run. Its answers are kept in site/src/rules/cheapest_weeks.txt, so run it again if the examples or the battery's rules change. The trial of 5,000 homes is slow/drawn_homes.stet, which prints its worst misses with their windows. Run that again if the search changes.

## Smaller rules

- The sun serves the house first. Charge and Supply both store what's spare, and Hold does if the battery is set to.
- In a day's chart, "Into the battery" includes any standby that comes straight from the sun or the grid. What's bought in the dearest hours includes it too.
- The whole round trip's loss is taken while charging. Standing charges, wear, export limits and clock changes are left out.
- Stretches with the same mode and times share a window. If the timer can't take those, they're split or overlapped where that helps. A window that passes midnight belongs to the day on which it starts.
- In your list and the proposal's, each window that overlaps is marked, and a warning gives the week's first overlap. The copied text has both. Windows that only touch don't overlap.
- The first overlap is counted from 00:00 on Monday, even if it began on Sunday night. It lasts for as long as any two windows are open.
- Your own painting may need more windows than the timer holds. The page says so, and then the proposal may cost more than it. When more than 8 are listed, the count reads "More than 8".
- The search only suggests a window that saves a penny a week, and your painting wins a tie.
- The dearest hours are those in the top quarter of a day's range of prices. "Empty" means down to the reserve, and a mark gives the first half hour that begins empty or full.
- "As early as" goes by the clock, from 00:00. A battery that's been empty since the day before counts from when power next gets dear.
- In the grid and the forms below it, an amount is rounded to three decimal places, with halves going away from zero, and its range is checked afterwards. If one cell of a paste is refused, so is all of it.
- Where the browser's language writes a decimal comma, the grid takes a comma or a point, so 24,076 and 24.076 are the same amount there. Elsewhere it refuses a comma. The forms ask again about a number that could be two, such as 24,076.
- A paste puts every amount in the half hour that its row names, or changes nothing and says why. From takes just the row's own time on the 24-hour clock, as 04:00, 4:00 or 4:00:00. A hyphen or a dash and the end of that half hour may follow, and the day's last ends at 24:00 or 00:00. Spaces round a time are ignored. Anything else there is refused, including AM, PM and amounts that tabs don't divide from it.
- An amount is waiting when its field isn't blank and you've changed it, or its days or times, since it was last set, even if you changed them back. A refused amount waits too, in a form or in a cell of the grid. Done then stays open, says so beside each, and puts the cursor in the first. Close and Escape drop it.
- The battery's form shows and takes two decimal places. A finer capacity or power from a file stays exactly as it is until you type in its field.
- A click outside a dialog doesn't close it.
- Closing a dialog or a menu never paints the week, even by a click on the board. After a click or a tap has closed one, another in about the same place does nothing for 0.7 seconds. After the list of **Paint on** closes, the whole board ignores the pointer for half a second, since the browser doesn't say where that click was.
- Each day's cost is rounded by itself, so the days may add up to a few pence more or less than the week.
- A name's characters are counted as you'd see them, so an accented letter or an emoji is one.
- Each tab has its own season on show, and keeps it through a reload. Removing a season shows the one that gets its months. If the season on show goes by an Undo or in another tab, the first is shown, and a dialog that was open on it closes.
- When an Undo or a Redo shows another season in an open dialog, any amount that was waiting is dropped.
- **Copy to all seasons** stops for a waiting amount, as Done does.
- While a proposal is being worked out, Proposed windows says so, and has nothing to list, count or copy. Your own windows can always be copied.
- The year's panel follows a stroke once it's finished. The schedules are worked out again when the amounts, the battery, the timer or the seasons' numbers of months change.
- The note about the example home stays until the battery or some season's amounts are changed.
- Choosing a currency changes the symbols, and converts nothing.

## The code

site/src/rules has the arithmetic, with no vars or views. site/src/state has what the page remembers, and site/src/views draws it. The page tests are in site/src. The script in test/ needs Python 3.10 and Chromium.

It uses Stet's look, icons, data table and grid, undo, uploads, dialog, tabs, menus, toasts, tooltips and shortcuts. The charts are its own SVG, since Stet has no part for them here. It leaves out widgets/range_slider, whose two thumbs can't describe a period that passes midnight, the combobox's MultiSelect, since twelve months are quicker to tick than to search, and extra/gestures, which pans and zooms where the board needs the half hour under the pointer.
