# Home Battery Hours

This web page helps you set a home battery's timer. You paint the week's half hours as Charge, Hold or Supply, and it shows where the battery fills early or runs out, and what the week costs. It then proposes a cheaper painting that fits the few time windows your timer holds. It has no server, and keeps your plan in the browser.

## Running it

The page is written in Stet. Run this from the project's top, and open http://127.0.0.1:8080.

    stet run --watch

`stet release` writes the site to site/dist, ready to be hosted.

## An example

The first visit shows a made-up home with a 6.5 kWh battery. Its painting charges from 00:30 to 05:30, when power is 9p, and supplies the house after that. On dull days it runs out in the evening, when power is 42p.

1. Read **What the week costs**. It's £23.68 with no battery, £11.54 with your painting and £10.53 with the proposal. That saves £1.01 a week, or £52.52 in a year.
2. Press **Show me**. Proposed windows lists Charge 00:30–05:30 and Charge 14:30–15:30, both every day, so the proposal tops the battery up before the evening.
3. Press **Use the proposal**, and it becomes your painting. Those two windows are what you would key into the timer.

For your own home, open each card along the top. Prices, use and solar can be taken from an example, drawn, set by the hour, or pasted from a spreadsheet. Then pick a brush and drag across the week, or use the keyboard. **By times** suits a phone, or a period that crosses midnight.

To plan a year, press **Add a season** and give it its own amounts. The year's panel then offers three schedules, each with the dates on which to change the timer. The **⋯** menu saves your plan to a file.

## What is proved, and what is only tested

The arithmetic is proved for every battery, week, timer and painting. **In the rules below, a name in brackets means that the sentences before it in that rule are proved,** by the claims of that function, type or file in site/src/rules. Everything else is only tested.

A proof is about the answer that a function gives. That it gives one at all, and quickly, is only tested. So is all that the page shows and does, including that it hands each function the right season's figures.

No proof says that a proposal or a schedule is the cheapest possible. The search only suggests paintings, each is checked against the timer on every call, and it's proved that the best of those which pass is chosen. Tests compare the search with slower ones:

- With one window and every day alike, it's within a penny a week of the best, on drawn batteries and amounts. For several seasons together, it's within 2p on 12 drawn mixes of the examples.
- With two daily windows, it's within 3p of a full search on every mix of the examples, with the example's battery.
- With three to five daily windows on drawn tariffs, it's within a penny a window of every setting that changes only when the price does.
- With two or three windows for any days, it's within a penny a window of giving a day with free hours over to a Charge in them.

## Limits

- **The search can miss the cheapest painting, and its worst known miss is 78p a week.** It finds £12.76 where £11.98 is possible, on Half-hourly market, Out on weekdays, No panels and Unpaid. That battery has 27 kWh and 40 W of standby, and leaves the sun alone on Hold. The timer has six windows for weekdays or weekend, can't pass midnight, and holds between them. Of 5,000 drawn homes, 72 were missed by over 10p and 9 by over 50p, and others may be missed by more.
- **A stricter timer can get a cheaper proposal.** Choose Cheap night, Heat pump in winter, Summer and Unpaid, with three windows for any days that hold in between. The proposal is £26.47 if a window can pass midnight, and £26.15 if it can't.
- **The search doesn't start from your painting,** so a small change may help even when "Nothing cheaper was found".
- **The year is slow with 8 windows.** Four seasons take under 10 seconds on the example's timer. With 8 windows for any days they have taken about 20 on four cores, and up to 40 with a 100 kWh battery and different amounts in every half hour.
- **From and Until are cut off on the narrowest phones,** at 360 pixels wide or less.
- **"That's 1 more than your timer holds" is said even where the timer can't pick out the days.** The count is then just of the listed rows, and more windows wouldn't help.
- **On a phone, a double tap on the Export prices card can draw on the chart that it opens.** Undo takes that back.
- **Standing charges, wear, export limits and clock changes are left out.**
- **The page has only been tried in Chromium,** and Stet's pages are experimental.

## Rules that must always hold

- Stored energy stays between the reserve and the capacity, so even standby never takes it below the reserve (`follow`).
- Losses are counted. Each half hour's energy adds up exactly. The battery loses its standby and its stated share of what it draws to charge, to within a watt-hour and never less (`Battery.run`).
- Draining the battery can't pass as a saving. Every week that's priced ends with the charge that it started with, and the house gets no more from the battery than went in, less the losses (`follow`).
- "No battery" is what a meter would charge for the use less the sun, whatever the standby is (`without_battery`).
- A proposal never uses more windows than the timer holds, nor days or a midnight that it can't be set to. Its windows give exactly the proposed painting (`Proposal`).
- A finished proposal is never dearer than a painting that the year's panel lists (`no_listed_painting_is_cheaper`). It's always for the season on show.
- Every month belongs to exactly one season, and every season has a month (`Plan`).
- Changing one season's amounts or painting never alters another's (`set_week`, `set_painting`). If you ask for **Copy to all seasons**, only that dialog's amounts are copied (`copy_to_all`).
- Every schedule fits the timer in every month, and never changes more often than it says (`Schedule`).
- Allowing more changes never costs more. No schedule is dearer than one of its kind that you could put together from your fitting paintings and the search's (`cheapest_schedules`). The same goes for the seasons' proposals, so long as the year's search repeats each season's own (`proposal_can_be_used`). That it does is only tested.

## Other rules

### The battery and its costs

- A timer repeats, so the page prices the week that the battery settles into, and has no starting charge to enter. The first weeks after a change of settings may differ.
- Charge runs at full power until the battery is full, and only Charge fills it from the grid. Only Supply feeds the house, which then buys only at the reserve or beyond the battery's power. Spare sun is stored as far as there's room and power, except on a Hold that's set to leave it. Sun is never sold while anything is bought (`Battery.run`). The sun serves the house first, and only spare sun is sold. The round trip's whole loss is taken while charging.
- A half hour costs what a meter would charge for the house's use, the losses and the change in the battery, less the sun. A day and a week cost the sum of their half hours, to the nearest penny (ledger.stet). So the days may add up to a few pence more or less than the week.
- Standby is the power that the battery's electronics use, a whole number from 0 to 200 W. It's used in every half hour and mode, rounded up to a whole watt-hour. It comes from the store first, ahead of the house, and counts as Losses.
- Standby is never free (`follow`). It only comes straight from the sun or the grid in a half hour that ends at the reserve with nothing supplied, and then takes no more than it needs (`Battery.run`). It then takes spare sun first, and is paid for like the house's use, with no charging loss. It still shows in "Into the battery", and in what's bought in the dearest hours.
- Standby doesn't count against the power that the battery can supply. Charging or storing sun can make up for it, with the usual loss and power, so a full battery on Charge can stay full.
- A half hour is empty if it begins at the reserve, on Supply, and the house needs more than the sun gives. It's full if it begins at the capacity, and is on Charge or would have stored more sun than its standby uses (`limit_at`). A mark gives the first such half hour.
- The dearest hours are those in the top quarter of a day's range of prices. "As early as" goes by the clock from 00:00, and a battery that has been empty since the day before counts from when power next gets dear.

### Windows and the proposal

- A window is one mode with a start, an end and some days, and lasts a day at most. It belongs to the day on which it starts. The timer holds from 1 to 8 in all. You say which days it can pick out, whether a window can pass midnight, and whether it supplies or holds between windows.
- Stretches with the same mode and times share a window. If the timer can't take those, they're split, or windows of one mode are overlapped. So a timer that refuses overlaps may need more windows than the page counts.
- Your painting is read as fitting exactly when some choice of windows sets the timer to it (`fits`). If a timer like yours could run it with more windows, up to 8, you're told the fewest (`windows_for`). You're only told "More than 8" if no 8 windows give it (`count_is_never_overstated`). The rows then match the painting, but may not be the fewest.
- An overlap is found exactly when two windows share a half hour, and the times given are those of the week's first (overlap.stet). That's counted from 00:00 on Monday, and lasts while any two are open. Each list marks its overlapping windows and gives a warning, and so does the copied text.
- If your painting fits, the proposal is either that painting or a penny cheaper at least. It's never dearer than a fitting painting that its season's search found (`propose`). Each "cheapest week found" fits its number of windows, and none of those paintings, nor yours, does better with so few (`by_count`). The search only suggests a window that saves a penny a week, and your painting only changes when you ask.
- The verdict gives the saving whenever there is one. Otherwise it says whether your painting fits, and if not, how much more the proposal costs (`judge`).
- While a proposal is being worked out, it has no verdict, totals or windows, and can't be copied or used. Your own windows can always be copied.

### Seasons and the year

- A plan has one to four seasons. Each has a name, some months, which needn't be adjacent, and its own amounts and painting. They share the battery, the timer and the currency. A new season is a copy of the one on show.
- Names are trimmed, have 1 to 20 characters as you'd see them, and must differ, ignoring case.
- Adding, renaming and moving months are refused exactly when they'd break a rule, and then change nothing. A removed season's months go to the one that you chose (plan.stet). That season is then shown, and a refusal gives its reason. Trimming, counting and comparing names are only tested.
- A year costs the sum of its twelve months' weekly costs, in pennies as shown, times 52/12, to the nearest penny (year.stet). Each season's week settles by itself. That the year's "No battery" adds up the right weeks is only tested.
- A schedule gives each season one painting. A change is a month whose painting differs from the month before's, and December comes before January. **Set it once** has no changes, **Twice a year** has two at most, and **As often as it pays** has any number.
- A schedule's figure is its true cost. In a tie, your paintings win if they all fit and change seldom enough, and otherwise fewer changes do (`cheapest_schedules`). It lists each change in order, with windows that the timer accepts and that give that month's painting (`settings`).
- The schedules are worked out again when the amounts, the battery, the timer or the seasons' numbers of months change, and they follow a stroke once it's finished. A proposal is chosen from their paintings too, so it may improve when they arrive, and may depend on the other seasons.
- Each tab keeps its own season on show, through a reload too. If that season goes by an Undo or in another tab, the first is shown, and a dialog that was open on it closes.

### Entering amounts

- An amount's digits are rounded to the nearest thousandth, with a half going away from zero (`nearest_whole`). Finding the digits and the sign in your text is only tested. The range is checked after rounding.
- Where the browser's language writes a decimal comma, the grid takes a comma or a point, and elsewhere it refuses a comma. The forms ask again about a number that could be two, such as 24,076.
- A paste puts every amount in the half hour that its row names, or changes nothing and says why. From takes only the row's own time on the 24-hour clock, as 04:00, 4:00 or 4:00:00, with any spaces round it. A hyphen or a dash and the end of that half hour may follow, and the day's last ends at 24:00 or 00:00.
- Scaling a week reaches its total exactly, and gives each half hour its share to within a watt-hour. It's only refused if the week is all zeros or a half hour couldn't hold its share, and then it changes nothing (`Series.scale`).
- An amount is waiting if it isn't blank and you've changed it, or its days or times, since it was last set, even if you changed them back. A refused amount waits too, in a form or in the grid. **Done** and **Copy to all seasons** then stop, say so beside each, and put the cursor in the first. Close and Escape drop it, and so does an Undo or a Redo that shows another season.
- The battery's form takes two decimal places. A finer figure from a file stays as it is until you type in its field.
- Choosing a currency changes the symbols, and converts nothing.

### Saving, Undo and stray presses

- A plan from before there were seasons becomes one season, "All year", with the same home, timer, painting and currency (`as_all_year`). Reading its text is only tested. One from before there was a standby has 0.
- The last 100 changes can be undone, until you reload or another tab changes the plan. Each edit is one step, and picking a season isn't. An Undo or a Redo that changes or brings back just one season's amounts or painting shows that season.
- The note about the example home stays until the battery or some season's amounts are changed.
- A click outside a dialog doesn't close it, and closing a dialog or a menu never paints the week. After a click or a tap has closed one, another in about the same place does nothing for 0.7 seconds. After the list of **Paint on** closes, the board ignores the pointer for half a second.

## Working on the code

site/src/rules has the arithmetic and its claims, site/src/state has what the page remembers, and site/src/views draws it. The page tests are in site/src, where walkthroughs.tests is a good one to read first. A change has to pass these two commands, which need Chromium and Python 3.10.

    stet prove --thorough
    stet test --thorough --scripts

The two programs in slow/ aren't run by those, and each says how to run it. Run full_search.stet again if the examples or the battery's rules change, and drawn_homes.stet if the search's answers do.

The page uses Stet's look, icons, data table and grid, undo, uploads, dialog, tabs, menus, toasts, tooltips and shortcuts. The charts are its own SVG, since Stet has no part for them here. It leaves out widgets/range_slider, whose two thumbs can't describe a period that passes midnight. It leaves out MultiSelect, since twelve months are quicker to tick than to search, and extra/gestures, which pans and zooms where the board needs the half hour under the pointer.
