# Home Battery Hours

A web page for setting a home battery's timer. Paint the week's half hours as Charge, Hold or Supply. The page follows the stored energy, marks where the battery fills early or runs out, prices the week, and proposes a cheaper painting that fits your timer. It has no server, and keeps your plan in the browser.

It's written in Stet, whose pages are experimental. It has only been tried in Chromium.

    stet run --watch                  # serves it at http://127.0.0.1:8080
    stet prove --thorough
    stet test --thorough --scripts
    stet release                      # writes the site to site/dist

## Using it

1. Open each card along the top. Prices, use and solar can be taken from an example, drawn, set by the hour, or pasted from a spreadsheet. The examples are made up.
2. Pick a brush and drag across the week. The keyboard works too, and **By times** suits a phone or a period that crosses midnight.
3. Compare your painting with the proposal, and copy the windows of the one that you like into your timer.

The last 100 changes can be undone, until you reload or another tab changes the plan. The **⋯** menu saves the plan to a file.

## Open questions

The brief leaves these open. This is what the page does for now.

- **How does the ending charge count?** A timer repeats, so the page prices the week that the battery settles into, which starts with the charge that it ends with. There's no starting charge to enter, and no price has to be guessed for what's left over. The first weeks after a change of settings may differ.
- **What's a window?** One mode with a start, an end and some days. The limit, from 1 to 8, is on all windows together. You say which days the timer can pick out, whether a window can pass midnight, and whether it supplies or holds between windows.
- **Does Supply sell to the grid?** No. It only covers the house, and only spare sun is sold.

## The rules that it keeps

These are proved for every battery, week and painting, in site/src/rules.

- **Stored energy stays between the reserve and the capacity** (`follow`).
- **Losses are counted.** Each half hour's energy adds up exactly, and the battery loses its stated share of what it draws, to within a watt-hour and never less. It keeps to its power, draws from the grid only on Charge, and supplies only on Supply (`Battery.run`).
- **Draining the battery can't pass as a saving.** Every week that's priced ends with the charge that it started with, and the house gets no more from the battery than went in, less the losses (`follow`).
- **A proposal never uses more windows than the timer holds,** nor days or a midnight that it can't be set to, and those windows give exactly the proposed painting (`Proposal`). The search isn't proved. Each painting that it suggests is checked on every call, and it's proved that only one which passes can be proposed.
- **If your painting passes that same check, the proposal never costs more,** to the penny (`propose`).

These are only tested.

- **That the proposal is a good one.** The search may miss the cheapest painting. It's tested on cases that were worked out by hand, and against every single daily window for the examples. It's weakest with half-hourly prices on a timer that holds between windows.
- **Reading a painting as windows.** The count is one way to set the timer, and a cleverer one may take fewer.
- **The price of a half hour,** which is what's bought less what's sold. It's only proved that the week's cost is the sum of those.
- **That the battery charges as fast as it may,** and where it's said to fill early or run out.
- **All that the page shows and does.** Page tests read back its figures and drawings, and try interrupted drags, bad entries, damaged files and a second tab.

## Smaller rules

- The sun serves the house first. Charge and Supply both store what's spare, and Hold does if the battery is set to.
- The whole round trip's loss is taken while charging. Standing charges, wear, export limits and clock changes are left out.
- Stretches with the same mode and times share a window. A window that passes midnight belongs to the day on which it starts.
- Your own painting may need more windows than the timer holds. The page says so, and then the proposal may cost more than it.
- A window is only proposed if it saves a penny a week, and your painting wins a tie.
- The dearest hours are those in the top quarter of a day's range of prices. "Empty" means down to the reserve, and a mark gives the first half hour that begins empty or full.
- Each day's cost is rounded by itself, so the days may add up to a few pence more or less than the week.
- Choosing a currency changes the symbols, and converts nothing.

## The code

site/src/rules has the arithmetic, with no vars or views. site/src/state has what the page remembers, and site/src/views draws it. The page tests are in site/src.

It uses Stet's look, icons, data table and grid, undo, uploads, dialog, tabs, menus, toasts, tooltips and shortcuts. The charts are its own SVG, since Stet has no part for them here. It leaves out widgets/range_slider, whose two thumbs can't describe a period that passes midnight, and extra/gestures, which pans and zooms where the board needs the half hour under the pointer.
