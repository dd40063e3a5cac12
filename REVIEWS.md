# Reviews

## 2027-01-09, of 86f672f

Two bugs were found, both in pasting. Each was seen in the built site, in Chromium.

### Bugs

**1. Rows with commas or spaces are reported as pasted, and their amounts are thrown away.**

- Input: on the example, open Prices, choose Type or paste, and leave the cursor where it starts, on From at 00:00. Paste a week as a CSV file has it: 48 lines, from `00:00,30,30,30,30,30,30,30` to `23:30,30,30,30,30,30,30,30`. Press Done.
- Right answer: a refusal with the reason, since README.md says "A paste that would put anything else over the times is refused". Taking the prices would do too. With tabs for the commas, the card reads 30p, and the week costs £23.20 with no battery.
- What it did: it said "Changed 48 cells" and stored nothing, and Done closed without a warning. The card still read "9p to 42p", and the costs were still the old tariff's £23.68, £11.54 and £10.53. It does the same with spaces or semicolons, with one amount to a row (`00:00,10.5`), and in Household use.

**2. Afternoon rows on a 12-hour clock are taken as the morning's.**

- Input: in the same grid, put the cursor on From at 04:00. Paste the two rows `4:00 PM⇥60` and `4:30 PM⇥60`, where ⇥ is a tab.
- Right answer: a refusal, by the same rule. These are neither 24-hour times nor those rows' own.
- What it did: it said "Changed 4 cells", and set Monday's 04:00 and 04:30 to 60p. 16:00 and 16:30 stayed at 42p. Likewise `12:00 AM` is taken at noon, and refused at 00:00.

### For the owner to decide

- **The proposal can miss by much more than the 50p a week that README.md gave.** On 2,500 drawn homes and timers of up to four windows, a slower search beat it by over 10p in 42, and by over 50p in 6. To see these, start from the example and a painting that sets no windows.
  - The worst was £1.98 a week, or about £100 a year. Take Flat prices with Sunday 11:00–16:00 free, Home all day, Summer sun and High export. The battery has 27 kWh, 5 kW each way and 100 W standby. The timer has two windows for any days, can't pass midnight, and holds between them. The proposal is Supply all week, at £4.07. Supply 00:00–24:00 Mon–Sat with Charge 11:00–16:00 Sun fits, and costs £2.09.
  - It also happens with no standby. Take Half-hourly market, Heat pump in winter, Summer sun and Low export, a 3 kWh battery that leaves the sun alone on Hold, and that timer with three windows. The proposal is £29.27. Charge 03:00–05:30 and Supply 17:00–23:00 every day, with Supply 05:30–15:00 on Mon, Thu, Sat and Sun, costs £28.53.
- **A count of windows is given where no number would do.** On the example, set the timer to one window, every day alike, and paint Hold on Monday from 14:00 to 16:00. The row rightly says that the timer can't pick out those days. But the page also says "2 of 1" and "That's 1 more than your timer holds", as if a second window would help. A test expects this, though README.md said that no figure is given.
- **The year is slower when every half hour differs,** as with a meter's readings. Four such seasons, with 8 windows for any days, took 25 seconds with a 13.5 kWh battery, at 0 or 40 W. With 100 kWh they took 35 seconds, or 44 at 40 W. README.md gave 8 to 12.

### Tried, with nothing wrong

- 172 drawn plans in the built site, against a separate model that repeats the week from empty. They had one to four seasons, standbys from 0 to 200 W, and the limits of each battery figure, price and amount. The week's and days' costs, the energy totals and the year all agreed. So did the proposal and the three schedules, priced from their listed windows, which never overfilled the timer.
- Odd numbers in the battery's and the prices' forms, and odd names for seasons.
- Pastes that were too long, too wide, turned sideways, or had blanks or a heading. An open cell, followed by each way of leaving it.
- Files that were cut short, from a later version, or broke a rule of the seasons, and a damaged save. Starting again twice and undoing it, a drag off the board, and two tabs editing the battery.
- Counting the windows of 30,000 drawn paintings, as native code. None took over 20 ms.

## 2027-01-09, of a58f375

A second review of the same code, which looked where the first didn't. It found three more bugs, each seen in the built site, in Chromium.

### Bugs

**1. A double click on a dialog's Save or Cancel paints the week behind it.**

- Input: on the example, in a window of 1440 by 900, open Timer, choose one window, and double-click Save.
- Right answer: the timer is saved and the painting is left alone, so it's "1 of 1". She didn't ask to paint, and Cancel should change nothing at all.
- What it did: with no message, it painted Hold 22:30–23:00 on every day, and then said "2 of 1" and "That's 1 more than your timer holds". Likewise, press Use the proposal on the example, open Battery and double-click Cancel. Her windows gain Hold 20:30–21:00 every day, and keep it through a reload. Undo takes it back, if she notices in time.
- It also happens at 1366 by 768 and 1920 by 1080, and with a double tap at 390 by 844, where Done does it too. There, Battery's Save painted Hold 19:30–20:00, and her week went from £11.54 to £11.81.

**2. A season says "Nothing cheaper was found" while the year's panel offers a cheaper painting for it.**

- Input: on the example, choose Half-hourly market and Heat pump in winter. Set the timer to any days, and to hold outside its three windows. Add a season, Cold, for December to February, and give it the Winter sun. Wait for the schedules, and press Use the proposal.
- Right answer: a proposal of £40.36 or less for Cold, or words that don't deny it. The page has found that painting, and it fits. README.md says that the proposal is "never dearer than a fitting painting that the search found", and the page calls it "The cheapest painting that was found for your timer".
- What it did: Cold's proposal is £41.13, and the verdict is "Nothing cheaper was found". On the same page, Set it once lists Charge 02:00–05:00 and Supply 16:00–19:00 every day, with Charge 21:30–24:00 on Thu and Sun. Using it makes Cold's week £40.36, which is 77p less.
- As native code, 37 of 648 three-season plans made from the examples had such a season, and in 10 the gap was over 10p a week.

**3. On a narrow phone, the times beside "Set these hours" are cut off.**

- Input: at a width of 360 pixels, open Prices or Household use.
- Right answer: From and Until read 16:00 and 20:00, so that she can see which half hours she's about to set.
- What it did: they read "16:…" and "20:…", so 16:00 looks like 16:30. At 320 they read "1…" and "2…". They fit from 375.

### For the owner to decide

- **A timer that can do more may get a dearer proposal.** On the example, choose Cheap night, Heat pump in winter, Summer sun and Unpaid, with three windows for any days that hold in between. The proposal is £26.47 if a window can pass midnight, and £26.15 if it can't. Across mixes of the examples, as native code, a stricter timer did better in 49 of 11,520 cases, by up to 34p a week.
- **The last season's proposal can be copied as this one's.** With Proposal on show, pick another season and press Copy at once. Until the search ends, the old windows stay listed, and the copied text has no warning. The verdict does say "Working out a proposal…". With 8 windows for any days, that lasted 2 seconds, and the copied windows cost £22.25 against the proposal's £21.22.

### Tried, with nothing wrong

- The Empty and Full marks of 150 drawn plans, against a separate model. So too which findings appear, the energy that's bought once the battery runs out, and the hours for which Charge only holds.
- About 11,000 random clicks, keys and drags, starting from three seasons. Nothing was thrown, and a reload after every 250 gave the same costs and schedules.
- Storage that's full or blocked, which the page reports. A tab that was frozen, or left and brought back with Back, while another tab changed the plan. Losing the server after the page had loaded.
- Saving a real file and opening it twice, then Undo and Redo. Files that were reformatted, or had a byte order mark.
- Decimal commas in the forms of a German browser, and Ctrl+Z inside the dialogs, where it leaves the plan alone.
- Typing 48 prices quickly while the searches restart, copying the whole grid into Export prices, and drawing off the chart's edge.
- Dragging over a painting with a random mode in each half hour. Scrolling and painting by touch, and the year's panel on a phone with the longest names.
