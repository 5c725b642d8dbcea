# Reviews

## 2027-01-08, at b202cd6

One small bug, on touch screens. No wrong figure was found for counts that had been entered.

### What was tried

All of it was on the released site, in Chromium. Touch was emulated, and no real phone was used.

- About 1,900 random steps with the mouse and keys: every slider, the counts, periods, presets, Line up the greens, undo and redo. After each, the controls, link, verdict, drivers' wait, driver-hours and timing sheets agreed with a separate model written for this review. No hand changed anything for drivers, or another signal or period.
- The ticket's seven cases, 260 undos in a row, broken and extreme links, and oddly typed counts.
- The largest plans, with 1,000 cars each way at 120 seconds. Line up the greens took about 0.2 seconds, and a slider's step under 0.05.
- The day's table at ten widths from 320 to 1366 pixels, the controls at 1366 by 900, and a printout.

### Bugs

**1. On a touch screen, a typed count is ignored while the engineer goes on to a slider.**

- **Input.** Open the page at 390 by 800 with touch. Tap the Eastbound count and type 1000, without Enter. Drag Cycle length to 80 with a finger, and scroll to read the summary.
- **Right answer.** The figures are for the count that's shown, since she has left that field for another control. The same steps with a mouse give "Traffic backs up at Orchard Lane", a wait of 269 → 272 s, and a warning that today's timing jams at Mill.
- **What it did.** The field says 1000 and keeps its caret, and the figures follow the slider, but they're for 720 cars: "Every signal keeps up", and a wait of 22 → 48 s. Nothing says that the count isn't in use. The address has 720 too, so a reload loses the count. It's entered only when she later taps something else, such as the text or a button.

### For the owner to decide

1. **The summary doesn't say when she can be caught in another period.** In the ticket's case 5, Morning's summary says that she gets across at all four signals, with no time to be at the curb and no warning. But at Midday and in the Evening, only the first 5 of Orchard's 19 seconds of walk are safe. The day's table has "4 of 4" for all three, and a printout from Morning gives no time to be at the curb. An engineer could mend one period's hands and take the day for safe. Should the summary name those periods?
2. **The printed page never gives the slow walker's speed.** It's only in the controls, which don't print. Today's timing gets her across 0 of 4 crossings at 1.5 feet a second and 4 of 4 at 4.0, so the council's copy lacks the figure that its verdict rests on.
3. **Above 720 cars an hour, the note can make a jam sound much slower than it is.** README.md names this gap, and the page doesn't. Open `?plan=25-92-26-0-19-67-19-6-21-71` and enter 983 eastbound. The note says that each lane "falls behind by 5 cars an hour, too slowly to show much here". With its full blocks, the review's model falls behind by 27.
4. **"The longer the cycle, the more cars fit" isn't true of every second.** On the opening page, enter 540 eastbound, and the summary says that. Go from 60 seconds to 61, and Orchard jams, since a green passes one more car only for every two seconds. It is also untrue while a short cycle holds a green at 10 seconds.

The limits of the rule on full blocks did little harm. A block that first fills after the hour turned up in 20 of 2.8 million crowded plans, and in those that were followed for six hours, the average wait rose by 4 seconds at most. One car that's held in the hour does make a jam, and stops the day's totals from being compared, as at `?plan=25-112-15-0-19-14-30-97-15-14` with 995 eastbound.

## 2027-01-08, a second review, at f765226

One more small bug on touch screens, which should be rare. No wrong figure was found. The code is the same as in the review above, so its bug and questions are still open.

### What was tried

This review took the charts, gestures and presets. It used the released site in Chromium, with touch and high contrast emulated, and no real phone.

- 410 random plans, in both directions, against a separate model. The nonstop cars, green band, wait and longest queue in the notes all agreed. So did the three charts' readouts, at 0:00, 6:00 and two other seconds.
- About 900 random touch steps on the sliders and the red bars: taps, drags, scrolls, pinches, long presses, cancels and undo. The controls and the address agreed after each.
- Dragging a red bar off the window, or with an undo or a right click partway. Typing a count, and going straight to a period, a preset, a red bar or Copy link. Leaving the page and going Back.
- Pointing at each chart at five widths from 320 to 1920 pixels, Play while retiming, the Tab key on a narrow screen, dark mode, and printing from a phone.
- In the separate model, the search for offsets against every choice that leaves Mill alone. For Full retiming at 2.5 feet a second, it found the best in all three periods. Lining up 95 busy plans that had no jam gave none of them one.

### Bugs

**1. A scroll that starts on a slider, at exactly 45 degrees, changes the proposal.**

- **Input.** Open the page at 390 by 800 with touch. Put a finger on the Slow walker's speed slider, at (300, 614). Move it to (312, 602), then up through (314, 574) and (315, 544) to (315, 514), and lift it.
- **Right answer.** The controls scroll, and the speed stays at 2.5 feet a second. README.md says that a drag changes nothing if it turns into a scroll. That's what happens if the first move is to (312, 601).
- **What it did.** The controls scroll 89 pixels, which takes the slider out of sight, and the speed becomes 3.7. The summary now says that today's timing gets her across 4 of 4 crossings, where it said 2, and Quick fix is unmarked. Undo brings the speed back, if the engineer notices. The cycle, green, hand and offset sliders do the same. It was only seen when the first move was just as far sideways as up or down.

### For the owner to decide

1. **Full retiming can be worse than Quick fix for drivers and walkers alike.** On the opening page, set the speed to 3.2. Quick fix has no jam, a drivers' wait of 25 s, and a longest wait to walk of 47 s. Full retiming gives 31 s and 57 s. It lengthens the cycle until each green has a tenth to spare, which neither the page nor README.md says. So the council could be told that the fix adds 6.3 driver-hours each Morning, where Quick fix with its greens lined up adds 0.5. In the review's model, it costs drivers more than Quick fix at every speed from 3.2 to 3.7. Should it keep the shorter cycle, or say what the longer one buys?
2. **In a dark high-contrast theme, parts of the charts can't be read.** With forced colors on, the signals' names and the marked second's line are nearly black on black. The phase bars in the controls and their key lose their fills. The sentences and readouts can still be read, and ordinary dark mode is fine. Does the page need to work in that theme?
