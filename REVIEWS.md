# Reviews

## 2027-01-08, at 7019a2a

One bug, which needs a save to fail first. No wrong figure was found. Runs below start from BM 1 at 100.000 m with the usual limits, unless they say otherwise.

**What I tried,** on the built page in Chromium, with real key and mouse events:

- 30 random runs, in meters and feet and on both choices of **Adjust to**, with side shots, take-backs, reloads, ties, heights below the datum, and errors at and just past the tolerance. Every height in the book and the CSV file matched a model in exact fractions.
- Keys in dialogs, double clicks, 28 odd names, far time zones, and a second tab during a rename and a delete.
- Printing 40 setups on A4, opening offline, a killed browser, saved text cut short, and full storage.
- 1,000 setups, 300 setups with 900 shots, and 700 runs. Booking a sight took under 0.2 s.

I had no spreadsheet, phone or other browser.

### Bug: after one failed save, later readings are lost with no warning, even once there's room

**Input.**

1. Fill the browser's storage. It took 796 runs of 30 setups and 30 shots each. Start a run, and book `1700 1500 1300` back and ahead until the page says "Your changes couldn't be saved on this device." That was at setup 45.
2. Press **Dismiss**. In a second tab, delete three old runs to make room, and open today's run again.
3. In the first tab, book five more setups, and close at 100.000. Reload.

**The right answer.** The run is closed with 50 setups, since README.md says that runs are kept in the browser, and there's room. Or else the page says that it still isn't saving, while the crew can still download the CSV file.

**What it did.** The first tab showed **Within tolerance** over 50 setups, with no notice. After the reload the run was open, with 44. Six setups and the closing were gone.

Each half shows by itself:

- With one tab and storage still full, no notice comes back after **Dismiss**, however many more sights aren't saved. Nothing asks before the page is left, either.
- With storage almost empty again, a tab whose save once failed stops saving if another tab changes anything, even by pressing **All runs**. It also stops showing the other tab's run, though README.md says that every tab shows the same one. With 1 KB in storage, a closed run of 7 setups came back open, with 1.

The simulated browser shows it too: `set_storage_full(true)`, book a backsight, **Dismiss**, `set_storage_full(false)`, **All runs** in a second tab, finish and close the run in the first, and reload. The run has 0 setups.

### For the owner to decide

The page does each of these as README.md says, and I saw each. They could still hurt someone.

1. **Middle only drops extra digits and says "Good shot".** It stays on for the next shot, so keying three wires, `1890 1850 1810`, books the upper as the middle: 99.610 in place of 99.650. In feet, `15250` without its point books 1.525, which is 13.725 ft out. The screen shows what it took, but nothing is held or flagged, and closing doesn't check shots. Should digits past the end of a reading hold the shot?
2. **Loosening a limit leaves no trace.** Book `1700 1560 1300` anyway, then `1200 1000 0800`, and close at 100.560. The report says that 1 setup is flagged. Set the wires' limit to 200, and the report and the CSV file are clean. Neither gives the limits, though both give a changed tolerance.
3. **A typo can hide a real fail.** Key the three setups of TICKET.md, and close at 110.994 by mistake. Reopen and close at 100.980, which fails by +20 mm. Change the start to 99.982. It passes, and gives only the earlier fail of −9994 mm, which a signer would shrug off.

You've settled these before, so they're only a record of what they cost:

4. **Saved text that's no longer JSON hides every run.** With its last character cut off, none of four runs was listed. The text can be downloaded, but the page can't take it back in. A spoiled figure that's still possible isn't noticed: a middle-only 0.420 changed to 0.920 moved its shot by 0.5 m.
5. **A miskeyed outer wire moves adjusted heights.** With `7100` for `1700` booked anyway in the first of two equal setups, +4 mm is corrected by −3.5 and −0.5 mm, in place of −2.0 each. The report says that a setup is flagged, but not that the shares are skewed.
6. **A run that's carried on forgets its mark.** After closing on BM 2 at 100.503, reopening and closing on BM 3, that point was TP 1, adjusted to 100.4980.
7. **Enter between rekeyed wires books a mixed sight.** Take back `1700 1500 1300`, and key `1702`, `1502` and `1302` with Enter after each. The book gets 1.702, 1.500 and 1.300, and the other two begin the foresight.
