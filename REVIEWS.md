# Reviews

## 2027-01-08, at 7019a2a

One bug, which needs a save to fail first. No wrong figure was found. Runs below start from BM 1 at 100.000 m with the usual limits, unless they say otherwise.

**What I tried,** on the built page in Chromium, with real key and mouse events:

- 30 random runs, in meters and feet and on both choices of **Adjust to**, with side shots, take-backs, reloads, ties, heights below the datum, and errors at and just past the tolerance. Every height in the book and the CSV file matched a model in exact fractions.
- Keys in dialogs, double clicks, 28 odd names, far time zones, and a second tab during a rename and a delete.
- Printing 40 setups on A4, opening offline, a killed browser, saved text cut short, and full storage.
- 1,000 setups, 300 setups with 900 shots, and 700 runs. Booking a sight took under 0.2 s.

I had no spreadsheet, phone or other browser.

### Bug: after one failed save, later readings are lost with no warning, even once there's room

**Input.**

1. Fill the browser's storage. It took 796 runs of 30 setups and 30 shots each. Start a run, and book `1700 1500 1300` back and ahead until the page says "Your changes couldn't be saved on this device." That was at setup 45.
2. Press **Dismiss**. In a second tab, delete three old runs to make room, and open today's run again.
3. In the first tab, book five more setups, and close at 100.000. Reload.

**The right answer.** The run is closed with 50 setups, since README.md says that runs are kept in the browser, and there's room. Or else the page says that it still isn't saving, while the crew can still download the CSV file.

**What it did.** The first tab showed **Within tolerance** over 50 setups, with no notice. After the reload the run was open, with 44. Six setups and the closing were gone.

Each half shows by itself:

- With one tab and storage still full, no notice comes back after **Dismiss**, however many more sights aren't saved. Nothing asks before the page is left, either.
- With storage almost empty again, a tab whose save once failed stops saving if another tab changes anything, even by pressing **All runs**. It also stops showing the other tab's run, though README.md says that every tab shows the same one. With 1 KB in storage, a closed run of 7 setups came back open, with 1.

The simulated browser shows it too: `set_storage_full(true)`, book a backsight, **Dismiss**, `set_storage_full(false)`, **All runs** in a second tab, finish and close the run in the first, and reload. The run has 0 setups.

### For the owner to decide

The page does each of these as README.md says, and I saw each. They could still hurt someone.

1. **Middle only drops extra digits and says "Good shot".** It stays on for the next shot, so keying three wires, `1890 1850 1810`, books the upper as the middle: 99.610 in place of 99.650. In feet, `15250` without its point books 1.525, which is 13.725 ft out. The screen shows what it took, but nothing is held or flagged, and closing doesn't check shots. Should digits past the end of a reading hold the shot?
2. **Loosening a limit leaves no trace.** Book `1700 1560 1300` anyway, then `1200 1000 0800`, and close at 100.560. The report says that 1 setup is flagged. Set the wires' limit to 200, and the report and the CSV file are clean. Neither gives the limits, though both give a changed tolerance.
3. **A typo can hide a real fail.** Key the three setups of TICKET.md, and close at 110.994 by mistake. Reopen and close at 100.980, which fails by +20 mm. Change the start to 99.982. It passes, and gives only the earlier fail of −9994 mm, which a signer would shrug off.

You've settled these before, so they're only a record of what they cost:

4. **Saved text that's no longer JSON hides every run.** With its last character cut off, none of four runs was listed. The text can be downloaded, but the page can't take it back in. A spoiled figure that's still possible isn't noticed: a middle-only 0.420 changed to 0.920 moved its shot by 0.5 m.
5. **A miskeyed outer wire moves adjusted heights.** With `7100` for `1700` booked anyway in the first of two equal setups, +4 mm is corrected by −3.5 and −0.5 mm, in place of −2.0 each. The report says that a setup is flagged, but not that the shares are skewed.
6. **A run that's carried on forgets its mark.** After closing on BM 2 at 100.503, reopening and closing on BM 3, that point was TP 1, adjusted to 100.4980.
7. **Enter between rekeyed wires books a mixed sight.** Take back `1700 1500 1300`, and key `1702`, `1502` and `1302` with Enter after each. The book gets 1.702, 1.500 and 1.300, and the other two begin the foresight.

## 2027-01-08, at b05093a

A second review of the same code, looking where the first didn't. **I found no new bug, and no wrong figure.** The bug above is still open, and it doesn't need full storage. Runs start from BM 1 at 100.000 m with the usual limits. "A setup" is `1700 1500 1300` back and `1200 1000 0800` ahead.

**What I tried,** on the released page in headless Chromium:

- Updating from the pages before side shots and before **Adjust to**, rolling back to each, and going forward again. The older pages said that the newer runs couldn't be read, but kept them, and all came back. After an update, it was the new page that opened offline.
- A tab that was frozen, or brought back by the Back button, while another booked sights. A killed browser that was reopened with two tabs, with a newer page, or with a key pressed before the run was put back. No booked sight was lost.
- Emulated phones from 320 pixels wide, with touch and double taps, and four other languages.
- Printing a run in feet, above 10,000 ft and with inverted shots, on A4 with two margins and on A5, from dark mode. The book's figures were whole. On A5, the tally above it cut 10170.545 to 10170.54.
- 20 ways to type a height, station names such as `0+50` in the CSV file, the focus after dialogs, and the practice run.
- 9,500 random steps, with extreme readings and limits. Nothing panicked, and every run could still be read.

I had no spreadsheet, real phone or other browser. Whoever has a spreadsheet should try the names `1 A`, `5 p` and `#N/A`, which get no `'` in the CSV file.

### The open bug: two more ways to lose readings, with storage almost empty

**Input 1: a tab that's left open over an update.** For the update I built a scratch copy with one more saved field, as the last two tickets each added. The first tab ran the page as it's committed.

1. Start a run, and book two setups.
2. Serve the update. Open it in a second tab, press **All runs**, open the run again, and close that tab.
3. In the first tab, book a setup. It says "Your changes couldn't be saved on this device." Press **Dismiss**, book two more, and close at 102.500. Reload.

**What it did.** It showed **Within tolerance** over 5 setups, with no notice. After the reload the run was open, with 2. Nothing said that the tab was out of date. An update that saved no new field did no harm.

**Input 2: a browser that's set to block site data.** Start a run, press **Dismiss** on the same notice, book two setups, and close at 101.000. Reload.

**What it did.** It showed **Within tolerance**, with no notice. After the reload there was no run.

**The right answer,** in both, is as above: the readings are kept, or the page goes on saying that they aren't, while the CSV file can still be downloaded.

### For the owner to decide

I saw each of these. The numbers go on from the list above.

8. **A narrow fail blames setups that are almost level.** Book `1700 1500 1300` and `1699 1499 1299`, then a setup, and close at 100.496. It fails by +5 mm, and the report and its printout say "The error is about twice the rise to TP 1. Were the two sights of setup 1 swapped?" That rise is 1 mm. A flat run of 40 setups that failed by +23 mm against ±21.4 got 15 such hints, two of them for rises of 3 mm. Swapping any of the 15 would turn an honest fail into a pass. Should a hint need a closer match, or be left out when there are many, as it is for a sight?
9. **A point's name outlives its setup.** Book a setup, and name TP 1, at 100.500, Manhole 7. Take back and clear both sights, and the name is gone from the book. Go another way, with `1700 1500 1300` and `2200 2000 1800`. The book and the CSV file now give Manhole 7 at 99.500, and the run can still pass. The recorder's heading does show the name. Should it go when its backsight is taken back?
10. **Adding a forgotten side shot drops the foresight.** Book a setup, press **Take back**, and switch to **Side shot**. The foresight's readings are now a "Good shot". Choose **Middle only**, book `0420`, and switch back. The keypad is empty, and **Take back** returns only the shot, so the foresight has to be read again. README.md allows this, but nothing warns of it.
11. **With a very long title, Download CSV did nothing.** A title of 200 letters worked. With 245, or with 90 Chinese characters, no file came and the page said nothing. The title is the file's name, and has no limit. A browser with a window may shorten the name or ask for another, so I haven't counted this as a bug.
