# Leveling Field Book

This web page is a notebook for surveyors who are measuring how much higher one place is than another. It catches a wrong reading while there's still time to take it again, does the arithmetic, and says at the end whether the work was accurate enough.

The crew has a *level*, which is a telescope that looks exactly horizontally, and a *rod*, which is a tall ruler. They begin at a *mark*, a point whose height is already known. With the rod standing on the mark, they read it through the level. That's the *backsight*. Then they carry the rod ahead to a *turning point*, and read it again. That's the *foresight*. If the rod read 1.500 m behind and 1.000 m ahead, the ground has risen by 0.500 m.

Those two *sights* make one *setup*. The level then moves past the rod, and the crew does the same again, until they reach a known mark. The whole trip is a *run*. The height that they've measured for the last mark, less its known height, is the *closing error*. If that's within the job's *tolerance*, the run passes, and the page *adjusts* it by spreading the error along the route.

The telescope has three horizontal lines, or *wires*, so each sight has three readings. The middle one gives the height. The outer two give the distance to the rod, and check the middle, which should be halfway between them.

## Starting the page

The page is written in Stet, whose pages are experimental, and has no server. With Stet and Node 22.15 or later, run this in the project's folder, and open the address that it prints:

    stet run --watch

Runs are kept in your browser, and after one visit the page opens without a network. If you have no level at hand, choose **Practice with a crew**. Its observer calls the readings, and gets two of them wrong.

## A first run

This run goes from the mark BM 1 to the mark BM 2 in two setups. Use the keys on the screen or your keyboard. Leave out the decimal points and the spaces, since `1700` means 1.700.

1. Choose **Start a run**, type `100.000` as the **Known height**, and press **Start**.
2. Key the backsight's upper, middle and lower wires, `1700 1500 1300`. The screen says "Good sight, 40.0 m". Press **Book** to write it down, and it says "Send the rod 40.0 m ahead". Equal distances back and ahead cancel the error of a level that's slightly out of true.
3. Key the foresight, `1200 1000 0800`, and press **Book**. The screen says that the turning point, TP 1, is at 100.500 m.
4. Key the second backsight, `2300 2000 1700`, and press **Book**.
5. Key the second foresight with a mistake in it, `1500 1020 0900`. The screen says "Hold the level", and asks "Was the middle 1.200?" Tap the middle reading, key `1200`, and press **Book**.
6. Choose **Close on a mark**, type `101.295` as the **Known height**, and press **Check the run**.

The report says "Within tolerance". The closing error is +5 mm, and over these 200.0 m the error allowed is ±5.3 mm. The *book*, which is the run's table of readings, now has these figures. The second setup was the longer, so it gets more of the correction.

| Point | Backsight | Foresight | Rise | Height | Correction | Adjusted |
|-|-|-|-|-|-|-|
| BM 1 | | | | 100.000 | | 100.0000 |
| TP 1 | 1.500 | 1.000 | +0.500 | 100.500 | −2.0 mm | 100.4980 |
| BM 2 | 2.000 | 1.200 | +0.800 | 101.300 | −3.0 mm | 101.2950 |

The **⋯** menu changes the run's details and limits, prints the book, downloads it as a CSV file, or deletes the run.

## What is proved, and what is only tested

A rule that's *proved* has been checked by Stet's prover for every possible input. One that's *tested* has been tried on examples. The page's three main promises are proved, for any readings:

- At every point, the backsights so far less the foresights so far are exactly the unadjusted rise (points.stet).
- The corrections add up to cancel the closing error exactly, so both marks keep their known heights. Each is less than one last digit from its setup's share by distance, and none goes the wrong way (closing.stet, points.stet).
- A run is adjusted exactly when it's closed and its error is within tolerance, going by its details as they now stand. Rounding can't tip the verdict (points.stet, tolerance.stet).

So are the rules below that begin with **Proved**. Each names the files in site/src/rules that have its claims. The proofs stop in three places:

- **Nothing is proved about saving.** Where a proved rule says that something stays or is kept, it means in the open page. Saving is tested with storage that fills and empties, with a second tab, with runs that older pages saved, and with each character of a saved run spoiled in turn.
- **The screen is only tested,** apart from the rule on deleting a run. The proofs don't say that your keys spell the reading that you meant, that a button or a form applies the right rule to the right run, or that the screen, the drawing, the printout and the CSV file show the figures that they're given.
- **It isn't proved that no sum can overflow.** One that did would be stopped, and wouldn't give a wrong figure. A test adjusts a thousand of the longest setups.

The rules that aren't marked are only tested, except for a few that were only tried by hand, in Chromium. Those are opening offline, the notice after an update or with site data blocked, and printing, apart from its width, the shots' figures, whole millimeters and the report's cautions. Nobody has tried a real phone, another browser, or the CSV file in a real spreadsheet.

## The rules

### A run's details

- A run is in meters or feet. Every figure is a whole number underneath, and readings are to 0.001.
- The middle wire carries the height, and not the mean of the three. Distance is 100 times the interval between the outer wires.
- A tolerance is a fixed amount, or an amount times the square root of the run's kilometers or miles.
- The limits that a new run suggests follow no particular standard, so enter your job's own. Changing a new run's units resets its tolerance and its limits to those, and keeps the finer or coarser choice of **Adjust to**.
- A tolerance can be corrected later. If it differs from the one at the run's first closing, the report and the CSV file give both.
- **Proved:** A run's units never change, nor does the record of its tolerance when it was first closed (run.stet).
- **Proved:** The page calls its function that deletes a run only after a yes (site/src/app.stet).

### Keying and booking

- A reading needs its point only from 10 up. **Next** fills a short reading with zeros, and **Book** books the sight. Enter does both.
- Tap a reading to key it again. To replace the wires below it too, go on keying, with no **Book** or Enter in between, since either books the sight if it then passes.
- **Take back** returns the last sight or side shot to the keypad, where you can key over it. To reach an earlier one, take back and clear every later one.
- In practice, **Key it for me** only keys the readings, so they're a side shot if the keypad is switched to that.
- The whole recorder, which is the keypad with its screen, fits a phone that's 390 by 800 pixels.
- **Proved:** A digit, the point, Backspace or **Next** changes no more than one wire (entry.stet).
- **Proved:** **Book** books a sight exactly when the run is open, and the keypad has three readings in order that draw no warning. **Book anyway** waives only the warnings, so wires that are out of order can't be booked. Both add those very readings as the next backsight or foresight, and change nothing else in the run but a new point's name. What isn't booked stays on the keypad (sheet.stet, run/sights.stet).
- **Proved:** **Take back** is exactly the reverse of booking, apart from a point's name, for the sight or the shot that was booked last. A shot returns with its choices and its name. Nothing is taken back unless the keypad is empty (sheet.stet).
- **Proved:** Closing, reopening, changing the details and naming a point change no reading. While a run is closed, its readings can't change (run.stet, run/verdict.stet, run/names.stet).

### Warnings, flags and advice

- A sight that draws a warning is held, and the screen says **Hold the level**. **Book anyway** keeps it, and flags its setup. A flag doesn't stop a run from passing.
- The page may ask whether a reading was a slip for another, but never changes one itself.
- **Proved:** A sight is warned about exactly when its wires disagree, or it's off the rod, too near the ground or too long. If one wire of a good sight is keyed wrongly by more than twice the wires' limit, it draws a warning (checks.stet).
- **Proved:** A foresight is also warned about exactly when its setup is too uneven, or leaves the whole run too uneven and worse than it was. Every warning carries the figure that broke its limit (checks.stet, run/sights.stet). The order of the warnings, and that none is repeated, are only tested.
- **Proved:** Each point has the setup that led to it, its distance from the start, and just the flags that the run's present limits call for. A backsight has its flags as soon as it's booked (points.stet, run/sights.stet).
- **Proved:** The advice on where to set up the level evens the run as much as one setup may. The distance advised for the rod never exceeds the longest sight, even after a backsight that did (balance.stet).
- **Proved:** After a backsight that isn't too long, the distance advised for the rod never makes the run more uneven, and draws no warning about balance. It's the one that best evens the run while keeping to the limits, and to at least half the backsight's distance (balance.stet).

### Closing

- A run may close on the mark that it began at. One that's reopened and carried on drops its former closing mark, so that point is a turning point again.
- **Proved:** **Check the run** closes a run that's between setups exactly when its sights and shots are the same as when the form opened, and otherwise changes nothing (run/verdict.stet). It's only tested that the form remembers them, that a changed shot is seen as different, and that a new name isn't. A form that's refused says that the run has changed.
- **Proved:** The closing error is the measured height less the known one (points.stet).
- **Proved:** A sight whose wires disagree by more than the present limit counts toward the error allowed as only 200 times the smaller of its two half intervals. Every other sight counts in full, flagged or not. So however far one wire of a good sight is miskeyed, the length that counts grows by at most 200 times the wires' limit, which is 0.6 m for 3 mm (closing.stet). The last digit that's shown for the error allowed is only tested.
- Pass or fail, a closed run's report, printout and CSV file say how many setups are flagged, if any are. If wires that disagree have lowered the length behind a tolerance that grows with length, they give the length that counted, and why. If there are side shots, they say how many, that closing doesn't check them, and how many are flagged.

### Runs that fail

- Whenever a run stands closed and outside tolerance, by closing or by a change of its details, it keeps that *fail*: the closing mark's name, both marks' heights, the error and the error allowed. It can still be mended, pass and be adjusted. The report, its printout and the CSV file then give each fail, oldest first, with an "Earlier result" line apiece in the file.
- **Proved:** Every fail is kept. No change to a run alters, reorders or drops one, or adds one whose figures and mark all repeat an earlier one's. A run gains one only while it's failing (run.stet, run/fails.stet). That the right figures go into each is only tested.
- A run that an older page saved keeps the fail that it has, and its present one if it's closed and outside tolerance. Any others were never recorded.
- A failed run's report asks whether a whole meter or foot was misread, if that would bring the error within what's allowed. It asks whether a setup's sights were swapped, if that would too.
- **Proved:** It never asks about a swap unless the error is more than three times the error allowed, as that's shown, and never about more than two setups (slips.stet). It's only tested that it asks about none when more than two fit.

### Adjusting

- **Adjust to** is one of a run's details, and offers 0.1 mm and 1 mm, or 0.0001 ft and 0.001 ft. New runs start on the finer one, and so do those that an older page saved. It can be changed at any time, on a closed run too, and the figures follow at once.
- Corrections and adjusted heights go to that last digit. On the coarser choice, adjusted heights have three decimals in the book, the drawing, the printout and the CSV file, and so do the file's corrections. The file has the same columns and lines on either, and the error allowed keeps its extra digit everywhere. Going back to the finer choice leaves no trace of the coarser.
- **Proved:** Rounding never builds up. It's each point's total correction that's rounded, once, so each adjusted height is within half a last digit of its exact value, and a half goes to the higher height. A setup's correction is the difference between its two points' totals, so setups of the same length may differ by one last digit (points.stet).
- **Proved:** The choice never changes a reading, an unadjusted height, a distance, a warning, a flag, the error, the error allowed or the verdict, for side shots either (adjust_to.stet). Changing it adds no fail, and isn't a change of tolerance (run/verdict.stet).

### Side shots

A side shot gives the height of something that isn't on the route. Between a setup's backsight and its foresight, switch the keypad to **Side shot**, book any number, and switch back to **Foresight**. Switching keeps what's keyed. While a shot is keyed, its choices take the place of the telescope's picture, and the screen gives its height.

- **Inverted** is for a rod that's held upside down. Its wires are keyed as seen, so they rise from upper to lower.
- **Middle only** takes one reading, and gives no distance. It dims any outer wires that were keyed. They come back if it's turned off, and are dropped if the shot is booked.
- **Proved:** With **Middle only**, no digit is dropped: each either becomes part of the middle's reading, or leaves it with none. The middle has too many digits exactly when a digit or a point follows a finished reading that wasn't picked. Neither **Book** nor **Book anyway** then books anything, and whatever ends this leaves the middle with no reading (entry.stet, sheet.stet).
- The screen then says **Too many digits**, even after a reload. A reading that you've picked or taken back can be keyed over. Backspace, **Clear**, picking the reading, or leaving **Middle only** or **Side shot** empties the middle, and only **Clear** empties the outer wires too. Digits that ran on into another wire before **Middle only** was turned on belong to that wire, and aren't too many.
- **Proved:** **Book** and **Book anyway** treat a shot as they do a sight, and book it with its choices and its name. **Side shot** and **Middle only** then stay as they were, and **Inverted** and the name go. Booking a backsight or a foresight clears all four (sheet.stet).
- **Clear** leaves a shot's choices and name, which **Take back** then replaces. They also outlast a switch to **Foresight** and back, but not the booking of the foresight, even if it's then taken back.
- **Proved:** A shot is checked as any sight is, but never for balance, and an inverted one is never too near the ground. Its largest reading must be on the rod. A middle alone is checked only against the rod's length and the ground. A shot has just the flags that the present limits call for, and they aren't its setup's (checks.stet, side_points.stet).
- **Proved:** A shot is booked only between a backsight and its foresight, and to that setup. Nothing but **Take back** removes it, or changes its readings or its setup (run.stet, run/shots.stet).
- **Proved:** A shot's height is its own setup's *line of sight*, which is the height of the telescope, less the middle reading, or plus it if inverted (side_points.stet).
- **Proved:** A shot is adjusted exactly when its run is closed and passes. It gets the correction that's due where its level stood: the whole correction, times the route's distance up to that setup plus its backsight's, over the run's distance, rounded as a point's is. So shots from one setup all get the same correction, which lies between the total corrections at that setup's two points (side_points.stet).
- **Proved:** Side shots never change the route's heights, distances, balance, warnings, flags, error allowed, verdict or corrections (side_points.stet). That the screen's advice is then the same is only tested.

### Names

- Turning points are TP 1, TP 2 and so on, and shots are SS 1, SS 2 and so on through the run. You can rename either in the book, in a closed run too, and name a shot on the recorder. A named shot still uses up its number.
- **Proved:** A point comes into the book with no name, even if an older page left one over, and only naming it changes that while it's there. It loses its name when the backsight of the setup that led to it is taken back, and keeps it if only the foresight is. Naming a shot changes only that one's name (run.stet, run/sights.stet, run/names.stet).
- A form names nothing if another tab has taken back its point or its shot since it opened.

### The book and the CSV file

- Each shot has a line between its setup's two points, and inverted readings have a minus sign. The drawing leaves shots out.
- In the book, a shot's line of sight is in the Backsight column and its readings are in the Foresight column, each with its own label, so that the page is no wider. They're no part of those columns' sums.
- In the CSV file, a `'` goes before a name or a title that a spreadsheet would run as a formula, or turn into a number or a date. It knows only the English months.

### Saving, and several tabs

- What the page shows as booked outlasts a reload, or else every screen says **Not saved on this device. Download the CSV file before you leave.** A save fails if the browser's storage is full or site data is blocked, and it can in a tab that was left open over an update, which then has to be reloaded.
- The notice can't be dismissed, and isn't printed. On a phone it lies over the run's title, so that it hides and moves no key. Booking and downloading go on working. Once there's room, the next change saves everything, and the notice goes.
- Every tab shows the same run and the same keypad, unless it has something unsaved.
- If another tab changes anything while this one has something unsaved, saving would undo that, so this tab doesn't save and its notice stays. Deleting a run there counts, and so does going to another run or to the list. Download the CSV file of each run that you've changed, and reload, which gives the other tab's runs. So to make room, delete old runs in the tab that has the notice.
- Saving a run's details changes only those that you changed in the form, and keeps what another tab has changed meanwhile. The tolerance and how it's applied count as one.
- **Proved:** When a form's changes are merged with another tab's, an **Adjust to** that the form left alone stays as that tab saved it (plan.stet).
- A saved run is damaged if it breaks a rule, lacks its setups or its stage, or has a field that the page doesn't know, as a later page's run may. The page never guesses at its figures, and never erases it.
- If the saved text is damaged but is still JSON, every run that can be read is listed, and the first screen says how many couldn't be. If no list of runs can be made out, it says that the runs couldn't be read. Either way it offers what it couldn't read as a file, along with any text that an older page set aside, and goes on keeping that.

## Known limits

- A mistake that shifts all three wires alike can only show at closing, and two that cancel never do. A **Middle only** shot has no other wires to check it.
- The distances in the book, the advice and the shares of the correction go by the outer wires, even when the wires disagree. So a miskeyed one that's booked anyway draws too much or too little of the correction to its setup. The report says that a setup is flagged, but not that the shares are skewed.
- Loosening a limit removes its flags and leaves no trace, since neither the report nor the CSV file gives the limits.
- If you take back a foresight to add a forgotten side shot, booking the shot empties the keypad with no warning, so note the foresight's readings first.
- A name that an older page had already passed to another point can't be told from a name that the crew gave.
- The notice goes by the browser's answer to each save, so it can't foresee site data being erased. Nothing asks before you leave a page that has the notice.
- Saved text that's no longer JSON hides every run, and the page can't take the downloaded text back in. A spoiled figure that's still a possible one can't be told from a sound one.
- The CSV file is named for the run, so with a very long title, such as 245 letters, **Download CSV** may do nothing and say nothing.
- The names `1 A`, `5 p` and `#N/A` get no `'` in the CSV file, though a spreadsheet may read them as times or as an error.
- On paper as narrow as A5, the totals above the book can cut the last digit from a height above 10,000 ft. The book's own figures are whole.

## For programmers

    stet test           # runs the tests, a few of which need Chromium
    stet prove          # proves the claims
    stet release        # writes the site to site/dist

| In site/src | What's there |
|-|-|
| rules/ | The rules and their claims, as plain functions. A `Run` is what was booked, and a `Sheet` is a run with its keypad. |
| state.stet | The saved runs, and the only functions that change them. |
| views/ | The screens. ledger.stet draws the book. |
| wording.stet, spreadsheet.stet | The sentences about what a check found, and the CSV file. |
| crew.tests | The steps that the page tests share. |
| older_books.tests | Texts that older pages saved, which must never be edited. |
| readme.tests | The run that's shown above. |

Some spec functions and tests' models, such as `lean`, `in_steps`, `fits_sight` and `is_for_shot`, look like copies of the code that they check. Keep them apart from it, or one slip would change both.

Of Stet's own parts, the page uses the look, icons, dialog, menus and extra/data_table. It leaves out widgets/shortcuts, since its keys type a number and aren't commands for a palette. It leaves out extra/zoomable, since a long run's profile drops its detail to fit, and the book below it has every point. It leaves out widgets/tabs, since **Foresight** and **Side shot** share one keypad, and aren't two panels. It has no toasts, which would cover the keypad on a phone, and draws its own notice of a failed save, since storage's can be dismissed.
