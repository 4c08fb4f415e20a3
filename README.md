# Leveling Field Book

A keypad for three-wire leveling, in meters or feet. It checks each sight before the level moves, carries the height, and says how far to send the rod. At a known mark it reports the error, and spreads it along the route if it's acceptable.

It's a web page with no server, written in Stet, whose pages are experimental. Runs are kept in the browser, and after one visit it opens without a network.

    stet run --watch    # serves the page, and needs Node 22.15 or later
    stet test           # a few of the tests need Chromium
    stet prove
    stet release        # writes the site to site/dist

## Using it

With no level at hand, choose **Practice with a crew**. Its observer calls the readings, and gets two of them wrong.

1. **Start a run** from a mark, with its height, your closing tolerance, and how finely to adjust it.
2. **Key the upper, middle and lower wires,** on the screen or the keyboard. `1742` is 1.742, and from 10 up you type the point. **Next** fills a short reading with zeros, and **Book** books the sight. Enter does both.
3. If the screen says **Hold the level**, tap a reading to key it again. To replace the wires below it too, go on keying, with no **Book** in between. **Book anyway** keeps the sight, and flags its setup. **Take back** returns the last sight or side shot to an empty keypad, where you can key over it.
4. **Close on a mark,** which may be the one you began at. The **⋯** menu changes the limits, prints the book, or downloads it as CSV.

## When it can't save

A save fails if the browser's storage is full or site data is blocked, and it can in a tab that was left open over an update. Every screen then says **Not saved on this device. Download the CSV file before you leave.** The notice can't be dismissed, and isn't printed. On a phone it lies over the run's title, so that it hides and moves no key. Booking and downloading go on working. Once there's room, the next change saves everything, and the notice goes.

**The limit:** if another tab changes anything while this one has something unsaved, saving would undo that, so this tab doesn't save and its notice stays. Deleting a run there counts, and so does going to another run or to the list. The two tabs then show different books. Download the CSV file of each run that you've changed, and reload, which gives the other tab's book. So to make room, delete old runs in the tab that has the notice. A tab that can't save because of an update has to be reloaded too.

This always holds:

- What the page shows as booked outlasts a reload, or else the page is saying that it isn't saved.

## Side shots

A side shot gives the height of something that isn't on the route. Between a setup's backsight and its foresight, switch the keypad to **Side shot**, book any number, and switch back to **Foresight**. Switching keeps what's keyed. Shots are SS 1, SS 2 and so on through the run, unless you name them, on the recorder or later in the book.

- **Middle only** takes one reading, and gives no distance. It stays on for that setup's next shot. A digit or a point past the end of a finished reading brings up **Too many digits**, and then nothing can book that reading, even after a reload. Backspace, **Clear**, picking it, or leaving **Middle only** or **Side shot** empties it. A reading that you've picked or taken back can be keyed over.
- **Inverted** is for a rod that's held upside down. Its wires are keyed as seen, so they rise from upper to lower. It goes off after each shot.
- A shot's height is its setup's line of sight less the middle reading, or plus it if inverted.
- A shot is held as any sight is, but never for balance, and an inverted one is never too near the ground. Its largest reading must be on the rod. A middle alone is checked only against the rod's length and the ground. **Book anyway** flags the shot, and not its setup.
- When the run passes, a shot gets the correction that's due where its level stood: the whole correction, times the route's distance up to that setup plus its backsight's, over the run's distance. A half goes to the higher height.
- **Take back** goes through sights and shots in reverse order of booking. A shot returns with its choices and its name.
- The book and the CSV file give each shot a line between its setup's two points, and inverted readings a minus sign. The drawing leaves shots out. Pass or fail, the report and the CSV file say how many there are, that closing doesn't check them, and how many are flagged.

These always hold:

- Side shots never change the route's heights, distances, advice, flags, error allowed, verdict or corrections.
- Shots from one setup all get the same correction, which lies between the total corrections at that setup's two points. A run that's open or failed has no adjusted shot.
- A booked shot stays with its own setup, and leaves the book only by **Take back**.
- A **Middle only** shot is never booked from a reading that had digits dropped.

## Adjusting to whole millimeters

**Adjust to,** in the forms for a new run and for a run's details, offers 0.1 mm and 1 mm, or 0.0001 ft and 0.001 ft. New runs start on the finer one, and so do those that an older page saved. Changing a new run's units keeps the choice of finer or coarser.

- On the coarser one, each setup's correction is its share by distance in whole millimeters, or thousandths of a foot. A side shot is corrected to that last digit too.
- Adjusted heights then have three decimals in the book, the drawing, the printout and the CSV file, and so do the file's corrections. The file gains no column or line, and the error allowed keeps its extra digit everywhere.
- The choice can be changed at any time, on a closed run too, and the figures follow at once. That isn't a change of tolerance. It's saved with the run, and is one of its details.

These always hold:

- The choice never changes a reading, an unadjusted height, a flag, the error allowed or the verdict.
- A run on the finer choice has the book, report and CSV file that it had before there was a choice, even if it was once on the coarser.

## The rules that it keeps

Every figure in the book is a whole number underneath. Readings are to 0.001, and corrections to the last digit that **Adjust to** gives. The rules are in site/src/rules.

**Proved about the figures,** for any readings and either choice of **Adjust to**:

- At every point, the backsights so far less the foresights so far are exactly the unadjusted rise (points.stet).
- The corrections add up to cancel the closing error exactly, so both marks keep their known heights. Each is less than one last digit from its setup's share by distance, and none goes the wrong way (closing.stet, points.stet).
- Rounding never builds up. However long the run, each adjusted height is within half a last digit of its exact value, and a half goes to the higher height (points.stet).
- A closed run's error is its measured height less the known one. It passes, and is adjusted, exactly when that's within tolerance, going by the run's details as they now stand. Rounding can't tip the verdict, and an open run isn't adjusted (points.stet, tolerance.stet).
- A sight whose wires disagree counts toward the error allowed as only 200 times its smaller half interval. So however far one wire of a good sight is miskeyed, the length that counts grows by at most 200 times the wires' limit, which is 0.6 m for 3 mm (closing.stet).
- Each point has the setup that led to it, its distance from the start, and just the flags that the run's present limits call for. A backsight has its flags as soon as it's booked (points.stet, run.stet).

**Proved about the checks and the advice:**

- A sight is warned about exactly when its wires disagree, or it's off the rod, too near the ground or too long. If one wire of a good sight is keyed wrongly by more than twice the wires' limit, it draws a warning. A **Middle only** shot has no other wires to check it (checks.stet).
- A foresight is also warned about exactly when its setup is too uneven, or leaves the whole run too uneven and worse than it was. Every warning carries the figure that broke its limit (checks.stet, run.stet).
- The report never suggests swapped sights unless the error is more than three times the error allowed, and never for more than two setups (slips.stet). Which setups it picks is only tested.
- The advice on where to set up the level evens the run as much as one setup may (balance.stet).
- After a backsight that isn't too long, the distance advised for the rod never makes the run more uneven, and draws no warning about balance. It's the one that best evens the run while keeping to the limits, and to at least half the backsight's distance (balance.stet).

**Proved about side shots:**

- Two runs that differ only in their shots have the same heights, distances, balance, warnings, flags, error allowed, verdict and corrections (side_points.stet). That the screen's advice is then the same is only tested.
- Each shot has its own setup's line of sight, and its height is that less the middle reading, or plus it if inverted. It has just the flags that the present limits call for (side_points.stet, checks.stet).
- A shot is adjusted if and only if its run is closed and passes, by the correction that's due where its level stood, with a half going to the higher height. Shots from one setup get the same correction, which lies between the total corrections at that setup's two points (side_points.stet).
- A shot is booked only between a backsight and its foresight, and to that setup. Nothing but **Take back** removes it, or changes its readings or its setup. Naming a shot changes only that one's name (run.stet).
- With **Middle only,** a digit either becomes part of the middle's reading, or leaves it with none. It has too many digits exactly when a digit or a point follows a finished reading that wasn't picked. Neither **Book** nor **Book anyway** then books anything, and the keys and choices that end this leave the middle with no reading (entry.stet, sheet.stet). That it outlasts a reload is only tested.
- After a shot, **Side shot** and **Middle only** stay as they were, and **Inverted** and the name go. Booking a backsight or a foresight clears all four (sheet.stet).

**Proved about Adjust to:**

- Two runs that differ only in that choice have the same readings, unadjusted heights, distances, warnings, flags, error, error allowed and verdict, for their shots too (side_points.stet).
- Changing only the choice changes no reading, and neither the run's fails nor the record of a changed tolerance (run.stet).
- When a form's changes are merged with another tab's, a choice that the form left alone stays as that tab saved it (plan.stet).

**Proved about changes to the book:**

- **Book** books a sight exactly when the run is open, and the keypad has three readings in order that draw no warning. **Book anyway** waives only the warnings. Both add those very readings as the next backsight or foresight, and change nothing else in the run, except that a backsight's new point starts with no name. Switched to **Side shot**, they do the same for a shot, with its choices and its name, and need just the middle if that's chosen. A sight or a shot that isn't booked stays on the keypad (sheet.stet, run.stet).
- **Take back** is exactly the reverse, for the sight or the shot that was booked last, except that a backsight's point loses its name. It does nothing unless the keypad is empty. A digit, the point, Backspace or Next changes no more than one wire (sheet.stet, entry.stet).
- A point comes into the book with no name, and only naming it changes that while it's there. It loses its name when the backsight of the setup that led to it is taken back, and keeps it if only the foresight is (run.stet).
- Closing, reopening, changing the details and naming a point change no reading. While a run is closed, its readings can't change. Its units never change, nor does the record of its tolerance when it was first closed (run.stet).
- **Check the run** closes a run that's between setups exactly when its sights and shots are the same as when the form opened, and otherwise changes nothing (run.stet). Two parts of that are only tested: that the form remembers them, and that a changed shot is seen as different, since the claim compares shots with the code's own helper.
- A run keeps the result of every time that it stood closed and outside tolerance, oldest first. No change to the run alters, reorders or drops one, or adds one that repeats an earlier one, and a run gains one only while it's failing (run.stet). That the right figures go into each is only tested.
- The page calls its function that deletes a run only after a yes (app.stet).

**Where the proofs stop:**

- **Nothing is proved about saving.** Where a rule above says that something stays or is kept, it means in the open page. The notice goes by the browser's answer to each save, so it can't foresee site data being erased.
- Apart from the one about deleting, the proofs cover the rules and not the screen. They don't say that a button applies the right rule to the right run, or that the page shows the figures that it's given.
- It isn't proved that no sum can overflow. One that did would be stopped, and wouldn't give a wrong figure. A test adjusts a thousand of the longest setups.

**Only tested:**

- that the keys which were pressed spell the reading that was meant, and that the keypad shows it
- that the buttons and forms call the rules with what was entered, and reach only the open run, with one tab or two
- that what's shown outlasts a reload or else the notice is up, with storage that fills and empties and a second tab, and that the notice hides no key on a phone
- that a form doesn't name a point that another tab has taken back
- that saving a run's details keeps what another tab has changed meanwhile
- that the report, its printout and the CSV file give each earlier fail with its figures, the number of flagged setups and the length that counted
- that the report and the CSV file say when the tolerance has been changed
- that the forms offer and keep the choice of **Adjust to**, that each figure is shown with the right number of decimals, and that a run on the finer choice has the book, report and CSV file that an older page gave
- the order of the lines in the book and the CSV file, a shot's minus signs, and the counts of shots and of flagged ones
- that switching keeps what's keyed, that the screen gives a shot's height, and that the recorder fits a 390 by 800 phone
- the order of the warnings and that none is repeated, the name that's shown for a point or a shot, the last digit of the error allowed, and the guesses at a slip
- that a damaged run is never erased, and hides no other so long as the saved text is still JSON, with each character of a run spoiled in turn
- reading and writing numbers, saving, and all that the page shows and draws
- the CSV file, including its flags, runs in feet, and names that hold a comma, a quote or a formula

Opening offline, and the notice after an update or with site data blocked, were only tried by hand, in Chromium. So was printing, apart from its width, the shots' figures, whole millimeters and the report's cautions. No test opens the CSV file in a real spreadsheet.

## Where the brief was silent

- The middle wire carries the height, and not the mean of the three. Distance is 100 times the interval between the outer wires.
- A tolerance is a fixed amount, or an amount times the root of the run's kilometers or miles. The limits that a new run suggests follow no particular standard, so enter your job's own. Changing a new run's units resets its tolerance and its limits to those.
- A sight whose wires disagree by more than the run's present limit counts toward the error allowed as 200 times the smaller of its two half intervals. Every other sight counts in full, flagged or not. **That protects only the error allowed.** The distances in the book, the advice and the shares of the correction still go by the outer wires, so a miskeyed one draws too much or too little of the correction to its setup.
- On either choice of **Adjust to,** it's each point's total correction that's rounded, once, with a half going to the higher height. A setup's correction is the difference between its two points' totals, so setups of the same length may differ by one last digit.
- A tolerance can be corrected later. If it differs from the one at the run's first closing, the report and the CSV file give both.
- **A run never forgets or alters a fail.** Whenever it stands closed and outside tolerance, by closing or by a change of its details, it keeps the closing mark's name, both marks' heights, the error and the error allowed, unless all of those repeat an earlier fail. It can still be mended, pass and be adjusted, but then the report, its printout and the CSV file give each fail, oldest first, with an "Earlier result" line apiece in the file. A run that an older page saved keeps the fail that it has, and its present one if it's closed and outside tolerance. Any others were never recorded.
- Wires that are out of order can't be booked. The crew may overrule any other check, and flags follow the run's current limits. A flag doesn't stop a run from passing.
- Pass or fail, a closed run's report, printout and CSV file say how many setups are flagged, if any are. If wires that disagree have lowered the length behind a tolerance that grows with length, they give the length that counted, and why.
- Enter between rekeyed wires books the sight, if it then passes.
- An earlier sight is reached by **Take back**, which means taking back and clearing every later one.
- A point's name goes when the backsight of the setup that led to it is taken back, and a form that was open by then names nothing. A name that an older page left over doesn't come back. One that it had already passed to another point can't be told from a name that the crew gave.
- A run that's reopened and carried on drops its former closing mark, so that point is a turning point again.
- The advice never exceeds the longest sight, even after a backsight that did.
- The page may ask whether a reading was a slip for another, but never changes one itself.
- A failed run's report asks whether a setup's sights were swapped only if the error is more than three times the error allowed, as that's shown, and swapping just one or two of the setups would each bring it within that. It asks about a whole meter or foot whenever that would.
- A mistake that shifts all three wires alike can only show at closing, and two that cancel never do.
- In the CSV file, a `'` goes before a name or a title that a spreadsheet would run as a formula, or turn into a number or a date. It knows only the English months.
- If the saved text is damaged but is still JSON, every run that can be read is listed, and the first screen says how many couldn't be. If no list of runs can be made out, it says that the runs couldn't be read. Either way it offers what it couldn't read as a file, along with any text that an older page set aside, and goes on keeping that. A run is damaged if it breaks a rule, lacks its setups or its stage, or has a field that the page doesn't know. The page never guesses at its figures. A spoiled figure that's still a possible one can't be told from a sound one.
- If a run's sights or side shots differ from when its closing form opened, **Check the run** closes nothing, and says that the run has changed. A new name isn't such a change.
- **Clear** clears the readings, and leaves a shot's choices and name, which **Take back** then replaces. They also outlast a switch to **Foresight** and back, but not the booking of the foresight, even if it's then taken back.
- **Middle only** dims any outer wires that were keyed. They come back if it's turned off, and are dropped if the shot is booked. Emptying a middle that has too many digits leaves them, unless it's by **Clear**. Digits that ran on into another wire before **Middle only** was turned on belong to that wire, and aren't too many.
- A named shot still uses up its number. It can be renamed in a closed run, as a point can, but not by a form that was opened before another tab took it back.
- In the book, a shot's line of sight is in the Backsight column and its readings are in the Foresight column, each with its own label, so that the page is no wider. They're no part of those columns' sums.
- While a shot is keyed, its choices take the place of the telescope's picture.
- The count of side shots is given once the run is closed, as the count of flagged setups is.
- In practice, **Key it for me** only keys the readings, so they're a side shot if the keypad is switched to that.
- Every tab shows the same run and the same keypad, unless it has something unsaved. Saving a run's details changes only those that you changed in the form. The tolerance and how it's applied count as one.

## Stet's parts

The page uses the look, icons, dialog, menus and extra/data_table. It leaves out widgets/shortcuts, since its keys type a number and aren't commands for a palette. It leaves out extra/zoomable, since a long run's profile drops its detail to fit, and the book below it has every point. It leaves out widgets/tabs, since **Foresight** and **Side shot** share one keypad, and aren't two panels. It has no toasts, which would cover the keypad on a phone, and draws its own notice of a failed save, since storage's can be dismissed.
