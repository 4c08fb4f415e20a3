# Leveling Field Book

A keypad for three-wire leveling, in meters or feet. It checks each sight before the level moves, carries the height, and says how far to send the rod. At a known mark it reports the error, and spreads it along the route if it's acceptable.

It's a web page with no server, written in Stet, whose pages are experimental. Runs are kept in the browser, and after one visit it opens without a network.

    stet run --watch    # serves the page, and needs Node 22.15 or later
    stet test           # a few of the tests need Chromium
    stet prove
    stet release        # writes the site to site/dist

## Using it

With no level at hand, choose **Practice with a crew**. Its observer calls the readings, and gets two of them wrong.

1. **Start a run** from a mark, with its height and your closing tolerance.
2. **Key the upper, middle and lower wires,** on the screen or the keyboard. `1742` is 1.742, and from 10 up you type the point. **Next** fills a short reading with zeros, and **Book** books the sight. Enter does both.
3. If the screen says **Hold the level**, tap a reading to key it again. **Book anyway** keeps the sight, and flags its setup. **Take back** returns the last sight to an empty keypad.
4. **Close on a mark,** which may be the one you began at. The **⋯** menu changes the limits, prints the book, or downloads it as CSV.

## The rules that it keeps

Every figure in the book is a whole number underneath. Readings are to 0.001, and corrections to one more place, which is 0.1 mm or 0.0001 ft. The rules are in site/src/rules.

**Proved,** for any readings:

- At every point, the backsights so far less the foresights so far are exactly the unadjusted rise (points.stet).
- The corrections add up to cancel the closing error exactly, so both marks keep their known heights. Each is less than one last digit from its setup's share by distance, and none goes the wrong way (closing.stet, points.stet).
- A run has adjusted heights if, and only if, it's closed and its error is within the entered tolerance. Rounding can't tip that either way (points.stet, tolerance.stet).
- A sight passes its own checks exactly when its wires agree, and it's on the rod, clear of the ground and not too long. If one wire of a good sight is keyed wrongly by more than twice the wires' limit, it doesn't pass (checks.stet).
- After a backsight that isn't too long, the advised distance leaves the run no more uneven than it was, and as even as it can be within the limits. The rod is never called in to less than half that backsight (balance.stet).
- The page calls its function that deletes a run only after a yes (app.stet).

These are about calls that return. It isn't proved that nothing panics.

**Only tested:** turning keys into readings, running the checks before a sight is booked, the warnings about uneven distances and the running total that they and the advice start from, the guesses at a slip, reading and writing numbers, saving, the CSV file, and all that the page shows and draws. Opening offline and printing were only tried by hand, in Chromium.

## Where the brief was silent

- The middle wire carries the height, and not the mean of the three. Distance is 100 times the interval between the outer wires.
- A tolerance is a fixed amount, or an amount times the root of the run's kilometers or miles. The limits that a new run suggests follow no particular standard, so enter your job's own.
- A tolerance can be corrected later. If it differs from the one at the run's first closing, the report and the CSV file give both.
- Wires that are out of order can't be booked. The crew may overrule any other check, and flags follow the run's current limits. A flag doesn't stop a run from passing.
- The page may ask whether a reading was a slip for another, but never changes one itself.
- A mistake that shifts all three wires alike can only show at closing, and two that cancel never do.
- Every tab shows the same run and the same keypad.

## Stet's parts

The page uses the look, icons, dialog, menus and extra/data_table. It leaves out widgets/shortcuts, since its keys type a number and aren't commands for a palette. It leaves out extra/zoomable, since a long run's profile drops its detail to fit, and the book below it has every point. It has no toasts, which would cover the keypad on a phone.
