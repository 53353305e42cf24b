# Reviews

## 2027-01-09, of 53b3a1d

I tried the built page in Chromium, with the mouse and keys: odd pasted rows and CSV files, pastes
and edits in the values table, damaged saved files, two tabs, full storage, Undo, Earlier tests,
exports with negative limits, and printouts. With 500 values over 120 years, no step took 2 seconds.
I didn't try touch or a screen reader.

The proved rules for the table held. For 220 random tests, the copied table agreed with a separate
day-by-day model on coverage, pins, edges, misses and Unknown rows, and the model found no table
with a smaller worst miss. In about 6,000 more, no limit was negative or over a digit beyond its curve.

A slash separates pasted rows below. Each paste is into New test, with the default settings.

### Bugs, worst first

1. **Clicking one row's Pin can pin another age, or remove a pin, without a word.**
   - Input: open the Hemoglobin example and pin 13 y. Type 5 in Bands allowed, don't press Enter,
     and click Pin on row 5, "4 mo to under 3 y".
   - Right: 4 mo is pinned, or at worst nothing is. The pin at 13 y stays, since SPEC.md says that
     pinned edges never move, and she didn't press its button.
   - Seen: no pins are left, and the last edge moves from 13 y to 12 y. Starting with no pin and
     clicking Pin on row 4, "6 wk to under 4 mo", pins 4 y.
2. **The values table says that a refused paste was made.**
   - Input: paste `birth, 10, 20 / 1 y, 12, 24`. Click the first Lower cell, and paste `100 / 200`.
   - Right: it says only that the paste was refused, since nothing changed.
   - Seen: "Changed 2 cells" under the table, while a toast says "The lower limit has to be below
     the upper." The values are as they were.
3. **An age with a decimal comma is refused.**
   - Input: paste `1 y; 3,5; 4,5 / 5,5 y; 3,8; 5,1`, or the same with tabs.
   - Right: a value at 5 y 6 mo, as `5.5 y` gives. README.md says that a number may have a decimal
     point or a decimal comma.
   - Seen: "Line 2: “5,5 y” isn’t an age."

### For the owner to decide

Each of these follows the rules as they're written, and could still hurt a user.

1. **Adults can get a poor row while bands go unused.** The page chooses no edge past the oldest
   handle, value or pin. Paste `birth, 10, 20 / 16 y, 10, 20 / 16.5 y, 20, 30`. It uses 2 of the 8
   bands, and "16 y and over" is 15 to 25, which is 50% off for life. Pin 17 y, and adults get 20 to
   30, with no miss. The miss is reported, but nothing suggests that pin. The dialog asks for an age
   group's middle age, so a last value between birthdays will be common.
2. **A large miss in infancy can keep the sexes from parting,** since a tie goes to the oldest
   parting. Paste `birth, 145, 225 / 2 mo, 90, 140 / 12 y, 115, 150 / 18 y, F, 120, 155 / 18 y, M,
   135, 175`, choose Birthdays and allow 20 bands. It uses 18, and all adults share 127 to 164, so a
   man's 128 reads normal. Fixing the parting at 13 y leaves the worst miss at 66.1%, and brings
   every row but the first within 10%.
3. **Off curve is a share of the value's width, even when the tolerance is a share of the limit.**
   Paste `birth, 10, 500 / 10 y, 10, 500`, choose "the limit itself", and use Add value for
   `5 y, 50, 500`. The band's lower limit is 10 where hers is 50, but Off curve is 8.9%. So the
   verdict is "Within the 10% tolerance", with no warning, and the Note doesn't name the value.
4. **One click on a curve can remove the warning about ages with no values.** Paste
   `2 y, 10, 20 / 10 y, 20, 40 / 18 y, 22, 60`, and click the lower curve at its left end. That adds
   handles at birth, and "under 2 y" goes from the warning, though no value describes a baby. The
   worst miss also goes from 19.0% to 20.8%. The hint under the chart mentions only dragging.
5. **A test that Undo takes away isn't kept under Earlier tests.** Make a new test and pin an edge.
   Undo twice, which brings back the test before it, and then change a setting or reload. The new
   test is gone for good.
6. **Thousands that are grouped with points are read as decimals,** as README.md warns.
   `birth; 150.000; 450.000` gives 150 to 450 with no question, and the table still shows "150.000".
