# Reviews

## 2027-01-09, of 53b3a1d

I tried the built page in Chromium, with the mouse and keys: odd pasted rows and CSV files, pastes
and edits in the values table, damaged saved files, two tabs, full storage, Undo, Earlier tests,
exports with negative limits, and printouts. With 500 values over 120 years, no step took 2 seconds.
I didn't try touch or a screen reader.

The proved rules for the table held. For 220 random tests, the copied table agreed with a separate
day-by-day model on coverage, pins, edges, misses and Unknown rows, and the model found no table
with a smaller worst miss. In about 6,000 more, no limit was negative or over a digit beyond its curve.

A slash separates pasted rows below. Each paste is into New test, with the default settings.

### Bugs, worst first

1. **Clicking one row's Pin can pin another age, or remove a pin, without a word.**
   - Input: open the Hemoglobin example and pin 13 y. Type 5 in Bands allowed, don't press Enter,
     and click Pin on row 5, "4 mo to under 3 y".
   - Right: 4 mo is pinned, or at worst nothing is. The pin at 13 y stays, since SPEC.md says that
     pinned edges never move, and she didn't press its button.
   - Seen: no pins are left, and the last edge moves from 13 y to 12 y. Starting with no pin and
     clicking Pin on row 4, "6 wk to under 4 mo", pins 4 y.
2. **The values table says that a refused paste was made.**
   - Input: paste `birth, 10, 20 / 1 y, 12, 24`. Click the first Lower cell, and paste `100 / 200`.
   - Right: it says only that the paste was refused, since nothing changed.
   - Seen: "Changed 2 cells" under the table, while a toast says "The lower limit has to be below
     the upper." The values are as they were.
3. **An age with a decimal comma is refused.**
   - Input: paste `1 y; 3,5; 4,5 / 5,5 y; 3,8; 5,1`, or the same with tabs.
   - Right: a value at 5 y 6 mo, as `5.5 y` gives. README.md says that a number may have a decimal
     point or a decimal comma.
   - Seen: "Line 2: “5,5 y” isn’t an age."

### For the owner to decide

Each of these follows the rules as they're written, and could still hurt a user.

1. **Adults can get a poor row while bands go unused.** The page chooses no edge past the oldest
   handle, value or pin. Paste `birth, 10, 20 / 16 y, 10, 20 / 16.5 y, 20, 30`. It uses 2 of the 8
   bands, and "16 y and over" is 15 to 25, which is 50% off for life. Pin 17 y, and adults get 20 to
   30, with no miss. The miss is reported, but nothing suggests that pin. The dialog asks for an age
   group's middle age, so a last value between birthdays will be common.
2. **A large miss in infancy can keep the sexes from parting,** since a tie goes to the oldest
   parting. Paste `birth, 145, 225 / 2 mo, 90, 140 / 12 y, 115, 150 / 18 y, F, 120, 155 / 18 y, M,
   135, 175`, choose Birthdays and allow 20 bands. It uses 18, and all adults share 127 to 164, so a
   man's 128 reads normal. Fixing the parting at 13 y leaves the worst miss at 66.1%, and brings
   every row but the first within 10%.
3. **Off curve is a share of the value's width, even when the tolerance is a share of the limit.**
   Paste `birth, 10, 500 / 10 y, 10, 500`, choose "the limit itself", and use Add value for
   `5 y, 50, 500`. The band's lower limit is 10 where hers is 50, but Off curve is 8.9%. So the
   verdict is "Within the 10% tolerance", with no warning, and the Note doesn't name the value.
4. **One click on a curve can remove the warning about ages with no values.** Paste
   `2 y, 10, 20 / 10 y, 20, 40 / 18 y, 22, 60`, and click the lower curve at its left end. That adds
   handles at birth, and "under 2 y" goes from the warning, though no value describes a baby. The
   worst miss also goes from 19.0% to 20.8%. The hint under the chart mentions only dragging.
5. **A test that Undo takes away isn't kept under Earlier tests.** Make a new test and pin an edge.
   Undo twice, which brings back the test before it, and then change a setting or reload. The new
   test is gone for good.
6. **Thousands that are grouped with points are read as decimals,** as README.md warns.
   `birth; 150.000; 450.000` gives 150 to 450 with no question, and the table still shows "150.000".

## 2027-01-09, of 46063d6

The code is as it was for the review above, so I looked elsewhere, again at the built page in
Chromium: emulated touch, narrow windows, printing to PDF, doing things twice, and edits that
reorder rows or rings. I didn't try a real phone, a screen reader or another browser.

These held. In 30 random tests, the shading agreed with the reading under the pointer at 1,800
points, and 305 jumps and 90 answers from Try a result agreed with the table. In 400 random drags,
keys and entries on the chart, no pin moved, nothing panicked, and Escape, Undo, Redo and a reload
gave back the same test. A printout had all of 500 values. With sexes, 120 years, Any day and a
tolerance of 0, the page never froze for much over a second, even with limits of a million.

### Bugs, worst first

1. **Retyping a row in the values table can overwrite another age's limits.**
   - Input: paste `birth, 10, 20 / 1 y, 12, 24 / 2 y, 14, 28 / 3 y, 16, 32`. Click the Age cell of
     1 y, and type `5 y`, Tab, `Both`, Tab, `18`, Tab, `36`, Enter.
   - Right: 5 y is 18 to 36, and 2 y is still 14 to 28. Tab goes along the row that's being edited,
     as it does if the new age is `18 mo`.
   - Seen: 2 y is 18 to 36, and 5 y is 12 to 24. Her value for 2 y is gone, and nothing says so.
2. **A tick carries over to the next test, where Remove ticked deletes a value that she didn't tick.**
   - Input: make a test with a value for each of 1 y to 18 y, and tick 18 y. Make a new test with
     the same ages. At the top of its values table, tick 2 y and click Remove ticked.
   - Right: only 2 y is removed, since it's all that she ticked in this test.
   - Seen: 18 y is removed too, while it's scrolled out of sight, and there's no message.
3. **Dragging one ring can move another.**
   - Input: open the Hemoglobin example, and click the lower ring at 2 y. Type `8 y` in Handles at,
     don't press Enter, and drag the lower ring at 6 y down by 40 pixels.
   - Right: the pair moves to 8 y, still 107 to 137, and the ring at 6 y goes down, or at worst stays.
   - Seen: 6 y stays at 113, and the lower limit at 8 y falls to 95. With `12 y` typed, it's the ring
     at 11 y that falls, from 119 to 107, though she never touched it.
4. **A double click on Pinned pins another age.** It's like the last review's bug 1, with no typing.
   - Input: open the Hemoglobin example, and pin 5 y and 6 y. In the table for review, double-click
     Pinned on the row that starts at 5 y.
   - Right: 5 y ends up pinned or unpinned, and no other age changes.
   - Seen: the pins are 1 y 6 mo and 6 y. Pressing Enter twice on a Pinned button does the like.
5. **The printed chart's scale loses its first digit for six-figure limits.**
   - Input: paste the platelet counts `birth, 150000, 450000 / 1 y, 200000, 550000 / 18 y, 150000,
     400000`, and print.
   - Right: the scale reads 100000 to 600000. README.md allows numbers up to a million.
   - Seen: all six labels read "00000". The table's figures are whole.
6. **Upper is cut off in a window 390 wide once there are 13 values.**
   - Input: in a desktop window 390 wide, with ordinary scroll bars, paste 13 or more rows such as
     `1 y, 101, 141 / 2 y, 102, 142`, and look at the values table.
   - Right: Upper shows without scrolling, as TICKET.md asks.
   - Seen: the table's own scroll bar hides the end of the column, so 141 shows as "1" and half of
     a "4". It fits with 12 values, or with a phone's scroll bars.

### For the owner to decide

1. **On a phone, a swipe to scroll past the chart often changes the test.** At 390 wide, on the
   Hemoglobin example, 28 of 45 upward swipes spread over the chart changed it and didn't scroll.
   One that starts 8 pixels from the edge at 13 y, and goes straight up, pins that edge. Another
   raised the upper limit at 2 y from 137 to 205. Each is saved with no message, and can be undone.
2. **Going back and forth between two tests pushes every other out of Earlier tests.** Make Sodium,
   A and B. Open A and B in turn from Earlier tests, 20 times in all, changing the tolerance each
   time. Sodium is gone from the menu, which has ten of "A" and ten of "B", told apart only by order.
3. **Try a result can seem to flag a result that's on a limit.** In the Hemoglobin example, 119 at
   `11 y 1 wk` gives "Curves: 119.0 to 152.0" and "low", just under the words "a result on a limit is
   normal". The flag is right, since the curve is a little over 119, but the rounding hides that.
