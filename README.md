# Reference Range Age Bands

A lab test's normal range can change steadily through childhood, but a results system holds only a
few fixed age bands. This page is for the laboratory scientist who has to choose them. You shape
smooth lower and upper limit curves through your reference values. The page finds the bands that
miss those curves least, says whether they meet your tolerance, and exports the table for review.

It runs in the browser, and sends nothing anywhere. It's written in Stet, whose pages are
experimental, and has only been tried in Chromium. The examples' values are made up, and aren't for
use with patients.

## Running it

You need Stet and Node 22.15 or later, and the tests also need Chromium.

    stet run --watch    # serves the page at http://127.0.0.1:8080
    stet test           # runs the tests
    stet prove          # proves the claims
    stet release        # writes the site to site/dist

## An example

1. Choose **New test**. Name it `Example`, with the unit `U/L`, and paste these rows. Each has an
   age, a sex if the sexes differ there, and a lower and an upper limit.

       birth, 10, 20
       6 y, 16, 26
       12 y, F, 20, 30
       12 y, M, 24, 40

2. Click **Draw the curves**. Each value gets a pair of handles, which are the rings on the chart.
   You could drag them to shape the curves, but leave them for now.
3. Enter 4 in **Bands allowed**, set **Edges fall on** to Birthdays, and tick **Rows for unknown
   sex**. The verdict beside the chart now reads:

   > **4 bands can’t meet the 10% tolerance**
   >
   > 30.0% worst miss, as a share of the range’s width
   >
   > The worst miss is for both sexes. At birth the upper limit is 23 U/L, and its curve is at 20.0.
   > A result of 21 to 23 would read normal instead of high.
   >
   > The sexes part at 9 y.
   >
   > 1 more row is for an unknown sex.
   >
   > No number of bands can. It would take 0 decimals, Whole months and 15 bands.

4. Click **Download CSV**. The file has this table, in which only the Female row is within the
   tolerance.

       Test,Band,Ages,Sex,First day,Last day,Lower,Upper,Unit,Worst miss (of the range’s width),Within 10%,Pinned,Note
       Example,1,birth to under 6 y,Both,0,2190,13,23,U/L,30.0%,no,no,
       Example,2,6 y to under 9 y,Both,2191,3286,18,29,U/L,30.0%,no,no,
       Example,3,9 y and over,Female,3287,,19,29,U/L,10.0%,yes,no,Nothing describes ages past 12 y.
       Example,4,9 y and over,Male,3287,,22,36,U/L,29.8%,no,no,Nothing describes ages past 12 y.
       Example,5,9 y and over,Unknown,3287,,22,29,U/L,,,no,Nothing describes ages past 12 y.

To meet the tolerance, click **Use these**, which follows the verdict's advice. The bars show what
each number of bands would give. Before you sign a table off, look at the shading, where the bands
and the curves flag a result differently, and at the jumps from one band to the next.

## What's proved, and what's only tested

### Proved

The proofs take the curves as given, and stop at the figures and rows that the page is handed. The
claims are in site/src/rules, apart from those on pins in app.stet and desk.stet. Start with
promises.stet, which states the main ones.

- **Every test gets a table.** The search always ends, and never crashes unless the check on the
  curves below fails (plan.stet).
- **For each sex, every age in whole days is in exactly one row.** The sexes share a row before the
  parting, and at no other age. Shared rows come first, then female, then male, then any Unknown
  ones. If you ask for those, every age is in exactly one row that's shared or Unknown. A test
  without sexes has only shared rows (report.stet, slots.stet).
- **The lower limit is below the upper** in every row that has limits, in every value and pair of
  handles, and on every day of the curves (track.stet, unknown.stet, report.stet, points.stet,
  curves.stet). The curves are only proved to be a thousandth of a digit apart.
- **Pinned edges never move, and nor does a fixed parting.** Every pin starts a row for each sex,
  the sexes part where you fixed it, and every other edge is on a day that "Edges fall on" allows
  (report.stet, promises.stet).
- **No edit or drag loses a pin or changes a fixed parting.** Only a Pin button, "Sexes part at",
  Undo, Redo and opening another test can (app.stet, desk.stet). This assumes that Stet's
  experimental model of a page is right.
- **The worst miss is true.** It happens on the day that's given, to the sex that's named, and no
  age of either sex has a worse one. The verdict begins with "Within" just when every day meets the
  tolerance for both (track.stet, plan.stet, promises.stet, wording.stet).
- **No table has a smaller worst miss,** to 0.1%, with the same bands allowed, decimals, choice of
  edges, pins and fixed parting. None with the same miss parts the sexes later. The table has no
  more rows than are allowed, leaving aside Unknown ones (promises.stet). Only the worst miss is
  proved to be the best possible, so another row may miss by more than it has to.
- **The bars and the advice are exact.** A bar's miss is the one that choosing it gives, and a bar
  that's out of date never counts as current. Following the advice meets the tolerance with the same
  handles and pins, and no fewer bands or earlier setting would. If it says that no number or no
  setting will do, none will (plan.stet, comparison.stet, remedy.stet, promises.stet).
- **An Unknown row never reads normal for a result that the female or the male row would flag.** Its
  limits, and the ages at which a new one starts, are those that the rules below give (promises.stet,
  unknown.stet, report.stet). The verdict warns just when one has no limits (wording.stet).
- **Asking for Unknown rows changes no other band,** nor the worst miss, a bar, or the number of
  bands that's advised (promises.stet).
- **The warnings and the Notes appear just when they should.** There's a warning just when some
  value is stray, and the one under the table has the ages at which a sex's handles have run out. A
  row has a Note just when it holds such an age or a stray value for one of its sexes, or has no
  limits. The Note gives those ages, and the row's farthest stray value (strays.stet, curves.stet,
  study.stet, notes.stet, report.stet).
- **Each row is true to its band** in its sex, days, ages in words, limits, miss and marks. Some row
  shows the worst miss, and all but the Unknown ones are marked within just when the verdict says
  so (report.stet, age.stet, amount.stet).
- **The export has each row once, in order, with each value under its own heading.** It has a Sex
  column just when the test has sexes (spreadsheet.stet).
- **The shading and the jumps have the right results.** On any one day, the zones to shade hold just
  the results that the band and the curves flag differently. Each edge has a jump, which lists just
  the results that change flag there (flags.stet, jumps.stet).
- **Try a result flags by the row for that age and sex,** including an unknown sex (lookup.stet).
- **Moving a handle loses no other,** and moving or removing one sex's leaves the other sex's as
  they were. A limit never moves away from the value that you ask for (study.stet, points.stet).
- **Edit test is refused if the name, unit or values have changed since you opened it.** It keeps
  the pins, a fixed parting, and a choice to report fewer decimals than the values have (entry.stet).

### Checked on every call

- The search's table is tidied, to improve the rows that don't decide the worst miss. The tidied
  table is dropped if it breaks a rule or has a greater worst miss.
- The curves are worked out in floating point, and a value that's far beyond any limit is a panic.
  Tests with random and extreme studies of up to 120 years have never caused one.

### Only tested

Every rule that isn't named above is only tested. These are the ones that the proofs stop short of.

- **Reading is only tested.** That covers ages, sexes, numbers, pasted rows, saved and older files,
  and the decimals that a new test gets.
- **Building the curves is only tested.** Tests check which handles a fit chooses, whom a new one is
  for, and the value that a drag asks for. They check that the curves pass through their handles
  smoothly, don't overshoot, and stay well apart.
- **Some of the choice of bands is only tested.** Tests check which days "Edges fall on" allows, that
  tidying helps, and that no limit is over a digit beyond its curve, or negative when the curves
  aren't. It's proved that a change leaves enough rows, and tested that none is refused needlessly.
- **The words are only tested.** That covers the exported text, the sentences and their counts, a
  jump's size, and which of two equal misses is named. It covers the limits that Try a result shows,
  and its row number for a female or a male. It's also only tested that Unknown rows leave the other
  rows' Notes and text alone, and the advice on decimals and edges.
- **All that the page draws is only tested,** including printouts, and the shading, which is drawn
  from a sample of the days. That a printout has no focus box was only looked at.
- **Clicks, keys and fingers are only tested,** and so are Undo, Earlier tests and a second tab. That
  includes that a Pin button removes only its own pin, and "Sexes part at" none. Every save is proved
  to read the saved test, and tested to do so first. Touch has only been emulated, and a pen hasn't
  been tried.

Tests also compare the search with trying every table on small cases, the worst miss with measuring
every day, the advice with choosing each setting in turn, and the Unknown rows with working them out
a day at a time.

## The rules

### Entering values

- **A row is an age, a lower limit and an upper limit,** and a row of four cells has a sex after the
  age. That's F, female, M, male or both, in any capitals, and none means both. An age has at most
  one value for each sex, and one for both counts for each.
- **No pasted row is dropped.** A first row is only taken for headings if it begins with "Age", or
  has no numbers where the limits go, apart from percentiles such as "2.5th".
- **A limit or the tolerance may have a decimal point or a decimal comma.** "1,200" and "1 200" are
  refused, but "1.200" is one point two, so don't paste a table that groups thousands with points.
  No-break and thin spaces count as spaces, lines may end in LF, CR or both, and the tolerance may
  have a "%".
- **Birth is day 0, and a year is 365.25 days,** rounded down. So a real birthday can come a day
  after the page's, and a real month a few days either side. The exported days are exact, so check
  that your results system counts in the same way.
- **A new test reports the most decimals that any limit is written with,** up to three, and "4.0"
  has one. Finer values in Edit test bring more, unless you already report fewer than the values
  have. Zeros at the end don't count there.
- **The dialog keeps no draft.** Escape, Cancel and a reload discard what's typed in it.
- **In the values table, the cursor and the ticks stay with their values,** wherever a new age puts
  them. Tab goes along the value that you're editing, and Enter goes down from its new place. If the
  cursor's value goes, the cursor shows on another row.
- **A checkbox's name has its value's sex,** as in "Select 14 y, female", unless it's for both. On a
  phone, only the Off curve column needs scrolling sideways.

### Shaping the curves

- **Drag a ring to move it, and drag a curve or type an age to add a pair.** The arrow keys move the
  focused ring, Enter goes to its value, Delete removes it, and Escape gives up a drag.
- **With a finger, tap a ring and then drag it.** A finger that sets off up or down scrolls the page,
  and changes and selects nothing, unless it starts on a ring of the selected pair. One that sets
  off sideways drags what it's on, and one that moves under 10 pixels taps. Where the browser
  scrolls with a pen, tap first with that too.
- **A click, key or drag acts on the pin, ring or value that you aimed it at, or does nothing,** even
  if the page changes under it. So if a click ends an entry that moves its Pin button or checkbox,
  click again. A press on a curve does nothing if it ends an entry that changes the axis of ages.
- **The focus and the selection stay with their pair of handles,** through Undo and Redo too. Once
  that pair has gone, no ring has them.
- **The curves don't follow a changed value** until you drag or fit them, except from Edit test.
- **Fitting puts a handle on each value,** or on up to 16 of them if there are more. Each sex is
  fitted to its own values and those for both, and a fit is refused if a sex has none. A value for
  both that only one sex's fit chooses gets a handle for that sex.
- **A test has sexes if any value or handle is for just one.** The chart then shows one sex at a
  time. A new handle is for that sex, unless the nearest handles on each side, counting the other
  sex's, are for both. Each sex keeps at least one handle.
- **The curves are level before their first handle and after their last.** If those run from 2 to 18
  years, the page knows nothing about babies or adults, and says so under the table and in the
  export. That goes by the handles, so adding one can remove the warning for ages with no value.
- **Stretch infancy sets a fifth of the chart aside for the first weeks.** No edge's label covers
  another. If four rows have no room, labels are left out, pinned ones last. The table has them all.

### Choosing the bands

- **A band's limits have the decimals that you report, and a result on a limit is normal.** The last
  band has no end, so that every age has one.
- **Edges fall on round ages** unless you choose otherwise. The page chooses none past the oldest
  handle, value or pin, so check the last row.
- **To pin an edge, click its age or its Pin button, drag it somewhere else, or type an age.** A pin
  can be on any day, and holds for both sexes, whichever row you pin. It goes only by its own button,
  Undo, Redo or opening another test. A double click on a Pin button counts as one click.
- **Bands are shared up to the age at which the sexes part,** which may be birth or never. After
  that, a row is for females or for males, and so a pin takes two. Bands allowed, the verdict, the
  bars and the advice all count those rows.
- **The page chooses the parting** that gives the smallest worst miss, from birth and the days where
  an edge may fall. Of those that tie it takes the oldest, and never is oldest of all. "Sexes part
  at" fixes it on any day, until it's cleared.
- **A change is refused if it leaves too few rows for the pins and a fixed parting.** So there's
  always at least one more band than there are pins.
- **While a test has no sexes, a fixed parting and "Rows for unknown sex" are kept but do nothing.**
  The parting takes no rows, and the checkbox is hidden.

### Reading the verdict

- **A miss is the distance from a band's limit to its curve on one day,** rounded up to 0.1%. It's a
  share of the range's width on that day, or else of the limit itself, which counts as at least one
  reported digit. By that measure, a limit of 0 under a curve of 0.1, with no decimals, misses by 10%
  and not 100%. A shared band's miss is the worse of the two sexes'.
- **The worst miss is for both sexes** if they share that day's band and curves. On the chart of a
  sex that misses by less, the "Worst miss" tag names that sex and gives its own figure. The tag
  moves up or down to clear the rings, or else lies over them.
- **A value is stray if its Off curve figure is greater than the tolerance.** That figure is how far
  its worse limit is from the curve, for the worse of its sexes, even in a row for one sex. It's
  always a share of the value's own width. The verdict compares only the bands with the curves, and
  a warning under it counts the stray values and names the farthest.
- **Of two values or misses that tie,** the younger is named, and then the female.
- **If 20 bands can't meet the tolerance, the advice tries other settings,** after saying how many
  bands would do, if any would. It tries your decimals and then each greater number. With each, it
  tries your edges and then each closer choice: Birthdays, Round ages, Whole months, Any day. It
  names the first with which 20 bands or fewer would do, and the fewest bands, or says that no
  setting will.
- **That advice and the bars wait for a drag to end.** The bars are gray, with no figures, until
  they've been worked out again.

### Serving a patient of unknown sex

- **There are Unknown rows only if you tick "Rows for unknown sex",** which is off in a new test and
  is saved with it. Otherwise, decide in your results system what such a patient gets once the sexes
  have parted. Decide there in any case for a patient of another sex.
- **They flag any result that either sex's row would.** Each has the higher of the two lower limits
  and the lower of the two upper ones. A new row starts only where those change, or at a pin.
- **Where the sexes' ranges don't overlap, or only touch, the row has no limits.** Its Lower and
  Upper read "flag all", since a results system could take empty cells for "never flag". Its Note
  ends by saying why, and the verdict warns of it. Such ages run on as one row, up to a pin. Set that
  row up by hand.
- **They come last, and run from the parting on,** since shared rows serve everyone. If the sexes
  never part there are none, and the verdict doesn't mention them.
- **They don't count toward Bands allowed,** and change no other row, nor the worst miss, the bars or
  the advice. So a table can have up to 39 rows.
- **They have no curves, chart or jumps,** and their Worst miss and Within cells are empty. Their
  Note is that of a Both row for the same ages. Try a result gives just the row's reading.

### Exporting and printing

- **You can copy, download or print the table.** It has a Sex column only if the test has sexes.
- **The export's last column, Note,** says if a row holds an age before the first handle or after the
  last, and then names its farthest stray value. Otherwise it's empty.
- **A Note goes by the handles and values of its row's sexes,** and the warning under the table by
  those of both. For both sexes, an age is described only if it is for each.
- **A printout has both sexes' charts,** and has the Start column only if something is pinned.

### Saving and opening tests

- **The open test is saved in the browser,** and the last 20 that were replaced are under Earlier
  tests. To keep one for good, or to pass it on, use Save file.
- **Files and tests that an older version saved still open,** with "Rows for unknown sex" off.
- **Another test always opens with no value ticked, and no ring selected or focused,** by Undo and
  Redo too. Any save in another tab also clears the ticks and the selected pair, since it may have
  opened another test.
- **All tabs share one open test.** An edit is refused if another tab has changed what it began from.
- **Tests are in the browser's ordinary storage.** Of two tabs' saves within a few milliseconds, one
  may be lost, and a browser that's killed may lose its last minute.

## Limits

- A test can have 20 bands, 500 values, ages up to 120 years, and numbers up to a million with three
  decimals.
- Dragging is slower over a whole lifetime than over a childhood, and there the advice on decimals
  and edges can add a third of a second to a change. Sexes about double those times.
- A large miss elsewhere can keep the sexes from parting, which fixing the parting mends.
- A last value between birthdays can leave adults a poor row, which pinning the next birthday mends.
- A test that Undo takes away isn't under Earlier tests, and changed copies of two tests can fill
  that list.
- Try a result rounds the curves, so a flagged result can seem to be on a limit.
- An age can't have a decimal comma, so write `5.5 y`.
- The values table says "Changed 2 cells" after a refused paste, though nothing has changed.
- The printed chart's scale cuts off six-figure labels.
- A scroll bar can hide part of the values table's Upper column in a window 390 pixels wide.
- If the saved test is damaged while the page is open, the warning calls the test on show an example.

## The code

Everything is under site/src, and a file's tests are beside it. The page's tests share visits.tests,
and the rules' tests share rules/helpers.tests.

- **rules/ has the rules, with no state or views.** A `Study` is all that you've decided about a
  test, and a `Plan` is its bands, with a track for each sex. parting.stet chooses them, using
  search.stet and shared_and_own.stet, and tidy_sexes.stet and tidy.stet improve them. report.stet
  makes the rows, adding those of unknown.stet.
- **desk.stet has the open study, and saves it.** Its `History`, from rules/history.stet, has Undo's
  steps and an id for each value and pair of handles. Whatever is held, focused or ticked goes by its
  id, so a change to an age has to pass its `moves` to `desk.change`.
- **chart/ draws the chart.** gestures.stet hears the pointer and keys.stet the keys. They change
  handles through handle_edits.stet, and selection.stet knows which pair is selected.
- **panels/ has everything around the chart.**

The page uses Stet's look, data tables and grid, undo, dialog, menus, toasts, tooltips, shortcuts,
uploads and icons. It leaves out extra/zoomable, which would magnify the labels and take the drags
that shape the curves. "Stretch infancy" gives the early days room instead. It also leaves out
extra/panes, since nothing here needs resizing, and tabs, so that a printout has every table and
both sexes' charts.
