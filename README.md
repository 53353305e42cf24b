# Reference Range Age Bands

A lab test's normal range can change steadily through childhood, but a results system only holds a
few fixed age bands. On this page you shape smooth lower and upper limit curves, and it finds the
bands that miss them least. It runs in the browser, and sends nothing anywhere.

It's written in Stet, whose pages are experimental. It has only been tried in Chromium. The examples'
values are made up, and aren't for use with patients.

    stet run --watch    # serves it at http://127.0.0.1:8080
    stet test           # needs Node 22.15 or later, and Chromium
    stet prove
    stet release        # writes the site to site/dist

## Using it

1. Choose **New test**, and paste a row for each age, such as `6 mo, 100, 134`. Where the sexes
   differ, paste one for each, such as `15 y, F, 120, 154`.
2. Drag the rings to shape the curves. To add a pair, drag a curve or type an age. The arrow keys
   move the focused ring, Enter goes to its value, Delete removes it, and Escape gives up a drag.
   With a finger, tap a ring and then drag it. With sexes, the chart shows one at a time, and a
   printout has both.
3. Set the number of bands and your tolerance. The bars show what each number of bands would give.
   If none would do, the verdict names the decimals and edges that would.
4. Pin any edge that has to stay: click its age, drag it somewhere else, or type an age.
   The verdict says where the sexes part, and **Sexes part at** fixes that. Tick **Rows for unknown
   sex** if some samples come with no sex recorded.
5. Look at the shading, where the bands and the curves flag a result differently, and at the jumps.
6. Copy, download or print the table.

The open test is saved in the browser, and the last 20 that were replaced are under **Earlier tests**.
To keep one for good, or to pass it on, use **Save file**.

## Rules and limits

- **A miss** is the distance from a band's limit to its curve on one day. It's a percentage of the
  range's width on that day, or else of the limit itself, which counts as at least one reported
  digit. By that measure, a limit of 0 under a curve of 0.1, with no decimals, misses by 10% and not
  100%. A miss is rounded up to 0.1%.
- **A value is stray** if its Off curve figure is greater than the tolerance. The verdict compares
  only the bands with the curves, and a warning under it counts the stray values and names the
  farthest. Of two with the same figure, that's the younger.
- **The export's last column, Note,** says if a row holds an age before the first handle, or one
  after the last, and then names its farthest stray value. Otherwise it's empty.
- **If no number of bands meets the tolerance,** the advice tries your decimals and then each
  greater number. With each, it tries your edges and then each closer choice: Birthdays, Round ages,
  Whole months, Any day. It names the first with which 20 bands or fewer would do, and the fewest
  bands, or says that no setting will. It waits for a drag to end. If more than 20 bands would do
  with the settings as they are, it says how many, and then gives the same advice.
- **Birth is day 0, and a year is 365.25 days,** rounded down. So a real birthday can come a day
  after the page's, and a real month a few days either side. The exported days are exact, so check
  that your results system counts in the same way.
- **The last band has no end,** so that every age has a band. The curves are level before their
  first handle and after their last. If those run from 2 to 18 years, the page knows nothing about
  babies or adults, and says so under the table and in the export.
- **A result on a limit is normal.** A band's limits have the decimals that you report.
- **Edges fall on round ages** unless you choose otherwise. A pin can be on any day.
- **There's always at least one more band than there are pins.** A change that would break that is
  refused.
- **The curves don't follow a changed value** until you drag or fit them, except from Edit test.
  Fitting puts a handle on each value, or on up to 16 of them if there are more.
- **A new test reports the most decimals that any limit is written with,** up to three. "4.0" has one.
- **Finer values in Edit test bring more decimals,** unless you already report fewer than they have.
  Zeros at the end don't count there.
- **A number may have a decimal point or a decimal comma.** "1,200" and "1 200" are refused, but
  "1.200" is one point two, so don't paste a table that groups thousands with points. No-break and
  thin spaces count as spaces, lines may end in LF, CR or both, and the tolerance may have a "%".
- **The dialog keeps no draft.** Escape, Cancel and a reload discard what's typed in it.
- **No pasted row is dropped.** A first row is only taken for headings if it begins with "Age", or
  has no numbers where the limits go, apart from percentiles such as "2.5th".
- **All tabs share one open test.** An edit is refused if another tab has changed what it began from.
- **Tests are in the browser's ordinary storage.** Of two tabs' saves within a few milliseconds, one
  may be lost, and a browser that's killed may lose its last minute.
- **Stretch infancy** sets a fifth of the chart aside for the first weeks. No edge's label covers
  another: if four rows have no room, labels are left out, pinned ones last. The table has them all.
- **The chart's "Worst miss" tag** moves up or down to clear the rings, or else lies over them.
- **In the values table,** a checkbox's name has the value's sex, as in "Select 14 y, female", unless
  it's for both. On a phone, only Off curve needs scrolling sideways.
- **A printout** has the Start column only if something is pinned.
- A test can have 20 bands, 500 values, ages up to 120 years, and numbers up to a million with three
  decimals. Dragging is slower over a whole lifetime than over a childhood, and there the advice on
  decimals and edges can add a third of a second to a change. Sexes about double those times.

### Clicks, keys and fingers

- **A click, key or drag acts on the pin, ring or value that you aimed it at, or does nothing,** even
  if the table or the chart changes under it. So if a click ends an entry that moves its Pin button
  or checkbox, click again. A press on a curve does nothing if it ends an entry that changes the
  axis of ages.
- **A pin goes only by its own button, Undo, Redo or opening another test.** A double click on a Pin
  button counts as one click.
- **A finger that sets off up or down scrolls the page,** and changes and selects nothing, unless it
  starts on a ring of the pair that's already selected. So tap a ring, and then drag it. A finger
  that sets off sideways drags what it's on, and one that moves under 10 pixels taps. Where the
  browser scrolls with a pen, tap first with that too.
- **The focus and the selection stay with their pair of handles,** through Undo and Redo too. Once
  that pair has gone, or another test is open, no ring has them.
- **The cursor and the ticks in the values table stay with their values,** wherever a new age puts
  them. Tab goes along the value that you're editing, and Enter goes down from its new place. If the
  cursor's value goes, the cursor shows on another row.
- **Another test always opens with nothing ticked,** by Undo and Redo too. Any save in another tab
  also clears the ticks and the selected pair, since it may have opened another test.

### Female and male limits

- **Once the sexes have parted, a row is for females or for males.** There are rows for an unknown
  sex only if you ask for them, as below. Otherwise, decide in your results system what such a
  patient gets. Decide there in any case for a patient of another sex.
- **A value or a handle is for one sex or both.** A row of four cells is age, sex, lower, upper. The
  sex is F, female, M, male or both, in any capitals, and none means both. An age has at most one
  value for each sex, and one for both counts for each.
- **A test has sexes if any value or handle has one.** Otherwise its table and export have no Sex
  column, and its bands are what they always were.
- **Each sex is fitted to its own values and those for both,** and a fit is refused if a sex has
  none. In a long table, a value for both that only one sex's fit chooses gets a handle for that sex.
- **A new handle is for the sex on show, unless its neighbors are for both.** Those are the nearest
  handles on each side, counting the other sex's too. Each sex keeps at least one handle.
- **Bands are shared up to the parting age,** which may be birth or never. A shared band's miss is
  the worse of the two sexes'. Bands allowed, the verdict, the bars and the advice all count rows.
- **The page chooses the parting** that gives the smallest worst miss, from birth and the days where
  an edge may fall. Of those that tie it takes the oldest, and never is oldest of all.
- **"Sexes part at" fixes it** on any day, until it's cleared. While a test has no sexes, a fixed
  parting is kept, but isn't used and takes no rows.
- **A pin holds for both sexes,** so one after the parting takes two rows. A change that leaves too
  few rows for the pins and a fixed parting is refused.
- **The worst miss is for both sexes** if they share that day's band and curves. On the chart of a
  sex that misses by less, the tag names that sex and gives its own figure.
- **A value for both has the worse of its two Off curve figures,** in a row for one sex too. Of two
  values or misses that tie, the younger is named, and then the female.
- **A Note goes by the handles and values of its row's sexes,** and the warning under the table by
  those of both. For both sexes, an age is described only if it is for each.

### Rows for an unknown sex

- **They flag any result that either sex's row would.** Each has the higher of the two lower limits
  and the lower of the two upper ones. A new row starts only where those change, or at a pin.
- **Where that would leave the lower limit at or above the upper, the row has no limits.** That's
  when the sexes' ranges don't overlap, or only touch. Its Lower and Upper read "flag all", since a
  results system could take empty cells for "never flag". Its Note ends by saying why, and the
  verdict warns of it. Such ages run on as one row, up to a pin. Set that row up by hand.
- **They come last, and run from the parting on,** since shared rows serve everyone. If the sexes
  never part there are none, and the verdict doesn't mention them.
- **They don't count toward Bands allowed,** and change no other row, nor the worst miss, the bars or
  the advice. So a table can have up to 39 rows.
- **They have no curves, chart or jumps,** and their Worst miss and Within cells are empty. Their
  Note is that of a Both row for the same ages. Try a result gives just the row's reading.
- **Pinning one pins that edge for both sexes,** as with any row.
- **The checkbox is off in a new test and in an older file.** It's saved with the test. While a test
  has no sexes it's hidden and does nothing, but is kept.

## The rules, and how they're checked

### Proved

The proofs take the curves as given, and stop at the figures and rows that the page is handed.
Building the curves from each sex's handles, reading what you type, and drawing the page are only
tested. So is the wording of a sentence, unless it's named below.

The claims are in site/src/rules, apart from those on pins in app.stet and desk.stet. Start with
promises.stet, which states the main ones.

- **Every test gets a table.** The search for bands always ends, and never crashes, unless the check
  on the curves that's listed below fails (plan.stet).
- **For each sex, every age in whole days is in exactly one row.** The sexes share a row at the ages
  before the parting, and at no others. Shared rows come first, then female, then male. A test
  without sexes has only shared rows. If you ask for Unknown rows, they come last, and every age is
  in exactly one row that's shared or Unknown (report.stet, slots.stet).
- **An Unknown row never reads normal for a result that the female or the male row would flag,**
  however old the patient. It has the higher of their lower limits and the lower of their upper
  ones, or reads "flag all" if that leaves no range. A new row starts just where its limits change,
  or at a pin (promises.stet, unknown.stet, report.stet).
- **Asking for Unknown rows changes no other band,** nor the worst miss, a bar, or the number of
  bands that's advised (promises.stet). That the other rows' Notes, the exported text and the advice
  on decimals and edges stay the same is only tested.
- **The lower limit is below the upper** in every row that has limits, in every reference value and
  pair of handles, and on every day of the curves (track.stet, report.stet, points.stet,
  curves.stet). The curves are only proved to be a thousandth of a digit apart. That they stay well
  apart is tested.
- **Pinned edges never move, and nor does a fixed parting.** Every pin starts a row for each sex, and
  the sexes part where you fixed it. Every other edge is on a day that "Edges fall on" allows
  (report.stet, promises.stet).
- **No edit or drag loses a pin or changes a fixed parting.** Only these can: a Pin button, "Sexes
  part at", Undo, Redo, and opening another test (app.stet, desk.stet). That a Pin button removes
  only its own pin, and "Sexes part at" none, is only tested. This proof assumes that Stet's
  experimental model of a page is right.
- **The worst miss is true for both sexes.** It happens on the day that's given, to the sex that's
  named, and no age has a worse one, however old. The verdict begins with "Within" just when every
  day meets the tolerance for both (track.stet, plan.stet, promises.stet, wording.stet).
- **No table has a smaller worst miss,** to 0.1%, with the same bands allowed, decimals, choice of
  edges, pins and fixed parting. None with the same miss parts the sexes later. The table has no more
  rows than are allowed, leaving aside Unknown ones (promises.stet). Only the worst miss is proved to
  be the best possible, so another row may miss by more than it has to. In particular, the page
  chooses no edge past the oldest handle, value or pin, so check the last row.
- **The bars and the advice on bands are exact.** A bar's miss is the one that choosing it gives,
  and a bar is never counted as current once it's out of date. The number of bands that's advised
  meets the tolerance, and no fewer would. If none is advised, no number would (plan.stet,
  promises.stet, comparison.stet).
- **Advice on decimals and edges is true.** Following it meets the tolerance, with the same handles
  and pins. It names the first setting that would do, in the order given above, and the fewest
  bands. "No setting will do" means that 20 bands aren't enough, even with more decimals or closer
  edges (remedy.stet, promises.stet).
- **There's a warning just when some value is stray.** A value's Off curve figure is how far its
  worse limit is from the curve, for the worse of its sexes. It's always a share of that value's own
  width, even when the tolerance is a share of the limit (strays.stet, curves.stet). The warning's
  count is only tested.
- **An exported row has a Note just when it holds an age outside the handles, or a stray value,**
  for one of its sexes. The Note says which ages, and then describes the row's farthest stray value.
  An Unknown row has a Both row's Note, and one more sentence if it has no limits (notes.stet,
  report.stet).
- **The warning under the table has the right ages:** outside them, at least one sex's handles have
  run out (study.stet). Like a Note, it goes by the handles. So adding a handle can remove the
  warning for ages that have no reference value.
- **Each row is true to its band:** its sex, its days, its ages in words, its limits to the digit,
  its miss, and its "within" and "pinned" marks. Some row shows the worst miss, and all are marked
  within just when the verdict says so. Unknown rows have no miss or "within" mark (report.stet,
  age.stet, amount.stet).
- **The export has each row once, in order, with each value under its own heading.** It has a Sex
  column just when the test has sexes (spreadsheet.stet). Turning those cells into text is only
  tested.
- **The shading and the jumps have the right results.** On any one day, the zones to shade hold just
  the results that the band and the curves flag differently. Each edge has a jump, which lists just
  the results that change flag there (flags.stet, jumps.stet).
- **Try a result flags by the row for that age and sex,** including an unknown sex (lookup.stet). The
  limits shown beside the flag are only tested, and so is the row's number for a female or a male.
- **Moving a handle loses no other.** Moving or removing one sex's handle leaves the other sex's
  handles as they were. A limit never moves away from the value that you ask for (study.stet,
  points.stet). Turning a drag into that value is only tested.
- **Edit test is refused if the name, unit or values have changed since you opened it,** as they can
  in another tab. It keeps the pins, a fixed parting, and a choice to report fewer decimals than the
  values have (entry.stet).

### Checked on every call

- The tidied table is dropped for the search's own if it breaks a rule or has a greater worst miss.
- The curves are worked out in floating point, and a value that's far beyond any limit is a panic.
  That it never happens is only tested, with drawn and extreme studies of up to 120 years.

### Only tested

- That the curves pass through their handles, smoothly and without overshooting, and which handles a
  fit chooses.
- Which days each spacing allows, which is compared with a list for every day of 120 years.
- That a test without sexes has the bands and the export that it had before there were sexes.
- That the checkbox is saved and undone, that an older file opens with it off and the same export,
  and the verdict's count of Unknown rows. That it warns just when one has no limits is proved.
- Whom a new handle is for, and which of two equal misses the verdict names.
- That a change is refused for want of rows only if it has to be. That enough are left is proved.
- Reading ages, sexes, numbers, pasted rows and saved files, and the decimals that a new test gets.
- That tidying improves the other bands, and that no limit is more than a digit beyond its curve, or
  negative when the curves aren't.
- The exported text, which is read back for drawn studies and for names with quotes or formulas.
- A jump's size, and the wording of the sentences.
- All that the page draws, including the shading, which is drawn from a sample of the days. The bars
  are gray, with no figures, during a drag and until they've been worked out again.
- That labels stay apart, that the tag clears the rings, and what a printout shows. That it has no
  focus box was only looked at.
- Interrupted drags, the keyboard and Earlier tests.
- All the rules under "Clicks, keys and fingers", apart from what's proved of pins above. Pin
  buttons, rings and values are each tried while the page changes under them. Touch has only been
  emulated, and a pen hasn't been tried.
- A second tab. Every save is proved to read the saved study, but that it does so first is tested.

The search is also compared with trying every table and parting, on small cases, the worst miss with
a plain measurement of every day, the advice with choosing each setting in turn, and the Unknown
rows with working them out a day at a time.

## The code

site/src/rules has the rules, with no state or views. A plan has a track for each sex, which is
its curves and the bands that it passes through. desk.stet has the open study, with saving and
Undo, and an id for each value and pair of handles. Whatever is held, focused or ticked goes by its
id, so a change to an age has to pass its `moves` to `desk.change`. chart/ draws the chart and hears
the pointer, and panels/ has everything around it.

The page uses Stet's look, data tables and grid, undo, dialog, menus, toasts, tooltips, shortcuts,
uploads and icons. It leaves out extra/zoomable, which would magnify the labels and take the drags
that shape the curves. "Stretch infancy" gives the early days room instead. It also leaves out
extra/panes, since nothing here needs resizing, and tabs, so that a printout has every table and
both sexes' charts.
