# Reference Range Age Bands

A lab test's normal range can change steadily through childhood, but a results system only holds a
few fixed age bands. On this page you shape smooth lower and upper limit curves, and it finds the
bands that miss them least. It runs in the browser, and sends nothing anywhere.

It's written in Stet, whose pages are experimental. It has only been tried in Chromium. The examples'
values are made up, and aren't for use with patients.

    stet run --watch    # serves it at http://127.0.0.1:8080
    stet test           # needs Node 22.15 or later, and Chromium
    stet prove
    stet release        # writes the site to site/dist

## Questions for the owner

The spec doesn't settle these. Each says what the page does today.

1. **How does the results system count ages?** The page uses average years and months, so a real
   birthday can come a day after the page's, and a real month a few days either side. The
   exported days are exact, but someone who keys in "13 y" may get an edge a day away.
2. **Should the export carry the page's warnings?** The CSV has no word of the ages that the curves
   don't describe, so "13 y and over" reads as if it were meant for adults. The printout has it. A
   column could be added, or the last band could end where the values do.
3. **Should the verdict count the reference values?** It compares the bands with the curves alone. It
   can say "Within" while the curves are far from a value that was added and not fitted, or that a
   fit of 16 handles left out. Only the Off curve column shows that.
4. **What's a share of a limit near zero?** A limit counts as at least one reported digit, so a band
   of 0 under a curve of 0.1, with no decimals, misses by 10% and not 100%. Without that, a limit
   that touches zero could meet no tolerance.
5. **Is "1.200" one point two?** It's read so, though "1,200" is refused as unclear. A table that
   groups thousands with points would be read a thousand times too small.
6. **Should pasted zeros set the decimals?** Values that are all like "4.0" give a new test no
   decimals, until she changes that.
7. **Should the dialog keep a draft?** Escape, Cancel and a reload discard what's typed in New test
   or Edit test. A kept draft could come back later and be saved unnoticed.
8. **Is the browser's ordinary storage enough?** Of two tabs' saves within a few milliseconds, one
   may be lost, and a browser that's killed may lose its last minute. Stet has sturdier storage, to
   which saved studies would have to be moved.

## Using it

1. Choose **New test**, and paste a row for each age, such as `6 mo, 100, 134`.
2. Drag the rings to shape the curves. To add a pair, drag a curve or type an age. The arrow keys
   move the focused ring, Enter goes to its value, Delete removes it, and Escape gives up a drag.
3. Set the number of bands and your tolerance. The bars show what each number of bands would give.
4. Pin any edge that has to stay: click its age, drag it somewhere else, or type an age.
5. Look at the shading, where the bands and the curves flag a result differently, and at the jumps.
6. Copy, download or print the table.

The open test is saved in the browser, and the last 20 that were replaced are under **Earlier tests**.
To keep one for good, or to pass it on, use **Save file**.

## What was decided here

- **A miss** is the distance from a band's limit to its curve on one day. It's a percentage of the
  range's width on that day, or else of the limit itself, which counts as at least one reported
  digit. It's rounded up to 0.1%.
- **Birth is day 0, and a year is 365.25 days,** rounded down. So a real birthday can come a day
  after the page's. Check that your results system counts in the same way.
- **The last band has no end,** so that every age has a band. The curves are level before their
  first handle and after their last. If those run from 2 to 18 years, the page knows nothing about
  babies or adults, and says so under the table.
- **A result on a limit is normal.** A band's limits have the decimals that you report.
- **Edges fall on round ages** unless you choose otherwise. A pin can be on any day.
- **There's always one more band than there are pins.** A change that would break that is refused.
- **The curves don't follow a changed value** until you drag or fit them, except from Edit test.
  Fitting puts a handle on each value, or on up to 16 of them if there are more.
- **Finer values in Edit test bring more decimals,** unless you already report fewer than they have.
- **No pasted row is dropped.** A first row is only taken for headings if it begins with "Age", or
  has no numbers where the limits go, apart from percentiles such as "2.5th".
- **All tabs share one open test.** An edit is refused if another tab has changed what it began from.
- A test can have 20 bands, 500 values, ages up to 120 years, and numbers up to a million with three
  decimals. Dragging is slower over a whole lifetime than over a childhood.

## The rules, and how they're checked

### Proved

The claims are in site/src/rules, apart from those on pins in app.stet and desk.stet. Start with
promises.stet, which states the main ones without the search's own definitions.

- **Every study gets a table.** The search and the tidying always end, and never panic (search.stet,
  tidy.stet, plan.stet). The one exception is the check on the curves that's listed below.
- **Every age in whole days is in exactly one row of the table** (report.stet, plan.stet).
- **The lower limit is below the upper** in every band, reference value and pair of handles, and on
  every day of the curves (plan.stet, points.stet, curves.stet). For the curves, that rests on a
  last step that parts them by a thousandth of a digit. That they stay well apart is only tested.
- **Pinned edges never move.** Every pin starts a row, and every other edge is on a day that the
  spacing allows (report.stet, promises.stet). No handler on the page can save a study without one
  of its pins, or show a drag that lacks one, including a handler that's added later (app.stet,
  desk.stet). The exceptions are a pin's own button, Undo, Redo, New test, Examples, Earlier tests and
  Open file. That the button removes only its own pin is tested. These proofs assume that Stet's
  experimental model of a page is right.
- **The worst miss is true.** It's measured against the curves of the study's own handles, with its
  basis and decimals. It happens on the day that's given, and no age has a worse one, however old
  (plan.stet, promises.stet). The verdict begins with "Within" just when every day meets the
  tolerance (wording.stet).
- **No table does better.** The table has no more bands than are allowed. No other of that size,
  with the same pins, permitted edges and decimals, has a smaller worst miss, to 0.1%
  (promises.stet). That's for limits of up to two billion of the last digit.
- **The bars and the advice are exact.** A bar's miss is the one that choosing it gives. The number
  of bands that's advised meets the tolerance and no fewer do, and if none is advised, no number
  does (plan.stet, promises.stet). Bars that were kept from an earlier study only count as current
  if they're exact for this one too (comparison.stet).
- **Each row says what's so of its band:** its days, its ages in words, its limits to the digit, its
  miss, and its "within" and "pinned" marks. Some row shows the worst miss, and all are marked
  within just when the verdict says so (report.stet, age.stet, amount.stet).
- **The export has each row once, in order, with each value under its own heading**
  (spreadsheet.stet). The proof stops at the cells that go to Stet's CSV writer.
- **The flags and jumps are right.** On any one day, the zones to shade have just the values that the
  band and the curves flag differently. Each edge has a jump between the bands on either side, and
  the results that are listed for it are just those that change flag. A result that's looked up is
  flagged by the band for its age (flags.stet, jumps.stet, lookup.stet).
- **Moving a handle loses no other,** and a limit never moves away from the value that's asked for
  (study.stet, points.stet). Turning a drag into that value is only tested.
- **Edit test is refused if the name, unit or values have changed since it was opened.** It keeps the
  pins, and a choice to report fewer decimals than the values have (entry.stet).
- **The ages in the warning under the table are those of the first and last handles** (study.stet).
  Its wording is only tested.

### Checked on every call

- The tidied table is dropped for the search's own if it breaks a rule or has a greater worst miss.
- The curves are worked out in floating point, and a value that's far beyond any limit is a panic.
  That it never happens is only tested, with drawn and extreme studies of up to 120 years.

### Only tested

- That the curves pass through their handles, smoothly and without overshooting, and which handles a
  fit chooses. The proofs take the curves as they come.
- Which days each spacing allows, which is compared with a list for every day of 120 years.
- Reading ages, numbers, pasted rows and saved files.
- That tidying improves the other bands, and that no limit is more than a digit beyond its curve, or
  negative when the curves aren't.
- The exported text, which is read back for drawn studies and for names with quotes or formulas.
- A jump's size, and the wording of the sentences.
- All that the page draws, including the shading, which is drawn from a sample of the days. The bars
  are gray, with no figures, during a drag and until they've been worked out again.
- Interrupted drags, touch, the keyboard and Earlier tests.
- A second tab. Every save is proved to read the saved study, but that it does so first is tested.

The search is also compared with trying every table, on small cases, and the worst miss with a plain
measurement of every day.

## The code

site/src/rules has the rules, with no state or views. desk.stet has the open study, with saving and
Undo. chart/ draws the chart and hears the pointer, and panels/ has everything around it.

The page uses Stet's look, data tables and grid, undo, dialog, menus, toasts, tooltips, shortcuts,
uploads and icons. It leaves out extra/zoomable, which would magnify the labels and take the drags
that shape the curves. "Stretch infancy" gives the early days room instead. It also leaves out
extra/panes, since nothing here needs resizing, and tabs, so that a printout has every table.
