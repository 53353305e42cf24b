# Reference Range Age Bands

A lab test's normal range can change steadily through childhood, but a results system only holds a
few fixed age bands. On this page you shape smooth lower and upper limit curves, and it finds the
bands that miss them least. It runs in the browser, and sends nothing anywhere.

It's written in Stet, whose pages are experimental. It has only been tried in Chromium. The examples'
values are made up, and aren't for use with patients.

    stet run --watch    # serves it at http://127.0.0.1:8080
    stet test           # needs Node 22.15 or later, and Chromium
    stet prove
    stet release        # writes the site to site/dist

## Using it

1. Choose **New test**, and paste a row for each age, such as `6 mo, 100, 134`.
2. Drag the rings to shape the curves, or drag a curve to add a pair. The arrow keys move the
   focused ring, Delete removes it, and Escape gives up a drag.
3. Set the number of bands and your tolerance. The bars show what each number of bands would give.
4. Pin any edge that has to stay: click its age, drag it somewhere else, or type an age.
5. Look at the shading, where the bands and the curves flag a result differently, and at the jumps.
6. Copy, download or print the table.

The open test is saved in the browser. To keep several, or to pass one on, use **Save file**.

## What was decided here

- **A miss** is the distance from a band's limit to its curve on one day. It's a percentage of the
  range's width on that day, or of the limit itself, though never of less than one reported digit.
  It's rounded up to 0.1%.
- **Birth is day 0, and a year is 365.25 days,** rounded down. So a real birthday can come a day
  after the page's. Check that your results system counts in the same way.
- **The last band has no end,** so that every age has a band. The curves are level before their
  first handle and after their last. If your values stop at 18 years, the page knows nothing about
  adults, and says so under the table.
- **A result on a limit is normal.** A band's limits have the decimals that you report.
- **Edges fall on round ages** unless you choose otherwise. A pin can be on any day.
- **There's always one more band than there are pins.** A change that would break that is refused.
- **The curves don't follow a changed value** until you drag or fit them, except from Edit test.
  Fitting puts a handle on each value, or on up to 16 of them if there are more.
- A test can have 20 bands, 500 values, ages up to 120 years, and numbers up to a million with three
  decimals. Dragging is slower over a whole lifetime than over a childhood.

## The rules, and how they're checked

These are proved for every study for which the search returns a table. The claims are in
site/src/rules.

- **Every age in whole days is in exactly one row of the table** (report.stet, plan.stet).
- **The lower limit is below the upper** in every band, reference value and pair of handles, and on
  every day of the curves (plan.stet, points.stet, curves.stet). For the curves, that rests on a
  last step that parts them by a thousandth of a digit. That they stay well apart is only tested.
- **Pinned edges never move.** Every pin starts a band, and no change to a study's pins comes from
  anything but pinning and unpinning (plan.stet, study.stet). Undo, and opening another test,
  replace the whole study.
- **The worst miss is true.** It happens on the day that's given, and no day up to the study's
  oldest age has a worse one. The page says that the tolerance is met just when every one of those
  days meets it (bands.stet, plan.stet).
- **No table does better.** The table has no more bands than are allowed. No other of that size,
  with the same pins, permitted edges and decimals, has a smaller worst miss, to 0.1% (search.stet,
  plan.stet). The step that tidies the other bands isn't proved, so its table is checked on every
  call, and dropped if it breaks a rule or is worse.
- **On any one day, the zones to shade** have just the values that the band and the curves flag
  differently (flags.stet). Drawing them, from a sample of the days, is only tested.

These are only tested:

- That the search always returns a table. It's also compared with trying every table, on small cases.
- That the curves pass through their handles, smoothly and without overshooting.
- What a miss is a percentage of, which days are round ages, and reading and writing ages and numbers.
- That no limit is more than a digit beyond its curve, or negative when the curves aren't.
- The jumps, the exported text, and all that the page draws and does, including interrupted drags
  and a second tab.

## The code

site/src/rules has the rules, with no state or views. desk.stet has the open study, with saving and
Undo. chart/ draws the chart and hears the pointer, and panels/ has everything around it.

The page uses Stet's look, data tables and grid, undo, dialog, menus, toasts, tooltips, shortcuts,
uploads and icons. It leaves out extra/zoomable, which would magnify the labels and take the drags
that shape the curves. "Stretch infancy" gives the early days room instead. It also leaves out
extra/panes, since nothing here needs resizing, and tabs, so that a printout has every table.
