# Marathon Split Review

A timing crew's dashboard for the hour before the awards. It draws 1,200 invented runners as pace lines beside each mat's traffic, and separates the mats that failed from the results that need a second look. It runs in the browser, with no server. It's written in Stet, whose pages are experimental, and has only been tried in Chromium.

    stet run --watch    # serves the page
    stet prove --thorough && stet test --thorough --scripts

## Using it

- **Filter.** Drag up or down a segment to brush its pace, or use "Set a brush". Click a mat's missed count, an outage, a red ring or a wave. The charts, the list and the results follow. Escape backs out.
- **Look.** Click a line or a name to see that runner's evidence, and their way through the mats' traffic.
- **Decide.** Let each flagged run stand or withhold it, until every podium is ready. The browser keeps the verdicts, and the results download as a spreadsheet.
- The arrows under the title invent other races.

## What the brief left open

- The course passes each mat once, so all of a chip's readings at a mat are one crossing, timed by the earliest.
- A runner whose start wasn't read is timed from their wave's gun. One whose finish wasn't read has no official time, and the page has no way to enter one by hand.
- A missed crossing is estimated at an even pace from the nearest readings. A runner last seen before 40K is taken to have stopped, which isn't flagged.
- An outage is a silence of at least a minute in which at least five estimates fall. If the mat came on late or never came back, the outermost estimate ends the silence.
- Estimates spill over an outage's edges, so a silence beside one is dropped as its echo if it has fewer estimates a minute, they're all within two minutes of the outage, and the outage excuses them all.
- A miss is excused if the runner *could* have been at that mat during an outage, since an estimate can be minutes out. That lets off a few faulty chips, which an outage's card counts as "maybe" if they're over two minutes from it.
- A run is flagged for a stretch faster than 2:40/km or slower than 20:00/km, a pace that cuts over a quarter off the runner's average so far, a start before the gun, or a miss that isn't excused. A surge beside a missed mat is averaged with an honest segment, and can go unnoticed.
- Where the start wasn't read, a surge or an early start is judged from the last moment at which the runner could have set off, as if they'd run to their first reading at 2:40/km. Their card then says "at best" or "at least". A mild surge can get past that, and so can most runners who jump a wave.
- A podium waits on a flagged winner, and on a close rival who has no chip time. That doesn't flag the rival. Ties share a place.

## The rules, and how they're checked

**Repeated readings count once.** It's proved that adding repeats, in any order, changes no recorded crossing, and that each recorded count for the traffic bars is the number of runners first read in that minute.

**Estimates never change an official time.** It's proved that the official time is the finish reading less the start reading or the gun, that there's none without a finish reading, and that every winner's time is an official one.

**Estimates are always marked.** It's proved that a crossing counts as recorded only if the chip was read there, that a segment's pace counts as measured only if it was read at both ends, and that the text of an estimated crossing or segment's pace begins with ≈. That the views and the spreadsheet use that text is only tested, as are the ≈ on a ring's tooltip and on a projected finish, and that the charts draw estimates as shapes of their own. The dashes and the amber on those shapes were checked by eye.

**Nobody is flagged solely for a miss during a detected outage.** It's proved that a finisher who wouldn't be flagged with every reading isn't flagged when any of them are lost in detected outages, however far out the estimates are (`rules/fairness.stet`). For any runner, it's proved that a miss is held against them just when its estimate's bounds meet no outage at that mat.

It's also proved that a withheld result never wins, and that no podium is ready while a winner's flag is open.

The rest is only tested, including finding the outages, the estimated times, the thresholds for a flag, the choice and order of winners, and the filters. Twelve invented races are checked against the faults and cheats that were planted in them. Page tests read back the figures, lists and drawings, and compare them with what the invented runners really did.

## The code

In site/src, `rules/` is the review, `invent/` makes the races, and `charts/` has the geometry and the filter. None of those has vars or views. `desk.stet` and `rulings.stet` hold the state, and `views/` draws it.

The page uses Stet's look, data table, dialog, popover, range slider, tooltips and icons. It leaves out these parts that might have fitted:

- zoomable, because a drag on the chart is a brush;
- panes, because they fill their parent, and this page scrolls;
- tabs, because linked charts have to be seen together;
- combobox, because the table's search finds a runner;
- toasts, because a verdict shows where it's made, and Reopen undoes it;
- shortcuts, because Escape is the only one.
