# Marathon Split Review

A timing crew's dashboard for the hour before the awards. It draws 1,200 invented runners as pace lines beside each mat's traffic, and separates the mats that failed from the results that need a second look. It runs in the browser, with no server. It's written in Stet, whose pages are experimental, and has only been tried in Chromium.

    stet run --watch    # serves the page
    stet prove --thorough && stet test --thorough --scripts    # needs Chromium and Python 3

## Known limits

The counts are from the first 2,000 invented races.

- **An unread start can cost a medal.** The runner is timed from the gun, which adds their wait at the start, and a start can't be entered by hand. The podium waits for them, and their card gives their time from the estimated start, but the crew can only let the gun time stand or withhold it.
- **A Finish outage lets off chips that failed before it,** however long before, since they look just like a runner who lingered. In races with such an outage, it excuses 527 of the 1,038 chips that failed at the finish by themselves.
- **A fast stretch across a missed mat isn't flagged,** or an outage would get honest runners flagged. A fast second half gives some away, but 55 of 6,000 lifts aren't listed, nor 21 of 2,000 long stops. A podium waits for a winner who gained over two minutes there, which caught all 4 of those lifts that won a place. A smaller gain gets past, and so does one across 5K.
- **A miss at the start or at Half blurs the halves.** Going by the gun alone would flag 187 honest runners for a Start outage, so an excused runner gets [an allowance](#a-fast-second-half) that the ticket didn't ask for. Six of the unlisted lifts really had a fast second half, which the estimate of Half hides. With no excuse, the gun or the estimate is taken as it is, so 7 runners who are flagged for an unread start also have a fast second half that they didn't run.
- **A start that only looks early isn't flagged if the mat was also down after the gun.** So 28 of 6,000 wave jumpers aren't listed, and their gun time is minutes too good. Their cards warn of it, and a podium waits for them.
- **It takes five runners to show an outage.** Four faults had fewer, and 13 honest runners were flagged for them. The lull between two waves was listed twice, each time because a chip of the next wave failed at its gun.
- **The wrong one of two neighboring silences can still be listed.** The readings can't always settle which was the outage, and the echo may have caught more of the estimates.
- **A podium waits for a contender last seen at 30K or later,** which costs a ruling in about one race in four. One who vanishes sooner holds nothing up.
- **A run is judged against its earlier pace only.** A first 5K at 3:00/km and the rest at 6:00 isn't flagged, and a ten-minute stop early on makes the next stretch a "surge". A longer one can make the last stretch a "surge" too. No invented runner does either.
- **A hand time is judged just as a reading is,** so a slip that still makes a plausible pace isn't caught. Someone who vanished before 40K and is then hand timed is flagged for each mat on the way that no outage explains.
- **Someone who jumps their wave or beats 2:40/km can still be flagged just for a reading that an outage took,** if their other readings hide what they did. An early start in an outage and then a slow first 5K look like a chip that failed on the gun. No invented runner is flagged just for that.

## Using it

- **Filter.** Drag up or down a segment to brush its pace, or use "Set a brush". Click a mat's missed count, an outage, a red ring or a wave. The charts, the list and the results follow.
- **Back out.** One Escape backs out of one thing, whatever was clicked before it and however long it's held: a popup, a drag, the card, and then the filter. In a text field, the key is left to the field.
- **Look.** Click a line or a name to see that runner's evidence, and their way through the mats' traffic.
- **Time.** Go down "Needs a finish time" with the finish camera's footage. Enter each time on the runner's card, or paste many at once.
- **Decide.** Let each flagged run stand or withhold it, until every podium is ready. The browser keeps the verdicts and hand times, even through a crash, and the results download as a spreadsheet.
- The arrows under the title invent other races. Two mats along the way fail in each. So does the finish in every odd race, the start in every fourth, and 40K in every fifth.

## Hand times

A *hand time* is the time of day at which a runner finished, for anyone whose finish wasn't read. Starts can't be entered by hand. Three rules must always hold:

- A hand time never replaces a chip's reading or changes a listed outage, and it's marked wherever it or its official time is written.
- "Let it stand" never covers a time that was entered after it, even if the browser crashes.
- Removing a hand time leaves everything as if it had never been entered, verdicts aside.

The rest:

- **Entering.** Save, change or remove one on the runner's card. It's written like 11:38:49, on the 24-hour clock with two digits in each part, and a fraction of a second rounds up. Once rounded, it has to be before midnight, and later than their gun and all their recorded crossings. Each race keeps its own, as safely as its verdicts.
- **Pasting.** Each line has a bib and a time, with a comma, a tab or spaces between. It replaces an earlier hand time. Blank lines are ignored, and so is one that repeats a good line's bib and rounded time. A line is skipped, whatever follows its bib, if the finish mat read that runner. If any other is malformed, has an unknown bib or a refused time, or gives a bib a second time, nothing is saved and each such line is named. Otherwise the page counts the runners timed and skipped.
- **Who needs one.** "Needs a finish time" has everyone read at 30K or later who has no finish time and no verdict, in order of when they were due and then of bib. It follows the filter.
- **Judging.** The run is judged as if the finish mat had read it then, by the outages already listed. Podiums rank it and wait for it as they would any other.
- **Marks.** The official time reads "3:25:19 (hand)" or "3:41:06 (gun, hand)", and the crossing "11:38:49 (hand)". With no flag and no verdict, the status is "Hand timed". The results' "Missed at" has every mat that they passed unread, the finish included.
- **Verdicts.** Adding, changing or removing one reopens a run that stood or was left untimed, but not one that's withheld. Saving the same time again changes nothing.
- **The mats.** The outages, the counts of readings, crossings and misses, the traffic chart with its rings and a runner's trail, and whom a click on those shows all go by the readings alone. A brush goes by the pace lines, which do use hand times. A Finish outage's card says how many of its runners, "maybe" included, still have no time.

## Odd stretches

A stretch is *odd* if it's an impossible pace, a surge or a long stop. The *last stretch* runs from a runner's last reading before the finish to the finish. One rule must always hold: an odd stretch earlier in a run never hides an odd last stretch, nor the other way round.

- If any stretch that ends before the finish is odd, the fastest of those is named. If the last stretch is odd too, it's named straight after, on the card and in the spreadsheet. "Needs a second look" goes by the first.
- If no earlier stretch is odd, the fastest odd one that ends at the finish is named, which may begin before the last stretch does.
- Any named stretch that ends at a hand time says "Check the hand time."

## A fast second half

The first half runs from where the official time begins to the crossing of Half, and the second from there to the finish or a hand time. A run is flagged "Fast second half" if the second is more than six minutes quicker. Someone with no official time has no halves. Two rules must always hold:

- Nobody has this concern unless their second half is more than six minutes quicker than their first.
- The check changes no official time, and adds or removes no other concern.

The rest:

- **Order.** It comes after an impossible pace, a surge or a long stop, and before an early start or a miss, on the card, in the spreadsheet and in "Needs a second look".
- **Marks.** The card gives both halves with the concern. A first half from the gun ends in "(gun)", and a second half to a hand time in "(hand)". If Half wasn't read, the halves meet at its estimate, and both begin with ≈.
- **An outage is never the reason.** Timing from the gun adds the wait at the start to the first half, and an estimate of Half can be minutes out. Here the brief's rule about outages outranks the check. So if a miss at the start or at Half is excused, the second half also has to be over six minutes quicker with that crossing at its estimate, and at every moment of an outage at which the runner could have been there. A miss that isn't excused gets no such allowance, and is flagged anyway. Nor does a Start outage that was over before the runner's gun give one.

## Why an award waits

- A card that says "Award waits" also says why: the runner holds a place and is in doubt, or else they could take one. The reason goes when the wait does.
- Anyone with an official time but no start reading also has their time from the estimated start on their card, whatever their verdict. It runs to the finish reading or the hand time, begins with ≈, and is called not official.

One rule must always hold: an estimated time is always marked, and never changes an official time or a podium's winners.

## What the brief left open

- The course passes each mat once, so all of a chip's readings at a mat are one crossing, timed by the earliest.
- A runner whose start wasn't read is timed from their wave's gun. One whose finish wasn't read has no official time until the crew enters a hand time.
- A missed crossing is estimated at an even pace from the nearest readings. A runner last seen before 40K is taken to have stopped, which isn't flagged. If that was at 30K or 35K they may only have been missed, so they're still *due* at the later mats, at their last pace.
- An outage is a silence of at least a minute in which at least five runners were due. If the mat came on late or never came back, the outermost of them ends the silence. Nobody crosses the start between waves, so a failure that outlasts its wave is listed as lasting until the next.
- Estimates spill over an outage's edges, so a silence beside one is dropped as its echo if it has fewer estimates in all, fewer than five are over two minutes from the outage, and they could all have met the outage without a long stop. With equal numbers, both stay. At the start, where the lull between waves is long, it has to have fewer a minute instead.
- A miss is excused if the runner *could* have been at that mat during an outage, since an estimate can be minutes out. That lets off a few faulty chips, which an outage's card counts as "maybe" if they're over two minutes from it. It counts those who vanished into it as "maybe" too.
- Someone who's flagged for starting, or probably starting, before their wave could have set off at any earlier time. So their unread start is excused by any listed Start outage that began at or before the last moment at which they could have set off. They stay flagged for the early start.
- A runner can take any length of time after their last reading. So an unread finish is excused by any listed Finish outage that ends at or after the soonest that they could have got there, at 2:40/km. The excuse gives no official time, and a podium waits for them just as it would without the excuse.
- A run is flagged for a stretch faster than 2:40/km or slower than 20:00/km, a pace that cuts over a quarter off the runner's average so far, a fast second half, a start before the gun, or a miss that isn't excused. A surge or a long stop beside a missed mat is averaged with an honest segment, and can go unnoticed.
- Where the start wasn't read, a surge or an early start is judged from the last moment at which the runner could have set off, as if they'd run to their first reading at 2:40/km. Their card then says "at best" or "at least". A mild surge can get past that. A start that their next pace puts over two minutes before the gun is estimated there, and is flagged as probably early, unless they could have waited for the gun and still met an outage.
- A podium waits on a winner who's flagged, is timed from the gun, or gained over two minutes on their average across a missed mat. It also waits on a close rival who has no start reading or no finish time. Waiting flags nobody. Ties share a place.

## The rules, and how they're checked

The proofs cover the answers that the rules give. For every rule, it's only tested that the page hands it the right runners, verdicts and hand times, and shows its answer. No proof rules out a panic or a hang.

A *known* crossing is a recorded one or a hand time. Where a rule about estimates, excuses, flags or podiums speaks of readings, a hand time counts as one at the finish. A *miss* is an unread mat before a runner's last known crossing, or an unknown finish after a reading at 40K. So someone missed at both 40K and the finish has no miss at either, and looks like a dropout until they're hand timed.

**Repeated readings count once.**

- *Proved:* adding repeats, in any order, changes no recorded crossing. Each recorded count for the traffic bars is the number of runners first read in that minute.
- *Only tested:* that repeats change nothing else in a race's review, and the masthead's count of crossings.

**Estimates never change an official time.**

- *Proved:* the official time is the finish reading or else the hand time, less the start reading or the gun, and there's none without a known finish. The text for a runner's card, their row of results and their spreadsheet cell is exactly that time, with "gun" just when the start wasn't read, and "hand" just when the finish wasn't. Without a known finish it's a reason, and never a time. Every winner's time is an official one.
- *Only tested:* which reason is given, the time on a podium's card, and turning the cells into a file. Every time in two races' downloads is read back.

**Estimates are always marked.**

- *Proved:* a crossing counts as recorded just when the chip was read there. Every miss has an estimate, and no other crossing does. A runner has a split for each segment that they completed, which counts as measured just when both ends are known. The text of a crossing, a split or a half, and a crossing's spreadsheet cell, begins with ≈ just when it's estimated.
- *Proved:* a runner has a time from their estimated start just when they're timed from the gun. It's their finish less that estimate, and its text begins with ≈ and says that it isn't official.
- *Only tested:* the estimated times, the figure in that text, and the ≈ on a ring's tooltip, a projected finish, an early start and a mat's peak. So is which shapes are drawn as estimates, for every line of two races.
- *Only tested, by `test/estimate_marks.py`:* that Chromium styles those shapes dashed or amber, and the measured ones neither, in light and dark and at two widths. It reads styles and not pixels, so it wouldn't see one shape hide another. A flagged runner's estimates are dashed in red.

**Nobody is flagged solely for a miss during a detected outage.**

- *Proved (`rules/fairness.stet`):* a runner who wouldn't be flagged if every mat worked isn't flagged when detected outages take any of their readings, whether they finished or dropped out. A reading that a listed outage took is never held against someone who waited for the gun and never beat 2:40/km, however slowly they ran and whichever other readings were lost. Every miss is either excused by a listed outage or held against the runner, and never both.
- *Proved:* someone who's flagged for an early start, and never beat 2:40/km, isn't also charged with a start that a listed outage took. Their unread start is excused by any Start outage that began by the last moment at which they could have set off.
- *Proved:* an unread finish after 40K, with no hand time, is excused just when a Finish outage ends at or after the soonest that they could have got there. That's at 2:40/km, or at their estimate if they were running faster still.
- *Not proved:* that an outage adds no concern for someone who started early or beat 2:40/km (see the last of the known limits), or whose own chip failed at the start. Nor that it adds no fast second half for someone whose own chip failed at Half.
- *Only tested:* that a wave jumper who isn't flagged as early has their lost start excused, which of several outages is named, that excuses before the finish aren't too generous, and who counts as "maybe".

**Outages are found.**

- *Proved:* each listed outage is a minute or more in which that mat recorded nobody and five or more runners were due. For every such silence between the mat's first and last runners, there's a listed outage that excuses everyone due in it, and is within two minutes of all but four at most. Past the start, that outage has at least as many runners due in it. Runners are judged by those same outages.
- *Only tested:* when a runner who vanished was due, an outage's exact ends and its counts, their order, that echoes are dropped and ties kept, and that the outages match the mats that really failed.

**Implausible runs are listed.**

- *Proved:* whatever the outages, a run is flagged if two of its known crossings are faster than 2:40/km or slower than 20:00/km apart, or its start was recorded before the gun. So is one whose pace between any two readings from 5K on cuts over a quarter off its average until then. If the start wasn't read, that's the best that the average could have been, so a mild surge can get past. No other stretch is flagged. Every flagged run has a reason in words, and a row says "Flagged" just when the run is flagged and has no verdict.
- *Proved:* if any stretch before the finish is odd, the first concern is the fastest of those. If the last stretch is odd, it's a concern too, or else the first concern already ends at the finish. A second odd stretch is only ever the last one.
- *Only tested:* that "Needs a second look" has every flagged run, that the card and the spreadsheet name both stretches and in what order, which one is named when none is earlier, what each is called, "Check the hand time.", and early starts that weren't read.

**A fast second half is flagged, and changes nothing else.**

- *Proved:* a runner has halves just when they have an official time, and the two add up to it. Nobody has the concern unless the second is over six minutes quicker, going by the gun if the start wasn't read, and by the estimate if Half wasn't. Everyone whose second half is that quick is flagged for it, unless they're excused at the start or at Half. The official time and the other concerns are worked out without the halves.
- *Proved (`rules/fairness.stet`):* someone who waited for the gun, never beat 2:40/km and lost readings only to detected outages has the concern only if they really ran such a second half, going by when they truly crossed the start and Half.
- *Only tested:* that a runner who's excused at the start or at Half is flagged when their gain outlasts [the allowance](#a-fast-second-half). The allowance itself is proved, but not that it decides their flag. Also only tested are where the concern comes on the card, in the spreadsheet and in the list, the times and the "(gun)" and "(hand)" in its text, and the red line.

**The podiums are right.**

- *Proved:* the winners are just those in the division who have an official time, aren't withheld, and have fewer than three such runners ahead of them. They're in order of time, and each medal is one more than the number ahead.
- *Proved:* no podium is ready without a verdict on each winner who's flagged, timed from the gun, or gained over two minutes on their average across any missed mat, going by two readings from 5K on. It waits for anyone read at 30K or later whose start or finish isn't known, if two minutes off their likely time would earn a place. It waits for nobody else, and only on runs that the crew can still rule on. Whichever outages are listed, a runner with no known finish wins nothing, and an excuse never ends the wait for them.
- *Proved,* if no two runners share a bib: a runner has a reason for a wait just when their podium waits on them. It's that they hold a place in doubt only if they do, and otherwise they hold none and two minutes off their likely time would earn one.
- *Only tested:* the reason's words, the likely time, and that nobody is listed twice. A rival whose likely time is over two minutes too slow can be passed over.

**A hand time replaces no reading, changes no outage, and is marked.**

- *Proved:* a crossing that a chip gave keeps the chip's time. The outages are found from runs that have no hand time, and hand timed runs are judged by those outages. A crossing's text and its spreadsheet cell end in "(hand)" just when it's a hand time, and the official time is marked as above. A row says "Hand timed" just when the run is hand timed, with no flag and no verdict.
- *Only tested:* that the counts, the traffic chart and the clicks on them go by the readings alone, and how many an outage's card says have no time. So is that a hand timed run gets the very estimates, flags and podium that a reading would give, which is compared for every set of missed mats and in four races.

**Only a good time is saved.**

- *Proved:* once its text is read as a time, it's accepted just when the finish wasn't read and it's later than the gun and every recorded crossing. A saved time that breaks that is ignored. Once its lines are read, a paste is accepted just when none is bad and no bib has two times. It then gives just those lines' times, and none that the runner's card would refuse. Otherwise it names every bad line, and no line that isn't at fault.
- *Only tested:* reading a time's text and rounding it, reading a line's bib and time, which lines are bad or skipped, the reasons given, and that a rejected paste saves nothing.

**"Let it stand" never covers a later time, and a removed time leaves no trace.**

- *Proved:* a run stands only until its hand time is next added, changed or removed, even if it's then changed back. Each change has a random id, and the proof assumes that none repeats. A withheld run stays withheld, the same time again changes nothing, and nobody else's time changes. A runner with no hand time, or a removed one, is judged exactly as the readings alone have them.
- *Only tested:* that the page saves each verdict with the change that it was given on, and sets it aside after a later one. That's tried with two tabs, and with every mix of older and newer saves that a crash could leave of three changes.

**Everyone who needs a time is listed.**

- *Proved:* the list has just those read at 30K or later who have no finish reading, hand time or verdict, in order of when they're due and then of bib.
- *Only tested:* when they're due, the rest of each row, and that the list follows the filter.

Escape is only tested, in Chromium, after each button on a card and with the key held down. The filters and the saving are only tested too, and `test/killed_browser.py` kills Chromium to see that the verdicts and hand times last. Twelve invented races are checked against the faults and cheats that were planted in them. Page tests read back the figures, lists and drawings, and compare them with what the invented runners really did. None of these rules rests on a check at run time.

## The code

In site/src, `rules/` is the review, `invent/` makes the races, and `charts/` has the geometry and the filter. None of those has vars or views. `desk.stet`, `rulings.stet` and `timekeeping.stet` hold the state, and `views/` draws it.

The page uses Stet's look, data table, dialog, popover, range slider, tooltips and icons. It leaves out these parts that might have fitted:

- zoomable, because a drag on the chart is a brush;
- panes, because they fill their parent, and this page scrolls;
- tabs, because linked charts have to be seen together;
- combobox, because the table's search finds a runner;
- the data table's grid, because a paste goes by bib and not by row, and a row leaves the list once it's timed;
- toasts, because a verdict or a hand time shows where it's made, and Reopen or Remove undoes it;
- shortcuts, because Escape is the only one.
