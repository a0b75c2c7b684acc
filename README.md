# Marathon Split Review

This page helps a marathon's timing crew check the results in the hour before the awards. Ten mats along the course read a chip on each runner, and some readings go missing. The page tells a mat that failed for a while, which is an *outage*, from a run that needs a second look, which it *flags*. It shows which podiums are safe to announce, and whom the others are waiting on.

Its races are invented, and each has 1,200 runners. It runs in the browser with no server. It's written in Stet, whose pages are experimental, and it has only been tried in Chromium.

## Get a race ready for the awards

You need Stet, and Node 22.15 or later. Run this in the project's folder, and open the address that it prints.

    stet run --watch

Race 1 opens with "4 of 6 podiums ready" at the top.

1. Click bib 1061 under "Needs a second look". The runner's *card* opens, and shows an impossible pace from 25K to 35K. Click "Withhold", and then "Back to the list".
2. Withhold bibs 2017 and 1149 in the same way. Now 5 of 6 podiums are ready.
3. Women 55+ still waits on two runners whom the finish mat missed. A crew would find them in the finish camera's footage, and give each a *hand time*. Put these two lines in "Paste hand times", and click "Save all".

   ```
   2233, 11:38:49
   2214, 11:40:08
   ```

4. All 6 podiums are ready, and Women 55+ is won in 3:22:46, 3:23:08 and "3:25:19 (hand)". The page says "14 of 17 flagged runs still open", but no award waits on those. Click "Download all" to get the results as a spreadsheet.

Withholding a run or letting it stand is a *verdict*. The browser keeps each race's verdicts and hand times, even through a crash, and a card's "Reopen" and "Remove" take them back.

## Look around

- Each runner has a line on the pace chart. Click a line or a name to open their card, and to see their way through the mats' traffic.
- To show only some runners, click a wave, an outage, a mat's count of misses, or a red ring, which is a miss that no outage excuses. You can also *brush* a range of paces, by dragging up or down the chart or with "Set a brush". The charts, the lists and the results follow.
- Each press of Escape backs out of one thing, however long it's held: a popup, a drag, the card, and then the filter. In a text field, the key is left to the field.
- The arrows under the title invent other races. Two mats along the way fail in each. So does the finish in every odd race, the start in every fourth, and 40K in every fifth.

## How far to trust it

Stet proves that official times never rest on an estimate, that the winners are the fastest runners who aren't withheld, and that no podium is ready while a winner in doubt has no verdict. It also proves that an impossible pace is always flagged, and that losing readings to a listed outage flags nobody who would otherwise be clear.

How close the estimates are, and whether the listed outages are the mats that really failed, is only tested. So are the drawing, the filters and the saving. [What is proved and what is tested](#what-is-proved-and-what-is-tested) goes through each rule, and the [known limits](#known-limits) say what can get past the page.

This runs all the proofs and tests. It needs Chromium and Python 3.

    stet prove --thorough && stet test --thorough --scripts

## The rules

### Rules that must always hold

1. Repeated readings from one crossing count once.
2. An estimate is always marked, and never changes an official time or a podium's winners.
3. A runner is never flagged solely for a missing reading during a detected outage. The last of the known limits is the one exception.
4. An odd stretch earlier in a run never hides an odd last stretch, nor the other way round.
5. Nobody is flagged for a fast second half unless it's over six minutes quicker than their first. That check changes no official time, and adds or removes no other concern.
6. A hand time never replaces a chip's reading or changes a listed outage, and it's marked wherever it or its official time is written.
7. "Let it stand" never covers a time that was entered after it, even if the browser crashes.
8. Removing a hand time leaves everything as if it had never been entered, verdicts aside.

### Crossings and times

- All of a chip's readings at a mat are one *crossing*, which is timed by the earliest. A crossing is *known* if it was read or is a hand time.
- The *official time* runs from the start reading, or else the wave's gun, to the finish reading or else a hand time. Without a known finish there is none. It's marked "(gun)", "(hand)" or "(gun, hand)" if it rests on those.
- A *miss* is an unread mat before a runner's last known crossing, or an unknown finish after a reading at 40K. It's estimated at an even pace from the nearest readings, and its time begins with ≈. A start that the runner's next pace puts over two minutes before the gun is estimated there.
- A runner last seen before 40K is taken to have stopped, which isn't flagged. So someone missed at both 40K and the finish looks like a dropout until they're hand timed. Anyone last seen at 30K or 35K is still *due* at the later mats, at their last pace.
- The card of a runner who's timed from the gun also gives their time from the estimated start, whatever their verdict, and says that it isn't official.

### Outages

- An outage is a silence of at least a minute at a mat, in which at least five runners were due. If the mat came on late or never came back, the outermost of them ends the silence. Nobody crosses the start between waves, so a failure that outlasts its wave is listed as lasting until the next.
- Estimates spill over an outage's edges, and can make a silence beside it look like another. That *echo* is dropped if it has fewer estimates, fewer than five of them are over two minutes from the outage, and they could all have met the outage without a long stop. With equal numbers, both stay. At the start, where the lull between waves is long, it has to have fewer a minute instead.
- An outage's card counts as "maybe" those whom it excuses from over two minutes away, and those who vanished into it. A Finish outage's card also says how many of its runners, "maybe" included, still have no time.

### Excuses

An estimate can be minutes out, so a miss is *excused* if the runner could have been at that mat during a listed outage, without beating 2:40/km. That lets off a few faulty chips too.

- A runner can take any length of time to finish. So an unread finish is excused by any Finish outage that ends at or after the soonest that they could have got there. The excuse gives no official time, and ends no podium's wait.
- Someone who's flagged for an early start could have set off at any earlier time. So their unread start is excused by any Start outage that began at or before the last moment at which they could have set off. They stay flagged for the early start.

### Flags

A run is flagged for any of these *concerns*. The card and the spreadsheet give them in this order, and "Needs a second look" goes by the first.

1. **An odd stretch** between two known crossings is an *impossible pace* under 2:40/km, a *long stop* over 20:00/km, or a *surge*, whose pace cuts over a quarter off the runner's average so far.
   - The fastest odd stretch that ends before the finish is named. So is the *last stretch*, from the last reading before the finish, if it's odd too. With no earlier one, the fastest that ends at the finish is named, wherever it begins.
   - A named stretch that ends at a hand time says "Check the hand time."
2. **A fast second half** is over six minutes quicker than the first. The halves meet at the Half mat and add up to the official time, so someone with no official time has none.
   - The card gives both. A first half from the gun ends in "(gun)", and a second half to a hand time in "(hand)". If Half wasn't read, they meet at its estimate, and both begin with ≈.
   - An outage is never the reason, so a miss that's excused at the start or at Half earns an *allowance*. The second half then also has to be that quick with the crossing at its estimate, and at every moment of an outage at which the runner could have been there. A Start outage that was over before their gun gives no allowance.
3. **An early start** is one before the wave's gun. A start that's only estimated there is flagged as probably early, unless the runner could have waited for the gun and still met an outage.
4. **A miss that isn't excused** is flagged by itself.

Where the start wasn't read, a surge or an early start is judged from the last moment at which the runner could have set off, as if they'd run to their first reading at 2:40/km. Their card then says "at best" or "at least".

### Podiums

- The three best official times in a division win, unless they're withheld. Ties share a place.
- A podium waits for a verdict on a winner who's *in doubt*: one who's flagged, is timed from the gun, or gained over two minutes on their average across a missed mat. It also waits on a *close rival*, who was read at 30K or later, has no known start or no known finish, and would earn a place with two minutes off their likely time.
- Waiting flags nobody. For as long as the award waits, the runner's card says whether they hold a place and are in doubt, or could take one.

### Hand times

A hand time is the time of day at which a runner finished, for anyone whose finish wasn't read. A start can't be entered by hand.

- "Needs a finish time" lists everyone read at 30K or later who has no finish time and no verdict, in order of when they were due and then of bib.
- A time is saved, changed or removed on the runner's card. It's written like 11:38:49, on the 24-hour clock with two digits in each part, and a fraction of a second rounds up. Once rounded, it has to be before midnight, and later than their gun and all their recorded crossings.
- A pasted line has a bib and a time, with a comma, a tab or spaces between, and replaces an earlier hand time. Blank lines are ignored, and so is one that repeats a good line's bib and rounded time. A line is skipped, whatever follows its bib, if the finish mat read that runner. If any other is malformed, has an unknown bib or a refused time, or gives a bib a second time, nothing is saved and each such line is named. Otherwise the page counts the runners timed and skipped.
- A hand time counts as a finish reading in every rule about estimates, excuses, flags and podiums, and the run is judged by the outages already listed. The pace lines and brushes use it too.
- Whatever is shown about the mats goes by the readings alone. That's the outages, the counts of readings, crossings and misses, the traffic chart with its rings and a runner's trail, and whom a click on those shows.
- The crossing reads "11:38:49 (hand)", and with no flag and no verdict the status is "Hand timed". The results' "Missed at" has every mat that they passed unread, the finish included.
- Adding, changing or removing a time reopens a run that stood or was left untimed, but not one that's withheld. Saving the same time again changes nothing.

## Known limits

The counts are from the first 2,000 invented races, in which a few runners cheat. Some take a *lift*, which is a ride over one segment, and a *wave jumper* starts ten minutes before they should.

- **An unread start can cost a medal.** Timing from the gun adds the runner's wait at the start. The podium waits for them, but the crew can only let the gun time stand or withhold it.
- **A Finish outage lets off chips that failed before it,** however long before, since they look just like a runner who lingered. In races with such an outage, it excuses 527 of the 1,038 chips that failed at the finish by themselves.
- **A surge or a long stop beside a missed mat can go unflagged,** since it's averaged with an honest segment, and a stricter rule would flag honest runners for an outage. So can a mild surge after an unread start. A fast second half gives some away, but 55 of 6,000 lifts aren't listed, nor 21 of 2,000 long stops. A podium waits for a winner who gained over two minutes there, which caught all 4 of those lifts that won a place. A smaller gain gets past, and so does one across 5K.
- **A miss at the start or at Half blurs the halves.** Without the allowance, a Start outage would flag 187 honest runners. Six of the unlisted lifts really had a fast second half, which the estimate of Half hides. A miss with no excuse gets no allowance, so 7 runners who are flagged for an unread start also have a fast second half that they didn't run.
- **A start that only looks early isn't flagged if the mat was also down after the gun.** So 28 of 6,000 wave jumpers aren't listed, and their gun time is minutes too good. Their cards warn of it, and a podium waits for them.
- **It takes five runners to show an outage.** Four mat failures had fewer, and 13 honest runners were flagged for them. The lull between two waves was listed twice, each time because a chip of the next wave failed at its gun.
- **The wrong one of two neighboring silences can be listed.** The readings can't always settle which was the outage, and the echo may have caught more of the estimates.
- **A podium waits for a contender last seen at 30K or later,** which costs a verdict in about one race in four. One who vanishes sooner holds nothing up.
- **A run is judged against its earlier pace only.** A first 5K at 3:00/km and the rest at 6:00 isn't flagged, and a ten-minute stop early on makes the next stretch a "surge". A longer one can make the last stretch a "surge" too. No invented runner does either.
- **A hand time is judged just as a reading is,** so a slip that still makes a plausible pace isn't caught. Someone who vanished before 40K and is then hand timed is flagged for each mat on the way that no outage excuses.
- **Someone who jumps their wave or beats 2:40/km can be flagged just for a reading that an outage took,** if their other readings hide what they did. An early start in an outage and then a slow first 5K look like a chip that failed on the gun. No invented runner is flagged just for that.

## What is proved and what is tested

The proofs cover the answers that the rules give. It's only tested that the page hands each rule the right runners, verdicts and hand times, and shows its answer. No proof rules out a panic or a hang, and no rule rests on a check at run time.

**Crossings and times**

- It's proved that repeats change no recorded crossing, and that the traffic bars count each once. Every miss has an estimate, and no other crossing does. The official time follows its rule, and is written exactly, with its marks, for a card, a row and the spreadsheet. The text of a crossing, a segment's pace or a half has ≈ just when it's estimated. A card's unofficial time always has it, and one from the estimated start is the finish less that estimate.
- It's only tested that repeats change nothing else, and that the estimates are right. So are the reason given for no time, the figure in an unofficial time's text, the time on a podium, the spreadsheet's file, the other ≈ signs, and which shapes are drawn as estimates. `test/estimate_marks.py` reads those shapes' styles in Chromium, so it wouldn't see one hide another.

**Outages and excuses**

- It's proved that each listed outage is a silence of a minute with five runners due. For every such silence between a mat's first and last runners, a listed outage excuses everyone due in it, and is within two minutes of all but four at most. Past the start, it has at least as many runners due.
- It's proved that every miss is either excused by a listed outage or held against the runner, and that an unread finish and an early starter's unread start are excused as their rules say. A runner who would be clear with every mat working stays clear when listed outages take any of their readings. A reading that one took is never held against someone who waited for the gun and never beat 2:40/km. Nor is a start that one took held against someone who's flagged as early and never beat that pace.
- It isn't proved that an outage adds no concern for someone who started early, beat 2:40/km, or whose own chip failed at the start. Nor is it proved that it adds no fast second half for someone whose own chip failed at Half.
- It's only tested that echoes are dropped and ties kept. So are an outage's ends, order and counts, when a runner who vanished was due, which of several outages is named, that excuses before the finish aren't too generous, and that a wave jumper who isn't flagged as early has their lost start excused.

**Flags**

- It's proved that, whatever the outages, a run is flagged for an odd stretch or a start that was read before the gun. A surge only counts from 5K on. [Rules 4 and 5](#rules-that-must-always-hold) are proved, and so is that no stretch is named unless it's odd, and that an earlier one is the fastest. Every flagged run has a reason in words, and its row says "Flagged" just until it has a verdict.
- It's proved that the halves add up to the official time, and that a fast second half is flagged unless the runner is excused at the start or at Half. Someone who waited for the gun, never beat 2:40/km and lost readings only to listed outages is flagged for one only if they really ran it.
- It's only tested that "Needs a second look" has every flagged run. So are the concerns' words and order, which stretch is named when none is earlier, and early starts that weren't read. The allowance is proved, but it's only tested that a runner whose gain outlasts it is flagged.

**Podiums**

- It's proved that the winners, their order and their medals follow the rule. A podium waits on just the winners in doubt and the close rivals who have no verdict, and the crew can rule on all of them. A gain across a missed mat only counts from 5K on. An excuse never gives a place to a runner with no known finish, or ends the wait for them. If no two runners share a bib, each wait has a true reason.
- The reason's words, a rival's likely time, and that nobody is listed twice are only tested. A rival whose likely time is over two minutes too slow can be passed over.

**Hand times**

- [Rules 6, 7 and 8](#rules-that-must-always-hold) are proved, apart from the saving, and the proof of rule 7 assumes that no change's random id repeats. A withheld run stays withheld, the same time again changes nothing, and nobody else's time changes. Who needs a finish time, their order, and the status "Hand timed" are proved too.
- It's proved that a time, once read, is accepted just when its rule allows, and that a saved one that breaks the rule is ignored. A paste, once its lines are read, gives all of its times or names every bad line and no good one, and it never gives one that a card would refuse.
- It's only tested that a hand time gives the very estimates, flags and podium that a reading would, and that what's shown about the mats goes by the readings alone. So are reading and rounding a time, which pasted lines are bad or skipped and why, and that a rejected paste saves nothing.

The filters, Escape and the saving are only tested. Saving is tried with two tabs, with every mix of saves that a crash could leave of three changes, and by `test/killed_browser.py`, which kills Chromium. Twelve invented races are checked against the failures and cheats that were planted in them, and page tests compare the figures, lists and drawings with what the runners really did.

## The code

Everything is in site/src.

- `rules/` is the review. Start with `review.stet`, which finds a race's outages and then judges each run. `fairness.stet` has the proofs that outages flag nobody.
- `invent/` makes the races, and `charts/` has the geometry and the filter. `wording.stet` and `sheet.stet` put the results into words. Like `rules/`, none of these has vars or views.
- `desk.stet`, `rulings.stet` and `saved_hand_times.stet` hold the state, and `views/` draws it. A view about the mats reads `desk.readings_only`, and one about runners reads `desk.with_hand_times`.
- A module's tests are beside it. Those of a subject that spans several panels are in `whole_page/`, and `helpers.tests` has what the page tests share.

The page uses Stet's look, data table, dialog, popover, range slider, tooltips and icons. It leaves out these parts that might have fitted:

- zoomable, because a drag on the chart is a brush;
- panes, because they fill their parent, and this page scrolls;
- tabs, because linked charts have to be seen together;
- combobox, because the table's search finds a runner;
- the data table's grid, because a paste goes by bib and not by row, and a row leaves the list once it's timed;
- toasts, because a verdict or a hand time shows where it's made, and Reopen or Remove undoes it;
- shortcuts, because Escape is the only one.
