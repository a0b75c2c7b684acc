# Reviews

## 2027-01-08, after "Fast second half" (0809dcf)

One small bug. I found no wrong time or podium and no lost verdict or hand time, beyond README.md's known limits.

### What I tried

- **The first 2,000 races,** in a native build, against what the runners really did: as read, and again with each missing finish hand timed truly. Every official time and pair of halves added up. No honest runner was flagged for a detected outage. No podium passed over a true winner, and each waited on any cheat who won a place on it. The counts of flagged and unlisted runs in the known limits held.
- **On the page:** the runners in the ticket's cases 1, 2 and 4; 20 unusual pastes; a hand time changed, changed back and removed under a verdict from a second tab; full storage, which gives a warning; and 360 random steps.
- **The built site in Chromium:** double clicks down the list at four window sizes, sorting, paging and filtering the results across races, Escape after each of several controls, and a killed browser.

### Bugs

**1. One Escape can close the card and throw away the whole filter too.**

- *Input:* in Chromium, open race 1. Brush 25K–30K from 2:02 to 3:20, and Start–5K from 4:10 to 5:30, which leaves 2 runners. Click the first run in "Needs a second look", and click "Next flagged run" to reach the last. Press Escape once.
- *Right answer:* the card closes, and both brushes stay. README.md says that Escape backs out, and the page's own tests expect it to close "the card before the filter".
- *What it did:* the card closed and both brushes went, leaving "Showing 1,200 of 1,200 runners". The crew has to draw them again.
- It also happens with a wave as the filter, and straight after "Reopen", a hand time's "Remove", or "Previous flagged run" to the first run. It doesn't after "Let it stand", or a step to the middle of the list.

### For the owner to decide

README.md names each of these, so they aren't counted as bugs. Each could hurt someone.

1. **The ticket's rule isn't followed for runners excused at the start or at Half.** The allowance spares 187 honest runners, such as race 24's 3301 (2:15:34 from the gun, then 2:09:19). It also leaves one lift unlisted: race 1960's 2141 (1:41:22, then 1:34:54). And it takes the concern from 51 cheats who are flagged for something else, where the brief's "solely" doesn't call for it. Race 144's 2275 has 1:51:24 and 1:39:17, and really gained 8:11, but her card gives only her surge.
2. **A wrong hand time can win a medal with no warning.** In race 1, bib 2214 really finished at 11:40:08, out of the medals. Give her 11:38:49, which is 2233's time, and she's third in Women 55+, with no flag and no wait for her.
3. **Some cheats aren't listed.** Race 66's 2253 took a lift and really ran a second half 6:46 quicker. Race 12's 3285 jumped a wave, and keeps a gun time that's minutes too good. Both are "Excused", with only a note on the card. There are 55 such lifts and 28 such jumpers in 2,000 races.
4. **A finisher missed at both 40K and the finish looks like a dropout.** Race 16's 4057 finished, but reads "Last seen at 35K" and "Clear", with no missed mat. There are 441 such finishers in 2,000 races. They do appear in "Needs a finish time".
5. **A Finish outage excuses a chip that failed long before it.** Race 5's 1117 finished at 10:49, and is excused by an outage at 12:21.
6. **A fault with under five runners due in it gets honest runners flagged.** Race 1279's 2143 is one of 13.
7. **An unread start can add a fast second half that wasn't run.** Race 563's 3316 is shown 7:48 quicker from the gun, and really gained 3:19.

## 2027-01-08, a second look (f38db76)

Two small and rare bugs, neither of which changes a time, a podium or who is flagged. The code is as the first review saw it, so its Escape bug hasn't been fixed.

### What I tried

- **Races 1 to 6,000,** in a native build, with a crew that deals only with whoever a podium waits on, until all six are ready. It withholds cheats, hand times finishers truly, and lets the rest stand. No cheat moved up to a medal unseen, and no podium passed over a true winner without waiting. I also compared each listed outage with the real faults, and the cards' notes with what the runners did.
- **Upgrades in Chromium,** from the first version with verdicts and from the one before this ticket. Verdicts and hand times stayed, and reopened runs stayed open.
- **Crashes:** two in a row, one as the page opens, one after a "Reopen", three tabs opened after one, and a verdict given straight after one with the processor slowed six times. Also a frozen tab, and one brought back by the Back button. Nothing was lost by mouse. Only a script could click before the saves came back, and its verdict wasn't kept.
- **160 random steps in two real tabs and two races,** of hand times, pastes, verdicts and reloads, with the spreadsheet checked against a model after each.
- **Input:** double clicks on "Save" and "Remove" at four widths, a drag released off the chart or mixed with a right click, "Set a brush" by keyboard, taps on a phone, searches without accents, and a paste of 20,000 lines, which took two seconds.

### Bugs

To reach a far race, run `sessionStorage.race = 3451` in the browser's console, and reload.

**1. A real outage is left out, and a minute when the mat was working is listed in its place.**

- *Input:* open race 3451, and read "Likely mat outages".
- *Right answer:* a Finish outage from 12:13:29 to 12:16:28. The mat read nobody in those three minutes, and nine runners' estimates fall in them. It was really down from 12:13:53 to 12:16:23, when all 17 of the missed runners crossed. SPEC.md has the page group the gaps into likely outages, and README.md means to drop the echo beside one, not the outage itself.
- *What it did:* its only Finish outage is "12:16–12:17", which is "Silent from 12:16:28 to 12:17:29". The mat was working then, and nobody crossed it. All 17 are excused, but by the wrong minute, so bib 3053's card says "They probably didn't pass then" of a runner whom the fault plainly hid.
- It's the only such race of the 6,000.

**2. A start that a listed outage took is held against the runner.**

- *Input:* open race 3600, and bib 4102's card. He jumped his wave and crossed the start at 08:21:42, within the listed Start outage of 08:20:38 to 08:22:10.
- *Right answer:* "Excused at Start", beside "Probably started before wave D". README.md says that a miss is excused if the runner could have been at the mat during an outage, and that a wave jumper's lost start is excused.
- *What it did:* the card says "Not read at Start. No outage accounts for it. Check that they passed there." He's rightly flagged for the early start, so the harm is a false second charge.
- Race 3828's 4195 is the same. Those are the only two in the 6,000 races.

### For the owner to decide

These follow README.md, so they aren't counted as bugs. They add to the first review's seven.

1. **An unread start often costs an honest runner a medal, and the crew can't mend it.** In race 16, Astrid Baptiste (2273) really won Women 55+ in 3:26:25. The Start outage leaves her with 3:29:55 from the gun, and no medal. The podium waits for her, but the only choices are "Let it stand" and "Withhold", since a start can't be entered by hand. Her card doesn't say why the award waits, or what she likely ran. In the first 2,000 races, 265 true medalists lose out like this, and it happens in 176 of the 500 races whose start mat fails.
2. **A card names only one odd stretch, so a surge hides a badly wrong hand time.** In race 67, bib 2209 was due at about 11:28:48. Give him 13:30:00, which is 60:05/km from 40K. His card still gives only his surge, without the "Long stop" and "Check the hand time" that another runner would get.
