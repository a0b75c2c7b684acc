# Reviews

## 2027-01-08, after "Fast second half" (0809dcf)

One small bug. I found no wrong time or podium and no lost verdict or hand time, beyond README.md's known limits.

### What I tried

- **The first 2,000 races,** in a native build, against what the runners really did: as read, and again with each missing finish hand timed truly. Every official time and pair of halves added up. No honest runner was flagged for a detected outage. No podium passed over a true winner, and each waited on any cheat who won a place on it. The counts of flagged and unlisted runs in the known limits held.
- **On the page:** the runners in the ticket's cases 1, 2 and 4; 20 unusual pastes; a hand time changed, changed back and removed under a verdict from a second tab; full storage, which gives a warning; and 360 random steps.
- **The built site in Chromium:** double clicks down the list at four window sizes, sorting, paging and filtering the results across races, Escape after each of several controls, and a killed browser.

### Bugs

**1. One Escape can close the card and throw away the whole filter too.**

- *Input:* in Chromium, open race 1. Brush 25K–30K from 2:02 to 3:20, and Start–5K from 4:10 to 5:30, which leaves 2 runners. Click the first run in "Needs a second look", and click "Next flagged run" to reach the last. Press Escape once.
- *Right answer:* the card closes, and both brushes stay. README.md says that Escape backs out, and the page's own tests expect it to close "the card before the filter".
- *What it did:* the card closed and both brushes went, leaving "Showing 1,200 of 1,200 runners". The crew has to draw them again.
- It also happens with a wave as the filter, and straight after "Reopen", a hand time's "Remove", or "Previous flagged run" to the first run. It doesn't after "Let it stand", or a step to the middle of the list.

### For the owner to decide

README.md names each of these, so they aren't counted as bugs. Each could hurt someone.

1. **The ticket's rule isn't followed for runners excused at the start or at Half.** The allowance spares 187 honest runners, such as race 24's 3301 (2:15:34 from the gun, then 2:09:19). It also leaves one lift unlisted: race 1960's 2141 (1:41:22, then 1:34:54). And it takes the concern from 51 cheats who are flagged for something else, where the brief's "solely" doesn't call for it. Race 144's 2275 has 1:51:24 and 1:39:17, and really gained 8:11, but her card gives only her surge.
2. **A wrong hand time can win a medal with no warning.** In race 1, bib 2214 really finished at 11:40:08, out of the medals. Give her 11:38:49, which is 2233's time, and she's third in Women 55+, with no flag and no wait for her.
3. **Some cheats aren't listed.** Race 66's 2253 took a lift and really ran a second half 6:46 quicker. Race 12's 3285 jumped a wave, and keeps a gun time that's minutes too good. Both are "Excused", with only a note on the card. There are 55 such lifts and 28 such jumpers in 2,000 races.
4. **A finisher missed at both 40K and the finish looks like a dropout.** Race 16's 4057 finished, but reads "Last seen at 35K" and "Clear", with no missed mat. There are 441 such finishers in 2,000 races. They do appear in "Needs a finish time".
5. **A Finish outage excuses a chip that failed long before it.** Race 5's 1117 finished at 10:49, and is excused by an outage at 12:21.
6. **A fault with under five runners due in it gets honest runners flagged.** Race 1279's 2143 is one of 13.
7. **An unread start can add a fast second half that wasn't run.** Race 563's 3316 is shown 7:48 quicker from the gun, and really gained 3:19.
