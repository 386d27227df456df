# Reviews

## 9 January 2027, at 840c957

### What was tried

- The built page in Chromium, against a separate minute-by-minute model, for 400 random families with swaps and blocked days. Every card, the ranking, the overview and the settled plan's totals agreed.
- About two million random plans through the rules, each with a late swap that was then put back. That found bugs 1 and 2, and both are rare.
- Dates, times and bad numbers typed key by key, markup and 40 wide letters in a note, a small phone, full storage, Undo from inside the details, a page left open for days, and a clock put back.

### Bugs, worst first

Each was seen in Chromium, and begins with the example family at noon on 1 March 2027.

**1. A late swap gives one course's past outing to another, and putting the swap back loses that outing.**

- Input: press 7/7, and set the day of flying out to 12 March 2027. Add Community Garden Plot from 3 April, and then Robot Workshop from 6 May. Come back at noon on 27 May. Robot Workshop took one of its two makeups on 17 May, and has the other on 31 May. Swap the stint of 7 May to 3–10 May, and then press Put back.
- Right answer: the Garden never gets 17 May, since README.md says that a late swap "never takes time from one course for another", and that a past makeup which it opens up "gets only time that nothing else had". Once the swap is put back, the roster is as it was, so the makeups are on 17 and 31 May again.
- What it did: with the swap, the calendar has the Garden on 17 May. After Put back, 17 May has no outing at all, even after a reload, and Robot Workshop's makeups are on 31 May and 14 June. So the agenda sends them to a third makeup, where the policy allows two.

**2. A course that can't be done takes time from one that can.**

- Input: press 14/14, and set the day of flying out to 9 March 2027. Add Community Garden Plot from 3 April, and then Robot Workshop from 29 April. Block 29 April, so that Robot Workshop can't be done and never has an outing. Come back at noon on 15 June, and swap the stint of 4 May to 9–23 May.
- Right answer: 10 sessions, with the Garden's 22 May made up on Monday 31 May, when they're both free and nothing is on. README.md says that a course which has lost a compulsory session has only "the time that the others leave". The page does give 10 if Robot Workshop is removed just before the swap.
- What it did: 9 sessions, in the preview and in the plan. 22 May is "Missed: Dad is away", with no makeup, and nothing mentions Robot Workshop.

**3. A course that loses all its makeups to another is given a false reason.**

- Input: set Recovery days to 2. Add Community Garden Plot from 6 March, and then Side-by-Side Swimming from 4 March. That's Swimming's best start, with 4 of 10, all of them makeups.
- Right answer: Swimming's card in Our plan says that it has nothing to share because it gives way to the Garden, as the card does when ordinary sessions give way. README.md says that such a course "stays on show with the reason".
- What it did: the card says "This start can't be done: there's no session that you could both go to", and every row of its details blames the roster. Neither names the Garden. Yet removing the Garden gives Swimming 4 sessions from that same start.

**4. A start that has passed can be added from details that were left open.** This one is small.

- Input: open Climbing Buddies, and choose 5 March. Leave the page open until 7 March, and press Add to our plan.
- Right answer: that start is no longer offered, since README.md says "A past start can't be picked".
- What it did: 5 March had left the chart, but the button added it. The plan has 4 sessions for $101, and counts the compulsory session of 5 March, which went by before they'd joined.

### For the owner to decide

README.md names each of these, so none is counted as a bug. Each could hurt a family, and all but the last were tried.

- **A course that has begun drops out of the totals, fee and all.** Press 14/14, add Learn to Sail a Dinghy from 16 May, and on 17 May block 23 May. The plan says 0 sessions for $0, and the day that they sailed leaves the calendar, though the fee was $380 up front.
- **A slip under Your family can't be mended once a session has passed.** Add Climbing from 5 March, type the day of flying out as 15 January for 5 January, and correct it on 6 March. Climbing still can't be done, and its start can't be picked again.
- **Removing a course that has begun is final** after about ten seconds, or at a reload. Remove doesn't ask first.
- **A blocked day can still have an outing,** against the ticket's "never". Block 26 March at 6:45pm that day, and Climbing at 6:30pm stays counted and under Coming up, with no toast. It also stays if the clock then goes back to 5pm, as after a flight west, when it's still to start.
- **A finished course stays in the totals,** and the only way to plan it again is to move or remove it, which drops its past.
- **An outing that was imported into a phone's calendar stays there** when its day is blocked. The warning is beside the download, and not where days are blocked.

## 9 January 2027, a second review, at eedae05

### What was tried

This one looked where the first didn't. The code hasn't changed since, so the first review's bugs are still open.

- The released page in Chromium: two tabs, double clicks, reordering by mouse, touch and keyboard, seven removals undone in turn, four time zones, broken characters in a name and a note, and dark and high-contrast modes.
- A plan of 20 courses and 155 outings, with 500 earlier changes. Its details and tabs each opened in under 0.2 seconds. The agenda's pages held up when the plan shrank, and the calendar file had an event for every outing.
- Swaps that meet a change of roster, and then a change back. That found bug 1.
- 80,000 random plans from the whole catalogue through the rules, each with 14 changes over the following weeks. Undo always gave back the same sessions and makeups, and only a swap changed one that had started. Checking each reason against the agenda found bug 2.

### Bugs, worst first

Each was seen in Chromium, and begins with the example family at noon on 1 March 2027. Neither makes a total wrong.

**1. A forgotten swap still counts, but is hidden once the old roster is back.**

- Input: give away the stint of 9 March, and add Climbing Buddies from 12 March. Come back at noon on 29 March. Press 8/6, press Forget it in the warning, and then press 14/7. Open Calendar and swaps.
- Right answer: the stint of 9 March is listed as given away, with Put back, as it was under "Before the roster changed" until 14/7 was pressed. The calendar and the plan still go by that swap, and README.md says that an earlier pattern's stints are listed.
- What it did: even after a reload, the list has "Tue 9 Mar – Tue 23 Mar" as an ordinary stint that he worked, with no Put back. The calendar above it calls 12 March "Home and rested", with Climbing at 6:30pm. That stint's Swap opens on the usual dates, with "Give this stint away" unticked. Saving it with nothing changed erases the hidden swap, and the plan goes from 6 sessions for $129 to none. The preview does warn of that loss.

**2. A session's reason puts them at an activity that isn't happening.**

- Input: add Cook the Friday Dinner and then Climbing Buddies, both from 5 March. Block 5 March, so that neither can be done. In Our plan, open Climbing's dates.
- Right answer: 26 March doesn't say that they're at Cooking. README.md says that a reason "names the activity that they're at instead", and they're at nothing that evening. Cooking's own card says "This start can't be done", the agenda is empty, and the calendar has no outing that day.
- What it did: 26 March says "Missed: you're at Cook the Friday Dinner".

### For the owner to decide

README.md allows the first two, and says nothing of the third, so none is counted as a bug. All three were tried.

- **A late swap counts a makeup that they were never sent to.** Add Side-by-Side Swimming from 25 March. On 29 March, swap the stint of 9 March so that it ends on 25 March. The missed session becomes "Made up on Sat 27 Mar at 8am", which had passed and was never on the agenda. The plan keeps 6 sessions where they'll have had 5, and nothing lets them say that they didn't go.
- **A course that comes back counts a compulsory session that they were never sent to.** Press 14/14, add Learn to Sail a Dinghy from 16 May, and block 23 May, which empties the agenda. Clear that day on 17 May. The plan has 4 sessions for $380, with 16 May as "Together", and sends them on 23 May to a course whose first capsize drill they missed.
- **In high-contrast mode, the overview's timeline is blank.** With forced colours on, its bands and its dots vanish, as does all of its key but "Missed". The calendar's days away and days of recovery look alike.
