# Activities Around the Roster

A directory of classes, clubs and events for a parent who flies in and out of work, ranked by the sessions that they'd really be home to share with their child. The town, its school terms and its 21 activities are made up. It's one web page with no server, and what you enter stays in your browser.

It's written in Stet, whose pages are experimental. This one has only been tried in Chromium.

## Using it

1. Change the example under **Your family** to your own roster, flights, recovery days and school hours.
2. **Activities** ranks what fits, by sessions together or by cost per session, and says why the rest was dropped. Open one to compare its start dates and see what happens at each session.
3. **Calendar and swaps** lets you move a stint or give it away, and shows what that would change before you save it.
4. **Our plan** keeps the activities that you've added, points out clashes, and downloads the outings for your calendar.

To run it, you need Node 22.15 or later, and Chromium for some of the tests.

    stet run --watch    # serves it at http://127.0.0.1:8080
    stet test           # runs the tests
    stet prove          # proves the claims
    stet release        # writes the site to site/dist

## The rules

These three are from [SPEC.md](SPEC.md).

- A session counts only if both are free for all of it, including travel.
- An activity is dropped if a compulsory session can't be attended.
- Swapping one work stint changes those dates alone, and never shifts the rest of the roster.

Where the spec is silent, the page decides as follows.

- **Time away** runs from leaving the house for the airport to walking back in. Recovery days are whole days after the day of landing, and the rest of that day goes with them. With none, the worker is free on getting home.
- **Every outing starts and ends at home,** so the child comes home from school first. School keeps the town's terms. Public holidays and clock changes are ignored, but nothing runs from 24 December to 1 January.
- **Starts** are looked for from tomorrow, for 6, 13 or 26 weeks, and a course is counted to its end. The best start shares the most sessions, then costs the least, then comes first. An activity is dropped if every start misses a compulsory session or has nothing to share.
- **A makeup** counts as a session together. It comes after the session that it replaces, and a compulsory session can't be made up.
- **Cost per session** is all that's paid, less refunds, over the sessions together. The child going alone isn't counted.
- **A swapped stint** keeps the usual flight times, lasts at most 90 days, and starts within six months of its usual date. If it runs into another, the worker is away for both. If the pattern is changed so that the stint no longer exists, the swap isn't counted, and the page says so.
- **In the plan,** sessions that clash are both named and left out of the count, though not out of the cost. If both are compulsory, the rest of those two courses isn't counted either, until one is moved or removed. Each activity's own figures take no account of the others. A course whose compulsory session is lost stays on show, but is left out of the totals.

## What's proved

These hold for any family and any activity, whenever the calculation finishes without a panic. The claims are in site/src/rules.

- A session is marked as one that they can go to exactly when no stint, recovery time or school day takes a minute of it, or of the trips there and back.
- No ranked activity has a compulsory session that they'd miss, or counts a session or a makeup that they can't both go to. An activity is only dropped if none of the starts that were found is possible.
- A swap leaves every other stint's dates as they were, and nobody gains or loses a minute at home outside its old and new dates and their recovery time.
- Makeups stay within the policy's number and weeks, none is used twice, and none stands in for a compulsory session.
- Of the starts that were found, no possible one beats the best. The ranking is in order, and keeps just the activities that it was given with enough sessions.
- Cost per session is the bill over the sessions shared, to the nearest cent. A refund is never more than the fee.
- The calendar calls a day "home" exactly when all of it is free, and the plan never counts outings for two activities at once.

## What's only tested

- The dates and times that those proofs start from: which days the pattern flies out, when a stint or a school day begins and ends, the terms, and each activity's start dates, sessions and makeup times.
- That makeups are placed so as to get the most of them, and the size of a refund. A slow model checks these and the busy times, minute by minute, for generated families (site/src/catalogue/model.tests).
- Everything on the screen: the figures, timelines and calendar, the search, the reasons for dropping, the swap preview, the plan's outings and totals, saving and the calendar file. That file hasn't been opened in a real calendar app.

## The code

In site/src, rules/ has the rules as plain functions, catalogue/ has the activities, state/ has what's saved or chosen, and views/ draws it.

The page uses Stet's look, icons, dialogs, tabs, toasts and tooltips, and extra/data_table for its two tables. The ranked list is cards and not a data table, since each is built round a timeline and its order has to be the proved one. The filters are the browser's own selects and slider: their lists are too short for a combobox or a menu, and the slider has only one thumb. Removing from the plan has a toast with Undo, so there's no history for extra/undo to keep.
