# Activities Around the Roster

A directory of classes, clubs and events for a parent who flies in and out of work, ranked by the sessions that they'd really be home to share with their child. The town, its school terms and its 21 activities are made up. It's one web page with no server, and what you enter stays in your browser.

It's written in Stet, whose pages are experimental. This one has only been tried in Chromium.

## Using it

1. Change the example under **Your family** to your own roster, flights, recovery days and school hours.
2. **Activities** ranks what fits, by sessions together or by cost per session, and says why the rest was dropped. Open one to compare its start dates, see what happens at each session, and see what it would do to your plan.
3. **Calendar and swaps** lets you move a stint or give it away, and shows what that would change before you save it. You can also block out a day that's spoken for, such as a wedding.
4. **Our plan** keeps the activities that you've added, favourite first, settles their clashes in that order, and downloads the outings for your calendar. Put a course up or down with its buttons, or drag it by its handle. Moving a course or removing it can be undone.

To run it, you need Node 22.15 or later, and Chromium for some of the tests.

    stet run --watch    # serves it at http://127.0.0.1:8080
    stet test           # runs the tests
    stet prove          # proves the claims
    stet release        # writes the site to site/dist

## The rules

These three are from [SPEC.md](SPEC.md).

- A session counts only if both are free for all of it, including travel.
- An activity is dropped if a compulsory session can't be attended.
- Swapping one work stint changes those dates alone, and never shifts the rest of the roster.

These always hold too.

- The plan never has them at two activities at once, or counts a course without all its compulsory sessions.
- What the page says the plan would become, before adding, moving or swapping, is what it becomes.
- Only a swap changes what happened at a session that had started, while its course stays in the plan. There's one exception. A past session that they never went to, because its course couldn't be done, may become missed when that course comes back, if an outing has had its time.
- Changing the family's details never changes whether they could go to a session that had already started.
- A session still to come counts only if both are free for all of it, travel included, by today's details.
- Undo gives back the plan that they had.
- A swap that's put straight back leaves the plan with the outings and the totals that it had, unless it replaced a forgotten swap (see Limits).
- A course never takes time from another for an outing that the plan never had.
- The plan never sends them out on a day that they've blocked. A session that had started before the day was blocked stays as it was, since only a swap changes that.

### Settling clashes

Outings clash when their door-to-door times overlap. Time is handed out in three rounds, each in order of preference.

1. Compulsory sessions. A course gets all of its own, or is left out and takes no time from any other.
2. The other sessions, wherever the time is still free.
3. Makeups. Each missed session, in date order, takes the earliest that its policy allows and that's still free.

- **The order** is saved. A new course goes last, and a move keeps its place. A plan that was saved with no order opens earliest start first.
- **A session that gives way** is missed like any other, and its reason names the activity that they're at instead. If the roster or school would have kept them from it anyway, that's the reason.
- **Makeups that give way** are spoken of when the course has fewer sessions for it. Its card gives each one that would have been another session, and the activity that has the time. A preview names that activity for a course that would lose sessions. If none is left, the course has nothing to share.
- **A course that's left out,** or has nothing to share, stays on show with the reason. It costs nothing, has no outings, and comes back by itself when there's room. A course that loses a compulsory session leaves the totals even after it has begun. So does one whose start is no longer in the timetable.
- **What has started stays settled.** A change of order, of details or of courses settles only what's still to come. An outing that's under way keeps its time while its course is in the plan. A session that passes while a clash has left its course out stays missed, even if its own time was free.
- **A late swap never takes time from one course for another.** So a session that had given way stays missed, even if the swap clears its clash. A past session or makeup that the swap opens up gets only time that nothing else had, even if the same swap does away with the outing that had it. Today's order decides between two of those.
- **A course whose compulsory session is lost to the roster or to school** still shows the sessions that they could go to, in the time that the plan's outings leave. They take no time from any course, even one that can't be done either, and once started they're shown as they were. They count if it comes back, except for one whose time an outing has had since.
- **"Best with our plan"** is marked once the plan holds another activity. Of the starts at which the course would have something to share, it gives the plan the most sessions, then the lowest total, then comes first. Details open on it from the directory. If there's none, or the activity is already planned, they open on its own best start.
- **The directory's** ranking, figures and best starts take no account of the plan, and nor do the details of a start that isn't planned. A card names the other activities whose planned outings its best start would clash with.

### Blocked days

- **A date can be blocked out** from today to 365 days ahead, with an optional note of up to 40 characters. Anything else is refused with a message. Characters are counted as they're seen, so an emoji is one, and spaces at either end are dropped. Blocking a date again replaces its note.
- **They're saved,** and outlast swaps and changes of roster. They're listed earliest first until they're cleared, even once they've passed.
- **Both are busy from midnight to midnight,** for the directory and the plan alike. So an outing that would get home after midnight is missed if the next day is blocked.
- **A session then is missed like any other,** so the policy may make it up or refund it, and no makeup is taken then. Its reason is "the day is blocked out", with the note, unless the roster or school would have kept them from it anyway. In settling clashes, a blocked day counts as the roster and school do.
- **Blocking, clearing and a new note apply from the moment that they're made,** like a change under Your family. Blocking today leaves a session that has started, and clearing a day doesn't bring back one that it took, or change its reason. A late swap goes by the days that were blocked when each session started.
- **A dropped activity blames blocked days** exactly when it would have a start without them, even if all that they take is its makeups.
- **The calendar marks the days that are on the list** with stripes and a sign, and its label gives the note. The overview's count of days and weekends at home takes no account of them.
- **If blocking or clearing a day changes the plan,** a toast gives its sessions and cost, even if only a date has moved.

### The rest

Where the spec is silent, the page decides as follows.

- **Time away** runs from leaving the house for the airport to walking back in. Recovery days are whole days after the day of landing, and the rest of that day goes with them. With none, the worker is free on getting home.
- **Every outing starts and ends at home,** so the child comes home from school first. School keeps the town's terms. Public holidays and clock changes are ignored, but nothing runs from 24 December to 1 January.
- **Starts** are looked for from tomorrow, for 6, 13 or 26 weeks, and a course is counted to its end. A holiday course never starts in December, since Christmas would cut it in two. The best start shares the most sessions, then costs the least, then comes first. An activity is dropped if every start misses a compulsory session or has nothing to share.
- **A start that's today or earlier** can't be added or moved to, though Undo can bring one back. If it was chosen in details that are still open, and isn't the planned one, they go to the start that they'd now open on from the directory.
- **A makeup** counts as a session together. It comes after the session that it replaces, and a compulsory session can't be made up.
- **Cost per session** is all that's paid, less refunds, over the sessions together. The child going alone isn't counted.
- **A swapped stint** keeps the usual flight times, lasts at most 90 days, and starts within six months (183 days) of its usual date. If it runs into another, the worker is away for both, but is home between a landing and a later flight on one day if there's time. If the pattern is changed so that the stint no longer exists, the swap isn't counted from then on, and the page says so.
- **A change under Your family** applies from the moment that it's made. In the plan, each session and makeup goes by the details that stood when it started, and one that starts in the minute of the change has started. A makeup that's still owed goes by the new details, and those already taken count towards the limit. The directory goes by today's details alone.
- **A swap that's entered late** changes sessions that have passed, wherever the pattern of the time flew out on that stint's usual day. So does putting it back. Forgetting a swap whose stint has gone changes nothing that had started.
- **The list of stints** has each one that the calendar goes by in the months shown, with the swap that counts for it, and no other. That includes one that was under way on the day of a change, with its travel and recovery. Those that today's roster doesn't have, or has with another swap, come under "Before the roster changed".
- **The calendar and the timelines** draw each time by its own details. A day is called "Roster changed" if a change during it would give it another name. A change from before any course in the plan began is drawn as if it had always been so.
- **Undo** after a move or a removal brings the course back with its past and its place, unless the plan has a start for it that was chosen since. That choice stands, even if it's the same date again. So does a place that was chosen after a move, and another course's session that started before the Undo.

## Limits

- **A change never reaches back.** The page can't know whether it's new or corrects an old mistake, so a session that was judged by wrong details stays that way. Only a swap changes the past, so a day has to be blocked before its sessions start. Nor can it know where they really went, so a clash that has passed stays as the plan had it.
- **The plan can count a session that it never sent them to.** A late swap counts a past makeup that it opens up, and a course that comes back counts the sessions that went by while it couldn't be done, even a compulsory one. There's no way to say that they didn't go.
- **The totals aren't a record of what's been paid.** A course that has begun leaves them, fee and all, if it loses a compulsory session. A finished course stays in them until it's moved or removed, which drops its past.
- **A forgotten swap can count for just part of a stint,** if the roster was changed and changed back while that stint was under way, or between its usual dates and its new ones. The stint is then listed both ways. Swapping either row, or putting it back, replaces both, so the forgotten swap is lost.
- **The device's clock says what has started.** If it's put back, or taken to an earlier time zone, the old details and what was settled hold until it reaches the time of the last change, or until the next change is made.
- **An activity has one start in the plan at most,** so next term's course can't be planned beside this term's. A past start can't be picked, so a course that has begun is gone once its Undo is, after about ten seconds.
- **The calendar file doesn't remove outings imported earlier,** so it's best kept in a calendar of its own that's replaced each time. The page says so beside the download.
- **In high-contrast mode the overview's timeline is blank,** and the calendar's days away look like its days of recovery.

## What's proved

These hold for any family and any activity, and each session goes by the details of its own time. The claims are in site/src/rules.

**The roster and school**

- The pattern flies out on the day that was entered and every whole turn from it, and on no other. Stints, recovery time and school days begin and end at the right minutes.
- A moved stint is worked at its new dates, and one that's given away isn't worked. Every other stint's dates stay as they were, and nobody gains or loses a minute at home outside the old and new dates and their recovery time.
- New dates are accepted exactly when they're within the limits above. The swaps that no longer have a stint are all found.
- The list of stints has each one whose usual or new dates touch a day shown, by the details of that day, with the swap that they had for it. It has no other, apart from one whose travel or recovery falls on such a day.
- The calendar calls a day "home" exactly when the worker is home and rested for all of it, whether or not it's blocked. The overview counts just such days, by today's details. A day that's called "away" or "recovering" has no free minute. A flight is only shown on its own day.

**Blocked days**

- A date and a note are accepted exactly when they're within the limits above. The list has each blocked day once, with its note, earliest first.
- No outing that's still to start has a minute on a blocked day, travel included, unless the device's clock has been put back to before the last change.
- To save space, the page drops far-off blocked days from its copies of earlier details. That changes no session's outcome or reason.

**Changes and Undo**

- A change leaves the details of every minute so far as they were, and gives every later minute the new ones. The blocked days are among those details.
- So, clashes aside, a session that had started keeps its time, and whether they could go, or why not. A session or a makeup that's still to come is only shared if the new details allow it.
- A swap applies to the past too, wherever the pattern of the time had its stint. It alters no other stint and no blocked day. Forgetting a swap whose stint has gone alters no stint at any time.
- Undo straight after a move or a removal brings back the course's start date. Once another start has been chosen, Undo leaves that as it is. No move, removal or Undo touches another activity's start or place.
- Picking a start that's today or earlier changes nothing, and any later start is taken.
- A new course goes last, a move keeps its place, and Undo of a removal brings the place back. The plan lists its courses by their places.

**A course**

- Terms are four of ten weeks, two weeks apart, from the first Monday in February.
- The starts are just the days in the window on which the activity takes members. Its sessions are at the timetable's times, none is in a break, and none is skipped.
- A session is marked as one that they can go to exactly when no stint, recovery time, school day or blocked day takes a minute of it, or of the trips there and back, and it wasn't lost in a clash.
- The check on whether they're free names what's in the way: first time away, then school, then recovery, and last a blocked day, with its note. That each session is then given that reason is only tested.
- A makeup is on the policy's weekday, at its time, on a day when the activity runs, and they can both go. It isn't one that was lost in a clash. Makeups stay within the policy's number and weeks, none is used twice, and none stands in for a compulsory session. No other way of handing them out in date order would give more.
- The bill is the fee and the visits, less the refund that the policy promises, which is never more than the fee. Cost per session is that over the sessions shared, to the nearest cent.

**The directory**

- Each activity is either a match or dropped, and never both. It's dropped exactly when no start in the window is possible. Time away, recovery or school is blamed only if that's the reason for one of its missed sessions. Blocked days are blamed exactly when it would have a start without them. A later start that's suggested is the first that works.
- No match has a compulsory session that they'd miss, or counts a session or a makeup that they can't both go to.
- No possible start beats the best, and of equals it's the first. The ranking is in order, and leaves out just the matches with too few sessions.
- A swap's preview lists just the activities whose sessions together differ between the directory before and the directory after.

**The plan**

- Each activity that was picked is either booked from a start that it really offers, or found to have lost that start.
- It has one outing for each shared session of a course that can be done, and no other. Each includes all the travel, and both are free for all of it.
- No two activities' outings overlap, door to door. A course that has any outing has one for each of its compulsory sessions.
- When nothing clashes or has clashed, each course has just what it would have alone: the same sessions, makeups, reasons and bill. Two courses clash if they'd overlap with each going as it would alone. A past clash counts even if it came from a swap that has since been put back.
- If the roster, school or a blocked day has taken one course's compulsory session, and the rest have never clashed, each of the rest still has what it would alone. The exception is that course's outings that the record of the past has kept, which hold their time.
- The record of the past keeps each outing of a counted course that has started, and starts keeping nothing else. It has nothing that's still to come.
- It has as lost every other session and makeup so far that was lost in a clash, or that another course's outing was in the way of, whether or not it was wanted. Each stays missed, whatever then happens to the roster, the order or the other courses. A course that can't be done may still show one, but never counts it.
- The totals are the sessions and the bills of the courses that can be done, and of no others.
- "Best with our plan" follows the rule above, going by the figures for each start. A card's list of clashes has just the other activities whose outings overlap its own.

### Where the proofs stop

- They're about calculations that finish without a panic. One that reaches outside the years 0 to 9999 may panic.
- They end at the rules' functions. No claim says that the page passes them the right family, time, window or stint, or shows or downloads what they return.
- A day's month and date come from Stet's `time` library.
- Once anything in the plan clashes or has clashed, they say that the settled plan can be kept, and not who gets the time. A plan that gave up every session at its first clash would meet them, so the three rounds are only tested.
- A clash is between two activities. That an activity's makeup can't overlap one of its own sessions is only tested, for this catalogue.

## What's only tested

- That the claims say the right thing. An almanac, written apart from the rules, checks the terms and every start and session of the catalogue for 28 years (site/src/catalogue/almanac.tests). A slow model checks every start, the directory and the plan's outings minute by minute for generated families and blocked days, and tries makeups in every order (model.tests, beside it). It also checks each course as the details are changed.
- Who gets the time in the three rounds, which activity a reason names, and which lost makeups are spoken of. That nothing gives way to an outing which the plan never had. That an outing which has started stays, and that a course with no clash keeps its figures while others clash. A second model checks these through months of generated changes, with days blocked and cleared (settling.tests).
- The rule for a late swap, and that a swap which is put straight back leaves the plan as it was. Both are tried on every stint so far, in generated plans.
- Putting a course up or down, and the order of a plan that was saved with none. That the past is noted before every change, and that a preview is what the plan becomes.
- That a makeup which was taken stays with its session after a change, that Undo brings back a course's past, and that several steps can be undone in turn.
- The count of weekends at home, that every flight is shown, and which name is given to a day that isn't "home".
- Everything on the screen: the form, the window of starts, the search, the figures, timelines and calendar, why a course is left out, what the previews and the toasts say of the plan, which day a form or a button blocks or clears, which start the details show, which heading a stint is listed under and that it's there only once, and which stint a swap is saved under.
- Saving, and the calendar file: which outings go into it, and its text. That file hasn't been opened in a real calendar app.

The limits on what's typed or was saved, such as 1 to 90 days away, are checked as the page runs. If the saved family or plan breaks one, the page says that it couldn't be read.

## The code

In site/src, rules/ has the rules as plain functions, catalogue/ has the activities, state/ has what's saved or chosen, and views/ draws it. The plan is settled afresh each time by rules/settling.stet, around what rules/past.stet has noted of the sessions that had started. rules/no_clash.stet has only the proof that settling changes nothing when nothing clashes.

The page uses Stet's look, icons, dialogs, tabs, toasts and tooltips, extra/data_table for its two tables, and extra/sortable for the plan's order. The ranked list is cards and not a data table, since each is built round a timeline and its order has to be the proved one. The blocked days are a plain list, like the stints beside them, since they have one order and no columns. The filters are the browser's own selects and slider: their lists are too short for a combobox or a menu, and the slider has only one thumb. Each move or removal has a toast with its own Undo, so there's no history for extra/undo to keep.
