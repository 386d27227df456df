# Activities Around the Roster

This page helps a parent who flies in and out of work to find something regular to do with their child. It ranks a town's classes, clubs and events by the sessions that they could really share, finds the best date to start each one, and adds up a plan of those that they choose.

The town, its school terms and its 21 activities are made up. There's no server, and what you enter stays in your browser. The page is written in Stet, whose pages are experimental, and it has only been tried in Chromium.

## Running it

You need Stet and Node 22.15 or later. Some of the tests also need Chromium.

    stet run --watch    # serves the page at http://127.0.0.1:8080
    stet test           # runs the tests
    stet prove          # proves the claims
    stet release        # writes the site to site/dist

## An example

This assumes that today is **Monday 1 March 2027**, since the page goes by your device's date. It opens on an example family, in which Dad works 14 days away and has 7 at home, and Mia is at school.

1. Under **Activities**, open **Pottery for Two**. It opens on its best start, Saturday 27 March, with 5 of its 8 sessions together for $240. Press **Add to our plan**, and then **Close**.
2. Do the same for **Stargazing Nights**, which has 3 of 3 from Friday 5 March for $72.
3. Open **Our plan**. It says "8 sessions together, for $312 in all", and lists them.

| Activity | Days together | Cost |
|-|-|-|
| Pottery for Two | 27 March, 8 May and 29 May, and on 9 May and 30 May in place of two that Dad misses | $240 |
| Stargazing Nights | 5 March, 26 March and 16 April | $72 |

On any other date, this command takes the same steps in a test browser whose clock says 1 March 2027. It prints `["8 sessions", "$312"]`, and then the page as text.

    stet eval site/src/app.stet <<'END'
    tab = open_tab("/"); plan(tab, "Pottery for Two"); plan(tab, "Stargazing Nights"); tab.click("Our plan"); totals(tab)
    END

## The words that it uses

- A **stint** is one spell away at work. The **roster** is their repeating pattern, and a **swap** moves one stint or gives it away. A swap is **late** if it's entered after its dates have begun.
- The family's **details** are its roster, flights, recovery days, school hours, extra travel and **blocked days**, which are days that are spoken for, such as a wedding.
- A **course** is an activity from one start date. Its first sessions may be **compulsory**.
- A **makeup** is a spare session that some activities offer in place of a missed one. Others refund it.
- An **outing** is a session or a makeup that the plan sends them to, from leaving the house to walking back in.
- Two courses **clash** when they want the same time, travel included, and one of them then **gives way**.
- A course is **ruled out** if the roster, school or a blocked day takes a compulsory session, and the page then says that it can't be done. It's **left out** if a clash takes one, and it has **nothing to share** if no session is left. Any other course **counts** in the plan.

## Using it for your own family

- Enter your details under **Your family**.
- **Activities** ranks what fits, by sessions together or by cost per session, and says why the rest was dropped. Open one to compare its starts, and to see what it would do to your plan.
- **Calendar and swaps** lets you block a day or swap a stint, and shows what a swap would change before you save it.
- **Our plan** lists your courses with the favourite first. You can drag them or use their buttons to change the order, and download the outings for your calendar. Moving a course to another start, or removing it, can be undone.

## What's proved, and what's only tested

Stet's prover has shown that these hold for any family and any activity, with each session judged by the details of its own time. `stet prove --list-claims` prints the exact claims.

- **Time.** The pattern, the terms, stints, recovery and school days fall where the rules below say. A swap changes no minute outside its old and new dates and their recovery time. New dates, blocked days and notes are accepted exactly when they're within their limits.
- **A course.** Its starts and sessions are just the timetable's. Clashes aside, they can go to a session exactly when both are free for it and the trips. Its makeups keep to the policy, and no other way of handing them out in date order gives more. Its bill and its cost per session follow the rules below.
- **The directory.** An activity is dropped exactly when no start is possible. No match misses a compulsory session, no start beats the best, and the ranking is in order and omits just the matches with too few sessions. A dropped activity blames only the reasons that its sessions were given, or blocked days exactly when it would have a start without them. A later start that it suggests is the first that works. A swap's preview lists just the activities whose sessions differ.
- **The plan.** It has one outing for each shared session of a course that counts, and its totals are those of just such courses. Both are free for each outing, no two activities' outings overlap, and a course with any outing has all its compulsory ones. No outing that's still to start touches a blocked day, unless the clock has been put back.
- **Clashes.** When nothing clashes or has clashed, each course has just what it would have alone. If one course is ruled out and the rest have never clashed, they still do, unless they overlap an outing that it has already had. Each time that a course gives way, it ends up clear of the time that's been handed to others so far. That includes a ruled-out course, except for the sessions and makeups that it showed as they started. A card names just the activities that it would clash with, and "Best with our plan" is the best by each start's figures.
- **The past.** A change of details alters no minute so far, and so, clashes aside, no session that had started. Nor does dropping far-off blocked days from the saved copies of old details. A swap alters no other stint at any time, and forgetting a swap alters none at all. The record of the past keeps each outing that has started, and a past time that a course has lost is never counted for it again.
- **Choices.** A start that's today or earlier is refused, and any later one is taken. A new course goes last, and a move keeps its place. Undo brings back a start and a place, never overrides a later choice, and touches no other activity.
- **The calendar.** A day is called "home" exactly when the worker is home and rested for all of it, and the overview counts just such days. A day that's called "away" or "recovering" has no free minute, and a flight is only shown on its own day. The list of stints has those that the calendar goes by, and no other. The list of blocked days has each once, in order, and every swap that has lost its stint is found.

The proofs end at the rules' functions, so none says that the page gives them the right family or time, or shows what they return. They're about calculations that finish, and one outside the years 0 to 9999 may panic. They trust Stet's `time` library for dates. Once anything clashes, they say that the plan can be kept, and not who gets the time: a plan that gave up every session at its first clash would meet them.

These are only tested.

- Who gets the time in a clash, which reason a session is given, and which lost makeups are spoken of.
- That an outing which has started stays, that a makeup which was taken stays with its session, that nothing gives way to an outing which the plan never had, and that a course with no clash keeps its figures while others clash.
- Late swaps, putting a swap back, changing the order, undoing several steps, and that Undo brings back a course's past.
- That the past is noted before every change, and that a preview is what the plan becomes.
- That a makeup can't overlap a session of its own activity, in this catalogue.
- Everything on the screen, including the count of weekends, that every flight is shown, the names of days other than "home", and that a stint is listed once, under the right heading.
- Saving, and the calendar file, which hasn't been opened in a real calendar app.

The tests also check that the claims say the right thing. An almanac checks every term and session for 28 years, one slow model checks generated families minute by minute, and another checks clashes through months of generated changes.

Limits such as 1 to 90 days away are checked as the page runs. If a saved family or plan breaks one, the page says that it couldn't be read.

## The rules

These always hold. The first three are from [SPEC.md](SPEC.md).

- A session counts only if both are free for all of it, including travel. One that's still to come goes by today's details, so the plan never sends them out on a day that they've blocked.
- An activity is dropped if a compulsory session can't be attended, and the plan never counts a course without all of them.
- Swapping one stint changes those dates alone, and never shifts the rest of the roster.
- The plan never has them at two activities at once, and a course never takes time from another for an outing that the plan never had.
- What the page says the plan would become, before adding, moving or swapping, is what it becomes.
- Only a swap changes what happened at a session that had started, while its course stays in the plan. The one exception is a past session that they never went to, because its course didn't count. It may become missed when that course comes back, if an outing has had its time. Even then, a change of details never alters whether they were free for it.
- Undo gives back the plan that they had.
- A swap that's put straight back leaves the plan with the outings and the totals that it had, unless it replaced a forgotten swap (see Limits).

### Time away and school

- Time away runs from leaving the house for the airport to walking back in. Recovery days are whole days after the day of landing, and the rest of that day goes with them. With none, the worker is free on getting home.
- Every outing starts and ends at home, so the child comes home from school first.
- There are four school terms of ten weeks, two weeks apart, from the first Monday in February. Public holidays and clock changes are ignored, but nothing runs from 24 December to 1 January.
- A missed session's reason is the first of these that applies: time away, school, recovery, a blocked day with its note, and a clash with the activity that they're at instead.

### Courses and the directory

- Starts are looked for from tomorrow, for 6, 13 or 26 weeks, and a course is counted to its end. A holiday course never starts in December, since Christmas would cut it in two.
- The best start shares the most sessions, then costs the least, then comes first.
- An activity is dropped if every start misses a compulsory session or has nothing to share. It blames blocked days exactly when it would have a start without them, even if all that they take is its makeups.
- A makeup counts as a session together. Each missed session, in date order, takes the earliest later makeup that its policy allows and that's still free. A compulsory session can't be made up.
- The bill is the fee and the visits, less any refund, which is never more than the fee. Cost per session is that over the sessions together, to the nearest cent. The child going alone isn't counted.
- The directory's ranking, figures and best starts go by today's details and take no account of the plan, and nor do the sessions that are shown for a start that isn't planned. A card names the other activities whose outings its best start would clash with.

### The plan and its clashes

Time is handed out in three rounds, and each goes through the courses with the favourite first.

1. Compulsory sessions come first. A course gets all of its own, or is left out and takes no time from any other.
2. The other sessions get whatever time is still free.
3. Makeups get what's left.

- The order is saved. A new course goes last, and a move keeps its place. A plan that was saved with no order opens with the earliest start first.
- A session that gives way, or falls on a blocked day, is missed like any other, so the policy may make it up or refund it.
- Makeups that give way are spoken of when the course has fewer sessions for it. Its card gives each one that would have been another session, and the activity that has the time. A preview names that activity for a course that would lose sessions.
- A course that doesn't count stays on show with the reason. It costs nothing, has no outings, and comes back by itself when it can. One whose start is no longer in the timetable leaves the totals too.
- A ruled-out course still shows the sessions that they could go to, in the time that the plan's outings leave. They take no time from any course, even another that's ruled out. Once started, they're shown as they were, and they count if it comes back, with the exception above.
- "Best with our plan" is marked once the plan holds another activity. Of the starts at which the course would have something to share, it gives the plan the most sessions, then the lowest total, then comes first. An activity opens on it from the directory, or on its own best start if there's none or it's already planned.
- A start that's today or earlier can't be added or moved to, though Undo can bring one back. An activity that was left open on such a start goes to the one that it would now open on, unless it's the planned one.
- Undo brings a course back with its past and its place, unless the plan has a start for it that was chosen since, even the same date again. A place that was chosen after a move stands too, and so does another course's session that started before the Undo.

### Changes and the past

- A change of details, of order or of courses applies from the moment that it's made. Each session and makeup goes by what stood when it started, and one that starts in the minute of the change has started. So blocking today leaves a session that has begun, and clearing a day or changing its note does nothing to one that it took.
- A makeup that's still owed goes by the new details, and those already taken count towards the limit.
- An outing that's under way keeps its time while its course is in the plan. A session that passes while its course is left out stays missed, even if its own time was free.
- A late swap, or putting it back, changes sessions that have passed, wherever the pattern of the time flew out on that stint's usual day. It goes by the days that were blocked when each session started.
- A late swap never takes time from one course for another, so a session that had given way stays missed. A past session or makeup that it opens up gets only time that nothing else had, even if the same swap does away with the outing that had it. Today's order decides between two of those.

### Swaps, blocked days and the calendar

- A swapped stint keeps the usual flight times, lasts at most 90 days, and starts within 183 days of its usual date. If it runs into another, the worker is away for both, but is home between a landing and a later flight on one day if there's time.
- If a new pattern no longer has a swap's stint, the swap isn't counted from then on, and the page says so. It can then be forgotten, which changes nothing that had started.
- A day can be blocked from today to 365 days ahead, with an optional note of up to 40 characters. Anything else is refused with a message. An emoji is one character, and spaces at either end are dropped. Blocking a day again replaces its note.
- Both are busy on a blocked day from midnight to midnight, so an outing that would get home after midnight is missed if the next day is blocked.
- Blocked days are saved, and outlast swaps and changes of roster. Until they're cleared, even once they've passed, they're listed earliest first, and the calendar marks them with stripes, a sign and their note. The overview's days and weekends at home take no account of them.
- If blocking or clearing a day changes the plan, a message gives its sessions and cost, even if only a date has moved.
- The calendar and the timelines draw each time by its own details. A day is called "Roster changed" if a change during it would give it another name. A change from before any planned course began is drawn as if it had always been so.
- The list of stints has each one that the calendar goes by in the months shown, with the swap that counts for it. That includes one that was under way on the day of a change, with its travel and recovery. Those that today's roster doesn't have, or has with another swap, come under "Before the roster changed".

## Limits

- **A change never reaches back.** The page can't know whether it corrects an old mistake, so a session that was judged by wrong details stays that way, and a day has to be blocked before its sessions start. Nor can it know where they really went, so a clash that has passed stays as the plan had it.
- **The plan can count a session that it never sent them to.** A late swap counts a past makeup that it opens up, and a course that comes back counts the sessions that went by while it was ruled out, even a compulsory one. There's no way to say that they didn't go.
- **The totals aren't a record of what's been paid.** A course that has begun leaves them, fee and all, if it loses a compulsory session. A finished course stays in them until it's moved or removed, which drops its past.
- **A forgotten swap can count for just part of a stint,** if the roster was changed and changed back while that stint was under way, or between its usual dates and its new ones. The stint is then listed both ways. Swapping either row, or putting it back, replaces both, so the forgotten swap is lost.
- **The device's clock says what has started.** If it's put back, or taken to an earlier time zone, the old details and what was settled hold until it reaches the time of the last change, or until the next change is made.
- **An activity has one start in the plan at most,** so next term's course can't be planned beside this term's. A course that has begun is gone once its Undo is, after about ten seconds, since a past start can't be picked.
- **The calendar file doesn't remove outings imported earlier,** so it's best kept in a calendar of its own that's replaced each time. The page says so beside the download.
- **In high-contrast mode the overview's timeline is blank,** and the calendar's days away look like its days of recovery.

## The code

Everything is in site/src. rules/ has the rules as plain functions, catalogue/ has the activities, state/ has what's saved or chosen, and views/ draws it. wording.stet and fate_wording.stet put the answers into words.

| To change | Look in rules/ at |
|-|-|
| When the two of them are free | roster, school, blocks and family, and history for how those stood at each minute |
| How one course would go, and its `Standing`, which says whether it counts | enrolment, which builds on activity, timetable and terms |
| The directory | ranking, and setbacks for why an activity was dropped |
| What was picked, its order, and Undo | choices |
| The plan's courses, outings and totals | plan, which builds on booking and outing |
| Who gets the time | settling, which builds on clashes |
| What had started | past for the record and what it spares a course, and noting for how it's kept up |
| What the cards and previews report | fate, forecast and directory_changes |
| Swaps and the calendar | swaps for new dates, turns for the list of stints, and days |

The plan isn't saved as it's settled. It's worked out afresh each time from the choices, the history of the details and the record of the past.

A claim stays on the function that it's about. Every `proof fn` is in rules/proofs/, in the file that's named for its module, so that the working code can be read without them. The spec functions that were written for those proofs are there too. Spec functions and the slow models repeat the code on purpose, so don't merge them with it.

Tests are beside what they test, and the page's tests share views/helpers.tests. In catalogue/, almanac.tests and model.tests check single courses. life.tests drives a plan through months of changes, and settling.tests checks it against the rules and settling_model.tests.

The page uses Stet's look, icons, dialogs, tabs, toasts and tooltips, extra/data_table for its two tables, and extra/sortable for the plan's order. The ranked list is cards and not a data table, since each is built round a timeline and its order has to be the proved one. The blocked days and the stints are plain lists, since they have one order and no columns. The filters are the browser's own selects and slider, since their lists are too short for a combobox or a menu, and the slider has only one thumb. Each move or removal has a toast with its own Undo, so there's no history for extra/undo to keep.
