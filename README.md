# Kitchen Pass on Friday

A restaurant's kitchen screen, on which an expediter practices a dinner service. It times each dish
backward so that a table's plates finish together, and replans as the grill fills and food comes
back. It's a web page with no server, written in Stet, whose pages are experimental.

    stet run --watch    # serves it at http://127.0.0.1:8080, and needs Node 22.15 or later
    stet prove          # proves the claims
    stet test           # runs the tests, a few of them in Chromium. --scripts adds those in test/
    stet release        # writes the site to site/dist

## How to use it

Choose an evening and press Start. The cooks follow the plan, and you make the calls, even while
the clock is paused. P pauses, N goes on a minute, and ? explains the scoring.

- **Rush** one table at a time, from its ticket. The button says how many minutes that would save.
  Its tip adds up what that costs the others, counting each table's most delayed course. It also
  warns of the plates that it would spoil.
- **Hold** a table of slow eaters, and the plan allows three more minutes for its starters. Everything
  that hasn't started is replanned, so its mains may move by more or less than that, stay, or even
  come sooner. The tip gives their time now and just after the press, which later minutes may change.
  A second press lifts the hold. An open tip closes if the clock makes it untrue.
- **Fire** a dish that hasn't started, by pressing its planned time on the ticket. It starts then.
- **Drop** a dish by pressing it, at a station or on the pass. It's made again.
- **Send** plates ahead of their companions. One that waits seven minutes is cold, and comes back.
- **Sell out** of a dish. What's cooking is still served, and other guests choose again.

The closing report shows which station held up each table, and what the same evening would have
scored with no calls. Best scores are kept in the browser.

A table is on time only if no course was late and no dish is missing, and the total counts just
those. A late table shows what held it up. One that wasn't late but has a dish missing reads "Not all
served", or "Never served" if it got nothing.

The pointer or the focus in a ticket picks out that table's bars in the plan. If they're on different
tickets, the one that moved last wins. The plan is one Tab stop, and its arrow keys reach each bar
that's in view and show its times. Left and Right go along a row and on to the next, and Up and Down
go to the nearest bar on another row.

Whatever Tab or Shift+Tab reaches is scrolled into view and clear of the top bar. The plan and the
report's table are each one stop, which may be too tall to show whole. If toasts hide a button that's
reached, they're dismissed. A scroll closes a tip, so a stop that had to be scrolled to shows none.

## Firing a dish

A first choice, a remake or a swap can be fired until it has started. It starts in the minute on the
clock, paused or not, and no other dish starts with it. From then on it's like any other started
dish. Everything that hasn't started is replanned around it, a rushed table's dishes too, and rushes
and holds stay in force.

- **It needs room** for every one of its steps, around what has already started. A place that's only
  planned for another dish can be taken. A dropped dish keeps its place until the minute is over.
- A fire with no room is refused, and isn't kept for later or counted as a call. Nor is a second
  press. The time is shown without its box, and its tip says which station is full, and when.
- Fire's tip doesn't warn of the plates that it would spoil, at its own table or at others.
- It may be fired so early that it goes cold, and is marked as usual. A fired main still waits for
  its table's starters to be cleared.
- The log has a line for it, with no toast and no complaint. The report lists it with the other
  calls, and never advises one.
- Tab reaches each time, and Enter or Space fires it. The focus then rests on that dish's line.

## Going over the calls

A moment's *outlook* is the score that the report would give if you made no more calls from there.
Outlooks show only after closing. The score and the tables appear at once, and the report can be
used while it's still looking for the rest.

- **Your calls** are listed in the order made, and the kitchen's own mishaps aren't. A call's *worth*
  is the outlook just after it, less the outlook just before. Beside it is each table whose own
  closing score it changed. The worths add up exactly to your score less the left-alone score.
- **A better call** is one press of a Rush, Hold or Send button, pressed or not, in any minute before
  closing, after your own calls of that minute and with your later ones left out. It has to be worth
  more than 0 and beat your score. The highest outlook wins, and ties go to the earliest minute, the
  lowest table, and then Rush, Hold, Send. Trying it and skipping to closing scores what it promised.
  So "no better call" doesn't rule out a press that beats your score but is worth nothing itself.

A **retake** opens the same evening and guests, paused, with earlier calls in force and later ones
gone. It has exactly the history that the service had at that moment, and none of its toasts.

- "Try again" opens just before a call, and "Try it" with the better call just made. A minute that
  you pick opens before that minute's calls.
- A retake never sets a best score. Its report lists the inherited calls with the new ones, and
  compares its score with that of the service that it was directly taken from.
- It replaces the kept service, and is still that retake after a reload. "Same guests again" and
  "New guests" begin ordinary services. One that was kept before there were retakes is ordinary too.

Friday rush with 30 calls takes **under 2 seconds** in Chromium on a four-core machine. The score and
tables show in 0.1 s, the worths in 0.3 s, and the better call in 1.2 to 1.8 s. With 200 calls it's
2 to 3 s in all. The searches run in a worker, whose code is fetched when it's first needed. If that
fails, the report says so and offers "Look again", and "Try again" and picking a minute still work.

At 1366 by 768, toasts hide no ticket, button or log line. In the kitchen they lie over the far end
of the plan, newest first. In a narrow or very short window, or a browser with no CSS anchor
positioning, they're at the bottom left.

The longest tickets may scroll, even at 1366 by 768, which can hide how late their mains are.

## Keeping the service

Reloading, or coming back later in the same browser, reopens the service paused at the same minute,
with the same guests and every call in force. Old toasts don't show again, and a closing report
reopens as that report. A reload never changes what's cooking, the portions left or the report.

- Coming back by Back or Forward is a reload, whichever screen you left. It opens the kept service
  or its report, or the first screen if none is kept. A page that the browser loaded ahead of time
  opens the same. However you return, an older copy never replaces the kept one.
- Walking out, or "Other evenings", forgets the service. Beginning another replaces it.
- Two open tabs each go on with their own service. The one changed last is kept, and is what a
  reload of either opens. Leaving a service in one tab doesn't forget the other's.
- If what's kept is unreadable or makes no sense, the first screen opens, with the best scores.
- If storage is full, you can still play. A toast says so once, and the service's older copy is
  forgotten, since reopening it would take back what has been cooked. Each change tries again.

What's kept is a journal of the evening, its guests' seed, each minute and call in order, and for a
retake the last score. It's played again as the page opens. So a release that changes the plans, the
menu or the guests has to change the storage key in site/src/kept.stet, or a kept service would play
out differently.

## Which station is blamed

A ticket names the station at which more room would get its course out soonest. The report asks the
same once the table has finished, around all that the other tables really cooked and whatever this
one had started before its wait. Plans change, so the two can differ. A course's late minutes are
charged to the stations that it waited for, most recent wait first, and any left over to remakes.

- A course is late until its last plate is served or given up. If a starter is given up, the mains
  are due no sooner than if it had been served then.
- The report blames the station that a table waited for, even if the jam began at another.
- A station can be named without being quite full, since two risottos need two places.
- If no one station would help, it's the one that would help most with a rush too, or else the one
  that would hold the course up longest by itself.
- A station is charged for the whole of a wait, even if more of it would have saved only a part.
- A minute in which the plan had no room for a dish isn't charged if the dish was fired in it.
- Waits are charged before remakes, even where the remake alone would have made the table late.
- Recooking a plate that went cold is charged to remakes, however small the grill.
- A minute spent waiting for a place that was kept for another table, and then not used, goes to the
  station that the ticket named.

## Cold plates

While none of a course's plates has started, each is planned to be ready less than seven minutes
before the course is out. The course goes out later, if that's what it takes. A rushed table goes
out as soon as it can with nothing cold.

- **The exception** is a course that even an empty kitchen couldn't cook without a cold plate, such
  as three burgers on a grill with two places. It's still cooked and served.
- **The limit** is that a plate may still go cold through something that happens after its course
  has begun, such as a drop, slow eaters, or another table's moving ahead of it. So may one that's
  fired early. The plan keeps the whole course warm if the courses ahead of it leave a way. If they
  don't, it keeps the unstarted plates warm where that costs no time, and finishes the course
  regardless.
- **A course doesn't get first pick** to save a plate. That's the expediter's call.

A plate is *going cold* if it hasn't left, and the plan has it ready seven minutes or more before its
course is out. It may be waiting, cooking or on the pass.

- Its ticket line says "going cold", and then "cold" once it has waited seven minutes. The mark goes
  when the plate leaves or is binned, or the plan changes and saves it.
- Each Rush button's tip, pressed or not, names exactly the plates that pressing it would mark
  ("Spoils") and then those that it would unmark ("Saves"), by table and then in ticket order. A
  button that would spoil any says how many. An open tip closes if the clock makes it untrue.

## Its rules

The planner only proposes. Everything that's cooked or served goes through `Kitchen`, in
site/src/rules/kitchen.stet, which refuses what would break a rule. These are **proved** of it:

- No station cooks more items than it has room for, in any minute.
- Nothing already cooking is rescheduled. A plate that has started keeps its dish and its start
  time, which fix the times of all its steps. It can still be dropped.
- A main course never leaves while its table has a starter on order, cooking, on the pass or
  uncleared, and no starter can be ordered afterward. A starter that's binned, sent back or canceled
  holds the mains until its guest has had another cleared. The kitchen can give up on it only when
  every starter is sold out, used up or promised to other guests.
- Portions fall by exactly one for each dish started, including remakes. Nothing else changes them,
  and they never go below zero.
- A waiting dish is refused only if it's sold out, has no portion left or has no room. One that's
  sold out is never started.
- A plate leaves only when it's fully cooked, and one on the pass is refused only if it's a main that
  has to wait for starters.
- A plate can be canceled until it starts, binned from then until it's served, and cleared or sent
  back after that. Only one of those ever happens to it.
- No plate is removed or changes seat. Its start, serving time and end are each set once, to the
  minute in which they happen.
- The clock goes on exactly one minute at a time, and nothing that's done to a plate moves it.

Outside the kitchen, these are **proved**:

- A service never loses its plates' history, or changes its room or opening stock. Its clock goes on
  a minute at a time until closing, and your calls take no time.
- The planner begins by booking exactly the places that started dishes need.
- When it times a course, every waiting dish starts in the future and is ready by the time the course
  is out. Together they fit in the places that are still free, and just those places are booked.
- If that course hasn't begun, no plate is ready seven minutes or more before it's out, unless the
  planner has found the kitchen too small for it.
- After a starter is served, binned or canceled, its table's mains aren't due until the slowest main
  could have been cooked with no wait for room.
- A plate is marked exactly when it hasn't left and the plan has it ready seven minutes or more
  before its course is out. The mark is "cold" exactly when it has waited seven.
- The plates that a rush is said to spoil and save are exactly those that gain and lose a mark when
  that call is made. That holds for calling one off too.
- The two times that are worked out for a hold are those that the plan has for that table's mains,
  just before and just after the call. That holds for lifting one too.
- A fire starts its dish in that minute if it's waiting, isn't sold out, and has a portion and room,
  and not otherwise. It changes no other plate, rush or hold, and the plan is then made afresh.
- Firing a dish a second time changes no plate. The two presses take at most one portion.
- A service that's reopened from its journal is identical, whatever was called and in whatever order.
  That the page keeps the journal is only tested.
- A table's score is from 0 to 100.
- There's a worth for each call, and they add up exactly to the score less the left-alone score.
- A retake from any moment is identical to the service as it stood then. A picked minute opens at
  that minute, before any of its calls.
- A retake by "Try again" records the score of the service that it was taken from. For "Try it" and a
  picked minute, that's only tested.
- If a better call is named, it beats the score, and isn't a fire. Trying it and skipping to closing
  scores exactly what it promised.

The planner's proofs stop at the timing of one course. No proof says that a search ends, or that a
step never stops with an error.

Two things are **checked at run time**: that the kitchen accepts all that the service asks of it, and
that a better call can be made at its moment. If either failed, that step would stop with an error,
and break no rule.

The rest is **only tested**:

- The whole plan fits the stations, every evening ends, a lost plate is ordered again, and each guest
  is fed or recorded as going without. Generated evenings are played under random calls to check
  those.
- The planner is right about which courses have begun and which the kitchen is too small for, its
  timings reach the tickets and the cooks, and a rushed course goes out as soon as it can with
  nothing cold. Plans are checked against a slow model that tries every timing.
- A ticket names the station at which more room would save most. Each course of a generated evening
  is planned again in bigger kitchens to check that.
- The report charges a station that would have helped, if any one would. Each wait of a generated
  evening is checked against a slow model. After a hold or a remake, the model takes the planner's
  word for which minutes were lost. Only examples check how late minutes are split between stations
  and remakes.
- The report's late minutes are those that the tickets showed, and a rush's figures are what
  pressing it does to the tickets.
- Which tables are on time. That's checked against the plates that they kept, on generated evenings.
- The words and order of a rush's tip, and that its button makes the call that it describes.
- The same of a hold's tip, which is checked against the ticket on generated evenings.
- A dish on order can always be had, so only a lack of room refuses a fire. That's checked against a
  slow model. A fire moves no step that has begun to another place at its station.
- That a Fire button fires the dish that it names, its tip, its log line, where the focus goes, that
  a double click makes no other call, and that its line is no taller.
- The page stores the journal after each change, and reopens it. A journal that makes no sense is
  refused, and no call that has a working button is. Two tabs and full storage are tested too.
- Back, Forward and a page that was loaded ahead, by the scripts in test/, in Chromium alone.
- Each single worth and its tables, and that the better call is the best that qualifies, with none
  missed. Both are checked against slow models, and the presses against the kitchen's own buttons.
- The report's words, that each of its buttons opens the moment that it names, that a retake sets no
  best score, and that no figure reaches another service's report. "Look again" was tried by hand.
- Where toasts lie, and that the better call and the tables are in view at 1366 by 768.
- That each Tab stop is in view, in seven short or narrow windows.
- The keyboard, and that the cold marks and a Rush button's warning fit at 1366 by 768.
- Plates are timed to finish together. The planner takes one course at a time, so its plan isn't
  always the best possible.
- How long a table eats, cooling, the scores, and what the page shows.

## The code

site/src/rules/ has the kitchen, the planner and the simulated service, with no vars or views.
site/src/shift.stet holds the service that's being played, site/src/kept.stet stores it, and
site/src/views/ draws it. site/src/second_guess.stet has the report's searches, which are built as
Wasm, so a host's content policy has to allow that and workers. The scripts in test/ drive Chromium
themselves, since a page test's tab never wakes a page that it has left.

The page uses Stet's look, icons, data table, dialogs, menus, toasts, tooltips, shortcuts and list
keys. There's no part for charts, so the timeline and the report's bars are drawn here. Best scores
are in a `storage.slot`, but the service isn't, since a slot is the same in every tab. The calls are
the look's plain list and not a data table, since they keep their order, each takes two lines, and a
table would page them or draw only those in view.
