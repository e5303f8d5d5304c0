# Kitchen Pass on Friday

A restaurant's kitchen screen, on which an expediter practices a dinner service. It times each dish
backward so that a table's plates finish together, and replans as the grill fills and food comes
back. It's a web page with no server, written in Stet, whose pages are experimental.

    stet run --watch    # serves it at http://127.0.0.1:8080, and needs Node 22.15 or later
    stet prove          # proves the claims
    stet test           # runs the tests, a few of them in Chromium
    stet release        # writes the site to site/dist

## How to use it

Choose an evening and press Start. The cooks follow the plan, and you make the calls, even while
the clock is paused. P pauses, N goes on a minute, and ? explains the scoring.

- **Rush** one table at a time, from its ticket. The button says how many minutes that would save.
- **Hold** a table's mains for three minutes, if they're slow eaters.
- **Drop** a dish by pressing it, at a station or on the pass. It's made again.
- **Send** plates ahead of their companions. One that waits seven minutes is cold, and comes back.
- **Sell out** of a dish. What's cooking is still served, and other guests choose again.

The closing report shows which station held up each table, and what the same evening would have
scored with no calls. Best scores are kept in the browser, but a reload ends the service that's
under way.

## Which station is blamed

A ticket names the station at which more room would get its course out soonest. The report asks the
same once the table has finished, with the other tables' cooking left as it really was. Plans change,
so the two can differ. A course's late minutes are charged to the stations that it waited for, most
recent wait first, and any left over to remakes.

- A station can be named without being quite full, since two risottos need two places.
- If no one station would help, it's the one that would help most with a rush too, or else the one
  that would hold the course up longest by itself.
- A station is charged for the whole of a wait, even if more of it would have saved only a part.
- A minute spent waiting for a place that was kept for another table, and then not used, goes to the
  station that the ticket named.

## Cold plates

While none of a course's plates has started, each is planned to be ready less than seven minutes
before the course is out. The course goes out later, if that's what it takes. A rushed table goes
out as soon as it can with nothing cold.

- **The exception** is a course that even an empty kitchen couldn't cook without a cold plate, such
  as three burgers on a grill with two places. It's still cooked and served.
- **The limit** is that a plate may still go cold through something that happens after its course
  has begun, such as a drop, slow eaters, or another table's moving ahead of it. The plan keeps the
  whole course warm if there's still a way. If there isn't, it finishes the course regardless.

## Its rules

The planner only proposes. Everything that's cooked or served goes through `Kitchen`, in
site/src/rules/kitchen.stet, which refuses what would break a rule. These are **proved** of it:

- No station cooks more items than it has room for, in any minute.
- Nothing already cooking is rescheduled. A plate that has started keeps its dish and its start
  time, which fix the times of all its steps. It can still be dropped.
- A main course never leaves while its table has a starter on order, cooking, on the pass or
  uncleared, and no starter can be ordered afterward. A starter that's binned, sent back or canceled
  holds the mains until its guest has had another cleared. The one way around that is to write it
  off, which is refused while any starter can still be had.
- Portions fall by exactly one for each dish started, including remakes. Nothing else changes them,
  and they never go below zero.
- A waiting dish is refused only if it's sold out, has no portion left or has no room. One that's
  sold out is never started.

Outside the kitchen, two things are **proved**:

- A table's score is from 0 to 100.
- When the planner times a course that hasn't begun, no plate is ready seven minutes or more before
  the course is out, unless the planner has found the kitchen too small for it.

The rest is **only tested**:

- The plan fits the stations, every evening ends, and each guest is fed or recorded as going
  without. Generated evenings are played under random calls to check those.
- The planner is right about which courses have begun and which the kitchen is too small for, its
  timings reach the tickets and the cooks, and a rushed course goes out as soon as it can with
  nothing cold. Plans are checked against a slow model that tries every timing.
- Plates are timed to finish together. The planner takes one course at a time, so its plan isn't
  always the best possible.
- Cooling, the scores, the report's causes, and what the page shows.

## The code

site/src/rules/ has the kitchen, the planner and the simulated service, with no vars or views.
site/src/shift.stet holds the service that's being played, and site/src/views/ draws it.

The page uses Stet's look, icons, data table, dialogs, menus, toasts, tooltips and shortcuts. There's
no part for charts, so the timeline and the report's bars are drawn here.
