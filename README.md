# Kitchen Pass on Friday

This is a restaurant's kitchen screen, on which you practice being the expediter for a simulated
dinner service. The expediter stands at the *pass*, the shelf where finished plates wait, and
coordinates the cooks so that each table gets its food together, hot and on time.

That's hard because the three *stations*, which are the grill, the fryer and the stove, have limited
room. The page times each dish backward from when its course should go out, and replans as stations
fill and food comes back. The cooks follow that plan, and you step in with *calls*.

## Working an evening

The page has no server. It's written in Stet, whose pages are experimental, and needs Node 22.15 or
later to serve it. Run this, and open http://127.0.0.1:8080.

    stet run --watch

Choose an evening and press Start. P pauses, N goes on a minute, and ? explains the scoring. Each
table's order is a ticket on the rail at the top. You can make these calls, even while paused:

- **Rush** a table from its ticket, to give it first pick of the stations.
- **Hold** a table of slow eaters, to allow longer for its starters.
- **Fire** a dish, which means starting it now, by pressing its planned time on the ticket.
- **Send** plates from the pass ahead of their companions.
- **Drop** a dish by pressing it, at a station or on the pass. It's made again.
- **Sell out** of a dish. What's cooking is still served, and other guests choose again.

### An example

1. On the first screen, press "Work Early doors". The clock waits at 7:00.
2. Press N, or "+1 min", until it's 7:28. Table 6's ticket says "5 min late, stove full".
3. Its Rush button reads "Rush −8 min spoils 1". Press it. Table 6's mains move from 7:50 to 7:42,
   but table 5's steak is now "going cold".
4. From the menu at the top right, choose "Skip to closing", and then "Let it run".
5. The report scores 81, and says that the kitchen would have scored 84 if left alone. Table 5 was
   held up by "Stove 19 min, Remakes 12 min", and your rush was worth −3.
6. A moment later it offers a better call: "Rush table 5 at 7:20, for a score of 95." Press "Try
   it", which opens a *retake* of the evening at 7:20 with that call made.
7. Skip to closing again. It scores 95, which is "14 points better than last time".

## What's proved and what's only tested

A proof covers every input, and a test covers only those that it tries. Many tests play generated
evenings under random calls. No proof says what the page draws, that a search ends, or that a step
never stops with an error.

### The rules in SPEC.md

The planner only proposes. Everything that's cooked or served goes through `Kitchen`, which refuses
what would break a rule. All four rules are **proved** of it:

- No station cooks more items than it has room for, in any minute.
- Nothing already cooking is rescheduled. A plate that has started keeps its dish and its start
  time, which fix the times of all its steps. It can still be dropped.
- A main never leaves while its table has a starter on order, cooking, on the pass or uncleared, and
  no starter can be ordered afterward. A starter that's binned, sent back or canceled holds the
  mains until its guest has had another cleared. The kitchen can give up on it only when every
  starter is sold out, used up or promised to other guests.
- Portions fall by exactly one for each dish started, including remakes. Nothing else changes them,
  and they never go below zero.

That the kitchen accepts all that the service asks of it is **checked at run time**. If it didn't,
that step would stop with an error, and break no rule.

### Plates and the clock

These are **proved**:

- A waiting dish is refused only if it's sold out, has no portion left or has no room, and one
  that's sold out is never started.
- A plate leaves only when it's fully cooked, and one on the pass is refused only if it's a main
  that has to wait for starters.
- A plate can be canceled until it starts, binned from then until it's served, and cleared or sent
  back after that. Only one of those ever happens to it.
- No plate is removed or changes seat. Its start, serving time and end are each set once, to the
  minute in which they happen. A service never changes its room or its opening stock.
- The clock goes on exactly one minute at a time until closing, and your calls take no time.

It's **only tested** that every evening ends, that a lost plate is ordered again, and that each
guest is fed or recorded as going without. So are how long a table eats and how plates cool.

### The plan

These are **proved**, of the timing of one course:

- The planner's bookings begin as exactly the places that started dishes need.
- Each dish that's timed starts in a minute that can still be booked, and is ready by the time its
  course is out. Together they fit in the places that are free, and just those places are booked.
- If the course hasn't begun, no plate is timed to wait seven minutes or more, unless the planner
  has found the kitchen too small for it.
- After a starter is served, binned or canceled, its table's mains aren't due until the slowest main
  could have been cooked with no wait for room.

It's **only tested** that the whole plan fits the stations, that plates finish together, and that
the timings reach the tickets and the cooks. A slow model that tries every timing checks which
courses have begun, which the kitchen is too small for, and when a rushed course goes out.

### Cold marks, Rush and Hold

These are **proved**:

- A plate is marked exactly when it hasn't left and the plan has it ready seven minutes or more
  before its course is out. The mark is "cold" exactly when it has waited seven, and until then it's
  "going cold".
- The plates that a rush is found to spoil and save are exactly those that gain and lose a mark when
  that call is made. That holds for calling one off too.
- The two times that are worked out for a hold are those that the plan has for that table's mains,
  just before and just after the call. That holds for lifting one too.

The minutes that a rush saves and costs are **only tested**. So are the words of both tips, and that
each button makes the call that it describes.

### Fire

These are **proved**:

- A fire starts its dish in that minute if it's waiting, isn't sold out, and has a portion and room,
  and not otherwise. It changes no other plate, rush or hold, and the plan is then made afresh.
- Firing a dish a second time changes no plate, and the two presses take at most one portion.

It's **only tested** that a dish on order can always be had, so that only a lack of room refuses a
fire, and that a fire moves no step that has begun to another place at its station. So are the
button, its tip, its log line and the focus, and that a double click makes no other call.

### Scores and blame

It's **proved** that a table's score is from 0 to 100. The rest is **only tested**, including the
scores themselves, how each table fared, and that its late minutes are those that its ticket showed.

The station that a ticket names is checked by planning again in bigger kitchens, and the one that
the report charges is checked against a slow model. After a hold or a remake, that model takes the
planner's word for which minutes were lost. Only examples check how late minutes are split between
stations and remakes.

### Going over the calls, and retakes

These are **proved**:

- Each call has a worth, and the worths add up exactly to your score less the left-alone score.
- If a better call is named, it beats your score and isn't a fire. Trying it and skipping to closing
  scores exactly what it promised.
- A retake from any moment is identical to the service as it stood then. A minute that you pick
  opens at that minute, before any of its calls.
- A retake by "Try again" records the score of the service that it was taken from.

That a better call can be made at its moment is **checked at run time**.

Each single worth is **only tested**, against a slow model, and so is that the better call is the
best that qualifies, with none missed. Tests also cover the score that other retakes record, the
report's words and buttons, that a retake sets no best score, and that no figure reaches another
service's report. "Look again" was only tried by hand.

### Keeping the service

It's **proved** that a service that's reopened from its journal is identical, whatever was called
and in whatever order.

It's **only tested** that the page stores the journal after each change and reopens it, and that it
refuses a journal that makes no sense but no call that has a working button. So are two tabs and
full storage. Back, Forward and a page that was loaded ahead of time are tested in Chromium alone.

### The screen and the keyboard

These are **only tested**, in seven short or narrow windows for Tab's stops. At 1366 by 768, tests
check where toasts lie, and that the cold marks, Rush's warning, the better call and the tables are
in view.

## The rest of the rules and limits

### Planning and cold plates

The planner takes one course at a time, so its plan isn't always the best possible. A plate that
goes out cold comes back. Its mark is shown on its line of the ticket.

- A course that hasn't begun goes out later, if that's what it takes to keep its plates from going
  cold. The kitchen is *too small* for one that it couldn't keep warm even when empty, such as three
  burgers on a grill with two places. That course is still cooked and served.
- A plate may still go cold if it's fired early, or through something that happens after its course
  has begun, such as a drop, slow eaters, or another table's moving ahead. The plan keeps the whole
  course warm if the courses ahead of it leave a way. If they don't, it keeps the unstarted plates
  warm where that costs no time, and finishes the course regardless.
- A course doesn't get first pick to save a plate. That's the expediter's call.

### Rush, Hold and Fire

- One table can be rushed at a time, and it goes out as soon as it can with nothing cold. The button
  says how many minutes that would save, and how many plates it would spoil, if any.
- Rush's tip adds up what it costs the others, counting each table's most delayed course. Pressed or
  not, it names the plates that a press "Spoils" and then those that it "Saves", by table and then
  in ticket order.
- A hold allows three more minutes for a table's starters, and a second press lifts it. Everything
  that hasn't started is replanned, so the mains may move by more or less than that, stay, or even
  come sooner. Its tip gives their time now and just after the press, which later minutes may
  change.
- A first choice, a remake or a swap can be fired, and is then like any other started dish. It needs
  room for every one of its steps, around what has already started. It can take a place that's only
  planned for another dish, even a rushed table's, but a dropped dish keeps its place until the
  minute is over.
- With no room, a dish's time is shown without its box, and its tip says which station is full, and
  when. A fire that's refused, or pressed a second time, isn't kept for later or counted as a call.
- Fire's tip doesn't warn of the plates that it would spoil, at its own table or at others. A fire
  gets a line in the log, with no toast and no complaint.

### The report, and which station is blamed

A table is on time only if no course was late and no dish is missing, and the total counts just
those. A late table shows what held it up. One that wasn't late but has a dish missing reads "Not
all served", or "Never served" if it got nothing.

A ticket names the station at which more room would get its course out soonest. The report asks the
same once the table has finished, around all that the other tables really cooked and whatever this
one had started before its wait. Plans change, so the two can differ.

- A course is late until its last plate is served or given up. If a starter is given up, the mains
  are due no sooner than if it had been served then.
- Late minutes are charged to the stations that the course waited for, most recent wait first. Any
  left over go to remakes, even where the remake alone would have made the table late. Recooking a
  plate that went cold counts as a remake, however small the grill.
- The station that a table waited for is blamed, even if the jam began at another. It's charged for
  the whole wait, even if more of it would have saved only a part.
- A station can be named without being quite full, since two risottos need two places.
- If no one station would help, it's the one that would help most with a rush too, or else the one
  that would hold the course up longest by itself.
- A minute in which the plan had no room for a dish isn't charged if the dish was fired in it.
- A minute spent waiting for a place that was kept for another table, and then not used, goes to the
  station that the ticket named.

### Worths, the better call and retakes

A moment's *outlook* is the score that the report would give if you made no more calls from there.
Outlooks show only after closing.

- Your calls are listed in the order made, without the kitchen's own mishaps. A call's *worth* is
  the outlook just after it, less the outlook just before. Beside it is each table whose own closing
  score it changed.
- A *better call* is one press of a Rush, Hold or Send button, pressed or not, that would have
  beaten your score. It can come in any minute before closing, after your own calls of that minute
  and with your later ones left out. It also has to be worth more than 0, so "no better call"
  doesn't rule out a press that beats your score but is worth nothing itself. The highest outlook
  wins, and ties go to the earliest minute, the lowest table, and then Rush, Hold, Send.
- A retake opens paused, with no toasts. "Try again" opens just before a call, and "Try it" opens
  with the better call just made.
- A retake never sets a best score. Its report lists the inherited calls with the new ones, and
  compares its score with that of the service that it was directly taken from. "Same guests again"
  and "New guests" begin ordinary services.

The report can be used while it's still looking. Friday rush with 30 calls takes under 2 seconds in
Chromium on a four-core machine: the score and tables show in 0.1 s, the worths in 0.3 s, and the
better call in 1.2 to 1.8 s. With 200 calls it's 2 to 3 s in all. The searches' code is fetched when
it's first needed. If that fails, the report says so and offers "Look again", and "Try again" and
picking a minute still work.

### Coming back

The browser keeps your best scores and one service. Reloading, or coming back later, reopens that
service paused at the same minute, without its old toasts. A report reopens as that report, and a
retake as that retake. A kept service that has no earlier score to compare with is an ordinary one.

- Coming back by Back or Forward is a reload, whichever screen you left, and a page that the browser
  loaded ahead of time opens the same way. An older copy never replaces the kept one.
- Walking out, or "Other evenings", forgets the service. Beginning another, or a retake, replaces
  it.
- Two open tabs each go on with their own service. The one changed last is kept, and is what a
  reload of either opens. Leaving a service in one tab doesn't forget the other's.
- If no service is kept, or it's unreadable or makes no sense, the first screen opens, with the best
  scores.
- If storage is full, you can still play. A toast says so once, and the service's older copy is
  forgotten, since reopening it would take back what has been cooked. Each change tries again.

### The pointer, the keyboard and the window

- The pointer or the focus in a ticket picks out that table's bars in the plan. If they're on
  different tickets, the one that moved last wins.
- Tab reaches each planned time, and Enter or Space fires it. The focus then rests on that dish's
  line.
- The plan's arrow keys reach each bar that's in view and show its times. Left and Right go along a
  row and on to the next, and Up and Down go to the nearest bar on another row.
- Whatever Tab or Shift+Tab reaches is scrolled into view and clear of the top bar. The plan and the
  report's table are each one stop, which may be too tall to show whole. If toasts hide a button
  that's reached, they're dismissed.
- An open tip closes if the clock makes it untrue. A scroll closes it too, so a stop that had to be
  scrolled to shows none.
- At 1366 by 768, toasts hide no ticket, button or log line. In the kitchen they lie over the far
  end of the plan, newest first. In a narrow or very short window, or a browser with no CSS anchor
  positioning, they're at the bottom left.
- The longest tickets may scroll, even at 1366 by 768, which can hide how late their mains are.

## The code

    stet prove      # proves the claims
    stet test       # runs the tests, a few of them in Chromium. --scripts adds those in test/
    stet release    # writes the site to site/dist

The code has four words for what's being played:

- A **service** is one dinner as it stands: the kitchen, the guests, the tickets and the plan.
  There's no chance in it, so the same guests and calls always make the same service.
- A **journal** is how to make a service again. It has the evening, its guests' seed, each minute
  and call in order, and for a retake the last score.
- A **sitting** is a service together with its journal, and keeps them in step.
- The **shift** is the page's state: the sitting that's being played, and the real-time clock that
  drives it.

Only the journal is stored, and it's played again as the page opens. So a release that changes the
plans, the menu or the guests has to change the storage key in kept.stet, or a kept service would
play out differently.

The code is in site/src:

- rules/ has the service, the sitting and all the claims, with no vars or views. kitchen.stet
  enforces the rules, planner.stet makes the plan, and review.stet decides how each table fared.
  calls.stet answers calls, previews.stet works out their tips' figures, and call_proofs.stet has the
  proofs about a press.
- shift.stet holds the shift, kept.stet stores its journal, and records.stet stores the best scores.
- spotlight.stet follows the pointer and the focus, and announcements.stet shows and dismisses
  toasts.
- app.stet and views/ draw the page, with shared words from words.stet and the log's from news.stet.
- second_guess.stet runs the report's searches as Wasm in a worker, so a host's content policy has
  to allow both.

Tests are beside the file that they check, or are named for their subject if they span several. The
rules' tests share the helpers in rules/samples.tests, and the page's share those in playing.tests.
The scripts in test/ drive Chromium themselves, since a page test's tab never wakes a page that it
has left.

The page uses Stet's look, icons, data table, dialogs, menus, toasts, tooltips, shortcuts and list
keys. There's no part for charts, so the timeline and the report's bars are drawn here. Best scores
are in a `storage.slot`, but the service isn't, since a slot is the same in every tab. The calls are
the look's plain list and not a data table, since they keep their order, each takes two lines, and a
table would page them or draw only those in view.
