# Reviews

## 2027-01-08, at a5549f9: no bug found

What was tried, on the built page in Chromium unless it says otherwise:

- 105 evenings under random calls, with the usual guests and new ones. Reloads and retakes came back
  as they stood, the worths added up, and "Try it" scored what it promised.
- About 4,500 double clicks on Fire, Send and plates on the pass. Each made just one call.
- An evening at 4× by keyboard alone, P and N under a dialog, two tabs, full storage, nine damaged
  journals, selling out of everything, and a phone's width.
- On the rules alone, 6,000 evenings under random calls. None panicked or failed to close. In the
  4,500 with only rushes, holds, sends and fires, no table without a remake was charged to remakes.
- README.md's gaps in blame, on 1,500 evenings left alone. What turned up was as it says, such as a
  stove that's charged at 2 of 3 while two risottos wait.

### For the owner to decide

Each has the evening's usual guests and no other calls.

1. **Should Fire warn of the plates that it spoils at other tables, as Rush does?** On Half a grill
   at 7:10, the tip for table 3's steak says only "Fire it now". Firing it moves table 2's mains from
   7:18 to 7:26 and marks its risotto "going cold", and a fire can't be called off. README.md allows
   this, as "another table's moving ahead of it".
2. **Should a table that got no mains count as on time?** On Early doors at 7:13, sell out of all
   five mains and skip to closing. Tables 4, 5 and 6 get only starters and score 0, but each reads
   "On time", and the total is "Tables on time 5 of 6". A table that gets nothing isn't counted.
3. **Should "no better call" say less?** On Early doors, fire table 5's risotto at 7:17 and drop
   table 6's prawns at 7:25. It scores 96, and says "No one Rush, Hold or Send would have beaten your
   score." Rushing table 3 at 7:25 in place of the drop scores 97. That rush is worth 0, so it's
   rightly not advised, but the sentence doesn't mention that condition.
4. **Should the longest ticket fit at 1366 by 768?** On Friday rush at 7:30, the critic's "10 min
   late, grill full" is out of sight until its ticket is scrolled. It shows from 7:31.

README.md's own question, about firing with no room, is still open.

## 2027-01-08, at 615249a: one bug

This looked where the review above didn't. What was tried, on the built page in Chromium unless it
says otherwise:

- Leaving for another site, and coming back by the page's address, by Back and by Forward.
- Double clicks on the buttons that open a service, a report, a retake or the first screen, at four
  window sizes. None also pressed a button of the next screen.
- Storage that the browser forbids, six damaged best scores, a worker or Wasm file that won't load
  and then "Look again", and eight retakes in a row while the report was still looking.
- Sorting the report each way, N after a drop and in capitals, and Shift+Tab in short windows.
- On the rules alone, 1,800 evenings under random calls, with drops and sell-outs among them. No rush
  put its own mains back, and no plate went out cold without having been marked. No table was charged
  to a station that it never used, or to remakes without a remake or a swap.
- The three usual evenings played again with 20 more places at each station in turn, to compare with
  what their reports blame.

### Bug: Back resumes an old copy of the service, which then overwrites the kept one

In one tab of Chromium, under `stet run` or with the built site:

1. Work Friday rush, press Start, and let it reach 7:03.
2. With the clock running, go to another site by the address bar.
3. Open the page again by its address. It's rightly paused at 7:03.
4. Go on by "+1 min". Rush table 3 at 7:10, and table 9 at 7:30.
5. Press Back twice, which passes the other site and returns to the page. Wait five seconds without
   pressing anything, and reload.

**The right answer** is 7:30, paused, with both rushes made, after Back and again after the reload.
README.md says that coming back later in the same browser "reopens the service paused at the same
minute, with the same guests and every call in force". Only one tab was ever open.

**What it did:** Back showed 7:03 with the clock running. At 7:04 that copy replaced the kept service,
so the reload opened at 7:04 with no calls. The 27 minutes and both rushes were no longer kept, and
nothing said so.

- If she paused before step 2, Back still shows 7:03, and her next "+1 min" does the same harm.
- Steps 1 and 2 and then one Back are enough to see that it isn't paused. The service runs on at
  once. At 4×, five minutes went by in five seconds.

These were seen within a minute of leaving. Longer absences and other browsers weren't tried.

### For the owner to decide

Each has the evening's usual guests and no other calls. The four questions above are still open.

1. **Should Hold say what it will really do?** Its tip always reads "Time the mains for 3 minutes
   later", and README.md says three minutes too. On Early doors at 7:22, holding table 5 moves its
   mains from 7:40 to 7:52, and at 7:24 they go back to 7:40 by themselves. On Friday rush at 7:46,
   holding table 12 brings its mains forward, from 8:17 to 8:14.
2. **Should the report blame the station that began a jam?** On Half a grill, left alone, table 8
   reads "Stove 6 min". With a stove that's never full all evening it's still 6 minutes late, and with
   such a grill it's on time. README.md allows this, since it judges a wait around what the other
   tables really cooked.
3. **Should the keyboard's focus stay in sight in a short window?** At 1366 by 650, on Friday rush at
   7:30, go back by Shift+Tab from the last "Sell out". Table 9's first two steaks get the focus while
   they're wholly behind the top bar, where Enter would fire them unseen. It doesn't happen at 1366 by
   768.
