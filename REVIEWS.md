# Reviews

## 2027-01-08, at a5549f9: no bug found

What was tried, on the built page in Chromium unless it says otherwise:

- 105 evenings under random calls, with the usual guests and new ones. Reloads and retakes came back
  as they stood, the worths added up, and "Try it" scored what it promised.
- About 4,500 double clicks on Fire, Send and plates on the pass. Each made just one call.
- An evening at 4× by keyboard alone, P and N under a dialog, two tabs, full storage, nine damaged
  journals, selling out of everything, and a phone's width.
- On the rules alone, 6,000 evenings under random calls. None panicked or failed to close. In the
  4,500 with only rushes, holds, sends and fires, no table without a remake was charged to remakes.
- README.md's gaps in blame, on 1,500 evenings left alone. What turned up was as it says, such as a
  stove that's charged at 2 of 3 while two risottos wait.

### For the owner to decide

Each has the evening's usual guests and no other calls.

1. **Should Fire warn of the plates that it spoils at other tables, as Rush does?** On Half a grill
   at 7:10, the tip for table 3's steak says only "Fire it now". Firing it moves table 2's mains from
   7:18 to 7:26 and marks its risotto "going cold", and a fire can't be called off. README.md allows
   this, as "another table's moving ahead of it".
2. **Should a table that got no mains count as on time?** On Early doors at 7:13, sell out of all
   five mains and skip to closing. Tables 4, 5 and 6 get only starters and score 0, but each reads
   "On time", and the total is "Tables on time 5 of 6". A table that gets nothing isn't counted.
3. **Should "no better call" say less?** On Early doors, fire table 5's risotto at 7:17 and drop
   table 6's prawns at 7:25. It scores 96, and says "No one Rush, Hold or Send would have beaten your
   score." Rushing table 3 at 7:25 in place of the drop scores 97. That rush is worth 0, so it's
   rightly not advised, but the sentence doesn't mention that condition.
4. **Should the longest ticket fit at 1366 by 768?** On Friday rush at 7:30, the critic's "10 min
   late, grill full" is out of sight until its ticket is scrolled. It shows from 7:31.

README.md's own question, about firing with no room, is still open.
