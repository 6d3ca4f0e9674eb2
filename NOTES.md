# Notes

## Open questions
None.

## What must always hold
1. Nobody who began waiting after me gets an instrument before I do.
2. The instrument that I'm given has the earliest recall deadline of those that can be done, and I'm not left waiting while one can be.
3. I'm never given an instrument whose standard is out, and my standard stays mine until I return it.
4. An instrument is never held by two technicians at once, and mine stays on my bench until I report it done or put it back.
5. Days until a deadline are counted by the calendar, so an overdue instrument has a negative count and ranks first.
6. Nothing that the server has confirmed is lost, through a hang-up, a restart or a power failure.
7. Once I'm told that an instrument is withdrawn, nobody is given it unless I add it again, even after a restart or a power failure.
8. Withdrawing never takes anything off a bench. If a withdrawal and a hand-out of one instrument come at the same moment, only one succeeds, and a technician who misses out keeps their place.
9. While I'm connected, nobody else can sign in under my name.

## Other rules
- Instruments with the same deadline go out in the order that they were added, and one that's put back keeps its rank.
- A technician returns their standard before waiting again, and joins the back of the line.
- A technician begins waiting when their whole `NEXT` line is read and their earlier replies have been sent, so one who has stopped reading doesn't hold up the line. Hanging up, closing the sending side or a restart ends the wait, and the next one starts at the back.
- The line's order may stay in src/line.stet, and not in server/waiters.
- A full disk pauses the line, and nobody loses their place.
- An instrument is assigned once that's saved, even if the reply never arrives. `HELLO` shows it.
- Work stays with a technician who hangs up or goes home, with no time limit.
- The desk can withdraw any instrument that isn't on a bench, even while its standard is out. That changes no bench, no standard, no other instrument's rank and nobody's place in line. The desk can't edit an instrument, or remove a standard.
- A finished or withdrawn instrument is forgotten, and doesn't count toward the limit. Its name can be added again, with any deadline, and then ranks as newly added.
- There are no passwords, so whoever reaches the port can act as the front desk, or as any technician who isn't connected.
- Names are compared exactly, so `dmm-7` and `DMM-7` are two instruments.
- A connection that hasn't said `HELLO` is closed after ten silent minutes. A technician's isn't, though one that has died is dropped within about three minutes, and their name is in use until then. A break in the network of over a minute or so can drop a live one too.
- A request is at most 1,024 bytes, and a longer one closes the connection. A line of nothing but spaces, tabs, carriage returns and form feeds is ignored at any length.
- Any connection is closed if it leaves a line unfinished for a minute, other than during a wait.
