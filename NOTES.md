# Notes

## Open questions
There are none.

## What must always hold
1. Nobody who began waiting after me gets an instrument before I do.
2. The instrument that I'm given has the earliest recall deadline of those that can be done, and I'm not left waiting while one can be.
3. I'm never given an instrument whose standard is out on another bench, and my standard stays mine until I return it.
4. An instrument is never held by two technicians at once, and mine stays on my bench until I report it done or put it back.
5. Days until a deadline are counted by the calendar, so an overdue instrument has a negative count and ranks first.
6. Nothing that the server has confirmed is lost, through a hang-up, a restart or a power failure.
7. Once I'm told that an instrument is withdrawn, nobody is given it unless I add it again, even after a restart or a power failure.
8. Withdrawing never takes anything off a bench. If a withdrawal and a hand-out of one instrument come at the same moment, only one succeeds, and a technician who misses out keeps their place.
9. While I'm connected, nobody else can sign in under my name.
10. No instrument is handed out, or accepted as done, while its standard is lapsed or suspended, even if I began waiting the day before.
11. A `REDO` happens whole or not at all, even through a power failure. Once it's confirmed, every instrument that it should call back is on record and due by that deadline, and no other has changed.
12. Whatever `MORE` answers, I still have my standard, and I'm never given an instrument that needs a different one.
13. An instrument that `MORE` has confirmed is still on my bench after a hang-up, a restart or a power failure.
14. Work that I began on a standard before its `REDO` is never accepted as done afterwards, even after a `CERTIFY` or a restart.
15. Nothing is carried out from a line that I didn't finish.
16. In the memory that README.md gives, a lab within the limits keeps serving and stops cleanly.

## Other rules
- Instruments with the same deadline go out in the order that they were added, and one that's put back keeps its rank. But `MORE` passes over one with the same deadline that needs another standard.
- A technician returns their standard before waiting again, and joins the back of the line.
- A technician begins waiting when their whole `NEXT` line is read and their earlier replies have been sent, so one who has stopped reading doesn't hold up the line. Hanging up, closing the sending side or a restart ends the wait, and the next one starts at the back.
- Rules 1 and 2 hold for `MORE` too: it passes nobody who is waiting, and no earlier deadline that can be done.
- `MORE` goes by who is in line when it's read, which includes someone whose own instrument is still being saved. It takes no place in line.
- The line's order may stay in src/line.stet, and not in server/waiters.
- A full disk pauses the line, and nobody loses their place.
- An instrument is assigned once that's saved, even if the reply never arrives. `HELLO` shows it.
- Work stays with a technician who hangs up or goes home, with no time limit.
- The desk can withdraw any instrument that isn't on a bench, even while its standard is out. That changes no bench, no standard, no other instrument's rank and nobody's place in line. The desk can't remove a standard, or edit an instrument other than by `REDO`.
- A finished or withdrawn instrument is off the records, apart from its latest job, and doesn't count toward the limit. Its name can be added again, with any deadline, and then ranks as newly added.
- Adding or withdrawing an instrument takes about as long whether the standards are fit, lapsed, suspended or out, and whether or not anyone is waiting.
- An instrument whose standard is unfit keeps its rank, and those who are waiting keep their places. `CERTIFY`, `SUSPEND` and `REDO` take nothing off a bench.
- A hand-out, a `DONE` or a `REDO` goes by the date on which the server sends it to be saved, even if a slow disk holds the reply until after midnight.
- If the clock is set back to a day on which a standard was fit, it's fit again, and those who are waiting are served within a second or so. Jobs stay in the order that their `DONE`s were accepted, whatever their dates.
- A job that's replaced by the same instrument's next one takes no room among the 200,000, and doesn't count as dropped.
- A dropped job gives `ERR too_old` for good, even if its instrument was withdrawn or has been done again.
- A `DONE` is refused with the first that applies of `not_yours`, `start_over` and `unfit`.
- A `REDO` is refused with the first that applies of `bad_name`, `bad_date`, `in_future`, `no_standard`, `too_old` and `full`.
- A `REDO` that was saved before the server had `ERR start_over` makes nobody start over, and stands even if its `since` was in the future.
- There are no passwords, so whoever reaches the port can act as the front desk, or as any technician who isn't connected.
- Names are compared exactly, so `dmm-7` and `DMM-7` are two instruments.
- A connection that hasn't said `HELLO` is closed after ten silent minutes. A technician's isn't, though one that has died is dropped within about three minutes, and their name is in use until then. A break in the network of over a minute or so can drop a live one too.
- A request is at most 1,024 bytes, and a longer one closes the connection. A line of nothing but spaces, tabs, carriage returns and form feeds is ignored at any length.
- Any connection is closed if it leaves a line unfinished for a minute, even a blank one, other than during a wait. Closing the sending side during a wait gets no reply, whatever was sent after the `NEXT`.
