# Notes

## Open questions
There are none.

## What must always hold
1. Nobody who began waiting after me gets an instrument before I do.
2. The instrument that I'm given has the earliest recall deadline of those that can be done, and I'm not left waiting while one can be.
3. My standard stays mine until I return it. I'm never given an instrument whose standard is out on another bench, or that needs a different standard from the one that I hold.
4. An instrument is never held by two technicians at once, and mine stays on my bench until I report it done or put it back, whatever the desk does.
5. Days until a deadline are counted by the calendar, so an overdue instrument has a negative count and ranks first.
6. Nothing that the server has confirmed is lost, through a hang-up, a restart or a power failure.
7. Once I'm told that an instrument is withdrawn, nobody is given it unless I add it again. If its withdrawal and its hand-out come at the same moment, only one succeeds, and a technician who misses out keeps their place.
8. While I'm connected, nobody else can sign in under my name.
9. No instrument is handed out, or accepted as done, while its standard is lapsed or suspended, even if I began waiting the day before.
10. A `REDO` happens whole or not at all, even through a power failure. Once it's confirmed, every instrument that it should call back is on record and due by that deadline, and no other has changed.
11. Work that I began on a standard before its `REDO` is never accepted as done afterwards, even after a `CERTIFY` or a restart.
12. Nothing is carried out from a line that I didn't finish.
13. In the memory that README.md gives, a lab within the limits keeps serving and stops cleanly.

## Other rules
**The line**
- A technician begins waiting when their whole `NEXT` line is read and their earlier replies have been sent, so one who has stopped reading doesn't hold up the line.
- Closing the sending side ends a wait with no reply, whatever was sent after the `NEXT`. A restart ends it too, and the next wait starts at the back.
- Nobody loses their place to a full disk, which pauses the line, or to a withdrawal or an unfit standard.
- `MORE` goes by who is in line when it's read, which includes someone whose own instrument is still being saved.

**Instruments and jobs**
- An instrument keeps its rank when it's put back, and while its standard is unfit.
- An instrument is assigned once that's saved, even if the reply never arrives. `HELLO` shows it.
- Work stays with a technician who has gone, with no time limit.
- The name of a finished or withdrawn instrument can be added again, with any deadline, and then ranks as newly added.
- The pace of adding and withdrawing doesn't depend on whether anyone is waiting.
- A job that's replaced by the same instrument's next one takes no room among the 200,000, and doesn't count as dropped.
- A dropped job gives `ERR too_old` for good, even if its instrument was withdrawn or has been done again.

**Dates**
- A hand-out, a `DONE` or a `REDO` goes by the date on which the server sends it to be saved, even if a slow disk holds the reply until after midnight.
- If the clock is set back to a day on which a standard was fit, it's fit again, and those who are waiting are served within a second or so. Jobs stay in the order that their `DONE`s were accepted, whatever their dates.
- A `REDO` that was saved before the server had `ERR start_over` stands even if its `since` was in the future.

**Requests and connections**
- A `DONE` is refused with the first that applies of `not_yours`, `start_over` and `unfit`.
- A `REDO` is refused with the first that applies of `bad_name`, `bad_date`, `in_future`, `no_standard`, `too_old` and `full`.
- Whoever reaches the port can act as the front desk, or as any technician who isn't connected.
- Names are compared exactly, so `dmm-7` and `DMM-7` are two instruments.
- A connection that hasn't said `HELLO` is closed after ten silent minutes. A technician's isn't, though one that has died is dropped within about three minutes, and their name is in use until then. A break in the network of over a minute or so can drop a live one too.
- A line of nothing but spaces, tabs, carriage returns and form feeds is ignored at any length.
- Any connection is closed if it leaves a line unfinished for a minute, even a blank one, other than during a wait.
