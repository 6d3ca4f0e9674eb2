# Notes

## Open questions
- **May a technician keep a standard and ask for more work?** SPEC.md passes over an instrument whose standard is "on another bench", but also hands one out "only while its required standard is free". We follow the stricter words: a technician isn't idle, and can't wait, until their standard is back.
- **What happens to work when its technician hangs up?** It stays theirs, with no time limit, since the instrument and the standard are still on their bench. Someone has to connect under that name to finish the work or put it back.
- **Who may connect?** SPEC.md has no passwords, so whoever reaches the port can act as the front desk or as any technician who isn't connected.

## What must always hold
1. Nobody who began waiting after me gets an instrument before I do.
2. The instrument that I'm given has the earliest recall deadline of those that can be done, and I'm not left waiting while one can be.
3. I'm never given an instrument whose standard is out, and my standard stays mine until I return it.
4. An instrument is never held by two technicians at once, and mine stays on my bench until I report it done or put it back.
5. Days until a deadline are counted by the calendar, so an overdue instrument has a negative count and ranks first.
6. Nothing that the server has confirmed is lost, through a hang-up, a restart or a power failure.

## Other rules
- Instruments with the same deadline go out in the order that they were added, and one that's put back keeps its rank.
- A technician begins waiting when their whole `NEXT` line is read and their earlier replies have been sent, so one who has stopped reading doesn't hold up the line. Hanging up, closing the sending side or a restart ends the wait, and the next one starts at the back.
- A full disk pauses the line, and nobody loses their place.
- An instrument is assigned once that's saved, even if the reply never arrives. `HELLO` shows it.
- A finished instrument is forgotten, so its name can be added again for the next recall. The desk can't edit or remove an instrument or a standard.
- Names are compared exactly, so `dmm-7` and `DMM-7` are two instruments.
- A connection that hasn't said `HELLO` is closed after ten silent minutes. A technician's isn't, though one that has died is dropped within about three minutes, and their name is in use until then. A break in the network of over a minute or so can drop a live one too.
- Any connection is closed if it leaves a line unfinished for a minute, other than during a wait.
