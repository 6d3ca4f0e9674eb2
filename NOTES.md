# Notes

## Open questions
- **May a technician keep a standard and ask for more work?** SPEC.md passes over an instrument whose standard is "on another bench", but also hands one out "only while its required standard is free". We follow the stricter words: a technician isn't idle, and can't wait, until their standard is back.
- **What happens to work when its technician hangs up?** It stays theirs, with no time limit, since the instrument and the standard are still on their bench. Someone has to connect under that name to finish the work or put it back.
- **Who may connect?** SPEC.md has no passwords, so whoever reaches the port can act as the front desk or as any technician who isn't connected.

## What must always hold
1. Nobody who began waiting after me gets an instrument before I do.
2. The instrument that I'm given has the earliest recall deadline of those that can be done, and I'm not left waiting while one can be.
3. I'm never given an instrument whose standard is out, and my standard stays mine until I return it.
4. An instrument is never held by two technicians at once.
5. Days until a deadline are counted by the calendar, so an overdue instrument has a negative count and ranks first.
6. Nothing that the server has confirmed is lost, through a hang-up, a restart or a power failure.
