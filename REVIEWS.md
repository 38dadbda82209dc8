# Reviews

## 2027-01-07, at 7dcae41
One bug, which needs the broker to be stopped in the last few seconds before a gun.

### Bug: a clean stop fires a gun that no boat is sent
**Input.** The committee sends `ENTER laser GBR1`, `GAP 5`, `SEQUENCE 6 5 4` and `SCHEDULE a NEXT laser`. GBR1 is subscribed and reading. Another client, who needs no token, has sent `SUBSC` with no line ending. The broker gets SIGTERM 2 seconds before the gun, and is started again 4 seconds after the gun's time.

**Right answer.** Either GBR1 gets `SIGNAL STARTED A …`, or the gun doesn't fire and `ORDER` then lists `POSTPONED A - LASER`, as it does without that other client. Rule 10 in NOTES.md allows only those two, and by README.md a gun counts once it's "saved and released to the boats". The exception for an unheard gun is for a crash, where the broker can't tell who heard. Here it was asked to stop before the gun was due, and it exits with 0.

**What it did.** GBR1's connection stayed open until the gun's time, and was closed at that moment, with `SIGNAL FINAL A …` as its last line. After the restart, `ORDER` listed `STARTED A`, and the log said nothing of the gun. So the committee is told that a fleet started which never had its gun.

It happened in every run with a half-sent line and SIGTERM from 0.02 to 2.5 seconds before the gun, but not at 3.5. With no such line the window is shorter: none of 50 boats heard a gun that stood at 0.04 seconds, and none of 9,000 at 0.25. Closing the connections is the server library's way of stopping. What's counted here is the gun that fires meanwhile.

### For the owner to decide
README.md or NOTES.md names each of these gaps. All were tried, and could hurt someone.
- **Setting the clock forward comes off the gap.** With a gap of 300, a step of 290 seconds just after A's gun gave B her gun about 10 seconds after A's, with no preparatory signal. `ORDER` shows them 5 minutes apart. (Seen on the tests' simulated clock.)
- **A mistyped gap can't be taken back.** `GAP 86400` and at once `GAP 300` left the waiting start on the next day. Every start that moved has to be cancelled, closed and scheduled again, which also wipes its penalties, such as a black flag from before a general recall.
- **A stalled connection can be sent another boat's penalty.** B's connection had unread output during `RENUMBER B X` and `RENUMBER A B`, where A was black-flagged. It stayed open and got `SIGNAL BFD A`, so an innocent boat is told that she's out. Rule 13 and the RENUMBER ticket say otherwise, but NOTES.md allows it. It took a flood of unread `PONG`s to stall her.
- **`ENTER` hands on a withdrawn boat's penalty.** Whoever is next entered in that fleet with her number gets her `BFD`, though `RENUMBER` refuses that number for this very reason.
- **A stranger can keep every boat from connecting.** With 1,024 open files, one client who knew 10 sail numbers took all 520 places, and the next boat got `ERR full`. The committee still signed in.
- **With a very small gap, two guns can go out almost together.** With `GAP 1`, a stall that made A's gun 0.9 seconds late sent B's 0.1 seconds after it.

Two more, which neither file names:
- **A data file that has lost its end opens as an earlier day.** With its last 100 bytes of records cut off, a confirmed `CANCEL` and `RENUMBER` were gone and the start was `SCHEDULED` again. The only sign is a line in the log. A kill never caused that, and deeper cuts exit with 4.
- **Guesses at the token may never be slowed.** README.md says that they are from a public address. But by `stet doc auth_throttle`, a token of 16 bytes or more is always checked, and the real one is at least that long. This wasn't run, since only local addresses were at hand.

### Tried, with nothing found
- Odd tokens, names, numbers and times (offsets, fractions, leap seconds and the limits), CR LF, bad UTF-8, lines that are too long, and a command cut off by a dropped link.
- Swapping two boats' numbers in one burst, with up to 9,000 others connected, and just after a postponement or during a burst of `PING`s. The old connections always ended.
- 40 kills during a stream of `RENUMBER`s of a black-flagged boat. She always had one number, with her penalty, and lost no confirmed change.
- A disk that fails across a gun and recovers, data that's removed or replaced while in use or reached through a link, and a second broker on the same data.
- 9,000 connections flooding `PING`, with nearly 200 starts. A quiet boat's gun was 0.6 seconds late, and a `CANCEL` took 0.8.

### What the claims permit
`stet prove` passed on a copy with all six of these slips at once. The tests weren't run on it. None is in the program, and README.md shouldn't call these things proved.
- `PENALIZE` is always refused after a general recall.
- A Z penalty bars a boat, who is then sent `BFD` and no gun.
- `CANCEL` gets `OK` without being carried out.
- A boat's connection forgets what she was sent, so she gets no more `ENDED` lines.
- Every start needs an extra hour's notice.
- There's room for only 2 starts.
