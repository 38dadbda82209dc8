# Reviews

## 2027-01-07, at 7dcae41
One bug, which needs the broker to be stopped in the last few seconds before a gun.

### Bug: a clean stop fires a gun that no boat is sent
**Input.** The committee sends `ENTER laser GBR1`, `GAP 5`, `SEQUENCE 6 5 4` and `SCHEDULE a NEXT laser`. GBR1 is subscribed and reading. Another client, who needs no token, has sent `SUBSC` with no line ending. The broker gets SIGTERM 2 seconds before the gun, and is started again 4 seconds after the gun's time.

**Right answer.** Either GBR1 gets `SIGNAL STARTED A …`, or the gun doesn't fire and `ORDER` then lists `POSTPONED A - LASER`, as it does without that other client. Rule 10 in NOTES.md allows only those two, and by README.md a gun counts once it's "saved and released to the boats". The exception for an unheard gun is for a crash, where the broker can't tell who heard. Here it was asked to stop before the gun was due, and it exits with 0.

**What it did.** GBR1's connection stayed open until the gun's time, and was closed at that moment, with `SIGNAL FINAL A …` as its last line. After the restart, `ORDER` listed `STARTED A`, and the log said nothing of the gun. So the committee is told that a fleet started which never had its gun.

It happened in every run with a half-sent line and SIGTERM from 0.02 to 2.5 seconds before the gun, but not at 3.5. With no such line the window is shorter: none of 50 boats heard a gun that stood at 0.04 seconds, and none of 9,000 at 0.25. Closing the connections is the server library's way of stopping. What's counted here is the gun that fires meanwhile.

### For the owner to decide
README.md or NOTES.md names each of these gaps. All were tried, and could hurt someone.
- **Setting the clock forward comes off the gap.** With a gap of 300, a step of 290 seconds just after A's gun gave B her gun about 10 seconds after A's, with no preparatory signal. `ORDER` shows them 5 minutes apart. (Seen on the tests' simulated clock.)
- **A mistyped gap can't be taken back.** `GAP 86400` and at once `GAP 300` left the waiting start on the next day. Every start that moved has to be cancelled, closed and scheduled again, which also wipes its penalties, such as a black flag from before a general recall.
- **A stalled connection can be sent another boat's penalty.** B's connection had unread output during `RENUMBER B X` and `RENUMBER A B`, where A was black-flagged. It stayed open and got `SIGNAL BFD A`, so an innocent boat is told that she's out. Rule 13 and the RENUMBER ticket say otherwise, but NOTES.md allows it. It took a flood of unread `PONG`s to stall her.
- **`ENTER` hands on a withdrawn boat's penalty.** Whoever is next entered in that fleet with her number gets her `BFD`, though `RENUMBER` refuses that number for this very reason.
- **A stranger can keep every boat from connecting.** With 1,024 open files, one client who knew 10 sail numbers took all 520 places, and the next boat got `ERR full`. The committee still signed in.
- **With a very small gap, two guns can go out almost together.** With `GAP 1`, a stall that made A's gun 0.9 seconds late sent B's 0.1 seconds after it.

Two more, which neither file names:
- **A data file that has lost its end opens as an earlier day.** With its last 100 bytes of records cut off, a confirmed `CANCEL` and `RENUMBER` were gone and the start was `SCHEDULED` again. The only sign is a line in the log. A kill never caused that, and deeper cuts exit with 4.
- **Guesses at the token may never be slowed.** README.md says that they are from a public address. But by `stet doc auth_throttle`, a token of 16 bytes or more is always checked, and the real one is at least that long. This wasn't run, since only local addresses were at hand.

### Tried, with nothing found
- Odd tokens, names, numbers and times (offsets, fractions, leap seconds and the limits), CR LF, bad UTF-8, lines that are too long, and a command cut off by a dropped link.
- Swapping two boats' numbers in one burst, with up to 9,000 others connected, and just after a postponement or during a burst of `PING`s. The old connections always ended.
- 40 kills during a stream of `RENUMBER`s of a black-flagged boat. She always had one number, with her penalty, and lost no confirmed change.
- A disk that fails across a gun and recovers, data that's removed or replaced while in use or reached through a link, and a second broker on the same data.
- 9,000 connections flooding `PING`, with nearly 200 starts. A quiet boat's gun was 0.6 seconds late, and a `CANCEL` took 0.8.

### What the claims permit
`stet prove` passed on a copy with all six of these slips at once. The tests weren't run on it. None is in the program, and README.md shouldn't call these things proved.
- `PENALIZE` is always refused after a general recall.
- A Z penalty bars a boat, who is then sent `BFD` and no gun.
- `CANCEL` gets `OK` without being carried out.
- A boat's connection forgets what she was sent, so she gets no more `ENDED` lines.
- Every start needs an extra hour's notice.
- There's room for only 2 starts.

## 2027-01-07, second review, at b2b2c86
Two new bugs, and another way into the one above. All were seen in the built broker. Each begins with `ENTER laser GBR1`, `ENTER finn NZL7` and `GAP 5`.

### Bug 1: a broker that can't listen fires the guns anyway
**Input.** The committee sends `SEQUENCE 3 2 1`, `SCHEDULE a NEXT laser` and `SCHEDULE b NEXT finn`, and the broker is stopped at once. Another program takes its port. The broker is started again every second, as a supervisor would do, and each time exits with 1 and `can't listen`. The port is freed about 4 seconds after B's time.

**Right answer.** `ORDER` lists `POSTPONED A - LASER` and `POSTPONED B - FINN`, as it does if nobody tries to start the broker meanwhile. It was down throughout, and no boat could connect, so by README.md both guns were missed, and by rule 10 both starts are postponed. The exception for a crash doesn't fit, since a broker that never listened knows that nobody heard.

**What it did.** `ORDER` listed `STARTED A` and `STARTED B`, GBR1 subscribed and got `SIGNAL STARTED A …`, `RESUME` got `ERR nothing_postponed`, and `RECALL a GBR1` got `OK`. The log mentioned neither start. So every fleet whose time falls in the outage is recorded as having started, with no countdown and no gun. The same happened when `--listen` named an address that the machine didn't have, as it would while its network is down.

### Bug 2: a stall while a gun is going out sends two fleets their guns together
**Input.** LASER has 9,000 boats, all subscribed, and NZL7 is subscribed too. The committee sends `SEQUENCE 4 3 2`, `SCHEDULE a NEXT laser` and `SCHEDULE b NEXT finn`. The broker is stalled (SIGSTOP) from 0.03 seconds after A's time until B's time.

**Right answer.** The two fleets aren't sent their guns together (rule 10). NOTES.md lets two guns be sent at most 3 seconds closer than the gap, so these have to be at least 2 seconds apart, or a start has to be postponed.

**What it did.** 7,799 of A's boats were sent `SIGNAL STARTED A …` 5 seconds late, in the same second as NZL7 was sent `SIGNAL STARTED B …`. `ORDER` listed both as `STARTED`, and nothing was logged.

The window is short. With 9,000 boats, a stall at 0.15 seconds still caught 609. With 300, one at 0.003 seconds caught 243, and one at 0.01 caught none. README.md counts a gun as fired once it's "released", so the owner may choose to accept this, but rule 10 would then have to say so.

### The first review's bug, by another way
A clean stop also leaves standing a gun that was already missed. After `SEQUENCE 4 3 2` and `SCHEDULE a NEXT laser`, the disk took 5 seconds to sync the gun (a delay put in with strace), and the broker got SIGTERM 4 seconds after the gun's time. No client had half a line sent. GBR1's last line was `SIGNAL FINAL A …`, the broker exited with 0, and after a restart `ORDER` listed `STARTED A`. Without the SIGTERM, it was `POSTPONED A`, which is right. Try this case too when that bug is mended.

### For the owner to decide
- **Checking before a retry, as README.md advises, can still take back two penalties.** GBR1 had `ZFP 2`, and the disk took 3 seconds to sync. An officer sent `PARDON a GBR1`, lost the link and signed in again. `PENALTIES a` still gave `GBR1 ZFP 2`, as the first pardon was being saved. She sent it again, and GBR1 was left with none.
- **A general recall goes behind tomorrow's starts, and stays there.** With B already scheduled for the next day, `GENERAL_RECALL a` put A on the next day too. That is the back of the order, but cancelling B doesn't bring A back. Only cancelling A does, which wipes the black flags from the gun that was just recalled.
- **Three starts that ask for the same time go first, third, second.** `SCHEDULE` of A, B and C, each for 10:00, gave A 10:00, C 10:05 and B 10:10, just after B had been given 10:05. NOTES.md puts a start "behind any with the same" time, but that goes by the time that B was given, and not the one that was asked for.

### Tried, with nothing found
- The largest day: 10,000 boats connected, and 200 starts of 32 fleets each. No gun was heard more than 0.7 seconds late, and none was missed, even with `GAP 1`.
- 12,800 random commands on the real clock, with 70 kills. What a connected boat held always matched what a late joiner got, and a restart changed nothing.
- 30 kills among 7,000 saves of the largest order. No confirmed change was lost, and the data stayed near 7 MB at most.
- Syncs that fail or take 2 to 5 seconds across a gun, and a sync that fails during a `PARDON`, with and without a restart.
- 900 strangers who stay silent, trickle bytes or send wrong tokens, with 1,024 open files. The committee and a boat always got in.
- 40,000 boats' connections opened and then closed or reset, which lost no place, and 2 million `PING`s, which took no more memory.
- Tokens that look like HTTP, lists or `name:value`, or that have control bytes or bad UTF-8. A data folder that holds other files. A committee that hangs up straight after a burst of commands.

Changes of the clock weren't tried again.
