# Notes

## Rules that must always hold
1. If my start time changes while I'm connected, I'm told.
2. A countdown that was cancelled, postponed or moved never fires.
3. However late I join, I get exactly the signals that are still in force for my boat, and none that are meant for another. Nobody else is sent my penalty but the committee.
4. Two starts never come closer than the committee's gap. No command lets a start come closer than that to a gun that really fired, even if its start was later recalled, cancelled or closed. While the broker runs, no step of the clock or stall takes 3 seconds or more off the gap, and two guns never go out together, short of the limits that README.md gives.
5. A general recall sends my whole start to the back of the order, and a start never comes earlier than its boats were told. That's about the start, and not a boat who's moved to another.
6. Only the committee gives commands. One that the broker has confirmed isn't lost in a crash, or undone when an unseen gun is taken back.
7. My start waits until it has its gun or is cancelled, and once it's cancelled it stays so until it's closed.
8. I never hold two start times, and a time that's set or moved leaves room for its whole countdown.
9. However many boats are connected, the committee can still sign in.
10. My gun fires less than 3 seconds late, and less than the gap late, or my start is postponed and I'm told. Unless the broker crashed or its disk failed, a gun that stands was sent to me if I was connected and reading.
11. Once I'm black-flagged, I get no time, countdown or gun for that start, however often it's restarted or I reconnect, unless I'm pardoned. It's no longer my start, so rules 1 and 10 don't have me told of it.
12. My flag never changes between the preparatory signal and that countdown's gun, and my penalty is the one for the flag that I started under.
13. Changing my number never changes my fleet or any other boat's entry, and even after a crash I'm entered under just one of the two numbers.
14. While a withdrawn boat's number has a penalty or a recall, `RENUMBER` gives it to nobody.
15. Starts that ask for the same time go in the order in which they were scheduled, unless something other than `SCHEDULE` changed the earlier one's time before the later one asked.

## Other rules
### The order of starts
- A fleet needs a boat in it before it can be scheduled, which catches a misspelled name.
- When a start is placed, a postponed one counts by its last time and by the time that it asked for, so `POSTPONE` alone doesn't cost it its turn. It never goes before that last time.
- A start that's scheduled for `NEXT` has asked for no time, so one that asks for a time before its own goes ahead of it.
- A start that's scheduled or recalled to a place behind a postponed one is postponed too.

### Boats, recalls and penalties
- A boat that's moved to another fleet follows its start at once, even if that's earlier or she's black-flagged in the one that she left, since the move corrects her entry.
- A sail number or a fleet that's named twice in a command counts once.
- An individual recall lasts until the committee ends it, but is in force only while the boat is in one of that start's fleets. So if she's withdrawn, it's back when she's entered there again.
- A boat's penalties and individual recalls go with her to a new number in every start that's listed, even one that her fleet isn't in.
- A boat can be pardoned wherever she is, even if she's withdrawn, and can then be named again for the same gun. A pardon doesn't end an individual recall.
- A black-flagged boat keeps her Z penalties. `PENALTIES` lists them, and their signal is back if she's pardoned.
- `RECALL` and `PENALIZE` check each boat in turn, and give the first of these reasons that applies: `unknown_boat`, `unknown_start`, `not_in_start`, `wrong_stage`, `wrong_flag`, `barred`.
- A countdown that's postponed or moved is over, so the flag can be changed until the new one's preparatory signal. Setting the clock back doesn't reopen it.

### The clock, the disk and stopping
- A command that arrives once a gun's time has come finds that gun fired or missed already, even if the command is then refused.
- Times follow the machine's clock. If it's set back, no signal is taken back. A step back of up to a minute makes the broker's time stand still until the clock catches up.
- Steps of the clock forward and back, of 3 seconds or more, cancel out, so a clock that's put right holds up no start. One that was postponed meanwhile still waits for `RESUME`. The gap never begins before the gun's own time.
- After a stall while a gun is going out, the whole gap is kept from the end of the stall, rounded up to a second. A gun is going out until a fifth of a second has passed with no boat being sent it.
- A signal is sent only once it's saved, so while the disk is failing, countdowns stand still. They catch up when it recovers. Until then, `ORDER` lists what was last saved.
- A broker that doesn't get to listen gives no signal at all.
- Once the broker is asked to stop, countdowns stand still. A command that then finds a gun due gets `ERR not_saved`.

### Connections
- A boat that can't keep up skips the signals that began and ended meanwhile, and one that reads nothing for a minute while she has output waiting is disconnected. If her number is withdrawn or changed, and is entered again before she catches up, her connection stays and follows the boat that has it now.
- A wrong token, a bad first line, or anything but `PING` from a boat ends the connection, and so does a minute's silence before the first line or partway through any. The committee's connection survives a typo.
