# Regatta Signal Broker
A TCP server that sends a race committee's signals to the boats that they concern. It runs each start's countdown, follows it through postponements and recalls, and saves the race day so that it survives a restart.

    stet build
    COMMITTEE_TOKEN=choose-a-long-random-token tmp/main --listen 127.0.0.1:7000 --data data

Connect with a line client, such as `nc 127.0.0.1 7000`. Here the committee sets up a start with a short countdown, and recalls it after the gun:

    COMMITTEE choose-a-long-random-token    OK
    ENTER laser GBR1 GBR2                   OK
    ENTER finn NZL7                         OK
    SEQUENCE 30 20 10                       OK
    SCHEDULE first NEXT laser finn          OK SCHEDULED FIRST 2027-06-05T10:00:40Z LASER FINN
    GENERAL_RECALL first                    OK SCHEDULED FIRST 2027-06-05T10:05:40Z LASER FINN

A boat that sends `SUBSCRIBE GBR1` just after the start is scheduled gets:

    OK 1
    SIGNAL SCHEDULED FIRST 2027-06-05T10:00:40Z
    ENDED SCHEDULED FIRST 2027-06-05T10:00:40Z
    SIGNAL WARNING FIRST 2027-06-05T10:00:40Z
    …
    SIGNAL STARTED FIRST 2027-06-05T10:00:40Z
    ENDED STARTED FIRST 2027-06-05T10:00:40Z
    SIGNAL GENERAL_RECALL FIRST
    SIGNAL SCHEDULED FIRST 2027-06-05T10:05:40Z

Boats need no password, and nothing is encrypted, so the committee should connect over a network that it trusts. Wrong tokens are only slowed down if they come from a public address, so choose one that can't be guessed. It has to be one word of 16 to 4,086 bytes, or the broker exits with 2.

Boats can't take the room that's kept for the committee. How many of their connections fit depends on the hard limit on open files: 520 if that's 1,024, and 10,000 if it's 18,000. A sail number can be subscribed more than once, until it holds as many connections as are still free. A boat that doesn't fit gets `ERR full`. So may an officer, during a flood of hundreds of new connections a second, so keep one connection signed in.

## The protocol
Each message is a line of words, and only the token is case-sensitive. A sail number, a fleet or a start is named by up to 32 letters, digits, `-` or `_`. The broker writes times in RFC 3339, in UTC. The committee can write them in RFC 3339 with any offset, or as `+600` for that many seconds from now.

### Boats
A boat begins with `SUBSCRIBE sail`, once the committee has entered her. She gets `OK n` and the n signals that are in force for her. From then on, she gets `SIGNAL …` when one begins, and `ENDED …` with the same words when it ends. She can send `PING`, and gets `PONG` with the broker's time.

| Signal | Meaning |
|-|-|
| `SCHEDULED start time` | Her start has this time. |
| `WARNING start time`, `PREPARATORY start time`, `FINAL start time` | The countdown, by default 5, 4 and 1 minutes before that time. |
| `STARTED start time` | The gun. |
| `POSTPONED start` | There's no time yet. |
| `CANCELLED start` | The start, or its race, is off. |
| `RECALL start` | She started early, and has to come back. |
| `GENERAL_RECALL start` | Her start will be run again. This lasts until its new countdown begins. |
| `FLAG start flag` | Her start is run under `I`, `Z`, `U` or `BLACK`. There's no such signal for `P`. |
| `ZFP start n` | She has n penalties under Z in this start. |
| `UFD start`, `BFD start` | She's disqualified under U, or under BLACK. |

While her fleet is in a start, one signal from the first five rows is in force, and others may be too. But while she has `BFD`, that's her only signal from the start.

### The committee
The committee begins with `COMMITTEE token`, on as many connections as it likes.

| Command | What it does |
|-|-|
| `ENTER fleet sail…` | Puts boats in a fleet, taking them out of any other. |
| `WITHDRAW sail` | Removes a boat, and disconnects her. |
| `RENUMBER old new` | Gives a boat a new sail number. |
| `GAP seconds` | Sets the least time between two starts, which is 300 at first. |
| `SEQUENCE warning preparatory final` | Sets the seconds from each signal to the gun, for starts that are scheduled afterward. |
| `SCHEDULE start time fleet…` | Adds a start that those fleets share. With `NEXT` for its time, it goes last. |
| `DELAY start time` | Postpones a start to a set time. It keeps its place in the order. |
| `POSTPONE start` | Postpones it indefinitely, with every start behind it. |
| `RESUME` | Gives the postponed starts times again. |
| `FLAG start flag` | Sets a start's flag to `P`, `I`, `Z`, `U` or `BLACK`. |
| `RECALL start sail…`, `CLEAR start sail…` | Gives or ends individual recalls, after the gun. |
| `PENALIZE start sail…` | Names boats that were over the line at the start's latest gun. |
| `PARDON start sail…` | Takes back each boat's latest penalty in that start. |
| `GENERAL_RECALL start` | Sends a start that has gone to the back of the order, and ends its individual recalls. |
| `CANCEL start` | Calls a start off, before or after its gun. |
| `CLOSE start` | Ends the signals of a start that went or was cancelled. Its name and fleets can then be scheduled again. |
| `ORDER` | Replies `OK n GAP seconds`, and a line for each of the n starts: its stage, name, time (or `-`) and fleets. |
| `PENALTIES start` | Replies `OK n FLAG flag`, with the start's flag now, and n lines for the scorer. |

A time that the committee asks for is the earliest that the start can go. The broker makes it later if it has to, to keep the gap and to leave room for the whole countdown after a pause as long as its final part (six minutes in all, by default). It then delays any starts behind that are too close. `SCHEDULE`, `DELAY` and `GENERAL_RECALL` reply with the start's line, which has its real time.

A start that's scheduled for a time goes behind every waiting start that asked for that time or an earlier one, so starts that all ask for 10:00 are spaced out in the order that they were scheduled. A start only has that claim until something other than `SCHEDULE` changes its time, such as a `DELAY` of it or of one ahead. Otherwise, the new start goes behind those whose times are no later than its own, once it has room for its countdown, and ahead of the rest.

`OK` means that the command is saved. `ERR` is followed by a reason, such as `unknown_boat GBR9` or `wrong_stage STARTED` (src/refusal.stet lists them), and means that the command changed nothing. If the disk fails, the reason is `not_saved`, or `maybe_saved` if the command may have taken effect after all. After that or no reply, check `ORDER` or `PENALTIES` before you try again, since a second `PARDON` would take back another penalty.

### Flags and penalties
Every start begins under P. `FLAG` is accepted while the start is postponed, or is waiting and its preparatory signal isn't yet due. The flag lasts through delays, postponements, the gun and general recalls. `CANCEL` puts it back to P, and ends all the start's penalties. None of this moves a start.

`PENALIZE` is accepted while the start is `STARTED`, and while its general recall is in force. The penalty goes by the flag that the latest gun fired under, even if `FLAG` has changed it since. Naming a boat again for the same gun changes nothing.

| That gun's flag | `RECALL` | `PENALIZE` | After a general recall |
|-|-|-|-|
| P or I | Works | `ERR wrong_flag …` | |
| Z | Works | Gives `ZFP` | It stays, and she restarts. |
| U | `ERR wrong_flag U` | Gives `UFD` | It ends, and she restarts. `PENALIZE` gets `ERR wrong_flag U`. |
| BLACK | `ERR wrong_flag BLACK` | Gives `BFD` | It stays, and she's out. Naming her for a later gun gets `ERR barred sail`. |

`PARDON` is for a misread number, and works at any stage. A boat with no penalty gets `ERR not_penalized sail`. One that's no longer barred gets the signals in force at once.

Each line of `PENALTIES` is `sail ZFP count`, `sail UFD`, `sail BFD` or `sail RECALL`. They're sorted by the sail number's bytes, and then in that order. A penalty is only in force while she's in one of the start's fleets, but withdrawing or moving her doesn't wipe it, and she's still listed.

Data from before there were flags opens with every start under P.

### A new sail number
`RENUMBER old new` works at any stage, even when all the entries are taken, and moves no start. The boat stays in her fleet, and from then on she subscribes and is named by the new number. The old one is free for another boat, and its connections end as they do after `WITHDRAW`. Her penalties and individual recalls go with her, so a black flag still bars her, and `PENALTIES` lists her by the new number.

If `old` isn't entered, the reply is `ERR unknown_boat old`. Otherwise, if `new` is entered or is the same as `old`, it's `ERR boat_exists new`. That's also the reply while `PENALTIES` lists a withdrawn boat by that number, in any start. `ENTER` accepts that number, but takes whoever has it to be her, with her penalties and recalls.

To free the number and keep her record, enter her again, renumber her to a spare number, and withdraw that. `PENALTIES` then lists her by the spare number.

### A missed gun
A gun is *missed* if the broker can first give it 3 seconds or more after its time, or the gap or more if that's less. It may have been down, stalled or unable to listen, its disk may have been failing or too slow to save the gun in time, or its clock may have been set forward.

A missed gun never fires, and the gap isn't kept from it. Its start is postponed with every start behind it, just as by `POSTPONE`, so a general recall stays in force. Boats are told, the log names the start, and the starts wait for `RESUME`. A gun that's less late fires with its own time. If only countdown signals were missed, the time stands and boats get the latest of them.

A gun counts as fired once it's saved and released to the boats. If the broker dies between the two, it can't tell afterward whether they heard it, so the gun stands.

### A step of the clock, or a stall
If the clock is set forward by 3 seconds or more, that doesn't count toward the gap from the last gun. Nor does a stall that long which begins while a gun is going out to its boats, and any that begins within a second of the gun's release may be taken for one.

The gun stands. If the next start is now too close to it, that start is postponed with all behind it, just as for a missed gun. The broker takes up to a second to notice. A start that's far enough off keeps its time, and any time that's given afterward keeps the whole gap.

These still come off the gap:
- A step or a stall of under 3 seconds. Several can add up, and so can a late gun.
- With a gap of 3 seconds or less, that can be all or nearly all of it, so two guns can go out together.
- A step while the broker is down, and a step or a stall that it hadn't saved when it crashed, or when it stopped with its disk failing.

A pause of the whole machine can look like a step, and so postpone a start without need.

### Stopping
After SIGTERM or SIGINT, the broker releases no more guns. One that it has released goes to every boat that's reading before her connection ends. Any other is left waiting, to be fired or missed when the broker is back.

If a gun was being saved, the broker takes it back before it exits, and allows the disk 20 seconds for that. If it can't, the log names the start and the exit code isn't 0. Check `ORDER` after the restart, and give that start a general recall if it's `STARTED`. Killing a broker that's stopping, or a second Ctrl-C, counts as a crash.

### A gun on a wrong clock
If a gun fired while the clock was fast, the gap from it holds back every start once the clock is put right. To cure that, `CANCEL` any start that's waiting, `CLOSE` them all, and then `SCHEDULE`. When that's accepted while `ORDER` lists no start, a last gun that's ahead of the clock counts from then on as having fired at that moment.

The remedy doesn't work while any start is listed, even a cancelled one, and the new start still waits a whole gap from that moment. Put the clock right first. If it's slow and is set forward afterward, the new start may be postponed.

### Older data
This broker opens what any older one saved. A start that was saved without the time that it asked for counts by the time that it has. An older broker may refuse what this one has saved, so keep a copy if you might go back.

## What's proved
The proofs are about the race day as it's saved, and the signals that are worked out from it. They don't say that a boat hears a signal, or when. The gap that they keep is between times on the machine's clock. Noticing a step of that clock or a stall, and so keeping the gap in real time, is only tested.

They trust Stet's libraries to store data and check a token, and say nothing of a call that panics, as one would for a time past the year 9999.

**Of every saved change,** whether a command or the clock makes it (src/changes.stet and src/order.stet). A start is *waiting* until it has its gun or is cancelled, even while it's postponed.
- No waiting start's time is closer than the gap to another's, or to that of the last gun. Only the remedy for a wrong clock moves that gun's time, and then only back to now.
- Once the broker has saved when the last gun really went, after a step or a stall, no countdown runs to a time that's closer than the gap to that.
- Two starts that are both still waiting never change places.
- A waiting start never comes earlier. One that's added, moved or resumed begins its countdown afresh, and has room for all of it.
- A waiting start is never dropped from the order. A cancelled one stays cancelled until it's closed.
- A gun fires only for a waiting start that isn't postponed, and only if its time has come and it isn't missed. No change fires two.
- A fleet is in one start at a time, and only a start that has gone has individual recalls.
- From the preparatory signal on, a start's flag only changes if it's postponed or cancelled, or has been given a new countdown. Penalties go by the flag that flew when the gun fired.

There's one exception. A gun is taken back before anyone sees it if, while it's being saved, it's missed, the broker is asked to stop, or a step or a stall is noticed. That change keeps the rules above from what boats were last shown, and **it undoes no command:** the gap and the entries stay, every start keeps its place, time, fleets, flag, penalties and individual recalls, and one that was postponed or cancelled stays so. This relies on a check that's made each time (see below). It's also the `skip_proof` that `stet prove` and `grade notes` mention.

**Of the commands** (src/commands.stet and src/state.stet). "Accepted" is about the rules of the race, so a command can still fail if it can't be saved.
- Only `GAP` changes the gap, only `SEQUENCE` the sequence, and only `ENTER`, `WITHDRAW` and `RENUMBER` the entries. Each sets just what it names.
- `ENTER` is accepted if there's a free entry for each boat that it names.
- `RENUMBER` is accepted exactly when the old number is entered, and the new one isn't entered and has no penalty or recall. She's then entered under just the new one, in the same fleet. Her penalties and recalls move to it, and nothing else changes. She has the same signals in force as before, and so does every other boat.
- `SCHEDULE` is accepted exactly when its name and fleets are free, each fleet has a boat, and it's within the limits. The start has the fleets that were named and the sequence that was in force, and is under P with no penalties. If it asked for a time, it's behind every waiting start that asked for that time or an earlier one, and that only `SCHEDULE` has moved since. Starts from older data aren't known to have asked.
- `DELAY` is accepted exactly when the start is waiting and isn't postponed, and the time is later and within the limits.
- A waiting start can always be cancelled, and can be postponed unless its gun fires first.
- `GENERAL_RECALL` is accepted exactly when the start has gone and hasn't been cancelled or closed. It puts that start last with the same fleets, and leaves the others as they were.
- `RECALL` is accepted exactly when the start has gone under P, I or Z, and each boat is in one of its fleets and isn't barred. `CLEAR` is accepted exactly when each boat is recalled to that start. They give or end the recalls that they name, and no others.
- `FLAG` is accepted exactly when the start is postponed, or is waiting and its preparatory signal hasn't been given and isn't due. Only it and `CANCEL` change a flag.
- While a gun is open for penalties, `PENALIZE` is accepted exactly when the table of flags allows it, and each boat is in one of the start's fleets and isn't barred by an earlier gun. Each then has one penalty for that gun, however often she's named. How long a gun is open, from its firing until a restart's countdown begins, is only tested.
- `PARDON` is accepted exactly when each boat has a penalty, and takes back just her latest. Neither it nor `PENALIZE` changes anything else.
- Otherwise, a penalty only ends with `CANCEL` or `CLOSE`, or with a general recall if it's under U. So a black flag lasts through restarts and changes of number.

**Of countdowns and postponements** (src/order.stet). Each of these is proved of one step, such as catching up with the clock. That the broker takes the right step at the right time is only tested.
- On catching up with the clock, the next start has its gun if that's on time. If it's missed, every waiting start is postponed and nothing else changes. Otherwise each running countdown gets the latest signal that's due, and none early. No flag or penalty changes.
- When the broker has decided to hold fire, as it does at a stop, catching up saves no gun.
- On learning when the last gun really went, every waiting start is postponed if a running one is too close to it. Otherwise no start changes.
- The time that's worked out for the next signal is when it's due.
- A start that's added to an empty order is held back by no more than the gap or the room for its countdown, whenever the last gun was. After a step or a stall, rounding can add a second.
- A postponement spares the starts ahead of it, and only resuming restarts one that's postponed.

**Of a boat's signals** (src/state.stet and src/signals.stet):
- They're exactly those that her own fleet's start has in force for her, with an individual recall only if it's hers. They never include two times.
- A black-flagged boat has `BFD` and no other signal from that start. A boat with no penalty on record is given none, whatever the others have. That a Z or U penalty gives the right signal and count, and doesn't bar her, is only tested.
- An update holds exactly the differences between her earlier signals and her present ones. So a waiting start's new time is always in it, unless she's barred.

**Of the connections** (src/main.stet, src/committee.stet, src/boat.stet and src/berths.stet):
- While the broker is serving, only the clock and a connection whose token was found valid can change the race day.
- A command succeeds only once its save has.
- A boat's connection works out signals only for the sail number that it subscribed with. If that number passes to another boat while the connection is stalled, it gets that boat's signals (see NOTES.md).
- Boats never hold more connections than there are places for them. A sail number that holds none is refused one only when they're all taken.

### Checked at run time
An order that's read from disk is tested for the gap, for unique names and for which starts have recalls. That a fleet is in one start is proved from an empty race day onward, but isn't tested then, since that would be slow.

Before a gun is taken back, the broker checks that what's saved differs from what boats were shown only by countdown signals and that gun. If there's anything more, it takes nothing back, and logs that.

### Only tested
- Parsing, that each command which arrives is then carried out, and the wording of replies and signals, including that endings are sent first.
- The list that `PENALTIES` gives, and which reason a refused command gets.
- The exact time that a start gets, that it goes no further back in the order than it has to, and when `ENTER` is refused.
- The sizes of the limits, that a start needs no more room than its countdown and the pause before it, which second a written time means, and whether a fleet has a boat. The proofs take those from the code.
- That a connection remembers what its boat was last told and really sends her updates, that the broker wakes on time, that a missed gun is logged, and that a slow boat holds up nobody.
- That a gun which is missed while it's being saved is taken back, and that no boat or command sees it meanwhile.
- That a broker which can't listen gives no signal. That one which is stopping releases no gun, sends those that it has released, and takes back any other or says that it can't.
- That a step of the clock or a stall is noticed, measured and saved before the next gun or command.
- That a refused command changes nothing, that a confirmed one survives a crash, and that a crash leaves a renumbered boat just one number.
- That a boat's connections end when she's withdrawn or renumbered.
- That COMMITTEE_TOKEN signs in and nothing else does, that a short one is refused, and that it stays out of replies, the log and the disk.
- That a boat holds her place for just as long as she's connected, that one sail number can't take them all, and that the committee gets in through a crowd or a flood of `PING`s. Those tests only use local addresses.

The tests compare generated race days with a plain model (src/model.tests). Those days use every command that changes something and set the clock back and forward, and some run through the whole server, with restarts. Other tests put the server through races, power cuts and disk faults, and time when boats hear their guns through generated outages, stops, steps and stalls. With 10,000 boats connected and 200 starts, a postponement reached them all in under a second, and each `PENALIZE` or `RENUMBER` took about a tenth of one.
