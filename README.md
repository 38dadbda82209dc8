# Regatta Signal Broker
On a busy race day, sailors struggle to tell which signals are meant for them. This broker is a TCP server that takes the race committee's commands, and sends each boat only the signals for her own start. It runs the countdowns, follows them through postponements and recalls, and saves the race day so that it survives a restart.

## Run a start
Build the broker and start it. The token is the committee's password, so choose your own for a real regatta.

    stet build
    COMMITTEE_TOKEN=choose-a-long-random-token tmp/main --listen 127.0.0.1:7000

It's ready when it prints `listening on 127.0.0.1:7000`. A first run also prints two warnings, which [Running the broker](#running-the-broker) explains.

In a second terminal, connect as the committee with a line client, such as `nc 127.0.0.1 7000`. Send the first line within a minute. These lines sign in, enter three boats in two fleets, and shorten the countdown to 30 seconds. Each gets `OK`.

    COMMITTEE choose-a-long-random-token
    ENTER laser GBR1 GBR2
    ENTER finn NZL7
    SEQUENCE 30 20 10

In a third terminal, connect in the same way as a boat. She gets `OK 0`, since she has no signals yet.

    SUBSCRIBE GBR1

As the committee, schedule a start called `first`, which both fleets share.

    SCHEDULE first NEXT laser finn

The reply gives its time, as in `OK SCHEDULED FIRST 2027-06-05T10:00:40Z LASER FINN`. **Now wait 40 seconds for the gun.** The boat gets these lines meanwhile, with your own start's time in them:

    SIGNAL SCHEDULED FIRST 2027-06-05T10:00:40Z
    ENDED SCHEDULED FIRST 2027-06-05T10:00:40Z
    SIGNAL WARNING FIRST 2027-06-05T10:00:40Z
    ENDED WARNING FIRST 2027-06-05T10:00:40Z
    SIGNAL PREPARATORY FIRST 2027-06-05T10:00:40Z
    ENDED PREPARATORY FIRST 2027-06-05T10:00:40Z
    SIGNAL FINAL FIRST 2027-06-05T10:00:40Z
    ENDED FINAL FIRST 2027-06-05T10:00:40Z
    SIGNAL STARTED FIRST 2027-06-05T10:00:40Z

Once she has `STARTED`, the committee can recall her for starting early, clear her when she has come back, and close the start.

    RECALL first GBR1
    CLEAR first GBR1
    CLOSE first

She gets `SIGNAL RECALL FIRST`, and then an `ENDED` line for that and for `STARTED`. To run the whole start again, send `GENERAL_RECALL first` in place of `CLOSE first`.

## The protocol
Each message is a line of words, and only the token is case-sensitive. The broker writes times in RFC 3339, in UTC. The committee can write them in RFC 3339 with any offset, or as `+600` for that many seconds from now.

### Boats
A boat begins with `SUBSCRIBE sail`, once the committee has entered her. She gets `OK n` and the n signals that are in force for her. From then on, she gets `SIGNAL …` when one begins, and `ENDED …` with the same words when it ends. She can send `PING`, and gets `PONG` with the broker's time.

| Signal | Meaning |
|-|-|
| `SCHEDULED start time` | Her start has this time. |
| `WARNING start time`, `PREPARATORY start time`, `FINAL start time` | These are the countdown, by default 5, 4 and 1 minutes before that time. |
| `STARTED start time` | This is the gun. |
| `POSTPONED start` | Her start has no time yet. |
| `CANCELLED start` | The start, or its race, is off. |
| `RECALL start` | She started early, and has to come back. |
| `GENERAL_RECALL start` | Her start will be run again. This lasts until its new countdown begins. |
| `FLAG start flag` | Her start is run under `I`, `Z`, `U` or `BLACK`. There's no such signal for `P`. |
| `ZFP start n` | She has n penalties under Z in this start. |
| `UFD start`, `BFD start` | She's disqualified under U, or under BLACK. |

While her fleet is in a start, one signal from the first five rows is in force, and others may be too. But while she has `BFD`, that's her only signal from the start.

### The committee
The committee begins with `COMMITTEE token`, on as many connections as it likes.

| Command | What it does |
|-|-|
| `ENTER fleet sail…` | Puts boats in a fleet, taking them out of any other. |
| `WITHDRAW sail` | Removes a boat, and disconnects her. |
| `RENUMBER old new` | Gives a boat a new sail number. |
| `GAP seconds` | Sets the least time between two starts, which is 300 at first. |
| `SEQUENCE warning preparatory final` | Sets the seconds from each signal to the gun, for starts that are scheduled afterward. |
| `SCHEDULE start time fleet…` | Adds a start that those fleets share. With `NEXT` for its time, it goes last. |
| `DELAY start time` | Postpones a start to a set time. It keeps its place in the order. |
| `POSTPONE start` | Postpones it indefinitely, with every start behind it. |
| `RESUME` | Gives the postponed starts times again. |
| `FLAG start flag` | Sets a start's flag to `P`, `I`, `Z`, `U` or `BLACK`. |
| `RECALL start sail…`, `CLEAR start sail…` | Gives or ends individual recalls, after the gun. |
| `PENALIZE start sail…` | Names boats that were over the line at the start's latest gun. |
| `PARDON start sail…` | Takes back each boat's latest penalty in that start. |
| `GENERAL_RECALL start` | Sends a start that has gone to the back of the order, even behind tomorrow's, and ends its individual recalls. The other starts keep their times. |
| `CANCEL start` | Calls a start off, before or after its gun. |
| `CLOSE start` | Ends the signals of a start that went or was cancelled, and frees its name and fleets. |
| `ORDER` | Replies `OK n GAP seconds`, and a line for each of the n starts: its stage, name, time (or `-`) and fleets. |
| `PENALTIES start` | Replies `OK n FLAG flag`, with the start's flag now, and n lines for the scorer. |

`OK` means that the command is saved. `ERR` is followed by a reason, such as `unknown_boat GBR9` or `wrong_stage STARTED`, and src/refusal.stet lists them. A command that's refused changes nothing.

### When a start goes
A time that the committee asks for is the earliest that the start can go. The broker makes it later if it has to, to keep the gap and to leave room for the whole countdown after a pause as long as its final part. By default that's six minutes in all. It then delays any starts behind that are too close. `SCHEDULE`, `DELAY` and `GENERAL_RECALL` reply with the start's line, which has its real time.

A start that's scheduled for a time goes behind every waiting start that asked for that time or an earlier one, so starts that all ask for 10:00 go in the order that they were scheduled. A start loses that turn when something other than `SCHEDULE` changes its time, such as a `DELAY` of it or of one ahead. Otherwise, the new start goes behind those whose times are no later than its own, once it has room for its countdown, and ahead of the rest.

A start never moves earlier, even if the gap is narrowed or another start is cancelled. So to undo a mistyped `GAP` or `DELAY`, you have to cancel, close and schedule again each start that moved, which wipes its penalties. A fleet is in one start at a time, so close one race before you schedule its next. Nothing closes by itself, even overnight.

### Flags and penalties
Every start begins under P. `FLAG` is accepted while the start is postponed, or is waiting and its preparatory signal isn't yet due. The flag lasts through delays, postponements, the gun and general recalls. `CANCEL` puts it back to P, and ends all the start's penalties. No flag or penalty moves a start.

`PENALIZE` is accepted while the start is `STARTED`, and while its general recall is in force. The penalty goes by the flag that the latest gun fired under, even if `FLAG` has changed it since. Naming a boat again for the same gun changes nothing.

| That gun's flag | `RECALL` | `PENALIZE` | After a general recall |
|-|-|-|-|
| P or I | Works | `ERR wrong_flag …` | |
| Z | Works | Gives `ZFP` | It stays, and she restarts. |
| U | `ERR wrong_flag U` | Gives `UFD` | It ends, and she restarts. `PENALIZE` gets `ERR wrong_flag U`. |
| BLACK | `ERR wrong_flag BLACK` | Gives `BFD` | It stays, and she's out. Naming her for a later gun gets `ERR barred sail`. |

`PARDON` is for a misread number, and works at any stage. For a boat with no penalty, the reply is `ERR not_penalized sail`. A boat that's no longer barred gets the signals in force at once.

Each line of `PENALTIES` is `sail ZFP count`, `sail UFD`, `sail BFD` or `sail RECALL`. They're sorted by the sail number's bytes, and then in that order. A penalty is only in force while she's in one of the start's fleets, but withdrawing or moving her doesn't wipe it, and she's still listed.

### A new sail number
`RENUMBER old new` works at any stage, even when all the entries are taken, and moves no start. The boat stays in her fleet, and her penalties and individual recalls go with her. The old number is free for another boat, and its connections end as they do after `WITHDRAW`.

If `old` isn't entered, the reply is `ERR unknown_boat old`. Otherwise it's `ERR boat_exists new` if `new` is entered, or if any start has a penalty or a recall for a withdrawn boat with that number. `ENTER` does accept such a number, but takes whoever has it to be her, with her penalties and recalls. To free the number and keep her record, enter her again, renumber her to a spare number, and withdraw that.

## Running the broker
| Setting | What it does |
|-|-|
| `--listen HOST:PORT` | Says where the committee and the boats connect. It's required. |
| `--data PATH` | Names the folder where the race day is saved, which is `data` by default. A folder that the broker makes is closed to other users. |
| `COMMITTEE_TOKEN` | Holds the committee's password, which has to be one word of 16 to 4,086 bytes. It's required. |
| `DATA_THERE=1` | Makes the broker refuse to start if the folder has no data. A first run warns about this, because a mistyped folder would otherwise begin an empty race day. Set it from the second run on. |
| `BACKUP_SENT` | Names the folder where a backup that's sent off the machine leaves its receipt. Every run warns until it's set. The broker makes no backups itself, so set it to `none` if you keep none or make your own. |

Stop the broker with Ctrl-C or SIGTERM.

| Exit code | Meaning |
|-|-|
| 0 | It stopped cleanly. |
| 1 | It failed in a way that has no code of its own, such as being unable to listen. |
| 2 | A setting is missing or wrong, or this build can't use the data. |
| 3 | Another broker has the data open, or the data is older than its last backup. |
| 4 | The data is damaged. |
| 101, 102 | It crashed on a bug, or ran out of memory. |
| 143 | The stop interrupted a save. |

This broker opens what any older one saved. Starts from before there were flags are under P, and one that was saved without the time that it asked for counts by the time that it has. An older broker may refuse what this one has saved, so keep a copy if you might go back.

### Who can connect
Nothing is encrypted, so the committee should connect over a network that it trusts. A guess at the token that has 16 bytes or more is never slowed down, whatever address it comes from, so only a random token is safe.

Boats need no password, so whoever subscribes with a sail number is taken to be that boat. A number can be subscribed more than once, until it holds as many connections as are still free. A stranger who knows a few numbers can therefore take every boat's place, but not the room that's kept for the committee.

### Limits
- There's room for 10,000 boats, 200 starts that haven't been closed, and 32 fleets in a start.
- A sail number, a fleet or a start is named by up to 32 letters, digits, `-` or `_`, and a line can have 4,096 bytes.
- A time that's asked for can be 366 days ahead, and a gap or a countdown can be up to a day.
- How many boats can be connected depends on the hard limit on open files. It's 520 if that's 1,024, and 10,000 if it's 18,000. A boat that doesn't fit gets `ERR full`.
- An officer may get `ERR full` too, during a flood of hundreds of new connections a second, so keep one connection signed in.

With 10,000 boats connected and 200 starts, a postponement reached them all in under a second, and each `PENALIZE` or `RENUMBER` took about a tenth of one.

## When something fails
### A command that may not have been saved
If the disk fails, the reply is `ERR not_saved`, or `ERR maybe_saved` if the command may have taken effect after all. After that or no reply, find out before you try again, since a second `PARDON` would take back another penalty.

On a slow disk, `ORDER` and `PENALTIES` may not yet show a command that's still being saved. So first send `GAP` with the gap that `ORDER` gives, which changes nothing, and wait for its `OK`. The lists are then up to date.

### A missed gun
A gun is *missed* if the broker can first give it 3 seconds or more after its time, or the gap or more if that's less. The broker may have been down, stalled or unable to listen, its disk may have been failing or too slow, or its clock may have been set forward.

A missed gun never fires, and the gap isn't kept from it. Its start is postponed with every start behind it, just as by `POSTPONE`, so a general recall stays in force. Boats are told, the log names the start, and the starts wait for `RESUME`. A gun that's less late fires with its own time, and doesn't hold back the next. If only countdown signals were missed, the time stands and boats get the latest of them.

### A stop or a crash
A gun counts as fired once it's saved and released to the boats. Once the broker is asked to stop, it releases no more. One that it has released goes to every boat that's reading, and any other is left to be fired or missed when the broker is back. If a gun was being saved, the broker allows the disk 20 seconds to take it back. If that fails, the log names the start and the exit code isn't 0.

A gun that's saved stands if it couldn't be taken back or the broker crashed, even if no boat heard it. Killing a broker that's stopping, or a second Ctrl-C, counts as a crash. So check `ORDER` after the restart, and give such a start a general recall if it's `STARTED`.

A crash loses no command that was confirmed. But if the data loses its end after a kill, as in a copy that's cut short, it may open as an earlier race day, with only a line in the log to say so. Check `ORDER` and `PENALTIES` if the log says that bytes of the journal were removed.

### A step of the clock, or a stall
If the clock is set forward by 3 seconds or more, that doesn't count toward the gap from the last gun. Nor does a stall that long which begins while a gun is going out to its boats, and any that begins within a second of the gun's release may be taken for one.

The gun stands. If the next start is now too close to it, that start is postponed with all behind it, just as for a missed gun. The broker takes up to a second to notice. A start that's far enough off keeps its time, and any time that's given afterward keeps the whole gap. A pause of the whole machine can look like a step, and so postpone a start without need.

Some time still comes off the gap:
- A step or a stall of under 3 seconds does, and so does a gun's lateness. Several of these can add up. With a gap of 3 seconds or less, that can be all or nearly all of it, so two guns can go out together.
- A step while the broker is down does too. So does a step or a stall that it hadn't saved when it crashed, or when it stopped with its disk failing.

### A gun on a wrong clock
If a gun fired while the clock was fast, the gap from it holds back every start once the clock is put right. To cure that, put the clock right, `CANCEL` any start that's waiting, `CLOSE` them all, and then `SCHEDULE`. The last gun then counts as having fired at that moment, so the new start waits one whole gap.

This doesn't work while `ORDER` lists any start, even a cancelled one. If the clock is slow and is set forward afterward, the new start may be postponed.

## What's proved and what's tested
`stet prove` checks the proofs, and `stet test --scripts` runs the tests. NOTES.md has the rules that they're meant to keep, and `stet prove --list-claims` gives each claim's exact words.

### Proved
The proofs are about the race day as it's saved, and the signals that are worked out from it. The gap that they keep is between times on the machine's clock. They trust Stet's libraries to store data and check a token, and say nothing of a call that panics, as one would for a time past the year 9999.

**Every saved change keeps these rules,** whether a command or the clock makes it. A start is *waiting* until it has its gun or is cancelled.
- No waiting start is closer than the gap to another, or to the last gun. Only the remedy for a wrong clock moves that gun's time. Once a step or a stall has been saved, running countdowns keep the gap from that too.
- A waiting start is never dropped, never comes earlier and never passes another. One that's added, moved or resumed has room for its whole countdown.
- A gun fires only for a waiting start that isn't postponed, whose time has come and wasn't missed. No change fires two, and a cancelled start stays cancelled until it's closed.
- A fleet is in one start at a time, and only a start that has gone has individual recalls.
- From the preparatory signal on, a flag only changes if that countdown is stopped. Penalties go by the flag that flew at the gun.

The one exception is taking back a gun that nobody has seen, which is the `skip_proof` that `stet prove` mentions. That change keeps the rules above from what boats were last shown, and undoes no command. This relies on a check that's made each time, and if the check fails, the broker takes nothing back and logs that.

**Commands do what they say.**
- Each is accepted exactly when the rules of the race allow it, though it can still fail to be saved. For `ENTER`, it's only proved that it's accepted if there's a free entry for each boat that it names.
- A command changes only the settings, entries, flags, penalties and recalls that it's meant to. A black flag lasts through restarts and new numbers, until it's pardoned or its start is cancelled or closed.
- A new start goes behind those whose turn comes first, and a general recall goes last and leaves the others as they were.
- A renumbered boat keeps her fleet and has the same signals as before, and so does every other boat.

**Countdowns follow the clock.** When the broker catches up with the clock, it fires a gun that's on time, postpones every waiting start if the gun was missed, and gives no signal early. If it has decided to hold fire, as at a stop, it saves no gun.

**A boat's signals are her own.** They're exactly those that her fleet's start has in force for her, and never include two times or another boat's recall. A boat with no penalty is given none, and a black-flagged boat has only `BFD`. An update holds exactly what has changed.

**Only the committee gives commands.** While the broker is serving, nothing but the clock and a connection whose token was found valid can change the race day, and a command succeeds only once its save has. Boats never hold more places than they have room for.

An order that's read from disk is checked for the gap, for unique names and for which starts have recalls. It isn't checked for a fleet that's in two starts, since that would be slow.

### Only tested
- Reading and carrying out each line that arrives is only tested, as is the wording of replies and signals. That includes the list that `PENALTIES` gives, and which reason a refusal gets.
- So are the exact time and place that a start gets, how long boats can be named for a gun, and the signal and count for a Z or U penalty, including that it doesn't bar her.
- The proofs take the sizes of the limits from the code, along with the room that a countdown needs, which second a written time means, and whether a fleet has a boat.
- Nothing is proved about whether a boat hears a signal, or when. Tests cover waking on time, sending updates, slow boats, and ending a withdrawn or renumbered boat's connections.
- Noticing a step or a stall, taking back a gun at the right moment, hiding it meanwhile, and what the broker does when it can't listen or is stopping are only tested.
- Tests alone show that a refused command changes nothing, that a confirmed one survives a crash, and that a crash leaves a renumbered boat one number.
- They also show that only `COMMITTEE_TOKEN` signs in, that it stays out of replies, the log and the disk, that a boat holds a place for just as long as she's connected, and that neither one sail number nor a crowd shuts the committee out. Those tests only use local addresses.

The tests compare generated race days with a plain model. They also put the whole server through races, power cuts, disk faults, stops, steps and stalls on a simulated machine, and run the largest regatta through the built broker.
