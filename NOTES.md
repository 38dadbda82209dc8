# Notes

## Open questions
- **Should the other starts move up after a general recall?** Here they keep their times, since a boat could miss a start that came earlier than she was told. So the fleets affected are those that share the recalled start.
- **What becomes of a start whose time passes while the broker is down?** Here the time stands, since the boats were told it and nobody changed it. When the broker is back, they're sent `STARTED` with that time and none of the countdown that they missed. Two such signals can arrive together, though their times are the gap apart. The committee can recall or cancel the start.
- **How long does an individual recall last?** The racing rules lower its flag after four minutes. Here it lasts until the committee ends it, so that a boat that was out of range still learns of it.

## Rules that must always hold
1. If my start time changes while I'm connected, I'm told.
2. A countdown that was cancelled, postponed or moved never fires.
3. However late I join, I get exactly the signals that are still in force for my boat, and none that are meant for another.
4. Two starts never come closer than the committee's gap.
5. A general recall sends my whole start to the back of the order, and my start never comes earlier than I was told.
6. Only the committee gives signals, and one that the broker has confirmed isn't lost in a crash.
