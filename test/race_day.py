#!/usr/bin/env python3
"""Runs the built broker on real sockets and the real clock: a short race day and a regatta of the
largest size, each with a crash in it."""
import signal
import time

from harness import (
    MAX_BOATS, MAX_FLEETS_IN_START, MAX_STARTS, Client, broker, room_for_boats, seconds, sign_in,
)


def short_day():
    with broker("short"):
        committee = sign_in()
        committee.commands("ENTER laser L1", "ENTER opti O1", "GAP 600", "SEQUENCE 9 6 3")
        boat = Client("SUBSCRIBE L1")
        gun = committee.command("SCHEDULE a NEXT laser")[2]
        second_gun = committee.command("SCHEDULE b NEXT opti")[2]
        for stage in ["SCHEDULED", "WARNING", "PREPARATORY", "FINAL", "STARTED"]:
            boat.expect(stage, "A", gun)
        assert time.time() >= seconds(gun), "the gun came early"
        print(f"the gun came {(time.time() - seconds(gun)) * 1000:.0f} ms after its time")

        committee.command("RECALL a L1")
        boat.expect("RECALL", "A")
        new_gun = committee.command("GENERAL_RECALL a")[2]
        assert seconds(new_gun) == seconds(second_gun) + 600

    with broker("short") as process:
        boat = Client("SUBSCRIBE L1")
        assert boat.welcome == ["OK", "2"], boat.welcome
        boat.expect("GENERAL_RECALL", "A")
        boat.expect("SCHEDULED", "A", new_gun)
        process.terminate()
        assert process.wait(10) == 0, "the broker didn't stop cleanly"


def largest_regatta(connected):
    fleets = [f"FLEET-{number:026}" for number in range(MAX_STARTS * MAX_FLEETS_IN_START)]
    sails = [f"SAIL-{number:027}" for number in range(MAX_BOATS)]
    with broker("large") as process:
        committee = sign_in()
        entries = [
            f"ENTER {fleet} {' '.join(sails[number::len(fleets)])}\n"
            for number, fleet in enumerate(fleets)
        ]
        committee.socket.sendall("".join(entries).encode())
        assert all(committee.read() == ["OK"] for _ in entries)
        for start in range(MAX_STARTS):
            shared_by = fleets[start * MAX_FLEETS_IN_START:][:MAX_FLEETS_IN_START]
            committee.command(f"SCHEDULE S{start} NEXT {' '.join(shared_by)}")

        # The first boat of these would move, but the second is one too many, so neither does.
        assert committee.ask(f"ENTER {fleets[-1]} {sails[0]} extra") == ["ERR", "too_many_boats"]
        assert committee.ask(f"SCHEDULE extra NEXT {fleets[0]}") == ["ERR", "too_many_starts"]

        boats = [Client(f"SUBSCRIBE {sail}") for sail in sails[:connected]]
        assert all(boat.next_signal()[0] == "SCHEDULED" for boat in boats)
        for line, stage in [("POSTPONE S0", "POSTPONED"), ("RESUME", "SCHEDULED")]:
            began = time.monotonic()
            committee.command(line)
            for number, boat in enumerate(boats):
                start = number % len(fleets) // MAX_FLEETS_IN_START
                assert boat.next_signal()[:2] == [stage, f"S{start}"]
            print(f"{line} reached {len(boats)} boats in {time.monotonic() - began:.2f} s")

        # The first start is given a short countdown, and the broker is frozen until it's missed.
        committee.commands("CANCEL S0", "CLOSE S0", "SEQUENCE 5 2 1")
        gun = committee.command(f"SCHEDULE S0 +0 {' '.join(fleets[:MAX_FLEETS_IN_START])}")[2]
        process.send_signal(signal.SIGSTOP)
        time.sleep(seconds(gun) + 3.1 - time.time())
        process.send_signal(signal.SIGCONT)
        began = time.monotonic()
        for boat in boats:
            while (stage := boat.next_signal()[0]) != "POSTPONED":
                assert stage != "STARTED", "a missed gun fired"
        print(f"a missed gun postponed {len(boats)} boats in {time.monotonic() - began:.2f} s")
        order = committee.order()

    with broker("large"):
        assert sign_in().order() == order, "the crash changed the order"


room = room_for_boats()
short_day()
largest_regatta(connected=room)
