#!/usr/bin/env python3
"""Runs the built broker on real sockets and the real clock: a short race day and a regatta of the
largest size, each with a crash in it, and clients that misbehave."""
import contextlib
import signal
import socket
import threading
import time

from harness import (
    MAX_BOATS, MAX_FLEETS_IN_START, MAX_STARTS, PORT, Client, broker, enter, room_for_boats,
    seconds, sign_in,
)

FEW_FILES = 512  # A broker with this limit is soon full.


def short_day():
    with broker("short"):
        committee = sign_in()
        committee.commands("ENTER laser L1", "ENTER opti O1", "GAP 600", "SEQUENCE 9 6 3")
        boat = Client("SUBSCRIBE L1")
        gun = committee.command("SCHEDULE a NEXT laser")[2]
        second_gun = committee.command("SCHEDULE b NEXT opti")[2]
        for stage in ["SCHEDULED", "WARNING", "PREPARATORY", "FINAL", "STARTED"]:
            boat.expect(stage, "A", gun)
        assert time.time() >= seconds(gun), "the gun came early"
        print(f"the gun came {(time.time() - seconds(gun)) * 1000:.0f} ms after its time")

        committee.command("RECALL a L1")
        boat.expect("RECALL", "A")
        new_gun = committee.command("GENERAL_RECALL a")[2]
        assert seconds(new_gun) == seconds(second_gun) + 600

    with broker("short") as process:
        boat = Client("SUBSCRIBE L1")
        assert boat.welcome == ["OK", "2"], boat.welcome
        boat.expect("GENERAL_RECALL", "A")
        boat.expect("SCHEDULED", "A", new_gun)
        process.terminate()
        assert process.wait(10) == 0, "the broker didn't stop cleanly"


def largest_regatta(connected):
    fleets = [f"FLEET-{number:026}" for number in range(MAX_STARTS * MAX_FLEETS_IN_START)]
    sails = [f"SAIL-{number:027}" for number in range(MAX_BOATS)]
    with broker("large") as process:
        committee = sign_in()
        entries = [
            f"ENTER {fleet} {' '.join(sails[number::len(fleets)])}\n"
            for number, fleet in enumerate(fleets)
        ]
        committee.socket.sendall("".join(entries).encode())
        assert all(committee.read() == ["OK"] for _ in entries)
        for start in range(MAX_STARTS):
            shared_by = fleets[start * MAX_FLEETS_IN_START:][:MAX_FLEETS_IN_START]
            committee.command(f"SCHEDULE S{start} NEXT {' '.join(shared_by)}")

        # The first boat of these would move, but the second is one too many, so neither does.
        assert committee.ask(f"ENTER {fleets[-1]} {sails[0]} extra") == ["ERR", "too_many_boats"]
        assert committee.ask(f"SCHEDULE extra NEXT {fleets[0]}") == ["ERR", "too_many_starts"]

        boats = [Client(f"SUBSCRIBE {sail}") for sail in sails[:connected]]
        assert all(boat.next_signal()[0] == "SCHEDULED" for boat in boats)
        for line, stage in [("POSTPONE S0", "POSTPONED"), ("RESUME", "SCHEDULED")]:
            began = time.monotonic()
            committee.command(line)
            for number, boat in enumerate(boats):
                start = number % len(fleets) // MAX_FLEETS_IN_START
                assert boat.next_signal()[:2] == [stage, f"S{start}"]
            print(f"{line} reached {len(boats)} boats in {time.monotonic() - began:.2f} s")

        # The first start is given a short countdown, and the broker is frozen until it's missed.
        committee.commands("CANCEL S0", "CLOSE S0", "SEQUENCE 5 2 1")
        gun = committee.command(f"SCHEDULE S0 +0 {' '.join(fleets[:MAX_FLEETS_IN_START])}")[2]
        process.send_signal(signal.SIGSTOP)
        time.sleep(seconds(gun) + 3.1 - time.time())
        process.send_signal(signal.SIGCONT)
        began = time.monotonic()
        for boat in boats:
            while (stage := boat.next_signal()[0]) != "POSTPONED":
                assert stage != "STARTED", "a missed gun fired"
        print(f"a missed gun postponed {len(boats)} boats in {time.monotonic() - began:.2f} s")
        order = committee.order()

    with broker("large"):
        assert sign_in().order() == order, "the crash changed the order"


def flood(sails, have_arrived, is_over):
    """These boats arrive a hundred at a time, and send PING as fast as they can."""
    pings = b"PING\n" * 5_000
    unsent = {}
    while not is_over.wait(0.01):
        for sail in sails[len(unsent):][:100]:
            boat = socket.create_connection(("127.0.0.1", PORT))
            boat.setblocking(False)
            unsent[boat] = f"SUBSCRIBE {sail}\n".encode() + pings
        for boat in unsent:
            lines = unsent[boat] or pings
            with contextlib.suppress(BlockingIOError):
                unsent[boat] = lines[boat.send(lines):]
            with contextlib.suppress(BlockingIOError):
                boat.recv(1 << 20)
        if len(unsent) == len(sails):
            have_arrived.set()
    for boat in unsent:
        boat.close()


def ping_flood(connected):
    sails = [f"L{number}" for number in range(connected)]
    have_arrived, is_over = threading.Event(), threading.Event()
    flooder = threading.Thread(target=flood, args=(sails, have_arrived, is_over), daemon=True)
    with broker("flood"):
        enter(["quiet"] + sails)
        flooder.start()
        assert have_arrived.wait(60), "the flood didn't begin"

        began = time.monotonic()
        gun = sign_in().command("SCHEDULE a NEXT laser")[2]
        Client("SUBSCRIBE quiet").expect("SCHEDULED", "A", gun)
        waited = time.monotonic() - began
        print(f"a flood of PINGs kept an officer and a boat waiting for {waited:.2f} s")
        assert waited < 15, "that's too long"
        is_over.set()
        flooder.join()


@contextlib.contextmanager
def crowd(texts, chatter=b""):
    """Opens a connection for each text, and sends it. Until the block ends, they stay open and keep
    sending `chatter`, whatever they're told."""
    callers, is_over = [], threading.Event()

    def keep_sending():
        while chatter and not is_over.wait(0.005):
            for caller in callers:
                with contextlib.suppress(OSError):
                    caller.send(chatter)

    sender = threading.Thread(target=keep_sending)
    sender.start()
    try:
        for text in texts:
            caller = socket.create_connection(("127.0.0.1", PORT))
            caller.sendall(text.encode())
            callers.append(caller)
            time.sleep(0.001)
        time.sleep(1 if chatter else 0.5)
        yield
    finally:
        is_over.set()
        sender.join()
        for caller in callers:
            caller.close()


def one_sail_crowds_in():
    with broker("one-sail", files=FEW_FILES):
        enter(["L1", "L2"])
        with crowd(["SUBSCRIBE L1\n"] * FEW_FILES):
            officer = sign_in()
            boat = Client("SUBSCRIBE L2")
            assert boat.welcome == ["OK", "0"], boat.welcome
            assert officer.order() == []


CROWDS = {
    "many-boats": lambda number: f"SUBSCRIBE {number}\n",
    "few-boats": lambda number: f"SUBSCRIBE {number % 20}\n",
    "unknown-boats": lambda number: f"SUBSCRIBE X{number}\n",
    "wrong-tokens": lambda number: f"COMMITTEE {number}\n",
    "half-lines": lambda _: "SUBSCR",
    "long-lines": lambda _: "x" * 5_000,
    "silent": lambda _: "",
}


def anyone_crowds_in(kind, chatter=b""):
    """Officers can still stop a start, a boat who was there is told, and the room comes back."""
    print(f"a crowd of {kind}{' that keeps sending' if chatter else ''}", flush=True)
    with broker(f"{kind}-{len(chatter)}", files=FEW_FILES):
        enter([f"{number}" for number in range(FEW_FILES)])
        gun = sign_in().command("SCHEDULE a NEXT laser")[2]
        boat = Client("SUBSCRIBE 0")
        boat.expect("SCHEDULED", "A", gun)
        with crowd(map(CROWDS[kind], range(FEW_FILES)), chatter):
            officers = [sign_in() for _ in range(8)]
            officers[0].command("POSTPONE a")
            boat.expect("POSTPONED", "A")

        time.sleep(0.5)
        for latecomer in [Client(f"SUBSCRIBE {number}") for number in range(FEW_FILES // 3)]:
            assert latecomer.welcome == ["OK", "1"], (kind, latecomer.welcome)


room = room_for_boats()
short_day()
largest_regatta(connected=room)
ping_flood(connected=min(room, 2_000))
one_sail_crowds_in()
for kind in CROWDS:
    anyone_crowds_in(kind)
for kind in ["many-boats", "wrong-tokens", "long-lines"]:
    anyone_crowds_in(kind, chatter=b"PING\n")
