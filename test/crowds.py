#!/usr/bin/env python3
"""Checks that crowds and floods of clients don't shut the committee or a boat out of the built
broker."""
import contextlib
import socket
import threading
import time

from harness import PORT, Client, broker, enter, room_for_boats, sign_in

FEW_FILES = 512  # A broker with this limit is soon full.


def flood(sails, have_arrived, is_over):
    """These boats arrive a hundred at a time, and send PING as fast as they can."""
    pings = b"PING\n" * 5_000
    unsent = {}
    while not is_over.wait(0.01):
        for sail in sails[len(unsent):][:100]:
            boat = socket.create_connection(("127.0.0.1", PORT))
            boat.setblocking(False)
            unsent[boat] = f"SUBSCRIBE {sail}\n".encode() + pings
        for boat in unsent:
            lines = unsent[boat] or pings
            with contextlib.suppress(BlockingIOError):
                unsent[boat] = lines[boat.send(lines):]
            with contextlib.suppress(BlockingIOError):
                boat.recv(1 << 20)
        if len(unsent) == len(sails):
            have_arrived.set()
    for boat in unsent:
        boat.close()


def ping_flood(connected):
    sails = [f"L{number}" for number in range(connected)]
    have_arrived, is_over = threading.Event(), threading.Event()
    flooder = threading.Thread(target=flood, args=(sails, have_arrived, is_over), daemon=True)
    with broker("flood"):
        enter(["quiet"] + sails)
        flooder.start()
        assert have_arrived.wait(60), "the flood didn't begin"

        began = time.monotonic()
        gun = sign_in().command("SCHEDULE a NEXT laser")[2]
        Client("SUBSCRIBE quiet").expect("SCHEDULED", "A", gun)
        waited = time.monotonic() - began
        print(f"a flood of PINGs kept an officer and a boat waiting for {waited:.2f} s")
        assert waited < 15, "that's too long"
        is_over.set()
        flooder.join()


@contextlib.contextmanager
def crowd(texts, chatter=b""):
    """Opens a connection for each text, and sends it. Until the block ends, they stay open and keep
    sending `chatter`, whatever they're told."""
    callers, is_over = [], threading.Event()

    def keep_sending():
        while chatter and not is_over.wait(0.005):
            for caller in callers:
                with contextlib.suppress(OSError):
                    caller.send(chatter)

    sender = threading.Thread(target=keep_sending)
    sender.start()
    try:
        for text in texts:
            caller = socket.create_connection(("127.0.0.1", PORT))
            caller.sendall(text.encode())
            callers.append(caller)
            time.sleep(0.001)
        time.sleep(1 if chatter else 0.5)
        yield
    finally:
        is_over.set()
        sender.join()
        for caller in callers:
            caller.close()


def one_sail_crowds_in():
    with broker("one-sail", files=FEW_FILES):
        enter(["L1", "L2"])
        with crowd(["SUBSCRIBE L1\n"] * FEW_FILES):
            officer = sign_in()
            boat = Client("SUBSCRIBE L2")
            assert boat.welcome == ["OK", "0"], boat.welcome
            assert officer.order() == []


CROWDS = {
    "many-boats": lambda number: f"SUBSCRIBE {number}\n",
    "few-boats": lambda number: f"SUBSCRIBE {number % 20}\n",
    "unknown-boats": lambda number: f"SUBSCRIBE X{number}\n",
    "wrong-tokens": lambda number: f"COMMITTEE {number}\n",
    "half-lines": lambda _: "SUBSCR",
    "long-lines": lambda _: "x" * 5_000,
    "silent": lambda _: "",
}


def anyone_crowds_in(kind, chatter=b""):
    """Officers can still stop a start, a boat who was there is told, and the room comes back."""
    print(f"a crowd of {kind}{' that keeps sending' if chatter else ''}", flush=True)
    with broker(f"{kind}-{len(chatter)}", files=FEW_FILES):
        enter([f"{number}" for number in range(FEW_FILES)])
        gun = sign_in().command("SCHEDULE a NEXT laser")[2]
        boat = Client("SUBSCRIBE 0")
        boat.expect("SCHEDULED", "A", gun)
        with crowd(map(CROWDS[kind], range(FEW_FILES)), chatter):
            officers = [sign_in() for _ in range(8)]
            officers[0].command("POSTPONE a")
            boat.expect("POSTPONED", "A")

        time.sleep(0.5)
        for latecomer in [Client(f"SUBSCRIBE {number}") for number in range(FEW_FILES // 3)]:
            assert latecomer.welcome == ["OK", "1"], (kind, latecomer.welcome)


ping_flood(connected=min(room_for_boats(), 2_000))
one_sail_crowds_in()
for kind in CROWDS:
    anyone_crowds_in(kind)
for kind in ["many-boats", "wrong-tokens", "long-lines"]:
    anyone_crowds_in(kind, chatter=b"PING\n")
