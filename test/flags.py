#!/usr/bin/env python3
"""Runs flags and penalties through the built broker: on data from before there were any, and for a
start of the largest size."""
import pathlib
import time

from harness import MAX_BOATS, MAX_STARTS, Client, broker, enter, room_for_boats, sign_in

SAILS_IN_LINE = 123  # This many of the longest names fill a line.
RENUMBERED = 20


def penalties(committee, start):
    count, _, flag = committee.command(f"PENALTIES {start}")
    return flag, [committee.read() for _ in range(int(count))]


def old_data():
    """The broker that wrote this journal was killed just after start A's gun."""
    data = pathlib.Path("old")
    data.mkdir(mode=0o700)
    journal = pathlib.Path(__file__).with_name("data") / "before_flags.journal"
    (data / "state.0").write_text(f"\n{'-' * 62}\n")
    (data / "state.1").write_bytes(journal.read_bytes())
    with broker(data):
        committee = sign_in()
        assert penalties(committee, "a") == ("P", [])
        assert committee.ask("PENALIZE a GBR1") == ["ERR", "wrong_flag", "P"]
        committee.command("RECALL a GBR1")
        assert penalties(committee, "a") == ("P", [["GBR1", "RECALL"]])


def largest_start(connected):
    """Every boat is over the line under Z, and again under BLACK, and is then pardoned. Some
    then take new numbers."""
    sails = [f"SAIL-{number:027}" for number in range(MAX_BOATS)]

    def run_under(flag):
        committee.commands("POSTPONE a", f"FLAG a {flag}", "RESUME")
        for boat in boats:
            boat.wait_for_gun()

    def name_all(verb, *signal):
        began = time.monotonic()
        for first in range(0, len(sails), SAILS_IN_LINE):
            committee.command(f"{verb} a {' '.join(sails[first:][:SAILS_IN_LINE])}")
        for boat in boats:
            boat.expect(*signal)
        took = time.monotonic() - began
        print(f"{verb} of {len(sails)} boats reached {len(boats)} of them in {took:.2f} s")

    with broker("large"):
        enter(sails)
        committee = sign_in()
        for start in range(1, MAX_STARTS):
            committee.commands(f"ENTER F{start} {sails[0]}", f"SCHEDULE S{start} NEXT F{start}")
            committee.command(f"CANCEL S{start}")
        committee.commands(f"ENTER laser {sails[0]}", "GAP 3", "SEQUENCE 4 3 2")
        boats = [Client(f"SUBSCRIBE {sail}") for sail in sails[:connected]]

        committee.command("SCHEDULE a NEXT laser")
        run_under("Z")
        name_all("PENALIZE", "ZFP", "A", "1")
        committee.command("GENERAL_RECALL a")
        run_under("BLACK")
        name_all("PENALIZE", "BFD", "A")

    with broker("large"):
        committee = sign_in()
        began = time.monotonic()
        listed = penalties(committee, "a")
        print(f"PENALTIES gave {len(listed[1])} lines in {time.monotonic() - began:.2f} s")
        lines = [line for sail in sails for line in [[sail, "ZFP", "1"], [sail, "BFD"]]]
        assert listed == ("BLACK", lines), "the crash changed the penalties"

        boats.clear()
        boats += [Client(f"SUBSCRIBE {sail}") for sail in sails[:connected]]
        for boat in boats:
            assert boat.welcome == ["OK", "1"], boat.welcome
            boat.expect("BFD", "A")
        name_all("PARDON", "STARTED", "A", committee.order()[-1][2])
        assert penalties(committee, "a") == ("BLACK", lines[::2])
        for boat in boats:
            boat.expect("FLAG", "A", "BLACK")
            boat.expect("ZFP", "A", "1")

        # Each takes the number of the one before her, and the commands are all sent at once.
        numbers = ["X" * 32] + sails[:RENUMBERED]
        commands = [f"RENUMBER {old} {new}\n" for new, old in zip(numbers, numbers[1:])]
        began = time.monotonic()
        committee.socket.sendall("".join(commands).encode())
        assert all(committee.read() == ["OK"] for _ in commands)
        print(f"each RENUMBER took {(time.monotonic() - began) / RENUMBERED * 1000:.0f} ms")
        for sail, boat in zip(numbers[1:], boats):
            assert [boat.read()[0] for _ in range(3)] == ["ENDED"] * 3
            assert boat.read() == ["ERR", "unknown_boat", sail]

    with broker("large"):
        entered = sorted(numbers[:-1] + sails[RENUMBERED:])
        listed = penalties(sign_in(), "a")
        assert listed == ("BLACK", [[sail, "ZFP", "1"] for sail in entered])
        assert Client(f"SUBSCRIBE {numbers[0]}").welcome == ["OK", "3"]
        assert Client(f"SUBSCRIBE {numbers[-1]}").welcome == ["ERR", "unknown_boat", numbers[-1]]


old_data()
largest_start(connected=min(room_for_boats(), 1_000))
