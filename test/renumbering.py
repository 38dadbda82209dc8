#!/usr/bin/env python3
"""Gives boats of the largest start new numbers in the built broker, and then crashes it."""
import time

from harness import Client, broker, sign_in
from largest_start import SAILS, restart_under_black

RENUMBERED = 20

# Each boat takes the number of the one before her.
OLD_NUMBERS = SAILS[:RENUMBERED]
NEW_NUMBERS = ["X" * 32] + OLD_NUMBERS[:-1]


def renumber_in_one_burst():
    committee = sign_in()
    boats = restart_under_black(committee)
    commands = [f"RENUMBER {old} {new}\n" for old, new in zip(OLD_NUMBERS, NEW_NUMBERS)]
    began = time.monotonic()
    committee.socket.sendall("".join(commands).encode())
    assert all(committee.read() == ["OK"] for _ in commands)
    print(f"each RENUMBER took {(time.monotonic() - began) / RENUMBERED * 1000:.0f} ms")
    for sail, boat in zip(OLD_NUMBERS, boats):
        assert [boat.read()[0] for _ in range(3)] == ["ENDED"] * 3
        assert boat.read() == ["ERR", "unknown_boat", sail]


def check_numbers():
    entered = sorted(NEW_NUMBERS + SAILS[RENUMBERED:])
    assert sign_in().penalties("a") == ("BLACK", [[sail, "ZFP", "1"] for sail in entered])
    assert Client(f"SUBSCRIBE {NEW_NUMBERS[0]}").welcome == ["OK", "3"]
    freed = OLD_NUMBERS[-1]
    assert Client(f"SUBSCRIBE {freed}").welcome == ["ERR", "unknown_boat", freed]


with broker("large"):
    renumber_in_one_burst()
with broker("large"):
    check_numbers()
