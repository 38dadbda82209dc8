#!/usr/bin/env python3
"""Penalizes and pardons every boat of the largest start in the built broker, across a crash."""
import time

from harness import broker, sign_in
from largest_start import SAILS, connect_boats, name_all, restart_under_black


def black_flag_all():
    committee = sign_in()
    boats = restart_under_black(committee)
    name_all(committee, boats, "PENALIZE", "BFD", "A")


def check_penalties():
    committee = sign_in()
    began = time.monotonic()
    listed = committee.penalties("a")
    print(f"PENALTIES gave {len(listed[1])} lines in {time.monotonic() - began:.2f} s")
    lines = [line for sail in SAILS for line in [[sail, "ZFP", "1"], [sail, "BFD"]]]
    assert listed == ("BLACK", lines), "the crash changed the penalties"


def pardon_all():
    committee = sign_in()
    boats = connect_boats()
    for boat in boats:
        assert boat.welcome == ["OK", "1"], boat.welcome
        boat.expect("BFD", "A")
    name_all(committee, boats, "PARDON", "STARTED", "A", committee.order()[-1][2])
    check_pardons()
    for boat in boats:
        boat.expect("FLAG", "A", "BLACK")
        boat.expect("ZFP", "A", "1")


def check_pardons():
    assert sign_in().penalties("a") == ("BLACK", [[sail, "ZFP", "1"] for sail in SAILS])


with broker("large"):
    black_flag_all()
with broker("large"):
    check_penalties()
    pardon_all()
with broker("large"):
    check_pardons()
