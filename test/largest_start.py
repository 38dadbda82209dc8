"""Sets up the largest start, A, which has every boat in it and is the last that the order holds."""
import time

from harness import MAX_BOATS, MAX_STARTS, Client, enter, room_for_boats

SAILS = [f"SAIL-{number:027}" for number in range(MAX_BOATS)]
SAILS_IN_LINE = 123  # This many of the longest names fill a line.
CONNECTED = min(room_for_boats(), 1_000)


def connect_boats():
    return [Client(f"SUBSCRIBE {sail}") for sail in SAILS[:CONNECTED]]


def name_all(committee, boats, verb, *signal):
    """Names every boat in a command, and waits for those that are connected to get this signal."""
    began = time.monotonic()
    for first in range(0, len(SAILS), SAILS_IN_LINE):
        committee.command(f"{verb} a {' '.join(SAILS[first:][:SAILS_IN_LINE])}")
    for boat in boats:
        boat.expect(*signal)
    took = time.monotonic() - began
    print(f"{verb} of {len(SAILS)} boats reached {len(boats)} of them in {took:.2f} s")


def run_under(committee, boats, flag):
    committee.commands("POSTPONE a", f"FLAG a {flag}", "RESUME")
    for boat in boats:
        boat.wait_for_gun()


def restart_under_black(committee):
    """Every boat gets a Z penalty, and A then has a second gun under BLACK. Returns the boats that
    are connected, who have read all their signals."""
    enter(SAILS)
    for start in range(1, MAX_STARTS):
        committee.command(f"ENTER F{start} {SAILS[0]}")
        committee.commands(f"SCHEDULE S{start} NEXT F{start}", f"CANCEL S{start}")
    committee.commands(f"ENTER laser {SAILS[0]}", "GAP 3", "SEQUENCE 4 3 2")
    boats = connect_boats()

    committee.command("SCHEDULE a NEXT laser")
    run_under(committee, boats, "Z")
    name_all(committee, boats, "PENALIZE", "ZFP", "A", "1")
    committee.command("GENERAL_RECALL a")
    run_under(committee, boats, "BLACK")
    return boats
