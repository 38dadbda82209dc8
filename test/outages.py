#!/usr/bin/env python3
"""Puts the built broker through the outages that a scene can't show."""
import os
import subprocess
import time

from harness import PORT, TOKEN, Client, broker, seconds

BOTH_POSTPONED = [["POSTPONED", "A", "-", "LASER"], ["POSTPONED", "B", "-", "FINN"]]


def schedule_two_starts():
    """Returns the time of A's gun. B's is 5 seconds later."""
    committee = Client(f"COMMITTEE {TOKEN}")
    for line in ["ENTER laser GBR1", "ENTER finn NZL7", "GAP 5", "SEQUENCE 4 3 2"]:
        committee.command(line)
    gun = committee.command("SCHEDULE a NEXT laser")[2]
    committee.command("SCHEDULE b NEXT finn")
    return seconds(gun)


def order_after_restart(data):
    with broker(data):
        return Client(f"COMMITTEE {TOKEN}").order()


def no_such_address():
    with broker("no-address"):
        gun = schedule_two_starts()

    # This address is kept for documentation, so no machine has it.
    command = [os.environ["PROGRAM"], "--listen", f"192.0.2.1:{PORT}", "--data", "no-address"]
    environment = {**os.environ, "COMMITTEE_TOKEN": TOKEN}
    while time.time() < gun + 3:
        tried = subprocess.run(command, env=environment, capture_output=True, timeout=30)
        assert tried.returncode == 1 and b"can't listen" in tried.stderr, tried
        time.sleep(1)
    assert order_after_restart("no-address") == BOTH_POSTPONED


no_such_address()
