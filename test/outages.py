#!/usr/bin/env python3
"""Puts the built broker through the outages that a scene can't show."""
import signal
import socket
import time

from harness import PORT, Client, broker, enter, fail_to_start, room_for_boats, seconds, sign_in

BOTH_POSTPONED = [["POSTPONED", "A", "-", "LASER"], ["POSTPONED", "B", "-", "FINN"]]


def schedule_two_starts():
    """Returns the time of A's gun. B's is 5 seconds later."""
    committee = sign_in()
    committee.commands("ENTER laser GBR1", "ENTER finn NZL7", "GAP 5", "SEQUENCE 4 3 2")
    gun = committee.command("SCHEDULE a NEXT laser")[2]
    committee.command("SCHEDULE b NEXT finn")
    return seconds(gun)


def order_after_restart(data):
    with broker(data):
        return sign_in().order()


def no_such_address():
    with broker("no-address"):
        gun = schedule_two_starts()

    while time.time() < gun + 3:
        # This address is kept for documentation, so no machine has it.
        code, log = fail_to_start("no-address", host="192.0.2.1")
        assert code == 1 and "can't listen" in log, (code, log)
        time.sleep(1)
    assert order_after_restart("no-address") == BOTH_POSTPONED


def wait_until(moment):
    time.sleep(max(moment - time.time(), 0))


def had_gun(boat):
    """Reads to the end of her connection."""
    return any(line.startswith("SIGNAL STARTED") for line in boat.input)


def interrupted_before_gun():
    with broker("interrupted") as process:
        gun = schedule_two_starts()
        boat = Client("SUBSCRIBE GBR1")
        with socket.create_connection(("127.0.0.1", PORT)) as dawdler:
            dawdler.sendall(b"SUBSC")
            wait_until(gun - 1.5)
            process.send_signal(signal.SIGINT)
            assert process.wait(30) == 0
        assert not had_gun(boat)

    wait_until(gun + 3)
    assert order_after_restart("interrupted") == BOTH_POSTPONED


def connect_fleet(size):
    sails = [f"L{number}" for number in range(size)]
    enter(sails)
    return [Client(f"SUBSCRIBE {sail}") for sail in sails]


def stopped_as_gun_goes_out(size):
    with broker("stopped") as process:
        boats = connect_fleet(size)
        schedule_two_starts()
        first = boats.pop(0)
        first.wait_for_gun()
        process.terminate()
        assert process.wait(30) == 0
        left_out = sum(not had_gun(boat) for boat in boats)
        assert left_out == 0, f"{left_out} boats weren't sent a gun that stands"


def stalled_as_gun_goes_out(size):
    with broker("stalled") as process:
        first, *boats = connect_fleet(size)
        gun = schedule_two_starts()
        next_boat = Client("SUBSCRIBE NZL7")
        first.wait_for_gun()
        process.send_signal(signal.SIGSTOP)
        wait_until(gun + 4)
        unread = [boat.socket.recv(4096, socket.MSG_PEEK) for boat in boats]
        late = sum(b"SIGNAL STARTED" not in lines for lines in unread)
        print(f"the stall held up the gun for {late} of {size} boats")
        wait_until(gun + 5)
        process.send_signal(signal.SIGCONT)

        for boat in boats:
            boat.wait_for_gun()
        while (stage := next_boat.next_signal()[0]) not in ["STARTED", "POSTPONED"]:
            pass

        # On a busy machine, this script may be too slow to catch the gun going out.
        assert stage == "POSTPONED" or late == 0, "two fleets were started together"
        assert [start[0] for start in sign_in().order()] == ["STARTED", stage]


fleet_size = min(room_for_boats(), 9_000)
no_such_address()
interrupted_before_gun()
stopped_as_gun_goes_out(fleet_size)
stalled_as_gun_goes_out(fleet_size)
