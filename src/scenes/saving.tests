// What's kept through crashes, power cuts and a failing disk.
import server/scenarios { move_clock, power_loss, set_disk_fault, start, wait }
import ../main { with_broker }
import ./helpers/clients { accept, command, receive, sign_in_again, signals, subscribe }
import ./helpers/clock { at, time_to, wait_until }
import ./helpers/openings { with_race_day }

with scenarios

test "entries survive a power failure" {
  with_broker(() => {
    accept(["ENTER laser 1 2", "WITHDRAW 2"])

    power_loss()
    start([])
    sign_in_again()
    expect command("WITHDRAW 2") == "ERR unknown_boat 2"
    accept(["WITHDRAW 1"])
  })
}

// This runs many times, each with a crash, a power loss or a disk fault at a different step.
test "whatever fails, a confirmed cancellation is kept, and its gun never fires" {
  with_race_day(() => {
    move_clock(6m)
    reply = simulate(() => command("CANCEL a"))

    move_clock(5m)
    power_loss()
    start([])
    heard = subscribe("l1")
    was_saved = heard == ["OK 1", "SIGNAL CANCELLED A"]
    was_dropped = heard == ["OK 1", "SIGNAL POSTPONED A"]  // The clock has jumped past its gun.
    expect (was_saved and reply != "ERR not_saved") or (was_dropped and reply != "OK")
  })
}

test "whatever fails, a general recall is saved whole or not at all" {
  with_race_day(() => {
    move_clock(10m)
    accept(["RECALL a l1"])
    expect command("DELAY b {at("10:00")}") == "OK SCHEDULED B 10:00 OPTI"
    reply = simulate(() => command("GENERAL_RECALL a"))

    power_loss()
    start([])
    heard = subscribe("l1")
    was_saved = heard == ["OK 2", "SIGNAL GENERAL_RECALL A", "SIGNAL SCHEDULED A 10:05"]
    was_dropped = heard == ["OK 2", "SIGNAL STARTED A 09:10", "SIGNAL RECALL A"]
    expect (was_saved and reply != "ERR not_saved") or (was_dropped and not reply.starts_with("OK"))
    expect subscribe("o1") == ["OK 1", "SIGNAL SCHEDULED B 10:00"]
  })
}

test "whatever fails around a gun, it fires and the next countdown runs, or both are postponed" {
  with_race_day(() => {
    move_clock(time_to("09:09", 59s))
    simulate(() => wait(2s))
    was_back_in_time = time_to("09:10", 2s) > 0s

    wait(2s)
    heard = subscribe("l1")

    // A simulation lets a minute pass after some faults, so look at a time that's past that.
    wait_until("09:13")
    if was_back_in_time or heard != ["OK 1", "SIGNAL POSTPONED A"] {
      expect heard == ["OK 1", "SIGNAL STARTED A 09:10"]
      expect subscribe("o1") == ["OK 1", "SIGNAL PREPARATORY B 09:15"]
    } else {
      expect subscribe("o1") == ["OK 1", "SIGNAL POSTPONED B"]
    }
  })
}

test "no boat hears of a command that couldn't be saved" {
  with_race_day(() => {
    _ = subscribe("l1")
    set_disk_fault(:full)
    expect command("DELAY a {at("09:30")}") == "ERR not_saved"
    expect receive("l1") == []

    set_disk_fault(:ok)
    accept(["POSTPONE a"])
    expect signals("l1") == ["POSTPONED A"]
  })
}

test "a countdown stands still while the disk is full, and catches up when it recovers" {
  with_race_day(() => {
    _ = subscribe("l1")
    set_disk_fault(:full)
    move_clock(7m)
    wait(2s)
    expect receive("l1") == []

    set_disk_fault(:ok)
    wait(2s)
    expect receive("l1") == ["ENDED SCHEDULED A 09:10", "SIGNAL PREPARATORY A 09:10"]
  })
}
