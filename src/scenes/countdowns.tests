// What boats are told of their starts, as they count down or are moved or stopped.
import tasks
import server/scenarios { move_clock, power_loss, set_disk_fault, start, wait, write_bytes }
import ./helpers/clients {
  accept, ask_for, command, receive, send, sign_in_again, signals, subscribe, timetable,
}
import ./helpers/clock { at, clock, moment, wait_until }
import ./helpers/openings { with_fleets, with_race_day }

with scenarios

// ## Following a start

test "a boat is told her own start's time, and is told again only if it changes" {
  with_race_day(() => {
    expect subscribe("l1") == ["OK 1", "SIGNAL SCHEDULED A 09:10"]
    expect subscribe("o1") == ["OK 1", "SIGNAL SCHEDULED B 09:15"]

    accept(["GAP 600"])
    expect receive("l1") == []
    expect receive("o1") == ["ENDED SCHEDULED B 09:15", "SIGNAL SCHEDULED B 09:20"]
  })
}

test "a boat that changes fleet follows her new start, until she's withdrawn" {
  with_race_day(() => {
    _ = subscribe("l1")
    accept(["ENTER opti l1"])
    expect receive("l1") == ["ENDED SCHEDULED A 09:10", "SIGNAL SCHEDULED B 09:15"]

    accept(["WITHDRAW l1"])
    expect receive("l1") == ["ENDED SCHEDULED B 09:15", "ERR unknown_boat L1"]
    expect subscribe("x9") == ["ERR unknown_boat X9"]
  })
}

test "a boat that's moved to an earlier start follows it at once" {
  with_race_day(() => {
    wait_until("09:09", 30s)
    _ = subscribe("o1")
    accept(["ENTER laser o1"])
    expect receive("o1") == ["ENDED SCHEDULED B 09:15", "SIGNAL FINAL A 09:10"]
  })
}

test "a boat that subscribes just as her time changes ends up with the new one" {
  with_race_day(() => {
    (heard, _) =
      simulate(only: [], () => tasks.all(() => subscribe("o1"), () => command("GAP 600")))
    expect (heard + receive("o1")).last() == "SIGNAL SCHEDULED B 09:20"
  })
}

// ## Counting down

test "fleets that share a start get the same countdown, and the next fleet gets its own" {
  with_race_day(() => {
    for sail in ["l1", "f1", "o1"] { _ = subscribe(sail) }
    wait_until("09:10", 1s)
    expect signals(each("l1", "f1"))
      == ["WARNING A 09:10", "PREPARATORY A 09:10", "FINAL A 09:10", "STARTED A 09:10"]
    expect signals("o1") == ["WARNING B 09:15"]
  })
}

test "the gun comes on the second, and is in force until the start is closed" {
  with_race_day(() => {
    wait_until("09:09", 58_500ms)
    expect subscribe("l1") == ["OK 1", "SIGNAL FINAL A 09:10"]
    expect write_bytes("l1", "", 5s).contains("SIGNAL STARTED A")
    gun_read_at = clock()

    // A read only ends after a silence, so take off the time that an instant reply takes.
    _ = send("l1", "PING")
    read_time = clock() - gun_read_at
    expect -5ms <= gun_read_at - read_time - moment("09:10") <= 10ms

    wait(1h)
    expect subscribe("l2") == ["OK 1", "SIGNAL STARTED A 09:10"]
    accept(["CLOSE a"])
    expect receive("l2") == ["ENDED STARTED A 09:10"]
    expect subscribe("f1") == ["OK 0"]
  })
}

test "countdowns catch up after a restart, and after the clock is set forward" {
  with_race_day(() => {
    wait_until("09:10", 1s)
    power_loss()
    wait_until("09:10", 30s)
    start([])
    expect subscribe("l1") == ["OK 1", "SIGNAL STARTED A 09:10"]
    expect subscribe("o1") == ["OK 1", "SIGNAL WARNING B 09:15"]

    power_loss()
    scenarios.close("o1")
    wait_until("09:11", 30s)
    start([])
    expect subscribe("o1") == ["OK 1", "SIGNAL PREPARATORY B 09:15"]

    // The step doesn't count toward the gap, so B needs room for it.
    sign_in_again()
    accept(["GAP 120"])
    move_clock(3m)
    wait(1s)
    expect signals("o1") == ["FINAL B 09:15"]
  })
}

test "each start keeps the sequence that it was scheduled with" {
  with_race_day(() => {
    accept(["ENTER moth m1", "SEQUENCE 180 120 60"])
    wait_until("09:01")
    expect command("SCHEDULE c +0 moth") == "OK SCHEDULED C 09:05 MOTH"
    wait_until("09:02", 30s)
    expect subscribe("m1") == ["OK 1", "SIGNAL WARNING C 09:05"]
    wait_until("09:03", 1s)
    expect signals("m1") == ["PREPARATORY C 09:05"]
    wait_until("09:05", 1s)
    expect subscribe("l1") == ["OK 1", "SIGNAL WARNING A 09:10"]
  })
}

// ## Postponing, delaying and cancelling

test "a postponed countdown stops, and begins again a minute after it's resumed" {
  with_race_day(() => {
    wait_until("09:09", 50s)
    for sail in ["l1", "o1"] { _ = subscribe(sail) }
    accept(["POSTPONE a"])
    wait_until("09:30")
    expect send("committee", "ORDER")
      == ["OK 2 GAP 300", "POSTPONED A - LASER FINN", "POSTPONED B - OPTI"]
    accept(["RESUME"])
    expect signals("o1") == ["POSTPONED B", "SCHEDULED B 09:41"]

    wait_until("09:31", 1s)
    expect signals("l1") == ["POSTPONED A", "SCHEDULED A 09:36", "WARNING A 09:36"]
  })
}

test "a delay is sent to the fleets behind it too, and the old time passes in silence" {
  with_race_day(() => {
    wait_until("09:09", 50s)
    for sail in ["l1", "o1"] { _ = subscribe(sail) }
    expect command("DELAY a {at("09:30")}") == "OK SCHEDULED A 09:30 LASER FINN"
    wait_until("09:20")
    expect receive("l1") == ["ENDED FINAL A 09:10", "SIGNAL SCHEDULED A 09:30"]
    expect receive("o1") == ["ENDED SCHEDULED B 09:15", "SIGNAL SCHEDULED B 09:35"]
  })
}

test "a cancelled countdown never fires, even if its name is used again" {
  with_race_day(() => {
    wait_until("09:09", 50s)
    _ = subscribe("l1")
    accept(["CANCEL a"])
    expect subscribe("f1") == ["OK 1", "SIGNAL CANCELLED A"]
    accept(["CLOSE a"])
    expect command("SCHEDULE a next laser") == "OK SCHEDULED A 09:20 LASER"
    wait_until("09:11")
    expect signals("l1") == ["CANCELLED A", "SCHEDULED A 09:20"]
    expect receive("f1") == ["ENDED CANCELLED A"]
  })
}

test "a postponement that races the gun either stops it or is refused, even on a slow disk" {
  with_race_day(() => {
    move_clock(9m + 50s)
    wait(2s)
    _ = subscribe("l1")
    set_disk_fault(:slow(400ms))
    offset = each(-500ms, -200ms, -2ms, 0s, 200ms)
    wait_until("09:10", offset)
    reply = simulate(only: [], () => command("POSTPONE a"))
    wait(5s)

    if offset <= -200ms { expect reply == "OK" }
    if offset >= 0s { expect reply != "OK" }
    if reply == "OK" {
      expect signals("l1") == ["POSTPONED A"]
    } else {
      expect reply == "ERR wrong_stage STARTED" and signals("l1") == ["STARTED A 09:10"]
    }
  })
}

test "a postponed start can be cancelled, even twice, and the one behind it waits for RESUME" {
  with_fleets(() => {
    ask_for("a", "10:00", "laser")
    expect command("SCHEDULE b NEXT finn") == "OK SCHEDULED B 10:05 FINN"
    accept(["POSTPONE a", "CANCEL a", "CANCEL a"])
    expect send("committee", "ORDER")[1..] == ["CANCELLED A - LASER", "POSTPONED B - FINN"]
    accept(["RESUME"])
    expect timetable() == "A -, B 10:05"
  })
}
