// These tests run the real main on a simulated network, disk and clock.
import tasks
import server/scenarios {
  checkpoint, kill, move_clock, power_loss, send_sigterm, set_disk_fault, start, wait, write_bytes,
}
import ./scenes/helpers/clients {
  accept, ask_for, command, receive, send, sign_in, sign_in_again, signals, subscribe, timetable,
  token,
}
import ./scenes/helpers/clock { at, clock, moment, time_to, wait_past, wait_until }
import ./scenes/helpers/faults { Tenths, start_again }
import ./scenes/helpers/openings { both_postponed, with_fleets, with_race_day, with_two_starts }

with scenarios

// Starts the broker at 09:00 on the race day, with the committee signed in.
pub fn with_broker(scenario: fn()) {
  scenarios.run(main, settings: ["--listen", "127.0.0.1:8090", "COMMITTEE_TOKEN={token}"], () => {
    move_clock(time_to("09:00"))
    sign_in("committee")
    scenario()
  })
}

test "entries survive a power failure" {
  with_broker(() => {
    accept(["ENTER laser 1 2", "WITHDRAW 2"])

    power_loss()
    start([])
    sign_in_again()
    expect command("WITHDRAW 2") == "ERR unknown_boat 2"
    accept(["WITHDRAW 1"])
  })
}

test "a boat is told her own start's time, and is told again only if it changes" {
  with_race_day(() => {
    expect subscribe("l1") == ["OK 1", "SIGNAL SCHEDULED A 09:10"]
    expect subscribe("o1") == ["OK 1", "SIGNAL SCHEDULED B 09:15"]

    accept(["GAP 600"])
    expect receive("l1") == []
    expect receive("o1") == ["ENDED SCHEDULED B 09:15", "SIGNAL SCHEDULED B 09:20"]
  })
}

test "a boat that changes fleet follows her new start, until she's withdrawn" {
  with_race_day(() => {
    _ = subscribe("l1")
    accept(["ENTER opti l1"])
    expect receive("l1") == ["ENDED SCHEDULED A 09:10", "SIGNAL SCHEDULED B 09:15"]

    accept(["WITHDRAW l1"])
    expect receive("l1") == ["ENDED SCHEDULED B 09:15", "ERR unknown_boat L1"]
    expect subscribe("x9") == ["ERR unknown_boat X9"]
  })
}

test "a boat that subscribes just as her time changes ends up with the new one" {
  with_race_day(() => {
    (heard, _) =
      simulate(only: [], () => tasks.all(() => subscribe("o1"), () => command("GAP 600")))
    expect (heard + receive("o1")).last() == "SIGNAL SCHEDULED B 09:20"
  })
}

test "fleets that share a start get the same countdown, and the next fleet gets its own" {
  with_race_day(() => {
    for sail in ["l1", "f1", "o1"] { _ = subscribe(sail) }
    wait_until("09:10", 1s)
    expect signals(each("l1", "f1"))
      == ["WARNING A 09:10", "PREPARATORY A 09:10", "FINAL A 09:10", "STARTED A 09:10"]
    expect signals("o1") == ["WARNING B 09:15"]
  })
}

test "the gun comes on the second, and is in force until the start is closed" {
  with_race_day(() => {
    wait_until("09:09", 58_500ms)
    expect subscribe("l1") == ["OK 1", "SIGNAL FINAL A 09:10"]
    expect write_bytes("l1", "", 5s).contains("SIGNAL STARTED A")
    gun_read_at = clock()

    // A read only ends after a silence, so take off the time that an instant reply takes.
    _ = send("l1", "PING")
    read_time = clock() - gun_read_at
    expect -5ms <= gun_read_at - read_time - moment("09:10") <= 10ms

    wait(1h)
    expect subscribe("l2") == ["OK 1", "SIGNAL STARTED A 09:10"]
    accept(["CLOSE a"])
    expect receive("l2") == ["ENDED STARTED A 09:10"]
    expect subscribe("f1") == ["OK 0"]
  })
}

test "countdowns catch up after a restart, and after the clock is set forward" {
  with_race_day(() => {
    wait_until("09:10", 1s)
    power_loss()
    wait_until("09:10", 30s)
    start([])
    expect subscribe("l1") == ["OK 1", "SIGNAL STARTED A 09:10"]
    expect subscribe("o1") == ["OK 1", "SIGNAL WARNING B 09:15"]

    power_loss()
    scenarios.close("o1")
    wait_until("09:11", 30s)
    start([])
    expect subscribe("o1") == ["OK 1", "SIGNAL PREPARATORY B 09:15"]

    // The step doesn't count toward the gap, so B needs room for it.
    sign_in_again()
    accept(["GAP 120"])
    move_clock(3m)
    wait(1s)
    expect signals("o1") == ["FINAL B 09:15"]
  })
}

test "a postponed countdown stops, and begins again a minute after it's resumed" {
  with_race_day(() => {
    wait_until("09:09", 50s)
    for sail in ["l1", "o1"] { _ = subscribe(sail) }
    accept(["POSTPONE a"])
    wait_until("09:30")
    expect send("committee", "ORDER")
      == ["OK 2 GAP 300", "POSTPONED A - LASER FINN", "POSTPONED B - OPTI"]
    accept(["RESUME"])
    expect signals("o1") == ["POSTPONED B", "SCHEDULED B 09:41"]

    wait_until("09:31", 1s)
    expect signals("l1") == ["POSTPONED A", "SCHEDULED A 09:36", "WARNING A 09:36"]
  })
}

test "a delay is sent to the fleets behind it too, and the old time passes in silence" {
  with_race_day(() => {
    wait_until("09:09", 50s)
    for sail in ["l1", "o1"] { _ = subscribe(sail) }
    expect command("DELAY a {at("09:30")}") == "OK SCHEDULED A 09:30 LASER FINN"
    wait_until("09:20")
    expect receive("l1") == ["ENDED FINAL A 09:10", "SIGNAL SCHEDULED A 09:30"]
    expect receive("o1") == ["ENDED SCHEDULED B 09:15", "SIGNAL SCHEDULED B 09:35"]
  })
}

test "a cancelled countdown never fires, even if its name is used again" {
  with_race_day(() => {
    wait_until("09:09", 50s)
    _ = subscribe("l1")
    accept(["CANCEL a"])
    expect subscribe("f1") == ["OK 1", "SIGNAL CANCELLED A"]
    accept(["CLOSE a"])
    expect command("SCHEDULE a next laser") == "OK SCHEDULED A 09:20 LASER"
    wait_until("09:11")
    expect signals("l1") == ["CANCELLED A", "SCHEDULED A 09:20"]
    expect receive("f1") == ["ENDED CANCELLED A"]
  })
}

test "a postponement that races the gun either stops it or is refused, even on a slow disk" {
  with_race_day(() => {
    move_clock(9m + 50s)
    wait(2s)
    _ = subscribe("l1")
    set_disk_fault(:slow(400ms))
    offset = each(-500ms, -200ms, -2ms, 0s, 200ms)
    wait_until("09:10", offset)
    reply = simulate(only: [], () => command("POSTPONE a"))
    wait(5s)

    if offset <= -200ms { expect reply == "OK" }
    if offset >= 0s { expect reply != "OK" }
    if reply == "OK" {
      expect signals("l1") == ["POSTPONED A"]
    } else {
      expect reply == "ERR wrong_stage STARTED" and signals("l1") == ["STARTED A 09:10"]
    }
  })
}

test "a boat that's moved to an earlier start follows it at once" {
  with_race_day(() => {
    wait_until("09:09", 30s)
    _ = subscribe("o1")
    accept(["ENTER laser o1"])
    expect receive("o1") == ["ENDED SCHEDULED B 09:15", "SIGNAL FINAL A 09:10"]
  })
}

test "each start keeps the sequence that it was scheduled with" {
  with_race_day(() => {
    accept(["ENTER moth m1", "SEQUENCE 180 120 60"])
    wait_until("09:01")
    expect command("SCHEDULE c +0 moth") == "OK SCHEDULED C 09:05 MOTH"
    wait_until("09:02", 30s)
    expect subscribe("m1") == ["OK 1", "SIGNAL WARNING C 09:05"]
    wait_until("09:03", 1s)
    expect signals("m1") == ["PREPARATORY C 09:05"]
    wait_until("09:05", 1s)
    expect subscribe("l1") == ["OK 1", "SIGNAL WARNING A 09:10"]
  })
}

// This runs many times, each with a crash, a power loss or a disk fault at a different step.
test "whatever fails, a confirmed cancellation is kept, and its gun never fires" {
  with_race_day(() => {
    move_clock(6m)
    reply = simulate(() => command("CANCEL a"))

    move_clock(5m)
    power_loss()
    start([])
    heard = subscribe("l1")
    was_saved = heard == ["OK 1", "SIGNAL CANCELLED A"]
    was_dropped = heard == ["OK 1", "SIGNAL POSTPONED A"]  // The clock has jumped past its gun.
    expect (was_saved and reply != "ERR not_saved") or (was_dropped and reply != "OK")
  })
}

test "whatever fails, a general recall is saved whole or not at all" {
  with_race_day(() => {
    move_clock(10m)
    accept(["RECALL a l1"])
    expect command("DELAY b {at("10:00")}") == "OK SCHEDULED B 10:00 OPTI"
    reply = simulate(() => command("GENERAL_RECALL a"))

    power_loss()
    start([])
    heard = subscribe("l1")
    was_saved = heard == ["OK 2", "SIGNAL GENERAL_RECALL A", "SIGNAL SCHEDULED A 10:05"]
    was_dropped = heard == ["OK 2", "SIGNAL STARTED A 09:10", "SIGNAL RECALL A"]
    expect (was_saved and reply != "ERR not_saved") or (was_dropped and not reply.starts_with("OK"))
    expect subscribe("o1") == ["OK 1", "SIGNAL SCHEDULED B 10:00"]
  })
}

test "whatever fails around a gun, it fires and the next countdown runs, or both are postponed" {
  with_race_day(() => {
    move_clock(time_to("09:09", 59s))
    simulate(() => wait(2s))
    was_back_in_time = time_to("09:10", 2s) > 0s

    wait(2s)
    heard = subscribe("l1")

    // A simulation lets a minute pass after some faults, so look at a time that's past that.
    wait_until("09:13")
    if was_back_in_time or heard != ["OK 1", "SIGNAL POSTPONED A"] {
      expect heard == ["OK 1", "SIGNAL STARTED A 09:10"]
      expect subscribe("o1") == ["OK 1", "SIGNAL PREPARATORY B 09:15"]
    } else {
      expect subscribe("o1") == ["OK 1", "SIGNAL POSTPONED B"]
    }
  })
}

test "no boat hears of a command that couldn't be saved" {
  with_race_day(() => {
    _ = subscribe("l1")
    set_disk_fault(:full)
    expect command("DELAY a {at("09:30")}") == "ERR not_saved"
    expect receive("l1") == []

    set_disk_fault(:ok)
    accept(["POSTPONE a"])
    expect signals("l1") == ["POSTPONED A"]
  })
}

test "a countdown stands still while the disk is full, and catches up when it recovers" {
  with_race_day(() => {
    _ = subscribe("l1")
    set_disk_fault(:full)
    move_clock(7m)
    wait(2s)
    expect receive("l1") == []

    set_disk_fault(:ok)
    wait(2s)
    expect receive("l1") == ["ENDED SCHEDULED A 09:10", "SIGNAL PREPARATORY A 09:10"]
  })
}

test "the broker doesn't start with a token that no line could carry, and says why" {
  unusable = each("a long pass phrase here", "x".repeat(4_087))
  with_broker(() => {
    kill()
    since = checkpoint()
    start(["COMMITTEE_TOKEN={unusable}"])
    expect since.exit_codes() == [2]
    expect since.was_logged("COMMITTEE_TOKEN") and since.places_reached(unusable) == []
  })
}

test "the broker doesn't start with a token under 16 bytes, and says why without printing it" {
  short = each("4821", "fifteen-bytes-x")
  with_broker(() => {
    kill()
    since = checkpoint()
    start(["COMMITTEE_TOKEN={short}"])
    expect since.exit_codes() == [2] and not since.output().contains("listening")
    expect since.was_logged("at least 16 bytes") and since.places_reached(short) == []
  })
}

test "a token of 16 bytes signs in, however few characters that is" {
  enough = each("sixteen-bytes-xy", "é".repeat(8))
  with_broker(() => {
    start(["COMMITTEE_TOKEN={enough}"])
    expect send("officer", "COMMITTEE {enough}") == ["OK"]
  })
}

type Variable = Text where not it.has('\0')
type TokenSize = Int where 12 <= it <= 20 or 4_080 <= it <= 4_090

test "any token that the broker starts with is long, and signs in" (
  text: Variable,
  size: TokenSize?,
) {
  chosen = "t{text}t".pad_end(size else 0, 't')
  with_broker(() => {
    kill()
    since = checkpoint()
    start(["COMMITTEE_TOKEN={chosen}"])
    if since.exit_codes() == [2] {
      expect not (16 <= chosen.size <= 4_086) or not chosen.bytes.all(byte => '!' <= byte <= '~')
    } else {
      expect chosen.size >= 16
      expect send("officer", "COMMITTEE {chosen}") == ["OK"]
    }
  })
}

// ## A broker that can't listen

// A scene can listen on any address, so test/outages.py tries one that the machine doesn't have.
fn fail_to_listen() {
  since = checkpoint()
  scenarios.listen_at("squatter", 8090)
  start([])
  scenarios.close("squatter")
  expect since.exit_codes() == [1] and since.was_logged("can't listen")
}

// Stops the broker, which then fails to start each second, until this many past the minute.
fn fail_to_listen_until(minute: Str, end: Int) {
  send_sigterm()
  for second in 1..end {
    wait_past(minute, 1s * second)
    fail_to_listen()
  }

  wait_past(minute, 1s * end)
  start_again()
}

test "guns are missed while the broker can't listen, however often it's started" {
  with_two_starts(:gun_at_6, () => {
    fail_to_listen_until("09:01", 15)
    expect send("committee", "ORDER") == both_postponed
    expect subscribe("GBR1") == ["OK 1", "SIGNAL POSTPONED A"]
    accept(["RESUME"])
  })
}

test "a broker that gets its port back in time fires both guns" {
  with_two_starts(:gun_at_6, () => {
    fail_to_listen_until("09:01", 3)
    for sail in ["GBR1", "NZL7"] { _ = subscribe(sail) }
    wait_past("09:01", 6s)
    expect signals("GBR1").last() == "STARTED A 09:01:06Z"
    wait_past("09:01", 11s)
    expect signals("NZL7").last() == "STARTED B 09:01:11Z"
  })
}

type Pauses = List<Tenths> where 1 <= it.size <= 6

test "whenever a broker fails to listen, it leaves the saved race day as it was" (pauses: Pauses) {
  with_two_starts(:gun_at_6, () => {
    kill()
    saved = scenarios.stored_rows()
    expect saved.any(row => row.value.contains("scheduled"))
    for pause in pauses {
      wait(100ms * pause)
      fail_to_listen()
      expect scenarios.stored_rows() == saved
    }
  })
}

// ## The protocol's fine points

test "a postponed start can be cancelled, even twice, and the one behind it waits for RESUME" {
  with_fleets(() => {
    ask_for("a", "10:00", "laser")
    expect command("SCHEDULE b NEXT finn") == "OK SCHEDULED B 10:05 FINN"
    accept(["POSTPONE a", "CANCEL a", "CANCEL a"])
    expect send("committee", "ORDER")[1..] == ["CANCELLED A - LASER", "POSTPONED B - FINN"]
    accept(["RESUME"])
    expect timetable() == "A -, B 10:05"
  })
}
