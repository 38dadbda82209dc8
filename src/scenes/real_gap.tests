// Keeping the gap in real time, through steps of the clock, stalls and a clock that was wrong.
import time
import server/scenarios {
  checkpoint, kill, main_host, move_clock, power_loss, set_disk_fault, start, wait, write_bytes,
}
import ../main { with_broker }
import ./helpers/clients {
  accept, command, has_had_gun, hear_gun, receive, send, signals, subscribe, welcome,
}
import ./helpers/clock { at, clock, date, steady, time_to, wait_past, wait_until }
import ./helpers/faults { Tenths, start_again }
import ./helpers/openings { with_fleets, with_two_starts }

with scenarios

// ## Steps and stalls

// A has had its gun at 09:10, and it's now a second later. B is waiting, with its time in `when`.
fn with_first_gun_fired(when: Str, scenario: fn()) {
  with_fleets(() => {
    accept(["SEQUENCE 30 20 10"])
    expect command("SCHEDULE a {at("09:10")} laser") == "OK SCHEDULED A 09:10 LASER"
    expect command("SCHEDULE b {when} finn").starts_with("OK SCHEDULED B ")
    move_clock(9m)
    for sail in ["GBR1", "NZL7"] { _ = subscribe(sail) }
    wait_until("09:10", 1s)
    scenario()
  })
}

test "a start is postponed if setting the clock forward leaves it too close to the last gun" {
  with_first_gun_fired("NEXT", () => {
    since = checkpoint()
    move_clock(290s)
    wait(1_900ms)
    expect signals("NZL7") == ["POSTPONED B"]
    expect since.log_lines().count(line => line.contains("start B is too close")) == 1
    if each(false, true) {
      power_loss()
      start_again()
      _ = subscribe("NZL7")
    }

    wait_until("09:15")
    expect send("committee", "ORDER")[1..] == ["STARTED A 09:10 LASER", "POSTPONED B - FINN"]
    accept(["RESUME"])
    expect signals("NZL7") == ["SCHEDULED B 09:19:50Z"]
    wait_until("09:19", 50_100ms)
    expect signals("NZL7").last() == "STARTED B 09:19:50Z"
  })
}

test "a start keeps its time if a step of the clock is under 3 seconds, or leaves it the gap" {
  (step, minute) = each((2s, "09:15"), (2_900ms, "09:15"), (290s, "09:30"), (300s, "09:20"))
  with_first_gun_fired(at(minute), () => {
    move_clock(step)
    wait_until(minute, 100ms)
    expect signals("NZL7").last() == "STARTED B {minute}"
  })
}

test "a stall that begins as a gun goes out postpones the next start, and the gun stands" {
  with_two_starts(:gun_at_6, () => {
    wait_until("09:01", 6_030ms)
    since = checkpoint()
    main_host().pause(time_to("09:01", 11s))
    wait_past("09:01", 13s)
    expect signals("GBR1").last() == "STARTED A 09:01:06Z"
    expect signals("NZL7") == ["POSTPONED B"] and since.was_logged("start B")
    expect send("committee", "ORDER")[1..] == ["STARTED A 09:01:06Z LASER", "POSTPONED B - FINN"]
  })
}

test "a stall that begins once a gun has gone out, or is under 3 seconds, counts toward the gap" {
  (from, to) = each((8s, 11s), (7_050ms, 11s), (6_030ms, 8_900ms))
  with_two_starts(:gun_at_6, () => {
    wait_until("09:01", from)
    main_host().pause(time_to("09:01", to))
    wait_until("09:01", 11_100ms)
    expect signals("NZL7").last() == "STARTED B 09:01:11Z"
  })
}

test "a step isn't missed by a command, a stop or a gun that comes before the timekeeper looks" {
  (next, step) = each(("command", 290s), ("stop", 290s), ("gun", 299s))
  with_first_gun_fired("NEXT", () => {
    move_clock(step)
    if next == "command" { expect command("DELAY b +30") == "ERR wrong_stage POSTPONED" }
    if next == "stop" { start_again() }
    if next == "gun" { expect send("committee", "ORDER")[2] == "POSTPONED B - FINN" }
    wait_until("09:15", 1s)
    expect welcome("NZL7") == ["OK 1", "SIGNAL POSTPONED B"]
  })
}

test "a step of the clock is noticed even while the disk is failing, or no start is waiting" {
  with_first_gun_fired("NEXT", () => {
    accept(["CANCEL b", "CLOSE b", "CLOSE a"])
    set_disk_fault(each(:ok, :full, :error), optional: true)
    move_clock(290s)
    wait(3s)
    set_disk_fault(:ok)
    wait(2s)
    kill()
    start_again()
    expect command("SCHEDULE b NEXT finn") == "OK SCHEDULED B 09:19:50Z FINN"
  })
}

test "short steps of the clock add up unnoticed" {
  with_first_gun_fired("NEXT", () => {
    for _ in 0..3 {
      move_clock(2s)
      wait(2s)
    }

    wait_until("09:15", 100ms)
    expect signals("NZL7").last() == "STARTED B 09:15"
  })
}

test "a clock that's a day fast for a while holds up no start once it's put right" {
  with_first_gun_fired("NEXT", () => {
    since = checkpoint()
    move_clock(24h)
    wait(2s)
    expect since.was_logged("start B missed its gun")
    accept(["GAP 300"])
    is_down = each(false, true)
    if is_down { kill() }
    move_clock(-24h)
    if is_down { start_again() }
    accept(["RESUME"])

    // A broker that was down can only tell that the gun went before it started.
    expect send("committee", "ORDER")[2]
      == if is_down { "SCHEDULED B 09:15:04Z FINN" } else { "SCHEDULED B 09:15 FINN" }
  })
}

test "a clock that's set back and then put right postpones nothing" {
  with_first_gun_fired("NEXT", () => {
    for step in [-1h, 1h] {
      move_clock(step)
      wait(2s)
    }

    wait_until("09:15", 100ms)
    expect signals("NZL7").last() == "STARTED B 09:15"
  })
}

test "a broker that starts on a clock of 1970 keeps only the gap once that's put right" {
  with_first_gun_fired("NEXT", () => {
    kill()
    error = clock() - Moment.from_seconds(10)
    move_clock(-error)
    start_again()
    move_clock(error)
    accept(["RESUME"])
    expect send("committee", "ORDER")[2] == "SCHEDULED B 09:15:02Z FINN"
  })
}

test "neither a slow disk nor a boat that isn't reading is taken for a stall" {
  with_two_starts(:gun_at_6, () => {
    wait_past("09:01", 5s)
    _ = write_bytes("GBR1", "PING\n".repeat(8_000), 0s)
    wait_until("09:01", 6_020ms)
    set_disk_fault(:slow(3_500ms))
    _ = write_bytes("committee", "RECALL a GBR1\n", 0s)
    wait(100ms)
    set_disk_fault(:ok)
    wait_until("09:01", 7_500ms)
    main_host().pause(3s)
    wait_until("09:01", 11_100ms)
    expect has_had_gun("GBR1") and has_had_gun("NZL7")
  })
}

// ## Generated steps and stalls

// A stall here begins as the gun goes out. A step comes this many tenths of a second after it.
type Upset = stall | step(after: Tenths)

// What the committee does once the broker has had time to notice. Each gives B a new time.
type Remedy = resume | resume_after_restart | schedule_again | recall_first_start

type WideGap = Int where 4 <= it <= 30
type Slack = Int where 0 <= it <= 12

// B's time is the gap and `slack` seconds after A's.
fn check_gap(gap: WideGap, slack: Slack, upset: Upset, lasts: Tenths, remedy: Remedy) {
  length = 100ms * lasts
  with_two_starts(:gun_at_4, gap: gap, () => {
    if slack > 0 {
      expect command("DELAY b +{4 + gap + slack}").starts_with("OK ")
    }

    // This is when the last of A's boats could have had her gun.
    var first_gun = steady() + time_to("09:01", 4s)
    var is_missed = length >= 1s * (gap + slack + 3)
    match upset {
      :stall => {
        wait_until("09:01", 4_010ms)
        main_host().pause(length)
        first_gun += length
        wait(length)
      }
      :step(after) => {
        wait_until("09:01", 4_010ms + 33ms * after)
        is_missed = length + 33ms * after + 10ms >= 1s * (gap + slack + 3)
        move_clock(length)
      }
    }

    // A stall is only known to have ended within some second.
    is_too_close = length >= 3s and length > 1s * slack
    may_be_too_close = length >= 3s and length + 10ms > 1s * slack and upset is :stall
    if hear_gun("NZL7") is some(second_gun) {
      expect second_gun - first_gun > 1s * (gap - 3)
      expect not is_too_close and not is_missed
      return
    }

    expect is_too_close or may_be_too_close or is_missed
    var sail = "NZL7"
    match remedy {
      :resume => accept(["RESUME"])
      :resume_after_restart => {
        power_loss()
        start_again()
        accept(["RESUME"])
        _ = subscribe("NZL7")
      }
      :schedule_again => {
        accept(["CANCEL b", "CLOSE b", "CLOSE a"])
        expect command("SCHEDULE b +0 finn").starts_with("OK SCHEDULED ")
      }
      :recall_first_start => {
        accept(["CANCEL b"])
        expect command("GENERAL_RECALL a").starts_with("OK SCHEDULED ")
        sail = "GBR1"
        _ = receive(sail)
      }
    }

    next_gun = hear_gun(sail) else panic("nothing else has gone wrong")
    expect next_gun - first_gun >= 1s * gap - 50ms  // That's for `read_delay`, which isn't exact.
  })
}

test "in real time, no step or stall takes 3 seconds off the gap, and later times keep it all" (
  gap: WideGap,
  slack: Slack,
  upset: Upset,
  lasts: Tenths,
  remedy: Remedy,
) {
  set_time_limit(120s)
  check_gap(gap, slack, upset, lasts, remedy)
}

test "the gap is kept through a step or a stall of about 3 seconds, or about the room to spare" {
  upset: Upset = each(:stall, :step(1), :step(90))
  check_gap(12, Slack(each(0, 3, 4)), upset, Tenths(each(29, 30, 35)), each(Remedy.all))
}

// ## A gun on a wrong clock

// With a gap of ten minutes, A has had its gun at 10:00 on the race day or the next, and the clock
// now says 10:01 on the race day.
fn with_gun_on(day: Str, scenario: fn()) {
  with_broker(() => {
    accept(["ENTER laser GBR1", "ENTER finn NZL7", "GAP 600"])
    gun = time.parse("{day}T10:00:00Z") else panic("it's a time")
    expect command("SCHEDULE a {gun} laser").starts_with("OK ")
    move_clock(gun - clock())
    expect send("committee", "ORDER")[1].starts_with("STARTED A ")
    move_clock(time_to("10:00"))
    wait_until("10:01")
    scenario()
  })
}

const next_day = "2040-06-03"

test "once every start is closed, a gun from a clock that was a day fast counts as fired now" {
  with_gun_on(next_day, () => {
    accept(["CLOSE a"])
    expect command("SCHEDULE b NEXT finn") == "OK SCHEDULED B 10:11 FINN"
    if each(false, true) {
      power_loss()
      start([])
    }

    wait_until("10:10", 58s)
    expect subscribe("NZL7") == ["OK 1", "SIGNAL FINAL B 10:11"]
    wait_until("10:11", 500ms)
    expect signals("NZL7") == ["STARTED B 10:11"]
  })
}

test "only the first SCHEDULE that's accepted moves a gun that fired on a fast clock" {
  with_gun_on(next_day, () => {
    accept(["CLOSE a"])
    expect command("SCHEDULE b NEXT moth") == "ERR unknown_fleet MOTH"
    wait_until("10:02")
    expect command("SCHEDULE b NEXT finn") == "OK SCHEDULED B 10:12 FINN"
    accept(["CANCEL b", "CLOSE b"])
    wait_until("10:03")
    expect command("SCHEDULE b NEXT finn") == "OK SCHEDULED B 10:12 FINN"
  })
}

test "while any start is listed, the gap is kept from the time that a fast clock gave a gun" {
  with_gun_on(next_day, () => {
    if each(false, true) { accept(["CANCEL a"]) }
    expect command("SCHEDULE b NEXT finn") == "OK SCHEDULED B {next_day}T10:10 FINN"
    accept(["CLOSE a"])
    expect command("SCHEDULE c NEXT laser") == "OK SCHEDULED C {next_day}T10:20 LASER"
  })
}

test "on a right clock, closing every start doesn't change the gap from the last gun" {
  with_gun_on(date, () => {
    accept(["CLOSE a"])
    expect command("SCHEDULE b NEXT finn") == "OK SCHEDULED B 10:10 FINN"
  })
}
