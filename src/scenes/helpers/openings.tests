// The race days that scenes begin with.
import tasks
import server/scenarios { move_clock }
import ../../main { with_broker }
import ./clients { accept, ask_for, command, receive, signals, subscribe }
import ./clock { at, wait_past, wait_until }

// It's 09:00. LASER (L1, L2) and FINN (F1) share start A at 09:10, and OPTI (O1) has B at 09:15.
pub fn with_race_day(scenario: fn()) {
  with_broker(() => {
    accept(["ENTER laser L1 L2", "ENTER finn F1", "ENTER opti O1"])
    expect command("SCHEDULE a {at("09:10")} laser finn") == "OK SCHEDULED A 09:10 LASER FINN"
    expect command("SCHEDULE b next opti") == "OK SCHEDULED B 09:15 OPTI"
    scenario()
  })
}

// It's 09:00, and four fleets have boats but no starts.
pub fn with_fleets(scenario: fn()) {
  with_broker(() => {
    accept(["ENTER laser GBR1 GBR2", "ENTER finn NZL7", "ENTER solo AUS3", "ENTER opti IRL4"])
    scenario()
  })
}

// A (LASER) has had its gun under this flag, and B (FINN) is at 10:00. GBR1 is subscribed, and has
// been told all that's in force.
pub fn with_gun_fired_under(flag: Str, scenario: fn()) {
  with_fleets(() => {
    ask_for("a", "09:10", "laser")
    ask_for("b", "10:00", "finn")
    accept(["FLAG a {flag}"])
    move_clock(9m)
    wait_until("09:10", 1s)
    expect subscribe("GBR1") == ["OK 2", "SIGNAL STARTED A 09:10", "SIGNAL FLAG A {flag}"]
    scenario()
  })
}

// Countdowns of a few seconds. A start that's scheduled at 09:01 has its gun `gun` seconds later.
pub table Pace | sequence: Str | gun: Int {
  gun_at_4     | "3 2 1"       | 4
  gun_at_6     | "4 3 2"       | 6
}

// It's now within the second 09:01:00, and A (LASER) has just been scheduled. GBR1, GBR2 and NZL7
// are subscribed, and have been told all that's in force.
pub fn with_one_start(pace: Pace, flag: Str = "P", gap: Int = 5, scenario: fn()) {
  with_fleets(() => {
    accept(["GAP {gap}", "SEQUENCE {pace.sequence}"])
    wait_until("09:01")
    expect command("SCHEDULE a NEXT laser") == "OK SCHEDULED A 09:01:0{pace.gun}Z LASER"
    if flag != "P" { accept(["FLAG a {flag}"]) }
    _ = tasks.map(["GBR1", "GBR2", "NZL7"], sail => subscribe(sail))
    scenario()
  })
}

// The same, with B (FINN) the gap behind A.
pub fn with_two_starts(pace: Pace, gap: Int = 5, scenario: fn()) {
  with_one_start(pace, gap: gap, () => {
    time_of_b = "09:01:{(pace.gun + gap).zero_pad(2)}Z"
    expect command("SCHEDULE b NEXT finn") == "OK SCHEDULED B {time_of_b} FINN"
    expect signals("NZL7") == ["SCHEDULED B {time_of_b}"]
    scenario()
  })
}

// The reply to ORDER once those two have been postponed.
pub const both_postponed: List<Text> = ["OK 2 GAP 5", "POSTPONED A - LASER", "POSTPONED B - FINN"]

// It's 09:01:08. A has had a general recall from a gun under BLACK, which boats can still be named
// for, and its restart at 09:01:13 is under P.
pub fn with_black_flag_recalled(scenario: fn()) {
  with_one_start(:gun_at_6, flag: "BLACK", () => {
    wait_past("09:01", 7s)
    expect command("GENERAL_RECALL a") == "OK SCHEDULED A 09:01:13Z LASER"
    wait_past("09:01", 8s)
    accept(["FLAG a p"])
    for sail in ["GBR1", "GBR2"] { _ = receive(sail) }
    scenario()
  })
}
