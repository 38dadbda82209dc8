// Guns that the broker can't give in time, which postpone their starts.
import tasks
import server/scenarios {
  checkpoint, kill, main_host, move_clock, power_loss, set_disk_fault, wait,
}
import ../main { with_broker }
import ./helpers/clients { accept, command, hear_gun, receive, send, sign_in, signals, subscribe }
import ./helpers/clock { at, steady, time_to, wait_until }
import ./helpers/faults { Outage, Tenths, start_again, suffer }
import ./helpers/openings { both_postponed, with_race_day, with_two_starts }

with scenarios

// ## After an outage

fn expect_only_postponements(time_of_b: Str) {
  expect receive("GBR1") == ["ENDED SCHEDULED A 09:01:04Z", "SIGNAL POSTPONED A"]
  expect receive("NZL7") == ["ENDED SCHEDULED B {time_of_b}", "SIGNAL POSTPONED B"]
}

test "starts whose guns were missed while the broker was down wait for RESUME" {
  with_two_starts(:gun_at_4, () => {
    kill()
    wait_until("09:01", 13s)
    since = checkpoint()
    start_again()
    expect send("committee", "ORDER") == both_postponed
    expect subscribe("GBR1") == ["OK 1", "SIGNAL POSTPONED A"]
    expect subscribe("NZL7") == ["OK 1", "SIGNAL POSTPONED B"]
    expect command("RECALL a GBR1") == "ERR wrong_stage POSTPONED"
    expect since.log_lines().count(line => line.contains("start A missed its gun")) == 1

    wait_until("09:01", 20s)
    accept(["RESUME"])
    wait_until("09:01", 30s)
    stages = ["SCHEDULED", "WARNING", "PREPARATORY", "FINAL", "STARTED"]
    expect signals("GBR1") == stages.map(stage => "{stage} A 09:01:24Z")
    expect signals("NZL7") == stages.map(stage => "{stage} B 09:01:29Z")
  })
}

test "a gun that a stall makes 3 seconds late never fires, and nor does the one behind it" {
  back_at = each(7s, 13s)
  with_two_starts(:gun_at_4, () => {
    main_host().pause(time_to("09:01", back_at))
    wait_until("09:01", 20s)
    expect_only_postponements("09:01:09Z")
  })
}

test "guns that came due while the disk was failing never fire" {
  with_two_starts(:gun_at_4, () => {
    set_disk_fault(each(:full, :error))
    wait_until("09:01", 13s)
    set_disk_fault(:ok)
    wait_until("09:01", 20s)
    expect_only_postponements("09:01:09Z")
  })
}

test "starts that came due while the disk was full are postponed" {
  with_race_day(() => {
    for sail in ["l1", "o1"] { _ = subscribe(sail) }
    set_disk_fault(:full)
    expect command("POSTPONE a") == "ERR not_saved"
    move_clock(16m)
    wait(2s)

    set_disk_fault(:ok)
    wait(2s)
    expect signals("l1") == ["POSTPONED A"] and signals("o1") == ["POSTPONED B"]
  })
}

test "guns that the clock was set forward past never fire" {
  with_two_starts(:gun_at_4, () => {
    move_clock(each(7s, 24h))
    wait(20s)
    expect_only_postponements("09:01:09Z")
  })
}

test "a gun that the disk is too slow to save in time never fires" {
  with_two_starts(:gun_at_4, () => {
    wait_until("09:01", 3_500ms)
    expect signals("GBR1").last() == "FINAL A 09:01:04Z"
    set_disk_fault(:slow(5s))
    wait_until("09:01", 8s)
    set_disk_fault(:ok)
    expect send("GBR1", "PING")[0].starts_with("PONG ")

    wait_until("09:01", 20s)
    expect receive("GBR1") == ["ENDED FINAL A 09:01:04Z", "SIGNAL POSTPONED A"]
    expect signals("NZL7") == ["POSTPONED B"]
  })
}

test "a gun that's 2 seconds late fires with its own time, and the next is on time" {
  back_at = each(6s, 6_900ms)
  with_two_starts(:gun_at_4, () => {
    main_host().pause(time_to("09:01", back_at))
    wait_until("09:01", 8_500ms)
    expect signals("GBR1") == ["STARTED A 09:01:04Z"]
    expect signals("NZL7").last() == "FINAL B 09:01:09Z"
    wait_until("09:01", 9_100ms)
    expect signals("NZL7") == ["STARTED B 09:01:09Z"]
  })
}

test "a gun that's late by the gap is missed, even if that's under 3 seconds" {
  with_two_starts(:gun_at_4, gap: 1, () => {
    main_host().pause(time_to("09:01", 5s))
    wait_until("09:01", 20s)
    expect_only_postponements("09:01:05Z")
  })
}

test "a gun that fired before an outage stands, and the next is postponed if it's missed" {
  with_two_starts(:gun_at_4, () => {
    wait_until("09:01", 5s)
    kill()
    wait_until("09:01", 13s)
    start_again()
    expect send("committee", "ORDER")
      == ["OK 2 GAP 5", "STARTED A 09:01:04Z LASER", "POSTPONED B - FINN"]
  })
}

test "if only its countdown is missed, a start keeps its time" {
  with_two_starts(:gun_at_4, () => {
    wait_until("09:01", 5s)
    kill()
    wait_until("09:01", 8s)
    start_again()
    expect subscribe("NZL7") == ["OK 1", "SIGNAL FINAL B 09:01:09Z"]
    wait_until("09:01", 9_100ms)
    expect signals("NZL7") == ["STARTED B 09:01:09Z"]
  })
}

// The timekeeper is asleep when the clock moves, so the command gets there first.
test "a command that comes before the timekeeper finds the starts postponed, and boats are told" {
  (line, reply) = each(
    ("ORDER", both_postponed.join("\n")),
    ("RECALL a GBR1", "ERR wrong_stage POSTPONED"),
    ("DELAY b +60", "ERR wrong_stage POSTPONED"),
    ("POSTPONE a", "OK"),
    ("RESUME", "OK"),
  )
  with_two_starts(:gun_at_4, () => {
    since = checkpoint()
    move_clock(13s)
    expect command(line) == reply
    expect since.log_lines().count(logged => logged.contains("start A missed its gun")) == 1
    expect signals("GBR1").first() == "POSTPONED A"
  })
}

test "a general recall stays in force when the new gun is missed" {
  with_race_day(() => {
    move_clock(10m)
    expect command("GENERAL_RECALL a") == "OK SCHEDULED A 09:20 LASER FINN"
    accept(["CANCEL b"])
    move_clock(11m)
    wait(2s)
    expect subscribe("l1") == ["OK 2", "SIGNAL GENERAL_RECALL A", "SIGNAL POSTPONED A"]
  })
}

test "the gap isn't kept from a gun that was missed" {
  with_broker(() => {
    accept(["ENTER laser l1", "GAP 3600"])
    expect command("SCHEDULE a {at("09:10")} laser") == "OK SCHEDULED A 09:10 LASER"
    move_clock(11m)
    accept(["CANCEL a", "CLOSE a"])
    expect command("SCHEDULE b {at("09:20")} laser") == "OK SCHEDULED B 09:20 LASER"
  })
}

// ## A gun that is saved too late

test "commands that come while a late gun is being saved find its start postponed" {
  with_two_starts(:gun_at_4, () => {
    lines: List<Text> = ["RECALL a GBR1", "CLOSE a", "ORDER", "ENTER moth M1"]
    for line in lines { sign_in(line) }
    wait_until("09:01", 3_500ms)
    _ = receive("GBR1")
    set_disk_fault(:slow(4s))
    wait_until("09:01", 5s)
    set_disk_fault(:ok)
    _ = tasks.map(lines, line => send(line, line))

    wait_until("09:01", 10s)
    refused: List<Text> = ["ERR wrong_stage POSTPONED"]
    expect lines.map(line => receive(line)) == [refused, refused, both_postponed, ["OK"]]
    expect signals("GBR1") == ["POSTPONED A"]
    expect subscribe("M1") == ["OK 0"]
  })
}

test "a gun that was saved too late stays unseen while the disk is too full to take it back" {
  with_two_starts(:gun_at_4, () => {
    wait_until("09:01", 3_500ms)
    _ = receive("GBR1")
    set_disk_fault(:slow(4s))
    wait_until("09:01", 5s)
    set_disk_fault(:full)

    wait_until("09:01", 12s)
    expect send("latecomer", "SUBSCRIBE GBR1") == ["OK 1", "SIGNAL FINAL A 09:01:04Z"]
    expect send("committee", "ORDER")[1] == "FINAL A 09:01:04Z LASER"
    expect command("RECALL a GBR1") == "ERR not_saved"

    set_disk_fault(:ok)
    wait(2s)
    expect signals("GBR1") == ["POSTPONED A"] and signals("latecomer") == ["POSTPONED A"]
    power_loss()
    start_again()
    expect send("committee", "ORDER") == both_postponed
  })
}

// ## Generated outages

type ShortGap = Int where 1 <= it <= 5

// If `is_busy`, an officer keeps sending commands, so that one is often there before the gun.
fn check_outage(outage: Outage, gap: ShortGap, begins: Tenths, lasts: Tenths, is_busy: Bool) {
  (from, length) = (950ms + 100ms * begins, 100ms * lasts)
  with_two_starts(:gun_at_4, gap: gap, () => {
    sign_in("officer")
    first_gun = steady() + time_to("09:01", 4s)
    (guns, began, _) = tasks.all(
      () => tasks.map(["GBR1", "NZL7"], sail => hear_gun(sail)),
      () => {
        wait(max(time_to("09:01", from), 0s))
        now = steady()
        suffer(outage, length)
        now
      },
      () => while is_busy and time_to("09:01", 10s) > 0s { _ = send("officer", "GAP {gap}") },
    )

    wait(20s)
    order = send("committee", "ORDER")[1..]
    for i, sail in ["GBR1", "NZL7"] {
      expect signals(sail) == []
      expect order[i].starts_with(if guns[i] is none { "POSTPONED" } else { "STARTED" })
      if guns[i] is some(heard_at) {
        jump = if outage is :clock_jump and heard_at >= began { length } else { 0s }
        late_by = heard_at + jump - (first_gun + 1s * (i * gap))
        expect 0s <= late_by < 1s * min(3, gap) + 20ms  // That's for the network.
      }
    }

    // An outage that's clear of A's gun doesn't cost it. A slow save may outlast the outage.
    if from > 4_200ms or from + length * 2 < 4s { expect guns[0] is not none }
  })
}

test "whatever the outage, a boat hears her gun in time or is told that she's postponed" (
  outage: Outage,
  gap: ShortGap,
  begins: Tenths,
  lasts: Tenths,
  is_busy: Bool,
) {
  set_time_limit(120s)
  check_outage(outage, gap, begins, lasts, is_busy)
}

test "a gun stands if the clock jumps just after it" { check_outage(:clock_jump, 2, 51, 21, false) }
