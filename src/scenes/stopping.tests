// Stopping the broker, which releases no more guns and leaves none standing that wasn't sent.
import tasks
import server/scenarios { checkpoint, send_sigterm, set_disk_fault, wait, write_bytes }
import ./helpers/clients { command, has_had_gun, send, subscribe }
import ./helpers/clock { time_to, wait_past, wait_until }
import ./helpers/faults { Tenths, start_again }
import ./helpers/openings { both_postponed, with_race_day, with_two_starts }

with scenarios

// Stops the broker at this time, and returns its exit code.
fn stop_at(minute: Str, seconds: Duration) -> Int {
  wait_until(minute, seconds)
  since = checkpoint()
  send_sigterm()
  [code] = since.exit_codes() else panic("it exits once")
  code
}

// A client that's partway through a line keeps a stopping broker up for a few seconds.
fn send_half_a_line() { _ = write_bytes("dawdler", "SUBSC", 0s) }

test "a shutdown doesn't wait for idle clients or for countdowns" {
  with_race_day(() => {
    _ = subscribe("l1")
    since = checkpoint()
    send_sigterm()
    expect since.exit_codes() == [0]
    expect checkpoint().at - since.at < 1000
  })
}

test "a gun that comes due while the broker is stopping isn't fired" {
  with_two_starts(:gun_at_6, () => {
    send_half_a_line()
    expect stop_at("09:01", each(4s, 5_500ms)) == 0
    expect not has_had_gun("GBR1")
    wait_past("09:01", 10s)
    start_again()
    expect send("committee", "ORDER") == both_postponed
  })
}

test "a gun that's being saved when the broker is stopped is taken back" {
  (sync_time, stop_time) = each((5s, 10s), (1s, 6_500ms))
  with_two_starts(:gun_at_6, () => {
    wait_past("09:01", 5s)
    set_disk_fault(:slow(sync_time))
    expect stop_at("09:01", stop_time) == 0
    expect not has_had_gun("GBR1")
    set_disk_fault(:ok)
    wait(5s)
    start_again()
    expect send("committee", "ORDER") == both_postponed
  })
}

test "a gun that a stop left waiting fires if the broker is back in time" {
  with_two_starts(:gun_at_6, () => {
    wait_past("09:01", 5s)
    set_disk_fault(:slow(300ms))
    expect stop_at("09:01", 6_100ms) == 0
    set_disk_fault(:ok)
    expect not has_had_gun("GBR1")
    start_again()
    expect subscribe("GBR1") == ["OK 1", "SIGNAL STARTED A 09:01:06Z"]
  })
}

test "if a stop can't take back a gun that it saved, it logs that and fails" {
  fault = each(scenarios.DiskFault.full, :error, :slow(25s))
  with_two_starts(:gun_at_6, () => {
    wait_past("09:01", 5s)
    set_disk_fault(:slow(1s))
    wait_until("09:01", 6_500ms)
    set_disk_fault(fault)
    since = checkpoint()
    expect stop_at("09:01", 6_600ms) != 0
    expect since.was_logged("start A's gun") and not has_had_gun("GBR1")
  })
}

test "a stop succeeds if the disk was too full to save the gun at all" {
  with_two_starts(:gun_at_6, () => {
    wait_past("09:01", 5s)
    set_disk_fault(:full)
    expect stop_at("09:01", 7s) == 0
    set_disk_fault(:ok)
    wait_past("09:01", 10s)
    start_again()
    expect send("committee", "ORDER") == both_postponed
  })
}

test "a command that arrives during a stop doesn't fire the gun that's due" {
  (rest, reply) = each(("ORDER", "FINAL A 09:01:06Z LASER"), ("RECALL a GBR1", "ERR not_saved"))
  with_two_starts(:gun_at_6, () => {
    _ = write_bytes("committee", rest[..1], 0s)
    (code, replies) = tasks.all(
      () => stop_at("09:01", 5s),
      () => {
        wait_until("09:01", 6_500ms)
        send("committee", rest[1..])
      },
    )

    expect code == 0 and replies.has(reply)
    wait_past("09:01", 10s)
    start_again()
    expect send("committee", "ORDER") == both_postponed
  })
}

test "a boat that's catching up as the broker stops is still sent the gun that it released" {
  pings = each(2_200, 3_000, 8_000)
  with_two_starts(:gun_at_6, () => {
    wait_past("09:01", 5s)
    _ = write_bytes("GBR1", "PING\n".repeat(pings), 0s)
    (code, had_gun) = tasks.all(
      () => stop_at("09:01", 6_200ms),
      () => {
        wait_until("09:01", 6_400ms)
        has_had_gun("GBR1")
      },
    )

    expect code == 0 and had_gun
  })
}

test "whatever the order of the tasks, a stop as a gun is released doesn't keep it from a boat" {
  with_two_starts(:gun_at_6, () => {
    past = 6s + each(4ms, 5ms, 6ms)
    wait_until("09:01", 5_990ms)
    expect simulate(only: [], () => stop_at("09:01", past)) == 0
    had_gun = has_had_gun("GBR1")
    wait_past("09:01", 10s)
    start_again()
    expect send("committee", "ORDER")[1].starts_with(if had_gun { "STARTED" } else { "POSTPONED" })
  })
}

// ## Generated stops

type Disk = sound | slow(Tenths) | full | failing

// What's going on when the broker is stopped. That's this many tenths of a second after 09:01:03,
// and a few milliseconds more or less.
data Stopping {
  after: Tenths,
  nudge: Nudge,
  disk: Disk,
  has_dawdler: Bool,
  is_boat_typing: Bool,
  is_officer_busy: Bool,
}

type Nudge = Int where -3 <= it <= 8  // A scene takes 5 ms to save and release a gun.

fn check_stop(stopping: Stopping) {
  past = 3s + 100ms * stopping.after + 1ms * stopping.nudge
  with_two_starts(:gun_at_6, () => {
    if stopping.has_dawdler { send_half_a_line() }
    if stopping.is_boat_typing { _ = write_bytes("GBR1", "PI", 0s) }
    since = checkpoint()
    (code, _, _) = tasks.all(
      () => stop_at("09:01", past),
      () => {
        wait_past("09:01", 5s)
        set_disk_fault(
          to: match stopping.disk {
            :sound => :ok
            :slow(tenths) => :slow(50ms * tenths)
            :full => :full
            :failing => :error
          },
          optional: true,
          checks_next_run: false,
        )
      },
      () => while stopping.is_officer_busy and time_to("09:01", past) > 0s { _ = command("GAP 5") },
    )

    heard = ["GBR1", "NZL7"].map(sail => has_had_gun(sail))
    was_warned = code != 0 and since.was_logged("'s gun")
    if stopping.disk is not :failing { expect code == 0 }

    set_disk_fault(:ok)
    wait(20s)
    start_again()
    order = send("committee", "ORDER")[1..]
    for i, gun in [6s, 11s] {
      expect order[i].starts_with(if heard[i] { "STARTED" } else { "POSTPONED" })
        or (was_warned and not heard[i])
      if past < gun { expect not heard[i] }
      if past > gun + 200ms and stopping.disk is :sound { expect heard[i] }
    }
  })
}

test "however the broker is stopped, a gun stands just if its boat was sent it" (
  stopping: Stopping,
) {
  set_time_limit(120s)
  check_stop(stopping)
}

test "at each moment around a gun, a stop leaves it standing just if its boat was sent it" {
  check_stop(Stopping {
    after: 30,
    nudge: Nudge(each(-3..=8)),
    disk: :sound,
    has_dawdler: each(false, true),
    is_boat_typing: each(false, true),
    is_officer_busy: false,
  })
}
