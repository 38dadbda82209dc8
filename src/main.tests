// Starting the broker. These tests and those in scenes/ run the real main on a simulated network,
// disk and clock.
import server/scenarios { checkpoint, kill, move_clock, send_sigterm, start, wait }
import ./scenes/helpers/clients { accept, send, sign_in, signals, subscribe, token }
import ./scenes/helpers/clock { time_to, wait_past }
import ./scenes/helpers/faults { Tenths, start_again }
import ./scenes/helpers/openings { both_postponed, with_two_starts }

with scenarios

// Starts the broker at 09:00 on the race day, with the committee signed in.
pub fn with_broker(scenario: fn()) {
  scenarios.run(main, settings: ["--listen", "127.0.0.1:8090", "COMMITTEE_TOKEN={token}"], () => {
    move_clock(time_to("09:00"))
    sign_in("committee")
    scenario()
  })
}

// ## The token

test "the broker doesn't start with a token that no line could carry, and says why" {
  unusable = each("a long pass phrase here", "x".repeat(4_087))
  with_broker(() => {
    kill()
    since = checkpoint()
    start(["COMMITTEE_TOKEN={unusable}"])
    expect since.exit_codes() == [2]
    expect since.was_logged("COMMITTEE_TOKEN") and since.places_reached(unusable) == []
  })
}

test "the broker doesn't start with a token under 16 bytes, and says why without printing it" {
  short = each("4821", "fifteen-bytes-x")
  with_broker(() => {
    kill()
    since = checkpoint()
    start(["COMMITTEE_TOKEN={short}"])
    expect since.exit_codes() == [2] and not since.output().contains("listening")
    expect since.was_logged("at least 16 bytes") and since.places_reached(short) == []
  })
}

test "a token of 16 bytes signs in, however few characters that is" {
  enough = each("sixteen-bytes-xy", "é".repeat(8))
  with_broker(() => {
    start(["COMMITTEE_TOKEN={enough}"])
    expect send("officer", "COMMITTEE {enough}") == ["OK"]
  })
}

type Variable = Text where not it.has('\0')
type TokenSize = Int where 12 <= it <= 20 or 4_080 <= it <= 4_090

test "any token that the broker starts with is long, and signs in" (
  text: Variable,
  size: TokenSize?,
) {
  chosen = "t{text}t".pad_end(size else 0, 't')
  with_broker(() => {
    kill()
    since = checkpoint()
    start(["COMMITTEE_TOKEN={chosen}"])
    if since.exit_codes() == [2] {
      expect not (16 <= chosen.size <= 4_086) or not chosen.bytes.all(byte => '!' <= byte <= '~')
    } else {
      expect chosen.size >= 16
      expect send("officer", "COMMITTEE {chosen}") == ["OK"]
    }
  })
}

// ## A broker that can't listen

// A scene can listen on any address, so test/outages.py tries one that the machine doesn't have.
fn fail_to_listen() {
  since = checkpoint()
  scenarios.listen_at("squatter", 8090)
  start([])
  scenarios.close("squatter")
  expect since.exit_codes() == [1] and since.was_logged("can't listen")
}

// Stops the broker, which then fails to start each second, until this many past the minute.
fn fail_to_listen_until(minute: Str, end: Int) {
  send_sigterm()
  for second in 1..end {
    wait_past(minute, 1s * second)
    fail_to_listen()
  }

  wait_past(minute, 1s * end)
  start_again()
}

test "guns are missed while the broker can't listen, however often it's started" {
  with_two_starts(:gun_at_6, () => {
    fail_to_listen_until("09:01", 15)
    expect send("committee", "ORDER") == both_postponed
    expect subscribe("GBR1") == ["OK 1", "SIGNAL POSTPONED A"]
    accept(["RESUME"])
  })
}

test "a broker that gets its port back in time fires both guns" {
  with_two_starts(:gun_at_6, () => {
    fail_to_listen_until("09:01", 3)
    for sail in ["GBR1", "NZL7"] { _ = subscribe(sail) }
    wait_past("09:01", 6s)
    expect signals("GBR1").last() == "STARTED A 09:01:06Z"
    wait_past("09:01", 11s)
    expect signals("NZL7").last() == "STARTED B 09:01:11Z"
  })
}

type Pauses = List<Tenths> where 1 <= it.size <= 6

test "whenever a broker fails to listen, it leaves the saved race day as it was" (pauses: Pauses) {
  with_two_starts(:gun_at_6, () => {
    kill()
    saved = scenarios.stored_rows()
    expect saved.any(row => row.value.contains("scheduled"))
    for pause in pauses {
      wait(100ms * pause)
      fail_to_listen()
      expect scenarios.stored_rows() == saved
    }
  })
}
