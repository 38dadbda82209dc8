// These tests run the real main on a simulated network, disk and clock.
import server/scenarios { checkpoint, power_loss, send_sigterm, start, wait, write_bytes }

with scenarios

const token = "a-token-for-the-tests"

// Starts the broker, with the committee signed in.
fn with_broker(scenario: fn()) {
  scenarios.run(main, settings: ["--listen", "127.0.0.1:8090", "COMMITTEE_TOKEN={token}"], () => {
    sign_in("committee")
    scenario()
  })
}

// Sends text on the named connection, which stays open, and returns the lines that have arrived.
fn exchange(connection: Str, text: Str) -> List<Text> {
  reply = write_bytes(connection, text, 1s).bytes().utf8_lossy()
  reply.lines().map(line => copy line)
}

fn send(connection: Str, line: Str) -> List<Text> { exchange(connection, "{line}\n") }

fn sign_in(connection: Str) { expect send(connection, "COMMITTEE {token}") == ["OK"] }

fn sign_in_again() {
  scenarios.close("committee")
  sign_in("committee")
}

fn command(line: Str) -> Text { send("committee", line).join("\n") }

test "entries survive a power failure" {
  with_broker(() => {
    expect command("ENTER laser 1 2") == "OK"
    expect command("WITHDRAW 2") == "OK"

    power_loss()
    start([])
    sign_in_again()
    expect command("WITHDRAW 2") == "ERR unknown_boat 2"
    expect command("WITHDRAW 1") == "OK"
  })
}

test "without the token, a client is disconnected and none of its commands run" {
  with_broker(() => {
    for (greeting, error) in [("COMMITTEE guess", "wrong_token"), ("HELLO", "unknown_command")] {
      reply = write_bytes(error, "{greeting}\nENTER laser 1\n", 1s)
      expect reply.bytes() == "ERR {error}\n"
      expect reply.is_closed()
    }

    expect command("WITHDRAW 1") == "ERR unknown_boat 1"
  })
}

test "the committee stays connected after a typo or a long silence" {
  with_broker(() => {
    expect command("ENTRE laser 1") == "ERR unknown_command"
    wait(3h)
    expect command("ENTER laser 1") == "OK"
  })
}

test "a line that's too long ends the connection" {
  with_broker(() => {
    expect command("ENTER laser{" 1".repeat(2_100)}") == "ERR too_long"
  })
}

test "a shutdown doesn't wait for idle clients" {
  with_broker(() => {
    since = checkpoint()
    send_sigterm()
    expect since.exit_codes() == [0]
    expect checkpoint().at - since.at < 1000
  })
}
