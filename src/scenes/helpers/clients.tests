// The committee and the boats in a scene. Each connection has a name, and a boat's is her number.
import server/scenarios { write_bytes }
import ./clock { at, date, steady }

pub const token = "a-token-for-the-tests"

// Sends text on the named connection, which stays open, and returns the lines that have arrived.
pub fn exchange(connection: Str, text: Str) -> List<Text> {
  write_bytes(connection, text, 1s).bytes().utf8_lossy().lines().map(line => copy line)
}

// Shortens each time on the race day, to "09:10" for a whole minute, or else as in "09:01:06Z".
pub fn shorten(line: Str) -> Text { line.replace("{date}T", "").replace(":00Z", "") }

pub fn send(connection: Str, line: Str) -> List<Text> {
  exchange(connection, "{line}\n").map(reply => shorten(reply))
}

pub fn receive(connection: Str) -> List<Text> {
  exchange(connection, "").map(line => shorten(line))
}

// ## The committee

pub fn sign_in(connection: Str) { expect send(connection, "COMMITTEE {token}") == ["OK"] }

pub fn sign_in_again() {
  scenarios.close("committee")
  sign_in("committee")
}

pub fn command(line: Str) -> Text { send("committee", line).join("\n") }

pub fn accept(lines: [Str]) {
  for line in lines { expect command(line) == "OK" }
}

pub fn ask_for(name: Str, minute: Str, fleet: Str) {
  expect command("SCHEDULE {name} {at(minute)} {fleet}").starts_with("OK ")
}

// Each start's name and time.
pub fn timetable() -> Text {
  send("committee", "ORDER")[1..].map(line => line.words().list()[1..3].join(" ")).join(", ")
}

// ## Boats

const read_delay = 150ms  // A scene's read returns this long after the last line arrived.

// Connects a boat, on a connection that's named for her.
pub fn subscribe(sail: Str) -> List<Text> { send(sail, "SUBSCRIBE {sail}") }

// What a boat gets if she subscribes now.
pub fn welcome(sail: Str) -> List<Text> {
  lines = send("newcomer", "SUBSCRIBE {sail}")
  scenarios.close("newcomer")
  lines
}

// The new signals that a boat has had, leaving out the endings.
pub fn signals(sail: Str) -> List<Text> {
  receive(sail).filter_map(line => line.strip_prefix("SIGNAL ").map(signal => copy signal))
}

pub fn has_had_gun(sail: Str) -> Bool { signals(sail).any(signal => signal.starts_with("STARTED")) }

// Listens until a boat has her gun or is postponed. Returns the steady time of any gun.
pub fn hear_gun(sail: Str) -> Duration? {
  heard = scenarios.write_bytes_until(sail, "", 1m, reply => {
    reply.contains("SIGNAL STARTED") or reply.contains("SIGNAL POSTPONED")
  })

  expect heard.contains("SIGNAL STARTED") != heard.contains("SIGNAL POSTPONED")
  if heard.contains("SIGNAL STARTED") { steady() - read_delay } else { none }
}
