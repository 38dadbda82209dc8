// Signing in, the limits on a line, and clients that are slow or silent.
import server/scenarios { checkpoint, kill, start, wait, write_bytes }
import ../main { with_broker }
import ./helpers/clients {
  accept, command, exchange, receive, send, sign_in, sign_in_again, signals, subscribe, token,
}
import ./helpers/clock { at, date }
import ./helpers/openings { with_fleets, with_race_day }

with scenarios

// ## Signing in

test "without the token, a client is disconnected and none of its commands run" {
  with_broker(() => {
    for (greeting, error) in [("COMMITTEE guess", "wrong_token"), ("HELLO", "unknown_command")] {
      reply = write_bytes(error, "{greeting}\nENTER laser 1\n", 1s)
      expect reply.bytes() == "ERR {error}\n"
      expect reply.is_closed()
    }

    expect command("WITHDRAW 1") == "ERR unknown_boat 1"
  })
}

// All that a client without the token is sent, when it makes this guess and then tries each way in.
fn outsider_hears(guess: Str) -> List<Text> {
  var heard = List<Text>()
  for line in [
    "COMMITTEE {guess}",
    "COMMITTEE {guess} {guess}",
    guess,
    "ORDER",
    "PENALTIES a",
    "SUBSCRIBE l1",
  ] {
    heard.append(send("outsider", "{line}\nCANCEL a"))
    scenarios.close("outsider")
  }

  heard
}

test "a guess that's nearly right gets nowhere, and tells nothing about the token" {
  guess = each(token[..token.size - 1], "{token}s", token.upper_ascii(), "a", "")
  with_race_day(() => {
    heard = outsider_hears(guess)

    kill()
    start(["COMMITTEE_TOKEN=something-else-altogether"])
    expect outsider_hears(guess) == heard
    expect subscribe("l1") == ["OK 1", "SIGNAL SCHEDULED A 09:10"]
    expect send("former", "COMMITTEE {token}") == ["ERR wrong_token"]
  })
}

test "the token is never logged, saved or sent back, even if it's typed in the wrong place" {
  with_race_day(() => {
    since = checkpoint()
    sign_in("officer")
    expect send("officer", "COMMITTEE {token}") == ["ERR unknown_command"]
    expect send("typo", "COMITTEE {token}") == ["ERR unknown_command"]
    expect send("slip", "COMMITTEE {token}s") == ["ERR wrong_token"]
    expect since.places_reached(token) == []
    expect scenarios.count_files_containing(token) == 0
  })
}

// A scene's clients are local, and only public addresses have their guesses slowed.
test "a client that keeps guessing doesn't lock the committee out" {
  with_broker(() => {
    for i in 0..40 {
      expect send("guess-{i}", "COMMITTEE {i}") == ["ERR wrong_token"]
    }

    sign_in_again()
  })
}

// ## Lines

test "a line can end in CR LF, be in lower case and give a time with an offset" {
  with_fleets(() => {
    expect send("officer", "COMMITTEE {token}\r") == ["OK"]
    expect send("officer", "schedule a {date}T12:00:00+02:00 laser\r")
      == ["OK SCHEDULED A 10:00 LASER"]
    expect send("GBR1", "SUBSCRIBE gbr1\r") == ["OK 1", "SIGNAL SCHEDULED A 10:00"]
    expect send("GBR1", "PING\r")[0].starts_with("PONG ")
  })
}

test "a boat can ask the time, but can't give commands" {
  with_race_day(() => {
    _ = subscribe("l1")
    expect send("l1", "ping")[0].starts_with("PONG 09:00:0")
    expect send("l1", "WITHDRAW l2") == ["ERR unknown_command"]
    expect subscribe("l2") == ["OK 1", "SIGNAL SCHEDULED A 09:10"]
  })
}

test "the committee stays connected after a typo or a long silence" {
  with_broker(() => {
    expect command("ENTRE laser 1") == "ERR unknown_command"
    wait(3h)
    accept(["ENTER laser 1"])
  })
}

test "a line that's too long ends the connection" {
  with_broker(() => {
    expect command("ENTER laser{" 1".repeat(2_100)}") == "ERR too_long"
  })
}

test "a line can have 4,096 bytes, and no more" {
  with_broker(() => {
    accept(["ENTER laser 1".pad_end(4_096)])
    expect command("ENTER laser 1".pad_end(4_097)) == "ERR too_long"
  })
}

// ## Slow and silent clients

test "a boat that has sent half a line is still told" {
  with_race_day(() => {
    _ = exchange("o1", "SUBSCRIBE o1\nPI")
    accept(["GAP 600"])
    expect receive("o1") == ["ENDED SCHEDULED B 09:15", "SIGNAL SCHEDULED B 09:20"]
  })
}

test "a boat that stops reading holds up nobody, and skips what ended meanwhile" {
  with_race_day(() => {
    for sail in ["l1", "l2"] { _ = subscribe(sail) }

    // The replies to these fill her connection.
    _ = write_bytes("l1", "PING\n".repeat(8_000), 0s)
    wait(1s)
    expect command("DELAY a {at("09:30")}") == "OK SCHEDULED A 09:30 LASER FINN"
    accept(["CANCEL a"])
    expect signals("l2") == ["SCHEDULED A 09:30", "CANCELLED A"]
    expect signals("l1") == ["CANCELLED A"]
  })
}

test "a boat whose connection fills with signals alone gets the latest once she reads again" {
  with_race_day(() => {
    _ = subscribe("o1")
    for seconds in 1..=1_000 {
      expect command("DELAY b +{3_600 + seconds * 10}").starts_with("OK ")
    }

    accept(["CANCEL b"])
    heard = signals("o1")
    expect heard.size < 1_000 and heard.last() == "CANCELLED B"
  })
}

test "a client that stops partway through a line is disconnected after a minute" {
  (pause, is_dropped) = each((55s, false), (65s, true))
  with_race_day(() => {
    _ = exchange("l1", "SUBSCRIBE l1\nPI")
    wait(pause)
    expect write_bytes("l1", "", 1s).is_closed() == is_dropped
  })
}

test "a boat that leaves her output unread for a minute is disconnected" {
  (pause, is_dropped) = each((55s, false), (65s, true))
  with_race_day(() => {
    _ = subscribe("l1")
    _ = write_bytes("l1", "PING\n".repeat(8_000), 0s)
    wait(pause)
    expect write_bytes("l1", "", 1s).is_closed() == is_dropped
  })
}

test "a client that sends nothing is disconnected after a minute, but a silent boat isn't" {
  (pause, is_dropped) = each((55s, false), (64s, true))
  with_fleets(() => {
    _ = subscribe("GBR1")
    _ = write_bytes("stranger", "", 0s)
    wait(pause)
    reply = write_bytes("stranger", "", 1s)
    expect reply.is_closed() == is_dropped and reply.bytes().is_empty()
    expect send("GBR1", "PING")[0].starts_with("PONG ")
  })
}
