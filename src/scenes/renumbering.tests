// Giving a boat a new sail number.
import tasks
import server/scenarios { kill, move_clock, power_loss, start, write_bytes }
import ./helpers/clients {
  accept, command, receive, send, shorten, sign_in, signals, subscribe, welcome,
}
import ./helpers/clock { wait_past }
import ./helpers/faults { start_again }
import ./helpers/openings { with_black_flag_recalled, with_one_start, with_race_day }

with scenarios

// Checks that a boat's connection is sent these endings, is told that she's unknown, and is closed.
fn expect_dropped(sail: Str, ended: [Str]) {
  reply = write_bytes(sail, "", 1s)
  expect shorten(reply.bytes().utf8_lossy()).lines().map(line => copy line)
    == ended.map(signal => "ENDED {signal}") + ["ERR unknown_boat {sail}"]
  expect reply.is_closed()
}

test "a boat follows her start under her new number, and nobody else hears of it" {
  with_one_start(:gun_at_6, () => {
    listing = command("ORDER")
    accept(["RENUMBER gbr1 gbr11"])
    expect_dropped("GBR1", ["SCHEDULED A 09:01:06Z"])
    expect subscribe("GBR11") == ["OK 1", "SIGNAL SCHEDULED A 09:01:06Z"]
    expect command("ORDER") == listing
    expect welcome("GBR1") == ["ERR unknown_boat GBR1"]

    wait_past("09:01", 7s)
    stages = ["WARNING", "PREPARATORY", "FINAL", "STARTED"].map(stage => "{stage} A 09:01:06Z")
    expect signals("GBR11") == stages and signals("GBR2") == stages
    expect receive("NZL7") == []
  })
}

test "a boat that's renumbered in her final seconds has her gun, and is recalled by that number" {
  with_one_start(:gun_at_6, flag: "I", () => {
    wait_past("09:01", 4s)
    accept(["RENUMBER GBR1 GBR11"])
    expect subscribe("GBR11") == ["OK 2", "SIGNAL FINAL A 09:01:06Z", "SIGNAL FLAG A I"]
    wait_past("09:01", 7s)
    expect signals("GBR11") == ["STARTED A 09:01:06Z"]
    expect command("RECALL a GBR1") == "ERR unknown_boat GBR1"
    accept(["RECALL a GBR11"])
    expect signals("GBR11") == ["RECALL A"]
  })
}

test "a new number that's refused changes nothing, and a boat can't give herself one" {
  with_one_start(:gun_at_6, () => {
    for (line, reason) in [
      ("RENUMBER GBR9 GBR2", "unknown_boat GBR9"),
      ("RENUMBER GBR9 GBR9", "unknown_boat GBR9"),
      ("RENUMBER GBR1 NZL7", "boat_exists NZL7"),
      ("RENUMBER GBR1 gbr1", "boat_exists GBR1"),
      ("RENUMBER GBR1", "bad_arguments"),
      ("RENUMBER GBR1 X Y", "bad_arguments"),
      ("RENUMBER GBR1 GB/1", "bad_arguments"),
    ] {
      expect command(line) == "ERR {reason}"
    }

    wait_past("09:01", 7s)
    for sail in ["GBR1", "GBR2"] { expect signals(sail).last() == "STARTED A 09:01:06Z" }
    expect send("NZL7", "PING")[0].starts_with("PONG ")
    expect send("GBR2", "RENUMBER GBR2 GBR3") == ["ERR unknown_command"]
    expect welcome("GBR3") == ["ERR unknown_boat GBR3"]
  })
}

test "a boat with no start can be renumbered, and her old number given to another fleet" {
  with_one_start(:gun_at_6, () => {
    accept(["RENUMBER NZL7 NZL8"])
    expect subscribe("NZL8") == ["OK 0"]
    accept(["ENTER laser NZL7"])
    expect command("SCHEDULE b NEXT finn") == "OK SCHEDULED B 09:01:11Z FINN"
    expect receive("NZL8") == ["SIGNAL SCHEDULED B 09:01:11Z"]
    expect welcome("NZL7") == ["OK 1", "SIGNAL SCHEDULED A 09:01:06Z"]
    expect_dropped("NZL7", [])
  })
}

test "a new number survives a crash, and can be changed back" {
  with_one_start(:gun_at_6, () => {
    accept(["POSTPONE a", "RENUMBER GBR1 GBR11"])
    kill()
    start_again()
    expect welcome("GBR11") == ["OK 1", "SIGNAL POSTPONED A"]
    expect welcome("GBR1") == ["ERR unknown_boat GBR1"]
    expect command("RENUMBER GBR1 GBR11") == "ERR unknown_boat GBR1"
    accept(["RENUMBER GBR11 GBR1"])
  })
}

test "boats that swap numbers in one burst of commands aren't sent each other's signals" {
  with_race_day(() => {
    for sail in ["L1", "O1", "L2"] { _ = subscribe(sail) }
    expect send("committee", "RENUMBER l1 x\nRENUMBER o1 l1\nRENUMBER x o1") == ["OK", "OK", "OK"]
    expect_dropped("L1", ["SCHEDULED A 09:10"])
    expect_dropped("O1", ["SCHEDULED B 09:15"])
    expect receive("L2") == []
    expect welcome("L1") == ["OK 1", "SIGNAL SCHEDULED B 09:15"]
    expect welcome("O1") == ["OK 1", "SIGNAL SCHEDULED A 09:10"]
  })
}

test "of officers who give out one number at once, or renumber one boat, only one succeeds" {
  (rival, refusal) =
    each(("RENUMBER o1 x", "ERR boat_exists X"), ("RENUMBER l1 y", "ERR unknown_boat L1"))
  with_race_day(() => {
    lines: List<Text> = ["RENUMBER l1 x", rival]
    for line in lines { sign_in(line) }
    replies = simulate(only: [], () => tasks.map(lines, line => send(line, line)))
    expect replies.sorted() == [[copy refusal], ["OK"]]

    heard = ["l1", "o1", "x", "y"].flat_map(sail => welcome(sail)[1..].map(line => copy line))
    expect heard.sorted() == ["SIGNAL SCHEDULED A 09:10", "SIGNAL SCHEDULED B 09:15"]
  })
}

test "a new number doesn't end a black flag, and the next boat with the old one doesn't get it" {
  with_black_flag_recalled(() => {
    accept(["PENALIZE a GBR1"])
    _ = receive("GBR1")
    accept(["RENUMBER GBR1 GBR11", "ENTER laser GBR1"])
    expect_dropped("GBR1", ["BFD A"])
    expect subscribe("GBR11") == ["OK 1", "SIGNAL BFD A"]
    expect command("PENALTIES a") == "OK 1 FLAG P\nGBR11 BFD"

    wait_past("09:01", 14s)
    expect receive("GBR11") == []
    expect welcome("GBR1") == ["OK 1", "SIGNAL STARTED A 09:01:13Z"]
    expect command("RECALL a GBR11") == "ERR barred GBR11"
    expect command("PARDON a GBR1") == "ERR not_penalized GBR1"
    accept(["PARDON a GBR11"])
    expect signals("GBR11") == ["STARTED A 09:01:13Z"]
  })
}

test "a boat's recall and penalty go to her new number, even while she's in another fleet" {
  fleet = each("laser", "finn")
  with_one_start(:gun_at_6, flag: "Z", () => {
    wait_past("09:01", 7s)
    accept(["PENALIZE a GBR1 GBR2", "RECALL a GBR1", "ENTER {fleet} GBR1"])
    was = welcome("GBR2")
    accept(["RENUMBER GBR1 GBR3", "ENTER laser GBR3", "PENALIZE a GBR3"])
    expect welcome("GBR3") == [
      "OK 4",
      "SIGNAL STARTED A 09:01:06Z",
      "SIGNAL FLAG A Z",
      "SIGNAL ZFP A 1",
      "SIGNAL RECALL A",
    ]
    expect welcome("GBR2") == was
    expect command("PENALTIES a") == "OK 3 FLAG Z\nGBR2 ZFP 1\nGBR3 ZFP 1\nGBR3 RECALL"
    expect command("CLEAR a GBR1") == "ERR not_recalled GBR1"
    accept(["CLEAR a GBR3"])
  })
}

test "a withdrawn boat's number isn't given to another until her penalty or recall has ended" {
  (flag, given, ended, listed) = each(
    ("BLACK", "PENALIZE a GBR2", "PARDON a GBR2", "BFD"),
    ("BLACK", "PENALIZE a GBR2", "CLOSE a", "BFD"),
    ("Z", "PENALIZE a GBR2", "CANCEL a", "ZFP 1"),
    ("U", "PENALIZE a GBR2", "GENERAL_RECALL a", "UFD"),
    ("P", "RECALL a GBR2", "CLEAR a GBR2", "RECALL"),
  )
  sail = each("GBR1", "NZL7")
  with_one_start(:gun_at_6, flag: flag, () => {
    wait_past("09:01", 7s)
    accept([given, "WITHDRAW GBR2"])
    expect command("RENUMBER GBR9 GBR2") == "ERR unknown_boat GBR9"
    expect command("RENUMBER {sail} GBR2") == "ERR boat_exists GBR2"
    expect command("PENALTIES a") == "OK 1 FLAG {flag}\nGBR2 {listed}"

    expect command(ended).starts_with("OK")
    was = welcome(sail)
    accept(["RENUMBER {sail} GBR2"])
    expect welcome("GBR2") == was
  })
}

test "a withdrawn boat's number can be freed without wiping her penalty, by way of a spare one" {
  with_one_start(:gun_at_6, flag: "BLACK", () => {
    wait_past("09:01", 7s)
    accept(["PENALIZE a GBR2", "WITHDRAW GBR2", "ENTER laser GBR2"])
    expect welcome("GBR2") == ["OK 1", "SIGNAL BFD A"]
    accept(["RENUMBER GBR2 SPARE", "WITHDRAW SPARE", "RENUMBER GBR1 GBR2"])
    expect command("PENALTIES a") == "OK 1 FLAG BLACK\nSPARE BFD"
    expect welcome("GBR2") == ["OK 2", "SIGNAL STARTED A 09:01:06Z", "SIGNAL FLAG A BLACK"]
  })
}

test "a penalty that races a new number goes with her, or is refused" {
  with_one_start(:gun_at_6, flag: "BLACK", () => {
    lines: List<Text> = ["RENUMBER GBR1 GBR11", "PENALIZE a GBR1"]
    for line in lines { sign_in(line) }
    wait_past("09:01", 7s)
    replies = simulate(only: [], () => tasks.map(lines, line => send(line, line)))

    expect replies[0] == ["OK"]
    if replies[1] == ["OK"] {
      expect command("PENALTIES a") == "OK 1 FLAG BLACK\nGBR11 BFD"
    } else {
      expect replies[1] == ["ERR unknown_boat GBR1"] and command("PENALTIES a") == "OK 0 FLAG BLACK"
    }
  })
}

test "whatever fails, a boat has one number and her penalty, and a confirmed number is kept" {
  with_race_day(() => {
    accept(["FLAG a black"])
    move_clock(10m)
    accept(["PENALIZE a l1"])
    reply = simulate(() => command("RENUMBER l1 l3"))

    power_loss()
    start([])
    heard = [welcome("l1"), welcome("l3")]
    was_saved = heard == [["ERR unknown_boat L1"], ["OK 1", "SIGNAL BFD A"]]
    was_dropped = heard == [["OK 1", "SIGNAL BFD A"], ["ERR unknown_boat L3"]]
    expect (was_saved and reply != "ERR not_saved") or (was_dropped and reply != "OK")
    expect welcome("l2") == ["OK 2", "SIGNAL STARTED A 09:10", "SIGNAL FLAG A BLACK"]
  })
}
