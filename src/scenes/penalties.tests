// A start's flag, and the penalties and pardons that go by it.
import tasks
import server/scenarios { kill, move_clock, power_loss, set_disk_fault, start, write_bytes }
import ./helpers/clients {
  accept, command, receive, send, sign_in, sign_in_again, signals, subscribe, welcome,
}
import ./helpers/clock { wait_past, wait_until }
import ./helpers/faults { start_again }
import ./helpers/openings {
  with_black_flag_recalled, with_gun_fired_under, with_one_start, with_race_day,
}

with scenarios

// ## Flags

test "a start's boats are told its flag, which is fixed from the preparatory signal" {
  with_one_start(:gun_at_6, () => {
    accept(["FLAG a black"])
    for sail in ["GBR1", "GBR2"] { expect receive(sail) == ["SIGNAL FLAG A BLACK"] }

    wait_past("09:01", 2s)
    expect signals("GBR1") == ["WARNING A 09:01:06Z"]
    accept(["FLAG a u"])
    expect receive("GBR1") == ["ENDED FLAG A BLACK", "SIGNAL FLAG A U"]

    wait_past("09:01", 3s)
    expect command("FLAG a p") == "ERR wrong_stage PREPARATORY"
    accept(["POSTPONE a"])
    expect signals("GBR1") == ["PREPARATORY A 09:01:06Z", "POSTPONED A"]
    accept(["FLAG a p"])
    expect receive("GBR1") == ["ENDED FLAG A U"]
    expect command("FLAG a red") == "ERR bad_arguments"
    expect receive("NZL7") == []
  })
}

test "a flag that comes before the timekeeper is refused once the preparatory signal is due" {
  (jump, stage) = each((6m, "PREPARATORY"), (9m, "FINAL"), (10m, "STARTED"))
  with_race_day(() => {
    move_clock(jump)
    expect command("FLAG a z") == "ERR wrong_stage {stage}"
  })
}

test "a flag that races the preparatory signal is told before it, or is refused" {
  with_one_start(:gun_at_6, () => {
    set_disk_fault(:slow(400ms))
    offset = each(-300ms, -2ms, 0s, 200ms)
    wait_until("09:01", 3s + offset)
    reply = simulate(only: [], () => command("FLAG a z"))
    wait_past("09:01", 8s)

    if offset <= -300ms { expect reply == "OK" }
    if offset >= 0s { expect reply == "ERR wrong_stage PREPARATORY" }
    heard = signals("GBR1")
    expect heard.find("FLAG A Z") == if reply == "OK" { some(1) } else { none }
  })
}

test "a flag lasts through a delay, a postponement, the gun and a general recall, until CANCEL" {
  with_one_start(:gun_at_6, flag: "I", () => {
    expect command("DELAY a +7") == "OK SCHEDULED A 09:01:07Z LASER"
    accept(["POSTPONE a", "RESUME"])
    wait_past("09:01", 9s)
    expect welcome("GBR1") == ["OK 2", "SIGNAL STARTED A 09:01:07Z", "SIGNAL FLAG A I"]
    expect command("GENERAL_RECALL a") == "OK SCHEDULED A 09:01:15Z LASER"
    expect not receive("GBR1").any(line => line.contains("FLAG"))

    accept(["CANCEL a"])
    expect receive("GBR1").has("ENDED FLAG A I")
    expect command("FLAG a z") == "ERR wrong_stage CANCELLED"
    expect command("FLAG b z") == "ERR unknown_start B"
  })
}

// ## Penalties

test "a black-flagged boat hears nothing of the restart, even after a crash" {
  with_black_flag_recalled(() => {
    accept(["PENALIZE a GBR1"])
    expect receive("GBR1")
      == ["ENDED GENERAL_RECALL A", "ENDED SCHEDULED A 09:01:13Z", "SIGNAL BFD A"]
    wait_past("09:01", 9s)
    expect command("PENALIZE a GBR2") == "ERR wrong_stage WARNING"

    wait_past("09:01", 14s)
    expect signals("GBR2")
      == ["WARNING", "PREPARATORY", "FINAL", "STARTED"].map(stage => "{stage} A 09:01:13Z")
    expect command("RECALL a GBR1") == "ERR barred GBR1"
    expect receive("GBR1") == []

    kill()
    start_again()
    expect subscribe("GBR1") == ["OK 1", "SIGNAL BFD A"]
    expect command("PENALTIES a") == "OK 1 FLAG P\nGBR1 BFD"
  })
}

test "a black-flagged boat can be named again for that gun, but not for a later one" {
  (flag, reason) = each(("Z", "barred GBR1"), ("BLACK", "barred GBR1"), ("I", "wrong_flag I"))
  with_black_flag_recalled(() => {
    accept(["PENALIZE a GBR1", "FLAG a {flag}", "PENALIZE a GBR1"])
    wait_past("09:01", 14s)
    expect command("PENALIZE a GBR2 GBR1") == "ERR {reason}"
    expect welcome("GBR2") == ["OK 2", "SIGNAL STARTED A 09:01:13Z", "SIGNAL FLAG A {flag}"]
  })
}

test "Z penalties add up over a start's guns, one for each" {
  with_one_start(:gun_at_6, flag: "Z", () => {
    wait_past("09:01", 7s)
    _ = receive("GBR1")
    accept(["PENALIZE a GBR1", "PENALIZE a GBR1", "RECALL a GBR1"])
    expect receive("GBR1") == ["SIGNAL ZFP A 1", "SIGNAL RECALL A"]
    expect command("PENALTIES a") == "OK 2 FLAG Z\nGBR1 ZFP 1\nGBR1 RECALL"
    expect command("GENERAL_RECALL a") == "OK SCHEDULED A 09:01:13Z LASER"
    accept(["PENALIZE a GBR1"])

    wait_past("09:01", 13s)
    heard = receive("GBR1")
    expect heard.last() == "SIGNAL STARTED A 09:01:13Z"
    expect not heard.any(line => line.contains("ZFP"))
    accept(["PENALIZE a GBR2 GBR1"])
    expect receive("GBR1") == ["ENDED ZFP A 1", "SIGNAL ZFP A 2"]
    expect command("PENALTIES a") == "OK 2 FLAG Z\nGBR1 ZFP 2\nGBR2 ZFP 1"
    accept(["PARDON a GBR1 GBR1"])
    expect receive("GBR1") == ["ENDED ZFP A 2", "SIGNAL ZFP A 1"]
  })
}

test "a U penalty ends with a general recall, and can't be given after one" {
  with_one_start(:gun_at_6, flag: "U", () => {
    wait_past("09:01", 7s)
    expect command("RECALL a GBR1") == "ERR wrong_flag U"
    accept(["PENALIZE a GBR1"])
    expect welcome("GBR1")
      == ["OK 3", "SIGNAL STARTED A 09:01:06Z", "SIGNAL FLAG A U", "SIGNAL UFD A"]

    expect command("GENERAL_RECALL a") == "OK SCHEDULED A 09:01:13Z LASER"
    heard = receive("GBR1")
    expect heard.has("ENDED UFD A") and heard.last() == "SIGNAL SCHEDULED A 09:01:13Z"
    expect command("PENALIZE a GBR1") == "ERR wrong_flag U"
    expect command("PENALTIES a") == "OK 0 FLAG U"
    accept(["FLAG a black"])
    expect command("PENALIZE a GBR1") == "ERR wrong_flag U"
  })
}

test "there's no penalty under P or I, where a recall works as ever" {
  flag = each("P", "I")
  with_one_start(:gun_at_6, flag: flag, () => {
    wait_past("09:01", 7s)
    expect command("PENALIZE a GBR1") == "ERR wrong_flag {flag}"
    accept(["RECALL a GBR1"])
    stages = ["WARNING", "PREPARATORY", "FINAL", "STARTED"].map(stage => "{stage} A 09:01:06Z")
    expect signals("GBR1") == stages + ["RECALL A"]
  })
}

test "a penalty that's refused changes nothing" {
  with_one_start(:gun_at_6, flag: "BLACK", () => {
    wait_past("09:01", 5s)
    expect command("PENALIZE a GBR1") == "ERR wrong_stage FINAL"
    wait_past("09:01", 7s)
    expect command("PENALIZE a GBR1 NZL7") == "ERR not_in_start NZL7"
    expect command("PENALIZE a GBR1 X9") == "ERR unknown_boat X9"
    expect command("PENALIZE b GBR1") == "ERR unknown_start B"
    expect command("RECALL a GBR1") == "ERR wrong_flag BLACK"
    expect command("PENALTIES a") == "OK 0 FLAG BLACK"
    expect command("PENALTIES b") == "ERR unknown_start B"
    expect signals("GBR1").last() == "STARTED A 09:01:06Z"
  })
}

test "a penalty outlasts a withdrawal, and ends with its start" {
  with_one_start(:gun_at_6, flag: "BLACK", () => {
    wait_past("09:01", 7s)
    _ = receive("GBR1")
    accept(["PENALIZE a GBR1"])
    expect receive("GBR1") == ["ENDED STARTED A 09:01:06Z", "ENDED FLAG A BLACK", "SIGNAL BFD A"]
    for line in ["WITHDRAW GBR1", "ENTER finn GBR1"] {
      accept([line])
      expect command("PENALTIES a") == "OK 1 FLAG BLACK\nGBR1 BFD"
    }

    expect welcome("GBR1") == ["OK 0"]
    accept(["WITHDRAW GBR1", "ENTER laser GBR1"])
    scenarios.close("GBR1")
    expect subscribe("GBR1") == ["OK 1", "SIGNAL BFD A"]

    accept(["CANCEL a"])
    expect receive("GBR1") == ["ENDED BFD A", "SIGNAL CANCELLED A"]
    expect welcome("GBR2") == ["OK 1", "SIGNAL CANCELLED A"]
    expect command("PENALTIES a") == "OK 0 FLAG P"
    accept(["CLOSE a"])
    wait_past("09:01", 10s)
    expect command("SCHEDULE a NEXT laser") == "OK SCHEDULED A 09:01:16Z LASER"
    for sail in ["GBR1", "GBR2"] {
      expect welcome(sail) == ["OK 1", "SIGNAL SCHEDULED A 09:01:16Z"]
    }
  })
}

test "the scorer's list is in the order of the bytes, with a barred boat's Z penalties" {
  with_one_start(:gun_at_6, flag: "Z", () => {
    accept(["ENTER laser 9 10 A_1 A-1 AB"])
    wait_past("09:01", 7s)
    accept(["PENALIZE a ab 9"])
    expect command("GENERAL_RECALL a") == "OK SCHEDULED A 09:01:13Z LASER"
    accept(["FLAG a black"])
    wait_past("09:01", 13s)
    accept(["PENALIZE a A_1 A-1 9 10"])
    expect send("committee", "penalties A")
      == ["OK 6 FLAG BLACK", "10 BFD", "9 ZFP 1", "9 BFD", "A-1 BFD", "AB ZFP 1", "A_1 BFD"]
    expect welcome("9") == ["OK 1", "SIGNAL BFD A"]
  })
}

test "a black-flagged boat follows another fleet's start, and is barred again if she's moved back" {
  with_gun_fired_under("BLACK", () => {
    accept(["PENALIZE a GBR1"])
    expect signals("GBR1") == ["BFD A"]
    accept(["ENTER finn GBR1"])
    expect receive("GBR1") == ["ENDED BFD A", "SIGNAL SCHEDULED B 10:00"]
    accept(["ENTER laser GBR1"])
    expect receive("GBR1") == ["ENDED SCHEDULED B 10:00", "SIGNAL BFD A"]
  })
}

// ## Pardons

test "a pardon that's refused changes nothing" {
  with_black_flag_recalled(() => {
    accept(["PENALIZE a GBR1"])
    _ = receive("GBR1")
    expect command("PARDON a GBR1 GBR2") == "ERR not_penalized GBR2"
    expect command("PARDON b GBR1") == "ERR unknown_start B"
    expect receive("GBR1") == []
  })
}

test "a boat that's pardoned gets the signals in force at once, and then her gun" {
  with_black_flag_recalled(() => {
    accept(["PENALIZE a GBR1"])
    _ = receive("GBR1")
    wait_past("09:01", 10s)
    accept(["PARDON a GBR1"])
    expect receive("GBR1") == ["ENDED BFD A", "SIGNAL PREPARATORY A 09:01:13Z"]
    wait_past("09:01", 14s)
    expect signals("GBR1") == ["FINAL A 09:01:13Z", "STARTED A 09:01:13Z"]
    expect command("PARDON a GBR1") == "ERR not_penalized GBR1"
  })
}

test "a pardon takes back only her latest penalty, even if she's named twice or withdrawn" {
  flag = each("Z", "U", "BLACK")
  with_one_start(:gun_at_6, flag: "Z", () => {
    wait_past("09:01", 7s)
    accept(["PENALIZE a GBR1"])
    expect command("GENERAL_RECALL a") == "OK SCHEDULED A 09:01:13Z LASER"
    accept(["FLAG a {flag}"])
    wait_past("09:01", 13s)
    accept(["PENALIZE a GBR1"])
    penalized = welcome("GBR1")

    accept(["WITHDRAW GBR1", "PARDON a GBR1 GBR1", "ENTER laser GBR1"])
    expect welcome("GBR1")
      == ["OK 3", "SIGNAL STARTED A 09:01:13Z", "SIGNAL FLAG A {flag}", "SIGNAL ZFP A 1"]
    accept(["PENALIZE a GBR1"])
    expect welcome("GBR1") == penalized
  })
}

test "a pardon doesn't end an individual recall" {
  with_gun_fired_under("Z", () => {
    accept(["PENALIZE a GBR1", "RECALL a GBR1"])
    _ = receive("GBR1")
    accept(["PARDON a GBR1"])
    expect receive("GBR1") == ["ENDED ZFP A 1"]
    expect command("PENALTIES a") == "OK 1 FLAG Z\nGBR1 RECALL"
  })
}

// ## Races and failures

test "officers who name a boat at once give her one penalty, and only one of them can pardon it" {
  with_one_start(:gun_at_6, flag: "Z", () => {
    for i in 0..3 { sign_in("officer-{i}") }
    wait_past("09:01", 7s)
    for (verb, expected) in [("PENALIZE", 3), ("PARDON", 1)] {
      replies =
        simulate(only: [], () => tasks.map_index(3, i => send("officer-{i}", "{verb} a GBR1")))
      expect replies.count(reply => reply == ["OK"]) == expected
    }

    expect receive("GBR1").last_items(2) == ["SIGNAL ZFP A 1", "ENDED ZFP A 1"]
    expect signals("GBR2").last() == "STARTED A 09:01:06Z"
  })
}

test "a penalty that races a general recall stays under BLACK, and doesn't under U" {
  flag = each("BLACK", "U")
  with_one_start(:gun_at_6, flag: flag, () => {
    lines: List<Text> = ["PENALIZE a GBR1", "GENERAL_RECALL a", "FLAG a z"]
    for line in lines { sign_in(line) }
    wait_past("09:01", 7s)
    replies = simulate(only: [], () => tasks.map(lines, line => send(line, line)))

    heard = welcome("GBR1")
    if flag == "BLACK" {
      expect replies[0] == ["OK"] and heard == ["OK 1", "SIGNAL BFD A"]
    } else {
      expect heard == welcome("GBR2") and heard.has("SIGNAL SCHEDULED A 09:01:13Z")
    }
  })
}

// README.md gives this as the way to learn whether a PARDON that had no reply went through.
test "PENALTIES may not show a pardon that's being saved, but does once a later GAP is confirmed" {
  sync_time = each(3s, 40s)
  with_gun_fired_under("Z", () => {
    accept(["PENALIZE a GBR1"])
    set_disk_fault(:slow(sync_time))
    expect command("PARDON a GBR1") == ""
    sign_in_again()
    expect command("PENALTIES a") == "OK 1 FLAG Z\nGBR1 ZFP 1"

    set_disk_fault(:ok)
    expect write_bytes("committee", "GAP 300\n", 1m).bytes() == "OK\n"
    expect command("PENALTIES a") == "OK 0 FLAG Z"
  })
}

test "whatever fails, a confirmed flag, penalty or pardon is kept" {
  (line, sail) = each(("FLAG a z", "f1"), ("PENALIZE a l2", "l2"), ("PARDON a l1", "l1"))
  with_race_day(() => {
    accept(["FLAG a black", "POSTPONE b"])
    move_clock(10m)
    accept(["PENALIZE a l1"])
    expect command("GENERAL_RECALL a") == "OK POSTPONED A - LASER FINN"
    was = welcome(sail)
    reply = simulate(() => command(line))

    power_loss()
    start([])
    restart: List<Text> = ["OK 3", "SIGNAL GENERAL_RECALL A", "SIGNAL POSTPONED A"]
    expected: List<Text> = match sail {
      "f1" => restart + ["SIGNAL FLAG A Z"]
      "l1" => restart + ["SIGNAL FLAG A BLACK"]
      else => ["OK 1", "SIGNAL BFD A"]
    }

    heard = welcome(sail)
    expect (heard == expected and reply != "ERR not_saved") or (heard == was and reply != "OK")
  })
}
