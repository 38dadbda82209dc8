// Individual and general recalls.
import tasks
import server/scenarios { move_clock, wait }
import ./helpers/clients { accept, command, receive, send, sign_in, signals, subscribe }
import ./helpers/clock { wait_until }
import ./helpers/openings { with_gun_fired_under, with_race_day }

with scenarios

// ## Individual recalls

test "only an early starter gets a recall, and it stands until she's cleared" {
  with_race_day(() => {
    expect command("RECALL a l1") == "ERR wrong_stage SCHEDULED"
    wait_until("09:10", 1s)
    for sail in ["l1", "l2"] { _ = subscribe(sail) }

    // One wrong number refuses the whole command.
    expect command("RECALL a l2 o1") == "ERR not_in_start O1"
    expect command("RECALL a l2 x9") == "ERR unknown_boat X9"
    accept(["RECALL a l1 f1"])
    expect receive("l1") == ["SIGNAL RECALL A"]
    expect receive("l2") == []

    accept(["CLEAR a l1"])
    expect command("CLEAR a l1") == "ERR not_recalled L1"
    expect receive("l1") == ["ENDED RECALL A"]
    expect subscribe("f1") == ["OK 2", "SIGNAL STARTED A 09:10", "SIGNAL RECALL A"]
  })
}

test "a recall outlasts four minutes, and is back if a boat who was withdrawn is entered again" {
  with_race_day(() => {
    move_clock(10m)
    accept(["RECALL a l1", "WITHDRAW l1"])
    wait(9m)
    accept(["ENTER laser l1"])
    expect subscribe("l1") == ["OK 2", "SIGNAL STARTED A 09:10", "SIGNAL RECALL A"]
  })
}

test "a boat that's named twice in a command is recalled, and cleared, as if she were named once" {
  with_race_day(() => {
    move_clock(10m)
    accept(["RECALL a l1 f1 L1"])
    expect subscribe("l1") == ["OK 2", "SIGNAL STARTED A 09:10", "SIGNAL RECALL A"]
    accept(["CLEAR a l1 f1 L1"])
    expect receive("l1") == ["ENDED RECALL A"]
  })
}

test "a recall is refused for its boat before its start, and for her fleet before the stage" {
  with_gun_fired_under("Z", () => {
    expect command("RECALL x GBR9") == "ERR unknown_boat GBR9"
    expect command("RECALL x GBR1") == "ERR unknown_start X"
    expect command("RECALL b GBR1") == "ERR not_in_start GBR1"
  })
}

// ## General recalls

test "a general recall gives every fleet in the start a new time, and ends individual recalls" {
  with_race_day(() => {
    wait_until("09:10", 1s)
    accept(["RECALL a l1"])
    for sail in ["l1", "f1", "o1"] { _ = subscribe(sail) }
    expect command("GENERAL_RECALL a") == "OK SCHEDULED A 09:20 LASER FINN"

    restart: List<Text> = ["SIGNAL GENERAL_RECALL A", "SIGNAL SCHEDULED A 09:20"]
    expect receive("l1") == ["ENDED STARTED A 09:10", "ENDED RECALL A"] + restart
    expect receive("f1") == ["ENDED STARTED A 09:10"] + restart
    expect receive("o1") == []

    // The recall ends with the new warning, and a postponement doesn't bring it back.
    wait_until("09:15", 1s)
    accept(["POSTPONE a"])
    expect subscribe("l2") == ["OK 1", "SIGNAL POSTPONED A"]
  })
}

test "when two officers signal the same general recall at once, the start moves once" {
  with_race_day(() => {
    move_clock(10m)
    for i in 0..2 { sign_in("officer-{i}") }
    replies =
      simulate(only: [], () => tasks.map_index(2, i => send("officer-{i}", "GENERAL_RECALL a")))
    expect replies.sorted() == [["ERR wrong_stage SCHEDULED"], ["OK SCHEDULED A 09:20 LASER FINN"]]
  })
}

test "when one officer cancels a start as others recall it, the cancellation stands" {
  with_race_day(() => {
    move_clock(10m)
    wait(1s)
    _ = subscribe("l1")
    lines: List<Text> = ["CANCEL a", "GENERAL_RECALL a", "RECALL a l1", "SCHEDULE c next laser"]
    for line in lines { sign_in(line) }
    replies = simulate(only: [], () => tasks.map(lines, line => send(line, line)))
    expect replies[0] == ["OK"] and replies[3] == ["ERR fleet_busy LASER"]

    wait_until("09:15", 1s)
    wait(1h)
    heard = signals("l1")
    expect heard.last() == "CANCELLED A" and not heard.any(signal => signal.starts_with("STARTED"))
    expect subscribe("f1") == ["OK 1", "SIGNAL CANCELLED A"]
    expect subscribe("o1") == ["OK 1", "SIGNAL STARTED B 09:15"]
  })
}
