// Adding starts to the order, and the turn that each gets.
import tasks
import server/scenarios { kill, start }
import ../main { with_broker }
import ./helpers/clients {
  accept, ask_for, command, receive, send, sign_in, sign_in_again, subscribe, timetable,
}
import ./helpers/clock { at, wait_past }
import ./helpers/openings { with_fleets, with_race_day }

with scenarios

test "the committee schedules starts, and lists their order" {
  with_race_day(() => {
    accept(["GAP 600"])
    expect command("SCHEDULE c next moth") == "ERR unknown_fleet MOTH"
    expect command("SCHEDULE c {at("08:00")} opti") == "ERR in_the_past"
    expect send("committee", "ORDER")
      == ["OK 2 GAP 600", "SCHEDULED A 09:10 LASER FINN", "SCHEDULED B 09:20 OPTI"]
  })
}

test "a start has room for 32 fleets, however often each is named" {
  with_broker(() => {
    fleets = List.filled_by(33, i => "F{i}")
    for fleet in fleets { accept(["ENTER {fleet} {fleet}"]) }
    expect command("SCHEDULE a next {fleets.join(" ")}") == "ERR too_many_fleets"

    most = fleets[..32].join(" ")
    expect command("SCHEDULE a {at("10:00")} {most} f0") == "OK SCHEDULED A 10:00 {most}"
  })
}

test "a refusal gives its reason, and changes nothing" {
  with_race_day(() => {
    accept(["ENTER moth m1"])
    listing = send("committee", "ORDER")
    for (line, reason) in [
      ("GAP 0", "bad_arguments"),
      ("CANCEL c", "unknown_start C"),
      ("SCHEDULE a next moth", "start_exists A"),
      ("SCHEDULE c next moth finn", "fleet_busy FINN"),
      ("SCHEDULE c +31622401 moth", "too_far_ahead"),
      ("DELAY a {at("09:10")}", "not_later"),
      ("RESUME", "nothing_postponed"),
      ("CLOSE a", "wrong_stage SCHEDULED"),
    ] {
      expect command(line) == "ERR {reason}"
      expect send("committee", "ORDER") == listing
    }

    expect command("SCHEDULE c +31622400 moth").starts_with("OK SCHEDULED C 2041-06-03T09:00:")
  })
}

test "officers who ask for the same time at once get times that are the gap apart" {
  with_broker(() => {
    for i in 0..3 {
      accept(["ENTER fleet{i} {i}"])
      sign_in("officer-{i}")
    }

    replies = simulate(only: [], () => tasks.map_index(3, i => {
      send("officer-{i}", "SCHEDULE s{i} {at("10:00")} fleet{i}")
    }))

    expect replies.all(reply => reply[0].starts_with("OK "))

    listing = send("committee", "ORDER")[1..].map(line => copy line.words().list()[2])
    expect listing == ["10:00", "10:05", "10:10"]
  })
}

// ## Starts that ask for the same time

test "starts that ask for one time go in the order that they were scheduled, even after a crash" {
  with_fleets(() => {
    ask_for("a", "10:00", "laser")
    ask_for("b", "10:00", "finn")
    kill()
    start([])
    sign_in_again()
    expect subscribe("NZL7") == ["OK 1", "SIGNAL SCHEDULED B 10:05"]
    ask_for("c", "10:00", "solo")
    ask_for("d", "10:00", "opti")
    expect timetable() == "A 10:00, B 10:05, C 10:10, D 10:15"
    expect receive("NZL7") == []
  })
}

test "starts that each ask for ten minutes from now go in the order that they were scheduled" {
  with_fleets(() => {
    for i, (name, fleet) in [("a", "laser"), ("b", "finn"), ("c", "solo"), ("d", "opti")] {
      wait_past("09:01", 1s * i)
      expect command("SCHEDULE {name} +600 {fleet}").starts_with("OK ")
    }

    expect timetable() == "A 09:11, B 09:16, C 09:21, D 09:26"
  })
}

test "a new start goes ahead of one that asked for a later time" {
  with_fleets(() => {
    ask_for("a", "10:00", "laser")
    ask_for("b", "10:05", "finn")
    ask_for("c", "10:02", "solo")
    expect timetable() == "A 10:00, C 10:05, B 10:10"
  })
}

test "a new start goes ahead of those that asked first, once a delay has moved them" {
  with_fleets(() => {
    ask_for("a", "10:00", "laser")
    ask_for("b", "10:00", "finn")
    expect command("DELAY a {at("12:00")}") == "OK SCHEDULED A 12:00 LASER"
    ask_for("c", "10:30", "solo")
    expect timetable() == "C 10:30, A 12:00, B 12:05"
  })
}

test "a start keeps its turn through a postponement, but not if it's moved or asked for no time" {
  (time_of_b, between, expected) = each(
    (at("10:00"), "POSTPONE a\nRESUME", "A 10:00, B 10:05, C 10:10"),
    (at("10:00"), "GAP 600", "A 10:00, C 10:10, B 10:20"),
    ("NEXT", "", "A 10:00, C 10:05, B 10:10"),
  )
  with_fleets(() => {
    ask_for("a", "10:00", "laser")
    expect command("SCHEDULE b {time_of_b} finn") == "OK SCHEDULED B 10:05 FINN"
    accept(between.lines())
    ask_for("c", "10:00", "solo")
    expect timetable() == expected
  })
}
