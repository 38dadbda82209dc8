// Runs generated race days through the real commands and through the model.
import ./model {
  Boat, Color, Countdown, Hoist, Model, Span, Step, all_boats, busy_first_start, dawn, follow,
  renumberings, restarts,
}
import ./signals { Signal }

// Runs a line as the store would, and returns the reply, without a refusal's reason.
fn reply_to(edit state: State, line: Str, now: Int) -> Text {
  :change(command) = protocol.parse_request(line) else panic("it's a command")
  var draft = copy state
  reply = run(edit draft, command, Time(now)) catch _ { return "ERR" }
  state = draft
  reply
}

// A boat that stays connected. `board` is what she makes of the lines that she's sent.
data Listener { boat: Boat, known: List<Signal> = [], board: List<Text> = [] }

// Returns her signals, or none if she isn't entered.
fn Listener.listen(edit self, state: State) -> List<Text>? {
  current = state.signals_for(@boat.sail())
  for line in signals.update(@known, current else []).lines().lines() { follow(edit @board, line) }
  @known = current else []
  current.map(_ => @board.sorted())
}

fn compare(steps: [Step]) {
  var state = State(), model = Model {}, listeners = all_boats().map(boat => Listener { boat })
  for boat in all_boats() {
    expect reply_to(edit state, "ENTER {boat.home} {boat.sail()}", dawn) == "OK"
  }

  for step in steps {
    (began, went) = (model.now, model.really_went)
    expected = model.reply(step)
    if step.line() is some(line) {
      earlier = copy state.order
      expect reply_to(edit state, line, model.now) == expected
      expect state.order.is_counted_down_from(earlier) == (state.order == earlier)
    } else {
      // The model stands in for the lookout, which main.tests has.
      if step.sets_clock() and (model.now - began).abs() >= 3 and went is some(gun) {
        state.order.count_gap_from(Time(gun + model.now - began))
      }

      earlier = copy state.order
      state.order.advance(Time(model.now))
      expect state.order.is_counted_down_from(earlier)
        == (earlier.missed_start(Time(model.now)) is none)
    }

    for color in Color.all {
      name = names.parse(color.name) else panic("it's a name")
      expect (replies.list_penalties(state.order.start(name)) catch _ { "ERR" })
        == model.penalties(color)
    }

    for edit listener in listeners {
      var latecomer = Listener { boat: listener.boat }
      expect listener.listen(state) == model.signals(listener.boat)
      expect latecomer.listen(state) == model.signals(listener.boat)
    }
  }
}

test "connected boats and latecomers have the model's signals" (steps: List<Step>) {
  compare(steps)
}

test "commands follow the model after a busy first start" (steps: List<Step>) {
  compare(busy_first_start + steps)
}

test "commands follow the model after a start that's been run under several flags" (
  flags: [Hoist; 3],
  steps: List<Step>,
) {
  compare(restarts(flags) + steps)
}

test "commands follow the model when boats change their numbers after penalties" (
  flags: [Hoist; 2],
  is_sent_back: Bool,
  withdrawn: Boat,
  boats: List<Boat>,
  steps: List<Step>,
) {
  var opening = restarts(flags)
  if is_sent_back { opening.push(:general_recall(:red)) }
  compare(opening + renumberings(withdrawn, boats) + steps)
}

test "commands follow the model after a trial start on a clock that's then set back" (
  gap: Span,
  steps: List<Step>,
) {
  trial: List<Step> = [:gap(gap), :schedule(:red, none, :red), :wait_for_gun, :close(:red)]
  compare(trial + [:set_clock_back] + steps)
}

test "commands follow the model after the clock has been set forward since a gun" (
  span: Span,
  steps: List<Step>,
) {
  compare(busy_first_start + [:set_clock_forward(span)] + steps)
}

test "commands follow the model when each start has a countdown of its own" (
  countdowns: [Countdown; 3],
  gap: Span,
  steps: List<Step>,
) {
  var opening: List<Step> = [:gap(gap)]
  for i, fleet in Color.all {
    opening.push(:sequence(countdowns[i]))
    opening.push(:schedule(fleet, none, fleet))
  }

  compare(opening + [:wait_for_gun] + steps)
}

test "commands follow the model when two starts ask for one time, and a third asks later" (
  asked: Span,
  between: List<Step>,
  third: Span,
  steps: List<Step>,
) {
  opening: List<Step> = [:schedule(:red, asked, :red), :schedule(:green, asked, :green)]
  compare(opening + between.first_items(2) + [:schedule(:blue, third, :blue)] + steps)
}

// A start asks for one of a few times, and some of those are too soon for its countdown.
type Slot = Int where 0 <= it <= 4
type Requests = List<(Slot, Countdown)> where it.size <= 12

test "no start goes ahead of one that was scheduled before it for the same time or an earlier one" (
  requests: Requests,
  gap: Span,
) {
  var state = State()
  expect reply_to(edit state, "GAP {model.length(gap)}", dawn) == "OK"
  for i, (slot, countdown) in requests {
    for line in [
      "ENTER {i} {i}",
      "SEQUENCE {countdown.warning} {countdown.preparatory} {countdown.final}",
      "SCHEDULE {i} +{slot * 240} {i}",
    ] {
      expect reply_to(edit state, line, dawn).starts_with("OK")
    }
  }

  turns = state.order.waiting.filter_map(start => start.name.to_int())
  expect turns.size == requests.size
  for place, ahead in turns {
    for behind in turns[place + 1..] {
      expect ahead < behind or requests[ahead].0 < requests[behind].0
    }
  }
}

test "the broker has room for 10,000 boats, and can still move them when it's full" {
  var state = State()
  for number in 0..10_000 { state.enter("{number}", "RED") }
  expect state.enter("LAST", "RED") fails :too_many_boats
  expect reply_to(edit state, "ENTER blue 0", dawn) == "OK"
}

test "a boat can be renumbered when all the entries are taken, and that frees none" {
  var state = State()
  for line in ["ENTER laser GBR1 GBR2", "ENTER finn NZL7"] {
    expect reply_to(edit state, line, dawn) == "OK"
  }

  for number in 0..9_997 { state.enter("{number}", "LASER") }
  expect state.enter("NZL8", "FINN") fails :too_many_boats
  expect reply_to(edit state, "RENUMBER NZL7 NZL8", dawn) == "OK"
  expect state.enter("NZL7", "FINN") fails :too_many_boats
}
