// Runs generated race days through the real commands and through a plain model, which is written
// from README.md and calls none of the broker's code.
import ./signals { Signal }

const dawn = 1_800_000_000

// Fleets are named for these, and so are starts.
type Color = red | green | blue
type Span = second | minute | four_minutes | five_minutes | ten_minutes
type Number = Int where 1 <= it <= 2

// Her sail number is the fleet that she begins the day in, and 1 or 2.
data Boat { home: Color, number: Number }

table Countdown | warning: Int | preparatory: Int | final: Int {
  standard      | 300          | 240              | 60
  short         | 60           | 30               | 1
  long          | 600          | 360              | 300
}

type Step =
  | wait(Span)
  | wait_for_gun
  | set_clock_back
  | gap(Span)
  | sequence(Countdown)
  | enter(fleet: Color, Boat, Boat)
  | withdraw(Boat)
  | schedule(Color, after: Span?, shared_with: Color)
  | postpone(Color)
  | resume
  | delay(Color, Span)
  | general_recall(Color)
  | recall(Color, Boat)
  | clear(Color, Boat)
  | cancel(Color)
  | close(Color)

table length(span: Span) -> Int {
  :second       => 1
  :minute       => 60
  :four_minutes => 240
  :five_minutes => 300
  :ten_minutes  => 600
}

fn Color.word(self) -> Text { @name.upper_ascii() }

fn Boat.sail(self) -> Text { "{@home.word()}{@number}" }

fn all_boats() -> List<Boat> {
  Color.all.flat_map(home => [Boat { home, number: 1 }, Boat { home, number: 2 }])
}

// ## The model

type Status = counting | held | gone | off

data Race {
  name: Color,
  fleets: List<Color>,
  countdown: Countdown,
  time: Int = 0,
  left: Int = 0,  // the nearest that the clock has come to this time, in seconds
  status: Status = :counting,
  general_recall: Bool = false,
  early: List<Boat> = [],
}

data Model {
  now: Int = dawn,
  gap: Int = 300,
  countdown: Countdown = :standard,
  last_gun: Int = 0,
  races: List<Race> = [],  // in the order of starting
  fleets: Map<Boat, Color> = Map.of(all_boats(), boat => (boat, boat.home)),
}

data Refused {}

fn Race.is_to_go(self) -> Bool { @status is :counting | :held }

fn Race.set_time(edit self, wanted: Int, now: Int) {
  @time = max(wanted, now + @countdown.final + @countdown.warning)
  @left = @time - now
}

fn Model.find(self, name: Color, statuses: [Status]) -> Size {
  @races.find_where(race => race.name == name and statuses.has(race.status)) else fail Refused {}
}

fn Model.pass_time(edit self, seconds: Int) {
  @now += seconds
  for edit race in @races {
    if race.status is not :counting { continue }
    race.left = min(race.left, race.time - @now)
    if race.left <= race.countdown.warning { race.general_recall = false }
    if race.left <= 0 {
      race.status = :gone
      @last_gun = race.time
    }
  }
}

fn Model.keep_gap(edit self) {
  var ahead = @last_gun, is_held = false
  for edit race in @races {
    if not race.is_to_go() { continue }
    is_held = is_held or race.status is :held
    if is_held { race.status = :held }
    if race.time < ahead + @gap { race.set_time(ahead + @gap, @now) }
    ahead = race.time
  }
}

fn Model.apply(edit self, step: Step) {
  match step {
    :wait(span) => @pass_time(length(span))
    :wait_for_gun => {
      next = @races.first_where(race => race.status is :counting)?.time else @now
      @pass_time(next - @now)
    }
    :set_clock_back => @pass_time(-length(:ten_minutes))
    :gap(span) => @gap = length(span)
    :sequence(countdown) => @countdown = countdown
    :enter(fleet, one, another) => for boat in [one, another] { @fleets[boat] = fleet }
    :withdraw(boat) => _ = @fleets.swap_remove(boat) else fail Refused {}
    :schedule(name, after, other) => {
      var new = Race { name, fleets: [name], countdown: @countdown }
      new.fleets.push_unique(other)
      for fleet in new.fleets {
        if not @fleets.values().has(fleet) { fail Refused {} }
        if @races.any(race => race.fleets.has(fleet)) { fail Refused {} }
      }

      new.set_time(@now + (after.map(span => length(span)) else 0), @now)
      behind =
        @races.find_where(race => after is not none and race.is_to_go() and race.time > new.time)
      @races.insert(behind else @races.size, new)
    }
    :postpone(name) => @races[@find(name, [:counting, :held])].status = :held
    :resume => {
      if not @races.any(race => race.status is :held) { fail Refused {} }
      for edit race in @races {
        if race.status is :held {
          race.status = :counting
          race.set_time(race.time, @now)
        }
      }
    }
    :delay(name, span) => {
      edit race = @races[@find(name, [:counting])]
      if @now + length(span) <= race.time { fail Refused {} }
      race.set_time(@now + length(span), @now)
    }
    :general_recall(name) => {
      race = @races.remove(@find(name, [:gone]))
      var again = Race { ..race, status: :counting, general_recall: true, early: [] }
      again.set_time(@now, @now)
      @races.push(again)
    }
    :recall(name, boat) => {
      edit race = @races[@find(name, [:gone])]
      if not race.fleets.has(@fleets.get(boat) else fail Refused {}) { fail Refused {} }
      race.early.push_unique(boat)
    }
    :clear(name, boat) => {
      edit race = @races[@find(name, [:gone])]
      _ = race.early.remove(race.early.find(boat) else fail Refused {})
    }
    :cancel(name) => {
      edit race = @races[@find(name, Status.all)]
      race = Race { ..race, status: :off, general_recall: false, early: [] }
    }
    :close(name) => _ = @races.remove(@find(name, [:gone, :off]))
  }

  @keep_gap()
}

// Takes the step, and returns the reply that its command should get, without a refusal's reason.
fn Model.reply(edit self, step: Step) -> Text {
  @apply(step) catch _ { return "ERR" }
  (:schedule(name, _, _) | :delay(name, _) | :general_recall(name)) = step else return "OK"
  race = @races.first_where(each => each.name == name) else panic("it has just been given a time")
  fleets = race.fleets.map(fleet => fleet.word()).join(" ")
  "OK {race.signal()}{if race.status is :held { " -" } else { "" }} {fleets}"
}

fn Race.signal(self) -> Text {
  name = @name.word()
  timed = "{name} {Moment.from_seconds(@time)}".replace(".000", "")
  match @status {
    :held => "POSTPONED {name}"
    :off => "CANCELLED {name}"
    :gone => "STARTED {timed}"
    :counting if @left <= @countdown.final => "FINAL {timed}"
    :counting if @left <= @countdown.preparatory => "PREPARATORY {timed}"
    :counting if @left <= @countdown.warning => "WARNING {timed}"
    :counting => "SCHEDULED {timed}"
  }
}

// Returns none if the boat isn't entered.
fn Model.signals(self, boat: Boat) -> List<Text>? {
  fleet = try @fleets.get(boat)
  var signals = List<Text>()
  for race in @races {
    if not race.fleets.has(fleet) { continue }
    signals.push(race.signal())
    if race.general_recall { signals.push("GENERAL_RECALL {race.name.word()}") }
    if race.early.has(boat) { signals.push("RECALL {race.name.word()}") }
  }

  signals.sorted()
}

// ## The broker

fn Step.line(self) -> Text? {
  match self {
    :wait(_) | :wait_for_gun | :set_clock_back => none
    :gap(span) => "GAP {length(span)}"
    :sequence(each) => "SEQUENCE {each.warning} {each.preparatory} {each.final}"
    :enter(fleet, one, another) => "ENTER {fleet} {one.sail()} {another.sail()}"
    :withdraw(boat) => "WITHDRAW {boat.sail()}"
    :schedule(name, after, other) => {
      when = after.map(span => "+{length(span)}") else "NEXT"
      "SCHEDULE {name} {when} {name} {other}"
    }
    :postpone(name) => "POSTPONE {name}"
    :resume => "RESUME"
    :delay(name, span) => "DELAY {name} +{length(span)}"
    :general_recall(name) => "GENERAL_RECALL {name}"
    :recall(name, boat) => "RECALL {name} {boat.sail()}"
    :clear(name, boat) => "CLEAR {name} {boat.sail()}"
    :cancel(name) => "CANCEL {name}"
    :close(name) => "CLOSE {name}"
  }
}

// Runs a line as the store would, and returns the reply, without a refusal's reason.
fn reply_to(edit state: State, line: Str, now: Int) -> Text {
  :change(command) = protocol.parse_request(line) else panic("it's a command")
  var draft = copy state
  reply = run(edit draft, command, Time(now)) catch _ { return "ERR" }
  state = draft
  reply
}

// A boat that stays connected. `board` is what she makes of the lines that she's sent.
data Listener { boat: Boat, known: List<Signal> = [], board: List<Text> = [] }

// Returns her signals, or none if she isn't entered.
fn Listener.listen(edit self, state: State) -> List<Text>? {
  current = state.signals_for(@boat.sail())
  for line in signals.update(@known, current else []).lines().lines() {
    if line.strip_prefix("SIGNAL ") is some(signal) {
      @board.push(signal)
    } else {
      _ = @board.remove(@board.find(line.trim_prefix("ENDED ")) else panic("it was never given"))
    }

    // She never holds two times, even partway through an update.
    expect @board.count(signal => not signal.contains("RECALL")) <= 1
  }

  @known = current else []
  current.map(_ => @board.sorted())
}

fn compare(steps: [Step]) {
  var state = State(), model = Model {}, listeners = all_boats().map(boat => Listener { boat })
  for boat in all_boats() {
    expect reply_to(edit state, "ENTER {boat.home} {boat.sail()}", dawn) == "OK"
  }

  for step in steps {
    expected = model.reply(step)
    if step.line() is some(line) {
      expect reply_to(edit state, line, model.now) == expected
    } else {
      state.order.advance(Time(model.now))
    }

    for edit listener in listeners {
      var latecomer = Listener { boat: listener.boat }
      expect listener.listen(state) == model.signals(listener.boat)
      expect latecomer.listen(state) == model.signals(listener.boat)
    }
  }
}

test "connected boats and latecomers have the model's signals" (steps: List<Step>) {
  compare(steps)
}

// Few days that are generated from nothing get as far as a gun.
test "they do after a busy first start too" (steps: List<Step>) {
  opening: List<Step> = [
    :schedule(:red, none, :green),
    :schedule(:blue, none, :blue),
    :wait_for_gun,
    :recall(:red, Boat { home: :green, number: 1 }),
  ]
  compare(opening + steps)
}

test "and when each start has a countdown of its own" (
  countdowns: [Countdown; 3],
  gap: Span,
  steps: List<Step>,
) {
  var opening: List<Step> = [:gap(gap)]
  for i, fleet in Color.all {
    opening.push(:sequence(countdowns[i]))
    opening.push(:schedule(fleet, none, fleet))
  }

  compare(opening + [:wait_for_gun] + steps)
}

test "the broker has room for 10,000 boats, and can still move them when it's full" {
  var state = State()
  for number in 0..10_000 { state.enter("{number}", "RED") }
  expect state.enter("LAST", "RED") fails :too_many_boats
  expect reply_to(edit state, "ENTER blue 0", dawn) == "OK"
}
