// Runs generated race days through the real commands and through a plain model, which is written
// from README.md and calls none of the broker's code.
import ./signals { Signal }

const dawn = 1_800_000_000

// Starts are named for these too. A boat's sail number is her fleet's name and 1 or 2.
type Color = red | green | blue
type Span = second | minute | four_minutes | five_minutes | ten_minutes
type Number = Int where 1 <= it <= 2

type Step =
  | wait(Span)
  | wait_for_gun
  | gap(Span)
  | schedule(Color, after: Span?, shared_with: Color)
  | postpone(Color)
  | resume
  | delay(Color, Span)
  | general_recall(Color)
  | recall(Color, fleet: Color, Number)
  | clear(Color, fleet: Color, Number)
  | cancel(Color)
  | close(Color)

table length(span: Span) -> Int {
  :second       => 1
  :minute       => 60
  :four_minutes => 240
  :five_minutes => 300
  :ten_minutes  => 600
}

fn Color.word(self) -> Text { @name.upper_ascii() }

// ## The model

type Status = counting | held | gone | off

data Race {
  name: Color,
  fleets: List<Color>,
  time: Int,
  status: Status = :counting,
  general_recall: Bool = false,
  early: List<(Color, Int)> = [],
}

// `races` is in the order of starting.
data Model { now: Int = dawn, gap: Int = 300, last_gun: Int = 0, races: List<Race> = [] }

data Refused {}

fn Race.is_to_go(self) -> Bool { @status is :counting | :held }

fn Model.find(self, name: Color, statuses: [Status]) -> Size {
  @races.find_where(race => race.name == name and statuses.has(race.status)) else fail Refused {}
}

fn Model.pass_time(edit self, seconds: Int) {
  @now += seconds
  for edit race in @races {
    if race.status is not :counting { continue }
    if @now >= race.time - 300 { race.general_recall = false }
    if @now >= race.time {
      race.status = :gone
      @last_gun = race.time
    }
  }
}

fn Model.keep_gap(edit self) {
  var ahead = @last_gun, is_held = false
  for edit race in @races {
    if not race.is_to_go() { continue }
    is_held = is_held or race.status is :held
    if is_held { race.status = :held }
    if race.time < ahead + @gap { race.time = max(ahead + @gap, @now + 360) }
    ahead = race.time
  }
}

fn Model.apply(edit self, step: Step) {
  soonest = @now + 360
  match step {
    :wait(span) => @pass_time(length(span))
    :wait_for_gun => {
      next = @races.first_where(race => race.status is :counting)?.time else @now
      @pass_time(next - @now)
    }
    :gap(span) => @gap = length(span)
    :schedule(name, after, other) => {
      if @races.any(race => race.fleets.has(name) or race.fleets.has(other)) { fail Refused {} }
      time = max(@now + (after.map(span => length(span)) else 0), soonest)
      behind = @races.find_where(race => after is not none and race.is_to_go() and race.time > time)
      @races.insert(behind else @races.size, Race { name, fleets: [name, other], time })
    }
    :postpone(name) => @races[@find(name, [:counting, :held])].status = :held
    :resume => {
      if not @races.any(race => race.status is :held) { fail Refused {} }
      for edit race in @races {
        if race.status is :held {
          race = Race { ..race, status: :counting, time: max(race.time, soonest) }
        }
      }
    }
    :delay(name, span) => {
      edit race = @races[@find(name, [:counting])]
      if @now + length(span) <= race.time { fail Refused {} }
      race.time = max(@now + length(span), soonest)
    }
    :general_recall(name) => {
      race = @races.remove(@find(name, [:gone]))
      @races.push(Race { name, fleets: race.fleets, time: soonest, general_recall: true })
    }
    :recall(name, fleet, number) => {
      edit race = @races[@find(name, [:gone])]
      if not race.fleets.has(fleet) { fail Refused {} }
      race.early.push_unique((fleet, number))
    }
    :clear(name, fleet, number) => {
      edit race = @races[@find(name, [:gone])]
      _ = race.early.remove(race.early.find((fleet, number)) else fail Refused {})
    }
    :cancel(name) => {
      edit race = @races[@find(name, Status.all)]
      race = Race { ..race, status: :off, general_recall: false, early: [] }
    }
    :close(name) => _ = @races.remove(@find(name, [:gone, :off]))
  }

  @keep_gap()
}

fn Model.signals(self, fleet: Color, number: Int) -> List<Text> {
  race = @races.first_where(each => each.fleets.has(fleet)) else return []
  name = race.name.word()
  timed = "{name} {Moment.from_seconds(race.time)}".replace(".000", "")
  var signals: List<Text> = [
    match (race.status, race.time - @now) {
      (:held, _) => "POSTPONED {name}"
      (:off, _) => "CANCELLED {name}"
      (:gone, _) => "STARTED {timed}"
      (_, 1..=60) => "FINAL {timed}"
      (_, 61..=240) => "PREPARATORY {timed}"
      (_, 241..=300) => "WARNING {timed}"
      else => "SCHEDULED {timed}"
    },
  ]

  if race.general_recall { signals.push("GENERAL_RECALL {name}") }
  if race.early.has((fleet, number)) { signals.push("RECALL {name}") }
  signals.sorted()
}

// ## The broker

fn Step.line(self) -> Text? {
  match self {
    :wait(_) | :wait_for_gun => none
    :gap(span) => "GAP {length(span)}"
    :schedule(name, after, other) => {
      when = after.map(span => "+{length(span)}") else "NEXT"
      "SCHEDULE {name} {when} {name} {other}"
    }
    :postpone(name) => "POSTPONE {name}"
    :resume => "RESUME"
    :delay(name, span) => "DELAY {name} +{length(span)}"
    :general_recall(name) => "GENERAL_RECALL {name}"
    :recall(name, fleet, number) => "RECALL {name} {fleet}{number}"
    :clear(name, fleet, number) => "CLEAR {name} {fleet}{number}"
    :cancel(name) => "CANCEL {name}"
    :close(name) => "CLOSE {name}"
  }
}

// Runs a line as the store would, and returns whether it was accepted.
fn accepts(edit state: State, line: Str, now: Int) -> Bool {
  :change(command) = protocol.parse_request(line) else panic("it's a command")
  var draft = copy state
  _ = run(edit draft, command, Time(now)) catch _ { return false }
  state = draft
  true
}

// A boat that stays connected. `board` is what she makes of the lines that she's sent.
data Listener { fleet: Color, number: Int, known: List<Signal> = [], board: List<Text> = [] }

fn Listener.listen(edit self, state: State) {
  current = state.signals_for("{@fleet.word()}{@number}") else panic("she's entered")
  for line in signals.update(@known, current).lines().lines() {
    if line.strip_prefix("SIGNAL ") is some(signal) {
      @board.push(signal)
    } else {
      _ = @board.remove(@board.find(line.trim_prefix("ENDED ")) else panic("it was never given"))
    }
  }

  @known = current
}

fn compare(steps: [Step]) {
  var state = State(), model = Model {}, boats = List<Listener>()
  for fleet in Color.all {
    expect accepts(edit state, "ENTER {fleet} {fleet}1 {fleet}2", dawn)
    for number in 1..=2 { boats.push(Listener { fleet, number }) }
  }

  for step in steps {
    is_allowed = {
      model.apply(step)
      true
    } catch _ {
      false
    }

    if step.line() is some(line) {
      expect accepts(edit state, line, model.now) == is_allowed
    } else {
      state.order.advance(Time(model.now))
    }

    for edit boat in boats {
      var latecomer = Listener { fleet: boat.fleet, number: boat.number }
      latecomer.listen(state)
      boat.listen(state)
      expect boat.board.sorted() == model.signals(boat.fleet, boat.number)
      expect latecomer.board.sorted() == boat.board.sorted()
    }
  }
}

test "connected boats and latecomers have the model's signals" (steps: List<Step>) {
  compare(steps)
}

// Few days that are generated from nothing get as far as a gun.
test "they do after a busy first start too" (steps: List<Step>) {
  opening: List<Step> = [
    :schedule(:red, none, :green),
    :schedule(:blue, none, :blue),
    :wait_for_gun,
    :recall(:red, :green, 1),
  ]
  compare(opening + steps)
}

test "the broker has room for 10,000 boats, and can still move them when it's full" {
  var state = State()
  for number in 0..10_000 { state.enter("{number}", "RED") }
  expect state.enter("LAST", "RED") fails :too_many_boats
  expect accepts(edit state, "ENTER blue 0", dawn)
}
