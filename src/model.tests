// The steps of a generated race day, and a plain model of what they do. It's written from README.md
// and NOTES.md, and calls none of the broker's code.
pub const dawn = 1_800_000_000

// Fleets are named for these, and so are starts.
pub type Color = red | green | blue
pub type Span = second | minute | four_minutes | five_minutes | ten_minutes
pub type Hoist = p | i | z | u | black
pub type Lateness = Int where 1 <= it <= 4
pub type Number = Int where 1 <= it <= 2

// A sail number, which is the fleet that it begins the day in, and 1 or 2.
pub data Boat { home: Color, number: Number }

pub table Countdown | warning: Int | preparatory: Int | final: Int {
  standard          | 300          | 240              | 60
  short             | 60           | 30               | 1
  long              | 600          | 360              | 300
}

pub type Step =
  | wait(Span)
  | wait_for_gun
  | wait_past_gun(Lateness)
  | set_clock_back
  | set_clock_forward(Span)
  | gap(Span)
  | sequence(Countdown)
  | enter(fleet: Color, Boat, Boat)
  | withdraw(Boat)
  | renumber(from: Boat, to: Boat)
  | schedule(Color, after: Span?, shared_with: Color)
  | postpone(Color)
  | resume
  | delay(Color, Span)
  | flag(Color, Hoist)
  | general_recall(Color)
  | recall(Color, Boat)
  | clear(Color, Boat)
  | penalize(Color, Boat, Boat)
  | pardon(Color, Boat, Boat)
  | cancel(Color)
  | close(Color)

pub table length(span: Span) -> Int {
  :second       => 1
  :minute       => 60
  :four_minutes => 240
  :five_minutes => 300
  :ten_minutes  => 600
}

fn Color.word(self) -> Text { @name.upper_ascii() }

fn Hoist.word(self) -> Text { @name.upper_ascii() }

pub fn Boat.sail(self) -> Text { "{@home.word()}{@number}" }

pub fn all_boats() -> List<Boat> {
  Color.all.flat_map(home => [Boat { home, number: 1 }, Boat { home, number: 2 }])
}

pub fn Step.sets_clock(self) -> Bool { self is :set_clock_back | :set_clock_forward(_) }

pub fn Step.line(self) -> Text? {
  match self {
    :wait(_) | :wait_for_gun | :wait_past_gun(_) | :set_clock_back | :set_clock_forward(_) => none
    :gap(span) => "GAP {length(span)}"
    :sequence(each) => "SEQUENCE {each.warning} {each.preparatory} {each.final}"
    :enter(fleet, one, another) => "ENTER {fleet} {one.sail()} {another.sail()}"
    :withdraw(boat) => "WITHDRAW {boat.sail()}"
    :renumber(from, to) => "RENUMBER {from.sail()} {to.sail()}"
    :schedule(name, after, other) => {
      when = after.map(span => "+{length(span)}") else "NEXT"
      "SCHEDULE {name} {when} {name} {other}"
    }
    :postpone(name) => "POSTPONE {name}"
    :resume => "RESUME"
    :delay(name, span) => "DELAY {name} +{length(span)}"
    :flag(name, hoist) => "FLAG {name} {hoist}"
    :general_recall(name) => "GENERAL_RECALL {name}"
    :recall(name, boat) => "RECALL {name} {boat.sail()}"
    :clear(name, boat) => "CLEAR {name} {boat.sail()}"
    :penalize(name, one, another) => "PENALIZE {name} {one.sail()} {another.sail()}"
    :pardon(name, one, another) => "PARDON {name} {one.sail()} {another.sail()}"
    :cancel(name) => "CANCEL {name}"
    :close(name) => "CLOSE {name}"
  }
}

// Few days that are generated from nothing get as far as a gun, so some begin with this.
pub const busy_first_start: List<Step> = [
  :schedule(:red, none, :green),
  :schedule(:blue, none, :blue),
  :wait_for_gun,
  :recall(:red, Boat { home: :green, number: 1 }),
]

// Fewer still get to a penalty. In these steps one start is run under each flag
// in turn, with a general recall between.
pub fn restarts(flags: [Hoist]) -> List<Step> {
  (early, other) = (Boat { home: :red, number: 1 }, Boat { home: :green, number: 1 })
  var steps: List<Step> = [:schedule(:red, none, :green)]
  for i, flag in flags {
    if i > 0 { steps.push(:general_recall(:red)) }
    steps.append([:flag(:red, flag), :wait_for_gun, :penalize(:red, early, early)])
    steps.push(:recall(:red, other))
  }

  steps
}

// Every number is taken at dawn, so few are changed by chance. In these steps one boat is
// withdrawn, and the others try in turn to take the number that was given up last.
pub fn renumberings(withdrawn: Boat, boats: [Boat]) -> List<Step> {
  var steps: List<Step> = [:withdraw(withdrawn)], free = withdrawn
  for boat in boats {
    steps.push(:renumber(boat, free))
    free = boat
  }

  steps
}

// ## The model

pub type Status = counting | held | gone | off

// A boat that was over the line at a gun.
pub data Over { boat: Boat, gun: Int, flag: Hoist }

pub data Race {
  name: Color,
  fleets: List<Color>,
  countdown: Countdown,
  time: Int = 0,
  asked: Int? = none,  // the time that it was scheduled for, while that still counts
  left: Int = 0,       // the nearest that the clock has come to this time, in seconds
  status: Status = :counting,
  general_recall: Bool = false,
  early: List<Boat> = [],
  flag: Hoist = :p,
  guns: List<Hoist> = [],  // the flag that each of its guns fired under
  over: List<Over> = [],
}

pub data Model {
  now: Int = dawn,
  gap: Int = 300,
  countdown: Countdown = :standard,
  last_gun: Int = 0,
  really_went: Int? = none,  // when that gun went, by the clock as it's set now
  races: List<Race> = [],    // in the order of starting
  fleets: Map<Boat, Color> = Map.of(all_boats(), boat => (boat, boat.home)),
}

data Refused {}

fn Race.is_to_go(self) -> Bool { @status is :counting | :held }

fn Race.set_time(edit self, wanted: Int, now: Int) {
  @time = max(wanted, now + @countdown.final + @countdown.warning)
  @left = @time - now
}

fn Race.count(self, boat: Boat, flag: Hoist) -> Int {
  @over.count(over => over.boat == boat and over.flag == flag)
}

fn Race.penalize(edit self, boat: Boat) {
  if @status is not :gone and not @general_recall { fail Refused {} }
  over = Over { boat, gun: @guns.size, flag: @guns[@guns.size - 1] }
  if over.flag is :p | :i or (over.flag is :u and @status is not :gone) { fail Refused {} }
  if @count(boat, :black) > 0 and not @over.has(over) { fail Refused {} }
  @over.push_unique(over)
}

fn Model.find(self, name: Color, statuses: [Status]) -> Size {
  @races.find_where(race => race.name == name and statuses.has(race.status)) else fail Refused {}
}

fn Model.time_to_gun(self) -> Int {
  (@races.first_where(race => race.status is :counting)?.time else @now) - @now
}

// The clock moves in one jump, so a gun can be missed.
pub fn Model.pass_time(edit self, seconds: Int) {
  @now += seconds
  var is_missed = false
  for edit race in @races {
    if race.status is not :counting { continue }
    if @now >= race.time + 3 or @now >= race.time + @gap { is_missed = true }
    if is_missed {
      race.status = :held
      continue
    }

    race.left = min(race.left, race.time - @now)
    if race.left <= race.countdown.warning { race.general_recall = false }
    if race.left <= 0 {
      race.status = :gone
      race.guns.push(race.flag)
      @last_gun = race.time
      @really_went = race.time
    }
  }
}

fn Model.set_clock(edit self, seconds: Int) {
  if seconds.abs() >= 3 and @really_went is some(went) {
    @really_went = went + seconds
    if @races.any(race => race.status is :counting and race.time < went + seconds + @gap) {
      for edit race in @races {
        if race.status is :counting { race.status = :held }
      }
    }
  }

  @pass_time(seconds)
}

// A broker that starts knows only where the gap began, and that the gun isn't still to come. It
// starts partway through a second, which is rounded up.
pub fn Model.restart(edit self, seconds_down: Int) {
  @really_went = @really_went.map(went => min(max(went, @last_gun), @now + seconds_down + 1))
  @pass_time(seconds_down)
}

fn Model.keep_gap(edit self) {
  var ahead = @last_gun, is_held = false
  for edit race in @races {
    if not race.is_to_go() { continue }
    is_held = is_held or race.status is :held
    if is_held { race.status = :held } else { ahead = max(ahead, @really_went else 0) }
    if race.time < ahead + @gap { race.set_time(ahead + @gap, @now) }
    ahead = race.time
  }
}

fn Model.apply(edit self, step: Step) {
  times = Map.of(@races, race => (race.name, race.time))
  match step {
    :wait(span) => @pass_time(length(span))
    :wait_for_gun => @pass_time(@time_to_gun())
    :wait_past_gun(seconds) => @pass_time(@time_to_gun() + seconds)
    :set_clock_back => @set_clock(-length(:ten_minutes))
    :set_clock_forward(span) => @set_clock(length(span))
    :gap(span) => @gap = length(span)
    :sequence(countdown) => @countdown = countdown
    :enter(fleet, one, another) => for boat in [one, another] { @fleets[boat] = fleet }
    :withdraw(boat) => _ = @fleets.swap_remove(boat) else fail Refused {}
    :renumber(from, to) => {
      if @fleets.has(to) { fail Refused {} }
      for race in @races {
        if race.early.has(to) or race.over.any(over => over.boat == to) { fail Refused {} }
      }

      fleet = @fleets.swap_remove(from) else fail Refused {}
      @fleets[to] = fleet
      for edit race in @races {
        race.early = race.early.map(boat => if boat == from { to } else { boat })
        for edit over in race.over {
          if over.boat == from { over.boat = to }
        }
      }
    }
    :schedule(name, after, other) => {
      asked = after.map(span => @now + length(span))
      var new = Race { name, fleets: [name], countdown: @countdown, asked }
      new.fleets.push_unique(other)
      for fleet in new.fleets {
        if not @fleets.values().has(fleet) { fail Refused {} }
        if @races.any(race => race.fleets.has(fleet)) { fail Refused {} }
      }

      if @races.is_empty() and @last_gun > @now { @last_gun = @now }
      new.set_time(asked else @now, @now)
      var place = @races.size
      for i, race in reverse @races {
        wanted = asked else break
        if not race.is_to_go() { continue }
        if race.time <= new.time or (race.asked is some(theirs) and theirs <= wanted) { break }
        place = i
      }

      @races.insert(place, new)
    }
    :postpone(name) => @races[@find(name, [:counting, :held])].status = :held
    :resume => {
      if not @races.any(race => race.status is :held) { fail Refused {} }
      for edit race in @races {
        if race.status is :held {
          race.status = :counting
          race.set_time(race.time, @now)
        }
      }
    }
    :delay(name, span) => {
      edit race = @races[@find(name, [:counting])]
      if @now + length(span) <= race.time { fail Refused {} }
      race.set_time(@now + length(span), @now)
    }
    :flag(name, hoist) => {
      edit race = @races[@find(name, [:counting, :held])]
      if race.status is :counting and race.left <= race.countdown.preparatory { fail Refused {} }
      race.flag = hoist
    }
    :general_recall(name) => {
      race = @races.remove(@find(name, [:gone]))
      var again = Race { ..race, status: :counting, general_recall: true, early: [] }
      again.set_time(@now, @now)
      again.over.retain(over => over.flag is not :u)
      @races.push(again)
    }
    :recall(name, boat) => {
      edit race = @races[@find(name, [:gone])]
      if not race.fleets.has(@fleets.get(boat) else fail Refused {}) { fail Refused {} }
      if race.guns.last() is some(:u | :black) or race.count(boat, :black) > 0 { fail Refused {} }
      race.early.push_unique(boat)
    }
    :clear(name, boat) => {
      edit race = @races[@find(name, [:gone])]
      _ = race.early.remove(race.early.find(boat) else fail Refused {})
    }
    :penalize(name, one, another) => {
      place = @find(name, Status.all)
      var race = copy @races[place]
      for boat in [one, another] {
        if not race.fleets.has(@fleets.get(boat) else fail Refused {}) { fail Refused {} }
        race.penalize(boat)
      }

      @races[place] = race
    }
    :pardon(name, one, another) => {
      edit race = @races[@find(name, Status.all)]
      var left = copy race.over
      for boat in Set.of([one, another]) {
        _ = left.remove(left.find_last_where(over => over.boat == boat) else fail Refused {})
      }

      race.over = left
    }
    :cancel(name) => {
      edit race = @races[@find(name, Status.all)]
      race = Race { ..race, status: :off, general_recall: false, early: [], flag: :p, over: [] }
    }
    :close(name) => _ = @races.remove(@find(name, [:gone, :off]))
  }

  @keep_gap()
  for edit race in @races {
    if step is not :schedule(_, _, _) and times.get(race.name) != race.time { race.asked = none }
  }
}

// Takes the step, and returns the reply that its command should get, without a refusal's reason.
pub fn Model.reply(edit self, step: Step) -> Text {
  @apply(step) catch _ { return "ERR" }
  (:schedule(name, _, _) | :delay(name, _) | :general_recall(name)) = step else return "OK"
  race = @races.first_where(each => each.name == name) else panic("it has just been given a time")
  fleets = race.fleets.map(fleet => fleet.word()).join(" ")
  "OK {race.signal()}{if race.status is :held { " -" } else { "" }} {fleets}"
}

fn Race.signal(self) -> Text {
  name = @name.word()
  timed = "{name} {Moment.from_seconds(@time)}".replace(".000", "")
  match @status {
    :held => "POSTPONED {name}"
    :off => "CANCELLED {name}"
    :gone => "STARTED {timed}"
    :counting if @left <= @countdown.final => "FINAL {timed}"
    :counting if @left <= @countdown.preparatory => "PREPARATORY {timed}"
    :counting if @left <= @countdown.warning => "WARNING {timed}"
    :counting => "SCHEDULED {timed}"
  }
}

// Returns none if the boat isn't entered.
pub fn Model.signals(self, boat: Boat) -> List<Text>? {
  fleet = try @fleets.get(boat)
  var signals = List<Text>()
  for race in @races {
    if not race.fleets.has(fleet) { continue }
    if race.count(boat, :black) > 0 {
      signals.push("BFD {race.name.word()}")
      continue
    }

    signals.push(race.signal())
    if race.general_recall { signals.push("GENERAL_RECALL {race.name.word()}") }
    if race.flag is not :p { signals.push("FLAG {race.name.word()} {race.flag.word()}") }
    if race.count(boat, :z) > 0 {
      signals.push("ZFP {race.name.word()} {race.count(boat, :z)}")
    }

    if race.count(boat, :u) > 0 { signals.push("UFD {race.name.word()}") }
    if race.early.has(boat) { signals.push("RECALL {race.name.word()}") }
  }

  signals.sorted()
}

// The reply to PENALTIES, without a refusal's reason.
pub fn Model.penalties(self, name: Color) -> Text {
  race = @races.first_where(each => each.name == name) else return "ERR"
  var lines = List<Text>()
  for boat in all_boats().sorted_by(each => each.sail()) {
    if race.count(boat, :z) > 0 { lines.push("{boat.sail()} ZFP {race.count(boat, :z)}") }
    if race.count(boat, :u) > 0 { lines.push("{boat.sail()} UFD") }
    if race.count(boat, :black) > 0 { lines.push("{boat.sail()} BFD") }
    if race.early.has(boat) { lines.push("{boat.sail()} RECALL") }
  }

  lines.insert(0, "OK {lines.size} FLAG {race.flag.word()}")
  lines.join("\n")
}

// Updates the signals that a boat holds, from a line that she was sent.
pub fn follow(edit board: List<Text>, line: Str) {
  if line.strip_prefix("SIGNAL ") is some(signal) {
    board.push(signal)
  } else {
    _ = board.remove(board.find(line.trim_prefix("ENDED ")) else panic("it was never given"))
  }

  // She never holds two times, even partway through an update.
  extras = ["RECALL", "GENERAL_RECALL", "FLAG", "ZFP", "UFD"]
  expect board.count(signal => not extras.has(signal.cut(' ').0)) <= 1
}
