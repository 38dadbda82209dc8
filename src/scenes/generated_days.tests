// Runs generated race days through the whole broker, with restarts, and compares it with the model.
import tasks
import server/scenarios { kill, move_clock, power_loss, send_sigterm, start, wait }
import ../main { with_broker }
import ../model {
  Boat, Hoist, Model, Span, Step, all_boats, busy_first_start, follow, renumberings, restarts,
}
import ./helpers/clients { accept, command, exchange, sign_in_again }
import ./helpers/clock { clock }
import ./helpers/faults { suffer }

with scenarios

type Stop = killed | power_cut | shut_down

// Steps come in runs, so that they outnumber the restarts.
type Event = steps(Steps) | reconnect(Boat) | restart(Stop, down_for: Span?)
type Steps = List<Step> where it.size <= 6
type Events = List<Event> where it.size <= 8

// The model, and the signals that each connected boat holds.
data Day { model: Model, boards: Map<Boat, List<Text>> = Map() }

// Brings the model's clock to the start of the broker's next second, and checks every boat within
// that second. One that isn't connected subscribes.
fn Day.check_boats(edit self) {
  second = clock().seconds() + 1
  wait(Moment.from_seconds(second) + 50ms - clock())
  while @model.now < second { @model.pass_time(1) }

  boats = all_boats()
  heard = tasks.map(boats, boat => {
    exchange(boat.sail(), if @boards.has(boat) { "PING\n" } else { "SUBSCRIBE {boat.sail()}\n" })
  })

  for i, boat in boats {
    (lines, expected) = (heard[i], @model.signals(boat))
    is_connected = @boards.has(boat)
    edit board = @boards.get_or_insert(boat, [])
    if expected is none {
      expect lines.last() == "ERR unknown_boat {boat.sail()}"
    } else if is_connected {
      // A PING makes the broker look for news too, so there mustn't be any after its reply.
      expect lines.last()?.starts_with("PONG ") == true
    } else {
      expect lines.first() == "OK {lines.size - 1}"
    }

    news = if is_connected or expected is none { lines[..lines.size - 1] } else { lines[1..] }
    for line in news { follow(edit board, line) }
    expect board.sorted() == (expected else [])
    if expected is none { @disconnect(boat) }
  }

  expect clock().seconds() == @model.now
}

fn Day.disconnect(edit self, boat: Boat) {
  if @boards.swap_remove(boat) is not none { scenarios.close(boat.sail()) }
}

fn Day.take_step(edit self, step: Step) {
  // A stall within a second of a gun may come off the gap or not, which the model leaves out.
  while step.line() is none and @model.last_gun == @model.now { @check_boats() }

  (began, last_gun) = (@model.now, @model.last_gun)
  expected = @model.reply(step)
  if step.line() is some(line) {
    reply = exchange("committee", "{line}\n").join("\n")
    expect if expected == "ERR" { reply.starts_with("ERR ") } else { reply == expected }
  } else {
    // The model's time passes in one jump, as the broker's does in a stall.
    jump = 1s * (@model.now - began)
    if step.sets_clock() { move_clock(jump) } else { suffer(:stall, jump) }

    // The timekeeper has a second to notice. That could be too long for a gun, so ORDER has the
    // broker look at once.
    if @model.last_gun != last_gun { _ = command("ORDER") }
    wait(1s)
  }

  @check_boats()
}

fn Day.restart(edit self, stop: Stop, down_for: Span?) {
  match stop {
    :killed => kill()
    :power_cut => power_loss()
    :shut_down => send_sigterm()
  }

  if down_for is some(span) { move_clock(1s * model.length(span)) }
  for boat in all_boats() { @disconnect(boat) }
  @model.restart(clock().seconds() - @model.now)
  start([])
  sign_in_again()
  @check_boats()
}

fn play_day(opening: [Step], events: Events) {
  with_broker(() => {
    for boat in all_boats() { accept(["ENTER {boat.home} {boat.sail()}"]) }
    var day = Day { model: Model { now: clock().seconds() } }
    day.check_boats()
    for step in opening { day.take_step(step) }

    for event in events {
      match event {
        :steps(steps) => for step in steps { day.take_step(step) }
        :reconnect(boat) => day.disconnect(boat)
        :restart(stop, down_for) => day.restart(stop, down_for)
      }
    }

    day.restart(:power_cut, none)
    for name in model.Color.all {
      reply = command("PENALTIES {name}")
      expect (if reply.starts_with("ERR ") { "ERR" } else { reply }) == day.model.penalties(name)
    }
  })
}

test "through restarts, the broker gives the model's replies and signals" (events: Events) {
  set_time_limit(120s)
  play_day(busy_first_start, events)
}

test "the broker follows the model after a start that's been run under two flags" (
  flags: [Hoist; 2],
  events: Events,
) {
  set_time_limit(120s)
  play_day(restarts(flags), events)
}

test "the broker follows the model after the clock has been set forward since a gun" (
  span: Span,
  events: Events,
) {
  set_time_limit(120s)
  play_day(busy_first_start + [:set_clock_forward(span)], events)
}

test "the broker follows the model after boats have changed their numbers" (
  flag: Hoist,
  withdrawn: Boat,
  boats: [Boat; 3],
  events: Events,
) {
  set_time_limit(120s)
  play_day(restarts([flag]) + renumberings(withdrawn, boats), events)
}
