// The wording of what the committee is told about the starts.
import ./order { Order }
import ./starts { Start }
import ./times

// The reply to ORDER.
pub fn list_order(order: Order) -> Text {
  listed = order.past + order.waiting
  var reply = "OK {listed.size} GAP {order.gap}"
  for start in listed { reply.add("\n{describe(start)}") }
  reply
}

// A start's line in ORDER, which is also the reply to a command that gives it a time.
pub fn describe(start: Start) -> Text {
  time = start.announced_time().map(at => times.format(at)) else "-"
  "{start.stage.word()} {start.name} {time} {start.fleets.join(" ")}"
}

// The reply to PENALTIES.
pub fn list_penalties(start: Start) -> Text {
  var lines = List<Text>()
  for sail in Set.of(start.penalties.keys()).union(start.recalled).keys().sorted() {
    z_count = start.count_penalties(sail, :z)
    if z_count > 0 { lines.push("\n{sail} ZFP {z_count}") }
    if start.has_penalty(sail, :u) { lines.push("\n{sail} UFD") }
    if start.bars(sail) { lines.push("\n{sail} BFD") }
    if start.recalled.has(sail) { lines.push("\n{sail} RECALL") }
  }

  "OK {lines.size} FLAG {start.flag.word()}{lines.join("")}"
}
