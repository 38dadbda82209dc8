// Parses the lines that clients send. README.md describes them.
import ./flags { Flag }
import ./names { Fleet, Name, Sail }
import ./refusal { Refusal }
import ./starts { Sequence }
import ./times { Seconds, When }

pub const max_line_size = 4_096

// A connection's first line, which says who is calling.
pub type Greeting = committee(token: Text) | subscribe(Sail)

// What the committee sends once it has signed in.
pub type Request = list_order | list_penalties(start: Name) | change(Command)

pub type Command =
  | enter(fleet: Fleet, sails: List<Sail>)
  | withdraw(Sail)
  | renumber(from: Sail, to: Sail)
  | set_gap(Seconds)
  | set_sequence(Sequence)
  | schedule(start: Name, when: When?, fleets: List<Fleet>)  // With no time, it goes last.
  | postpone(start: Name)
  | resume
  | delay(start: Name, when: When)
  | set_flag(start: Name, flag: Flag)
  | recall(start: Name, sails: List<Sail>)
  | clear(start: Name, sails: List<Sail>)
  | penalize(start: Name, sails: List<Sail>)
  | pardon(start: Name, sails: List<Sail>)
  | general_recall(start: Name)
  | cancel(start: Name)
  | close(start: Name)

pub fn parse_greeting(line: [u8]) -> Greeting {
  (verb, arguments) = split(line)
  match verb {
    "COMMITTEE" => :committee(only(arguments))
    "SUBSCRIBE" => :subscribe(name(only(arguments)))
    else => fail Refusal.unknown_command
  }
}

// Whether a greeting can carry this token.
pub fn can_send_token(token: Str) -> Bool {
  line = "COMMITTEE {token}"
  greeting = parse_greeting(line) catch _ { return false }
  line.size <= max_line_size and greeting == :committee(token)
}

// This is all that a boat can send once she has subscribed.
pub fn is_ping(line: [u8]) -> Bool { line.trim().equals_no_case_ascii("PING") }

pub fn parse_request(line: [u8]) -> Request {
  (verb, arguments) = split(line)
  match verb {
    "ORDER" => {
      check_count(arguments, 0)
      :list_order
    }
    "PENALTIES" => :list_penalties(name(only(arguments)))
    else => :change(parse_command(verb, arguments))
  }
}

fn parse_command(verb: Str, arguments: [Str]) -> Command {
  match verb {
    "ENTER" => :enter(name(word_at(arguments, 0)), names_from(arguments, 1))
    "WITHDRAW" => :withdraw(name(only(arguments)))
    "RENUMBER" => {
      check_count(arguments, 2)
      :renumber(name(arguments[0]), name(arguments[1]))
    }
    "GAP" => :set_gap(seconds(only(arguments)))
    "SEQUENCE" => :set_sequence(sequence(arguments))
    "SCHEDULE" => {
      fleets = names_from(arguments, 2)
      is_next = arguments[1].equals_no_case_ascii("NEXT")
      :schedule(name(arguments[0]), if is_next { none } else { when(arguments[1]) }, fleets)
    }
    "POSTPONE" => :postpone(name(only(arguments)))
    "RESUME" => {
      check_count(arguments, 0)
      :resume
    }
    "DELAY" => {
      check_count(arguments, 2)
      :delay(name(arguments[0]), when(arguments[1]))
    }
    "FLAG" => {
      check_count(arguments, 2)
      :set_flag(name(arguments[0]), flags.parse(arguments[1]) else fail Refusal.bad_arguments)
    }
    "RECALL" => :recall(name(word_at(arguments, 0)), names_from(arguments, 1))
    "CLEAR" => :clear(name(word_at(arguments, 0)), names_from(arguments, 1))
    "PENALIZE" => :penalize(name(word_at(arguments, 0)), names_from(arguments, 1))
    "PARDON" => :pardon(name(word_at(arguments, 0)), names_from(arguments, 1))
    "GENERAL_RECALL" => :general_recall(name(only(arguments)))
    "CANCEL" => :cancel(name(only(arguments)))
    "CLOSE" => :close(name(only(arguments)))
    else => fail Refusal.unknown_command
  }
}

// Returns a line's first word in upper case, and its other words.
fn split(line: [u8]) -> (Text, List<Str>) {
  text = line.utf8() else fail Refusal.unknown_command
  var words = text.words().list()
  if words.is_empty() { fail Refusal.unknown_command }
  verb = words.remove(0).upper_ascii()
  (verb, words)
}

fn check_count(arguments: [Str], count: Size) {
  if arguments.size != count { fail Refusal.bad_arguments }
}

fn word_at(arguments: [Str], index: Size) -> Str {
  arguments.get(index) else fail Refusal.bad_arguments
}

fn only(arguments: [Str]) -> Str {
  check_count(arguments, 1)
  arguments[0]
}

fn name(word: Str) -> Name { names.parse(word) else fail Refusal.bad_arguments }

fn when(word: Str) -> When { times.parse(word) else fail Refusal.bad_arguments }

fn seconds(word: Str) -> Seconds {
  number = word.parse_digits(10) else fail Refusal.bad_arguments
  Seconds.of(number) else fail Refusal.bad_arguments
}

fn sequence(arguments: [Str]) -> Sequence {
  [warning, preparatory, final] = arguments else fail Refusal.bad_arguments
  starts.sequence_of(seconds(warning), seconds(preparatory), seconds(final))
    else fail Refusal.bad_arguments
}

// The rest of the arguments, which have to be one name or more.
fn names_from(arguments: [Str], index: Size) -> List<Name> {
  if arguments.size <= index { fail Refusal.bad_arguments }
  arguments[index..].map(word => name(word))
}
