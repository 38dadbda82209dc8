// Parses the lines that clients send. README.md describes them.
import ./names { Fleet, Name, Sail }
import ./refusal { Refusal }

pub const max_line_size = 4_096

// A connection's first line, which says who is calling.
pub type Greeting = committee(token: Text)

// What the committee can change.
pub type Command = enter(fleet: Fleet, sails: List<Sail>) | withdraw(Sail)

pub fn parse_greeting(line: [u8]) -> Greeting {
  (verb, arguments) = split(line)
  match verb {
    "COMMITTEE" => :committee(only(arguments))
    else => fail Refusal.unknown_command
  }
}

pub fn parse_command(line: [u8]) -> Command {
  (verb, arguments) = split(line)
  match verb {
    "ENTER" => :enter(name(word_at(arguments, 0)), names_from(arguments, 1))
    "WITHDRAW" => :withdraw(name(only(arguments)))
    else => fail Refusal.unknown_command
  }
}

// Returns a line's first word in upper case, and its other words.
fn split(line: [u8]) -> (Text, List<Str>) {
  text = line.utf8() else fail Refusal.unknown_command
  var words = text.words().list()
  if words.is_empty() { fail Refusal.unknown_command }
  verb = words.remove(0).upper_ascii()
  (verb, words)
}

fn word_at(arguments: [Str], index: Size) -> Str {
  arguments.get(index) else fail Refusal.bad_arguments
}

fn only(arguments: [Str]) -> Str {
  [word] = arguments else fail Refusal.bad_arguments
  word
}

fn name(word: Str) -> Name { names.parse(word) else fail Refusal.bad_arguments }

// The rest of the arguments, which have to be one name or more.
fn names_from(arguments: [Str], index: Size) -> List<Name> {
  if arguments.size <= index { fail Refusal.bad_arguments }
  arguments[index..].map(word => name(word))
}
