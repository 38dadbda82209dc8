// Why a request was refused. A refused request changes nothing.
import ./names { Sail }

pub type Refusal = unknown_command | bad_arguments | unknown_boat(Sail) | too_many_boats

// The words that follow "ERR" in the reply.
pub fn Refusal.words(self) -> Text {
  match self {
    :unknown_command => "unknown_command"
    :bad_arguments => "bad_arguments"
    :unknown_boat(sail) => "unknown_boat {sail}"
    :too_many_boats => "too_many_boats"
  }
}
