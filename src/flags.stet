// The flags that a start can be run under (rule 30 of the racing rules).
import ./times { Time }

pub type Flag = p | i | z | u | black

pub fn Flag.word(self) -> Text { @name.upper_ascii() }

pub fn parse(word: Str) -> Flag? { Flag.from_name(word.lower_ascii()) }

// One of a start's guns, and the flag that it fired under. A restart is always later.
pub data Gun { time: Time, flag: Flag }
