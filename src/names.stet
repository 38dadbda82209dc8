// The names that the committee and the boats use. They're kept in upper case, so that "gbr42" and
// "GBR42" are the same boat.
const max_name_size = 32

pub type Name = Text where is_name(it)
pub type Sail = Name
pub type Fleet = Name

fn is_name(text: Str) -> Bool {
  1 <= text.size <= max_name_size
    and text.bytes.all(byte => byte is 'A'..='Z' | '0'..='9' | '-' | '_')
}

pub fn parse(word: Str) -> Name? { Name.of(word.upper_ascii()) }

expect parse("gbr-42") == "GBR-42"
expect parse("x".repeat(32)) is not none
expect parse(each("", "a,b", "é", "a\rb", "x".repeat(33))) is none
