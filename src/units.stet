// Names and amounts. Each one's range is part of its type, so it's checked where it's read.

pub const max_people = 10_000_000

pub type Capacity = Int where 0 <= it <= max_people  // A path with a capacity of 0 is closed.
pub type GroupSize = Int where 1 <= it <= max_people

pub type Name = Text where is_name(it)

fn is_name(text: Str) -> Bool {
  1 <= text.size <= 32 and text.bytes.all(c => c is 'a'..='z' | '0'..='9' | '-')
}
