// What a person, a cart, a room, an airlock or a task is known by. It's safe in a URL's path, and
// has one spelling, so that "Ana" and "ana" can't be booked as two people.
pub type Name = Text where is_name(it), "must be 1 to 40 lower-case letters, digits or hyphens"

// Words for people to read, such as a full name or a garment.
pub type Label = Text where not it.is_blank() and it.size <= 200, "must have 1 to 200 bytes"

fn is_name(text: Str) -> Bool {
  1 <= text.size <= 40 and text.bytes.all(byte => byte is 'a'..='z' | '0'..='9' | '-')
}

expect is_name("gowning-2")
expect not is_name(each("", "Ana", "a b", "a/b", "a".repeat(41)))
