// How floods, sources and areas are identified and named.

// A short identifier, such as "may-2027" or "dmc". It has only one spelling, so that one thing
// can't be entered twice in different cases.
pub type Code = Text where is_code(it), "must be 1 to 40 lower-case letters, digits or hyphens"

// A name for people to read, in any script.
pub type Name = Text where 1 <= it.char_count() <= 200, "must be 1 to 200 characters"

pub fn is_code(text: Str) -> Bool {
  1 <= text.size <= 40 and text.bytes.all(byte => byte is 'a'..='z' | '0'..='9' | '-')
}

expect is_code("may-2027") and is_code("a".repeat(40))
expect not is_code(each("", "DMC", "a.b", "a b", "a".repeat(41)))
