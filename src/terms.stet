// The names and numbers that the whole program uses. Each one's range is part of its type, so it's
// checked once, where it's read.

// A visitor's number. Numbers are given in order of arrival and are never used again, so a number
// is also its holder's seniority: the lower, the more senior.
pub type Number = Int where it >= 1

// The number over a counter.
pub type Counter = distinct Int where 1 <= it <= 999

// How many nights the queue has been through. A night is a change of date that clears the hall.
// Unlike a date, this can't jump.
pub type NightCount = Int where it >= 0

// The name of a desk or a service.
pub type Name = Text where is_name(it), "must be 1 to 32 lower-case letters, digits or hyphens"

fn is_name(text: Str) -> Bool {
  1 <= text.size <= 32 and text.bytes.all(c => c is 'a'..='z' | '0'..='9' | '-')
}

// The desks that someone has to visit, in order.
pub type Route = List<Name> where 1 <= it.size <= 20, "must have 1 to 20 desks"

// A clerk's words for a missing paper, in any script. 600 bytes is 200 characters of Devanagari.
pub type Paper = Text where 1 <= it.size <= 600 and not it.chars.any(c => c.is_unsafe_to_print())
