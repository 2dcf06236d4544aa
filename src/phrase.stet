// Text that one side wrote and the other will be sent.

// It has no line ending or other control character, so it can't pass for a line of the relay's own.
pub type Phrase = Text where not it.chars.any(c => c.is_unsafe_to_print())

// Real pages are full of tabs and direction marks, so these become spaces and aren't refused.
pub fn of(text: Str) -> Phrase {
  var cleaned = ""
  for c in text.chars {
    cleaned.push_char(if c.is_unsafe_to_print() { ' ' } else { c })
  }

  cleaned.trim()
}

expect of(" Add\tto cart\u{200e}") == "Add to cart"
expect of("hi\rarrived 1\u{2028}\u{1b}[2J") == "hi arrived 1  [2J"
