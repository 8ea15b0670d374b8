// Small pieces of English.

// The text has to begin with an ASCII character, as all of the page's own do.
pub fn capitalized(text: Str) -> Text { text[..1].upper_ascii() + text[1..] }

expect capitalized("the sea") == "The sea"
