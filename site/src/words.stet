// Small pieces of English.

// The text has to begin with an ASCII character, as all of the page's own do.
pub fn capitalized(text: Str) -> Text { text[..1].upper_ascii() + text[1..] }

expect capitalized("the sea") == "The sea"

// Joins some items as in "tea, cake and jam".
pub fn listed(items: [Text]) -> Text {
  last = items.last() else return ""
  if items.size == 1 { last } else { items[..items.size - 1].join(", ") + " and " + last }
}

expect listed([]) == "" and listed(["tea"]) == "tea"
expect listed(["tea", "cake", "jam"]) == "tea, cake and jam"
