// Reads finished markup back, for the tests of what it shows.

// Each piece of text that's between `start` and the next `end`.
pub fn pieces(text: Str, start: Str, end: Str) -> List<Text> {
  text.split_text(start).list()[1..].map(rest => copy rest.cut_text(end).0)
}
