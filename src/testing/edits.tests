// For tests of a file's own text, such as a mistake in it.

// Replaces each `part`. Unlike `replace`, this fails the test if there's none.
pub fn edited(text: Str, part: Str, replacement: Str) -> Text {
  expect text.contains(part)
  text.replace(part, replacement)
}
