// A mistake on one line of the readings file.

pub data BadLine { line: Int, reason: Text }

BadLine is Shown {
  fn text(self) -> Text { "line {@line}: {@reason}" }
}
