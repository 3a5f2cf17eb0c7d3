// The one way in which a writer can fail. floatprint.stet gives it to callers.

// The number would take `needed` bytes. None of it has been written.
pub data ShortBuffer { needed: Int }

ShortBuffer is Shown {
  fn text(self) -> Text { "the number needs a buffer of {@needed} bytes" }
}
