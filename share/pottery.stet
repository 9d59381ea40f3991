// The studio's words, which the page and the server both use.

pub table FiringKind | title: Str      | noun: Str {
  bisque             | "Bisque firing" | "bisque firing"
  glaze              | "Glaze firing"  | "glaze firing"
}

pub type FiringStatus = planned | done | canceled

// A form shows the message that follows each `where`.
pub type Note = Text where it.char_count() <= 200, "Keep the note to 200 characters."
