// The studio's words, which the page and the server both use.

pub table FiringKind | title: Str      | noun: Str {
  bisque             | "Bisque firing" | "bisque firing"
  glaze              | "Glaze firing"  | "glaze firing"
}

pub type FiringStatus = planned | done | canceled

// A form shows the message that follows each `where`.
pub type Note = Text where it.char_count() <= 200, "Keep the note to 200 characters."

// In characters. A message can't have a hole, so the one below spells it out.
pub const max_name_length = 60

pub type PieceName = Text
  where not it.is_blank() and it.char_count() <= max_name_length,
    "Name the piece, in up to 60 characters."

pub table Shape | title: Str {
  mug           | "Mug"
  bowl          | "Bowl"
  plate         | "Plate"
  vase          | "Vase"
  jar           | "Jar"
  teapot        | "Teapot"
  other         | "Something else"
}

// What a piece's owner says about it, and may edit at any time.
pub data Description { name: PieceName, shape: Shape = :mug, note: Note = "" }

pub table Stage | title: Str {
  raw           | "Needs its first firing"
  bisqued       | "Ready to glaze"
  glazed        | "Needs its second firing"
  finished      | "Ready to collect"
}

// How a piece left its shelf.
pub table Outcome | title: Str {
  collected       | "Collected"
  discarded       | "Broken or recycled"
  left_behind     | "Left behind"
}
