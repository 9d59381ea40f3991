// The names of pieces that are added like another: "Mug 2", "Mug 3" and so on.
import /share/pottery { PieceName, max_name_length }

// The name with the lowest number, from 2, that isn't `taken`.
pub fn next_name(original: Str, taken: Set<Text>) -> PieceName {
  claim not taken.has(result)

  stem = without_number(original)
  var number = 2
  while taken.has(numbered(stem, number)) { number += 1 }
  numbered(stem, number)
}

fn without_number(name: Str) -> Str {
  (stem, some(ending)) = name.cut_last(' ') else return name
  if not ending.is_empty() and ending.bytes.all(it => it.is_digit()) { stem } else { name }
}

fn numbered(stem: Str, number: Int) -> Text {
  ending = " {number}"
  "{stem.first_chars(max_name_length - ending.size)}{ending}"
}
