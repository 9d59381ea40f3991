fn name_after(original: Str, others: List<Text> = []) -> Text {
  next_name(original, Set.of(others + [Text(original)]))
}

test "a name gets the lowest number from 2 that's free" {
  expect name_after("Mug") == "Mug 2"
  expect name_after("Mug", ["Mug 4", "Mug 2"]) == "Mug 3"
  expect name_after("Mug", ["mug 2", "Mug 02", "Tall Mug 2"]) == "Mug 2"
}

test "a space and digits at the end are replaced, and nothing else is" {
  expect name_after("Bowl 3") == "Bowl 2" and name_after("Bowl 2") == "Bowl 3"
  expect name_after("Bowl 1") == "Bowl 2" and name_after("Bowl 007") == "Bowl 2"
  expect name_after("Bowl {"9".repeat(40)}") == "Bowl 2"
  expect name_after("Cone 6 test 12") == "Cone 6 test 2" and name_after("Set 1 5") == "Set 1 2"
  expect name_after(" 7") == " 2"

  kept = each("7", "6 mugs", "Mug7", "Mug 7a", "Mug -7", "Mug +7", "Mug 1.5", "Mug 7 ", "Mug ")
  expect name_after(kept) == "{kept} 2"
}

test "a long name is cut to 60 characters, before its number is chosen" {
  letter = each("a", "é", "壺")
  expect name_after(letter.repeat(each(58, 59, 60))) == "{letter.repeat(58)} 2"

  long = letter.repeat(60)
  expect name_after(long, ["{letter.repeat(58)} 2"]) == "{letter.repeat(58)} 3"
  expect name_after(long, List.filled_by(8, i => "{letter.repeat(58)} {i + 2}"))
    == "{letter.repeat(57)} 10"
}

test "any name that a piece can have gives a new one" (original: PieceName, others: List<Text>) {
  name = name_after(original, others)
  expect name != original and not others.has(name) and name.char_count() <= 60
}
