test "a number may have thousands separators, in either script" {
  expect parse_number(each("1234567", "1,234,567", "١٢٣٤٥٦٧", "١٬٢٣٤٬٥٦٧"))
    == Nat.from_u64(1_234_567)
  expect parse_number("٩٠") == Nat.from_u64(90)
}

test "what only looks like a whole number is refused" {
  expect parse_number(each("", "-3", "1.5", "1,5", ",500", "1234,567", "1e3", "five")) is none
}

test "a number that was spoken can be typed back" (value: Size) {
  expect parse_number(value.with_commas()) == Nat.from_u64(u64(value))
}

test "an answer may be of any size, and a count may not" {
  var words = Words("{"9".repeat(6000)} {1 << 48} {(1 << 48) + 1}")
  expect words.number("your answer").decimal().size == 6000
  expect words.count("the limit") == 1 << 48
  expect words.count("the limit") fails Refusal { .. }
}

test "a refusal repeats a word only if it can be spoken" {
  expect Words("Five").expected("a digit").lines
    == ["I did not understand word 1, which is five.", "I expected a digit."]
  expect Words("\u{1b}[2J").expected("a digit").lines[0] == "I did not understand word 1."
}
