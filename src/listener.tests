// What any output has to be like, for someone who hears it through a screen reader.

fn is_speakable(line: Str) -> Bool {
  line.bytes.all(c => c.is_letter() or c.is_digit() or c is ' ' | ',' | '.' | '\'')
    and line.get(0) is some('A'..='Z' | '0'..='9')
    and line.ends_with(".")
    and not line.contains("  ")
    and line.split('.').all(sentence => sentence.words().count() <= 20)
}

pub fn expect_speakable(lines: [Text]) {
  expect lines.size > 0
  expect lines.filter(line => not is_speakable(line)) == []
}

test "symbols, columns, blank lines and long sentences aren't speakable" {
  expect is_speakable("Case 1. Box 2 holds 1,000 items.")
  expect not is_speakable(each("3 * 4 is 12.", "Box  1.", " Box 1.", "", "No full stop"))
  expect not is_speakable("A{" word".repeat(20)}.")
}
