// What any output has to be like, for someone who hears it through a screen reader, and what
// that listener takes its words to mean. It calls none of the real code.
import ./problem { Kind, Limit, Problem, SpecialBox }

fn is_speakable(line: Str) -> Bool {
  line.bytes.all(c => c.is_letter() or c.is_digit() or c is ' ' | ',' | '.' | '\'')
    and line.get(0) is some('A'..='Z' | '0'..='9')
    and line.ends_with(".")
    and not line.contains("  ")
    and line.split('.').all(sentence => sentence.words().count() <= 20)
}

pub fn expect_speakable(lines: [Text]) {
  expect lines.size > 0
  expect lines.filter(line => not is_speakable(line)) == []
}

pub fn words_of(sentence: Str) -> List<Str> {
  sentence.words().map(word => word.trim_suffix(".").trim_suffix(","))
}

pub fn value(word: Str) -> Int {
  word.replace(",", "").to_int() else panic("expected a number")
}

pub fn limit_in(words: [Str]) -> Limit {
  match words {
    ["any", "number", "of", "items", ..] | ["no", "limits"] => Limit {}
    ["at", "least", least, ..] => Limit { least: value(least) }
    ["at", "most", most, ..] => Limit { most: value(most) }
    ["exactly", size, ..] => Limit { least: value(size), most: value(size) }
    ["from", least, "to", most, ..] => Limit { least: value(least), most: value(most) }
    else => panic("expected a limit")
  }
}

// Adds the limits that these lines begin with. They have to cover every box.
pub fn with_heard_limits(unlimited: Problem, lines: [Text]) -> Problem {
  var special = List<SpecialBox>()
  while special.size < unlimited.boxes {
    words = words_of(lines[special.size])
    match words {
      ["Box", box, "holds", ..] =>
        special.push(SpecialBox { box: value(box) - 1, limit: limit_in(words[3..]) })
      ["Each", "box", "holds", ..] if special.is_empty() => return Problem {
        ..unlimited,
        usual: limit_in(words[3..]),
      }
      ["Each", "remaining", "box", "holds", ..] if not special.is_empty() => return Problem {
        ..unlimited,
        usual: limit_in(words[4..]),
        special,
      }
      else => panic("a box's limit was never said")
    }
  }

  Problem { ..unlimited, special }
}

// The problem in lines that begin like "The problem is to put 5 distinct items into 3 distinct
// boxes."
pub fn problem_in(lines: [Text]) -> Problem {
  [.., "put", items, item_kind, _, "into", boxes, box_kind, _] =
    words_of(lines[0]) else panic("expected a problem")
  unlimited = Problem {
    items: value(items),
    item_kind: Kind.from_name(item_kind) else panic("expected a kind of item"),
    boxes: value(boxes),
    box_kind: Kind.from_name(box_kind) else panic("expected a kind of box"),
  }

  with_heard_limits(unlimited, lines[1..])
}

test "symbols, columns, blank lines and long sentences aren't speakable" {
  expect is_speakable("Case 1. Box 2 holds 1,000 items.")
  expect not is_speakable(each("3 * 4 is 12.", "Box  1.", " Box 1.", "", "No full stop"))
  expect not is_speakable("A{" word".repeat(20)}.")
}
