import ./answer_reader
import ./listener
import ./words { Refusal, Words }

fn heard(formula: Str) -> List<Text> {
  var input = Words("answer {formula}")
  read_back(answer_reader.read_answer(edit input))
}

test "a number by itself isn't read back" { expect heard(each("0", "21", "1,000,000")) == [] }

test "a formula is one sentence up to 20 words, and is read in parts beyond that" {
  start = "11 factorial divided by 4 factorial divided by 4 factorial"
  expect heard("{start} divided by 2 factorial")
    == ["Your formula is {start} divided by 2 factorial, which is 34,650."]
  expect heard("{start} divided by 2 times 1") == [
    "Your formula is long, so I will read it in parts.",
    "It starts with 11 factorial.",
    "Then divided by 4 factorial.",
    "Then divided by 4 factorial.",
    "Then divided by 2.",
    "Then times 1.",
    "That is the whole formula, which is 34,650.",
  ]
}

// Terms with their values, which were worked out by hand.
table Sample | typed: Str         | value: Int {
  two        | "2"                | 2
  seven      | "7"                | 7
  large      | "10,080"           | 10_080
  one        | "0 factorial"      | 1
  factorial  | "3 factorial"      | 6
  choice     | "7 choose 2"       | 21
  zero       | "2 choose 7"       | 0
  power      | "2 to the power 3" | 8
}

// Each is a term, and whether to divide by it. Any more could overflow the model's numbers.
type SampleLinks = List<(Sample, Bool)> where it.size <= 8

// The model divides only once, at the end, and cancels nothing.
test "a formula with a whole value is heard in full with that value, and any other is refused" (
  first: Sample,
  links: SampleLinks,
) {
  var formula = "1 times {first.typed}", above = i128(first.value), below = i128(1)
  for (term, divides) in links {
    formula.add(" {if divides { "divided by" } else { "times" }} {term.typed}")
    if divides { below *= term.value } else { above *= term.value }
  }

  if below == 0 or above % below != 0 {
    expect heard(formula) fails Refusal { .. }
    return
  }

  lines = heard(formula)
  listener.expect_speakable(lines)
  rejoined = lines.join(" ")
    .replace("long, so I will read it in parts. It starts with ", "")
    .replace(". Then", "")
    .replace(". That is the whole formula", "")
  expect rejoined == "Your formula is {formula}, which is {"{above / below}".with_commas()}."
}
