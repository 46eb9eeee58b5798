import ./listener
import ./solver

test "help speaks of formulas straight after the word answer" {
  expect help.contains("""
    For check, end with the word answer and your number, such as answer 243.
    Your answer may also be a formula, such as answer 7 choose 2 times 3 factorial.
    """)
}

test "formulas are for the answer alone" {
  asked = each(
    "check 3 factorial identical items into 3 distinct boxes answer 28",
    "check 5 identical items into 3 distinct boxes at most 2 times 2 answer 18",
    "list 5 identical items into 3 distinct boxes first 3 factorial",
    "solve 5 identical items into 3 distinct boxes answer 7 choose 2",
  )
  expect parse(asked) fails Refusal { .. }
}

const phrases: List<Text> = [
  "at least 1",
  "at least 2",
  "at most 0",
  "at most 3",
  "exactly 2",
  "box 1",
  "box 2",
  "box 9",
  "at",
  "and",
  "7",
  ",",
  "-1",
  "é",
  "at most 281474976710656",
  "at least 281474976710656",
]

test "a jumbled request is either worked or refused in plain sentences" (
  picks: List<u8>,
  items: problem.Kind,
  boxes: problem.Kind,
) {
  ending = picks.map(pick => phrases[Int(pick) % phrases.size]).join(" ")
  asked = parse("steps 4 {items.name} 3 {boxes.name} boxes {ending}") catch refused {
    listener.expect_speakable(refused.lines)
    return
  }

  :work(stated, _) = asked else panic("nothing asked for help")
  explanation.explain(solver.solve(stated), :every_step, lines => listener.expect_speakable(lines))
}
