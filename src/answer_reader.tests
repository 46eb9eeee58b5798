import ./listener

pub fn typed(formula: Str) -> Answer {
  var input = Words("answer {formula}")
  read_answer(edit input)
}

fn value_of(formula: Str) -> Text { typed(formula).number.decimal() }

fn refusal(formula: Str) -> Text {
  _ = typed(formula) catch e {
    listener.expect_speakable(e.lines)
    return e.lines.join(" ")
  }

  "accepted"
}

test value_of {
  "21"                   => "21"
  "4 factorial"          => "24"
  "0 factorial"          => "1"
  "25 factorial"         => "15511210043330985984000000"
  "7 choose 2"           => "21"
  "2 choose 7"           => "0"
  "0 choose 0"           => "1"
  "3 to the power 5"     => "243"
  "0 to the power 0"     => "1"
  "0 to the power 3"     => "0"
  "2 to the power 64"    => "18446744073709551616"
  "١٠٬٠٠٠ Choose 9,999." => "10000"
}

test "each number of a factorial, a choice or a power is at most 10,000" {
  shape = each("N factorial", "N choose 2", "2 choose N", "N to the power 2", "2 to the power N")
  expect refusal(shape.replace("N", "10000")) == "accepted"
  expect refusal(shape.replace("N", each("10001", "18446744073709551617")))
    .ends_with("is too large. It may be at most 10,000.")
}

test "an unfinished formula is refused" {
  expect refusal(each("", "7 choose", "3 to", "3 to the", "3 to the power"))
    .starts_with("The request ends too soon.")
}

test "any other word or shape is refused" {
  formula = each(
    "factorial 4",
    "4!",
    "3 factorial factorial",
    "7 choose 2 factorial",
    "3 factorial choose 2",
    "7 choose two",
    "7 choose -2",
    "7 choose 2 3",
    "3 to power 5",
    "3 to the 5",
    "3 power 5",
    "3 to the power of 5",
    "2 to the power 3 to the power 2",
    "7 choose 2 plus 1",
    "7 choose 2 at least 1",
  )
  expect refusal(formula).starts_with("I did not understand word")
}

test "a plain number's refusals say nothing of formulas" {
  expect refusal("") == "The request ends too soon. I expected your answer."
  expect refusal("3.5")
    == "I did not understand word 2. I expected your answer, as a whole number in digits."
  expect refusal("21 ways")
    == "I did not understand word 3, which is ways. I expected nothing after your answer."
}
