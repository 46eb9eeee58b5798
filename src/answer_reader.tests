import ./listener

fn typed(formula: Str) -> Answer {
  var input = Words("answer {formula}")
  read_answer(edit input)
}

fn value_of(formula: Str) -> Text { typed(formula).number.decimal() }

fn refusal(formula: Str) -> Text {
  _ = typed(formula) catch e {
    listener.expect_speakable(e.lines)
    return e.lines.join(" ")
  }

  "accepted"
}

test value_of {
  "21"                   => "21"
  "4 factorial"          => "24"
  "0 factorial"          => "1"
  "25 factorial"         => "15511210043330985984000000"
  "7 choose 2"           => "21"
  "2 choose 7"           => "0"
  "0 choose 0"           => "1"
  "3 to the power 5"     => "243"
  "0 to the power 0"     => "1"
  "0 to the power 3"     => "0"
  "2 to the power 64"    => "18446744073709551616"
  "١٠٬٠٠٠ Choose 9,999." => "10000"
}

test "times and divided by have equal rank, and go from left to right" {
  expect value_of("24 divided by 4 times 2") == "12"
  expect value_of("24 divided by 4 divided by 2") == "3"
  expect value_of("2 times 3 factorial") == "12"
  expect value_of("2 times 3 to the power 2 times 4 choose 2") == "108"
}

test "a formula may pass through a fraction, and is never rounded" {
  expect value_of("7 divided by 2 times 6") == "21"
  expect value_of("1 divided by 5 times 8 choose 4") == "14"
  expect value_of("1 divided by 3 times 0") == "0"
  expect refusal(each("43 divided by 2", "1 divided by 4 times 2", "1 divided by 10000 factorial"))
    == "I cannot check your formula. Its value is not a whole number."
}

test "dividing by 0 is refused, wherever it is" {
  expect refusal(each("7 divided by 0", "0 divided by 0", "1 divided by 0 to the power 2 times 0"))
    == "I cannot check your formula. It divides by 0."
}

test "a number that is a whole term may be of any size" {
  expect value_of("{"9".repeat(6000)} divided by {"3".repeat(6000)} times 10001") == "30003"
}

test "each number of a factorial, a choice or a power is at most 10,000" {
  shape = each("N factorial", "N choose 2", "2 choose N", "N to the power 2", "2 to the power N")
  expect refusal(shape.replace("N", "10000")) == "accepted"
  expect refusal(shape.replace("N", each("10001", "18446744073709551617")))
    .ends_with("is too large. It may be at most 10,000.")
}

test "an unfinished formula is refused" {
  expect refusal(
    each(
      "",
      "7 choose",
      "3 to",
      "3 to the",
      "3 to the power",
      "7 times",
      "7 divided",
      "7 divided by",
      "7 times 3 choose",
    )
  ).starts_with("The request ends too soon.")
}

test "any other word or shape is refused" {
  formula = each(
    "factorial 4",
    "4!",
    "3 factorial factorial",
    "7 choose 2 factorial",
    "3 factorial choose 2",
    "7 choose two",
    "7 choose -2",
    "7 choose 2 3",
    "3 to power 5",
    "3 to the 5",
    "3 power 5",
    "3 to the power of 5",
    "2 to the power 3 to the power 2",
    "7 choose 2 plus 1",
    "times 3",
    "7 times times 3",
    "7 times by 3",
    "6 divided 3",
    "6 by 3",
    "7 choose 2 at least 1",
  )
  expect refusal(formula).starts_with("I did not understand word")
}

test "a plain number's refusals say nothing of formulas" {
  expect refusal("") == "The request ends too soon. I expected your answer."
  expect refusal("3.5")
    == "I did not understand word 2. I expected your answer, as a whole number in digits."
  expect refusal("21 ways")
    == "I did not understand word 3, which is ways. I expected nothing after your answer."
}
