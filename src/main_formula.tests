// The whole command, for an answer that is a formula.
import server/scenarios { CommandResult }
import ./command { diagnosed, refusal, run, success }

with scenarios

test "a formula is read back just before the verdict" {
  asked = "check 5 identical items into 3 distinct boxes"
  formula = "7 choose 2"
  expect run("{asked} answer {formula}") == success("""
    The problem is to put 5 identical items into 3 distinct boxes.
    Each box holds any number of items, or none.
    Your formula is 7 choose 2, which is 21.
    Your answer of 21 is correct.
    """)
}

test "a formula's numbers are read back with commas" {
  asked = "check 3 distinct items into 1500 distinct boxes at most 1"
  formula = "1,500 factorial divided by 1497 factorial"
  expect run("{asked} answer {formula}") == success("""
    The problem is to put 3 distinct items into 1,500 distinct boxes.
    Each box holds at most 1 item.
    Your formula is 1,500 factorial divided by 1,497 factorial, which is 3,368,253,000.
    Your answer of 3,368,253,000 is correct.
    """)
}

test "a long formula is read in parts, and may pass through a fraction" {
  asked =
    "check 11 distinct items into 4 distinct boxes box 1 exactly 1 box 2 exactly 4 box 3 exactly 4"
  formula =
    "1 divided by 4 factorial divided by 4 factorial divided by 2 factorial times 11 factorial"
  expect run("{asked} answer {formula}") == success("""
    The problem is to put 11 distinct items into 4 distinct boxes.
    Box 1 holds exactly 1 item.
    Box 2 holds exactly 4 items.
    Box 3 holds exactly 4 items.
    Each remaining box holds any number of items, or none.
    Your formula is long, so I will read it in parts.
    It starts with 1.
    Then divided by 4 factorial.
    Then divided by 4 factorial.
    Then divided by 2 factorial.
    Then times 11 factorial.
    That is the whole formula, which is 34,650.
    Your answer of 34,650 is correct.
    """)
}

test "choosing more than there are gives 0, and is read back in Western digits" {
  asked = "check 5 identical items into 3 distinct boxes at most 1"
  formula = "٣ choose ٥"
  expect run("{asked} answer {formula}") == success("""
    The problem is to put 5 identical items into 3 distinct boxes.
    Each box holds at most 1 item.
    Your formula is 3 choose 5, which is 0.
    Your answer of 0 is correct.
    """)
}

test "a wrong formula gets its cause" {
  asked = "check 5 identical items into 3 distinct boxes"
  formula = "3 to the power 5"
  expect run("{asked} answer {formula}") == diagnosed("""
    The problem is to put 5 identical items into 3 distinct boxes.
    Each box holds any number of items, or none.
    Your formula is 3 to the power 5, which is 243.
    Your answer of 243 is too high.
    The answer is 21 ways.
    I found 1 possible cause.
    You may have treated the items as distinct, but they are identical.
    In that version, you put 5 distinct items into 3 distinct boxes.
    Each box holds any number of items, or none.
    That version has 243 ways, which is exactly your number.
    """)
}

test "a formula that follows a wrong method is told so" {
  asked = "check 5 distinct items into 3 distinct boxes at least 1"
  formula = "5 factorial divided by 2 times 3 to the power 2"
  expect run("{asked} answer {formula}") == diagnosed("""
    The problem is to put 5 distinct items into 3 distinct boxes.
    Each box holds at least 1 item.
    Your formula is 5 factorial divided by 2 times 3 to the power 2, which is 540.
    Your answer of 540 is too high.
    The answer is 150 ways.
    I found 1 possible cause.
    You may have filled each minimum first, and then placed the rest freely.
    That counts some ways more than once.
    That method gives 60 times 9, which is 540.
    That is exactly your number.
    """)
}

test "a formula gets the same verdict, causes and exit code as its value in digits" {
  for stated in ["5 identical 3 distinct boxes", "5 distinct 3 distinct boxes at least 1"] {
    for (formula, value) in [
      ("7 divided by 2 times 6", "21"),
      ("25 times 3 factorial", "150"),
      ("3 to the power 5", "243"),
      ("8 choose 3", "56"),
      ("60 times 9", "540"),
      ("7 factorial", "5,040"),
      ("2 choose 7", "0"),
    ] {
      plain = run("check {stated} answer {value}")
      read_back = "Your formula is {formula}, which is {value}."
      expect run("check {stated} answer {formula}") == CommandResult {
        ..plain,
        stdout: plain.stdout.replace("Your answer of", "{read_back}\nYour answer of"),
      }
    }
  }
}

fn expect_refused(formula: Str, reason: Str) {
  expect run("check 5 identical items into 3 distinct boxes answer {formula}") == refusal(reason)
}

test "a formula that is refused gets its reason, and nothing else is said" {
  expect_refused(
    "10001 factorial",
    "The number before the word factorial is too large.\nIt may be at most 10,000.",
  )
  expect_refused("21 divided by 2 choose 7", "I cannot check your formula.\nIt divides by 0.")
  expect_refused(
    "7 choose 2 times",
    "The request ends too soon.\nI expected the next number of your formula.",
  )
}
