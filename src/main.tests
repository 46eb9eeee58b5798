// The whole command: its help, its refusals and its warning. The files main_*.tests have the other
// subjects, and command.tests has what they share.
import server/scenarios
import ./command { refusal, run, success, undiagnosed }
import ./listener

with scenarios

fn expect_speakable(output: Str) {
  listener.expect_speakable(output.lines().map(line => "{line}"))
}

test "help is speakable too" {
  for arguments in ["", "help", "--help", "solve -h"] {
    expect run(arguments) == success(request.help)
  }

  expect_speakable(request.help)
}

test "no word is silently ignored" {
  expect run("solve 5 identical 3 distinct boxes nonempty") == refusal("""
    I did not understand word 7, which is nonempty.
    I expected a limit such as at most 2, or nothing more.
    """)
}

test "an answer goes at the end of a check, and nowhere else" {
  stated = "5 identical items into 3 distinct boxes"
  for arguments in [
    "check {stated}",
    "check {stated} answer 6 at least 1",
    "solve {stated} answer 6",
  ] {
    refused = run(arguments)
    expect refused.exit_code == 2 and refused.stdout == ""
    expect_speakable(refused.stderr)
  }
}

test "a large problem comes with a warning" {
  expect run("solve 2000 identical 2 distinct boxes").stdout.contains("press Control C.")
}

test "a check of large altered problems comes with one warning" {
  for limit in ["", "at least 2000"] {
    asked = "check 2000 identical 2 distinct boxes {limit} answer 7"
    expect run(asked).stdout.count("press Control C.") == 1
  }
}

test "one more item is enough to bring the warning for a search" {
  expect run("check 275 identical items into 12 distinct boxes at least 1 answer 7")
    == undiagnosed("""
      The problem is to put 275 identical items into 12 distinct boxes.
      Each box holds at least 1 item.
      Your answer of 7 is too low.
      The answer has 20 digits.
      The answer is 13,359,469,836,275,179,344 ways.
      """)

  expect run("check 276 identical items into 12 distinct boxes at least 1 answer 7")
    == undiagnosed("""
      The problem is to put 276 identical items into 12 distinct boxes.
      Each box holds at least 1 item.
      This problem is large, so it may take a while.
      To stop, press Control C.
      Your answer of 7 is too low.
      The answer has 20 digits.
      The answer is 13,916,114,412,786,645,150 ways.
      """)
}

test "the warning about slow work comes before the formula" {
  expect run("check 2000 identical 2 distinct boxes answer 2001 choose 1") == success("""
    The problem is to put 2,000 identical items into 2 distinct boxes.
    Each box holds any number of items, or none.
    This problem is large, so it may take a while.
    To stop, press Control C.
    Your formula is 2,001 choose 1, which is 2,001.
    Your answer of 2,001 is correct.
    """)
}
