// These tests run the real main on a simulated machine.
import server/scenarios { CommandResult }
import ./command { diagnosed, refusal, run, success, undiagnosed }
import ./listener
import ./words

with scenarios

fn expect_speakable(output: Str) {
  listener.expect_speakable(output.lines().map(line => "{line}"))
}

test "solve reads the problem back, and then explains it" {
  expect run("solve 4 distinct items into 3 distinct boxes") == success("""
    The problem is to put 4 distinct items into 3 distinct boxes.
    Each box holds any number of items, or none.
    The answer is 81 ways.
    Here is the method.
    With no limits, use the product rule.
    The last item can go in any box, wherever the other items are.
    So multiply the number of boxes by the ways to place the other items.
    With no items to place, there is nothing to choose, and that is 1 way.
    Here is the main step.
    Consider 4 items in 3 boxes, with no limits.
    Place the last item.
    There are 3 choices for its box.
    That leaves 3 items in 3 boxes, with no limits.
    That simpler problem has 27 ways.
    3 times 27 is 81.
    This step gives 81 ways.
    As a formula, that is 3 to the power 4.
    So the answer is 81 ways.
    """)
}

test "steps works up from the simplest problem" {
  output = run("steps '٤ distinct items into ٣ distinct boxes'").stdout
  expect output.contains("The working has 5 steps.\nStep 1.\nConsider 0 items in 3 boxes")
  expect output.ends_with("So the answer is 81 ways.\n")
}

test "list stops after 50 cases unless it's asked for more" {
  asked = "list 4 distinct items into 3 distinct boxes"
  expect run(asked).stdout.contains("\nThat is only 50 cases out of 81.\n")
  expect run("{asked} first 81").stdout.ends_with("That is the end of the full list.\n")
  expect run("{asked} first 0").exit_code == 2
  expect run("{asked} first 5 at most 2").exit_code == 2
}

test "check gives a verdict, and a cause only if one fits" {
  asked = "check 5 identical items into 3 distinct boxes"
  expect run("{asked} answer ٢١") == success("""
    The problem is to put 5 identical items into 3 distinct boxes.
    Each box holds any number of items, or none.
    Your answer of 21 is correct.
    """)

  expect run("{asked} answer 243") == diagnosed("""
    The problem is to put 5 identical items into 3 distinct boxes.
    Each box holds any number of items, or none.
    Your answer of 243 is too high.
    The answer is 21 ways.
    I found 1 possible cause.
    You may have treated the items as distinct, but they are identical.
    In that version, you put 5 distinct items into 3 distinct boxes.
    Each box holds any number of items, or none.
    That version has 243 ways, which is exactly your number.
    """)

  unexplained = run("{asked} answer 20")
  expect unexplained.exit_code == 1 and not unexplained.stdout.contains("You may")
  expect unexplained.stdout.contains("too low.\nThe answer is 21 ways.\nNone of the altered")
}

test "an answer goes at the end of a check, and nowhere else" {
  stated = "5 identical items into 3 distinct boxes"
  for arguments in [
    "check {stated}",
    "check {stated} answer 6 at least 1",
    "solve {stated} answer 6",
  ] {
    refused = run(arguments)
    expect refused.exit_code == 2 and refused.stdout == ""
    expect_speakable(refused.stderr)
  }
}

test "a large problem comes with a warning" {
  expect run("solve 2000 identical 2 distinct boxes").stdout.contains("press Control C.")
}

test "a check of large altered problems comes with one warning" {
  for limit in ["", "at least 2000"] {
    asked = "check 2000 identical 2 distinct boxes {limit} answer 7"
    expect run(asked).stdout.count("press Control C.") == 1
  }
}

test "help is speakable too" {
  for arguments in ["", "help", "--help", "solve -h"] {
    expect run(arguments) == success(request.help)
  }

  expect_speakable(request.help)
}

test "no word is silently ignored" {
  expect run("solve 5 identical 3 distinct boxes nonempty") == refusal("""
    I did not understand word 7, which is nonempty.
    I expected a limit such as at most 2, or nothing more.
    """)
}

const phrases: List<Text> = [
  "at least 1",
  "at least 2",
  "at most 0",
  "at most 3",
  "exactly 2",
  "box 1",
  "box 2",
  "box 9",
  "at",
  "and",
  "7",
  ",",
  "-1",
  "é",
  "at most 281474976710656",
  "at least 281474976710656",
]

test "a jumbled request is either worked or refused in plain sentences" (
  picks: List<u8>,
  items: problem.Kind,
  boxes: problem.Kind,
) {
  ending = picks.map(pick => phrases[Int(pick) % phrases.size]).join(" ")
  asked = request.parse("steps 4 {items.name} 3 {boxes.name} boxes {ending}") catch refused {
    listener.expect_speakable(refused.lines)
    return
  }

  :work(stated, _) = asked else panic("nothing asked for help")
  explanation.explain(solver.solve(stated), :every_step, lines => listener.expect_speakable(lines))
}

test "three birthdays that all differ take four steps" {
  asked = "steps 3 distinct items into 365 distinct boxes at most 1"
  expect run(asked) == success("""
    The problem is to put 3 distinct items into 365 distinct boxes.
    Each box holds at most 1 item.
    The answer is 48,228,180 ways.
    Here is the method.
    When the only limit is at most 1 item per box, use the falling factorial.
    The last item can go in any box, and then that box is full.
    So multiply the number of boxes by the ways to put the other items in the other boxes.
    With no items to place, there is nothing to choose, and that is 1 way.
    The working has 4 steps.
    Step 1.
    Consider 0 items in 362 boxes, with at most 1 item per box.
    There is nothing to place.
    This step gives 1 way.
    Step 2.
    Consider 1 item in 363 boxes, with at most 1 item per box.
    Place the last item.
    There are 363 choices for its box.
    That leaves 0 items in 362 boxes, with at most 1 item per box.
    That simpler problem has 1 way.
    363 times 1 is 363.
    This step gives 363 ways.
    Step 3.
    Consider 2 items in 364 boxes, with at most 1 item per box.
    Place the last item.
    There are 364 choices for its box.
    That leaves 1 item in 363 boxes, with at most 1 item per box.
    That simpler problem has 363 ways.
    364 times 363 is 132,132.
    This step gives 132,132 ways.
    Step 4.
    Consider 3 items in 365 boxes, with at most 1 item per box.
    Place the last item.
    There are 365 choices for its box.
    That leaves 2 items in 364 boxes, with at most 1 item per box.
    That simpler problem has 132,132 ways.
    365 times 132,132 is 48,228,180.
    This step gives 48,228,180 ways.
    So the answer is 48,228,180 ways.
    """)
}

test "as many items as boxes start from one box" {
  asked = "steps 3 distinct items into 3 distinct boxes at most 1"
  expect run(asked) == success("""
    The problem is to put 3 distinct items into 3 distinct boxes.
    Each box holds at most 1 item.
    The answer is 6 ways.
    Here is the method.
    When the only limit is at most 1 item per box, use the falling factorial.
    The last item can go in any box, and then that box is full.
    So multiply the number of boxes by the ways to put the other items in the other boxes.
    With only one box, all the items go in it, and that is 1 way.
    The working has 3 steps.
    Step 1.
    Consider 1 item in 1 box, with at most 1 item per box.
    Everything goes in that box.
    This step gives 1 way.
    Step 2.
    Consider 2 items in 2 boxes, with at most 1 item per box.
    Place the last item.
    There are 2 choices for its box.
    That leaves 1 item in 1 box, with at most 1 item per box.
    That simpler problem has 1 way.
    2 times 1 is 2.
    This step gives 2 ways.
    Step 3.
    Consider 3 items in 3 boxes, with at most 1 item per box.
    Place the last item.
    There are 3 choices for its box.
    That leaves 2 items in 2 boxes, with at most 1 item per box.
    That simpler problem has 2 ways.
    3 times 2 is 6.
    This step gives 6 ways.
    So the answer is 6 ways.
    """)
}

test "a special box is filled before the falling factorial takes over" {
  asked = "solve 3 distinct items into 5 distinct boxes at most 1 box 2 at most 2"
  expect run(asked) == success("""
    The problem is to put 3 distinct items into 5 distinct boxes.
    Box 2 holds at most 2 items.
    Each remaining box holds at most 1 item.
    The answer is 72 ways.
    Here is the method.
    While some box has a limit, fill the boxes one at a time.
    Take one box, and try each number of items that it may hold.
    The items are distinct, so count the choices of which items go in.
    Multiply by the ways to put the other items in the other boxes.
    Add those products.
    When the only limit is at most 1 item per box, use the falling factorial.
    The last item can go in any box, and then that box is full.
    So multiply the number of boxes by the ways to put the other items in the other boxes.
    With no items to place, there is nothing to choose, and that is 1 way.
    Skip any possibility that would break a limit.
    Here is the main step.
    Consider 3 items in 5 boxes, with limits that differ.
    Box 2 holds at most 2 items.
    Each remaining box holds at most 1 item.
    There are 3 possibilities.
    Possibility 1.
    Box 2 gets 0 items.
    That leaves 3 items in 4 boxes, with at most 1 item per box.
    That simpler problem has 24 ways.
    Possibility 2.
    Box 2 gets 1 item.
    The number of choices is 3 choose 1, which is 3.
    That leaves 2 items in 4 boxes, with at most 1 item per box.
    That simpler problem has 12 ways.
    3 times 12 is 36.
    Add to the total so far. 24 plus 36 is 60.
    Possibility 3.
    Box 2 gets 2 items.
    The number of choices is 3 choose 2, which is 3.
    That leaves 1 item in 4 boxes, with at most 1 item per box.
    That simpler problem has 4 ways.
    3 times 4 is 12.
    Add to the total so far. 60 plus 12 is 72.
    This step gives 72 ways.
    So the answer is 72 ways.
    """)
}

test "exactly 1 in each box is still filled a box at a time" {
  asked = "solve 4 distinct items into 4 distinct boxes exactly 1"
  expect run(asked) == success("""
    The problem is to put 4 distinct items into 4 distinct boxes.
    Each box holds exactly 1 item.
    The answer is 24 ways.
    Here is the method.
    While some box has a limit, fill the boxes one at a time.
    Take one box, and try each number of items that it may hold.
    The items are distinct, so count the choices of which items go in.
    Multiply by the ways to put the other items in the other boxes.
    Add those products.
    With only one box, all the items go in it, and that is 1 way.
    Skip any possibility that would break a limit.
    Here is the main step.
    Consider 4 items in 4 boxes, with exactly 1 item per box.
    There is only one possibility.
    The last box gets 1 item.
    The number of choices is 4 choose 1, which is 4.
    That leaves 3 items in 3 boxes, with exactly 1 item per box.
    That simpler problem has 6 ways.
    4 times 6 is 24.
    This step gives 24 ways.
    So the answer is 24 ways.
    """)
}

test "the falling factorial ends with its formula" {
  asked = "solve 3 distinct items into 10 distinct boxes at most 1"
  expect run(asked) == success("""
    The problem is to put 3 distinct items into 10 distinct boxes.
    Each box holds at most 1 item.
    The answer is 720 ways.
    Here is the method.
    When the only limit is at most 1 item per box, use the falling factorial.
    The last item can go in any box, and then that box is full.
    So multiply the number of boxes by the ways to put the other items in the other boxes.
    With no items to place, there is nothing to choose, and that is 1 way.
    Here is the main step.
    Consider 3 items in 10 boxes, with at most 1 item per box.
    Place the last item.
    There are 10 choices for its box.
    That leaves 2 items in 9 boxes, with at most 1 item per box.
    That simpler problem has 72 ways.
    10 times 72 is 720.
    This step gives 720 ways.
    As a formula, that is 10 factorial divided by 7 factorial.
    So the answer is 720 ways.
    """)
}

test "as many items as boxes make a plain factorial" {
  asked = "solve 4 distinct items into 4 distinct boxes at most 1"
  expect run(asked) == success("""
    The problem is to put 4 distinct items into 4 distinct boxes.
    Each box holds at most 1 item.
    The answer is 24 ways.
    Here is the method.
    When the only limit is at most 1 item per box, use the falling factorial.
    The last item can go in any box, and then that box is full.
    So multiply the number of boxes by the ways to put the other items in the other boxes.
    With only one box, all the items go in it, and that is 1 way.
    Here is the main step.
    Consider 4 items in 4 boxes, with at most 1 item per box.
    Place the last item.
    There are 4 choices for its box.
    That leaves 3 items in 3 boxes, with at most 1 item per box.
    That simpler problem has 6 ways.
    4 times 6 is 24.
    This step gives 24 ways.
    As a formula, that is 4 factorial.
    So the answer is 24 ways.
    """)
}

test "three items in billions of boxes, at most 1 in each, need no warning" {
  asked = "solve 3 distinct items into 4000000000 distinct boxes at most 1"
  expect run(asked) == success("""
    The problem is to put 3 distinct items into 4,000,000,000 distinct boxes.
    Each box holds at most 1 item.
    The answer has 29 digits.
    The answer is 63,999,999,952,000,000,008,000,000,000 ways.
    Here is the method.
    When the only limit is at most 1 item per box, use the falling factorial.
    The last item can go in any box, and then that box is full.
    So multiply the number of boxes by the ways to put the other items in the other boxes.
    With no items to place, there is nothing to choose, and that is 1 way.
    Here is the main step.
    Consider 3 items in 4,000,000,000 boxes, with at most 1 item per box.
    Place the last item.
    There are 4,000,000,000 choices for its box.
    That leaves 2 items in 3,999,999,999 boxes, with at most 1 item per box.
    That simpler problem has 15,999,999,988,000,000,002 ways.
    4,000,000,000 times 15,999,999,988,000,000,002 is 63,999,999,952,000,000,008,000,000,000.
    This step gives 63,999,999,952,000,000,008,000,000,000 ways.
    As a formula, that is 4,000,000,000 factorial divided by 3,999,999,997 factorial.
    So the answer is 63,999,999,952,000,000,008,000,000,000 ways.
    """)
}

test "a student who allowed one item per box is told so, even with a million boxes" {
  asked = "check 3 distinct items into 1000000 distinct boxes answer 999997000002000000"
  expect run(asked) == diagnosed("""
    The problem is to put 3 distinct items into 1,000,000 distinct boxes.
    Each box holds any number of items, or none.
    Your answer of 999,997,000,002,000,000 is too low.
    The answer has 19 digits.
    The answer is 1,000,000,000,000,000,000 ways.
    I found 1 possible cause.
    You may have assumed that no box can hold more than one item.
    In that version, you put 3 distinct items into 1,000,000 distinct boxes.
    Each box holds at most 1 item.
    That version has 999,997,000,002,000,000 ways, which is exactly your number.
    """)
}

test "a student who counted the order inside each box is told so" {
  asked = "check 5 distinct items into 3 distinct boxes at most 3 answer 1440"
  expect run(asked) == diagnosed("""
    The problem is to put 5 distinct items into 3 distinct boxes.
    Each box holds at most 3 items.
    Your answer of 1,440 is too high.
    The answer is 210 ways.
    I found 1 possible cause.
    You may have counted the order inside each box.
    That order does not matter.
    That method gives 120 times 12, which is 1,440.
    That is exactly your number.
    """)
}

test "a wrong method is numbered after the altered assumptions" {
  asked = "check 4 identical items into 4 distinct boxes at least 1 answer 24"
  expect run(asked) == diagnosed("""
    The problem is to put 4 identical items into 4 distinct boxes.
    Each box holds at least 1 item.
    Your answer of 24 is too high.
    The answer is 1 way.
    I found 2 possible causes.
    Cause 1.
    You may have treated the items as distinct, but they are identical.
    In that version, you put 4 distinct items into 4 distinct boxes.
    Each box holds at least 1 item.
    That version has 24 ways, which is exactly your number.
    Cause 2.
    You may have multiplied by the orders of the boxes.
    That fails when two boxes are empty, or have the same contents.
    That method gives 1 times 24, which is 24.
    That is exactly your number.
    """)
}

test "a student who filled each minimum first is told so" {
  asked = "check 5 distinct items into 3 distinct boxes at least 1 answer 540"
  expect run(asked) == diagnosed("""
    The problem is to put 5 distinct items into 3 distinct boxes.
    Each box holds at least 1 item.
    Your answer of 540 is too high.
    The answer is 150 ways.
    I found 1 possible cause.
    You may have filled each minimum first, and then placed the rest freely.
    That counts some ways more than once.
    That method gives 60 times 9, which is 540.
    That is exactly your number.
    """)
}

test "a student who used one bar for each box is told so" {
  asked = "check 10 identical items into 4 distinct boxes at least 1 answer 210"
  expect run(asked) == diagnosed("""
    The problem is to put 10 identical items into 4 distinct boxes.
    Each box holds at least 1 item.
    Your answer of 210 is too high.
    The answer is 84 ways.
    I found 1 possible cause.
    You may have used one bar for each box.
    Bars go between boxes, so you need one fewer.
    That method gives 10 choose 4, which is 210.
    That is exactly your number.
    """)
}

test "the ways that break a limit are recognised at once, in billions of boxes" {
  asked =
    "check 3 distinct items into 4000000000 distinct boxes at most 1 answer 47999999992000000000"
  expect run(asked) == diagnosed("""
    The problem is to put 3 distinct items into 4,000,000,000 distinct boxes.
    Each box holds at most 1 item.
    Your answer of 47,999,999,992,000,000,000 is too low.
    The answer has 29 digits.
    The answer is 63,999,999,952,000,000,008,000,000,000 ways.
    I found 1 possible cause.
    You may have counted the ways that break a limit.
    Those must still be subtracted from all the ways.
    That method gives 64,000,000,000,000,000,000,000,000,000 minus 63,999,999,952,000,000,008,000,000,000, which is 47,999,999,992,000,000,000.
    That is exactly your number.
    """)
}

test "a student who divided by the orders of the boxes is told so" {
  asked = "check 10 identical items into 3 identical boxes answer 11"
  expect run(asked) == diagnosed("""
    The problem is to put 10 identical items into 3 identical boxes.
    Each box holds any number of items, or none.
    Your answer of 11 is too low.
    The answer is 14 ways.
    I found 1 possible cause.
    You may have divided by the orders of the boxes.
    That fails when two boxes are empty, or have the same contents.
    That method gives 66 divided by 6, which is 11.
    That is exactly your number.
    """)
}

test "a division is never rounded to fit an answer" {
  asked = "check 5 distinct items into 3 identical boxes answer 40"
  expect run(asked) == undiagnosed("""
    The problem is to put 5 distinct items into 3 identical boxes.
    Each box holds any number of items, or none.
    Your answer of 40 is too low.
    The answer is 41 ways.
    """)
}

test "a student who added nothing back is told so" {
  asked = "check 9 identical items into 4 distinct boxes at most 4 box 1 at least 1 answer 25"
  expect run(asked) == diagnosed("""
    The problem is to put 9 identical items into 4 distinct boxes.
    Box 1 holds from 1 to 4 items.
    Each remaining box holds at most 4 items.
    Your answer of 25 is too low.
    The answer is 70 ways.
    I found 1 possible cause.
    You may have subtracted the ways that break each box's limit, and added nothing back.
    A way that breaks two limits is then subtracted twice.
    That method gives 220 minus 195, which is 25.
    That is exactly your number.
    """)
}

test "a formula is read back just before the verdict" {
  asked = "check 5 identical items into 3 distinct boxes"
  formula = "7 choose 2"
  expect run("{asked} answer {formula}") == success("""
    The problem is to put 5 identical items into 3 distinct boxes.
    Each box holds any number of items, or none.
    Your formula is 7 choose 2, which is 21.
    Your answer of 21 is correct.
    """)
}

test "a wrong formula gets its cause" {
  asked = "check 5 identical items into 3 distinct boxes"
  formula = "3 to the power 5"
  expect run("{asked} answer {formula}") == diagnosed("""
    The problem is to put 5 identical items into 3 distinct boxes.
    Each box holds any number of items, or none.
    Your formula is 3 to the power 5, which is 243.
    Your answer of 243 is too high.
    The answer is 21 ways.
    I found 1 possible cause.
    You may have treated the items as distinct, but they are identical.
    In that version, you put 5 distinct items into 3 distinct boxes.
    Each box holds any number of items, or none.
    That version has 243 ways, which is exactly your number.
    """)
}

test "choosing more than there are gives 0, and is read back in Western digits" {
  asked = "check 5 identical items into 3 distinct boxes at most 1"
  formula = "٣ choose ٥"
  expect run("{asked} answer {formula}") == success("""
    The problem is to put 5 identical items into 3 distinct boxes.
    Each box holds at most 1 item.
    Your formula is 3 choose 5, which is 0.
    Your answer of 0 is correct.
    """)
}

fn expect_refused(formula: Str, reason: Str) {
  expect run("check 5 identical items into 3 distinct boxes answer {formula}") == refusal(reason)
}

test "a formula that is refused gets its reason, and nothing else is said" {
  expect_refused(
    "10001 factorial",
    "The number before the word factorial is too large.\nIt may be at most 10,000.",
  )
  expect_refused("21 divided by 2 choose 7", "I cannot check your formula.\nIt divides by 0.")
  expect_refused(
    "7 choose 2 times",
    "The request ends too soon.\nI expected the next number of your formula.",
  )
}

test "the warning about slow work comes before the formula" {
  expect run("check 2000 identical 2 distinct boxes answer 2001 choose 1") == success("""
    The problem is to put 2,000 identical items into 2 distinct boxes.
    Each box holds any number of items, or none.
    This problem is large, so it may take a while.
    To stop, press Control C.
    Your formula is 2,001 choose 1, which is 2,001.
    Your answer of 2,001 is correct.
    """)
}

test "a formula's numbers are read back with commas" {
  asked = "check 3 distinct items into 1500 distinct boxes at most 1"
  formula = "1,500 factorial divided by 1497 factorial"
  expect run("{asked} answer {formula}") == success("""
    The problem is to put 3 distinct items into 1,500 distinct boxes.
    Each box holds at most 1 item.
    Your formula is 1,500 factorial divided by 1,497 factorial, which is 3,368,253,000.
    Your answer of 3,368,253,000 is correct.
    """)
}

test "a formula that follows a wrong method is told so" {
  asked = "check 5 distinct items into 3 distinct boxes at least 1"
  formula = "5 factorial divided by 2 times 3 to the power 2"
  expect run("{asked} answer {formula}") == diagnosed("""
    The problem is to put 5 distinct items into 3 distinct boxes.
    Each box holds at least 1 item.
    Your formula is 5 factorial divided by 2 times 3 to the power 2, which is 540.
    Your answer of 540 is too high.
    The answer is 150 ways.
    I found 1 possible cause.
    You may have filled each minimum first, and then placed the rest freely.
    That counts some ways more than once.
    That method gives 60 times 9, which is 540.
    That is exactly your number.
    """)
}

test "help speaks of formulas straight after the word answer" {
  expect request.help.contains("""
    For check, end with the word answer and your number, such as answer 243.
    Your answer may also be a formula, such as answer 7 choose 2 times 3 factorial.
    """)
}

test "formulas are for the answer alone" {
  asked = each(
    "check 3 factorial identical items into 3 distinct boxes answer 28",
    "check 5 identical items into 3 distinct boxes at most 2 times 2 answer 18",
    "list 5 identical items into 3 distinct boxes first 3 factorial",
    "solve 5 identical items into 3 distinct boxes answer 7 choose 2",
  )
  expect request.parse(asked) fails words.Refusal { .. }
}

test "a formula gets the same verdict, causes and exit code as its value in digits" {
  for stated in ["5 identical 3 distinct boxes", "5 distinct 3 distinct boxes at least 1"] {
    for (formula, value) in [
      ("7 divided by 2 times 6", "21"),
      ("25 times 3 factorial", "150"),
      ("3 to the power 5", "243"),
      ("8 choose 3", "56"),
      ("60 times 9", "540"),
      ("7 factorial", "5,040"),
      ("2 choose 7", "0"),
    ] {
      plain = run("check {stated} answer {value}")
      read_back = "Your formula is {formula}, which is {value}."
      expect run("check {stated} answer {formula}") == CommandResult {
        ..plain,
        stdout: plain.stdout.replace("Your answer of", "{read_back}\nYour answer of"),
      }
    }
  }
}

test "a box that holds exactly its minimum is not blamed on thinking that it can't" {
  asked = "check 5 distinct items into 3 distinct boxes at least 1 answer 90"
  expect run(asked) == undiagnosed("""
    The problem is to put 5 distinct items into 3 distinct boxes.
    Each box holds at least 1 item.
    Your answer of 90 is too low.
    The answer is 150 ways.
    """)
}

test "a box that holds exactly its maximum is not blamed on thinking that it can't" {
  asked = "check 12 distinct items into 3 distinct boxes at most 4 answer 256410"
  expect run(asked) == undiagnosed("""
    The problem is to put 12 distinct items into 3 distinct boxes.
    Each box holds at most 4 items.
    Your answer of 256,410 is too high.
    The answer is 34,650 ways.
    """)
}

test "a limit with both bounds is not mixed up once it has lost one" {
  asked = "check 10 distinct items into 3 distinct boxes at least 1 at most 3 answer 12600"
  expect run(asked) == undiagnosed("""
    The problem is to put 10 distinct items into 3 distinct boxes.
    Each box holds from 1 to 3 items.
    Your answer of 12,600 is too high.
    The answer is 0 ways.
    """)
}

test "mixed-up words pair with the wrong kind of item" {
  asked = "check 5 identical items into 3 distinct boxes at least 2 answer 90"
  expect run(asked) == diagnosed("""
    The problem is to put 5 identical items into 3 distinct boxes.
    Each box holds at least 2 items.
    Your answer of 90 is too high.
    The answer is 0 ways.
    I found 1 possible cause.
    You may have treated the items as distinct, but they are identical.
    You may also have mixed up the words at least and at most.
    In that version, you put 5 distinct items into 3 distinct boxes.
    Each box holds at most 2 items.
    That version has 90 ways, which is exactly your number.
    """)
}

test "words that are not in the problem are not said to be mixed up" {
  asked = "check 8 identical items into 4 distinct boxes box 1 exactly 0 box 2 exactly 2 answer 28"
  expect run(asked) == undiagnosed("""
    The problem is to put 8 identical items into 4 distinct boxes.
    Box 1 holds exactly 0 items.
    Box 2 holds exactly 2 items.
    Each remaining box holds any number of items, or none.
    Your answer of 28 is too high.
    The answer is 7 ways.
    """)
}

test "at most 0 is read back as exactly 0, so a mix-up leaves it alone" {
  asked = "check 8 identical items into 4 distinct boxes box 1 at most 0 box 2 at least 2 answer 24"
  expect run(asked) == diagnosed("""
    The problem is to put 8 identical items into 4 distinct boxes.
    Box 1 holds exactly 0 items.
    Box 2 holds at least 2 items.
    Each remaining box holds any number of items, or none.
    Your answer of 24 is too low.
    The answer is 28 ways.
    I found 1 possible cause.
    You may have mixed up the words at least and at most.
    In that version, you put 8 identical items into 4 distinct boxes.
    Box 1 holds exactly 0 items.
    Box 2 holds at most 2 items.
    Each remaining box holds any number of items, or none.
    That version has 24 ways, which is exactly your number.
    """)
}

test "boxes that were taken as distinct can have the limit on just one of them" {
  asked = "check 6 distinct items into 3 identical boxes at least 1 answer 665"
  expect run(asked) == diagnosed("""
    The problem is to put 6 distinct items into 3 identical boxes.
    Each box holds at least 1 item.
    Your answer of 665 is too high.
    The answer is 90 ways.
    I found 1 possible cause.
    You may have treated the boxes as distinct, but they are identical.
    You may also have applied the limit to only one box.
    In that version, you put 6 distinct items into 3 distinct boxes.
    Box 1 holds at least 1 item.
    Each remaining box holds any number of items, or none.
    That version has 665 ways, which is exactly your number.
    """)
}

test "a version is read out once, however its limits could be worded" {
  asked = "check 5 identical items into 2 distinct boxes exactly 3 box 2 at least 0 answer 4"
  expect run(asked) == diagnosed("""
    The problem is to put 5 identical items into 2 distinct boxes.
    Box 2 holds at most 3 items.
    Each remaining box holds exactly 3 items.
    Your answer of 4 is too high.
    The answer is 1 way.
    I found 3 possible causes.
    Cause 1.
    You may have left out the minimum, and allowed empty boxes.
    You may also have let a box hold one item more than its maximum.
    In that version, you put 5 identical items into 2 distinct boxes.
    Each box holds at most 4 items.
    That version has 4 ways, which is exactly your number.
    Cause 2.
    You may have left out the minimum, and allowed empty boxes.
    You may also have applied the limit to only one box.
    In that version, you put 5 identical items into 2 distinct boxes.
    Box 1 holds at most 3 items.
    Each remaining box holds any number of items, or none.
    That version has 4 ways, which is exactly your number.
    Cause 3.
    You may have left out the maximum.
    You may also have let a box hold one item fewer than its minimum.
    In that version, you put 5 identical items into 2 distinct boxes.
    Box 2 holds any number of items.
    Each remaining box holds at least 2 items.
    That version has 4 ways, which is exactly your number.
    """)
}

test "a version with no boxes is read out once" {
  asked = "check 0 identical items into 2 distinct boxes box 1 exactly 0 answer 0"
  expect run(asked).stdout.count("you put 2 identical items into 0 distinct boxes") == 1
}
