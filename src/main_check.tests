// The whole command, for the word check: its verdict, and the altered assumptions that it names.
import server/scenarios
import ./command { diagnosed, run, success, undiagnosed }

with scenarios

test "check gives a verdict, and a cause only if one fits" {
  asked = "check 5 identical items into 3 distinct boxes"
  expect run("{asked} answer ٢١") == success("""
    The problem is to put 5 identical items into 3 distinct boxes.
    Each box holds any number of items, or none.
    Your answer of 21 is correct.
    """)

  expect run("{asked} answer 243") == diagnosed("""
    The problem is to put 5 identical items into 3 distinct boxes.
    Each box holds any number of items, or none.
    Your answer of 243 is too high.
    The answer is 21 ways.
    I found 1 possible cause.
    You may have treated the items as distinct, but they are identical.
    In that version, you put 5 distinct items into 3 distinct boxes.
    Each box holds any number of items, or none.
    That version has 243 ways, which is exactly your number.
    """)

  unexplained = run("{asked} answer 20")
  expect unexplained.exit_code == 1 and not unexplained.stdout.contains("You may")
  expect unexplained.stdout.contains("too low.\nThe answer is 21 ways.\nNone of the altered")
}

test "a student who allowed one item per box is told so, even with a million boxes" {
  asked = "check 3 distinct items into 1000000 distinct boxes answer 999997000002000000"
  expect run(asked) == diagnosed("""
    The problem is to put 3 distinct items into 1,000,000 distinct boxes.
    Each box holds any number of items, or none.
    Your answer of 999,997,000,002,000,000 is too low.
    The answer has 19 digits.
    The answer is 1,000,000,000,000,000,000 ways.
    I found 1 possible cause.
    You may have assumed that no box can hold more than one item.
    In that version, you put 3 distinct items into 1,000,000 distinct boxes.
    Each box holds at most 1 item.
    That version has 999,997,000,002,000,000 ways, which is exactly your number.
    """)
}

// Mixing up "at least" and "at most", alone and in a pair.

test "words that are not in the problem are not said to be mixed up" {
  asked = "check 8 identical items into 4 distinct boxes box 1 exactly 0 box 2 exactly 2 answer 28"
  expect run(asked) == undiagnosed("""
    The problem is to put 8 identical items into 4 distinct boxes.
    Box 1 holds exactly 0 items.
    Box 2 holds exactly 2 items.
    Each remaining box holds any number of items, or none.
    Your answer of 28 is too high.
    The answer is 7 ways.
    """)
}

test "at most 0 is read back as exactly 0, so a mix-up leaves it alone" {
  asked = "check 8 identical items into 4 distinct boxes box 1 at most 0 box 2 at least 2 answer 24"
  expect run(asked) == diagnosed("""
    The problem is to put 8 identical items into 4 distinct boxes.
    Box 1 holds exactly 0 items.
    Box 2 holds at least 2 items.
    Each remaining box holds any number of items, or none.
    Your answer of 24 is too low.
    The answer is 28 ways.
    I found 1 possible cause.
    You may have mixed up the words at least and at most.
    In that version, you put 8 identical items into 4 distinct boxes.
    Box 1 holds exactly 0 items.
    Box 2 holds at most 2 items.
    Each remaining box holds any number of items, or none.
    That version has 24 ways, which is exactly your number.
    """)
}

test "mixed-up words pair with the wrong kind of item" {
  asked = "check 5 identical items into 3 distinct boxes at least 2 answer 90"
  expect run(asked) == diagnosed("""
    The problem is to put 5 identical items into 3 distinct boxes.
    Each box holds at least 2 items.
    Your answer of 90 is too high.
    The answer is 0 ways.
    I found 1 possible cause.
    You may have treated the items as distinct, but they are identical.
    You may also have mixed up the words at least and at most.
    In that version, you put 5 distinct items into 3 distinct boxes.
    Each box holds at most 2 items.
    That version has 90 ways, which is exactly your number.
    """)
}

test "a box that holds exactly its minimum is not blamed on thinking that it can't" {
  asked = "check 5 distinct items into 3 distinct boxes at least 1 answer 90"
  expect run(asked) == undiagnosed("""
    The problem is to put 5 distinct items into 3 distinct boxes.
    Each box holds at least 1 item.
    Your answer of 90 is too low.
    The answer is 150 ways.
    """)
}

test "a box that holds exactly its maximum is not blamed on thinking that it can't" {
  asked = "check 12 distinct items into 3 distinct boxes at most 4 answer 256410"
  expect run(asked) == undiagnosed("""
    The problem is to put 12 distinct items into 3 distinct boxes.
    Each box holds at most 4 items.
    Your answer of 256,410 is too high.
    The answer is 34,650 ways.
    """)
}

test "a limit with both bounds is not mixed up once it has lost one" {
  asked = "check 10 distinct items into 3 distinct boxes at least 1 at most 3 answer 12600"
  expect run(asked) == undiagnosed("""
    The problem is to put 10 distinct items into 3 distinct boxes.
    Each box holds from 1 to 3 items.
    Your answer of 12,600 is too high.
    The answer is 0 ways.
    """)
}

// Other pairs, and versions that several causes lead to.

test "one box's limit is spread and then misread, where the general one can't be" {
  asked = "check 10 identical items into 3 distinct boxes exactly 2 box 1 at most 6 answer 12"
  expect run(asked) == diagnosed("""
    The problem is to put 10 identical items into 3 distinct boxes.
    Box 1 holds from 2 to 6 items.
    Each remaining box holds exactly 2 items.
    Your answer of 12 is too high.
    The answer is 1 way.
    I found 1 possible cause.
    You may have applied one box's limit to every box.
    You may also have thought that a box cannot hold exactly its maximum.
    In that version, you put 10 identical items into 3 distinct boxes.
    Each box holds from 2 to 5 items.
    That version has 12 ways, which is exactly your number.
    """)
}

test "boxes that were taken as distinct can have the limit on just one of them" {
  asked = "check 6 distinct items into 3 identical boxes at least 1 answer 665"
  expect run(asked) == diagnosed("""
    The problem is to put 6 distinct items into 3 identical boxes.
    Each box holds at least 1 item.
    Your answer of 665 is too high.
    The answer is 90 ways.
    I found 1 possible cause.
    You may have treated the boxes as distinct, but they are identical.
    You may also have applied the limit to only one box.
    In that version, you put 6 distinct items into 3 distinct boxes.
    Box 1 holds at least 1 item.
    Each remaining box holds any number of items, or none.
    That version has 665 ways, which is exactly your number.
    """)
}

test "a version is read out once, however its limits could be worded" {
  asked = "check 5 identical items into 2 distinct boxes exactly 3 box 2 at least 0 answer 4"
  expect run(asked) == diagnosed("""
    The problem is to put 5 identical items into 2 distinct boxes.
    Box 2 holds at most 3 items.
    Each remaining box holds exactly 3 items.
    Your answer of 4 is too high.
    The answer is 1 way.
    I found 3 possible causes.
    Cause 1.
    You may have left out the minimum, and allowed empty boxes.
    You may also have let a box hold one item more than its maximum.
    In that version, you put 5 identical items into 2 distinct boxes.
    Each box holds at most 4 items.
    That version has 4 ways, which is exactly your number.
    Cause 2.
    You may have left out the minimum, and allowed empty boxes.
    You may also have applied the limit to only one box.
    In that version, you put 5 identical items into 2 distinct boxes.
    Box 1 holds at most 3 items.
    Each remaining box holds any number of items, or none.
    That version has 4 ways, which is exactly your number.
    Cause 3.
    You may have left out the maximum.
    You may also have let a box hold one item fewer than its minimum.
    In that version, you put 5 identical items into 2 distinct boxes.
    Box 2 holds any number of items.
    Each remaining box holds at least 2 items.
    That version has 4 ways, which is exactly your number.
    """)
}

test "a version with no boxes is read out once" {
  asked = "check 0 identical items into 2 distinct boxes box 1 exactly 0 answer 0"
  expect run(asked).stdout.count("you put 2 identical items into 0 distinct boxes") == 1
}
