// The whole command, on each wrong method in README.md's order.
import server/scenarios
import ./command { diagnosed, run, undiagnosed }

with scenarios

test "a student who filled each minimum first is told so" {
  asked = "check 5 distinct items into 3 distinct boxes at least 1 answer 540"
  expect run(asked) == diagnosed("""
    The problem is to put 5 distinct items into 3 distinct boxes.
    Each box holds at least 1 item.
    Your answer of 540 is too high.
    The answer is 150 ways.
    I found 1 possible cause.
    You may have filled each minimum first, and then placed the rest freely.
    That counts some ways more than once.
    That method gives 60 times 9, which is 540.
    That is exactly your number.
    """)
}

test "a student who added nothing back is told so" {
  asked = "check 9 identical items into 4 distinct boxes at most 4 box 1 at least 1 answer 25"
  expect run(asked) == diagnosed("""
    The problem is to put 9 identical items into 4 distinct boxes.
    Box 1 holds from 1 to 4 items.
    Each remaining box holds at most 4 items.
    Your answer of 25 is too low.
    The answer is 70 ways.
    I found 1 possible cause.
    You may have subtracted the ways that break each box's limit, and added nothing back.
    A way that breaks two limits is then subtracted twice.
    That method gives 220 minus 195, which is 25.
    That is exactly your number.
    """)
}

test "a student who counted the ways that break a limit is told so, with identical boxes" {
  asked = "check 6 distinct items into 3 identical boxes at least 2 answer 107"
  expect run(asked) == diagnosed("""
    The problem is to put 6 distinct items into 3 identical boxes.
    Each box holds at least 2 items.
    Your answer of 107 is too high.
    The answer is 15 ways.
    I found 1 possible cause.
    You may have counted the ways that break a limit.
    Those must still be subtracted from all the ways.
    That method gives 122 minus 15, which is 107.
    That is exactly your number.
    """)
}

test "the ways that break a limit are recognised at once, in billions of boxes" {
  asked =
    "check 3 distinct items into 4000000000 distinct boxes at most 1 answer 47999999992000000000"
  expect run(asked) == diagnosed("""
    The problem is to put 3 distinct items into 4,000,000,000 distinct boxes.
    Each box holds at most 1 item.
    Your answer of 47,999,999,992,000,000,000 is too low.
    The answer has 29 digits.
    The answer is 63,999,999,952,000,000,008,000,000,000 ways.
    I found 1 possible cause.
    You may have counted the ways that break a limit.
    Those must still be subtracted from all the ways.
    That method gives 64,000,000,000,000,000,000,000,000,000 minus 63,999,999,952,000,000,008,000,000,000, which is 47,999,999,992,000,000,000.
    That is exactly your number.
    """)
}

test "a student who used one bar for each box is told so" {
  asked = "check 10 identical items into 4 distinct boxes at least 1 answer 210"
  expect run(asked) == diagnosed("""
    The problem is to put 10 identical items into 4 distinct boxes.
    Each box holds at least 1 item.
    Your answer of 210 is too high.
    The answer is 84 ways.
    I found 1 possible cause.
    You may have used one bar for each box.
    Bars go between boxes, so you need one fewer.
    That method gives 10 choose 4, which is 210.
    That is exactly your number.
    """)
}

test "a student who counted the order inside each box is told so" {
  asked = "check 5 distinct items into 3 distinct boxes at most 3 answer 1440"
  expect run(asked) == diagnosed("""
    The problem is to put 5 distinct items into 3 distinct boxes.
    Each box holds at most 3 items.
    Your answer of 1,440 is too high.
    The answer is 210 ways.
    I found 1 possible cause.
    You may have counted the order inside each box.
    That order does not matter.
    That method gives 120 times 12, which is 1,440.
    That is exactly your number.
    """)
}

test "a wrong method is numbered after the altered assumptions" {
  asked = "check 4 identical items into 4 distinct boxes at least 1 answer 24"
  expect run(asked) == diagnosed("""
    The problem is to put 4 identical items into 4 distinct boxes.
    Each box holds at least 1 item.
    Your answer of 24 is too high.
    The answer is 1 way.
    I found 2 possible causes.
    Cause 1.
    You may have treated the items as distinct, but they are identical.
    In that version, you put 4 distinct items into 4 distinct boxes.
    Each box holds at least 1 item.
    That version has 24 ways, which is exactly your number.
    Cause 2.
    You may have multiplied by the orders of the boxes.
    That fails when two boxes are empty, or have the same contents.
    That method gives 1 times 24, which is 24.
    That is exactly your number.
    """)
}

test "a student who divided by the orders of the boxes is told so" {
  asked = "check 10 identical items into 3 identical boxes answer 11"
  expect run(asked) == diagnosed("""
    The problem is to put 10 identical items into 3 identical boxes.
    Each box holds any number of items, or none.
    Your answer of 11 is too low.
    The answer is 14 ways.
    I found 1 possible cause.
    You may have divided by the orders of the boxes.
    That fails when two boxes are empty, or have the same contents.
    That method gives 66 divided by 6, which is 11.
    That is exactly your number.
    """)
}

test "a division is never rounded to fit an answer" {
  asked = "check 5 distinct items into 3 identical boxes answer 40"
  expect run(asked) == undiagnosed("""
    The problem is to put 5 distinct items into 3 identical boxes.
    Each box holds any number of items, or none.
    Your answer of 40 is too low.
    The answer is 41 ways.
    """)
}
