// The whole command, for the words solve and steps.
import server/scenarios
import ./command { run, success }

with scenarios

test "solve reads the problem back, and then explains it" {
  expect run("solve 4 distinct items into 3 distinct boxes") == success("""
    The problem is to put 4 distinct items into 3 distinct boxes.
    Each box holds any number of items, or none.
    The answer is 81 ways.
    Here is the method.
    With no limits, use the product rule.
    The last item can go in any box, wherever the other items are.
    So multiply the number of boxes by the ways to place the other items.
    With no items to place, there is nothing to choose, and that is 1 way.
    Here is the main step.
    Consider 4 items in 3 boxes, with no limits.
    Place the last item.
    There are 3 choices for its box.
    That leaves 3 items in 3 boxes, with no limits.
    That simpler problem has 27 ways.
    3 times 27 is 81.
    This step gives 81 ways.
    As a formula, that is 3 to the power 4.
    So the answer is 81 ways.
    """)
}

test "solve reads five of many possibilities, and totals the others" {
  asked = "solve 12 distinct items into 2 distinct boxes at least 2"
  expect run(asked) == success("""
    The problem is to put 12 distinct items into 2 distinct boxes.
    Each box holds at least 2 items.
    The answer is 4,070 ways.
    Here is the method.
    While some box has a limit, fill the boxes one at a time.
    Take one box, and try each number of items that it may hold.
    The items are distinct, so count the choices of which items go in.
    Multiply by the ways to put the other items in the other boxes.
    Add those products.
    With only one box, all the items go in it, and that is 1 way.
    Skip any possibility that would break a limit.
    Here is the main step.
    Consider 12 items in 2 boxes, with at least 2 items per box.
    There are 9 possibilities.
    Possibility 1.
    The last box gets 2 items.
    The number of choices is 12 choose 2, which is 66.
    That leaves 10 items in 1 box, with at least 2 items per box.
    That simpler problem has 1 way.
    66 times 1 is 66.
    Possibility 2.
    The last box gets 3 items.
    The number of choices is 12 choose 3, which is 220.
    That leaves 9 items in 1 box, with at least 2 items per box.
    That simpler problem has 1 way.
    220 times 1 is 220.
    Add to the total so far. 66 plus 220 is 286.
    Possibility 3.
    The last box gets 4 items.
    The number of choices is 12 choose 4, which is 495.
    That leaves 8 items in 1 box, with at least 2 items per box.
    That simpler problem has 1 way.
    495 times 1 is 495.
    Add to the total so far. 286 plus 495 is 781.
    Possibility 4.
    The last box gets 5 items.
    The number of choices is 12 choose 5, which is 792.
    That leaves 7 items in 1 box, with at least 2 items per box.
    That simpler problem has 1 way.
    792 times 1 is 792.
    Add to the total so far. 781 plus 792 is 1,573.
    Possibility 5.
    The last box gets 6 items.
    The number of choices is 12 choose 6, which is 924.
    That leaves 6 items in 1 box, with at least 2 items per box.
    That simpler problem has 1 way.
    924 times 1 is 924.
    Add to the total so far. 1,573 plus 924 is 2,497.
    The other 4 possibilities follow the same pattern.
    Together they have 1,573 ways.
    Add to the total so far. 2,497 plus 1,573 is 4,070.
    This step gives 4,070 ways.
    So the answer is 4,070 ways.
    """)
}

test "steps works up from the simplest problem" {
  output = run("steps '٤ distinct items into ٣ distinct boxes'").stdout
  expect output.contains("The working has 5 steps.\nStep 1.\nConsider 0 items in 3 boxes")
  expect output.ends_with("So the answer is 81 ways.\n")
}

// The falling factorial, and the problems that are close to it.

const falling_factorial_method = """
  When the only limit is at most 1 item per box, use the falling factorial.
  The last item can go in any box, and then that box is full.
  So multiply the number of boxes by the ways to put the other items in the other boxes.
  """

test "the falling factorial ends with its formula" {
  asked = "solve 3 distinct items into 10 distinct boxes at most 1"
  expect run(asked) == success("""
    The problem is to put 3 distinct items into 10 distinct boxes.
    Each box holds at most 1 item.
    The answer is 720 ways.
    Here is the method.
    {falling_factorial_method}
    With no items to place, there is nothing to choose, and that is 1 way.
    Here is the main step.
    Consider 3 items in 10 boxes, with at most 1 item per box.
    Place the last item.
    There are 10 choices for its box.
    That leaves 2 items in 9 boxes, with at most 1 item per box.
    That simpler problem has 72 ways.
    10 times 72 is 720.
    This step gives 720 ways.
    As a formula, that is 10 factorial divided by 7 factorial.
    So the answer is 720 ways.
    """)
}

test "as many items as boxes make a plain factorial" {
  asked = "solve 4 distinct items into 4 distinct boxes at most 1"
  expect run(asked) == success("""
    The problem is to put 4 distinct items into 4 distinct boxes.
    Each box holds at most 1 item.
    The answer is 24 ways.
    Here is the method.
    {falling_factorial_method}
    With only one box, all the items go in it, and that is 1 way.
    Here is the main step.
    Consider 4 items in 4 boxes, with at most 1 item per box.
    Place the last item.
    There are 4 choices for its box.
    That leaves 3 items in 3 boxes, with at most 1 item per box.
    That simpler problem has 6 ways.
    4 times 6 is 24.
    This step gives 24 ways.
    As a formula, that is 4 factorial.
    So the answer is 24 ways.
    """)
}

test "three items in billions of boxes, at most 1 in each, need no warning" {
  asked = "solve 3 distinct items into 4000000000 distinct boxes at most 1"
  expect run(asked) == success("""
    The problem is to put 3 distinct items into 4,000,000,000 distinct boxes.
    Each box holds at most 1 item.
    The answer has 29 digits.
    The answer is 63,999,999,952,000,000,008,000,000,000 ways.
    Here is the method.
    {falling_factorial_method}
    With no items to place, there is nothing to choose, and that is 1 way.
    Here is the main step.
    Consider 3 items in 4,000,000,000 boxes, with at most 1 item per box.
    Place the last item.
    There are 4,000,000,000 choices for its box.
    That leaves 2 items in 3,999,999,999 boxes, with at most 1 item per box.
    That simpler problem has 15,999,999,988,000,000,002 ways.
    4,000,000,000 times 15,999,999,988,000,000,002 is 63,999,999,952,000,000,008,000,000,000.
    This step gives 63,999,999,952,000,000,008,000,000,000 ways.
    As a formula, that is 4,000,000,000 factorial divided by 3,999,999,997 factorial.
    So the answer is 63,999,999,952,000,000,008,000,000,000 ways.
    """)
}

test "three birthdays that all differ take four steps" {
  asked = "steps 3 distinct items into 365 distinct boxes at most 1"
  expect run(asked) == success("""
    The problem is to put 3 distinct items into 365 distinct boxes.
    Each box holds at most 1 item.
    The answer is 48,228,180 ways.
    Here is the method.
    {falling_factorial_method}
    With no items to place, there is nothing to choose, and that is 1 way.
    The working has 4 steps.
    Step 1.
    Consider 0 items in 362 boxes, with at most 1 item per box.
    There is nothing to place.
    This step gives 1 way.
    Step 2.
    Consider 1 item in 363 boxes, with at most 1 item per box.
    Place the last item.
    There are 363 choices for its box.
    That leaves 0 items in 362 boxes, with at most 1 item per box.
    That simpler problem has 1 way.
    363 times 1 is 363.
    This step gives 363 ways.
    Step 3.
    Consider 2 items in 364 boxes, with at most 1 item per box.
    Place the last item.
    There are 364 choices for its box.
    That leaves 1 item in 363 boxes, with at most 1 item per box.
    That simpler problem has 363 ways.
    364 times 363 is 132,132.
    This step gives 132,132 ways.
    Step 4.
    Consider 3 items in 365 boxes, with at most 1 item per box.
    Place the last item.
    There are 365 choices for its box.
    That leaves 2 items in 364 boxes, with at most 1 item per box.
    That simpler problem has 132,132 ways.
    365 times 132,132 is 48,228,180.
    This step gives 48,228,180 ways.
    So the answer is 48,228,180 ways.
    """)
}

test "as many items as boxes start from one box" {
  asked = "steps 3 distinct items into 3 distinct boxes at most 1"
  expect run(asked) == success("""
    The problem is to put 3 distinct items into 3 distinct boxes.
    Each box holds at most 1 item.
    The answer is 6 ways.
    Here is the method.
    {falling_factorial_method}
    With only one box, all the items go in it, and that is 1 way.
    The working has 3 steps.
    Step 1.
    Consider 1 item in 1 box, with at most 1 item per box.
    Everything goes in that box.
    This step gives 1 way.
    Step 2.
    Consider 2 items in 2 boxes, with at most 1 item per box.
    Place the last item.
    There are 2 choices for its box.
    That leaves 1 item in 1 box, with at most 1 item per box.
    That simpler problem has 1 way.
    2 times 1 is 2.
    This step gives 2 ways.
    Step 3.
    Consider 3 items in 3 boxes, with at most 1 item per box.
    Place the last item.
    There are 3 choices for its box.
    That leaves 2 items in 2 boxes, with at most 1 item per box.
    That simpler problem has 2 ways.
    3 times 2 is 6.
    This step gives 6 ways.
    So the answer is 6 ways.
    """)
}

test "a special box is filled before the falling factorial takes over" {
  asked = "solve 3 distinct items into 5 distinct boxes at most 1 box 2 at most 2"
  expect run(asked) == success("""
    The problem is to put 3 distinct items into 5 distinct boxes.
    Box 2 holds at most 2 items.
    Each remaining box holds at most 1 item.
    The answer is 72 ways.
    Here is the method.
    While some box has a limit, fill the boxes one at a time.
    Take one box, and try each number of items that it may hold.
    The items are distinct, so count the choices of which items go in.
    Multiply by the ways to put the other items in the other boxes.
    Add those products.
    {falling_factorial_method}
    With no items to place, there is nothing to choose, and that is 1 way.
    Skip any possibility that would break a limit.
    Here is the main step.
    Consider 3 items in 5 boxes, with limits that differ.
    Box 2 holds at most 2 items.
    Each remaining box holds at most 1 item.
    There are 3 possibilities.
    Possibility 1.
    Box 2 gets 0 items.
    That leaves 3 items in 4 boxes, with at most 1 item per box.
    That simpler problem has 24 ways.
    Possibility 2.
    Box 2 gets 1 item.
    The number of choices is 3 choose 1, which is 3.
    That leaves 2 items in 4 boxes, with at most 1 item per box.
    That simpler problem has 12 ways.
    3 times 12 is 36.
    Add to the total so far. 24 plus 36 is 60.
    Possibility 3.
    Box 2 gets 2 items.
    The number of choices is 3 choose 2, which is 3.
    That leaves 1 item in 4 boxes, with at most 1 item per box.
    That simpler problem has 4 ways.
    3 times 4 is 12.
    Add to the total so far. 60 plus 12 is 72.
    This step gives 72 ways.
    So the answer is 72 ways.
    """)
}

test "exactly 1 in each box is still filled a box at a time" {
  asked = "solve 4 distinct items into 4 distinct boxes exactly 1"
  expect run(asked) == success("""
    The problem is to put 4 distinct items into 4 distinct boxes.
    Each box holds exactly 1 item.
    The answer is 24 ways.
    Here is the method.
    While some box has a limit, fill the boxes one at a time.
    Take one box, and try each number of items that it may hold.
    The items are distinct, so count the choices of which items go in.
    Multiply by the ways to put the other items in the other boxes.
    Add those products.
    With only one box, all the items go in it, and that is 1 way.
    Skip any possibility that would break a limit.
    Here is the main step.
    Consider 4 items in 4 boxes, with exactly 1 item per box.
    There is only one possibility.
    The last box gets 1 item.
    The number of choices is 4 choose 1, which is 4.
    That leaves 3 items in 3 boxes, with exactly 1 item per box.
    That simpler problem has 6 ways.
    4 times 6 is 24.
    This step gives 24 ways.
    So the answer is 24 ways.
    """)
}
