// The whole command, for the word list.
import server/scenarios
import ./command { run, success }

with scenarios

test "a full list says so, and keeps to a special box's limit" {
  asked = "list 4 identical items into 3 distinct boxes at most 3 box 2 exactly 1"
  expect run(asked) == success("""
    The problem is to put 4 identical items into 3 distinct boxes.
    Box 2 holds exactly 1 item.
    Each remaining box holds at most 3 items.
    The answer is 4 ways.
    Here is the full list, with 4 cases.
    Case 1. Box 1 holds 3 items. Box 2 holds 1 item. The other box is empty.
    Case 2. Box 1 holds 2 items. Box 2 holds 1 item. Box 3 holds 1 item.
    Case 3. Box 1 holds 1 item. Box 2 holds 1 item. Box 3 holds 2 items.
    Case 4. Box 2 holds 1 item. Box 3 holds 3 items. The other box is empty.
    That is the end of the full list.
    """)
}

test "a partial list says so, and how to hear more" {
  asked = "list 4 distinct items into 2 identical boxes at least 1 first 3"
  expect run(asked) == success("""
    The problem is to put 4 distinct items into 2 identical boxes.
    Each box holds at least 1 item.
    The answer is 7 ways.
    Here is a partial list, with 3 cases.
    Case 1. One box holds items 1, 2 and 3. Another holds item 4.
    Case 2. One box holds items 1, 2 and 4. Another holds item 3.
    Case 3. One box holds items 1 and 2. Another holds items 3 and 4.
    That is only 3 cases out of 7.
    To hear more, end your request with the word first and the number of cases you want.
    """)
}

test "list stops after 50 cases unless it's asked for more" {
  asked = "list 4 distinct items into 3 distinct boxes"
  expect run(asked).stdout.contains("\nThat is only 50 cases out of 81.\n")
  expect run("{asked} first 81").stdout.ends_with("That is the end of the full list.\n")
  expect run("{asked} first 0").exit_code == 2
  expect run("{asked} first 5 at most 2").exit_code == 2
}
