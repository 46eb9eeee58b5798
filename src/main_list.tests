// The whole command, for the word list.
import server/scenarios
import ./command { run }

with scenarios

test "list stops after 50 cases unless it's asked for more" {
  asked = "list 4 distinct items into 3 distinct boxes"
  expect run(asked).stdout.contains("\nThat is only 50 cases out of 81.\n")
  expect run("{asked} first 81").stdout.ends_with("That is the end of the full list.\n")
  expect run("{asked} first 0").exit_code == 2
  expect run("{asked} first 5 at most 2").exit_code == 2
}
