import ./listener { value }
import ./model { plain }

fn heard(stated: Problem, wanted: problem.Count) -> List<Text> {
  solution = solver.solve(stated)
  var lines = List<Text>()
  speak(solution, listing.list(solution, wanted), more => lines.extend(more))
  lines
}

test "a full listing has one case for each way, and no two sound the same" {
  for small in model.small_problems(5, 3) {
    lines = heard(small, 1_000)
    listener.expect_speakable(lines)

    spoken = lines.filter(line => line.starts_with("Case "))
    different = Set.of(spoken.map(line => "{line.cut('.').1 else ""}"))
    expect spoken.size == different.size and spoken.size == model.all_ways(small).size
  }
}

// Rebuilds a case from its line. The boxes that are said to be empty have to be just the rest.
fn picture_in(stated: Problem, line: Str) -> model.Picture {
  var picture = List.filled(stated.boxes, List<Int>()), box = 0, empty = 0
  for sentence in line.split_text(". ").list()[1..] {
    (subject, contents) = sentence.cut_text(" holds ")
    match (listener.words_of(subject), stated.box_kind) {
      (["Box", number], :distinct) => box = value(number) - 1
      (["One", "box"], :identical) => box = 0
      (["Another"], :identical) => box += 1
      (["It", "also"], _) => {}
      (["Nothing", "is", "placed"], _) => empty = stated.boxes
      (["The", "other", "box", "is", "empty"], _) => empty = 1
      (["The", "other", number, "boxes", "are", "empty"], _) => empty = value(number)
      else => panic("the listener doesn't know this sentence")
    }

    if contents is some(words) {
      picture[box].append(items_in(stated, listener.words_of(words)))
    }
  }

  expect picture.count(items => items.is_empty()) == empty
  model.blurred(stated, picture)
}

fn items_in(stated: Problem, words: [Str]) -> List<Int> {
  match stated.item_kind {
    :identical => List.filled(value(words[0]), 0)
    :distinct => words[1..].filter(word => word != "and").map(word => value(word) - 1)
  }
}

test "the cases that are heard are just those that trying everything finds" {
  crowded = [plain(10, :distinct, 2, :identical), plain(10, :identical, 2, :distinct)]
  for stated in model.small_problems(5, 3) + crowded {
    spoken = heard(stated, 1_000).filter(line => line.starts_with("Case "))
    expect every index, line in spoken { line.starts_with("Case {index + 1}. ") }
    expect spoken.map(line => picture_in(stated, line)).sorted()
      == model.all_ways(stated).keys().sorted()
  }
}

test "identical boxes aren't given numbers" {
  expect heard(plain(3, :distinct, 3, :identical), 5) == [
    "The answer is 5 ways.",
    "Here is the full list, with 5 cases.",
    "Case 1. One box holds items 1, 2 and 3. The other 2 boxes are empty.",
    "Case 2. One box holds items 1 and 2. Another holds item 3. The other box is empty.",
    "Case 3. One box holds items 1 and 3. Another holds item 2. The other box is empty.",
    "Case 4. One box holds item 1. Another holds items 2 and 3. The other box is empty.",
    "Case 5. One box holds item 1. Another holds item 2. Another holds item 3.",
    "That is the end of the full list.",
  ]
}

test "a partial listing says so at its start and its end" {
  expect heard(plain(3, :identical, 2, :distinct, least: 1), 1) == [
    "The answer is 2 ways.",
    "Here is a partial list, with 1 case.",
    "Case 1. Box 1 holds 2 items. Box 2 holds 1 item.",
    "That is only 1 case out of 2.",
    "To hear more, end your request with the word first and the number of cases you want.",
  ]
}

test "a crowded box takes several short sentences" {
  expect heard(plain(10, :distinct, 1, :distinct), 1)[2]
    == "Case 1. Box 1 holds items 1, 2, 3, 4, 5, 6, 7 and 8. It also holds items 9 and 10."
}

test "billions of empty boxes cost nothing" {
  billions = 4_000_000_000
  expect heard(plain(3, :identical, billions, :identical), 50)[1..] == [
    "Here is the full list, with 3 cases.",
    "Case 1. One box holds 3 items. The other 3,999,999,999 boxes are empty.",
    "Case 2. One box holds 2 items. Another holds 1 item. The other 3,999,999,998 boxes are empty.",
    "Case 3. One box holds 1 item. Another holds 1 item. Another holds 1 item. The other 3,999,999,997 boxes are empty.",
    "That is the end of the full list.",
  ]

  expect heard(plain(3, :distinct, billions, :identical), 50)[1]
    == "Here is the full list, with 5 cases."
  expect heard(plain(2, :distinct, billions, :distinct), 50)[52]
    == "Case 50. Box 1 holds item 1. Box 50 holds item 2. The other 3,999,999,998 boxes are empty."
  expect heard(plain(0, :identical, billions, :distinct), billions)[2]
    == "Case 1. Nothing is placed."
}

test "billions of identical items in a box cost nothing" {
  expect heard(plain(4_000_000_000, :identical, 1, :distinct), 50)[2]
    == "Case 1. Box 1 holds 4,000,000,000 items."
}
