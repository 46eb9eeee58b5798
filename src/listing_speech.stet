// Reads a listing aloud. Each case is one line, so that an arrow key moves from case to case.
import ./cases
import ./listing { Listing }
import ./problem { Problem }
import ./solver { Solution }
import ./speech { counted, label }

const items_per_sentence = 8

pub fn speak(solution: Solution, listed: Listing, say: fn([Text])) {
  how_many = counted(listed.cases.size, "case", "cases")
  say(speech.answer(solution.count))
  if solution.count.is_zero() {
    say(["There are no cases to list.", "To hear why, use the command word solve."])
    return
  }

  say(["Here is {if listed.is_full { "the full" } else { "a partial" }} list, with {how_many}."])
  for index, case in listed.cases {
    say(["Case {label(index)}. {describe(solution.problem, case).join(" ")}"])
  }

  if listed.is_full {
    say(["That is the end of the full list."])
  } else {
    say([
      "That is only {how_many} out of {speech.number(solution.count)}.",
      "To hear more, end your request with the word first and the number of cases you want.",
    ])
  }
}

fn describe(problem: Problem, case: [Int]) -> List<Text> {
  var sentences = List<Text>(), used = 0
  match problem.item_kind {
    :identical => for box, size in case {
      if size == 0 { continue }
      sentences.push("{name_box(problem, box, used)} holds {speech.items(size)}.")
      used += 1
    }
    :distinct => for box, items in cases.groups(case) {
      if items.is_empty() { continue }
      sentences.append(name_items(name_box(problem, box, used), items))
      used += 1
    }
  }

  empty = problem.boxes - used
  if used == 0 {
    sentences.push("Nothing is placed.")
  } else if empty == 1 {
    sentences.push("The other box is empty.")
  } else if empty > 1 {
    sentences.push("The other {speech.boxes(empty)} are empty.")
  }

  sentences
}

fn name_box(problem: Problem, box: Int, named_before: Int) -> Text {
  match problem.box_kind {
    :distinct => "Box {label(box)}"
    :identical if named_before == 0 => "One box"
    :identical => "Another"
  }
}

fn name_items(subject: Str, items: [Int]) -> List<Text> {
  var sentences = List<Text>()
  for group in items.chunks(items_per_sentence) {
    var labels = group.map(label)
    last = labels.pop() else panic("a chunk is never empty")
    named = if labels.is_empty() { "item {last}" } else { "items {labels.join(", ")} and {last}" }
    sentences.push("{if sentences.is_empty() { subject } else { "It also" }} holds {named}.")
  }

  sentences
}
