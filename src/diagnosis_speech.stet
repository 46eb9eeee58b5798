// Tells the student the verdict, and where the reasoning may have gone astray.
import big { Nat }
import ./arithmetic { Calculation }
import ./diagnosis { Causes, Suggestion }
import ./problem { Problem }
import ./solver { Counted, Solution }
import ./speech { number }
import ./ways { number_of_ways }
import ./wrong_method { Miscount, WrongMethod }

pub spec fn verdict_sentence(answer: Int, right: Int) -> [u8] {
  verdict = if answer > right { "too high" } else if answer < right { "too low" } else { "correct" }
  "Your answer of " + decimal_with_commas(answer) + " is " + verdict + "."
}

pub fn verdict(solution: Solution, answer: Nat) -> List<Text> {
  spec right = number_of_ways(solution.problem)
  claim result.first() is some(line) and line == verdict_sentence(answer.value(), right)
  claim answer.value() == right or any line in result { line == speech.answer_sentence(right) }

  order = answer.compare(solution.count)
  if order == 0 { return ["Your answer of {number(answer)} is correct."] }

  direction = if order > 0 { "high" } else { "low" }
  var lines: List<Text> = ["Your answer of {number(answer)} is too {direction}."]
  lines.append(speech.answer(solution.count))
  lines
}

pub fn causes(stated: Problem, found: Causes) -> List<Text> {
  claim every describe_version returned version {
    every line in version { result.has(line) }
  }

  claim every describe_miscount returned working {
    every line in working { result.has(line) }
  }

  if found.count() == 0 {
    return [
      "None of the altered assumptions that I tried gives your number.",
      "To compare your working with mine, use the command word steps.",
    ]
  }

  how_many = speech.counted(found.count(), "possible cause", "possible causes")
  var lines: List<Text> = ["I found {how_many}."]
  for index, suggestion in found.suggestions {
    if found.count() > 1 { lines.push("Cause {speech.label(index)}.") }
    lines.append(describe(stated, suggestion))
  }

  for index, miscount in found.miscounts {
    if found.count() > 1 {
      lines.push("Cause {speech.label(found.suggestions.size + index)}.")
    }

    lines.append(describe_miscount(miscount))
  }

  lines.push("Numbers can match by chance, so take this as a clue.")
  lines.push("To hear the right method, use the command word solve.")
  lines
}

fn describe(stated: Problem, suggestion: Suggestion) -> List<Text> {
  claim every describe_version returned version {
    every line in version { result.has(line) }
  }

  var lines = List<Text>()
  for index, slip in suggestion.slips {
    lines.push("You may {if index == 0 { "have" } else { "also have" }} {slip.phrase(stated)}.")
  }

  lines.append(describe_version(suggestion.altered))
  lines
}

fn describe_version(altered: Counted) -> List<Text> {
  // The problem that is read out, with its limits, is the one whose number of ways ends the
  // version.
  claim result.size >= 2
  claim result[0] == "In that version, you put {speech.items_into_boxes(altered.problem)}."
  claim result[1..result.size - 1] == speech.limits(altered.problem)
  claim result[result.size - 1]
    == "That version has "
      + speech.so_many_ways(number_of_ways(altered.problem))
      + ", which is exactly your number."

  var lines: List<Text> = ["In that version, you put {speech.items_into_boxes(altered.problem)}."]
  lines.append(speech.limits(altered.problem))
  lines.push("That version has {speech.ways(altered.count)}, which is exactly your number.")
  lines
}

pub fn describe_miscount(miscount: Miscount) -> List<Text> {
  // The calculation that is read out is the one whose outcome follows it.
  claim result.size == 4
  claim result[2]
    == "That method gives {in_words(miscount.calculation)}, which is "
      + decimal_with_commas(miscount.outcome.value())
      + "."

  [
    "You may have {mistake_in(miscount.method)}.",
    flaw_in(miscount.method),
    "That method gives {in_words(miscount.calculation)}, which is {number(miscount.outcome)}.",
    "That is exactly your number.",
  ]
}

table mistake_in(method: WrongMethod) -> Str {
  :minimums_first     => "filled each minimum first, and then placed the rest freely"
  :nothing_added_back => "subtracted the ways that break each box's limit, and added nothing back"
  :breaking_ways      => "counted the ways that break a limit"
  :bar_for_each_box   => "used one bar for each box"
  :order_inside_boxes => "counted the order inside each box"
  :times_box_orders   => "multiplied by the orders of the boxes"
  :over_box_orders    => "divided by the orders of the boxes"
}

const fails_for_like_boxes = "That fails when two boxes are empty, or have the same contents."

table flaw_in(method: WrongMethod) -> Str {
  :minimums_first     => "That counts some ways more than once."
  :nothing_added_back => "A way that breaks two limits is then subtracted twice."
  :breaking_ways      => "Those must still be subtracted from all the ways."
  :bar_for_each_box   => "Bars go between boxes, so you need one fewer."
  :order_inside_boxes => "That order does not matter."
  :times_box_orders   => fails_for_like_boxes
  :over_box_orders    => fails_for_like_boxes
}

fn in_words(calculation: Calculation) -> Text {
  match calculation {
    :times(first, second) => "{number(first)} times {number(second)}"
    :minus(first, second) => "{number(first)} minus {number(second)}"
    :divided_by(first, second) => "{number(first)} divided by {number(second)}"
    :choose(n, k) => speech.choose(n, k)
  }
}
