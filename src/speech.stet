// Words for numbers, arithmetic, limits and problems, which every command's sentences share.
import big { Nat }
import ./problem { Limit, Problem }

// Commas make a screen reader say "million" and "thousand" in place of bare digits.
pub fn number(value: Nat) -> Text {
  claim result == decimal_with_commas(value.value())

  value.decimal().with_commas()
}

pub spec fn so_many_ways(count: Int) -> [u8] {
  decimal_with_commas(count) + if count == 1 { " way" } else { " ways" }
}

pub spec fn answer_sentence(count: Int) -> [u8] { "The answer is " + so_many_ways(count) + "." }

pub fn ways(count: Nat) -> Text {
  claim result == so_many_ways(count.value())

  if count.to_u64() == 1 { "1 way" } else { "{number(count)} ways" }
}

pub fn counted(count: Int, one: Str, many: Str) -> Text {
  "{count.with_commas()} {if count == 1 { one } else { many }}"
}

pub fn items(count: Int) -> Text { counted(count, "item", "items") }

pub fn boxes(count: Int) -> Text { counted(count, "box", "boxes") }

// The spoken number of an item, a box or a case, which the code counts from 0.
pub fn label(index: Int) -> Text { (index + 1).with_commas() }

pub fn factorial(n: Int) -> Text { "{n.with_commas()} factorial" }

pub fn choose(n: Int, k: Int) -> Text { "{n.with_commas()} choose {k.with_commas()}" }

pub fn power(base: Int, exponent: Int) -> Text {
  "{base.with_commas()} to the power {exponent.with_commas()}"
}

// What a box may hold, such as "at least 2 items".
pub fn allowance(limit: Limit) -> Text {
  match limit.most {
    none if limit.least == 0 => "any number of items"
    none => "at least {items(limit.least)}"
    some(most) if most == limit.least => "exactly {items(most)}"
    some(most) if limit.least == 0 => "at most {items(most)}"
    some(most) => "from {limit.least.with_commas()} to {items(most)}"
  }
}

pub fn limits(problem: Problem) -> List<Text> {
  var lines = problem.special.map(entry => "Box {label(entry.box)} holds {allowance(entry.limit)}.")
  if problem.usual_boxes() > 0 {
    subject = if problem.special.is_empty() { "Each box" } else { "Each remaining box" }
    ending = if problem.usual == Limit {} { ", or none" } else { "" }
    lines.push("{subject} holds {allowance(problem.usual)}{ending}.")
  }

  lines
}

pub fn items_into_boxes(problem: Problem) -> Text {
  item_kind = problem.item_kind.name
  box_kind = problem.box_kind.name
  all_items = counted(problem.items, "{item_kind} item", "{item_kind} items")
  all_boxes = counted(problem.boxes, "{box_kind} box", "{box_kind} boxes")
  "{all_items} into {all_boxes}"
}

// Reads the problem back, so that the student can hear whether it was understood.
pub fn statement(problem: Problem) -> List<Text> {
  var lines: List<Text> = ["The problem is to put {items_into_boxes(problem)}."]
  lines.append(limits(problem))
  lines
}

// Past the trillions, many screen readers spell a number out, and its size is hard to hear.
const most_named_digits = 15

pub fn answer(count: Nat) -> List<Text> {
  claim result.last() is some(line) and line == answer_sentence(count.value())

  var lines = List<Text>()
  digits = count.decimal().size
  if digits > most_named_digits { lines.push("The answer has {digits.with_commas()} digits.") }
  lines.push("The answer is {ways(count)}.")
  lines
}
