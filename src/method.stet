// Each recurrence in words, with one short sentence on each line.
import ./problem { Problem }
import ./recurrence { Rule }

const maximum_drops = "Any maximum drops by what its box was given."
const maximum_is_lowered = "Removing those items lowers the maximum by one."

pub fn describe(rule: Rule, stated: Problem) -> List<Text> {
  sentences(rule).filter(line => {
    stated.has_maximum() or (line != maximum_drops and line != maximum_is_lowered)
  })
}

fn sentences(rule: Rule) -> List<Text> {
  match rule {
    :impossible => ["Check whether the items can fit the boxes at all."]
    :set_aside => [
      "First give each box its minimum.",
      "The items are identical, so there is only one way to do that.",
      maximum_drops,
      "Then share out the items that are left.",
    ]
    :choose_size => [
      "While some box has a limit, fill the boxes one at a time.",
      "Take one box, and try each number of items that it may hold.",
      "The items are identical, so only that number matters.",
      "For each number, count the ways to put the other items in the other boxes.",
      "Add those counts.",
    ]
    :choose_contents => [
      "While some box has a limit, fill the boxes one at a time.",
      "Take one box, and try each number of items that it may hold.",
      "The items are distinct, so count the choices of which items go in.",
      "Multiply by the ways to put the other items in the other boxes.",
      "Add those products.",
    ]
    :boxes_used => [
      "The boxes are identical, so it does not matter which ones stay empty.",
      "Try each number of boxes that could be in use.",
      "For each number, count the ways with none of those boxes empty.",
      "Add those counts.",
    ]
    :product => [
      "With no limits, use the product rule.",
      "The last item can go in any box, wherever the other items are.",
      "So multiply the number of boxes by the ways to place the other items.",
    ]
    :falling_factorial => [
      "When the only limit is at most 1 item per box, use the falling factorial.",
      "The last item can go in any box, and then that box is full.",
      "So multiply the number of boxes by the ways to put the other items in the other boxes.",
    ]
    :onto => [
      "When the only limit is that no box is empty, use the recurrence for onto functions.",
      "The last item is either alone or sharing a box.",
      "If it is alone, the other items must fill the other boxes.",
      "If it is sharing, the other items must fill all the boxes.",
      "Either way its box can be any box, so multiply each count by the number of boxes.",
      "Add the two products.",
    ]
    :pascal => [
      "With no limits, use Pascal's recurrence.",
      "The last box is either empty or not.",
      "If it is empty, remove that box and count again.",
      "If it is not empty, remove one item from it and count again.",
      "Add the two counts.",
    ]
    :stirling => [
      "With no box empty, use the recurrence for Stirling numbers of the second kind.",
      "The last item is either alone or sharing a box.",
      "If it is alone, the other items must fill the other boxes.",
      "If it is sharing, the other items must fill all the boxes.",
      "Those boxes now differ by their contents, so multiply this second count by the number of boxes.",
      "Add the two results.",
    ]
    :companions => [
      "The boxes are identical, so pick out a box by an item inside it.",
      "Take the box with the last item, and try each number of companions for that item.",
      "Count the choices of which items those companions are.",
      "Multiply by the ways to put the other items in the other boxes.",
      "Add those products.",
    ]
    :partition => [
      "Items and boxes are both identical, so use the recurrence for integer partitions.",
      "Either some box is empty, or no box is.",
      "If some box is empty, remove one empty box and count again.",
      "If no box is empty, remove one item from every box and count again.",
      maximum_is_lowered,
      "Add the two counts.",
    ]
    :spare_boxes => [
      "When there are more boxes than items, the spare boxes must stay empty.",
      "The boxes are identical, so removing the spares does not change the count.",
    ]
    :one_box => ["With only one box, all the items go in it, and that is 1 way."]
    :no_items => ["With no items to place, there is nothing to choose, and that is 1 way."]
  }
}
