// Why checking a listing without its empty boxes is enough.
part of listing

spec fn is_narrowing(narrow: Problem, wide: Problem) -> Bool {
  narrow.items == wide.items
    and narrow.item_kind == wide.item_kind
    and narrow.box_kind == wide.box_kind
    and narrow.usual == wide.usual
    and narrow.special == wide.special
    and (narrow.boxes == wide.boxes or (narrow.boxes < wide.boxes and wide.usual.least == 0))
}

proof fn cases_widen(narrow: Problem, wide: Problem, found: [Case]) {
  require is_narrowing(narrow, wide), every case in found { is_way(narrow, case) }
  require every i in 0..found.size {
    every j in 0..i { not are_same(narrow, found[i], found[j]) }
  }

  claim every case in found { is_way(wide, in_full(wide, case)) }

  claim every i in 0..found.size {
    every j in 0..i {
      not are_same(wide, in_full(wide, found[i]), in_full(wide, found[j]))
    }
  } by {
    difference_widens(narrow, wide, found[i], found[j])
  }
}

proof fn difference_widens(narrow: Problem, wide: Problem, a: [Int], b: [Int]) {
  require is_narrowing(narrow, wide), a.size == b.size, not are_same(narrow, a, b)
  claim not are_same(wide, in_full(wide, a), in_full(wide, b))
}
