// A slow model of the slips, which goes by their words and by the rules in NOTES.md. It takes the
// words and each slip's topic from the real code, but never its way of applying or pairing slips.
import ./listener
import ./model { Meaning }
import ./problem { Limit, Problem }
import ./slip { Slip }
import ./speech

// With no boxes, no limit is heard for a slip to alter.
pub fn requests() -> List<Problem> {
  model.small_requests(4, 3).filter(each => each.boxes > 0)
    + model.requests_with_own_limits()
    + model.requests_with_one_special_box()
}

// Swaps the two words in what is read back.
fn mixed_up(limit: Limit) -> Limit {
  read_back = speech.allowance(limit)
  listener.limit_in(listener.words_of(read_back).map(word => match word {
    "least" => "most"
    "most" => "least"
    else => word
  }))
}

// What a box's limit becomes, going by the words of a slip. It's none if they make no sense there.
fn mistaken_limit(limit: Limit, phrase: Str) -> Limit? {
  var least: Int = limit.least, most: Int? = limit.most
  match phrase {
    "left out the minimum, and allowed empty boxes." => least = 0
    "left out the maximum." => most = none
    "let a box hold one item fewer than its minimum." => least = max(least - 1, 0)
    "let a box hold one item more than its maximum." => most = most.map(size => size + 1)
    "thought that a box cannot hold exactly its minimum." => if least > 0 { least += 1 }
    "thought that a box cannot hold exactly its maximum." => most = most.map(size => size - 1)
    "assumed that no box can be empty." => least = max(least, 1)
    "assumed that no box can hold more than one item." => most = min(most else 1, 1)
    "mixed up the words at least and at most." => return mixed_up(limit)
    else => panic("the listener doesn't know this slip")
  }

  if least <= (most else least) { Limit { least, most } } else { none }
}

// What a problem becomes, going by the words of a slip. They don't say which box is "one box".
pub fn mistaken(before: Meaning, phrase: Str, one_box: Int) -> Meaning? {
  var after = before
  boxes = before.limits.size
  match phrase {
    "treated the items as distinct, but they are identical." if before.item_kind == :identical =>
      after.item_kind = :distinct
    "treated the items as identical, but they are distinct." if before.item_kind == :distinct =>
      after.item_kind = :identical
    "treated the boxes as distinct, but they are identical." if before.box_kind == :identical =>
      after.box_kind = :distinct
    "treated the boxes as identical, but they are distinct." if before.box_kind == :distinct =>
      after.box_kind = :identical
    "swapped the number of items with the number of boxes." => {
      after.items = boxes
      after.limits = List.filled(before.items, before.limits[0])
    }
    "applied one box's limit to every box." =>
      after.limits = List.filled(boxes, try before.limits.get(one_box))
    "applied the limit to only one box." => for box in 0..boxes {
      if box != one_box { after.limits[box] = Limit {} }
    }
    "assumed that every box gets the same number of items." => {
      share = before.items / boxes
      after.limits = List.filled(boxes, Limit { least: share, most: share })
    }
    else => for edit limit in after.limits { limit = try mistaken_limit(limit, phrase) }
  }

  after
}

// Each limit of a version, after the stated limit that the student took it from.
fn limits_taken(
  stated: Meaning,
  phrases: [Text],
  version: Meaning,
  one_box: Int,
) -> List<(Limit, Limit)> {
  is_spread = phrases.has("applied one box's limit to every box.")
    or version.limits.size != stated.limits.size

  var taken = List<(Limit, Limit)>()
  for box, limit in version.limits {
    if box == one_box or not phrases.has("applied the limit to only one box.") {
      taken.push((stated.limits[if is_spread { one_box } else { box }], limit))
    }
  }

  taken
}

// Each slip says what the student believed. The version has to bear that out, after both of a pair.
fn agree_with(stated: Meaning, phrases: [Text], version: Meaning, one_box: Int) -> Bool {
  limits = version.limits
  taken = limits_taken(stated, phrases, version, one_box)
  phrases.all(phrase => match phrase {
    "left out the minimum, and allowed empty boxes." => limits.all(each => each.least == 0)
    "left out the maximum." => limits.all(each => each.most is none)
    "let a box hold one item fewer than its minimum." =>
      taken.all(((given, used)) => used.least == max(given.least - 1, 0))
    "let a box hold one item more than its maximum." =>
      taken.all(((given, used)) => used.most == given.most.map(most => most + 1))
    "thought that a box cannot hold exactly its minimum." =>
      taken.all(((given, used)) => given.least == 0 or used.least > given.least)
    "thought that a box cannot hold exactly its maximum." =>
      taken.all(((given, used)) => used.most == given.most.map(most => most - 1))
    "mixed up the words at least and at most." =>
      taken.all(((given, used)) => used == mistaken_limit(given, phrase))
    "assumed that no box can be empty." => limits.all(each => each.least > 0)
    "assumed that no box can hold more than one item." =>
      limits.all(each => each.most is some(0 | 1))
    "applied one box's limit to every box." => limits.all(each => each == limits[0])
    "applied the limit to only one box." => limits.count(each => each != Limit {}) == 1
    "assumed that every box gets the same number of items." =>
      limits.all(each => each.most == each.least and each.least * limits.size == version.items)
    "swapped the number of items with the number of boxes." =>
      (version.items, limits.size) == (stated.limits.size, stated.items)
    else => match listener.words_of(phrase) {
      ["treated", "the", "items", "as", kind, ..] => version.item_kind.name == kind
      ["treated", "the", "boxes", "as", kind, ..] => version.box_kind.name == kind
      else => panic("the listener doesn't know this slip")
    }
  })
}

// A slip that changes nothing is no part of the cause, and mustn't be named.
pub fn version_after(stated: Problem, phrases: [Text], one_box: Int) -> Meaning? {
  var altered = model.meaning(stated)
  for phrase in phrases {
    next = try mistaken(altered, phrase, one_box)
    if next == altered { return none }
    altered = next
  }

  if agree_with(model.meaning(stated), phrases, altered, one_box) { altered } else { none }
}

// Whether a student could make this slip, having so far taken the stated problem to mean `before`.
pub fn could_make(stated: Problem, before: Meaning, mistake: Slip) -> Bool {
  boxes = before.limits.size
  are_alike = before.limits.all(each => each == before.limits[0])
  match mistake {
    :box_kind | :swapped_numbers => are_alike
    :limit_on_one_box => are_alike and before.box_kind == :distinct
    :limit_on_every_box => stated.special.size == 1
    :equal_shares => boxes > 1 and before.items % boxes == 0
    else => true
  }
}

// The pairs that NOTES.md rules out, in one of their two orders.
fn rules_out(one: Slip, other: Slip) -> Bool {
  one.topic == other.topic
    or (one == :reversed_limits and other.topic is :minimum | :maximum)
    or (one == :limit_on_one_box and other is :none_empty | :one_per_box)
}

// What a student could solve by making two slips, whichever of them comes first.
pub fn versions_after_pairs(stated: Problem) -> Set<Meaning> {
  var versions = Set<Meaning>()
  for first in Slip.all.filter(each => could_make(stated, model.meaning(stated), each)) {
    for second in Slip.all {
      if rules_out(first, second) or rules_out(second, first) { continue }

      pair = [first, second]
      one_box = if pair.has(:limit_on_one_box) { 0 } else { stated.special.first()?.box else 0 }
      phrases = pair.map(each => "{each.phrase(stated)}.")
      halfway = version_after(stated, phrases[..1], one_box) else continue
      if could_make(stated, halfway, second)
          and version_after(stated, phrases, one_box) is some(version) {
        versions.add(version)
      }
    }
  }

  versions
}
