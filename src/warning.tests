import big { Nat }
import ./answer
import ./explanation
import ./model
import ./problem { Kind }
import ./wrong_method

// Whether a request's count is quick, and what follows it isn't.
fn is_slow_after_count(sentence: Str) -> Bool {
  :work(stated, task) = request.parse(sentence) else panic("nothing asked for help")
  expect not count_may_be_slow(stated)
  task_may_be_slow(solver.solve(stated), task)
}

test is_slow_after_count {
  "list 30 distinct 2 distinct boxes first 1000000000"                      => true
  "list 1 distinct 4000000000 distinct boxes first 100000"                  => true
  "list 2000 distinct 281474976710656 distinct boxes first 281474976710656" => true
  "list 30 distinct 2 distinct boxes"                                       => false
  "list 3 distinct 2 distinct boxes first 1000000000"                       => false
  "list 3 identical 4000000000 identical boxes"                             => false
  "check 2000 identical 5 distinct boxes at least 2000 answer 7"            => true
  "check 2000 identical 5 distinct boxes at least 2000 answer 0"            => false
  "check 52 distinct 4 distinct boxes exactly 13 answer 7"                  => false
  "check 163 distinct 104 distinct boxes answer 7"                          => false
  "check 23 distinct 365 distinct boxes answer 7"                           => false
  "check 3 distinct 500000 distinct boxes at most 1 answer 7"               => true
  "check 3 distinct 1000000 distinct boxes at most 1 answer 7"              => false
  "check 3 distinct 4000000000 distinct boxes at most 1 answer 7"           => false
  "list 3 distinct 4000000000 distinct boxes at most 1 first 100000"        => true
  "list 3 distinct 4000000000 distinct boxes at most 1"                     => false
  "check 3 distinct 4000000000 distinct boxes answer 7"                     => false
}

test "many altered problems can be slow together, though each is quick" {
  expect is_slow_after_count(
    "check 3 distinct 98482 distinct boxes at most 1 box 2 at most 3 answer 1910237407231209"
  )
}

test "a backward pair that repeats another version doesn't bring the warning forward" {
  expect not is_slow_after_count("check 286 identical 12 distinct boxes box 1 at most 50 answer 7")
  expect is_slow_after_count("check 287 identical 12 distinct boxes box 1 at most 50 answer 7")
}

fn is_warned_of(stated: Problem, task: Task) -> Bool {
  count_may_be_slow(stated) or task_may_be_slow(solver.solve(stated), task)
}

// This counts the steps that are really worked, so it doesn't share a mistake with the estimate.
test "the largest check with no warning takes at most two million steps" {
  set_time_limit(120s)
  task = Task.check(answer.work_out(:number(Nat.from_u64(1 << 63)), []))
  var stated = model.plain(each(1, 3), each(Kind.all), 1_000, :distinct, each(0, 1), 2)
  loop {
    larger = Problem { ..stated, boxes: stated.boxes * 5 / 4 }
    if is_warned_of(larger, task) { break }
    stated = larger
  }

  sides = wrong_method.methods_for(stated).filter_map(method => method.side_problem(stated))
  counted = diagnosis.all_guesses(stated) + sides
  expect counted.sum(guess => solver.solve(guess).counts.size) <= 2_000_000
}

test "a few items, at most 1 per box, are counted with no warning in any number of boxes" (
  items: u8,
  boxes: problem.Count,
) {
  seating = model.plain(items, :distinct, boxes, :distinct, most: 1)
  expect not is_warned_of(seating, :explain(each(explanation.Detail.all)))
  expect not is_warned_of(
    seating,
    :check(answer.work_out(:number(solver.solve(seating).count), [])),
  )
}
