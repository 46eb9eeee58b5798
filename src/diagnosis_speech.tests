import ./listener
import ./model
import ./slip
import ./slip_model { version_after }
import ./solver

// What follows the problem, when a student checks this number.
fn heard(solution: Solution, given: Int) -> List<Text> {
  answer = Nat.from_u64(u64(given))
  said = verdict(solution, answer)
  if answer == solution.count { return said }
  said + causes(solution.problem, diagnosis.find_causes(solution, answer))
}

test "every verdict is true and speakable, and each cause ends with the student's own number" {
  for small in model.small_problems(4, 3) {
    solution = solver.solve(small)
    right = model.all_ways(small).size
    for given in [0, 1, 3, 6, right, right + 1] {
      lines = heard(solution, given)
      listener.expect_speakable(lines)
      expect lines[0].ends_with(" is correct.") == (given == right)
      expect lines.count(line => line.starts_with("You may have "))
        == lines.count(line => line.starts_with("That version has {given} way"))
          + lines.count(line => line.starts_with("That method") and line.ends_with(" is {given}."))
    }
  }
}

// Checks each cause from its words alone, and returns the slips that were named.
fn expect_true_causes(stated: Problem, given: Int, lines: [Text]) -> List<Text> {
  var named = List<Text>(), phrases = List<Text>()
  for at, line in lines {
    if (line.strip_prefix("You may have ") else line.strip_prefix("You may also have "))
        is some(phrase) {
      phrases.push(phrase)
    } else if line.starts_with("In that version") {
      version = listener.problem_in(lines[at..])
      expect model.all_ways(version).size == given
      expect any box in 0..stated.boxes {
        version_after(stated, phrases, box) == model.meaning(version)
      }

      named.append(replace(edit phrases, []))
    } else if line.starts_with("That method gives") {
      // A method is never part of a pair. wrong_method.tests checks what is said of it.
      expect replace(edit phrases, []).size == 1
    }
  }

  expect phrases == []
  named
}

test "the version that is heard has the student's number, and follows from the slips that are heard" {
  var named = Set<Text>()
  for small in slip_model.requests() {
    solution = solver.solve(small)
    right = model.all_ways(small).size
    for given in Set.of(diagnosis.all_guesses(small).map(guess => model.all_ways(guess).size)) {
      lines = heard(solution, given)
      judged = if given > right {
        "too high"
      } else if given < right {
        "too low"
      } else {
        "correct"
      }

      expect lines[0] == "Your answer of {given} is {judged}."
      if given != right { expect lines[1].starts_with("The answer is {right} way") }
      named.extend(expect_true_causes(small, given, lines))
    }
  }

  // Every slip was heard, and the two about kinds were each heard both ways round.
  expect named.size == slip.Slip.all.size + 2
}
