// Reads the student's answer, such as "answer 21" or "answer 7 choose 2 times 3 factorial".
import big { Nat }
import ./answer { Answer, Link, Operand, Operation, Term }
import ./words { Refusal, Words }

// The answer is the rest of the sentence.
pub fn read_answer(edit input: Words) -> Answer {
  if not input.accept(["answer"]) {
    fail input.expected("a limit, or the word answer and then your number")
  }

  first = read_term(edit input, "your answer")
  var links = List<Link>()
  while read_operation(edit input) is some(operation) {
    links.push(Link { operation, term: read_term(edit input, "the next number of your formula") })
  }

  if not input.is_done() { fail input.expected("nothing after your answer") }
  answer.work_out(first, links) catch flaw {
    fail Refusal { lines: ["I cannot check your formula.", flaw.reason] }
  }
}

fn read_operation(edit input: Words) -> Operation? {
  if input.accept(["times"]) { return :times }
  if not input.accept(["divided"]) { return none }
  input.insist_on(["by"])
  :divided_by
}

fn read_term(edit input: Words, meaning: Str) -> Term {
  number = input.number(meaning)
  if input.accept(["factorial"]) {
    :factorial(to_operand(number, "before the word factorial"))
  } else if input.accept(["choose"]) {
    n = to_operand(number, "before the word choose")
    :choose(n, read_operand(edit input, "after the word choose"))
  } else if input.accept(["to"]) {
    input.insist_on(["the", "power"])
    base = to_operand(number, "before the words to the power")
    :power(base, read_operand(edit input, "after the word power"))
  } else {
    :number(number)
  }
}

fn read_operand(edit input: Words, place: Str) -> Operand {
  to_operand(input.number("the number {place}"), place)
}

fn to_operand(number: Nat, place: Str) -> Operand {
  if number.to_u64() is some(small) and Operand.of(small) is some(operand) { return operand }
  fail Refusal {
    lines: [
      "The number {place} is too large.",
      "It may be at most {answer.max_operand.with_commas()}.",
    ],
  }
}
