// The whole command line: a command word, a problem, and anything else that the command needs.
import ./answer { Answer }
import ./answer_reader
import ./explanation { Detail }
import ./problem { Count, Problem }
import ./reader
import ./words { Refusal, Words }

// How many cases are listed unless the student says. That's a few minutes of listening.
const usual_cases = 50

type Command = solve | steps | list | check

pub type Task = explain(Detail) | list(wanted: Count) | check(Answer)

pub type Request = help | work(Problem, Task)

pub const help = """
  This command counts the ways to put items into boxes.
  Type the word counting, then a command word, then your problem.
  The command word solve gives the answer, the method and the main step.
  The command word steps gives every step of the working, from the simplest up.
  The command word list reads out the cases, one on each line.
  The command word check tests your own answer, and looks for the cause of a wrong one.
  Here is an example.
  Type counting solve 5 identical items into 3 distinct boxes.
  Say distinct if they can be told apart, and identical if they cannot.
  Every item goes into exactly one box, and the order inside a box does not matter.
  A box may be empty, unless you set a limit.
  To limit every box, add words such as at least 1, at most 4, or exactly 2.
  After those, you can limit a single box with words such as box 2 at most 3.
  A list stops after {usual_cases} cases, unless you end with words such as first 200.
  For check, end with the word answer and your number, such as answer 243.
  Your answer may also be a formula, such as answer 7 choose 2 times 3 factorial.
  You may type numbers in Western digits or in Arabic Indic digits.
  """

pub fn parse(sentence: Str) -> Request {
  var input = Words(sentence)
  if input.is_done() or input.mentions(["help", "--help", "-h"]) { return :help }

  command = read_command(edit input)
  stated = reader.read_problem(edit input)
  task: Task = match command {
    :solve => :explain(:main_step)
    :steps => :explain(:every_step)
    :list => :list(read_wanted(edit input))
    :check => :check(answer_reader.read_answer(edit input))
  }

  // This is what's left when the student recalls a check, and changes only its command word.
  if input.accept(["answer"]) {
    fail Refusal {
      lines: [
        "Only the command word check takes an answer.",
        "Leave out the word answer and your number.",
      ],
    }
  }

  if not input.is_done() {
    fail input.expected("a limit such as at most 2, or nothing more")
  }

  :work(stated, task)
}

fn read_command(edit input: Words) -> Command {
  for command in Command.all {
    if input.accept([command.name]) { return command }
  }

  fail input.expected("the command word solve, steps, list or check")
}

fn read_wanted(edit input: Words) -> Count {
  if not input.accept(["first"]) { return usual_cases }

  wanted = input.count("the number of cases")
  if wanted == 0 {
    fail Refusal { lines: ["The number of cases must be at least 1."] }
  }

  if not input.is_done() { fail input.expected("nothing after the number of cases") }
  wanted
}
