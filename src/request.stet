// The whole command line: a command word, a problem, and anything else that the command needs.
import ./explanation { Detail }
import ./problem { Problem }
import ./reader
import ./words { Words }

pub type Task = explain(Detail)

pub type Request = help | work(Problem, Task)

pub const help = """
  This command counts the ways to put items into boxes.
  Type the word counting, then a command word, then your problem.
  The command word solve gives the answer, the method and the main step.
  The command word steps gives every step of the working, from the simplest up.
  Here is an example.
  Type counting solve 5 identical items into 3 distinct boxes.
  Say distinct if they can be told apart, and identical if they cannot.
  Every item goes into exactly one box, and the order inside a box does not matter.
  A box may be empty, unless you set a limit.
  To limit every box, add words such as at least 1, at most 4, or exactly 2.
  After those, you can limit a single box with words such as box 2 at most 3.
  You may type numbers in Western digits or in Arabic Indic digits.
  """

pub fn parse(sentence: Str) -> Request {
  var input = Words(sentence)
  if input.is_done() or input.mentions(["help", "--help", "-h"]) { return :help }

  request: Request = if input.accept(["solve"]) {
    :work(reader.read_problem(edit input), :explain(:main_step))
  } else if input.accept(["steps"]) {
    :work(reader.read_problem(edit input), :explain(:every_step))
  } else {
    fail input.expected("the command word solve or steps")
  }

  if not input.is_done() {
    fail input.expected("a limit such as at most 2, or nothing more")
  }

  request
}
