// counting solve 5 identical items into 3 distinct boxes at least 1
//
// The only module that reads arguments or prints.
import io
import runtime
import tasks
import ./answer_speech
import ./diagnosis
import ./diagnosis_speech
import ./explanation
import ./listing
import ./listing_speech
import ./problem { Problem }
import ./request { Task }
import ./solver
import ./speech
import ./warning
import ./ways { number_of_ways }

const wrong_answer: u8 = 1
const not_understood: u8 = 2
const too_large: u8 = 3

spec fn is_said(sentence: [u8]) -> Bool {
  any Console.print(line) returned _ { line == sentence }
}

spec fn has_heard_verdict(task: Task, right: Int) -> Bool {
  task is :check(given)
    and is_said(diagnosis_speech.verdict_sentence(given.value(), right))
    and is_said(speech.answer_sentence(right))
}

fn say(lines: [Text]) {
  claim every line in lines { is_said(line) }

  for line in lines { Console.print(line) }
}

// For lines that come before slow work. A pipe would otherwise hold them back until it had ended.
fn say_at_once(lines: [Text]) {
  claim every line in lines { is_said(line) }

  say(lines)
  _ = Stdout.flush()
}

fn warn() {
  say_at_once(["This problem is large, so it may take a while.", "To stop, press Control C."])
}

fn work(problem: Problem, task: Task) -> u8 {
  spec right = number_of_ways(problem)
  claim result == if task is :check(given) and given.value() != right { wrong_answer } else { 0 }

  claim every line in speech.statement(problem) { is_said(line) }

  // The student hears the true number of ways, or a true verdict.
  claim if task is :explain(_) { is_said(speech.answer_sentence(right)) }
  claim if task is :list(_) { is_said(speech.answer_sentence(right)) }
  claim if task is :check(given) {
    is_said(diagnosis_speech.verdict_sentence(given.value(), right))
  }

  claim before speech.answer(count) { count.value() == right }

  // The only listing that is read out is the one that passed its checks, for this problem.
  claim before listing_speech.speak(spoken, listed, _) {
    spoken.problem == problem and any listing.list(solved, most) returned checked {
      solved.problem == problem and task == :list(most) and checked == listed
    }
  }

  // A formula is read back before its verdict.
  claim before diagnosis_speech.verdict(_, _) {
    task is :check(given) and every line in answer_speech.read_back(given) { is_said(line) }
  }

  // The search for a cause may be slow, or be stopped, so the verdict doesn't wait for it.
  claim before diagnosis.suggest(_, _, _) { has_heard_verdict(task, right) }
  claim before diagnosis.find_miscounts(_, _) { has_heard_verdict(task, right) }

  // No version is read out unless it has the student's number.
  claim before diagnosis_speech.describe_version(altered) {
    task is :check(given) and number_of_ways(altered.problem) == given.value()
  }

  // Each version is read out whole.
  claim after diagnosis_speech.describe_version returned lines {
    every line in lines { is_said(line) }
  }

  // No wrong method is read out unless it gives the student's number, on the student's problem.
  claim before diagnosis_speech.describe_miscount(miscount) {
    task is :check(given) and miscount.problem == problem and miscount.outcome == given.number
  }

  claim after diagnosis_speech.describe_miscount returned lines {
    every line in lines { is_said(line) }
  }

  say(speech.statement(problem))
  is_slow_to_count = warning.count_may_be_slow(problem)
  if is_slow_to_count { warn() }

  solution = solver.solve(problem)
  if not is_slow_to_count and warning.task_may_be_slow(solution, task) { warn() }

  match task {
    :explain(detail) => explanation.explain(solution, detail, lines => say(lines))
    :list(wanted) =>
      listing_speech.speak(solution, listing.list(solution, wanted), lines => say(lines))
    :check(given) => {
      say(answer_speech.read_back(given))
      say_at_once(diagnosis_speech.verdict(solution, given.number))
      if given.number.compare(solution.count) != 0 {
        say(diagnosis_speech.causes(problem, diagnosis.find_causes(solution, given.number)))
        return wrong_answer
      }
    }
  }

  0
}

fn respond(sentence: Str) -> u8 {
  // A request that is understood is worked just as it was understood, and gives the exit code.
  claim request.parse called
  claim after request.parse returned understood {
    if understood is :work(stated, wanted) { work(stated, wanted) called }
  }

  claim before work(stated, wanted) { request.parse returned :work(stated, wanted) }
  claim every work returned code { result == code }

  asked = request.parse(sentence) catch refusal {
    io.print_error(refusal.lines.join("\n"))
    io.print_error("For an example, type counting help.")
    return not_understood
  }

  match asked {
    :help => {
      Console.print(request.help)
      0
    }
    :work(problem, task) => work(problem, task)
  }
}

fn main() -> u8 {
  claim result == too_large or any respond returned code { result == code }

  sentence = Env.args().map(argument => "{argument}").join(" ")

  // Left to itself, a count or a formula could take all of the machine's memory, and be killed
  // without a word. Half is left for the student's other programs, such as the screen reader.
  limits = tasks.Limits { memory: (runtime.read(:memory_limit) else Size.max_items()) / 2 }
  tasks.isolated(limits, f: () => respond(sentence)) catch stop {
    if stop.reason is not :memory { panic("the work stopped before its end") }
    io.print_error("I had to stop, because this request needs too much memory.")
    io.print_error("Try again with smaller numbers.")
    too_large
  }
}
