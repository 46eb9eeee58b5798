// Runs the real main on a simulated machine, and builds the whole result that a test expects of it.
import server/scenarios { CommandResult, run_command }
import ./main

pub fn run(arguments: Str) -> CommandResult {
  var ended = CommandResult {}
  scenarios.run(main.main, autostart: false, () => { ended = run_command(arguments) })
  ended
}

pub fn success(lines: Str) -> CommandResult { CommandResult { stdout: "{lines}\n" } }

// A wrong answer. The lines go as far as the end of its last cause.
pub fn diagnosed(lines: Str) -> CommandResult {
  CommandResult {
    exit_code: 1,
    stdout: """
      {lines}
      Numbers can match by chance, so take this as a clue.
      To hear the right method, use the command word solve.

      """,
  }
}

// A wrong answer that no cause fits. The lines go as far as the right answer.
pub fn undiagnosed(lines: Str) -> CommandResult {
  CommandResult {
    exit_code: 1,
    stdout: """
      {lines}
      None of the altered assumptions that I tried gives your number.
      To compare your working with mine, use the command word steps.

      """,
  }
}

pub fn refusal(reason: Str) -> CommandResult {
  CommandResult { exit_code: 2, stderr: "{reason}\nFor an example, type counting help.\n" }
}
