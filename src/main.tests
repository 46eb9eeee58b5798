// These tests run the real main on a simulated machine.
import server/scenarios { CommandResult, run_command }
import ./listener

fn with_tool(scene: fn()) { scenarios.run(main, autostart: false, scene) }

fn expect_speakable(output: Str) {
  listener.expect_speakable(output.lines().map(line => "{line}"))
}

test "solve reads the problem back, and then explains it" with scenarios {
  with_tool(() => {
    expect run_command("solve 4 distinct items into 3 distinct boxes") == CommandResult {
      stdout: """
        The problem is to put 4 distinct items into 3 distinct boxes.
        Each box holds any number of items, or none.
        The answer is 81 ways.
        Here is the method.
        With no limits, use the product rule.
        The last item can go in any box, wherever the other items are.
        So multiply the number of boxes by the ways to place the other items.
        With no items to place, there is nothing to choose, and that is 1 way.
        Here is the main step.
        Consider 4 items in 3 boxes, with no limits.
        Place the last item.
        There are 3 choices for its box.
        That leaves 3 items in 3 boxes, with no limits.
        That simpler problem has 27 ways.
        3 times 27 is 81.
        This step gives 81 ways.
        As a formula, that is 3 to the power 4.
        So the answer is 81 ways.

        """,
    }
  })
}

test "steps works up from the simplest problem" with scenarios {
  with_tool(() => {
    output = run_command("steps '٤ distinct items into ٣ distinct boxes'").stdout
    expect output.contains("The working has 5 steps.\nStep 1.\nConsider 0 items in 3 boxes")
    expect output.ends_with("So the answer is 81 ways.\n")
  })
}

test "list stops after 50 cases unless it's asked for more" with scenarios {
  with_tool(() => {
    asked = "list 4 distinct items into 3 distinct boxes"
    expect run_command(asked).stdout.contains("\nThat is only 50 cases out of 81.\n")
    expect run_command("{asked} first 81").stdout.ends_with("That is the end of the full list.\n")
    expect run_command("{asked} first 0").exit_code == 2
    expect run_command("{asked} first 5 at most 2").exit_code == 2
  })
}

test "check gives a verdict, and a cause only if one fits" with scenarios {
  with_tool(() => {
    asked = "check 5 identical items into 3 distinct boxes"
    expect run_command("{asked} answer ٢١") == CommandResult {
      stdout: """
        The problem is to put 5 identical items into 3 distinct boxes.
        Each box holds any number of items, or none.
        Your answer of 21 is correct.

        """,
    }

    expect run_command("{asked} answer 243") == CommandResult {
      exit_code: 1,
      stdout: """
        The problem is to put 5 identical items into 3 distinct boxes.
        Each box holds any number of items, or none.
        Your answer of 243 is too high.
        The answer is 21 ways.
        I found 1 possible cause.
        You may have treated the items as distinct, but they are identical.
        In that version, you put 5 distinct items into 3 distinct boxes.
        Each box holds any number of items, or none.
        That version has 243 ways, which is exactly your number.
        Numbers can match by chance, so take this as a clue.
        To hear the right method, use the command word solve.

        """,
    }

    unexplained = run_command("{asked} answer 20")
    expect unexplained.exit_code == 1 and not unexplained.stdout.contains("You may")
    expect unexplained.stdout.contains("too low.\nThe answer is 21 ways.\nNone of the altered")
  })
}

test "an answer goes at the end of a check, and nowhere else" with scenarios {
  with_tool(() => {
    stated = "5 identical items into 3 distinct boxes"
    for arguments in [
      "check {stated}",
      "check {stated} answer 6 at least 1",
      "solve {stated} answer 6",
    ] {
      refused = run_command(arguments)
      expect refused.exit_code == 2 and refused.stdout == ""
      expect_speakable(refused.stderr)
    }
  })
}

test "a large problem comes with a warning" with scenarios {
  with_tool(() => {
    expect run_command("solve 2000 identical 2 distinct boxes").stdout.contains("press Control C.")
  })
}

test "a check of large altered problems comes with one warning" with scenarios {
  with_tool(() => {
    for limit in ["", "at least 2000"] {
      asked = "check 2000 identical 2 distinct boxes {limit} answer 7"
      expect run_command(asked).stdout.count("press Control C.") == 1
    }
  })
}

test "help is speakable too" with scenarios {
  with_tool(() => {
    for arguments in ["", "help", "--help", "solve -h"] {
      expect run_command(arguments) == CommandResult { stdout: "{request.help}\n" }
    }

    expect_speakable(request.help)
  })
}

test "no word is silently ignored" with scenarios {
  with_tool(() => {
    expect run_command("solve 5 identical 3 distinct boxes nonempty") == CommandResult {
      exit_code: 2,
      stderr: """
        I did not understand word 7, which is nonempty.
        I expected a limit such as at most 2, or nothing more.
        For an example, type counting help.

        """,
    }
  })
}

const phrases: List<Text> = [
  "at least 1",
  "at least 2",
  "at most 0",
  "at most 3",
  "exactly 2",
  "box 1",
  "box 2",
  "box 9",
  "at",
  "and",
  "7",
  ",",
  "-1",
  "é",
  "at most 281474976710656",
  "at least 281474976710656",
]

test "a jumbled request is either worked or refused in plain sentences" (
  picks: List<u8>,
  items: problem.Kind,
  boxes: problem.Kind,
) {
  ending = picks.map(pick => phrases[Int(pick) % phrases.size]).join(" ")
  asked = request.parse("steps 4 {items.name} 3 {boxes.name} boxes {ending}") catch refusal {
    listener.expect_speakable(refusal.lines)
    return
  }

  :work(stated, _) = asked else panic("nothing asked for help")
  explanation.explain(solver.solve(stated), :every_step, lines => listener.expect_speakable(lines))
}

test "three birthdays that all differ take four steps" with scenarios {
  with_tool(() => {
    expect run_command("steps 3 distinct items into 365 distinct boxes at most 1").stdout
      .lines()
      .has("The working has 4 steps.")
  })
}
