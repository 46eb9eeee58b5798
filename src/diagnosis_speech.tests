import ./listener
import ./model
import ./solver

test "every verdict is speakable, and each cause ends with the student's own number" {
  for small in model.small_problems(4, 3) {
    solution = solver.solve(small)
    for given in [0, 1, 3, 6] {
      answer = Nat.from_u64(u64(given))
      lines = speak(solution, answer, diagnosis.judge(solution, answer))
      listener.expect_speakable(lines)
      expect lines.count(line => line.starts_with("You may have "))
        == lines.count(line => line.starts_with("That version has {given} way"))
    }
  }
}
