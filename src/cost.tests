import ./model { plain }
import ./solver

type FewItems = Int where 1 <= it <= 1_000

test "a guess of up to 1,000 items is never given up on" (guess: Problem, items: FewItems) {
  quickest = solver.solve(plain(0, :distinct, 1, :distinct))
  expect allowance_once_begun(Problem { ..guess, items }, quickest.cost) == :unlimited
}
