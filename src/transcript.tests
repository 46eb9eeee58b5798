// Gathers the lines that the real code says.
import ./explanation { Detail }
import ./problem { Problem }
import ./solver

pub fn explanation_of(stated: Problem, detail: Detail) -> List<Text> {
  var lines = List<Text>()
  explanation.explain(solver.solve(stated), detail, more => lines.extend(more))
  lines
}
