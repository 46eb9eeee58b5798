// Reads the student's formula back with its value, so that a typing slip can be heard.
import ./answer { Answer, Term }
import ./speech

pub fn read_back(given: Answer) -> List<Text> {
  if not given.is_formula() { return [] }

  var parts: List<Text> = [in_words(given.first)]
  for link in given.links { parts.push("{link.operation.words} {in_words(link.term)}") }

  ["Your formula is {parts.join(" ")}, which is {speech.number(given.number)}."]
}

fn in_words(term: Term) -> Text {
  match term {
    :number(number) => speech.number(number)
    :factorial(n) => "{n.with_commas()} factorial"
    :choose(n, k) => "{n.with_commas()} choose {k.with_commas()}"
    :power(base, exponent) => "{base.with_commas()} to the power {exponent.with_commas()}"
  }
}
