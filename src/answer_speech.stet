// Reads the student's formula back with its value, so that a typing slip can be heard.
import ./answer { Answer, Term }
import ./speech

const most_words_in_a_sentence = 20

pub fn read_back(given: Answer) -> List<Text> {
  claim result.is_empty() == (given.first is :number(_) and given.links.is_empty())
  claim if result.last() is some(line) {
    line.ends_with(", which is " + decimal_with_commas(given.value()) + ".")
  }

  if not given.is_formula() { return [] }

  var parts: List<Text> = [in_words(given.first)]
  for link in given.links { parts.push("{link.operation.words} {in_words(link.term)}") }

  ending = ", which is {speech.number(given.number)}."
  sentence = "Your formula is {parts.join(" ")}{ending}"
  if sentence.words().count() <= most_words_in_a_sentence { return [sentence] }

  var lines: List<Text> = ["Your formula is long, so I will read it in parts."]
  for index, piece in parts {
    lines.push("{if index == 0 { "It starts with" } else { "Then" }} {piece}.")
  }

  lines.push("That is the whole formula{ending}")
  lines
}

fn in_words(term: Term) -> Text {
  match term {
    :number(number) => speech.number(number)
    :factorial(n) => speech.factorial(n)
    :choose(n, k) => speech.choose(n, k)
    :power(base, exponent) => speech.power(base, exponent)
  }
}
