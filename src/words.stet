// Reads the student's sentence one word at a time.
import big { Nat }
import system
import ./problem { Count }

// Why a request can't be understood, in sentences for the student.
pub data Refusal { lines: List<Text> }

pub type Words { all: List<Text>, at: Size = 0 }

// The sentence may be quoted or not, in any case, and with commas or full stops after its words.
pub fn Words.new(sentence: Str) -> Words {
  Words { all: sentence.words().map(word => word.trim_suffix(",").trim_suffix(".").lower_ascii()) }
}

pub fn Words.is_done(self) -> Bool { @at >= @all.size }

pub fn Words.mentions(self, choices: [Str]) -> Bool { @all.any(word => choices.has(word)) }

// Moves past the next word if it's one of these.
pub fn Words.accept(edit self, choices: [Str]) -> Bool {
  word = @all.get(@at) else return false
  if not choices.has(word) { return false }
  @at += 1
  true
}

// Moves past all of these words, which have to come next, in this order.
pub fn Words.insist_on(edit self, phrase: [Str]) {
  for word in phrase {
    if not @accept([word]) { fail @expected("the word {word}") }
  }
}

// A refusal that says what should have come next.
pub fn Words.expected(self, wanted: Str) -> Refusal {
  found: Text = match @all.get(@at) {
    none => "The request ends too soon."
    some(word) if is_plain(word) => "I did not understand word {@at + 1}, which is {word}."
    some(_) => "I did not understand word {@at + 1}."
  }

  Refusal { lines: [found, "I expected {wanted}."] }
}

fn is_plain(word: Str) -> Bool {
  not word.is_empty() and word.bytes.all(c => c.is_letter() or c.is_digit())
}

pub fn Words.number(edit self, meaning: Str) -> Nat {
  word = @all.get(@at) else fail @expected(meaning)
  value = parse_number(word) else fail @expected("{meaning}, as a whole number in digits")
  @at += 1
  value
}

pub fn Words.count(edit self, meaning: Str) -> Count {
  if @number(meaning).to_u64() is some(small) and Count.of(small) is some(count) { return count }
  fail Refusal { lines: ["I cannot work with word {@at}, because {meaning} is too large."] }
}

// Commas are accepted only between groups of three, so that "1,5" isn't taken for 15.
fn parse_number(word: Str) -> Nat? {
  var western = ""
  for c in word.chars { western.push_char(to_western(c)) }

  groups = western.split(',').list()
  if groups is [first, _, ..] {
    if not (1 <= first.size <= 3) or groups[1..].any(group => group.size != 3) { return none }
  }

  Nat.parse_decimal(groups.join(""), system.no_limit)
}

// An Arabic keyboard types Arabic-Indic digits, which have their own thousands separator.
fn to_western(c: Char) -> Char {
  match c {
    '\u{660}'..='\u{669}' => Char('0' + u8(Int(c) - 0x660))
    '\u{66c}' => ','
    else => c
  }
}
