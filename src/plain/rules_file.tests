// Reads a questionnaire from text such as this:
//
//     # A question comes before the rules that mention it.
//     question age: 0..120
//     question marital status: single, married, widowed
//     forbid a child has never married: age = 0..13; marital status != single
import unicode
import ../questionnaire { Condition, Question, Questionnaire, Rule }

// A range is written out in full, so a few stray digits could otherwise fill the memory.
const max_range_size = 100_000

pub data Mistake { line: Int, problem: Problem }

pub type Problem =
  | odd_line_break
  | unknown_line
  | bad_name
  | empty_answer
  | comma_in_number(Text)
  | bad_range(Text)
  | long_range(Text)
  | repeated_question(Text)
  | repeated_answer(Text)
  | bad_condition
  | unknown_question(Text)
  | unknown_answer(question: Text, answer: Text)
  | unclear_number(answer: Text, range: Text)
  | left_out(answer: Text, range: Text)
  | never_met(Text)

pub fn Problem.message(self) -> Text {
  match self {
    :odd_line_break => "save this file with lines that end in LF or CR LF"
    :unknown_line => "expected `question NAME: ANSWERS` or `forbid NAME: CONDITIONS`"
    :bad_name => "a question's name can't contain = or ; or end with !"
    :empty_answer => "an answer is missing"
    :comma_in_number(text) =>
      "put a space after the comma in \"{text}\", or write the number without it"
    :bad_range(range) => "expected a range such as 0..120, but found \"{range}\""
    :long_range(range) => "{range} stands for more than {max_range_size.with_commas()} answers"
    :repeated_question(name) => "the question \"{name}\" appears twice"
    :repeated_answer(answer) => "the answer \"{answer}\" appears twice"
    :bad_condition => "expected `QUESTION = ANSWERS` or `QUESTION != ANSWERS`"
    :unknown_question(name) => "there's no question \"{name}\" above this line"
    :unknown_answer(question, answer) => "\"{question}\" has no answer \"{answer}\""
    :unclear_number(answer, range) =>
      "the dot in \"{answer}\" could mark decimals or thousands, so list the answers in {range}"
    :left_out(answer, range) =>
      "\"{answer}\" isn't a number, so {range} leaves it out: list it too, or change the range"
    :never_met(name) => "no answer to \"{name}\" meets its condition, so the rule could never apply"
  }
}

pub fn parse(text: Str) -> Questionnaire {
  var questions = Map<Text, Declared>(), rules = List<Rule>()
  normalized = unicode.nfc(text.trim_prefix("\u{feff}"))
  for at, line in normalized.lines() {
    parse_line(unicode.trim(line), edit questions, edit rules) catch problem {
      fail Mistake { line: at + 1, problem }
    }
  }

  Questionnaire {
    questions: questions.map((name, declared) => Question {
      name,
      answers: Frozen.of(declared.answers.keys()),
    }),
    rules,
  }
}

// A question's position, and the position of each of its answers.
type Declared { position: Size, answers: Map<Text, Size> }

fn parse_line(line: Str, edit questions: Map<Text, Declared>, edit rules: List<Rule>) {
  for ending in ["\r", "\u{b}", "\u{c}", "\u{85}", "\u{2028}", "\u{2029}"] {
    if line.contains(ending) { fail Problem.odd_line_break }
  }

  if line.is_empty() or line.starts_with("#") { return }

  (head, some(body)) = line.cut(':') else fail Problem.unknown_line
  [keyword, _, ..] = head.words().list() else fail Problem.unknown_line
  name = unicode.trim(head.trim_prefix(keyword))
  match keyword {
    "question" => {
      if name.has('=') or name.has(';') or name.ends_with("!") { fail Problem.bad_name }
      if questions.has(name) { fail Problem.repeated_question(name) }
      questions[name] = Declared { position: questions.size, answers: parse_answers(body) }
    }
    "forbid" => rules.push(Rule { name, conditions: parse_conditions(body, questions) })
    else => fail Problem.unknown_line
  }
}

fn parse_answers(list: Str) -> Map<Text, Size> {
  var answers = Map<Text, Size>()
  for item in split_items(list) {
    for answer in expand(item) {
      if answers.has(answer) { fail Problem.repeated_answer(answer) }
      answers[answer] = answers.size
    }
  }

  answers
}

// Returns the answers that an item stands for. Those of 01..12 all have two digits.
fn expand(item: Str) -> List<Text> {
  range = parse_range(item) else return [item]
  if range.high - range.low >= max_range_size { fail Problem.long_range(item) }
  List.filled_by(range.high - range.low + 1, step => (range.low + step).zero_pad(range.digits))
}

fn parse_conditions(list: Str, questions: Map<Text, Declared>) -> List<Condition> {
  var conditions = List<Condition>()
  for text in list.split(';') {
    (left, some(right)) = text.cut('=') else fail Problem.bad_condition
    name = unicode.trim(left.trim_suffix("!"))
    declared = questions.get(name) else fail Problem.unknown_question(name)
    if conditions.any(other => other.question == declared.position) {
      fail Problem.repeated_question(name)
    }

    is_listed = select_answers(right, name, declared.answers)
    is_met_by = if left.ends_with("!") { is_listed.map(listed => not listed) } else { is_listed }
    if not is_met_by.has(true) { fail Problem.never_met(name) }
    conditions.push(Condition { question: declared.position, is_met_by })
  }

  conditions
}

// Says whether the list names each answer. Here a range names the answers that are numbers in it.
fn select_answers(list: Str, question: Str, answers: Map<Text, Size>) -> List<Bool> {
  var is_listed = List.filled(answers.size, false)
  for item in split_items(list) {
    if parse_range(item) is some(range) {
      for answer, _ in answers {
        if readings(answer).is_empty()
            and has_digits_in(answer, range)
            and not split_items(list).has(answer) {
          fail Problem.left_out(answer, item)
        }
      }
    }

    named = match parse_range(item) {
      some(range) => answers.filter_map((answer, at) => {
        verdicts = readings(answer).map(value => F64(range.low) <= value <= F64(range.high))
        if verdicts.has(true) and verdicts.has(false) { fail Problem.unclear_number(answer, item) }
        if verdicts.has(true) { at } else { none }
      })
      none => if answers.get(item) is some(at) { [at] } else { [] }
    }

    if named.is_empty() { fail Problem.unknown_answer(question, item) }
    for at in named { is_listed[at] = true }
  }

  is_listed
}

fn split_items(list: Str) -> List<Str> {
  for at in 1..list.size - 1 {
    if list[at] == ',' and list[at - 1].is_digit() and list[at + 1].is_digit() {
      before = list[..at].cut_last(',').1 else list[..at]
      fail Problem.comma_in_number(unicode.trim(before + "," + list[at + 1..].cut(',').0))
    }
  }

  items = list.split(',').map(item => unicode.trim(item))
  if items.any(item => item.is_empty()) { fail Problem.empty_answer }
  items
}

// The numbers from low to high, with both ends. `digits` is how many low was written with.
type Range { low: Int, high: Int, digits: Size }

fn has_digits_in(answer: Str, range: Range) -> Bool {
  spaced = answer.bytes.map(byte => if byte.is_digit() { byte } else { ' ' })
  spaced.words()
    .any(run => run.parse_digits(10) is some(value) and range.low <= value <= range.high)
}

// Returns the numbers that an answer could be. Floats are exact enough for the tests' answers.
fn readings(answer: Str) -> List<F64> {
  parts = answer.split('.').list()
  if parts.any(part => part.parse_digits(10) is none) { return [] }

  var texts = List<Text>()
  if parts.size <= 2 { texts.push(answer) }
  if parts[0].size <= 3 and not answer.starts_with("0") and parts[1..].all(part => part.size == 3) {
    texts.push(parts.join(""))
  }

  texts.map(text => text.to_float() else panic("it's a number"))
}

// Returns none for an ordinary answer, which is any that doesn't have a digit before its dots.
fn parse_range(item: Str) -> Range? {
  (before, some(after)) = item.cut_text("..") else return none
  first = before.trim()
  if not (first.bytes.last() is some(byte) and byte.is_digit()) { return none }

  low = first.parse_digits(10) else fail Problem.bad_range(item)
  high = after.trim().parse_digits(10) else fail Problem.bad_range(item)
  if low > high { fail Problem.bad_range(item) }
  Range { low, high, digits: first.size }
}
