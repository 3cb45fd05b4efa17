// Reads a questionnaire from text such as this:
//
//     # A question comes before the rules that mention it.
//     question age: 0..120
//     question marital status: single, married, widowed
//     forbid a child has never married: age = 0..13; marital status != single
import unicode
import ./questionnaire { Condition, Question, Questionnaire, Rule }

// A range is written out in full, so a few stray digits could otherwise fill the memory.
const max_range_size = 100_000

pub data Mistake { line: Int, problem: Problem }

pub type Problem =
  | odd_line_break
  | unknown_line
  | bad_name
  | empty_answer
  | comma_in_number(Text)
  | bad_range(Text)
  | long_range(Text)
  | repeated_question(Text)
  | repeated_answer(Text)
  | bad_condition
  | unknown_question(Text)
  | unknown_answer(question: Text, answer: Text)
  | unclear_number(answer: Text, range: Text)
  | left_out(answer: Text, range: Text)
  | never_met(Text)

pub fn Problem.message(self) -> Text {
  match self {
    :odd_line_break => "save this file with lines that end in LF or CR LF"
    :unknown_line => "expected `question NAME: ANSWERS` or `forbid NAME: CONDITIONS`"
    :bad_name => "a question's name can't contain = or ; or end with !"
    :empty_answer => "an answer is missing"
    :comma_in_number(text) =>
      "put a space after the comma in \"{text}\", or write the number without it"
    :bad_range(range) => "expected a range such as 0..120, but found \"{range}\""
    :long_range(range) => "{range} stands for more than {max_range_size.with_commas()} answers"
    :repeated_question(name) => "the question \"{name}\" appears twice"
    :repeated_answer(answer) => "the answer \"{answer}\" appears twice"
    :bad_condition => "expected `QUESTION = ANSWERS` or `QUESTION != ANSWERS`"
    :unknown_question(name) => "there's no question \"{name}\" above this line"
    :unknown_answer(question, answer) => "\"{question}\" has no answer \"{answer}\""
    :unclear_number(answer, range) =>
      "the dot in \"{answer}\" could mark decimals or thousands, so list the answers in {range}"
    :left_out(answer, range) =>
      "\"{answer}\" isn't a number, so {range} leaves it out: list it too, or change the range"
    :never_met(name) => "no answer to \"{name}\" meets its condition, so the rule could never apply"
  }
}

pub fn parse(text: Str) -> Questionnaire {
  normalized = unicode.nfc(text.trim_prefix("\u{feff}"))
  var parser = Parser {}
  for at, line in normalized.lines() {
    parser.add_line(unicode.trim(line)) catch problem { fail Mistake { line: at + 1, problem } }
  }

  Questionnaire { questions: take parser.questions, rules: take parser.rules }
}

// A household's places repeat the same lists of answers, so each different one is only read once.
type Parser {
  questions: List<Question> = [],
  rules: List<Rule> = [],
  asked: Map<Text, Asked> = Map(),  // By the question's name.
  offers: List<Offer> = [],
  offer_of: Map<Text, Size> = Map(),  // By the list's text.
}

// The positions of a question and of its offer.
type Asked { question: Size, offer: Size }

// The answers that a question offers.
type Offer {
  answers: Frozen<List<Text>>,
  numbers: List<Int>,  // The number that each answer is if it's all digits, or else `not_a_number`.
  dotted: List<Size>,  // The answers that have a dot, which may be numbers too.
  runs: List<Run>,  // In the order of their answers.
  positions: Map<Text, Size>,  // A single range leaves this empty until it's needed.
  selections: Map<Text, List<Bool>> = Map(),  // For each list in a condition, the answers it names.
}

const not_a_number = -1

// A run of digits in an answer that isn't a number, such as the 65 of 65+.
type Run { answer: Size, value: Int }

fn Parser.add_line(edit self, line: Str) {
  if line.chars.any(char => is_odd_line_break(char)) { fail Problem.odd_line_break }
  if line.is_empty() or line.starts_with("#") { return }

  (head, some(body)) = line.cut(':') else fail Problem.unknown_line
  var words = head.words()
  keyword = words.next() else fail Problem.unknown_line
  if words.next() is none { fail Problem.unknown_line }
  name = unicode.trim(head.trim_prefix(keyword))
  match keyword {
    "question" => @add_question(name, body)
    "forbid" => {
      conditions = @parse_conditions(body)
      @rules.push(Rule { name, conditions })
    }
    else => fail Problem.unknown_line
  }
}

// An editor may start a new line at one of these, so what follows would be lost without a trace.
fn is_odd_line_break(char: Char) -> Bool {
  char is '\r' | '\u{b}' | '\u{c}' | '\u{85}' | '\u{2028}' | '\u{2029}'
}

fn Parser.add_question(edit self, name: Str, list: Str) {
  if name.has('=') or name.has(';') or name.ends_with("!") { fail Problem.bad_name }
  if @asked.has(name) { fail Problem.repeated_question(name) }

  offer = @offer_of.get(list) else @offers.size
  if offer == @offers.size {
    @offers.push(parse_offer(list))
    @offer_of[list] = offer
  }

  @asked[name] = Asked { question: @questions.size, offer }
  @questions.push(Question { name, answers: @offers[offer].answers })
}

fn parse_offer(list: Str) -> Offer {
  items = split_items(list)
  var answers = List<Text>(), numbers = List<Int>(), dotted = List<Size>()
  var runs = List<Run>(), positions = Map<Text, Size>()
  for item in items {
    if parse_range(item) is some(range) {
      if range.high - range.low >= max_range_size { fail Problem.long_range(item) }

      answers.reserve(range.high - range.low + 1)
      numbers.reserve(range.high - range.low + 1)

      // The answers of 01..12 all have two digits.
      for step in 0..=range.high - range.low {
        answers.push((range.low + step).zero_pad(range.digits))
        numbers.push(range.low + step)
      }
    } else {
      if item.has('.') { dotted.push(answers.size) }
      if not is_number(item) {
        for value in digit_runs(item) { runs.push(Run { answer: answers.size, value }) }
      }

      answers.push(item)
      numbers.push(item.parse_digits(10) else not_a_number)
    }

    if items.size > 1 { add_positions(answers, edit positions) }
  }

  Offer { answers: Frozen.of(answers), numbers, dotted, runs, positions }
}

// Adds the answers that `positions` doesn't have yet.
fn add_positions(answers: [Text], edit positions: Map<Text, Size>) {
  for at in positions.size..answers.size {
    if positions.get_or_insert(answers[at], at) != at { fail Problem.repeated_answer(answers[at]) }
  }
}

fn Parser.parse_conditions(edit self, list: Str) -> List<Condition> {
  var conditions = List<Condition>()
  for text in list.split(';') {
    (left, some(right)) = text.cut('=') else fail Problem.bad_condition
    name = unicode.trim(left.trim_suffix("!"))
    Asked { question, offer } = @asked.get(name) else fail Problem.unknown_question(name)
    if conditions.any(other => other.question == question) { fail Problem.repeated_question(name) }

    var is_met_by = @offers[offer].select(right, name)
    if left.ends_with("!") {
      for edit is_met in is_met_by { is_met = not is_met }
      if not is_met_by.has(true) { fail Problem.never_met(name) }
    }

    conditions.push(Condition { question, is_met_by })
  }

  conditions
}

// Says whether the list names each answer, and it has to name some. Here a range names the answers
// that are numbers in it. If it seems to take in another answer, the list has to have that too.
fn Offer.select(edit self, list: Str, question: Str) -> List<Bool> {
  if @selections.get(list) is some(known) { return known }

  items = split_items(list)
  var is_listed = List.filled(@answers.size, false)
  for item in items {
    if parse_range(item) is some(range) {
      for run in @runs {
        answer = @answers[run.answer][..]
        if range.has(run.value) and not items.has(answer) { fail Problem.left_out(answer, item) }
      }

      var is_within = @numbers.map(number => range.has(number))
      for at in @dotted {
        is_within[at] =
          range.has_dotted(@answers[at]) else fail Problem.unclear_number(@answers[at], item)
      }

      if not is_within.has(true) { fail Problem.unknown_answer(question, item) }
      for at, is_named in is_within { is_listed[at] |= is_named }
    } else {
      add_positions(@answers, edit @positions)
      is_listed[@positions.get(item) else fail Problem.unknown_answer(question, item)] = true
    }
  }

  @selections[list] = is_listed
  is_listed
}

fn split_items(list: Str) -> List<Str> {
  pieces = list.split(',').list()
  items = pieces.map(piece => unicode.trim(piece))
  for at in 1..pieces.size {
    if pieces[at - 1].bytes.last()?.is_digit() == true and pieces[at].get(0)?.is_digit() == true {
      fail Problem.comma_in_number("{items[at - 1]},{items[at]}")
    }
  }

  if items.any(item => item.is_empty()) { fail Problem.empty_answer }
  items
}

// The numbers from low to high, with both ends. `digits` is how many low was written with.
type Range { low: Int, high: Int, digits: Size }

inline fn Range.has(self, number: Int) -> Bool { (@low <= number) & (number <= @high) }

// A dot is a decimal point in 1.5, and marks thousands in 1.000.000. In 2.500 it could do either,
// and this returns none if that matters.
fn Range.has_dotted(self, answer: Str) -> Bool? {
  by_point = parse_decimal(answer).map(decimal => {
    @has(decimal.whole) and (decimal.whole < @high or not decimal.has_fraction)
  })

  by_thousands = parse_thousands(answer).map(number => @has(number))
  if by_point is not none and by_thousands is not none and by_point != by_thousands { return none }
  by_point == true or by_thousands == true
}

// Tests for digits, with a decimal point or with dots for thousands, however many there are.
fn is_number(answer: Str) -> Bool {
  parts = answer.split('.').list()
  if parts.any(part => part.is_empty() or not part.bytes.all(byte => byte.is_digit())) {
    return false
  }

  parts.size <= 2
    or (parts[0].size <= 3 and answer[0] != '0' and parts[1..].all(part => part.size == 3))
}

const digit_set = ascii_set("0123456789")

// Returns the value of each run of digits, except for those that are too large for any range.
fn digit_runs(answer: Str) -> List<Int> {
  var values = List<Int>(), rest = answer.bytes
  while rest.find_in(digit_set) is some(start) {
    end = rest.skip(start, digit_set)
    if rest[start..end].parse_digits(10) is some(value) { values.push(value) }
    rest = rest[end..]
  }

  values
}

type DecimalNumber { whole: Int, has_fraction: Bool }

fn parse_decimal(answer: Str) -> DecimalNumber? {
  (whole, some(fraction)) = answer.cut('.') else return none
  if fraction.is_empty() or not fraction.bytes.all(byte => byte.is_digit()) { return none }
  DecimalNumber {
    whole: try whole.parse_digits(10),
    has_fraction: fraction.bytes.any(digit => digit != '0'),
  }
}

// Returns the number whose thousands the dots mark, if they're in just the right places for that.
fn parse_thousands(answer: Str) -> Int? {
  number = try answer.replace(".", "").parse_digits(10)
  if number.with_commas().replace(",", ".") == answer { number } else { none }
}

// Returns none for an ordinary answer, which is any that doesn't have a digit before its dots.
fn parse_range(item: Str) -> Range? {
  (before, some(after)) = item.cut_text("..") else return none
  first = before.trim()
  if not (first.bytes.last() is some(byte) and byte.is_digit()) { return none }

  low = first.parse_digits(10) else fail Problem.bad_range(item)
  high = after.trim().parse_digits(10) else fail Problem.bad_range(item)
  if low > high { fail Problem.bad_range(item) }
  Range { low, high, digits: first.size }
}
