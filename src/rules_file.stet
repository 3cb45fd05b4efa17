// Reads a questionnaire from text such as this:
//
//     # A question comes before the rules that mention it.
//     question age: 0..120
//     question marital status: single, married, widowed
//     forbid a child has never married: age = 0..13; marital status != single
import unicode
import ./numbers { Range, Values }
import ./questionnaire { Condition, Question, Questionnaire, Rule }

// A range is written out in full, so a few stray digits could otherwise fill the memory.
const max_range_size = 100_000

pub data Mistake { line: Int, problem: Problem }

pub type Problem =
  | odd_line_break
  | unknown_line
  | bad_name
  | empty_answer
  | comma_in_number(Text)
  | bad_range(Text)
  | long_range(Text)
  | repeated_question(Text)
  | repeated_answer(Text)
  | bad_condition
  | unknown_question(Text)
  | unknown_answer(question: Text, answer: Text)
  | unclear_number(answer: Text, range: Text)
  | left_out(answer: Text, range: Text)
  | never_met(Text)

pub fn Problem.message(self) -> Text {
  match self {
    :odd_line_break => "save this file with lines that end in LF or CR LF"
    :unknown_line => "expected `question NAME: ANSWERS` or `forbid NAME: CONDITIONS`"
    :bad_name => "a question's name can't contain = or ; or end with !"
    :empty_answer => "an answer is missing"
    :comma_in_number(text) =>
      "put a space after the comma in \"{text}\", or write the number without it"
    :bad_range(range) => "expected a range such as 0..120, but found \"{range}\""
    :long_range(range) => "{range} stands for more than {max_range_size.with_commas()} answers"
    :repeated_question(name) => "the question \"{name}\" appears twice"
    :repeated_answer(answer) => "the answer \"{answer}\" appears twice"
    :bad_condition => "expected `QUESTION = ANSWERS` or `QUESTION != ANSWERS`"
    :unknown_question(name) => "there's no question \"{name}\" above this line"
    :unknown_answer(question, answer) => "\"{question}\" has no answer \"{answer}\""
    :unclear_number(answer, range) =>
      "the dot in \"{answer}\" could mark decimals or thousands, so list the answers in {range}"
    :left_out(answer, range) =>
      "\"{answer}\" isn't a number, so {range} leaves it out: list it too, or change the range"
    :never_met(name) => "no answer to \"{name}\" meets its condition, so the rule could never apply"
  }
}

pub fn parse(text: Str) -> Questionnaire {
  normalized = unicode.nfc(text.trim_prefix("\u{feff}"))
  var parser = Parser {}
  for at, line in normalized.lines() {
    parser.add_line(unicode.trim(line)) catch problem { fail Mistake { line: at + 1, problem } }
  }

  Questionnaire { questions: take parser.questions, rules: take parser.rules }
}

// A household's places repeat the same lists of answers, so each different one is only read once.
type Parser {
  questions: List<Question> = [],
  rules: List<Rule> = [],
  declared: Map<Text, Declared> = Map(),  // By the question's name.
  offers: List<Offer> = [],
  offer_of: Map<Text, Size> = Map(),  // By the list's text.
  // For each offer, the answers that a condition's list names, by the list's text.
  selections: List<Map<Text, List<Bool>>> = [],
}

// The positions of a question and of its offer.
type Declared { question: Size, offer: Size }

// The answers that a question offers.
type Offer {
  answers: Frozen<List<Text>>,
  values: Values,
  positions: Map<Text, Size>,  // A single range leaves this empty until it's needed.
}

fn Parser.add_line(edit self, line: Str) {
  if line.chars.any(char => is_odd_line_break(char)) { fail Problem.odd_line_break }
  if line.is_empty() or line.starts_with("#") { return }

  (head, some(body)) = line.cut(':') else fail Problem.unknown_line
  var words = head.words()
  keyword = words.next() else fail Problem.unknown_line
  if words.next() is none { fail Problem.unknown_line }
  name = unicode.trim(head.trim_prefix(keyword))
  match keyword {
    "question" => @add_question(name, body)
    "forbid" => {
      conditions = @parse_conditions(body)
      @rules.push(Rule { name, conditions })
    }
    else => fail Problem.unknown_line
  }
}

// An editor may start a new line at one of these, so what follows would be lost without a trace.
fn is_odd_line_break(char: Char) -> Bool {
  char is '\r' | '\u{b}' | '\u{c}' | '\u{85}' | '\u{2028}' | '\u{2029}'
}

fn Parser.add_question(edit self, name: Str, list: Str) {
  if name.has('=') or name.has(';') or name.ends_with("!") { fail Problem.bad_name }
  if @declared.has(name) { fail Problem.repeated_question(name) }

  offer = @offer_of.get(list) else @offers.size
  if offer == @offers.size {
    @offers.push(parse_offer(list))
    @offer_of[list] = offer
    @selections.push(Map())
  }

  @declared[name] = Declared { question: @questions.size, offer }
  @questions.push(Question { name, answers: @offers[offer].answers })
}

fn parse_offer(list: Str) -> Offer {
  items = split_items(list)
  var answers = List<Text>(), values = Values.new(), positions = Map<Text, Size>()
  for item in items {
    if parse_range(item) is some(range) {
      spell_out(range, item, edit answers)
      values.add_range(range)
    } else {
      answers.push(item)
      values.add_answer(item)
    }

    if items.size > 1 { add_positions(answers, edit positions) }
  }

  Offer { answers: Frozen.of(answers), values, positions }
}

// Adds the answers that a range stands for. If its `text` is 01..12, they all have two digits.
fn spell_out(range: Range, text: Str, edit answers: List<Text>) {
  if range.high - range.low >= max_range_size { fail Problem.long_range(text) }

  digits = text.cut_text("..").0.trim().size
  answers.reserve(range.high - range.low + 1)
  for step in 0..=range.high - range.low { answers.push((range.low + step).zero_pad(digits)) }
}

// Adds the answers that `positions` doesn't have yet.
fn add_positions(answers: [Text], edit positions: Map<Text, Size>) {
  for at in positions.size..answers.size {
    if positions.get_or_insert(answers[at], at) != at { fail Problem.repeated_answer(answers[at]) }
  }
}

fn Parser.parse_conditions(edit self, list: Str) -> List<Condition> {
  var conditions = List<Condition>()
  for text in list.split(';') {
    (left, some(right)) = text.cut('=') else fail Problem.bad_condition
    name = unicode.trim(left.trim_suffix("!"))
    Declared { question, offer } = @declared.get(name) else fail Problem.unknown_question(name)
    if conditions.any(other => other.question == question) { fail Problem.repeated_question(name) }

    var is_met_by = @select_once(offer, right, name)
    if left.ends_with("!") {
      for edit is_met in is_met_by { is_met = not is_met }
      if not is_met_by.has(true) { fail Problem.never_met(name) }
    }

    conditions.push(Condition { question, is_met_by })
  }

  conditions
}

fn Parser.select_once(edit self, offer: Size, list: Str, question: Str) -> List<Bool> {
  if @selections[offer].get(list) is some(known) { return known }

  is_named = @offers[offer].select(list, question)
  @selections[offer][list] = is_named
  is_named
}

// Says whether a condition's list names each answer. Each of its items has to name some, and a
// range mustn't leave it in doubt which it means.
fn Offer.select(edit self, list: Str, question: Str) -> List<Bool> {
  items = split_items(list)
  var is_named = List.filled(@answers.size, false)
  for item in items {
    if parse_range(item) is some(range) {
      found = @values.mark(range, edit is_named)
      for at in found.left_out {
        if not items.has(@answers[at]) { fail Problem.left_out(@answers[at], item) }
      }

      if found.unclear.first() is some(at) { fail Problem.unclear_number(@answers[at], item) }
      if not found.names_any { fail Problem.unknown_answer(question, item) }
    } else {
      add_positions(@answers, edit @positions)
      is_named[@positions.get(item) else fail Problem.unknown_answer(question, item)] = true
    }
  }

  is_named
}

fn split_items(list: Str) -> List<Str> {
  pieces = list.split(',').list()
  items = pieces.map(piece => unicode.trim(piece))
  for at in 1..pieces.size {
    if pieces[at - 1].bytes.last()?.is_digit() == true and pieces[at].get(0)?.is_digit() == true {
      fail Problem.comma_in_number("{items[at - 1]},{items[at]}")
    }
  }

  if items.any(item => item.is_empty()) { fail Problem.empty_answer }
  items
}

// Returns none for an ordinary answer, which is any that doesn't have a digit before its dots.
fn parse_range(item: Str) -> Range? {
  (before, some(after)) = item.cut_text("..") else return none
  first = before.trim()
  if not (first.bytes.last() is some(byte) and byte.is_digit()) { return none }

  low = first.parse_digits(10) else fail Problem.bad_range(item)
  high = after.trim().parse_digits(10) else fail Problem.bad_range(item)
  if low > high { fail Problem.bad_range(item) }
  Range { low, high }
}
