import random
import ./plain/rules_file as plain

const questions = "question age: 0..3, unsure\nquestion marital status: single, married\n"

fn answers_of(list: Str) -> List<Text> { parse("question q: {list}").questions[0].answers }

fn conditions_of(list: Str) -> List<Condition> {
  parse("{questions}forbid it: {list}").rules[0].conditions
}

// Returns what's wrong with a line that follows the two questions.
fn problem_in(line: Str) -> Problem? {
  _ = parse(questions + line) catch mistake {
    expect mistake.line == 3
    return mistake.problem
  }

  none
}

test "questions and rules are read, and comments and blank lines are skipped" {
  text = "\u{feff}# Ages\r\n\r\n{questions}  forbid too young : age = 0..1;marital status=married"
  expect parse(text) == Questionnaire {
    questions: [
      Question { name: "age", answers: Frozen.of(["0", "1", "2", "3", "unsure"]) },
      Question { name: "marital status", answers: Frozen.of(["single", "married"]) },
    ],
    rules: [
      Rule {
        name: "too young",
        conditions: [
          Condition { question: 0, is_met_by: [true, true, false, false, false] },
          Condition { question: 1, is_met_by: [false, true] },
        ],
      },
    ],
  }
}

test "a range keeps its leading zeros, and other dots are part of an answer" {
  expect answers_of("08..10, 99 .. 100") == ["08", "09", "10", "99", "100"]
  expect answers_of("other..., 1.5") == ["other...", "1.5"]
  expect answers_of("9223372036854775807..9223372036854775807") == ["9223372036854775807"]
}

test "an accent is the same however it's encoded" {
  expect answers_of("na\u{303}o") == ["n\u{e3}o"]
}

test "a condition lists the answers that meet it, or with != those that don't" {
  expect conditions_of("age = unsure, 2..900")[0].is_met_by == [false, false, true, true, true]
  expect conditions_of("age != 0, 3")[0].is_met_by == [false, true, true, false, true]
}

// Returns none if the rule is refused.
fn named_by(range: Str, answers: [Text]) -> List<Bool>? {
  text = "question q: {answers.join(", ")}\nforbid it: q = {range}"
  questionnaire = parse(text) catch _ { return none }
  questionnaire.rules[0].conditions[0].is_met_by
}

fn spelled(edit rng: random.Rng, hundredths: Int) -> Text {
  whole = (hundredths / 100).zero_pad(rng.between(1, 2))
  decimal = "{whole}.{(hundredths % 100).zero_pad(2)}"
  [decimal.without_trailing_zeros(), decimal, decimal + "00"][rng.below(3)]
}

test "a range names just the answers whose values are in it, however they're spelled" (seed: u64) {
  var rng = random.new(seed)
  values = rng.sample(List.filled_by(120, at => 5 * at), rng.between(1, 40))
  answers = values.map(hundredths => spelled(edit rng, hundredths))
  low = rng.below(6)
  high = low + rng.below(4)
  is_within = values.map(hundredths => 100 * low <= hundredths <= 100 * high)
  expect named_by("{low}..{high}", answers) == if is_within.has(true) { is_within } else { none }
}

// A Brazilian writes 2.500 for 2500, and others write it for two and a half.
test "a range is refused just if it would have to guess what a dot means" (seed: u64) {
  var rng = random.new(seed)
  number = 1000 + 250 * rng.below(12)
  ends = [0, 1, 2, 3, 999, 1000, 2500, 9999]
  low = ends[rng.below(ends.size)]
  high = max(low, ends[rng.below(ends.size)])
  answers = ["{low}", "{number / 1000}.{(number % 1000).zero_pad(3)}"]
  as_thousands = low <= number <= high
  as_decimal = 1000 * low <= number <= 1000 * high
  expect named_by("{low}..{high}", answers)
    == if as_thousands == as_decimal { [true, as_decimal] } else { none }
}

test "several dots may mark thousands, but other answers with dots aren't numbers" {
  answers: List<Text> = ["1.000.000", "1.2.3", "1.", "1.5 kg", "1.00.000", "0.500"]
  expect named_by("6..1000000", answers) == [true, false, false, false, false, false]
  expect named_by("0..1000000", [answers[0], answers[5]]) == [true, true]
  expect named_by("0..1000000", [answers[0], answers[each(1..5)]]) is none
}

test "a number that's too large for any range is still a number" {
  answer = each("99999999999999999999.5", "1.000.000.000.000.000.000.000")
  expect named_by("0..9", ["1", answer]) == [true, false]
}

test "a range leaves out an answer that has no digits in it, unless that's listed too" {
  answers: List<Text> = ["infant", "<1", "1", "14", "65+"]
  expect named_by("14..64", answers) == [false, false, false, true, false]
  expect named_by("<1, 0..13", answers) == [false, true, true, false, false]
}

// Returns the line and the message, or none if the rules are accepted.
fn refusal_of(text: Str) -> Text? {
  _ = parse(text) catch mistake { return "{mistake.line}: {mistake.problem.message()}" }
  none
}

// An answer that isn't a number, and the values of its runs of digits.
type Label { text: Text, runs: List<Int> }

fn random_label(edit rng: random.Rng) -> Label {
  (a, b) = (rng.below(30), rng.below(30))
  labels = [
    Label { text: "<{a}", runs: [a] },
    Label { text: "{a}+", runs: [a] },
    Label { text: "-{a}", runs: [a] },
    Label { text: "{a}.", runs: [a] },
    Label { text: "n\u{ba}00{a}", runs: [a] },
    Label { text: "{a}-{b}", runs: [a, b] },
    Label { text: "{a}.{b} kg", runs: [a, b] },
    Label { text: "99999999999999999999 or {b}", runs: [b] },
    Label { text: "infant", runs: [] },
  ]
  labels[rng.below(labels.size)]
}

test "a range is refused just if it leaves out an answer with digits in it" (seed: u64) {
  var rng = random.new(seed)
  var labels = List.filled_by(rng.between(1, 4), _ => random_label(edit rng))
  labels = labels.sorted_by(label => label.text)
  labels.dedup_by(label => label.text)
  rng.shuffle(edit labels)
  low = rng.below(30)
  high = low + rng.below(10)
  listed = labels.filter(_ => rng.chance(0.4)).map(label => label.text)
  var items = listed + ["{low}..{high}", "40..41"]
  rng.shuffle(edit items)

  // It doesn't help that another condition lists the answer.
  answers = labels.map(label => label.text).join(", ")
  text = """
    question a: 0..41, {answers}
    question b: 0..41, {answers}
    forbid it: a = {answers}; b {["=", "!="][rng.below(2)]} {items.join(", ")}
    """
  left_out = labels.first_where(label => {
    not listed.has(label.text) and label.runs.any(run => low <= run <= high)
  })

  expect refusal_of(text) == left_out.map(label => {
    "3: \"{label.text}\" isn't a number, so {low}..{high} leaves it out: list it too, or change the range"
  })
}

test "a list is refused just if a comma has a digit directly on both sides" (seed: u64) {
  var rng = random.new(seed)
  offered: List<Text> = ["0..1", "500", "2.5", "a7", "8b", "65+", "<9", "n\u{e3}o"]
  items = rng.sample(offered, rng.between(2, 5))
  var list = copy items[0], joined = List<Text>()
  for at in 1..items.size {
    comma = [",", ",", ", ", " ,", ",\u{a0}"][rng.below(5)]
    if comma == "," and list[list.size - 1].is_digit() and items[at][0].is_digit() {
      joined.push("{items[at - 1]},{items[at]}")
    }

    list.add(comma + items[at])
  }

  // The commas in the comment and in the names don't count.
  start = "# 1,500\nquestion q1,2: {offered.join(", ")}\n"
  line = ["question q3,4: ", "forbid 5,6: q1,2 = ", "forbid 5,6: q1,2 != "][rng.below(3)]
  match joined.first() {
    some(number) => expect refusal_of(start + line + list)
      == "3: put a space after the comma in \"{number}\", or write the number without it"
    none => expect parse(start + line + list) == parse(start + line + items.join(", "))
  }
}

test "a mistake in a question is refused" {
  expect problem_in("ask sex: female, male") == :unknown_line
  expect problem_in("question sex") == :unknown_line
  expect problem_in("question : yes") == :unknown_line
  expect problem_in("question a=b: yes") == :bad_name
  expect problem_in("question age: yes") == :repeated_question("age")
  expect problem_in("question sex:") == :empty_answer
  expect problem_in("question rooms: 1..3, 3") == :repeated_answer("3")
  expect problem_in("question rooms: 3..1") == :bad_range("3..1")
  expect problem_in("question rooms: -1..3") == :bad_range("-1..3")
  expect problem_in("question rooms: 1..") == :bad_range("1..")
  expect problem_in("question rooms: 0..100000") == :long_range("0..100000")
}

test "a mistake in a rule is refused" {
  expect problem_in("forbid it:") == :bad_condition
  expect problem_in("forbid it: age = 1;") == :bad_condition
  expect problem_in("forbid it: sex = male") == :unknown_question("sex")
  expect problem_in("forbid it: age = 1; age = 2") == :repeated_question("age")
  expect problem_in("forbid it: age = 4") == :unknown_answer("age", "4")
  expect problem_in("forbid it: age = 4..9") == :unknown_answer("age", "4..9")
  expect problem_in("forbid it: age = 1,") == :empty_answer
  expect problem_in("forbid it: marital status != single, married") == :never_met("marital status")
}

// The rest of Unicode's line breaks. An editor may show any of them as the end of a line.
const other_breaks: List<Text> = ["\r", "\u{b}", "\u{c}", "\u{85}", "\u{2028}", "\u{2029}"]

test "however a line ends, the next isn't lost in it" {
  before = each("# A comment", "question sex: female, male", "forbid it: age = 1")
  after = each("# Another", "question work: none, fishing", "forbid it: age = 2")
  ending = other_breaks[each(0..other_breaks.size)]
  expect problem_in(before + ending + after) == :odd_line_break

  // Beside an LF it hides nothing.
  expected = parse("{questions}{before}\n{after}")
  expect parse("{questions}{before}{ending}\r\n{ending}{after}{ending}") == expected
}

test "damaged text is read or refused, without a panic" (position: u8, insert: Text, cut: u8) {
  text = "{questions}forbid it: age != 1..2, unsure; marital status = married\n"
  at = Int(position) % text.size
  _ = parse(text[..at] + insert + text[min(at + cut % 4, text.size)..]) catch _ { return }
}

// Each is a list for a question or a condition. Several are mistakes as one or the other.
const lists: List<Text> = [
  "0..3",
  " 0..3",
  "00..03",
  "2",
  "02",
  "1..2, 3",
  "1..2, 2",
  "a, 2, 007",
  "a",
  "a, a",
  "7..9",
  "3..1",
  "a,",
  "0..9, 0..100000",
  "0.5, 3.0, 3.5, 0.500, 1., 1.2.3",
  "2.500, 1.000.000",
  "<1, 1..3, 7+",
  "0..3, <1",
  "a, 0..1,500 ,2",
  "a,2",
  "0..5000",
  "3000..2000000",
]

test "rules are read or refused just as the plain version does it" (seed: u64) {
  var rng = random.new(seed), text = ""
  for _ in 0..40 {
    (name, list) = ("q{rng.below(4)}", lists[rng.below(lists.size)])
    line = if rng.chance(0.3) {
      "question {name}: {list}\n"
    } else {
      "forbid it: {name} {["=", "!="][rng.below(2)]} {list}\n"
    }

    expected = plain.parse(text + line) catch mistake {
      expect parse(text + line) fails Mistake { .. }
      _ = parse(text + line) catch own { expect "{own}" == "{mistake}" }
      continue
    }

    text.add(line)
    expect parse(text) == expected
  }
}
