// Random lookup tables and sums for the tests, written with one rule for each row.
import random { Rng }
import ./entry { Entry }
import ./questionnaire { Questionnaire }
import ./rules_file

// `consistent` has every form that keeps the rules.
pub data Table { questionnaire: Questionnaire, consistent: List<List<Size>> }

// The table's own questions are a, b and c. `rows` has the answers that they can have together.
type Draft { sizes: List<Int>, rules: List<Text> = [], rows: List<List<Size>> = [] }

// It has about `rule_count` rules, and its questions and its rules may be in any order. One more
// question, d, can narrow a's answers, and two others have a rule of their own.
pub fn random_table(edit rng: Rng, rule_count: Int) -> Table {
  var draft = if rng.chance(0.5) { places(edit rng, rule_count) } else { sum(rule_count.isqrt()) }
  least = rng.between(1, draft.sizes[0] - 1)
  draft.rules.push("d = 1; a = 0..{least - 1}")
  draft.rules.push("e = 1; f = 1")
  if rng.chance(0.3) { rng.shuffle(edit draft.rules) }

  sizes = draft.sizes + [2, 2, 2]
  var order = List.filled_by(sizes.size, at => at)
  rng.shuffle(edit order)
  lines = order.map(at => "question {["a", "b", "c", "d", "e", "f"][at]}: 0..{sizes[at] - 1}")
    + draft.rules.map(rule => "forbid it: {rule}")

  var consistent = List<List<Size>>()
  for row in draft.rows {
    for d in 0..if row[0] < least { 1 } else { 2 } {
      for (e, f) in [(0, 0), (0, 1), (1, 0)] {
        form = row + [Size(d), Size(e), Size(f)]
        consistent.push(order.map(at => form[at]))
      }
    }
  }

  Table { questionnaire: rules_file.parse(lines.join("\n")), consistent }
}

// Each town, c, is in a state, b, and each state is in a region, a.
fn places(edit rng: Rng, town_count: Int) -> Draft {
  var draft = Draft { sizes: [3, 9, town_count] }
  var states = List.filled_by(town_count, town => 9 * town / town_count)
  if rng.chance(0.5) { rng.shuffle(edit states) }
  for state in 0..9 { draft.rules.push("b = {state}; a != {state / 3}") }
  for town, state in states {
    draft.rules.push("c = {town}; b != {state}")
    draft.rows.push([state / 3, state, town])
  }

  draft
}

// a + b = c.
fn sum(size: Int) -> Draft {
  var draft = Draft { sizes: [size, size, size] }
  for a in 0..size {
    for b in 0..size {
      if a + b < size {
        draft.rules.push("a = {a}; b = {b}; c != {a + b}")
        draft.rows.push([a, b, a + b])
      } else {
        draft.rules.push("a = {a}; b = {b}")
      }
    }
  }

  draft
}

// Returns a consistent form, with some of its answers erased or changed.
pub fn Table.random_form(self, edit rng: Rng) -> List<Entry> {
  filled = @consistent[rng.below(@consistent.size)]
  slip_share = [0.0, 0.3, 1.0][rng.below(3)]
  List.filled_by(filled.size, at => {
    if rng.chance(0.4) {
      Entry.blank
    } else if rng.chance(slip_share) {
      Entry.answer(rng.below(@questionnaire.questions[at].answers.size))
    } else {
      Entry.answer(filled[at])
    }
  })
}
