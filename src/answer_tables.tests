import random
import ./sample_files

fn each_in_its_own_group(answers: [Text]) -> List<Size> { List.filled_by(answers.size, at => at) }

test "an answer's code is its group's, and anything else but an empty cell isn't found" {
  var tables = Tables.new(';')
  table = tables.add(["no", "a;b", "fourteen bytes", "fourteen bytes!", "yes"], [0, 1, 3])
  cells = ["", "no", "a;b", "fourteen bytes", "fourteen bytes!", "yes"]
  expect cells.map(cell => tables.find(table, cell) else 99) == [0, 1, 2, 2, 3, 3]
  for cell in ["n", "no;", "no\u{0}", "a", "fourteen bytes?", ";"] {
    expect tables.find(table, cell) is none
  }
}

test "every answer is found in its own table, and no other is" (seed: u64) {
  var rng = random.new(seed), tables = Tables.new(",|"[rng.below(2)])
  lists = List.filled_by(3, _ => {
    sample_files.random_answers(edit rng, 1 + rng.below([3, 40, 400][rng.below(3)]))
  })

  added = lists.map(answers => tables.add(answers, each_in_its_own_group(answers)))
  for at, answers in lists {
    codes = Map.of(each_in_its_own_group(answers), group => (answers[group], code_of(group)))
    for cell in lists.flatten() { expect tables.find(added[at], cell) == codes.get(cell) }
  }
}

test "a question may have more answers than there are slots" {
  answers = List.filled_by(70_000, at => "{at}")
  var tables = Tables.new(',')
  table = tables.add(answers, each_in_its_own_group(answers))
  for at in 65_000..70_000 { expect tables.find(table, answers[at]) == code_of(at) }
}

test "answers are still found when the slots run out" {
  var tables = Tables.new(',')
  for list in 0..150 {
    answers = List.filled_by(if list < 140 { 100 } else { 3 }, at => "{list} {at * at}")
    table = tables.add(answers, each_in_its_own_group(answers))
    for at, answer in answers { expect tables.find(table, answer) == code_of(at) }
  }

  expect tables.slots_used > slot_capacity - 256
}
