import ./questionnaire { Question, Rule }

fn no_married_child() -> Questionnaire {
  Questionnaire {
    questions: [
      Question { name: "age", answers: Frozen.of(["child", "adult"]) },
      Question { name: "married", answers: Frozen.of(["no", "yes"]) },
    ],
    rules: [
      Rule {
        name: "a child isn't married",
        conditions: [
          Condition { question: 0, is_met_by: [true, false] },
          Condition { question: 1, is_met_by: [false, true] },
        ],
      },
    ],
  }
}

const married_child: List<Entry> = [:answer(0), :answer(1)]

test "a form is mended by changing an answer that's in the set, or by filling a blank" {
  expect is_mended(no_married_child(), married_child, [0], [1, 1])
  expect is_mended(no_married_child(), married_child, [1], [0, 0])
  expect is_mended(no_married_child(), [:blank, :answer(1)], [], [1, 1])
  expect is_mended(no_married_child(), [:unlisted, :answer(1)], [0], [1, 1])
}

test "a form that still breaks a rule isn't mended" {
  expect not is_mended(no_married_child(), married_child, [0, 1], [0, 1])
}

test "an answer that isn't in the set can't change" {
  expect not is_mended(no_married_child(), married_child, [1], [1, 1])
  expect not is_mended(no_married_child(), [:unlisted, :answer(1)], [], [1, 1])
}

test "every question needs one of its own answers" {
  expect not is_mended(no_married_child(), married_child, [0, 1], [1, 2])
  expect not is_mended(no_married_child(), married_child, [0, 1], [1])
}
