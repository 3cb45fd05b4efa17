const no_married_child = Questionnaire {
  questions: [
    Question { name: "age", answers: ["child", "adult"] },
    Question { name: "married", answers: ["no", "yes"] },
  ],
  rules: [
    Rule {
      name: "a child isn't married",
      conditions: [
        Condition { question: 0, is_met_by: [true, false] },
        Condition { question: 1, is_met_by: [false, true] },
      ],
    },
  ],
}

const married_child: List<Entry> = [:answer(0), :answer(1)]

test "a form is mended by changing an answer that's asked again, or by filling a blank" {
  expect no_married_child.is_mended(married_child, [0], [1, 1])
  expect no_married_child.is_mended(married_child, [1], [0, 0])
  expect no_married_child.is_mended([:blank, :answer(1)], [], [1, 1])
  expect no_married_child.is_mended([:unlisted, :answer(1)], [0], [1, 1])
}

test "a form that still breaks a rule isn't mended" {
  expect not no_married_child.is_mended(married_child, [0, 1], [0, 1])
}

test "an answer that isn't asked again can't change" {
  expect not no_married_child.is_mended(married_child, [1], [1, 1])
  expect not no_married_child.is_mended([:unlisted, :answer(1)], [], [1, 1])
}

test "every question needs one of its own answers" {
  expect not no_married_child.is_mended(married_child, [0, 1], [1, 2])
  expect not no_married_child.is_mended(married_child, [0, 1], [1])
}
