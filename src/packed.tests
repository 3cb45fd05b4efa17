import random
import ./rules_file
import ./samples

// The plain version, which looks at one answer at a time.
fn plain_standing(rule: Rule, is_possible: [List<Bool>]) -> Standing {
  var escaping = List<Size>()
  for condition in rule.conditions {
    var can_meet = false
    for answer, is_met in condition.is_met_by {
      if not is_possible[condition.question][answer] { continue }
      if is_met { can_meet = true } else { _ = escaping.push_unique(condition.question) }
    }

    if not can_meet { return :kept }
  }

  match escaping {
    [] => :broken
    [question] => :hinges_on(question)
    else => :open
  }
}

test "a rule stands as the plain version says" (seed: u64) {
  var rng = random.new(seed)
  wide = samples.random_sample(edit rng).wide
  packed = Packed.new(wide)
  for _ in 0..10 {
    var is_possible = List<List<Bool>>(), possible = List.filled(packed.word_count, u64(0))
    for question, field in packed.fields {
      var answers = List.filled(wide.questions[question].answers.size, false)
      for _ in 0..rng.between(1, 3) {
        answer = rng.below(answers.size)
        answers[answer] = true
        at = field.start + samples.group_of(packed, question, answer)
        possible[at / 64] |= u64(1) << (at % 64)
      }

      is_possible.push(answers)
    }

    expected = wide.rules.map(rule => plain_standing(rule, is_possible))
    var effort = Effort.unlimited()
    expect List.filled_by(wide.rules.size, rule => packed.standing(rule, possible, edit effort))
      == expected
  }
}

test "a group's rules are those whose conditions its answers meet" (seed: u64) {
  var rng = random.new(seed)
  wide = samples.random_sample(edit rng).wide
  packed = Packed.new(wide)
  for rule, whole in wide.rules {
    for condition in whole.conditions {
      at = packed.rules_about[condition.question].find(rule) else panic("the rule is about it")
      for answer, is_met in condition.is_met_by {
        group = samples.group_of(packed, condition.question, answer)
        expect (packed.rules_met_by(condition.question, group)[at / 64] & bit(at) != 0) == is_met
      }
    }
  }
}

test "a field's mask has just its own bits" (start: u8, extra: u8) {
  field = Field { start, end: Int(start) + extra + 1 }
  for at in 0..640 {
    expect ((field.mask(at / 64) >> (at % 64)) & 1 == 1) == (field.start <= at < field.end)
  }
}

test "a question that has no possible answers is taken to meet its condition" {
  packed =
    Packed.new(rules_file.parse("question a: 0..1\nquestion b: 0..1\nforbid it: a = 0; b = 0"))
  var effort = Effort.unlimited()
  expect [0b00_00, 0b11_00, 0b01_00, 0b10_00].map(
    bits => packed.standing(0, [u64(bits)], edit effort)
  ) == [:broken, :hinges_on(1), :broken, :kept]
}

test "neighboring answers share a bit unless a rule tells them apart" {
  packed = Packed.new(rules_file.parse("""
    question age: 0..120
    question town: 1..5570
    forbid it: age = 0..13
    forbid it: age = 10..20, 120
    """))
  expect packed.groups == [[0, 10, 14, 21, 120], [0]]
  expect [0, 9, 10, 119, 120].map(age => samples.group_of(packed, 0, age)) == [0, 0, 1, 3, 4]
}
