import random
import ./model
import ./questionnaire { Questionnaire, Rule }
import ./rules_file
import ./samples

test "a place is a tail if someone could fill it whatever the head's age" {
  rules = """
    question head's age: young, old
    question relation: child, parent
    question age: young, old
    forbid it: head's age = young; relation = child; age = old
    forbid it: head's age = old; relation = parent; age = young
    """
  expect find_tails(Packed.new(rules_file.parse(rules))).starts == [0, 1, 3]
}

test "the tails are those that the model can answer without the earlier questions' help" (
  seed: u64,
) {
  var rng = random.new(seed)
  var small = samples.random_sample(edit rng, max_questions: 5).small
  small.rules.truncate(rng.below(12))
  starts = find_tails(Packed.new(small)).starts
  for start in 0..=small.questions.size {
    shortened = small.rules.map(rule => {
      Rule { ..rule, conditions: rule.conditions.filter(each => each.question >= start) }
    })

    rules = shortened.filter(rule => not rule.conditions.is_empty())
    expect starts.has(start)
      == not model.consistent_forms(Questionnaire { ..small, rules }).is_empty()
  }
}

// Eleven questions can't have different answers out of ten, but it takes millions of steps to see.
test "the search for tails gives up on a hard one" {
  var rules = "question strict: no, yes\n"
  for at in 0..11 {
    rules.add("question q{at}: 0..9\n")
    for other in 0..at {
      for answer in 0..10 {
        rules.add("forbid it: strict = yes; q{other} = {answer}; q{at} = {answer}\n")
      }
    }
  }

  expect find_tails(Packed.new(rules_file.parse(rules))).starts == [12]
}
