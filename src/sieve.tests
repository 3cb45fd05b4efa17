import random
import ./entry { Entry }
import ./rig { Rig }
import ./rules_file
import ./samples

// Unlike `Sieve.new`, this takes stand-ins that don't keep their rules.
pub fn replace_stand_ins(edit sieve: Sieve, take codes: List<Code>) { sieve.stand_ins = codes }

fn all_doubts(rig: Rig, entries: [Entry]) -> Doubts {
  rig.all_doubts(samples.form_of(entries, rig.packed).codes)
}

fn positions_where<T>(items: [T], test: fn(T) -> Bool) -> List<Size> {
  List.filled_by(items.size, at => Size(at)).filter(at => test(items[at]))
}

test "a rule is live unless a recorded answer escapes it" (seed: u64) {
  var rng = random.new(seed)
  household = samples.random_household(edit rng)
  rig = Rig.new(household.questionnaire)
  for _ in 0..5 {
    entries = household.random_form(edit rng)
    doubts = all_doubts(rig, entries)
    expect doubts.open == positions_where(entries, entry => entry is not :answer(_))
    expect doubts.rules == positions_where(household.questionnaire.rules, rule => {
      not rule.conditions.any(
        each => entries[each.question] is :answer(at) and not each.is_met_by[at]
      )
    })
  }
}

test "one question's rules may fill several windows" {
  var rules = "question a: 0..1\nquestion b: 0..699\nquestion c: 0..1\n"
  for answer in 0..700 { rules.add("forbid it: a = 1; b = {answer}\n") }
  questionnaire = rules_file.parse(rules)
  rig = Rig.new(questionnaire)
  expect rig.sieve.windows.size == 3
  expect all_doubts(rig, [:answer(1), :answer(699), :blank]).rules == [699]
  expect all_doubts(rig, [:answer(0), :blank, :blank]).rules == []
  expect all_doubts(rig, [:answer(1), :blank, :blank]).rules.size == 700
}

test "a blank is set aside with its rules just if one answer would keep them all" {
  questionnaire = rules_file.parse("""
    question age: child, adult
    question relation: head, spouse
    question married: no, yes
    forbid a child isn't married: age = child; married = yes
    forbid a spouse is married: relation = spouse; married = no
    """)
  rig = Rig.new(questionnaire)
  var doubts = Doubts.new(rig.sieve), effort = Effort.unlimited()
  head = samples.form_of([:answer(0), :answer(0), :blank], rig.packed)
  rig.sieve.find_doubts(head.codes, head.used, edit doubts, edit effort)
  expect doubts.rules == [] and doubts.open == []
  spouse = samples.form_of([:answer(0), :answer(1), :blank], rig.packed)
  rig.sieve.find_doubts(spouse.codes, spouse.used, edit doubts, edit effort)
  expect doubts.rules == [0, 1] and doubts.open == [2]
}

test "a question may have more rows than are near, and so may those after it" {
  odd_towns = List.filled_by(10_000, half => "{2 * half + 1}").join(", ")
  questionnaire = rules_file.parse("""
    question a: 0..1
    question town: 0..19999
    question b: 0..1
    forbid it: a = 1; town = {odd_towns}; b = 1
    """)
  rig = Rig.new(questionnaire)
  for (a, town, b) in [(1, 1, 1), (1, 19_999, 1), (0, 1, 1), (1, 19_998, 1), (1, 16_385, 0)] {
    rules = all_doubts(rig, [:answer(a), :answer(town), :answer(b)]).rules
    expect rules.size == a * (town % 2) * b
  }
}

test "a tail is only trusted if its answers keep its rules by themselves" {
  questionnaire = rules_file.parse("""
    question a: 0..1
    question b: 0..1
    forbid it: a = 1; b = 1
    """)
  packed = Packed.new(questionnaire)
  var sieve = Sieve.new(questionnaire, packed, Tails { starts: [1, 2], stand_ins: [0, 1] })
  for (stand_ins, is_safe) in [([2, 1], true), ([0, 2], false), ([0, 0], false), ([1, 2], false)] {
    replace_stand_ins(edit sieve, stand_ins.map(code => Code(code)))
    expect sieve.has_safe_reaches(questionnaire, packed.groups) == is_safe
  }
}
