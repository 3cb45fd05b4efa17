// Neighboring answers that no rule tells apart are a group, and the checker takes them all for the
// group's first. So thousands of towns may be just two groups.
import ./questionnaire { Questionnaire }

// Returns each group's first answer, for each question.
pub fn find_groups(questionnaire: Questionnaire) -> List<List<Size>> {
  proved require questionnaire.is_well_formed()
  claim are_groups(questionnaire, result)

  var differs_from_next = questionnaire.questions.map(each => List.filled(each.answers.size, false))
  for at, rule in questionnaire.rules {
    invariant has_room(questionnaire, differs_from_next)
    invariant every done in questionnaire.rules[..at] {
      every each in done.conditions { is_marked(each.is_met_by, differs_from_next[each.question]) }
    }

    for condition in rule.conditions {
      mark_changes(condition.is_met_by, edit differs_from_next[condition.question])
    }
  }

  groups = differs_from_next.map(changes => first_answers(changes))

  groups
}

fn mark_changes(is_met_by: [Bool], edit changes: [Bool]) {
  require changes.size == is_met_by.size
  claim is_marked(is_met_by, changes)
  claim every at in 0..changes.size {
    if (old changes)[at] { changes[at] }
  }

  for answer in 0..is_met_by.size - 1 {
    changes[answer] |= is_met_by[answer] != is_met_by[answer + 1]
  }
}

fn first_answers(changes: [Bool]) -> List<Size> {
  claim if changes.size > 0 { are_firsts(result, changes.size) }
  claim splits_at(result, changes)

  var firsts: List<Size> = [0]
  for answer, is_last in changes[..max(changes.size - 1, 0)] {
    invariant are_firsts(firsts, answer + 1)

    if is_last { firsts.push(answer + 1) }
  }

  firsts
}

// The groups divide up each question's answers, and no condition tells a group's answers apart.
pub spec fn are_groups(questionnaire: Questionnaire, groups: [List<Size>]) -> Bool {
  groups.size == questionnaire.questions.size
    and (every at, firsts in groups {
      are_firsts(firsts, questionnaire.questions[at].answers.size)
    })
    and every rule in questionnaire.rules {
      every each in rule.conditions {
        each.question < groups.size and are_alike(each.is_met_by, groups[each.question])
      }
    }
}

pub spec fn are_firsts(firsts: [Size], answer_count: Int) -> Bool {
  firsts.size > 0
    and firsts[0] == 0
    and (every first in firsts { first < answer_count })
    and every later in 0..firsts.size {
      every earlier in 0..later { firsts[earlier] < firsts[later] }
    }
}

pub spec fn is_in_group(firsts: [Size], answer: Int, group: Int) -> Bool {
  0 <= group < firsts.size
    and firsts[group] <= answer
    and (group + 1 == firsts.size or answer < firsts[group + 1])
}

pub spec fn are_alike(is_met_by: [Bool], firsts: [Size]) -> Bool {
  opaque
  every group in 0..firsts.size {
    every answer in 0..is_met_by.size {
      if is_in_group(firsts, answer, group) { is_met_by[answer] == is_met_by[firsts[group]] }
    }
  }
}

spec fn has_room(questionnaire: Questionnaire, changes: [List<Bool>]) -> Bool {
  changes.size == questionnaire.questions.size
    and every at, own in changes { own.size == questionnaire.questions[at].answers.size }
}

spec fn is_marked(is_met_by: [Bool], changes: [Bool]) -> Bool {
  changes.size == is_met_by.size
    and every at in 0..changes.size - 1 { changes[at] or is_met_by[at] == is_met_by[at + 1] }
}

spec fn splits_at(firsts: [Size], changes: [Bool]) -> Bool {
  every at in 0..changes.size - 1 {
    if changes[at] { firsts.has(at + 1) }
  }
}
