// How the costs of two sets compare.
part of cost

pub proof fn cost_splits(questions: [Size], confirmed: [u64], is_inside: fn(Size) -> Bool) {
  claim total_cost(questions, confirmed)
    == total_cost(questions.filter(each => is_inside(each)), confirmed)
      + total_cost(questions.filter(each => not is_inside(each)), confirmed)

  if questions.is_empty() { return }
  cost_splits(questions[..questions.size - 1], confirmed, is_inside)
}

pub proof fn subset_is_no_dearer(subset: [Size], whole: [Size], confirmed: [u64]) {
  require subset.all_distinct(question => question),
    every question in subset { whole.has(question) }
  claim count_referred(subset, confirmed) <= count_referred(whole, confirmed)
  claim count_asked(subset, confirmed) <= count_asked(whole, confirmed)

  pigeonhole(
    subset.filter(each => has(confirmed, each)),
    each => each,
    whole.filter(each => has(confirmed, each)),
  )
  pigeonhole(
    subset.filter(each => not has(confirmed, each)),
    each => each,
    whole.filter(each => not has(confirmed, each)),
  )
}

pub proof fn replacements_are_no_dearer(questions: [Size], replacements: [Size], confirmed: [u64]) {
  require replacements.size == questions.size
  require every at, question in questions {
    has(confirmed, question) or not has(confirmed, replacements[at])
  }

  claim total_cost(replacements, confirmed) <= total_cost(questions, confirmed)

  if questions.is_empty() { return }
  last = questions.size - 1
  replacements_are_no_dearer(questions[..last], replacements[..last], confirmed)
}
