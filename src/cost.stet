// Ranks sets of questions: first by how many are confirmed, and then by how many there are in all.
// `confirmed` has a bit for each question.
import ./bits { contains, has }

pub type Cost = i128

// Each question costs 1, and a confirmed one costs this too, which is more than any list's size.
pub const referral_cost: Cost = 1 << 57

pub spec fn total_cost(questions: [Size], confirmed: [u64]) -> Int {
  questions.size + referral_cost * questions.count(question => has(confirmed, question))
}

pub inline fn cost_of(questions: [Size], confirmed: [u64]) -> Cost {
  claim result == total_cost(questions, confirmed)

  questions.size + referral_cost * questions.count(question => contains(confirmed, question))
}

// What a search for the cheapest set has shown that any set costs.
pub spec fn cost_or_over(found: List<Size>?, confirmed: [u64], limit: Int) -> Int {
  if found is some(questions) { total_cost(questions, confirmed) } else { limit + 1 }
}
