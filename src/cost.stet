// Ranks sets of questions: first by how many are confirmed, and then by how many there are in all.
// `confirmed` has a bit for each question.
import ./bits { contains, has }
import ./mended { count_asked, count_referred }

part proofs/costs

pub type Cost = i128

// Each question costs 1, and a confirmed one costs this too, which is more than any list's size.
pub const referral_cost: Cost = 1 << 57

pub spec fn total_cost(questions: [Size], confirmed: [u64]) -> Int {
  questions.size + referral_cost * count_referred(questions, confirmed)
}

pub inline fn cost_of(questions: [Size], confirmed: [u64]) -> Cost {
  claim result == total_cost(questions, confirmed)

  questions.size + referral_cost * questions.count(question => contains(confirmed, question))
}

pub inline fn asked_in(questions: [Size], confirmed: [u64]) -> Int {
  claim result == count_asked(questions, confirmed)

  questions.size - questions.count(question => contains(confirmed, question))
}

// What a search for the cheapest set has shown that any set costs.
pub spec fn cost_or_over(found: List<Size>?, confirmed: [u64], limit: Int) -> Int {
  if found is some(questions) { total_cost(questions, confirmed) } else { limit + 1 }
}

// A set is only of more use than `best` if it costs less, and either refers fewer answers or asks
// at most `limit` questions. Returns the most that it can then cost.
pub inline fn room_to_beat(best: [Size], confirmed: [u64], limit: Size) -> Cost {
  claim result == room_under(best, confirmed, limit)

  cost_of(best, confirmed) - max(asked_in(best, confirmed) - limit, 1)
}

pub spec fn room_under(best: [Size], confirmed: [u64], limit: Int) -> Int {
  total_cost(best, confirmed) - max(count_asked(best, confirmed) - limit, 1)
}
