import random { Rng }

const question_count = 11

fn random_conflicts(edit rng: Rng) -> List<List<Size>> {
  questions: List<Size> = List.filled_by(question_count, at => at)
  List.filled_by(rng.below(30), _ => rng.sample(questions, [2, 2, 2, 2, 3, 3, 4, 5][rng.below(8)]))
}

// The plain version tries every subset.
fn plain_smallest_size(conflicts: [List<Size>]) -> Int {
  var smallest = question_count
  for subset in 0..1 << question_count {
    size = u64(subset).count_ones()
    if size < smallest and conflicts.all(conflict => conflict.any(at => (subset >> at) & 1 == 1)) {
      smallest = size
    }
  }

  smallest
}

fn is_cover(cover: [Size], conflicts: [List<Size>]) -> Bool {
  conflicts.all(conflict => conflict.any(question => cover.has(question)))
}

fn bits_for(questions: [Size]) -> List<u64> {
  var words = List.filled(16, u64(0))
  for question in questions { add(edit words, question) }
  words
}

fn cover_of(conflicts: [List<Size>], limit: Cost, confirmed: [Size] = []) -> List<Size>? {
  var effort = Effort.unlimited()
  cheapest_cover(conflicts, bits_for(confirmed), limit, edit effort)
}

fn full_cover(conflicts: [List<Size>], confirmed: [Size] = []) -> List<Size> {
  cover_of(conflicts, (referral_cost + 1) * conflicts.size, confirmed)
    else panic("a question from each conflict is enough")
}

test "small cases" {
  expect full_cover([]) == []
  expect full_cover([[7], [7], [3, 9]]) == [3, 7]
  expect full_cover([[1, 5], [5, 900], [2, 5]]) == [5]
}

test "the busiest question needn't be in the cover" {
  expect full_cover([[0, 1], [0, 2], [0, 3], [1, 4], [2, 5], [3, 6]]) == [1, 2, 3]
}

test "a cover is as small as the plain version's" (seed: u64) {
  var rng = random.new(seed)
  conflicts = random_conflicts(edit rng)
  cover = full_cover(conflicts)
  expect is_cover(cover, conflicts) and cover.size == plain_smallest_size(conflicts)
  expect cover_of(conflicts, cover.size)?.size == cover.size
  if cover.size > 0 { expect cover_of(conflicts, cover.size - 1) is none }
}

test "separate components are covered when their questions are mixed across words" (seed: u64) {
  var rng = random.new(seed), conflicts = List<List<Size>>(), smallest = 0
  for component in 0..8 {
    own = random_conflicts(edit rng)
    smallest += plain_smallest_size(own)
    conflicts.append(own.map(conflict => conflict.map(question => Size(8 * question + component))))
  }

  cover = full_cover(conflicts)
  expect is_cover(cover, conflicts) and cover.size == smallest
  if smallest > 0 { expect cover_of(conflicts, smallest - 1) is none }
}

// Each triangle needs two questions where the bound says one, so it matters that they're separated.
test "a hundred triangles that are joined by one question" {
  var conflicts = List<List<Size>>()
  for a in 1..300 by 3 {
    conflicts.append([[a, a + 1], [a + 1, a + 2], [a, a + 2], [0, a]])
  }

  expect full_cover(conflicts).size == 200
}

test "a confirmed question is only taken if no number of others would do" {
  expect full_cover([[0, 1], [0, 2], [0, 3]], confirmed: [0]) == [1, 2, 3]
  expect full_cover([[0, 1], [1, 2], [1, 3]], confirmed: [0, 1]) == [1]
  expect full_cover([[0, 1], [0, 2], [1, 3], [1, 4]], confirmed: [0, 1, 2]) == [0, 3, 4]
}

// Counts the confirmed questions, and then the others.
fn rank(cover: [Size], confirmed: [Size]) -> (Int, Int) {
  (cover.count(at => confirmed.has(at)), cover.count(at => not confirmed.has(at)))
}

fn plain_best_rank(conflicts: [List<Size>], confirmed: [Size]) -> (Int, Int) {
  questions: List<Size> = List.filled_by(question_count, at => at)
  var best = rank(questions, confirmed)
  for subset in 0..1 << question_count {
    if conflicts.all(conflict => conflict.any(at => (subset >> at) & 1 == 1)) {
      found = rank(questions.filter(at => (subset >> at) & 1 == 1), confirmed)
      if found < best { best = found }
    }
  }

  best
}

test "a cover has the fewest confirmed questions, and then the fewest others" (seed: u64) {
  var rng = random.new(seed), conflicts = List<List<Size>>(), confirmed = List<Size>()
  var best = (0, 0)
  for component in 0..rng.between(1, 8) {
    own = random_conflicts(edit rng)
    own_confirmed =
      rng.sample(List.filled_by(question_count, at => Size(at)), rng.below(question_count + 1))
    (referred, asked) = plain_best_rank(own, own_confirmed)
    best = (best.0 + referred, best.1 + asked)
    conflicts.append(own.map(conflict => conflict.map(question => Size(8 * question + component))))
    confirmed.append(own_confirmed.map(question => Size(8 * question + component)))
  }

  cover = full_cover(conflicts, confirmed)
  expect is_cover(cover, conflicts) and rank(cover, confirmed) == best

  cost = cost_of(cover, bits_for(confirmed))
  expect cover_of(conflicts, cost, confirmed) == cover
  if cost > 0 { expect cover_of(conflicts, cost - 1, confirmed) is none }
}

test "a hundred confirmed triangles that are joined by a question that isn't" {
  var conflicts = List<List<Size>>()
  for a in 1..300 by 3 {
    conflicts.append([[a, a + 1], [a + 1, a + 2], [a, a + 2], [0, a], [0, a + 1], [0, a + 2]])
  }

  confirmed = List.filled_by(300, at => Size(at + 1))
  expect rank(full_cover(conflicts, confirmed), confirmed) == (200, 1)
}
