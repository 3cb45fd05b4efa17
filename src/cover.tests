import random { Rng }

const question_count = 11

fn random_conflicts(edit rng: Rng) -> List<List<Size>> {
  questions: List<Size> = List.filled_by(question_count, at => at)
  List.filled_by(rng.below(30), _ => rng.sample(questions, [2, 2, 2, 2, 3, 3, 4, 5][rng.below(8)]))
}

// The plain version tries every subset.
fn plain_smallest_size(conflicts: [List<Size>]) -> Int {
  var smallest = question_count
  for subset in 0..1 << question_count {
    size = u64(subset).count_ones()
    if size < smallest and conflicts.all(conflict => conflict.any(at => (subset >> at) & 1 == 1)) {
      smallest = size
    }
  }

  smallest
}

fn is_cover(cover: [Size], conflicts: [List<Size>]) -> Bool {
  conflicts.all(conflict => conflict.any(question => cover.has(question)))
}

fn cover_of(conflicts: [List<Size>], limit: Size) -> List<Size>? {
  var effort = Effort.unlimited()
  smallest_cover(conflicts, limit, edit effort)
}

fn full_cover(conflicts: [List<Size>]) -> List<Size> {
  cover_of(conflicts, conflicts.size) else panic("a question from each conflict is enough")
}

test "small cases" {
  expect full_cover([]) == []
  expect full_cover([[7], [7], [3, 9]]) == [3, 7]
  expect full_cover([[1, 5], [5, 900], [2, 5]]) == [5]
}

test "the busiest question needn't be in the cover" {
  expect full_cover([[0, 1], [0, 2], [0, 3], [1, 4], [2, 5], [3, 6]]) == [1, 2, 3]
}

test "a cover is as small as the plain version's" (seed: u64) {
  var rng = random.new(seed)
  conflicts = random_conflicts(edit rng)
  cover = full_cover(conflicts)
  expect is_cover(cover, conflicts) and cover.size == plain_smallest_size(conflicts)
  expect cover_of(conflicts, cover.size)?.size == cover.size
  if cover.size > 0 { expect cover_of(conflicts, cover.size - 1) is none }
}

test "separate groups are covered when their questions are mixed across words" (seed: u64) {
  var rng = random.new(seed), conflicts = List<List<Size>>(), smallest = 0
  for group in 0..8 {
    own = random_conflicts(edit rng)
    smallest += plain_smallest_size(own)
    conflicts.append(own.map(conflict => conflict.map(question => Size(8 * question + group))))
  }

  cover = full_cover(conflicts)
  expect is_cover(cover, conflicts) and cover.size == smallest
  if smallest > 0 { expect cover_of(conflicts, smallest - 1) is none }
}

// Each triangle needs two questions where the bound says one, so it matters that they're separated.
test "a hundred triangles that are joined by one question" {
  var conflicts = List<List<Size>>()
  for a in 1..300 by 3 {
    conflicts.append([[a, a + 1], [a + 1, a + 2], [a, a + 2], [0, a]])
  }

  expect full_cover(conflicts).size == 200
}
