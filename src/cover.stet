// Finds a smallest cover of some conflicts: a set of questions that has one from each of them.
//
// It takes the questions that it has no choice about, splits what's left into groups that share no
// question, and tries each group with and without its busiest question. It abandons a subset as
// soon as that can't beat the best so far.
import ./bits {
  add, add_all, each_member, first_member, has, has_at_most_one, is_single, list_members, lists,
  overlaps, share,
}
import ./effort { Effort, sorting_cost }
import ./sets { Sets, is_without }

part proofs/smallest

pub spec fn covers(questions: [Size], conflicts: [List<Size>]) -> Bool {
  every conflict in conflicts {
    any question in conflict { questions.has(question) }
  }
}

// No cover has fewer than `count` questions.
pub spec fn takes_at_least(conflicts: [List<Size>], count: Int) -> Bool {
  opaque
  every questions: List<Size> {
    if covers(questions, conflicts) { questions.size >= count }
  }
}

// Returns the cover in order, or none if it would have more than `limit` questions.
pub fn smallest_cover(conflicts: [List<Size>], limit: Size, edit effort: Effort) -> List<Size>? {
  require conflicts.all(conflict => not conflict.is_empty())
  claim if succeeds { takes_at_least(conflicts, result?.size else limit + 1) }
  claim if succeeds and result is some(found) {
    covers(found, conflicts) and every question in found {
      any conflict in conflicts { conflict.has(question) }
    }
  }

  if conflicts.is_empty() { return [] }

  effort.spend(2 * sorting_cost(conflicts.sum(conflict => conflict.size)))

  // Only the questions that are in a conflict get a bit, so one word is usually enough for a set.
  questions = questions_in(conflicts)
  by_size = conflicts.sorted_by(each => each.size)
  sets = sets_of(by_size, questions)
  spec rows = sets.rows

  found = cover_within(sets, limit, edit effort)
  proof conflicts_need_as_many(conflicts, questions, rows, found?.size else limit + 1)
  members = try found
  cover = members.map(member => questions[member])
  prove every at, member in members { member < questions.size and cover[at] == questions[member] }
  prove covers(cover, conflicts)
  cover.sorted()
}

// Returns them in order.
fn questions_in(conflicts: [List<Size>]) -> List<Size> {
  claim every question in result {
    any conflict in conflicts { conflict.has(question) }
  }

  claim every conflict in conflicts {
    every question in conflict { result.get(member_for(question, result)) == question }
  }

  var questions = conflicts.flat_map(conflict => conflict).sorted()
  questions.dedup()
  prove every conflict in conflicts {
    every question in conflict { questions.has(question) }
  }

  questions
}

// A set's members are the positions of its questions in `questions`, which is in order.
fn sets_of(conflicts: [List<Size>], questions: [Size]) -> Sets {
  claim result.size == conflicts.size
  claim every at, conflict in conflicts { stands_for(result.rows[at], conflict, questions) }

  var sets = Sets.all_empty(questions.size.ceil_div(64), conflicts.size)
  for at, conflict in conflicts {
    invariant every other, row in sets.rows {
      stands_for(row, if other < at { conflicts[other] } else { [] }, questions)
    }

    spec before = sets
    for done, question in conflict {
      invariant sets.size == conflicts.size
        and stands_for(sets.rows[at], conflict[..done], questions)
      invariant every other, row in sets.rows { other == at or row == before.rows[other] }

      sets.add(at, member_for(question, questions))
    }
  }

  sets
}

inline fn member_for(question: Size, questions: [Size]) -> Size {
  questions.partition_point(other => other < question)
}

// Returns a smallest cover, or none if that would have more than `limit` members.
fn cover_within(take sets: Sets, limit: Int, edit effort: Effort) -> List<Size>? {
  claim if succeeds { is_best(sets.rows, limit, result) }

  var cover = take_obvious_members(edit sets, edit effort)
  found = cover_groups(sets, limit - cover.size, edit effort)
  members = try found
  cover.extend(members)
  cover
}

// The same, for sets that have no obvious members.
fn cover_groups(take sets: Sets, limit: Int, edit effort: Effort) -> List<Size>? {
  claim if succeeds { is_best(sets.rows, limit, result) }

  spec rows = sets.rows
  groups = separate_groups(sets, edit effort)
  spec all = groups
  bounds = groups.map(group => lower_bound(group))
  var cover = List<Size>(), spare = limit - bounds.sum()

  // What each group is known to need.
  spec var counts: [Int] = bounds
  proof sets_need_the_sum(rows, all, counts)
  if spare < 0 { return none }

  for at, group in take groups {
    invariant spare >= 0 and spare == limit - counts.sum() and cover.size == counts[..at].sum()
    invariant every done in all[..at] { hits_all(cover, done.rows) }

    found = cover_group(group, bounds[at], bounds[at] + spare, edit effort)
    spec counts = counts.with_item_at(at, found?.size else bounds[at] + spare + 1)
    proof sets_need_the_sum(rows, all, counts)
    members = try found
    spare -= members.size - bounds[at]
    cover.extend(members)
  }

  proof sets_need_the_sum(rows, all, counts)
  cover
}

// The same, for sets that each have several members, and that need at least `bound` to cover.
fn cover_group(take group: Sets, bound: Int, limit: Int, edit effort: Effort) -> List<Size>? {
  proved require needs(group.rows, bound)
  claim if succeeds { is_best(group.rows, limit, result) }

  spec rows = group.rows
  busiest = busiest_member(group, edit effort)
  others = without_sets_of(group, busiest)
  spec other_rows = others.rows
  with_it = cover_within(others, limit - 1, edit effort).map(rest => rest + [busiest])
  prove if with_it is some(members) { hits_all(members, rows) }

  to_beat = with_it?.size else limit + 1
  if to_beat == bound { return with_it }
  group.remove_everywhere(busiest)
  spec rest = group.rows
  without_it = cover_within(group, to_beat - 1, edit effort)
  spec count = without_it?.size else to_beat
  proof needs_either_way(rows, busiest, other_rows, rest, count)
  without_it else with_it
}

// Returns the sets that don't have the member.
inline fn without_sets_of(sets: Sets, member: Size) -> Sets {
  claim every row in result.rows { sets.rows.has(row) and not has(row, member) }
  claim every row in sets.rows { has(row, member) or result.rows.has(row) }

  var others = copy sets, chosen = sets.empty_set()
  add(edit chosen, member)

  others.retain(chosen, should_overlap: false)
  others
}

// Returns members that some smallest cover has, and removes the sets that they cover.
fn take_obvious_members(edit sets: Sets, edit effort: Effort) -> List<Size> {
  claim if succeeds { reduces(old sets.rows, result, sets.rows) }

  var members = List<Size>()
  loop {
    // Nothing is lost by taking these members first.
    invariant reduces(old sets.rows, members, sets.rows)

    effort.spend(4 * pass_cost(sets))
    spec whole = sets.rows
    drop_lone_members(edit sets)
    spec trimmed = sets.rows
    spec before = members
    proof reduces_again(old sets.rows, members, whole, [], trimmed)
    taken = only_members(sets)
    if taken.all(bits => bits == 0) { return members }
    list_members(taken, edit members)
    sets.retain(taken, should_overlap: false)
    proof only_members_are_needed(trimmed, taken, members[before.size..], sets.rows)
  }
}

// Returns the members that have a set to themselves.
inline fn only_members(sets: Sets) -> List<u64> {
  claim are_only_members(result, sets.rows)

  var members = sets.empty_set()
  for at in 0..sets.size {
    if is_single(sets.set(at)) { _ = add_all(edit members, sets.set(at)) }
  }

  members
}

// A member of just one set covers no more than any other member of that set. So each set keeps its
// shared members, or its first member if it shares none.
fn drop_lone_members(edit sets: Sets) {
  claim reduces(old sets.rows, [], sets.rows)

  spec rows = sets.rows
  var is_kept = shared_members(sets)
  for at in 0..sets.size {
    invariant every member in 0..64 * sets.width {
      if is_shared_in(rows, member) { has(is_kept, member) }
    }

    invariant every done in 0..at { is_trimmed(sets.rows[done], rows[done], rows) }
    invariant every later in at..sets.size { sets.rows[later] == rows[later] }

    if not overlaps(sets.set(at), is_kept) { add(edit is_kept, first_member(sets.set(at))) }
    sets.keep_only(at, is_kept)
  }

  proof lone_members_are_needless(rows, sets.rows)
}

// Returns the members that are in more than one set.
inline fn shared_members(sets: Sets) -> List<u64> {
  claim result.size == sets.width
  claim every member in 0..64 * sets.width {
    if is_shared_in(sets.rows, member) { has(result, member) }
  }

  var seen = sets.empty_set(), is_shared = sets.empty_set()
  for at in 0..sets.size {
    invariant every done in 0..at { is_within(sets.rows[done], seen) }

    note_members(sets.set(at), edit seen, edit is_shared)
  }

  is_shared
}

inline fn note_members(set: [u64], edit seen: [u64], edit is_shared: [u64]) {
  require seen.size == set.size, is_shared.size == set.size
  claim every member in 0..64 * set.size {
    has(seen, member) == (has(old seen, member) or has(set, member))
      and has(is_shared, member)
        == (has(old is_shared, member) or (has(old seen, member) and has(set, member)))
  }

  for word, bits in set {
    is_shared[word] |= seen[word] & bits
    seen[word] |= bits
  }
}

// Splits the sets into as many groups as it can, so that no two groups share a member.
fn separate_groups(take sets: Sets, edit effort: Effort) -> List<Sets> {
  claim if succeeds {
    are_separate(result) and every group in result { are_among(group.rows, sets.rows) }
  }

  claim if succeeds {
    every row in sets.rows {
      any group in result { group.rows.has(row) }
    }
  }

  spec rows = sets.rows
  var groups = List<Sets>()
  while sets.size > 0 {
    invariant are_separate(groups) and are_among(sets.rows, rows)
    invariant every group in groups {
      are_among(group.rows, rows) and are_apart(group.rows, sets.rows)
    }

    invariant every row in rows {
      sets.rows.has(row) or any group in groups { group.rows.has(row) }
    }

    effort.spend(4 * pass_cost(sets))
    group = split_off_group(edit sets, edit effort)
    prove every earlier in groups {
      are_apart(earlier.rows, group.rows) and are_apart(earlier.rows, sets.rows)
    } by {
      unfold are_apart(earlier.rows, group.rows)
      unfold are_apart(earlier.rows, sets.rows)
    }

    groups.push(group)
  }

  groups
}

// Removes and returns the first set's group.
inline fn split_off_group(edit sets: Sets, edit effort: Effort) -> Sets {
  claim if succeeds {
    are_apart(result.rows, sets.rows)
      and are_among(result.rows, old sets.rows)
      and are_among(sets.rows, old sets.rows)
      and every row in old sets.rows { sets.rows.has(row) or result.rows.has(row) }
  }

  reached = linked_to_first(sets, edit effort)
  var group = copy sets
  group.retain(reached, should_overlap: true)
  sets.retain(reached, should_overlap: false)

  group
}

// Returns the members of the first set, of the sets that share one of those, and so on.
inline fn linked_to_first(sets: Sets, edit effort: Effort) -> List<u64> {
  claim every row in sets.rows {
    if succeeds and share(row, result) { is_within(row, result) }
  }

  var reached = copy sets.set(0)
  loop {
    effort.spend(pass_cost(sets))
    var has_grown = false
    for at in 0..sets.size {
      invariant has_grown or every done in sets.rows[..at] {
        if share(done, reached) { is_within(done, reached) }
      }

      if overlaps(sets.set(at), reached) and add_all(edit reached, sets.set(at)) {
        has_grown = true
      }
    }

    if not has_grown { return reached }
  }
}

// Counts sets that have no member in common, since a cover needs a member for each of those.
fn lower_bound(sets: Sets) -> Int {
  claim needs(sets.rows, result)

  var used = sets.empty_set(), bound = 0
  for at in 0..sets.size {
    invariant needs_within(sets.rows, used, bound)

    if overlaps(sets.set(at), used) { continue }
    _ = add_all(edit used, sets.set(at))
    bound += 1
  }

  bound
}

// Returns the member that's in the most sets.
fn busiest_member(sets: Sets, edit effort: Effort) -> Size {
  var counts = List.filled(64 * sets.width, 0)
  for at in 0..sets.size { each_member(sets.set(at), member => counts[member] += 1) }
  effort.count(counts.size + counts.sum())
  counts.find_max_by(each => each) else panic("the width is at least 1")
}

// The effort of going through the sets once.
inline fn pass_cost(sets: Sets) -> Int { 20 + sets.size * (5 + sets.width) / 3 }
