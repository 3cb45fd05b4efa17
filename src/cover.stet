// Finds a smallest cover of some conflicts: a set of questions that has one from each of them.
//
// It takes the questions that it has no choice about, splits what's left into groups that share no
// question, and tries each group with and without its busiest question. It abandons a subset as
// soon as that can't beat the best so far.
import ./bits { add, add_all, each_member, first_member, is_single, list_members, overlaps }
import ./effort { Effort }
import ./sets { Sets }

// Returns the cover in order, or none if it would have more than `limit` questions.
pub fn smallest_cover(conflicts: [List<Size>], limit: Size, edit effort: Effort) -> List<Size>? {
  require conflicts.all(conflict => not conflict.is_empty())

  if conflicts.is_empty() { return [] }

  // Only the questions that are in a conflict get a bit, so one word is usually enough for a set.
  var questions = conflicts.flat_map(conflict => conflict).sorted()
  questions.dedup()
  sets = sets_of(conflicts.sorted_by(each => each.size), questions)
  cover = try cover_within(sets, limit, edit effort)
  cover.map(member => questions[member]).sorted()
}

// A set's members are the positions of its questions in `questions`, which is in order.
fn sets_of(conflicts: [List<Size>], questions: [Size]) -> Sets {
  var sets = Sets.all_empty(questions.size.ceil_div(64), conflicts.size)
  for at, conflict in conflicts {
    for question in conflict { sets.add(at, member_for(question, questions)) }
  }

  sets
}

inline fn member_for(question: Size, questions: [Size]) -> Size {
  questions.partition_point(other => other < question)
}

// Returns a smallest cover, or none if that would have more than `limit` members.
fn cover_within(take sets: Sets, limit: Int, edit effort: Effort) -> List<Size>? {
  effort.spend(100 + 10 * sets.size * sets.width)
  var cover = take_obvious_members(edit sets)
  groups = separate_groups(sets)
  bounds = groups.map(group => lower_bound(group))
  var spare = limit - cover.size - bounds.sum()
  if spare < 0 { return none }

  for at, group in take groups {
    members = try cover_group(group, bounds[at], bounds[at] + spare, edit effort)
    spare -= members.size - bounds[at]
    cover.extend(members)
  }

  cover
}

// The same, for sets that each have several members, and that need at least `bound` to cover.
fn cover_group(take group: Sets, bound: Int, limit: Int, edit effort: Effort) -> List<Size>? {
  busiest = busiest_member(group)
  var others = copy group, chosen = group.empty_set()
  add(edit chosen, busiest)
  others.retain(chosen, should_overlap: false)
  with_it = cover_within(others, limit - 1, edit effort).map(rest => rest + [busiest])

  to_beat = with_it?.size else limit + 1
  if to_beat == bound { return with_it }
  group.remove_everywhere(busiest)
  cover_within(group, to_beat - 1, edit effort) else with_it
}

// Returns members that some smallest cover has, and removes the sets that they cover.
fn take_obvious_members(edit sets: Sets) -> List<Size> {
  var members = List<Size>()
  loop {
    drop_lone_members(edit sets)
    taken = only_members(sets)
    if taken.all(bits => bits == 0) { return members }
    list_members(taken, edit members)
    sets.retain(taken, should_overlap: false)
  }
}

// Returns the members that have a set to themselves.
inline fn only_members(sets: Sets) -> List<u64> {
  var members = sets.empty_set()
  for at in 0..sets.size {
    if is_single(sets.set(at)) { _ = add_all(edit members, sets.set(at)) }
  }

  members
}

// A member of just one set covers no more than any other member of that set. So each set keeps its
// shared members, or its first member if it shares none.
fn drop_lone_members(edit sets: Sets) {
  var is_kept = shared_members(sets)
  for at in 0..sets.size {
    if not overlaps(sets.set(at), is_kept) { add(edit is_kept, first_member(sets.set(at))) }
    sets.keep_only(at, is_kept)
  }
}

// Returns the members that are in more than one set.
inline fn shared_members(sets: Sets) -> List<u64> {
  var seen = sets.empty_set(), is_shared = sets.empty_set()
  for at in 0..sets.size {
    for word, bits in sets.set(at) {
      is_shared[word] |= seen[word] & bits
      seen[word] |= bits
    }
  }

  is_shared
}

// Splits the sets into as many groups as it can, so that no two groups share a member.
fn separate_groups(take sets: Sets) -> List<Sets> {
  var groups = List<Sets>()
  while sets.size > 0 {
    reached = linked_to_first(sets)
    var group = copy sets
    group.retain(reached, should_overlap: true)
    sets.retain(reached, should_overlap: false)
    groups.push(group)
  }

  groups
}

// Returns the members of the first set, of the sets that share one of those, and so on.
inline fn linked_to_first(sets: Sets) -> List<u64> {
  var reached = copy sets.set(0)
  loop {
    var has_grown = false
    for at in 0..sets.size {
      if overlaps(sets.set(at), reached) and add_all(edit reached, sets.set(at)) {
        has_grown = true
      }
    }

    if not has_grown { return reached }
  }
}

// Counts sets that have no member in common, since a cover needs a member for each of those.
fn lower_bound(sets: Sets) -> Int {
  var used = sets.empty_set(), bound = 0
  for at in 0..sets.size {
    if overlaps(sets.set(at), used) { continue }
    _ = add_all(edit used, sets.set(at))
    bound += 1
  }

  bound
}

// Returns the member that's in the most sets.
fn busiest_member(sets: Sets) -> Size {
  var counts = List.filled(64 * sets.width, 0)
  for at in 0..sets.size { each_member(sets.set(at), member => counts[member] += 1) }
  counts.find_max_by(each => each) else panic("the width is at least 1")
}
