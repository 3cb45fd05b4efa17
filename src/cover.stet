// Finds a cheapest cover of some conflicts: a set of questions that has one from each of them. It
// has as few confirmed questions as it can, and then as few others.
//
// It takes the questions that it has no choice about, splits what's left into components that share
// no question, and tries each component with and without its busiest question. It abandons a subset
// as soon as that can't beat the best so far.
import ./bits {
  add, add_all, complement, contains, each_member, first_member, first_outside, has,
  has_at_most_one, is_empty, is_single, is_within, list_members, lists, overlaps, overlaps_outside,
  share,
}
import ./cost {
  Cost, cost_of, cost_or_over, cost_splits, referral_cost, replacements_are_no_dearer,
  subset_is_no_dearer, total_cost,
}
import ./effort { Effort, sorting_cost }
import ./mended { count_referred }
import ./sets { Sets, is_without }

part proofs/smallest

pub spec fn covers(questions: [Size], conflicts: [List<Size>]) -> Bool {
  every conflict in conflicts {
    any question in conflict { questions.has(question) }
  }
}

// No cover costs less than `cost`.
pub spec fn takes_at_least(conflicts: [List<Size>], confirmed: [u64], cost: Int) -> Bool {
  opaque
  every questions: List<Size> {
    if covers(questions, conflicts) { total_cost(questions, confirmed) >= cost }
  }
}

// Returns the cover in order, or none if it would cost more than `limit`. The limit has no say in
// which of several is returned.
pub fn cheapest_cover(
  conflicts: [List<Size>],
  confirmed: [u64],
  limit: Cost,
  edit effort: Effort,
) -> List<Size>? {
  require conflicts.all(conflict => not conflict.is_empty()), limit >= 0
  claim if succeeds {
    takes_at_least(conflicts, confirmed, cost_or_over(result, confirmed, limit))
  }

  claim if succeeds and result is some(found) {
    covers(found, conflicts) and every question in found {
      any conflict in conflicts { conflict.has(question) }
    }
  }

  if conflicts.is_empty() { return [] }

  effort.spend(2 * sorting_cost(conflicts.sum(conflict => conflict.size)))

  // Only the questions that are in a conflict get a bit, so one word is usually enough for a set.
  questions = questions_in(conflicts)
  by_size = conflicts.sorted_by(each => each.size)
  sets = sets_of(by_size, questions)
  spec rows = sets.rows

  marked = confirmed_members(questions, confirmed)
  found = cover_within(sets, marked, limit, edit effort)
  proof conflicts_cost_as_much(
    conflicts,
    confirmed,
    questions,
    rows,
    marked,
    cost_or_over(found, marked, limit),
  )
  members = try found
  cover = members.map(member => questions[member])
  prove every at, member in members { member < questions.size and cover[at] == questions[member] }
  prove covers(cover, conflicts)
  cover.sorted()
}

// Returns them in order.
fn questions_in(conflicts: [List<Size>]) -> List<Size> {
  claim every question in result {
    any conflict in conflicts { conflict.has(question) }
  }

  claim every conflict in conflicts {
    every question in conflict { result.get(member_for(question, result)) == question }
  }

  var questions = conflicts.flat_map(conflict => conflict).sorted()
  questions.dedup()
  prove every conflict in conflicts {
    every question in conflict { questions.has(question) }
  }

  questions
}

// A set's members are the positions of its questions in `questions`, which is in order.
fn sets_of(conflicts: [List<Size>], questions: [Size]) -> Sets {
  claim result.size == conflicts.size
  claim every at, conflict in conflicts { stands_for(result.rows[at], conflict, questions) }

  var sets = Sets.all_empty(questions.size.ceil_div(64), conflicts.size)
  for at, conflict in conflicts {
    invariant every other, row in sets.rows {
      stands_for(row, if other < at { conflicts[other] } else { [] }, questions)
    }

    spec before = sets
    for done, question in conflict {
      invariant sets.size == conflicts.size
        and stands_for(sets.rows[at], conflict[..done], questions)
      invariant every other, row in sets.rows { other == at or row == before.rows[other] }

      sets.add(at, member_for(question, questions))
    }
  }

  sets
}

fn confirmed_members(questions: [Size], confirmed: [u64]) -> List<u64> {
  claim are_marked(result, questions, confirmed)

  var members = List.filled(questions.size.ceil_div(64), u64(0))
  for member, question in questions {
    if contains(confirmed, question) { add(edit members, member) }
  }

  members
}

inline fn member_for(question: Size, questions: [Size]) -> Size {
  questions.partition_point(other => other < question)
}

// Returns a cheapest cover, or none if that would cost more than `limit`. From here on, `confirmed`
// has a bit for each member.
fn cover_within(
  take sets: Sets,
  confirmed: [u64],
  limit: Cost,
  edit effort: Effort,
) -> List<Size>? {
  claim if succeeds { is_best(sets.rows, confirmed, limit, result) }

  var cover = take_obvious_members(edit sets, confirmed, edit effort)
  found = cover_components(sets, confirmed, limit - cost_of(cover, confirmed), edit effort)
  members = try found
  cover.extend(members)
  cover
}

// The same, for sets that have no obvious members.
fn cover_components(
  take sets: Sets,
  confirmed: [u64],
  limit: Cost,
  edit effort: Effort,
) -> List<Size>? {
  claim if succeeds { is_best(sets.rows, confirmed, limit, result) }

  spec rows = sets.rows
  components = separate_components(sets, edit effort)
  spec all = components
  bounds = components.map(component => lower_bound(component, confirmed))
  var cover = List<Size>(), spare = limit - bounds.sum()

  // What each component is known to cost.
  spec var costs: [Int] = bounds
  proof sets_need_the_sum(rows, confirmed, all, costs)
  if spare < 0 { return none }

  for at, component in take components {
    invariant spare >= 0
      and spare == limit - costs.sum()
      and total_cost(cover, confirmed) == costs[..at].sum()
    invariant every done in all[..at] { hits_all(cover, done.rows) }

    found = cover_component(component, confirmed, bounds[at], bounds[at] + spare, edit effort)
    spec costs = costs.with_item_at(at, cost_or_over(found, confirmed, bounds[at] + spare))
    proof sets_need_the_sum(rows, confirmed, all, costs)
    members = try found
    spare -= cost_of(members, confirmed) - bounds[at]
    cover.extend(members)
  }

  proof sets_need_the_sum(rows, confirmed, all, costs)
  cover
}

// The same, for sets that each have several members, and that cost at least `bound` to cover.
fn cover_component(
  take component: Sets,
  confirmed: [u64],
  bound: Cost,
  limit: Cost,
  edit effort: Effort,
) -> List<Size>? {
  proved require needs(component.rows, confirmed, bound)
  claim if succeeds { is_best(component.rows, confirmed, limit, result) }

  spec rows = component.rows
  busiest = busiest_member(component, edit effort)
  others = without_sets_of(component, busiest)
  spec other_rows = others.rows
  with_it = cover_within(others, confirmed, limit - cost_of([busiest], confirmed), edit effort)
    .map(rest => rest + [busiest])
  prove if with_it is some(members) { hits_all(members, rows) }

  to_beat = with_it.map(members => cost_of(members, confirmed)) else limit + 1
  if to_beat == bound { return with_it }
  component.remove_everywhere(busiest)
  spec rest = component.rows
  without_it = cover_within(component, confirmed, to_beat - 1, edit effort)
  spec cost = cost_or_over(without_it, confirmed, to_beat - 1)
  proof needs_either_way(rows, confirmed, busiest, other_rows, rest, cost)
  without_it else with_it
}

// Returns the sets that don't have the member.
inline fn without_sets_of(sets: Sets, member: Size) -> Sets {
  claim every row in result.rows { sets.rows.has(row) and not has(row, member) }
  claim every row in sets.rows { has(row, member) or result.rows.has(row) }

  var others = copy sets, chosen = sets.empty_set()
  add(edit chosen, member)

  others.retain(chosen, should_overlap: false)
  others
}

// Returns members that some cheapest cover has, and removes the sets that they cover.
fn take_obvious_members(edit sets: Sets, confirmed: [u64], edit effort: Effort) -> List<Size> {
  claim if succeeds { reduces(old sets.rows, confirmed, result, sets.rows) }

  var members = List<Size>()
  loop {
    // Nothing is lost by taking these members first.
    invariant reduces(old sets.rows, confirmed, members, sets.rows)

    effort.spend(4 * pass_cost(sets))
    if not is_empty(confirmed) {
      effort.count(2 * pass_cost(sets))
      drop_needless_referrals(edit sets, confirmed)
    }

    spec whole = sets.rows
    drop_lone_members(edit sets, confirmed)
    spec trimmed = sets.rows
    spec before = members
    proof reduces_again(old sets.rows, confirmed, members, whole, [], trimmed)
    taken = only_members(sets)
    if is_empty(taken) { return members }
    list_members(taken, edit members)
    sets.retain(taken, should_overlap: false)
    proof only_members_are_needed(trimmed, confirmed, taken, members[before.size..], sets.rows)
  }
}

// A confirmed member costs more than all the others together. So it's only worth having if it's in
// a set whose members are all confirmed.
fn drop_needless_referrals(edit sets: Sets, confirmed: [u64]) {
  require confirmed.size == sets.width
  claim reduces(old sets.rows, confirmed, [], sets.rows)

  spec rows = sets.rows
  var is_kept = complement(confirmed)
  for at in 0..sets.size {
    if first_outside(sets.set(at), confirmed) is none { _ = add_all(edit is_kept, sets.set(at)) }
  }

  for at in 0..sets.size {
    invariant every done in 0..at { is_part_in(sets.rows[done], rows[done], is_kept) }
    invariant every later in at..sets.size { sets.rows[later] == rows[later] }

    sets.keep_only(at, is_kept)
  }

  proof other_referrals_are_needless(rows, confirmed, is_kept, sets.rows)
}

// Returns the members that have a set to themselves.
inline fn only_members(sets: Sets) -> List<u64> {
  claim are_only_members(result, sets.rows)

  var members = sets.empty_set()
  for at in 0..sets.size {
    if is_single(sets.set(at)) { _ = add_all(edit members, sets.set(at)) }
  }

  members
}

// A member of just one set covers no more than any other member of that set. So each set keeps its
// shared members, and the first of its cheapest members if it shares none of those.
fn drop_lone_members(edit sets: Sets, confirmed: [u64]) {
  claim reduces(old sets.rows, confirmed, [], sets.rows)

  spec rows = sets.rows
  var is_kept = shared_members(sets)
  for at in 0..sets.size {
    invariant every member in 0..64 * sets.width {
      if is_shared_in(rows, member) { has(is_kept, member) }
    }

    invariant every done in 0..at { is_trimmed(sets.rows[done], rows[done], rows, confirmed) }
    invariant every later in at..sets.size { sets.rows[later] == rows[later] }

    keep_a_cheapest(sets.set(at), confirmed, edit is_kept)
    sets.keep_only(at, is_kept)
  }

  proof lone_members_are_needless(rows, confirmed, sets.rows)
}

inline fn keep_a_cheapest(set: [u64], confirmed: [u64], edit is_kept: [u64]) {
  if overlaps_outside(set, is_kept, confirmed) { return }
  if first_outside(set, confirmed) is some(member) {
    add(edit is_kept, member)
  } else if not overlaps(set, is_kept) {
    add(edit is_kept, first_member(set))
  }
}

// Returns the members that are in more than one set.
inline fn shared_members(sets: Sets) -> List<u64> {
  claim result.size == sets.width
  claim every member in 0..64 * sets.width {
    if is_shared_in(sets.rows, member) { has(result, member) }
  }

  var seen = sets.empty_set(), is_shared = sets.empty_set()
  for at in 0..sets.size {
    invariant every done in 0..at { is_within(sets.rows[done], seen) }

    note_members(sets.set(at), edit seen, edit is_shared)
  }

  is_shared
}

inline fn note_members(set: [u64], edit seen: [u64], edit is_shared: [u64]) {
  require seen.size == set.size, is_shared.size == set.size
  claim every member in 0..64 * set.size {
    has(seen, member) == (has(old seen, member) or has(set, member))
      and has(is_shared, member)
        == (has(old is_shared, member) or (has(old seen, member) and has(set, member)))
  }

  for word, bits in set {
    is_shared[word] |= seen[word] & bits
    seen[word] |= bits
  }
}

// Splits the sets into as many components as it can, so that no two components share a member.
fn separate_components(take sets: Sets, edit effort: Effort) -> List<Sets> {
  claim if succeeds {
    are_separate(result) and every component in result { are_among(component.rows, sets.rows) }
  }

  claim if succeeds {
    every row in sets.rows {
      any component in result { component.rows.has(row) }
    }
  }

  spec rows = sets.rows
  var components = List<Sets>()
  while sets.size > 0 {
    invariant are_separate(components) and are_among(sets.rows, rows)
    invariant every component in components {
      are_among(component.rows, rows) and are_apart(component.rows, sets.rows)
    }

    invariant every row in rows {
      sets.rows.has(row) or any component in components { component.rows.has(row) }
    }

    effort.spend(4 * pass_cost(sets))
    component = split_off_component(edit sets, edit effort)
    prove every earlier in components {
      are_apart(earlier.rows, component.rows) and are_apart(earlier.rows, sets.rows)
    }

    components.push(component)
  }

  components
}

// Removes and returns the first set's component.
inline fn split_off_component(edit sets: Sets, edit effort: Effort) -> Sets {
  claim if succeeds {
    are_apart(result.rows, sets.rows)
      and are_among(result.rows, old sets.rows)
      and are_among(sets.rows, old sets.rows)
      and every row in old sets.rows { sets.rows.has(row) or result.rows.has(row) }
  }

  reached = linked_to_first(sets, edit effort)
  var component = copy sets
  component.retain(reached, should_overlap: true)
  sets.retain(reached, should_overlap: false)

  component
}

// Returns the members of the first set, of the sets that share one of those, and so on.
inline fn linked_to_first(sets: Sets, edit effort: Effort) -> List<u64> {
  claim every row in sets.rows {
    if succeeds and share(row, result) { is_within(row, result) }
  }

  var reached = copy sets.set(0)
  loop {
    effort.spend(pass_cost(sets))
    var has_grown = false
    for at in 0..sets.size {
      invariant has_grown or every done in sets.rows[..at] {
        if share(done, reached) { is_within(done, reached) }
      }

      if overlaps(sets.set(at), reached) and add_all(edit reached, sets.set(at)) {
        has_grown = true
      }
    }

    if not has_grown { return reached }
  }
}

// Counts sets that have no member in common, since a cover needs a member for each of those. It
// starts with the sets whose members are all confirmed, which cost the most.
fn lower_bound(sets: Sets, confirmed: [u64]) -> Cost {
  claim needs(sets.rows, confirmed, result)

  var used = sets.empty_set(), referred = 0
  if not is_empty(confirmed) {
    for at in 0..sets.size {
      if overlaps(sets.set(at), used) or first_outside(sets.set(at), confirmed) is not none {
        continue
      }

      _ = add_all(edit used, sets.set(at))
      referred += 1
    }
  }

  proof referrals_are_needed(sets.rows, confirmed, used, referred)
  var count = referred
  for at in 0..sets.size {
    invariant needs_within(sets.rows, used, count)

    if overlaps(sets.set(at), used) { continue }
    _ = add_all(edit used, sets.set(at))
    count += 1
  }

  count + referral_cost * referred
}

// Returns the member that's in the most sets.
fn busiest_member(sets: Sets, edit effort: Effort) -> Size {
  var counts = List.filled(64 * sets.width, 0)
  for at in 0..sets.size { each_member(sets.set(at), member => counts[member] += 1) }
  effort.count(counts.size + counts.sum())
  counts.find_max_by(each => each) else panic("the width is at least 1")
}

// The effort of going through the sets once.
inline fn pass_cost(sets: Sets) -> Int { 20 + sets.size * (5 + sets.width) / 3 }
