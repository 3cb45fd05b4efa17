// Why no cover is cheaper than the one that's found.
part of cover

spec data Members { list: List<Size> }

spec fn hits(members: [Size], set: [u64]) -> Bool {
  any member in members { has(set, member) }
}

spec fn hits_all(members: [Size], sets: [[u64]]) -> Bool {
  every set in sets { hits(members, set) }
}

// It costs at least this much to hit all the sets.
spec fn needs(sets: [[u64]], confirmed: [u64], cost: Int) -> Bool {
  opaque
  every members: Members {
    if hits_all(members.list, sets) { total_cost(members.list, confirmed) >= cost }
  }
}

spec fn is_best(sets: [[u64]], confirmed: [u64], limit: Int, found: List<Size>?) -> Bool {
  members = found else return needs(sets, confirmed, limit + 1)
  cost = total_cost(members, confirmed)
  cost <= limit and hits_all(members, sets) and needs(sets, confirmed, cost)
}

// Conflicts as sets

spec fn stands_for(set: [u64], conflict: [Size], questions: [Size]) -> Bool {
  (every question in conflict { has(set, member_for(question, questions)) })
    and every member in 0..64 * set.size {
      if has(set, member) {
        any question in conflict { member_for(question, questions) == member }
      }
    }
}

// `marked` has the members whose questions are confirmed.
spec fn are_marked(marked: [u64], questions: [Size], confirmed: [u64]) -> Bool {
  every member, question in questions { has(marked, member) == has(confirmed, question) }
}

proof fn conflicts_cost_as_much(
  conflicts: [List<Size>],
  confirmed: [u64],
  questions: List<Size>,
  sets: [[u64]],
  marked: [u64],
  cost: Int,
) {
  require needs(sets, marked, cost), are_marked(marked, questions, confirmed)
  require every set in sets {
    any conflict in conflicts { stands_for(set, conflict, questions) }
  }

  require every conflict in conflicts {
    every question in conflict { questions.get(member_for(question, questions)) == question }
  }

  claim takes_at_least(conflicts, confirmed, cost)

  prove every changed: List<Size> {
    if covers(changed, conflicts) { total_cost(changed, confirmed) >= cost }
  } by {
    known = changed.filter(question => questions.get(member_for(question, questions)) == question)
    members = known.map(question => member_for(question, questions))
    prove hits_all(members, sets)
  }
}

// Taking the obvious members

// Covering `rest` and adding `taken` is as good a way as any to cover `sets`.
spec fn reduces(sets: [[u64]], confirmed: [u64], taken: [Size], rest: [[u64]]) -> Bool {
  opaque
  (every members: Members {
    if hits_all(members.list, rest) { hits_all(taken + members.list, sets) }
  })
    and every members: Members {
      if hits_all(members.list, sets) {
        any fewer: Members {
          hits_all(fewer.list, rest)
            and total_cost(taken, confirmed) + total_cost(fewer.list, confirmed)
              <= total_cost(members.list, confirmed)
        }
      }
    }
}

proof fn reduces_again(
  sets: [[u64]],
  confirmed: [u64],
  taken: [Size],
  middle: [[u64]],
  more: [Size],
  rest: [[u64]],
) {
  require reduces(sets, confirmed, taken, middle), reduces(middle, confirmed, more, rest)
  claim reduces(sets, confirmed, taken + more, rest)
}

// `kept` has every member that isn't confirmed, and all of each set that has no such member.
spec fn keeps_needed(kept: [u64], sets: [[u64]], confirmed: [u64]) -> Bool {
  (every member in 0..64 * kept.size { has(kept, member) or has(confirmed, member) })
    and every set in sets {
      if is_within(set, confirmed) { is_within(set, kept) }
    }
}

spec fn is_part_in(set: [u64], whole: [u64], kept: [u64]) -> Bool {
  set.size == kept.size == whole.size and every member in 0..64 * set.size {
    has(set, member) == (has(whole, member) and has(kept, member))
  }
}

// If a cover has a member that's been dropped, all the members that aren't confirmed do instead.
proof fn other_referrals_are_needless(
  sets: [[u64]],
  confirmed: [u64],
  kept: List<u64>,
  rest: [[u64]],
) {
  require keeps_needed(kept, sets, confirmed)
  require rest.size == sets.size, every at, set in rest { is_part_in(set, sets[at], kept) }
  claim reduces(sets, confirmed, [], rest)

  prove every members: Members {
    if hits_all(members.list, sets) {
      any fewer: Members {
        hits_all(fewer.list, rest)
          and total_cost(fewer.list, confirmed) <= total_cost(members.list, confirmed)
      }
    }
  } by {
    dropped = members.list.filter(member => has(confirmed, member) and not has(kept, member))
    if dropped.is_empty() {
      prove hits_all(members.list, rest)
    } else {
      left = members.list.filter(member => not (has(confirmed, member) and not has(kept, member)))
      others = range_list(0, 64 * kept.size)
        .map(member => Size.of(member) else 0)
        .filter(member => not has(confirmed, member))
      fewer = Members { list: left + others }
      cost_splits(
        members.list,
        confirmed,
        member => has(confirmed, member) and not has(kept, member),
      )
      prove total_cost(others, confirmed) <= referral_cost <= total_cost(dropped, confirmed)
      prove every member in 0..64 * kept.size {
        has(confirmed, member) or others.has(Size.of(member) else 0)
      }

      prove every at in 0..rest.size { hits(left, rest[at]) or hits(others, rest[at]) }
      prove hits_all(fewer.list, rest)
        and total_cost(fewer.list, confirmed) <= total_cost(members.list, confirmed)
    }
  }
}

spec fn is_shared_in(sets: [[u64]], member: Int) -> Bool {
  any at in 0..sets.size {
    any other in 0..at { has(sets[at], member) and has(sets[other], member) }
  }
}

spec fn is_cheapest(member: Int, set: [u64], confirmed: [u64]) -> Bool {
  has(set, member) and (not has(confirmed, member) or is_within(set, confirmed))
}

// The set has lost no shared member, and still has one of its cheapest.
spec fn is_trimmed(set: [u64], whole: [u64], sets: [[u64]], confirmed: [u64]) -> Bool {
  set.size == whole.size
    and (any member in 0..64 * set.size {
      has(set, member) and is_cheapest(member, whole, confirmed)
    })
    and every member in 0..64 * set.size {
      if has(set, member) {
        has(whole, member)
      } else {
        not (has(whole, member) and is_shared_in(sets, member))
      }
    }
}

spec fn cheapest_member(set: [u64], whole: [u64], confirmed: [u64]) -> Int {
  claim result >= 0
    and if (any member in 0..64 * set.size {
      has(set, member) and is_cheapest(member, whole, confirmed)
    }) {
      has(set, result) and is_cheapest(result, whole, confirmed)
    }

  range_list(0, 64 * set.size)
      .find_where(member => has(set, member) and is_cheapest(member, whole, confirmed))
    else 0
}

// A member that's been dropped is replaced by a cheapest one that's left in its set.
spec fn replacement(member: Size, sets: [[u64]], confirmed: [u64], rest: [[u64]]) -> Size {
  at = sets.find_where(set => has(set, member)) else return member
  if at >= rest.size or has(rest[at], member) { return member }
  Size.of(cheapest_member(rest[at], sets[at], confirmed)) else member
}

proof fn lone_members_are_needless(sets: List<List<u64>>, confirmed: [u64], rest: List<List<u64>>) {
  require rest.size == sets.size,
    every at, set in rest {
      set.size <= 1 << 48 and is_trimmed(set, sets[at], sets, confirmed)
    }

  claim reduces(sets, confirmed, [], rest)

  prove every members: Members {
    if hits_all(members.list, sets) {
      any fewer: Members {
        hits_all(fewer.list, rest)
          and total_cost(fewer.list, confirmed) <= total_cost(members.list, confirmed)
      }
    }
  } by {
    replaced = Members {
      list: members.list.map(member => replacement(member, sets, confirmed, rest)),
    }

    prove every at in 0..rest.size {
      every index, member in members.list {
        if has(sets[at], member) { has(rest[at], replaced.list[index]) }
      }
    }

    replacements_are_no_dearer(members.list, replaced.list, confirmed)
  }
}

spec fn are_only_members(taken: [u64], sets: [[u64]]) -> Bool {
  every member in 0..64 * taken.size {
    if has(taken, member) {
      any set in sets { has(set, member) and has_at_most_one(set) }
    }
  }
}

proof fn only_members_are_needed(
  sets: [[u64]],
  confirmed: [u64],
  taken: [u64],
  listed: [Size],
  rest: [[u64]],
) {
  require are_only_members(taken, sets), lists(listed, taken)
  require every set in rest { sets.has(set) and not share(set, taken) }
  require every set in sets { share(set, taken) or rest.has(set) }
  claim reduces(sets, confirmed, listed, rest)

  prove every members: Members {
    if hits_all(members.list, sets) {
      any fewer: Members {
        hits_all(fewer.list, rest)
          and total_cost(listed, confirmed) + total_cost(fewer.list, confirmed)
            <= total_cost(members.list, confirmed)
      }
    }
  } by {
    inside = members.list.filter(member => has(taken, member))
    outside = Members { list: members.list.filter(member => not has(taken, member)) }
    subset_is_no_dearer(listed, inside, confirmed)
    cost_splits(members.list, confirmed, member => has(taken, member))
    prove every set in rest { hits(outside.list, set) }
  }
}

// Separate components

spec fn mentions(sets: [[u64]], member: Int) -> Bool {
  any set in sets { has(set, member) }
}

spec fn are_apart(sets: [[u64]], others: [[u64]]) -> Bool {
  opaque
  every member: Size { not (mentions(sets, member) and mentions(others, member)) }
}

spec fn are_among(part: [[u64]], sets: [[u64]]) -> Bool {
  every set in part { sets.has(set) }
}

spec fn are_separate(components: [Sets]) -> Bool {
  every at in 0..components.size {
    every other in 0..at { are_apart(components[other].rows, components[at].rows) }
  }
}

proof fn components_need_their_sum(
  components: [Sets],
  confirmed: [u64],
  costs: [Int],
  members: [Size],
) {
  require are_separate(components), costs.size == components.size
  require every at, component in components {
    needs(component.rows, confirmed, costs[at]) and hits_all(members, component.rows)
  }

  claim total_cost(members, confirmed) >= costs.sum()

  if components.is_empty() { return }
  last = components.size - 1
  rows = components[last].rows
  inside = members.filter(member => mentions(rows, member))
  outside = members.filter(member => not mentions(rows, member))
  prove hits_all(inside, components[last].rows)
  prove every at in 0..last { hits_all(outside, components[at].rows) } by {
    unfold are_apart(components[at].rows, components[last].rows)
  }

  cost_splits(members, confirmed, member => mentions(rows, member))
  components_need_their_sum(components[..last], confirmed, costs[..last], outside)
}

proof fn sets_need_the_sum(sets: [[u64]], confirmed: [u64], components: [Sets], costs: [Int]) {
  require are_separate(components), costs.size == components.size
  require every at, component in components {
    needs(component.rows, confirmed, costs[at]) and are_among(component.rows, sets)
  }

  claim needs(sets, confirmed, costs.sum())

  prove every members: Members {
    if hits_all(members.list, sets) { total_cost(members.list, confirmed) >= costs.sum() }
  } by {
    components_need_their_sum(components, confirmed, costs, members.list)
  }
}

// With and without one member

proof fn needs_either_way(
  sets: [[u64]],
  confirmed: [u64],
  member: Size,
  others: [[u64]],
  rest: [[u64]],
  cost: Int,
) {
  require every set in others { sets.has(set) and not has(set, member) }
  require rest.size == sets.size, every at, set in rest { is_without(set, sets[at], member) }
  require needs(others, confirmed, cost - total_cost([member], confirmed)),
    needs(rest, confirmed, cost)
  claim needs(sets, confirmed, cost)

  prove every members: Members {
    if hits_all(members.list, sets) { total_cost(members.list, confirmed) >= cost }
  } by {
    if members.list.has(member) {
      fewer = members.list.filter(each => each != member)
      prove fewer.size < members.list.size and hits_all(fewer, others)
    }
  }
}

// The lower bound

// Every cover has at least `count` members in `used`.
spec fn needs_within(sets: [[u64]], used: [u64], count: Int) -> Bool {
  every members: Members {
    if hits_all(members.list, sets) { members.list.count(member => has(used, member)) >= count }
  }
}

proof fn referrals_are_needed(sets: [[u64]], confirmed: [u64], used: [u64], count: Int) {
  require needs_within(sets, used, count), is_within(used, confirmed)
  claim every members: Members {
    if hits_all(members.list, sets) { count_referred(members.list, confirmed) >= count }
  }
}
