// Finds a smallest cover of some conflicts: a set of questions that has one from each of them.
//
// It takes the questions that it has no choice about, splits what's left into groups that share no
// question, and tries each group with and without its busiest question. It abandons a subset as
// soon as that can't beat the best so far.
import ./effort { Effort }

// Returns the cover in order, or none if it would have more than `limit` questions.
pub fn smallest_cover(conflicts: [List<Size>], limit: Size, edit effort: Effort) -> List<Size>? {
  require conflicts.all(conflict => not conflict.is_empty())

  if conflicts.is_empty() { return [] }

  // Only the questions that are in a conflict get a bit, so one word is usually enough for a set.
  var questions = conflicts.flat_map(conflict => conflict).sorted()
  questions.dedup()
  width = questions.size.ceil_div(64)
  var sets = Sets { width, words: List.filled(width * conflicts.size, u64(0)) }
  for at, conflict in conflicts.sorted_by(each => each.size) {
    for question in conflict {
      member = questions.partition_point(other => other < question)
      sets.words[at * width + (member >> 6)] |= bit(member)
    }
  }

  cover = try cover_within(sets, limit, edit effort)
  cover.map(member => questions[member]).sorted()
}

// Returns a smallest cover, or none if that would have more than `limit` members.
fn cover_within(take sets: Sets, limit: Int, edit effort: Effort) -> List<Size>? {
  effort.spend(100 + 10 * sets.words.size)
  var cover = sets.take_obvious_members()
  groups = separate_groups(sets)
  bounds = groups.map(group => group.lower_bound())
  var spare = limit - cover.size - bounds.sum()
  if spare < 0 { return none }

  for at, group in take groups {
    members = try cover_group(group, bounds[at], bounds[at] + spare, edit effort)
    spare -= members.size - bounds[at]
    cover.extend(members)
  }

  cover
}

// The same, for sets that each have several members, and that need at least `bound` to cover.
fn cover_group(take group: Sets, bound: Int, limit: Int, edit effort: Effort) -> List<Size>? {
  busiest = group.busiest_member()
  var others = copy group
  others.retain(set => set[busiest >> 6] & bit(busiest) == 0)
  with_it = cover_within(others, limit - 1, edit effort).map(rest => rest + [busiest])

  to_beat = with_it?.size else limit + 1
  if to_beat == bound { return with_it }
  for word in busiest >> 6..group.words.size by group.width { group.words[word] &= ~bit(busiest) }
  cover_within(group, to_beat - 1, edit effort) else with_it
}

// Sets of bits, one after another, with `width` words for each. None is empty.
type Sets { width: Size, words: List<u64> } where width > 0

// Returns members that some smallest cover has, and removes the sets that they cover.
fn Sets.take_obvious_members(edit self) -> List<Size> {
  var members = List<Size>()
  loop {
    @drop_lone_members()
    var taken = @empty_set()
    for set in @words.chunks(@width) {
      if count(set) == 1 { add_all(edit taken, set) }
    }

    if count(taken) == 0 { return members }
    each_member(taken, member => members.push(member))
    @retain(set => not overlaps(set, taken))
  }
}

// A member of just one set covers no more than any other member of that set. So each set keeps its
// shared members, or its first member if it shares none.
fn Sets.drop_lone_members(edit self) {
  var seen = @empty_set(), is_shared = @empty_set()
  for set in @words.chunks(@width) {
    for word, bits in set {
      is_shared[word] |= seen[word] & bits
      seen[word] |= bits
    }
  }

  for start in 0..@words.size by @width {
    edit set = @words[start..start + @width]
    if not overlaps(set, is_shared) {
      word = set.find_where(bits => bits != 0) else panic("no set is empty")
      is_shared[word] |= bit(set[word].trailing_zeros())
    }

    for word in 0..set.size { set[word] &= is_shared[word] }
  }
}

// Splits the sets into as many groups as it can, so that no two groups share a member.
fn separate_groups(take sets: Sets) -> List<Sets> {
  var groups = List<Sets>()
  while not sets.words.is_empty() {
    var reached = copy sets.words[..sets.width], reached_count = 0
    while count(reached) > reached_count {
      reached_count = count(reached)
      for set in sets.words.chunks(sets.width) {
        if overlaps(set, reached) { add_all(edit reached, set) }
      }
    }

    var group = copy sets
    group.retain(set => overlaps(set, reached))
    sets.retain(set => not overlaps(set, reached))
    groups.push(group)
  }

  groups
}

// Counts sets that have no member in common, since a cover needs a member for each of those.
fn Sets.lower_bound(self) -> Int {
  var used = @empty_set(), bound = 0
  for set in @words.chunks(@width) {
    if overlaps(set, used) { continue }
    add_all(edit used, set)
    bound += 1
  }

  bound
}

// Returns the member that's in the most sets.
fn Sets.busiest_member(self) -> Size {
  var counts = List.filled(64 * @width, 0)
  for set in @words.chunks(@width) { each_member(set, member => counts[member] += 1) }
  counts.find_max_by(each => each) else panic("the width is at least 1")
}

fn Sets.retain(edit self, keep: fn([u64]) -> Bool) {
  var kept = 0
  for start in 0..@words.size by @width {
    if not keep(@words[start..start + @width]) { continue }
    for word in 0..@width { @words[kept + word] = @words[start + word] }
    kept += @width
  }

  @words.truncate(kept)
}

fn Sets.empty_set(self) -> List<u64> { List.filled(@width, u64(0)) }

// Returns a member's bit within its word.
inline fn bit(member: Size) -> u64 { u64(1) << (member & 63) }

inline fn count(set: [u64]) -> Int { set.sum(bits => bits.count_ones()) }

inline fn overlaps(set: [u64], other: [u64]) -> Bool {
  var common: u64 = 0
  for word, bits in set { common |= bits & other[word] }
  common != 0
}

inline fn add_all(edit set: [u64], other: [u64]) {
  for word, bits in other { set[word] |= bits }
}

inline fn each_member(set: [u64], visit: fn(Size)) {
  for word, bits in set {
    var rest = bits
    while rest != 0 {
      visit(64 * word + rest.trailing_zeros())
      rest &= rest - 1
    }
  }
}
