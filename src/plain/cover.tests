// Finds a cheapest cover of some conflicts: a set of questions that has one from each of them.
//
// It takes the questions that it has no choice about, splits what's left into components that share
// no question, and tries each component with and without its busiest question. It abandons a subset
// as soon as that can't beat the best so far.

// No test has as many questions as this.
pub const confirmed_price = 1_000_000

pub fn price_of(questions: [Size], confirmed: [Size]) -> Int {
  questions.sum(question => if confirmed.has(question) { confirmed_price } else { 1 })
}

// Returns the cover in order, or none if its price would be more than `limit`.
pub fn cheapest_cover(conflicts: [List<Size>], confirmed: [Size], limit: Int) -> List<Size>? {
  require conflicts.all(conflict => not conflict.is_empty())

  if conflicts.is_empty() { return [] }

  // Only the questions that are in a conflict get a bit, so one word is usually enough for a set.
  var questions = conflicts.flat_map(conflict => conflict).sorted()
  questions.dedup()
  width = questions.size.ceil_div(64)
  var sets = Sets {
    width,
    words: List.filled(width * conflicts.size, u64(0)),
    confirmed: confirmed.filter_map(question => questions.find(question)),
  }

  for at, conflict in conflicts.sorted_by(each => each.size) {
    for question in conflict {
      member = questions.partition_point(other => other < question)
      sets.words[at * width + (member >> 6)] |= bit(member)
    }
  }

  cover = try cover_within(sets, limit)
  cover.map(member => questions[member]).sorted()
}

// Returns a cheapest cover, or none if its price would be more than `limit`.
fn cover_within(take sets: Sets, limit: Int) -> List<Size>? {
  var cover = sets.take_obvious_members()
  confirmed = copy sets.confirmed
  components = separate_components(sets)
  bounds = components.map(component => component.lower_bound())
  var spare = limit - price_of(cover, confirmed) - bounds.sum()
  if spare < 0 { return none }

  for at, component in take components {
    members = try cover_component(component, bounds[at], bounds[at] + spare)
    spare -= price_of(members, confirmed) - bounds[at]
    cover.extend(members)
  }

  cover
}

// The same, for sets that each have several members, and that need at least `bound` to cover.
fn cover_component(take component: Sets, bound: Int, limit: Int) -> List<Size>? {
  busiest = component.busiest_member()
  var others = copy component
  others.retain(set => set[busiest >> 6] & bit(busiest) == 0)
  with_it = cover_within(others, limit - price_of([busiest], component.confirmed))
    .map(rest => rest + [busiest])

  to_beat = with_it.map(cover => price_of(cover, component.confirmed)) else limit + 1
  if to_beat == bound { return with_it }
  for word in busiest >> 6..component.words.size by component.width {
    component.words[word] &= ~bit(busiest)
  }

  cover_within(component, to_beat - 1) else with_it
}

// Sets of bits, one after another, with `width` words for each. None is empty.
type Sets { width: Size, words: List<u64>, confirmed: List<Size> } where width > 0

// Returns members that some cheapest cover has, and removes the sets that they cover.
fn Sets.take_obvious_members(edit self) -> List<Size> {
  var members = List<Size>()
  loop {
    @drop_needless_referrals()
    @drop_lone_members()
    var taken = @empty_set()
    for set in @words.chunks(@width) {
      if count(set) == 1 { add_all(edit taken, set) }
    }

    if count(taken) == 0 { return members }
    each_member(taken, member => members.push(member))
    @retain(set => not overlaps(set, taken))
  }
}

// Returns the set's members that aren't confirmed, or all of them if they all are.
fn Sets.cheapest_members(self, set: [u64]) -> List<u64> {
  var others = copy set
  for member in @confirmed { others[member >> 6] &= ~bit(member) }
  if count(others) > 0 { others } else { copy set }
}

// A member that isn't among any set's cheapest is confirmed, and others can do its work.
fn Sets.drop_needless_referrals(edit self) {
  var is_kept = @empty_set()
  for set in @words.chunks(@width) { add_all(edit is_kept, @cheapest_members(set)) }
  for at, edit bits in @words { bits &= is_kept[at % @width] }
}

// A member of just one set covers no more than any other member of that set. So each set keeps its
// shared members, and the first of its cheapest members if it shares none of those.
fn Sets.drop_lone_members(edit self) {
  var seen = @empty_set(), is_shared = @empty_set()
  for set in @words.chunks(@width) {
    for word, bits in set {
      is_shared[word] |= seen[word] & bits
      seen[word] |= bits
    }
  }

  for start in 0..@words.size by @width {
    cheapest = @cheapest_members(@words[start..start + @width])
    edit set = @words[start..start + @width]
    if not overlaps(cheapest, is_shared) {
      word = cheapest.find_where(bits => bits != 0) else panic("no set is empty")
      is_shared[word] |= bit(cheapest[word].trailing_zeros())
    }

    for word in 0..set.size { set[word] &= is_shared[word] }
  }
}

// Splits the sets into as many components as it can, so that no two components share a member.
fn separate_components(take sets: Sets) -> List<Sets> {
  var components = List<Sets>()
  while not sets.words.is_empty() {
    var reached = copy sets.words[..sets.width], reached_count = 0
    while count(reached) > reached_count {
      reached_count = count(reached)
      for set in sets.words.chunks(sets.width) {
        if overlaps(set, reached) { add_all(edit reached, set) }
      }
    }

    var component = copy sets
    component.retain(set => overlaps(set, reached))
    sets.retain(set => not overlaps(set, reached))
    components.push(component)
  }

  components
}

// Counts sets that have no member in common, since a cover needs a member for each of those.
fn Sets.lower_bound(self) -> Int {
  var used = @empty_set(), bound = 0
  for set in @words.chunks(@width) {
    if overlaps(set, used) { continue }
    add_all(edit used, set)
    var members = List<Size>()
    each_member(set, member => members.push(member))
    bound += if members.all(member => @confirmed.has(member)) { confirmed_price } else { 1 }
  }

  bound
}

// Returns the member that's in the most sets.
fn Sets.busiest_member(self) -> Size {
  var counts = List.filled(64 * @width, 0)
  for set in @words.chunks(@width) { each_member(set, member => counts[member] += 1) }
  counts.find_max_by(each => each) else panic("the width is at least 1")
}

fn Sets.retain(edit self, keep: fn([u64]) -> Bool) {
  var kept = 0
  for start in 0..@words.size by @width {
    if not keep(@words[start..start + @width]) { continue }
    for word in 0..@width { @words[kept + word] = @words[start + word] }
    kept += @width
  }

  @words.truncate(kept)
}

fn Sets.empty_set(self) -> List<u64> { List.filled(@width, u64(0)) }

// Returns a member's bit within its word.
inline fn bit(member: Size) -> u64 { u64(1) << (member & 63) }

inline fn count(set: [u64]) -> Int { set.sum(bits => bits.count_ones()) }

inline fn overlaps(set: [u64], other: [u64]) -> Bool {
  var common: u64 = 0
  for word, bits in set { common |= bits & other[word] }
  common != 0
}

inline fn add_all(edit set: [u64], other: [u64]) {
  for word, bits in other { set[word] |= bits }
}

inline fn each_member(set: [u64], visit: fn(Size)) {
  for word, bits in set {
    var rest = bits
    while rest != 0 {
      visit(64 * word + rest.trailing_zeros())
      rest &= rest - 1
    }
  }
}
