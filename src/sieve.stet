// Sets aside the rules that a form can't break, so that the search only has to test the few others.
//
// Each answer has a row of bits, for the rules that it escapes. A rule is *live* unless a recorded
// answer escapes it. The rules are sorted by their last questions, and cut into windows of a
// vector's width. Rules tend to be about nearby questions, so most need a row in just one window.
//
// A blank is *harmless* if one of its answers escapes all of its live rules. Those rules are set
// aside too, since that answer keeps them whatever else is chosen. For most forms, none are left.
import masks
import ./bits { lowest_bit }
import ./coded { Choice, Coded }
import ./effort { Effort, sorting_cost }
import ./form { Code, no_answer }
import ./packed { Packed }
import ./questionnaire { Condition, Questionnaire }
import ./tails { Tails }

part sieve_blanks, proofs/sieve_tables, proofs/sifting

const window_size = 256
type Bits = [u64; 4]
const no_bits: Bits = [0; 4]

// The first rows are *near*: their words' positions fit in a u16, and reading one needs no guard.
const near_words = 1 << 16

// A list of a megabyte or more is given fresh pages, and those that aren't used then cost nothing.
const min_words = 1 << 17

// A question's rows in one window. The row for a code is `first_row + code`, and the one before
// those has the rules that mention the question. Empty rows make the groups up to a multiple of 4.
type Member { question: Size, window: Size, first_row: Size }

// A question's rows in its first window, and in the later ones that it visits.
type Home { window: Size, first_row: Size, group_count: Size, visits: List<Member> = [] }

// It's the home of the questions in start..end. `others` has its visitors, and any of its own
// questions whose rows aren't near.
type Window { rules: List<Size>, all: Bits, start: Size, end: Size, others: List<Member> = [] }

// For 64 questions, the position of a code's near row is `first_word + code * stride`. Both are 0
// if the rows aren't near, which leads to an empty row.
type NearRows { first_words: [u16; 64] = [0; 64], strides: [u16; 64] = [0; 64] }

// What's left when a blank tail is set aside: the questions before `end`, and the rules in the
// first windows, though the last of those may only have some of its own.
type Reach { end: Size, window_count: Size, last_rules: Bits }

pub type Sieve {
  pub readonly coded: ProofOnly<Coded>,
  labels: ProofOnly<List<Label?>>,     // One for each row.
  pub readonly stand_ins: List<Code>,  // The answers that were found for the tails.
  question_count: Size,
  words: List<u64>,
  row_count: Size = 1,
  near_rows: List<NearRows>,
  windows: List<Window> = [],
  homes: List<Home> = [],     // For each question, as far as the last that has a rule.
  reaches: List<Reach> = [],  // For each count of questions that a form may use.
}

// It panics unless the tails' stand-ins do keep the rules that are set aside with them.
pub fn Sieve.new(questionnaire: Questionnaire, packed: Packed, tails: Tails) -> Sieve {
  require tails.stand_ins.size >= packed.groups.size
  require every question, firsts in packed.groups { tails.stand_ins[question] <= firsts.size }
  proved require identical(questionnaire, packed.coded.questionnaire)
  claim identical(result.coded, packed.coded) and result.is_sound()

  lasts = List.filled_by(packed.rule_count, rule => packed.last_question(rule))
  var order: List<Size> = List.filled_by(lasts.size, rule => rule)
  order.sort_by_int(rule => lasts[rule])

  var sieve = Sieve {
    coded: packed.coded,
    labels: proof_only([some(Label { window: 0, question: 0, code: 0 })]),
    stand_ins: tails.stand_ins,
    question_count: packed.fields.size,
    words: List.filled(min_words, 0),
    near_rows: List.filled(packed.fields.size.ceil_div(64), NearRows {}),
  }

  crossings = count_crossings(order, packed)
  var from = 0
  while from < order.size {
    invariant every at in 0..from {
      any window in sieve.windows { window.rules.has(order[at]) }
    }

    to = window_end(from, crossings)
    sieve.add_window(order[from..to], lasts[order[to - 1]] + 1, questionnaire, packed)
    from = to
  }

  sieve.add_reaches(packed, tails.starts)
  if not sieve.has_safe_reaches(questionnaire, packed.groups) {
    panic("a tail's answers don't keep its rules")
  }

  sieve
}

// Tests that each rule that's out of a form's reach is escaped by a stand-in that's out of it too.
fn Sieve.has_safe_reaches(self, questionnaire: Questionnaire, groups: [List<Size>]) -> Bool {
  proved require identical(questionnaire, @coded.questionnaire) and groups == @coded.groups
  claim if result { @are_reaches_safe() }

  keepers =
    List.filled_by(questionnaire.rules.size, rule => @last_keeper(rule, questionnaire, groups))

  // For each window, the earliest keeper that a rule there or in a later window relies on.
  var earliest = List.filled(@windows.size + 1, Int.max_value())
  for at, window in reverse @windows {
    invariant every first in at..@windows.size {
      every later in first..@windows.size {
        every rule in @windows[later].rules {
          rule < keepers.size and earliest[first] <= keepers[rule]
        }
      }
    }

    earliest[at] = min(earliest[at + 1], window.rules.map(rule => keepers[rule]).min() else 0)
  }

  for used, reach in @reaches {
    start = max(used, reach.end)
    if earliest[reach.window_count] < start { return false }
    if reach.window_count == 0 { continue }
    rules = @windows[reach.window_count - 1].rules[..]
    for slot, rule in rules {
      invariant every done in 0..slot {
        has_slot(reach.last_rules, done) or @has_stand_in_from(rules[done], start)
      }

      is_in_reach = (reach.last_rules[slot / 64] >> (slot % 64)) & 1 == 1
      if not is_in_reach and keepers[rule] < start { return false }
    }
  }

  true
}

// Returns the last question whose stand-in escapes the rule, or -1 if none does.
fn Sieve.last_keeper(self, rule: Size, questionnaire: Questionnaire, groups: [List<Size>]) -> Int {
  proved require identical(questionnaire, @coded.questionnaire) and groups == @coded.groups
  claim result < 0
    or (result < @stand_ins.size and @coded.is_escape(rule, result, @stand_ins[result]))

  var last = -1
  for condition in questionnaire.rules[rule].conditions {
    code = @stand_ins[condition.question]
    if code != no_answer and not condition.is_met_by[groups[condition.question][code - 1]] {
      last = max(last, condition.question)
    }
  }

  last
}

// The sieve only sets aside rules that can be kept.
pub spec fn Sieve.is_sound(self) -> Bool {
  opaque
  @has_true_tables() and @are_reaches_safe() and @coded.are_codes(@stand_ins)
}

// The questions from `used` on have no answer, or else their stand-ins.
pub spec fn Sieve.accepts(self, codes: [Code], used: Int) -> Bool {
  @coded.are_codes(codes) and every question in max(used, 0)..@coded.groups.size {
    codes[question] == no_answer or @stand_ins.get(question) == codes[question]
  }
}

// Works out the reach of a form that uses no questions, of one that uses the first, and so on.
fn Sieve.add_reaches(edit self, packed: Packed, tails: [Size]) {
  var window = 0, kept = 0
  for end in tails {
    // Pass over the rules that end before this tail.
    while window < @windows.size {
      rules = @windows[window].rules[..]
      while kept < rules.size and packed.last_question(rules[kept]) < end { kept += 1 }
      if kept < rules.size { break }
      (window, kept) = (window + 1, 0)
    }

    reach = if window == 0 and kept == 0 {
      Reach { end: 0, window_count: 0, last_rules: no_bits }
    } else if kept == 0 {
      Reach {
        end: @windows[window - 1].end,
        window_count: window,
        last_rules: @windows[window - 1].all,
      }
    } else {
      Reach { end, window_count: window + 1, last_rules: first_bits(kept) }
    }

    @reaches.grow_to(end + 1, reach)
  }
}

// For each place where `order` could be cut, counts the questions that have rules on both sides.
fn count_crossings(order: [Size], packed: Packed) -> List<Int> {
  var positions = List.filled(order.size, 0), counts = List.filled(order.size + 1, 0)
  for position, rule in order { positions[rule] = position }
  for rules in packed.rules_about {
    first = rules.min_by(rule => positions[rule]) else continue
    last = rules.max_by(rule => positions[rule]) else continue
    counts[positions[first] + 1] += 1
    counts[positions[last] + 1] -= 1
  }

  for at in 1..counts.size { counts[at] += counts[at - 1] }
  counts
}

// A window is at least half full, and ends where the fewest questions would have to visit the next.
fn window_end(from: Size, crossings: [Int]) -> Size {
  var best = min(from + window_size, crossings.size - 1)
  for end in reverse from + window_size / 2..best {
    if crossings[end] < crossings[best] { best = end }
  }

  best
}

fn Sieve.add_window(
  edit self,
  rules: [Size],
  end: Size,
  questionnaire: Questionnaire,
  packed: Packed,
) {
  require rules.size <= window_size
  proved require identical(@coded, packed.coded) and identical(questionnaire, @coded.questionnaire)
  proved require @is_true_so_far() and every window in @windows { window.end <= @homes.size }
  claim @is_true_so_far() and every window in @windows { window.end <= @homes.size }
  claim @windows.size == old @windows.size + 1
  claim have_same_rules(@windows[..old @windows.size], old @windows)
  claim @windows[old @windows.size].rules == rules and is_filled(@windows[old @windows.size])

  start = @homes.size
  @windows.push(Window { rules, all: first_bits(rules.size), start, end })
  spec windows = @windows
  window = @windows.size - 1
  for question in start..end {
    invariant @is_true_so_far() and have_same_rules(@windows, windows) and @homes.size == question

    @add_home(window, packed.groups[question].size)
  }

  for slot, rule in rules {
    for condition in questionnaire.rules[rule].conditions {
      first_row = @first_row_in(window, condition.question)
      @add_condition(first_row, slot, condition, packed.groups[condition.question])
    }
  }
}

// Makes the latest window the next question's home.
fn Sieve.add_home(edit self, window: Size, group_count: Size) {
  proved require @is_true_so_far() and window == @windows.size - 1
  proved require @coded.groups.get(@homes.size)?.size == group_count
  proved require every earlier in @windows[..window] { earlier.end <= @homes.size }
  claim @is_true_so_far() and have_same_rules(@windows, old @windows)
  claim @homes.size == old @homes.size + 1

  question = @homes.size
  first_row = @add_rows(window, question, group_count)
  @homes.push(Home { window, first_row, group_count })
  if 4 * @row_count <= near_words {
    @near_rows[question / 64].first_words[question % 64] = u16(4 * first_row)
    @near_rows[question / 64].strides[question % 64] = 4
  } else {
    @windows[window].others.push(Member { question, window, first_row })
  }
}

// `window` is the latest. If the question isn't in it yet, it becomes a visitor.
fn Sieve.first_row_in(edit self, window: Size, question: Size) -> Size {
  proved require @is_true_so_far()
  claim @is_true_so_far() and have_same_rules(@windows, old @windows)
  claim @homes.size == old @homes.size and has_rows(@coded, @labels, window, question, result)

  if @homes[question].window == window { return @homes[question].first_row }
  if @homes[question].visits.last() is some(visit) and visit.window == window {
    return visit.first_row
  }

  first_row = @add_rows(window, question, @homes[question].group_count)
  member = Member { question, window, first_row }
  @homes[question].visits.push(member)
  @windows[window].others.push(member)
  first_row
}

// Returns the first row of a new member.
fn Sieve.add_rows(edit self, _window: Size, _question: Size, group_count: Size) -> Size {
  proved require @is_true_so_far() and @coded.groups.get(_question)?.size == group_count
  claim @is_true_so_far() and has_rows(@coded, @labels, _window, _question, result)

  first_row = @row_count + 1
  @row_count += 2 + group_count.round_up(4)
  @words.grow_to(4 * @row_count, 0)
  @labels = proof_only(
    @labels + [none] + range_list(0, @row_count - first_row)
      .map(code => { some(Label { window: _window, question: _question, code }) })
  )

  first_row
}

// Sets the bit of the rule in `slot`, in the rows of the question that the condition is about.
inline fn Sieve.add_condition(
  edit self,
  first_row: Size,
  slot: Size,
  condition: Condition,
  firsts: [Size],
) {
  require slot < window_size
  proved require @is_true_so_far() and @coded.groups.get(condition.question) == some(firsts)
  proved require has_rows(@coded, @labels, @windows.size - 1, condition.question, first_row)
  proved require @windows.last()?.rules.get(slot) is some(rule)
    and @coded.questionnaire.rules.get(rule) is some(whole)
    and whole.conditions.has(condition)
  claim @is_true_so_far()

  word = slot >> 6
  @words[4 * (first_row - 1) + word] |= u64(1) << (slot & 63)

  for group, answer in firsts {
    at = 4 * (first_row + 1 + group) + word
    @words[at] |= u64(Int(not condition.is_met_by[answer])) << (slot & 63)
  }
}

inline fn Sieve.row(self, row: Size) -> Bits {
  claim is_row(@words, row, result)

  words = @words[4 * row..4 * row + 4]
  var bits = no_bits
  for k in 0..4 { bits[k] = words[k] }
  bits
}

// What's left to decide about a form: whether the `open` questions can be answered so as to keep
// the `rules`. Both are in order. The recorded answers meet their conditions in all these rules.
pub type Doubts {
  pub readonly rules: List<Size> = [],
  pub readonly open: List<Size> = [],
  live: List<Bits>,
  near_rows: List<u16>,  // For each question, the position of its answer's row.
}

pub fn Doubts.new(sieve: Sieve) -> Doubts {
  Doubts {
    live: List.filled(sieve.windows.size, no_bits),
    near_rows: List.filled(64 * sieve.near_rows.size, 0),
  }
}

// Finds every live rule, and every question that has no answer.
pub simd fn Sieve.find_all_doubts(self, codes: [Code], edit doubts: Doubts, edit effort: Effort) {
  @find_near_rows(codes, @question_count, edit doubts.near_rows)
  for at, window in @windows {
    doubts.live[at] =
      without(window.all, @escaped(at, codes, doubts.near_rows[..window.end], edit effort))
  }

  doubts.open.clear()
  for question in 0..@question_count {
    if codes[question] == no_answer { doubts.open.push(question) }
  }

  @list_rules(@windows.size, edit doubts, edit effort)
}

// The same, but without a blank tail, the harmless blanks, and their rules. The questions from
// `used` on have no answer.
pub fn Sieve.find_doubts(
  self,
  codes: [Code],
  used: Size,
  edit doubts: Doubts,
  edit effort: Effort,
) {
  proved require @is_sound()
  claim if @accepts(codes, used) and doubts.rules.is_empty() { @coded.can_complete(codes, []) }

  _ = @try_to_find_doubts(codes, used, max_blanks: none, edit doubts, edit effort)
}

// The same, but it gives up and returns false at a block of 64 questions with over `max_blanks`.
// With no such limit, it never gives up.
pub simd fn Sieve.try_to_find_doubts(
  self,
  codes: [Code],
  used: Size,
  max_blanks: Size?,
  edit doubts: Doubts,
  edit effort: Effort,
) -> Bool {
  proved require @is_sound()
  claim result or (max_blanks is some(most) and most < 64)

  // A form that's left with no doubts can be completed.
  claim if result and @accepts(codes, used) and doubts.rules.is_empty() {
    @coded.can_complete(codes, [])
  }

  reach = @reaches[used]
  @find_live_rules(codes, reach, edit doubts, edit effort)

  // The answers that keep the rules that have been set aside.
  var choice: ProofOnly<Choice> = proof_only(@first_choice(codes, max(used, reach.end)))
  edit live = doubts.live[..reach.window_count]
  spec is_valid = @accepts(codes, used)
  proof if is_valid { first_choice_is_enough(self, codes, used, live) }

  doubts.open.clear()
  for start in 0..reach.end by 64 {
    invariant choice.codes.size == @coded.groups.size
    invariant if is_valid {
      @has_sifted(live, choice)
        and choice.agrees_with(codes, [])
        and every later in start..min(reach.end, choice.codes.size) {
          choice.codes[later] == codes[later]
        }
    }

    block = codes[start..start + 64]
    var blanks = masks.bitmask_x64(k => block[k] == no_answer) & low_bits(reach.end - start)
    if max_blanks is some(most) and blanks.count_ones() > most { return false }
    while blanks != 0 {
      invariant choice.codes.size == @coded.groups.size
      invariant every k in 0..64 {
        if has_bit(blanks, k) { start + k < reach.end and codes[start + k] == no_answer }
      }

      invariant if is_valid {
        @has_sifted(live, choice)
          and choice.agrees_with(codes, [])
          and every later in start..min(reach.end, choice.codes.size) {
            if later >= start + 64 or has_bit(blanks, later - start) {
              choice.codes[later] == codes[later]
            }
          }
      }

      proof lowest_bit(blanks)
      question = start + blanks.trailing_zeros()
      if not @set_aside_if_harmless(question, edit live, edit choice, edit effort) {
        doubts.open.push(question)
      }

      blanks &= blanks - 1
    }
  }

  proof if is_valid and (every rules in live { rules == no_bits }) {
    nothing_is_live(self, codes, live, choice)
  }

  if is_all_empty(live) {
    doubts.rules.clear()
  } else {
    @list_rules(reach.window_count, edit doubts, edit effort)
  }

  true
}

inline fn Sieve.find_live_rules(
  self,
  codes: [Code],
  reach: Reach,
  edit doubts: Doubts,
  edit effort: Effort,
) {
  proved require @is_sound()
  claim reach.window_count <= min(doubts.live.size, @windows.size)
  claim if @coded.are_codes(codes) {
    every at in 0..reach.window_count { @is_live_or_escaped(at, reach, doubts.live[at], codes) }
  }

  @find_near_rows(codes, reach.end, edit doubts.near_rows)
  edit live = doubts.live[..reach.window_count]
  for at, window in @windows[..reach.window_count] {
    invariant if @coded.are_codes(codes) {
      every done in 0..at { @is_live_or_escaped(done, reach, live[done], codes) }
    }

    rules = if at + 1 == live.size { reach.last_rules } else { window.all }
    live[at] = without(
      rules,
      @escaped(at, codes, doubts.near_rows[..min(window.end, reach.end)], edit effort),
    )
  }
}

// It tries four groups at a time, so that for most questions there's just one try to predict.
inline fn Sieve.set_aside_if_harmless(
  self,
  question: Size,
  edit live: [Bits],
  edit choice: ProofOnly<Choice>,
  edit effort: Effort,
) -> Bool {
  proved require @is_sound()
  claim question < @coded.groups.size and choice.codes.size == old choice.codes.size
  claim every other, code in choice.codes { other == question or code == (old choice.codes)[other] }
  claim if @has_sifted(old live, old choice) and (old choice.codes).get(question) == 0 {
    @has_sifted(live, choice)
  }

  home = @homes[question]
  for group in 0..home.group_count by 4 {
    invariant live == old live and identical(choice, old choice) and group % 4 == 0

    effort.count(5 + 15 * home.visits.size)
    left = @rules_left(home, group, live)
    var is_clear = masks.bitmask_x16(k => left[k] == 0)
    is_clear &= is_clear >> 2
    if is_clear & (is_clear >> 1) & 0x1111 == 0 { continue }

    prove any lane in 0..4 { is_lane_clear(left, lane) }
    spec lane = range_list(0, 4).find_where(each => is_lane_clear(left, each)) else 0
    prove 0 <= lane < 4 and is_lane_clear(left, lane)
    @set_aside(home, edit live)
    choice = proof_only(choice.with_code(question, group + lane + 1))
    proof if @has_sifted(old live, old choice) and (old choice.codes).get(question) == 0 {
      harmless_blank_keeps_its_rules(self, question, group + lane + 1, old live, live, old choice)
    }

    return true
  }

  false
}

// For each of four groups, returns the question's live rules that the group doesn't escape. The
// windows are merged, since it only matters whether there are any.
inline fn Sieve.rules_left(self, home: Home, group: Size, live: [Bits]) -> [u64; 16] {
  claim every lane in 0..4 {
    if is_lane_clear(result, lane) { @escapes_its_rules(home, group + lane + 1, live) }
  }

  var left = [u64(0); 16]
  @add_rules_left(home.first_row, group, live[home.window], edit left)
  for at, visit in home.visits {
    invariant every lane in 0..4 {
      if is_lane_clear(left, lane) {
        escapes_in(@words, home.first_row, group + lane + 1, live[home.window])
          and every done in home.visits[..at] {
            done.window >= live.size
              or escapes_in(@words, done.first_row, group + lane + 1, live[done.window])
          }
      }
    }

    if visit.window < live.size {
      @add_rules_left(visit.first_row, group, live[visit.window], edit left)
    }
  }

  left
}

// The same for one window.
inline fn Sieve.add_rules_left(
  self,
  first_row: Size,
  group: Size,
  live: Bits,
  edit left: [u64; 16],
) {
  claim every lane in 0..4 {
    if is_lane_clear(left, lane) {
      is_lane_clear(old left, lane) and escapes_in(@words, first_row, group + lane + 1, live)
    }
  }

  var own = no_bits
  mentioning = @row(first_row - 1)
  for k in 0..4 { own[k] = live[k] & mentioning[k] }
  start = 4 * (first_row + 1 + group)
  rows = @words[start..start + 16]
  for k in 0..16 { left[k] |= own[k % 4] & ~rows[k] }
  prove every lane in 0..4 {
    if is_lane_clear(left, lane) {
      every k in 0..4 {
        (old left)[4 * lane + k] == 0
          and live[k]
              & @words[4 * (first_row - 1) + k]
              & ~@words[4 * (first_row + group + lane + 1) + k]
            == 0
      }
    }
  }
}

// Takes the rules that mention a question out of `live`.
inline fn Sieve.set_aside(self, home: Home, edit live: [Bits]) {
  claim @drops_only(home, old live, live)

  live[home.window] = without(live[home.window], @row(home.first_row - 1))
  for visit in home.visits {
    if visit.window < live.size {
      live[visit.window] = without(live[visit.window], @row(visit.first_row - 1))
    }
  }
}

inline fn Sieve.find_near_rows(self, codes: [Code], end: Size, edit positions: [u16]) {
  claim end <= positions.size and @are_positions(codes, positions[..end])

  for at, near in @near_rows[..end.ceil_div(64)] {
    invariant 64 * at <= min(positions.size, codes.size)

    block = codes[64 * at..64 * at + 64]
    edit found = positions[64 * at..64 * at + 64]

    // Nothing is lost by wrapping, since a code only counts if all its question's rows are near.
    for k in 0..64 {
      found[k] = near.first_words[k] +% u16.wrap(block[k]) *% near.strides[k]
    }
  }
}

// Returns the rules in a window that the answers escape, as far as `near_rows` goes.
inline fn Sieve.escaped(
  self,
  at: Size,
  codes: [Code],
  near_rows: [u16],
  edit effort: Effort,
) -> Bits {
  spec is_valid = @is_sound()
    and @coded.are_codes(codes)
    and @are_positions(codes, near_rows)
    and at < @windows.size
    and near_rows.size <= min(@windows[at].end, @homes.size)
  claim if is_valid { @are_escaped(at, result, codes) }

  window = @windows[at]
  effort.count(5 + near_rows[window.start..].size + 3 * window.others.size)
  var escaped = no_bits
  words = @words[..min_words]
  for done, position in near_rows[window.start..] {
    // Each rule so far is escaped by one of the recorded answers.
    invariant if is_valid { @are_escaped(at, escaped, codes) }

    spec before = escaped
    for k in 0..4 { escaped[k] |= words[Int(position) + k] }
    proof if is_valid {
      near_row_is_escaped(self, at, window.start + done, codes, position)
      union_is_escaped(self, at, before, Int(position) / 4, escaped, codes)
    }
  }

  for member in window.others {
    spec before = escaped
    row = @row(member.first_row + Int(codes[member.question]))
    for k in 0..4 { escaped[k] |= row[k] }
    proof if is_valid {
      row_is_true(self, at, member.question, member.first_row, codes[member.question])
      union_is_escaped(self, at, before, member.first_row + codes[member.question], escaped, codes)
    }
  }

  escaped
}

fn Sieve.list_rules(self, window_count: Size, edit doubts: Doubts, edit effort: Effort) {
  claim if doubts.rules.is_empty() {
    every at in 0..min(window_count, doubts.live.size) { doubts.live[at] == no_bits }
  }

  doubts.rules.clear()
  for at, window in @windows[..window_count] {
    spec had_none = doubts.rules.is_empty()
    for word in 0..4 {
      invariant if doubts.rules.is_empty() {
        had_none and every done in 0..word { doubts.live[at][done] == 0 }
      }

      var rest = doubts.live[at][word]
      while rest != 0 {
        doubts.rules.push(window.rules[64 * word + rest.trailing_zeros()])
        rest &= rest - 1
      }
    }
  }

  effort.count(sorting_cost(doubts.rules.size))
  doubts.rules.sort()
}

fn first_bits(count: Size) -> Bits {
  claim every slot in 0..window_size { has_slot(result, slot) == (slot < count) }

  var bits = no_bits
  for k in 0..4 { bits[k] = low_bits(count - 64 * k) }

  bits
}

inline fn low_bits(count: Int) -> u64 {
  claim every at in 0..64 { has_bit(result, at) == (at < count) }

  if count <= 0 { 0 } else { u64.max_value() >> max(64 - count, 0) }
}

inline fn is_all_empty(live: [Bits]) -> Bool {
  claim if result {
    every rules in live { rules == no_bits }
  }

  var left = no_bits
  for rules in live {
    for k in 0..4 { left[k] |= rules[k] }
  }

  var any: u64 = 0
  for k in 0..4 { any |= left[k] }
  any == 0
}

inline fn without(bits: Bits, others: Bits) -> Bits {
  claim every slot in 0..window_size {
    has_slot(result, slot) == (has_slot(bits, slot) and not has_slot(others, slot))
  }

  var rest = no_bits
  for k in 0..4 { rest[k] = bits[k] & ~others[k] }
  rest
}
