// Sets aside the rules that a form can't break, so that the search only has to test the few others.
//
// Each answer has a row of bits, for the rules that it escapes. A rule is *live* unless a recorded
// answer escapes it. The rules are sorted by their last questions, and cut into windows of a
// vector's width. Rules tend to be about nearby questions, so most need a row in just one window.
//
// A blank is *harmless* if one of its answers escapes all of its live rules. Those rules are set
// aside too, since that answer keeps them whatever else is chosen. For most forms, none are left.
import masks
import ./form { Code, code_of, no_answer }
import ./packed { Packed }
import ./questionnaire { Questionnaire }
import ./tails { find_tails }

const window_size = 256
type Bits = [u64; 4]
const no_bits: Bits = [0; 4]

// A question's rows in one window. The row for a code is `first_row + code`, and the one before
// those has the rules that mention the question.
type Member { question: Size, window: Size, first_row: Size, group_count: Size }

// The questions in start..end have their first rows in this window, and `visitors` are earlier.
type Window { rules: List<Size>, all: Bits, start: Size, end: Size, visitors: List<Member> = [] }

// What's left when a blank tail is set aside: the questions before `end`, the rules in some whole
// windows, and `more` rules from the next.
type Reach { end: Size, whole_windows: Size, more: Bits }

pub type Sieve {
  reaches: List<Reach> = [],  // For each count of questions that a form may use.
  windows: List<Window> = [],
  rows: List<Bits> = [],
  first_rows: List<u32> = [],            // For each question, its first row in its first window.
  memberships: List<List<Member>> = [],  // For each question, its windows in order.
}

pub fn Sieve.new(questionnaire: Questionnaire, packed: Packed) -> Sieve {
  lasts = List.filled_by(packed.rule_count, rule => packed.last_question(rule))
  var order: List<Size> = List.filled_by(lasts.size, rule => rule)
  order.sort_by_int(rule => lasts[rule])

  var sieve = Sieve { memberships: List.filled(packed.fields.size, []) }
  crossings = count_crossings(order, packed)
  var from = 0
  while from < order.size {
    to = window_end(from, crossings)
    sieve.add_window(order[from..to], lasts[order[to - 1]] + 1, questionnaire, packed)
    from = to
  }

  sieve.add_reaches(packed)
  sieve
}

// Works out the reach of a form that uses no questions, of one that uses the first, and so on.
fn Sieve.add_reaches(edit self, packed: Packed) {
  var window = 0, kept = 0
  for end in find_tails(packed) {
    // Pass over the rules that end before this tail.
    while window < @windows.size {
      rules = @windows[window].rules[..]
      while kept < rules.size and packed.last_question(rules[kept]) < end { kept += 1 }
      if kept < rules.size { break }
      (window, kept) = (window + 1, 0)
    }

    reach = Reach { end: min(end, @first_rows.size), whole_windows: window, more: first_bits(kept) }
    @reaches.grow_to(end + 1, reach)
  }
}

// For each place where `order` could be cut, counts the questions that have rules on both sides.
fn count_crossings(order: [Size], packed: Packed) -> List<Int> {
  var positions = List.filled(order.size, 0), counts = List.filled(order.size + 1, 0)
  for position, rule in order { positions[rule] = position }
  for rules in packed.rules_about {
    first = rules.min_by(rule => positions[rule]) else continue
    last = rules.max_by(rule => positions[rule]) else continue
    counts[positions[first] + 1] += 1
    counts[positions[last] + 1] -= 1
  }

  for at in 1..counts.size { counts[at] += counts[at - 1] }
  counts
}

// A window is at least half full, and ends where the fewest questions would have to visit the next.
fn window_end(from: Size, crossings: [Int]) -> Size {
  var best = min(from + window_size, crossings.size - 1)
  for end in reverse from + window_size / 2..best {
    if crossings[end] < crossings[best] { best = end }
  }

  best
}

fn Sieve.add_window(
  edit self,
  rules: [Size],
  end: Size,
  questionnaire: Questionnaire,
  packed: Packed,
) {
  start = @first_rows.size
  @windows.push(Window { rules, all: first_bits(rules.size), start, end })
  for question in start..end {
    @first_rows.push(u32(@add_member(question, packed).first_row))
  }

  window = @windows.size - 1
  for at, rule in rules {
    (word, bit) = (at >> 6, u64(1) << (at & 63))
    for condition in questionnaire.rules[rule].conditions {
      question = condition.question
      if @memberships[question].last()?.window != window {
        visitor = @add_member(question, packed)
        @windows[window].visitors.push(visitor)
      }

      first_row = @memberships[question][@memberships[question].size - 1].first_row
      @rows[first_row - 1][word] |= bit
      for group, answer in packed.groups[question] {
        @rows[first_row + code_of(group)][word] |= if condition.is_met_by[answer] { 0 } else { bit }
      }
    }
  }
}

// Gives a question its rows in the latest window.
fn Sieve.add_member(edit self, question: Size, packed: Packed) -> Member {
  group_count = packed.groups[question].size
  member = Member { question, window: @windows.size - 1, first_row: @rows.size + 1, group_count }
  @rows.grow_by(2 + group_count, no_bits)
  @memberships[question].push(member)
  member
}

// What's left to decide about a form: whether the `open` questions can be answered so as to keep
// the `rules`. Both are in order. The recorded answers meet their conditions in all these rules.
pub type Doubts {
  pub readonly rules: List<Size> = [],
  pub readonly open: List<Size> = [],
  live: List<Bits>,
}

pub fn Doubts.new(sieve: Sieve) -> Doubts {
  Doubts { live: List.filled(sieve.windows.size, no_bits) }
}

// Finds every live rule, and every question that has no answer.
pub simd fn Sieve.find_all_doubts(self, codes: [Code], edit doubts: Doubts) {
  for at, window in @windows {
    doubts.live[at] = without(window.all, @escaped(window, codes, window.end))
  }

  doubts.open.clear()
  for question in 0..@memberships.size {
    if codes[question] == no_answer { doubts.open.push(question) }
  }

  @list_rules(edit doubts)
}

// The same, but without a blank tail, the harmless blanks, and their rules. The questions from
// `used` on have no answer.
pub simd fn Sieve.find_doubts(self, codes: [Code], used: Size, edit doubts: Doubts) {
  Reach { end, whole_windows, more } = @reaches[used]
  for at, window in @windows {
    doubts.live[at] = if at < whole_windows {
      without(window.all, @escaped(window, codes, window.end))
    } else if at == whole_windows and not is_empty(more) {
      without(more, @escaped(window, codes, end))
    } else {
      no_bits
    }
  }

  doubts.open.clear()
  for start in 0..end by 64 {
    block = codes[start..start + 64]
    var blanks = masks.bitmask_x64(k => block[k] == no_answer) & low_bits(end - start)
    while blanks != 0 {
      question = start + blanks.trailing_zeros()
      if not @set_aside_if_harmless(question, edit doubts.live) { doubts.open.push(question) }
      blanks &= blanks - 1
    }
  }

  var left = no_bits
  for live in doubts.live {
    for k in 0..4 { left[k] |= live[k] }
  }

  if is_empty(left) { doubts.rules.clear() } else { @list_rules(edit doubts) }
}

inline fn Sieve.set_aside_if_harmless(self, question: Size, edit live: [Bits]) -> Bool {
  members = @memberships[question][..]
  for group in 0..members[0].group_count {
    var left = no_bits
    for member in members {
      mentioning = @rows[member.first_row - 1]
      escaped = @rows[member.first_row + code_of(group)]
      rules = live[member.window]
      for k in 0..4 { left[k] |= rules[k] & mentioning[k] & ~escaped[k] }
    }

    if not is_empty(left) { continue }
    for member in members {
      live[member.window] = without(live[member.window], @rows[member.first_row - 1])
    }

    return true
  }

  false
}

// Returns the rules in a window that the answers before question `end` escape.
inline fn Sieve.escaped(self, window: Window, codes: [Code], end: Size) -> Bits {
  var escaped = no_bits
  rows = @rows[..]
  own_codes = codes[window.start..end]
  first_rows = @first_rows[window.start..end]
  for at, code in own_codes {
    row = rows[Int(first_rows[at]) + Int(code)]
    for k in 0..4 { escaped[k] |= row[k] }
  }

  for visitor in window.visitors {
    row = rows[visitor.first_row + Int(codes[visitor.question])]
    for k in 0..4 { escaped[k] |= row[k] }
  }

  escaped
}

fn Sieve.list_rules(self, edit doubts: Doubts) {
  doubts.rules.clear()
  for at, window in @windows {
    for word in 0..4 {
      var rest = doubts.live[at][word]
      while rest != 0 {
        doubts.rules.push(window.rules[64 * word + rest.trailing_zeros()])
        rest &= rest - 1
      }
    }
  }

  doubts.rules.sort()
}

fn first_bits(count: Size) -> Bits {
  var bits = no_bits
  for k in 0..4 { bits[k] = low_bits(count - 64 * k) }

  bits
}

inline fn low_bits(count: Int) -> u64 {
  if count <= 0 { 0 } else { u64.max_value() >> max(64 - count, 0) }
}

inline fn is_empty(bits: Bits) -> Bool {
  var any: u64 = 0
  for k in 0..4 { any |= bits[k] }
  any == 0
}

inline fn without(bits: Bits, others: Bits) -> Bits {
  var rest = no_bits
  for k in 0..4 { rest[k] = bits[k] & ~others[k] }
  rest
}
