// Why a form can be completed if the sieve leaves it no doubts. Each rule that isn't live is kept
// by a choice of answers: the recorded ones, the tail's stand-ins, and one for each harmless blank.
part of sieve

spec fn row_has(words: [u64], row: Int, slot: Int) -> Bool {
  0 <= slot < window_size
    and words.get(4 * row + slot / 64) is some(word)
    and has_bit(word, slot % 64)
}

spec fn is_row(words: [u64], row: Int, bits: Bits) -> Bool {
  every k in 0..4 { words.get(4 * row + k) == bits[k] }
}

proof fn row_is_true(sieve: Sieve, window: Int, question: Int, first_row: Int, code: Int) {
  require sieve.is_sound(), has_rows(sieve.coded, sieve.labels, window, question, first_row)
  require 0 <= code <= (sieve.coded.groups[question].size + 3) / 4 * 4
  claim every slot in 0..window_size {
    if row_has(sieve.words, first_row + code, slot) {
      sieve.rule_at(window, slot) is some(rule) and sieve.coded.is_escape(rule, question, code)
    }
  }
}

spec fn Sieve.rule_at(self, window: Int, slot: Int) -> Size? {
  if 0 <= window < @windows.size { @windows[window].rules.get(slot) } else { none }
}

// The recorded answers

spec fn Sieve.position_of(self, question: Int, code: Code) -> u16 {
  if not 0 <= question < 64 * @near_rows.size { return 0 }
  near = @near_rows[question / 64]
  near.first_words[question % 64] +% u16.wrap(code) *% near.strides[question % 64]
}

spec fn Sieve.are_positions(self, codes: [Code], positions: [u16]) -> Bool {
  positions.size <= codes.size and every question, position in positions {
    position == @position_of(question, codes[question])
  }
}

spec fn Sieve.is_escaped(self, window: Int, slot: Int, codes: [Code]) -> Bool {
  @rule_at(window, slot) is some(rule)
    and any question in 0..codes.size { @coded.is_escape(rule, question, codes[question]) }
}

spec fn Sieve.are_escaped(self, window: Int, bits: Bits, codes: [Code]) -> Bool {
  every slot in 0..window_size {
    if has_slot(bits, slot) { @is_escaped(window, slot, codes) }
  }
}

spec fn Sieve.is_row_escaped(self, window: Int, row: Int, codes: [Code]) -> Bool {
  every slot in 0..window_size {
    if row_has(@words, row, slot) { @is_escaped(window, slot, codes) }
  }
}

proof fn near_row_is_escaped(
  sieve: Sieve,
  window: Int,
  question: Int,
  codes: [Code],
  position: Int,
) {
  require sieve.is_sound(), sieve.coded.are_codes(codes), 0 <= window < sieve.windows.size
  require sieve.windows[window].start <= question < min(sieve.windows[window].end, codes.size)
  require position == sieve.position_of(question, codes[question])
  claim position % 4 == 0 and sieve.is_row_escaped(window, position / 4, codes)

  home = sieve.homes[question]
  row_is_true(sieve, window, question, home.first_row, codes[question])
}

proof fn union_is_escaped(
  sieve: Sieve,
  window: Int,
  before: Bits,
  row: Int,
  after: Bits,
  codes: [Code],
) {
  require sieve.are_escaped(window, before, codes), sieve.is_row_escaped(window, row, codes)
  require every k in 0..4 {
    sieve.words.get(4 * row + k) is some(word) and after[k] == before[k] | word
  }

  claim sieve.are_escaped(window, after, codes)
}

spec fn Sieve.is_live_or_escaped(
  self,
  window: Int,
  reach: Reach,
  live: Bits,
  codes: [Code],
) -> Bool {
  every slot in 0..window_size {
    if @rule_at(window, slot) is not none
        and (window + 1 < reach.window_count or has_slot(reach.last_rules, slot)) {
      has_slot(live, slot) or @is_escaped(window, slot, codes)
    }
  }
}

// The tail

spec fn Sieve.first_choice(self, codes: [Code], tail_start: Int) -> Choice {
  Choice {
    codes: range_list(0, @coded.groups.size).map(question => {
      Int(
        (if question < tail_start { codes.get(question) } else { @stand_ins.get(question) }) else 0
      )
    }),
  }
}

// Every rule is live, or is kept by the choice. The windows after those in `live` have none live.
spec fn Sieve.has_sifted(self, live: [Bits], choice: Choice) -> Bool {
  opaque
  choice.codes.size == @coded.groups.size and every at, window in @windows {
    every slot, rule in window.rules {
      (at < live.size and has_slot(live[at], slot)) or @coded.keeps(rule, choice)
    }
  }
}

proof fn first_choice_is_enough(sieve: Sieve, codes: [Code], used: Size, live: [Bits]) {
  require sieve.is_sound(), sieve.accepts(codes, used), used < sieve.reaches.size

  spec reach = sieve.reaches[used]
  spec choice = sieve.first_choice(codes, max(used, reach.end))

  require live.size == reach.window_count
  require every at, rules in live { sieve.is_live_or_escaped(at, reach, rules, codes) }

  claim sieve.has_sifted(live, choice) and choice.agrees_with(codes, [])
  claim every question in 0..min(reach.end, choice.codes.size) {
    choice.codes[question] == codes[question]
  }

  start = max(used, reach.end)
  prove every at, window in sieve.windows {
    every slot, rule in window.rules {
      (at < live.size and has_slot(live[at], slot)) or sieve.coded.keeps(rule, choice)
    }
  } by {
    prove every question in start..sieve.stand_ins.size {
      if sieve.coded.is_escape(rule, question, sieve.stand_ins[question]) {
        question < choice.codes.size and choice.codes[question] == sieve.stand_ins[question]
      }
    }
  }
}

// The harmless blanks

spec fn is_lane_clear(left: [u64; 16], lane: Int) -> Bool {
  0 <= lane < 4 and every k in 0..4 { left[4 * lane + k] == 0 }
}

// In one window, the code's row has each of the live rules that mention the question.
spec fn escapes_in(words: [u64], first_row: Int, code: Int, live: Bits) -> Bool {
  every k in 0..4 {
    words.get(4 * (first_row - 1) + k) is some(mentioning)
      and words.get(4 * (first_row + code) + k) is some(escaped)
      and live[k] & mentioning & ~escaped == 0
  }
}

spec fn Sieve.escapes_its_rules(self, home: Home, code: Int, live: [Bits]) -> Bool {
  home.window < live.size
    and escapes_in(@words, home.first_row, code, live[home.window])
    and every visit in home.visits {
      visit.window >= live.size or escapes_in(@words, visit.first_row, code, live[visit.window])
    }
}

// The only rules that have stopped being live are those that mention the question.
spec fn Sieve.drops_only(self, home: Home, before: [Bits], live: [Bits]) -> Bool {
  live.size == before.size and every at in 0..live.size {
    every slot in 0..window_size {
      if has_slot(before[at], slot) and not has_slot(live[at], slot) {
        (home.window == at and row_has(@words, home.first_row - 1, slot))
          or any visit in home.visits {
            visit.window == at and row_has(@words, visit.first_row - 1, slot)
          }
      }
    }
  }
}

proof fn mention_is_escaped(sieve: Sieve, member: Member, code: Int, live: Bits, slot: Int) {
  require sieve.is_sound()
  require has_rows(sieve.coded, sieve.labels, member.window, member.question, member.first_row)
  require 0 <= code <= (sieve.coded.groups[member.question].size + 3) / 4 * 4
  require escapes_in(sieve.words, member.first_row, code, live)
  require has_slot(live, slot), row_has(sieve.words, member.first_row - 1, slot)
  claim sieve.rule_at(member.window, slot) is some(rule)
    and sieve.coded.is_escape(rule, member.question, code)

  row_is_true(sieve, member.window, member.question, member.first_row, code)
}

proof fn harmless_blank_keeps_its_rules(
  sieve: Sieve,
  question: Size,
  code: Int,
  before: [Bits],
  live: [Bits],
  choice: Choice,
) {
  require sieve.is_sound(), sieve.has_sifted(before, choice), choice.codes.get(question) == 0
  require question < sieve.homes.size

  spec home = sieve.homes[question]

  require 0 <= code <= (home.group_count + 3) / 4 * 4
  require sieve.escapes_its_rules(home, code, before), sieve.drops_only(home, before, live)

  claim sieve.has_sifted(live, choice.with_code(question, code))

  next = choice.with_code(question, code)
  prove every at, window in sieve.windows {
    every slot, rule in window.rules {
      (at < live.size and has_slot(live[at], slot)) or sieve.coded.keeps(rule, next)
    }
  } by {
    if at < live.size and has_slot(before[at], slot) {
      prove if home.window == at and row_has(sieve.words, home.first_row - 1, slot) {
        sieve.coded.is_escape(rule, question, code)
      } by {
        mention_is_escaped(
          sieve,
          Member { question, window: home.window, first_row: home.first_row },
          code,
          before[at],
          slot,
        )
      }

      prove every visit in home.visits {
        if visit.window == at and row_has(sieve.words, visit.first_row - 1, slot) {
          sieve.coded.is_escape(rule, question, code)
        }
      } by {
        mention_is_escaped(sieve, Member { ..visit, question }, code, before[at], slot)
      }
    }
  }
}

proof fn nothing_is_live(sieve: Sieve, codes: [Code], live: [Bits], choice: Choice) {
  require sieve.is_sound(), sieve.has_sifted(live, choice), choice.agrees_with(codes, [])
  require every rules in live { rules == no_bits }
  claim sieve.coded.can_complete(codes, [])
}
