// What the sieve's tables mean.
part of sieve

// What a row is for. Its bits may only be for rules in the window that this answer escapes.
spec data Label { window: Int, question: Int, code: Int }

spec fn has_slot(bits: Bits, slot: Int) -> Bool {
  0 <= slot < window_size and has_bit(bits[slot / 64], slot % 64)
}

// The tables never say that an answer escapes a rule when it doesn't, and leave no rule out.
spec fn Sieve.has_true_tables(self) -> Bool {
  @is_true_so_far()
    and (every window in @windows { is_filled(window) and window.end <= @homes.size })
    and every rule in 0..@coded.questionnaire.rules.size {
      any window in @windows { window.rules.has(rule) }
    }
}

spec fn Sieve.is_true_so_far(self) -> Bool {
  @question_count == @coded.groups.size
    and @homes.size <= @question_count
    and @labels.size == @row_count
    and @words.size >= 4 * @row_count
    and @labels.first() == some(some(Label { window: 0, question: 0, code: 0 }))
    and are_true_rows(@coded, @words, @labels, @windows)
    and are_homes(@coded, @labels, @homes)
    and are_windows(@coded, @labels, @homes, @windows)
    and are_near_rows(@near_rows, @homes)
}

spec fn is_filled(window: Window) -> Bool {
  window.rules.size <= window_size
    and every slot in 0..window.rules.size { has_slot(window.all, slot) }
}

// A row with no label has the rules that mention a question. No proof depends on those.
spec fn are_true_rows(coded: Coded, words: [u64], labels: [Label?], windows: [Window]) -> Bool {
  opaque
  every at, word in words {
    if at / 4 >= labels.size {
      word == 0
    } else if labels[at / 4] is some(label) {
      word == 0 or is_true_word(coded, label, windows, at % 4, word)
    } else {
      true
    }
  }
}

spec fn is_true_word(coded: Coded, label: Label, windows: [Window], k: Int, word: u64) -> Bool {
  0 <= label.window < windows.size and every at in 0..64 {
    if has_bit(word, at) {
      windows[label.window].rules.get(64 * k + at) is some(rule)
        and coded.is_escape(rule, label.question, label.code)
    }
  }
}

// The question has a row in the window for each code, and for the padding after them.
spec fn has_rows(
  coded: Coded,
  labels: [Label?],
  window: Int,
  question: Int,
  first_row: Int,
) -> Bool {
  0 <= question < coded.groups.size
    and 1 <= first_row
    and first_row + (coded.groups[question].size + 3) / 4 * 4 < labels.size
    and labels[first_row - 1] is none
    and every row in first_row..first_row + (coded.groups[question].size + 3) / 4 * 4 + 1 {
      labels[row] == some(Label { window, question, code: row - first_row })
    }
}

spec fn is_home(coded: Coded, labels: [Label?], question: Int, home: Home) -> Bool {
  has_rows(coded, labels, home.window, question, home.first_row)
    and home.group_count == coded.groups[question].size
    and every visit in home.visits {
      has_rows(coded, labels, visit.window, question, visit.first_row)
    }
}

spec fn are_homes(coded: Coded, labels: [Label?], homes: [Home]) -> Bool {
  every question, home in homes { is_home(coded, labels, question, home) }
}

spec fn are_windows(coded: Coded, labels: [Label?], homes: [Home], windows: [Window]) -> Bool {
  every at, window in windows {
    (every question in window.start..min(window.end, homes.size) { homes[question].window == at })
      and every member in window.others {
        has_rows(coded, labels, at, member.question, member.first_row)
      }
  }
}

spec fn are_near_rows(near_rows: [NearRows], homes: [Home]) -> Bool {
  every question in 0..64 * near_rows.size {
    first_word = near_rows[question / 64].first_words[question % 64]
    stride = near_rows[question / 64].strides[question % 64]
    (first_word == 0 and stride == 0)
      or (question < homes.size
        and first_word == 4 * homes[question].first_row
        and stride == 4
        and first_word + 4 * homes[question].group_count < near_words)
  }
}

spec fn have_same_rules(windows: [Window], before: [Window]) -> Bool {
  windows.size == before.size and every at, window in windows {
    window.rules == before[at].rules
      and window.all == before[at].all
      and window.end == before[at].end
  }
}

spec fn Sieve.are_reaches_safe(self) -> Bool {
  every used, reach in @reaches { @is_safe(reach, max(used, reach.end)) }
}

// Each rule is either in reach, or escaped by the stand-in for a question from `start` on.
spec fn Sieve.is_safe(self, reach: Reach, start: Int) -> Bool {
  every at, window in @windows {
    every slot, rule in window.rules {
      at + 1 < reach.window_count
        or (at + 1 == reach.window_count and has_slot(reach.last_rules, slot))
        or @has_stand_in_from(rule, start)
    }
  }
}

spec fn Sieve.has_stand_in_from(self, rule: Int, start: Int) -> Bool {
  opaque
  any question in max(start, 0)..@stand_ins.size {
    @coded.is_escape(rule, question, @stand_ins[question])
  }
}
