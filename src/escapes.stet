// Works out sets of answers, one of which every consistent form has. The search decides which rules
// and questions to use, but whatever it decides, the result is such a set.
import ./bits { has }
import ./coded { Choice }
import ./packed { Field, Packed, Part, has_escape, picks_one_answer }

// Starts from the answers that escape one rule.
pub inline fn copy_escapes(packed: Packed, rule: Size, edit escapes: [u64]) {
  claim packed.implies(escapes)

  parts = packed.parts_of(rule)
  escapes.fill(0)
  for done, part in parts {
    invariant every at: Int {
      if has_escape(parts[..done], at) { has(escapes, at) }
    }

    escapes[part.word] |= part.escapes
  }
}

// Drops a question's possible answers that don't escape the rule, and adds the rule's escapes among
// the other questions. A form with one of the dropped answers has to have one of those.
pub inline fn trade_by_rule(
  packed: Packed,
  question: Size,
  rule: Size,
  possible: [u64],
  edit escapes: [u64],
) {
  proved require packed.implies(escapes)
  claim packed.implies(escapes)

  (field, parts) = (packed.fields[question], packed.parts_of(rule))
  for word in field.first_word()..field.last_word() + 1 {
    invariant every at in 0..64 * escapes.size {
      if has(old escapes, at) and (not field.has(at) or has_escape(parts, at)) { has(escapes, at) }
    }

    escapes[word] &= ~(possible[word] & field.mask(word) & ~escapes_in(parts, word))
  }

  spec kept = escapes
  for done, part in parts {
    invariant every at: Int {
      if has(kept, at) or (has_escape(parts[..done], at) and not field.has(at)) { has(escapes, at) }
    }

    escapes[part.word] |= part.escapes & ~field.mask(part.word)
  }

  prove every choice: Choice {
    if packed.coded.allows(choice) {
      any at in 0..64 * packed.word_count { packed.picks(choice, at) and has(escapes, at) }
    }
  } by {
    picks_one_answer(packed, choice, question)
  }
}

inline fn escapes_in(parts: [Part], word: Size) -> u64 {
  claim every at in 0..64 {
    if has_escape(parts, 64 * word + at) { has_bit(result, at) }
  }

  var escapes: u64 = 0
  for part in parts {
    if part.word == word { escapes |= part.escapes }
  }

  escapes
}

// The same, with another such set in place of a rule's escapes.
pub inline fn trade_by_lesson(
  packed: Packed,
  question: Size,
  lesson: [u64],
  possible: [u64],
  edit escapes: [u64],
) {
  require lesson.size == escapes.size
  proved require packed.implies(escapes) and packed.implies(lesson)
  claim packed.implies(escapes)

  field = packed.fields[question]
  for word, bits in lesson {
    invariant every at in 0..64 * word {
      if if field.has(at) {
        has(old escapes, at) and has(lesson, at)
      } else {
        has(old escapes, at) or has(lesson, at)
      } {
        has(escapes, at)
      }
    }

    mask = field.mask(word)
    escapes[word] = (escapes[word] & ~(possible[word] & mask & ~bits)) | (bits & ~mask)
  }

  prove every choice: Choice {
    if packed.coded.allows(choice) {
      any at in 0..64 * packed.word_count { packed.picks(choice, at) and has(escapes, at) }
    }
  } by {
    picks_one_answer(packed, choice, question)
  }
}
