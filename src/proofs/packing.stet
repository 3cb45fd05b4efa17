// What the packed words mean.
part of packed

// The fields don't overlap, and `question_at` says whose each bit is.
spec fn is_laid_out(fields: [Field], question_at: [Size]) -> Bool {
  opaque
  (every question, field in fields {
    field.end <= question_at.size
      and every at in field.start..field.end { question_at[at] == question }
  })
    and every at, question in question_at {
      question < fields.size and fields[question].start <= at < fields[question].end
    }
}

spec fn are_tops(tops: [u64], fields: [Field], question_at: [Size]) -> Bool {
  opaque
  question_at.size <= 64 * tops.size
    and every at, question in question_at { has(tops, at) == (fields.get(question)?.end == at + 1) }
}

spec fn is_met(condition: Condition, firsts: [Size], group: Int) -> Bool {
  firsts.get(group) is some(answer) and condition.is_met_by.get(answer) == true
}

spec fn has_escapes_before(
  end: Int,
  parts: [Part],
  condition: Condition,
  field: Field,
  firsts: [Size],
) -> Bool {
  every at in field.start..end {
    is_met(condition, firsts, at - field.start) or has_escape(parts, at)
  }
}

spec fn has_condition(
  parts: [Part],
  condition: Condition,
  fields: [Field],
  groups: [List<Size>],
) -> Bool {
  fields.get(condition.question) is some(field)
    and groups.get(condition.question) is some(firsts)
    and has_escapes_before(field.end, parts, condition, field, firsts)
}

spec fn keeps_escapes(before: [Part], parts: [Part]) -> Bool {
  every at: Int {
    if has_escape(before, at) { has_escape(parts, at) }
  }
}

// The rule's parts have a bit for each answer that escapes it.
spec fn is_packed(
  coded: Coded,
  fields: [Field],
  parts: [Part],
  first_part: [Size],
  rule: Int,
) -> Bool {
  opaque
  0 <= rule < min(first_part.size - 1, coded.questionnaire.rules.size)
    and first_part[rule] <= first_part[rule + 1] <= parts.size
    and every condition in coded.questionnaire.rules[rule].conditions {
      has_condition(parts[first_part[rule]..first_part[rule + 1]], condition, fields, coded.groups)
    }
}

proof fn rule_is_implied(packed: Packed, rule: Size) {
  claim if rule < packed.rule_count {
    packed.first_part[rule] <= packed.first_part[rule + 1] <= packed.parts.size
      and packed.implies_escape(packed.parts[packed.first_part[rule]..packed.first_part[rule + 1]])
  }

  if rule >= packed.rule_count { return }
  unfold is_packed(packed.coded, packed.fields, packed.parts, packed.first_part, rule)
}

// Joining the words

spec fn Packed.has_tops(self, word: Int, tops: u64, questions: [Size]) -> Bool {
  every at in 0..64 {
    if has_bit(tops, at) {
      @question_at.get(64 * word + at) is some(question) and questions.has(question)
    }
  }
}

// Each set bit in the earlier words has had its question listed, or is being carried.
spec fn Packed.has_questions_before(
  self,
  word: Int,
  words: [u64],
  questions: [Size],
  carry: u64,
) -> Bool {
  every at, question in @question_at {
    if at < 64 * word and has(words, at) {
      questions.has(question)
        or (carry == 1 and @fields.get(question) is some(field) and field.end > 64 * word)
    }
  }
}

proof fn word_is_searched(
  packed: Packed,
  words: [u64],
  word: Size,
  carry: u64,
  before: [Size],
  questions: [Size],
) {
  require word < words.size, words.size == packed.word_count, carry <= 1

  spec found = occupied_fields(words[word], packed.tops[word], carry)

  require packed.has_questions_before(word, words, before, carry)
  require packed.has_tops(word, found.tops, questions),
    every question in before { questions.has(question) }

  claim packed.has_questions_before(word + 1, words, questions, found.carry)

  unfold are_tops(packed.tops, packed.fields, packed.question_at)
  prove every at, question in packed.question_at {
    if at < 64 * word + 64 and has(words, at) and not before.has(question) {
      questions.has(question) or (found.carry == 1 and packed.fields[question].end > 64 * word + 64)
    }
  } by {
    end = packed.fields[question].end
    from = max(at - 64 * word, 0)
    top = min(end - 1 - 64 * word, 64)

    finds_field(words[word], packed.tops[word], carry, u8(from), u8(top))
  }
}

// Conflicts

pub proof fn picks_one_answer(packed: Packed, choice: Choice, question: Size) {
  require question < packed.fields.size

  spec field = packed.fields[question]
  claim every at in field.start..field.end {
    if packed.picks(choice, at) { choice.codes.get(question) == at - field.start + 1 }
  }
}

pub proof fn lacking_answers_conflict(
  packed: Packed,
  words: [u64],
  codes: [Code],
  questions: [Size],
) {
  require packed.implies(words), packed.has_questions_in(words, questions)
  require every question in questions { packed.lacks_answer(words, codes, question) }
  claim packed.coded.is_conflict(codes, questions)
}
