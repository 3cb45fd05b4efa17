// A questionnaire in packed words. Every possible answer has a bit, and each question's bits are
// side by side in a field. A form and a rule have the same shape:
//
//                      age    married  school
//     form             0 1 0  0 1      1 1 1     the answers that are still possible
//     rule             1 1 0  0 1      - - -     the answers that are forbidden together
//     its escapes      0 0 1  1 0      - - -     any one of these keeps the rule
//
// The answers in a group share their bit.
import ./bits { lowest_bit }
import ./carry { occupied_fields }
import ./coded { Coded }
import ./groups { find_groups }
import ./questionnaire { Questionnaire, Rule }

// A question's bits, which are those in start..end.
pub data Field { start: Size, end: Size } where start < end

pub fn Field.first_word(self) -> Size { @start >> 6 }
pub fn Field.last_word(self) -> Size { (@end - 1) >> 6 }

// Returns the field's bits in one word.
pub fn Field.mask(self, word: Size) -> u64 {
  claim every at in 0..64 { has_bit(result, at) == (@start <= 64 * word + at < @end) }

  if not @first_word() <= word <= @last_word() { return 0 }

  all = u64.max_value()
  from_start = if word == @first_word() { all <<% (@start & 63) } else { all }
  up_to_end = if word == @last_word() { all >> (63 - ((@end - 1) & 63)) } else { all }
  from_start & up_to_end
}

// Returns how many of the field's bits are set.
pub fn Field.count(self, words: [u64]) -> Int {
  var count = 0
  for word in @first_word()..=@last_word() { count += (words[word] & @mask(word)).count_ones() }
  count
}

pub fn Field.first_group(self, words: [u64]) -> Size {
  claim result < @end - @start

  for word in @first_word()..=@last_word() {
    bits = words[word] & @mask(word)
    proof if bits != 0 { lowest_bit(bits) }
    if bits != 0 { return 64 * word + bits.trailing_zeros() - @start }
  }

  panic("a question always has a possible answer")
}

pub fn Field.keep_only(self, group: Size, edit words: [u64]) {
  for word in @first_word()..=@last_word() { words[word] &= ~@mask(word) }
  words[(@start + group) >> 6] |= bit(@start + group)
}

pub fn Field.fill(self, edit words: [u64]) {
  for word in @first_word()..=@last_word() { words[word] |= @mask(word) }
}

// One word of a rule. A rule only stores the words that its questions are in, and has no bits for
// other questions, not even in `tops`.
pub data Part { word: Size, forbidden: u64 = 0, escapes: u64 = 0, tops: u64 = 0 }

// How a rule stands, given the answers that are still possible.
pub type Standing =
  | kept             // No choice among them breaks it.
  | open             // Several questions could still escape it.
  | hinges_on(Size)  // Only this question could.
  | broken           // None could.

pub type Packed {
  pub readonly coded: ProofOnly<Coded>,
  pub readonly fields: List<Field>,
  pub readonly groups: List<List<Size>>,  // For each question, each group's first answer.
  pub readonly word_count: Size,
  pub readonly rule_count: Size,
  pub readonly rules_about: List<List<Size>>,  // For each question, the rules that mention it.
  question_at: List<Size>,                     // For each bit, the question that it belongs to.
  tops: List<u64>,                             // The top bit of each field.
  parts: List<Part>,                           // Each rule's parts in turn, in order of word.
  first_part: List<Size>,                      // Where each rule starts, and where the last ends.
}
  claim @coded.is_valid() and @coded.groups == @groups
  claim @fields.size == @groups.size and @rule_count == @coded.questionnaire.rules.size
  claim every question, field in @fields { field.end - field.start == @groups[question].size }

pub fn Packed.new(questionnaire: Questionnaire) -> Packed {
  require questionnaire.is_well_formed()
  claim identical(result.coded.questionnaire, questionnaire)

  groups = find_groups(questionnaire)
  var fields = List<Field>(), question_at = List<Size>()
  for question, firsts in groups {
    fields.push(Field { start: question_at.size, end: question_at.size + firsts.size })
    question_at.grow_by(firsts.size, question)
  }

  var rules_about = List.filled(fields.size, List<Size>())
  var parts = List<Part>(), first_part: List<Size> = [0]
  for at, rule in questionnaire.rules {
    for condition in rule.conditions { rules_about[condition.question].push(at) }
    pack_rule(rule, fields, groups, edit parts)
    first_part.push(parts.size)
  }

  word_count = question_at.size.ceil_div(64)
  var tops = List.filled(word_count, u64(0))
  for field in fields { tops[field.last_word()] |= bit(field.end - 1) }
  rule_count = questionnaire.rules.size
  Packed {
    coded: proof_only(Coded { questionnaire, groups }),
    fields,
    groups,
    word_count,
    rule_count,
    rules_about,
    question_at,
    tops,
    parts,
    first_part,
  }
}

fn pack_rule(rule: Rule, fields: [Field], groups: [List<Size>], edit parts: List<Part>) {
  start = parts.size
  for condition in rule.conditions {
    field = fields[condition.question]
    for word in field.first_word()..=field.last_word() {
      (low, high) = (max(field.start, 64 * word), min(field.end, 64 * word + 64))
      var forbidden: u64 = 0
      for answer in reverse groups[condition.question][low - field.start..high - field.start] {
        forbidden = (forbidden <<% 1) | u64(Int(condition.is_met_by[answer]))
      }

      at = start + parts[start..].partition_point(part => part.word < word)
      if parts.get(at)?.word != word { parts.insert(at, Part { word }) }
      edit part = parts[at]
      part.forbidden |= forbidden <<% (low & 63)
      part.escapes |= field.mask(word) & ~part.forbidden
      if high == field.end { part.tops |= bit(high - 1) }
    }
  }
}

// Returns a position's bit within its word.
pub inline fn bit(at: Size) -> u64 { u64(1) << (at & 63) }

// Returns the questions that have any of these answers, in order.
pub fn Packed.questions_in(self, words: [u64]) -> List<Size> {
  var questions = List<Size>(), carry: u64 = 0
  for word, bits in words {
    found = occupied_fields(bits, @tops[word], carry)
    carry = found.carry
    @each_top(word, found.tops, question => questions.push(question))
  }

  questions
}

// Returns the questions that have an answer that escapes the rule, in order.
pub fn Packed.escaping_questions(self, rule: Size) -> List<Size> {
  var questions = List<Size>(), carry: u64 = 0
  for part in @parts_of(rule) {
    escaping = occupied_fields(part.escapes, part.tops, carry)
    carry = escaping.carry
    @each_top(part.word, escaping.tops, question => questions.push(question))
  }

  questions
}

inline fn Packed.each_top(self, word: Size, tops: u64, visit: fn(Size)) {
  var rest = tops
  while rest != 0 {
    visit(@question_at[64 * word + rest.trailing_zeros()])
    rest &= rest - 1
  }
}

pub inline fn Packed.each_question(self, rule: Size, visit: fn(Size)) {
  for part in @parts_of(rule) { @each_top(part.word, part.tops, visit) }
}

pub fn Packed.last_question(self, rule: Size) -> Size {
  last = @parts[@first_part[rule + 1] - 1]
  @question_at[64 * last.word + last.tops.bit_width() - 1]
}

pub inline fn Packed.parts_of(self, rule: Size) -> [Part] {
  @parts[@first_part[rule]..@first_part[rule + 1]]
}

// A question that has no bits in `possible` is taken to meet its condition. So the recorded answers
// can be left out, if the rule is one that they all meet.
pub inline fn Packed.standing(self, rule: Size, possible: [u64]) -> Standing {
  var meeting_carry: u64 = 0, escaping_carry: u64 = 0, standing = Standing.broken
  for part in @parts_of(rule) {
    meeting = occupied_fields(possible[part.word] & part.forbidden, part.tops, meeting_carry)
    escaping = occupied_fields(possible[part.word] & part.escapes, part.tops, escaping_carry)
    if escaping.tops & ~meeting.tops != 0 { return :kept }

    (meeting_carry, escaping_carry) = (meeting.carry, escaping.carry)
    if escaping.tops == 0 { continue }

    standing = if standing is :broken and escaping.tops.is_power_of_two() {
      :hinges_on(@question_at[64 * part.word + escaping.tops.trailing_zeros()])
    } else {
      :open
    }
  }

  standing
}
