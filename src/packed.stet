// A questionnaire in packed words. Every possible answer has a bit, and each question's bits are
// side by side in a field. A form and a rule have the same shape:
//
//                      age    married  school
//     form             0 1 0  0 1      1 1 1     the answers that are still possible
//     rule             1 1 0  0 1      - - -     the answers that are forbidden together
//     its escapes      0 0 1  1 0      - - -     any one of these keeps the rule
//
// The answers in a group share their bit.
import ./bits { add, bit, each_member, has, lowest_bit }
import ./carry { finds_field, occupied_fields }
import ./coded { Choice, Coded }
import ./effort { Effort }
import ./form { Code, no_answer }
import ./groups { find_groups }
import ./questionnaire { Condition, Questionnaire, Rule }

part proofs/packing

// A question's bits, which are those in start..end.
pub data Field { start: Size, end: Size } where start < end

pub spec fn Field.has(self, at: Int) -> Bool { @start <= at < @end }

pub fn Field.first_word(self) -> Size { @start >> 6 }
pub fn Field.last_word(self) -> Size { (@end - 1) >> 6 }

// Returns the field's bits in one word.
pub fn Field.mask(self, word: Size) -> u64 {
  claim every at in 0..64 { has_bit(result, at) == @has(64 * word + at) }

  if not @first_word() <= word <= @last_word() { return 0 }

  all = u64.max_value()
  from_start = if word == @first_word() { all <<% (@start & 63) } else { all }
  up_to_end = if word == @last_word() { all >> (63 - ((@end - 1) & 63)) } else { all }
  from_start & up_to_end
}

// Returns how many of the field's bits are set.
pub fn Field.count(self, words: [u64]) -> Int {
  var count = 0
  for word in @first_word()..=@last_word() { count += (words[word] & @mask(word)).count_ones() }
  count
}

pub fn Field.first_group(self, words: [u64]) -> Size {
  claim result < @end - @start

  for word in @first_word()..=@last_word() {
    bits = words[word] & @mask(word)
    if bits != 0 { return 64 * word + bits.trailing_zeros() - @start }
  }

  panic("a question always has a possible answer")
}

pub fn Field.keep_only(self, group: Size, edit words: [u64]) {
  for word in @first_word()..=@last_word() { words[word] &= ~@mask(word) }
  words[(@start + group) >> 6] |= bit(@start + group)
}

pub fn Field.fill(self, edit words: [u64]) {
  for word in @first_word()..=@last_word() { words[word] |= @mask(word) }
}

// One word of a rule. A rule only stores the words that its questions are in, and has no bits for
// other questions, not even in `tops`.
pub data Part { word: Size, forbidden: u64 = 0, escapes: u64 = 0, tops: u64 = 0 }

// How a rule stands, given the answers that are still possible.
pub type Standing =
  | kept             // No choice among them breaks it.
  | open             // Several questions could still escape it.
  | hinges_on(Size)  // Only this question could.
  | broken           // None could.

pub type Packed {
  pub readonly coded: ProofOnly<Coded>,
  pub readonly fields: List<Field>,
  pub readonly groups: List<List<Size>>,  // For each question, each group's first answer.
  pub readonly word_count: Size,
  pub readonly rule_count: Size,
  pub readonly rules_about: List<List<Size>>,  // For each question, the rules that mention it.
  pub readonly questions_of: List<List<Size>>,  // For each rule, the questions that it mentions.
  met_rules: List<List<u64>>,  // For each question, every group's `rules_met_by` in turn.
  question_at: List<Size>,  // For each bit, the question that it belongs to.
  tops: List<u64>,  // The top bit of each field.
  parts: List<Part>,  // Each rule's parts in turn, in order of word.
  first_part: List<Size>,  // Where each rule starts, and where the last ends.
}
  claim @coded.is_valid() and @coded.groups == @groups
  claim @fields.size == @groups.size and @rule_count == @coded.questionnaire.rules.size
  claim every question, field in @fields { field.end - field.start == @groups[question].size }
  claim is_laid_out(@fields, @question_at) and are_tops(@tops, @fields, @question_at)
  claim @tops.size == @word_count and @first_part.size == @rule_count + 1
  claim every rule in 0..@rule_count { is_packed(@coded, @fields, @parts, @first_part, rule) }

pub fn Packed.new(questionnaire: Questionnaire) -> Packed {
  require questionnaire.is_well_formed()
  claim identical(result.coded.questionnaire, questionnaire)

  groups = find_groups(questionnaire)
  spec coded = Coded { questionnaire, groups }
  var fields = List<Field>(), question_at = List<Size>()
  for question, firsts in groups {
    invariant fields.size == question and is_laid_out(fields, question_at)

    fields.push(Field { start: question_at.size, end: question_at.size + firsts.size })
    question_at.grow_by(firsts.size, question)
  }

  var rules_about = List.filled(fields.size, List<Size>())
  var parts = List<Part>(), first_part: List<Size> = [0]
  for at, rule in questionnaire.rules {
    invariant first_part.size == at + 1 and first_part[at] == parts.size
    invariant every done in 0..at { is_packed(coded, fields, parts, first_part, done) }

    for condition in rule.conditions { rules_about[condition.question].push(at) }
    parts.append(pack_rule(rule, fields, groups))
    first_part.push(parts.size)
  }

  word_count = question_at.size.ceil_div(64)
  tops = find_tops(fields, question_at)
  rule_count = questionnaire.rules.size
  met_rules = List.filled_by(fields.size, question => {
    find_met_rules(fields[question], rules_about[question], parts, first_part)
  })

  Packed {
    coded: proof_only(coded),
    fields,
    groups,
    word_count,
    rule_count,
    rules_about,
    questions_of: questionnaire.rules.map(rule => rule.conditions.map(each => each.question)),
    met_rules,
    question_at,
    tops,
    parts,
    first_part,
  }
}

fn find_tops(fields: [Field], question_at: [Size]) -> List<u64> {
  proved require is_laid_out(fields, question_at)
  claim result.size == question_at.size.ceil_div(64) and are_tops(result, fields, question_at)

  var tops = List.filled(question_at.size.ceil_div(64), u64(0))
  for field in fields { add(edit tops, field.end - 1) }

  tops
}

fn find_met_rules(field: Field, rules: [Size], parts: [Part], first_part: [Size]) -> List<u64> {
  width = rules.size.ceil_div(64)
  var met = List.filled((field.end - field.start) * width, u64(0))
  for at, rule in rules {
    for part in parts[first_part[rule]..first_part[rule + 1]] {
      each_member([part.forbidden & field.mask(part.word)], member => {
        group = 64 * part.word + member - field.start
        met[group * width + at / 64] |= bit(at)
      })
    }
  }

  met
}

fn pack_rule(rule: Rule, fields: [Field], groups: [List<Size>]) -> List<Part> {
  claim every condition in rule.conditions { has_condition(result, condition, fields, groups) }

  var parts = List<Part>()
  for condition in rule.conditions {
    pack_condition(condition, fields[condition.question], groups[condition.question], edit parts)
  }

  parts
}

fn pack_condition(condition: Condition, field: Field, firsts: [Size], edit parts: List<Part>) {
  claim keeps_escapes(old parts, parts)
  claim has_escapes_before(field.end, parts, condition, field, firsts)

  for word in field.first_word()..field.last_word() + 1 {
    invariant has_escapes_before(min(64 * word, field.end), parts, condition, field, firsts)

    forbidden = forbidden_bits(condition, field, firsts, word)
    tops = if word == field.last_word() { bit(field.end - 1) } else { 0 }
    add_part(Part { word, forbidden, escapes: field.mask(word) & ~forbidden, tops }, edit parts)
  }
}

// Returns the bits in one of a field's words whose answers meet the condition.
inline fn forbidden_bits(condition: Condition, field: Field, firsts: [Size], word: Size) -> u64 {
  require field.first_word() <= word <= field.last_word()
  claim every at in 0..64 {
    if has_bit(result, at) { is_met(condition, firsts, 64 * word + at - field.start) }
  }

  (low, high) = (max(field.start, 64 * word), min(field.end, 64 * word + 64))
  var forbidden: u64 = 0
  for at in low..high {
    forbidden |= u64(Int(condition.is_met_by[firsts[at - field.start]])) << (at & 63)
  }

  forbidden
}

// Merges a part with any that's for the same word.
inline fn add_part(new: Part, edit parts: List<Part>) {
  claim keeps_escapes(old parts, parts)
  claim every at in 0..64 {
    if has_bit(new.escapes, at) { has_escape(parts, 64 * new.word + at) }
  }

  at = parts.partition_point(part => part.word < new.word)
  if parts.get(at)?.word != new.word {
    parts.insert(at, new)
    return
  }

  edit part = parts[at]
  part.forbidden |= new.forbidden
  part.escapes |= new.escapes
  part.tops |= new.tops
}

// The choice has the answer whose bit this is.
pub spec fn Packed.picks(self, choice: Choice, at: Int) -> Bool {
  opaque
  @question_at.get(at) is some(question)
    and @fields.get(question) is some(field)
    and choice.codes.get(question) == at - field.start + 1
}

// Every consistent form has one of these answers.
pub spec fn Packed.implies(self, words: [u64]) -> Bool {
  opaque
  every choice: Choice {
    if @coded.allows(choice) {
      any at in 0..64 * @word_count { @picks(choice, at) and has(words, at) }
    }
  }
}

// Every consistent form has one of the parts' escapes.
pub spec fn Packed.implies_escape(self, parts: [Part]) -> Bool {
  opaque
  every choice: Choice {
    if @coded.allows(choice) {
      any at in 0..64 * @word_count { @picks(choice, at) and has_escape(parts, at) }
    }
  }
}

pub spec fn has_escape(parts: [Part], at: Int) -> Bool {
  at >= 0 and any part in parts { part.word == at / 64 and has_bit(part.escapes, at % 64) }
}

pub spec fn Packed.has_questions_in(self, words: [u64], questions: [Size]) -> Bool {
  every at, question in @question_at {
    if has(words, at) { questions.has(question) }
  }
}

// The question has a recorded answer, which isn't one of those in `words`.
pub spec fn Packed.lacks_answer(self, words: [u64], codes: [Code], question: Size) -> Bool {
  question < min(@fields.size, codes.size)
    and codes[question] != no_answer
    and not has(words, @fields[question].start + codes[question] - 1)
}

// Returns the questions that have any of these answers, in order.
pub fn Packed.questions_in(self, words: [u64]) -> List<Size> {
  require words.size == @word_count
  claim @has_questions_in(words, result)

  var questions = List<Size>(), carry: u64 = 0
  for word, bits in words {
    found = occupied_fields(bits, @tops[word], carry)
    spec before = questions
    @add_questions(word, found.tops, edit questions)
    proof word_is_searched(self, words, word, carry, before, questions)
    carry = found.carry
  }

  questions
}

inline fn Packed.add_questions(self, word: Size, tops: u64, edit questions: List<Size>) {
  claim every question in old questions { questions.has(question) }
  claim @has_tops(word, tops, questions)

  var rest = tops
  while rest != 0 {
    invariant every question in old questions { questions.has(question) }

    questions.push(@question_at[64 * word + rest.trailing_zeros()])
    rest &= rest - 1
  }
}

// Returns the questions that have an answer that escapes the rule, in order.
pub fn Packed.escaping_questions(self, rule: Size) -> List<Size> {
  var questions = List<Size>(), carry: u64 = 0
  for part in @parts_of(rule) {
    escaping = occupied_fields(part.escapes, part.tops, carry)
    carry = escaping.carry
    @add_questions(part.word, escaping.tops, edit questions)
  }

  questions
}

// Returns a bit for each of `rules_about[question]`, which is set if the group meets its condition.
pub inline fn Packed.rules_met_by(self, question: Size, group: Size) -> [u64] {
  width = @rules_about[question].size.ceil_div(64)
  @met_rules[question][group * width..(group + 1) * width]
}

pub fn Packed.last_question(self, rule: Size) -> Size {
  last = @parts[@first_part[rule + 1] - 1]
  @question_at[64 * last.word + last.tops.bit_width() - 1]
}

pub inline fn Packed.parts_of(self, rule: Size) -> [Part] {
  claim @implies_escape(result)

  proof rule_is_implied(self, rule)
  @parts[@first_part[rule]..@first_part[rule + 1]]
}

// A question that has no bits in `possible` is taken to meet its condition. So the recorded answers
// can be left out, if the rule is one that they all meet.
pub inline fn Packed.standing(self, rule: Size, possible: [u64], edit effort: Effort) -> Standing {
  var meeting_carry: u64 = 0, escaping_carry: u64 = 0, standing = Standing.broken
  for part in @parts_of(rule) {
    effort.count(4)
    meeting = occupied_fields(possible[part.word] & part.forbidden, part.tops, meeting_carry)
    escaping = occupied_fields(possible[part.word] & part.escapes, part.tops, escaping_carry)
    if escaping.tops & ~meeting.tops != 0 { return :kept }

    (meeting_carry, escaping_carry) = (meeting.carry, escaping.carry)
    if escaping.tops == 0 { continue }

    standing = if standing is :broken and escaping.tops.is_power_of_two() {
      :hinges_on(@question_at[64 * part.word + escaping.tops.trailing_zeros()])
    } else {
      :open
    }
  }

  standing
}
