// A questionnaire in packed words. Every possible answer has a bit, and each question's bits are
// side by side in a field. A form and a rule have the same shape:
//
//                      age    married  school
//     form             0 1 0  0 1      1 1 1     the answers that are still possible
//     rule             1 1 0  0 1      - - -     the answers that are forbidden together
//     its escapes      0 0 1  1 0      - - -     any one of these keeps the rule
import ../carry { occupied_fields }
import ../entry { Entry }
import ../questionnaire { Questionnaire, Rule }

// A question's bits, which are those in start..end.
pub data Field { start: Size, end: Size } where start < end

pub fn Field.first_word(self) -> Size { @start >> 6 }
pub fn Field.last_word(self) -> Size { (@end - 1) >> 6 }

// Returns the field's bits in one word.
pub fn Field.mask(self, word: Size) -> u64 {
  if not @first_word() <= word <= @last_word() { return 0 }

  all = u64.max_value()
  from_start = if word == @first_word() { all <<% (@start & 63) } else { all }
  up_to_end = if word == @last_word() { all >> (63 - ((@end - 1) & 63)) } else { all }
  from_start & up_to_end
}

// Returns how many of the field's bits are set.
pub fn Field.count(self, words: [u64]) -> Int {
  var count = 0
  for word in @first_word()..=@last_word() { count += (words[word] & @mask(word)).count_ones() }
  count
}

pub fn Field.first_answer(self, words: [u64]) -> Size {
  for word in @first_word()..=@last_word() {
    bits = words[word] & @mask(word)
    if bits != 0 { return 64 * word + bits.trailing_zeros() - @start }
  }

  panic("a question always has a possible answer")
}

pub fn Field.keep_only(self, answer: Size, edit words: [u64]) {
  for word in @first_word()..=@last_word() { words[word] &= ~@mask(word) }
  words[(@start + answer) >> 6] |= bit(@start + answer)
}

fn Field.fill(self, edit words: [u64]) {
  for word in @first_word()..=@last_word() { words[word] |= @mask(word) }
}

// One word of a rule. A rule only stores the words that its questions are in, and has no bits for
// other questions, not even in `tops`.
pub data Part { rule: Size, word: Size, forbidden: u64 = 0, escapes: u64 = 0, tops: u64 = 0 }

// How a rule stands, given the answers that are still possible.
pub type Standing =
  | kept             // No choice among them breaks it.
  | open             // Several questions could still escape it.
  | hinges_on(Size)  // Only this question could.
  | broken           // None could.

pub type Packed {
  pub readonly fields: List<Field>,
  pub readonly word_count: Size,
  pub readonly rule_count: Size,
  pub readonly rules_about: List<List<Size>>,  // For each question, the rules that mention it.
  question_at: List<Size>,                     // For each bit, the question that it belongs to.
  parts: List<Part>,                           // Each rule's parts in turn, in order of word.
  first_part: List<Size>,                      // Where each rule starts, and where the last ends.
}

pub fn Packed.new(questionnaire: Questionnaire) -> Packed {
  var fields = List<Field>(), question_at = List<Size>()
  for at, question in questionnaire.questions {
    fields.push(Field { start: question_at.size, end: question_at.size + question.answers.size })
    question_at.grow_by(question.answers.size, at)
  }

  var rules_about = List.filled(fields.size, List<Size>())
  var parts = List<Part>(), first_part: List<Size> = [0]
  for at, rule in questionnaire.rules {
    for condition in rule.conditions { rules_about[condition.question].push(at) }
    parts.append(pack_rule(at, rule, fields))
    first_part.push(parts.size)
  }

  word_count = question_at.size.ceil_div(64)
  rule_count = questionnaire.rules.size
  Packed { fields, word_count, rule_count, rules_about, question_at, parts, first_part }
}

fn pack_rule(position: Size, rule: Rule, fields: [Field]) -> List<Part> {
  var parts = List<Part>()
  for condition in rule.conditions.sorted_by(each => each.question) {
    field = fields[condition.question]
    for answer, is_met in condition.is_met_by {
      at = field.start + answer
      if parts.last()?.word != at >> 6 { parts.push(Part { rule: position, word: at >> 6 }) }

      edit part = parts[parts.size - 1]
      if is_met { part.forbidden |= bit(at) } else { part.escapes |= bit(at) }
      if at == field.end - 1 { part.tops |= bit(at) }
    }
  }

  parts
}

// Returns a position's bit within its word.
inline fn bit(at: Size) -> u64 { u64(1) << (at & 63) }

// Returns the answers that are possible: the recorded one, or all of them if there isn't one or
// the question is in `changed`.
pub fn Packed.possible_answers(self, form: [Entry], changed: [Size]) -> List<u64> {
  var possible = List.filled(@word_count, u64(0))
  for question, field in @fields {
    if form[question] is :answer(answer) {
      at = field.start + answer
      if at >= field.end { panic("a form only has answers that its questions offer") }
      possible[at >> 6] |= bit(at)
    } else {
      field.fill(edit possible)
    }
  }

  for question in changed { @fields[question].fill(edit possible) }
  possible
}

// Returns the questions that have any of these answers, in order.
pub fn Packed.questions_in(self, words: [u64]) -> List<Size> {
  var questions = List<Size>()
  for question, field in @fields {
    if field.count(words) > 0 { questions.push(question) }
  }

  questions
}

// Returns the questions that have an answer that escapes the rule, in order.
pub fn Packed.escaping_questions(self, rule: Size) -> List<Size> {
  var questions = List<Size>(), carry: u64 = 0
  for part in @parts_of(rule) {
    escaping = occupied_fields(part.escapes, part.tops, carry)
    carry = escaping.carry
    var rest = escaping.tops
    while rest != 0 {
      questions.push(@question_at[64 * part.word + rest.trailing_zeros()])
      rest &= rest - 1
    }
  }

  questions
}

pub inline fn Packed.parts_of(self, rule: Size) -> [Part] {
  @parts[@first_part[rule]..@first_part[rule + 1]]
}

// Says for each rule whether it's kept. Nearly all are, and this finds that out sooner than
// `standing` would, since it has no branch to mispredict. A rule's last part ends a field, so
// nothing carries into the next rule.
pub fn Packed.kept_rules(self, possible: [u64]) -> List<Bool> {
  var is_kept = List.filled(@rule_count, false), carry: u64 = 0
  for part in @parts {
    meeting = occupied_fields(possible[part.word] & part.forbidden, part.tops, carry)
    is_kept[part.rule] |= meeting.tops != part.tops
    carry = meeting.carry
  }

  is_kept
}

pub inline fn Packed.standing(self, rule: Size, possible: [u64]) -> Standing {
  var meeting_carry: u64 = 0, escaping_carry: u64 = 0, standing = Standing.broken
  for part in @parts_of(rule) {
    meeting = occupied_fields(possible[part.word] & part.forbidden, part.tops, meeting_carry)
    if meeting.tops != part.tops { return :kept }

    escaping = occupied_fields(possible[part.word] & part.escapes, part.tops, escaping_carry)
    (meeting_carry, escaping_carry) = (meeting.carry, escaping.carry)
    if escaping.tops == 0 { continue }

    standing = if standing is :broken and escaping.tops.is_power_of_two() {
      :hinges_on(@question_at[64 * part.word + escaping.tops.trailing_zeros()])
    } else {
      :open
    }
  }

  standing
}
