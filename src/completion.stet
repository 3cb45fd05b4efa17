// Fills in a form's open questions so that no rule is broken, or finds the recorded answers that
// make this impossible.
//
// When a rule hinges on one question, the search rules out that question's forbidden answers, and
// when none does, it guesses an answer. When a rule breaks, the search undoes its steps, carrying
// a set of `escapes`: answers that aren't possible now, one of which every consistent form has.
// It stops at the latest guess that ruled one of them out, so it doesn't retry unrelated guesses.
// If there's no such guess, only the recorded answers stand in the way.
import ./bits { bit, first_from }
import ./effort { Effort }
import ./escapes { copy_escapes, trade_by_lesson, trade_by_rule }
import ./form { Code, no_answer }
import ./packed { Field, Packed, lacking_answers_conflict }

// A step rules out some of one question's answers.
type Step { question: Size, cause: Cause }

// A lesson comes from a guess that failed. It holds the escapes as they were then. None of the
// other questions' was possible, so that this question had to supply one.
type Cause = rule(Size) | guess | lesson(List<u64>)

// One search is used again and again, so that its lists are only allocated once.
pub type Search {
  pub readonly has_guessed: Bool = false,  // Whether the latest search had to guess.
  possible: List<u64>,                     // Only the open questions have bits here.
  escapes: List<u64>,
  given: List<u64>,  // A bit for each of the rules to keep.
  steps: List<Step> = [],
  saved: List<u64> = [],  // For each step, the words of its field as they were before it.
  followed: Size = 0,     // How many of the steps have had their questions' rules applied since.
  settled: Size = 0,      // The questions before this one each have just one possible answer.
  steps_taken: Int = 0,   // This counts those that were undone too, and those of earlier searches.
  applied_at: List<Int>,  // For each question, that count when its rules last began to be applied.
}

pub fn Search.new(packed: Packed) -> Search {
  words = List.filled(packed.word_count, u64(0))
  Search {
    possible: words,
    escapes: words,
    given: List.filled(packed.rule_count.ceil_div(64), u64(0)),
    applied_at: List.filled(packed.fields.size, 0),
  }
}

// Returns none if the `open` questions can be answered so as to keep the `rules`, even though every
// other question meets its conditions in them. Otherwise it returns a conflict: some of those other
// questions, in order, one of which would have to change. It's empty if that wouldn't help either.
// `rules` and `open` are in order.
pub fn Search.find_conflict(
  edit self,
  packed: Packed,
  rules: [Size],
  open: [Size],
  edit effort: Effort,
) -> List<Size>? {
  claim if succeeds and result is some(conflict) { @explains(packed, conflict) }

  effort.spend(50 + rules.size + 4 * open.size + packed.word_count)
  @begin(packed, open)
  @given.fill(0)
  for rule in rules { @given[rule >> 6] |= bit(rule) }
  if @complete(packed, rules, open, edit effort) { none } else { packed.questions_in(@escapes) }
}

// Every consistent form has one of the escapes, and they're all answers to these questions.
pub spec fn Search.explains(self, packed: Packed, questions: [Size]) -> Bool {
  packed.implies(@escapes) and packed.has_questions_in(@escapes, questions)
}

// Tests that each of the latest conflict's questions has a recorded answer, which isn't an escape.
pub fn Search.rules_out(self, packed: Packed, conflict: [Size], codes: [Code]) -> Bool {
  proved require @explains(packed, conflict)
  claim if result { packed.coded.is_conflict(codes, conflict) }

  for at, question in conflict {
    invariant every done in conflict[..at] { packed.lacks_answer(@escapes, codes, done) }

    if codes[question] == no_answer { return false }
    recorded = packed.fields[question].start + Int(codes[question]) - 1
    if @escapes[recorded >> 6] & bit(recorded) != 0 { return false }
  }

  true
}

// Returns the group that the latest search chose for an open question, if it found no conflict.
pub fn Search.chosen_group(self, packed: Packed, question: Size) -> Size {
  claim question < packed.groups.size and result < packed.groups[question].size

  packed.fields[question].first_group(@possible)
}

// Returns those of the `rules` that no open question can escape.
pub fn Search.broken_rules(
  edit self,
  packed: Packed,
  rules: [Size],
  open: [Size],
  edit effort: Effort,
) -> List<Size> {
  @begin(packed, open)
  rules.filter(rule => packed.standing(rule, @possible, edit effort) is :broken)
}

fn Search.begin(edit self, packed: Packed, open: [Size]) {
  claim @steps.is_empty()

  @possible.fill(0)
  for question in open { packed.fields[question].fill(edit @possible) }
  @steps.clear()
  @saved.clear()
  (@has_guessed, @followed, @settled) = (false, 0, 0)
}

fn Search.complete(
  edit self,
  packed: Packed,
  rules: [Size],
  open: [Size],
  edit effort: Effort,
) -> Bool {
  proved require are_sound(packed, @steps)
  claim if succeeds and not result { packed.implies(@escapes) }

  var broken = @apply_all(packed, rules, edit effort)
  loop {
    if (broken else @follow_steps(packed, edit effort)) is some(rule) {
      copy_escapes(packed, rule, edit @escapes)
      if not @revise_guess(packed, edit effort) { return false }
      broken = none
    } else if not @guess(packed, open, edit effort) {
      return true
    }
  }
}

// Returns a rule that's broken, if it meets one.
fn Search.apply_all(edit self, packed: Packed, rules: [Size], edit effort: Effort) -> Size? {
  claim if are_sound(packed, old @steps) { are_sound(packed, @steps) }

  for rule in rules {
    if not @apply(packed, rule, edit effort) { return rule }
  }

  none
}

// Applies the rules that the latest steps affect, until there are no new steps or one is broken.
fn Search.follow_steps(edit self, packed: Packed, edit effort: Effort) -> Size? {
  claim if are_sound(packed, old @steps) { are_sound(packed, @steps) }

  while @followed < @steps.size {
    question = @steps[@followed].question
    @followed += 1

    // A table can take thousands of steps on one question, and they needn't each be followed.
    if replace(edit @applied_at[question], @steps_taken) == @steps_taken { continue }
    if @apply_about(packed, question, edit effort) is some(rule) { return rule }
  }

  none
}

// Applies a question's rules in order, and returns one that's broken. A rule that its first
// possible answer escapes can only hinge on this question. So it's passed over if that's the only
// answer, or if there's no other step to follow, since then it was applied when it came to hinge.
fn Search.apply_about(edit self, packed: Packed, question: Size, edit effort: Effort) -> Size? {
  claim if are_sound(packed, old @steps) { are_sound(packed, @steps) }

  (field, rules) = (packed.fields[question], packed.rules_about[question][..])
  met = packed.rules_met_by(question, field.first_group(@possible))
  is_settled = field.count(@possible) == 1
  effort.spend(40 + met.size)
  var at = 0
  loop {
    if is_settled or @followed == @steps.size { at = first_from(met, at) else return none }
    rule = rules.get(at) else return none
    effort.count(1)
    if @given[rule >> 6] & bit(rule) != 0 and not @apply(packed, rule, edit effort) { return rule }
    at += 1
  }
}

// Returns false if the rule is broken.
inline fn Search.apply(edit self, packed: Packed, rule: Size, edit effort: Effort) -> Bool {
  claim if are_sound(packed, old @steps) { are_sound(packed, @steps) }

  standing = packed.standing(rule, @possible, edit effort)

  // Where many rules stay open, the processor can't predict the tests, and they all take longer.
  effort.count(if standing is :open { 50 } else { 0 })
  if standing is :hinges_on(question) {
    field = packed.fields[question]
    @begin_step(field, Step { question, cause: :rule(rule) })
    for part in packed.parts_of(rule) {
      @possible[part.word] &= ~(part.forbidden & field.mask(part.word))
    }
  }

  standing is not :broken
}

// Gives the next unsettled question its first possible answer. Returns false if all are settled.
fn Search.guess(edit self, packed: Packed, open: [Size], edit effort: Effort) -> Bool {
  claim if are_sound(packed, old @steps) { are_sound(packed, @steps) }

  for question in open[open.partition_point(each => each < @settled)..] {
    field = packed.fields[question]
    effort.count(2 + field.last_word() - field.first_word())
    if field.count(@possible) == 1 { continue }

    @begin_step(field, Step { question, cause: :guess })
    field.keep_only(field.first_group(@possible), edit @possible)
    (@has_guessed, @settled) = (true, question + 1)
    return true
  }

  false
}

// Undoes steps as far as a guess that's to blame, and limits its question to the answers in
// `escapes`. Returns false if no guess is to blame.
fn Search.revise_guess(edit self, packed: Packed, edit effort: Effort) -> Bool {
  proved require are_sound(packed, @steps) and packed.implies(@escapes)
  claim are_sound(packed, @steps) and packed.implies(@escapes)

  while @steps.pop() is some(step) {
    invariant are_sound(packed, @steps) and packed.implies(@escapes)

    field = packed.fields[step.question]
    if not @undo_step(field) { continue }

    // The answers that a step ruled out are only any use along with an escape of its cause.
    match step.cause {
      :guess => {
        effort.count(packed.word_count / 4)
        @learn(field, step.question)
        return true
      }
      :rule(rule) => {
        effort.count(20 + packed.parts_of(rule).size * (2 + field.last_word() - field.first_word()))
        trade_by_rule(packed, step.question, rule, @possible, edit @escapes)
      }
      :lesson(lesson) => {
        effort.count(packed.word_count)
        trade_by_lesson(packed, step.question, lesson, @possible, edit @escapes)
      }
    }
  }

  false
}

spec fn are_sound(packed: Packed, steps: [Step]) -> Bool {
  every step in steps {
    if step.cause is :lesson(lesson) { packed.implies(lesson) }
  }
}

fn Search.learn(edit self, field: Field, question: Size) {
  claim identical(@steps, old @steps + [Step { question, cause: :lesson(@escapes) }])

  (@followed, @settled) = (@steps.size, question)
  @begin_step(field, Step { question, cause: :lesson(@escapes) })
  for word in field.first_word()..=field.last_word() {
    @possible[word] &= @escapes[word] | ~field.mask(word)
  }
}

fn Search.begin_step(edit self, field: Field, take step: Step) {
  claim identical(@steps, old @steps + [step])

  @steps.push(step)
  @steps_taken += 1
  for word in field.first_word()..=field.last_word() { @saved.push(@possible[word]) }
}

// Returns true if that makes one of the escapes possible again.
fn Search.undo_step(edit self, field: Field) -> Bool {
  var restored: u64 = 0
  for word in reverse field.first_word()..field.last_word() + 1 {
    @possible[word] = @saved.pop() else panic("each step saves its words")
    restored |= @possible[word] & @escapes[word]
  }

  restored != 0
}
