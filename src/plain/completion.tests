// Fills in a form's open questions so that no rule is broken, or finds the recorded answers that
// make this impossible.
//
// When a rule hinges on one question, the search rules out that question's forbidden answers, and
// when none does, it guesses an answer. When a rule breaks, the search undoes its steps, carrying
// a set of `escapes`: answers that aren't possible now, one of which every consistent form has.
// It stops at the latest guess that ruled one of them out, so it doesn't retry unrelated guesses.
// If there's no such guess, only the recorded answers stand in the way.
import ../entry { Entry }
import ./packed { Field, Packed }

pub type Outcome =
  | filled(List<Size>)    // An answer for each question.
  | conflict(List<Size>)  // Questions, in order, whose answers no consistent form has all of.

// The open questions are those that have no usable answer, and those in `changed`. A conflict never
// includes one, so it's empty if the rules allow no form at all.
pub fn complete(packed: Packed, form: [Entry], changed: [Size]) -> Outcome {
  possible = packed.possible_answers(form, changed)
  var search = Search { was_kept: packed.kept_rules(possible), possible }
  var broken = search.apply_every_rule(packed)
  loop {
    if (broken else search.follow_steps(packed)) is some(rule) {
      var escapes = List.filled(packed.word_count, u64(0))
      for part in packed.parts_of(rule) { escapes[part.word] = part.escapes }
      if not search.revise_guess(packed, edit escapes) {
        return :conflict(packed.questions_in(escapes))
      }

      broken = none
    } else if not search.guess(packed) {
      return :filled(packed.fields.map(field => field.first_answer(search.possible)))
    }
  }
}

// A step rules out some of one question's answers.
type Step { question: Size, cause: Cause }

// A lesson comes from a guess that failed. It holds the other questions' escapes, none of which
// was possible, so that this question had to supply one.
type Cause = rule(Size) | guess | lesson(List<u64>)

type Search {
  possible: List<u64>,
  was_kept: List<Bool>,  // A rule that was kept at the start stays kept, whatever is ruled out.
  steps: List<Step> = [],
  saved: List<u64> = [],  // For each step, the words of its field as they were before it.
  followed: Size = 0,     // How many of the steps have had their questions' rules applied since.
  settled: Size = 0,      // The questions before this one each have just one possible answer.
}

// Returns a rule that's broken, if it meets one.
fn Search.apply_every_rule(edit self, packed: Packed) -> Size? {
  for rule in 0..packed.rule_count {
    if not @apply(packed, rule) { return rule }
  }

  none
}

// Applies the rules that the latest steps affect, until there are no new steps or one is broken.
fn Search.follow_steps(edit self, packed: Packed) -> Size? {
  while @followed < @steps.size {
    question = @steps[@followed].question
    @followed += 1
    for rule in packed.rules_about[question] {
      if not @apply(packed, rule) { return rule }
    }
  }

  none
}

// Returns false if the rule is broken.
inline fn Search.apply(edit self, packed: Packed, rule: Size) -> Bool {
  if @was_kept[rule] { return true }

  standing = packed.standing(rule, @possible)
  if standing is :hinges_on(question) {
    field = packed.fields[question]
    @begin_step(field, Step { question, cause: :rule(rule) })
    for part in packed.parts_of(rule) {
      @possible[part.word] &= ~(part.forbidden & field.mask(part.word))
    }
  }

  standing is not :broken
}

// Gives the next unsettled question its first possible answer. Returns false if all are settled.
fn Search.guess(edit self, packed: Packed) -> Bool {
  for question in @settled..packed.fields.size {
    field = packed.fields[question]
    if field.count(@possible) == 1 { continue }

    @begin_step(field, Step { question, cause: :guess })
    field.keep_only(field.first_answer(@possible), edit @possible)
    @settled = question + 1
    return true
  }

  false
}

// Undoes steps as far as a guess that's to blame, and limits its question to the answers in
// `escapes`. Returns false if no guess is to blame.
fn Search.revise_guess(edit self, packed: Packed, edit escapes: List<u64>) -> Bool {
  while @steps.pop() is some(step) {
    field = packed.fields[step.question]
    if not @undo_step(field, escapes) { continue }

    match step.cause {
      :guess => {
        @learn(field, step.question, escapes)
        return true
      }
      // The answers that this step ruled out are only any use along with an escape of its cause.
      :rule(rule) => for part in packed.parts_of(rule) {
        escapes[part.word] |= part.escapes & ~field.mask(part.word)
      }
      :lesson(others) => for word, bits in others { escapes[word] |= bits }
    }

    for word in field.first_word()..=field.last_word() { escapes[word] &= ~@possible[word] }
  }

  false
}

fn Search.learn(edit self, field: Field, question: Size, escapes: [u64]) {
  (@followed, @settled) = (@steps.size, question)
  others = List.filled_by(escapes.size, word => escapes[word] & ~field.mask(word))
  @begin_step(field, Step { question, cause: :lesson(others) })
  for word in field.first_word()..=field.last_word() {
    @possible[word] &= escapes[word] | ~field.mask(word)
  }
}

fn Search.begin_step(edit self, field: Field, take step: Step) {
  @steps.push(step)
  for word in field.first_word()..=field.last_word() { @saved.push(@possible[word]) }
}

// Returns true if that makes one of the escapes possible again.
fn Search.undo_step(edit self, field: Field, escapes: [u64]) -> Bool {
  var restored: u64 = 0
  for word in reverse field.first_word()..field.last_word() + 1 {
    @possible[word] = @saved.pop() else panic("each step saves its words")
    restored |= @possible[word] & escapes[word]
  }

  restored != 0
}
