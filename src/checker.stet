// Finds the fewest confirmed answers to refer, and then the fewest questions to ask again.
//
// Any set that mends a form has a question from each of its conflicts, so no set costs less than
// the cheapest cover of the conflicts that are known. If that cover mends the form, it's the
// answer. If not, trying it shows a new conflict, and the search goes round again.
import ./bits { has }
import ./coded { Coded, adds_to, fewer_answers_can_be_completed, means_the_same }
import ./completion { Search }
import ./cost {
  asked_in, cost_of, cost_or_over, referral_cost, room_to_beat, room_under, subset_is_no_dearer,
  total_cost,
}
import ./cover { cheapest_cover, covers, takes_at_least }
import ./draft { Draft }
import ./effort { Effort }
import ./entry { Entry }
import ./form { Code, Form, no_answer }
import ./mended {
  can_mend, count_asked, count_referred, is_consistent, needs_at_least, needs_more_than,
}
import ./packed { Packed }
import ./questionnaire { Questionnaire }
import ./sieve { Sieve }
import ./tails { find_tails }

part proofs/advice

pub type Checker { pub readonly packed: Packed, sieve: Sieve }
  claim @sieve.is_sound() and identical(@sieve.coded, @packed.coded)

// Returns none if the rules allow no form at all, when even a blank one would be a contradiction.
pub fn Checker.new(questionnaire: Questionnaire) -> Checker? {
  claim (result is not none) == any filled: List<Size> { is_consistent(questionnaire, filled) }
  claim if result is some(checker) { identical(checker.packed.coded.questionnaire, questionnaire) }

  packed = Packed.new(questionnaire)
  sieve = Sieve.new(questionnaire, packed, find_tails(packed))
  checker = Checker { packed, sieve }
  var workspace = Workspace.new(checker, Effort.unlimited())
  blank = Form.blank(questionnaire.questions.size)
  conflict = checker.find_conflict(blank.codes, 0, edit workspace) catch _ {
    panic("the effort is unlimited")
  }

  proof blank_form_decides(checker.packed.coded, blank, conflict)
  if conflict is none { checker } else { none }
}

// Memory that's reused from form to form. No result depends on what's left in it.
pub type Workspace { draft: Draft, search: Search, pub effort: Effort }

pub fn Workspace.new(checker: Checker, effort: Effort) -> Workspace {
  Workspace {
    draft: Draft.new(checker.sieve, checker.packed),
    search: Search.new(checker.packed),
    effort,
  }
}

// `asked` and `referred` are in order, and are both empty if the form is consistent. The `reasons`
// are the form's unlisted answers, the rules that it breaks outright, and a conflict for each
// question that's in none of those.
pub data Advice { asked: List<Size>, referred: List<Size>, reasons: List<Reason> }

inline fn Advice.to_change(changed: [Size], form: Form, take reasons: List<Reason>) -> Advice {
  claim divides(result.asked, result.referred, changed, form)
    and is_divided(result.asked, result.referred, form)

  var asked = List<Size>(), referred = List<Size>()
  for at, question in changed {
    invariant divides(asked, referred, changed[..at], form) and is_divided(asked, referred, form)

    if form.is_confirmed(question) { referred.push(question) } else { asked.push(question) }
  }

  Advice { asked, referred, reasons }
}

pub inline fn Advice.is_empty(self) -> Bool { @asked.is_empty() and @referred.is_empty() }

// `questions` are those whose recorded answers can't stand together.
pub data Reason { kind: ReasonKind, questions: List<Size> }

// An implied conflict breaks one rule or another, whatever answers the other questions have.
pub type ReasonKind = unlisted | broken_rule(Size) | implied

// Returns none if the form needs more than `limit` questions asked again. It fails if the workspace
// runs out of effort.
//
// Each claim is about any answers that may have been `recorded` on the form, given its codes.
pub fn Checker.advise(self, form: Form, limit: Size, edit workspace: Workspace) -> Advice? {
  spec coded = @packed.coded
  spec rules = coded.questionnaire

  // Some answers to the asked and referred questions make the whole form consistent.
  claim every recorded: List<Entry> {
    if succeeds and result is some(advice) and coded.is_read_as(recorded, form) {
      can_mend(rules, recorded, advice.asked + advice.referred) and advice.asked.size <= limit
    }
  } by {
    advice_means_the_same(coded, recorded, form)
  }

  // No fewer answers could be referred, and with that many, no fewer could be asked. If there's no
  // advice, that's more questions than the limit.
  claim every recorded: List<Entry> {
    if succeeds and coded.is_read_as(recorded, form) {
      match result {
        some(advice) =>
          needs_at_least(rules, recorded, form.confirmed, advice.referred.size, advice.asked.size)
        none => needs_more_than(rules, recorded, form.confirmed, limit)
      }
    }
  }

  // I'm never told to ask a confirmed question again, and only confirmed answers are referred.
  claim if succeeds and result is some(advice) {
    (every question in advice.asked { not has(form.confirmed, question) })
      and every question in advice.referred { has(form.confirmed, question) }
  }

  // I'm never told to ask a blank again, or to refer one.
  claim every recorded: List<Entry> {
    if succeeds and result is some(advice) and coded.is_read_as(recorded, form) {
      every question in advice.asked + advice.referred {
        question < recorded.size and recorded[question] != :blank
      }
    }
  }

  // A form passes just if it can be completed as it stands, whatever the limit is.
  claim every recorded: List<Entry> {
    if succeeds and coded.is_read_as(recorded, form) {
      (result is some(advice) and advice.is_empty()) == can_mend(rules, recorded, [])
    }
  }

  @advise_by_codes(form, limit, edit workspace)
}

inline fn Checker.advise_by_codes(
  self,
  form: Form,
  limit: Size,
  edit workspace: Workspace,
) -> Advice? {
  spec coded = @packed.coded
  claim if succeeds and coded.accepts(form) { is_best(coded, form, limit, result) }
  claim if succeeds and result is some(advice) { is_divided(advice.asked, advice.referred, form) }

  proof if coded.accepts(form) { unlisted_are_needed(coded, form, limit) }
  if asked_in(form.unlisted, form.confirmed) > limit { return none }

  var reasons = form.unlisted.map(question => Reason { kind: :unlisted, questions: [question] })
  first_conflict = @find_conflict(form.codes, form.used, edit workspace) else {
    proof if coded.accepts(form) {
      fewer_answers_can_be_completed(coded, form.codes, form.codes, form.unlisted)
    }

    return Advice.to_change(form.unlisted, form, reasons)
  }

  for rule in workspace.search.broken_rules(
    @packed,
    workspace.draft.doubts.rules,
    workspace.draft.doubts.open,
    edit workspace.effort,
  ) {
    reasons.push(Reason { kind: :broken_rule(rule), questions: @packed.escaping_questions(rule) })
  }

  var conflicts: List<List<Size>> = form.unlisted.map(question => [question])
  var first_try = copy form.unlisted
  proof conflict_is_binding(coded, form, form.codes, first_conflict)
  spec conflict = first_conflict
  add_conflict(form, first_conflict, edit first_try, edit conflicts)
  proof if coded.accepts(form) {
    one_more_is_needed(coded, form, conflict, first_try[form.unlisted.size])
  }

  changed = @cheapest_set(form, first_try, limit, edit conflicts, edit workspace)
  proof if coded.accepts(form) { cheapest_set_decides(coded, form, changed, limit) }
  if asked_in(changed, form.confirmed) > limit { return none }
  add_implied_reasons(changed, conflicts, edit reasons, edit workspace.effort)
  advice = Advice.to_change(changed, form, reasons)
  proof if coded.accepts(form) { divided_set_is_best(coded, form, changed, advice, limit) }
  advice
}

// Adds the smallest known conflict for each question that has no reason yet.
fn add_implied_reasons(
  changed: [Size],
  conflicts: [List<Size>],
  edit reasons: List<Reason>,
  edit effort: Effort,
) {
  for question in changed {
    effort.spend(1)
    if reasons.any(reason => is_among(question, reason.questions, edit effort)) { continue }
    candidates = conflicts.filter(conflict => is_among(question, conflict, edit effort))
    questions = candidates.min_by(each => each.size) else panic("only a conflict adds a question")
    reasons.push(Reason { kind: :implied, questions })
  }
}

inline fn is_among(question: Size, questions: [Size], edit effort: Effort) -> Bool {
  effort.count(1 + questions.size / 4)
  questions.has(question)
}

// Returns a cheapest set that mends the form, or else one that shows that a cheapest set asks more
// than `limit` questions. `first_try` is the form's unlisted answers, which every set has, and one
// question more.
fn Checker.cheapest_set(
  self,
  form: Form,
  take first_try: List<Size>,
  limit: Size,
  edit conflicts: List<List<Size>>,
  edit workspace: Workspace,
) -> List<Size> {
  spec coded = @packed.coded
  spec is_valid = coded.accepts(form)
  proved require if is_valid {
    are_conflicts(coded, form, conflicts)
      and is_a_start(coded, form, first_try)
      and needs(coded, form, total_cost(first_try, form.confirmed))
  }

  claim if succeeds and is_valid {
    is_a_start(coded, form, result)
      and coded.is_enough(form, result)
      and needs(coded, form, room_under(result, form.confirmed, limit) + 1)
  }

  var at_least = cost_of(first_try, form.confirmed)
  var best = @mend(form, first_try, edit conflicts, edit workspace)
  loop {
    invariant at_least >= 0
      and if is_valid {
        are_conflicts(coded, form, conflicts)
          and needs(coded, form, at_least)
          and is_a_start(coded, form, best)
          and coded.is_enough(form, best)
      }

    room = room_to_beat(best, form.confirmed, limit)
    if room < at_least { return best }

    // allow(slow-guard): the search goes through the conflicts many times over.
    found = cheapest_cover(conflicts, form.confirmed, room, edit workspace.effort)
    proof if is_valid {
      cover_is_needed(coded, form, conflicts, cost_or_over(found, form.confirmed, room))
    }

    cover = found else return best
    at_least = cost_of(cover, form.confirmed)
    changed = @mend(form, cover, edit conflicts, edit workspace)
    if cost_of(changed, form.confirmed) <= room { best = changed }
  }
}

// Adds questions to `changed` until they mend the form, and notes each conflict on the way. Finding
// a cheapest cover is the slow part, so it pays to collect many conflicts before doing it again.
fn Checker.mend(
  self,
  form: Form,
  take changed: List<Size>,
  edit conflicts: List<List<Size>>,
  edit workspace: Workspace,
) -> List<Size> {
  spec coded = @packed.coded
  spec is_valid = coded.accepts(form)
  proved require if is_valid {
    are_conflicts(coded, form, conflicts) and is_a_start(coded, form, changed)
  }

  claim if succeeds and is_valid {
    are_conflicts(coded, form, conflicts)
      and is_a_start(coded, form, result)
      and coded.is_enough(form, result)
  }

  var codes = copy form.codes
  loop {
    invariant is_erased(codes, form.codes, changed)
    invariant if is_valid {
      are_conflicts(coded, form, conflicts) and is_a_start(coded, form, changed)
    }

    for question in changed { codes[question] = no_answer }

    conflict = @find_conflict(codes, form.used, edit workspace) else break
    proof conflict_is_binding(coded, form, codes, conflict)
    workspace.effort.spend(conflict.size * conflicts.sum(other => 4 + other.size) / 4)
    add_conflict(form, conflict, edit changed, edit conflicts)
  }

  changed.sort()
  proof if is_valid {
    fewer_answers_can_be_completed(coded, codes, form.codes, changed)
  }

  changed
}

// Changes the conflict's question that's in the most of the earlier ones. It only takes a confirmed
// one if they all are.
fn add_conflict(
  form: Form,
  take conflict: List<Size>,
  edit changed: List<Size>,
  edit conflicts: List<List<Size>>,
) {
  claim conflicts == old conflicts + [conflict]
  claim any question in conflict {
    changed == old changed + [question] and is_cheapest(question, conflict, form)
  }

  busiest = conflict.max_by(
    question => (not form.is_confirmed(question), conflicts.count(other => other.has(question)))
  ) else panic("the rules allow some form, so a conflict has a question")
  changed.push(busiest)
  conflicts.push(conflict)
}

// Returns questions, in order, whose answers no consistent form has all of, or none if the form can
// be completed. After a conflict, the workspace has a draft of the form, whose doubts include every
// rule that the form breaks outright.
fn Checker.find_conflict(
  self,
  codes: [Code],
  used: Size,
  edit workspace: Workspace,
) -> List<Size>? {
  spec is_valid = @sieve.accepts(codes, used)
  claim if is_valid and succeeds and result is none { @packed.coded.can_complete(codes, []) }
  claim if succeeds and result is some(conflict) { @packed.coded.is_conflict(codes, conflict) }

  edit draft = workspace.draft
  edit search = workspace.search
  edit effort = workspace.effort
  effort.spend(codes.size / 4)
  if not draft.start(@sieve, @packed, codes, used, edit effort) { return none }

  draft.fit_tables(@sieve, @packed, edit effort)
  if not draft.has_doubts() { return none }

  found = search.find_conflict(@packed, draft.doubts.rules, draft.doubts.open, edit effort) else {
    draft.finish(@sieve, @packed, search, edit effort)

    // The form has only some of the answers that have just passed.
    proof if is_valid {
      fewer_answers_can_be_completed(@packed.coded, draft.codes, codes, [])
    }

    return none
  }

  @vetted_conflict(found, codes, used, edit workspace)
}

// Returns the conflict to go by, given the one that the search has just `found` in a draft of the
// form. It panics unless that's among the form's own answers.
inline fn Checker.vetted_conflict(
  self,
  take found: List<Size>,
  codes: [Code],
  used: Size,
  edit workspace: Workspace,
) -> List<Size> {
  proved require workspace.search.explains(@packed, found)
  claim if succeeds { @packed.coded.is_conflict(codes, result) }

  edit draft = workspace.draft
  edit search = workspace.search
  edit effort = workspace.effort

  // What was set aside can't affect a search until it guesses. After that it can change which
  // conflict is found, and so which set is printed, and that shouldn't depend on a shortcut.
  if search.has_guessed {
    draft.start_without_shortcuts(@sieve, codes, used, edit effort)
    found = search.find_conflict(@packed, draft.doubts.rules, draft.doubts.open, edit effort)
      else panic("a conflict under some of the rules is one under them all")
  }

  if not search.rules_out(@packed, found, codes) {
    panic("a conflict is only among the recorded answers")
  }

  found
}
