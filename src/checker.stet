// Finds the fewest questions to ask again.
//
// Any set that mends a form has a question from each of its conflicts, so no set is smaller than
// the smallest cover of the conflicts that are known. If that cover mends the form, it's the
// answer. If not, trying it shows a new conflict, and the search goes round again.
import ./coded { adds_to, fewer_answers_can_be_completed }
import ./completion { Search }
import ./cover { smallest_cover }
import ./effort { Effort }
import ./form { Code, Form, code_of, no_answer }
import ./packed { Packed }
import ./questionnaire { Questionnaire }
import ./sieve { Doubts, Sieve }
import ./stand_ins
import ./tails { find_tails }

// With more blanks than this among 64 questions, it's quicker to start from stand-ins.
const many_blanks = 16

pub type Checker { pub readonly packed: Packed, sieve: Sieve }
  claim @sieve.is_sound() and identical(@sieve.coded, @packed.coded)

// Returns none if the rules allow no form at all, when even a blank one would be a contradiction.
pub fn Checker.new(questionnaire: Questionnaire) -> Checker? {
  packed = Packed.new(questionnaire)
  sieve = Sieve.new(questionnaire, packed, find_tails(packed))
  checker = Checker { packed, sieve }
  var workspace = Workspace.new(checker, Effort.unlimited())
  blank = Form.blank(questionnaire.questions.size)
  conflict = checker.find_conflict(blank.codes, 0, edit workspace) catch _ {
    panic("the effort is unlimited")
  }

  if conflict is none { checker } else { none }
}

// Memory that's reused from form to form. No result depends on what's left in it.
pub type Workspace { doubts: Doubts, search: Search, filled: List<Code>, effort: Effort }

pub fn Workspace.new(checker: Checker, effort: Effort) -> Workspace {
  Workspace {
    doubts: Doubts.new(checker.sieve),
    search: Search.new(checker.packed),
    filled: Form.blank(checker.packed.fields.size).codes,
    effort,
  }
}

// `asked` is in order, and is empty if the form is consistent. The `reasons` are the form's
// unlisted answers, the rules that it breaks outright, and a conflict for each question that's in
// none of those.
pub data Advice { asked: List<Size>, reasons: List<Reason> }

// `questions` are those whose recorded answers can't stand together.
pub data Reason { kind: ReasonKind, questions: List<Size> }

// An implied conflict breaks one rule or another, whatever answers the other questions have.
pub type ReasonKind = unlisted | broken_rule(Size) | implied

// Returns none if the form needs more than `limit` questions asked again. It fails if the workspace
// runs out of effort.
pub fn Checker.advise(self, form: Form, limit: Size, edit workspace: Workspace) -> Advice? {
  if form.unlisted.size > limit { return none }

  var reasons = form.unlisted.map(question => Reason { kind: :unlisted, questions: [question] })
  first_conflict = @find_conflict(form.codes, form.used, edit workspace)
    else return Advice { asked: form.unlisted, reasons }

  for rule in workspace.search.broken_rules(
    @packed, workspace.doubts.rules, workspace.doubts.open,
  ) {
    reasons.push(Reason { kind: :broken_rule(rule), questions: @packed.escaping_questions(rule) })
  }

  var conflicts: List<List<Size>> = form.unlisted.map(question => [question])
  var asked = copy form.unlisted
  add_conflict(first_conflict, edit asked, edit conflicts)
  asked = try @fewest_questions(form, asked, limit, edit conflicts, edit workspace)

  for question in asked {
    if reasons.any(reason => reason.questions.has(question)) { continue }
    candidates = conflicts.filter(conflict => conflict.has(question))
    questions = candidates.min_by(each => each.size) else panic("only a conflict adds a question")
    reasons.push(Reason { kind: :implied, questions })
  }

  Advice { asked, reasons }
}

// `first_try` is the form's unlisted answers, which every set has, and one question more.
fn Checker.fewest_questions(
  self,
  form: Form,
  take first_try: List<Size>,
  limit: Size,
  edit conflicts: List<List<Size>>,
  edit workspace: Workspace,
) -> List<Size>? {
  // From here on, only sets of at most `room` questions are of any use.
  var best: List<Size>? = none, room: Int = limit, fewest = first_try
  loop {
    at_least = fewest.size
    asked = @mend(form, fewest, edit conflicts, edit workspace)
    if asked.size <= room {
      room = asked.size - 1
      best = asked
    }

    if room < at_least { return best }
    fewest = smallest_cover(conflicts, room, edit workspace.effort) else return best
  }
}

// Adds questions to `asked` until they mend the form, and notes each conflict on the way. Finding a
// smallest cover is the slow part, so it pays to collect many conflicts before doing it again.
fn Checker.mend(
  self,
  form: Form,
  take asked: List<Size>,
  edit conflicts: List<List<Size>>,
  edit workspace: Workspace,
) -> List<Size> {
  var codes = copy form.codes
  loop {
    for question in asked { codes[question] = no_answer }
    conflict = @find_conflict(codes, form.used, edit workspace) else break
    workspace.effort.spend(conflict.size * conflicts.size)
    add_conflict(conflict, edit asked, edit conflicts)
  }

  asked.sort()
  asked
}

// Asks the conflict's question that's in the most of the earlier ones.
fn add_conflict(
  take conflict: List<Size>,
  edit asked: List<Size>,
  edit conflicts: List<List<Size>>,
) {
  busiest = conflict.max_by(question => conflicts.count(other => other.has(question)))
    else panic("the rules allow some form, so a conflict has a question")
  asked.push(busiest)
  conflicts.push(conflict)
}

// Returns questions, in order, whose answers no consistent form has all of, or none if the form can
// be completed. It leaves the form's doubts in the workspace.
fn Checker.find_conflict(
  self,
  codes: [Code],
  used: Size,
  edit workspace: Workspace,
) -> List<Size>? {
  spec is_valid = @sieve.accepts(codes, used)
  claim if is_valid and succeeds and result is none { @packed.coded.can_complete(codes, []) }
  claim if succeeds and result is some(conflict) { @packed.coded.is_conflict(codes, conflict) }

  workspace.effort.spend(used)
  edit doubts = workspace.doubts
  edit filled = workspace.filled
  is_sifted = @sieve.try_to_find_doubts(codes, used, many_blanks, edit doubts)
  has_stand_ins = not is_sifted
    and stand_ins.find_doubts(
      @sieve,
      @packed,
      @sieve.stand_ins,
      codes,
      used,
      edit filled,
      edit doubts,
    )
  if not is_sifted and not has_stand_ins { @sieve.find_doubts(codes, used, edit doubts) }
  if doubts.rules.is_empty() {
    proof if is_valid and has_stand_ins {
      fewer_answers_can_be_completed(@packed.coded, filled, codes, [])
    }

    return none
  }

  var conflict = workspace.search.find_conflict(
    @packed,
    doubts.rules,
    doubts.open,
    edit workspace.effort,
  ) else {
    if not has_stand_ins { filled.copy_from(codes) }
    @confirm(workspace.search, used, edit filled, edit doubts)
    proof if is_valid {
      fewer_answers_can_be_completed(@packed.coded, filled, codes, [])
    }

    return none
  }

  // What was set aside can't affect a search until it guesses. After that it can change which
  // conflict is found, and so which set is printed, and that shouldn't depend on a shortcut.
  if workspace.search.has_guessed {
    @sieve.find_all_doubts(codes, edit doubts)
    conflict = workspace.search.find_conflict(
      @packed,
      doubts.rules,
      doubts.open,
      edit workspace.effort,
    ) else panic("a conflict under some of the rules is one under them all")
  }

  if not workspace.search.rules_out(@packed, conflict, codes) {
    panic("a conflict is only among the recorded answers")
  }

  conflict
}

// The search isn't taken at its word. This fills in the answers that it chose for the open
// questions, and panics unless the sieve is then left with no doubts.
fn Checker.confirm(self, search: Search, used: Size, edit codes: [Code], edit doubts: Doubts) {
  claim adds_to(codes, old codes)
  claim if @sieve.accepts(old codes, used) { @packed.coded.can_complete(codes, []) }

  var now_used = used
  for question in doubts.open {
    invariant adds_to(codes, old codes)
    invariant if @sieve.accepts(old codes, used) { @sieve.accepts(codes, now_used) }

    if codes[question] != no_answer { panic("an open question has no answer") }
    codes[question] = code_of(search.chosen_group(@packed, question))
    now_used = max(now_used, question + 1)
  }

  @sieve.find_doubts(codes, now_used, edit doubts)
  if not doubts.rules.is_empty() { panic("the search's answers break a rule") }
}
