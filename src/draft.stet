// A copy of a form, whose blanks are filled in a step at a time. Each step finds the doubts again,
// so they're always those of the draft's own answers. Once none are left, the form can be
// completed.
import ./coded { adds_to, fewer_answers_can_be_completed }
import ./completion { Search }
import ./effort { Effort }
import ./form { Code, Form, code_of, no_answer }
import ./packed { Packed }
import ./sieve { Doubts, Sieve }

part stand_ins, fitting

// With more blanks than this among 64 questions, it's quicker to start from stand-ins.
const many_blanks = 16

// The questions from `used` on have no answer, or else their stand-ins.
pub type Draft { pub readonly codes: List<Code>, used: Size = 0, pub readonly doubts: Doubts }

// This only allocates a draft's memory, which `start` then uses for one form after another.
pub fn Draft.new(sieve: Sieve, packed: Packed) -> Draft {
  Draft { codes: Form.blank(packed.fields.size).codes, doubts: Doubts.new(sieve) }
}

pub inline fn Draft.has_doubts(self) -> Bool { not @doubts.rules.is_empty() }

pub spec fn Draft.is_sound(self, sieve: Sieve) -> Bool {
  sieve.accepts(@codes, @used) and (@has_doubts() or sieve.coded.can_complete(@codes, []))
}

// Starts a draft of the form, or returns false if it has no doubts and so needs none. Most forms
// are like that, and aren't even copied.
pub inline fn Draft.start(
  edit self,
  sieve: Sieve,
  packed: Packed,
  codes: [Code],
  used: Size,
  edit effort: Effort,
) -> Bool {
  proved require sieve.is_sound()
  claim if result and sieve.accepts(codes, used) { @is_sound(sieve) and adds_to(@codes, codes) }
  claim if not result and sieve.accepts(codes, used) { sieve.coded.can_complete(codes, []) }

  if not sieve.try_to_find_doubts(codes, used, many_blanks, edit @doubts, edit effort) {
    if @start_with_stand_ins(sieve, packed, codes, used, edit effort) { return @has_doubts() }
    sieve.find_doubts(codes, used, edit @doubts, edit effort)
  }

  if not @has_doubts() { return false }
  @codes.copy_from(codes)
  @used = used
  true
}

// Starts again from the form itself, and sets none of its rules or blanks aside.
pub fn Draft.start_without_shortcuts(
  edit self,
  sieve: Sieve,
  codes: [Code],
  used: Size,
  edit effort: Effort,
) {
  @codes.copy_from(codes)
  @used = used
  sieve.find_all_doubts(@codes, edit @doubts, edit effort)
}

// The search isn't taken at its word. This fills in the answers that it chose for the open
// questions, and panics unless the sieve is then left with no doubts.
pub fn Draft.finish(edit self, sieve: Sieve, packed: Packed, search: Search, edit effort: Effort) {
  proved require sieve.is_sound() and identical(sieve.coded, packed.coded)
  claim adds_to(@codes, old @codes)
  claim if (old self).is_sound(sieve) { sieve.coded.can_complete(@codes, []) }

  for question in @doubts.open {
    if @codes[question] != no_answer { panic("an open question has no answer") }
    @codes[question] = code_of(search.chosen_group(packed, question))
    @used = max(@used, question + 1)
  }

  sieve.find_doubts(@codes, @used, edit @doubts, edit effort)
  if @has_doubts() { panic("the search's answers break a rule") }
}
