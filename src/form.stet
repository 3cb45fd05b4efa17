// A form as the checker takes it. One is filled in again for each row, so that none is allocated.
import ./bits { contains, has }

// What's recorded for a question: `no_answer`, or 1 more than the group that its answer is in.
pub type Code = u32
pub const no_answer: Code = 0

pub data Form {
  codes: List<Code>,  // One for each question, and then padding to a multiple of 64.
  confirmed: List<u64>,  // A bit for each of those, which is set if the household has confirmed it.
  unlisted: List<Size> = [],  // In order, the questions whose answers aren't ones that they offer.
  used: Size = 0,  // The questions from this one on have no answer.
}

pub fn Form.blank(question_count: Size) -> Form {
  claim result.codes.size >= question_count and result.unlisted.is_empty()
  claim every code in result.codes { code == no_answer }

  Form {
    codes: List.filled(question_count.round_up(64), no_answer),
    confirmed: List.filled(question_count.ceil_div(64), u64(0)),
  }
}

pub inline fn Form.is_confirmed(self, question: Size) -> Bool {
  claim result == has(@confirmed, question)

  contains(@confirmed, question)
}

pub inline fn code_of(group: Size) -> Code { Code(group + 1) }

pub spec fn Form.has_used_right(self) -> Bool {
  every question in @used..@codes.size { @codes[question] == no_answer }
}

// The effort that a form takes depends on `used`, so that has to follow from its answers alone.
pub fn Form.trim_used(edit self) {
  proved require @has_used_right()
  claim @has_used_right()

  @used = @codes[..@used].find_last_where(code => code != no_answer).map(last => last + 1) else 0
}
