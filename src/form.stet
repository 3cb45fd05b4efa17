// A form as the checker takes it. One is filled in again for each row, so that none is allocated.
import ./packed { Packed }
import ./questionnaire { Entry }

// What's recorded for a question: `no_answer`, or 1 more than the group that its answer is in.
pub type Code = u32
pub const no_answer: Code = 0

pub data Form {
  codes: List<Code>,          // One for each question, and then padding to a multiple of 64.
  unlisted: List<Size> = [],  // In order, the questions whose answers aren't ones that they offer.
  used: Size = 0,             // The questions from this one on have no answer.
}

pub fn Form.blank(question_count: Size) -> Form {
  Form { codes: List.filled(question_count.round_up(64), no_answer) }
}

pub inline fn code_of(group: Size) -> Code { Code(group + 1) }

pub fn Form.of(entries: [Entry], packed: Packed) -> Form {
  var form = Form.blank(entries.size)
  for question, entry in entries {
    match entry {
      :blank => {}
      :unlisted => form.unlisted.push(question)
      :answer(answer) => {
        form.codes[question] = code_of(packed.group_of(question, answer))
        form.used = question + 1
      }
    }
  }

  form
}
