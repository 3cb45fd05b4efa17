// Finds the questionnaire's tails. A *tail* is all the questions from some one on, if they can be
// answered so as to keep every rule that mentions them, whatever the earlier answers are.
//
// A household's form has places for more people than most have. If the places that it leaves blank
// are a tail, then they and their rules can be ignored.
import ./completion { Search }
import ./effort { Effort }
import ./form { Code, Form, code_of }
import ./packed { Packed }

// Missing a tail only costs time, so it isn't worth more than this for each question and rule.
const effort_per_item = 2500

// `starts` is in order, and ends with the empty tail, after every question. `stand_ins` is a form's
// codes, with the answers that were found for each tail. The sieve takes them over.
pub data Tails { starts: List<Size>, stand_ins: List<Code> }

pub fn Tails.only_empty(packed: Packed) -> Tails {
  Tails { starts: [packed.fields.size], stand_ins: Form.blank(packed.fields.size).codes }
}

pub fn find_tails(packed: Packed) -> Tails {
  var tails = Tails.only_empty(packed)
  add_longer_tails(packed, edit tails) catch _ {}
  tails.starts.reverse()
  tails
}

// A tail has already kept its rules, so a longer one only has to keep those that end before it.
fn add_longer_tails(packed: Packed, edit tails: Tails) {
  var search = Search.new(packed), rules = List<Size>(), open = List<Size>()
  var effort = Effort.of(effort_per_item * (packed.fields.size + packed.rule_count))
  var latest_to_try = packed.fields.size
  for start in reverse 0..packed.fields.size {
    effort.spend(open.size)
    open.insert(0, start)
    for rule in packed.rules_about[start] {
      if packed.last_question(rule) == start { rules.push(rule) }
    }

    if start > latest_to_try { continue }
    rules.sort()
    if search.find_conflict(packed, rules, open, edit effort) is some(conflict) {
      // The next tail has to have one of the conflict's questions.
      latest_to_try = conflict.last() else return
    } else {
      tails.starts.push(start)
      for question in open {
        tails.stand_ins[question] = code_of(search.chosen_group(packed, question))
      }

      rules.clear()
      open.clear()
    }
  }
}
