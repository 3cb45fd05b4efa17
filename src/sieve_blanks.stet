// What the sieve's rows say about one of a form's blanks. No proof relies on any of this.
part of sieve

// A rule hinges on a blank if it's live, and mentions no other blank.
pub type Blank {
  pub readonly question: Size,
  pub readonly group_count: Size,
  pub readonly hinge_count: Size,
  hinges: List<Hinges>,
}

// Those rules in one window, and where the blank's rows for that window are.
type Hinges { rules: Bits, first_row: Size }

pub simd fn Sieve.blank_at(self, question: Size, codes: [Code], edit effort: Effort) -> Blank {
  var hinges = List<Hinges>(), hinge_count = 0
  @each_window(question, own => {
    var rules = @row(own.first_row - 1)
    @each_other_member(own, edit effort, other => {
      code = codes[other.question]
      rules = without(rules, @row(other.first_row + if code == no_answer { -1 } else { Int(code) }))
    })

    if not is_all_empty([rules]) {
      hinges.push(Hinges { rules, first_row: own.first_row })
      hinge_count += rules.sum(word => word.count_ones())
    }
  })

  Blank { question, group_count: @homes[question].group_count, hinge_count, hinges }
}

// Returns the first code after `last` that escapes every rule that hinges on the blank.
pub simd fn Sieve.next_fit(self, blank: Blank, last: Code, edit effort: Effort) -> Code? {
  // A table's next answer tends to fail in the same window, so it goes round from there.
  var code = Int(last) + 1, at = 0, passed = 0
  while code <= blank.group_count {
    if passed == blank.hinges.size { return Code(code) }

    effort.count(2)
    hinges = blank.hinges[at]
    if is_all_empty([without(hinges.rules, @row(hinges.first_row + code))]) {
      (at, passed) = (if at + 1 == blank.hinges.size { 0 } else { at + 1 }, passed + 1)
    } else {
      (code, passed) = (code + 1, 0)
    }
  }

  none
}

// Returns the other blanks that share a live rule with this one.
pub simd fn Sieve.linked_blanks(
  self,
  question: Size,
  codes: [Code],
  edit effort: Effort,
) -> List<Size> {
  var linked = List<Size>()
  @each_window(question, own => {
    var live = @row(own.first_row - 1)
    @each_other_member(own, edit effort, other => {
      live = without(live, @row(other.first_row + Int(codes[other.question])))
    })

    @each_other_member(own, edit effort, other => {
      if codes[other.question] == no_answer and without(live, @row(other.first_row - 1)) != live {
        _ = linked.push_unique(other.question)
      }
    })
  })

  linked
}

inline fn Sieve.home_member(self, question: Size) -> Member {
  Member { question, window: @homes[question].window, first_row: @homes[question].first_row }
}

inline fn Sieve.each_window(self, question: Size, visit: fn(Member)) {
  visit(@home_member(question))
  for member in @homes[question].visits { visit(member) }
}

// It may visit a question twice, if its rows aren't near.
inline fn Sieve.each_other_member(self, own: Member, edit effort: Effort, visit: fn(Member)) {
  window = @windows[own.window]
  effort.count(5 + 3 * (window.end - window.start + window.others.size))
  for question in window.start..window.end {
    if question != own.question { visit(@home_member(question)) }
  }

  for member in window.others {
    if member.question != own.question { visit(member) }
  }
}
