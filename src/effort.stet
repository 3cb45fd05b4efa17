// The searches can take exponential time, so they count their work against an allowance. A unit is
// about a nanosecond's work. The weights were measured, so after a change to a search, check them
// with `test/slow_forms.py --timed`.
//
// A search can't see how much is left, so an allowance can stop it but can't change what it finds.

pub type Effort { pub readonly spent: Int = 0, allowance: Size? }

pub data TooSlow {}

pub fn Effort.of(units: Size) -> Effort { Effort { allowance: units } }
pub fn Effort.unlimited() -> Effort { Effort { allowance: none } }

// This is for short steps. If they use up the allowance, the next `spend` fails.
pub inline fn Effort.count(edit self, units: Int) { @spent += units }

pub inline fn Effort.spend(edit self, units: Int) {
  @count(units)
  if @allowance is some(allowed) and @spent > allowed { fail TooSlow {} }
}

// How much effort the forms in one piece of the file may take.
pub type Budget =
  | unlimited
  | per_form(Size)   // A form that takes more is given up, and the next starts afresh.
  | per_piece(Size)  // If the forms take more between them, the piece fails with TooSlow.

pub fn Budget.first_effort(self) -> Effort {
  match self {
    :unlimited => Effort.unlimited()
    :per_form(units) | :per_piece(units) => Effort.of(units)
  }
}

pub inline fn sorting_cost(count: Size) -> Int { count * u64(count).bit_width() }
