// The searches can take exponential time. An allowance of effort lets a caller that has something
// better to do find that out early. A unit is about one test of a rule.

pub type Effort { left: Int? }

pub data TooSlow {}

pub fn Effort.of(units: Size) -> Effort { Effort { left: units } }
pub fn Effort.unlimited() -> Effort { Effort { left: none } }

pub inline fn Effort.spend(edit self, units: Size) {
  left = @left else return
  if units > left { fail TooSlow {} }
  @left = left - units
}
