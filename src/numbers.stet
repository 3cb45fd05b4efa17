// Says which answers are numbers, and which of them a range in a rule takes in.

// The numbers from low to high, with both ends.
pub data Range { low: Int, high: Int }

inline fn Range.has(self, number: Int) -> Bool { (@low <= number) & (number <= @high) }

// Against a range of whole numbers, it only matters whether there's a fraction.
type DecimalNumber { whole: Int, has_fraction: Bool }

inline fn Range.has_decimal(self, number: DecimalNumber) -> Bool {
  @has(number.whole) and (number.whole < @high or not number.has_fraction)
}

// What an answer is. Whole numbers that are side by side are kept together, so that a range can
// test thousands of them in one tight loop.
type Value =
  | wholes(List<Int>)                      // 7 or 1.000.000
  | decimal(DecimalNumber)                 // 1.5
  | either(DecimalNumber, thousands: Int)  // 2.500
  | too_large                              // A number that's beyond any range.
  | label(digit_runs: List<Int>)           // Not a number, though it may have digits, as in 65+.

// A number is digits, with a decimal point or with dots for thousands, however many there are.
fn value_of(answer: Str) -> Value {
  parts = answer.split('.').list()
  if parts.any(part => part.is_empty() or not part.bytes.all(byte => byte.is_digit())) {
    return :label(digit_runs(answer))
  }

  has_thousands = parts[0].size <= 3 and answer[0] != '0' and parts[1..].all(part => part.size == 3)
  if parts.size > 2 and not has_thousands { return :label(digit_runs(answer)) }
  number_from(parts, has_thousands) else :too_large
}

// `parts` has the digits around a number's dots. Returns none if it's too large.
fn number_from(parts: [Str], has_thousands: Bool) -> Value? {
  match parts {
    [digits] => :wholes([try digits.parse_digits(10)])
    [whole, fraction] => {
      has_fraction = fraction.bytes.any(digit => digit != '0')
      number = DecimalNumber { whole: try whole.parse_digits(10), has_fraction }
      if has_thousands { :either(number, try without_dots(parts)) } else { :decimal(number) }
    }
    else => :wholes([try without_dots(parts)])
  }
}

fn without_dots(parts: [Str]) -> Int? { parts.join("").parse_digits(10) }

const digit_set = ascii_set("0123456789")

// Returns the value of each run of digits, except for those that are too large for any range.
fn digit_runs(answer: Str) -> List<Int> {
  var values = List<Int>(), rest = answer.bytes
  while rest.find_in(digit_set) is some(start) {
    end = rest.skip(start, digit_set)
    if rest[start..end].parse_digits(10) is some(value) { values.push(value) }
    rest = rest[end..]
  }

  values
}

// The values of a question's answers, each with the position of its first answer.
pub type Values { placed: List<(Size, Value)> = [], answer_count: Size = 0 }

pub fn Values.new() -> Values { Values {} }

pub fn Values.add_answer(edit self, answer: Str) { @add(value_of(answer), count: 1) }

pub fn Values.add_range(edit self, range: Range) {
  count = range.high - range.low + 1
  @add(:wholes(List.filled_by(count, step => range.low + step)), count)
}

fn Values.add(edit self, take value: Value, count: Size) {
  if value is :wholes(more) and edit @placed.last() is some((_, :wholes(numbers))) {
    numbers.extend(more)
  } else {
    @placed.push((@answer_count, value))
  }

  @answer_count += count
}

// What a range found among a question's answers.
pub data Findings {
  names_any: Bool = false,
  left_out: List<Size> = [],  // The answers such as 65+, which it only seems to take in.
  unclear: List<Size> = [],   // Those such as 2.500, of which it has just one reading.
}

// Marks the answers that are numbers in the range.
pub fn Values.mark(self, range: Range, edit is_named: [Bool]) -> Findings {
  var found = Findings {}
  for (at, value) in @placed {
    match value {
      :wholes(numbers) => found.names_any |= mark_wholes(numbers, range, edit is_named[at..])
      :either(number, thousands) if range.has_decimal(number) != range.has(thousands) =>
        found.unclear.push(at)
      :decimal(number) | :either(number, _) => if range.has_decimal(number) {
        (is_named[at], found.names_any) = (true, true)
      }
      :too_large => {}
      :label(runs) => if runs.any(run => range.has(run)) { found.left_out.push(at) }
    }
  }

  found
}

// Returns whether any of the numbers is in the range.
fn mark_wholes(numbers: [Int], range: Range, edit is_named: [Bool]) -> Bool {
  require numbers.size <= is_named.size

  var has_any = false
  for at, number in numbers {
    is_within = range.has(number)
    is_named[at] |= is_within
    has_any |= is_within
  }

  has_any
}
