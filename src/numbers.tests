test value_of {
  "007"                  => :wholes([7])
  "1.000.000"            => :wholes([1_000_000])
  "3.0"                  => :decimal(DecimalNumber { whole: 3, has_fraction: false })
  "0.500"                => :decimal(DecimalNumber { whole: 0, has_fraction: true })
  "2.500"                => :either(DecimalNumber { whole: 2, has_fraction: true }, 2500)
  "99999999999999999999" => :too_large
  "1.00.000"             => :label([1, 0, 0])
  "-07.5 kg"             => :label([7, 5])
  "infant"               => :label([])
}

test "a range marks the numbers in it, and lists the answers that it leaves in doubt" {
  var values = Values.new(), is_named = List.filled(8, false)
  values.add_answer("<1")
  values.add_range(Range { low: 2, high: 4 })
  for answer in ["1", "2.500", "3.5", "0"] { values.add_answer(answer) }
  expect values.mark(Range { low: 0, high: 3 }, edit is_named)
    == Findings { names_any: true, left_out: [0], unclear: [5] }
  expect is_named == [false, true, true, false, true, false, false, true]
}
