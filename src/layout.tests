test "the first rows stop after the header, whatever blank lines come before it" {
  start = each("", "\n\r\n", "\u{feff}\n") + each("a\n", "id,\"a\n\"\r\n")
  expect first_rows(:memory(concat([start, "b,1\n"]))) == start
}

test "a row ends at a line break that's outside quotes, and a stray quote opens none" {
  for row in ["a,b\n", "\"a\n\";\"\"\"\n\"\r\n", "\u{feff}\"a\n\"\n", "5\" pipe,b\n"] {
    expect row_size(row + "\"c\"\n") == row.size
  }

  expect row_size("a,b") is none and row_size("a,\"b\nc\n") is none
}
