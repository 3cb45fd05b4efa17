test "a row ends at a line break that's outside quotes, and a stray quote opens none" {
  for row in ["a,b\n", "\"a\n\";\"\"\"\n\"\r\n", "\u{feff}\"a\n\"\n", "5\" pipe,b\n"] {
    expect row_size(row + "\"c\"\n") == row.size
  }

  expect row_size("a,b") is none and row_size("a,\"b\nc\n") is none
}
