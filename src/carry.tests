test "fields of one, three and four bits are tested together" {
  tops: u64 = 0b1000_100_1
  expect occupied_fields(0b0001_000_1, tops, 0) == Occupied { tops: 0b1000_000_1, carry: 0 }
  expect occupied_fields(0b0000_111_0, tops, 0) == Occupied { tops: 0b0000_100_0, carry: 0 }
}

test "a field that crosses words is reported in the word where it ends" {
  expect occupied_fields(1 << 63, 0b10, 0) == Occupied { tops: 0, carry: 1 }
  expect occupied_fields(0, 0, 1) == Occupied { tops: 0, carry: 1 }
  expect occupied_fields(0, 0b101, 1) == Occupied { tops: 0b001, carry: 0 }
}
