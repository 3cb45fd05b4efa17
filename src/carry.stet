// Tests every field in a word with one addition. A field is a run of bits, and `tops` has the
// highest bit of each. Fields have no padding, and one may run on into the next word.

// `tops` has the top bit of each field that has a bit set. `carry` is 1 if the field that runs on
// into the next word has had a bit set so far, and otherwise 0.
pub data Occupied { tops: u64, carry: u64 }

// Below its top bit, each field has all ones added to it. That carries into the top bit just if one
// of the lower bits was set, and it can't go any further. For a field that crosses words, it's the
// same addition carried on, so pass in the last word's `carry`.
pub inline fn occupied_fields(bits: u64, tops: u64, carry: u64) -> Occupied {
  claim if carry <= 1 { result == scan_fields(bits, tops, carry) } by bits
  claim result.carry <= 1

  lower_bits = bits & ~tops
  sum = lower_bits +% ~tops +% carry
  Occupied { tops: (sum | bits) & tops, carry: (lower_bits | (~tops & ~sum)) >> 63 }
}

// A set bit, or a carry into the word, is reported at the next top bit, or else is carried out.
pub proof fn finds_field(bits: u64, tops: u64, carry: u64, from: u8, top: u8) {
  require carry <= 1, from <= top <= 64, has_bit(bits, from) or (from == 0 and carry == 1)
  require every at in 0..64 {
    if from <= at < top { not has_bit(tops, at) }
  }

  spec found = occupied_fields(bits, tops, carry)
  claim if has_bit(tops, top) { has_bit(found.tops, top) } by bits
  claim if top == 64 { found.carry == 1 } by { carries_out(bits, tops, carry, from) }
}

proof fn carries_out(bits: u64, tops: u64, carry: u64, from: u8) {
  require carry <= 1, from < 64, tops >> from == 0
  require has_bit(bits, from) or (from == 0 and carry == 1)
  claim occupied_fields(bits, tops, carry).carry == 1 by { cases from }
}

// The same job, done a bit at a time.
spec fn scan_fields(bits: u64, tops: u64, carry: u64) -> Occupied {
  var found: u64 = 0, has_seen = carry == 1
  for at in 0..64 {
    if (bits >> at) & 1 == 1 { has_seen = true }
    if (tops >> at) & 1 == 1 {
      if has_seen { found |= u64(1) << at }
      has_seen = false
    }
  }

  Occupied { tops: found, carry: if has_seen { 1 } else { 0 } }
}
