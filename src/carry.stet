// Tests every field in a word with one addition. A field is a run of bits, and `tops` has the
// highest bit of each. Fields have no padding, and one may run on into the next word.

// `tops` has the top bit of each field that has a bit set. `carry` is 1 if the field that runs on
// into the next word has had a bit set so far, and otherwise 0.
pub data Occupied { tops: u64, carry: u64 }

// Below its top bit, each field has all ones added to it. That carries into the top bit just if one
// of the lower bits was set, and it can't go any further. For a field that crosses words, it's the
// same addition carried on, so pass in the last word's `carry`.
pub inline fn occupied_fields(bits: u64, tops: u64, carry: u64) -> Occupied {
  claim if carry <= 1 { result == scan_fields(bits, tops, carry) } by bits

  lower_bits = bits & ~tops
  sum = lower_bits +% ~tops +% carry
  Occupied { tops: (sum | bits) & tops, carry: (lower_bits | (~tops & ~sum)) >> 63 }
}

// The same job, done a bit at a time.
spec fn scan_fields(bits: u64, tops: u64, carry: u64) -> Occupied {
  var found: u64 = 0, has_seen = carry == 1
  for at in 0..64 {
    if (bits >> at) & 1 == 1 { has_seen = true }
    if (tops >> at) & 1 == 1 {
      if has_seen { found |= u64(1) << at }
      has_seen = false
    }
  }

  Occupied { tops: found, carry: if has_seen { 1 } else { 0 } }
}
