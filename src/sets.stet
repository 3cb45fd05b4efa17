// Sets of bits, one after another, with `width` words for each.
import ./bits { bit, has, overlaps, share }

// Proofs read the sets from `rows`, and so needn't know where each one starts.
pub type Sets {
  pub readonly width: Size,
  pub readonly size: Size,
  pub readonly rows: ProofOnly<List<List<u64>>>,
  words: List<u64>,
} where width > 0
  claim @rows.size == @size and @words.size == @size * @width
  claim (every row in @rows { row.size == @width }) and are_in_turn(@rows, @words, @width)

pub fn Sets.all_empty(width: Size, size: Size) -> Sets {
  require width > 0
  claim result.width == width and result.size == size
  claim every row in result.rows {
    every word in row { word == 0 }
  }

  words = List.filled(size * width, u64(0))
  spec rows = range_list(0, size).map(_ => range_list(0, width).map(_ => u64(0)))

  Sets { width, size, rows: proof_only(rows), words }
}

pub inline fn Sets.set(self, at: Size) -> [u64] {
  require at < @size
  claim result == @rows[at]

  // Nothing is lost by wrapping, and a test for it would slow down every loop over the sets.
  @words[at *% @width..][..@width]
}

inline fn Sets.put(edit self, at: Size, word: Size, bits: u64) {
  require at < @size, word < @width
  claim @rows == (old @rows).with_item_at(at, (old @rows)[at].with_item_at(word, bits))

  @words[at *% @width +% word] = bits
  @rows = proof_only(@rows.with_item_at(at, @rows[at].with_item_at(word, bits)))
}

pub inline fn Sets.add(edit self, at: Size, member: Size) {
  claim @size == old @size and @width == old @width and at < @size and member < 64 * @width
  claim every other in 0..@size { other == at or @rows[other] == (old @rows)[other] }
  claim every each in 0..64 * @width {
    has(@rows[at], each) == (each == member or has((old @rows)[at], each))
  }

  @put(at, member >> 6, @set(at)[member >> 6] | bit(member))
}

// Removes the members of one set that aren't in `kept`.
pub inline fn Sets.keep_only(edit self, at: Size, kept: [u64]) {
  require at < @size, kept.size == @width
  claim @size == old @size and @width == old @width
  claim every other in 0..@size { other == at or @rows[other] == (old @rows)[other] }
  claim every each in 0..64 * @width {
    has(@rows[at], each) == (has(kept, each) and has((old @rows)[at], each))
  }

  for word, bits in kept {
    invariant every each in 0..@width {
      @rows[at][each]
        == if each < word { (old @rows)[at][each] & kept[each] } else { (old @rows)[at][each] }
    }

    @put(at, word, @set(at)[word] & bits)
  }
}

pub inline fn Sets.remove_everywhere(edit self, member: Size) {
  claim @size == old @size and @width == old @width
  claim every at, row in @rows { is_without(row, (old @rows)[at], member) }

  for at in 0..@size {
    invariant every done in 0..at { is_without(@rows[done], (old @rows)[done], member) }
    invariant every later in at..@size { @rows[later] == (old @rows)[later] }

    @put(at, member >> 6, @set(at)[member >> 6] & ~bit(member))
  }
}

pub spec fn is_without(set: [u64], whole: [u64], member: Int) -> Bool {
  set.size == whole.size
    and every each in 0..64 * set.size { has(set, each) == (each != member and has(whole, each)) }
}

inline fn Sets.truncate(edit self, size: Size) {
  require size <= @size
  claim @width == old @width and @rows == (old @rows)[..size]

  @words.truncate(size * @width)
  (@size, @rows) = (size, proof_only(@rows[..size]))
}

// Keeps the sets that share a member with `other`, or else those that don't.
pub fn Sets.retain(edit self, other: [u64], should_overlap: Bool) {
  claim @width == old @width
  claim every row in @rows { (old @rows).has(row) and share(row, other) == should_overlap }
  claim every row in old @rows {
    if share(row, other) == should_overlap { @rows.has(row) }
  }

  var kept: Size = 0
  for at in 0..@size {
    invariant kept <= at and @size == old @size and @width == old @width
    invariant every later in at..@size { @rows[later] == (old @rows)[later] }
    invariant every row in @rows[..kept] {
      (old @rows).has(row) and share(row, other) == should_overlap
    }

    invariant every row in (old @rows)[..at] {
      if share(row, other) == should_overlap { @rows[..kept].has(row) }
    }

    if overlaps(@set(at), other) != should_overlap { continue }
    spec before = @rows
    if kept < at { @copy_set(at, kept) }
    prove @rows[..kept + 1] == before[..kept] + [(old @rows)[at]]
    kept += 1
  }

  @truncate(kept)
}

inline fn Sets.copy_set(edit self, from: Size, to: Size) {
  require to <= from < @size
  claim @size == old @size and @width == old @width
  claim @rows == (old @rows).with_item_at(to, (old @rows)[from])

  for word in 0..@width {
    invariant every at in 0..@size { at == to or @rows[at] == (old @rows)[at] }
    invariant every each in 0..@width {
      @rows[to][each] == (old @rows)[if each < word { from } else { to }][each]
    }

    @put(to, word, @set(from)[word])
  }
}

pub fn Sets.empty_set(self) -> List<u64> {
  claim result.size == @width and every member in 0..64 * @width { not has(result, member) }

  List.filled(@width, u64(0))
}

spec fn are_in_turn(rows: [[u64]], words: [u64], width: Int) -> Bool {
  opaque
  width > 0
    and words.size == rows.size * width
    and every at in 0..rows.size { rows[at] == words[at * width..at * width + width] }
}
