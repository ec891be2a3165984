// A set of walls, as one bit for each.
//
// lib's BitSet does the same job, but proofs don't know what its counts give, and the proof that no
// corner is missed depends on one.
pub type Walls { words: List<u64> = [] }

spec fn has_bit(word: u64, bit: Int) -> Bool { 0 <= bit < 64 and (word >> bit) & 1 == 1 }

fn Walls.word(self, at: Size) -> u64 {
  if at < @words.size { @words[at] } else { 0 }
}

pub spec fn Walls.has(self, wall: Int) -> Bool {
  opaque
  0 <= wall and wall / 64 < @words.size and has_bit(@words[wall / 64], wall % 64)
}

pub fn Walls.new() -> Walls {
  claim every wall: Int { not result.has(wall) }

  Walls {}
}

pub fn Walls.add(edit self, wall: Size) {
  claim every other: Int { @has(other) == (other == wall or (old self).has(other)) }

  @words.grow_to(wall / 64 + 1, 0)
  @words[wall / 64] |= u64(1) << (wall % 64)
}

pub fn Walls.shared_with(self, other: Walls) -> Walls {
  claim every wall: Int { result.has(wall) == (@has(wall) and other.has(wall)) }

  Walls { words: List.filled_by(@words.size, at => @words[at] & other.word(at)) }
}

pub fn Walls.has_all(self, other: Walls) -> Bool {
  claim result == every wall: Int {
    if other.has(wall) { @has(wall) }
  }

  for at, word in other.words {
    invariant every wall in 0..64 * at {
      if other.has(wall) { @has(wall) }
    }

    missing = word & ~@word(at)
    if missing != 0 { return false }
  }

  true
}

pub spec fn Walls.shared_below(self, other: Walls, count: Int) -> Int {
  range_list(0, count).count(wall => @has(wall) and other.has(wall))
}

pub fn Walls.count_shared(self, other: Walls) -> Int {
  claim every count: Size { @shared_below(other, count) <= result }

  var total = 0
  for at, word in @words {
    invariant total == @shared_below(other, 64 * at)

    proof count_word(self, other, at, 64)
    total += (word & other.word(at)).count_ones()
  }

  prove every count: Size { @shared_below(other, count) <= total } by {
    none_beyond(self, other, count)
  }

  total
}

proof fn count_word(walls: Walls, other: Walls, at: Size, bits: Int) {
  require at < walls.words.size and 0 <= bits <= 64
  claim walls.shared_below(other, 64 * at + bits)
    == walls.shared_below(other, 64 * at)
      + range_list(0, bits).count(bit => has_bit(walls.words[at] & other.word(at), bit))

  if bits > 0 {
    count_word(walls, other, at, bits - 1)
    spec wall = 64 * at + bits - 1
    prove wall / 64 == at and wall % 64 == bits - 1
    prove (walls.has(wall) and other.has(wall))
      == has_bit(walls.words[at] & other.word(at), bits - 1)
  }
}

proof fn none_beyond(walls: Walls, other: Walls, count: Int) {
  claim walls.shared_below(other, count) <= walls.shared_below(other, 64 * walls.words.size)

  if count > 64 * walls.words.size { none_beyond(walls, other, count - 1) }
}
