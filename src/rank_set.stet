// A set of tasks' ranks, as a bit for each.

pub type RankSet { words: List<u64> }

spec fn has_bit(word: u64, bit: Int) -> Bool { 0 <= bit < 64 and (word >> bit) & 1 == 1 }

pub spec fn RankSet.has(self, rank: Int) -> Bool {
  0 <= rank < @words.size * 64 and has_bit(@words[rank / 64], rank % 64)
}

// Makes an empty set, with room for the ranks below `count`.
pub fn RankSet.new(count: Size) -> RankSet {
  claim every rank: Size { not result.has(rank) }

  RankSet { words: List.filled(count.ceil_div(64), u64(0)) }
}

pub fn RankSet.add(edit self, rank: Size) {
  claim every other: Size { @has(other) == (other == rank or (old self).has(other)) }

  @words[rank / 64] |= u64(1) << (rank % 64)
}

pub fn RankSet.remove(edit self, rank: Size) {
  claim every other: Size { @has(other) == (other != rank and (old self).has(other)) }

  @words[rank / 64] &= ~(u64(1) << (rank % 64))
}

pub fn RankSet.lowest(self) -> Size? {
  claim if result is some(rank) {
    @has(rank) and every other in 0..rank { not @has(other) }
  } else {
    every other: Size { not @has(other) }
  }

  word = try @words.find_where(bits => bits != 0)
  word * 64 + @words[word].trailing_zeros()
}
