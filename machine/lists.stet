// The lists of a run. A list's word is the position of its first pair.

import ./words { Word }

// Above this a list is one of the small pairs, and below it one of the large ones.
pub const empty_list: Word = 0

// What any pair counts for against the memory limit, which is the size of a large one.
pub const pair_bytes = 16

// Either half may be pending, so a list can be used before all of it is known.
pub data Pair { first: Word, rest: Word }

data SmallPair { first: i32, rest: i32 }

pub type Lists { small_pairs: List<SmallPair> = [], large_pairs: List<Pair> = [] }

pub fn Lists.new() -> Lists { Lists {} }

pub fn Lists.bytes(self) -> Int { pair_bytes * (@small_pairs.size + @large_pairs.size) }

pub inline fn Lists.pair(self, list: Word) -> Pair? {
  if list > empty_list {
    small = @small_pairs[list - 1]
    return Pair { first: small.first, rest: small.rest }
  }

  if list == empty_list { none } else { @large_pairs[-1 - list] }
}

pub inline fn Lists.prepend(edit self, first: Word, rest: Word) -> Word {
  claim @pair(result) == Pair { first, rest }

  // A list that a visit saved stays as it was.
  claim every list in -(old @large_pairs.size)..=old @small_pairs.size {
    @pair(list) == (old self).pair(list)
  }

  if i32.of(first) is some(small_first) and i32.of(rest) is some(small_rest) {
    @small_pairs.push(SmallPair { first: small_first, rest: small_rest })
    return @small_pairs.size
  }

  @large_pairs.push(Pair { first, rest })
  -@large_pairs.size
}

// Adds an item after the last pair of a list that's still being made, which nothing else can see
// yet. Returns the new last pair.
pub fn Lists.append(edit self, last: Word, item: Word) -> Word {
  @large_pairs.push(Pair { first: item, rest: empty_list })
  if last != empty_list { @large_pairs[-1 - last].rest = -@large_pairs.size }
  -@large_pairs.size
}
