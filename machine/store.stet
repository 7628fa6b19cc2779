// The lists of a run. A word of a list's type is a position here. Nothing is ever freed, since any
// saved variable may refer to it.
import ./words { Word }

pub const empty_list: Word = 0

// Either half may be pending, so a list can be used before all of it is known.
pub data Pair { first: Word, rest: Word }

pub type Store { pairs: List<Pair> = [] }

pub fn Store.new() -> Store { Store {} }

pub fn Store.pair(self, list: Word) -> Pair? {
  if list == empty_list { none } else { @pairs[list - 1] }
}

pub fn Store.prepend(edit self, first: Word, rest: Word) -> Word {
  @pairs.push(Pair { first, rest })
  @pairs.size
}

// Adds an item after the last pair of a list that's still being made, which nothing else can see
// yet. Returns the new last pair.
pub fn Store.append(edit self, last: Word, item: Word) -> Word {
  added = @prepend(item, empty_list)
  if last != empty_list { @pairs[last - 1].rest = added }
  added
}
