// Sorts a column that's mostly in order already, with few comparisons, since each can be slow.
import ./column { Column }

// Returns none if the words are in order already. The first `checked` are taken to be.
pub fn reordered(column: Column, checked: u32, before: fn(u32, u32) -> Bool) -> Column? {
  spec words = column.small_words()
  spec can_sort = is_strict_weak_order(words, before)
    and checked <= column.size
    and words[..checked].sorted(before)

  claim if result is some(sorted) { is_permutation(sorted.small_words(), words) }
  claim if can_sort { (result else column).small_words().sorted(before) }

  in_order = count_in_order(column, checked, before)
  prove if can_sort { words[..in_order].sorted(before) } by {
    stays_sorted(words, checked, in_order, before)
  }

  if in_order == column.size { return none }

  var all = column.map_small(word => word)
  prove all == words
  all[in_order..].sort_with(before)
  (head, tail) = (all[..in_order], all[in_order..])
  prove is_permutation(head + tail, words)
  prove is_permutation(tail + head, words)
  prove if can_sort { is_strict_weak_order(head + tail, before) }
  prove if can_sort { is_strict_weak_order(tail + head, before) }
  if tail.size > head.size { merged(tail, head, before) } else { merged(head, tail, before) }
}

fn count_in_order(column: Column, checked: u32, before: fn(u32, u32) -> Bool) -> u32 {
  spec words = column.small_words()

  claim result <= column.size
  claim every at in max(checked, 1)..result { before(words[at - 1], words[at]) }

  if checked >= column.size { return column.size }
  start = max(checked, 1)
  var last = u32(column.get(start - 1))
  for index in start..column.size {
    invariant last == words[index - 1]

    next = u32(column.get(index))
    if not before(last, next) { return index }

    last = next
  }

  column.size
}

fn merged(longer: [u32], shorter: [u32], before: fn(u32, u32) -> Bool) -> Column {
  spec are_sorted = is_strict_weak_order(longer + shorter, before)
    and longer.sorted(before)
    and shorter.sorted(before)

  claim is_permutation(result.small_words(), longer + shorter)
  claim if are_sorted { result.small_words().sorted(before) }

  var all = Column.new(), taken = 0
  for index, placed in shorter {
    invariant 0 <= taken <= longer.size
    invariant is_permutation(all.small_words(), longer[..taken] + shorter[..index])
    invariant if are_sorted {
      (all.small_words() + longer[taken..]).sorted(before)
        and (all.small_words() + shorter[index..]).sorted(before)
    }

    end = find_place(longer, taken, placed, before)
    prove if are_sorted { is_split(longer, placed, before) } by {
      splits(longer, shorter, index, before)
    }

    push_all(edit all, longer[taken..end])
    all.push(placed)
    taken = end
  }

  push_all(edit all, longer[taken..])
  all
}

// Searches from `start` on in strides that double, since the place is mostly near.
inline fn find_place(words: [u32], start: Int, placed: u32, before: fn(u32, u32) -> Bool) -> Int {
  proved require 0 <= start <= words.size
  claim start <= result <= words.size
  claim result == start or before(words[result - 1], placed)
  claim result == words.size or not before(words[result], placed)

  var low = start, high = start
  while high < words.size and before(words[high], placed) {
    invariant start <= low <= min(high, words.size)
    invariant low == start or before(words[low - 1], placed)

    (low, high) = (high + 1, high + (high - start) + 1)
  }

  unsure = min(high, words.size) - low
  low + unsure.partition_point(offset => before(words[low + offset], placed))
}

inline fn push_all(edit column: Column, words: [u32]) {
  claim column.small_words() == (old column).small_words() + words

  for index, word in words {
    invariant column.small_words() == (old column).small_words() + words[..index]

    column.push(word)
  }
}

// Whether the words that go before `placed` are all at the start, and it goes before none of them.
spec fn is_split(words: [u32], placed: u32, before: fn(u32, u32) -> Bool) -> Bool {
  every at, word in words {
    if before(word, placed) {
      every earlier in 0..=at {
        before(words[earlier], placed) and not before(placed, words[earlier])
      }
    }
  }
}

proof fn splits(longer: [u32], shorter: [u32], index: Int, before: fn(u32, u32) -> Bool) {
  require 0 <= index < shorter.size
  require is_strict_weak_order(longer + shorter, before), longer.sorted(before)
  claim is_split(longer, shorter[index], before)
}

// Words that are in order stay so while each next one comes after its neighbor.
proof fn stays_sorted(words: [u32], checked: Int, end: Int, before: fn(u32, u32) -> Bool) {
  require 0 <= checked <= words.size, 0 <= end <= words.size
  require is_strict_weak_order(words, before), words[..checked].sorted(before)
  require every at in max(checked, 1)..end { before(words[at - 1], words[at]) }
  claim words[..end].sorted(before)
  decreases end

  if end > max(checked, 1) { stays_sorted(words, checked, end - 1, before) }
}
