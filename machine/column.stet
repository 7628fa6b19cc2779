// A list of words that takes only the room that its words need. The values that a loop saves mostly
// stay the same or go up in equal steps, and then they take none.
import ./steps { Steps }
import ./words { Word, note_count, unset }

// In a narrow column, the lowest codes are the notes, and the other negative ones are the window.
const lowest_code = -(1 << 31)
const lowest_in_window = lowest_code + note_count

// A column is scattered once it would have more than this many positions for each write.
const max_spread = 16

// What a map takes for each word, with its spare room.
const scattered_bytes = 48

// A column may turn regular after a ragged start, so it's tried in steps again whenever it has
// doubled, from this size on.
const retry_size = 1 << 16

// Holds small numbers, notes, and a window of other words that ends at `window_end`. That's enough
// for the cells of one node, or for negative numbers.
data Narrow { codes: List<i32> = [], window_end: Word = unset }

type Layout = steps(Steps) | narrow(Narrow) | wide(List<Word>) | scattered(Box<Map<u32, Word>>)

pub type Column {
  pub readonly size: u32 = 0,
  writes: u32 = 0,
  layout: Layout = :steps(Steps.new()),
}
  claim @layout.is_readable(@size)
  claim if @layout is :steps(steps) { steps.ends_at(@size) }

pub fn Column.new() -> Column { Column {} }

// About how much room its words take, with the gaps between them.
pub fn Column.bytes(self) -> Int {
  match @layout {
    :steps(_) => 0
    :narrow(_) => 4 * Int(@size)
    :wide(_) => 8 * Int(@size)
    :scattered(map) => scattered_bytes * map.value.size
  }
}

pub spec fn Column.word_at(self, at: Int) -> Int {
  opaque

  if 0 <= at < @size { @layout.word_at(at) } else { unset }
}

// The words of a column that holds the numbers of rows.
pub spec fn Column.small_words(self) -> [u32] {
  opaque

  claim result.size == @size
  claim every at, word in result { word == (u32.of(@word_at(at)) else 0) }

  range_list(0, @size).map(at => u32.of(@word_at(at)) else 0)
}

// Whether it's the earlier column with this one word set.
spec fn Column.is_set(self, before: Column, at: u32, word: Word) -> Bool {
  @size == max(before.size, at + 1) and every other in 0..@size {
    @word_at(other) == if other == at { word } else { before.word_at(other) }
  }
}

// A position that was never set has `unset`.
pub inline fn Column.get(self, at: u32) -> Word {
  claim result == @word_at(at)

  if at >= @size { unset } else { @layout.get(at) }
}

pub inline fn Column.push(edit self, word: Word) {
  claim if u32.of(word) is some(small) { @small_words() == (old self).small_words() + [small] }

  @set(@size, word)
}

pub inline fn Column.set(edit self, at: u32, word: Word) {
  claim @is_set(old self, at, word)

  @writes += u32(@writes <= @size)  // More writes than that can't be to new positions.
  if edit @layout is :narrow(narrow) {
    if at <= @size and at % retry_size != 0 and narrow.encode(word) is some(code) {
      if at < @size {
        narrow.codes[at] = code
      } else {
        narrow.codes.push(code)
        @size += 1
      }

      return
    }
  } else if edit @layout is :steps(steps) {
    if at == @size and steps.go_on(at, word) {
      @size += 1
      return
    }
  }

  @set_slowly(at, word)
}

// Adds words that go on from the last one in equal steps.
pub fn Column.extend_by(edit self, step: Int, count: u32) {
  claim @size == old @size + count and @goes_on_from(old self, step)

  var word = @get(@size - 1)
  for left in reverse 1..=count {
    invariant @size == old @size + count - left and @goes_on_from(old self, step)
    invariant word == @word_at(@size - 1)

    if edit @layout is :steps(steps) {
      if steps.go_on_by(@size, step, left) {
        @size += left
        @writes += left
        return
      }
    }

    word += step
    @push(word)
  }
}

spec fn Column.goes_on_from(self, before: Column, step: Int) -> Bool {
  every at in 0..@size {
    @word_at(at) == if at < before.size { before.word_at(at) } else { @word_at(at - 1) + step }
  }
}

// Reads the word at each position, less `offset`.
pub fn Column.get_all(self, positions: [u32], offset: u32, edit found: [Word]) {
  require found.size == positions.size
  claim every index, at in positions { found[index] == @word_at(at - offset) }

  if @size == 0 { return found.fill(unset) }
  match @layout {
    :narrow(narrow) => {
      codes = narrow.codes[..]
      for index, at in positions {
        found[index] = if codes.get(Int(at) - offset) is some(code) {
          narrow.decode(code)
        } else {
          unset
        }
      }
    }
    :steps(steps) => for index, at in positions {
      found[index] = if at - offset < @size { steps.get(at - offset) } else { unset }
    }
    else => for index, at in positions { found[index] = @get(at - offset) }
  }
}

// Sets each position to its word, if that's one to keep.
pub inline fn Column.set_all(edit self, positions: [u32], all: [Word], keeps: fn(Word) -> Bool) {
  require all.size == positions.size
  claim every at: u32 {
    @word_at(at) == (last_write(positions, all, keeps, all.size, at) else (old self).word_at(at))
  }

  var bits = 0, last = u32(0)
  for index, word in all {
    invariant every done in 0..index { positions[done] <= last and (bits < 0 or all[done] >= 0) }

    (bits, last) = (bits | word, max(last, positions[index]))
  }

  is_plain = 0 <= bits < 1 << 31 and last < max_spread * Int(@writes)
  if is_plain and all.all(word => keeps(word)) {
    if edit @layout is :narrow(narrow) {
      narrow.codes.grow_to(Int(last) + 1, i32(lowest_code))
      edit codes = narrow.codes[..]
      for index, word in all {
        invariant codes.size == max(old @size, last + 1)

        codes[positions[index]] = i32(word)
      }

      @size = max(@size, last + 1)
      @writes += u32(all.size)
      return
    }
  }

  for index, word in all {
    invariant every at: u32 {
      @word_at(at) == (last_write(positions, all, keeps, index, at) else (old self).word_at(at))
    }

    if keeps(word) { @set(positions[index], word) }
  }
}

// The last word for this position that's kept, among the first `count`.
spec fn last_write(
  positions: [u32],
  all: [Word],
  keeps: fn(Word) -> Bool,
  count: Int,
  at: Int,
) -> Word? {
  claim if result is not none {
    any index in 0..count { positions[index] == at }
  }

  if not 0 < count <= min(positions.size, all.size) { return none }
  if positions[count - 1] == at and keeps(all[count - 1]) { return all[count - 1] }
  last_write(positions, all, keeps, count - 1, at)
}

// Reads the words from `start` on, in a column whose words are all from 0 to 2^31.
pub fn Column.read_small(self, start: u32, edit found: [u32]) {
  require start + found.size <= @size
  claim every index, word in found { word == @word_at(start + index) }

  if @counts_from() is some(first) {
    for index in 0..found.size { found[index] = u32(first + start + index) }
  } else {
    for index in 0..found.size { found[index] = u32(@get(start + u32(index))) }
  }
}

// If each word is one more than the one before, this is the first. It may miss a column that was
// written out of order.
pub fn Column.counts_from(self) -> Word? {
  claim if result is some(first) {
    every at in 0..@size { @word_at(at) == first + at }
  }

  :steps(steps) = @layout else return none
  steps.counts_from(@size)
}

// Makes something of each word, in a column whose words are all from 0 to 2^31.
pub inline fn Column.map_small<T>(self, make: fn(u32) -> T) -> List<T> {
  claim result.size == @size
  claim every at, made in result {
    u32.of(@word_at(at)) is some(word) and identical(made, make(word))
  }

  if @layout is :narrow(narrow) { return narrow.codes.map(code => make(u32(code))) }
  if @counts_from() is some(first) and 0 <= first <= (1 << 31) - Int(@size) {
    return List.filled_by(@size, at => make(u32(first + at)))
  }

  List.filled_by(@size, at => make(u32(@get(u32(at)))))
}

fn Column.set_slowly(edit self, at: u32, word: Word) {
  claim @is_set(old self, at, word)

  size = max(@size, at + 1)
  room = max_spread * (Int(@writes) + 4)
  if @layout is :scattered(_) {
    if 2 * Int(size) <= room { @layout.make_dense(@size) }
  } else if size > room {
    @layout.scatter(@size)
  } else if at == @size and at >= retry_size and at.is_power_of_two() and @layout is not :steps(_) {
    if Steps.of(@size, earlier => @get(earlier)) is some(steps) { @layout = :steps(steps) }
  }

  if edit @layout is :steps(steps) {
    if not steps.put(@size, at, word) { @layout.make_dense(@size) }
  }

  @layout.put(at, word, proof_only(@size))
  @size = size
}

inline fn Layout.get(self, at: u32) -> Word {
  claim result == @word_at(at)

  if self is :narrow(narrow) { return narrow.decode(narrow.codes[at]) }
  if self is :steps(steps) { return steps.get(at) }
  @get_large(at)
}

fn Layout.get_large(self, at: u32) -> Word {
  match self {
    :wide(all) => all[at]
    :scattered(map) => map.value.get(at) else unset
    :steps(_) | :narrow(_) => panic("get reads these itself")
  }
}

fn Layout.make_dense(edit self, size: u32) {
  claim self is not :steps(_) and @is_copy(old self, size)

  var dense: Layout = :narrow(Narrow { codes: List.filled(size, i32(lowest_code)) })
  for at in 0..size { dense.put(at, @get(at), proof_only(size)) }

  self = dense
}

fn Layout.scatter(edit self, size: u32) {
  claim self is not :steps(_) and @is_copy(old self, size)

  var map = Map<u32, Word>()
  for at in 0..size {
    if @get(at) != unset { map[at] = @get(at) }
  }

  self = :scattered(Box.of(map))
}

// Stores a word in any layout but `steps`.
inline fn Layout.put(edit self, at: u32, word: Word, size: ProofOnly<u32>) {
  proved require @is_readable(size)
  claim @is_readable(max(size, at + 1))
  claim if old self is :steps(_) { identical(self, old self) } else { self is not :steps(_) }
  claim self is :steps(_) or every other: u32 {
    @word_at(other) == if other == at { word } else { (old self).word_at(other) }
  }

  if edit self is :narrow(narrow) {
    if narrow.window_end == unset and narrow.encode(word) is none {
      narrow.window_end = word + (1 << 30)
    }

    if narrow.encode(word) is some(code) {
      narrow.codes.grow_to(Int(at) + 1, i32(lowest_code))
      narrow.codes[at] = code
      return
    }

    self = :wide(narrow.codes.map(code => narrow.decode(code)))
  }

  if edit self is :wide(all) {
    all.grow_to(Int(at) + 1, unset)
    all[at] = word
  } else if edit self is :scattered(map) {
    map.value[at] = word
  }
}

inline fn Narrow.encode(self, word: Word) -> i32? {
  if 0 <= word < 1 << 31 { return i32(word) }
  if word < unset + note_count { return i32(word - unset + lowest_code) }
  if lowest_in_window <= word - @window_end < 0 { i32(word - @window_end) } else { none }
}

inline fn Narrow.decode(self, code: i32) -> Word {
  if code >= 0 { return code }
  if code < lowest_in_window { unset + (Int(code) - lowest_code) } else { @window_end + code }
}

spec fn Layout.word_at(self, at: Int) -> Int {
  match self {
    :steps(steps) => steps.word_at(at)
    :narrow(narrow) => decoded(narrow.codes.get(at) else i32(lowest_code), narrow.window_end)
    :wide(all) => all.get(at) else unset
    :scattered(map) => if u32.of(at) is some(key) { map.value.get(key) else unset } else { unset }
  }
}

spec fn Layout.is_readable(self, size: Int) -> Bool {
  match self {
    :steps(_) => true
    :narrow(narrow) => {
      narrow.codes.size == size and every code in narrow.codes { is_code(code, narrow.window_end) }
    }
    :wide(all) => all.size == size
    :scattered(map) => every at, _ in map.value { at < size }
  }
}

spec fn Layout.is_copy(self, other: Layout, size: Int) -> Bool {
  @is_readable(size) and every at in 0..size { @word_at(at) == other.word_at(at) }
}

// No code is in the window until that's been placed.
spec fn is_code(code: Int, window_end: Int) -> Bool {
  window_end != unset or not lowest_in_window <= code < 0
}

spec fn decoded(code: Int, window_end: Int) -> Int {
  if code >= 0 { return code }
  if code < lowest_in_window { unset + code - lowest_code } else { window_end + code }
}
