// A list of words that takes only the room that its words need. The values that a loop saves mostly
// stay the same or go up in equal steps, and then they take none.
import ./steps { Steps }
import ./words { Word, note_count, unset }

// In a narrow column, the lowest codes are the notes, and the other negative ones are the window.
const lowest_code = -(1 << 31)
const lowest_in_window = lowest_code + note_count

// A column is scattered once it would have more than this many positions for each write.
const max_spread = 16

// A column may turn regular after a ragged start, so it's tried in steps again whenever it has
// doubled, from this size on.
const retry_size = 1 << 16

// Holds small numbers, notes, and a window of other words that ends at `window_end`. That's enough
// for the cells of one node, or for negative numbers.
data Narrow { codes: List<i32> = [], window_end: Word = unset }

type Layout = steps(Steps) | narrow(Narrow) | wide(List<Word>) | scattered(Box<Map<u32, Word>>)

pub type Column {
  pub readonly size: u32 = 0,
  writes: u32 = 0,
  layout: Layout = :steps(Steps.new()),
}

pub fn Column.new() -> Column { Column {} }

// A position that was never set has `unset`.
pub inline fn Column.get(self, at: u32) -> Word {
  if at >= @size { return unset }
  if @layout is :narrow(narrow) { return narrow.decode(narrow.codes[at]) }
  if @layout is :steps(steps) { return steps.get(at) }
  @get_large(at)
}

pub inline fn Column.push(edit self, word: Word) { @set(@size, word) }

pub inline fn Column.set(edit self, at: u32, word: Word) {
  @writes += u32(@writes <= @size)  // More writes than that can't be to new positions.
  if edit @layout is :narrow(narrow) {
    if at <= @size and at % retry_size != 0 and narrow.encode(word) is some(code) {
      if at < @size {
        narrow.codes[at] = code
      } else {
        narrow.codes.push(code)
        @size += 1
      }

      return
    }
  } else if edit @layout is :steps(steps) {
    if at == @size and steps.go_on(at, word) {
      @size += 1
      return
    }
  }

  @set_slowly(at, word)
}

// Adds words that go on from the last one in equal steps.
pub fn Column.extend_by(edit self, step: Int, count: u32) {
  var word = @get(@size - 1)
  for left in reverse 1..=count {
    if edit @layout is :steps(steps) {
      if steps.go_on_by(@size, step, left) {
        @size += left
        @writes += left
        return
      }
    }

    word += step
    @push(word)
  }
}

// Reads the word at each position, less `offset`.
pub fn Column.get_all(self, positions: [u32], offset: u32, edit found: [Word]) {
  require found.size == positions.size

  if @size == 0 { return found.fill(unset) }
  match @layout {
    :narrow(narrow) => {
      codes = narrow.codes[..]
      for index, at in positions {
        found[index] = if codes.get(Int(at) - offset) is some(code) {
          narrow.decode(code)
        } else {
          unset
        }
      }
    }
    :steps(steps) => for index, at in positions {
      found[index] = if at - offset < @size { steps.get(at - offset) } else { unset }
    }
    else => for index, at in positions { found[index] = @get(at - offset) }
  }
}

// Sets each position to its word, if that's one to keep.
pub inline fn Column.set_all(edit self, positions: [u32], all: [Word], keeps: fn(Word) -> Bool) {
  require all.size == positions.size

  var bits = 0, last = u32(0)
  for index, word in all { (bits, last) = (bits | word, max(last, positions[index])) }
  is_plain = 0 <= bits < 1 << 31 and last < max_spread * Int(@writes)
  if is_plain and all.all(word => keeps(word)) {
    if edit @layout is :narrow(narrow) {
      narrow.codes.grow_to(Int(last) + 1, i32(lowest_code))
      edit codes = narrow.codes[..]
      for index, word in all { codes[positions[index]] = i32(word) }
      @size = max(@size, last + 1)
      @writes += u32(all.size)
      return
    }
  }

  for index, word in all {
    if keeps(word) { @set(positions[index], word) }
  }
}

// Reads the words from `start` on, in a column whose words are all from 0 to 2^31.
pub fn Column.read_small(self, start: u32, edit found: [u32]) {
  if @counts_from() is some(first) {
    for index in 0..found.size { found[index] = u32(first + start + index) }
  } else {
    for index in 0..found.size { found[index] = u32(@get(start + u32(index))) }
  }
}

// If each word is one more than the one before, this is the first. It may miss a column that was
// written out of order.
pub fn Column.counts_from(self) -> Word? {
  :steps(steps) = @layout else return none
  steps.counts_from(@size)
}

// Makes something of each word, in a column whose words are all from 0 to 2^31.
pub inline fn Column.map_small<T>(self, make: fn(u32) -> T) -> List<T> {
  if @layout is :narrow(narrow) { return narrow.codes.map(code => make(u32(code))) }
  if @counts_from() is some(first) and 0 <= first <= (1 << 31) - Int(@size) {
    return List.filled_by(@size, at => make(u32(first + at)))
  }

  List.filled_by(@size, at => make(u32(@get(u32(at)))))
}

fn Column.get_large(self, at: u32) -> Word {
  match @layout {
    :wide(all) => all[at]
    :scattered(map) => map.value.get(at) else unset
    :steps(_) | :narrow(_) => panic("get reads these itself")
  }
}

fn Column.set_slowly(edit self, at: u32, word: Word) {
  size = max(@size, at + 1)
  room = max_spread * (Int(@writes) + 4)
  if @layout is :scattered(_) {
    if 2 * Int(size) <= room { @make_dense() }
  } else if size > room {
    @scatter()
  } else if at == @size and at >= retry_size and at.is_power_of_two() and @layout is not :steps(_) {
    if Steps.of(@size, earlier => @get(earlier)) is some(steps) { @layout = :steps(steps) }
  }

  if edit @layout is :steps(steps) {
    if not steps.put(@size, at, word) { @make_dense() }
  }

  @layout.put(at, word)
  @size = size
}

fn Column.make_dense(edit self) {
  var dense: Layout = :narrow(Narrow { codes: List.filled(@size, i32(lowest_code)) })
  for at in 0..@size { dense.put(at, @get(at)) }
  @layout = dense
}

fn Column.scatter(edit self) {
  var map = Map<u32, Word>()
  for at in 0..@size {
    if @get(at) != unset { map[at] = @get(at) }
  }

  @layout = :scattered(Box.of(map))
}

// Stores a word in any layout but `steps`.
inline fn Layout.put(edit self, at: u32, word: Word) {
  if edit self is :narrow(narrow) {
    if narrow.window_end == unset and narrow.encode(word) is none {
      narrow.window_end = word + (1 << 30)
    }

    if narrow.encode(word) is some(code) {
      narrow.codes.grow_to(Int(at) + 1, i32(lowest_code))
      narrow.codes[at] = code
      return
    }

    self = :wide(narrow.codes.map(code => narrow.decode(code)))
  }

  if edit self is :wide(all) {
    all.grow_to(Int(at) + 1, unset)
    all[at] = word
  } else if edit self is :scattered(map) {
    map.value[at] = word
  }
}

inline fn Narrow.encode(self, word: Word) -> i32? {
  if 0 <= word < 1 << 31 { return i32(word) }
  if word < unset + note_count { return i32(word - unset + lowest_code) }
  if lowest_in_window <= word - @window_end < 0 { i32(word - @window_end) } else { none }
}

inline fn Narrow.decode(self, code: i32) -> Word {
  if code >= 0 { return code }
  if code < lowest_in_window { unset + (Int(code) - lowest_code) } else { @window_end + code }
}
