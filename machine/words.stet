// Every value at run time is one word, whose meaning follows from the type of its place. The words
// below the smallest number stand for values that aren't known yet.
import ./numbers { Number, max_number }

must not panic

pub type Word = Int

// The lowest few words aren't values, but notes that say why there's none. This is the first.
pub const unset: Word = -(1 << 62)
pub const note_count = 8

// The lines of a program are numbered from 0, and so are the nodes of its tree.
pub type LineNumber = u32
pub type NodeId = u32

// MemoryLimit keeps a node's rows below this.
const row_limit = 1 << 29
const lowest_pending = unset + note_count

pub type RowNumber = u32 where it < row_limit

// One time that a run reached a node and couldn't finish it, and later the value that it came to.
pub data Cell { node: NodeId, row: RowNumber }

pub fn pending(cell: Cell) -> Word {
  claim cell_of(result) == cell
  claim not is_known(result) and not is_note(result)

  lowest_pending + Int(cell.node) * row_limit + Int(cell.row)
}

pub fn cell_of(word: Word) -> Cell? {
  claim if Number.of(word) is not none { result is none }

  if not lowest_pending <= word < lowest_pending + (1 << 32) * row_limit { return none }
  position = word - lowest_pending
  Cell { node: u32(position / row_limit), row: RowNumber(position % row_limit) }
}

pub fn is_known(word: Word) -> Bool { word >= -max_number }

// Whether a word is known or pending, or a note.
pub spec fn is_value(word: Int) -> Bool {
  -max_number <= word <= max_number or unset <= word < lowest_pending + (1 << 32) * row_limit
}

pub fn is_note(word: Word) -> Bool { word < lowest_pending }

// Returns none if either is pending. Those words are so low that one test of the sum finds them.
pub fn add(a: Word, b: Word) -> Number? {
  claim if Number.of(a) is some(x) and Number.of(b) is some(y) { result == numbers.add(x, y) }

  claim if cell_of(min(a, b)) is not none and max(a, b) <= max_number { result is none }

  Number.of(try a.checked_add(b))
}
