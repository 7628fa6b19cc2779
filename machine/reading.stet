// Reads the cells that an editor may hold. Such a cell is part of the run, or a copy that was kept
// from an earlier one (keeping.stet), or has lost its meaning since it was read.
//
// Work goes missing in two ways, and each has its own words:
//
//   Cause              The line is   A value that's missing is   It's viewed as   And written as
//   the memory fills   given up      `lost`                      :abandoned       (out of memory)
//   an edit            dropped       `gone`                      :gone            (gone)
//
// A given-up line isn't run until it's tried again, and its own result is viewed as :abandoned too.
// But values of any line can be lost, since making room starts the whole run over. A dropped line
// is one that an edit has touched. Unless it was removed, it's run again in new cells.
part of graph

// A reader goes through this many cells that were filled with a variable and haven't been resumed,
// and takes the next to be running. In a paused loop each may lead to the one before.
const max_read_ahead = 8

// A copy's cell has this in place of a node, and its row is its position among the copies.
const copy_node: NodeId = u32.max_value()

// The first two copies stand for missing values.
pub const lost = Cell { node: copy_node, row: 0 }
pub const gone = Cell { node: copy_node, row: 1 }

// What can be seen of a cell that has no value.
pub type Work =
  | visit(HoleId)
  | waiting(Operator)
  | stuck(Operator)
  | branch
  | running
  | abandoned
  | gone

fn is_copy(cell: Cell) -> Bool { cell.node == copy_node }

fn copy_at(position: Int) -> Cell { Cell { node: copy_node, row: RowNumber(position) } }

// A visit's cell without its node, which the hole gives. For a cell of this run, it's just the row.
// An editor lists millions of visits, and that's much slower if each holds more than a number.
pub type PackedCell = u32

// No row is this high, so copies are numbered from here.
const first_packed_copy: u32 = 1 << 31

pub fn pack(cell: Cell) -> PackedCell {
  if is_copy(cell) { first_packed_copy + cell.row } else { u32(cell.row) }
}

pub fn unpack(packed: PackedCell, node: NodeId) -> Cell {
  if packed < first_packed_copy { return Cell { node, row: RowNumber(packed) } }
  copy_at(packed - first_packed_copy)
}

// What a copy's cell stands for, or none for a cell of this run.
inline fn Graph.copy_of(self, cell: Cell) -> read Duplicate? {
  if is_copy(cell) { @kept.copies[cell.row] } else { none }
}

// Goes further than `follow`, through chosen sides and filled-in variables, since a reader may hold
// a cell whose value is only passed on to its parent. It doesn't notice that a cell was dropped.
pub fn Graph.follow_ahead(self, tree: Tree, word: Word) -> Word {
  var current = word, leaves = 0
  while cell_of(current) is some(cell) and not is_copy(cell) {
    result = @result(cell)
    node = tree.node(cell.node)
    if not is_note(result) {
      current = result
    } else if result == chose_yes or result == chose_no {
      current = pending(chosen_side(cell, node, result))
    } else if node.status == :leaf and leaves < max_read_ahead {
      current = @part_value(tree, cell)
      leaves += 1
    } else {
      break
    }
  }

  current
}

// A cell's work as the last run left it, so a hole that has been filled since is still a visit.
// Takes a cell that `follow_ahead` stopped at.
pub fn Graph.recorded_work(self, tree: Tree, cell: Cell) -> Work {
  if @copy_of(cell) is some(copied) { return copied.work }
  note = @result(cell)
  if note == given_up { return :abandoned }
  if note != stuck and (note != unset or @nodes[cell.node].is_starting) { return :running }
  operator: Operator = match tree.node(cell.node).content.kind {
    :hole(hole) => return :visit(hole)
    :unary(unary) => :unary(unary)
    :binary(binary) => :binary(binary)
    :branch | :split | :repeat | :for_each => return :branch
    :constant(_) | :local(_) | :line(_) | :call(_) | :list | :prepend | :let => return :running
  }

  if note == stuck { :stuck(operator) } else { :waiting(operator) }
}

// One of a cell's operands, which a reader still has to follow.
pub inline fn Graph.recorded_operand(self, tree: Tree, cell: Cell, index: u32) -> Word {
  if @copy_of(cell) is some(copied) { copied.parts[index] } else { @operand(tree, cell, index) }
}

pub inline fn Graph.local_at(self, visit: Cell, slot: u32) -> Word {
  if @copy_of(visit) is some(copied) { copied.parts[slot] } else { @rows.saved(visit, slot) }
}

pub inline fn Graph.node_of(self, cell: Cell) -> NodeId {
  if @copy_of(cell) is some(copied) { copied.node } else { cell.node }
}

pub fn Graph.line_of(self, cell: Cell) -> LineNumber {
  if @copy_of(cell) is some(copied) { copied.line } else { @rows.line_of(cell) }
}

// How far down the program the cell's line is.
pub fn Graph.position_of(self, tree: Tree, cell: Cell) -> u32 {
  tree.order.position(@line_of(cell))
}

// Whether the word is pending on a cell of a line that has been dropped since.
pub inline fn Graph.is_dropped(self, word: Word) -> Bool {
  cell = cell_of(word) else return false
  if @copy_of(cell) is some(copied) { copied.work is :gone } else { @rows.is_dropped(cell) }
}
