// What was saved each time that a run set some work aside.
//
// The interpreter saves one row for a whole unfinished expression, in a table that belongs to the
// expression's top node. Every node under that one, including those that fillings add later, shares
// the row and knows it by the same number. So a filling copies no variables. A node numbers its own
// rows after those that it inherits.
import ./column { Column }
import ./tree { Tree }
import ./words { Cell, LineNumber, NodeId, RowNumber, Word, cell_of, pending, unset }

type TableId = u32

// Every chain of tables ends with this one, which stays empty.
const no_table: TableId = 0
const no_number: u32 = u32.max_value()

const stamps_per_line = 1 << 30

// With no more rows than this, a column would take more room than its words.
const few_rows = 4

type Table {
  owner: NodeId,
  // The number of the first row. Lower numbers are in `outer`, which has stopped growing.
  first: u32,
  outer: TableId,
  // The rows below `ordered_end` are in the order of a run from the start, and so are those from
  // `ordered_from` on.
  ordered_end: u32 = no_number,
  ordered_from: u32 = 0,
  last_origin: Word = unset,
  width: u32,
  // A table's words lie end to end while it has few rows, and then move to columns.
  few: List<Word> = [],
  saved: List<Column> = [],
  // The cell whose code was running. A line's first row has none.
  origins: Column = Column.new(),
  // The row's line, and then how many rows were saved before it.
  stamps: Column = Column.new(),
}

type Numbering {
  // The nearest table of rows that were saved on reaching this node, or one around it.
  reached: TableId = no_table,
  own_from: u32 = no_number,
  // The rows that were saved when its code had the operands, but one was pending.
  stalled: TableId = no_table,
  stalled_from: u32 = no_number,
}

// What's running as a row is saved.
pub data Origin { word: Word, line: LineNumber }

pub type Rows {
  tables: List<Table>,
  nodes: List<Numbering> = [],
  count: Int = 0,
  // The most words that any row has.
  pub readonly widest: Size = 0,
  // For each line, how many rows there were when it was last dropped. It's empty until one is.
  dropped_counts: List<Int> = [],
}

pub fn Rows.new() -> Rows {
  empty = Table { owner: no_number, first: 0, outer: no_table, width: 0 }
  Rows { tables: [empty] }
}

pub fn Rows.make_room(edit self, tree: Tree) { @nodes.grow_to(tree.size(), Numbering {}) }

// Whether the cell is a part of its parent's cell of the same number.
pub inline fn Rows.is_inherited(self, cell: Cell) -> Bool { cell.row < @nodes[cell.node].own_from }

pub fn Rows.own_from(self, node: NodeId) -> u32 { @nodes[node].own_from }

pub fn Rows.has_own(self, node: NodeId) -> Bool { @nodes[node].own_from != no_number }

pub inline fn Rows.is_stalled(self, cell: Cell) -> Bool {
  cell.row >= @nodes[cell.node].stalled_from
}

// A row has a word for each variable in scope. A stalled one has its operands after those, or
// alone if it's a calculation's.
pub inline fn Rows.saved(self, cell: Cell, index: u32) -> Word {
  table = @table_of(cell)
  at = cell.row - table.first
  if table.saved.get(index) is some(column) { return column.get(at) }
  table.few[Int(at) * table.width + index]
}

// Reads one variable from each of a node's rows.
pub fn Rows.all_saved(self, node: NodeId, rows: [u32], index: u32, edit values: [Word]) {
  table = @table_of(Cell { node, row: RowNumber(rows.first() else return) })
  (first, end) = (table.first, table.end())
  if not table.saved.is_empty() and rows.count(row => (first <= row) & (row < end)) == rows.size {
    return table.saved[index].get_all(rows, first, edit values)
  }

  for at, row in rows {
    values[at] = @saved(Cell { node, row: RowNumber(row) }, index)
  }
}

pub fn Rows.line_of(self, cell: Cell) -> LineNumber { u32(@stamp(cell) / stamps_per_line) }

// Sets apart the rows that a line has saved so far from those that it goes on to save.
pub fn Rows.drop_line(edit self, line: LineNumber) {
  @dropped_counts.grow_to(Int(line) + 1, 0)
  @dropped_counts[line] = @count
}

pub fn Rows.has_dropped(self) -> Bool { not @dropped_counts.is_empty() }

pub inline fn Rows.is_dropped(self, cell: Cell) -> Bool {
  if not @has_dropped() { return false }
  stamp = @stamp(cell)
  @dropped_counts.get(stamp / stamps_per_line) is some(count) and stamp % stamps_per_line < count
}

// Saves a row at a node, and returns the node's cell for it.
pub inline fn Rows.add(
  edit self,
  tree: Tree,
  node: NodeId,
  is_stalled: Bool,
  origin: Origin,
  saved: [Word],
) -> Cell {
  var id = if is_stalled { @nodes[node].stalled } else { @nodes[node].reached }
  if @tables[id].owner != node { id = @add_table(tree, node, is_stalled, saved.size) }

  row = @tables[id].end()
  if @tables[id].last_origin != origin.word { @change_origin(tree, id, origin.word) }

  edit table = @tables[id]
  if table.saved.size == saved.size {
    for index, edit column in table.saved { column.push(saved[index]) }
  } else {
    table.add_to_few(saved)
  }

  table.origins.push(origin.word)
  table.stamps.push(Int(origin.line) * stamps_per_line + @count)
  @count += 1
  Cell { node, row: RowNumber(row) }
}

pub fn Rows.has_columns(self, node: NodeId) -> Bool {
  not @tables[@nodes[node].reached].saved.is_empty()
}

// Saves more passes of a loop whose body is this inert node, going on from its last row. The last
// two variables are the cell of the pass before and the count, so each goes up by one.
pub fn Rows.add_passes(edit self, node: NodeId, count: u32) {
  require @has_columns(node)

  edit table = @tables[@nodes[node].reached]
  outer_slots = table.saved.size - 2
  for slot, edit column in table.saved { column.extend_by(Int(slot >= outer_slots), count) }
  table.origins.extend_by(0, count)
  table.stamps.extend_by(1, count)
  @count += count
}

// Lets the nodes under this one read its rows. That stops at any part that only code can reach.
pub fn Rows.share(edit self, tree: Tree, node: NodeId) {
  reached = @nodes[node].reached
  var left: List<NodeId> = [node]
  while left.pop() is some(next) {
    @nodes[next].reached = reached
    content = tree.node(next).content
    count = if content.kind is :branch { content.part_count } else { content.operand_count() }
    for index in 0..count { left.push(content.first_part + index) }
  }
}

// Whether these rows of a node, and all between them, are known to be in order.
pub inline fn Rows.is_in_order(self, node: NodeId, low: RowNumber, high: RowNumber) -> Bool {
  table = @table_of(Cell { node, row: high })
  table.first <= low <= high and table.is_ordered(low, high)
}

// Whether a run from the start would finish with `a` before `b`, neither of which has been dropped.
// The rows of one origin are saved in that order, and are newer than its own, so this climbs until
// the two have the same origin.
pub fn Rows.comes_first(self, tree: Tree, a: Cell, b: Cell) -> Bool {
  var left = a, right = b
  loop {
    (left_id, right_id) = (@table_id(left), @table_id(right))
    if left_id == right_id {
      if left == right { return left != a }
      if left.row == right.row { return tree.comes_first(left.node, right.node) }
      if @tables[left_id].is_ordered(min(left.row, right.row), max(left.row, right.row)) {
        return left.row < right.row
      }
    }

    left_origin = @tables[left_id].origin(left)
    right_origin = @tables[right_id].origin(right)
    if left_origin == right_origin {
      if left_origin != unset or @line_of(left) == @line_of(right) {
        return @stamp(left) < @stamp(right)
      }

      return tree.order.is_above(@line_of(left), @line_of(right))
    }

    match (cell_of(left_origin), cell_of(right_origin)) {
      (some(outer), none) => left = outer
      (some(outer), some(other)) if @stamp(outer) > @stamp(other) => left = outer
      (_, other) => right = other else panic("the origins differ")
    }
  }
}

// One origin's rows are in order, so only a new origin can break a table's order. One that has been
// dropped says nothing about it, since its line may have moved.
fn Rows.change_origin(edit self, tree: Tree, id: TableId, origin: Word) {
  last = cell_of(replace(edit @tables[id].last_origin, origin))
  if @tables[id].stamps.size == 0 { return }
  if last is some(a)
      and not @is_dropped(a)
      and cell_of(origin) is some(b)
      and @comes_first(tree, a, b) {
    return
  }

  edit table = @tables[id]
  table.ordered_from = table.end()
  table.ordered_end = min(table.ordered_end, table.end())
}

fn Rows.add_table(edit self, tree: Tree, node: NodeId, is_stalled: Bool, width: Size) -> TableId {
  id = u32(@tables.size)
  edit numbering = @nodes[node]
  outer = numbering.reached
  first = @tables[outer].end()
  @tables.push(Table { owner: node, first, outer, width: u32(width) })
  @widest = max(@widest, width)

  numbering.own_from = min(numbering.own_from, first)
  if is_stalled {
    (numbering.stalled, numbering.stalled_from) = (id, first)
  } else {
    numbering.reached = id
    @share(tree, node)
  }

  id
}

inline fn Rows.stamp(self, cell: Cell) -> Int {
  table = @table_of(cell)
  table.stamps.get(cell.row - table.first)
}

inline fn Rows.table_of(self, cell: Cell) -> read Table { @tables[@table_id(cell)] }

inline fn Rows.table_id(self, cell: Cell) -> TableId {
  numbering = @nodes[cell.node]
  if cell.row >= numbering.stalled_from { return numbering.stalled }
  var id = numbering.reached
  while cell.row < @tables[id].first { id = @tables[id].outer }
  id
}

fn Table.add_to_few(edit self, row: [Word]) {
  @few.extend(row)
  if @stamps.size < few_rows { return }

  @saved = List.filled(@width, Column.new())
  for index, word in @few.take() { @saved[index % @width].push(word) }
}

fn Table.is_ordered(self, low: u32, high: u32) -> Bool {
  high < @ordered_end or low >= @ordered_from
}

fn Table.end(self) -> u32 { @first + @stamps.size }

inline fn Table.origin(self, cell: Cell) -> Word { @origins.get(cell.row - @first) }
