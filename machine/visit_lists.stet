// Which rows have reached each open hole. They mostly arrive in order, so that's checked once when
// a run ends, and not each time that they're read.
import ./column { Column }
import ./rows { Rows }
import ./tree { HoleId, Tree }
import ./words { Cell, NodeId, RowNumber }

// The first `checked` rows are known to be in the order of a run from the start.
type VisitList { node: NodeId = 0, rows: Column = Column.new(), checked: u32 = 0 }

pub type VisitLists { lists: List<VisitList> = [], unchecked: List<HoleId> = [] }

pub fn VisitLists.new() -> VisitLists { VisitLists {} }

pub fn VisitLists.hole_count(self) -> Size { @lists.size }

pub fn VisitLists.add_hole(edit self, node: NodeId) { @lists.push(VisitList { node }) }

pub fn VisitLists.count(self, hole: HoleId) -> u32 { @lists[hole].rows.size }

pub inline fn VisitLists.add(edit self, hole: HoleId, row: RowNumber) {
  edit list = @lists[hole]
  if list.checked == list.rows.size { @unchecked.push(hole) }
  list.rows.push(row)
}

// Adds the rows that follow the one that was just added.
pub fn VisitLists.add_more(edit self, hole: HoleId, count: u32) {
  @lists[hole].rows.extend_by(1, count)
}

// Gives a new hole all the visits of the one that it's in, which are in order.
pub fn VisitLists.inherit(edit self, hole: HoleId, visits: Column) {
  edit list = @lists[hole]
  (list.rows, list.checked) = (visits, visits.size)
}

// Removes a hole's visits, and returns them in order.
pub fn VisitLists.close(edit self, tree: Tree, rows: Rows, hole: HoleId) -> Column {
  edit list = @lists[hole]
  list.put_in_order(tree, rows)
  replace(edit list, VisitList {}).rows
}

pub fn VisitLists.put_in_order(edit self, tree: Tree, rows: Rows) {
  while @unchecked.pop() is some(hole) { @lists[hole].put_in_order(tree, rows) }
}

// Makes something of each visit to a hole, in order.
pub inline fn VisitLists.map<T: Owned>(
  self,
  tree: Tree,
  rows: Rows,
  hole: HoleId,
  make: fn(u32) -> T,
) -> List<T> {
  list = @lists[hole]
  if list.reordered(tree, rows) is some(reordered) { return reordered.map_small(make) }
  list.rows.map_small(make)
}

fn VisitList.put_in_order(edit self, tree: Tree, rows: Rows) {
  if @reordered(tree, rows) is some(reordered) { @rows = reordered }
  @checked = @rows.size
}

// Returns none if the visits are in order already.
fn VisitList.reordered(self, tree: Tree, rows: Rows) -> Column? {
  in_order = @count_in_order(tree, rows)
  if in_order == @rows.size { return none }

  var all = @rows.map_small(row => RowNumber(row))
  all[in_order..].sort_with((a, b) => @comes_first(tree, rows, a, b))

  // Comparing can be slow, so the shorter half's visits find their places in strides that double.
  var merged = Column.new(), left = all[..in_order], shorter = all[in_order..]
  if shorter.size > left.size { (left, shorter) = (shorter, left) }
  for placed in shorter {
    var stride = 1
    while stride <= left.size and @comes_first(tree, rows, left[stride - 1], placed) { stride *= 2 }
    unsure = left.first_items(stride - 1)[stride / 2..]
    earlier = stride / 2 + unsure.partition_point(row => @comes_first(tree, rows, row, placed))
    for row in left[..earlier] { merged.push(row) }
    merged.push(placed)
    left = left[earlier..]
  }

  for row in left { merged.push(row) }
  merged
}

fn VisitList.comes_first(self, tree: Tree, rows: Rows, a: RowNumber, b: RowNumber) -> Bool {
  if rows.is_in_order(@node, min(a, b), max(a, b)) { return a < b }
  rows.comes_first(tree, Cell { node: @node, row: a }, Cell { node: @node, row: b })
}

fn VisitList.count_in_order(self, tree: Tree, rows: Rows) -> u32 {
  size = @rows.size
  if @checked == size { return size }
  if @rows.counts_from() is not none and rows.is_in_order(@node, @at(0), @at(size - 1)) {
    return size
  }

  start = max(@checked, 1)
  var last = @at(start - 1)
  for index in start..size {
    next = @at(index)
    if not @comes_first(tree, rows, last, next) { return index }

    last = next
  }

  size
}

inline fn VisitList.at(self, index: u32) -> RowNumber { RowNumber(@rows.get(index)) }
