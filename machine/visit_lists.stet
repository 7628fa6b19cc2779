// Which rows have reached each open hole. They mostly arrive in order, so that's checked once when
// a run ends, and not each time that they're read.
import ./column { Column }
import ./ordering
import ./rows { Rows }
import ./tree { HoleId, Tree }
import ./words { Cell, NodeId, RowNumber }

// Up to this fraction of a hole's visits are quicker to merge with the rest than to group by line.
const few_unchecked = 8

// The first `checked` rows are known to be in the order of a run from the start.
type VisitList { node: NodeId = 0, rows: Column = Column.new(), checked: u32 = 0 }

pub type VisitLists { lists: List<VisitList> = [], unchecked: List<HoleId> = [] }

pub fn VisitLists.new() -> VisitLists { VisitLists {} }

// The same holes, with no visits.
pub fn VisitLists.emptied(self) -> VisitLists {
  VisitLists { lists: @lists.map(list => VisitList { node: list.node }) }
}

pub fn VisitLists.hole_count(self) -> Size { @lists.size }

pub fn VisitLists.add_hole(edit self, node: NodeId) { @lists.push(VisitList { node }) }

pub fn VisitLists.count(self, hole: HoleId) -> u32 { @lists[hole].rows.size }

pub inline fn VisitLists.add(edit self, hole: HoleId, row: RowNumber) {
  claim @lists[hole].visits() == (old self).lists[hole].visits() + [u32(row)]

  edit list = @lists[hole]
  if list.checked == list.rows.size { @unchecked.push(hole) }
  list.rows.push(row)
}

// Adds the rows that follow the one that was just added.
pub fn VisitLists.add_more(edit self, hole: HoleId, count: u32) {
  @lists[hole].rows.extend_by(1, count)
}

// Gives a new hole all the visits of the one that it's in, which are in order.
pub fn VisitLists.inherit(edit self, hole: HoleId, visits: Column) {
  edit list = @lists[hole]
  (list.rows, list.checked) = (visits, visits.size)
}

pub fn VisitLists.clear(edit self, hole: HoleId) { @lists[hole] = VisitList {} }

// Removes the visits of lines that have been dropped.
pub fn VisitLists.prune(edit self, rows: Rows, hole: HoleId) {
  spec before = (old self).lists[hole]

  claim @lists[hole].visits() == before.not_dropped(rows, before.rows.size)

  edit list = @lists[hole]
  var kept = Column.new(), checked = u32(0)
  for index in 0..list.rows.size {
    invariant kept.small_words() == before.not_dropped(rows, index)

    if rows.is_dropped(list.cell(index)) { continue }
    kept.push(list.at(index))
    checked += u32(index < list.checked)
  }

  (list.rows, list.checked) = (kept, checked)
}

// Removes a hole's visits, and returns them in order.
pub fn VisitLists.close(edit self, tree: Tree, rows: Rows, hole: HoleId) -> Column {
  claim is_permutation(result.small_words(), (old self).lists[hole].visits())

  edit list = @lists[hole]
  list.put_in_order(tree, rows)
  replace(edit list, VisitList {}).rows
}

pub fn VisitLists.put_in_order(edit self, tree: Tree, rows: Rows) {
  claim @has_same_visits(old self)

  while @unchecked.pop() is some(hole) { @lists[hole].put_in_order(tree, rows) }
}

spec fn VisitLists.has_same_visits(self, other: VisitLists) -> Bool {
  @lists.size == other.lists.size
    and every hole, list in @lists { is_permutation(list.visits(), other.lists[hole].visits()) }
}

spec fn VisitList.visits(self) -> [u32] { @rows.small_words() }

// Those of the first `count` visits that haven't been dropped, in the same order.
spec fn VisitList.not_dropped(self, rows: Rows, count: Int) -> [u32] {
  @visits()[..count].filter(row => not rows.is_dropped(Cell { node: @node, row: RowNumber(row) }))
}

// Makes something of each visit to a hole, in order.
pub inline fn VisitLists.map<T: Owned>(
  self,
  tree: Tree,
  rows: Rows,
  hole: HoleId,
  make: fn(u32) -> T,
) -> List<T> {
  list = @lists[hole]
  if list.is_plainly_in_order(rows) { return list.rows.map_small(make) }

  // Only a paused run gets here.
  var sorted = copy list
  if list.rows.size - list.checked > list.rows.size / few_unchecked {
    sorted.group_by_line(tree, rows)
  }

  sorted.put_in_order(tree, rows)
  sorted.rows.map_small(make)
}

// A hole's visit at this position, unless none from there on can be a line's earliest.
pub fn VisitLists.candidate(self, rows: Rows, hole: HoleId, index: u32) -> Cell? {
  list = @lists[hole]
  if index >= list.rows.size { return none }
  if index == 1 and list.is_plainly_in_order(rows) {
    if rows.line_of(list.cell(0)) == rows.line_of(list.cell(list.rows.size - 1)) { return none }
  }

  list.cell(index)
}

// Lines take turns, so their visits are shuffled together. This undoes that without comparing any.
fn VisitList.group_by_line(edit self, tree: Tree, rows: Rows) {
  claim is_permutation(@visits(), (old self).visits())

  var all = @rows.map_small(row => row), grouped = Column.new()
  all.sort_by_int(row => {
    tree.order.position(rows.line_of(Cell { node: @node, row: RowNumber(row) }))
  })

  for index, row in all {
    invariant grouped.small_words() == all[..index]

    grouped.push(row)
  }

  (@rows, @checked) = (grouped, 0)
}

fn VisitList.put_in_order(edit self, tree: Tree, rows: Rows) {
  if @reordered(tree, rows) is some(reordered) { @rows = reordered }
  @checked = @rows.size
}

// Returns none if the visits are in order already.
fn VisitList.reordered(self, tree: Tree, rows: Rows) -> Column? {
  claim if result is some(sorted) { is_permutation(sorted.small_words(), @visits()) }

  if @is_plainly_in_order(rows) { return none }
  ordering.reordered(@rows, @checked, (a, b) => comes_first(tree, rows, @node, a, b))
}

// Whether the visits are known to be in order, without comparing any.
inline fn VisitList.is_plainly_in_order(self, rows: Rows) -> Bool {
  @checked == @rows.size
    or (@rows.counts_from() is not none and rows.is_in_order(@node, @at(0), @at(@rows.size - 1)))
}

fn comes_first(tree: Tree, rows: Rows, node: NodeId, left: u32, right: u32) -> Bool {
  (a, b) = (RowNumber(left), RowNumber(right))
  if rows.is_in_order(node, min(a, b), max(a, b)) { return a < b }
  rows.comes_first(tree, Cell { node, row: a }, Cell { node, row: b })
}

inline fn VisitList.at(self, index: u32) -> RowNumber { RowNumber(@rows.get(index)) }

fn VisitList.cell(self, index: u32) -> Cell { Cell { node: @node, row: @at(index) } }
