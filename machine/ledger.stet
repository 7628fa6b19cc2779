// Which lines have taken the graph's memory since the run last started over, and how much of it
// may be left over from before an edit.
import ./checker { Checker }
import ./graph { Graph }
import ./roots { Root }
import ./tree { HoleId }
import ./words { LineNumber }

pub type Ledger {
  // For each line, the bytes that starting it and running its code have added to the graph.
  pub readonly taken: List<Int> = [],
  // What lines had taken when edits dropped them.
  pub readonly left_behind: Int = 0,
  // The holes that were filled after this run had reached them, or perhaps compiled them.
  resumed: List<HoleId> = [],
  // Those fillings have taken at most this many cells further.
  resumed_cells: Int = 0,
}

pub fn Ledger.new() -> Ledger { Ledger {} }

// A ledger for another run of the same lines.
pub fn Ledger.emptied(self) -> Ledger { Ledger { taken: List.filled(@taken.size, 0) } }

pub fn Ledger.has_line(self, line: LineNumber) -> Bool { line < @taken.size }

pub fn Ledger.add_line(edit self, line: LineNumber) { @taken.grow_to(Int(line) + 1, 0) }

pub fn Ledger.drop_line(edit self, line: LineNumber) {
  @left_behind += replace(edit @taken[line], 0)
}

pub inline fn Ledger.charge(edit self, line: LineNumber, bytes: Int) { @taken[line] += bytes }

pub fn Ledger.add_resumed_hole(edit self, hole: HoleId) { @resumed.push(hole) }

pub inline fn Ledger.add_resumed_cells(edit self, count: Int) { @resumed_cells += count }

pub fn Ledger.has_resumed(self) -> Bool { not @resumed.is_empty() }

// The lines and functions that use a resumed filling, at any remove.
pub fn Ledger.resumed_roots(self, checker: Checker) -> Set<Root> {
  holes = @resumed.filter(hole => not checker.blanks[hole].is_dropped)
  checker.roots.with_users(holes.map(hole => checker.blanks[hole].scope.root))
}

// Whether starting over may free this many bytes that edits and fillings have left behind. Each
// line would take what it has taken again, apart from the cells that have been resumed.
pub fn Ledger.may_free(self, graph: Graph, checker: Checker, bytes: Int) -> Bool {
  if bytes > graph.bytes() { return false }
  from_resumed = bytes - (graph.bytes() - @taken.sum())
  if from_resumed > @resumed_cells * graph.most_cell_bytes() { return false }

  roots = @resumed_roots(checker).keys()
  from_resumed <= roots.sum(root => if root is :line(line) { @taken[line] } else { 0 })
}
