// A cell whose value is pending on another is forwarded to it. A loop's passes can be forwarded in
// any order, which would leave a chain as long as the loop. So the cells that lead to the same
// unfinished one are kept as a shallow tree, as in a union-find, and only its root is redirected.
part of graph

// Takes a value that has been followed, and isn't known.
fn Graph.forward(edit self, cell: Cell, value: Word) {
  target = cell_of(value) else panic("a known value isn't forwarded to")

  // Its waiters can do nothing yet, so it waits on behalf of them all.
  if @nodes[cell.node].waiting.get(cell.row) != unset { @wait(cell, value) }

  root = cell_of(@forwarded(cell)) else cell
  if root != cell { @set_result(cell, pending(root)) }

  if cell_of(@forwarded(target)) is some(other) {
    (rank, other_rank) = (@rank(root), @rank(other))
    if rank == other_rank { @set_forwarded(other, rank + 1) }
    if rank <= other_rank { return @set_result(root, pending(other)) }
    @set_result(other, pending(root))
  }

  @set_result(root, value)
  @set_forwarded(target, pending(root))
}

// Gives a forwarded cell the value that it leads to, once that's known.
fn Graph.catch_up(edit self, cell: Cell) {
  value = @follow(pending(cell))
  if is_known(value) { @set_value(cell, value) }
}

// A root has at least 2^rank cells in its tree, and none is more than rank + 1 below it.
fn Graph.rank(self, root: Cell) -> Int {
  if @forwarded(root) == unset { 0 } else { @forwarded(root) }
}

inline fn Graph.forwarded(self, cell: Cell) -> Word { @nodes[cell.node].forwarded.get(cell.row) }

fn Graph.set_forwarded(edit self, cell: Cell, word: Word) {
  @nodes[cell.node].forwarded.set(cell.row, word)
}
