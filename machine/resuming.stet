// Takes cells further after an edit. A calculation, a choice of side or a pair is light work, which
// is done here at once and in any order. Anything that might take long goes on the agenda.
part of graph

import ./lists { empty_list }
import ./words { RowNumber }

// The cells that a filling has left to be looked at.
type Sweep { node: NodeId, rows: Column, next: u32 = 0, starts_code: Bool }

// What reaching a shallow node comes to: the holes that it visits, and how many cells it makes.
type Reach { node: NodeId, holes: List<HoleId>, cells: Size }

// The reaches that have been worked out since the last filling. Other nodes' positions are stale.
type Reaches { positions: List<u32> = [], known: List<Reach> = [] }

pub fn Graph.start_line(edit self, tree: Tree, line: LineNumber) {
  root = @lines[line]
  @nodes[root.node].is_starting = false
  if not @enter(tree, root) { return }

  // Entering the root has counted its cell.
  if tree.node(root.node).status != :leaf { @bytes_in_cells -= cell_bytes }
  @advance(tree, root)
}

// Hands a hole's visits on to the filling that has just replaced it in the tree. Returns false, and
// leaves them as if they were running, if that would take more than `room` bytes.
pub fn Graph.release(edit self, tree: Tree, hole: HoleId, id: NodeId, room: Int) -> Bool {
  @rows.share(tree, id)
  @reaches.known.clear()
  @needs.count_filling()
  visits = @visits.close(tree, @rows, hole)
  if visits.size == 0 { return true }

  @steps += 1
  node = tree.node(id)
  if not node.is_shallow {
    @nodes[id].is_starting = true
    @sweeps.push_back(Sweep { node: id, rows: visits, starts_code: true })
    return true
  }

  // The filling's own cells are the hole's.
  reach = reach_of(tree, id)
  bytes = cell_bytes * visits.size * max(reach.cells - 1, 0)
  @bytes_in_cells += bytes
  if bytes > room {
    @nodes[id].is_starting = true
    return false
  }

  for inner in reach.holes { @visits.inherit(inner, visits) }
  if @first_to_advance(tree, id) is some(first) {
    @sweeps.push_back(Sweep { node: first, rows: visits, starts_code: false })
  }

  true
}

pub fn Graph.has_light_work(self) -> Bool { @done.size + @woken.size + @sweeps.size > 0 }

// Goes on until there's none left, or the steps reach `until`.
pub fn Graph.do_light_work(edit self, tree: Tree, until: Int) {
  loop {
    @advance_waiters(tree, until)
    if @steps >= until { return }

    // A sweep is over only when the cells that it put off have been looked at too.
    var sweep = @sweeps.pop_front() else return
    if sweep.next < sweep.rows.size { @sweep(tree, edit sweep, min(until - @steps, block_size)) }

    if sweep.next < sweep.rows.size or not @woken.is_empty() {
      @sweeps.push_front(sweep)
    } else if sweep.starts_code {
      @nodes[sweep.node].is_starting = false
    }
  }
}

fn Graph.advance_waiters(edit self, tree: Tree, until: Int) {
  while @steps < until {
    if @done.pop() is some(cell) { @wake(cell) }
    if @woken.pop() is some(cell) {
      if not @rows.is_dropped(cell) { @advance(tree, cell) }
    } else if @done.is_empty() {
      return
    }
  }
}

// Takes the next block of cells.
fn Graph.sweep(edit self, tree: Tree, edit sweep: Sweep, most: Size) {
  var block = [u32(0); block_size]
  edit rows = block[..min(Int(sweep.rows.size - sweep.next), most)]
  sweep.rows.read_small(sweep.next, edit rows)
  sweep.next += u32(rows.size)
  @advance_block(tree, sweep.node, edit rows)
}

// The node whose cells may get further now that this one has been filled, if there is one.
fn Graph.first_to_advance(self, tree: Tree, filled: NodeId) -> NodeId? {
  node = tree.node(filled)
  parent = tree.node(node.parent)

  // The filling is waiting for holes of its own.
  if node.status == :inert { return none }

  // A leaf needs no result, if all its rows are shared with a calculation or a branch, which reads
  // it directly. Any other filling has to be worked out in its own cells.
  is_read_by_parent =
    node.status == :leaf and not @rows.has_own(filled) and parent.content.kind.is_strict()
  if not is_read_by_parent { return filled }

  // The parent still needs another hole, and filling that one will advance it.
  if parent.inert_operands > 0 { return none }

  // The other operand has no result in any row yet, and will tell the parent whenever it gets one.
  if parent.content.kind is :binary(_) {
    first = parent.content.first_part
    other = if filled == first { first + 1 } else { first }
    if tree.node(other).status == :active and @nodes[other].results.size == 0 { return none }
  }

  node.parent
}

// Reaches a cell for the first time. Returns false if its code has to run instead.
inline fn Graph.enter(edit self, tree: Tree, cell: Cell) -> Bool {
  is_shallow = tree.node(cell.node).is_shallow
  if is_shallow { @visit_holes(tree, cell) } else { @schedule(tree, cell, starting) }
  is_shallow
}

inline fn Graph.visit_holes(edit self, tree: Tree, cell: Cell) {
  position = @reaches.find(tree, cell.node)
  reach = @reaches.known[position]
  for hole in reach.holes { @visits.add(hole, cell.row) }
  @steps += reach.holes.size
  @bytes_in_cells += cell_bytes * reach.cells
}

// Takes a cell as far as it can go, and then those that it's a part of. It does no harm to look at
// a cell twice.
fn Graph.advance(edit self, tree: Tree, start: Cell) {
  var cell = start
  loop {
    @steps += 1
    node = tree.node(cell.node)
    note = @result(cell)
    var value = unset
    if note == chose_yes or note == chose_no {
      side = chosen_side(cell, node, note)
      value = @part_value(tree, side)
      if value == pending(side) { return }
    } else if note != unset {
      if cell_of(note) is not none { @catch_up(cell) }
      return
    } else if not node.is_shallow and @nodes[cell.node].is_starting {
      return @schedule(tree, cell, starting)
    } else if node.content.kind is :unary(_) | :binary(_) {
      value = @answer(tree, cell, node) else return
    } else if node.content.kind is :branch and not @rows.is_stalled(cell) {
      condition = @subject(tree, cell, node) else return
      choice = choice_for(condition)
      side = chosen_side(cell, node, choice)
      if tree.node(side.node).status != :leaf {
        @set_result(cell, choice)
        if not @enter(tree, side) or tree.node(side.node).status == :inert { return }
        cell.node = side.node
        continue
      }

      value = @part_value(tree, side)
    } else {
      value = @other_value(tree, cell, node) else return
    }

    @set_value(cell, value)
    if not @rows.is_inherited(cell) { return }
    cell.node = node.parent
  }
}

inline fn Graph.answer(edit self, tree: Tree, cell: Cell, node: Node) -> Word? {
  claim if node.content.kind is :binary(operator)
      and is_on_numbers(operator)
      and node.content.part_count == 2 {
    result == arithmetic.answer(
      operator,
      (old self).operand(tree, cell, 0),
      (old self).operand(tree, cell, 1),
    )
  }

  last = node.content.part_count - 1
  (left, right) = (@operand(tree, cell, 0), @operand(tree, cell, last))

  // Light work can't be paused.
  if node.content.kind is :binary(:same_text) and @store.texts.is_long_comparison(left, right) {
    @schedule(tree, cell, resuming)
    return none
  }

  if is_known(left) and is_known(right) {
    answer = @apply(node, left, right)
    if answer is none { @add_fault(cell) }
    return answer
  }

  if not @is_own_part(cell, node, 0, left) and not @is_own_part(cell, node, last, right) {
    @wait(cell, awaited_of(left, right))
  }

  none
}

// The first operand, if it's known. Otherwise the cell waits for it.
inline fn Graph.subject(edit self, tree: Tree, cell: Cell, node: Node) -> Word? {
  spec first = (old self).operand(tree, cell, 0)

  claim if result is some(known) { known == first and is_known(first) } else { not is_known(first) }

  subject = @operand(tree, cell, 0)
  if is_known(subject) { return subject }
  if not @is_own_part(cell, node, 0, subject) { @wait(cell, subject) }
  none
}

fn Graph.other_value(edit self, tree: Tree, cell: Cell, node: Node) -> Word? {
  match node.content.kind {
    :constant(_) | :local(_) | :line(_) => return @part_value(tree, cell)
    :prepend => return @store.lists.prepend(@operand(tree, cell, 0), @operand(tree, cell, 1))
    :list => {
      var list = empty_list
      for index in reverse 0..node.content.part_count {
        list = @store.lists.prepend(@operand(tree, cell, index), list)
      }

      @steps += node.content.part_count
      return list
    }
    :call(_) | :let => @schedule(tree, cell, resuming)
    :branch | :split | :repeat | :for_each => {
      if @subject(tree, cell, node) is not none { @schedule(tree, cell, resuming) }
    }
    :hole(_) => {}
    :unary(_) | :binary(_) => panic("advance does calculations itself")
  }

  none
}

// Whether an operand is a part that has no result yet, and will advance this cell when it has.
inline fn Graph.is_own_part(self, cell: Cell, node: Node, index: u32, operand: Word) -> Bool {
  operand == pending(part_of(cell, node, index)) and not @rows.is_stalled(cell)
}

fn Graph.schedule(edit self, tree: Tree, cell: Cell, note: Word) {
  @steps += 1
  @set_result(cell, note)
  @agenda.add(@rows.line_of(cell), cell, (a, b) => @rows.comes_first(tree, a, b))
}

inline fn Reaches.find(edit self, tree: Tree, node: NodeId) -> u32 {
  position = @positions[node]
  if position < @known.size and @known[position].node == node { return position }
  @positions[node] = u32(@known.size)
  @known.push(reach_of(tree, node))
  @positions[node]
}

fn reach_of(tree: Tree, node: NodeId) -> Reach {
  unfinished = tree.unfinished_under(node)
  holes = unfinished.filter_map(id => {
    if tree.node(id).content.kind is :hole(hole) { some(hole) } else { none }
  })

  Reach { node, holes, cells: unfinished.size }
}
