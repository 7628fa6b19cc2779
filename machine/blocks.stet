// Advances many cells of one node at a time, so that what depends only on the node is done once.
// This covers calculations on numbers and choices of side, and leaves the rest to `advance`.
part of graph

import ./numbers { Number }
import ./program { Binary }

const block_size = 256

// Fewer cells than this are quicker one at a time.
const min_block = 4

// A block can't be paused, so it gets about this many steps for each row, and leaves what's still
// to do with the cells that have been woken.
const steps_per_row = 32

// A new expression that's deeper than this is left to the interpreter.
const max_new_depth = 4

// Stands for a cell that's left to `advance`, and is never stored.
const unusual = unset + 7

// Does what `advance` would for each of these rows, none of which is stalled.
fn Graph.advance_block(edit self, tree: Tree, start: NodeId, edit rows: [u32]) {
  until = @steps + steps_per_row * rows.size
  var id = start, count = rows.size, outcomes = [unset; block_size]
  while count >= min_block
      and @steps < until
      and @find_outcomes(tree, id, rows[..count], edit outcomes[..count]) {
    @steps += count
    @store_outcomes(tree, id, rows[..count], outcomes[..count])

    if @nodes[id].awaited_count > 0 or outcomes[..count].count(outcome => outcome == unusual) > 0 {
      return @go_on_singly(tree, id, rows[..count], outcomes[..count])
    }

    own_from = @rows.own_from(id)
    var kept = 0
    for index, outcome in outcomes[..count] {
      row = rows[index]
      rows[kept] = row
      kept += Int(is_known(outcome) & (row < own_from))
    }

    (id, count) = (tree.node(id).parent, kept)
  }

  outcomes[..count].fill(unusual)
  @go_on_singly(tree, id, rows[..count], outcomes[..count])
}

// Takes each row and its waiters before the next. That keeps the work that they lead to in order,
// so that it needs no sorting.
fn Graph.go_on_singly(edit self, tree: Tree, id: NodeId, rows: [u32], outcomes: [Word]) {
  until = @steps + steps_per_row * rows.size
  for index, outcome in outcomes {
    cell = Cell { node: id, row: RowNumber(rows[index]) }
    if @steps >= until {
      @put_off(tree, cell, outcome)
    } else if outcome == unusual {
      @advance(tree, cell)
    } else if is_known(outcome) {
      @tell_waiters(cell)
      @tell_parent(tree, cell)
    }

    if not @done.is_empty() { @advance_waiters(tree, @steps + steps_per_row) }
  }
}

fn Graph.put_off(edit self, tree: Tree, cell: Cell, outcome: Word) {
  if outcome == unusual { @woken.push(cell) }
  if not is_known(outcome) { return }
  @tell_waiters(cell)
  if @rows.is_inherited(cell) {
    @woken.push(Cell { ..cell, node: tree.node(cell.node).parent })
  }
}

// Each outcome is a known value, a side to wait for, `unusual`, or `unset` if a part isn't done.
// Returns false if these cells can't be taken together.
fn Graph.find_outcomes(self, tree: Tree, id: NodeId, rows: [u32], edit outcomes: [Word]) -> Bool {
  // No row is taken down a side just because another row chose it.
  claim if result {
    every row in rows {
      @nodes[id].results.word_at(row) == @nodes[id].results.word_at(rows[0])
    }
  }

  content = tree.node(id).content
  if operator_on_numbers(content) is none and content.kind is not :branch { return false }

  @nodes[id].results.get_all(rows, 0, edit outcomes)
  note = outcomes[0]
  if outcomes.count(other => other == note) < rows.size { return false }

  if note == chose_yes or note == chose_no {
    @read_parts(tree, content.first_part + chosen_part(note), rows, edit outcomes)
    for edit outcome in outcomes { outcome = outcome_of(outcome) }
  } else if note != unset {
    return false
  } else if @nodes[id].is_starting {
    @work_out(tree, id, 1, rows, edit outcomes)
    for edit outcome in outcomes { outcome = known_or_unusual(outcome) }
  } else {
    @work_out(tree, id, 0, rows, edit outcomes)
  }

  true
}

// At depth 0, the node's operands have cells, and this finds outcomes. Any deeper, the node is new
// to these rows. Nobody has seen it, so nothing is stored, and only a known value is of any use.
// allow(may-not-terminate): each call is one level deeper, up to max_new_depth.
fn Graph.work_out(self, tree: Tree, id: NodeId, depth: Int, rows: [u32], edit values: [Word]) {
  node = tree.node(id)
  first = node.content.first_part
  if node.status == :leaf { return @read_parts(tree, id, rows, edit values) }
  if node.status == :inert or depth > max_new_depth { return values.fill(unset) }
  if operator_on_numbers(node.content) is some(operator) {
    return @calculate_block(tree, id, operator, depth, rows, edit values)
  }

  if node.content.kind is not :branch { return values.fill(unusual) }
  @find_operands(tree, first, depth, rows, edit values)
  for edit value in values {
    value = if is_known(value) { choice_for(value) } else { outcome_of(value) }
  }

  @take_side(tree, first + 1, chose_yes, depth + 1, rows, edit values)
  @take_side(tree, first + 2, chose_no, depth + 1, rows, edit values)
}

fn Graph.find_operands(
  self,
  tree: Tree,
  part: NodeId,
  depth: Int,
  rows: [u32],
  edit values: [Word],
) {
  if depth == 0 { return @read_parts(tree, part, rows, edit values) }
  @work_out(tree, part, depth + 1, rows, edit values)
}

// Works out a side for the rows that chose it, unless it's inert.
fn Graph.take_side(
  self,
  tree: Tree,
  side: NodeId,
  choice: Word,
  depth: Int,
  rows: [u32],
  edit outcomes: [Word],
) {
  if tree.node(side).status == :inert { return }

  var chosen = [u32(0); block_size], places = [u16(0); block_size], count = 0
  for index, outcome in outcomes {
    (chosen[count], places[count]) = (rows[index], u16(index))
    count += Int(outcome == choice)
  }

  var values = [unset; block_size]
  @work_out(tree, side, depth, chosen[..count], edit values[..count])
  for index, value in values[..count] { outcomes[places[index]] = known_or_unusual(value) }
}

fn Graph.calculate_block(
  self,
  tree: Tree,
  id: NodeId,
  operator: Binary,
  depth: Int,
  rows: [u32],
  edit outcomes: [Word],
) {
  first = tree.node(id).content.first_part
  var second = [unset; block_size]
  @find_operands(tree, first, depth, rows, edit outcomes)
  @find_operands(tree, first + 1, depth, rows, edit second[..rows.size])
  @combine(id, operator, rows, edit outcomes, second[..rows.size])
}

// Replaces each left operand with its calculation's outcome.
inline fn Graph.combine(
  self,
  id: NodeId,
  operator: Binary,
  rows: [u32],
  edit lefts: [Word],
  rights: [Word],
) {
  claim every index in 0..rows.size {
    @is_outcome(id, operator, rows, index, (old lefts)[index], rights[index], lefts)
  }

  // The commonest operators each get their own copy of the loop.
  match operator {
    :add => @combine_by(id, :add, rows, edit lefts, rights)
    :subtract => @combine_by(id, :subtract, rows, edit lefts, rights)
    :remainder => @combine_by(id, :remainder, rows, edit lefts, rights)
    :equal => @combine_by(id, :equal, rows, edit lefts, rights)
    else => @combine_by(id, operator, rows, edit lefts, rights)
  }
}

// A row's outcome is its answer if it has one. A fault is left to `advance`, and nothing is made of
// an operand that isn't known.
spec fn Graph.is_outcome(
  self,
  id: NodeId,
  operator: Binary,
  rows: [u32],
  index: Int,
  left: Word,
  right: Word,
  outcomes: [Word],
) -> Bool {
  a = @value_in_block(left, id, rows, index, outcomes)
  b = @value_in_block(right, id, rows, index, outcomes)
  if is_number(a) and is_number(b) {
    return outcomes[index] == (arithmetic.answer(operator, a, b) else unusual)
  }

  (is_known(a) and is_known(b)) or not is_known(outcomes[index])
}

spec fn Graph.value_in_block(
  self,
  word: Word,
  id: NodeId,
  rows: [u32],
  index: Int,
  outcomes: [Word],
) -> Word {
  if is_known(word) { return word }
  is_last =
    index > 0 and cell_of(word) is some(cell) and cell.node == id and cell.row == rows[index - 1]
  if is_last and is_known(outcomes[index - 1]) { outcomes[index - 1] } else { @follow(word) }
}

inline fn Graph.combine_by(
  self,
  id: NodeId,
  operator: Binary,
  rows: [u32],
  edit lefts: [Word],
  rights: [Word],
) {
  require lefts.size == rows.size, rights.size == rows.size
  claim lefts.size == rows.size
  claim every index in 0..rows.size {
    @is_outcome(id, operator, rows, index, (old lefts)[index], rights[index], lefts)
  }

  for index in 0..rows.size {
    invariant every later in index..rows.size { lefts[later] == (old lefts)[later] }

    var left = lefts[index], right = rights[index]
    if not is_known(left) { left = @follow_in_block(left, id, rows[..index], lefts) }
    if not is_known(right) { right = @follow_in_block(right, id, rows[..index], lefts) }
    lefts[index] = if Number.of(left) is some(a) and Number.of(right) is some(b) {
      operations.on_numbers(operator, a, b).map(answer => Int(answer)) else unusual
    } else {
      outcome_of(min(left, right))
    }
  }
}

// A loop's total so far is the cell just before, whose outcome hasn't been stored yet.
inline fn Graph.follow_in_block(
  self,
  word: Word,
  id: NodeId,
  earlier: [u32],
  outcomes: [Word],
) -> Word {
  last = earlier.size - 1
  is_last = last >= 0 and word == pending(Cell { node: id, row: RowNumber(earlier[last]) })
  if is_last and is_known(outcomes[last]) { outcomes[last] } else { @follow(word) }
}

// Reads a part's values or notes, without following them.
fn Graph.read_parts(self, tree: Tree, part: NodeId, rows: [u32], edit values: [Word]) {
  match tree.node(part).content.kind {
    :constant(constant) => values.fill(constant)
    :line(line) => values.fill(@follow(@line_word(line)))
    :local(slot) => @rows.all_saved(part, rows, slot, edit values)
    else => @nodes[part].results.get_all(rows, 0, edit values)
  }
}

fn Graph.store_outcomes(edit self, tree: Tree, id: NodeId, rows: [u32], outcomes: [Word]) {
  @nodes[id].results.set_all(rows, outcomes, outcome => outcome != unset and outcome != unusual)
  node = tree.node(id)
  if node.content.kind is :branch {
    for index, outcome in outcomes {
      if outcome != chose_yes and outcome != chose_no { continue }
      @visit_holes(tree, chosen_side(Cell { node: id, row: RowNumber(rows[index]) }, node, outcome))
    }
  }
}

// What an operand means for the cell that needs it.
fn outcome_of(operand: Word) -> Word {
  if is_known(operand) { operand } else if is_note(operand) { unset } else { unusual }
}

fn known_or_unusual(value: Word) -> Word {
  if is_known(value) { value } else { unusual }
}

fn operator_on_numbers(content: Content) -> Binary? {
  :binary(operator) = content.kind else return none
  if operator is :join | :same_text { none } else { operator }
}
