// What's kept when a run starts over, so that a line that's given up still shows what it met. A
// line's firsts are its earliest visit to each hole, and its earliest fault at each piece. They're
// copied with as much of their values as there's room for. Only readers see the copies.
part of graph

import ./checker { Checker }
import ./lists { pair_bytes }
import ./program { Program, Type }

// However many values share the room, each gets enough for a few items or operators.
const least_room = 256
const max_copied_depth = 16
const copy_bytes = 64

// `parts` are a visit's local variables, or else the operands.
data Duplicate { node: NodeId, line: LineNumber, work: Work, parts: List<Word> = [] }

type Kept {
  // These start with `lost` and `gone`.
  copies: List<Duplicate> = [
    Duplicate { node: copy_node, line: 0, work: :abandoned },
    Duplicate { node: copy_node, line: 0, work: :gone },
  ],
  // Each of these lists is in the order of a run from the start.
  firsts: List<Cell> = [],
  visits: Map<HoleId, List<Cell>> = Map(),
  // The results that were known. Only those that are numbers or booleans still mean anything.
  results: Map<LineNumber, Word> = Map(),
  // What the copies take in the store, which isn't counted against the limit.
  bytes: Int = 0,
}

// What it takes to know the type of a word.
pub data Types { program: read Program, checker: read Checker }

// The run that's being discarded.
pub data Earlier { graph: read Graph, tree: read Tree, types: Types }

// Copies one value of a line. `firsts` has the copy of each first.
data Copier { earlier: Earlier, firsts: read Map<Cell, Cell>, line: LineNumber, room: Int }

// The result that a line of numbers or booleans had, if it's being worked out again.
pub fn Graph.kept_result(self, line: LineNumber) -> Word? {
  result = try @kept.results.get(line)
  if @is_given_up(line) { none } else { result }
}

// The visits to a hole by lines that have been given up, which have no others.
pub fn Graph.kept_visits(self, hole: HoleId) -> List<Cell> {
  (@kept.visits.get(hole) else return []).filter(cell => @is_given_up(@line_of(cell)))
}

fn Graph.kept_faults(self) -> List<Cell> {
  @kept.firsts.filter(cell => {
    @kept.copies[cell.row].work is :stuck(_) and @is_given_up(@line_of(cell))
  })
}

// What was kept of these lines belongs to an older program. The first copy, `lost`, is no line's.
fn Kept.forget(edit self, lines: Set<LineNumber>) {
  for line in lines { _ = @results.swap_remove(line) }
  for edit duplicate in @copies[gone.row..] {
    if lines.has(duplicate.line) { duplicate.work = :gone }
  }

  @firsts.retain(cell => @copies[cell.row].work != :gone)
  for _, edit visits in @visits { visits.retain(cell => @copies[cell.row].work != :gone) }
}

// Copies the firsts of every line in about `room` bytes. A line that's given up may not have got as
// far as it did in a run before, so those that were kept then are copied again.
fn Graph.keep_firsts(edit self, earlier: Earlier, room: Int) {
  graph = earlier.graph
  var firsts = graph.firsts(earlier.tree) + graph.kept.firsts, seen = Set<(LineNumber, NodeId)>()
  firsts.retain(cell => {
    not earlier.is_filled(cell) and seen.add((graph.line_of(cell), graph.node_of(cell)))
  })

  firsts.sort_by(cell => graph.position_of(earlier.tree, cell))
  copies = Map.of(firsts, cell => (cell, @add_copy(earlier, cell, [])))
  share = max(room / max(firsts.sum(cell => earlier.parts(cell).size), 1), least_room)
  for first, cell in copies {
    parts = earlier.parts(first).map(((word, type)) => {
      var copier = Copier { earlier, firsts: copies, line: graph.line_of(first), room: share }
      copier.copy_value(edit self, word, type, 0)
    })

    @kept.copies[cell.row].parts = parts
    @kept.firsts.push(cell)
    if earlier.recorded_work(first) is :visit(hole) {
      @kept.visits.get_or_insert(hole, []).push(cell)
    }
  }

  @kept.bytes = @store.bytes()
}

fn Graph.keep_results(edit self, earlier: Graph, tree: Tree) {
  for line in tree.order.lines {
    word = earlier.follow_ahead(tree, earlier.line_word(line))
    known = if is_known(word) { some(word) } else { earlier.kept_result(line) }
    if known is some(result) { @kept.results[line] = result }
  }
}

fn Graph.add_copy(edit self, earlier: Earlier, cell: Cell, take parts: List<Word>) -> Cell {
  (node, line) = (earlier.graph.node_of(cell), earlier.graph.line_of(cell))
  @kept.copies.push(Duplicate { node, line, work: earlier.recorded_work(cell), parts })
  copy_at(@kept.copies.size - 1)
}

fn Earlier.recorded_work(self, cell: Cell) -> Work { @graph.recorded_work(@tree, cell) }

fn Earlier.is_filled(self, cell: Cell) -> Bool {
  @recorded_work(cell) is :visit(hole) and @types.checker.blanks[hole].is_filled
}

fn Earlier.parts(self, cell: Cell) -> List<(Word, Type)> {
  content = @tree.node(@graph.node_of(cell)).content
  match @recorded_work(cell) {
    :visit(hole) => {
      locals = @types.checker.scopes.locals_in(@types.checker.blanks[hole].scope)
      List.filled_by(locals.size, slot => {
        (@graph.local_at(cell, u32(slot)), @types.program.declaration(locals[slot]).type)
      })
    }
    :waiting(operator) | :stuck(operator) => List.filled_by(content.part_count, index => {
      (@graph.recorded_operand(@tree, cell, u32(index)), operator.takes())
    })
    :branch => [
      (@graph.recorded_operand(@tree, cell, 0), @types.program.subject_type(content.piece)),
    ]
    :running | :abandoned | :gone => []
  }
}

// allow(may-not-terminate): each call is one level deeper, up to max_copied_depth.
fn Copier.copy_value(edit self, edit to: Graph, value: Word, type: Type, depth: Int) -> Word {
  word = @earlier.graph.follow_ahead(@earlier.tree, value)
  if is_known(word) and type is :number | :boolean { return word }
  if depth > max_copied_depth { return pending(lost) }
  if cell_of(word) is some(cell) { return @copy_cell(edit to, cell, depth) }
  if type is :list(item) { return @copy_list(edit to, word, item, depth) }
  to.store.texts.copy_text(@earlier.graph.store.texts, word, edit @room) else pending(lost)
}

// allow(may-not-terminate): as for copy_value.
fn Copier.copy_cell(edit self, edit to: Graph, cell: Cell, depth: Int) -> Word {
  graph = @earlier.graph
  if cell == lost { return pending(lost) }

  // Another line's result is worked out again, and so shows more as its holes are filled.
  line = graph.line_of(cell)
  if line != @line and graph.follow_ahead(@earlier.tree, graph.line_word(line)) == pending(cell) {
    return graph.line_word(line)
  }

  match @earlier.recorded_work(cell) {
    :visit(_) if line == @line => pending(@firsts.get(cell) else lost)
    :waiting(_) | :stuck(_) | :branch if @room >= copy_bytes => {
      @room -= copy_bytes
      parts =
        @earlier.parts(cell).map(((word, type)) => @copy_value(edit to, word, type, depth + 1))
      pending(to.add_copy(@earlier, cell, parts))
    }
    else => pending(lost)
  }
}

// allow(may-not-terminate): as for copy_value.
fn Copier.copy_list(edit self, edit to: Graph, list: Word, item: Type, depth: Int) -> Word {
  graph = @earlier.graph
  var items = List<Word>(), rest = list
  while is_known(rest) and graph.store.lists.pair(rest) is some(pair) {
    if @room < pair_bytes {
      rest = pending(lost)
      break
    }

    @room -= pair_bytes
    items.push(@copy_value(edit to, pair.first, item, depth + 1))
    rest = graph.follow_ahead(@earlier.tree, pair.rest)
  }

  if cell_of(rest) is some(cell) { rest = @copy_cell(edit to, cell, depth + 1) }
  for first in reverse items { rest = to.store.lists.prepend(first, rest) }
  rest
}
