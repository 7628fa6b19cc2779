// Finds each line's earliest visit to each hole, and its earliest fault at each piece. There may be
// millions to look through, so it takes steps and can be paused. No other work is done meanwhile.
part of graph

// `looked_at` is how many of the visits to `hole` are done.
type Survey {
  hole: HoleId = 0,
  looked_at: u32 = 0,
  faults: Size = 0,
  firsts: Map<(LineNumber, NodeId), Cell> = Map(),
}

pub fn Graph.start_survey(edit self) { @survey = Survey {} }

// Returns false if the steps reach `until` before it's done.
pub fn Graph.go_on_surveying(edit self, tree: Tree, until: Int) -> Bool {
  while @survey.hole < @visits.hole_count() {
    while @visits.candidate(@rows, @survey.hole, @survey.looked_at) is some(cell) {
      if not @look_at(tree, cell, until) { return false }
      @survey.looked_at += 1
    }

    (@survey.hole, @survey.looked_at) = (@survey.hole + 1, 0)
  }

  while @faulty.get(@survey.faults) is some(cell) {
    if not @look_at(tree, cell, until) { return false }
    @survey.faults += 1
  }

  true
}

// The holes that these lines have visited, or that the lines they need have. Filling any other
// changes nothing that they've done so far. The survey has to be done.
pub fn Graph.holes_behind(self, tree: Tree, lines: [LineNumber]) -> Set<HoleId> {
  needed = @needs.with_needed(lines)
  var holes = Set<HoleId>()
  for (line, node), _ in @survey.firsts {
    if needed.has(line) and tree.node(node).content.kind is :hole(hole) { holes.add(hole) }
  }

  holes
}

// What the survey found, in the order of a run from the start.
fn Graph.firsts(self, tree: Tree) -> List<Cell> {
  var cells = @survey.firsts.values()
  cells.sort_with((a, b) => @rows.comes_first(tree, a, b))
  cells
}

fn Graph.look_at(edit self, tree: Tree, cell: Cell, until: Int) -> Bool {
  if @steps >= until { return false }
  @steps += 1
  edit first = @survey.firsts.get_or_insert((@rows.line_of(cell), cell.node), cell)
  if @rows.comes_first(tree, cell, first) { first = cell }
  true
}
