// Drops the work of the lines that an edit has touched, and leaves the others' as it is.
//
// A dropped line's cells stay where they are until the run starts over, since its rows lie among
// those of other lines that call the same functions. They're never advanced or listed again. Every
// line that uses a dropped one is dropped with it, so no other is left waiting for one of its
// cells, though a value may still be forwarded through one.
part of graph

// Leaves these lines without a result, until they're added again.
pub fn Graph.drop_lines(edit self, tree: Tree, checker: Checker, lines: [LineNumber]) {
  holes = tree.holes_under(lines.map(line => @line_node(line)))
  for line in lines {
    @rows.drop_line(line)
    @needs.forget(line)
    @lines[line] = gone
  }

  @agenda.drop_lines(lines)
  @kept.forget(Set.of(lines))
  @faulty.retain(cell => not @rows.is_dropped(cell))
  for hole in holes {
    if checker.blanks[hole].is_dropped { @visits.clear(hole) } else { @visits.prune(@rows, hole) }
  }

  for edit sweep in @sweeps { sweep.prune(@rows) }
}

fn Sweep.prune(edit self, rows: Rows) {
  var left = Column.new()
  for index in @next..@rows.size {
    row = RowNumber(@rows.get(index))
    if not rows.is_dropped(Cell { node: @node, row }) { left.push(row) }
  }

  (@rows, @next) = (left, 0)
}
