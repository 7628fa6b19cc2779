// What each hole could see, each time that the run reached it.
part of holes

import ./machine/graph { PackedCell, pack, unpack }
import ./machine/tree { HoleId }

// One time that the run reached a hole. It can still be read after the hole is filled. But once
// its line has been touched or the memory has filled, its local variables may be missing, or it
// may have no variables at all.
pub type Visit {
  pub readonly hole: Piece,
  // The piece may later be a hole somewhere else.
  id: HoleId,
  cell: PackedCell,
  era: u32,
}

Visit is Equal

pub data Binding { variable: Variable, name: Text, value: Value }

// The visits to one of `holes()`, in the order that a run from the start makes them. Any other
// piece has none. Of the visits by a line that has been given up, only the earliest is listed.
pub fn Machine.visits(self, hole: Piece) -> List<Visit> {
  id = @checker.open.get(hole) else return []
  era = @runner.era
  visits =
    @runner.graph.visits.map(@tree, @runner.graph.rows, id, cell => Visit { hole, id, cell, era })
  kept = @runner.graph.kept_visits(id)
  if kept.is_empty() { visits } else { @merged(id, visits, kept) }
}

// The variables that a filling could read at this visit, outermost first. A value that depended on
// another hole shows more once that one is filled. A visit that an edit has done away with sees no
// lines.
pub fn Machine.variables_at(self, visit: Visit) -> List<Binding> {
  if visit.era < @runner.first_era { return [] }
  blank = @checker.blanks[visit.id]
  cell = unpack(visit.cell, blank.node)
  is_gone =
    blank.is_dropped or (visit.era == @runner.era and @runner.graph.is_dropped(pending(cell)))
  lines = if is_gone { @tree.order.lines[..0] } else { blank.scope.lines(@tree.order) }
  @checker.scopes.map_visible(blank.scope, lines, (variable, location) => {
    declaration = @program.declaration(variable)
    value = match location {
      :local(_) if is_gone => @value(pending(graph.gone), declaration.type)
      :local(_) if visit.era != @runner.era => @value(pending(graph.lost), declaration.type)
      :local(slot) => @value(@runner.graph.local_at(cell, slot), declaration.type)
      :line(line) => @line_value(line, declaration.type)
    }

    Binding { variable, name: declaration.name, value }
  })
}

// Puts each kept visit after those of the lines above its own.
fn Machine.merged(self, id: HoleId, visits: [Visit], kept: [Cell]) -> List<Visit> {
  run = @runner.graph
  var all = List<Visit>(), rest = visits
  for cell in kept {
    (node, position) = (run.node_of(cell), run.position_of(@tree, cell))
    above =
      rest.partition_point(visit => run.position_of(@tree, unpack(visit.cell, node)) < position)
    all.extend(rest[..above])
    all.push(@visit_at(id, cell))
    rest = rest[above..]
  }

  all.extend(rest)
  all
}

fn Machine.visit_at(self, id: HoleId, cell: Cell) -> Visit {
  Visit { hole: @piece_of(cell), id, cell: pack(cell), era: @runner.era }
}
