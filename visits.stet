// What each hole could see, each time that the run reached it.
part of holes

import ./machine/words { RowNumber }

// One time that the run reached a hole. It can still be read after the hole is filled. But once
// the memory has filled, it may show only that its local variables were dropped.
pub type Visit { pub readonly hole: Piece, row: u32, era: u32 }

Visit is Equal

pub data Binding { variable: Variable, name: Text, value: Value }

// The visits to one of `holes()`, in the order that a run from the start makes them. Any other
// piece has none.
pub fn Machine.visits(self, hole: Piece) -> List<Visit> {
  id = @checker.open.get(hole) else return []
  era = @runner.era
  @runner.graph.visits.map(@tree, @runner.graph.rows, id, row => Visit { hole, row, era })
}

// The variables that a filling could read at this visit, outermost first. A value that depended on
// another hole shows more once that one is filled.
pub fn Machine.variables_at(self, visit: Visit) -> List<Binding> {
  blank = @checker.blank(visit.hole)
  cell = Cell { node: blank.node, row: RowNumber(visit.row) }
  @checker.scopes.map_visible(blank.scope, (variable, location) => {
    declaration = @program.declaration(variable)
    value = match location {
      :local(_) if visit.era != @runner.era => @value(pending(graph.lost), declaration.type)
      :local(slot) => @value(@runner.graph.rows.saved(cell, slot), declaration.type)
      :line(line) => @line_value(line, declaration.type)
    }

    Binding { variable, name: declaration.name, value }
  })
}
