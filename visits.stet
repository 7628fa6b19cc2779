// What each hole could see, each time that the run reached it.
part of holes

import ./machine/compiler { OpenHole }
import ./machine/scopes { Scope }

// One time that the run reached a hole. It can still be read after the hole is filled.
pub type Visit { pub readonly hole: Piece, cell: CellId, scope: Scope, snapshot: Snapshot }

Visit is Equal

pub data Binding { variable: Variable, name: Text, value: Value }

// The visits to one of `holes()`, in the order that a run from the start makes them. Any other
// piece has none.
pub fn Machine.visits(self, hole: Piece) -> List<Visit> {
  @runner.graph.visits_to(hole).map(cell => @visit(hole, cell))
}

// The variables that a filling could read at this visit, outermost first. A value that depended on
// another hole shows more once that one is filled.
pub fn Machine.variables_at(self, visit: Visit) -> List<Binding> {
  @compiler.scopes.visible(visit.scope).map(((variable, location)) => {
    word = match location {
      :register(register) => @runner.graph.saved_value(visit.snapshot, register)
      :line(line) => @runner.graph.line_value(line)
    }

    declaration = @program.declaration(variable)
    Binding { variable, name: declaration.name, value: Value { word, type: declaration.type } }
  })
}

fn Machine.visit(self, hole: Piece, cell: CellId) -> Visit {
  snapshot = @runner.graph.visit_snapshot(cell)
  Visit { hole, cell, scope: @open_hole(hole).place.scope, snapshot }
}

fn Machine.open_hole(self, hole: Piece) -> read OpenHole {
  @compiler.holes.get(hole) else panic("a hole that has suspended visits is open")
}
