// Which variables can be seen from each place in a program, and where their values are.
import ./program { Variable }
import ./roots { Root }
import ./tree { Slot }
import ./words { LineNumber }

type LocalId = index of Scopes.locals
type Local { variable: Variable, slot: Slot, outer: LocalId? }

// A scope never changes, so a hole can keep its own for when it's filled.
pub type Scope {
  pub readonly root: Root,
  innermost: LocalId? = none,
  line_count: u32,
  pub readonly slots: u32 = 0,
  // False only if no variable hides another.
  may_hide: Bool = false,
}

// A scope with more locals than this isn't searched for one that's hidden.
const searched_slots = 32

pub type Location = local(Slot) | line(LineNumber)

pub type Scopes {
  locals: List<Local> = [],
  pub readonly line_variables: List<Variable> = [],
  lines: Map<Variable, LineNumber> = Map(),
}

// A line sees those above it, and a function sees none.
pub fn Scope.of(root: Root) -> Scope {
  Scope { root, line_count: if root is :line(line) { line } else { 0 } }
}

pub fn Scope.without_lines(self) -> Scope { Scope { ..self, line_count: 0 } }

pub fn Scopes.new() -> Scopes { Scopes {} }

pub fn Scopes.line_of(self, variable: Variable) -> LineNumber? { try @lines.get(variable) }

pub fn Scopes.add_line(edit self, variable: Variable) -> LineNumber {
  require not @lines.has(variable)

  line = u32(@lines.size)
  @lines[variable] = line
  @line_variables.push(variable)
  line
}

pub fn Scopes.bind(edit self, scope: Scope, variable: Variable) -> Scope {
  may_hide = scope.may_hide or scope.slots > searched_slots or @find(scope, variable) is not none
  @locals.push(Local { variable, slot: scope.slots, outer: scope.innermost })
  Scope { ..scope, innermost: LocalId(@locals.size - 1), slots: scope.slots + 1, may_hide }
}

pub fn Scopes.find(self, scope: Scope, variable: Variable) -> Location? {
  var next = scope.innermost
  while next is some(id) {
    local = @locals[id]
    if local.variable == variable { return :local(local.slot) }
    next = local.outer
  }

  line = try @line_of(variable)
  if line < scope.line_count { :line(line) } else { none }
}

// The variable in each slot, even one that's hidden.
pub fn Scopes.locals_in(self, scope: Scope) -> List<Variable> {
  var found = List<Variable>(), next = scope.innermost
  while next is some(id) {
    found.push(@locals[id].variable)
    next = @locals[id].outer
  }

  found.reversed()
}

// Makes something of every variable that `find` finds, outermost first.
pub inline fn Scopes.map_visible<T: Owned>(
  self,
  scope: Scope,
  make: fn(Variable, Location) -> T,
) -> List<T> {
  var found = List<T>(), seen = Set<Variable>(), next = scope.innermost
  found.reserve_exact(Int(scope.slots) + scope.line_count)
  while next is some(id) {
    local = @locals[id]
    if not scope.may_hide or seen.add(local.variable) {
      found.push(make(local.variable, :local(local.slot)))
    }

    next = local.outer
  }

  for line in reverse 0..scope.line_count {
    variable = @line_variables[line]
    if not scope.may_hide or not seen.has(variable) { found.push(make(variable, :line(line))) }
  }

  found.reverse()
  found
}
