// Which variables can be seen from each place in a program, and where their values are.
import ./line_order { LineOrder }
import ./program { Variable }
import ./roots { Root }
import ./tree { Slot }
import ./words { LineNumber }

type LocalId = index of Scopes.locals
type Local { variable: Variable, slot: Slot, outer: LocalId? }

// A scope's locals never change, so a hole can keep its own for when it's filled. The lines in it
// are those that are now above its root.
pub type Scope {
  pub readonly root: Root,
  innermost: LocalId? = none,
  pub readonly slots: u32 = 0,
  // False only if no variable hides another.
  may_hide: Bool = false,
}

// A scope with more locals than this isn't searched for one that's hidden.
const searched_slots = 32

pub type Location = local(Slot) | line(LineNumber)

pub type Scopes {
  locals: List<Local> = [],
  // These have every line that there has been, by its number.
  pub readonly line_variables: List<Variable> = [],
  lines: Map<Variable, LineNumber> = Map(),
}

pub fn Scope.of(root: Root) -> Scope { Scope { root } }

pub inline fn Scope.lines(self, order: LineOrder) -> [LineNumber] {
  order.lines[..if @root is :line(line) { order.position(line) } else { 0 }]
}

pub fn Scopes.new() -> Scopes { Scopes {} }

// Ends every scope. The lines keep their numbers.
pub fn Scopes.clear(edit self) { @locals = [] }

pub fn Scopes.line_of(self, variable: Variable) -> LineNumber? { try @lines.get(variable) }

pub fn Scopes.add_line(edit self, variable: Variable) -> LineNumber {
  require not @lines.has(variable)

  line = u32(@lines.size)
  @lines[variable] = line
  @line_variables.push(variable)
  line
}

pub fn Scopes.bind(edit self, scope: Scope, variable: Variable) -> Scope {
  // A line that can't be seen from here may be moved to where it can.
  may_hide = scope.may_hide
    or scope.slots > searched_slots
    or @lines.has(variable)
    or @slot_of(scope, variable) is not none
  @locals.push(Local { variable, slot: scope.slots, outer: scope.innermost })
  Scope { ..scope, innermost: LocalId(@locals.size - 1), slots: scope.slots + 1, may_hide }
}

pub fn Scopes.find(self, order: LineOrder, scope: Scope, variable: Variable) -> Location? {
  if @slot_of(scope, variable) is some(slot) { return :local(slot) }
  line = try @line_of(variable)
  if scope.root is :line(own) and order.is_above(line, own) { :line(line) } else { none }
}

fn Scopes.slot_of(self, scope: Scope, variable: Variable) -> Slot? {
  var next = scope.innermost
  while next is some(id) {
    local = @locals[id]
    if local.variable == variable { return local.slot }
    next = local.outer
  }

  none
}

// The variable in each slot, even one that's hidden.
pub fn Scopes.locals_in(self, scope: Scope) -> List<Variable> {
  var found = List<Variable>(), next = scope.innermost
  while next is some(id) {
    found.push(@locals[id].variable)
    next = @locals[id].outer
  }

  found.reversed()
}

// Makes something of these lines and the scope's locals, outermost first, but for any that's
// hidden.
pub inline fn Scopes.map_visible<T: Owned>(
  self,
  scope: Scope,
  lines: [LineNumber],
  make: fn(Variable, Location) -> T,
) -> List<T> {
  var found = List<T>(), seen = Set<Variable>(), next = scope.innermost
  found.reserve_exact(Int(scope.slots) + lines.size)
  while next is some(id) {
    local = @locals[id]
    if not scope.may_hide or seen.add(local.variable) {
      found.push(make(local.variable, :local(local.slot)))
    }

    next = local.outer
  }

  for line in reverse lines {
    variable = @line_variables[line]
    if not scope.may_hide or not seen.has(variable) { found.push(make(variable, :line(line))) }
  }

  found.reverse()
  found
}
