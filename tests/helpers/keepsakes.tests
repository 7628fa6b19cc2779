// What an editor has read earlier in a session. It may go missing, but never becomes wrong.
import holes { Machine, Value, Visit }
import ./editor { Editor }
import ./reading { if_whole }

// What a session does to its program. Adding a last line counts as a filling.
pub type Edits = fillings | of_any_kind

// `whole` is how the value was shown, if nothing was missing from it.
data Keepsake { value: Value, whole: Text?, is_result: Bool }

pub type Keepsakes {
  edits: Edits,
  values: List<Keepsake> = [],
  visits: List<(Visit, List<Keepsake>)> = [],
}

pub fn Keepsakes.new(edits: Edits) -> Keepsakes { Keepsakes { edits } }

// Checks all that has been kept, and then keeps the results and each hole's first and last visits.
pub fn Keepsakes.check_and_add(edit self, editor: Editor) {
  m = editor.machine
  for kept in @values { @check(m, kept.value, kept) }
  for (visit, before) in @visits { @check_visit(m, visit, before) }

  for result in editor.results() { @add_with_parts(m, keepsake(m, result, is_result: true)) }
  for hole in m.holes() {
    visits = m.visits(hole.piece)
    for visit in visits.first_items(1) { @visits.push((visit, variables_at(m, visit))) }
    for visit in visits.last_items(1) {
      variables = variables_at(m, visit)
      for variable in variables { @add_with_parts(m, variable) }
      if visits.size > 1 { @visits.push((visit, variables)) }
    }
  }
}

// A value that wasn't whole only has to be readable.
fn Keepsakes.check(self, m: Machine, value: Value, before: Keepsake) {
  now = m.describe(value)
  if before.whole is none or before.whole == now { return }

  // A line's result follows its line, which may be run again or changed.
  expect before.is_result or now.contains("(gone)") or now.contains("(out of memory)")

  if @edits == :fillings {
    expect m.view(value) is :running | :abandoned
      or (value.type is :list(_) and if_whole(m, value) is none)
  }
}

// Any edit but a filling can change which variables a visit has.
fn Keepsakes.check_visit(self, m: Machine, visit: Visit, before: [Keepsake]) {
  bindings = m.variables_at(visit)
  if @edits == :fillings {
    expect bindings.size == before.size
    for index, binding in bindings { @check(m, binding.value, before[index]) }
  } else {
    for binding in bindings { _ = m.describe(binding.value) }
  }
}

fn Keepsakes.add_with_parts(edit self, m: Machine, take kept: Keepsake) {
  parts: List<Value> = match m.view(kept.value) {
    :list(first, rest) => [first, rest]
    :calculation(calculation) => calculation.operands
    else => []
  }

  for part in parts { @values.push(keepsake(m, part, is_result: false)) }
  @values.push(kept)
}

// An Editor gives all its lines the same name.
fn variables_at(m: Machine, visit: Visit) -> List<Keepsake> {
  m.variables_at(visit).map(binding => keepsake(m, binding.value, binding.name == "line"))
}

fn keepsake(m: Machine, take value: Value, is_result: Bool) -> Keepsake {
  Keepsake { whole: if_whole(m, value), value, is_result }
}
