// Whether a piece fits a place that needs some type.
import ./program { Form, Program, Type }

// Why a piece doesn't fit.
pub type Mark =
  | wrong_type(Type)  // The type that it has.
  | out_of_scope
  | unexpected_list
  // A variable that the piece sets can't hold what it would be given.
  | wrong_variable_type
  | wrong_argument_count

// A piece that only passes on the value of a part always fits, since the part gets the mark.
pub fn mismatch(program: Program, form: Form, expected: Type) -> Mark? {
  found: Type = match form {
    :hole | :let(_, _, _) | :if_else(_, _, _) => return none
    :number(_) => :number
    :boolean(_) | :both(_, _) | :either(_, _) => :boolean
    :text(_) => :text
    :get(variable) => program.declaration(variable).type
    :unary(operator, _) => operator.gives
    :binary(operator, _, _) => operator.gives
    :call(function, arguments) => {
      signature = program.signature(function)
      if arguments.size != signature.parameters.size { return :wrong_argument_count }
      signature.result
    }
    :list(_) | :prepend(_, _) => return if expected is :list(_) { none } else { :unexpected_list }
    :repeat(cycle) if program.declaration(cycle.each).type != :number => return :wrong_variable_type
    :repeat(cycle) | :for_each(cycle) => program.declaration(cycle.so_far).type
    :split(split) => {
      list: Type = :list(program.declaration(split.first).type)
      return if program.declaration(split.rest).type == list { none } else { :wrong_variable_type }
    }
  }

  if found == expected { none } else { :wrong_type(found) }
}
