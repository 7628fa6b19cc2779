// Chooses the instruction for a calculation or a test. One with a constant takes it in, and so do a
// few common pairs, such as `3 * n + 1` and `n % 2 == 0`.
part of compiler

import ./arithmetic { answer, is_number, is_on_numbers }
import ./bytecode { Operands, orderings_of }
import ./effects { calculated, destination, verdict, word_in }
import ./numbers { Number }
import ./program { Binary }
import ./words { Word, is_known, is_value }

// A calculation on numbers, with the constant on its right.
data WithConstant { operand: NodeId, operator: Binary, constant: Number }

// An instruction that still needs its target. If it's reversed, it jumps when the condition holds.
data Test { instruction: Instruction, inputs: [Input; 2], is_reversed: Bool = false }

// The operator that gives the same answer with its operands swapped.
table mirror_of(operator: Binary) -> Binary? {
  :add       => :add
  :multiply  => :multiply
  :equal     => :equal
  :not_equal => :not_equal
  :less      => :greater
  :at_most   => :at_least
  :at_least  => :at_most
  :greater   => :less
  else       => none
}

fn Compiler.with_constant(self, tree: Tree, id: NodeId) -> WithConstant? {
  claim if result is some(found) { @is_same_calculation(tree, id, found) }

  :binary(operator) = @kind(tree, id) else return none
  if operator.takes != :number { return none }
  left = tree.node(id).content.first_part
  if @kind(tree, left + 1) is :constant(word) {
    return WithConstant { operand: left, operator, constant: Number(word) }
  }

  :constant(word) = @kind(tree, left) else return none
  WithConstant { operand: left + 1, operator: try mirror_of(operator), constant: Number(word) }
}

fn Compiler.calculation(edit self, tree: Tree, id: NodeId, place: Place) {
  (instruction, inputs) =
    @short_calculation(tree, id, place) else @plain_calculation(tree, id, place)
  @produce(place, instruction, Site { node: id, place, inputs })
}

fn Compiler.short_calculation(
  edit self,
  tree: Tree,
  id: NodeId,
  place: Place,
) -> (Instruction, [Input; 2])? {
  claim if result is some((chosen, inputs)) {
    (old self).calculates(tree, id, place, chosen, inputs)
  }

  WithConstant { operand, operator, constant } = try @with_constant(tree, id)
  if orderings_of(operator) is not none { return none }

  addend = if operator == :subtract { -constant } else { constant }
  if operator is :add | :subtract
      and @with_constant(tree, operand) is some(inner)
      and inner.operator == :multiply
      and i32.of(inner.constant) is some(factor) {
    scaled = @input(tree, inner.operand, place)
    return (:multiply_add(place.to, scaled.register, factor, addend), [scaled; 2])
  }

  from = @input(tree, operand, place)
  instruction: Instruction = match operator {
    :multiply => :multiply_constant(place.to, from.register, constant)
    :divide if bits_of(constant) is some(bits) => :shift(place.to, from.register, bits)
    :divide => :divide_constant(place.to, from.register, constant)
    :remainder => :remainder_constant(place.to, from.register, constant)
    else => :add_constant(place.to, from.register, addend)
  }

  (instruction, [from; 2])
}

fn Compiler.plain_calculation(
  edit self,
  tree: Tree,
  id: NodeId,
  place: Place,
) -> (Instruction, [Input; 2]) {
  claim if (old self).kind(tree, id) == tree.node(id).content.kind and result.0 is not :calculate {
    (old self).calculates(tree, id, place, result.0, result.1)
  }

  inputs = @inputs(tree, id, place)
  operands = Operands { to: place.to, left: inputs[0].register, right: inputs[1].register }
  instruction: Instruction = match tree.node(id).content.kind {
    :unary(:negate) => :multiply_add(place.to, operands.left, -1, 0)
    :unary(:is_not) => :multiply_add(place.to, operands.left, -1, 1)
    :binary(:add) => :add(operands)
    :binary(:subtract) => :subtract(operands)
    :binary(:multiply) => :multiply(operands)
    :binary(:divide) => :divide(operands)
    :binary(:remainder) => :remainder(operands)
    :binary(operator) if orderings_of(operator) is some(orderings) => :compare(orderings, operands)
    else => :calculate
  }

  (instruction, inputs)
}

fn Compiler.test(edit self, tree: Tree, condition: NodeId, place: Place) -> Test {
  claim every values: List<Word> {
    every frame: List<Word> {
      if (old self).are_values(tree, values)
          and are_loaded(result.inputs, values, frame)
          and (old self).is_condition(tree, condition) {
        result.decides(frame, known(values, condition))
      }
    }
  }

  if @with_constant(tree, condition) is some(comparison) {
    return @constant_test(tree, comparison, place)
  }

  if @kind(tree, condition) is :binary(operator) and operator.takes == :number {
    inputs = @inputs(tree, condition, place)
    (left, right) = (inputs[0].register, inputs[1].register)
    instruction: Instruction = match operator {
      :less | :at_least => :if_less(0, left, right)
      :greater | :at_most => :if_less(0, right, left)
      else => :if_equal(0, left, right)
    }

    return Test { instruction, inputs, is_reversed: operator is :at_least | :at_most | :not_equal }
  }

  input = @input(tree, condition, place)
  Test { instruction: :if_equal_constant(0, input.register, 1), inputs: [input; 2] }
}

fn Compiler.constant_test(edit self, tree: Tree, comparison: WithConstant, place: Place) -> Test {
  WithConstant { operand, operator, constant } = comparison
  is_reversed = operator is :at_least | :greater | :not_equal
  if operator is :equal | :not_equal
      and @kind(tree, operand) is :binary(:remainder)
      and i32.of(constant) is some(wanted) {
    return Test { ..@remainder_test(tree, operand, wanted, place), is_reversed }
  }

  input = @input(tree, operand, place)
  instruction: Instruction = match operator {
    :less | :at_least => :if_less_constant(0, input.register, constant)
    :at_most | :greater => :if_less_constant(0, input.register, Int(constant) + 1)
    else => :if_equal_constant(0, input.register, constant)
  }

  Test { instruction, inputs: [input; 2], is_reversed }
}

fn Compiler.remainder_test(edit self, tree: Tree, id: NodeId, wanted: i32, place: Place) -> Test {
  remainder = @with_constant(tree, id) else {
    inputs = @inputs(tree, id, place)
    return Test {
      instruction: :if_remainder(0, inputs[0].register, inputs[1].register, wanted),
      inputs,
    }
  }

  input = @input(tree, remainder.operand, place)
  instruction: Instruction = if bits_of(remainder.constant) is none {
    :if_remainder_constant(0, input.register, wanted, remainder.constant)
  } else {
    :if_low_bits(0, input.register, wanted, Int(remainder.constant) - 1)
  }

  Test { instruction, inputs: [input; 2] }
}

fn Test.aimed_at(self, target: Address) -> Instruction {
  claim effects.target(result) == target
  claim every frame: List<Word> { verdict(result, frame) == verdict(@instruction, frame) }

  match @instruction {
    :if_less(_, left, right) => :if_less(target, left, right)
    :if_equal(_, left, right) => :if_equal(target, left, right)
    :if_less_constant(_, left, right) => :if_less_constant(target, left, right)
    :if_equal_constant(_, left, right) => :if_equal_constant(target, left, right)
    :if_remainder(_, left, right, wanted) => :if_remainder(target, left, right, wanted)
    :if_remainder_constant(_, left, wanted, right) =>
      :if_remainder_constant(target, left, wanted, right)
    :if_low_bits(_, left, wanted, mask) => :if_low_bits(target, left, wanted, mask)
    else => panic("no other instruction tests a condition")
  }
}

// Which power of two a number is, if it's one.
fn bits_of(number: Number) -> bytecode.Bits? {
  claim if result is some(bits) {
    every n: Number { n >> bits == answer(:divide, n, number) }
  }

  claim if result is not none {
    every n: Number { n & (number - 1) == answer(:remainder, n, number) }
  } by {
    if result is some(bits) { low_bits_are_remainder(n, bits) }
  }

  if number > 0 and u64(number).is_power_of_two() {
    bytecode.Bits.of(u64(number).trailing_zeros())
  } else {
    none
  }
}

// The claims above are about any run that reaches the node, in which `values` has what each node
// came to, and `frame` has the registers.

// Whether the instruction sets its place to the node's value if that's known, and otherwise stops.
spec fn Compiler.calculates(
  self,
  tree: Tree,
  id: NodeId,
  place: Place,
  instruction: Instruction,
  inputs: [Input; 2],
) -> Bool {
  destination(instruction) == place.to and every values: List<Word> {
    every frame: List<Word> {
      if @are_values(tree, values) and are_loaded(inputs, values, frame) {
        calculated(instruction, frame) == known(values, id)
      }
    }
  }
}

// Whether the test goes the way that a condition with this value says, and stops if there's none.
spec fn Test.decides(self, frame: [Word], condition: Int?) -> Bool {
  verdict(@instruction, frame) == condition.map(value => (value == 1) != @is_reversed)
}

spec fn Compiler.is_condition(self, tree: Tree, id: NodeId) -> Bool {
  if @kind(tree, id) is :binary(operator) { operator.gives == :boolean }
}

spec fn Compiler.is_same_calculation(self, tree: Tree, id: NodeId, found: WithConstant) -> Bool {
  is_on_numbers(found.operator)
    and @kind(tree, id) is :binary(operator)
    and operator.gives == found.operator.gives
    and every values: List<Word> {
      if @are_values(tree, values) {
        known(values, id) == answer(found.operator, word_in(values, found.operand), found.constant)
      }
    }
}

spec fn Compiler.are_values(self, tree: Tree, values: [Word]) -> Bool {
  every id: NodeId {
    is_value(word_in(values, id)) and (id >= tree.size() or @has_right_value(tree, values, id))
  }
}

spec fn Compiler.has_right_value(self, tree: Tree, values: [Word], id: NodeId) -> Bool {
  content = tree.node(id).content
  left = word_in(values, content.first_part)
  match @kind(tree, id) {
    :constant(word) => word_in(values, id) == word
    :unary(:negate) => known(values, id) == answer(:subtract, 0, left)
    :unary(:is_not) => known(values, id) == answer(:subtract, 1, left)
    :binary(operator) if is_on_numbers(operator) => {
      content.part_count == 2
        and known(values, id) == answer(operator, left, word_in(values, content.first_part + 1))
    }
    else => true
  }
}

spec fn are_loaded(inputs: [Input; 2], values: [Word], frame: [Word]) -> Bool {
  word_in(frame, inputs[0].register) == word_in(values, inputs[0].node)
    and word_in(frame, inputs[1].register) == word_in(values, inputs[1].node)
}

spec fn known(values: [Word], id: NodeId) -> Int? {
  if is_known(word_in(values, id)) { word_in(values, id) } else { none }
}

proof fn low_bits_are_remainder(n: Number, bits: bytecode.Bits) {
  claim n & ((1 << bits) - 1) == Int(n).floor_mod(1 << bits)
}
