// Each shape that has an instruction of its own, at the edges, compared with the model.
import holes { Binary, max_number }
import random
import ./helpers/editor { Editor }
import ./helpers/model { Source }

const edges: List<Int> = [0, 1, -1, 2, 3, -4, 1 << 31, 1 << 59, max_number, -max_number]

// A constant, or a piece that comes to the same in a register.
fn number(edit source: Source, value: Int, is_constant: Bool) -> Int {
  if is_constant { return source.add(:number(value)) }
  negated = source.add(:number(-value))
  source.add(:unary(:negate, negated))
}

fn calculate(edit source: Source, left: Int, operator: Binary, pick: u8) -> Int {
  right = number(edit source, edges[Int(pick) % edges.size], pick < 192)
  is_swapped = (pick / 10) % 4 == 0
  source.add(
    if is_swapped { :binary(right, operator, left) } else { :binary(left, operator, right) }
  )
}

test "two calculations in a row agree with the model, before and after their operand is known" (
  seed: Int,
) {
  var rng = random.new(seed), source = Source {}
  hole = source.add(:hole)
  source.add_line(:number, hole)
  for inner in Binary.all.filter(operator => operator.gives == :number) {
    for outer in Binary.all.filter(operator => operator.takes == :number) {
      operand = source.add(:get(0))
      first = calculate(edit source, operand, inner, u8(rng.below(256)))
      var node = calculate(edit source, first, outer, u8(rng.below(256)))
      if outer.gives == :boolean {
        (yes, no) = (number(edit source, 1, true), number(edit source, 2, true))
        node = source.add(:if_else(node, yes, no))
      }

      source.add_line(:number, node)
    }
  }

  var editor = Editor.new(source)
  expect editor.machine.run() == :finished and editor.report() == model.run(source)

  filling = number(edit source, edges[rng.below(edges.size)], true)
  source.nodes[hole] = :filled(filling)
  editor.fill(source, hole, filling)
  var fresh = Editor.new(source)
  expected = model.run(source)
  expect editor.machine.run() == :finished and editor.report() == expected
  expect fresh.machine.run() == :finished and fresh.report() == expected
}
