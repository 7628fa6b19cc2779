// Random editing sessions, in which resuming has to give what a run from the start gives.
import holes { Machine, Value }
import random
import ./helpers/editor { Editor }
import ./helpers/generator { Generator, pick_hole }
import ./helpers/model
import ./helpers/partial { check_so_far }

fn check_session(seed: Int) {
  var generator = Generator.new(seed), rng = random.stream(seed, 1)
  for _ in 0..3 { generator.add_line() }

  // Short turns make the lines interrupt each other.
  var editor = Editor.new(generator.source, steps_per_turn: 1 << rng.below(10))
  for _ in 0..14 {
    expected = model.run(generator.source)

    // A run is often interrupted, and sometimes several edits are made before it catches up.
    for _ in 0..rng.below(4) { editor.machine.run(rng.below(30)) }
    check_so_far(editor.report(), expected)
    if rng.chance(0.6) {
      var fresh = Editor.new(generator.source)
      expect fresh.machine.run() == :finished
      expect editor.machine.run() == :finished
      expect fresh.report() == expected
      expect editor.report() == expected
    }

    editor.check_descriptions(generator.source, if rng.chance(0.5) { 200 } else { rng.below(30) })

    if pick_hole(edit rng, expected) is some(hole) {
      filling = generator.fill(hole)
      editor.fill(generator.source, hole, filling)
    } else {
      generator.add_line()
      editor.add_new_lines(generator.source)
    }
  }
}

test "resuming, a fresh run and the model agree after each edit" (seed: Int) { check_session(seed) }

test "resuming, a fresh run and the model agree in fixed sessions" { check_session(each(0..100)) }

// Builds loops from the top down, so each filling takes over several visits.
fn check_blocks(seed: Int) {
  var generator = Generator.new(seed), rng = random.stream(seed, 1)
  for _ in 0..2 { generator.add_empty_loop() }

  var editor = Editor.new(generator.source, steps_per_turn: 1 << rng.below(10))
  var kept = List<(Value, List<Value>)>()
  for edits in 0..30 {
    expected = model.run(generator.source)
    editor.machine.run(rng.below(20))
    check_so_far(editor.report(), expected)
    if rng.chance(0.6) {
      expect editor.machine.run() == :finished
      expect editor.report() == expected
      for value in editor.values() {
        operands = operands_of(editor.machine, value)
        if not operands.is_empty() { kept.push((value, operands)) }
      }
    }

    hole = pick_hole(edit rng, expected) else break
    filling = generator.fill_with_block(hole, rng.below(20) < min(edits, 16))
    editor.fill(generator.source, hole, filling)
    if rng.chance(0.3) { editor.check_descriptions(generator.source, 200) }
  }

  // An operand that was read long ago shows what its calculation now shows, or else has a value.
  expect editor.machine.run() == :finished
  m = editor.machine
  for (value, before) in kept {
    now = operands_of(m, value)
    if now.is_empty() {
      expect before.all(operand => m.view(operand) is :number(_) | :boolean(_) | :text(_))
    } else {
      expect before.map(operand => m.describe(operand)) == now.map(operand => m.describe(operand))
    }
  }
}

fn operands_of(machine: Machine, value: Value) -> List<Value> {
  if machine.view(value) is :calculation(calculation) { calculation.operands } else { [] }
}

test "a program that's built a block at a time agrees with the model" (seed: Int) {
  check_blocks(seed)
}

test "programs built a block at a time agree with the model in fixed sessions" {
  check_blocks(each(0..50))
}
