// Random pieces that are large enough for the compiler to change its ways. It puts off what's over
// 64 deep or comes after 256 instructions, and searches only 16 nodes of a call's arguments.
import holes { Machine, Split }
import random
import ./helpers/editor { Editor }
import ./helpers/generator { Generator, pick_hole }
import ./helpers/model
import ./helpers/reading { seen, shown }

fn check_buried_lines(seed: Int) {
  var generator = Generator.new(seed), rng = random.stream(seed, 1)
  for _ in 0..3 {
    generator.add_line()
    if rng.chance(0.5) {
      generator.bury_last_line(58 + rng.below(8), 0)
    } else {
      generator.bury_last_line(1, 115 + rng.below(20))
    }
  }

  var editor = Editor.new(generator.source, steps_per_turn: 1 << rng.below(10))
  for _ in 0..5 {
    expected = model.run(generator.source, 3)
    var fresh = Editor.new(generator.source)
    expect fresh.machine.run() == :finished and fresh.report(3) == expected
    expect editor.machine.run() == :finished and editor.report(3) == expected

    hole = pick_hole(edit rng, expected) else break
    filling = generator.fill(hole)
    editor.fill(generator.source, hole, filling)
  }
}

test "lines that are deep or long agree with the model" (seed: Int) { check_buried_lines(seed) }

test "a fixed set of deep or long lines agrees with the model" { check_buried_lines(each(0..50)) }

test "a call that's its function's last work can have many long arguments" (seed: Int) {
  var m = Machine.new(), rng = random.new(seed)
  count = 1 + rng.below(24)
  parameters = List.filled_by(count, _ => m.variable("p", :number))
  (shown_at, passing) = (m.function(parameters, :number), m.function(parameters, :number))

  // Each argument is one of the parameters, with 1 added some number of times.
  picks = List.filled_by(count, _ => (rng.below(count), rng.below(1 << rng.below(6))))
  arguments = picks.map(((pick, added)) => {
    var argument = m.get(parameters[pick])
    for _ in 0..added { argument = m.binary(argument, :add, m.number(1)) }
    argument
  })

  m.fill(m.body(passing), m.call(shown_at, arguments))
  _ = m.line("line", :number, m.call(passing, List.filled_by(count, at => m.number(100 * at))))
  m.run()
  expected = picks.map(((pick, added)) => "p={100 * pick + added}").join(" ")
  expect seen(m, m.body(shown_at)) == [expected]
}

test "a split has room for its variables, though neither of its sides has code yet" {
  var m = Machine.new()
  items = m.line("items", :list(:number), m.list([m.number(7)]))
  m.run()

  (first, rest) = (m.variable("first", :number), m.variable("rest", :list(:number)))
  var piece = m.split(Split {
    list: m.get(items),
    if_empty: m.number(0),
    first,
    rest,
    if_items: m.get(first),
  })

  for _ in 0..5 { piece = m.let(m.variable("x", :number), m.number(0), piece) }
  long = m.list(List.filled_by(200, item => m.number(item)))
  a = m.line("a", :number, m.let(rest, m.prepend(m.number(0), long), piece))
  expect m.run() == :finished and shown(m, a) == "7"
}
