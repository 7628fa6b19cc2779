// What can still be read once the memory has filled, above all of a line that has been given up.
import holes { Loop, Machine, Piece, Type }
import random
import ../../samples/pieces { repeated_sum, sum }
import ../helpers/editor { Editor }
import ../helpers/generator { Generator }
import ../helpers/hungry { Hunger, hungry_piece }
import ../helpers/machines { settle, small_machine }
import ../helpers/model { Term }
import ../helpers/partial { check_so_far }
import ../helpers/reading { blank, seen, shown }

// Names a value, reaches a hole, and then fills the memory. Returns that hole.
fn add_line_that_sees(edit m: Machine, take type: Type, value: Piece) -> Piece {
  hole = m.hole()
  body = m.binary(hole, :add, hungry_piece(edit m, :pairs))
  _ = m.line("line", :number, m.let(m.variable("x", type), value, body))
  hole
}

test "a hole that's first reached late in the line keeps that visit" {
  var m = small_machine()
  (i, early, late) = (m.variable("i", :number), m.hole(), m.hole())
  term = m.if_else(m.binary(m.get(i), :less, m.number(800)), early, late)
  _ = m.line("a", :number, sum(edit m, i, 1_000_000, term))
  expect m.run() == :out_of_memory and seen(m, early) == ["sum=0 i=1"]

  [visit] = seen(m, late) else panic("one visit is kept")
  expect visit.starts_with("sum=((((((… + ") and visit.ends_with(" i=800")
}

test "a kept visit shows its lists, texts and unfinished values, however often the memory fills" {
  var m = small_machine()
  (item, rest) = (m.hole(), m.hole())
  choice = m.if_else(m.binary(item, :less, m.number(2)), m.text("a"), m.text("b"))
  joined = m.binary(m.text("é"), :join, m.unary(:as_text, m.number(12)))
  list = m.prepend(m.text("one"), m.prepend(joined, m.prepend(choice, rest)))
  hole = add_line_that_sees(edit m, :list(:text), list)
  for hunger in Hunger.all {
    expect m.run() == :out_of_memory
    expect seen(m, hole)
      == ["x=[\"one\", \"é12\", if ({blank(item)} < 2) then … else …, ..{blank(rest)}]"]

    _ = m.line("hungry", :number, hungry_piece(edit m, hunger))
  }
}

test "a kept visit has the start of a list that's too long to keep" {
  var m = small_machine()
  (each, so_far) = (m.variable("i", :number), m.variable("items", :list(:number)))
  body = m.prepend(m.get(each), m.get(so_far))
  list = m.repeat(Loop { each, over: m.number(5000), so_far, start: m.list([]), body })
  hole = add_line_that_sees(edit m, :list(:number), list)
  expect m.run() == :out_of_memory

  text = m.describe(m.variables_at(m.visits(hole)[0])[0].value, 100_000)
  expect text.starts_with("[5000, 4999, 4998, ") and text.ends_with(", ..(out of memory)]")
}

test "a kept visit that saw another line's result shows more once that line does" {
  var m = small_machine()
  source = m.hole()
  p = m.line("p", :number, source)
  hole = add_line_that_sees(edit m, :number, m.get(p))
  expect m.run() == :out_of_memory and seen(m, hole) == ["p={blank(source)} x={blank(source)}"]

  m.fill(source, m.number(3))
  expect m.run() == :out_of_memory and seen(m, hole) == ["p=3 x=3"]
}

test "kept visits are listed in order among those of other lines" {
  var m = small_machine()
  (n, hole) = (m.variable("n", :number), m.hole())
  f = m.function([n], :number)
  m.fill(m.body(f), hole)
  for line in 0..6 {
    rest = if line % 3 == 1 { hungry_piece(edit m, :passes) } else { m.number(0) }
    calls = [0, 1].map(call => m.call(f, [m.number(10 * line + call)]))
    _ = m.line("line", :list(:number), m.list(calls + [rest]))
  }

  expect m.run() == :out_of_memory
  expect seen(m, hole) == [0, 1, 10, 20, 21, 30, 31, 40, 50, 51].map(value => "n={value}")
}

test "a visit is kept even if a later filling stops the line before it gets there" {
  var m = small_machine()
  (k, first, second) = (m.variable("k", :number), m.hole(), m.hole())
  a = m.line("a", :number, m.binary(first, :add, m.let(k, m.number(7), second)))
  expect m.run() == :finished

  m.fill(first, hungry_piece(edit m, each(Hunger.all)))
  expect m.run() == :out_of_memory and shown(m, a) == "(out of memory)"
  expect seen(m, second) == ["k=7"]
}

test "a line whose faults fill the memory keeps the earliest, in order among the others" {
  var m = small_machine()
  i = m.variable("i", :number)
  _ = m.line("above", :number, m.binary(m.number(7), :divide, m.number(0)))
  _ = m.line("a", :number, sum(edit m, i, 1_000_000, m.binary(m.get(i), :divide, m.number(0))))
  _ = m.line("below", :number, m.binary(m.number(9), :remainder, m.number(0)))
  expect m.run() == :out_of_memory
  expect m.faults().map(fault => m.describe(fault.operands[0])) == ["7", "1", "9"]
  expect m.faults().all(fault => fault.fault == :division_by_zero)
}

test "finding the earliest visits takes steps, and the program can be edited meanwhile" {
  var m = small_machine()
  (n, hole) = (m.variable("n", :number), m.hole())
  f = m.function([n], :number)
  m.fill(m.body(f), m.call(f, [hole]))
  for line in 0..2 { _ = m.line("line", :number, m.call(f, [m.number(line)])) }

  // The visits stop coming once the memory is full, well before they're dropped.
  var counts = List<Size>()
  while m.visits(hole).size >= (counts.last() else 0) {
    counts.push(m.visits(hole).size)
    _ = m.line("other", :number, m.hole())
    start = m.steps()
    expect m.run(100) == :paused and m.steps() - start < 110
  }

  expect counts.count(count => count == counts.last()) > 20
  expect m.run() == :out_of_memory and seen(m, hole) == ["n=0", "n=1"]
}

test "what the editor kept from before the memory filled shows nothing untrue" {
  var m = small_machine()
  (k, name) = (m.variable("k", :number), m.variable("name", :text))
  hole = m.hole()
  joined = m.binary(m.text("a"), :join, m.text("b"))
  line = m.line("line", :number, m.let(k, m.number(7), m.let(name, joined, hole)))
  m.run()
  result = m.result(line) else panic("it's a line")
  visit = m.visits(hole)[0]
  values = m.variables_at(visit).map(binding => binding.value)

  _ = m.line("hungry", :number, hungry_piece(edit m, :texts))
  expect m.run() == :out_of_memory and seen(m, hole) == ["k=7 name=\"ab\""]
  expect values.map(value => m.describe(value)) == ["7", "(out of memory)"]
  expect m.variables_at(visit).all(binding => m.view(binding.value) is :abandoned)

  m.fill(hole, m.get(k))
  expect m.run() == :out_of_memory and m.describe(result) == "7"
}

test "a number that was worked out stays on show while the run starts over" {
  var m = small_machine()
  i = m.variable("i", :number)
  long = m.line("long", :number, sum(edit m, i, 100_000, m.get(i)))
  m.run()

  for hunger in Hunger.all { _ = m.line("hungry", :number, hungry_piece(edit m, hunger)) }
  while m.run(500) == :paused { expect shown(m, long) == "5000050000" }
}

test "what a given-up line kept goes when it's touched, and stays when another line is" {
  var m = small_machine()
  (n, hole, one, zero) = (m.variable("n", :number), m.hole(), m.number(1), m.number(0))
  f = m.function([n], :number)
  m.fill(m.body(f), m.let(m.variable("unused", :number), hole, m.call(f, [m.get(n)])))
  _ = m.line("a", :number, m.binary(m.binary(m.number(1), :divide, zero), :add, m.call(f, [one])))
  b = m.line("b", :number, m.call(f, [m.number(2)]))
  expect m.run() == :out_of_memory and seen(m, hole) == ["n=1", "n=2"] and m.faults().size == 1
  visit = m.visits(hole)[0]

  m.replace(one, m.number(3))
  m.replace(zero, m.number(1))
  expect seen(m, hole) == ["n=2"] and m.faults().is_empty() and shown(m, b) == "(out of memory)"
  expect m.variables_at(visit).map(binding => m.describe(binding.value)) == ["(gone)"]
  expect m.run() == :out_of_memory and seen(m, hole) == ["n=3", "n=2"] and m.faults().is_empty()
}

test "a number that's on show while the run starts over goes when its line is touched" {
  var m = small_machine()
  one = m.number(1)
  long = m.line("long", :number, repeated_sum(edit m, 100_000, one))
  m.run()
  hungry = m.line("hungry", :number, hungry_piece(edit m, :pairs))
  while shown(m, hungry) != "(out of memory)" { m.run(100) }
  expect shown(m, long) == "100000"

  m.replace(one, m.number(2))
  expect shown(m, long) == "…"
  expect m.run() == :out_of_memory and shown(m, long) == "200000"
}

// A random line fills the memory once its own piece is done. Returns how many visits it kept.
fn check_kept_visits(seed: Int) -> Int {
  var generator = Generator.new(seed), rng = random.stream(seed, 1), kept = 0
  for _ in 0..2 { generator.add_line() }
  above = model.run(generator.source)
  var editor = Editor.new(generator.source, 1 << rng.below(10), 1 << 20)
  editor.machine.run(rng.below(100))

  generator.add_line()
  hungry = hungry_piece(edit editor.machine, Hunger.all[rng.below(Hunger.all.size)])
  editor.add_line_before(generator.source, hungry)
  expect settle(edit editor.machine) == :out_of_memory

  report = editor.report()
  var expected = model.run(generator.source)
  for node, edit final in expected.blanks {
    earlier = above.blanks.get(node).map(other => other.visits.size) else 0
    final.visits.truncate(earlier + 1)
    visits = (report.blanks.get(node) else panic("the hole is listed")).visits
    expect visits.size == final.visits.size
    if visits.size == earlier { continue }

    kept += 1
    for index, variable in final.visits[earlier] {
      if is_finished(variable.term) { expect visits[earlier][index] == variable }
    }
  }

  check_so_far(report, expected)
  editor.check_descriptions(generator.source, 200)
  kept
}

fn is_finished(term: Term) -> Bool {
  match term {
    :number(_) | :boolean(_) | :text(_) | :empty_list => true
    :list(first, rest) => is_finished(first) and is_finished(rest)
    else => false
  }
}

test "any line that's given up keeps its earliest visit to each hole" (seed: Int) {
  set_time_limit(120s)
  _ = check_kept_visits(seed)
}

test "given-up lines keep their earliest visits in fixed sessions, and there are many" {
  set_time_limit(120s)
  expect List.filled_by(50, seed => check_kept_visits(seed)).sum() > 50
}
