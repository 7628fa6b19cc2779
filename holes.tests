// Random sessions in which an edit has to repeat no work. This file can see the machine's store.
import random
import ./tests/helpers/editor { Editor }
import ./tests/helpers/generator { Generator, pick_hole }
import ./tests/helpers/model { Source, Work }
import ./tests/helpers/reading { seen, shown }
import ./tests/helpers/rework { Rework }
import ./tests/helpers/tally { Tally }

// Runs the machine, and returns the size of the pairs and texts that it made. None is ever freed or
// shared, so this counts the times that it built a list or a text.
fn Machine.made_in(edit self, steps: Size) -> Int {
  before = @runner.graph.store.bytes()
  @run(steps)
  @runner.graph.store.bytes() - before
}

test "a session builds just the lists and texts that one run from the start builds" (seed: Int) {
  var generator = Generator.new(seed), rng = random.stream(seed, 1), made = 0
  for _ in 0..2 { generator.add_line() }
  generator.add_empty_loop()

  var editor = Editor.new(generator.source, steps_per_turn: 1 << rng.below(10))
  for _ in 0..20 {
    made += editor.machine.made_in(rng.below(30))
    if rng.chance(0.6) {
      var fresh = Editor.new(generator.source)
      made += editor.machine.made_in(1 << 30)
      expect made == fresh.machine.made_in(1 << 30)
    }

    hole = pick_hole(edit rng, model.run(generator.source, 0)) else break
    is_block = rng.chance(0.5)
    filling = if is_block { generator.fill_with_block(hole, false) } else { generator.fill(hole) }
    editor.fill(generator.source, hole, filling)
  }
}

fn made_by_fresh_run(source: Source) -> Int {
  var fresh = Editor.new(source)
  fresh.machine.made_in(1 << 30)
}

test "an edit builds just the lists and texts of the lines that it touches" (seed: Int) {
  set_time_limit(120s)
  var rng = random.stream(seed, 1), session = Rework.new(seed, :small, 1 << rng.below(10))
  for _ in 0..20 {
    session.editor.machine.run()
    before = copy session.source()
    untouched = session.make_edit() else before
    if session.is_large() { break }

    needed = made_by_fresh_run(session.source()) - made_by_fresh_run(untouched)
    expect session.editor.machine.made_in(1 << 30) == needed
  }
}

test "a filling's steps are for new and waiting work, and not for what was finished" (seed: Int) {
  var generator = Generator.new(seed), rng = random.stream(seed, 1)
  generator.add_line()
  generator.add_long_loop(300, true)
  generator.add_line()

  var editor = Editor.new(generator.source, steps_per_turn: 1 << rng.below(15))
  var before = Work {}
  for _ in 0..14 {
    start = editor.machine.steps()
    expect editor.machine.run(1 << 30) == :finished
    after = model.run_counting(generator.source, 0)

    // Reaching a piece or finishing it takes a few steps, and a piece that goes on waiting may be
    // looked at for each operand.
    new = (after.work.reached - before.reached) + (after.work.finished() - before.finished())
    expect editor.machine.steps() - start <= 8 * new + 2 * after.work.waiting
    if after.work.reached > 20_000 { break }

    before = after.work
    hole = pick_hole(edit rng, after.report) else break
    if not generator.can_fill(hole) { break }
    filling = generator.fill_in_long_loop(hole, rng.chance(0.6))
    editor.fill(generator.source, hole, filling)
  }
}

fn check_tally(seed: Int) {
  size = 300
  var tally = Tally.new(seed, size), rng = random.stream(seed, 1)
  var editor = Editor.new(tally.source, steps_per_turn: 1 << rng.below(15))
  editor.machine.run()
  run_chance = [1.0, 0.3, 0.01][rng.below(3)]
  for index, (hole, filling) in copy tally.fillings {
    tally.source.nodes[hole] = :filled(filling)
    editor.fill(tally.source, hole, filling)
    if rng.chance(run_chance) { editor.machine.run(1 << rng.below(20)) }
    if index % 100 != 0 and index < tally.fillings.size - 2 { continue }

    expect editor.machine.run() == :finished
    expect editor.report(2) == model.run(tally.source, 2)

    // There are under 2^11 cells.
    expect graph.longest_chain(editor.machine.runner.graph) <= 12
  }

  // The whole session takes a few steps for each piece that a run from the start reaches.
  expect editor.machine.steps() <= 4 * model.run_counting(tally.source, 0).work.reached
}

test "values that are passed on stay quick to resume and to read, in any order" (seed: Int) {
  check_tally(seed)
}

test "values that are passed on stay quick to resume and to read in fixed sessions" {
  check_tally(each(0..40))
}

// Adds a loop with a branch that only one pass in `gap` takes. Returns the hole on that side, and
// the loop's counter.
fn Machine.add_rare_side(edit self, passes: Number, gap: Number) -> (Piece, Variable) {
  (each, so_far) = (@variable("i", :number), @variable("total", :number))
  (condition, side) = (@hole(), @hole())
  body = @if_else(condition, side, @number(0))
  cycle = Loop { each, over: @number(passes), so_far, start: @number(0), body }
  _ = @line("line", :number, @repeat(cycle))
  @run()

  @fill(condition, @binary(@binary(@get(each), :remainder, @number(gap)), :equal, @number(0)))
  @run()
  (side, each)
}

test "a long sum on a side that few passes take stays near the memory's limit" {
  var m = Machine.new(Options { max_memory: 1_000_000, steps_per_turn: 100 })
  (side, each) = m.add_rare_side(3000, 15)
  hole = m.hole()
  var sum = hole
  for _ in 0..100 { sum = m.binary(sum, :add, m.number(1)) }
  m.fill(side, sum)
  expect m.run() == :finished

  m.fill(hole, m.binary(m.get(each), :multiply, m.number(1 << 40)))
  m.run()
  expect graph.room_taken(m.runner.graph) < 1_100_000
}

fn check_counted_memory(seed: Int) {
  var m = Machine.new(Options { steps_per_turn: 50 }), rng = random.new(seed)
  gap = Number(1 + rng.below(1 << (2 + rng.below(5))))
  (side, each) = m.add_rare_side(100 * gap, gap)
  x = m.variable("x", :number)
  same = m.function([x], :number)
  m.fill(m.body(same), m.get(x))

  var hole = side
  for left in reverse 0..100 {
    inner = if left > 0 {
      m.hole()
    } else {
      m.binary(m.get(each), :multiply, m.number(1 << rng.below(40)))
    }

    m.fill(hole, match rng.below(4) {
      0 => m.call(same, [inner])
      1 => m.let(x, inner, m.unary(:negate, m.get(x)))
      2 => m.if_else(m.boolean(true), inner, m.number(0))
      else => m.binary(inner, :add, m.number(1))
    })

    hole = inner
    expect m.run() == :finished

    // It's only measured now and then, so the count may be a little behind.
    expect graph.room_taken(m.runner.graph) <= m.runner.graph.bytes() * 5 / 4
  }
}

test "the memory that's counted covers what cells take, however far apart" (seed: Int) {
  check_counted_memory(seed)
}

test "the memory that's counted covers what cells take in fixed sessions" {
  check_counted_memory(each(0..20))
}

test "the nodes that edits leave behind are freed, with or without runs between them" {
  var m = Machine.new(Options { max_memory: 200_000 })
  (k, hole) = (m.variable("k", :number), m.hole())
  other = m.line("other", :number, m.let(k, m.number(7), m.let(k, hole, m.number(5))))
  sums = [1, 2].map(term => {
    var sum = m.number(0)
    for _ in 0..20 { sum = m.binary(sum, :add, m.number(term)) }
    sum
  })

  a = m.line("a", :number, sums[0])
  m.run()
  (result, visit) = (m.result(a) else panic("it's a line"), m.visits(hole)[0])
  is_run = each(false, true)
  for turn in 0..1001 {
    m.replace(sums[turn % 2], sums[1 - turn % 2])
    expect m.tree.size() < 600 and shown(m, other) == "5"
    if is_run { expect m.run() == :finished }
  }

  expect m.run() == :finished and m.describe(result) == "40" and seen(m, hole) == ["k=7"]
  expect m.variables_at(visit).is_empty()
}
