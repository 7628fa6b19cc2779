// Random sessions on loops whose passes take more steps than a block of cells is given, so that it
// has to put some off. The loop is in a function, which more lines call as the session goes on.
import holes { Binary }
import random
import ./helpers/editor { Editor }
import ./helpers/model { Passes, Routine, Source }

// The variables and the functions, by their positions in the Source.
const counter = 0
const total = 1
const given = 2
const watched = 0
const looping = 1

type Builder { source: Source, rng: random.Rng }

// looping(given) = (repeat `given` times …) + watched(given), where `watched` never gets a body.
// Its visits show the order of the work.
fn Builder.new(seed: Int) -> Builder {
  source = Source { variables: [:number, :number, :number] }
  var builder = Builder { source, rng: random.new(seed) }
  builder.add_function(builder.source.add(:hole))

  (over, start) = (builder.source.add(:get(given)), builder.source.add(:number(0)))
  body = builder.piece(builder.rng.below(4), 0.7)
  cycle = builder.source.add(:repeat(Passes { each: counter, over, so_far: total, start, body }))
  after = builder.source.add(:call(watched, [builder.source.add(:get(given))]))
  builder.add_function(builder.source.add(:binary(cycle, :add, after)))
  builder
}

fn Builder.add_function(edit self, body: Int) {
  @source.functions.push(Routine { parameters: [given], result: :number, body })
}

fn Builder.add_line(edit self) {
  passes = [1, 1, 5, 9, 30][@rng.below(5)]
  node = @source.add(:call(looping, [@source.add(:number(passes))]))
  @source.add_line(:number, node)
}

fn Builder.piece(edit self, depth: Int, hole_chance: F64) -> Int {
  if depth == 0 {
    return @source.add(if @rng.chance(hole_chance) { :hole } else { :get(@rng.below(3)) })
  }

  var first = @piece(depth - 1, hole_chance)
  match @rng.below(8) {
    0 | 1 => {
      for _ in 0..28 + @rng.below(100) { first = @with_number(first, :add, 1) }
      first
    }
    2 => @source.add(:binary(first, :subtract, @piece(depth - 1, hole_chance)))
    3 | 4 => {
      condition = @with_number(@with_number(first, :remainder, 3), :less, @rng.below(4))
      @source.add(
        :if_else(condition, @piece(depth - 1, hole_chance), @piece(depth - 1, hole_chance))
      )
    }
    5 | 6 => @source.add(:let(given, first, @piece(depth - 1, hole_chance)))
    else => @source.add(:call(watched, [first]))
  }
}

fn Builder.with_number(edit self, left: Int, operator: Binary, right: Int) -> Int {
  @source.add(:binary(left, operator, @source.add(:number(right))))
}

fn check_heavy_loop(seed: Int) {
  var builder = Builder.new(seed), rng = random.stream(seed, 1)
  builder.add_line()
  var editor = Editor.new(builder.source, steps_per_turn: 1 << (2 + rng.below(14)))
  for _ in 0..10 {
    if rng.chance(0.3) { editor.machine.run(rng.below(500)) }
    if rng.chance(0.6) {
      expect editor.machine.run() == :finished
      expect editor.report(2) == model.run(builder.source, 2)
    }

    unfilled = builder.source.functions[watched].body
    counts = editor.visit_counts().filter(((hole, _)) => hole != unfilled)
    if rng.chance(0.8) and rng.choice(counts) is some((hole, _)) {
      filling = builder.piece(rng.below(3), if counts.size < 3 { 0.4 } else { 0.0 })
      builder.source.nodes[hole] = :filled(filling)
      editor.fill(builder.source, hole, filling)
    } else {
      builder.add_line()
      editor.add_new_lines(builder.source)
    }
  }
}

test "loops with heavy passes agree with the model" (seed: Int) { check_heavy_loop(seed) }

test "a fixed set of loops with heavy passes agrees with the model" {
  set_time_limit(120s)
  check_heavy_loop(each(0..300))
}

test "a cell that's put off still wakes its waiters" { check_heavy_loop(-6086497965944) }

test "a cell that's put off at the end of a filling is still started" { check_heavy_loop(2162751) }
