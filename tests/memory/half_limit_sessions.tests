// A program that fits in half the memory finishes, after random sessions whose lines each take a
// good part of it until their holes are filled.
import holes { Progress }
import random
import ../helpers/editor { Editor }
import ../helpers/machines { settle }
import ../helpers/model { Line, Passes, Routine, Source }
import ../helpers/partial { check_so_far }

const max_memory = 30_000

// The local variables.
const each_pass = 0
const so_far = 1
const items = 2
const depth = 3
const unused = 4

type Crowd { source: Source, rng: random.Rng, holes: List<Int> = [], removed: List<Line> = [] }

// Function 0 recurses as deep as its argument. Function 1 is a hole that any line may visit.
fn Crowd.new(seed: Int) -> Crowd {
  var source = Source { variables: [:number, :number, :list(:number), :number, :number] }
  less = source.add(:binary(source.add(:get(depth)), :subtract, source.add(:number(1))))
  deeper = source.add(:unary(:negate, source.add(:call(0, [less]))))
  is_last = source.add(:binary(source.add(:get(depth)), :at_most, source.add(:number(0))))
  recursion = source.add(:if_else(is_last, source.add(:number(1)), deeper))
  var crowd = Crowd { source, rng: random.new(seed) }
  for body in [recursion, crowd.hole()] {
    crowd.source.functions.push(Routine { parameters: [depth], result: :number, body })
  }

  crowd
}

fn Crowd.add_line(edit self) {
  var node = @load()
  if @rng.chance(0.3) { node = @source.add(:binary(@above(), :add, node)) }
  if @rng.chance(0.2) {
    node = @source.add(:let(unused, node, @source.add(:number(5))))
  }

  if @rng.chance(0.2) {
    node = @source.add(:let(unused, @sum(@rng.below(2000), @source.add(:number(1))), node))
  }

  @source.add_line(:number, node)
}

// A piece that takes up to a little over all the memory.
fn Crowd.load(edit self) -> Int {
  bytes = max_memory * [1, 10, 20, 30, 45, 60, 120][@rng.below(7)] / 100
  match @rng.below(8) {
    0 | 1 => @source.add(:call(0, [@source.add(:number(bytes / 16))]))
    2 => @sum(bytes / 80, @above())
    3 => @sum(bytes / 150, @source.add(:call(1, [@source.add(:get(each_pass))])))
    4 if bytes < max_memory / 4 => {
      body = @source.add(:prepend(@source.add(:get(each_pass)), @source.add(:get(items))))
      (over, start) = (@source.add(:number(bytes / 16)), @source.add(:list([])))
      list = @source.add(:repeat(Passes { each: each_pass, over, so_far: items, start, body }))
      @source.add(:let(items, list, @source.add(:number(1))))
    }
    else => @sum(bytes / 104, @hole())
  }
}

fn Crowd.sum(edit self, passes: Int, term: Int) -> Int {
  body = @source.add(:binary(@source.add(:get(so_far)), :add, term))
  (over, start) = (@source.add(:number(passes)), @source.add(:number(0)))
  @source.add(:repeat(Passes { each: each_pass, over, so_far, start, body }))
}

fn Crowd.above(edit self) -> Int {
  line = @rng.choice(@source.lines) else return @hole()
  @source.add(:binary(@source.add(:get(line.variable)), :remainder, @source.add(:number(7))))
}

// Most fillings are a number, and the rest have a hole of their own.
fn Crowd.fill(edit self, edit editor: Editor) {
  hole = @holes.swap_remove(@rng.below(@holes.size))
  number = @source.add(:number(@rng.below(5)))
  filling = if @rng.chance(0.7) { number } else { @source.add(:binary(number, :add, @hole())) }
  @source.nodes[hole] = :filled(filling)

  // It may be in a piece that has come out.
  loose = @source.add(:hole)
  editor.replace(@source, hole, loose)
}

// Removes a line, puts one back anywhere, or gives one another load.
fn Crowd.rework(edit self, edit editor: Editor) {
  position = @rng.below(@source.lines.size + 1)
  if position == @source.lines.size or @rng.chance(0.3) {
    @source.lines.insert(position, @removed.pop() else return)
    editor.insert_line(@source, position)
  } else if @rng.chance(0.5) {
    @removed.push(@source.lines.remove(position))
    editor.remove_line(position)
  } else {
    node = @source.lines[position].node
    (loose, load) = (@source.take_out(node), @load())
    @source.nodes[node] = :filled(load)
    @source.lines[position].node = load
    editor.replace(@source, node, loose)
  }
}

fn Crowd.hole(edit self) -> Int {
  @holes.push(@source.add(:hole))
  @source.nodes.size - 1
}

// Returns how each run ended.
fn check_crowd(seed: Int, reworks: Int = 0) -> List<Progress> {
  var crowd = Crowd.new(seed), rng = random.stream(seed, 1), endings = List<Progress>()
  steps_per_turn = 1 << rng.below(9)
  var editor = Editor.new(crowd.source, steps_per_turn, max_memory), lines_left = 2 + rng.below(5)
  var reworks_left = reworks
  while lines_left > 0 or reworks_left > 0 or not crowd.holes.is_empty() {
    is_built = lines_left == 0 and crowd.holes.is_empty()
    if reworks_left > 0 and (is_built or rng.chance(0.4)) {
      crowd.rework(edit editor)
      reworks_left -= 1
    } else if crowd.holes.is_empty() or (lines_left > 0 and rng.chance(0.7)) {
      crowd.add_line()
      editor.add_new_lines(crowd.source)
      lines_left -= 1
    } else {
      crowd.fill(edit editor)
    }

    (start, steps) = (editor.machine.steps(), rng.below(1 << rng.below(14)))
    editor.machine.run(steps)

    // A block of resumed cells can't be paused, but is no longer than a turn.
    expect editor.machine.steps() - start <= steps + 20 * min(steps, steps_per_turn) + 20
    if rng.chance(0.7) {
      endings.push(settle(edit editor.machine, 1 << (6 + rng.below(12))))
    }

    var roomy = Editor.new(crowd.source)
    expect roomy.machine.run() == :finished
    check_so_far(editor.report(2), roomy.report(2))
    if editor.machine.run(0) != :paused { check_ending(editor, crowd.source, steps_per_turn) }
  }

  endings
}

fn check_ending(take editor: Editor, source: Source, steps_per_turn: Int) {
  ending = editor.machine.run(0)
  expect (ending == :out_of_memory) == editor.has_given_up()

  var half = Editor.new(source, steps_per_turn, max_memory / 2)
  if half.machine.run() == :finished {
    expect ending == :finished
    expect editor.report(2) == half.report(2)
  }

  // Neither a new line nor a hole that nothing has reached gets a given-up line run again.
  edit m = editor.machine
  (start, hole) = (m.steps(), m.hole())
  _ = m.line("two", :number, m.if_else(m.boolean(true), m.number(2), hole))
  expect m.run() == ending
  m.fill(hole, m.number(3))
  expect m.run() == ending and m.steps() - start < 5
}

test "a program that fits in half the memory finishes, whatever ran out on the way" (seed: Int) {
  set_time_limit(120s)
  _ = check_crowd(seed)
}

test "fixed sessions of fillings finish if half the memory would do, many after running out" {
  set_time_limit(120s)
  sessions = List.filled_by(60, seed => check_crowd(seed))
  expect sessions.count(endings => endings.has(:out_of_memory) and endings.last() == :finished) > 15
}

test "a line that's being retried when the run starts over gets another chance" {
  _ = check_crowd(27424)
}

test "what fits in half the memory finishes, however lines were changed or moved" (seed: Int) {
  set_time_limit(120s)
  _ = check_crowd(seed, 12)
}

test "fixed sessions of edits finish if half the memory would do, many after running out" {
  set_time_limit(120s)
  sessions = List.filled_by(40, seed => check_crowd(seed, 12))
  expect sessions.count(endings => endings.has(:out_of_memory) and endings.last() == :finished) > 10
}

test "the memory is checked when a removal ends a paused run's work" { _ = check_crowd(10056, 12) }
