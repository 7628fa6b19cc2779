// Makes every kind of edit at random, in both the model's source and a real machine.
import holes { Options }
import random
import ./editor { Editor }
import ./generator { Generator, pick_hole }
import ./model { Line, Run, Source }

// What a session starts with.
pub type Start = small | long_loop | shared_function

pub type Rework {
  pub editor: Editor,
  // The model's run of the program as it stands.
  pub readonly expected: Run,
  generator: Generator,
  rng: random.Rng,
  // The pieces and the lines that have come out, and haven't been used again.
  loose: List<Int> = [],
  removed: List<Line> = [],
  start: Start,
  depth: Int,
}

pub fn Rework.new(
  seed: Int,
  start: Start,
  steps_per_turn: Int,
  max_memory: Int = Options {}.max_memory,
) -> Rework {
  var generator = Generator.new(seed), rng = random.stream(seed, 2)
  if start == :shared_function {
    generator.add_shared_function(20)
    for _ in 0..4 { generator.add_sharing_line() }
  } else {
    for _ in 0..3 { generator.add_line() }
    if start == :long_loop { generator.add_long_loop(300, true) }
    if start == :small and rng.chance(0.7) { generator.add_empty_loop(1 + rng.below(20)) }
  }

  depth = if start == :small { 5 } else { 2 }
  editor = Editor.new(generator.source, steps_per_turn, max_memory)
  expected = model.run_counting(generator.source, depth)
  Rework { editor, expected, generator, rng, start, depth }
}

pub fn Rework.source(self) -> read Source { @generator.source }

// Nested loops multiply work, so a session ends once the model would be slow.
pub fn Rework.is_large(self) -> Bool { @expected.work.reached > 5000 }

// Makes an edit. Unless it's a filling, returns the program with just the lines that it didn't
// touch.
pub fn Rework.make_edit(edit self) -> Source? {
  (before, report) = (copy @source(), copy @expected.report)
  is_filling = match @rng.below(10) {
    0 | 1 | 2 => @fill()
    3 | 4 | 5 => @replace()
    else => {
      @move_line()
      false
    }
  }

  @expected = model.run_counting(@source(), @depth)
  if is_filling { return none }
  lines = @source().lines.filter(line => {
    before.lines.has(line)
      and model.basis(before, report, line) == model.basis(@source(), @expected.report, line)
  })

  Source { ..@source(), lines }
}

fn Rework.fill(edit self) -> Bool {
  hole = pick_hole(edit @rng, @expected.report) else return @replace()
  if @generator.can_fill(hole) { @put_in(hole) }
  true
}

// Returns whether that was a filling.
fn Rework.replace(edit self) -> Bool {
  unused = @loose + @removed.map(line => @top_of(line.node))
  var nodes = @generator.replaceable().filter(node => not unused.has(node))

  // Most of a long session's pieces have come out.
  if @rng.chance(0.8) {
    placed = @source().lines.map(line => model.basis(@source(), @expected.report, line))
    nodes.retain(node => placed.any(basis => basis.has(node)))
  }

  node = @rng.choice(nodes) else return true
  is_listed = @expected.report.blanks.has(node)
  @put_in(node)
  is_listed
}

fn Rework.put_in(edit self, node: Int) {
  is_picky = @rng.chance(0.8)
  reusable = @loose.filter(loose => {
    @generator.can_move(loose, node)
      and not @holds(loose, node)
      and (@generator.suits(loose, node) or not is_picky)
  })

  taken_out = @generator.take_out(node)
  if @rng.chance(0.4) and @rng.choice(reusable) is some(loose) {
    @loose.retain(other => other != loose)
    @generator.fill_with_loose(node, loose)
  } else if @start != :small {
    _ = @generator.fill_in_long_loop(node, @rng.chance(0.5))
  } else if @rng.chance(0.5) {
    _ = @generator.fill_with_block(node, @rng.chance(0.5))
  } else {
    _ = @generator.fill(node)
  }

  @editor.replace(@generator.source, node, taken_out)
  @loose.push(taken_out)
}

// Removes a line, puts one back, or inserts a new one.
fn Rework.move_line(edit self) {
  count = @source().lines.size
  if count > 0 and @rng.chance(if @removed.is_empty() { 0.7 } else { 0.2 }) {
    position = @rng.below(count)
    @removed.push(@generator.remove_line(position))
    return @editor.remove_line(position)
  }

  position = @rng.below(count + 1)
  if not @removed.is_empty() and @rng.chance(0.8) {
    @generator.insert_line(position, @removed.swap_remove(@rng.below(@removed.size)))
  } else {
    if @start == :shared_function { @generator.add_sharing_line() } else { @generator.add_line() }
    @generator.raise_last_line(position)
  }

  @editor.insert_line(@generator.source, position)
}

fn Rework.top_of(self, node: Int) -> Int {
  if @source().nodes[node] is :filled(filling) { @top_of(filling) } else { node }
}

fn Rework.holds(self, whole: Int, node: Int) -> Bool {
  whole == node or @source().nodes[whole].parts().any(part => @holds(part, node))
}
