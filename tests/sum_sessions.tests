// Random programs that are mostly additions, and whose lines use each other many times over.
import holes { Binary, max_number }
import random
import ./helpers/editor { Editor }
import ./helpers/model { Passes, Source }

// The loops' variables, by their positions in the Source.
const pass = 0
const so_far = 1

type Sums { source: Source = Source { variables: [:number, :number] }, rng: random.Rng }

fn Sums.add_line(edit self) {
  lines = @source.lines.map(line => line.variable)
  var node = @piece(lines, 2)
  if @rng.chance(0.3) {
    sides = [@source.add(:get(so_far)), @piece(lines.first_items(1) + [pass], 1)]
    left = @rng.below(2)
    body = @source.add(:binary(sides[left], :add, sides[1 - left]))
    over = @source.add(:number(@rng.below(20)))
    node = @source.add(:repeat(Passes { each: pass, over, so_far, start: node, body }))
  }

  @source.add_line(:number, node)
}

fn Sums.piece(edit self, visible: [Int], depth: Int) -> Int {
  if depth > 0 and @rng.chance(0.8) {
    operator: Binary = if @rng.chance(0.9) { :add } else { :divide }
    return @source.add(:binary(@piece(visible, depth - 1), operator, @piece(visible, depth - 1)))
  }

  if @rng.chance(0.4) and @rng.choice(visible) is some(variable) {
    return @source.add(:get(variable))
  }

  if @rng.chance(0.3) { return @source.add(:hole) }
  @source.add(:number(if @rng.chance(0.05) { max_number } else { @rng.below(19) - 9 }))
}

// One editor asks for short forms all the time, and the other never does.
fn check_sums(seed: Int) {
  var sums = Sums { rng: random.new(seed) }, rng = random.stream(seed, 1)
  for _ in 0..6 { sums.add_line() }

  var asking = Editor.new(sums.source, 1 << rng.below(6))
  var quiet = copy asking
  for _ in 0..4 {
    for steps in [0, rng.below(10), rng.below(100), 1 << 30] {
      expect asking.machine.run(steps) == quiet.machine.run(steps)
      asking.check_descriptions(sums.source, if rng.chance(0.7) { 200 } else { rng.below(30) })
      expect asking.machine.steps() == quiet.machine.steps()
    }

    expect asking.report(2) == quiet.report(2)
    (hole, _) = rng.choice(asking.visit_counts()) else break
    filling = sums.piece([], rng.below(2))
    asking.fill(sums.source, hole, filling)
    quiet.fill(sums.source, hole, filling)
  }
}

test "short forms agree with the plain version, and asking changes nothing" (seed: Int) {
  set_time_limit(120s)
  check_sums(seed)
}

test "short forms agree with the plain version in fixed sessions" {
  set_time_limit(120s)
  check_sums(each(0..100))
}

test "short forms agree with the plain version on a total of 21 digits that has no room" {
  check_sums(38654705675)
}
