// Random programs of many recursions and loops, which fit in half the memory once their oversized
// lines are gone.
import random
import ./helpers/hungry { Hunger }
import ./helpers/loads { Load, Loads, Need, Recursion, max_memory }
import ./helpers/machines { settle }

// Returns whether a fresh machine with half the memory finished what was left.
fn check_survivors(seed: Int) -> Bool {
  var rng = random.new(seed), loads = List<Load>()
  (first_bytes, loop_bytes) = (rng.below(max_memory / 3), rng.below(max_memory / 8))
  (bytes, need) = (max_memory * 45 / 100 - first_bytes - loop_bytes, Need.all[rng.below(3)])
  for place in 0..2 + rng.below(8) {
    loads.push(:recursion(Recursion { bytes, delay: place * bytes / 8 * (seed & 1), need }))
  }

  loads.push(:visits(loop_bytes))
  for _ in 0..rng.below(8) { loads.push(:hungry(Hunger.all[rng.below(Hunger.all.size)])) }
  rng.shuffle(edit loads)

  var program = Loads.new(first_bytes, 1 << (4 + rng.below(6)))
  for load in loads { program.add(load) }
  _ = settle(edit program.machine)
  while program.lines.find_where(line => line.load is :hungry(_)) is some(position) {
    if rng.chance(0.5) { program.remove(position) } else { program.mend(position) }
    if rng.chance(0.2) { program.machine.run(1 << rng.below(20)) }
  }

  ending = settle(edit program.machine)
  var half = program.afresh(program.lines, max_memory / 2)
  fits = settle(edit half.machine) == :finished
  if fits {
    expect ending == :finished and program.outcomes() == half.outcomes()
  }

  fits
}

test "what fits in half the memory finishes, however many lines crowded it out" (seed: Int) {
  set_time_limit(120s)
  _ = check_survivors(seed)
}

test "it does in a fixed set of programs, most of which fit" {
  set_time_limit(120s)
  expect List.filled_by(100, seed => check_survivors(seed)).count(fits => fits) > 50
}

// They wait for the first line with all their calls made, and leave it no room.
test "recursions that shut out a line they need all end, whenever the program is edited" {
  var program = Loads.new(max_memory / 4, 64)
  for _ in 0..9 {
    program.add(:recursion(Recursion { bytes: max_memory / 10, delay: 0, need: :at_deepest }))
  }

  while program.machine.run(500) == :paused {
    var edited = copy program
    edited.remove(4)
    edited.add(:visits(1040))
    expect settle(edit edited.machine) == :finished
    outcomes = edited.outcomes()
    expect outcomes[..8].all(((_, result)) => result == "1") and outcomes[8].0 == 10
  }

  expect program.outcomes().all(((_, result)) => result == "1")
}
