// Random sessions in which a line may stay given up only while there's no room for it.
import holes { Machine }
import random
import ../helpers/hungry { Hunger }
import ../helpers/loads { Load, Loads, Need, Recursion, max_memory }
import ../helpers/machines { settle, steps_to_settle }

fn random_load(edit rng: random.Rng) -> Load {
  bytes = rng.below(max_memory * [5, 30, 60, 110][rng.below(4)] / 100)
  match rng.below(7) {
    0 => :hungry(Hunger.all[rng.below(Hunger.all.size)])
    1 => :recursion(Recursion { bytes: 2 * bytes, delay: 0, need: Need.all[rng.below(3)] })
    else => :visits(bytes)
  }
}

// Every line is run again once old copies of edited ones outweigh the program. With this function,
// which nothing calls, they never do.
fn add_ballast(edit m: Machine) {
  f = m.function([], :list(:number))
  m.fill(m.body(f), m.list(List.filled_by(1000, _ => m.number(0))))
}

fn check_retries(seed: Int) {
  var rng = random.new(seed)
  var program = Loads.new(rng.below(max_memory * 2 / 3), 1 << (2 + rng.below(6)))
  add_ballast(edit program.machine)
  for _ in 0..16 {
    position = rng.below(max(program.lines.size, 1))
    match if program.lines.is_empty() { 0 } else { rng.below(6) } {
      0..=2 => program.add(random_load(edit rng))
      3 => program.remove(position)
      4 => program.change(position, random_load(edit rng))
      else => program.mend(position)
    }

    program.machine.run(rng.below(1 << rng.below(16)))
    if rng.chance(0.7) and settle(edit program.machine) == :out_of_memory {
      check_no_room(program)
      check_small_edits(edit program.machine)
    }
  }
}

// No given-up line fits beside those that are on show, even on a fresh machine. Whether a recursion
// that ends does so depends on when it runs, so this waits until those are gone.
fn check_no_room(program: Loads) {
  if program.lines.any(line => line.load is :recursion(_)) { return }
  on_show = program.lines.filter(line => not program.is_given_up(line.variable))
  if program.is_given_up(program.first) {
    var fresh = program.afresh(on_show, max_memory)
    expect settle(edit fresh.machine) == :out_of_memory
    return
  }

  for line in program.lines.filter(line => program.is_given_up(line.variable)) {
    var fresh = program.afresh(on_show + [line], max_memory)
    expect settle(edit fresh.machine) == :out_of_memory
  }
}

fn check_small_edits(edit m: Machine) {
  (blank, one) = (m.hole(), m.number(1))
  small = m.line("small", :number, blank)
  expect steps_to_settle(edit m) < 10
  m.fill(blank, m.binary(m.number(1), :add, one))
  expect steps_to_settle(edit m) < 10
  m.replace(one, m.number(2))
  expect steps_to_settle(edit m) < 10
  m.remove_line(small)
  expect steps_to_settle(edit m) < 10
}

test "a line stays given up only while there's no room, and small edits stay small" (seed: Int) {
  set_time_limit(120s)
  check_retries(seed)
}

test "in fixed sessions, a line stays given up only without room, and small edits stay small" {
  set_time_limit(120s)
  check_retries(each(0..50))
}
