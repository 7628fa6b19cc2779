// Makes and runs machines.
import holes { Machine, Options, Progress }

// The sum of a blank fills its memory in about 1,900 passes.
pub fn small_machine() -> Machine {
  Machine.new(Options { max_memory: 200_000, steps_per_turn: 100 })
}

// Runs until it's no longer paused, as an editor does after each edit.
pub fn settle(edit m: Machine, steps: Size = 10_000_000) -> Progress {
  loop {
    progress = m.run(steps)
    if progress != :paused { return progress }
  }
}

// Takes a machine with a line that can't fit.
pub fn steps_to_settle(edit m: Machine) -> Int {
  start = m.steps()
  expect settle(edit m) == :out_of_memory
  m.steps() - start
}
