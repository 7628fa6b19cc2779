// What a host can choose about a machine.

pub type StepsPerTurn = Int where 1 <= it <= 1 << 20

// The upper limit lets rows, texts and registers have 32-bit positions.
pub type MemoryLimit = Int where 0 <= it <= 16 << 30

pub data Options {
  // About how many bytes a run's values, suspended work and calls may take. When they take more,
  // the line that takes the most is given up. Until the run ends, they get a 16th more.
  max_memory: MemoryLimit = 256 << 20,
  // A join that would make more characters than this is a fault. Doubling a text soon gets here.
  // Keep it modest, since viewing a text writes it all out, whatever `max_memory` is.
  max_text_length: Size = 1_000_000,
  // How long one line runs before the next has its turn. It changes no run that finishes.
  steps_per_turn: StepsPerTurn = 20_000,
}
