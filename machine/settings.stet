// What a host can choose about a machine.

pub type StepsPerTurn = Int where 1 <= it <= 1 << 20

pub data Options {
  // How long one line runs before the next has its turn. It doesn't change any result.
  steps_per_turn: StepsPerTurn = 20_000,
}
