// What a host can choose about a machine.

pub type StepsPerTurn = Int where 1 <= it <= 1 << 20

pub data Options {
  // A join that would make more characters than this is a fault. Doubling a text soon gets here.
  max_text_length: Size = 1_000_000,
  // How long one line runs before the next has its turn. It doesn't change any result.
  steps_per_turn: StepsPerTurn = 20_000,
}
