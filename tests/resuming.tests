// Random editing sessions, in which resuming has to give what a run from the start gives.
import random
import ./editor { Editor }
import ./generator { Generator }
import ./model

fn check_session(seed: Int) {
  var generator = Generator.new(seed), rng = random.stream(seed, 1)
  for _ in 0..3 { generator.add_line() }

  // Short turns make the lines interrupt each other.
  var editor = Editor.new(generator.source, steps_per_turn: 1 << rng.below(10))
  for _ in 0..14 {
    expected = model.run(generator.source)

    // A run is often interrupted, and sometimes several edits are made before it catches up.
    for _ in 0..rng.below(4) { editor.machine.run(rng.below(30)) }
    if rng.chance(0.6) {
      var fresh = Editor.new(generator.source)
      expect fresh.machine.run() == :finished
      expect editor.machine.run() == :finished
      expect fresh.report() == expected
      expect editor.report() == expected
    }

    // Holes that have been visited are the likeliest to be filled.
    visited = expected.blanks.filter_map((node, blank) => blank.visits.first().map(_ => node))
    choices = if rng.chance(0.8) { visited } else { expected.blanks.keys() }
    if rng.choice(choices) is some(hole) {
      filling = generator.fill(hole)
      editor.fill(generator.source, hole, filling)
    } else {
      generator.add_line()
      editor.add_new_lines(generator.source)
    }
  }
}

test "resuming, a fresh run and the model agree after each edit" (seed: Int) { check_session(seed) }

test "they agree on a fixed set of sessions" { check_session(each(0..100)) }
