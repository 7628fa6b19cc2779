// Random sessions on loops that are long enough for the machine to change its ways: it resumes 256
// rows at a time, a column's layout follows its words, and a column is tried again at 65,536.
import random
import ./helpers/editor { Editor }
import ./helpers/generator { Generator }
import ./helpers/model { Report }

// Terms are compared less deeply than in the small sessions, since there are far more of them.
data Scale { passes: List<Int>, edits: Int, depth: Int, compares_every: Int, may_call: Bool }

const some_blocks = Scale {
  passes: [255, 256, 257, 259, 260, 513, 700],
  edits: 18,
  depth: 3,
  compares_every: 2,
  may_call: true,
}

const past_the_retry = Scale {
  passes: [65_536, 65_537, 66_000],
  edits: 6,
  depth: 2,
  compares_every: 3,
  may_call: false,
}

fn check_long_loops(seed: Int, scale: Scale) {
  var generator = Generator.new(seed), rng = random.stream(seed, 1)
  passes = scale.passes[rng.below(scale.passes.size)]
  for _ in 0..1 + Int(scale.may_call) { generator.add_long_loop(passes, scale.may_call) }

  var editor = Editor.new(generator.source, steps_per_turn: 1 << (4 + rng.below(13)))
  for edits in 1..=scale.edits {
    editor.machine.run(if rng.chance(0.3) { rng.below(10 * passes) } else { 1 << 30 })
    counts = editor.visit_counts().filter(((hole, _)) => generator.can_fill(hole))
    if rng.choice(counts) is some((hole, _)) {
      // A busy hole is kept until near the end, and a crowd of visits isn't added to.
      visits = counts.sum(((_, count)) => count)
      is_leaf = visits > 4 * passes
        or edits > scale.edits - 2
        or (visits > passes * 3 / 2 and rng.chance(0.5))
      filling = generator.fill_in_long_loop(hole, is_leaf)
      editor.fill(generator.source, hole, filling)
    }

    if edits % scale.compares_every != 0 { continue }

    expected = model.run(generator.source, scale.depth)
    check_finished(edit editor, expected)
    if edits == scale.edits {
      var fresh = Editor.new(generator.source)
      check_finished(edit fresh, expected)
    }
  }
}

// Compares a visit at a time, so that a failure doesn't print them all.
fn check_finished(edit editor: Editor, expected: Report) {
  expect editor.machine.run(1 << 30) == :finished
  report = editor.report(expected.depth)
  expect report.results == expected.results
  for node, blank in expected.blanks {
    visits = report.blanks.get(node)?.visits else panic("hole {node} isn't listed")
    expect visits.size == blank.visits.size
    for index, visit in blank.visits { expect visits[index] == visit }
  }

  expect report == expected
}

test "loops of a few blocks of passes agree with the model" (seed: Int) {
  check_long_loops(seed, some_blocks)
}

test "a fixed set of loops of a few blocks of passes agrees with the model" {
  check_long_loops(each(0..100), some_blocks)
}

test "loops of over 65,536 passes agree with the model" {
  set_time_limit(5m)
  check_long_loops(each(0..12), past_the_retry)
}
