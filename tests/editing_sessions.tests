// Random sessions with every kind of edit, which have to give what a run from the start gives.
import random
import ./helpers/editor { Editor }
import ./helpers/keepsakes { Keepsakes }
import ./helpers/model { Source }
import ./helpers/partial { check_so_far }
import ./helpers/rework { Rework, Start }

// Right after an edit to a finished program, just the other lines' visits and faults are listed.
fn check_untouched(editor: Editor, untouched: Source) {
  (shown, expected) = (editor.report(1), model.run(untouched, 1))
  expect shown.faults == expected.faults
  for node, blank in shown.blanks {
    expect blank.visits.size == (expected.blanks.get(node)?.visits.size else 0)
  }
}

fn check_edits(seed: Int, start: Start) {
  var rng = random.stream(seed, 1), kept = Keepsakes.new(:of_any_kind)
  var session = Rework.new(seed, start, 1 << rng.below(10))
  run_chance = [0.2, 0.6, 1.0][rng.below(3)]
  for _ in 0..(if start == :long_loop { 12 } else { 25 }) {
    if session.is_large() { break }
    expected = copy session.expected.report
    check_so_far(session.editor.report(expected.depth), expected)
    if rng.chance(0.5) {
      session.editor.machine.run(rng.below(1 << rng.below(12)))
      check_so_far(session.editor.report(expected.depth), expected)
    }

    is_finished = rng.chance(run_chance)
    if is_finished {
      expect session.editor.machine.run() == :finished
      expect session.editor.report(expected.depth) == expected
      session.editor.check_descriptions(session.source(), 200)
    }

    kept.check_and_add(session.editor)
    before = session.editor.descriptions()
    untouched = session.make_edit() else continue
    after = session.editor.descriptions()
    for line in untouched.lines { expect after[line.variable] == before[line.variable] }
    if is_finished and not session.is_large() { check_untouched(session.editor, untouched) }
  }
}

test "after any edits, a machine agrees with the model and shows nothing left over" (seed: Int) {
  set_time_limit(120s)
  check_edits(seed, :small)
}

test "after any edits around a long loop, a machine agrees with the model" (seed: Int) {
  set_time_limit(120s)
  check_edits(seed, :long_loop)
}

test "after any edits to lines that share a function's holes, the model agrees" (seed: Int) {
  set_time_limit(120s)
  check_edits(seed, :shared_function)
}

test "a machine agrees with the model in fixed sessions with every kind of edit" {
  check_edits(each(0..60), each(Start.small, :shared_function))
}

test "an operand that was kept while its run was paused may go on to show its answer" {
  check_edits(each(2371, 4380), :small)
}
