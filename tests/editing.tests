// Random sessions with every kind of edit, which have to give what a run from the start gives.
import holes { Machine, Progress, Value, Visit }
import random
import ./helpers/editor { Editor }
import ./helpers/model { Source }
import ./helpers/partial { check_so_far }
import ./helpers/reading { if_whole }
import ./helpers/rework { Rework, Start }

// What an editor has read earlier in a session, with how it was shown if nothing was missing.
type Keepsakes { values: List<(Value, Text?)> = [], visits: List<Visit> = [] }

fn Keepsakes.check_and_add(edit self, m: Machine) {
  for (value, before) in @values {
    now = m.describe(value)
    if before is some(whole) {
      expect now == whole or now.contains("(gone)") or now.contains("(out of memory)")
    }
  }

  for visit in @visits {
    for binding in m.variables_at(visit) { _ = m.describe(binding.value) }
  }

  for hole in m.holes() {
    for visit in m.visits(hole.piece).last_items(1) {
      @visits.push(visit)
      for binding in m.variables_at(visit) { @add(m, binding.value, binding.name == "line") }
    }
  }
}

// A line's result follows its line, so only its parts are kept.
fn Keepsakes.add(edit self, m: Machine, value: Value, is_result: Bool) {
  parts: List<Value> = match m.view(value) {
    :list(first, rest) => [first, rest]
    :calculation(calculation) => calculation.operands
    else => []
  }

  for kept in if is_result { parts } else { parts + [value] } {
    @values.push((kept, if_whole(m, kept)))
  }
}

// Right after an edit to a finished program, just the other lines' visits and faults are listed.
fn check_untouched(editor: Editor, untouched: Source) {
  (shown, expected) = (editor.report(1), model.run(untouched, 1))
  expect shown.faults == expected.faults
  for node, blank in shown.blanks {
    expect blank.visits.size == (expected.blanks.get(node)?.visits.size else 0)
  }
}

fn check_edits(seed: Int, start: Start) {
  var rng = random.stream(seed, 1), kept = Keepsakes {}
  var session = Rework.new(seed, start, 1 << rng.below(10))
  run_chance = [0.2, 0.6, 1.0][rng.below(3)]
  for _ in 0..(if start == :long_loop { 12 } else { 25 }) {
    if session.is_large() { break }
    expected = copy session.expected.report
    check_so_far(session.editor.report(expected.depth), expected)
    if rng.chance(0.5) {
      session.editor.machine.run(rng.below(1 << rng.below(12)))
      check_so_far(session.editor.report(expected.depth), expected)
    }

    is_finished = rng.chance(run_chance)
    if is_finished {
      expect session.editor.machine.run() == :finished
      expect session.editor.report(expected.depth) == expected
      session.editor.check_descriptions(session.source(), 200)
    }

    kept.check_and_add(session.editor.machine)
    before = session.editor.descriptions()
    untouched = session.make_edit() else continue
    after = session.editor.descriptions()
    for line in untouched.lines { expect after[line.variable] == before[line.variable] }
    if is_finished and not session.is_large() { check_untouched(session.editor, untouched) }
  }
}

test "after any edits, a machine agrees with the model and shows nothing left over" (seed: Int) {
  set_time_limit(120s)
  check_edits(seed, :small)
}

test "it does with a long loop too" (seed: Int) {
  set_time_limit(120s)
  check_edits(seed, :long_loop)
}

test "it does when the lines all visit one function's holes" (seed: Int) {
  set_time_limit(120s)
  check_edits(seed, :shared_function)
}

test "it does in a fixed set of sessions" {
  check_edits(each(0..60), each(Start.small, :shared_function))
}

// Returns how each run ended.
fn check_small_memory(seed: Int, start: Start) -> List<Progress> {
  var rng = random.stream(seed, 1), endings = List<Progress>(), kept = Keepsakes {}
  (steps_per_turn, max_memory) = (1 << rng.below(8), rng.below(1000 << rng.below(6)))
  var session = Rework.new(seed, start, steps_per_turn, max_memory)
  for _ in 0..25 {
    if session.is_large() { break }
    expected = copy session.expected.report
    check_so_far(session.editor.report(expected.depth), expected)
    endings.push(session.editor.machine.run(if rng.chance(0.7) { 1 << 30 } else { rng.below(200) }))

    report = session.editor.report(expected.depth)
    check_so_far(report, expected)
    if endings.last() == :finished { expect report == expected }
    if endings.last() == :out_of_memory {
      var half = Editor.new(session.source(), steps_per_turn, max_memory / 2)
      expect session.editor.has_given_up() and half.machine.run() == :out_of_memory
    }

    kept.check_and_add(session.editor.machine)
    _ = session.make_edit()
  }

  endings
}

test "edits with little memory show nothing wrong, and finish if half of it would do" (seed: Int) {
  set_time_limit(120s)
  _ = check_small_memory(seed, each(Start.small, :shared_function))
}

test "a fixed set of those has many that both finish and run out" {
  set_time_limit(120s)
  sessions = List.filled_by(60, seed => check_small_memory(seed, :small))
  expect sessions.count(endings => endings.has(:out_of_memory) and endings.has(:finished)) > 10
}

test "an operand that was kept while its run was paused may go on to show its answer" {
  check_edits(each(2371, 4380), :small)
}
