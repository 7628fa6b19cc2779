// Random programs of every kind, compared with the model while the memory fills or a line goes on
// for ever.
import holes { Options, Progress, Variable }
import random
import ../helpers/editor { Editor }
import ../helpers/generator { Generator, pick_hole }
import ../helpers/hungry { Hunger, hungry_piece }
import ../helpers/keepsakes { Keepsakes }
import ../helpers/machines { settle }
import ../helpers/model { Report, Source }
import ../helpers/partial { check_so_far }
import ../helpers/reading { shown }
import ../helpers/rework { Rework, Start }

// Nested loops multiply visits, so a session ends once the model would be slow.
const most_visits = 2000

fn starting_program(seed: Int, edit rng: random.Rng) -> Generator {
  var generator = Generator.new(seed)
  for _ in 0..rng.below(3) { generator.add_line() }
  for _ in 0..2 { generator.add_empty_loop(1 + rng.below(20)) }
  generator
}

fn fill(edit generator: Generator, edit editor: Editor, edit rng: random.Rng, hole: Int) {
  filling = if rng.chance(0.3) {
    generator.fill(hole)
  } else {
    generator.fill_with_block(hole, rng.chance(0.4))
  }

  editor.fill(generator.source, hole, filling)
}

// Takes an editor whose run has just ended this way. It has to show nothing wrong, and to have run
// out of memory only if a fresh machine with half the limit would too.
fn check_run(editor: Editor, ending: Progress, source: Source, expected: Report, options: Options) {
  report = editor.report(expected.depth)
  check_so_far(report, expected)
  editor.check_descriptions(source, 200)
  if ending == :finished { expect report == expected }
  if ending == :out_of_memory {
    var half = Editor.new(source, options.steps_per_turn, options.max_memory / 2)
    expect editor.has_given_up() and half.machine.run() == :out_of_memory
  }
}

// Returns how each run ended.
fn check_fillings(seed: Int) -> List<Progress> {
  var rng = random.stream(seed, 1), endings = List<Progress>(), kept = Keepsakes.new(:fillings)
  var generator = starting_program(seed, edit rng)
  max_memory = rng.below(2000 << rng.below(5))
  steps_per_turn = 1 << rng.below(8)
  var editor = Editor.new(generator.source, steps_per_turn, max_memory)
  for _ in 0..20 {
    expected = model.run(generator.source)
    editor.machine.run(rng.below(20))
    ending: Progress = if rng.chance(0.8) { editor.machine.run() } else { :paused }
    endings.push(ending)

    check_run(editor, ending, generator.source, expected, Options { max_memory, steps_per_turn })
    kept.check_and_add(editor)
    if expected.visit_count() > most_visits { break }

    if pick_hole(edit rng, expected) is some(hole) {
      fill(edit generator, edit editor, edit rng, hole)
    } else {
      generator.add_line()
      editor.add_new_lines(generator.source)
    }
  }

  endings
}

test "fillings with little memory show nothing wrong, at the limit or after" (seed: Int) {
  set_time_limit(120s)
  _ = check_fillings(seed)
}

test "fixed sessions of fillings show nothing wrong, and many run out midway while many never do" {
  set_time_limit(120s)
  sessions = List.filled_by(100, seed => check_fillings(seed))
  expect sessions.count(endings => endings.has(:finished) and endings.has(:out_of_memory)) > 15
  expect sessions.count(endings => not endings.has(:out_of_memory)) > 15
}

// Returns how each run ended.
fn check_edits(seed: Int, start: Start) -> List<Progress> {
  var rng = random.stream(seed, 1), endings = List<Progress>(), kept = Keepsakes.new(:of_any_kind)
  (steps_per_turn, max_memory) = (1 << rng.below(8), rng.below(1000 << rng.below(6)))
  options = Options { max_memory, steps_per_turn }
  var session = Rework.new(seed, start, steps_per_turn, max_memory)
  for _ in 0..25 {
    if session.is_large() { break }
    expected = copy session.expected.report
    check_so_far(session.editor.report(expected.depth), expected)
    ending = session.editor.machine.run(if rng.chance(0.7) { 1 << 30 } else { rng.below(200) })
    endings.push(ending)

    check_run(session.editor, ending, session.source(), expected, options)
    kept.check_and_add(session.editor)
    _ = session.make_edit()
  }

  endings
}

test "edits with little memory show nothing wrong, and finish if half of it would do" (seed: Int) {
  set_time_limit(120s)
  _ = check_edits(seed, each(Start.small, :shared_function))
}

test "fixed sessions of edits show nothing wrong, and many both finish and run out of memory" {
  set_time_limit(120s)
  sessions = List.filled_by(60, seed => check_edits(seed, :small))
  expect sessions.count(endings => endings.has(:out_of_memory) and endings.has(:finished)) > 10
}

// The endless line is paused at every edit, so the other lines go on with code from before it.
test "a line that never ends changes nothing that the others show" (seed: Int, is_nested: Bool) {
  var rng = random.stream(seed, 1)
  var generator = starting_program(seed, edit rng)
  var editor = Editor.new(generator.source, 1 << rng.below(8), 1 << 20)
  var without = copy editor
  endless = editor.add_endless_line(is_nested)
  for _ in 0..10 {
    expected = model.run(generator.source)
    start = without.machine.steps()
    if without.machine.run() != :finished { return }

    // It gets at most every second turn.
    expect editor.machine.run(4 * (without.machine.steps() - start) + 1000) != :finished
    expect editor.report() == expected

    if expected.visit_count() > most_visits { break }
    hole = pick_hole(edit rng, expected) else break
    var same_generator = copy generator, same_rng = copy rng
    fill(edit same_generator, edit without, edit same_rng, hole)
    fill(edit generator, edit editor, edit rng, hole)
  }

  expect editor.machine.run(200_000) == if is_nested { :out_of_memory } else { :paused }
  expect shown(editor.machine, endless) == if is_nested { "(out of memory)" } else { "…" }
  expect editor.report() == model.run(generator.source)
}

// Returns how many lines were given up. They come at any time, even several at once.
fn check_hungry_lines(seed: Int) -> Int {
  max_memory = 200_000
  var rng = random.stream(seed, 1), given_up = List<Variable>()
  var generator = starting_program(seed, edit rng)
  var editor = Editor.new(generator.source, 1 << rng.below(8), max_memory)
  for _ in 0..8 {
    expected = model.run(generator.source)
    var fresh = Editor.new(generator.source, 1, max_memory / 8)
    if fresh.machine.run() != :finished { break }

    for _ in 0..[0, 0, 1, 3][rng.below(4)] {
      piece = hungry_piece(edit editor.machine, Hunger.all[rng.below(Hunger.all.size)])
      given_up.push(editor.add_extra_line(piece))
    }

    editor.machine.run(rng.below(1 << rng.below(16)))
    check_so_far(editor.report(), expected)
    if rng.chance(0.7) {
      ending = settle(edit editor.machine)
      expect ending == if given_up.is_empty() { :finished } else { :out_of_memory }
      expect editor.report() == expected
      expect given_up.all(line => shown(editor.machine, line) == "(out of memory)")
    }

    if rng.chance(0.7) and pick_hole(edit rng, expected) is some(hole) {
      fill(edit generator, edit editor, edit rng, hole)
    } else {
      generator.add_line()
      editor.add_new_lines(generator.source)
    }
  }

  given_up.size
}

test "lines that fill the memory in any way change nothing that the others show" (seed: Int) {
  set_time_limit(120s)
  _ = check_hungry_lines(seed)
}

test "lines that fill the memory change nothing that the others show in fixed sessions" {
  set_time_limit(120s)
  expect List.filled_by(30, seed => check_hungry_lines(seed)).sum() > 100
}
