# holes

A bytecode machine that runs children's unfinished programs. An editor builds a program by calls,
with holes where pieces are missing or don't fit. The machine works out all that it can, keeps the
rest as small suspended expressions, and saves the variables that each visit to a hole could see.
Filling a hole resumes only the work that waited for it, and any other edit reruns only the lines
that it touches.

Add it to a Stet project with `stet add PATH school/holes`.

```stet
import school/holes { Machine, Piece }

fn main() {
  var m = Machine.new()

  // area = let width = 2 * 3 in width * ___
  width = m.variable("width", :number)
  blank = m.hole()
  six = m.binary(m.number(2), :multiply, m.number(3))
  area = m.line("area", :number, m.let(width, six, m.binary(m.get(width), :multiply, blank)))

  while m.run() == :paused {}  // An editor would redraw here, and may stop or edit.
  result = m.result(area) else panic("area is a line")
  Console.print(m.describe(result))  // 6 * ?0

  for visit in m.visits(blank) {
    for seen in m.variables_at(visit) {
      Console.print("{seen.name} = {m.describe(seen.value)}")  // width = 6
    }
  }

  m.fill(blank, m.get(width))
  while m.run() == :paused {}
  Console.print(m.describe(result))  // 36
}
```

To show many short forms at once, collect their values first:

```stet
// The short forms of the variables at a blank's first 100 visits.
pub fn screenful(m: Machine, blank: Piece) -> List<Text> {
  seen = m.visits(blank).first_items(100).flat_map(visit => m.variables_at(visit))
  m.short_forms(seen.map(variable => variable.value))
}
```

[demo/main.stet](demo/main.stet) is a longer session, with a loop, a branch and a marked hole. Build
it with `stet build demo/main.stet -o tmp/demo`.

## The language

A program is a list of named lines, each of which sees the lines above it, and functions that any
piece can call. A type is `:number`, `:boolean`, `:text` or `:list(T)`. Numbers are whole and have up
to 18 digits, and division rounds down. [building.stet](building.stet) explains each piece.

| To | Call |
|-|-|
| Make a simple piece | `hole`, `number`, `boolean`, `text`, `list`, `get` |
| Calculate | `prepend`; `unary` with `:negate`, `:is_not`, `:length` or `:as_text`; `binary` with `:add`, `:subtract`, `:multiply`, `:divide`, `:remainder`, `:less`, `:at_most`, `:equal`, `:not_equal`, `:at_least`, `:greater`, `:join` or `:same_text` |
| Choose and loop | `if_else`, `both`, `either`, `split`, `repeat`, `for_each` |
| Name things | `variable`, `let`, `function` (then fill its `body`), `call`, `line` |
| Run | `run`, `steps` |
| Edit | `fill`, `replace`, `remove_line`; `line` or `restore_line`, with `above:` to insert |
| Read results | `result`, then `view` for one layer as data, or `describe`, `short_form` or `short_forms` for text; `faults` |
| Read holes | `holes`, `visits`, `variables_at` |

- **A child's mistake is never refused.** A piece that doesn't fit becomes a marked hole, which is
  visited and filled like any other. A calculation such as `1 / 0` stays as it is, and `faults` says
  why. Only the editor's mistakes fail, such as using a piece that already has a place, or one that's
  nested more than 1,000 deep.
- **Any piece that has a place can be [replaced](editing.stet),** even inside a marked or an unused
  one. What comes out is unused again, with its fillings, and so is a hole that has been filled or a
  removed line's piece. To move a line, call `m.restore_line(line, m.remove_line(line), above: other)`.
- **An edit touches a line** if it changes a piece or a mark there or in a function that it calls, or
  if the line uses a touched one. Touched lines show `…` until they're run again, and the rest keep
  all their work. A line's result follows that line. Any other value or visit that the editor has kept
  from a touched line may show `(gone)`, which is `:gone` in a view.
- **`short_form` shows what each waiting sum comes to so far.** It's the description, with the total
  of a sum's known numbers first, and then up to three other terms, as in `5000 + ?3` or
  `10 + ?3 + ?3 + ?3 + …`. The total is exact even past 18 digits. It's written as `…` if it would run
  further past the width than a number can, or if adding it up goes past 1,000 digits. Each call reads
  the whole of the sums that it writes, outside `max_memory` and without a pause, so ask only for the
  values that are on show.
- **Ask for a screenful in one call to `short_forms`,** as in the example above. It gives the same
  texts, and reads each sum once, however many of the values use it.
- **`run` takes a number of steps,** and returns `:finished`, `:paused` or `:out_of_memory`. Lines
  take turns, so an endless loop holds up only its own line and those that need it. A paused run is
  about as quick to read as a finished one.
- **When the memory fills, the line that takes the most is given up.** It shows `(out of memory)`,
  and keeps only its earliest visit to each hole. Lines that need it wait, the others go on, and runs
  end with `:out_of_memory` for as long as some line is given up. `Options` sets the limit, which is
  about 256 MiB, or two and a half million visits to a hole in a loop. It counts what suspended work
  could come to take, which is often far more than it does. A run may go a 16th over the limit on the
  way, but has to end within it.
- **A given-up line is tried again** when the others are done, if they now leave room for what it had
  taken, whether they've been given up, filled, changed or removed. A line that never ends can keep it
  waiting.
- **A program that fits in half the limit always finishes,** whatever ran out earlier. That is, if a
  fresh machine with half of `max_memory` would finish it, so does the edited one, with the same
  results, faults and visits. Memory is checked between turns, so for deep recursions this needs
  `max_memory` to be over about 128 times `steps_per_turn`. By default it's 100 times more than that.
- **Freeing memory may repeat work.** A line's result stays good through that. Any other value or
  visit that the editor has kept may then show `(out of memory)`, and a visit may have no variables
  left, so read it again after each run or edit.
- **Edits fill the memory too, in time.** A touched line's old work and old nodes stay until the
  memory is full, and then every line is run again. With the default limit, that's once in about 25
  edits to a loop of 100,000 visits, 300 to a line of 2,000 pieces, or 100,000 to a small one. Old
  nodes are only checked against the limit at an edit, so with a run they can come to twice that.
- **Keep `max_text_length` modest.** That's up to the host, since viewing a text writes it all out,
  outside `max_memory` and without a pause.
- **To undo an edit,** put back what came out, or keep a `copy` of the machine from before it.

## How it works

A filling takes over its hole's node in a [tree](machine/tree.stet), which is
[compiled](machine/compiler.stet) to bytecode as a run needs it. When the interpreter reaches an
unfinished expression, it saves one [row](machine/rows.stet) of variables, which all the pieces that
are later put there share. A suspended expression is just a node and a row, so filling a hole with
more holes costs next to nothing for each visit. Rows and results are kept in
[columns](machine/column.stet), which take no room for values that go up in equal steps, and are
[resumed](machine/resuming.stet) many at a time.

Any other edit checks each [touched](machine/roots.stet) line and function again, into new nodes. The
touched lines' old cells are [dropped](machine/dropping.stet) where they lie, and never resumed
again. When old nodes fill the memory, the tree is made afresh.

Lines share their rows and lists, so memory is freed by [starting the run over](machine/recovery.stet),
without the lines that have been given up. Their earliest visits are [copied](machine/keeping.stet)
first, into about a 32nd of the limit. A line that took only calls is dropped without all that.
Given-up lines are [tried again](machine/retrying.stet) one by one, smallest first.

A text is a tree of joins, with [shortcuts](machine/texts.stet) to its start. Two are
[compared](machine/comparing.stet) only up to their first difference, and that can be paused.

A short form [gathers](gathering.stet) a sum by walking its cells. It remembers some of the sums that
it has read, so the time goes by the number of cells, however often each is used.

## Speed

These are rough times on one core of a shared x86-64 machine.
[bench/sessions.stet](bench/sessions.stet) builds a seven-line lesson by about 160 edits, 20 times
over. After each edit it runs to the end, and shows every line, hole and fault, and the first visits.

| The lesson's lines are built | Time | Peak memory |
|-|-:|-:|
| All together | 0.9 s | 17 MB |
| One after another | 0.85 s | 23 MB |

[bench/main.stet](bench/main.stet) has larger programs. Build either with `stet build`.

| Program | First run | After filling its hole |
|-|-:|-:|
| Fibonacci of 35, by recursion | 210 ms | |
| A loop of 20 million passes, with a hole beside it | 145 ms | 0.01 ms |
| A loop that visits a hole a million times | 0.06 ms | 30 ms |
| 100,000 lines that all need one hole | 80 ms | 9 ms |

[bench/edits.stet](bench/edits.stet) makes many edits, with a run after each.

| Edit | Time for each, with its run | Peak memory |
|-|-:|-:|
| The count of a loop of 100,000 visits, 1,000 times | 0.06 ms | 13 MB |
| A number in a small line, a million times | 0.002 ms | 325 MB |
| A number in a line of 2,000 pieces, 10,000 times | 0.3 ms | 235 MB |
| A line that 100,000 others need, 20 times | 140 ms | 615 MB |
| Inserting or removing the first of up to 20,000 lines | 0.005 ms | 19 MB |
| A line that shares a hole with a million visits by another | 11 ms | 19 MB |

[bench/sums.stet](bench/sums.stet) asks for the short form of a loop that starts from a blank. All but
the first nearly fill the default memory.

| The loop's body | Passes | Time | Peak memory |
|-|-:|-:|-:|
| `sum + i` | 100,000 | 6 ms | 13 MB |
| `sum + i` | 3 million | 0.25 s | 120 MB |
| `(i + ?) + sum` | 2 million | 0.2 s | 125 MB |
| `sum + sum` | 3 million | 1 to 2 s | 360 MB |
| `first + sum`, with totals of about 1,000 digits | 3 million | 0.4 s | 250 MB |

[bench/waits.stet](bench/waits.stet) has long texts and a screenful, and
[bench/pauses.stet](bench/pauses.stet) reads runs at each of their pauses.

| Work | Time |
|-|-:|
| Comparing two growing texts a million times, if their first letters differ | 0.3 s |
| Fibonacci of 35, beside endless comparisons of a million stars | 0.8 s |
| Running a sum of 3 million passes, and `short_forms` of 100 visits that see it | 0.55 s |
| The short form of 100,000 terms, at the worst pause and after the run | 20 and 8 ms |
| Listing a million visits by two lines, at the worst pause and after the run | 80 and 10 ms |

## What's proved, and what's tested

Each proof is about one part of the machine, and none covers a whole run. So the rules in
[NOTES.md](NOTES.md), such as that resuming gives what a run from the start does, are tested but not
proved. [REVIEWS.md](REVIEWS.md) has what reviews have tried, and some known gaps. Only the
basic arithmetic and the encoding of values are proved never to panic or hang. The other proofs are
about calls that return, and indexes are checked as the machine runs.

| Proved | Only tested |
|-|-|
| Adding, subtracting and multiplying give the exact answer, unless it has more than 18 digits, and then they give none. Division rounds down. It and remainder have no answer only when dividing by 0. | Operations on texts, and which fault is reported. |
| Each operator on two numbers gives [the same answer](machine/arithmetic.stet) whether it's run at once or resumed later, alone or with many others. None gives an answer from an operand that isn't known. | Fetching the right operands, and storing the answer in the right place. |
| The instruction that's chosen for a calculation on numbers or a condition gives that same answer, even when it takes a shortcut, such as doing two calculations in one. | That the operands are in the registers that it reads, and that a branch's sides are laid out the right way round. |
| The interpreter's inner loop [does what's defined](machine/effects.stet) for calculations, tests, jumps and calls. Two instructions that are joined into one do what they would apart. | Instructions that make or split lists or count passes, and returning from a call. |
| That inner loop stops, and changes nothing, at a condition, a split or the start of a loop that needs a value that isn't known. | Suspending that branch, and taking the right side when it's resumed. |
| The columns that hold saved variables and results give back what was put in them, at any size. | That a visit saves the right variables, and reads them from the right row. |
| Putting an item on the front of a list stores just that item and that list, and changes no other list. | Making a list that's written out, such as `[1, 2, 3]`. |
| Sorting a hole's visits loses and repeats none. It leaves them in order, if the comparison is consistent and those that were sorted before are still in order. | Both of those conditions, that the comparison gives the order of a run from the start, and the shortcuts that skip the sort. |
| A paused line's calls count as at most four times the memory that the unfinished ones need, taking the newest to be as large as any line's call. | Adding up the memory that's in use, and choosing which line to give up. |
| A suspended value is never encoded as a number is. | |
| Inserting or removing a line leaves the others in their order, and keeps each one's position right. | That scopes, visits and faults go by those positions. |
| Taking dropped visits off a hole's list leaves just the others, in the same order. | Which lines an edit touches, which visits count as dropped, and which holes' lists are looked at. |
| If `line`, `fill`, `replace`, `remove_line` or `restore_line` is refused, the machine is unchanged. | Which calls are refused. |
| As a short form takes in a sum's terms, it keeps the first unknown ones in order, and the total exact. It also keeps the lowest and highest that the total has been. A total is left out if one of those reaches the limit, and never becomes a wrong number. | Finding all of a sum's terms, reusing sums that it has already read, writing the text, and that the limit is 1,000 digits. That `short_forms` gives what `short_form` does. |

Random editing sessions, with pauses, are compared with a [plain interpreter](tests/helpers/model.tests) that
always runs from the start. They compare results, marks, faults, and the variables and order of visits.
- [Small programs](tests/filling_sessions.tests) use the whole language. They're also compared with a fresh
  machine, and while they're paused. `describe` and `short_form` are compared with a plain version.
- Others cross the sizes at which the machine changes its ways: [loops](tests/long_loops.tests) of
  hundreds of passes and of over 65,536, [passes](tests/heavy_loops.tests) that take many steps, and
  [deep or long lines](tests/large_pieces.tests).
- [Some](tests/memory/random_sessions.tests) run out of memory, or have a line that never ends. All that they show,
  at the limit and after it, has to be right, and so does what the editor read earlier. Lines that
  fill the memory have to leave the rest alone, and [keep](tests/memory/still_shown.tests) their earliest visits.
  [Crowded sessions](tests/memory/half_limit_sessions.tests) have to finish whenever a fresh machine with half the
  limit does, as do [programs of many recursions](tests/memory/half_limit_recursions.tests).
  [Others](tests/memory/coming_back_sessions.tests) may leave a line given up only if it doesn't fit beside those on
  show. Nothing about giving up a line or recovering is proved.
- [Every kind of edit](tests/editing_sessions.tests) is made at random, with pauses and with little memory,
  and in the crowded sessions. Nothing that's read afresh may be left over from the old program, and
  lines that the plain interpreter finds untouched have to keep what they show. That an edit gives a
  fresh machine's answers, and repeats no untouched work, isn't proved.
- [Programs of sums](tests/sum_sessions.tests) have their short forms compared with the plain version, and
  their results, visits, faults and steps with a machine that's never asked for one. The compiler also
  checks that `short_form` only reads the machine.
- [Long texts](tests/long_texts.tests) of many shapes have to compare exactly, in steps that go by
  where they differ, and leave other lines their turns.
- [Screenfuls](tests/screenfuls.tests) and [paused runs](tests/paused_reading.tests) have to be read
  within a test's time limit.
- [Relays](tests/memory/taking_none.tests) have a long loop that needs a slow or endless line, and mustn't fill
  the memory while it waits.
- [Counts of a list](tests/tally.tests) have their items filled in many orders, and have to stay quick
  to resume and to read.
- [Two kinds](holes.tests) check that no work is repeated. A session has to build just as many lists
  and texts as a fresh run, or after another edit as the touched lines need. A filling's steps are
  limited by the work that's new or waiting. That limit allows eight steps for a piece, so it would
  miss a little repeated arithmetic. That a line paused halfway isn't rerun for an edit to another has
  only an example test.

The lesson is compared with the plain interpreter at a small size. At its full size, all that it shows
is checked against what the machine showed before it was tuned ([test/sessions.sh](test/sessions.sh)).
[test/outside.sh](test/outside.sh) runs the example above and the demo from another project.
[test/edits.sh](test/edits.sh) checks the answers of the long sessions of edits, and
[test/sums.sh](test/sums.sh) the short forms of the largest sums. [test/waits.sh](test/waits.sh) and
[test/pauses.sh](test/pauses.sh) put generous limits on the times of their benchmarks. Random
sessions check that the memory that's counted covers what suspended results take. How far a run can go
over its steps or its memory has only example tests.
