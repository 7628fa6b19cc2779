# holes

This package runs children's unfinished programs, so that an editor can show results while they're
still being built. The editor builds a program by calls, and leaves holes where pieces are missing or
don't fit. The machine works out all that it can, keeps the rest as small suspended expressions, and
saves the variables that each visit to a hole could see. Filling a hole resumes only the work that
waited for it, and any other edit reruns only the lines that it touches.

## A first program

Make a project in an empty folder, and add this package to it. PATH is the folder that this file is in.

```sh
stet new . tool empty
stet add PATH school/holes
```

Save this as src/main.stet. It runs a line that has a blank, shows what the blank could see, and then
fills it.

```stet
import school/holes { Machine, Piece }

fn main() {
  var m = Machine.new()

  // area = let width = 2 * 3 in width * ___
  width = m.variable("width", :number)
  blank = m.hole()
  six = m.binary(m.number(2), :multiply, m.number(3))
  area = m.line("area", :number, m.let(width, six, m.binary(m.get(width), :multiply, blank)))

  while m.run() == :paused {}  // An editor would redraw here, and may stop or edit.
  result = m.result(area) else panic("area is a line")
  Console.print(m.describe(result))  // 6 * ?0

  for visit in m.visits(blank) {
    for seen in m.variables_at(visit) {
      Console.print("{seen.name} = {m.describe(seen.value)}")  // width = 6
    }
  }

  m.fill(blank, m.get(width))
  while m.run() == :paused {}
  Console.print(m.describe(result))  // 36
}
```

`stet run` then prints:

```text
6 * ?0
width = 6
36
```

[demo/main.stet](demo/main.stet) is a longer session, with a loop, a branch and a marked hole. Run it
from this folder with `stet run demo/main.stet`.

## Using it

A program is a list of named lines, each of which sees the lines above it, and functions that any
piece can call. A type is `:number`, `:boolean`, `:text` or `:list(T)`. Numbers are whole and have up
to 18 digits, and division rounds down. [building.stet](building.stet) explains each piece, and
[NOTES.md](NOTES.md) has the finer rules.

| To | Call |
|-|-|
| Make a simple piece | `hole`, `number`, `boolean`, `text`, `list`, `get` |
| Calculate | `prepend`; `unary` with `:negate`, `:is_not`, `:length` or `:as_text`; `binary` with `:add`, `:subtract`, `:multiply`, `:divide`, `:remainder`, `:less`, `:at_most`, `:equal`, `:not_equal`, `:at_least`, `:greater`, `:join` or `:same_text` |
| Choose and loop | `if_else`, `both`, `either`, `split`, `repeat`, `for_each` |
| Name things | `variable`, `let`, `function` (then fill its `body`), `call`, `line` |
| Run | `run`, `steps` |
| Edit | `fill`, `replace`, `remove_line`; `line` or `restore_line`, with `above:` to insert |
| Read results | `result`, then `view` for one layer as data, or `describe`, `short_form` or `short_forms` for text; `faults` |
| Read holes | `holes`, `visits`, `variables_at` |

### Mistakes

A child's mistake is never refused. A piece that doesn't fit becomes a marked hole, which is visited
and filled like any other. A calculation such as `1 / 0` stays as it is, and `faults` says why. Only
the editor's mistakes fail, such as using a piece that already has a place, or one that's nested more
than 1,000 deep.

### Running

`run` takes a number of steps, and returns `:finished`, `:paused` or `:out_of_memory`. The editor can
read or edit the program at any pause, and a paused run is about as quick to read as a finished one.
Lines take turns, so an endless loop holds up only its own line and those that need it.

The memory limit is `max_memory` in `Options`. By default it's 256 MiB, or about two and a half
million visits to a hole in a loop. A run may go a 16th over that on the way, but has to end within
it. When the memory fills, the line that takes the most is given up. It shows `(out of memory)`, and
keeps only its earliest visit to each hole. Lines that need it wait, and the others go on. Runs end
with `:out_of_memory` until every such line has come back, after an edit or once there's room for it.

### Editing

Any piece that has a place can be [replaced](editing.stet), even inside a marked or an unused one.
What comes out is unused again, with its fillings, and so is a hole that has been filled or a removed
line's piece. To move a line, call `m.restore_line(line, m.remove_line(line), above: other)`. To undo
an edit, put back what came out, or keep a `copy` of the machine from before it.

An edit touches a line if it changes a piece or a mark there or in a function that it calls, or if the
line uses a touched one. The other lines keep all their work. A touched line shows `…` until it's run
again, unless it has nothing to work out: one that's just a number, for instance, shows it at once.

### Showing values

A line's result follows that line through every run and edit. Any other value or visit that the editor
keeps may come to show `(gone)` after an edit, or `(out of memory)` once the memory has filled, so read
it again after each run or edit. In a view, those are `:gone` and `:abandoned`.

`describe` writes a value as it stands, as in `(1 + ?3) + 2`. `short_form` shows what each waiting sum
comes to so far. The total of its known numbers comes first, and then up to three other terms, as in
`3 + ?3` or `10 + ?3 + ?3 + ?3 + …`. Each call reads the whole of the sums that it writes, so ask only
for the values that are on show, and for all of them in one call to `short_forms`. That gives the same
texts, and reads each sum once.

```stet
// The short forms of the variables at a blank's first 100 visits.
pub fn screenful(m: Machine, blank: Piece) -> List<Text> {
  seen = m.visits(blank).first_items(100).flat_map(visit => m.variables_at(visit))
  m.short_forms(seen.map(variable => variable.value))
}
```

## Limits

- Each line that's given up can cost half a second. So 100 lines of `fib(25)` with a blank base case
  take about a minute to settle, though `run` still pauses along the way.
- Moving a line that has grown over 1,000 deep removes it, and putting it back is refused.
- A program near the memory limit that finished after edits may not finish on a fresh machine.
- The last resort for a full memory is to run the program a line at a time. Meanwhile a slow line
  holds up those after it.
- A line that never ends can keep a given-up line waiting, even one that doesn't need it.
- Endless comparisons of short texts get more than their share of the time.
- Short forms and views can't be paused, and the memory that they take is outside `max_memory`.
  Viewing a text writes it all out, so keep `max_text_length` modest.

## What's proved, and what's only tested

Each proof is about one part of the machine, and none covers a whole run. So the rules in
[NOTES.md](NOTES.md) are only tested. Among them are that resuming gives what a run from the start
does, that a branch is never guessed, and that a marked hole stops no unrelated result. Nothing about
giving up a line or bringing it back is proved.

The basic arithmetic and the encoding of values are proved never to panic or hang. The other proofs are
about calls that return, and indexes are checked as the machine runs. This is what's proved:

- **Arithmetic.** Adding, subtracting and multiplying give the exact answer, unless it has more than 18
  digits, and then they give none. Division rounds down. It and remainder have no answer only when
  dividing by 0. Operations on texts, and which fault is reported, are only tested.
- **Resumed calculations.** Each operator on two numbers gives [the same answer](machine/arithmetic.stet)
  whether it's run at once or resumed later, alone or with many others. None gives an answer from an
  operand that isn't known. Fetching the right operands and storing the answer in the right place are
  only tested.
- **Choosing instructions.** The instruction that's chosen for a calculation on numbers or a condition
  gives that same answer, even when it takes a shortcut, such as doing two calculations in one. It's
  only tested that the operands are in the registers that it reads, and that a branch's sides are laid
  out the right way round.
- **The interpreter.** Its inner loop [does what's defined](machine/effects.stet) for calculations,
  tests, jumps and calls. Two instructions that are joined into one do what they would apart. Returning
  from a call, and instructions that make or split lists or count passes, are only tested.
- **Unknown branches.** That inner loop stops, and changes nothing, at a condition, a split or the start
  of a loop that needs a value that isn't known. Suspending that branch, and taking the right side when
  it's resumed, are only tested.
- **Saved values.** The columns that hold saved variables and results give back what was put in them,
  at any size, and a suspended value is never encoded as a number is. It's only tested that a visit
  saves the right variables, and reads them from the right row.
- **Lists.** Putting an item on the front of a list stores just that item and that list, and changes no
  other list. Making a list that's written out, such as `[1, 2, 3]`, is only tested.
- **The order of visits.** Sorting a hole's visits loses and repeats none. It leaves them in order, if
  the comparison is consistent and those that were sorted before are still in order. Both of those
  conditions are only tested. So are the shortcuts that skip the sort, and that the comparison gives
  the order of a run from the start.
- **Counting calls.** A paused line's calls count as at most four times the memory that the unfinished
  ones need, taking the newest to be as large as any line's call. Adding up the memory that's in use is
  only tested.
- **The order of lines.** Inserting or removing a line leaves the others in their order, and keeps each
  one's position right. It's only tested that scopes, visits and faults go by those positions.
- **Dropping visits.** Taking dropped visits off a hole's list leaves just the others, in the same
  order. Which lines an edit touches, which visits count as dropped, and which holes' lists are looked
  at are only tested.
- **Refused edits.** If `line`, `fill`, `replace`, `remove_line` or `restore_line` is refused, the
  machine is unchanged. Which calls are refused is only tested.
- **Short forms.** As one takes in a sum's terms, it keeps the first unknown ones in order, and the total
  exact. It also keeps the lowest and highest that the total has been. A total is left out if one of
  those reaches the limit, and never becomes a wrong number. Finding all of a sum's terms, reusing sums
  that have been read and writing the text are only tested. It's also only tested that the limit is
  1,000 digits, and that `short_forms` gives what `short_form` does.

Most of the testing is by random sessions, with every kind of edit, with pauses and with little memory.
Their results, marks, faults and visits are compared with a [plain interpreter](tests/helpers/model.tests)
that always runs from the start, and their descriptions with a
[plain describer](tests/helpers/describer.tests). The test that a filling repeats no work allows eight
steps for a piece, so it would miss a little repeated arithmetic. How far a run can go over its steps
or its memory has only example tests, as has an edit beside a line that's paused halfway.

## Speed

These are rough times on one core of a shared x86-64 machine.
[bench/sessions.stet](bench/sessions.stet) builds a seven-line lesson by about 160 edits, 20 times
over. After each edit it runs to the end, and shows every line, hole and fault, and the first visits.

| The lesson's lines are built | Time | Peak memory |
|-|-:|-:|
| All together | 0.9 s | 17 MB |
| One after another | 0.85 s | 23 MB |

[bench/main.stet](bench/main.stet) has larger programs. Build either with `stet build`.

| Program | First run | After filling its hole |
|-|-:|-:|
| Fibonacci of 35, by recursion | 210 ms | |
| A loop of 20 million passes, with a hole beside it | 145 ms | 0.01 ms |
| A loop that visits a hole a million times | 0.06 ms | 30 ms |
| 100,000 lines that all need one hole | 80 ms | 9 ms |

[bench/edits.stet](bench/edits.stet) makes many edits, with a run after each.

| Edit | Time for each, with its run | Peak memory |
|-|-:|-:|
| The count of a loop of 100,000 visits, 1,000 times | 0.06 ms | 13 MB |
| A number in a small line, a million times | 0.002 ms | 325 MB |
| A number in a line of 2,000 pieces, 10,000 times | 0.3 ms | 235 MB |
| A line that 100,000 others need, 20 times | 140 ms | 615 MB |
| Inserting or removing the first of up to 20,000 lines | 0.005 ms | 19 MB |
| A line that shares a hole with a million visits by another | 11 ms | 19 MB |

[bench/sums.stet](bench/sums.stet) asks for the short form of a loop that starts from a blank. All but
the first nearly fill the default memory.

| The loop's body | Passes | Time | Peak memory |
|-|-:|-:|-:|
| `sum + i` | 100,000 | 6 ms | 13 MB |
| `sum + i` | 3 million | 0.25 s | 120 MB |
| `(i + ?) + sum` | 2 million | 0.2 s | 125 MB |
| `sum + sum` | 3 million | 1 to 2 s | 360 MB |
| `first + sum`, with totals of about 1,000 digits | 3 million | 0.4 s | 250 MB |

[bench/waits.stet](bench/waits.stet) has long texts and a screenful, and
[bench/pauses.stet](bench/pauses.stet) reads runs at each of their pauses.

| Work | Time |
|-|-:|
| Comparing two growing texts a million times, if their first letters differ | 0.3 s |
| Fibonacci of 35, beside endless comparisons of a million stars | 0.8 s |
| Running a sum of 3 million passes, and `short_forms` of 100 visits that see it | 0.55 s |
| The short form of 100,000 terms, at the worst pause and after the run | 20 and 8 ms |
| Listing a million visits by two lines, at the worst pause and after the run | 80 and 10 ms |

## Working on the package

To check a change, run `stet prove --thorough` and then `stet test --thorough --scripts`.

The calls that an editor makes are in the top folder, and the machine is in machine/. The tests are
filed by subject in tests/, with those of a full memory in tests/memory/. What they share is in
tests/helpers/, or in samples/ if the benchmarks use it too. The scripts in test/ run this page's
example, and check the benchmarks at their full size.

A filling takes over its hole's node in a [tree](machine/tree.stet), which is
[compiled](machine/compiler.stet) to bytecode as a run needs it. When the interpreter reaches an
unfinished expression, it saves one [row](machine/rows.stet) of variables, which all the pieces that
are later put there share. A suspended expression, or cell, is just a node and a row, so filling a hole
with more holes costs next to nothing for each visit. Rows and results are kept in
[columns](machine/column.stet), which take no room for values that go up in equal steps, and are
[resumed](machine/resuming.stet) many at a time.

Any other edit checks each [touched](machine/roots.stet) line and function again, into new nodes. The
touched lines' old cells are [dropped](machine/dropping.stet) where they lie, and never resumed
again. When old nodes fill the memory, the tree is made afresh.

Lines share their rows and lists, so memory is freed by [starting the run over](machine/recovery.stet),
without the lines that have been given up. Their earliest visits are [copied](machine/keeping.stet)
first, into about a 32nd of the [limit](machine/budget.stet). A line that took only calls is given up
without all that. Given-up lines go on a [waitlist](machine/waitlist.stet), and are
[tried again](machine/retrying.stet) one by one, smallest first. [reading.stet](machine/reading.stet)
explains the words for work that has gone missing.

A text is a tree of joins, with [shortcuts](machine/texts.stet) to its start. Two long ones are
[compared](machine/comparing.stet) only up to their first difference, and that can be paused.

A short form [gathers](gathering.stet) a sum by walking its cells. It remembers some of the sums that
it has read, so the time goes by the number of cells, however often each is used.
