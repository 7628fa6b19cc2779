# Reviews

Of the bugs below, only bug 3 is still open. Short forms of many visits are quick with `short_forms`,
and a long comparison can be paused. The other known gaps remain.

## 2027-01-08, at 573f20b

Three bugs, all in what happens after the memory fills. None was found in short forms.

The cases use the default options, and run until they're no longer paused after each step. `?` is a
blank. "The sum of X over N" is a `repeat` of N passes with the variable `i`, which starts `sum` at 0
and has the body `sum + X`.

### Bug 1: a program that fits in half the memory doesn't finish

1. With `total(n) = if n < 1 then 0 else n + total(n - 1)`, add three lines that are each
   `total(6000000)`. Below them add four that are each the sum of `?` over 3,000,000.
2. Remove those four, with no run between.

**The right answer.** The run returns `:finished`, and all three lines are 18000003000000. A fresh
machine with half the memory (128 MiB) gives just that, so rule 8 and README.md's "A program that fits
in half the limit always finishes" promise it.

**What it did.** The run returns `:out_of_memory`, and the first line shows `(out of memory)`.

A loop can be lost in this way too. Start with two `total` lines, the four long sums, and then the sum
of `?` over 1,200,000. Once the four are removed, that last line is still given up, though a fresh
machine with half the memory finishes.

### Bug 2: an unrelated line stays `(out of memory)`, even after the mistake is taken out

1. Add the lines `a` and `b`, each the sum of `i * ?` over 1,000,000. The run returns `:finished`, and
   each blank has 1,000,000 visits. Either line alone finishes with half the memory.
2. With `f(n) = n + f(n - 1)`, which has no base case, add the line `r = f(1)`.
3. Replace `f`'s body with `n`.
4. Remove `r`.

**The right answer.** After step 2, only `r` is given up, since `a` doesn't need it (rule 7). After
steps 3 and 4, the run returns `:finished`, and `a` has its sum and all its visits (rule 10). A fresh
machine gives just that for each of these programs. The ticket on edits (947365c) also says "Taking out
an endless or given-up piece lets the run finish".

**What it did.** From step 2 on, `a` shows `(out of memory)`, its blank has one visit, and every run
returns `:out_of_memory`. That's still so after step 4, when the program is the one that finished in
step 1. More runs, or adding `1 + 1`, don't bring `a` back. Removing and restoring it does. It's lost
too if `r` calls `f(n) = f(?)`, or is the sum of `"x"` over 3,000,000.

**It happens with nearly half the memory to spare, too.** Add the sum of `i * ?` over 1,200,000, which
needs a little over half, and below it three sums of `"x"` over 3,000,000. Run, remove those three,
and run again. The only line left is still given up, where a fresh machine finishes it at once.
NOTES.md says that a line is tried again "if there's clearly room for it".

### Bug 3: many lines that share a blank take minutes, and hide a finished line meanwhile

Add the text line `t`, which is `"hi" ++ text of` the sum of `i` over 20,000,000, and run. With
`fib(n) = if n < 2 then ? else fib(n - 1) + fib(n - 2)`, add these lines, and run again.

| Lines | Time until it's not paused | Steps | Paused runs after which `t` shows `…` | Time after filling the blank with `n` |
|-|-:|-:|-:|-:|
| One of `fib(32)` | 0.4 s | 0.1 billion | 4 of 6 | 0.07 s |
| 20 of `fib(30)` | 12 s | 1.5 billion | 136 of 149 | 0.6 s |
| 100 of `fib(25)` | 31 s | 2.1 billion | 205 of 207 | 0.4 s |
| 300 of `fib(25)` | 100 s | 6.7 billion | 667 of 669 | 0.7 s |

Without `t`, 1,000 lines of `fib(20)` were still paused after 150 s and 10 billion steps.

**The right answer.** A few seconds, since filling the memory once takes under half a second, and the
completed program takes under one. SPEC.md asks that feedback stay quick.

**What it did.** It took 0.3 s or more for each line that it gave up, and `t`, which needs none of
them, was off show for nearly all that time. Each `run` did pause, and `t` came back at the end. This
is the least of the three, since it takes hundreds of lines to reach minutes.

### Known gaps, for the owner to decide

README.md or NOTES.md names each of these. All were tried, and could hurt a user.

- **Moving a deep line removes it.** Fill a line's blank with `1 + ?`, 1,000 times over. README.md's
  `m.restore_line(line, m.remove_line(line))` then removes the line, and refuses to put it back.
- **An endless line keeps an unrelated one given up.** The sum of `?` over 1,500,000 finishes. Add an
  endless loop and an endless recursion, and it still shows `(out of memory)` 4.8 billion steps later.
- **Short forms of all of a blank's visits take quadratic time.** In the sum of `i + ?` over 20,000,
  reading the variables of every visit in both forms took 20 s.
- **A very long total is hidden.** A loop of `sum + sum` from `? + 1` shows its total as `…` after 800
  passes at the usual width, and after 4,000 even with room for it. That's NOTES.md's open question.
- **A large `max_text_length` lets one run stall the editor.** With 2^29, comparing a text that's been
  doubled 28 times made `run(1000)` take 3.7 s and 520 MB.

### What else was tried

- About 33,000 random sessions of up to 40 edits, through the public calls, against an interpreter
  that was written for this review. They used every kind of piece and edit, reused pieces, hidden and
  repeated variables, pauses, and memory limits from a few bytes up. After each finished run, the
  holes, faults, counts of visits, descriptions and short forms all agreed, as did a sample of the
  visits' variables. Paused and given-up runs got a looser check. Nothing panicked, even on reading
  old values and visits.
- Eight kinds of work on lists of 50,000 and 400,000 blanks, filled in two steps; a million faults;
  and 200 endless recursions, which took 33 s.
- About 20,000 programs that mix lines that fit with up to six that can't, in 16 MiB. These found
  bugs 1 and 2. A line that fits was left given up in about 3% of the first 6,000. Bug 1 is much rarer,
  and came up twice.

## 2027-01-08, a second review, at 175349a

This looked where the first review didn't: at reading a large paused run, at long texts, and at whole
algorithms. It found three more bugs, which are numbered on from those above. All three are about
time, and none needs the memory to fill. It found no wrong value and no panic.

The cases are written as above. "N stars" is a `repeat` of N passes, which starts `t` at `""` and has
the body `t ++ "*"`.

### Bug 4: one short form hangs the editor for over a minute, if the run is paused

1. Add the line `count`, a `repeat` of 100,000 passes with the variable `i`. It starts `n` at 0, and
   has the body `if 360 % i == 0 then n + 1 else ?`. Add `total`, the sum of `count` over 100,000.
2. Fill the blank with `n`, and call `run(10_000)` just once. It returns `:paused`.
3. Ask for the short form of `total`.

**The right answer.** Some milliseconds, as that call takes both before the filling and after the run.
The rest of the run takes 4 ms. README.md has the editor redraw at each pause, and says that a short
form's time "goes by the number of cells, however often each is used". Rule 6 rules out a hang.

**What it did.** That one call took 87 s, and it can't be paused. With 1,000,000 passes in `count`,
10,000 in `total` and `run(100_000)`, it took 91 s. It needs an editor that gives `run` fewer steps
than the default, in which these runs would end without a pause.

Ordinary descriptions are slow at that pause too. Make `total` the sum of a second blank over 10,000.
Describing the variables of all that blank's visits then takes 8.8 s, against 0.01 s before and after.

### Bug 5: comparing long texts takes over a minute, and holds up unrelated lines

With `f(n, s, t) = if n < 1 then 0 else (if s == t then 1 else 0) + f(n - 1, s ++ "*", t ++ "*")`,
where `==` is `:same_text`, add the line `f(100000, "a", "b")`.

**The right answer.** 0, within a second or so. The texts always differ in their first letter, and
reach only a tenth of `max_text_length`. The same loop takes 0.3 s in Python, and this program takes
0.02 s if it compares the lengths.

**What it did.** It gave 0 after 94 s and 5 billion steps. With 25,000 it took 5 s. Each run did pause.

**Other lines wait for it too.** With `g(s) = if s == s then g(s) else 0`, add a line that calls `g`
with 1,000,000 stars, and a line for Fibonacci of 35, by recursion. The second line showed `…` for
70 s. With `g(s) = g(s)`, which is just as endless, it shows its answer after 0.4 s. README.md says
that "an endless loop holds up only its own line and those that need it".

### Bug 6: a label in front of a long text makes it 100 times slower to describe

Add the line `let s = "Stars: " ++ (100,000 stars) in` the sum of `?` over 100,000, which runs in 3 ms.
Describe the variables of each of the blank's visits, as README.md's example does.

**The right answer.** About 0.4 s, which it takes without the label. Either way, only the first 200
bytes of `s` are written. README.md warns about comparing or viewing a long text, but not describing it.

**What it did.** It took 44 s. Without the label, a width of 300 took 42 s. This is the least of the
three, since an editor that shows only a few visits wouldn't notice.

### Bug 2 also comes of a filling alone

1. Add `a`, the sum of `i * ?` over 1,200,000, and `b`, the same over 1,000,000. `a` is given up.
2. Fill `b`'s blank with 2.

`b` is 1000001000000, but `a` still shows `(out of memory)` with one visit, and runs still return
`:out_of_memory`. A fresh machine finishes that program, with all 1,200,000 visits. `a` needs a little
over half the memory, so rule 8 doesn't cover it. But it goes against rule 1 and SPEC.md's promise
about resuming, so try it when bug 2 is mended.

### A gap, for the owner to decide

- **A program that finished may not finish when it's opened again.** In about ten of the large
  sessions below, the edited machine returned `:finished`, while a fresh one with the same program and
  options returned `:out_of_memory`. README.md's half-memory rule covers only the other direction.

### What else was tried

- 17 whole programs, such as sorts, a sieve, eight queens, Ackermann, Hanoi and FizzBuzz, with up to
  nine random pieces left blank and then filled in a random order. Some sessions also paused, or took
  pieces out again. After each finished run, a fresh machine had to give the same faults and counts of
  visits, and the same start for each description, short form and sampled variable. It always did.
  - About 16,700 sessions had loops of up to 50,000 passes. None took over 1.5 s to resume.
  - About 3,400 were up to 20 times as large, and ran 10,000 steps at a time. The slowest single run
    took 0.25 s.
  - About 8,500 had 3 to 64 MiB, and 3,000 of those ran out. None broke the half-memory rule.
  - About 1,100 had turns of 1, 3 or 2^20 steps, and a `max_text_length` of 0, 5 or 300. At their
    pauses they called `run(0)`, and undid an edit by going back to a `copy`.
- An endless loop of visits at the largest `max_memory`; seven endless recursions that make faults,
  visits or texts; 1.6 million faults that arrive out of order; 10,000 nested `let`s, filled in one at
  a time; and texts with emoji and escapes, at widths from 0 to 2^56.
