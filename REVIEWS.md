# Reviews

## 2027-01-08, at 573f20b

Three bugs, all in what happens after the memory fills. None was found in short forms.

The cases use the default options, and run until they're no longer paused after each step. `?` is a
blank. "The sum of X over N" is a `repeat` of N passes with the variable `i`, which starts `sum` at 0
and has the body `sum + X`.

### Bug 1: a program that fits in half the memory doesn't finish

1. With `total(n) = if n < 1 then 0 else n + total(n - 1)`, add three lines that are each
   `total(6000000)`. Below them add four that are each the sum of `?` over 3,000,000.
2. Remove those four, with no run between.

**The right answer.** The run returns `:finished`, and all three lines are 18000003000000. A fresh
machine with half the memory (128 MiB) gives just that, so rule 8 and README.md's "A program that fits
in half the limit always finishes" promise it.

**What it did.** The run returns `:out_of_memory`, and the first line shows `(out of memory)`.

A loop can be lost in this way too. Start with two `total` lines, the four long sums, and then the sum
of `?` over 1,200,000. Once the four are removed, that last line is still given up, though a fresh
machine with half the memory finishes.

### Bug 2: an unrelated line stays `(out of memory)`, even after the mistake is taken out

1. Add the lines `a` and `b`, each the sum of `i * ?` over 1,000,000. The run returns `:finished`, and
   each blank has 1,000,000 visits. Either line alone finishes with half the memory.
2. With `f(n) = n + f(n - 1)`, which has no base case, add the line `r = f(1)`.
3. Replace `f`'s body with `n`.
4. Remove `r`.

**The right answer.** After step 2, only `r` is given up, since `a` doesn't need it (rule 7). After
steps 3 and 4, the run returns `:finished`, and `a` has its sum and all its visits (rule 10). A fresh
machine gives just that for each of these programs. The ticket on edits (947365c) also says "Taking out
an endless or given-up piece lets the run finish".

**What it did.** From step 2 on, `a` shows `(out of memory)`, its blank has one visit, and every run
returns `:out_of_memory`. That's still so after step 4, when the program is the one that finished in
step 1. More runs, or adding `1 + 1`, don't bring `a` back. Removing and restoring it does. It's lost
too if `r` calls `f(n) = f(?)`, or is the sum of `"x"` over 3,000,000.

**It happens with nearly half the memory to spare, too.** Add the sum of `i * ?` over 1,200,000, which
needs a little over half, and below it three sums of `"x"` over 3,000,000. Run, remove those three,
and run again. The only line left is still given up, where a fresh machine finishes it at once.
NOTES.md says that a line is tried again "if there's clearly room for it".

### Bug 3: many lines that share a blank take minutes, and hide a finished line meanwhile

Add the text line `t`, which is `"hi" ++ text of` the sum of `i` over 20,000,000, and run. With
`fib(n) = if n < 2 then ? else fib(n - 1) + fib(n - 2)`, add these lines, and run again.

| Lines | Time until it's not paused | Steps | Paused runs after which `t` shows `…` | Time after filling the blank with `n` |
|-|-:|-:|-:|-:|
| One of `fib(32)` | 0.4 s | 0.1 billion | 4 of 6 | 0.07 s |
| 20 of `fib(30)` | 12 s | 1.5 billion | 136 of 149 | 0.6 s |
| 100 of `fib(25)` | 31 s | 2.1 billion | 205 of 207 | 0.4 s |
| 300 of `fib(25)` | 100 s | 6.7 billion | 667 of 669 | 0.7 s |

Without `t`, 1,000 lines of `fib(20)` were still paused after 150 s and 10 billion steps.

**The right answer.** A few seconds, since filling the memory once takes under half a second, and the
completed program takes under one. SPEC.md asks that feedback stay quick.

**What it did.** It took 0.3 s or more for each line that it gave up, and `t`, which needs none of
them, was off show for nearly all that time. Each `run` did pause, and `t` came back at the end. This
is the least of the three, since it takes hundreds of lines to reach minutes.

### Known gaps, for the owner to decide

README.md or NOTES.md names each of these. All were tried, and could hurt a user.

- **Moving a deep line removes it.** Fill a line's blank with `1 + ?`, 1,000 times over. README.md's
  `m.restore_line(line, m.remove_line(line))` then removes the line, and refuses to put it back.
- **An endless line keeps an unrelated one given up.** The sum of `?` over 1,500,000 finishes. Add an
  endless loop and an endless recursion, and it still shows `(out of memory)` 4.8 billion steps later.
- **Short forms of all of a blank's visits take quadratic time.** In the sum of `i + ?` over 20,000,
  reading the variables of every visit in both forms took 20 s.
- **A very long total is hidden.** A loop of `sum + sum` from `? + 1` shows its total as `…` after 800
  passes at the usual width, and after 4,000 even with room for it. That's NOTES.md's open question.
- **A large `max_text_length` lets one run stall the editor.** With 2^29, comparing a text that's been
  doubled 28 times made `run(1000)` take 3.7 s and 520 MB.

### What else was tried

- About 33,000 random sessions of up to 40 edits, through the public calls, against an interpreter
  that was written for this review. They used every kind of piece and edit, reused pieces, hidden and
  repeated variables, pauses, and memory limits from a few bytes up. After each finished run, the
  holes, faults, counts of visits, descriptions and short forms all agreed, as did a sample of the
  visits' variables. Paused and given-up runs got a looser check. Nothing panicked, even on reading
  old values and visits.
- Eight kinds of work on lists of 50,000 and 400,000 blanks, filled in two steps; a million faults;
  and 200 endless recursions, which took 33 s.
- About 20,000 programs that mix lines that fit with up to six that can't, in 16 MiB. These found
  bugs 1 and 2. A line that fits was left given up in about 3% of the first 6,000. Bug 1 is much rarer,
  and came up twice.
