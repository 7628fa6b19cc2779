# Notes

## Open questions
- Should one line be able to stop the whole machine? It does if its values and visits fill the memory,
  as `f(n) = f(?)` does in a moment, or a marked piece in a loop of three million passes. A later
  `1 + 1` then shows `…` for good, which breaks rule 3. The alternative is to give each line only a
  share of the memory, so that a single line could do less.
- SPEC.md names no language. This one is small, has no side effects, and gives every variable a
  declared type, as a block editor does. So each hole has one known type, and filling it can't
  change what fits anywhere else. Do the school's lessons need more, such as drawing or fractions?
- Should a piece of the wrong type be run, to show its value? It isn't, since it might never end,
  and so stop unrelated results. The holes inside it aren't listed, and it's replaced as a whole.
- What is "the result" of a program that never ends, or runs out of memory? Here, rule 1 is about
  runs that finish. Until then, a resumed run and a fresh one may have got to different points. For
  example, `let x = ? in 5` still shows 5 after its hole is filled with an endless loop. And saved
  visits take memory, so a resumed run can run out where a fresh one wouldn't. A loop of a million
  passes does once seven operators have been added to it, one at a time.
- Should a recursion that was given up be tried again when there's room? It isn't. So one that needs
  over half the memory, and would end, can be given up because another line recurses at the same time.
- Should `max_text_length` have an upper limit? It has none, and comparing or viewing a text writes it
  all out, outside `max_memory` and without a pause. So rule 6 relies on the host keeping it modest.

## Rules that must always hold
1. Filling a hole and resuming gives me exactly what running my program from the start would: the
   same results, and the same visits to the holes that are left, in the same order.
2. A branch that depends on a hole is never guessed. Neither side runs until the choice is known.
3. A piece that doesn't fit becomes a marked hole, and my other results still appear.
4. Each visit to a hole shows just the variables that could be seen there, as they were then.
5. Filling a hole never repeats work that was already done.
6. No mistake in my program crashes or hangs the editor, or gives me a wrong number.

## Other rules
- A variable that's used where it can't be seen is marked, as a piece of the wrong type is.
- Nothing is assumed about a hole's value, so `0 * ?` stays as it is: the filling may have no answer.
- A call with too many or too few arguments is marked as a whole.
- A function sees only its parameters. If it saw lines too, a filling could make one depend on itself.
- A text's length counts Unicode code points, and two texts are the same only if those all are.
- A calculation with a fault never gets a value, so a branch that needs it is never taken.
- A piece is marked even if no run reaches it. If one side of a branch doesn't fit, only that side is.
- Everything is worked out in order from left to right, even a variable that's never used.
- A run may go a little over the steps that it was given. The count of steps is only a measure of
  work, and can differ with how a run was paused.
- While a run is paused, or a line is out of memory, small calculations later in that line may already
  show their answers.
- A line needs another if it has ever waited for one of its values, itself or through a third line.
- Once a run has returned `:out_of_memory`, no later one returns `:finished`, whatever is edited.
