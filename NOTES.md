# Notes

## Open questions
- May a run go a 16th over `max_memory` on the way? I let it, though it has to end within the limit.
  Without that margin, either a line that only just fits stays given up, or a small edit reruns one
  that can't fit. So a recursion that needs slightly more than the limit now finishes.

## Rules that must always hold
1. Filling a hole and resuming gives me exactly what running my program from the start would: the
   same results, and the same visits to the holes that are left, in the same order. This leaves out
   programs that never end, so `let x = ? in 5` may go on showing 5 after an endless filling.
2. A branch that depends on a hole is never guessed. Neither side runs until the choice is known.
3. A piece that doesn't fit becomes a marked hole, and my other results still appear.
4. Each visit to a hole shows just the variables that could be seen there, as they were then.
5. Filling a hole never repeats work that was already done, unless the memory has filled. Then
   rule 1 comes first.
6. No mistake in my program crashes or hangs the editor, or gives me a wrong number.
7. A line that runs out of memory stops only itself and the lines that need it.
8. Once my program fits in half the memory, I get just what a run from the start gives, whatever it
   went through on the way. For deep recursions, this needs the limits that README.md gives.
9. Running out of memory never shows me a wrong value or a visit that didn't happen.
10. After any edits, I get just what my program now gives from the start, and never a leftover answer.
11. An edit never repeats the work of a line that it doesn't touch, unless the memory has filled. It
    touches a line if it changes a piece or a mark there, or in a function that the line calls at any
    remove. It also touches every line that uses a touched one. Memory that's full of what earlier
    edits left behind has filled.
12. Showing my results never hangs the editor, even in a paused run, and changes nothing. My
    results, visits, faults and steps are what they'd have been without it.
13. A line that was given up to make room for others is tried again once they no longer need that
    room. Trying again comes to an end, and small edits beside a line that can't fit stay quick.
14. A slow or endless line doesn't starve the lines that don't need it.

## Other rules
- A variable that's used where it can't be seen is marked, as a piece of the wrong type is.
- Nothing is assumed about a hole's value, so `0 * ?` stays as it is: the filling may have no answer.
- A call with too many or too few arguments is marked as a whole.
- A function sees only its parameters. If it saw lines too, a filling could make one depend on itself.
- A text's length counts Unicode code points, and two texts are the same only if those all are.
- Comparing two texts takes steps by how far in they first differ, and can be paused partway.
- A calculation with a fault never gets a value, so a branch that needs it is never taken.
- A marked piece isn't run, and the holes in it aren't listed. Replacing one of its parts leaves its
  mark as it is, and repeats no work.
- A piece is marked even if no run reaches it. If one side of a branch doesn't fit, only that side is.
- Everything is worked out in order from left to right, even a variable that's never used.
- A run may go a little over the steps that it was given. The count of steps is only a measure of
  work, and can differ with how a run was paused.
- While a run is paused, small calculations later in a line may already show their answers. A value
  that has still to be handed on through more than a few of a loop's passes shows `…`.
- A line needs another if it has ever waited for one of its values, itself or through a third line.
- A line that has been resumed is given up only for what it takes in a run from the start.
- A given-up line is run again when a hole is filled that it has visited, or that a line it needs has.
  It's also run again when it's touched. If it took under half the memory, the other large lines
  count too: filling their holes, touching them or removing them.
- A given-up line is also tried again when the others are done, if they leave room for what it had
  taken. So a line that never ends can keep it waiting. If trying it has filled the memory twice since
  the last edit, it also needs room for the lines that it wakes.
- If what edits and fillings have left behind may be all that keeps a line out, the run starts over.
- Before a run ends out of memory, the whole program is run a line at a time, unless it's known not to
  fit in half the memory. The lines that had finished go first. Each waits for those before it, even a
  slow one, until the next edit: rule 8 comes before rule 14 here.
- A given-up line keeps its earliest fault at each piece, as it does its earliest visit to each hole.
  It keeps them even if a later filling stops it before it gets there.
- What's too large to keep of such a visit's values, and any other visit in them, shows
  `(out of memory)`.
- While work is done again, a line's number or boolean stays on show. Other results show `…`, and
  visits and faults are listed again as they're reached.
- The program itself, with its written texts, isn't counted against the memory limit, and nor are
  its unused pieces.
- A piece that comes out, or a hole that's filled, is unused again, with its fillings as its parts. If
  that makes it over 1,000 deep, it can't be used until a part is taken out.
- A piece in the program can be made any depth by replacing its parts, as it can by filling.
- Asking for a function's body gives the piece that's there now.
- A line that's put back with its old variable is the same line, so a result that was read before it
  was removed follows it again.
- A removed line's result shows `(gone)`. So does a value that was kept from a touched line, if it was
  still waiting when it was saved or read. A visit that was kept from one sees no lines, and its other
  variables show `(gone)`.
- Only a removed line's variable can be put back as a line. A new line always gets a new variable.
- When old copies of edited lines fill the memory, every line is run again, even a given-up one, and
  each visit that was kept has no variables left.
- An addition whose sides are both known isn't a sum, so a short form leaves it as it is. Either it
  has a fault, or a paused run hasn't got to it and it may yet have one.
- A short form's total is exact past 18 digits. It's `…` if it runs further past the width than a
  number could, or passes 1,000 digits on the way from left to right, even if later terms would
  bring it back down.
- A sum's term that's still running, out of memory or gone counts as one of its other terms.
- Past the width, each of a sum's first three other terms is cut as an operand is, to `…` or `(…)`.
