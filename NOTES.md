# Notes

## Rules that must always hold
1. After any fillings and other edits, I get exactly what running my program from the start would
   give, and never a leftover answer: the same results, and the same visits to the holes that are
   left, in the same order. This leaves out programs that never end, so `let x = ? in 5` may go on
   showing 5 after an endless filling.
2. A branch that depends on a hole is never guessed. Neither side runs until the choice is known.
3. A piece that doesn't fit becomes a marked hole, and my other results still appear.
4. Each visit to a hole shows just the variables that could be seen there, as they were then.
5. A filling never repeats work that was already done, and no other edit repeats the work of a line
   that it doesn't touch. An edit touches a line if it changes a piece or a mark there, or in a
   function that the line calls at any remove. It also touches every line that uses a touched one.
   The exception is when the memory has filled, even with what earlier edits left behind. Then rule 1
   comes first.
6. Neither a mistake in my program nor running out of memory crashes or hangs the editor, or shows me
   a wrong value or a visit that didn't happen.
7. A line that runs out of memory stops only itself and the lines that need it, and a slow or endless
   one doesn't starve the lines that don't need it. The exception is the last resort, below, where
   rule 8 comes first.
8. Once my program fits in half the memory, I get just what a run from the start gives, whatever it
   went through on the way. Memory is checked between turns, so for deep recursions this needs
   `max_memory` to be over about 128 times `steps_per_turn`. By default it's 100 times more than that.
9. A line that was given up to make room for others is tried again once they no longer need that
   room. Trying again comes to an end, and small edits beside a line that can't fit stay quick.
10. Showing my results never hangs the editor, even in a paused run, and changes nothing. My results,
    visits, faults and steps are what they'd have been without it.

## Other rules

### Programs
- A variable that's used where it can't be seen is marked, and so is the whole of a call with too many
  or too few arguments.
- A piece is marked even if no run reaches it. If one side of a branch doesn't fit, only that side is.
- A marked piece isn't run, and the holes in it aren't listed. Replacing one of its parts leaves its
  mark as it is, and repeats no work.
- A function sees only its parameters. If it saw lines too, a filling could make one depend on itself.
- Everything is worked out in order from left to right, even a variable that's never used.
- Nothing is assumed about a hole's value, so `0 * ?` stays as it is: the filling may have no answer.
- A calculation with a fault never gets a value, so a branch that needs it is never taken.
- A text's length counts Unicode code points, and two texts are the same only if those all are.

### Pauses
- A run may go a little over the steps that it was given. The count of steps is only a measure of
  work, and can differ with how a run was paused.
- Comparing two long texts takes steps by how far in they first differ, and can be paused partway.
- While a run is paused, small calculations later in a line may already show their answers. A value
  that has still to be handed on through more than a few of a loop's passes shows `…`.

### Edits
- A piece in the program can be made any depth by filling or replacing its parts. If it's over 1,000
  deep when it comes out, it can't be used until a part is taken out.
- Asking for a function's body gives the piece that's there now.
- A new line always gets a new variable, and only a removed line's variable can be put back as a line.
  It's then the same line, so a result that was read before follows it again. Meanwhile that result
  shows `(gone)`.
- A value that was kept from a touched line shows `(gone)` if it was still waiting when it was saved
  or read. A visit that was kept from one sees no lines, and its other variables show `(gone)`.

### A full memory
- The limit counts what suspended work could come to take, which is often far more than it does. The
  program itself, with its written texts and its unused pieces, isn't counted.
- A line needs another if it has ever waited for one of its values, itself or through a third line.
- A line that has been resumed is given up only for what it takes in a run from the start. If what
  edits and fillings have left behind may be all that keeps a line out, the run starts over.
- A given-up line keeps its earliest fault at each piece, as it does its earliest visit to each hole,
  even if a later filling stops it before it gets there. What's too large to keep of their values, and
  any other visit in them, shows `(out of memory)`.
- A given-up line is run again at once when it's touched, or when a hole is filled that it has
  visited, or that a line it needs has. If it took under half the memory, the other large lines count
  too: filling their holes, touching them or removing them.
- Otherwise it's tried again when the others are done, if they leave room for what it had taken. If
  trying it has filled the memory twice since the last edit, it also needs room for the lines that it
  wakes.
- Before a run ends out of memory, the last resort of a line at a time is tried, unless the program is
  known not to fit in half the memory. The lines that had finished go first, and any edit ends it.
- While work is done again, a line's number or boolean stays on show. Other results show `…`, and
  visits and faults are listed again as they're reached.
- A touched line's old work and old nodes stay until the memory is full, and then every line is run
  again. With the default limit, that's once in about 25 edits to a loop of 100,000 visits, 300 to a
  line of 2,000 pieces, or 100,000 to a small one.
- Old nodes are only checked against the limit at an edit, so with a run they can come to twice that.
  When they fill the memory, even a given-up line is run again, and each visit that was kept has no
  variables left.

### Short forms
- An addition whose sides are both known isn't a sum, so a short form leaves it as it is. Either it
  has a fault, or a paused run hasn't got to it and it may yet have one.
- A total is exact past 18 digits. It's `…` if it runs further past the width than a number could, or
  passes 1,000 digits on the way from left to right, even if later terms would bring it back down.
- A sum's term that's still running, out of memory or gone counts as one of its other terms.
- Past the width, each of a sum's first three other terms is cut as an operand is, to `…` or `(…)`.
