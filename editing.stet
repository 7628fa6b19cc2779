// The edits that change what a child has already built.
//
// An edit touches each line in which it changes a piece or a mark, or that calls a function in
// which it does, and each line that uses a touched one. Those are worked out again by the next
// `run`, and show as running until then. The other lines keep all their work.
part of holes

// Puts an unused piece in the place of another, which may be anywhere, even inside a marked or an
// unused piece. The one that comes out is unused again. For one of `holes()`, this is just `fill`.
pub fn Machine.replace(edit self, piece: Piece, replacement: Piece) fails Refusal {
  claim if fails { identical(self, old self) }

  if @checker.open.has(piece) { return @fill(piece, replacement) }
  @program.replace(piece, replacement)
  if @checker.root_of(@program, replacement) is some(root) { @redo([root]) }
}

// Checks these roots again, with all that use them, and drops the work of the lines among them.
fn Machine.redo(edit self, changed: [Root]) {
  touched = @checker.take_out(changed)
  lines = touched.filter_map(root => if root is :line(line) { some(line) } else { none })
  @runner.drop_lines(@tree, @checker, lines)
  @enter(touched)
  @prepared.clear()
}
