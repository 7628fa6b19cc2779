// The edits that change what a child has already built.
//
// An edit touches each line in which it changes a piece or a mark, or that calls a function in
// which it does, and each line that uses a touched one. Those are worked out again by the next
// `run`, and show as running until then, unless they have nothing to work out. The other lines keep
// all their work.
part of holes

// Puts an unused piece in the place of another, which may be anywhere, even inside a marked or an
// unused piece. The one that comes out is unused again. For one of `holes()`, this is just `fill`.
pub fn Machine.replace(edit self, piece: Piece, replacement: Piece) fails Refusal {
  claim if fails { identical(self, old self) }

  if @checker.open.has(piece) { return @fill(piece, replacement) }
  @program.replace(piece, replacement)
  if @checker.root_of(@program, replacement) is some(root) { @redo([root]) }
}

// Takes a line out of the program, and marks each use of its variable as out of scope. Returns its
// piece, which is unused again.
pub fn Machine.remove_line(edit self, variable: Variable) -> ignorable Piece fails Refusal {
  claim if fails { identical(self, old self) }

  line = @number_of(variable) else fail :not_a_line(variable)
  piece = @program.remove_line(variable)
  @tree.order.remove(line)
  @redo(@checker.misjudged(@program, @tree, line) + [:line(line)])
  piece
}

// As `line`, but with the variable of a line that has been removed, whose uses fit again wherever
// they can see it. That's how a line is moved, or a removal undone.
pub fn Machine.restore_line(edit self, variable: Variable, piece: Piece, above: Variable? = none)
    fails Refusal {
  claim if fails { identical(self, old self) }

  line = @checker.scopes.line_of(variable) else fail :not_removed(variable)
  if @tree.order.has(line) { fail :not_removed(variable) }
  next = @line_below(above)
  @program.restore_line(variable, piece)
  @tree.order.insert(line, next)
  @enter([:line(line)])
  @redo(@checker.misjudged(@program, @tree, line))
}

// Checks these roots again, with all that use them, and drops the work of the lines among them.
fn Machine.redo(edit self, changed: [Root]) {
  touched = @checker.take_out(@tree, changed)
  dropped = touched.filter_map(root => {
    if root is :line(line) and not @checker.roots.has_node(root) { some(line) } else { none }
  })

  @runner.drop_lines(@tree, @checker, dropped)
  @enter(touched.filter(root => not root.is_removed(@tree.order)))
  @prepared.clear()

  // A new tree is only worth making once it would be half the size.
  (bytes, old_bytes) = (@checker.roots.bytes, @checker.roots.old_bytes)
  if old_bytes > bytes and @runner.is_full_with(old_bytes) { @rebuild() }
}

// Frees the nodes that edits have left behind. Cells refer to nodes, so the run has to start over.
fn Machine.rebuild(edit self) {
  @runner = @runner.emptied(@tree)
  @tree.clear()
  @checker.clear()
  functions = @program.all_functions().map(function => Root.function(function))
  @enter(functions + @tree.order.lines.map(line => Root.line(line)))

  // The lines' results are still on show, so an edit has to drop them.
  @checker.settle(@tree)
}
