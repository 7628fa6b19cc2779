// The lines and functions that are in the tree, and which of them use which.
import ./program { Function }
import ./tree { HoleId }
import ./words { LineNumber, NodeId }

pub type Root = line(LineNumber) | function(Function)

// About what each node and each hole takes, with its code and all that a run keeps for it.
const node_bytes = 400
const hole_bytes = 200

// A use counts only until its root leaves the tree, which changes the root's version.
data Use { root: Root, version: Int }

type Record {
  node: NodeId = 0,
  version: Int = 0,
  // What this version takes, and every hole that it has had.
  bytes: Int = 0,
  holes: List<HoleId> = [],
  // The calls or the uses of its variable that fit.
  uses: List<Use> = [],
  // The uses of a line's variable that have been marked.
  marked_uses: List<HoleId> = [],
}

pub type Roots {
  lines: List<Record> = [],
  functions: List<Record> = [],
  // What the roots' current versions take, and what their earlier ones still do.
  pub readonly bytes: Int = 0,
  pub readonly old_bytes: Int = 0,
}

pub fn Roots.new() -> Roots { Roots {} }

// A removed line still needs a record, for the uses of its variable.
pub fn Roots.emptied(self) -> Roots { Roots { lines: List.filled(@lines.size, Record {}) } }

pub fn Roots.node(self, root: Root) -> NodeId { @record(root).node }

pub fn Roots.set_node(edit self, root: Root, node: NodeId) {
  match root {
    :line(line) => @lines.grow_to(Int(line) + 1, Record {})
    :function(function) => @functions.grow_to(Int(function) + 1, Record {})
  }

  @record(root).node = node
  @add_nodes(root, 1)
}

pub fn Roots.add_nodes(edit self, root: Root, count: Size) { @add_bytes(root, count * node_bytes) }

pub fn Roots.add_hole(edit self, root: Root, hole: HoleId) {
  @record(root).holes.push(hole)
  @add_bytes(root, hole_bytes)
}

pub fn Roots.add_use(edit self, root: Root, used: Root) {
  use = Use { root, version: @record(root).version }
  edit uses = @record(used).uses
  if uses.last() != use { uses.push(use) }
}

pub fn Roots.marked_uses(self, line: LineNumber) -> edit List<HoleId> { @lines[line].marked_uses }

// These roots, and all that use them at any remove. They all have to leave the tree.
pub fn Roots.touched_by(edit self, changed: [Root]) -> List<Root> {
  var found = Set<Root>(), left = copy changed
  while left.pop() is some(root) {
    if found.add(root) { left.append(@take_users(root)) }
  }

  found.keys()
}

// Forgets what a root uses, and returns the holes that it had.
pub fn Roots.leave(edit self, root: Root) -> List<HoleId> {
  edit record = @record(root)
  record.version += 1
  (bytes, holes) = (replace(edit record.bytes, 0), record.holes.take())
  @bytes -= bytes
  @old_bytes += bytes
  holes
}

fn Roots.add_bytes(edit self, root: Root, bytes: Int) {
  @record(root).bytes += bytes
  @bytes += bytes
}

fn Roots.take_users(edit self, used: Root) -> List<Root> {
  uses = @record(used).uses.take()
  uses.filter(use => use.version == @record(use.root).version).map(use => use.root)
}

fn Roots.record(self, root: Root) -> edit Record {
  match root {
    :line(line) => @lines[line]
    :function(function) => @functions[Int(function)]
  }
}
