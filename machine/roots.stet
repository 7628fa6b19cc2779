// The lines and functions that are in the tree, and which of them use which.
import ./program { Function }
import ./tree { HoleId }
import ./words { LineNumber, NodeId }

pub type Root = line(LineNumber) | function(Function)

// A use counts only until its root leaves the tree, which changes the root's version.
data Use { root: Root, version: Int }

type Record {
  node: NodeId = 0,
  version: Int = 0,
  // Every hole that it has had in this version.
  holes: List<HoleId> = [],
  // The calls or the uses of its variable that fit.
  uses: List<Use> = [],
  // The uses of a line's variable that have been marked.
  marked_uses: List<HoleId> = [],
}

pub type Roots { lines: List<Record> = [], functions: List<Record> = [] }

pub fn Roots.new() -> Roots { Roots {} }

pub fn Roots.node(self, root: Root) -> NodeId { @record(root).node }

pub fn Roots.set_node(edit self, root: Root, node: NodeId) {
  match root {
    :line(line) => @lines.grow_to(Int(line) + 1, Record {})
    :function(function) => @functions.grow_to(Int(function) + 1, Record {})
  }

  @record(root).node = node
}

pub fn Roots.add_hole(edit self, root: Root, hole: HoleId) { @record(root).holes.push(hole) }

pub fn Roots.add_use(edit self, root: Root, used: Root) {
  use = Use { root, version: @record(root).version }
  edit uses = @record(used).uses
  if uses.last() != use { uses.push(use) }
}

pub fn Roots.marked_uses(self, line: LineNumber) -> edit List<HoleId> { @lines[line].marked_uses }

// These roots, and all that use them at any remove. They all have to leave the tree.
pub fn Roots.touched_by(edit self, changed: [Root]) -> List<Root> {
  var found = Set<Root>(), left = copy changed
  while left.pop() is some(root) {
    if found.add(root) { left.append(@take_users(root)) }
  }

  found.keys()
}

// Forgets what a root uses, and returns the holes that it had.
pub fn Roots.leave(edit self, root: Root) -> List<HoleId> {
  edit record = @record(root)
  record.version += 1
  record.holes.take()
}

fn Roots.take_users(edit self, used: Root) -> List<Root> {
  uses = @record(used).uses.take()
  uses.filter(use => use.version == @record(use.root).version).map(use => use.root)
}

fn Roots.record(self, root: Root) -> edit Record {
  match root {
    :line(line) => @lines[line]
    :function(function) => @functions[Int(function)]
  }
}
