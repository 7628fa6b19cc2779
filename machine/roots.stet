// The lines and functions that are in the tree, and which of them use which.
//
// A root is new until the next run. Nothing has been worked out from a new one, so an edit can
// check it again in the nodes that it has, and needn't touch those that use it. So edits that
// come between the same two runs mostly leave little behind.
import ./line_order { LineOrder }
import ./program { Function }
import ./tree { HoleId }
import ./words { LineNumber, NodeId }

pub type Root = line(LineNumber) | function(Function)

pub fn Root.is_removed(self, order: LineOrder) -> Bool {
  self is :line(line) and not order.has(line)
}

// About what each node and each hole takes, with its code and all that a run keeps for it.
const node_bytes = 400
const hole_bytes = 200
const use_bytes = 24
const local_bytes = 16

// A use counts only until its root leaves the tree, which changes the root's version.
data Use { root: Root, version: Int }

type Record {
  // There's none while it's out of the tree, unless it's new and about to be checked again.
  node: NodeId? = none,
  version: Int = 0,
  // What this version takes, and every hole that it has had.
  bytes: Int = 0,
  holes: List<HoleId> = [],
  // The calls or the uses of its variable that fit.
  uses: List<Use> = [],
  // The uses of a line's variable that have been marked.
  marked_uses: List<HoleId> = [],
}

pub type Roots {
  lines: List<Record> = [],
  functions: List<Record> = [],
  // What the roots' current versions take, and what their earlier ones still do.
  pub readonly bytes: Int = 0,
  pub readonly old_bytes: Int = 0,
  first_new_node: Size = 0,
}

pub fn Roots.new() -> Roots { Roots {} }

// A removed line still needs a record, for the uses of its variable.
pub fn Roots.emptied(self) -> Roots { Roots { lines: List.filled(@lines.size, Record {}) } }

// Takes the size of the tree, in which no root is new from now on.
pub fn Roots.settle(edit self, nodes: Size) { @first_new_node = nodes }

pub fn Roots.node(self, root: Root) -> NodeId { @record(root).node else panic("it's in the tree") }

pub fn Roots.has_node(self, root: Root) -> Bool { @record(root).node is not none }

pub fn Roots.make_room(edit self, root: Root) {
  match root {
    :line(line) => @lines.grow_to(Int(line) + 1, Record {})
    :function(function) => @functions.grow_to(Int(function) + 1, Record {})
  }
}

// Gives a root a node, unless it has kept one.
pub fn Roots.enter(edit self, root: Root, reserve: fn() -> NodeId) {
  if @has_node(root) { return @reuse_nodes(root, 1) }
  @record(root).node = reserve()
  @add_nodes(root, 1)
}

pub fn Roots.add_nodes(edit self, root: Root, count: Size) { @add_bytes(root, count * node_bytes) }

pub fn Roots.reuse_nodes(edit self, root: Root, count: Size) {
  @add_nodes(root, count)
  @old_bytes -= count * node_bytes
}

pub fn Roots.add_locals(edit self, root: Root, count: Size) {
  @add_bytes(root, count * local_bytes)
}

pub fn Roots.add_hole(edit self, root: Root, hole: HoleId) {
  @record(root).holes.push(hole)
  @add_bytes(root, hole_bytes)
}

pub fn Roots.add_use(edit self, root: Root, used: Root) {
  use = Use { root, version: @record(root).version }
  if @record(used).uses.last() == use { return }
  @record(used).uses.push(use)
  @add_bytes(root, use_bytes)
}

pub fn Roots.marked_uses(self, line: LineNumber) -> edit List<HoleId> { @lines[line].marked_uses }

// These roots, and all that use them at any remove, but not through a new one. They all have to
// leave the tree.
pub fn Roots.touched_by(edit self, changed: [Root]) -> List<Root> {
  var found = Set<Root>(), left = copy changed
  while left.pop() is some(root) {
    if found.add(root) and not @is_new(root) { left.append(@take_users(root)) }
  }

  found.keys()
}

// These roots, and all that use them at any remove.
pub fn Roots.with_users(self, used: [Root]) -> Set<Root> {
  var found = Set<Root>(), left = copy used
  while left.pop() is some(root) {
    if found.add(root) { left.append(@users(root)) }
  }

  found
}

// Forgets what a root uses, and returns the holes that it had.
pub fn Roots.leave(edit self, root: Root, is_removed: Bool) -> List<HoleId> {
  if is_removed or not @is_new(root) { @record(root).node = none }
  edit record = @record(root)
  record.version += 1
  (bytes, holes) = (replace(edit record.bytes, 0), record.holes.take())
  @bytes -= bytes
  @old_bytes += bytes
  holes
}

fn Roots.is_new(self, root: Root) -> Bool { @node(root) >= @first_new_node }

fn Roots.add_bytes(edit self, root: Root, bytes: Int) {
  @record(root).bytes += bytes
  @bytes += bytes
}

// The roots that use this one, which all have to leave the tree.
pub fn Roots.take_users(edit self, used: Root) -> List<Root> {
  users = @users(used)
  @record(used).uses = []
  users
}

fn Roots.users(self, used: Root) -> List<Root> {
  @record(used).uses.filter(use => use.version == @record(use.root).version).map(use => use.root)
}

fn Roots.record(self, root: Root) -> edit Record {
  match root {
    :line(line) => @lines[line]
    :function(function) => @functions[Int(function)]
  }
}
