// The program as it stands, with a node for each place in it. A filling takes over its hole's node,
// so whatever referred to the hole then refers to the filling.
import ./line_order { LineOrder }
import ./program { Binary, Piece, Unary }
import ./words { LineNumber, NodeId, Word }

// Holes are numbered in the order that they appear, and keep their numbers once they're filled.
pub type HoleId = u32

// A local variable's position among those in scope, outermost first.
pub type Slot = u32

// The comments name a node's parts. Those before the semicolon are its operands, which are worked
// out whenever it's reached.
pub type Kind =
  | hole(HoleId)
  | constant(Word)
  | local(Slot)
  | line(LineNumber)
  | unary(Unary)
  | binary(Binary)
  | call(NodeId)  // This is the function's body.
  | list
  | prepend
  | let       // value; body
  | branch    // condition; yes, no
  | split     // list; if_items, if_empty
  | repeat    // over, start; body
  | for_each  // over, start; body

// What it takes to reach a node. Only an inert one can change.
pub type Status =
  // Its value is at hand.
  | leaf
  // It visits holes, and can't work anything out until one is filled.
  | inert
  | active

// A node's parts are next to each other, and come after it in the tree.
pub data Content { piece: Piece, kind: Kind, first_part: NodeId = 0, part_count: u32 = 0 }

pub data Node {
  content: Content,
  // The root of a line or a function is its own parent.
  parent: NodeId,
  // How many local variables are in scope.
  slots: u32,
  status: Status = :inert,
  inert_operands: u32 = 0,
  // Whether no operand has work to do, or may have to wait for another line.
  is_shallow: Bool = true,
}

pub type Tree { nodes: List<Node> = [], pub order: LineOrder = LineOrder.new() }

pub fn Tree.new() -> Tree { Tree {} }

// Frees the nodes, and keeps the order of the lines.
pub fn Tree.clear(edit self) { @nodes = [] }

pub fn Tree.size(self) -> Size { @nodes.size }

pub inline fn Tree.node(self, id: NodeId) -> read Node { @nodes[id] }

// Adds a node, which has to be `set` before anything reads it.
pub fn Tree.reserve(edit self, piece: Piece, parent: NodeId?, slots: u32) -> ignorable NodeId {
  id = u32(@nodes.size)
  @nodes.push(Node { content: Content { piece, kind: :list }, parent: parent else id, slots })
  id
}

// Gives a node its content, whose parts have been set already.
pub fn Tree.set(edit self, id: NodeId, content: Content) {
  operands = @nodes[content.first_part..][..content.operand_count()]
  inert_operands = u32(operands.count(operand => operand.status == :inert))
  is_shallow = not operands.any(operand => operand.has_work())
  edit node = @nodes[id]
  node = Node { ..node, content, inert_operands, is_shallow }
  node.status = node.status_now()
}

// Replaces a hole, and updates the nodes that were inert because of it.
pub fn Tree.fill(edit self, hole: NodeId, content: Content) {
  @set(hole, content)
  var id = hole
  while @nodes[id].status != :inert and @is_operand(id) {
    has_work = @nodes[id].has_work()
    id = @nodes[id].parent
    edit parent = @nodes[id]
    parent.inert_operands -= 1
    if has_work { parent.is_shallow = false }
    if parent.status != :inert { return }
    parent.status = parent.status_now()
  }
}

pub fn Tree.is_operand(self, id: NodeId) -> Bool {
  parent = @nodes[@nodes[id].parent].content
  parent.first_part <= id < parent.first_part + parent.operand_count()
}

pub fn Tree.is_counted_body(self, id: NodeId) -> Bool {
  parent = @nodes[@nodes[id].parent].content
  parent.kind is :repeat and id == parent.first_part + 2
}

// The nodes that get a cell when a shallow one is reached: it and its operands, but no leaves.
pub fn Tree.unfinished_under(self, id: NodeId) -> List<NodeId> {
  var found = List<NodeId>(), left: List<NodeId> = [id]
  while left.pop() is some(next) {
    node = @nodes[next]
    if node.status != :leaf { found.push(next) }
    for index in 0..node.content.operand_count() { left.push(node.content.first_part + index) }
  }

  found
}

// The holes under these nodes, and in the functions that they call at any remove.
pub fn Tree.holes_under(self, tops: [NodeId]) -> List<HoleId> {
  var left = copy tops, bodies = Set<NodeId>(), holes = List<HoleId>()
  while left.pop() is some(id) {
    content = @nodes[id].content
    for index in 0..content.part_count { left.push(content.first_part + index) }
    if content.kind is :call(body) and bodies.add(body) { left.push(body) }
    if content.kind is :hole(hole) { holes.push(hole) }
  }

  holes
}

// Whether a run finishes with `a` before `b`, when one pass through the tree reaches both.
pub fn Tree.comes_first(self, a: NodeId, b: NodeId) -> Bool {
  var left = a, right = b
  loop {
    (left_parent, right_parent) = (@nodes[left].parent, @nodes[right].parent)
    if right_parent == a { return false }
    if left_parent == b { return true }
    if left_parent == right_parent { return left < right }
    if left_parent > right_parent { left = left_parent } else { right = right_parent }
  }
}

pub fn Content.operand_count(self) -> u32 {
  match @kind {
    :let | :branch | :split => 1
    :repeat | :for_each => 2
    else => @part_count
  }
}

// Whether the node can do nothing until all its operands are known.
pub fn Kind.is_strict(self) -> Bool { self is :unary(_) | :binary(_) | :branch }

fn Node.has_work(self) -> Bool { @status == :active or @content.kind is :line(_) }

fn Node.status_now(self) -> Status {
  match @content.kind {
    :hole(_) => :inert
    :constant(_) | :local(_) | :line(_) => :leaf
    kind if kind.is_strict() and @is_shallow and @inert_operands > 0 => :inert
    else => :active
  }
}
