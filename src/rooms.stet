// The room that's left in the stretches that already have a span.

part tree

import ./spacing { Spacing, room_after }
import ./span { Length }

// A binary tree with a leaf for each stretch, so that a pick takes logarithmic time. The root is
// node 1, node i's children are 2i and 2i + 1, and the second half of the nodes are the leaves.
// `length` is the last one that was asked for, and a stretch is open if it has that much room.
pub type Rooms { nodes: List<Node>, length: Length }
  claim @nodes.size >= 2 and @nodes.size % 2 == 0
  claim every at in 1..@nodes.size { is_sound(@nodes, at, @length) }
  claim every at in 1..@nodes.size / 2 { adds_up(@nodes, at) }

// Totals for the stretches below a node.
data Node { open_count: Size = 0, open_room: i128 = 0, most_shut_room: Int = 0 }

// Starts with `count` stretches that have no room, for spans that are no longer than `longest`.
pub fn Rooms.new(count: Size, longest: Length) -> Rooms {
  require count >= 1
  claim result.stretch_count() == count and result.longest() == longest
  claim every room in result.free() { room == 0 }

  Rooms { nodes: List.filled(2 * count, Node {}), length: longest }
}

// Gives a stretch this much room.
pub fn Rooms.put(edit self, index: Size, room: Int) {
  require index < @stretch_count(), room >= 0
  claim @stretch_count() == (old self).stretch_count() and @longest() == (old self).longest()
  claim @free() == (old self).free().with_item_at(index, room)

  @set_room(@stretch_count() + index, room)
}

// Moves on to a span of this length, and returns the number of places where it could start.
pub fn Rooms.open_for(edit self, length: Length) -> i128 {
  require length <= @length
  claim @stretch_count() == (old self).stretch_count() and @free() == (old self).free()
  claim @longest() == length and result == @starts()
  claim 0 <= result <= 2 * @stretch_count() * Int.max_value()
  claim (result == 0) == every room in @free() { room < length }

  @length = length
  while @nodes[1].most_shut_room >= length {
    decreases @shut_count()

    @open_one()
  }

  proof root_covers_all(@nodes)
  proof if @nodes[1].open_count > 0 { open_node_has_open_leaf(@nodes, 1, length) }
  @nodes[1].starts(length)
}

// Takes room for the span from the stretch with the place numbered `start`, and returns its index.
pub fn Rooms.reserve(edit self, start: i128, spacing: Spacing) -> Size {
  proved require 0 <= start < @starts()
  claim @stretch_count() == (old self).stretch_count() and @longest() == (old self).longest()
  claim result < @stretch_count() and (old self).free()[result] >= @longest()
  claim @free() == (old self).free()
    .with_item_at(result, max(0, (old self).free()[result] - @longest() - spacing))

  var rest = start, at = 1
  while at < @stretch_count() {
    invariant 1 <= at < @nodes.size and 0 <= rest < starts_in(@nodes[at], @length)

    at *= 2
    left_starts = @nodes[at].starts(@length)
    if rest >= left_starts {
      rest -= left_starts
      at += 1
    }
  }

  @set_room(at, room_after(Int(@nodes[at].open_room), @length, spacing))
  at - @stretch_count()
}

// This is also the first leaf's index.
pub fn Rooms.stretch_count(self) -> Size { @nodes.size / 2 }

// The room that each stretch has left.
pub spec fn Rooms.free(self) -> List<Int> { @nodes[@nodes.size / 2..].map(leaf => leaf.room()) }

// The longest span that may come next.
pub spec fn Rooms.longest(self) -> Int { @length }

// The number of places where a span of that length could start.
pub spec fn Rooms.starts(self) -> Int { starts_in(@nodes[1], @length) }

spec fn Rooms.shut_count(self) -> Int {
  @nodes[@nodes.size / 2..].count(leaf => leaf.open_count == 0)
}

// Opens one of the shut stretches that now have enough room.
fn Rooms.open_one(edit self) {
  proved require @nodes[1].most_shut_room >= @length
  claim @length == old @length and @nodes.size == old @nodes.size
  claim @free() == (old self).free() and @shut_count() < (old self).shut_count()

  var at = 1
  while at < @stretch_count() {
    invariant 1 <= at < @nodes.size and @nodes[at].most_shut_room >= @length

    at = 2 * at + Int(@nodes[2 * at].most_shut_room < @length)
  }

  @set_room(at, @nodes[at].most_shut_room)
}

fn Rooms.set_room(edit self, leaf: Size, room: Int) {
  spec count = old @nodes.size / 2

  proved require count <= leaf < @nodes.size and room >= 0
  claim @length == old @length and @nodes.size == old @nodes.size
  claim @nodes[count..]
    == (old @nodes)[count..].with_item_at(leaf - count, Node.leaf(room, @length))

  @nodes[leaf] = Node.leaf(room, @length)
  var at = leaf / 2
  while at >= 1 {
    invariant every k in 1..@nodes.size { is_sound(@nodes, k, @length) }
    invariant every k in 1..count { k == at or adds_up(@nodes, k) }

    @nodes[at] = Node.over(@nodes[2 * at], @nodes[2 * at + 1])
    at /= 2
  }
}

fn Node.leaf(room: Int, length: Length) -> Node {
  if room >= length {
    Node { open_count: 1, open_room: room }
  } else {
    Node { most_shut_room: room }
  }
}

fn Node.over(left: Node, right: Node) -> Node {
  Node {
    open_count: left.open_count + right.open_count,
    open_room: left.open_room + right.open_room,
    most_shut_room: max(left.most_shut_room, right.most_shut_room),
  }
}

// The number of places where a span could start, in the open stretches.
fn Node.starts(self, length: Length) -> i128 {
  claim result == starts_in(self, length)

  @open_room - i128(@open_count) * (length - 1)
}
