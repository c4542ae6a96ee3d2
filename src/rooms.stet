// Picks stretches for spans at random, by the room that each stretch has left.

import ./source { Source, draw_below }
import ./span { Length, Span }

// A binary tree with a leaf for each stretch, so that a pick takes logarithmic time. The root is
// node 1, node i's children are 2i and 2i + 1, and the second half of the nodes are the leaves.
// `length` is the last one that was asked for, and a stretch is open if it has that much room.
pub type Rooms { nodes: List<Node>, length: Length }
  claim @nodes.size >= 2 and @nodes.size % 2 == 0

// Totals for the stretches below a node.
data Node { open_count: Size = 0, open_room: i128 = 0, most_shut_room: Int = 0 }

// Starts with empty stretches, for spans that are no longer than `longest`.
pub fn Rooms.new(stretches: [Span], longest: Length) -> Rooms {
  require not stretches.is_empty()
  claim result.stretch_count() == stretches.size

  var nodes = List.filled(stretches.size, Node {})
  for stretch in stretches { nodes.push(Node.leaf(stretch.length(), longest)) }
  for at in reverse 1..stretches.size { nodes[at] = Node.over(nodes[2 * at], nodes[2 * at + 1]) }
  Rooms { nodes, length: longest }
}

// Takes room for a span, and returns the index of its stretch, or none if no stretch has the room.
// Each stretch's chance is in proportion to the places where the span could start in its room.
// Spans have to come longest first, since a shorter one can then only open more stretches.
pub fn Rooms.reserve(edit self, length: Length, edit source: any Source) -> Size? {
  require length <= @length
  claim @stretch_count() == (old self).stretch_count()
  claim if result is some(index) { index < @stretch_count() }

  @length = length
  while @nodes[1].most_shut_room >= length { @open_one() }
  if @nodes[1].open_count == 0 { return none }

  var pick = draw_wide(edit source, @nodes[1].starts(length)), at = 1
  while at < @stretch_count() {
    at *= 2
    left_starts = @nodes[at].starts(length)
    if pick >= left_starts {
      pick -= left_starts
      at += 1
    }
  }

  @set_room(at, Int(@nodes[at].open_room) - length)
  at - @stretch_count()
}

// This is also the first leaf's index.
pub fn Rooms.stretch_count(self) -> Size { @nodes.size / 2 }

// Opens one of the shut stretches that now have enough room.
fn Rooms.open_one(edit self) {
  var at = 1
  while at < @stretch_count() { at = 2 * at + Int(@nodes[2 * at].most_shut_room < @length) }
  @set_room(at, @nodes[at].most_shut_room)
}

fn Rooms.set_room(edit self, leaf: Size, room: Int) {
  @nodes[leaf] = Node.leaf(room, @length)
  var at = leaf / 2
  while at >= 1 {
    @nodes[at] = Node.over(@nodes[2 * at], @nodes[2 * at + 1])
    at /= 2
  }
}

fn Node.leaf(room: Int, length: Length) -> Node {
  if room >= length {
    Node { open_count: 1, open_room: room }
  } else {
    Node { most_shut_room: room }
  }
}

fn Node.over(left: Node, right: Node) -> Node {
  Node {
    open_count: left.open_count + right.open_count,
    open_room: left.open_room + right.open_room,
    most_shut_room: max(left.most_shut_room, right.most_shut_room),
  }
}

// The number of places where a span could start, in the open stretches.
fn Node.starts(self, length: Length) -> i128 { @open_room - i128(@open_count) * (length - 1) }

// Many long tracks can have more places than an Int can count, as with years in nanoseconds. Those
// take the remainder of 124 random bits, whose bias is under 2^-29 even for 2^32 stretches.
fn draw_wide(edit source: any Source, n: i128) -> i128 {
  if Int.of(n) is some(narrow) { return draw_below(edit source, narrow) }
  high = draw_below(edit source, 1 << 62)
  low = draw_below(edit source, 1 << 62)
  (i128(high) * (1 << 62) + low) % n
}
