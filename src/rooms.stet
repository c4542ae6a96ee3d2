// Picks stretches for spans at random, by the room that each stretch has left.

part tree

import ./source { Source, draw_below, draws_of, draws_since, is_recorded }
import ./span { Length, Span, lengths_of }

// A binary tree with a leaf for each stretch, so that a pick takes logarithmic time. The root is
// node 1, node i's children are 2i and 2i + 1, and the second half of the nodes are the leaves.
// `length` is the last one that was asked for, and a stretch is open if it has that much room.
pub type Rooms { nodes: List<Node>, length: Length }
  claim @nodes.size >= 2 and @nodes.size % 2 == 0
  claim every at in 1..@nodes.size { is_sound(@nodes, at, @length) }
  claim every at in 1..@nodes.size / 2 { adds_up(@nodes, at) }

// Totals for the stretches below a node.
data Node { open_count: Size = 0, open_room: i128 = 0, most_shut_room: Int = 0 }

// Starts with empty stretches, for spans that are no longer than `longest`.
pub fn Rooms.new(stretches: [Span], longest: Length) -> Rooms {
  require not stretches.is_empty()
  claim result.stretch_count() == stretches.size and result.longest() == longest
  claim result.free() == lengths_of(stretches)

  var nodes = List.filled(stretches.size, Node {})
  for stretch in stretches {
    invariant every at in stretches.size..nodes.size {
      nodes[at].is_leaf(longest) and nodes[at].room() == stretches[at - stretches.size].length()
    }

    nodes.push(Node.leaf(stretch.length(), longest))
  }

  spec leaves = nodes[stretches.size..]
  for at in reverse 1..stretches.size {
    invariant nodes.size == 2 * stretches.size and nodes[stretches.size..] == leaves
    invariant every k in at..nodes.size { is_sound(nodes, k, longest) }

    proof parent_is_sound(nodes, at, longest)
    nodes[at] = Node.over(nodes[2 * at], nodes[2 * at + 1])
  }

  Rooms { nodes, length: longest }
}

// Takes room for a span, and returns the index of its stretch, or none if no stretch has the room.
// Each stretch's chance is in proportion to the places where the span could start in its room.
// Spans have to come longest first, since a shorter one can then only open more stretches.
pub fn Rooms.reserve(edit self, length: Length, edit source: any Source) -> Size? {
  require length <= @length
  claim @stretch_count() == (old self).stretch_count()
  claim @longest() == length
  claim (result is none) == every room in (old self).free() { room < length }
  claim if result is some(index) {
    index < @stretch_count()
      and (old self).free()[index] >= length
      and @free() == (old self).free().with_item_at(index, (old self).free()[index] - length)
  }

  claim draws_of(old source).is_prefix_of(draws_of(source))
  claim if is_recorded(source) and result is not none { draws_since(old source, source).size >= 1 }

  @length = length
  while @nodes[1].most_shut_room >= length {
    invariant @length == length and @nodes.size == old @nodes.size and @free() == (old self).free()
    decreases @shut_count()

    @open_one()
  }

  proof root_covers_all(@nodes)
  if @nodes[1].open_count == 0 { return none }

  var pick = draw_wide(edit source, @nodes[1].starts(length)), at = 1
  while at < @stretch_count() {
    invariant 1 <= at < @nodes.size and 0 <= pick < starts_in(@nodes[at], length)

    at *= 2
    left_starts = @nodes[at].starts(length)
    if pick >= left_starts {
      pick -= left_starts
      at += 1
    }
  }

  @set_room(at, Int(@nodes[at].open_room) - length)
  at - @stretch_count()
}

// This is also the first leaf's index.
pub fn Rooms.stretch_count(self) -> Size { @nodes.size / 2 }

// The room that each stretch has left.
pub spec fn Rooms.free(self) -> List<Int> { @nodes[@nodes.size / 2..].map(leaf => leaf.room()) }

// The longest span that may come next.
pub spec fn Rooms.longest(self) -> Int { @length }

spec fn Rooms.shut_count(self) -> Int {
  @nodes[@nodes.size / 2..].count(leaf => leaf.open_count == 0)
}

// Opens one of the shut stretches that now have enough room.
fn Rooms.open_one(edit self) {
  proved require @nodes[1].most_shut_room >= @length
  claim @length == old @length and @nodes.size == old @nodes.size
  claim @free() == (old self).free() and @shut_count() < (old self).shut_count()

  var at = 1
  while at < @stretch_count() {
    invariant 1 <= at < @nodes.size and @nodes[at].most_shut_room >= @length

    at = 2 * at + Int(@nodes[2 * at].most_shut_room < @length)
  }

  @set_room(at, @nodes[at].most_shut_room)
}

fn Rooms.set_room(edit self, leaf: Size, room: Int) {
  spec count = old @nodes.size / 2

  proved require count <= leaf < @nodes.size and room >= 0
  claim @length == old @length and @nodes.size == old @nodes.size
  claim @nodes[count..]
    == (old @nodes)[count..].with_item_at(leaf - count, Node.leaf(room, @length))

  @nodes[leaf] = Node.leaf(room, @length)
  var at = leaf / 2
  while at >= 1 {
    invariant every k in 1..@nodes.size { is_sound(@nodes, k, @length) }
    invariant every k in 1..count { k == at or adds_up(@nodes, k) }

    @nodes[at] = Node.over(@nodes[2 * at], @nodes[2 * at + 1])
    at /= 2
  }
}

fn Node.leaf(room: Int, length: Length) -> Node {
  if room >= length {
    Node { open_count: 1, open_room: room }
  } else {
    Node { most_shut_room: room }
  }
}

fn Node.over(left: Node, right: Node) -> Node {
  Node {
    open_count: left.open_count + right.open_count,
    open_room: left.open_room + right.open_room,
    most_shut_room: max(left.most_shut_room, right.most_shut_room),
  }
}

// The number of places where a span could start, in the open stretches.
fn Node.starts(self, length: Length) -> i128 {
  claim result == starts_in(self, length)

  @open_room - i128(@open_count) * (length - 1)
}

// Many long tracks can have more places than an Int can count, as with years in nanoseconds. Those
// take the remainder of 124 random bits, whose bias is under 2^-29 even for 2^32 stretches.
fn draw_wide(edit source: any Source, n: i128) -> i128 {
  proved require n >= 1
  claim 0 <= result < n
  claim draws_of(old source).is_prefix_of(draws_of(source))
  claim if is_recorded(source) { draws_since(old source, source).size >= 1 }

  if Int.of(n) is some(narrow) { return draw_below(edit source, narrow) }
  high = draw_below(edit source, 1 << 62)
  low = draw_below(edit source, 1 << 62)
  (i128(high) * (1 << 62) + low) % n
}
