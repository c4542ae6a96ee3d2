// What's always true of the tree of rooms.

part of rooms

spec fn Node.room(self) -> Int { @open_room + @most_shut_room }

spec fn Node.is_leaf(self, length: Int) -> Bool {
  (@open_count == 1 and length <= @open_room <= Int.max_value() and @most_shut_room == 0)
    or (@open_count == 0 and @open_room == 0 and @most_shut_room >= 0)
}

spec fn starts_in(node: Node, length: Int) -> Int {
  node.open_room - node.open_count * (length - 1)
}

// Each open stretch below the node has room for `length`. The upper limits rule out overflow.
spec fn is_sound(nodes: [Node], at: Int, length: Int) -> Bool {
  node = nodes.get(at) else return false
  (2 * at < nodes.size or node.is_leaf(length))
    and node.open_count * length <= node.open_room <= node.open_count * Int.max_value()
    and node.open_count * at <= nodes.size
}

spec fn adds_up(nodes: [Node], at: Int) -> Bool {
  1 <= at
    and 2 * at + 1 < nodes.size
    and nodes[at].open_count == nodes[2 * at].open_count + nodes[2 * at + 1].open_count
    and nodes[at].open_room == nodes[2 * at].open_room + nodes[2 * at + 1].open_room
    and nodes[at].most_shut_room
      == max(nodes[2 * at].most_shut_room, nodes[2 * at + 1].most_shut_room)
}

// So if the root has no open stretch, and no shut one that's long enough, then no leaf has.
proof fn root_covers_all(nodes: [Node]) {
  require nodes.size >= 2, nodes.size % 2 == 0, every at in 1..nodes.size / 2 { adds_up(nodes, at) }
  claim every at in 1..nodes.size {
    nodes[at].open_count <= nodes[1].open_count
      and nodes[at].most_shut_room <= nodes[1].most_shut_room
  }
}

// And if a node has an open stretch, then some leaf has the room.
proof fn open_node_has_open_leaf(nodes: [Node], at: Int, length: Int) {
  require nodes.size % 2 == 0, every k in 1..nodes.size / 2 { adds_up(nodes, k) }
  require every k in 1..nodes.size { is_sound(nodes, k, length) }
  require 1 <= at < nodes.size, nodes[at].open_count > 0
  decreases nodes.size - at
  claim any k in nodes.size / 2..nodes.size { nodes[k].room() >= length }

  if at < nodes.size / 2 {
    open_node_has_open_leaf(
      nodes,
      if nodes[2 * at].open_count > 0 { 2 * at } else { 2 * at + 1 },
      length,
    )
  }
}
