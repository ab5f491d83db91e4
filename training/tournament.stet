// Finds the first of the lowest costs, as they change.

pub const no_merge = Int.max_value()

type Node = (Int, Size)

// The second half of `nodes` has each cost with its index, and each node before that is the lesser
// of the nodes at twice its place.
pub type Tournament { nodes: List<Node> }
  claim @nodes.size % 2 == 0
  claim every at in 1..@nodes.size / 2 { is_decided(@nodes, at) }
  claim every at in @nodes.size / 2..@nodes.size {
    @nodes[at].0 == no_merge or @nodes[at].1 == at - @nodes.size / 2
  }

spec fn is_decided(nodes: [Node], at: Int) -> Bool {
  (0 <= at and 2 * at + 1 < nodes.size)
    and (nodes[at] == nodes[2 * at] or nodes[at] == nodes[2 * at + 1])
    and nodes[at].0 == min(nodes[2 * at].0, nodes[2 * at + 1].0)
}

pub spec fn Tournament.all(self) -> List<Int> {
  opaque

  claim result.size == @nodes.size / 2
  claim every index, cost in result { cost == @nodes[@nodes.size / 2 + index].0 }

  @nodes[@nodes.size / 2..].map(node => node.0)
}

pub fn Tournament.new(count: u32) -> Tournament {
  claim result.all().size == count and every cost in result.all() { cost == no_merge }

  Tournament { nodes: List.filled(2 * Int(count), (no_merge, 0)) }
}

pub fn Tournament.winner(self) -> Size {
  proved require not @all().is_empty()
  claim never panics
  claim every index, cost in @all() {
    cost == no_merge or (result < @all().size and @all()[result] <= cost)
  } by {
    beats_node(self, @nodes.size / 2 + index)
    comes_from_leaf(self, 1)
  }

  @nodes[1].1
}

pub fn Tournament.get(self, index: Size) -> Int {
  claim @all().get(index) == result

  @nodes[@nodes.size / 2 + index].0
}

pub fn Tournament.set(edit self, index: Size, cost: Int) {
  require index < @nodes.size / 2
  claim @all() == (old self).all().with_item_at(index, cost)
  claim never panics

  spec half = @nodes.size / 2
  var at = @nodes.size / 2 + index
  @nodes[at] = (cost, index)
  spec leaves = @nodes[half..]
  while at > 1 {
    invariant 1 <= at < @nodes.size and @nodes[half..] == leaves
    invariant every other in 1..half { other == at / 2 or is_decided(@nodes, other) }

    at /= 2
    (left, right) = (@nodes[2 * at], @nodes[2 * at + 1])
    @nodes[at] = if right < left { right } else { left }
  }
}

proof fn beats_node(costs: Tournament, at: Int) {
  require 1 <= at < costs.nodes.size
  claim costs.nodes[1].0 <= costs.nodes[at].0

  if at > 1 { beats_node(costs, at / 2) }
}

proof fn comes_from_leaf(costs: Tournament, at: Int) {
  require 1 <= at < costs.nodes.size
  decreases costs.nodes.size - at
  claim costs.nodes[at].0 == no_merge or costs.all().get(costs.nodes[at].1) == costs.nodes[at].0

  if at < costs.nodes.size / 2 {
    comes_from_leaf(costs, 2 * at)
    comes_from_leaf(costs, 2 * at + 1)
  }
}
