// The terms in which the claims speak of nodes that name their parents. None of this is ever run.
// Nodes are named by their indexes, and -1 stands for the top level.
import ../outline { Node, Row }
import ./shape { describes, position_of }

// The nodes make an outline.
pub spec fn is_forest<Id: Key + Copy + Owned>(nodes: [Node<Id>]) -> Bool {
  are_well_named(nodes) and has_no_cycle(nodes) and parents_take_children(nodes)
}

// No two nodes have the same id, and every parent is there.
pub spec fn are_well_named<Id: Key + Copy + Owned>(nodes: [Node<Id>]) -> Bool {
  every at, node in nodes {
    index_of(nodes, node.id) == at and (node.parent is none or parent_index(nodes, at) >= 0)
  }
}

pub spec fn has_no_cycle<Id: Key + Copy + Owned>(nodes: [Node<Id>]) -> Bool {
  every at in 0..nodes.size {
    any depth in 0..nodes.size { is_at_depth(nodes, at, depth) }
  }
}

pub spec fn parents_take_children<Id: Key + Copy + Owned>(nodes: [Node<Id>]) -> Bool {
  every at in 0..nodes.size {
    parent_index(nodes, at) < 0 or nodes[parent_index(nodes, at)].takes_children
  }
}

// There's one row for each node, under its parent, and siblings are in the list's order.
pub spec fn are_rows_of<Id: Key + Copy + Owned>(rows: [Row<Id>], nodes: [Node<Id>]) -> Bool {
  rows.size == nodes.size
    and (every at in 0..nodes.size { has_row(rows, nodes, at) })
    and every row in rows { index_of(nodes, row.id) >= 0 }
}

pub spec fn has_row<Id: Key + Copy + Owned>(rows: [Row<Id>], nodes: [Node<Id>], at: Int) -> Bool {
  node = nodes.get(at) else return false
  position = position_of(rows, node.id)
  describes(node, rows, position) and every earlier in 0..at {
    if nodes[earlier].parent == node.parent { 0 <= position_of(rows, nodes[earlier].id) < position }
  }
}

// It takes this many steps from parent to parent to reach a top-level node.
pub spec fn is_at_depth<Id: Key + Copy + Owned>(nodes: [Node<Id>], at: Int, depth: Int) -> Bool {
  node = nodes.get(at) else return false
  if depth <= 0 { return depth == 0 and node.parent is none }
  is_at_depth(nodes, parent_index(nodes, at), depth - 1)
}

pub spec fn is_own_ancestor<Id: Key + Copy + Owned>(nodes: [Node<Id>], at: Int) -> Bool {
  at >= 0 and any steps in 1..=nodes.size { ancestor_index(nodes, at, steps) == at }
}

// Following the node's parents never reaches the top level.
pub spec fn is_cut_off<Id: Key + Copy + Owned>(nodes: [Node<Id>], at: Int) -> Bool {
  every steps in 0..=nodes.size { ancestor_index(nodes, at, steps) >= 0 }
}

// Where this many steps from parent to parent lead.
pub spec fn ancestor_index<Id: Key + Copy + Owned>(nodes: [Node<Id>], at: Int, steps: Int) -> Int {
  if steps <= 0 { at } else { parent_index(nodes, ancestor_index(nodes, at, steps - 1)) }
}

pub spec fn parent_index<Id: Key + Copy + Owned>(nodes: [Node<Id>], at: Int) -> Int {
  if nodes.get(at) is some(node) and node.parent is some(id) { index_of(nodes, id) } else { -1 }
}

// The first node that has this id, or -1 if there's none.
pub spec fn index_of<Id: Key + Copy + Owned>(nodes: [Node<Id>], id: Id) -> Int {
  claim result == -1 or (0 <= result < nodes.size and nodes[result].id == id)
  claim every at, node in nodes {
    if node.id == id { 0 <= result <= at }
  }

  nodes.find_where(node => node.id == id) else -1
}
