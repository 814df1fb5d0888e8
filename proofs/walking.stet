// Shows that the walk in parents.to_rows lists each node once, in reading order.
import ../editing/forest {
  ancestor_index, are_rows_of, are_well_named, has_no_cycle, has_row, index_of, is_at_depth,
  is_cut_off, is_own_ancestor, parent_index, parents_take_children,
}
import ../editing/shape {
  has_no_repeats, ignores_later_row, is_nested, last_shallower, position_of, skips_no_level,
}
import ../outline { Node, Row }

// These are the indexes of the parent's children among the first few nodes, in order.
pub spec fn are_children<Id: Key + Copy + Owned>(
  children: [Size],
  nodes: [Node<Id>],
  parent: Int,
  count: Int,
) -> Bool {
  (every child in children { child < count and parent_index(nodes, child) == parent })
    and (every at in 0..count {
      if parent_index(nodes, at) == parent {
        any child in children { child == at }
      }
    })
    and every later in 0..children.size {
      every earlier in 0..later { children[earlier] < children[later] }
    }
}

// The children were pushed on the stack, last first, at this depth.
pub spec fn are_pushed(
  pending: [(Size, Size)],
  below: [(Size, Size)],
  children: [Size],
  depth: Int,
) -> Bool {
  pending.size == below.size + children.size
    and (every at, entry in below { pending[at] == entry })
    and (every at in below.size..pending.size {
      pending[at].1 == depth and pending[at].0 == children[pending.size - 1 - at]
    })
    and every at, child in children { pending[pending.size - 1 - at].0 == child }
}

// The rows so far, and the nodes that wait on the stack, each with its depth.
pub spec data Walk<Id: Key + Copy + Owned> {
  nodes: List<Node<Id>>,
  rows: List<Row<Id>>,
  pending: List<(Size, Size)>,
}

pub spec fn Walk.is_sound(self) -> Bool {
  opaque

  are_well_named(@nodes)
    and @has_good_rows()
    and @has_good_entries()
    and @has_ordered_stack()
    and @forgets_nothing()
}

pub spec fn Walk.position(self, at: Int) -> Int {
  if @nodes.get(at) is some(node) { position_of(@rows, node.id) } else { -1 }
}

spec fn Walk.has_good_rows(self) -> Bool {
  has_no_repeats(@rows) and every position, row in @rows {
    at = index_of(@nodes, row.id)
    has_row(@rows, @nodes, at)
      and is_at_depth(@nodes, at, row.depth)
      and row.depth <= position
      and row.depth <= next_depth(@rows, position)
  }
}

// Each node on the stack would be under its parent if it were the next row.
spec fn Walk.has_good_entries(self) -> Bool {
  every (at, depth) in @pending {
    parent = parent_index(@nodes, at)
    at < @nodes.size
      and @position(at) < 0
      and is_at_depth(@nodes, at, depth)
      and depth <= next_depth(@rows, @rows.size)
      and (parent < 0 or @position(parent) >= 0)
      and last_shallower(@rows, @rows.size, depth) == @position(parent)
  }
}

// Deeper nodes are nearer the top, and so are earlier siblings.
spec fn Walk.has_ordered_stack(self) -> Bool {
  every upper in 0..@pending.size {
    every lower in 0..upper {
      (one, other) = (@pending[lower], @pending[upper])
      one.1 <= other.1
        and (parent_index(@nodes, one.0) != parent_index(@nodes, other.0) or one.0 > other.0)
    }
  }
}

// Once a node's parent has a row, the node has one too, or is on the stack.
spec fn Walk.forgets_nothing(self) -> Bool {
  every at in 0..@nodes.size {
    parent = parent_index(@nodes, at)
    if @position(at) < 0 and (parent < 0 or @position(parent) >= 0) {
      any entry in @pending { entry.0 == at }
    }
  }
}

spec fn next_depth<Id: Key + Copy + Owned>(rows: [Row<Id>], gap: Int) -> Int {
  if rows.get(gap - 1) is some(above) { above.depth + 1 } else { 0 }
}

pub proof fn starts_well<Id: Key + Copy + Owned>(walk: Walk<Id>, top_level: [Size]) {
  require are_well_named(walk.nodes), are_children(top_level, walk.nodes, -1, walk.nodes.size)
  require walk.rows.is_empty(), are_pushed(walk.pending, [], top_level, 0)
  claim walk.is_sound()
}

pub proof fn top_is_new<Id: Key + Copy + Owned>(walk: Walk<Id>) {
  require walk.is_sound()
  claim every (at, depth) in walk.pending {
    at < walk.nodes.size and walk.position(at) < 0 and depth <= walk.rows.size
  }
}

pub proof fn steps_well<Id: Key + Copy + Owned>(
  walk: Walk<Id>,
  next: Walk<Id>,
  at: Size,
  row: Row<Id>,
  children: [Size],
) {
  require is_step(walk, next, at, row, children)
  claim next.is_sound()
  claim every other in 0..walk.nodes.size {
    (next.position(other) >= 0) == (other == at or walk.position(other) >= 0)
  }

  keeps_positions(walk, next, at, row, children)
  keeps_good_rows(walk, next, at, row, children)
  prove next.forgets_nothing()
}

// The node on top of the stack gets a row, and its children take its place.
pub spec fn is_step<Id: Key + Copy + Owned>(
  walk: Walk<Id>,
  next: Walk<Id>,
  at: Size,
  row: Row<Id>,
  children: [Size],
) -> Bool {
  walk.is_sound()
    and identical(next.nodes, walk.nodes)
    and identical(next.rows, walk.rows + [row])
    and walk.pending.last() == (at, row.depth)
    and at < walk.nodes.size
    and row.id == walk.nodes[at].id
    and row.takes_children == walk.nodes[at].takes_children
    and are_children(children, walk.nodes, at, walk.nodes.size)
    and are_pushed(next.pending, walk.pending[..walk.pending.size - 1], children, row.depth + 1)
}

proof fn keeps_positions<Id: Key + Copy + Owned>(
  walk: Walk<Id>,
  next: Walk<Id>,
  at: Size,
  row: Row<Id>,
  children: [Size],
) {
  require is_step(walk, next, at, row, children)
  claim every other in -1..walk.nodes.size {
    next.position(other) == if other == at { walk.rows.size } else { walk.position(other) }
  }

  claim every child in children { walk.position(child) < 0 and child != at }

  prove walk.position(at) < 0
}

proof fn keeps_good_rows<Id: Key + Copy + Owned>(
  walk: Walk<Id>,
  next: Walk<Id>,
  at: Size,
  row: Row<Id>,
  children: [Size],
) {
  require is_step(walk, next, at, row, children)
  claim next.has_good_rows()

  prove every position, old_row in walk.rows {
    has_row(next.rows, walk.nodes, index_of(walk.nodes, old_row.id))
  } by {
    ignores_later_row(walk.rows, row, position, old_row.depth)
    prove has_row(walk.rows, walk.nodes, index_of(walk.nodes, old_row.id))
  }

  // This step stays for callers' releases, whose ids may need it though Text and Int don't.
  prove every earlier in 0..at {
    if walk.nodes[earlier].parent == walk.nodes[at].parent { walk.position(earlier) >= 0 }
  }
}

// When the stack is empty, a node that has no row is in a cycle, or under one.
pub proof fn ends_well<Id: Key + Copy + Owned>(walk: Walk<Id>) {
  require walk.is_sound(), walk.pending.is_empty(), walk.rows.size <= walk.nodes.size

  spec is_complete = every at in 0..walk.nodes.size { walk.position(at) >= 0 }
  claim is_complete == has_no_cycle(walk.nodes)
  claim if is_complete and walk.rows.size == walk.nodes.size {
    are_rows_of(walk.rows, walk.nodes)
      and has_no_repeats(walk.rows)
      and skips_no_level(walk.rows)
      and is_nested(walk.rows) == parents_take_children(walk.nodes)
  }

  prove every at in 0..walk.nodes.size {
    every depth in 0..walk.nodes.size {
      if is_at_depth(walk.nodes, at, depth) { walk.position(at) >= 0 }
    }
  } by {
    rooted_node_has_a_row(walk, at, depth)
  }

  if is_complete { nests_if_parents_take_children(walk) }
}

// If a node has no row at the end, then nor has any of its ancestors.
pub proof fn rest_are_cut_off<Id: Key + Copy + Owned>(walk: Walk<Id>, at: Int) {
  require walk.is_sound(), walk.pending.is_empty(), 0 <= at < walk.nodes.size, walk.position(at) < 0
  claim is_cut_off(walk.nodes, at)

  prove every steps in 0..=walk.nodes.size {
    ancestor = ancestor_index(walk.nodes, at, steps)
    0 <= ancestor < walk.nodes.size and walk.position(ancestor) < 0
  }
}

// A node that's met twice on the way up is its own ancestor.
pub proof fn comes_round<Id: Key + Copy + Owned>(nodes: [Node<Id>], start: Int, count: Int) {
  spec at = ancestor_index(nodes, start, count)

  require at >= 0, count <= nodes.size
  require any steps in 0..count { ancestor_index(nodes, start, steps) == at }

  claim is_own_ancestor(nodes, at)

  prove every steps in 0..count {
    if ancestor_index(nodes, start, steps) == at { is_own_ancestor(nodes, at) }
  } by {
    steps_add_up(nodes, start, steps, count - steps)
  }
}

proof fn steps_add_up<Id: Key + Copy + Owned>(nodes: [Node<Id>], at: Int, first: Int, more: Int) {
  require first >= 0, more >= 0
  claim ancestor_index(nodes, ancestor_index(nodes, at, first), more)
    == ancestor_index(nodes, at, first + more)

  if more > 0 { steps_add_up(nodes, at, first, more - 1) }
}

proof fn rooted_node_has_a_row<Id: Key + Copy + Owned>(walk: Walk<Id>, at: Int, depth: Int) {
  require walk.forgets_nothing(), walk.pending.is_empty(), is_at_depth(walk.nodes, at, depth)
  claim walk.position(at) >= 0

  if depth > 0 {
    rooted_node_has_a_row(walk, parent_index(walk.nodes, at), depth - 1)
  }
}

proof fn nests_if_parents_take_children<Id: Key + Copy + Owned>(walk: Walk<Id>) {
  spec rows = walk.rows
  spec nodes = walk.nodes

  require are_well_named(nodes),
    walk.has_good_rows(),
    every at in 0..nodes.size { has_row(rows, nodes, at) }

  claim is_nested(rows) == parents_take_children(nodes)
}
