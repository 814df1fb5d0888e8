// Converts between rows and nodes that name their parents.
import ../outline { BadOutline, Node, Row }
import ../proofs/walking { Walk, are_children, are_pushed }
import ./faults { nodes_have_fault }
import ./forest {
  ancestor_index, are_rows_of, are_well_named, has_no_cycle, index_of, is_cut_off, is_own_ancestor,
  parent_index, parents_take_children,
}
import ./links { link_rows }
import ./shape { describes, has_no_repeats, is_nested, skips_no_level }

// Puts the nodes in reading order. This uses a stack of its own, so any depth is safe.
pub fn to_rows<Id: Key + Copy + Owned>(nodes: [Node<Id>]) -> List<Row<Id>> fails BadOutline<Id> {
  claim succeeds == (are_well_named(nodes) and has_no_cycle(nodes))
  claim if succeeds {
    are_rows_of(result, nodes)
      and has_no_repeats(result)
      and skips_no_level(result)
      and is_nested(result) == parents_take_children(nodes)
  }

  claim if fails fault { nodes_have_fault(nodes, fault) }

  Families { top_level, children, parents } = find_families(nodes)
  var rows = List<Row<Id>>(), is_listed = List.filled(nodes.size, false)
  var pending = List<(Size, Size)>()
  push_all(edit pending, top_level, 0)
  spec var walk = Walk { nodes, rows, pending }
  proof walking.starts_well(walk, top_level)
  for count in 0..nodes.size {
    invariant identical(walk, Walk { nodes, rows, pending }) and walk.is_sound()
    invariant is_listed.size == nodes.size
      and is_listed.count_of(true) == count
      and rows.size == count
    invariant every other in 0..nodes.size { is_listed[other] == (walk.position(other) >= 0) }

    proof walking.top_is_new(walk)
    (at, depth) = pending.pop() else break
    rows.push(Row { id: nodes[at].id, depth, takes_children: nodes[at].takes_children })
    is_listed[at] = true
    push_all(edit pending, children[at], depth + 1)
    proof walking.steps_well(
      walk,
      Walk { nodes, rows, pending },
      at,
      rows[rows.size - 1],
      children[at],
    )
    spec walk = Walk { nodes, rows, pending }
  }

  // Every parent exists, so a node that wasn't reached has ancestors that go round in a circle.
  proof walking.top_is_new(walk)
  proof walking.ends_well(walk)
  if is_listed.find(false) is some(at) {
    proof walking.rest_are_cut_off(walk, at)
    fail :cycle(find_cycle(nodes, parents, at))
  }

  rows
}

// The start may only be under a cycle, so this follows its parents until a node comes round again.
fn find_cycle<Id: Key + Copy + Owned>(nodes: [Node<Id>], parents: [Size?], start: Size) -> Id {
  proved require are_well_named(nodes) and are_parents(parents, nodes, nodes.size)
  proved require start < nodes.size and is_cut_off(nodes, start)
  claim is_own_ancestor(nodes, index_of(nodes, result))

  var is_passed = List.filled(nodes.size, false), at = start
  for count in 0..nodes.size {
    // The nodes that have been passed are those on the way up from the start.
    invariant is_passed.count_of(true) == count
    invariant at < nodes.size and at == ancestor_index(nodes, start, count)
    invariant every other in 0..nodes.size {
      if is_passed[other] {
        any steps in 0..count { ancestor_index(nodes, start, steps) == other }
      }
    }

    if is_passed[at] { break }
    is_passed[at] = true
    prove ancestor_index(nodes, start, count + 1) == parent_index(nodes, at)
    at = parents[at] else panic("no ancestor of the start is at the top level")
  }

  proof walking.comes_round(nodes, start, is_passed.count_of(true))
  nodes[at].id
}

// The indexes of the top-level nodes, and of each node's children and parent.
data Families { top_level: List<Size>, children: List<List<Size>>, parents: List<Size?> }

fn find_families<Id: Key + Copy + Owned>(nodes: [Node<Id>]) -> Families fails BadOutline<Id> {
  claim succeeds == are_well_named(nodes)
  claim if fails fault { nodes_have_fault(nodes, fault) }
  claim if succeeds {
    are_families(result.top_level, result.children, nodes, nodes.size)
      and are_parents(result.parents, nodes, nodes.size)
  }

  var positions = Map<Id, Size>()
  for at, node in nodes {
    invariant every earlier in 0..at { index_of(nodes, nodes[earlier].id) == earlier }
    invariant every id: Id {
      (positions.get(id) else -1) == if index_of(nodes, id) < at { index_of(nodes, id) } else { -1 }
    }

    if positions.has(node.id) { fail :duplicate_id(node.id) }
    positions[node.id] = at
  }

  var top_level = List<Size>(), children = List.filled(nodes.size, List<Size>())
  var parents = List<Size?>()
  for at, node in nodes {
    invariant are_families(top_level, children, nodes, at) and are_parents(parents, nodes, at)
    invariant every earlier in 0..at {
      if nodes[earlier].parent is some(id) { index_of(nodes, id) >= 0 }
    }

    if node.parent is some(id) {
      parent = positions.get(id) else fail :missing_parent(node.id)
      children[parent].push(at)
      parents.push(parent)
    } else {
      top_level.push(at)
      parents.push(none)
    }
  }

  Families { top_level, children, parents }
}

// The first of the siblings ends up on top.
fn push_all(edit pending: List<(Size, Size)>, siblings: [Size], depth: Size) {
  claim are_pushed(pending, old pending, siblings, depth)

  for at in reverse siblings { pending.push((at, depth)) }
}

pub fn to_nodes<Id: Key + Copy + Owned>(rows: [Row<Id>]) -> List<Node<Id>> {
  proved require is_nested(rows)
  claim result.size == rows.size and every at, node in result { describes(node, rows, at) }

  links = link_rows(rows)
  List.filled_by(rows.size, at => Node {
    id: rows[at].id,
    parent: links[at].parent.map(parent => rows[parent].id),
    takes_children: rows[at].takes_children,
  })
}

// The claims above are written in these terms.

spec fn are_families<Id: Key + Copy + Owned>(
  top_level: [Size],
  children: [List<Size>],
  nodes: [Node<Id>],
  count: Int,
) -> Bool {
  are_children(top_level, nodes, -1, count)
    and children.size == nodes.size
    and every parent, family in children { are_children(family, nodes, parent, count) }
}

spec fn are_parents<Id: Key + Copy + Owned>(
  parents: [Size?],
  nodes: [Node<Id>],
  count: Int,
) -> Bool {
  parents.size == count
    and every at, parent in parents { (parent else -1) == parent_index(nodes, at) }
}
