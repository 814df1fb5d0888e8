// Reads every short list of rows or nodes, good or bad, and compares the answer with a plain
// reading of the list.
import outline { BadOutline, Node, Outline, Row }

// Returns every list of this size that can be made from the choices.
fn all_lists<T: Copy + Owned>(choices: [T], size: Size) -> List<List<T>> {
  if size == 0 { return [[]] }
  all_lists(choices, size - 1).flat_map(list => choices.map(choice => list + [choice]))
}

// Returns the nodes that the rows stand for. A row with no possible parent names one that's
// missing.
fn as_nodes(rows: [Row<Int>]) -> List<Node<Int>> {
  var nodes = List<Node<Int>>()
  for at, row in rows {
    var parent: Int? = none
    if row.depth > 0 {
      above = rows[..at].last_where(other => other.depth < row.depth)
      parent = if above is some(other) and other.depth == row.depth - 1 { other.id } else { -1 }
    }

    nodes.push(Node { id: row.id, parent, takes_children: row.takes_children })
  }

  nodes
}

// Returns everything that's wrong with the nodes.
fn faults(nodes: [Node<Int>]) -> List<BadOutline<Int>> {
  var found = List<BadOutline<Int>>()
  for node in nodes {
    if nodes.count(other => other.id == node.id) > 1 { found.push(:duplicate_id(node.id)) }
    parent = node.parent else continue
    if not nodes.any(other => other.id == parent) { found.push(:missing_parent(node.id)) }
    if nodes.any(other => other.id == parent and not other.takes_children) {
      found.push(:parent_takes_no_children(node.id))
    }

    var ancestor = node.parent
    for _ in nodes {
      if ancestor == node.id { found.push(:cycle(node.id)) }
      ancestor = nodes.first_where(other => other.id == ancestor)?.parent
    }
  }

  found
}

fn in_reading_order(nodes: [Node<Int>], parent: Int?) -> List<Node<Int>> {
  children = nodes.filter(node => node.parent == parent)
  children.flat_map(child => [child] + in_reading_order(nodes, child.id))
}

fn check_rows(rows: [Row<Int>]) {
  tree = Outline.from_rows(rows) catch fault {
    expect faults(as_nodes(rows)).has(fault)
    return
  }

  expect faults(as_nodes(rows)) == []
  expect tree.rows == rows and tree.nodes() == as_nodes(rows)
}

fn check_nodes(nodes: [Node<Int>]) {
  tree = Outline.from_nodes(nodes) catch fault {
    expect faults(nodes).has(fault)
    return
  }

  expect faults(nodes) == []
  expect as_nodes(tree.rows) == in_reading_order(nodes, none)
}

test "any four rows are read as they stand, or refused for a fault that they have" {
  var choices = List<Row<Int>>()
  for id in 0..4 {
    for depth in 0..4 {
      choices.extend([Row { id, depth }, Row { id, depth, takes_children: false }])
    }
  }

  // Ids can be renamed, so the first row needs only one.
  for rest in all_lists(choices, each(0..4)) {
    for first in choices.filter(row => row.id == 0) { check_rows([first] + rest) }
  }
}

test "any four nodes are put in reading order, or refused for a fault that they have" {
  var choices = List<Node<Int>>()
  for id in 0..4 {
    for parent in [none, some(0), some(1), some(2), some(3)] {
      choices.extend([Node { id, parent }, Node { id, parent, takes_children: false }])
    }
  }

  for rest in all_lists(choices, each(0..4)) {
    for first in choices.filter(node => node.id == 0) { check_nodes([first] + rest) }
  }
}
