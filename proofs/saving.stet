// Shows that the nodes of an outline make a forest, and that only its own rows can be read from
// them.
import ../editing/forest { are_rows_of, has_row, index_of, is_at_depth, is_forest }
import ../editing/shape {
  describes, has_no_repeats, is_nested, nested_is_shallow, parent_of, position_of,
  room_has_a_parent,
}
import ../outline { Node, Row }

pub spec fn are_nodes_of(nodes: [Node<Text>], rows: [Row<Text>]) -> Bool {
  is_nested(rows)
    and has_no_repeats(rows)
    and nodes.size == rows.size
    and every at, node in nodes { describes(node, rows, at) }
}

pub proof fn nodes_make_a_forest(rows: [Row<Text>], nodes: [Node<Text>]) {
  require are_nodes_of(nodes, rows)
  claim is_forest(nodes)

  nested_is_shallow(rows)

  prove every at, row in rows {
    is_at_depth(nodes, at, row.depth)
      and (parent_of(rows, at) < 0 or nodes[parent_of(rows, at)].takes_children)
  } by {
    if row.depth > 0 { room_has_a_parent(rows, at, row.depth) }
  }
}

// Each node's parent, and the order of siblings, leave only one choice for the next row.
pub proof fn next_row_is_the_same(
  rows: [Row<Text>],
  nodes: [Node<Text>],
  read: [Row<Text>],
  at: Int,
) {
  require are_nodes_of(nodes, rows), are_rows_of(read, nodes), is_nested(read), has_no_repeats(read)
  require 0 <= at < rows.size, every earlier in 0..at { read[earlier] == rows[earlier] }
  claim read[at] == rows[at]

  spec here = position_of(read, rows[at].id)
  spec there = position_of(rows, read[at].id)
  prove index_of(nodes, read[at].id) >= 0 and there >= 0
  prove has_row(read, nodes, at) and has_row(read, nodes, there)
  prove here >= at and there >= at and position_of(read, nodes[there].id) == at
  prove parent_of(read, here) == parent_of(rows, at)
  prove parent_of(rows, there) == parent_of(read, at)
  if rows[at].depth > 0 { room_has_a_parent(rows, at, rows[at].depth) }
  if read[at].depth > 0 { room_has_a_parent(read, at, read[at].depth) }
}
